// The pictures in a run's folder: what they're named, saving them, and finding older ones.
import io
import ./light { Photos }
import ./picture { Picture }
import ./saw { SliceCount }

pub const sheet_stem = "sheet"

pub fn slice_stem(number: Int) -> Text { "slice-{number.zero_pad(3)}" }

fn photo_names(stem: Str) -> [Text; 2] { ["{stem}-reflected.ppm", "{stem}-transmitted.ppm"] }

fn save(folder: Path, name: Str, picture: Picture) {
  io.save("{folder}/{name}", picture.ppm())
  Console.print(name)
}

// Saves both pictures, and prints their names.
pub fn save_photos(folder: Path, stem: Str, photos: Photos) {
  names = photo_names(stem)
  save(folder, names[0], photos.reflected)
  save(folder, names[1], photos.transmitted)
}

// The number of the slice that has a picture of this name, if any has.
fn slice_number(name: Str) -> SliceCount? {
  digits = try name.split('-').get(1)
  written = try digits.to_int()
  number = try SliceCount.of(written)
  if photo_names(slice_stem(number)).has(name) { number } else { none }
}

// The first picture in the folder, in name order, of a slice that a series of this size hasn't.
fn first_leftover(folder: Path, slice_count: Size) -> Text? {
  for entry in io.list(folder) {
    number = slice_number(entry.name) else continue
    if number > slice_count and entry.stat.kind is :file | :link { return entry.name }
  }

  none
}

// The series is saved by now, so nothing here fails the run.
pub fn warn_of_leftovers(folder: Path, slice_count: Size) {
  leftover = first_leftover(folder, slice_count) catch e {
    io.print_error("agate: couldn't check the folder for older slices: {e}")
    return
  }

  if leftover is some(name) {
    io.print_error(
      "agate: the folder has slices that are left from an earlier run, starting with {name}"
    )
  }
}
