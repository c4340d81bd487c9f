// agate RECIPE FOLDER [options]
import cli
import io
import system
import ./cavity { Cavity }
import ./failure { Failure }
import ./light { Photos }
import ./nudge
import ./options { Options }
import ./picture { Picture }
import ./recipe { Recipe }
import ./saw { Slice, SliceCount }
import ./sheet { Sheet }
import ./sheet_options
import ./stone { Stone }
import ./summary

// A run grows one stone, and every picture is of that stone.
claim before stone.grow(_) { not stone.grow called }

claim before light.photograph(shown, _) {
  last stone.grow returned grown and identical(shown, grown)
}

claim before sheet.Sheet.photograph(page) {
  last stone.grow returned grown and identical(page.stone, grown)
}

fn read_recipe(options: Options) -> Recipe {
  source = io.read(options.recipe.path()) catch e { fail Failure.bad_input("{e}") }
  recipe.parse(source) catch e { fail Failure.bad_input("{options.recipe.text()}: {e}") }
}

fn grow_stone(options: Options) -> Stone {
  // The stone comes from the recipe and --cells alone, so no way of cutting it can change it.
  claim before stone.grow(given) {
    last recipe.parse returned parsed and identical(given, Cavity(parsed, options.cells))
  }

  design = read_recipe(options)
  empty = Cavity(design, options.cells) catch narrow {
    fail Failure.bad_input(
      "inlets[{narrow.index}] has a radius of less than one cell ({narrow.cell_size.to_fixed(2)} mm): "
        + "widen it, or raise --cells"
    )
  }

  if stone.first_dead_end_inlet(empty) is some(index) {
    fail Failure.bad_input("water from inlets[{index}] reaches no lobe: run it farther into one")
  }

  stone.grow(empty)
}

fn cut_stone(grown: Stone, options: Options) -> List<Slice> {
  saw.cut(grown, options.cuts()) catch e {
    fail Failure.bad_input(
      "the stone is only {e.stone_depth.to_fixed(1)} mm deep: lower --slices or --spacing"
    )
  }
}

fn save(folder: Path, name: Str, picture: Picture) {
  io.save("{folder}/{name}", picture.ppm())
  Console.print(name)
}

fn photo_names(stem: Str) -> [Text; 2] { ["{stem}-reflected.ppm", "{stem}-transmitted.ppm"] }

fn slice_stem(number: Int) -> Text { "slice-{number.zero_pad(3)}" }

fn save_photos(folder: Path, stem: Str, photos: Photos) {
  names = photo_names(stem)
  save(folder, names[0], photos.reflected)
  save(folder, names[1], photos.transmitted)
}

// The number of the slice that has a picture of this name, if any has.
fn slice_number(name: Str) -> SliceCount? {
  number = try SliceCount.of(try (try name.split('-').get(1)).to_int())
  if photo_names(slice_stem(number)).has(name) { number } else { none }
}

// The first picture in the folder, in name order, of a slice that a series of this size hasn't.
fn first_leftover(folder: Path, slice_count: Size) -> Text? {
  for entry in io.list(folder) {
    number = slice_number(entry.name) else continue
    if number > slice_count and entry.stat.kind is :file | :link { return entry.name }
  }

  none
}

// The series is saved by now, so nothing here fails the run.
fn warn_of_leftovers(folder: Path, slice_count: Size) {
  leftover = first_leftover(folder, slice_count) catch e {
    io.print_error("agate: couldn't check the folder for older slices: {e}")
    return
  }

  if leftover is some(name) {
    io.print_error(
      "agate: the folder has slices that are left from an earlier run, starting with {name}"
    )
  }
}

fn save_slices(grown: Stone, slices: [Slice], folder: Path) {
  io.make_folders(folder)
  for index, slice in slices {
    save_photos(folder, slice_stem(index + 1), light.photograph(grown, slice))
  }

  warn_of_leftovers(folder, slices.size)
}

fn save_sheet(page: Sheet, folder: Path) {
  Console.print(page.describe())
  io.make_folders(folder)
  save_photos(folder, "sheet", page.photograph())
}

fn run(options: Options) {
  // A run that's refused prints nothing, and leaves no file or folder.
  claim if fails :bad_input(_) {
    Console.print never called and io.save never called and io.make_folders never called
  }

  // The sheet that's drawn has just the nudges that were asked for.
  claim before sheet.Sheet.photograph(drawn) {
    nudge.are_as_asked(drawn.request.plan.nudges, options.nudges)
  }

  request = sheet_options.request(options)
  grown = grow_stone(options)
  slices = cut_stone(grown, options)
  page = request.map(wanted => sheet_options.arrange(grown, slices, wanted))
  Console.print(summary.describe(grown.cells.contents, grown.cavity.recipe.history.size))
  folder = options.folder.path()
  match page {
    some(arranged) => save_sheet(arranged, folder)
    none => save_slices(grown, slices, folder)
  } catch e {
    fail Failure.write_failed("{e}")
  }
}

// Prints the message on standard error, with any control characters escaped, and returns the code.
fn report_error(exit_code: u8, message: Str) -> u8 {
  io.report(exit_code, "agate: {system.unquoted_line(message)}")
}

fn main() -> u8 {
  options = cli.read<Options>("agate") catch e { return cli.report(e) }
  run(options) catch failure {
    return match failure {
      :bad_input(message) => report_error(2, message)
      :write_failed(message) => report_error(3, message)
    }
  }

  0
}
