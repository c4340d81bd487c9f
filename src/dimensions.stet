// A sheet's size and its grid, as they're written on the command line.
import ./layout { Count }
import ./saw { Pixels }

pub type Dpi = F64 where 10.0 <= it <= 2400.0, "must be from 10 to 2400"

pub data SheetSize { width: F64, height: F64 }
pub data GridSize { columns: Count, rows: Count }

pub SheetSize is Shown {
  fn text(self) -> Text { "{@width}x{@height}" }
}

pub GridSize is Shown {
  fn text(self) -> Text { "{@columns}x{@rows}" }
}

pub SheetSize is FromText {
  misfit = "must be a width and a height in millimeters, such as 210x297"

  fn read(text: Str) -> SheetSize? {
    (width, height) = text.cut('x')
    SheetSize { width: try width.to_float(), height: try (try height).to_float() }
  }
}

pub GridSize is FromText {
  misfit = "must be columns and rows from 1 to 20, such as 4x6"

  fn read(text: Str) -> GridSize? {
    (columns, rows) = text.cut('x')
    GridSize { columns: try read_count(columns), rows: try read_count(try rows) }
  }
}

fn read_count(text: Str) -> Count? { Count.of(try text.to_int()) }

// How many pixels span a side, or none if that's too few or too many for a picture.
pub fn pixels_along(millimeters: F64, dpi: Dpi) -> Pixels? {
  // Exactly half a pixel is rounded up, even if it comes out a little short in floating point.
  Pixels.of(try (millimeters * dpi / 25.4 + 1e-10).round().to_int())
}

expect pixels_along(210.0, 300.0) == 2480 and pixels_along(297.0, 300.0) == 3508
expect pixels_along(each(1.26, 0.0, -30.0, 25_401.3, 1e300, F64.infinity()), 10.0) is none

test "half a pixel is always rounded up" {
  for count in 1..=10_000 {
    expect pixels_along(F64(127 * (2 * count - 1)) / 100.0, 10.0) == count
  }
}
