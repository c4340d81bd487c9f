// What the options say about a sheet: its defaults, and the words for each way it can be refused.
import colors
import vectors { vec2 }
import ./dimensions { Dpi, GridSize }
import ./failure { Failure }
import ./layout { Layout }
import ./nudge { Nudge }
import ./options { Options }
import ./point { Point }
import ./saw { Pixels, Slice }
import ./sheet { Sheet }
import ./stone { Stone }

// The first option that was given of those that are only for a sheet.
fn first_sheet_option(options: Options) -> Str? {
  if options.dpi is not none { return "--dpi" }
  if options.grid is not none { return "--grid" }
  if options.repeat is not none { return "--repeat" }
  if options.spin is not none { return "--spin" }
  if options.gap is not none { return "--gap" }
  if options.paper is not none { return "--paper" }
  if options.scale is not none { return "--scale" }
  if not options.nudges.is_empty() { return "--nudge" }
  none
}

fn sheet_pixels(millimeters: F64, dpi: Dpi) -> Pixels {
  dimensions.pixels_along(millimeters, dpi)
    else fail Failure.bad_input("each side of --sheet must have 1 to 10000 pixels at --dpi {dpi}")
}

fn sheet_nudges(nudges: [Nudge], size: Point, place_count: Size) -> Map<Int, Point> {
  nudge.by_place(nudges, size, place_count) catch mistake {
    fail Failure.bad_input(match mistake {
      :unknown_place(place) =>
        "--nudge names place {place}, but the places are 0 to {place_count - 1}"
      :repeated_place(place) => "--nudge names place {place} twice"
      :too_far(place) =>
        "--nudge can move place {place} by {size.x} mm across and {size.y} mm up or down at most"
    })
  }
}

// The sheet that the options ask for, if any. This refuses all that it can without growing a stone.
pub fn request(options: Options) -> sheet.Request? {
  sides = options.sheet else {
    name = first_sheet_option(options) else return none
    fail Failure.bad_input("{name} needs --sheet")
  }

  if options.size is not none {
    fail Failure.bad_input("--size can't be used with --sheet: use --dpi")
  }

  grid = options.grid else GridSize { columns: 4, rows: 6 }
  GridSize { columns, rows } = grid
  repeat = options.repeat else :straight
  if repeat is :half_drop and columns % 2 == 1 {
    fail Failure.bad_input("--grid needs an even number of columns for --repeat half-drop")
  }

  paper = options.paper else colors.rgb(255, 255, 255)
  if paper.alpha() != 255 {
    fail Failure.bad_input("--paper can't be a transparent color")
  }

  (dpi, spin, gap) = (options.dpi else 300.0, options.spin else 0.0, options.gap else 3.0)
  size = vec2(sides.width, sides.height)
  (width, height) = (sheet_pixels(size.x, dpi), sheet_pixels(size.y, dpi))
  nudges = sheet_nudges(options.nudges, size, columns * rows)
  sheet.Request {
    plan: Layout { size, columns, rows, repeat, spin, gap, nudges },
    width,
    height,
    paper,
    scale: options.scale,
  }
}

// Lays the slices out, or says which options to change.
pub fn arrange(grown: Stone, slices: [Slice], wanted: sheet.Request) -> Sheet {
  from grown

  sheet.arrange(grown, slices, wanted) catch refusal {
    fail Failure.bad_input(match refusal {
      :no_outlines => "no slice has an outline: change --slices or --spacing"
      :too_few_places(slice_count) =>
        "--grid has too few places for {slice_count} slices: enlarge it, or lower --slices"
      :nothing_fits => "not even a scale of 1% fits: enlarge --sheet, or lower --gap or --grid"
      :too_large(largest) => "--scale can be {largest}% at most on this sheet"
      :crowded((first, second), scale) =>
        "--nudge brings places {first} and {second} within the gap at {scale}%: "
          + "move them apart, or lower --scale"
    })
  }
}
