// agate RECIPE FOLDER [options]
import cli
import colors { Color }
import io
import system
import vectors { vec2 }
import ./cavity { Cavity, Detail }
import ./dimensions { Dpi, GridSize, SheetSize }
import ./fit { Percent }
import ./layout { Gap, Layout, Repeat }
import ./light { Photos }
import ./nudge { Nudge }
import ./outline { Point }
import ./picture { Picture }
import ./recipe { Length, Recipe }
import ./saw { Cuts, Degrees, Pixels, Slice, SliceCount }
import ./sheet { Sheet }
import ./stone { Stone }
import ./summary

// Grows the agate that a JSON recipe describes, and saves pictures of its slices in a folder.
data Options {
  recipe: cli.File,
  folder: cli.File,
  slices: SliceCount = 5,  // how many slices to cut
  turn: Degrees = 0.0,  // turn the saw about the vertical
  tilt: Degrees = 0.0,  // 0 cuts upright slices, and 90 flat ones
  spacing: Length?,  // from one slice to the next (default: spread through the stone)
  thickness: Length = 2.0,  // of each slice
  size: Pixels?,  // of a picture's longer side (default: 1200)
  cells: Detail = 160,  // how many cells span the cavity's longest side
  sheet: SheetSize?,  // lay the slices out on a seamless sheet of this many millimeters
  dpi: Dpi?,  // of the sheet (default: 300)
  grid: GridSize?,  // of places on the sheet (default: 4x6)
  repeat: Repeat?,  // a half-drop lowers every second column (default: straight)
  spin: Degrees?,  // turn each place this much farther clockwise than the last (default: 0)
  gap: Gap?,  // the least paper between slices (default: 3)
  paper: Color?,  // the sheet's color (default: white)
  scale: Percent?,  // of life size (default: the largest that fits)
  nudges: List<Nudge>,  // move the slice in a place, counted from 0, by so many millimeters
}

Options is cli.Cli {
  recipe as "RECIPE"
  folder as "FOLDER"
  turn as "--turn DEGREES"
  tilt as "--tilt DEGREES"
  spacing as "--spacing MM"
  thickness as "--thickness MM"
  size as "--size PIXELS"
  sheet as "--sheet WxH"
  dpi as "--dpi N"
  grid as "--grid CxR"
  repeat as "--repeat"
  spin as "--spin DEGREES"
  gap as "--gap MM"
  paper as "--paper COLOR"
  scale as "--scale PERCENT"
  nudges as "--nudge PLACE:RIGHT,DOWN"
}

// The ways that a run can fail. Each one holds the message for the user.
type Failure = bad_input(Text) | write_failed(Text)

// A run grows one stone, and every picture is of that stone.
claim before stone.grow(_) { not stone.grow called }

claim before light.photograph(shown, _) {
  last stone.grow returned grown and identical(shown, grown)
}

claim before sheet.Sheet.photograph(page) {
  last stone.grow returned grown and identical(page.stone, grown)
}

fn read_recipe(options: Options) -> Recipe {
  source = io.read(options.recipe.path()) catch e { fail Failure.bad_input("{e}") }
  recipe.parse(source) catch e { fail Failure.bad_input("{options.recipe.text()}: {e}") }
}

fn grow_stone(options: Options) -> Stone {
  // The stone comes from the recipe and --cells alone, so no way of cutting it can change it.
  claim before stone.grow(given) {
    last recipe.parse returned parsed and identical(given, Cavity(parsed, options.cells))
  }

  design = read_recipe(options)
  empty = Cavity(design, options.cells) catch narrow {
    fail Failure.bad_input(
      "inlets[{narrow.index}] has a radius of less than one cell ({narrow.cell_size.to_fixed(2)} mm): "
        + "widen it, or raise --cells"
    )
  }

  if stone.first_dead_end_inlet(empty) is some(index) {
    fail Failure.bad_input("water from inlets[{index}] reaches no lobe: run it farther into one")
  }

  stone.grow(empty)
}

fn cut_stone(grown: Stone, options: Options) -> List<Slice> {
  Options { turn, tilt, spacing, thickness, .. } = options
  size = options.size else 1200
  saw.cut(grown, Cuts { count: options.slices, turn, tilt, spacing, thickness, size }) catch e {
    fail Failure.bad_input(
      "the stone is only {e.stone_depth.to_fixed(1)} mm deep: lower --slices or --spacing"
    )
  }
}

// The first option that was given of those that are only for a sheet.
fn first_sheet_option(options: Options) -> Str? {
  if options.dpi is not none { return "--dpi" }
  if options.grid is not none { return "--grid" }
  if options.repeat is not none { return "--repeat" }
  if options.spin is not none { return "--spin" }
  if options.gap is not none { return "--gap" }
  if options.paper is not none { return "--paper" }
  if options.scale is not none { return "--scale" }
  if not options.nudges.is_empty() { return "--nudge" }
  none
}

fn sheet_pixels(millimeters: F64, dpi: Dpi) -> Pixels {
  dimensions.pixels_along(millimeters, dpi)
    else fail Failure.bad_input("each side of --sheet must have 1 to 10000 pixels at --dpi {dpi}")
}

fn sheet_nudges(nudges: [Nudge], size: Point, place_count: Size) -> Map<Int, Point> {
  nudge.by_place(nudges, size, place_count) catch mistake {
    fail Failure.bad_input(match mistake {
      :unknown_place(place) =>
        "--nudge names place {place}, but the places are 0 to {place_count - 1}"
      :repeated_place(place) => "--nudge names place {place} twice"
      :too_far(place) =>
        "--nudge can move place {place} by {size.x} mm across and {size.y} mm up or down at most"
    })
  }
}

// The sheet that the options ask for, if any. This refuses all that it can without growing a stone.
fn sheet_request(options: Options) -> sheet.Request? {
  sides = options.sheet else {
    name = first_sheet_option(options) else return none
    fail Failure.bad_input("{name} needs --sheet")
  }

  if options.size is not none {
    fail Failure.bad_input("--size can't be used with --sheet: use --dpi")
  }

  grid = options.grid else GridSize { columns: 4, rows: 6 }
  GridSize { columns, rows } = grid
  repeat = options.repeat else :straight
  if repeat is :half_drop and columns % 2 == 1 {
    fail Failure.bad_input("--grid needs an even number of columns for --repeat half-drop")
  }

  paper = options.paper else colors.rgb(255, 255, 255)
  if paper.alpha() != 255 {
    fail Failure.bad_input("--paper can't be a transparent color")
  }

  (dpi, spin, gap) = (options.dpi else 300.0, options.spin else 0.0, options.gap else 3.0)
  size = vec2(sides.width, sides.height)
  (width, height) = (sheet_pixels(size.x, dpi), sheet_pixels(size.y, dpi))
  nudges = sheet_nudges(options.nudges, size, columns * rows)
  sheet.Request {
    plan: Layout { size, columns, rows, repeat, spin, gap, nudges },
    width,
    height,
    paper,
    scale: options.scale,
  }
}

fn arrange_sheet(grown: Stone, slices: [Slice], request: sheet.Request) -> Sheet {
  from grown

  sheet.arrange(grown, slices, request) catch refusal {
    fail Failure.bad_input(match refusal {
      :no_outlines => "no slice has an outline: change --slices or --spacing"
      :too_few_places(slice_count) =>
        "--grid has too few places for {slice_count} slices: enlarge it, or lower --slices"
      :nothing_fits => "not even a scale of 1% fits: enlarge --sheet, or lower --gap or --grid"
      :too_large(largest) => "--scale can be {largest}% at most on this sheet"
      :crowded((first, second), scale) =>
        "--nudge brings places {first} and {second} within the gap at {scale}%: "
          + "move them apart, or lower --scale"
    })
  }
}

fn save(folder: Path, name: Str, picture: Picture) {
  io.save("{folder}/{name}", picture.ppm())
  Console.print(name)
}

fn photo_names(stem: Str) -> [Text; 2] { ["{stem}-reflected.ppm", "{stem}-transmitted.ppm"] }

fn slice_stem(number: Int) -> Text { "slice-{number.zero_pad(3)}" }

fn save_photos(folder: Path, stem: Str, photos: Photos) {
  names = photo_names(stem)
  save(folder, names[0], photos.reflected)
  save(folder, names[1], photos.transmitted)
}

// The number of the slice that has a picture of this name, if any has.
fn slice_number(name: Str) -> SliceCount? {
  number = try SliceCount.of(try (try name.split('-').get(1)).to_int())
  if photo_names(slice_stem(number)).has(name) { number } else { none }
}

// The first picture in the folder, in name order, of a slice that a series of this size hasn't.
fn first_leftover(folder: Path, slice_count: Size) -> Text? {
  for entry in io.list(folder) {
    number = slice_number(entry.name) else continue
    if number > slice_count and entry.stat.kind is :file | :link { return entry.name }
  }

  none
}

// The series is saved by now, so nothing here fails the run.
fn warn_of_leftovers(folder: Path, slice_count: Size) {
  leftover = first_leftover(folder, slice_count) catch e {
    io.print_error("agate: couldn't check the folder for older slices: {e}")
    return
  }

  if leftover is some(name) {
    io.print_error(
      "agate: the folder has slices that are left from an earlier run, starting with {name}"
    )
  }
}

fn save_slices(grown: Stone, slices: [Slice], folder: Path) {
  io.make_folders(folder)
  for index, slice in slices {
    save_photos(folder, slice_stem(index + 1), light.photograph(grown, slice))
  }

  warn_of_leftovers(folder, slices.size)
}

fn save_sheet(page: Sheet, folder: Path) {
  Console.print(page.describe())
  io.make_folders(folder)
  save_photos(folder, "sheet", page.photograph())
}

fn run(options: Options) {
  // A run that's refused prints nothing, and leaves no file or folder.
  claim if fails :bad_input(_) {
    Console.print never called and io.save never called and io.make_folders never called
  }

  // The sheet that's drawn has just the nudges that were asked for.
  claim before sheet.Sheet.photograph(drawn) {
    nudge.are_as_asked(drawn.request.plan.nudges, options.nudges)
  }

  request = sheet_request(options)
  grown = grow_stone(options)
  slices = cut_stone(grown, options)
  page = request.map(wanted => arrange_sheet(grown, slices, wanted))
  Console.print(summary.describe(grown.cells.contents, grown.cavity.recipe.history.size))
  folder = options.folder.path()
  match page {
    some(arranged) => save_sheet(arranged, folder)
    none => save_slices(grown, slices, folder)
  } catch e {
    fail Failure.write_failed("{e}")
  }
}

// Prints the message on standard error, with any control characters escaped, and returns the code.
fn report_error(exit_code: u8, message: Str) -> u8 {
  io.report(exit_code, "agate: {system.unquoted_line(message)}")
}

fn main() -> u8 {
  options = cli.read<Options>("agate") catch e { return cli.report(e) }
  run(options) catch failure {
    return match failure {
      :bad_input(message) => report_error(2, message)
      :write_failed(message) => report_error(3, message)
    }
  }

  0
}
