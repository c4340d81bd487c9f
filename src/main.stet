// agate RECIPE FOLDER [options]
import cli
import io
import system
import ./cavity { Cavity, Detail }
import ./light
import ./picture { Picture }
import ./recipe { Length, Recipe }
import ./saw { Cuts, Degrees, Pixels, Slice, SliceCount }
import ./stone { Stone }
import ./summary

// Grows the agate that a JSON recipe describes, and saves pictures of its slices in a folder.
data Options {
  recipe: cli.File,
  folder: cli.File,
  slices: SliceCount = 5,   // how many slices to cut
  turn: Degrees = 0.0,      // turn the saw about the vertical
  tilt: Degrees = 0.0,      // 0 cuts upright slices, and 90 flat ones
  spacing: Length?,         // from one slice to the next (default: spread through the stone)
  thickness: Length = 2.0,  // of each slice
  size: Pixels = 1200,      // of a picture's longer side
  cells: Detail = 160,      // how many cells span the cavity's longest side
}

Options is cli.Cli {
  recipe as "RECIPE"
  folder as "FOLDER"
  turn as "--turn DEGREES"
  tilt as "--tilt DEGREES"
  spacing as "--spacing MM"
  thickness as "--thickness MM"
  size as "--size PIXELS"
}

// The ways that a run can fail. Each one holds the message for the user.
type Failure = bad_input(Text) | write_failed(Text)

// A run grows one stone, and every picture is of that stone.
claim before stone.grow(_) { not stone.grow called }

claim before light.photograph(shown, _) {
  last stone.grow returned grown and identical(shown, grown)
}

fn read_recipe(options: Options) -> Recipe {
  source = io.read(options.recipe.path()) catch e { fail Failure.bad_input("{e}") }
  recipe.parse(source) catch e { fail Failure.bad_input("{options.recipe.text()}: {e}") }
}

fn grow_stone(options: Options) -> Stone {
  // The stone comes from the recipe and --cells alone, so no way of cutting it can change it.
  claim before stone.grow(given) {
    last recipe.parse returned parsed and identical(given, Cavity(parsed, options.cells))
  }

  design = read_recipe(options)
  empty = Cavity(design, options.cells) catch narrow {
    fail Failure.bad_input(
      "inlets[{narrow.index}] has a radius of less than one cell ({narrow.cell_size.to_fixed(2)} mm): "
        + "widen it, or raise --cells"
    )
  }

  stone.grow(empty)
}

fn cut_stone(grown: Stone, options: Options) -> List<Slice> {
  Options { turn, tilt, spacing, thickness, size, .. } = options
  saw.cut(grown, Cuts { count: options.slices, turn, tilt, spacing, thickness, size }) catch e {
    fail Failure.bad_input(
      "the stone is only {e.stone_depth.to_fixed(1)} mm deep: lower --slices or --spacing"
    )
  }
}

fn save(folder: Path, name: Str, picture: Picture) {
  io.save("{folder}/{name}", picture.ppm())
  Console.print(name)
}

fn save_slices(grown: Stone, slices: [Slice], folder: Path) {
  io.make_folders(folder)
  for index, slice in slices {
    photos = light.photograph(grown, slice)
    number = (index + 1).zero_pad(3)
    save(folder, "slice-{number}-reflected.ppm", photos.reflected)
    save(folder, "slice-{number}-transmitted.ppm", photos.transmitted)
  }
}

fn run(options: Options) {
  grown = grow_stone(options)
  slices = cut_stone(grown, options)
  Console.print(summary.describe(grown.cells.contents, grown.cavity.recipe.history.size))
  save_slices(grown, slices, options.folder.path()) catch e { fail Failure.write_failed("{e}") }
}

// Prints the message on standard error, with any control characters escaped, and returns the code.
fn report_error(exit_code: u8, message: Str) -> u8 {
  io.report(exit_code, "agate: {system.unquoted_line(message)}")
}

fn main() -> u8 {
  options = cli.read<Options>("agate") catch e { return cli.report(e) }
  run(options) catch failure {
    return match failure {
      :bad_input(message) => report_error(2, message)
      :write_failed(message) => report_error(3, message)
    }
  }

  0
}
