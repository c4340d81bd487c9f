// agate RECIPE FOLDER [options]
import cli
import io
import system
import ./cavity { Cavity }
import ./failure { Failure }
import ./light
import ./nudge
import ./options { Options }
import ./output
import ./recipe { Recipe }
import ./saw { Slice }
import ./sheet { Sheet }
import ./sheet_options
import ./stone { Stone }
import ./summary

// A run grows one stone, and every picture is of that stone.
claim before stone.grow(_) { not stone.grow called }

claim before light.photograph(shown, _) {
  last stone.grow returned grown and identical(shown, grown)
}

claim before sheet.Sheet.photograph(page) {
  last stone.grow returned grown and identical(page.stone, grown)
}

fn read_recipe(options: Options) -> Recipe {
  source = io.read(options.recipe.path()) catch e { fail Failure.bad_input("{e}") }
  recipe.parse(source) catch e { fail Failure.bad_input("{options.recipe.text()}: {e}") }
}

fn grow_stone(options: Options) -> Stone {
  // The stone comes from the recipe and --cells alone, so no way of cutting it can change it.
  claim before stone.grow(given) {
    last recipe.parse returned parsed and identical(given, Cavity(parsed, options.cells))
  }

  design = read_recipe(options)
  empty = Cavity(design, options.cells) catch narrow {
    fail Failure.bad_input(
      "inlets[{narrow.index}] has a radius of less than one cell ({narrow.cell_size.to_fixed(2)} mm): "
        + "widen it, or raise --cells"
    )
  }

  if stone.first_dead_end_inlet(empty) is some(index) {
    fail Failure.bad_input("water from inlets[{index}] reaches no lobe: run it farther into one")
  }

  stone.grow(empty)
}

fn cut_stone(grown: Stone, options: Options) -> List<Slice> {
  saw.cut(grown, options.cuts()) catch e {
    fail Failure.bad_input(
      "the stone is only {e.stone_depth.to_fixed(1)} mm deep: lower --slices or --spacing"
    )
  }
}

fn save_slices(grown: Stone, slices: [Slice], folder: Path) {
  io.make_folders(folder)
  for index, slice in slices {
    output.save_photos(folder, output.slice_stem(index + 1), light.photograph(grown, slice))
  }

  output.warn_of_leftovers(folder, slices.size)
}

fn save_sheet(page: Sheet, folder: Path) {
  Console.print(page.describe())
  io.make_folders(folder)
  output.save_photos(folder, output.sheet_stem, page.photograph())
}

fn run(options: Options) {
  // A run that's refused prints nothing, and leaves no file or folder.
  claim if fails :bad_input(_) {
    Console.print never called and io.save never called and io.make_folders never called
  }

  // The sheet that's drawn has just the nudges that were asked for.
  claim before sheet.Sheet.photograph(drawn) {
    nudge.are_as_asked(drawn.request.plan.nudges, options.nudges)
  }

  request = sheet_options.request(options)
  grown = grow_stone(options)
  slices = cut_stone(grown, options)
  page = request.map(wanted => sheet_options.arrange(grown, slices, wanted))
  Console.print(summary.describe(grown.cells.contents, grown.cavity.recipe.history.size))
  folder = options.folder.path()
  match page {
    some(arranged) => save_sheet(arranged, folder)
    none => save_slices(grown, slices, folder)
  } catch e {
    fail Failure.write_failed("{e}")
  }
}

// Prints the message on standard error, with any control characters escaped, and returns the code.
fn report_error(exit_code: u8, message: Str) -> u8 {
  io.report(exit_code, "agate: {system.unquoted_line(message)}")
}

fn main() -> u8 {
  options = cli.read<Options>("agate") catch e { return cli.report(e) }
  run(options) catch failure {
    return match failure {
      :bad_input(message) => report_error(2, message)
      :write_failed(message) => report_error(3, message)
    }
  }

  0
}
