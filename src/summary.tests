import ./cavity { Cavity, Detail }
import ./cells { Layer, Origin }
import ./recipe { Recipe }
import ./stone

// The summary's rows, with one space between the columns.
pub fn summary_rows(design: Recipe, cells: Detail) -> List<Text> {
  grown = stone.grow(Cavity(design, cells))
  printed = describe(grown.cells.contents, design.history.size)
  printed.lines()[1..].map(row => row.words().list().join(" "))
}

test percent {
  0, 5000 => "none"
  4, 5000 => "<0.1%"
  5, 5000 => "0.1%"
}

test "each cell of the cavity is counted once" {
  second = Origin { layer: Layer { episode: 1, step: 3 }, inlet: 0 }
  contents = [
    Cell.rock,
    :dry,
    :water,
    :water,
    :water,
    :water,
    :band(second),
    :hollow(second),
    :crystal(second),
  ]
  expect describe(contents, 2).lines() == [
    "episode   bands  cut off",
    "      1    none     none",
    "      2   12.5%    25.0%",
    "still open: 50.0%, never reached: 12.5%",
  ]
}
