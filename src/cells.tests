// A cavity one cell deep, drawn from the side with # for rock. The first row is the lowest.
fn cavity(rows: [Str], mouths: [Size]) -> Cells {
  grid = Grid { width: rows[0].size, depth: 1, height: rows.size }
  Cells(grid, rows.join("").bytes.map(mark => mark != '#'), mouths)
}

fn due(marks: Str) -> List<Bool> { marks.bytes.map(mark => mark == 'x') }

fn layer_of(episode: u32) -> Layer { Layer { episode, step: 0 } }

fn Cells.drawing(self) -> Text {
  marks = @contents.map(content => match content {
    :band(origin) => "{origin.layer.episode}"
    :rock => "#"
    :dry => "."
    :water => "~"
    :hollow(_) => "o"
    :crystal(_) => "*"
  })

  marks.chunks(@grid.width).map(row => row.join("")).join(" ")
}

test "a chamber behind a closed passage gets crystals, and no more bands" {
  var cells = cavity([".....#."], [0])
  expect cells.drawing() == "~~~~~#."
  cells.lay(layer_of(1), due("  x    "))
  expect cells.drawing() == "~~1oo#."
  cells.lay(layer_of(2), due(" xxxxxx"))
  expect cells.drawing() == "~21oo#."
  cells.crystallize(due("xxxx xx"))
  expect cells.drawing() == "~21*o#."
  expect cells.contents[3] == :crystal(Origin { layer: layer_of(1), inlet: 0 })
  cells.lay(layer_of(3), due("xxxxxxx"))
  expect cells.drawing() == "321*o#."
}

test "a second inlet keeps a chamber growing" {
  var cells = cavity(["....."], [0, 4])
  cells.lay(layer_of(1), due("x x  "))
  cells.lay(layer_of(2), due(" x x "))
  expect cells.drawing() == "1o12~"
}

test "each chamber's floor has its own level" {
  var cells = cavity(["..#..#", "..#..#", "..#..#"], [12, 15])
  cells.lay_floor(layer_of(1), [1, 2])
  expect cells.drawing() == "11#11# ~~#11# ~~#~~#"
}

test "water is followed to cells that were filled no earlier, and never through rock" {
  var cells = cavity(["#.....#.#"], [5, 7])
  cells.lay(layer_of(1), due(" x       "))
  cells.lay(layer_of(2), due("  xx     "))
  cells.lay(layer_of(3), due("    xx   "))
  expect cells.drawing() == "#12233#~#"
  var seen = Set.of([2])
  expect [2, 3, 4, 5].map(cell => cells.follow_retreat([cell], edit seen)) == [[3], [4], [5], []]
}
