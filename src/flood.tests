// Floods one tier, drawn with # for rock, and writes each cell's inlet into the drawing.
fn flooded(rows: [Str], mouths: [Size]) -> List<Text> {
  grid = Grid { width: rows[0].size, depth: rows.size, height: 1 }
  drawing = rows.join("")
  feeders = find_feeders(grid, drawing.bytes.map(mark => mark != '#'), mouths)
  marks = List.filled_by(feeders.size, cell => {
    if feeders[cell] is some(inlet) { "{inlet}" } else { "{Char(drawing[cell])}" }
  })

  marks.chunks(grid.width).map(row => row.join(""))
}

test "water turns corners, but doesn't pass between cells that only share an edge" {
  expect flooded(["..#.#", "#..##", "#.#.#"], [0]) == ["00#.#", "#00##", "#0#.#"]
}

test "each chamber goes by the first of its inlets" {
  expect flooded(["...#..#.#"], [4, 0, 2]) == ["111#00#.#"]
}

test "a blocked inlet feeds nothing" { expect flooded([".#.#"], [1]) == [".#.#"] }
