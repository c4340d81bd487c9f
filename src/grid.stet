// A box of cells, numbered along x, then y, then z. Gravity points down the z axis, so the cells of
// one tier are all at the same height.

pub type Side = Int where 1 <= it <= 1024
pub data Grid { width: Side, depth: Side, height: Side }

pub fn Grid.cell_count(self) -> Size { @width * @depth * @height }

pub fn Grid.cell(self, x: Int, y: Int, z: Int) -> Int { x + @width * (y + @depth * z) }

pub fn Grid.tier(self, cell: Int) -> Int { cell / (@width * @depth) }

pub fn Grid.coordinates(self, cell: Int) -> (Int, Int, Int) {
  (cell % @width, cell / @width % @depth, @tier(cell))
}

// The cells that share a face with this one. At the sides of the box the numbers wrap to the next
// row or leave the grid, so a cavity keeps a border of rock around itself.
pub fn Grid.neighbors(self, cell: Size) -> [Int; 6] {
  tier_size = @width * @depth
  [cell - tier_size, cell + tier_size, cell - @width, cell + @width, cell - 1, cell + 1]
}

pub spec fn Grid.touches(self, a: Int, b: Int) -> Bool {
  apart = if a < b { b - a } else { a - b }
  apart == 1 or apart == @width or apart == @width * @depth
}

test "a cell's neighbors are one step away along each axis" {
  grid = Grid { width: 4, depth: 5, height: 6 }
  expect grid.neighbors(Size(grid.cell(1, 2, 3))).map(cell => grid.coordinates(cell))
    == [(1, 2, 2), (1, 2, 4), (1, 1, 3), (1, 3, 3), (0, 2, 3), (2, 2, 3)]
}
