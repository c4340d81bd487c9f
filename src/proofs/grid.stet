part of grid

spec fn Grid.number_of(self, place: (Int, Int, Int)) -> Int {
  place.0 + @width * place.1 + @width * @depth * place.2
}

proof fn coordinates_give_cell(grid: Grid, cell: Size) {
  claim grid.number_of(grid.coordinates(cell)) == cell
}

proof fn coordinates_are_unique(grid: Grid, cell: Size, x: Int, y: Int, z: Int) {
  require 0 <= x < grid.width, 0 <= y < grid.depth, 0 <= z
  claim if cell == grid.number_of((x, y, z)) { grid.coordinates(cell) == (x, y, z) }
}
