// A box of cells, numbered along x, then y, then z. Gravity points down the z axis, so the cells of
// one tier are all at the same height.
part geometry, proofs/grid

import vectors { vec3 }
import extra/space
import ./recipe { Vector }

pub type Side = Int where 1 <= it <= 1024

// Whether a wall that's thinner than a cell parts a cell from the next one along each axis.
pub data Walls { x: Bool = false, y: Bool = false, z: Bool = false }

pub data Grid {
  width: Side,
  depth: Side,
  height: Side,
  cell_size: F64 = 1.0,  // in millimeters
  first_center: Vector = Vector.zero(),
  walls: List<Walls> = [],
}

pub fn Grid.cell_count(self) -> Size { @width * @depth * @height }

pub fn Grid.cell(self, x: Int, y: Int, z: Int) -> Int { x + @width * (y + @depth * z) }

pub fn Grid.tier(self, cell: Int) -> Int { cell / (@width * @depth) }

pub fn Grid.coordinates(self, cell: Int) -> (Int, Int, Int) {
  (cell % @width, cell / @width % @depth, @tier(cell))
}

// The cells that share a face with this one. At the sides of the box the numbers wrap to the next
// row or leave the grid, so a stone only opens the inner cells.
pub fn Grid.neighbors(self, cell: Size) -> [Int; 6] {
  tier_size = @width * @depth
  [cell - tier_size, cell + tier_size, cell - @width, cell + @width, cell - 1, cell + 1]
}

// Whether there's a thin wall between two neighbors.
pub fn Grid.is_walled(self, a: Int, b: Int) -> Bool {
  walls = @walls.get(min(a, b)) else return false
  apart = max(a, b) - min(a, b)
  if apart == 1 { walls.x } else if apart == @width { walls.y } else { walls.z }
}

// Water can pass straight from one cell to the other, if both are open.
pub spec fn Grid.touches(self, a: Int, b: Int) -> Bool {
  apart = if a < b { b - a } else { a - b }
  walls = @walls.get(min(a, b)) else Walls {}
  if apart == 1 { return not walls.x }
  if apart == @width { return not walls.y }
  apart == @width * @depth and not walls.z
}

// Whether a cell is in the grid, and on none of its six sides.
pub fn Grid.is_inner(self, cell: Int) -> Bool {
  (x, y, z) = @coordinates(cell)
  0 < x < @width - 1 and 0 < y < @depth - 1 and 0 < z < @height - 1
}

// The cells are one step apart along one axis.
pub spec fn Grid.share_a_face(self, a: Size, b: Size) -> Bool {
  (ax, ay, az) = @coordinates(a)
  (bx, by, bz) = @coordinates(b)
  (ax - bx).abs() + (ay - by).abs() + (az - bz).abs() == 1
}

// Nothing wraps around at an inner cell.
pub proof fn inner_cells_touch_by_faces(grid: Grid, inner: Size, other: Size) {
  require grid.is_inner(inner)
  claim grid.touches(inner, other)
    == (grid.share_a_face(inner, other) and not grid.is_walled(inner, other))

  (x, y, z) = grid.coordinates(inner)
  coordinates_give_cell(grid, inner)
  coordinates_give_cell(grid, other)

  // Each of the six numbers that touch it belongs to the cell across one face.
  coordinates_are_unique(grid, other, x - 1, y, z)
  coordinates_are_unique(grid, other, x + 1, y, z)
  coordinates_are_unique(grid, other, x, y - 1, z)
  coordinates_are_unique(grid, other, x, y + 1, z)
  coordinates_are_unique(grid, other, x, y, z - 1)
  coordinates_are_unique(grid, other, x, y, z + 1)
}

test "only the cells on no side of the grid are inner" {
  grid = Grid { width: 4, depth: 3, height: 3 }
  expect List.filled_by(50, cell => cell - 5).filter(cell => grid.is_inner(cell)) == [17, 18]
}

test "a cell's neighbors are one step away along each axis" {
  grid = Grid { width: 4, depth: 5, height: 6 }
  expect grid.neighbors(Size(grid.cell(1, 2, 3))).map(cell => grid.coordinates(cell))
    == [(1, 2, 2), (1, 2, 4), (1, 1, 3), (1, 3, 3), (0, 2, 3), (2, 2, 3)]
}
