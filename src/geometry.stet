// Where a grid's cells lie in the stone, and which of them are near a point or a line.
part of grid

// The cells of margin on each side of what a grid covers.
const border = 2

// A grid that's centered on a box, and has no walls yet.
pub fn covering(bounds: space.Bounds<F64>, cell_size: F64) -> Grid {
  counts = (bounds.size() / cell_size).map(count => count.round() + F64(2 * border))
  Grid {
    width: side(counts.x),
    depth: side(counts.y),
    height: side(counts.z),
    cell_size,
    first_center: bounds.center() - (counts - 1.0) * (cell_size / 2.0),
  }
}

fn side(count: F64) -> Side { Side(count.to_int() else panic("a box has a size")) }

pub fn Grid.center(self, cell: Int) -> Vector {
  (x, y, z) = @coordinates(cell)
  @first_center + vec3(F64(x), F64(y), F64(z)) * @cell_size
}

// Along one axis, the cell that's nearest to a place, and then the one on its other side.
fn nearest_two(place: F64, count: Side) -> [Int; 2]? {
  below = try place.floor().to_int(0, count - 2)
  if place - F64(below) < 0.5 { [below, below + 1] } else { [below + 1, below] }
}

// The eight cells whose centers surround a point, or none if it's beyond the grid. The nearest
// comes first, and then those that share a face with it, an edge, and a corner.
pub fn Grid.cells_around(self, at: Vector) -> [Int; 8]? {
  place = (at - @first_center) / @cell_size
  x = try nearest_two(place.x, @width)
  y = try nearest_two(place.y, @depth)
  z = try nearest_two(place.z, @height)
  var around = [0; 8]
  for rank, corner in [0, 1, 2, 4, 3, 5, 6, 7] {
    around[rank] = @cell(x[corner % 2], y[corner / 2 % 2], z[corner / 4])
  }

  around
}

// The cells whose centers are in a ball.
pub fn Grid.cells_within(self, middle: Vector, radius: F64) -> List<Int> {
  place = (middle - @first_center) / @cell_size
  space.Bounds { low, high } = space.Bounds.from_points([place]).expand(radius / @cell_size)
  var within = List<Int>()
  for z in index_in(low.z, @height)..=index_in(high.z, @height) {
    for y in index_in(low.y, @depth)..=index_in(high.y, @depth) {
      for x in index_in(low.x, @width)..=index_in(high.x, @width) {
        cell = @cell(x, y, z)
        if (@center(cell) - middle).length() <= radius { within.push(cell) }
      }
    }
  }

  within
}

// Along one axis, the cell that's nearest to a place, even one beyond the grid.
fn index_in(place: F64, count: Side) -> Int { place.round().to_int_clamped(0, count - 1) }

// The cells that a line passes through, in order, or none if it leaves the grid. Each shares a face
// with the next, even where the line crosses an edge or a corner.
pub fn Grid.cells_along(self, from: Vector, to: Vector) -> List<Int>? {
  (first, last) = ((try @cells_around(from))[0], (try @cells_around(to))[0])
  (start, end) = (@coordinates(first), @coordinates(last))
  (offset, span) = ((from - @center(first)) / @cell_size, (to - from) / @cell_size)
  crossings = face_crossings(offset.x, span.x, end.0 - start.0, @cell(1, 0, 0))
    + face_crossings(offset.y, span.y, end.1 - start.1, @cell(0, 1, 0))
    + face_crossings(offset.z, span.z, end.2 - start.2, @cell(0, 0, 1))
  var along: List<Int> = [first]
  for index, crossing in crossings.sorted_by(crossing => crossing.share) {
    along.push(along[index] + crossing.step)
  }

  along
}

// A line enters a cell after this share of its length, and the cell's number changes by `step`.
data Crossing { share: F64, step: Int }

// The crossings along one of the grid's axes. The line starts at `offset` from a cell's center,
// runs for `span`, and ends `count` cells on. All three are in cells, and may be negative.
fn face_crossings(offset: F64, span: F64, count: Int, stride: Int) -> List<Crossing> {
  List.filled_by(count.abs(), index => Crossing {
    share: (F64(count.sign()) * (F64(index) + 0.5) - offset) / span,
    step: count.sign() * stride,
  })
}
