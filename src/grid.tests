import ./cavity { Cavity }
import ./recipe { Inlet, Recipe }
import ./samples { Small, SmallPoint, ball, flowing }

test "eight different cells surround a point, and the nearest is first" (x: i8, y: i8, z: i8) {
  cavity = Cavity(ball([flowing(1.0)]), 16)
  at = vec3(F64(x), F64(y), F64(z)) / 13.0
  around = cavity.grid.cells_around(at) else panic("the grid covers the ball")
  offsets =
    around.map(cell => (cavity.grid.center(cell) - at).max_abs_component() / cavity.grid.cell_size)
  expect Set.of(around).size == 8
  expect offsets[0] < 0.5001 and offsets.all(offset => offset < 1.0001)
}

test "the cells along a line lie on it, and lead by their faces from one end to the other" (
  ends: [(SmallPoint, Small); 2],
  is_odd: Bool,
) {
  // The cells are 1 mm wide, so many lines run along their faces and through their corners.
  inlet = Inlet {
    from: [0.0, 0.0, if is_odd { 9.0 } else { 8.0 }],
    to: [0.0, 0.0, 5.0],
    radius: 2.0,
  }

  cavity = Cavity(Recipe { ..ball([flowing(1.0)]), inlets: [inlet] }, if is_odd { 21 } else { 20 })
  [from, to] = ends.map(
    ((end, spread)) => (vec3(F64(end.x), F64(end.y), F64(end.z)) - 4.0) * F64(spread) / 5.0
  ) else panic("a line has two ends")
  along = cavity.grid.cells_along(from, to) else panic("the grid covers the ball")
  expect along.first() == cavity.grid.cells_around(from).map(around => around[0])
  expect along.last() == cavity.grid.cells_around(to).map(around => around[0])
  expect Set.of(along).size == along.size
  line = List.filled_by(1001, step => from.mix(to, F64(step) / 1000.0))
  for index, cell in along {
    expect index == 0 or cavity.grid.neighbors(Size(cell)).has(along[index - 1])
    expect line.any(at => (cavity.grid.center(cell) - at).max_abs_component() < 0.51)
  }
}
