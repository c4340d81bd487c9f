import ./samples { Sketch, ball, dumbbell, flowing }

test "in a smooth ball, clearance is the distance to the wall" {
  cavity = Cavity(ball([flowing(1.0)]), 20)
  for x in [0.0, 3.0, -6.0, 9.5] {
    expect (cavity.clearance(vec3(x, 0.0, 0.0)) - (10.0 - x.abs())).abs() < 0.1
  }

  expect cavity.clearance(vec3(9.9, 0.0, 0.0)) > 0.0
  expect cavity.clearance(vec3(10.1, 0.0, 0.0)) < 0.0
  expect cavity.clearance(vec3(500.0, 0.0, 0.0)) < 0.0
}

test "in a neck, clearance is the neck's radius" {
  cavity = Cavity(dumbbell([flowing(1.0)]), 30)
  expect (cavity.clearance(vec3(9.5, 0.0, 0.0)) - 3.12).abs() < 0.1
}

test "an inlet opens the rock, and slows the bands near it" {
  cavity = Cavity(ball([flowing(1.0)]), 20)
  expect cavity.clearance(vec3(0.0, 0.0, 11.0)) == 0.5
  expect cavity.pace(vec3(0.0, 0.0, 8.0)) < 0.1
  expect 0.95 < cavity.pace(vec3(0.0, 0.0, -8.0)) <= 1.0
}

test "an inlet that's narrower than the cells is refused" {
  expect Cavity(ball([flowing(1.0)]), 8) fails NarrowInlet { index: 0, .. }
}

test "every mouth is open, and the sides of the grid are rock" (sketch: Sketch) {
  cavity = Cavity(sketch.recipe(), 20)
  expect cavity.mouths().all(mouth => cavity.clearance(cavity.center(mouth)) > 0.0)
  for cell in 0..cavity.grid.cell_count() {
    (x, y, z) = cavity.grid.coordinates(cell)
    is_inner = 0 < x < cavity.grid.width - 1
      and 0 < y < cavity.grid.depth - 1
      and 0 < z < cavity.grid.height - 1
    expect is_inner or cavity.clearance(cavity.center(cell)) <= 0.0
  }
}

test "eight different cells surround a point, and the nearest is first" (x: i8, y: i8, z: i8) {
  cavity = Cavity(ball([flowing(1.0)]), 16)
  at = vec3(F64(x), F64(y), F64(z)) / 13.0
  around = cavity.cells_around(at) else panic("the grid covers the ball")
  offsets = around.map(cell => (cavity.center(cell) - at).max_abs_component() / cavity.cell_size)
  expect Set.of(around).size == 8
  expect offsets[0] < 0.5001 and offsets.all(offset => offset < 1.0001)
}
