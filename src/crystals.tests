import ./samples { ball, flowing }

test "crystals cover the whole wall, and none is taller than the recipe says" (
  x: i16,
  y: i16,
  z: i16,
) {
  design = ball([flowing(1.0)])
  at = vec3(F64(x), F64(y), F64(z)) / 7.0
  expect height_above(design, at, 0.25 * design.crystal_size) < 0.0
  expect height_above(design, at, 1.01 * design.crystal_size) > 0.0
}
