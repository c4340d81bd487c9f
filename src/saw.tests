import ./cavity { Cavity }
import ./samples { Angle, ball, dumbbell, flowing, quiet, slices_of }

test "an upright slice has z up, and a flat one is seen from above" {
  expect Axes(0.0, 0.0).to_stone(vec3(1.0, 2.0, 3.0)) == vec3(1.0, 3.0, -2.0)
  expect Axes(90.0, 0.0).to_stone(vec3(1.0, 2.0, 3.0)) == vec3(-3.0, 1.0, -2.0)
  expect Axes(0.0, 90.0).to_stone(vec3(1.0, 2.0, 3.0)) == vec3(1.0, -2.0, -3.0)
}

test "at any angle, a slice shows the stone turned, and never stretched or mirrored" (
  turn: Angle,
  tilt: Angle,
) {
  (around, over) = (F64(turn).to_radians(), F64(tilt).to_radians())
  axes = Axes(F64(turn), F64(tilt))
  for seen in [vec3(1.0, 0.0, 0.0), vec3(0.0, 1.0, 0.0), vec3(0.0, 0.0, 1.0)] {
    // Tip the upright view forward, and then turn it about the vertical.
    y = seen.z * over.cos() - seen.y * over.sin()
    z = -seen.y * over.cos() - seen.z * over.sin()
    turned =
      vec3(seen.x * around.cos() - y * around.sin(), seen.x * around.sin() + y * around.cos(), z)
    expect (axes.to_stone(seen) - turned).length() < 1e-12
    expect (axes.to_view(turned) - seen).length() < 1e-12
  }
}

test "slices share a frame that holds the whole stone, and are evenly spaced" (
  turn: Angle,
  tilt: Angle,
) {
  grown = stone.grow(Cavity(dumbbell([flowing(0.5)]), 28))
  slices = slices_of(grown, 3, turn: F64(turn), tilt: F64(tilt), spacing: 1.5)
  expect slices.size == 3
  for index, slice in slices {
    expect Slice { ..slice, corner: slices[0].corner } == slices[0]
    expect (slice.corner - slices[0].corner - slice.axes.inward * (1.5 * F64(index))).length()
      < 1e-9
    for step in 0..=40 {
      for (x, y) in [(step, 0), (0, step), (step, Int(slice.height)), (Int(slice.width), step)] {
        expect grown.matter_at(slice.point(F64(x), F64(y))) is :rock
      }
    }
  }
}

test "however a lumpy stone is cut, the higher of two points in its floors is the later" (
  seed: u32,
  turn: Angle,
  tilt: Angle,
) {
  smooth = ball([flowing(1.0), quiet(3.0), quiet(0.2), quiet(4.0), flowing(1.0)])
  grown = stone.grow(Cavity(recipe.Recipe { ..smooth, seed, lumpiness: 0.8 }, 20))
  var found = List<(F64, Int, F64)>()
  for slice in slices_of(grown, 3, turn: F64(turn), tilt: F64(tilt)) {
    for pixel in 0..slice.width * slice.height {
      at = slice.point(F64(pixel % slice.width), F64(pixel / slice.width))
      if grown.matter_at(at) is :band(band) and band.episode is 1..=3 {
        found.push((at.z, band.episode, band.growth))
      }
    }
  }

  expect found.size > 50
  expect found.sorted_by(point => point.0).map(point => (point.1, point.2)).is_sorted()
}
