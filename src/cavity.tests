import vectors { vec3 }
import ./recipe { Inlet, Lobe }
import ./samples { Blob, Graze, Sketch, ball, direction, dumbbell, flowing }

test "in a smooth ball, clearance is the distance to the wall" {
  cavity = Cavity(ball([flowing(1.0)]), 20)
  for x in [0.0, 3.0, -6.0, 9.5] {
    expect (cavity.clearance(vec3(x, 0.0, 0.0)) - (10.0 - x.abs())).abs() < 0.1
  }

  expect cavity.clearance(vec3(9.9, 0.0, 0.0)) > 0.0
  expect cavity.clearance(vec3(10.1, 0.0, 0.0)) < 0.0
  expect cavity.clearance(vec3(500.0, 0.0, 0.0)) < 0.0
}

test "in a neck, clearance is the neck's radius" {
  cavity = Cavity(dumbbell([flowing(1.0)]), 30)
  expect (cavity.clearance(vec3(9.5, 0.0, 0.0)) - 3.12).abs() < 0.1
}

test "an inlet opens the rock, and slows the bands near it" {
  cavity = Cavity(ball([flowing(1.0)]), 20)
  expect cavity.clearance(vec3(0.0, 0.0, 11.0)) == 0.5
  expect cavity.pace(vec3(0.0, 0.0, 8.0)) < 0.1
  expect 0.95 < cavity.pace(vec3(0.0, 0.0, -8.0)) <= 1.0
}

test "an inlet that's narrower than the cells is refused" {
  expect Cavity(ball([flowing(1.0)]), 8) fails NarrowInlet { index: 0, .. }
}

test "every mouth is open, and the sides of the grid are rock" (sketch: Sketch) {
  cavity = Cavity(sketch.recipe(), 20)
  expect cavity.mouths().all(mouth => cavity.clearance(cavity.grid.center(mouth)) > 0.0)
  for cell in 0..cavity.grid.cell_count() {
    (x, y, z) = cavity.grid.coordinates(cell)
    is_inner = 0 < x < cavity.grid.width - 1
      and 0 < y < cavity.grid.depth - 1
      and 0 < z < cavity.grid.height - 1
    expect is_inner or cavity.clearance(cavity.grid.center(cell)) <= 0.0
  }
}

test "a search of all the knobs gives the clearance at a cell's center, on any grid" (
  sketch: Sketch,
) {
  (coarse, fine) = (Cavity(sketch.recipe(), 20), Cavity(sketch.recipe(), 23))
  for cell in 0..fine.grid.cell_count() {
    at = fine.grid.center(cell)
    expect max(coarse.clearance_on_any_grid(at), 0.0) == max(fine.clearance(at), 0.0)
  }
}

// Points 0.02 mm apart or closer, on the circle where two lobes' spheres cross.
fn rim_points(first: Lobe, second: Lobe) -> List<Vector> {
  span = vector(second.center) - vector(first.center)
  axis = span.normalize() else return []
  cosine = (first.radius.powi(2) + span.length_squared() - second.radius.powi(2))
    / (2.0 * first.radius * span.length())
  if cosine.abs() >= 1.0 { return [] }
  across = axis.unit_perpendicular() else panic("the axis has a length")
  List.filled_by(3000, step => {
    angle = (F64(step) * 0.12).to_radians()
    outward = across * angle.cos() + axis.cross(across) * angle.sin()
    vector(first.center) + (axis * cosine + outward * (1.0 - cosine * cosine).sqrt()) * first.radius
  })
}

// A slow model of a smooth cavity's wall: points all over it, and along its edges.
fn wall_points(lobes: [Lobe]) -> List<Vector> {
  var points = List<Vector>()
  for index, lobe in lobes {
    for ray in 0..5000 {
      points.push(vector(lobe.center) + direction(ray, 5000) * lobe.radius)
    }

    for other in lobes[..index] { points.append(rim_points(lobe, other)) }
  }

  points.filter(at => lobes.all(lobe => (at - vector(lobe.center)).length() > lobe.radius - 1e-9))
}

test "however smooth lobes overlap, clearance is the distance to the nearest wall" (
  blobs: [Blob; 6],
) {
  // The odd radii keep the spheres from meeting in a lone point, which the model would miss.
  lobes = List.filled_by(6, index => Lobe {
    center: [F64(blobs[index].x), F64(blobs[index].y), 2.0 * F64(blobs[index].z)],
    radius: 4.0 + F64(blobs[index].size) / 2.0 + F64(index + 2).sqrt() / 17.0,
  })

  inlet = Inlet { from: [0.0, 0.0, -12.0], to: [0.0, 0.0, -12.0], radius: 3.0 }
  cavity = Cavity(Recipe { ..ball([flowing(1.0)]), lobes, inlets: [inlet] }, 16)
  wall = wall_points(lobes)
  for lobe in lobes {
    for ray in 0..20 {
      at = vector(lobe.center) + direction(ray, 20) * (lobe.radius * F64(ray * 7 % 20) / 20.0)
      nearest = wall.min_by(point => (point - at).length_squared()) else panic("there's a wall")
      clearance = cavity.clearance(at)

      // The model's nearest point may be 0.4 mm to one side, or a step along an edge.
      expect clearance - 1e-6 <= (nearest - at).length() <= clearance.hypot(0.4) + 0.03
    }
  }
}

// Points in and around each channel, from end to end. A third of them are on its side or its axis.
fn points_near_channels(design: Recipe) -> List<Vector> {
  design.inlets.flat_map(inlet => List.filled_by(120, index => {
    offset = direction(index * 49 % 120, 120) * inlet.radius
    side = offset.cross(inlet.span()).normalize_or_zero() * inlet.radius
    inlet.point(F64(index) / 119.0)
      + [Vector.zero(), side, side * 0.8, side * 1.2, offset, offset * 2.0][index % 6]
  }))
}

// How deep the shallowest point on a sphere is in any lobe or channel. The points that it tries
// leave none of the sphere farther away than a twentieth of its radius.
fn least_depth_around(cavity: Cavity, at: Vector, radius: F64) -> F64 {
  var least = F64.infinity()
  for way in ways {
    least = min(least, -rooms.distance_outside(cavity.recipe, at + way * radius))
  }

  least
}

const ways: List<Vector> = List.filled_by(3000, ray => direction(ray, 3000))

test "wherever channels meet smooth lobes or each other, clearance is the distance to rock" (
  graze: Graze,
) {
  design = each(graze.recipe(), graze.sketch.recipe())
  cavity = Cavity(Recipe { ..design, lumpiness: 0.0 }, 20)
  for at in points_near_channels(cavity.recipe) {
    clearance = cavity.clearance(at)
    expect (clearance > 0.0) == (rooms.distance_outside(cavity.recipe, at) < 0.0)
    if clearance <= 0.0 { continue }

    // A ball of that radius holds no rock, and touches some.
    expect -1e-6 <= least_depth_around(cavity, at, clearance) <= clearance / 20.0 + 1e-6
  }
}

// This goes only by which side of the wall each point is on.
fn has_rock_within(cavity: Cavity, at: Vector, distance: F64) -> Bool {
  for step in reverse 1..=40 {
    radius = distance * F64(step) / 40.0
    if ways.any(way => cavity.clearance(at + way * radius) <= 0.0) { return true }
  }

  false
}

// Points all over the middle of a channel's side.
fn points_on_side(inlet: Inlet) -> List<Vector> {
  List.filled_by(400, index => {
    outward = direction(index * 151 % 400, 400).cross(inlet.span()).normalize_or_zero()
    inlet.point(0.1 + F64(index) / 1000.0) + outward * inlet.radius
  })
}

test "among lumps too, no coat starts in an opening far from its rim" (graze: Graze) {
  cavity = Cavity(graze.recipe(), 20)
  for at in points_on_side(cavity.recipe.inlets[0]) {
    clearance = cavity.clearance(at)
    if clearance > 0.0 { expect has_rock_within(cavity, at, 3.0 * clearance + 0.1) }
  }
}
