// When coats close an inlet's channel. The last of a channel is much narrower than a cell, so the
// centers of its cells can't say. They go by points on the axis too.
part of stone

// How many steps a search along an axis takes over the length of the inlet's radius.
const steps_per_radius = 32.0

// How many steps the search for a floor takes from the axis to each side of the channel.
const steps_aside = 8

// Lengths that differ by less than this share are taken to be equal.
const rounding_share = 1e-10

type Role =
  | holds_open  // No coat fills the cell until the spot is reached. This outranks `closes`.
  | closes      // The coat that reaches the spot fills the cell, even short of its center.

// A spot on an inlet's axis that has a say in when a coat fills a cell.
data Gauge {
  cell: Int,
  spot: Spot,
  height: F64,  // from which a floor is measured. It's the spot's own, except at a throat.
  role: Role,
}

fn Gauge.clearance_after(self, course: Course, inlet: InletId) -> F64 {
  match course.front {
    :coat => @spot.leeway.clearance_after_coat(course.thickness)
    :floor(floor) => floor.clearance_after(course.thickness, @spot, @height, inlet)
  }
}

// No layer of the coat filled a cell on an axis before it had reached the axis there.
spec fn spares_axes(before: [Cell], after: [Cell], coat: Course, gauges: [Gauge]) -> Bool {
  every gauge in gauges {
    if gauge.role is :holds_open
        and before.get(gauge.cell) is some(:water)
        and after.get(gauge.cell) is some(:band(origin)) {
      origin.layer.step < coat.layer_count
        and gauge.spot.leeway.clearance / gauge.spot.leeway.pace <= coat.growth(origin.layer.step)
    }
  }
}

// The cells on the axis stay open until the coats reach it. The channel then closes at its mouth,
// or all the way across a throat, since water could otherwise slip past on the far side.
fn channel_gauges(cavity: Cavity, inlet: Inlet) -> List<Gauge> {
  var gauges = List<Gauge>()
  narrowest = throat_clearances(cavity, inlet)
  for cell, clearance in narrowest {
    // Coats from the wall close all of a throat's cells as they reach the axis. But water passes
    // over those from a floor until the gap above closes, so each cell measures a floor from its
    // center.
    center = cavity.grid.center(cell)
    spot = axis_spot(inlet.closest_point(center), clearance)
    gauges.push(Gauge { cell, spot, height: center.z, role: :closes })
  }

  along = cavity.grid.cells_along(vector(inlet.from), vector(inlet.to))
    else panic("the grid covers the inlets")
  for index, cell in along {
    is_mouth = index == 0
    at = if is_mouth { vector(inlet.from) } else { inlet.closest_point(cavity.grid.center(cell)) }
    clearance = min(axis_clearance(cavity, inlet, at), narrowest.get(cell) else F64.infinity())
    gauge = Gauge { cell, spot: axis_spot(at, clearance), height: at.z, role: :holds_open }
    gauges.push(gauge)
    if is_mouth { gauges.push(Gauge { ..gauge, role: :closes }) }
  }

  gauges
}

// Coats that add up to just enough reach this spot, however their sum was rounded.
fn axis_spot(at: Vector, clearance: F64) -> Spot {
  Spot { at, leeway: Leeway { clearance: clearance * (1.0 - rounding_share), pace: scoured_pace } }
}

// In the rock this is the radius exactly, even for a point that was rounded off the axis.
fn axis_clearance(cavity: Cavity, inlet: Inlet, at: Vector) -> F64 {
  max(inlet.radius, cavity.clearance_on_any_grid(at))
}

// The points at which the axis stops getting nearer to the wall. Coats from the wall first reach it
// at one of these, or at `from`. The cells play no part in finding them.
fn find_throats(cavity: Cavity, inlet: Inlet) -> List<Vector> {
  steps = (steps_per_radius * inlet.span().length() / inlet.radius).ceil()
  var throats = List<Vector>()
  for step in 0..(steps.to_int() else panic("an inlet has a radius")) {
    (start, end) = (F64(step) / steps, F64(step + 1) / steps)
    if is_narrowing(cavity, inlet, end) { continue }
    throat = bisection.find_end(start, end, share => is_narrowing(cavity, inlet, share))
    if throat is some(share) { throats.push(inlet.point(share)) }
  }

  throats
}

// Whether the axis goes on after this share of its length, and gets nearer to the wall.
fn is_narrowing(cavity: Cavity, inlet: Inlet, share: F64) -> Bool {
  here = inlet.point(share)
  ahead = here + inlet.span().normalize_or_zero() * (1e-5 * inlet.radius)
  share < 1.0
    and axis_clearance(cavity, inlet, ahead)
      < axis_clearance(cavity, inlet, here) * (1.0 - rounding_share)
}

// The cells that a plane across the channel cuts or touches at a throat, each with the clearance of
// its narrowest throat.
fn throat_clearances(cavity: Cavity, inlet: Inlet) -> Map<Int, F64> {
  var narrowest = Map<Int, F64>()
  way = inlet.span().normalize_or_zero()
  half_cell = 0.501 * cavity.grid.cell_size * (way.x.abs() + way.y.abs() + way.z.abs())
  for throat in find_throats(cavity, inlet) {
    clearance = axis_clearance(cavity, inlet, throat)
    for cell in cavity.grid.cells_within(throat, inlet.radius) {
      if (cavity.grid.center(cell) - throat).dot(way).abs() > half_cell { continue }
      narrowest[cell] = min(clearance, narrowest.get(cell) else clearance)
    }
  }

  narrowest
}

// A channel that a floor laid nothing in, and how far its `from` is from the bare wall.
data MissedChannel { inlet: Inlet, mouth_clearance: F64 }

// The least that counts as a point's distance from the floor. The floor's level may pass through
// the bands that line the channel, but there's no floor there for a coat to grow on. This rises
// from 0 at the channel's side, so coats from the real floor don't reach the axis until the inlet
// has sealed.
fn MissedChannel.least_from_floor(self, at: Vector) -> F64 {
  @mouth_clearance * (1.0 - @inlet.distance_from_axis(at) / @inlet.radius)
}

// The running inlets whose channels get nothing from a floor that rises this far from these bases.
fn missed_channels(
  cavity: Cavity,
  cells: Cells,
  earlier: [Course],
  bases: [F64?],
  thickness: F64,
) -> List<MissedChannel> {
  var missed = List<MissedChannel>()
  for index, inlet in cavity.recipe.inlets {
    feeder = cells.feeders[cells.mouths[index]] else continue
    level = (bases[index] else panic("a chamber with water has a bottom")) + thickness
    comes_in = level >= inlet.from[2]
      or points_at_level(inlet, level).any(at => is_under_water(cavity, cells, earlier, at, feeder))
    if comes_in { continue }
    mouth_clearance = axis_clearance(cavity, inlet, vector(inlet.from))
    missed.push(MissedChannel { inlet, mouth_clearance })
  }

  missed
}

// Points all over a level cut through a channel, with one row straight beneath the axis. The cells
// play no part in choosing them.
fn points_at_level(inlet: Inlet, level: F64) -> List<Vector> {
  (start, run) = (Vector { ..vector(inlet.from), z: level }, Vector { ..inlet.span(), z: 0.0 })
  way = (run.normalize() else Vector { x: 1.0, y: 0.0, z: 0.0 }) * inlet.radius
  across = Vector { x: -way.y, y: way.x, z: 0.0 }
  steps = (steps_per_radius * (run.length() / inlet.radius + 2.0)).ceil()
  var points = List<Vector>()
  for step in 0..(steps.to_int() else panic("an inlet has a radius")) {
    for aside in -steps_aside..=steps_aside {
      at = start
        + way * (F64(step) / steps_per_radius - 1.0)
        + across * (F64(aside) / F64(steps_aside))
      if inlet.distance_from_axis(at) < inlet.radius { points.push(at) }
    }
  }

  points
}

// Whether a point is open, and in the chamber that an inlet feeds.
fn is_under_water(
  cavity: Cavity,
  cells: Cells,
  courses: [Course],
  at: Vector,
  feeder: InletId,
) -> Bool {
  around = cavity.grid.cells_around(at) else panic("the grid covers the inlets")
  around.any(cell => cells.feeders[cell] == feeder) and is_open(cavity, courses, at, feeder)
}
