// The shape of the empty cavity, and the grid of cells that's laid over it.
//
// The wall is studded with round knobs. Bands spread from each knob as spheres, and meet in the
// sharp corners that give a fortification agate its name.
import parallel
import random
import vectors { vec3 }
import extra/space
import extra/space/bvh
import ./balls { Ball, Tube }
import ./bisection
import ./grid { Grid, Walls }
import ./noise
import ./recipe { Inlet, Lobe, Recipe, Vector, vector }

// How many cells span the cavity's longest side.
pub type Detail = Int where 8 <= it <= 400

// How far the lumpiest lobe's wall strays from a sphere, as a share of its radius.
const most_swell = 0.3
const swells_per_radius = 1.4
const knobs_per_lobe = 900

// How fast bands grow in the middle of an inlet's current, as a share of their usual pace.
pub const scoured_pace = 0.08

// The cavity is made of these, less the knobs.
type Room = lobe(index: Int) | inlet(Inlet)

data Knob { center: Vector, radius: F64 }

pub type Cavity {
  pub readonly recipe: Recipe,
  pub readonly grid: Grid,
  knobs: List<Knob>,
  knob_tree: bvh.Tree,
  nearest_knobs: List<u32?>,  // for each cell that's in or near a room
}

pub data NarrowInlet { index: Int, cell_size: F64 }

// A lobe's radius, as its lumps make it at this offset from its center.
fn swollen_radius(design: Recipe, index: Int, offset: Vector) -> F64 {
  lobe = design.lobes[index]
  swell = 2.0 * noise.solid(
    noise.reseed(design.seed, index),
    offset * (swells_per_radius / lobe.radius),
  ) - 1.0
  lobe.radius * (1.0 + most_swell * design.lumpiness * swell)
}

// How far a point is inside one lobe, roughly. It's negative outside.
fn depth_in_lobe(design: Recipe, index: Int, at: Vector) -> F64 {
  offset = at - vector(design.lobes[index].center)
  swollen_radius(design, index, offset) - offset.length()
}

// No lump makes a point deeper in the lobe than this, which is quicker to work out.
fn most_depth_in(lobe: Lobe, at: Vector) -> F64 {
  lobe.radius * (1.0 + most_swell) - (at - vector(lobe.center)).length()
}

// Among lumps, a depth errs on the deep side, so that the distance to a knob takes its place.
fn depth_scale(design: Recipe) -> F64 { 1.0 + design.lumpiness }

// How far a point is inside the lobe that it's deepest in. It's negative outside them all.
fn depth_in_lobes(design: Recipe, at: Vector) -> F64 {
  var deepest = -F64.infinity()
  for index, lobe in design.lobes {
    if most_depth_in(lobe, at) > deepest {
      deepest = max(deepest, depth_in_lobe(design, index, at))
    }
  }

  deepest * depth_scale(design)
}

pub fn distance_from_axis(inlet: Inlet, at: Vector) -> F64 {
  (at - inlet.closest_point(at)).length()
}

fn depth_in_inlets(design: Recipe, at: Vector) -> F64 {
  var deepest = -F64.infinity()
  for inlet in design.inlets {
    deepest = max(deepest, inlet.radius - distance_from_axis(inlet, at))
  }

  deepest
}

// A lobe as seen from a point: the ball around its center that gives the point the same depth.
fn centered_ball(design: Recipe, index: Int, at: Vector) -> Ball {
  center = vector(design.lobes[index].center) - at
  Ball { center, radius: swollen_radius(design, index, -center) }
}

// That ball, swung around the point to slope as the lumpy wall does. Where a channel grazes a lobe,
// a slight slope moves the opening's rim a long way.
fn sloping_ball(design: Recipe, index: Int, at: Vector) -> Ball {
  Ball { center, radius } = centered_ball(design, index, at)
  step = 1e-3 * radius
  nearby = vec3(
    swollen_radius(design, index, vec3(step, 0.0, 0.0) - center),
    swollen_radius(design, index, vec3(0.0, step, 0.0) - center),
    swollen_radius(design, index, vec3(0.0, 0.0, step) - center),
  )

  inward = center.normalize_or_zero() + (nearby - vec3(radius, radius, radius)) / step
  Ball { center: inward.normalize_or_zero() * center.length(), radius }
}

// A ball for each lobe that's within reach of a point.
fn lobes_around(design: Recipe, at: Vector, reach: F64, ball_for: fn(Int) -> Ball) -> List<Ball> {
  var cluster = List<Ball>()
  for index, lobe in design.lobes {
    if most_depth_in(lobe, at) > -reach { cluster.push(ball_for(index)) }
  }

  cluster
}

// The channels, as seen from a point.
fn channels_around(design: Recipe, at: Vector) -> List<Tube> {
  design.inlets.map(inlet => {
    Tube { from: vector(inlet.from) - at, to: vector(inlet.to) - at, radius: inlet.radius }
  })
}

// How far a point is from the rooms' wall, or `limit` if that's less. This can be much more than
// its depth in any one of them, since a room has no wall inside another.
fn clearance_in_rooms(design: Recipe, at: Vector, limit: F64) -> F64 {
  least = max(depth_in_lobes(design, at), depth_in_inlets(design, at))
  if least <= 0.0 or least >= limit { return min(least, limit) }

  reach = limit / depth_scale(design)
  centered = lobes_around(design, at, reach, index => centered_ball(design, index, at))
  lobes_exit = balls.nearest_exit(centered, [], reach) else return limit
  in_lobes = max(least, lobes_exit.length() * depth_scale(design))
  if depth_in_inlets(design, at + lobes_exit) <= 0.0 { return in_lobes }

  // That way out only leads into a channel. Its wall has no knobs, so this distance isn't scaled.
  sloping = lobes_around(design, at, limit, index => sloping_ball(design, index, at))
  exit = balls.nearest_exit(sloping, channels_around(design, at), limit) else return limit
  max(in_lobes, exit.length())
}

fn Room.holds(self, design: Recipe, at: Vector) -> Bool {
  match self {
    :lobe(index) =>
      most_depth_in(design.lobes[index], at) > 0.0 and depth_in_lobe(design, index, at) > 0.0
    :inlet(inlet) => distance_from_axis(inlet, at) < inlet.radius
  }
}

fn find_room(design: Recipe, is_wanted: fn(Room) -> Bool) -> Room? {
  for index in 0..design.lobes.size {
    if is_wanted(:lobe(index)) { return :lobe(index) }
  }

  :inlet(try design.inlets.first_where(inlet => is_wanted(:inlet(inlet))))
}

// One of the rooms that hold a point.
fn room_at(design: Recipe, at: Vector) -> Room? {
  find_room(design, room => room.holds(design, at))
}

// Finds a lobe's wall in one direction from its center, by bisection.
fn wall_point(design: Recipe, index: Int, direction: Vector) -> Vector {
  lobe = design.lobes[index]
  var inside = vector(lobe.center), outside = inside + direction * (2.0 * lobe.radius)
  for _ in 0..14 {
    middle = inside.mix(outside, 0.5)
    if depth_in_lobe(design, index, middle) > 0.0 { inside = middle } else { outside = middle }
  }

  outside
}

// Scatters many small knobs and a few large ones over the wall, clear of the inlets.
fn scatter_knobs(design: Recipe) -> List<Knob> {
  var knobs = List<Knob>()
  for index, lobe in design.lobes {
    var rng = random.stream(design.seed, index)
    for _ in 0..knobs_per_lobe {
      direction = vec3(rng.normal(), rng.normal(), rng.normal()).normalize() else continue
      foot = wall_point(design, index, direction)
      radius = lobe.radius * design.lumpiness * (0.02 + 0.3 * rng.float().powi(24))
      is_clear = design.inlets.all(inlet => distance_from_axis(inlet, foot) > inlet.radius + radius)
      if is_clear and depth_in_lobes(design, foot) <= 0.0 {
        knobs.push(Knob { center: foot + direction * (0.55 * radius), radius })
      }
    }
  }

  knobs
}

fn box_around(center: Vector, radius: F64) -> space.Bounds<F64> {
  space.Bounds.from_points([center]).expand(radius)
}

pub fn outer_bounds(design: Recipe) -> space.Bounds<F64> {
  var bounds = space.Bounds.empty<F64>()
  for lobe in design.lobes {
    reach = lobe.radius * (1.0 + most_swell * design.lumpiness)
    bounds = bounds.union(box_around(vector(lobe.center), reach))
  }

  for inlet in design.inlets {
    for end in [inlet.from, inlet.to] {
      bounds = bounds.union(box_around(vector(end), inlet.radius))
    }
  }

  bounds
}

fn Knob.distance_to(self, at: Vector) -> F64 { (at - @center).length() - @radius }

fn Knob.closest_point(self, to: Vector) -> Vector {
  distance = (to - @center).length()
  if distance <= @radius { to } else { @center.mix(to, @radius / distance) }
}

// Fails if an inlet is so narrow that its cells might not form a passage.
pub fn Cavity.new(design: Recipe, detail: Detail) -> Cavity {
  bounds = outer_bounds(design)
  cell_size = bounds.size().max_abs_component() / F64(detail)
  if design.inlets.find_where(inlet => inlet.radius < cell_size) is some(index) {
    fail NarrowInlet { index, cell_size }
  }

  knobs = scatter_knobs(design)
  var cavity = Cavity {
    recipe: design,
    grid: grid.covering(bounds, cell_size),
    knob_tree: bvh.new(knobs.map(knob => box_around(knob.center, knob.radius))),
    knobs,
    nearest_knobs: [],
  }

  cavity.nearest_knobs = cavity.find_nearest_knobs()
  cavity.grid.walls = parallel.filled_by(cavity.grid.cell_count(), cell => cavity.walls_after(cell))
  cavity
}

fn Cavity.find_nearest_knobs(self) -> List<u32?> {
  parallel.filled_by(@grid.cell_count(), cell => @nearest_knob(@grid.center(cell)))
}

fn Cavity.nearest_knob(self, at: Vector) -> u32? {
  if @distance_outside(at) > 2.0 * @grid.cell_size { return none }
  nearest = try @knob_tree.nearest(at, F64.infinity(), knob => @knobs[knob].closest_point(at))
  u32(nearest.item)
}

fn Cavity.walls_after(self, cell: Int) -> Walls {
  at = @grid.center(cell)
  if room_at(@recipe, at) is none { return Walls {} }
  Walls {
    x: @has_wall_between(at, Vector { ..at, x: at.x + @grid.cell_size }),
    y: @has_wall_between(at, Vector { ..at, y: at.y + @grid.cell_size }),
    z: @has_wall_between(at, Vector { ..at, z: at.z + @grid.cell_size }),
  }
}

// Whether the line from a point to one in the cavity leaves it on the way. This follows the line
// from room to room, so no wall is too thin to be found. A knob isn't a wall.
pub fn Cavity.has_wall_between(self, from: Vector, to: Vector) -> Bool {
  var room = room_at(@recipe, from) else return true
  var share = 0.0
  while share < 1.0 and not room.holds(@recipe, to) and room_at(@recipe, to) is not none {
    share = bisection.find_end(share, 1.0, part => room.holds(@recipe, from.mix(to, part)))
      else panic("the room holds the start")

    // The next room has to overlap this one, so it holds the line on both sides of this one's edge.
    (inside, outside) = (from.mix(to, max(share - 1e-6, 0.0)), from.mix(to, share))
    room = find_room(@recipe, next => next.holds(@recipe, outside) and next.holds(@recipe, inside))
      else return true
  }

  false
}

// The cell at which each inlet's water enters.
pub fn Cavity.mouths(self) -> List<Size> {
  @recipe.inlets.map(inlet => {
    around = @grid.cells_around(vector(inlet.from)) else panic("the grid covers the inlets")
    Size(around[0])
  })
}

// How far a point is from the bare wall. It's 0 or less in the rock.
pub fn Cavity.clearance(self, at: Vector) -> F64 {
  around = @grid.cells_around(at) else return -F64.infinity()
  var from_knobs = F64.infinity()
  for cell in around {
    if @nearest_knobs[cell] is some(index) {
      from_knobs = min(from_knobs, @knobs[index].distance_to(at))
    }
  }

  @clearance_given(at, from_knobs)
}

// Like `clearance`, but it searches all the knobs, and not just those of the cells around the
// point. That's slower, and gives the same answer wherever the cells fall.
pub fn Cavity.exact_clearance(self, at: Vector) -> F64 {
  from_knobs = @nearest_knob(at).map(index => @knobs[index].distance_to(at))
  @clearance_given(at, from_knobs else F64.infinity())
}

fn Cavity.clearance_given(self, at: Vector, from_knobs: F64) -> F64 {
  clearance = clearance_in_rooms(@recipe, at, from_knobs)
  if clearance < from_knobs or depth_in_inlets(@recipe, at) <= 0.0 { return clearance }

  // The channels are cut through any knob that's in their way.
  exit = balls.nearest_exit([], channels_around(@recipe, at), F64.infinity())
    else panic("the channels have a wall")
  max(clearance, exit.length())
}

pub fn Cavity.is_in_a_lobe(self, at: Vector) -> Bool { depth_in_lobes(@recipe, at) > 0.0 }

// Roughly how far a point is outside the lobes and the inlets, whatever their knobs.
pub fn Cavity.distance_outside(self, at: Vector) -> F64 {
  -max(depth_in_lobes(@recipe, at), depth_in_inlets(@recipe, at))
}

// `distance_outside` for the lobes alone and for the inlets alone, each with the most that it
// changes over a millimeter.
pub fn Cavity.distances_outside(self, at: Vector) -> [(F64, F64); 2] {
  swell = most_swell * @recipe.lumpiness * 2.0 * swells_per_radius * noise.steepest
  [
    (-depth_in_lobes(@recipe, at), (1.0 + swell) * depth_scale(@recipe)),
    (-depth_in_inlets(@recipe, at), 1.0),
  ]
}

// How fast bands grow at a point, from just over 0 to 1. An inlet's current keeps them thin, so
// they funnel toward it, and it stays open for much longer than a still passage of its width.
pub fn Cavity.pace(self, at: Vector) -> F64 {
  var calm = 1.0
  for inlet in @recipe.inlets {
    spread = (distance_from_axis(inlet, at) / inlet.radius).powi(2)
    calm = min(calm, spread / (spread + 2.0))
  }

  noise.mix(scoured_pace, 1.0, calm)
}
