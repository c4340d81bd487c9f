// The rooms that a recipe describes: its lumpy lobes, and its inlets' channels. The cavity is made
// of these, less the knobs.
import vectors { vec3 }
import extra/space
import ./balls { Ball, Tube }
import ./bisection
import ./noise
import ./recipe { Inlet, Lobe, Recipe, Vector, vector }

// How far the lumpiest lobe's wall departs from a sphere, as a share of its radius.
const most_swell = 0.3
const swells_per_radius = 1.4

type Room = lobe(index: Int) | inlet(Inlet)

// A lobe's radius, as its lumps make it at this offset from its center.
fn swollen_radius(design: Recipe, index: Int, offset: Vector) -> F64 {
  lobe = design.lobes[index]
  swell = 2.0 * noise.solid(
    noise.reseed(design.seed, index),
    offset * (swells_per_radius / lobe.radius),
  ) - 1.0
  lobe.radius * (1.0 + most_swell * design.lumpiness * swell)
}

// How far a point is inside one lobe, roughly. It's negative outside.
fn depth_in_lobe(design: Recipe, index: Int, at: Vector) -> F64 {
  offset = at - vector(design.lobes[index].center)
  swollen_radius(design, index, offset) - offset.length()
}

// No lump makes a point deeper in the lobe than this, which is quicker to work out.
fn most_depth_in(lobe: Lobe, at: Vector) -> F64 {
  lobe.radius * (1.0 + most_swell) - (at - vector(lobe.center)).length()
}

// Among lumps, a depth errs on the deep side, so that the distance to a knob takes its place.
fn depth_scale(design: Recipe) -> F64 { 1.0 + design.lumpiness }

// How far a point is inside the lobe that it's deepest in. It's negative outside them all.
fn depth_in_lobes(design: Recipe, at: Vector) -> F64 {
  var deepest = -F64.infinity()
  for index, lobe in design.lobes {
    if most_depth_in(lobe, at) > deepest {
      deepest = max(deepest, depth_in_lobe(design, index, at))
    }
  }

  deepest * depth_scale(design)
}

fn depth_in_inlets(design: Recipe, at: Vector) -> F64 {
  var deepest = -F64.infinity()
  for inlet in design.inlets {
    deepest = max(deepest, inlet.radius - inlet.distance_from_axis(at))
  }

  deepest
}

pub fn is_in_a_lobe(design: Recipe, at: Vector) -> Bool { depth_in_lobes(design, at) > 0.0 }

// Roughly how far a point is outside all the rooms. It's negative inside one.
pub fn distance_outside(design: Recipe, at: Vector) -> F64 {
  -max(depth_in_lobes(design, at), depth_in_inlets(design, at))
}

// Roughly how far a point is outside some of the rooms, and the most that this can change over a
// millimeter.
pub data Standoff { distance: F64, steepest: F64 }

pub fn standoff_from_lobes(design: Recipe, at: Vector) -> Standoff {
  swell = most_swell * design.lumpiness * 2.0 * swells_per_radius * noise.steepest
  Standoff { distance: -depth_in_lobes(design, at), steepest: (1.0 + swell) * depth_scale(design) }
}

pub fn standoff_from_inlets(design: Recipe, at: Vector) -> Standoff {
  Standoff { distance: -depth_in_inlets(design, at), steepest: 1.0 }
}

// A lobe as seen from a point: the ball around its center that gives the point the same depth.
fn centered_ball(design: Recipe, index: Int, at: Vector) -> Ball {
  center = vector(design.lobes[index].center) - at
  Ball { center, radius: swollen_radius(design, index, -center) }
}

// That ball, swung around the point to slope as the lumpy wall does. Where a channel grazes a lobe,
// a slight slope moves the opening's rim a long way.
fn sloping_ball(design: Recipe, index: Int, at: Vector) -> Ball {
  Ball { center, radius } = centered_ball(design, index, at)
  step = 1e-3 * radius
  nearby = vec3(
    swollen_radius(design, index, vec3(step, 0.0, 0.0) - center),
    swollen_radius(design, index, vec3(0.0, step, 0.0) - center),
    swollen_radius(design, index, vec3(0.0, 0.0, step) - center),
  )

  inward = center.normalize_or_zero() + (nearby - vec3(radius, radius, radius)) / step
  Ball { center: inward.normalize_or_zero() * center.length(), radius }
}

// A ball for each lobe that's within reach of a point.
fn lobes_around(design: Recipe, at: Vector, reach: F64, ball_for: fn(Int) -> Ball) -> List<Ball> {
  var cluster = List<Ball>()
  for index, lobe in design.lobes {
    if most_depth_in(lobe, at) > -reach { cluster.push(ball_for(index)) }
  }

  cluster
}

// The channels, as seen from a point.
fn channels_around(design: Recipe, at: Vector) -> List<Tube> {
  design.inlets.map(inlet => {
    Tube { from: vector(inlet.from) - at, to: vector(inlet.to) - at, radius: inlet.radius }
  })
}

// How far a point is from the rooms' wall, or `limit` if that's less. This can be much more than
// its depth in any one of them, since a room has no wall inside another.
fn distance_to_wall(design: Recipe, at: Vector, limit: F64) -> F64 {
  least = max(depth_in_lobes(design, at), depth_in_inlets(design, at))
  if least <= 0.0 or least >= limit { return min(least, limit) }

  reach = limit / depth_scale(design)
  centered = lobes_around(design, at, reach, index => centered_ball(design, index, at))
  lobes_exit = balls.nearest_exit(centered, [], reach) else return limit
  in_lobes = max(least, lobes_exit.length() * depth_scale(design))
  if depth_in_inlets(design, at + lobes_exit) <= 0.0 { return in_lobes }

  // That way out only leads into a channel. Its wall has no knobs, so this distance isn't scaled.
  sloping = lobes_around(design, at, limit, index => sloping_ball(design, index, at))
  exit = balls.nearest_exit(sloping, channels_around(design, at), limit) else return limit
  max(in_lobes, exit.length())
}

// How far a point is from the wall or from a knob that's `to_knob` away, whichever is nearer. It's
// 0 or less in the rock.
pub fn distance_to_wall_or_knob(design: Recipe, at: Vector, to_knob: F64) -> F64 {
  nearer = distance_to_wall(design, at, to_knob)
  if nearer < to_knob or depth_in_inlets(design, at) <= 0.0 { return nearer }

  // The channels are cut through any knob that's in their way.
  exit = balls.nearest_exit([], channels_around(design, at), F64.infinity())
    else panic("the channels have a wall")
  max(nearer, exit.length())
}

fn Room.holds(self, design: Recipe, at: Vector) -> Bool {
  match self {
    :lobe(index) =>
      most_depth_in(design.lobes[index], at) > 0.0 and depth_in_lobe(design, index, at) > 0.0
    :inlet(inlet) => inlet.distance_from_axis(at) < inlet.radius
  }
}

fn find_room(design: Recipe, is_wanted: fn(Room) -> Bool) -> Room? {
  for index in 0..design.lobes.size {
    if is_wanted(:lobe(index)) { return :lobe(index) }
  }

  :inlet(try design.inlets.first_where(inlet => is_wanted(:inlet(inlet))))
}

// One of the rooms that hold a point.
fn room_at(design: Recipe, at: Vector) -> Room? {
  find_room(design, room => room.holds(design, at))
}

pub fn is_in_a_room(design: Recipe, at: Vector) -> Bool { room_at(design, at) is not none }

// Whether the line from a point to one in a room leaves the rooms on the way. This follows the
// line from room to room, so no wall is too thin to be found. A knob isn't a wall.
pub fn has_wall_between(design: Recipe, from: Vector, to: Vector) -> Bool {
  var room = room_at(design, from) else return true
  var share = 0.0
  while share < 1.0 and not room.holds(design, to) and room_at(design, to) is not none {
    share = bisection.find_end(share, 1.0, part => room.holds(design, from.mix(to, part)))
      else panic("the room holds the start")

    // The next room has to overlap this one, so it holds the line on both sides of this one's edge.
    (inside, outside) = (from.mix(to, max(share - 1e-6, 0.0)), from.mix(to, share))
    room = find_room(design, next => next.holds(design, outside) and next.holds(design, inside))
      else return true
  }

  false
}

// Finds a lobe's wall in one direction from its center, by bisection.
pub fn wall_point(design: Recipe, index: Int, direction: Vector) -> Vector {
  lobe = design.lobes[index]
  var inside = vector(lobe.center), outside = inside + direction * (2.0 * lobe.radius)
  for _ in 0..14 {
    middle = inside.mix(outside, 0.5)
    if depth_in_lobe(design, index, middle) > 0.0 { inside = middle } else { outside = middle }
  }

  outside
}

pub fn box_around(center: Vector, radius: F64) -> space.Bounds<F64> {
  space.Bounds.from_points([center]).expand(radius)
}

pub fn outer_bounds(design: Recipe) -> space.Bounds<F64> {
  var bounds = space.Bounds.empty<F64>()
  for lobe in design.lobes {
    reach = lobe.radius * (1.0 + most_swell * design.lumpiness)
    bounds = bounds.union(box_around(vector(lobe.center), reach))
  }

  for inlet in design.inlets {
    for end in [inlet.from, inlet.to] {
      bounds = bounds.union(box_around(vector(end), inlet.radius))
    }
  }

  bounds
}
