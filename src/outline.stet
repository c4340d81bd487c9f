// The shape of a slice's polished face: its rock, bands, crystals and hollows. That's never turned
// into pixels. A search divides the face into ever smaller patches, and drops those that are too
// far from the stone to hold any of it, so it finds specks and thin spurs too.
import vectors { vec2, vec3 }
import ./minerals { Palette }
import ./point { Point }
import ./recipe { Vector }
import ./saw { Slice }
import ./stone { Stone }

// The radius of a patch that's too small to divide, as a share of the stone's length.
const finest_share = 5e-7

// An upright rectangle on a face.
pub data Patch { center: Point, half_size: Point }

pub fn Patch.radius(self) -> F64 { @half_size.length() }

pub fn Patch.union(self, other: Patch) -> Patch {
  low = (@center - @half_size).min(other.center - other.half_size)
  high = (@center + @half_size).max(other.center + other.half_size)
  Patch { center: low.mix(high, 0.5), half_size: (high - low) / 2.0 }
}

// Its points are life size, and are measured from its middle.
pub type Outline {
  pub readonly slice: Slice,
  pub readonly box: Patch,  // the smallest one around it
  middle: Vector,           // where the box's center is in the stone
  palette: Palette,
  finest: F64,
}

// Returns none if the polished face misses the stone.
pub fn measure(stone: Stone, slice: Slice) -> Outline? {
  // The search starts from the whole stone, since a piece may lie beyond the picture's frame.
  palette = Palette(stone.cavity)
  bounds = palette.bounds()
  center = slice.axes.to_view(bounds.center() - slice.corner).xy()
  face = Outline {
    slice,
    box: Patch { center, half_size: vec2(0.5, 0.5) * bounds.size().length() },
    middle: slice.corner,
    palette,
    finest: finest_share * bounds.size().max_abs_component(),
  }

  low = vec2(-(try face.farthest(vec2(-1.0, 0.0))), -(try face.farthest(vec2(0.0, -1.0))))
  high = vec2(try face.farthest(vec2(1.0, 0.0)), try face.farthest(vec2(0.0, 1.0)))
  Outline {
    ..face,
    box: Patch { center: Point.zero(), half_size: (high - low) / 2.0 },
    middle: face.in_stone(low.mix(high, 0.5)),
  }
}

// None of the outlines reaches farther than this from its middle.
pub fn largest_radius(shapes: [Outline]) -> F64 {
  shapes.map(shape => shape.box.radius()).max() else panic("a sheet has a slice")
}

pub fn Outline.in_stone(self, at: Point) -> Vector {
  @middle + @slice.axes.to_stone(vec3(at.x, at.y, 0.0))
}

// No part of the outline is nearer to a point than this. It's 0 or less inside.
pub fn Outline.least_distance(self, at: Point) -> F64 { @palette.least_distance(@in_stone(at)) }

// A speck that was too small for `measure` to find doesn't count, as nothing keeps clear of it.
pub fn Outline.holds(self, at: Point) -> Bool {
  at.x.abs() <= @box.half_size.x and at.y.abs() <= @box.half_size.y and @least_distance(at) <= 0.0
}

pub fn Outline.can_divide(self, patch: Patch) -> Bool { patch.radius() > @finest }

// Cuts a patch across its longer side, and visits each half that may hold some of the outline.
pub fn Outline.divide(self, patch: Patch, visit: fn(Patch)) {
  Point { x, y } = patch.half_size / 2.0
  shift = if x > y { vec2(x, 0.0) } else { vec2(0.0, y) }
  for center in [patch.center - shift, patch.center + shift] {
    half = Patch { center, half_size: patch.half_size - shift }
    if @least_distance(center) <= half.radius() { visit(half) }
  }
}

// A patch, and how far it extends in the direction of a search.
data Lead { patch: Patch, reach: F64 }

fn Lead.new(patch: Patch, way: Point) -> Lead {
  Lead { patch, reach: patch.center.dot(way) + patch.half_size.dot(way.abs()) }
}

fn reaches_farther(a: Lead, b: Lead) -> Bool { a.reach > b.reach }

// How far the outline extends in one direction, or none if it's empty.
fn Outline.farthest(self, way: Point) -> F64? {
  var leads = Heap.of([Lead(@box, way)], reaches_farther)
  loop {
    Lead { patch, reach } = try leads.pop(reaches_farther)
    if @can_divide(patch) {
      @divide(patch, half => leads.push(Lead(half, way), reaches_farther))
    } else if @least_distance(patch.center) <= 0.0 {
      return reach
    }
  }
}
