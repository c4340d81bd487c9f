// Plans a series of parallel slices. They share one frame and one scale, so they line up.
import vectors { vec3 }
import extra/space
import ./cavity { Cavity }
import ./recipe { Length, Vector }
import ./rooms
import ./stone { Stone }

pub type Degrees = F64 where -360.0 <= it <= 360.0, "must be from -360 to 360"
pub type SliceCount = Int where 1 <= it <= 999
pub type Pixels = Int where 1 <= it <= 10_000

// The space around the stone, as a share of its longer side.
const margin_share = 0.05

pub data Cuts {
  count: SliceCount,
  turn: Degrees,     // about the vertical. At 0 the viewer looks along y, with x to the right
  tilt: Degrees,     // At 0 the slices stand upright, and at 90 they're seen from above.
  spacing: Length?,  // Without one, the slices are spread through the whole stone.
  thickness: Length,
  size: Pixels,  // of a picture's longer side
}

// The outer slices would miss the stone.
pub data TooFarApart { stone_depth: F64 }

// Unit vectors along a picture's rows, down its columns, and away from the viewer.
pub data Axes { right: Vector, down: Vector, inward: Vector }

pub data Slice {
  axes: Axes,
  corner: Vector,  // the top left of the polished face
  thickness: F64,
  pixel_size: F64,
  width: Pixels,
  height: Pixels,
}

fn Axes.new(turn: Degrees, tilt: Degrees) -> Axes {
  around = space.direction_from_degrees<F64>(turn)
  over = space.direction_from_degrees<F64>(tilt)
  right = vec3(around.x, around.y, 0.0)
  inward = vec3(-around.y * over.x, around.x * over.x, -over.y)
  Axes { right, down: inward.cross(right), inward }
}

pub fn Axes.to_stone(self, seen: Vector) -> Vector {
  @right * seen.x + @down * seen.y + @inward * seen.z
}

pub fn Axes.to_view(self, at: Vector) -> Vector {
  vec3(at.dot(@right), at.dot(@down), at.dot(@inward))
}

// The point of the polished face that's this many pixels from the picture's top left.
pub fn Slice.point(self, x: F64, y: F64) -> Vector {
  @corner + @axes.to_stone(vec3(x, y, 0.0) * @pixel_size)
}

// The box around the cavity, in the viewer's coordinates.
fn extent(cavity: Cavity, axes: Axes) -> space.Bounds<F64> {
  var bounds = space.Bounds.empty<F64>()
  for cell in 0..cavity.grid.cell_count() {
    at = cavity.grid.center(cell)
    if rooms.distance_outside(cavity.recipe, at) < 0.0 {
      bounds = bounds.expand_to_point(axes.to_view(at))
    }
  }

  bounds.expand(cavity.grid.cell_size / 2.0)
}

// Returns the slices from the nearest to the farthest, centered on the middle of the stone.
pub fn cut(stone: Stone, cuts: Cuts) -> List<Slice> {
  axes = Axes(cuts.turn, cuts.tilt)
  bounds = extent(stone.cavity, axes)
  frame = bounds.expand(margin_share * bounds.size().xy().max_abs_component())
  longer_side = frame.size().xy().max_abs_component()
  pixels = (frame.size().xy() / longer_side * F64(cuts.size)).map(F64.ceil)
  spacing = cuts.spacing else (bounds.size().z / F64(cuts.count + 1))
  if spacing * F64(cuts.count - 1) > bounds.size().z {
    fail TooFarApart { stone_depth: bounds.size().z }
  }

  List.filled_by(cuts.count, index => {
    depth = bounds.center().z + spacing * (F64(index) - F64(cuts.count - 1) / 2.0)
    Slice {
      axes,
      corner: axes.to_stone(vec3(frame.low.x, frame.low.y, depth)),
      thickness: min(cuts.thickness, frame.size().z),  // There's nothing behind the stone.
      pixel_size: longer_side / F64(cuts.size),
      width: pixels.x.to_int_clamped(1, cuts.size),
      height: pixels.y.to_int_clamped(1, cuts.size),
    }
  })
}
