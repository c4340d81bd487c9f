// Recipes and helpers for the other tests.
import colors
import ./layout { Count, Gap, Layout }
import ./point { Point }
import ./recipe { Coordinate, Episode, Inlet, Length, Lobe, Position, Recipe, Vector, Water }
import ./saw { Cuts, Degrees, Pixels, Slice, SliceCount }
import ./stone { Stone }

pub fn flowing(thickness: Length) -> Episode {
  Episode { thickness, color: colors.rgb(200, 40, 20) }
}

pub fn quiet(thickness: Length) -> Episode {
  Episode { water: :quiet, thickness, color: colors.rgb(20, 40, 200) }
}

// A smooth ball, 10 mm in radius, that's fed from above.
pub fn ball(history: [Episode]) -> Recipe {
  Recipe {
    lobes: [Lobe { center: [0.0, 0.0, 0.0], radius: 10.0 }],
    lumpiness: 0.0,
    inlets: [Inlet { from: [0.0, 0.0, 10.0], to: [0.0, 0.0, 5.0], radius: 1.5 }],
    history: copy history,
    crystal_size: 1.5,
  }
}

pub fn with_lobe(design: Recipe, center: Position, radius: Length) -> Recipe {
  Recipe { ..design, lobes: design.lobes + [Lobe { center, radius }] }
}

// The ball, and a second one that's only reached through a neck 3 mm in radius.
pub fn dumbbell(history: [Episode]) -> Recipe { with_lobe(ball(history), [19.0, 0.0, 0.0], 10.0) }

// A smooth ball, 25 mm in radius.
pub fn wide_ball(inlets: [Inlet], history: [Episode]) -> Recipe {
  lobe = Lobe { center: [0.0, 0.0, 0.0], radius: 25.0 }
  Recipe { ..ball(history), lobes: [lobe], inlets: copy inlets }
}

// An inlet that runs from the top of the wide ball down to a height.
pub fn top_inlet(end: Coordinate, radius: Length = 2.0) -> Inlet {
  Inlet { from: [0.0, 0.0, 25.0], to: [0.0, 0.0, end], radius }
}

// By default, this is one small upright slice through the stone's middle.
pub fn slices_of(
  grown: Stone,
  count: SliceCount = 1,
  turn: Degrees = 0.0,
  tilt: Degrees = 0.0,
  spacing: Length? = none,
  thickness: Length = 2.0,
  size: Pixels = 40,
) -> List<Slice> {
  saw.cut(grown, Cuts { count, turn, tilt, spacing, thickness, size })
}

// A sheet with a straight repeat. By default it has one place, and no gap or spin.
pub fn straight(
  width: F64,
  height: F64,
  gap: Gap = 0.0,
  columns: Count = 1,
  rows: Count = 1,
  spin: Degrees = 0.0,
) -> Layout {
  Layout { size: Point { x: width, y: height }, columns, rows, repeat: :straight, spin, gap }
}

pub type Angle = Int where -360 <= it <= 360
pub type Small = Int where 0 <= it <= 9
pub data SmallPoint { x: Small, y: Small, z: Small }

// A ball for a test to generate: where its center is, and how large it is.
pub data Blob { x: Small, y: Small, z: Small, size: Small }

pub fn blob(x: Small, y: Small, z: Small, size: Small) -> Blob { Blob { x, y, z, size } }

pub type Hundredths = Int where -100 <= it <= 100

// A nudge for a test to generate, as shares of the sheet's sides.
pub data Shift { right: Hundredths, down: Hundredths }

// The nudges for a sheet of this size, given each place's shift, if it has one.
pub fn nudges(shifts: [Shift?], size: Point) -> Map<Int, Point> {
  var offsets = Map<Int, Point>()
  for place, shift in shifts {
    Shift { right, down } = shift else continue
    offsets[place] = Point { x: F64(right), y: F64(down) } / 100.0 * size
  }

  offsets
}

// The plan of a small lumpy cavity, for a test to generate.
pub data Sketch {
  seed: u32,
  lumpiness: Small,
  lobes: [Blob; 3],
  inlets: [Blob; 2],
  history: [(Water, Small); 5],
}

fn Blob.position(self) -> Position { [F64(2 * @x), F64(@y), F64(2 * @z)] }

pub fn Sketch.recipe(self) -> Recipe {
  Recipe {
    seed: @seed,
    lobes: @lobes.map(blob => Lobe { center: blob.position(), radius: 4.0 + F64(blob.size) / 2.0 }),
    lumpiness: F64(@lumpiness) / 9.0,
    inlets: List.filled_by(2, index => Inlet {
      from: @inlets[index].position(),
      to: @lobes[index].position(),
      radius: 2.2 + F64(@inlets[index].size) / 9.0,
    }),
    history: @history.map(((water, size)) => Episode {
      ..flowing(0.13 + F64(size * size) / 5.0),
      water,
    }),
    crystal_size: 1.0,
  }
}

// A floor rises through a channel whose cells count as open, though a coat covers their centers.
pub const floor_in_coated_channel = Sketch {
  seed: 0,
  lumpiness: 0,
  lobes: [blob(0, 0, 0, 0); 3],
  inlets: [blob(0, 2, 0, 0), blob(0, 0, 9, 4)],
  history: [(:flowing, 7), (:quiet, 2), (:flowing, 0), (:flowing, 0), (:flowing, 0)],
}

// How something overlaps a channel's side: how large it is, how far around the channel, and by how
// much.
pub data Contact { size: Small, bearing: Small, overlap: Small }

// The plan of a cavity in which a channel's side breaks into a lobe, and into a second channel.
pub data Graze {
  sketch: Sketch,  // for the seed, the lumps and the history
  size: Small,
  lean: Small,
  lobe: Contact,
  second: Contact,
  second_lean: Small,
}

pub fn Graze.recipe(self) -> Recipe {
  inlet = Inlet {
    from: [F64(@lean), 0.0, 24.0],
    to: [0.0, 0.0, 0.0],
    radius: 2.5 + F64(@size) / 4.0,
  }

  (lobe_radius, second_radius) = (4.0 + F64(@lobe.size) / 2.0, 2.2 + F64(@second.size) / 9.0)
  middle = inlet.beside(@second, second_radius)
  way = direction(10 * @second_lean + @lean, 100) * 5.0
  Recipe {
    ..@sketch.recipe(),
    lobes: [
      Lobe { center: inlet.to, radius: 6.0 },
      Lobe { center: position(inlet.beside(@lobe, lobe_radius)), radius: lobe_radius },
    ],
    inlets: [
      inlet,
      Inlet { from: position(middle + way), to: position(middle - way), radius: second_radius },
    ],
  }
}

// The center of a ball that overlaps the channel's side by 0.05 to 1.4 mm.
fn Inlet.beside(self, contact: Contact, radius: F64) -> Vector {
  outward = direction(45 + contact.bearing, 100).cross(@span()).normalize_or_zero()
  @point(0.3) + outward * (@radius + radius - 0.05 - 0.15 * F64(contact.overlap))
}

pub fn position(at: Vector) -> Position { [at.x, at.y, at.z] }

// One of `count` directions that are spread evenly over a sphere, from the lowest to the highest.
pub fn direction(index: Int, count: Int) -> Vector {
  z = F64(2 * index + 1) / F64(count) - 1.0
  (angle, ring) = ((F64(index) * 137.508).to_radians(), (1.0 - z * z).sqrt())
  Vector { x: ring * angle.cos(), y: ring * angle.sin(), z }
}
