// The empty cavity: its rooms, less the knobs on their walls, with a grid of cells laid over it.
import parallel
import ./grid { Grid, Walls }
import ./knobs { KnobId, Knobs }
import ./noise
import ./recipe { Recipe, Vector, vector }
import ./rooms

// How many cells span the cavity's longest side.
pub type Detail = Int where 8 <= it <= 400

// How fast bands grow in the middle of an inlet's current, as a share of their usual pace.
pub const scoured_pace = 0.08

pub type Cavity {
  pub readonly recipe: Recipe,
  pub readonly grid: Grid,
  knobs: Knobs,
  nearest_knobs: List<KnobId?>,  // for each cell that's in or near a room
}

pub data NarrowInlet { index: Int, cell_size: F64 }

// Fails if an inlet is so narrow that its cells might not form a passage.
pub fn Cavity.new(design: Recipe, detail: Detail) -> Cavity {
  bounds = rooms.outer_bounds(design)
  cell_size = bounds.size().max_abs_component() / F64(detail)
  if design.inlets.find_where(inlet => inlet.radius < cell_size) is some(index) {
    fail NarrowInlet { index, cell_size }
  }

  var cavity = Cavity {
    recipe: design,
    grid: grid.covering(bounds, cell_size),
    knobs: Knobs(design),
    nearest_knobs: [],
  }

  cavity.nearest_knobs = cavity.find_nearest_knobs()
  cavity.grid.walls = parallel.filled_by(cavity.grid.cell_count(), cell => cavity.walls_after(cell))
  cavity
}

fn Cavity.find_nearest_knobs(self) -> List<KnobId?> {
  parallel.filled_by(@grid.cell_count(), cell => @nearest_knob(@grid.center(cell)))
}

// None for a point that's so deep in the rock that no knob matters to it.
fn Cavity.nearest_knob(self, at: Vector) -> KnobId? {
  if rooms.distance_outside(@recipe, at) > 2.0 * @grid.cell_size { return none }
  @knobs.nearest_to(at)
}

fn Cavity.walls_after(self, cell: Int) -> Walls {
  at = @grid.center(cell)
  if not rooms.is_in_a_room(@recipe, at) { return Walls {} }
  Walls {
    x: rooms.has_wall_between(@recipe, at, Vector { ..at, x: at.x + @grid.cell_size }),
    y: rooms.has_wall_between(@recipe, at, Vector { ..at, y: at.y + @grid.cell_size }),
    z: rooms.has_wall_between(@recipe, at, Vector { ..at, z: at.z + @grid.cell_size }),
  }
}

// The cell at which each inlet's water enters.
pub fn Cavity.mouths(self) -> List<Size> {
  @recipe.inlets.map(inlet => {
    around = @grid.cells_around(vector(inlet.from)) else panic("the grid covers the inlets")
    Size(around[0])
  })
}

// How far a point is from the bare wall, which is only approximate among lumps. It's 0 or less in
// the rock. For speed, the only knobs that count are the nearest ones to the cells around the
// point.
pub fn Cavity.clearance(self, at: Vector) -> F64 {
  around = @grid.cells_around(at) else return -F64.infinity()
  var to_knob = F64.infinity()
  for cell in around {
    if @nearest_knobs[cell] is some(knob) { to_knob = min(to_knob, @knobs.distance(knob, at)) }
  }

  rooms.distance_to_wall_or_knob(@recipe, at, to_knob)
}

// Like `clearance`, but it searches all the knobs. That's slower, and gives the same answer
// wherever the cells fall.
pub fn Cavity.clearance_on_any_grid(self, at: Vector) -> F64 {
  to_knob = @nearest_knob(at).map(knob => @knobs.distance(knob, at))
  rooms.distance_to_wall_or_knob(@recipe, at, to_knob else F64.infinity())
}

// How fast bands grow at a point, from just over 0 to 1. An inlet's current keeps them thin, so
// they funnel toward it, and it stays open for much longer than a still passage of its width.
pub fn Cavity.pace(self, at: Vector) -> F64 {
  var calm = 1.0
  for inlet in @recipe.inlets {
    spread = (inlet.distance_from_axis(at) / inlet.radius).powi(2)
    calm = min(calm, spread / (spread + 2.0))
  }

  noise.mix(scoured_pace, 1.0, calm)
}
