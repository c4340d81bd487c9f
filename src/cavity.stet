// The shape of the empty cavity, and the grid of cells that's laid over it.
//
// The wall is studded with round knobs. Bands spread from each knob as spheres, and meet in the
// sharp corners that give a fortification agate its name.
import parallel
import random
import vectors { vec3 }
import extra/space/bvh
import ./grid { Grid, Walls }
import ./noise
import ./recipe { Recipe, Vector, vector }
import ./rooms

// How many cells span the cavity's longest side.
pub type Detail = Int where 8 <= it <= 400

const knobs_per_lobe = 900

// How fast bands grow in the middle of an inlet's current, as a share of their usual pace.
pub const scoured_pace = 0.08

data Knob { center: Vector, radius: F64 }

pub type Cavity {
  pub readonly recipe: Recipe,
  pub readonly grid: Grid,
  knobs: List<Knob>,
  knob_tree: bvh.Tree,
  nearest_knobs: List<u32?>,  // for each cell that's in or near a room
}

pub data NarrowInlet { index: Int, cell_size: F64 }

// Scatters many small knobs and a few large ones over the wall, clear of the inlets.
fn scatter_knobs(design: Recipe) -> List<Knob> {
  var knobs = List<Knob>()
  for index, lobe in design.lobes {
    var rng = random.stream(design.seed, index)
    for _ in 0..knobs_per_lobe {
      direction = vec3(rng.normal(), rng.normal(), rng.normal()).normalize() else continue
      foot = rooms.wall_point(design, index, direction)
      radius = lobe.radius * design.lumpiness * (0.02 + 0.3 * rng.float().powi(24))
      is_clear = design.inlets.all(inlet => inlet.distance_from_axis(foot) > inlet.radius + radius)
      if is_clear and not rooms.is_in_a_lobe(design, foot) {
        knobs.push(Knob { center: foot + direction * (0.55 * radius), radius })
      }
    }
  }

  knobs
}

fn Knob.distance_to(self, at: Vector) -> F64 { (at - @center).length() - @radius }

fn Knob.closest_point(self, to: Vector) -> Vector {
  distance = (to - @center).length()
  if distance <= @radius { to } else { @center.mix(to, @radius / distance) }
}

// Fails if an inlet is so narrow that its cells might not form a passage.
pub fn Cavity.new(design: Recipe, detail: Detail) -> Cavity {
  bounds = rooms.outer_bounds(design)
  cell_size = bounds.size().max_abs_component() / F64(detail)
  if design.inlets.find_where(inlet => inlet.radius < cell_size) is some(index) {
    fail NarrowInlet { index, cell_size }
  }

  knobs = scatter_knobs(design)
  var cavity = Cavity {
    recipe: design,
    grid: grid.covering(bounds, cell_size),
    knob_tree: bvh.new(knobs.map(knob => rooms.box_around(knob.center, knob.radius))),
    knobs,
    nearest_knobs: [],
  }

  cavity.nearest_knobs = cavity.find_nearest_knobs()
  cavity.grid.walls = parallel.filled_by(cavity.grid.cell_count(), cell => cavity.walls_after(cell))
  cavity
}

fn Cavity.find_nearest_knobs(self) -> List<u32?> {
  parallel.filled_by(@grid.cell_count(), cell => @nearest_knob(@grid.center(cell)))
}

fn Cavity.nearest_knob(self, at: Vector) -> u32? {
  if rooms.distance_outside(@recipe, at) > 2.0 * @grid.cell_size { return none }
  nearest = try @knob_tree.nearest(at, F64.infinity(), knob => @knobs[knob].closest_point(at))
  u32(nearest.item)
}

fn Cavity.walls_after(self, cell: Int) -> Walls {
  at = @grid.center(cell)
  if not rooms.is_in_a_room(@recipe, at) { return Walls {} }
  Walls {
    x: rooms.has_wall_between(@recipe, at, Vector { ..at, x: at.x + @grid.cell_size }),
    y: rooms.has_wall_between(@recipe, at, Vector { ..at, y: at.y + @grid.cell_size }),
    z: rooms.has_wall_between(@recipe, at, Vector { ..at, z: at.z + @grid.cell_size }),
  }
}

// The cell at which each inlet's water enters.
pub fn Cavity.mouths(self) -> List<Size> {
  @recipe.inlets.map(inlet => {
    around = @grid.cells_around(vector(inlet.from)) else panic("the grid covers the inlets")
    Size(around[0])
  })
}

// How far a point is from the bare wall. It's 0 or less in the rock.
pub fn Cavity.clearance(self, at: Vector) -> F64 {
  around = @grid.cells_around(at) else return -F64.infinity()
  var from_knobs = F64.infinity()
  for cell in around {
    if @nearest_knobs[cell] is some(index) {
      from_knobs = min(from_knobs, @knobs[index].distance_to(at))
    }
  }

  rooms.distance_to_wall_or_knob(@recipe, at, from_knobs)
}

// Like `clearance`, but it searches all the knobs, and not just those of the cells around the
// point. That's slower, and gives the same answer wherever the cells fall.
pub fn Cavity.exact_clearance(self, at: Vector) -> F64 {
  from_knobs = @nearest_knob(at).map(index => @knobs[index].distance_to(at))
  rooms.distance_to_wall_or_knob(@recipe, at, from_knobs else F64.infinity())
}

// How fast bands grow at a point, from just over 0 to 1. An inlet's current keeps them thin, so
// they funnel toward it, and it stays open for much longer than a still passage of its width.
pub fn Cavity.pace(self, at: Vector) -> F64 {
  var calm = 1.0
  for inlet in @recipe.inlets {
    spread = (inlet.distance_from_axis(at) / inlet.radius).powi(2)
    calm = min(calm, spread / (spread + 2.0))
  }

  noise.mix(scoured_pace, 1.0, calm)
}
