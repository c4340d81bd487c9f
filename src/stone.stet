// Runs a recipe's history in its cavity, one thin layer at a time.
part channel, deposit, matter, proofs/stone

import parallel
import ./bisection
import ./cavity { Cavity, scoured_pace }
import ./cells {
  Cell, Cells, Layer, Origin, all_date_before, all_were_fed, closed_cells_are_sealed, is_level,
  was_waterway, were_joined,
}
import ./crystals
import ./flood { InletId }
import ./grid { Grid }
import ./recipe { Episode, Inlet, Vector, vector }
import ./rooms

// No layer is thicker than this share of a cell, so a passage is seen to close when it does.
const cells_per_layer = 0.5

pub type Stone {
  pub readonly cavity: Cavity,
  pub readonly cells: Cells,
  courses: List<Course>,  // This ends early if the water runs out before the history does.
}
  claim follow_history(@courses, @cavity.recipe.history)

spec fn Course.follows(self, episode: Episode) -> Bool {
  (@front is :floor(_)) == (episode.water is :quiet) and identical(@thickness, episode.thickness)
}

spec fn follow_history(courses: [Course], history: [Episode]) -> Bool {
  courses.size <= history.size and every index, course in courses { course.follows(history[index]) }
}

// Which cells are open in the bare cavity, given the clearance at each one's center.
fn open_cells(grid: Grid, clearance_at: fn(Int) -> F64) -> List<Bool> {
  parallel.filled_by(grid.cell_count(), cell => grid.is_inner(cell) and clearance_at(cell) > 0.0)
}

// The first inlet whose water gets to no cell of any lobe, in the bare cavity.
pub fn first_dead_end_inlet(cavity: Cavity) -> Int? {
  is_open = open_cells(cavity.grid, cell => cavity.clearance(cavity.grid.center(cell)))
  var dead_ends = cavity.mouths()
  feeders = flood.find_feeders(cavity.grid, is_open, dead_ends)
  for cell, feeder in feeders {
    if feeder is not none and rooms.is_in_a_lobe(cavity.recipe, cavity.grid.center(cell)) {
      dead_ends.retain(mouth => feeders[mouth] != feeder)
      if dead_ends.is_empty() { break }
    }
  }

  cavity.mouths().find_where(mouth => dead_ends.has(mouth))
}

spec fn floors_are_level(grid: Grid, contents: [Cell], history: [Episode]) -> Bool {
  every episode: u32 {
    if episode < history.size and history[episode].water is :quiet {
      is_level(grid, contents, episode)
    }
  }
}

pub fn grow(take cavity: Cavity) -> Stone {
  claim identical(result.cavity, cavity) and identical(result.cells.grid, cavity.grid)
  claim result.cells.mouths == cavity.mouths()
  claim result.cells.contents.size == cavity.grid.cell_count()

  // The grid's sides are rock, so no water wraps around them (grid.inner_cells_touch_by_faces).
  claim every cell, content in result.cells.contents {
    content is :rock or cavity.grid.is_inner(cell)
  }

  // Elsewhere, a cell is rock just if its center is outside the cavity.
  claim every cell, content in result.cells.contents {
    if cavity.grid.is_inner(cell) and bare_spot(cavity, cavity.grid.center(cell)) returns spot {
      (content is not :rock) == (spot.leeway.clearance > 0.0)
    }
  }

  // Each band had a waterway from an inlet as it was laid, and each closed chamber is sealed.
  claim all_were_fed(cavity.grid, result.cells.mouths, result.cells.contents)
  claim closed_cells_are_sealed(cavity.grid, result.cells.mouths, result.cells.contents)

  // Each cell that's filled or cut off records an episode of the history.
  claim all_date_before(result.cells.contents, cavity.recipe.history.size, 0)

  // Every episode is run, unless no water is left.
  claim result.courses.size == cavity.recipe.history.size or not has_water(result.cells)

  // What each quiet episode laid is square to gravity.
  claim floors_are_level(cavity.grid, result.cells.contents, cavity.recipe.history)

  var leeways = parallel.filled_by(
    cavity.grid.cell_count(),
    cell => bare_spot(cavity, cavity.grid.center(cell)).leeway,
  )
  is_open = open_cells(cavity.grid, cell => leeways[cell].clearance)
  var cells = Cells(cavity.grid, is_open, cavity.mouths())
  courses = run_history(cavity, edit cells, edit leeways)
  spec unlined = cells.contents
  var stone = Stone { cavity, cells, courses }
  stone.cells.crystallize(parallel.filled_by(leeways.size, cell => stone.is_in_lining(cell)))
  proof crystals_keep_floors_level(unlined, stone)
  stone
}

fn run_history(cavity: Cavity, edit cells: Cells, edit leeways: List<Leeway>) -> List<Course> {
  proved require all_date_before(cells.contents, 0, 0)
  claim follow_history(result, cavity.recipe.history)
  claim result.size == cavity.recipe.history.size or not has_water(cells)
  claim all_date_before(cells.contents, result.size, 0)
  claim identical(cells.grid, old cells.grid) and cells.mouths == old cells.mouths
  claim has_same_rock(old cells.contents, cells.contents)
  claim floors_are_level(cells.grid, cells.contents, cavity.recipe.history)

  var gauges = cavity.recipe.inlets.flat_map(inlet => channel_gauges(cavity, inlet))
  var courses = List<Course>()
  for index, episode in cavity.recipe.history {
    if not has_water(cells) { break }
    course = plan_course(cavity, cells, courses, episode)
    spec before = cells.contents
    run_episode(edit cells, u32(index), course, leeways, gauges)
    proof episode_keeps_floors_level(
      cells.grid,
      before,
      cells.contents,
      cavity.recipe.history,
      u32(index),
    )
    leeways.parallel_each((cell, edit leeway) => {
      if cells.feeders[cell] is some(inlet) {
        spot = Spot { at: cavity.grid.center(cell), leeway }
        leeway.clearance = course.clearance_after(course.thickness, spot, inlet)
      }
    })

    for edit gauge in gauges {
      if cells.feeders[gauge.cell] is some(inlet) {
        gauge.spot.leeway.clearance = gauge.clearance_after(course, inlet)
      }
    }

    courses.push(course)
  }

  courses
}

fn plan_course(cavity: Cavity, cells: Cells, earlier: [Course], episode: Episode) -> Course {
  claim result.follows(episode)
  claim if result.front is :floor(floor) { has_one_base_per_chamber(cells, floor.bases) }

  thickness = episode.thickness
  layers = (thickness / (cells_per_layer * cavity.grid.cell_size)).ceil()
  layer_count = u32(layers.to_int() else panic("a cell has a size"))
  match episode.water {
    :flowing => Course { front: :coat, thickness, layer_count }
    :quiet => {
      bases = floor_bases(cavity, cells, earlier)
      missed = missed_channels(cavity, cells, earlier, bases, thickness)
      Course { front: :floor(Floor { bases, missed }), thickness, layer_count }
    }
  }
}

spec fn has_same_rock(before: [Cell], after: [Cell]) -> Bool {
  after.size == before.size
    and every cell, content in after { (content is :rock) == (before[cell] is :rock) }
}

fn Stone.is_in_lining(self, cell: Int) -> Bool {
  :hollow(origin) = @cells.contents[cell] else return false
  bare = bare_spot(@cavity, @cavity.grid.center(cell))
  crystals.height_above(@cavity.recipe, bare.at, @clearance_after(origin, bare)) <= 0.0
}

// How far a spot in the bare cavity is from the wall, once the origin's layer has been laid.
fn Stone.clearance_after(self, origin: Origin, bare: Spot) -> F64 {
  var spot = bare
  for course in @courses[..origin.layer.episode] {
    spot.leeway.clearance = course.clearance_after(course.thickness, spot, origin.inlet)
  }

  last = @courses[origin.layer.episode]
  last.clearance_after(last.growth(origin.layer.step), spot, origin.inlet)
}

fn has_water(cells: Cells) -> Bool {
  claim result == any content in cells.contents { content is :water }

  cells.mouths.any(mouth => cells.contents[mouth] is :water)
}

spec fn has_one_base_per_chamber(cells: Cells, bases: [F64?]) -> Bool {
  bases.size == cells.mouths.size and every a, first in cells.mouths {
    every b, second in cells.mouths {
      if cells.feeders[first] == cells.feeders[second] { identical(bases[a], bases[b]) }
    }
  }
}

// The height from which the next floor rises, for each inlet.
fn floor_bases(cavity: Cavity, cells: Cells, courses: [Course]) -> List<F64?> {
  claim has_one_base_per_chamber(cells, result)

  // A floor that's laid on a floor starts at its exact level, so that thin ones add up.
  bottoms = if courses.last() is some(last) and last.front is :floor(floor) {
    floor.bases.map(base => base.map(height => height + last.thickness))
  } else {
    chamber_bottoms(cavity, cells, courses)
  }

  // Every inlet of a chamber gets its level, since the chamber may later split between them.
  cells.mouths.map(mouth => bottoms[try cells.feeders[mouth]])
}

// The height of each chamber's lowest open point, listed by the inlet that feeds it. That lies
// between the center of one of its lowest cells and the solid cell below. Clearance can't say
// where, since it's far more than the distance to the wall among lumps and near an inlet.
fn chamber_bottoms(cavity: Cavity, cells: Cells, courses: [Course]) -> List<F64?> {
  var bottoms = List<F64?>.filled(cells.mouths.size, none)
  for cell, feeder in cells.feeders {
    inlet = feeder else continue
    center = cavity.grid.center(cell)

    // Search only the heights that would be lower than the bottom so far.
    (low, high) = (center.z - cavity.grid.cell_size, min(center.z, bottoms[inlet] else center.z))
    if low >= high { continue }
    surface =
      bisection.find_end(high, low, z => is_open(cavity, courses, Vector { ..center, z }, inlet))

    // A cell on an inlet's axis may be open though its center isn't. The center's height serves.
    bottoms[inlet] = surface else high
  }

  bottoms
}

// Whether a point beside an inlet's water is clear of the rock and of every deposit so far.
fn is_open(cavity: Cavity, courses: [Course], at: Vector, inlet: InletId) -> Bool {
  spot = bare_spot(cavity, at)
  spot.leeway.clearance > 0.0 and replay(courses, spot, inlet) is :void(_)
}

// Whatever isn't as it was had been water, and now records this episode.
spec fn only_water_changed(before: [Cell], after: [Cell], episode: u32) -> Bool {
  after.size == before.size and every cell, content in after {
    content == before[cell]
      or (before[cell] is :water
        and content is :band(origin) | :hollow(origin)
        and origin.layer.episode == episode)
  }
}

fn run_episode(
  edit cells: Cells,
  episode: u32,
  course: Course,
  leeways: [Leeway],
  gauges: [Gauge],
) {
  proved require all_date_before(cells.contents, episode, 0)
  proved require if course.front is :floor(floor) { has_one_base_per_chamber(cells, floor.bases) }
  claim only_water_changed(old cells.contents, cells.contents, episode)
  claim if course.front is :floor(_) { is_level(cells.grid, cells.contents, episode) } by {
    floor_ends_level(old cells, cells.contents, episode)
  }

  claim if course.front is :coat {
    spares_axes(old cells.contents, cells.contents, course, gauges)
  }

  claim identical(cells.grid, old cells.grid) and cells.mouths == old cells.mouths

  for step in 0..course.layer_count {
    invariant if course.front is :coat {
      spares_axes(old cells.contents, cells.contents, course, gauges)
    }

    invariant all_date_before(cells.contents, episode, step)
    invariant only_water_changed(old cells.contents, cells.contents, episode)
    invariant if course.front is :floor(_) { has_risen_level(old cells, cells.contents) }

    if not has_water(cells) { return }
    proof inlets_were_in_their_chambers(old cells, cells)
    layer = Layer { episode, step }
    growth = course.growth(step)
    match course.front {
      :coat => cells.lay(layer, reached_cells(cells, growth, leeways, gauges))
      :floor(floor) => cells.lay_floor(layer, reached_tiers(cells, floor, growth))
    }
  }
}

// Whether a cell has water, and a coat with this much growth uses up the leeway.
fn coat_reaches(cells: Cells, cell: Int, growth: F64, leeway: Leeway) -> Bool {
  cells.feeders[cell] is not none and leeway.growth_to_coat() <= growth
}

// The cells that a coat fills. Each goes by its center, unless a gauge says otherwise.
fn reached_cells(cells: Cells, growth: F64, leeways: [Leeway], gauges: [Gauge]) -> List<Bool> {
  claim result.size == leeways.size
  claim every cell, is_reached in result {
    is_reached
      == ((coat_reaches(cells, cell, growth, leeways[cell]) or any gauge in gauges {
        gauge.cell == cell
          and gauge.role is :closes
          and coat_reaches(cells, cell, growth, gauge.spot.leeway)
      })
        and every gauge in gauges {
          if gauge.cell == cell and gauge.role is :holds_open {
            coat_reaches(cells, cell, growth, gauge.spot.leeway)
          }
        })
  }

  var is_due =
    parallel.filled_by(leeways.size, cell => coat_reaches(cells, cell, growth, leeways[cell]))
  for gauge in gauges {
    if gauge.role is :closes and coat_reaches(cells, gauge.cell, growth, gauge.spot.leeway) {
      is_due[gauge.cell] = true
    }
  }

  for gauge in gauges {
    if gauge.role is :holds_open
        and not coat_reaches(cells, gauge.cell, growth, gauge.spot.leeway) {
      is_due[gauge.cell] = false
    }
  }

  is_due
}

// How many tiers of cells the floor has covered in each inlet's chamber.
fn reached_tiers(cells: Cells, floor: Floor, growth: F64) -> List<Int> {
  claim result.size == cells.mouths.size
  claim if floor.bases.size == result.size {
    every a, first in floor.bases {
      every b, second in floor.bases {
        if identical(first, second) { result[a] == result[b] }
      }
    }
  }

  grid = cells.grid
  heights = List.filled_by(grid.height, tier => grid.center(grid.cell(0, 0, tier)).z)
  List.filled_by(cells.mouths.size, inlet => heights.count(height => {
    floor.growth_to_reach(height, InletId(inlet)) is some(needed) and needed <= growth
  }))
}
