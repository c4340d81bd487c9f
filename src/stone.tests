// Which chambers get bands, which are cut off and lined with crystals, and what never changes.
import ./recipe { Recipe }
import ./samples { Sketch, ball, dumbbell, flowing, with_lobe }

// The center of each cell whose content passes the test.
pub fn centers(stone: Stone, is_wanted: fn(Cell) -> Bool) -> List<Vector> {
  var found = List<Vector>()
  for cell, content in stone.cells.contents {
    if is_wanted(content) { found.push(stone.cavity.grid.center(cell)) }
  }

  found
}

pub fn band_centers(stone: Stone, episode: u32) -> List<Vector> {
  centers(stone, content => content is :band(origin) and origin.layer.episode == episode)
}

// Whether a cell is on an inlet's axis, and a coat covered its center while it counted as open.
pub fn is_coated_on_axis(stone: Stone, cell: Int) -> Bool {
  (at, design) = (stone.cavity.grid.center(cell), stone.cavity.recipe)
  half_diagonal = 0.867 * stone.cavity.grid.cell_size
  design.inlets.any(inlet => (inlet.closest_point(at) - at).length() < half_diagonal)
    and stone.matter_at(at) is :band(band)
    and design.history[band.episode].water is :flowing
    and stone.cells.contents[cell].had_water_in(Layer { episode: u32(band.episode), step: 0 })
}

test "a chamber gets no bands after its neck closes, while the one with the inlet does" {
  stone = grow(Cavity(dumbbell([flowing(2.0), flowing(3.0), flowing(2.0)]), 30))
  expect band_centers(stone, 1).any(at => at.x > 20.0)
  expect band_centers(stone, 2).size > 100 and band_centers(stone, 2).all(at => at.x < 9.0)

  // The neck closes partway through an episode, when the coat is about 3 mm thick.
  far_center = Vector { x: 19.0, y: 0.0, z: 0.0 }
  expect band_centers(stone, 1).all(at => (at - far_center).length() > 6.5)
}

test "a closed chamber is a hollow lined with crystals, which date from when it closed" {
  stone = grow(Cavity(dumbbell([flowing(2.0), flowing(3.0), flowing(2.0)]), 30))
  far_center = Vector { x: 19.0, y: 0.0, z: 0.0 }
  lining = centers(stone, content => content is :crystal(_))
  expect lining.size > 100 and lining.all(at => at.x > 9.0 and (at - far_center).length() > 5.0)
  expect lining
    == centers(stone, content => content is :crystal(origin) and origin.layer.episode == 1)
  expect centers(stone, content => content is :hollow(_))
    .any(at => (at - far_center).length() < 2.0)
}

test "a lobe that no inlet reaches stays bare" {
  stone = grow(Cavity(with_lobe(ball([flowing(30.0)]), [20.0, 0.0, 0.0], 6.0), 30))
  expect centers(stone, content => content is :dry).size > 100
  expect centers(stone, content => content is not :dry | :rock).all(at => at.x < 10.0)
}

// A slow model of the spec: the cells that water could get to just before a layer was laid. It
// goes only by what the finished stone records.
fn reachable_before(cells: Cells, layer: Layer) -> Set<Int> {
  var reached = Set<Int>(), pending = cells.mouths.map(mouth => cells.grid.coordinates(mouth))
  while pending.pop() is some((x, y, z)) {
    cell = cells.grid.cell(x, y, z)
    was_open = match cells.contents[cell] {
      :rock => false
      :band(origin) => (origin.layer.episode, origin.layer.step) >= (layer.episode, layer.step)
      else => true
    }

    if not was_open or reached.has(cell) { continue }
    reached.add(cell)
    for way in [-1, 1] {
      for next in [(x + way, y, z), (x, y + way, z), (x, y, z + way)] {
        if not cells.grid.is_walled(cell, cells.grid.cell(next.0, next.1, next.2)) {
          pending.push(next)
        }
      }
    }
  }

  reached
}

test "every band could be reached from an inlet when it was laid, and no hollow can be now" (
  sketch: Sketch,
) {
  cells = grow(Cavity(sketch.recipe(), 20)).cells
  var reachable = Map<Layer, Set<Int>>()
  at_the_end = reachable_before(cells, Layer { episode: 5, step: 0 })
  for cell, content in cells.contents {
    expect at_the_end.has(cell) == (content is :water)
    if content is :band(origin) | :hollow(origin) | :crystal(origin) {
      expect reachable
        .get_or_insert_by(origin.layer, () => reachable_before(cells, origin.layer))
        .has(cell)
    }
  }
}

test "later episodes change nothing but water" (sketch: Sketch) {
  whole = sketch.recipe()
  young = grow(Cavity(Recipe { ..whole, history: copy whole.history[..2] }, 20))
  aged = grow(Cavity(whole, 20))
  for cell, content in young.cells.contents {
    expect content is :water or aged.cells.contents[cell] == content
  }
}
