import ./cavity { Detail }
import ./recipe { Recipe, Water }
import ./samples {
  Blob, Sketch, Small, SmallPoint, ball, blob, dumbbell, flowing, quiet, top_inlet, wide_ball,
  with_lobe,
}

// The center of each cell whose content passes the test.
pub fn centers(stone: Stone, is_wanted: fn(Cell) -> Bool) -> List<Vector> {
  var found = List<Vector>()
  for cell, content in stone.cells.contents {
    if is_wanted(content) { found.push(stone.cavity.grid.center(cell)) }
  }

  found
}

pub fn band_centers(stone: Stone, episode: u32) -> List<Vector> {
  centers(stone, content => content is :band(origin) and origin.layer.episode == episode)
}

test "a chamber gets no bands after its neck closes, while the one with the inlet does" {
  stone = grow(Cavity(dumbbell([flowing(2.0), flowing(3.0), flowing(2.0)]), 30))
  expect band_centers(stone, 1).any(at => at.x > 20.0)
  expect band_centers(stone, 2).size > 100 and band_centers(stone, 2).all(at => at.x < 9.0)

  // The neck closes partway through an episode, when the coat is about 3 mm thick.
  far_center = Vector { x: 19.0, y: 0.0, z: 0.0 }
  expect band_centers(stone, 1).all(at => (at - far_center).length() > 6.5)
}

test "a closed chamber is a hollow lined with crystals, which date from when it closed" {
  stone = grow(Cavity(dumbbell([flowing(2.0), flowing(3.0), flowing(2.0)]), 30))
  far_center = Vector { x: 19.0, y: 0.0, z: 0.0 }
  lining = centers(stone, content => content is :crystal(_))
  expect lining.size > 100 and lining.all(at => at.x > 9.0 and (at - far_center).length() > 5.0)
  expect lining
    == centers(stone, content => content is :crystal(origin) and origin.layer.episode == 1)
  expect centers(stone, content => content is :hollow(_))
    .any(at => (at - far_center).length() < 2.0)
}

test "a lobe that no inlet reaches stays bare" {
  stone = grow(Cavity(with_lobe(ball([flowing(30.0)]), [20.0, 0.0, 0.0], 6.0), 30))
  expect centers(stone, content => content is :dry).size > 100
  expect centers(stone, content => content is not :dry | :rock).all(at => at.x < 10.0)
}

test "quiet water lays floors from the bottom up, each on top of the last" {
  stone = grow(Cavity(ball([quiet(3.0), quiet(4.0)]), 20))
  expect band_centers(stone, 0).size > 100 and band_centers(stone, 0).all(at => at.z < -6.9)
  expect band_centers(stone, 1).size > 100 and band_centers(stone, 1).all(at => -7.3 < at.z < -2.9)
  expect centers(stone, content => content is :water).all(at => at.z > -3.3)
}

test "floors that are thinner than a cell add up" {
  thin = grow(Cavity(ball(List.filled(25, quiet(0.2))), 16))
  thick = grow(Cavity(ball([quiet(5.0)]), 16))
  expect centers(thin, content => content is :band(_)) == band_centers(thick, 0)
}

// A slow model of the spec: the cells that water could get to just before a layer was laid. It
// goes only by what the finished stone records.
fn reachable_before(cells: Cells, layer: Layer) -> Set<Int> {
  var reached = Set<Int>(), pending = cells.mouths.map(mouth => cells.grid.coordinates(mouth))
  while pending.pop() is some((x, y, z)) {
    cell = cells.grid.cell(x, y, z)
    was_open = match cells.contents[cell] {
      :rock => false
      :band(origin) => (origin.layer.episode, origin.layer.step) >= (layer.episode, layer.step)
      else => true
    }

    if not was_open or reached.has(cell) { continue }
    reached.add(cell)
    for way in [-1, 1] {
      for next in [(x + way, y, z), (x, y + way, z), (x, y, z + way)] {
        if not cells.grid.is_walled(cell, cells.grid.cell(next.0, next.1, next.2)) {
          pending.push(next)
        }
      }
    }
  }

  reached
}

test "every band could be reached from an inlet when it was laid, and no hollow can be now" (
  sketch: Sketch,
) {
  cells = grow(Cavity(sketch.recipe(), 20)).cells
  var reachable = Map<Layer, Set<Int>>()
  at_the_end = reachable_before(cells, Layer { episode: 5, step: 0 })
  for cell, content in cells.contents {
    expect at_the_end.has(cell) == (content is :water)
    if content is :band(origin) | :hollow(origin) | :crystal(origin) {
      expect reachable
        .get_or_insert_by(origin.layer, () => reachable_before(cells, origin.layer))
        .has(cell)
    }
  }
}

test "later episodes change nothing but water" (sketch: Sketch) {
  whole = sketch.recipe()
  young = grow(Cavity(Recipe { ..whole, history: copy whole.history[..2] }, 20))
  aged = grow(Cavity(whole, 20))
  for cell, content in young.cells.contents {
    expect content is :water or aged.cells.contents[cell] == content
  }
}

// Whether a cell is on an inlet's axis, and a coat covered its center while it counted as open.
fn Stone.is_coated_on_axis(self, cell: Int) -> Bool {
  (at, design) = (@cavity.grid.center(cell), @cavity.recipe)
  half_diagonal = 0.867 * @cavity.grid.cell_size
  design.inlets.any(inlet => (inlet.closest_point(at) - at).length() < half_diagonal)
    and @matter_at(at) is :band(band)
    and design.history[band.episode].water is :flowing
    and @cells.contents[cell].had_water_in(Layer { episode: u32(band.episode), step: 0 })
}

// Whether a coat filled a cell while it was still short of the center, by less than a cell.
fn Stone.was_filled_short(self, cell: Int) -> Bool {
  at = @cavity.grid.center(cell)
  @cells.contents[cell] is :band(origin)
    and @courses[origin.layer.episode].front is :coat
    and 0.0
      < @clearance_after(origin, bare_spot(@cavity, at))
      < @cavity.grid.cell_size * (1.0 + @cavity.recipe.lumpiness)
}

// Whether a point would hold this, had it shared a cell's water for as long as that lasted.
fn Stone.water_would_leave(self, cell: Int, at: Vector, matter: Matter) -> Bool {
  (content, bare) = (@cells.contents[cell], bare_spot(@cavity, at))
  if @cells.feeders[cell] is some(inlet) { return matter == replay(@courses, bare, inlet) }
  :band(origin) | :hollow(origin) | :crystal(origin) = content else return false
  if matter is :band(band) {
    return matter == replay(@courses, bare, origin.inlet)
      and not band.is_after(@end_of(origin.layer))
  }

  content is not :band(_)
    and @clearance_after(origin, bare) > 0.0
    and matter == @lining(origin, bare)
}

// The center of a cell that was filled short was still open. So it shows what the water beside it
// went on to leave, or else it's a gap that closed with the last of those cells.
fn Stone.expect_center_to_outlast(self, cell: Int, filled: Layer) {
  at = @cavity.grid.center(cell)
  matter = @matter_at(at)
  if matter is :band(band) { expect not @end_of(filled).is_after(band) }

  around = @cavity.grid.cells_around(at) else panic("only inner cells are filled")
  beside = around.filter(other => @is_in_sight(other, at))
  if beside.any(other => @water_would_leave(other, at, matter)) { return }

  expect beside.all(other => @cells.contents[other] is :rock | :band(_))
  var seen = Set.of(beside), rim = beside
  for _ in 0..8 { rim = @cells.follow_retreat(rim, edit seen) }
  if seen.any(other => @water_would_leave(other, at, matter)) { return }

  expect seen.all(other => @cells.contents[other] is :rock | :band(_))
  var last = filled
  for other in beside {
    if @cells.contents[other] is :band(origin) and last.is_before(origin.layer) {
      last = origin.layer
    }
  }

  expect matter
    == if @courses[last.episode].front is :coat { :band(@end_of(last)) } else { :void(0.0) }
}

fn expect_matter_to_match_cells(sketch: Sketch) {
  stone = grow(Cavity(sketch.recipe(), 20))
  closing_cells = stone.cavity.recipe.inlets.flat_map(
    inlet => throat_clearances(stone.cavity, inlet).keys()
  ) + stone.cells.mouths.map(mouth => Int(mouth))
  for cell, content in stone.cells.contents {
    if content is :band(origin) and closing_cells.has(cell) and stone.was_filled_short(cell) {
      stone.expect_center_to_outlast(cell, origin.layer)
      continue
    }

    if stone.is_coated_on_axis(cell) { continue }
    matter = stone.matter_at(stone.cavity.grid.center(cell))
    match content {
      :rock => expect matter is :rock
      :dry | :water | :hollow(_) => expect matter is :void(_)
      :band(origin) => expect matter is :band(band) and band.episode == origin.layer.episode
      :crystal(origin) =>
        expect matter is :crystal(band, _) and band.episode == origin.layer.episode
    }
  }
}

test "at the center of each cell, the matter is what the cell records" (sketch: Sketch) {
  expect_matter_to_match_cells(sketch)
}

// Checks a sketch in which just one cell is filled short, which generated ones seldom have. Returns
// the episode that filled it, and what's drawn at its center.
fn center_filled_short(sketch: Sketch) -> (u32, Matter) {
  expect_matter_to_match_cells(sketch)
  stone = grow(Cavity(sketch.recipe(), 20))
  for cell, content in stone.cells.contents {
    if content is :band(origin) and stone.was_filled_short(cell) {
      return (origin.layer.episode, stone.matter_at(stone.cavity.grid.center(cell)))
    }
  }

  panic("no cell was filled short")
}

test "where a channel closes, a center on the side that's cut off is drawn as crystal" {
  sketch = Sketch {
    seed: 0,
    lumpiness: 0,
    lobes: [blob(3, 6, 9, 9), blob(7, 7, 8, 7), blob(5, 6, 2, 8)],
    inlets: [blob(3, 7, 8, 6), blob(8, 7, 7, 0)],
    history: [(:flowing, 9), (:flowing, 9), (:flowing, 1), (:quiet, 2), (:flowing, 6)],
  }

  expect center_filled_short(sketch) is (4, :crystal(Band { episode: 4, .. }, _))
}

test "where a channel closes, a center on the side that keeps its water gets the next coat" {
  sketch = Sketch {
    seed: 0,
    lumpiness: 4,
    lobes: [blob(0, 7, 1, 6), blob(7, 3, 3, 8), blob(4, 8, 2, 0)],
    inlets: [blob(7, 7, 5, 1), blob(3, 5, 1, 4)],
    history: [(:flowing, 9), (:flowing, 9), (:flowing, 6), (:quiet, 2), (:flowing, 3)],
  }

  expect center_filled_short(sketch) is (1, :band(Band { episode: 2, .. }))
}

test "where a channel closes, a center in a corner is drawn as the hollow that it opens into" {
  sketch = Sketch {
    seed: 0,
    lumpiness: 8,
    lobes: [blob(5, 7, 5, 7), blob(5, 3, 3, 7), blob(5, 1, 0, 0)],
    inlets: [blob(8, 7, 2, 9), blob(5, 2, 3, 9)],
    history: [(:flowing, 9), (:flowing, 9), (:flowing, 0), (:quiet, 1), (:flowing, 9)],
  }

  expect center_filled_short(sketch) is (4, :void(clearance)) and clearance > 0.0
}

test "a floor still counts after its chamber has split between two inlets" {
  corner = Blob { x: 0, y: 0, z: 0, size: 0 }
  expect_matter_to_match_cells(Sketch {
    seed: 0,
    lumpiness: 0,
    lobes: [corner, Blob { ..corner, y: 6 }, Blob { x: 1, y: 0, z: 5, size: 3 }],
    inlets: [corner, Blob { ..corner, z: 5 }],
    history: [(:flowing, 0), (:flowing, 0), (:quiet, 2), (:flowing, 5), (:quiet, 0)],
  })
}

test "a band that's much thinner than a cell is still found" {
  stone = grow(Cavity(ball([flowing(1.0), flowing(0.1), flowing(1.0)]), 16))
  for (depth, episode) in [(0.95, 0), (1.05, 1), (1.15, 2)] {
    expect stone.matter_at(Vector { x: 0.0, y: 0.0, z: depth - 10.0 }) is :band(band)
      and band.episode == episode
  }
}

// Expects an episode's band to be drawn between two heights on the z axis, to a third of a cell.
fn Stone.expect_band_on_axis(self, episode: Int, bottom: F64, top: F64) {
  heights = List.filled_by(5000, step => F64(step) / 100.0 - 25.0).filter(z => {
    @matter_at(Vector { x: 0.0, y: 0.0, z }) is :band(band) and band.episode == episode
  })

  expect heights.first() is some(lowest) and (lowest - bottom).abs() <= @cavity.grid.cell_size / 3.0
  expect heights.last() is some(highest) and (highest - top).abs() <= @cavity.grid.cell_size / 3.0
}

test "a floor is drawn on the coat at its full depth, wherever the inlet ends" {
  stone = grow(Cavity(wide_ball([top_inlet(each(0.0, 3.0, 12.0))], [flowing(6.0), quiet(5.0)]), 52))
  stone.expect_band_on_axis(1, -19.1, -14.1)
}

test "a floor is drawn at its full depth late in a history" {
  design = wide_ball([top_inlet(12.0)], [quiet(26.0), flowing(4.0), quiet(3.0)])
  stone = grow(Cavity(design, 52))
  stone.expect_band_on_axis(2, 4.6, 7.6)
}

// The cells as they were when an episode began.
fn Stone.cells_before(self, episode: Int, detail: Detail) -> Cells {
  if episode == 0 {
    return Cells(@cells.grid, @cells.contents.map(content => content is not :rock), @cells.mouths)
  }

  history = copy @cavity.recipe.history[..episode]
  grow(Cavity(Recipe { ..@cavity.recipe, history }, detail)).cells
}

fn expect_floors_to_rise_from_the_lowest_water(sketch: Sketch) {
  stone = grow(Cavity(sketch.recipe(), 20))
  rounding = 1e-9
  for index, episode in stone.cavity.recipe.history {
    if episode.water is :flowing { continue }
    var lowest_centers = Map<InletId, F64>()
    for cell, feeder in stone.cells_before(index, 20).feeders {
      inlet = feeder else continue
      at = stone.cavity.grid.center(cell)

      // Cells are numbered from the bottom up, so a chamber's first is its lowest.
      rise = at.z - lowest_centers.get_or_insert(inlet, at.z)
      (least, most) = (rise - rounding, rise + stone.cavity.grid.cell_size + rounding)
      match stone.cells.contents[cell] {
        :band(origin) if origin.layer.episode == index and stone.is_coated_on_axis(cell) =>
          expect least <= episode.thickness
        :band(origin) if origin.layer.episode == index => expect stone.matter_at(at) is :band(band)
          and band.episode == index
          and least <= band.growth <= min(most, episode.thickness)
        :hollow(origin) | :crystal(origin) if origin.layer.episode == index => {}
        else => expect episode.thickness < most
      }
    }
  }
}

test "in any chamber, a floor rises by its thickness from within a cell below the lowest water" (
  sketch: Sketch,
) {
  expect_floors_to_rise_from_the_lowest_water(sketch)
}

test "floors rise as usual through a channel whose cells have coated centers" {
  corner = Blob { x: 0, y: 0, z: 0, size: 0 }
  sketch = Sketch {
    seed: 0,
    lumpiness: 0,
    lobes: [corner; 3],
    inlets: [Blob { ..corner, y: 2 }, Blob { ..corner, z: 9, size: 4 }],
    history: [(:flowing, 7), (:quiet, 2), (:flowing, 0), (:flowing, 0), (:flowing, 0)],
  }

  expect_floors_to_rise_from_the_lowest_water(sketch)
  expect_thin_floors_to_add_up(sketch)
  expect_matter_to_match_cells(sketch)
}

// The lowest point that's drawn as open in a ball whose center is, to 0.005 mm.
fn Stone.lowest_void(self) -> Vector {
  var lowest = Vector { x: 0.0, y: 0.0, z: 0.0 }
  for column in 0..41 * 41 {
    var at = Vector { x: F64(column % 41 - 20) / 2.0, y: F64(column / 41 - 20) / 2.0, z: lowest.z }
    while @matter_at(at) is :void(_) {
      lowest = at
      at.z -= 0.005
    }
  }

  lowest
}

test "on a smooth, wide bottom, a floor is drawn at its level to a third of a cell" (
  from: Blob,
  to: SmallPoint,
  earlier: [(Water, Small); 3],
  size: Small,
) {
  // The inlet stays above the bottom, where it would leave a crevice, and so does its mouth.
  inlet = Inlet {
    from: [F64(from.x), F64(from.y), 5.0 + F64(from.z) / 2.0],
    to: [F64(to.x - 4), F64(to.y - 4), F64(to.z) / 2.0],
    radius: 1.5 + F64(from.size) / 9.0,
  }

  history =
    earlier.map(((water, depth)) => { Episode { ..flowing(1.85 - F64(depth) / 5.0), water } })

  floor = quiet(0.05 + F64(size) / 2.0)
  design = Recipe { ..ball(history), inlets: [inlet] }
  before = grow(Cavity(design, 20))
  stone = grow(Cavity(Recipe { ..design, history: history + [floor] }, 20))
  bottom = before.lowest_void()

  // If a coat has cut the ball off, its hollow gets no floor.
  if not centers(before, content => content is :water).any(at => at.length() < 2.0) {
    expect stone.lowest_void() == bottom
    return
  }

  expect stone.matter_at(bottom) is :band(band) and band.episode == history.size
  expect (stone.lowest_void().z - bottom.z - floor.thickness).abs()
    <= stone.cavity.grid.cell_size / 3.0
}

fn expect_thin_floors_to_add_up(sketch: Sketch) {
  design = sketch.recipe()
  earlier = copy design.history[..1]
  thin = Recipe { ..design, history: earlier + List.filled(12, quiet(0.23)) }
  stone = grow(Cavity(thin, 20))
  thick = grow(Cavity(Recipe { ..design, history: earlier + [quiet(12.0 * 0.23)] }, 20))
  for cell, content in thick.cells.contents {
    if content is not :band(Origin { layer: Layer { episode: 1, .. }, .. }) { continue }
    at = thick.cavity.grid.center(cell)
    if thick.is_coated_on_axis(cell) {
      expect stone.cells.contents[cell] is :band(origin) and origin.layer.episode >= 1
      expect stone.matter_at(at) == thick.matter_at(at)
    } else {
      expect stone.matter_at(at) is :band(part)
        and thick.matter_at(at) is :band(whole)
        and (F64(part.episode - 1) * 0.23 + part.growth - whole.growth).abs() < 1e-6
    }
  }
}

test "in any chamber, thin floors rise as one thick floor does" (sketch: Sketch) {
  expect_thin_floors_to_add_up(sketch)
}

test "thin floors add up as they rise past the rim between two lobes" {
  corner = Blob { x: 0, y: 0, z: 0, size: 0 }
  expect_thin_floors_to_add_up(Sketch {
    seed: 0,
    lumpiness: 0,
    lobes: [
      Blob { ..corner, z: 4, size: 1 },
      Blob { ..corner, x: 3, size: 2 },
      Blob { ..corner, z: 6, size: 4 },
    ],
    inlets: [Blob { ..corner, z: 3 }, Blob { ..corner, size: 4 }],
    history: [(:quiet, 6), (:quiet, 0), (:flowing, 0), (:flowing, 0), (:flowing, 0)],
  })
}

// Points 0.1 mm apart in the corner where a wide ball's wall leans over a floor at 7.6 mm.
fn points_above_floor_rim() -> List<Vector> {
  List.filled_by(36 * 40 * 10, index => {
    (angle, radius) = (F64(index % 36 * 10).to_radians(), 17.0 + F64(index / 36 % 40) / 10.0)
    Vector {
      x: radius * angle.cos(),
      y: radius * angle.sin(),
      z: 7.7 + F64(index / 36 / 40) / 10.0,
    }
  })
}

test "the corner above a floor stays empty while its chamber is open" {
  design = wide_ball([top_inlet(12.0)], [quiet(26.0), flowing(4.0), quiet(3.0)])
  stone = grow(Cavity(design, each(52, 100)))
  for at in points_above_floor_rim() {
    if at.length() < 21.0 { expect stone.matter_at(at) is :void(_) }
  }
}

test "the corner above a floor is filled by the next coat" {
  design = wide_ball([top_inlet(12.0)], [quiet(26.0), flowing(4.0), quiet(3.0), flowing(2.0)])
  stone = grow(Cavity(design, 52))
  for at in points_above_floor_rim() {
    if at.length() < 21.0 {
      expect stone.matter_at(at) is :band(band) and band.episode == 3
    }
  }
}

// For each cell that isn't rock, a point that's about as far as can be from any cell's center.
fn Stone.points_between_cells(self) -> List<Vector> {
  offset = Vector { x: 0.45, y: -0.48, z: 0.42 } * @cavity.grid.cell_size
  centers(self, content => content is not :rock).map(center => center + offset)
}

test "a crystal is only drawn if its episode cut a chamber off" (sketch: Sketch) {
  stone = grow(Cavity(sketch.recipe(), 20))
  closings = Set.of(stone.cells.contents.filter_map(content => {
    if content is :hollow(origin) | :crystal(origin) { Int(origin.layer.episode) } else { none }
  }))

  for at in stone.points_between_cells() {
    if stone.matter_at(at) is :crystal(last_band, _) { expect closings.has(last_band.episode) }
  }
}

test "a lumpy chamber that stays open has no crystals, and no gaps between its coats" (seed: u32) {
  design = Recipe { ..ball([flowing(0.8), quiet(3.0), flowing(1.0)]), seed, lumpiness: 0.5 }
  stone = grow(Cavity(design, 24))
  pockets = centers(stone, content => content is :hollow(_) | :crystal(_))
  for at in stone.points_between_cells() {
    if pockets.any(pocket => (pocket - at).length() < 3.0 * stone.cavity.grid.cell_size) {
      continue
    }

    matter = stone.matter_at(at)
    expect matter is not :crystal(_, _)
    if stone.cavity.clearance(at) < 1.8 * stone.cavity.pace(at) { expect matter is not :void(_) }
  }
}

// Whether a point was still open after all the cells around it were solid.
fn Stone.is_in_corner(self, at: Vector) -> Bool {
  around = @cavity.grid.cells_around(at) else return false
  spot = bare_spot(@cavity, at)
  spot.leeway.clearance > 0.0 and around.all(cell => @matter_beside(cell, spot) is none)
}

test "the corners of a closed chamber get crystals, and none of the later bands" {
  // The floor buries the neck at about -2.2 mm, and leaves a low dome in the second ball.
  design = with_lobe(ball([quiet(22.0), flowing(2.0)]), [16.0, 0.0, -10.0], 10.0)
  stone = grow(Cavity(design, each(30, 40, 50)))
  dome = List.filled_by(40 * 40 * 30, index => Vector {
    x: 16.0 + F64(index % 40) / 5.0,
    y: F64(index / 40 % 40) / 5.0,
    z: -F64(index / 40 / 40) / 10.0,
  })

  lining = centers(stone, content => content is :crystal(_))[0]
  :crystal(last_band, _) =
    stone.matter_at(lining) else panic("a cell's center is drawn as the cell")
  corners = dome.filter(at => at.z > last_band.growth - 19.99 and stone.is_in_corner(at))
  expect corners.size > 0
  for at in corners {
    expect stone.matter_at(at) is :crystal(root, _) and root == last_band
  }
}

test "a gap between the last cells to be coated is sealed by that coat" {
  // There's no gap on an inlet's axis, since its cell stays open until the coat gets there.
  (z, radius, is_gap) = each((0.0, 1.5, false), (0.4, 8.0, true))
  inlet = Inlet { from: [0.0, 0.0, z], to: [0.0, 0.0, z], radius }
  stone = grow(Cavity(Recipe { ..ball([flowing(200.0), quiet(9.0)]), inlets: [inlet] }, 20))
  at = Vector { x: 0.0, y: 0.0, z: 0.0 }
  expect stone.is_in_corner(at) == is_gap
  expect stone.matter_at(at) is :band(band) and band.episode == 0
}

test "a gap above a floor that filled the last cells stays empty" {
  stone = grow(Cavity(dumbbell([quiet(30.0), flowing(1.0)]), 26))
  at = Vector { x: 0.0, y: 0.0, z: 11.45 }
  expect stone.is_in_corner(at)
  expect stone.matter_at(at) is :void(_)
}

test "a floor that buries the neck between two fed balls goes on at one level in both" {
  balls = with_lobe(ball([quiet(16.0), quiet(1.0)]), [16.5, 0.0, 2.0], 7.5)
  second = Inlet { from: [16.5, 0.0, 9.5], to: [16.5, 0.0, 5.0], radius: 1.5 }
  stone = grow(Cavity(Recipe { ..balls, inlets: balls.inlets + [second] }, 30))
  expect stone.cells.mouths.map(mouth => stone.cells.feeders[mouth]) == [0, 1]
  levels = [0.0, 16.5].map(x => {
    heights = List.filled_by(900, step => F64(step) / 100.0)
    heights.first_where(z => stone.matter_at(Vector { x, y: 0.0, z }) is :void(_)) else 9.0
  })

  expect levels[0] == levels[1] and (levels[0] - 7.0).abs() <= stone.cavity.grid.cell_size / 3.0
}
