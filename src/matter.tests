// What's drawn at a point: at the cells' centers, between them, and in narrow corners.
import ./recipe { Recipe }
import ./samples {
  Blob, Sketch, ball, blob, dumbbell, flowing, quiet, top_inlet, wide_ball, with_lobe,
}

// Whether a coat filled a cell while it was still short of the center, by less than a cell.
fn Stone.was_filled_short(self, cell: Int) -> Bool {
  at = @cavity.grid.center(cell)
  @cells.contents[cell] is :band(origin)
    and @courses[origin.layer.episode].front is :coat
    and 0.0
      < @clearance_after(origin, bare_spot(@cavity, at))
      < @cavity.grid.cell_size * (1.0 + @cavity.recipe.lumpiness)
}

// Whether a point would hold this, had it shared a cell's water for as long as that lasted.
fn Stone.water_would_leave(self, cell: Int, at: Vector, matter: Matter) -> Bool {
  (content, bare) = (@cells.contents[cell], bare_spot(@cavity, at))
  if @cells.feeders[cell] is some(inlet) { return matter == replay(@courses, bare, inlet) }
  :band(origin) | :hollow(origin) | :crystal(origin) = content else return false
  if matter is :band(band) {
    return matter == replay(@courses, bare, origin.inlet)
      and not band.is_after(@end_of(origin.layer))
  }

  content is not :band(_)
    and @clearance_after(origin, bare) > 0.0
    and matter == @lining(origin, bare)
}

// The center of a cell that was filled short was still open. So it shows what the water beside it
// went on to leave, or else it's a gap that closed with the last of those cells.
fn Stone.expect_center_to_outlast(self, cell: Int, filled: Layer) {
  at = @cavity.grid.center(cell)
  matter = @matter_at(at)
  if matter is :band(band) { expect not @end_of(filled).is_after(band) }

  around = @cavity.grid.cells_around(at) else panic("only inner cells are filled")
  beside = around.filter(other => @is_in_sight(other, at))
  if beside.any(other => @water_would_leave(other, at, matter)) { return }

  expect beside.all(other => @cells.contents[other] is :rock | :band(_))
  var seen = Set.of(beside), rim = beside
  for _ in 0..8 { rim = @cells.follow_retreat(rim, edit seen) }
  if seen.any(other => @water_would_leave(other, at, matter)) { return }

  expect seen.all(other => @cells.contents[other] is :rock | :band(_))
  var last = filled
  for other in beside {
    if @cells.contents[other] is :band(origin) and last.is_before(origin.layer) {
      last = origin.layer
    }
  }

  expect matter
    == if @courses[last.episode].front is :coat { :band(@end_of(last)) } else { :void(0.0) }
}

fn expect_matter_to_match_cells(sketch: Sketch) {
  stone = grow(Cavity(sketch.recipe(), 20))
  closing_cells = stone.cavity.recipe.inlets.flat_map(
    inlet => throat_clearances(stone.cavity, inlet).keys()
  ) + stone.cells.mouths.map(mouth => Int(mouth))
  for cell, content in stone.cells.contents {
    if content is :band(origin) and closing_cells.has(cell) and stone.was_filled_short(cell) {
      stone.expect_center_to_outlast(cell, origin.layer)
      continue
    }

    if is_coated_on_axis(stone, cell) { continue }
    matter = stone.matter_at(stone.cavity.grid.center(cell))
    match content {
      :rock => expect matter is :rock
      :dry | :water | :hollow(_) => expect matter is :void(_)
      :band(origin) => expect matter is :band(band) and band.episode == origin.layer.episode
      :crystal(origin) =>
        expect matter is :crystal(band, _) and band.episode == origin.layer.episode
    }
  }
}

test "at the center of each cell, the matter is what the cell records" (sketch: Sketch) {
  expect_matter_to_match_cells(sketch)
}

// Checks a sketch in which just one cell is filled short, which generated ones seldom have. Returns
// the episode that filled it, and what's drawn at its center.
fn center_filled_short(sketch: Sketch) -> (u32, Matter) {
  expect_matter_to_match_cells(sketch)
  stone = grow(Cavity(sketch.recipe(), 20))
  for cell, content in stone.cells.contents {
    if content is :band(origin) and stone.was_filled_short(cell) {
      return (origin.layer.episode, stone.matter_at(stone.cavity.grid.center(cell)))
    }
  }

  panic("no cell was filled short")
}

test "where a channel closes, a center on the side that's cut off is drawn as crystal" {
  sketch = Sketch {
    seed: 0,
    lumpiness: 0,
    lobes: [blob(3, 6, 9, 9), blob(7, 7, 8, 7), blob(5, 6, 2, 8)],
    inlets: [blob(3, 7, 8, 6), blob(8, 7, 7, 0)],
    history: [(:flowing, 9), (:flowing, 9), (:flowing, 1), (:quiet, 2), (:flowing, 6)],
  }

  expect center_filled_short(sketch) is (4, :crystal(Band { episode: 4, .. }, _))
}

test "where a channel closes, a center on the side that keeps its water gets the next coat" {
  sketch = Sketch {
    seed: 0,
    lumpiness: 4,
    lobes: [blob(0, 7, 1, 6), blob(7, 3, 3, 8), blob(4, 8, 2, 0)],
    inlets: [blob(7, 7, 5, 1), blob(3, 5, 1, 4)],
    history: [(:flowing, 9), (:flowing, 9), (:flowing, 6), (:quiet, 2), (:flowing, 3)],
  }

  expect center_filled_short(sketch) is (1, :band(Band { episode: 2, .. }))
}

test "where a channel closes, a center in a corner is drawn as the hollow that it opens into" {
  sketch = Sketch {
    seed: 0,
    lumpiness: 8,
    lobes: [blob(5, 7, 5, 7), blob(5, 3, 3, 7), blob(5, 1, 0, 0)],
    inlets: [blob(8, 7, 2, 9), blob(5, 2, 3, 9)],
    history: [(:flowing, 9), (:flowing, 9), (:flowing, 0), (:quiet, 1), (:flowing, 9)],
  }

  expect center_filled_short(sketch) is (4, :void(clearance)) and clearance > 0.0
}

test "a floor still counts after its chamber has split between two inlets" {
  corner = Blob { x: 0, y: 0, z: 0, size: 0 }
  expect_matter_to_match_cells(Sketch {
    seed: 0,
    lumpiness: 0,
    lobes: [corner, Blob { ..corner, y: 6 }, Blob { x: 1, y: 0, z: 5, size: 3 }],
    inlets: [corner, Blob { ..corner, z: 5 }],
    history: [(:flowing, 0), (:flowing, 0), (:quiet, 2), (:flowing, 5), (:quiet, 0)],
  })
}

test "cells are drawn as they record after a floor has risen through a coated channel" {
  expect_matter_to_match_cells(samples.floor_in_coated_channel)
}

test "a band that's much thinner than a cell is still found" {
  stone = grow(Cavity(ball([flowing(1.0), flowing(0.1), flowing(1.0)]), 16))
  for (depth, episode) in [(0.95, 0), (1.05, 1), (1.15, 2)] {
    expect stone.matter_at(Vector { x: 0.0, y: 0.0, z: depth - 10.0 }) is :band(band)
      and band.episode == episode
  }
}

// Points 0.1 mm apart in the corner where a wide ball's wall leans over a floor at 7.6 mm.
fn points_above_floor_rim() -> List<Vector> {
  List.filled_by(36 * 40 * 10, index => {
    (angle, radius) = (F64(index % 36 * 10).to_radians(), 17.0 + F64(index / 36 % 40) / 10.0)
    Vector {
      x: radius * angle.cos(),
      y: radius * angle.sin(),
      z: 7.7 + F64(index / 36 / 40) / 10.0,
    }
  })
}

test "the corner above a floor stays empty while its chamber is open" {
  design = wide_ball([top_inlet(12.0)], [quiet(26.0), flowing(4.0), quiet(3.0)])
  stone = grow(Cavity(design, each(52, 100)))
  for at in points_above_floor_rim() {
    if at.length() < 21.0 { expect stone.matter_at(at) is :void(_) }
  }
}

test "the corner above a floor is filled by the next coat" {
  design = wide_ball([top_inlet(12.0)], [quiet(26.0), flowing(4.0), quiet(3.0), flowing(2.0)])
  stone = grow(Cavity(design, 52))
  for at in points_above_floor_rim() {
    if at.length() < 21.0 {
      expect stone.matter_at(at) is :band(band) and band.episode == 3
    }
  }
}

// For each cell that isn't rock, a point that's about as far as can be from any cell's center.
fn Stone.points_between_cells(self) -> List<Vector> {
  offset = Vector { x: 0.45, y: -0.48, z: 0.42 } * @cavity.grid.cell_size
  centers(self, content => content is not :rock).map(center => center + offset)
}

test "a crystal is only drawn if its episode cut a chamber off" (sketch: Sketch) {
  stone = grow(Cavity(sketch.recipe(), 20))
  closings = Set.of(stone.cells.contents.filter_map(content => {
    if content is :hollow(origin) | :crystal(origin) { Int(origin.layer.episode) } else { none }
  }))

  for at in stone.points_between_cells() {
    if stone.matter_at(at) is :crystal(last_band, _) { expect closings.has(last_band.episode) }
  }
}

test "a lumpy chamber that stays open has no crystals, and no gaps between its coats" (seed: u32) {
  design = Recipe { ..ball([flowing(0.8), quiet(3.0), flowing(1.0)]), seed, lumpiness: 0.5 }
  stone = grow(Cavity(design, 24))
  pockets = centers(stone, content => content is :hollow(_) | :crystal(_))
  for at in stone.points_between_cells() {
    if pockets.any(pocket => (pocket - at).length() < 3.0 * stone.cavity.grid.cell_size) {
      continue
    }

    matter = stone.matter_at(at)
    expect matter is not :crystal(_, _)
    if stone.cavity.clearance(at) < 1.8 * stone.cavity.pace(at) { expect matter is not :void(_) }
  }
}

// Whether a point was still open after all the cells around it were solid.
fn Stone.is_in_corner(self, at: Vector) -> Bool {
  around = @cavity.grid.cells_around(at) else return false
  spot = bare_spot(@cavity, at)
  spot.leeway.clearance > 0.0 and around.all(cell => @matter_beside(cell, spot) is none)
}

test "the corners of a closed chamber get crystals, and none of the later bands" {
  // The floor buries the neck at about -2.2 mm, and leaves a low dome in the second ball.
  design = with_lobe(ball([quiet(22.0), flowing(2.0)]), [16.0, 0.0, -10.0], 10.0)
  stone = grow(Cavity(design, each(30, 40, 50)))
  dome = List.filled_by(40 * 40 * 30, index => Vector {
    x: 16.0 + F64(index % 40) / 5.0,
    y: F64(index / 40 % 40) / 5.0,
    z: -F64(index / 40 / 40) / 10.0,
  })

  lining = centers(stone, content => content is :crystal(_))[0]
  :crystal(last_band, _) =
    stone.matter_at(lining) else panic("a cell's center is drawn as the cell")
  corners = dome.filter(at => at.z > last_band.growth - 19.99 and stone.is_in_corner(at))
  expect corners.size > 0
  for at in corners {
    expect stone.matter_at(at) is :crystal(root, _) and root == last_band
  }
}

test "a gap between the last cells to be coated is sealed by that coat" {
  // There's no gap on an inlet's axis, since its cell stays open until the coat gets there.
  (z, radius, is_gap) = each((0.0, 1.5, false), (0.4, 8.0, true))
  inlet = Inlet { from: [0.0, 0.0, z], to: [0.0, 0.0, z], radius }
  stone = grow(Cavity(Recipe { ..ball([flowing(200.0), quiet(9.0)]), inlets: [inlet] }, 20))
  at = Vector { x: 0.0, y: 0.0, z: 0.0 }
  expect stone.is_in_corner(at) == is_gap
  expect stone.matter_at(at) is :band(band) and band.episode == 0
}

test "a gap above a floor that filled the last cells stays empty" {
  stone = grow(Cavity(dumbbell([quiet(30.0), flowing(1.0)]), 26))
  at = Vector { x: 0.0, y: 0.0, z: 11.45 }
  expect stone.is_in_corner(at)
  expect stone.matter_at(at) is :void(_)
}
