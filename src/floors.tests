// Where a floor starts, and how high it rises.
import ./cavity { Cavity, Detail }
import ./cells { Cells, Layer, Origin }
import ./flood { InletId }
import ./recipe { Episode, Inlet, Recipe, Vector, Water }
import ./samples {
  Blob, Sketch, Small, SmallPoint, ball, flowing, quiet, top_inlet, wide_ball, with_lobe,
}
import ./stone { Stone, band_centers, centers, grow, is_coated_on_axis }
import ./summary { summary_rows }

test "quiet water lays floors from the bottom up, each on top of the last" {
  stone = grow(Cavity(ball([quiet(3.0), quiet(4.0)]), 20))
  expect band_centers(stone, 0).size > 100 and band_centers(stone, 0).all(at => at.z < -6.9)
  expect band_centers(stone, 1).size > 100 and band_centers(stone, 1).all(at => -7.3 < at.z < -2.9)
  expect centers(stone, content => content is :water).all(at => at.z > -3.3)
}

// Expects an episode's band to be drawn between two heights on the z axis, to a third of a cell.
fn Stone.expect_band_on_axis(self, episode: Int, bottom: F64, top: F64) {
  heights = List.filled_by(5000, step => F64(step) / 100.0 - 25.0).filter(z => {
    @matter_at(Vector { x: 0.0, y: 0.0, z }) is :band(band) and band.episode == episode
  })

  expect heights.first() is some(lowest) and (lowest - bottom).abs() <= @cavity.grid.cell_size / 3.0
  expect heights.last() is some(highest) and (highest - top).abs() <= @cavity.grid.cell_size / 3.0
}

test "a floor is drawn on the coat at its full depth, wherever the inlet ends" {
  stone = grow(Cavity(wide_ball([top_inlet(each(0.0, 3.0, 12.0))], [flowing(6.0), quiet(5.0)]), 52))
  stone.expect_band_on_axis(1, -19.1, -14.1)
}

test "a floor is drawn at its full depth late in a history" {
  design = wide_ball([top_inlet(12.0)], [quiet(26.0), flowing(4.0), quiet(3.0)])
  stone = grow(Cavity(design, 52))
  stone.expect_band_on_axis(2, 4.6, 7.6)
}

// The lowest point that's drawn as open in a ball whose center is, to 0.005 mm.
fn Stone.lowest_void(self) -> Vector {
  var lowest = Vector { x: 0.0, y: 0.0, z: 0.0 }
  for column in 0..41 * 41 {
    var at = Vector { x: F64(column % 41 - 20) / 2.0, y: F64(column / 41 - 20) / 2.0, z: lowest.z }
    while @matter_at(at) is :void(_) {
      lowest = at
      at.z -= 0.005
    }
  }

  lowest
}

fn is_cut_off_at_center(stone: Stone) -> Bool {
  not centers(stone, content => content is :water).any(at => at.length() < 2.0)
}

// Adds a floor to the history of a smooth ball.
fn expect_floor_at_its_level(design: Recipe, floor: Episode) {
  before = grow(Cavity(design, 20))
  stone = grow(Cavity(Recipe { ..design, history: design.history + [floor] }, 20))
  bottom = before.lowest_void()

  // If a coat has cut the ball off, its hollow gets no floor.
  if is_cut_off_at_center(before) {
    expect stone.lowest_void() == bottom
    return
  }

  expect stone.matter_at(bottom) is :band(band) and band.episode == design.history.size
  expect (stone.lowest_void().z - bottom.z - floor.thickness).abs()
    <= stone.cavity.grid.cell_size / 3.0
}

test "on a smooth, wide bottom, a floor is drawn at its level to a third of a cell" (
  from: Blob,
  to: SmallPoint,
  earlier: [(Water, Small); 3],
  size: Small,
) {
  // The inlet stays above the bottom, where it would leave a crevice, and so does its mouth.
  inlet = Inlet {
    from: [F64(from.x), F64(from.y), 5.0 + F64(from.z) / 2.0],
    to: [F64(to.x - 4), F64(to.y - 4), F64(to.z) / 2.0],
    radius: 1.5 + F64(from.size) / 9.0,
  }

  history =
    earlier.map(((water, depth)) => { Episode { ..flowing(1.85 - F64(depth) / 5.0), water } })

  expect_floor_at_its_level(
    Recipe { ..ball(history), inlets: [inlet] },
    quiet(0.05 + F64(size) / 2.0),
  )
}

test "a ball that a coat has cut off gets no floor, though its inlet still runs" {
  // The channel barely breaks into the ball, so the opening closes long before the inlet seals.
  inlet = Inlet { from: [0.0, 0.0, 13.0], to: [0.0, 0.0, 10.5], radius: 1.5 }
  design = Recipe { ..ball([flowing(5.0)]), inlets: [inlet] }
  coated = grow(Cavity(design, 20))
  expect is_cut_off_at_center(coated) and coated.cells.contents.has(:water)
  expect centers(coated, content => content is :hollow(_)).any(at => at.length() < 2.0)
  expect_floor_at_its_level(design, quiet(1.0))
}

// The cells as they were when an episode began.
fn Stone.cells_before(self, episode: Int, detail: Detail) -> Cells {
  if episode == 0 {
    return Cells(@cells.grid, @cells.contents.map(content => content is not :rock), @cells.mouths)
  }

  history = copy @cavity.recipe.history[..episode]
  grow(Cavity(Recipe { ..@cavity.recipe, history }, detail)).cells
}

fn expect_floors_to_rise_from_the_lowest_water(sketch: Sketch) {
  stone = grow(Cavity(sketch.recipe(), 20))
  rounding = 1e-9
  for index, episode in stone.cavity.recipe.history {
    if episode.water is :flowing { continue }
    var lowest_centers = Map<InletId, F64>()
    for cell, feeder in stone.cells_before(index, 20).feeders {
      inlet = feeder else continue
      at = stone.cavity.grid.center(cell)

      // Cells are numbered from the bottom up, so a chamber's first is its lowest.
      rise = at.z - lowest_centers.get_or_insert(inlet, at.z)
      (least, most) = (rise - rounding, rise + stone.cavity.grid.cell_size + rounding)
      match stone.cells.contents[cell] {
        :band(origin) if origin.layer.episode == index and is_coated_on_axis(stone, cell) =>
          expect least <= episode.thickness
        :band(origin) if origin.layer.episode == index => expect stone.matter_at(at) is :band(band)
          and band.episode == index
          and least <= band.growth <= min(most, episode.thickness)
        :hollow(origin) | :crystal(origin) if origin.layer.episode == index => {}
        else => expect episode.thickness < most
      }
    }
  }
}

test "in any chamber, a floor rises by its thickness from within a cell below the lowest water" (
  sketch: Sketch,
) {
  expect_floors_to_rise_from_the_lowest_water(sketch)
}

test "floors that are thinner than a cell add up" {
  thin = grow(Cavity(ball(List.filled(25, quiet(0.2))), 16))
  thick = grow(Cavity(ball([quiet(5.0)]), 16))
  expect centers(thin, content => content is :band(_)) == band_centers(thick, 0)
}

fn expect_thin_floors_to_add_up(sketch: Sketch) {
  design = sketch.recipe()
  earlier = copy design.history[..1]
  thin = Recipe { ..design, history: earlier + List.filled(12, quiet(0.23)) }
  stone = grow(Cavity(thin, 20))
  thick = grow(Cavity(Recipe { ..design, history: earlier + [quiet(12.0 * 0.23)] }, 20))
  for cell, content in thick.cells.contents {
    if content is not :band(Origin { layer: Layer { episode: 1, .. }, .. }) { continue }
    at = thick.cavity.grid.center(cell)
    if is_coated_on_axis(thick, cell) {
      expect stone.cells.contents[cell] is :band(origin) and origin.layer.episode >= 1
      expect stone.matter_at(at) == thick.matter_at(at)
    } else {
      expect stone.matter_at(at) is :band(part)
        and thick.matter_at(at) is :band(whole)
        and (F64(part.episode - 1) * 0.23 + part.growth - whole.growth).abs() < 1e-6
    }
  }
}

test "in any chamber, thin floors rise as one thick floor does" (sketch: Sketch) {
  expect_thin_floors_to_add_up(sketch)
}

test "thin floors add up as they rise past the rim between two lobes" {
  corner = Blob { x: 0, y: 0, z: 0, size: 0 }
  expect_thin_floors_to_add_up(Sketch {
    seed: 0,
    lumpiness: 0,
    lobes: [
      Blob { ..corner, z: 4, size: 1 },
      Blob { ..corner, x: 3, size: 2 },
      Blob { ..corner, z: 6, size: 4 },
    ],
    inlets: [Blob { ..corner, z: 3 }, Blob { ..corner, size: 4 }],
    history: [(:quiet, 6), (:quiet, 0), (:flowing, 0), (:flowing, 0), (:flowing, 0)],
  })
}

test "floors rise as usual through a channel whose cells have coated centers" {
  expect_floors_to_rise_from_the_lowest_water(samples.floor_in_coated_channel)
  expect_thin_floors_to_add_up(samples.floor_in_coated_channel)
}

test "a floor that buries the neck between two fed balls goes on at one level in both" {
  balls = with_lobe(ball([quiet(16.0), quiet(1.0)]), [16.5, 0.0, 2.0], 7.5)
  second = Inlet { from: [16.5, 0.0, 9.5], to: [16.5, 0.0, 5.0], radius: 1.5 }
  stone = grow(Cavity(Recipe { ..balls, inlets: balls.inlets + [second] }, 30))
  expect stone.cells.mouths.map(mouth => stone.cells.feeders[mouth]) == [0, 1]
  levels = [0.0, 16.5].map(x => {
    heights = List.filled_by(900, step => F64(step) / 100.0)
    heights.first_where(z => stone.matter_at(Vector { x, y: 0.0, z }) is :void(_)) else 9.0
  })

  expect levels[0] == levels[1] and (levels[0] - 7.0).abs() <= stone.cavity.grid.cell_size / 3.0
}

const side_inlet = Inlet { from: [-25.0, 0.0, 0.0], to: [0.0, 0.0, 0.0], radius: 2.0 }

test "a floor fills its share, however far the inlet runs into the lobe" {
  history = [flowing(6.0), quiet(5.0)]
  expect summary_rows(wide_ball([top_inlet(0.0)], history), 52)
    == ["1 54.7% none", "2 2.2% none", "still open: 43.1%, never reached: none"]
  expect summary_rows(wide_ball([top_inlet(12.0)], history), 52)
    == ["1 55.0% none", "2 2.1% none", "still open: 42.9%, never reached: none"]
}

test "floors fill their shares below a side inlet" {
  expect summary_rows(wide_ball([side_inlet], [flowing(6.0), quiet(2.1), quiet(3.0)]), 52)
    == ["1 54.7% none", "2 0.4% none", "3 1.8% none", "still open: 43.1%, never reached: none"]
}

test "a floor fills its share below a wide inlet" {
  expect summary_rows(wide_ball([top_inlet(8.0, 5.0)], [flowing(10.0), quiet(2.7)]), 55)
    == ["1 70.5% none", "2 0.5% none", "still open: 29.0%, never reached: none"]
}

test "a floor fills its share of two separate chambers" {
  inlets = [top_inlet(0.0), Inlet { from: [45.0, 0.0, 20.0], to: [45.0, 0.0, 14.0], radius: 2.0 }]
  design = with_lobe(wide_ball(inlets, [flowing(5.0), quiet(4.1)]), [45.0, 0.0, 5.0], 15.0)
  expect summary_rows(design, 85)
    == ["1 51.2% none", "2 1.8% none", "still open: 47.0%, never reached: none"]
}

test "a floor ends where it buries the inlet" {
  expect summary_rows(wide_ball([side_inlet], [flowing(6.0), quiet(22.0), flowing(2.0)]), 52)
    == ["1 54.7% none", "2 24.5% 20.8%", "3 none none", "still open: none, never reached: none"]
}
