// When coats close an inlet's channel: at the wall, at a throat, and after a floor. These go by the
// recipe, and by what the cells record.
import ./cavity { Cavity, Detail }
import ./cells { Layer }
import ./recipe { Episode, Inlet, Lobe, Position, Recipe, Vector, vector }
import ./samples {
  Small, SmallPoint, ball, direction, flowing, position, quiet, top_inlet, wide_ball, with_lobe,
}
import ./stone { Stone, grow }
import ./summary { summary_rows }

type Coarse = Int where 16 <= it <= 40
type Bearing = Int where 0 <= it < 100

const rounding = 1e-6
const middle: Position = [0.0, 0.0, 0.0]

// The last row of the summary, once no water is left.
const all_closed = "still open: none, never reached: none"

// Each layer of each coat, and what the coats add up to once it's laid.
fn coat_layers(cavity: Cavity) -> List<(Layer, F64)> {
  var layers = List<(Layer, F64)>(), total = 0.0
  for index, episode in cavity.recipe.history {
    if episode.water is :quiet { continue }
    count = (episode.thickness / (0.5 * cavity.grid.cell_size)).ceil()
    for step in 0..(count.to_int() else panic("a cell has a size")) {
      total += episode.thickness / count
      layers.push((Layer { episode: u32(index), step: u32(step) }, total))
    }
  }

  layers
}

fn layer_that_reaches(cavity: Cavity, total: F64) -> Layer? {
  (try coat_layers(cavity).first_where(((_, laid)) => laid >= total - rounding)).0
}

// The layer that filled or cut off the cell that's nearest to a point, or none if it has water.
fn last_layer_at(grown: Stone, at: Position) -> Layer? {
  around = grown.cavity.grid.cells_around(vector(at)) else panic("the grid covers the cavity")
  match grown.cells.contents[around[0]] {
    :band(origin) | :hollow(origin) | :crystal(origin) => origin.layer
    :water => none
    :rock | :dry => panic("water never came")
  }
}

// Whether each point of the axis was in a cell with water, or on its side, as the layer began.
fn ran_along(grown: Stone, inlet: Inlet, layer: Layer) -> Bool {
  points = List.filled_by(101, step => vector(inlet.from).mix(vector(inlet.to), F64(step) / 100.0))
  points.all(at => {
    around = grown.cavity.grid.cells_around(at) else panic("the grid covers the inlets")
    around.any(cell => {
      (grown.cavity.grid.center(cell) - at).max_abs_component()
          < 0.5001 * grown.cavity.grid.cell_size
        and grown.cells.contents[cell].had_water_in(layer)
    })
  })
}

test "water runs along an inlet from the wall until the coats add up to 12.5 times its radius" (
  seed: u32,
  lumpiness: Small,
  bearing: Bearing,
  beyond_wall: Small,
  to: SmallPoint,
  size: Small,
  first_coat: Small,
  detail: Coarse,
) {
  // No lump reaches past `wall`, and the narrowest inlet is little more than a cell in radius.
  wall = 10.0 + F64(lumpiness) / 3.0
  inlet = Inlet {
    from: position(direction(bearing, 100) * (wall + F64(beyond_wall) / 9.0)),
    to: [F64(to.x) - 4.0, F64(to.y) - 4.0, F64(to.z) - 4.0],
    radius: (2.0 * wall + 1.0) / F64(detail - 1) * (1.0 + F64(size) / 4.0),
  }

  history = [flowing(0.3 + F64(first_coat)), flowing(13.0 * inlet.radius)]
  design = Recipe { ..ball(history), seed, lumpiness: F64(lumpiness) / 9.0, inlets: [inlet] }
  grown = grow(Cavity(design, detail))
  sealing = layer_that_reaches(grown.cavity, 12.5 * inlet.radius) else panic("the coats are thick")
  expect ran_along(grown, inlet, sealing)
  expect last_layer_at(grown, inlet.from) == sealing and last_layer_at(grown, inlet.to) == sealing
}

test "coats of just 12.5 times the radius seal an inlet, however they're split, and less don't" (
  size: Small,
  parts: [Small; 2],
  detail: Coarse,
) {
  inlet = Inlet { from: [0.0, 0.0, 10.0], to: [0.0, 0.0, 5.0], radius: F64(15 + size) / 10.0 }
  [first, second] = parts.map(part => 0.1 + 0.7 * F64(part)) else panic("there are two parts")
  for (shortfall, is_sealed) in [(0.0, true), (0.01, false)] {
    rest = 12.5 * inlet.radius - first - second - shortfall
    history = [flowing(first), quiet(1.0), flowing(second), flowing(rest)]
    grown = grow(Cavity(Recipe { ..ball(history), inlets: [inlet] }, detail))
    expect grown.cells.contents.all(content => content is not :water) == is_sealed
  }
}

test "an inlet stays open though no cell's center is near its axis" {
  expect summary_rows(wide_ball([top_inlet(12.0)], [flowing(7.0), flowing(10.0)]), 52)
    == ["1 61.4% none", "2 33.6% none", "still open: 5.0%, never reached: none"]
}

test "an inlet leaves the same hollow wherever the cells fall" {
  history = [flowing(12.35), flowing(0.3), flowing(3.1)]
  expect summary_rows(wide_ball([top_inlet(12.0, 1.0)], history), each(80, 81))
    == ["1 86.4% none", "2 0.9% 12.7%", "3 none none", all_closed]
}

test "a wider inlet seals later, and leaves a smaller hollow" {
  expect summary_rows(wide_ball([top_inlet(12.0, 1.1)], [flowing(20.0)]), 75)
    == ["1 90.5% 9.5%", all_closed]
  history = [flowing(12.35), flowing(0.3), flowing(3.1)]
  expect summary_rows(wide_ball([top_inlet(12.0, 1.2)], history), 80)
    == ["1 86.2% none", "2 0.9% none", "3 5.9% 7.0%", all_closed]
}

test "a slanting inlet seals when an upright one would" {
  inlet = Inlet { from: [-14.0, 9.0, 20.0], to: [-7.0, 4.0, 9.0], radius: 0.9 }
  expect summary_rows(wide_ball([inlet], [flowing(11.0), flowing(0.4), flowing(2.0)]), 70)
    == ["1 81.9% none", "2 1.5% 16.6%", "3 none none", all_closed]
}

test "a chamber with two inlets is cut off when the wider one seals" {
  wider = Inlet { from: [-26.0, 0.0, 0.0], to: [-12.0, 0.0, 0.0], radius: 1.1 }
  history = [flowing(10.0), flowing(3.6), flowing(0.3), flowing(2.0)]
  expect summary_rows(wide_ball([top_inlet(12.0, 0.82), wider], history), 72)
    == ["1 77.5% none", "2 12.0% none", "3 0.7% 9.8%", "4 none none", all_closed]
}

test "a narrow inlet that seals doesn't close a wider one that shares its mouth" {
  narrow = Inlet { from: [0.0, 0.0, 25.0], to: [6.0, 0.0, 12.0], radius: 1.1 }
  wide = Inlet { ..narrow, to: middle, radius: 1.5 }
  grown = grow(Cavity(wide_ball(each([narrow, wide], [wide, narrow]), [flowing(20.0)]), 52))
  expect last_layer_at(grown, middle) == layer_that_reaches(grown.cavity, 12.5 * 1.5)
}

// A slow model of the least room that an axis has, among smooth lobes.
fn least_clearance(cavity: Cavity, inlet: Inlet) -> F64 {
  var least = F64.infinity()
  for step in 0..=5000 {
    at = vector(inlet.from).mix(vector(inlet.to), F64(step) / 5000.0)
    least = min(least, cavity.clearance(at))
  }

  least
}

// The plan of an inlet that starts in one ball, and runs through any part of a neck into another.
data Neck { from: SmallPoint, to: SmallPoint, inlet_size: Small, spacing: Small }

fn Neck.recipe(self) -> Recipe {
  apart = 8.0 + F64(@spacing)
  inlet = Inlet {
    from: [-0.7 * F64(@from.x), 0.4 * F64(@from.y), 0.3 * F64(@from.z)],
    to: [apart + 0.7 * F64(@to.x), 0.4 * F64(@to.y), -0.3 * F64(@to.z)],
    radius: 2.4 + F64(@inlet_size) / 3.0,
  }

  balls = with_lobe(ball([flowing(3.7), flowing(150.0)]), [apart, 0.0, 0.0], 10.0)
  Recipe { ..balls, inlets: [inlet] }
}

const centered = SmallPoint { x: 0, y: 0, z: 0 }

fn expect_to_close_where_narrowest(design: Recipe, detail: Detail) {
  (grown, inlet) = (grow(Cavity(design, detail)), design.inlets[0])
  needed = 12.5 * least_clearance(grown.cavity, inlet)

  // The model's points may miss the narrowest one by a little.
  closing = last_layer_at(grown, inlet.to)
  expect [needed - 1e-4, needed].map(total => layer_that_reaches(grown.cavity, total)).has(closing)
  expect closing is some(layer) and ran_along(grown, inlet, layer)
}

test "a channel that's clear of the wall closes when the coats first reach its axis" (
  neck: Neck,
  detail: Coarse,
) {
  expect_to_close_where_narrowest(neck.recipe(), detail)
}

test "a channel stays open where a cell's center lies just on the edge of a lobe" {
  neck = Neck { from: centered, to: centered, inlet_size: 0, spacing: 4 }
  expect_to_close_where_narrowest(neck.recipe(), 36)
}

test "a channel that's many cells wide closes when a coat reaches its axis from one side" {
  side = SmallPoint { ..centered, y: 4 }
  neck = Neck { from: side, to: side, inlet_size: 9, spacing: 6 }
  expect_to_close_where_narrowest(neck.recipe(), each(60, 61))
}

fn expect_to_close_after_the_same_coats(design: Recipe, details: [Detail]) {
  var began = 0.0, ended = F64.infinity()
  for detail in details {
    grown = grow(Cavity(design, detail))
    closing = last_layer_at(grown, design.inlets[0].to)
    for (layer, total) in coat_layers(grown.cavity) {
      if layer == closing {
        ended = min(ended, total)
        break
      }

      began = max(began, total)
    }
  }

  // The two closing layers differ in thickness, so they only have to overlap.
  expect began < ended
}

test "among lumps too, a channel closes after the same coats at any number of cells" (
  seed: u32,
  smoothness: Small,
  neck: Neck,
  details: [Coarse; 2],
) {
  design = Recipe { ..neck.recipe(), seed, lumpiness: 1.0 - F64(smoothness) / 10.0 }
  expect_to_close_after_the_same_coats(design, details.map(detail => Detail(detail + 4)))
}

test "a slanting channel that's narrowest at its end closes there at any number of cells" {
  neck = Neck { from: centered, to: SmallPoint { x: 6, y: 0, z: 9 }, inlet_size: 0, spacing: 5 }
  expect_to_close_after_the_same_coats(Recipe { ..neck.recipe(), seed: 0, lumpiness: 0.5 }, [
    20, 21,
  ])
}

test "a chamber is cut off past the end of an inlet that's still open" {
  inlet = top_inlet(23.0)

  // The neck closes 4 mm past `to`, after 9.01 mm of coats from the rim of the channel's opening.
  grown = grow(Cavity(wide_ball([inlet], [flowing(6.5), flowing(3.0), flowing(8.5)]), each(52, 53)))
  expect last_layer_at(grown, middle) is some(Layer { episode: 1, .. })
  expect last_layer_at(grown, inlet.to) is none
}

test "an inlet goes on feeding its chamber after its far end is buried or coated" {
  (inlet, history) = each(
    (top_inlet(-20.0), [quiet(9.0), flowing(15.0)]),
    (
      Inlet { from: [0.0, 0.0, 5.0], to: [0.0, 0.0, 25.0], radius: 1.1 },
      [flowing(14.0), flowing(2.0)],
    ),
  )
  grown = grow(Cavity(wide_ball([inlet], history), each(52, 53)))
  expect last_layer_at(grown, inlet.to) is some(Layer { episode: 0, .. })
  expect last_layer_at(grown, middle) is none
}

test "a floor doesn't count toward sealing an inlet" {
  history = [flowing(6.0), quiet(5.0), flowing(6.4), flowing(0.2), flowing(2.0)]
  expect summary_rows(wide_ball([top_inlet(12.0, 1.0)], history), 67)
    == ["1 55.7% none", "2 1.8% none", "3 30.4% none", "4 0.5% 11.6%", "5 none none", all_closed]
}

test "a floor in a channel leaves the coats less far to go" {
  inlet = Inlet { from: [-25.0, 0.0, 0.0], to: middle, radius: 3.0 }
  grown = grow(Cavity(wide_ball([inlet], [quiet(24.0), flowing(12.0), flowing(1.0)]), each(52, 53)))
  expect last_layer_at(grown, inlet.from) is some(Layer { episode: 2, .. })
}

test "at a throat, water passes over the coats that grow from a floor" {
  // The floor rises to -1 mm, and its coats cross the axis well before the gap above them closes.
  inlet = Inlet { from: [0.0, 0.0, 2.0], to: [12.0, 0.0, 1.0], radius: 3.0 }
  balls = with_lobe(ball([quiet(9.0)] + List.filled(12, flowing(3.0))), [12.0, 0.0, 0.0], 10.0)
  grown = grow(Cavity(Recipe { ..balls, inlets: [inlet] }, 40))
  expect grown.cells.contents.all(content => content is not :hollow(_) | :crystal(_))
}

test "a floor counts all along a channel once it's in the water anywhere, at any number of cells" {
  // After the coat, the water at `from` is 1.52 mm deep below the axis, and the ball's bottom is
  // near -17.3. A level channel lets the lower floor in within the ball, and a rising one doesn't.
  (end, depth, is_early) = each((20.0, 15.4, false), (20.0, 15.9, true), (0.0, 15.4, true))
  inlet = Inlet { from: [-29.0, 0.0, 0.0], to: [10.0, 0.0, end], radius: 3.0 }
  history = [flowing(8.0), quiet(depth), flowing(29.0), flowing(1.0)]
  grown = grow(Cavity(wide_ball([inlet], history), each(40, 41, 53)))
  expect has_floor_in(grown, inlet) == is_early
  expect last_layer_at(grown, inlet.from)?.episode == if is_early { 2 } else { 3 }
}

test "a coat on a floor that's just outside a channel grows into it, with its usual thickness" {
  inlet = Inlet { from: [-25.0, 0.0, 0.0], to: middle, radius: 3.0 }
  grown = grow(Cavity(wide_ball([inlet], [quiet(21.5), flowing(10.0)]), 53))
  at = Vector { x: -5.0, y: 0.0, z: -2.5 }
  expect grown.matter_at(at) is :band(band)
    and band.episode == 1
    and (band.growth * grown.cavity.pace(at) - 1.0).abs() < 0.02
}

fn is_floor_at(grown: Stone, at: Vector) -> Bool {
  grown.matter_at(at) is :band(band) and grown.cavity.recipe.history[band.episode].water is :quiet
}

// Whether a floor is drawn in a channel, on a slice along its axis. That has to be where y = 0, and
// to run to the right.
fn has_floor_in(grown: Stone, inlet: Inlet) -> Bool {
  var at = vector(inlet.from)
  while at.z > min(inlet.from[2], inlet.to[2]) - inlet.radius {
    at.x = inlet.from[0] - inlet.radius
    while at.x < inlet.to[0] + inlet.radius {
      if (at - inlet.closest_point(at)).length() < inlet.radius and is_floor_at(grown, at) {
        return true
      }

      at.x += 0.1
    }

    at.z -= 0.05
  }

  false
}

// The deepest floor after a coat that stops 0.1 to 0.3 mm short of a channel, and of burying it.
fn floor_just_below(inlet: Inlet, coat: F64, detail: Detail) -> Episode? {
  // The coat is at least 0.8 of its thickness at the bottom, so this comes within 0.5 mm of `from`.
  var depth = inlet.from[2] + 9.5 - 0.8 * coat
  while depth > 0.2 {
    trial = grow(Cavity(Recipe { ..ball([flowing(coat), quiet(depth)]), inlets: [inlet] }, detail))
    if last_layer_at(trial, inlet.from) is none and not has_floor_in(trial, inlet) {
      return quiet(depth - 0.1)
    }

    depth -= 0.2
  }

  none
}

test "a floor that lays nothing in a channel doesn't change when its inlet seals" (
  from: SmallPoint,
  to: SmallPoint,
  size: Small,
  first_coat: Small,
  extra_cells: Small,
) {
  // The inlet starts on either side of the wall, and most of them rise.
  inlet = Inlet {
    from: [0.6 * F64(from.x) - 12.0, 0.0, -0.2 * F64(from.z)],
    to: [F64(to.x) - 4.0, 0.0, 7.0 - F64(to.z)],
    radius: 1.7 + F64(size) / 9.0,
  }

  (coat, detail) = (6.0 - F64(first_coat) / 3.0, Detail(16 + extra_cells))
  history = [flowing(coat), floor_just_below(inlet, coat, detail) else return, flowing(60.0)]
  grown = grow(Cavity(Recipe { ..ball(history), inlets: [inlet] }, detail))
  needed = 12.5 * grown.cavity.clearance(vector(inlet.from))
  expect last_layer_at(grown, inlet.from) == layer_that_reaches(grown.cavity, needed)

  // The pictures show it open until then, too.
  younger = history[..2] + [flowing(needed - coat - rounding)]
  unsealed = grow(Cavity(Recipe { ..ball(younger), inlets: [inlet] }, detail))
  expect unsealed.matter_at(vector(inlet.from)) is :void(gap) and 0.0 < gap < rounding
}

test "a floor that stops just below a channel's water cuts nothing off" {
  design = Recipe {
    lobes: [Lobe { center: [0.0, 0.0, 0.0], radius: 60.0 }],
    lumpiness: 0.0,
    inlets: [Inlet { from: [-70.0, 0.0, -25.0], to: [0.0, 0.0, 15.0], radius: 2.0 }],
    history: [flowing(5.0), quiet(28.8), flowing(17.0)],
  }

  expect summary_rows(design, 80)
    == ["1 22.9% none", "2 13.6% none", "3 45.9% none", "still open: 17.6%, never reached: none"]
}

test "after a floor just below its channel's water, an inlet seals at 12.5 times its radius" {
  inlet = Inlet { from: [-29.0, 0.0, -10.0], to: [0.0, 0.0, 6.0], radius: 1.0 }
  history = [flowing(2.5), quiet(11.9), flowing(9.85), flowing(0.3), flowing(2.0)]
  expect summary_rows(wide_ball([inlet], history), 72)
    == ["1 26.9% none", "2 13.2% none", "3 51.8% none", "4 0.9% 7.2%", "5 none none", all_closed]
}

test "a floor starts in a channel from below, even one that's narrower than a cell by then" {
  inlet = Inlet { from: [0.0, 0.0, -25.0], to: middle, radius: 2.0 }
  grown = grow(Cavity(wide_ball([inlet], [flowing(15.0), quiet(2.0)]), each(52, 53)))
  expect last_layer_at(grown, middle) is some(Layer { episode: 1, .. })

  // It buries the inlet at once, so it never gets a cell above `from`.
  for step in 0..240 {
    at = Vector { x: 0.0, y: 0.0, z: -F64(step) / 10.0 }
    expect grown.matter_at(at) is not :band(stone.Band { episode: 1, .. })
  }
}
