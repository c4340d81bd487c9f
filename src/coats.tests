// How thick a coat is, and that it grows only from what's really there.
import ./cavity { Cavity }
import ./cells { Cells, Layer }
import ./recipe { Inlet, Lobe, Recipe, Vector }
import ./samples {
  Blob, Graze, Sketch, Small, ball, direction, flowing, position, quiet, wide_ball, with_lobe,
}
import ./stone { Stone, centers, grow }
import ./summary { summary_rows }

test "flowing water coats a ball in shells of the given thicknesses" {
  stone = grow(Cavity(ball([flowing(2.0), flowing(3.0)]), 20))
  for cell, content in stone.cells.contents {
    at = stone.cavity.grid.center(cell)
    if at.z > -3.0 { continue }  // The inlet thins the bands above here.
    depth = 10.0 - at.length()
    match content {
      :band(origin) if origin.layer.episode == 0 => expect 0.0 < depth <= 2.0
      :band(_) => expect 1.7 < depth <= 5.0
      :water => expect depth > 4.6
      else => expect content is :rock and depth <= 0.0
    }
  }
}

// The first point that's drawn as this episode's band on a ray from the origin, to 0.01 mm.
fn Stone.band_surface(self, episode: Int, way: Vector) -> Vector? {
  for step in 0..2000 {
    at = way * (F64(step) / 100.0)
    if @matter_at(at) is :band(band) and band.episode == episode { return at }
  }

  none
}

test "a coat has its thickness on the smooth wall of two lobes that mostly overlap" {
  stone = grow(Cavity(with_lobe(ball([flowing(0.5)]), [each(0.0, 2.0), 0.0, 0.0], 10.0), 24))
  for ray in 0..50 {
    way = direction(ray, 100)
    if way.x > 0.0 { continue }  // That wall is the second lobe's.
    expect stone.band_surface(0, way) is some(at) and (at.length() - 9.5).abs() < 0.04
  }
}

// This goes by where rock is drawn, and not by the clearance that coats are grown from.
fn Stone.has_rock_at(self, distance: F64, from: Vector) -> Bool {
  for ray in 0..1000 {
    if @matter_at(from + direction(ray, 1000) * distance) is :rock { return true }
  }

  false
}

// Coats grow by a rough distance from the wall, so among lumps they're thinner in places, and
// rarely thicker (NOTES.md).
fn expect_coats_to_have_their_thickness(design: Recipe) {
  stone = grow(Cavity(design, 24))
  pockets = centers(stone, content => content is :hollow(_) | :crystal(_))
  var depth = 0.0
  for index, episode in design.history {
    depth += episode.thickness

    // These rays point downward, away from the inlet, which thins the coats near it.
    var surface = List<Vector>()
    for ray in 0..50 {
      way = direction(ray, 100)
      if stone.band_surface(index, way) is some(at) {
        surface.push(at)
      } else {
        // Only a pocket that was cut off goes without the coat.
        expect pockets.any(
          at => at.dot(way) > 0.0 and at.cross(way).length() < 2.0 * stone.cavity.grid.cell_size
        )
      }
    }

    expect surface.count(at => not stone.has_rock_at(1.1 * depth, at)) <= 2

    // A coat is full on the knobs. Between them, it's divided by about 1 + lumpiness.
    expect surface.count(at => not stone.has_rock_at(0.8 * depth, at)) >= 15
    expect surface.count(at => not stone.has_rock_at(0.7 * depth / (1.0 + design.lumpiness), at))
      >= 40
  }
}

const second_lobe = Lobe { center: [9.0, 0.0, -2.0], radius: 8.0 }

test "on lumpy walls, coats leave no gap, and keep close to their thickness" (
  seed: u32,
  smoothness: Small,
  size: Small,
  has_second_lobe: Bool,
) {
  smooth = ball([flowing(1.0), flowing(0.5 + F64(size) / 6.0)])
  expect_coats_to_have_their_thickness(Recipe {
    ..smooth,
    seed,
    lumpiness: 1.0 - F64(smoothness) / 9.0,
    lobes: if has_second_lobe { smooth.lobes + [second_lobe] } else { smooth.lobes },
  })
}

test "on the lumpiest walls, a coat that bulges does so only in a spot" {
  smooth = ball([flowing(1.0), flowing(0.5)])
  seed: u32 = each(551, 3156540405)
  expect_coats_to_have_their_thickness(Recipe { ..smooth, seed, lumpiness: 1.0 })
}

test "coats keep close to their thickness around a closed pocket, and on a wall with few knobs" {
  (seed, lumpiness) = each((u32(17), 1.0), (u32(32), 1.0 - 6.0 / 9.0))
  smooth = ball([flowing(1.0), flowing(0.5)])
  lobes = smooth.lobes + [second_lobe]
  expect_coats_to_have_their_thickness(Recipe { ..smooth, lobes, seed, lumpiness })
}

test "in a lumpy stone, a coat on a floor has its thickness" (seed: u32, size: Small) {
  thickness = 0.1 + F64(size) / 6.0

  // The floor half fills the lobe, so the origin is well above it, and far from the inlet.
  design = Recipe {
    ..ball([quiet(14.0), flowing(thickness)]),
    seed,
    lumpiness: 0.6,
    lobes: [Lobe { center: [0.0, 0.0, -5.0], radius: 16.0 }],
    inlets: [Inlet { from: [0.0, 0.0, 12.0], to: [0.0, 0.0, 7.0], radius: 1.5 }],
  }

  stone = grow(Cavity(design, 28))
  down = Vector { x: 0.0, y: 0.0, z: -1.0 }
  expect stone.band_surface(0, down) is some(floor)
    and stone.band_surface(1, down) is some(coat)
    and 0.95 * thickness - 0.01 <= coat.z - floor.z <= thickness + 0.01
}

// Whether a cell has rock, or a band from an earlier layer, within two cells of it.
fn has_support(cells: Cells, cell: Int, layer: Layer) -> Bool {
  (x, y, z) = cells.grid.coordinates(cell)
  for near in 0..125 {
    other =
      cells.contents[cells.grid.cell(x + near % 5 - 2, y + near / 5 % 5 - 2, z + near / 25 - 2)]
    if other is :rock { return true }
    if other is :band(origin)
        and (origin.layer.episode, origin.layer.step) < (layer.episode, layer.step) {
      return true
    }
  }

  false
}

// Whether there's rock within half a cell, even if it's too thin to hold any cell's center.
fn has_thin_rock(cavity: Cavity, cell: Int) -> Bool {
  for near in 0..21 * 21 * 21 {
    steps = Vector { x: F64(near % 21), y: F64(near / 21 % 21), z: F64(near / 21 / 21) } - 10.0
    if cavity.clearance(cavity.grid.center(cell) + steps * (cavity.grid.cell_size / 20.0)) <= 0.0 {
      return true
    }
  }

  false
}

fn expect_bands_to_have_support(sketch: Sketch) {
  stone = grow(Cavity(sketch.recipe(), 28))
  for cell, content in stone.cells.contents {
    if content is :band(origin) {
      expect has_support(stone.cells, cell, origin.layer) or has_thin_rock(stone.cavity, cell)
    }
  }
}

test "no band starts in open water" (sketch: Sketch) { expect_bands_to_have_support(sketch) }

test "a band may start on rock that's thinner than a cell" {
  expect_bands_to_have_support(Sketch {
    seed: 3,
    lumpiness: 5,
    lobes: [
      Blob { x: 7, y: 7, z: 2, size: 9 },
      Blob { x: 1, y: 4, z: 2, size: 0 },
      Blob { x: 2, y: 3, z: 6, size: 8 },
    ],
    inlets: [Blob { x: 2, y: 0, z: 0, size: 9 }, Blob { x: 0, y: 0, z: 0, size: 0 }],
    history: [(:flowing, 5), (:flowing, 0), (:flowing, 0), (:flowing, 0), (:flowing, 0)],
  })
}

test "a narrow neck between large lobes stays open until the coat is as thick as its radius" {
  (thickness, is_closed) = each((1.6, false), (2.2, true))
  inlet = Inlet { from: [0.0, 0.0, 23.0], to: [0.0, 0.0, 12.0], radius: 2.0 }
  design = with_lobe(wide_ball([inlet], [flowing(thickness)]), [49.84, 0.0, 0.0], 25.0)

  // The neck's radius is 2 mm, and a row of cells runs along its middle.
  stone = grow(Cavity(design, 61))
  expect stone.cells.contents.any(content => content is :hollow(_)) == is_closed
}

test "the slot between two channels that overlap closes from its edges" {
  // The slot is 1.53 mm wide, and coats grow there at 0.37 of their usual pace.
  (thickness, is_closed) = each((0.5, false), (2.0, false), (2.1, true))
  inlets = [-2.9, 2.9].map(x => Inlet { from: [x, 0.0, 25.0], to: [x, 0.0, 5.0], radius: 3.0 })
  stone = grow(Cavity(Recipe { ..ball([flowing(thickness)]), inlets }, 40))
  expect (stone.matter_at(Vector { x: 0.0, y: 0.0, z: 18.0 }) is :band(_)) == is_closed
}

test "a coat doesn't span an opening in a channel's side, with or without a lobe in the channel" {
  inlet = Inlet { from: [0.0, 0.0, 65.0], to: [0.0, 0.0, 10.0], radius: 8.0 }
  design = with_lobe(wide_ball([inlet], [flowing(3.0)]), [22.0, 0.0, 45.0], 15.0)
  padded = with_lobe(design, [0.0, 0.0, 45.0], 8.0)
  expect summary_rows(each(design, padded), 75)
    == ["1 27.9% none", "still open: 72.1%, never reached: none"]
}

test "an opening in a channel's side closes from its rim" {
  design = Recipe {
    lobes: [
      Lobe { center: [0.0, 0.0, 0.0], radius: 12.0 },
      Lobe { center: [12.0, 0.0, 24.0], radius: 10.0 },
    ],
    lumpiness: 0.0,
    inlets: [Inlet { from: [0.0, 0.0, 32.0], to: [0.0, 0.0, 0.0], radius: 3.0 }],
    history: [flowing(2.6), flowing(4.0)],
  }

  expect summary_rows(design, 70)
    == ["1 47.1% none", "2 31.1% 6.4%", "still open: 15.4%, never reached: none"]
}

test "a lobe that adds nothing to a smooth cavity changes no cell" (
  graze: Graze,
  place: Small,
  is_narrower: Bool,
) {
  design = Recipe { ..graze.recipe(), lumpiness: 0.0 }
  within = design.inlets.map(inlet => Lobe {
    center: position(inlet.point(0.3 + F64(place) / 13.0)),
    radius: if is_narrower { 0.9 * inlet.radius } else { inlet.radius },
  })

  padded = Recipe { ..design, lobes: design.lobes + within }
  expect grow(Cavity(padded, 20)).cells.contents == grow(Cavity(design, 20)).cells.contents
}
