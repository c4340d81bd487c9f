import colors
import ./cavity { Cavity }
import ./recipe { Episode, Length }
import ./samples { Angle, Sketch, Small, ball, flowing, quiet, slices_of }
import ./saw { Degrees }

fn middle_slice(history: [Episode], turn: Degrees = 0.0, thickness: Length = 1.0) -> Photos {
  grown = stone.grow(Cavity(ball(history), 16))
  photograph(grown, slices_of(grown, turn: turn, thickness: thickness)[0])
}

// A pixel by its offset from the middle of the picture.
fn Picture.at(self, right: Int, down: Int) -> Rgb {
  @pixels[(@height / 2 + down) * @width + @width / 2 + right]
}

test "the backdrop shows around a slice and through its hollow" {
  photos = middle_slice([flowing(3.0)])
  expect photos.reflected.pixels[0] == cloth and photos.reflected.at(0, 0) == cloth
  expect photos.transmitted.pixels[0] == light_table and photos.transmitted.at(0, 0) == light_table
}

test "a red coat surrounds a blue floor, in both lights" {
  photos = middle_slice([flowing(3.0), quiet(6.0)])
  for picture in [photos.reflected, photos.transmitted] {
    expect picture.at(-14, 0).r > 2 * picture.at(-14, 0).b
    expect picture.at(0, 8).b > 2 * picture.at(0, 8).r
  }
}

test "a thicker or cloudier slice lets less light through" {
  thin = middle_slice([quiet(9.0)]).transmitted.at(0, 8)
  expect middle_slice([quiet(9.0)], thickness: 3.0).transmitted.at(0, 8).b < thin.b
  expect middle_slice([Episode { ..quiet(9.0), cloudiness: 1.0 }]).transmitted.at(0, 8).b < thin.b
}

test "a floor's stripes run along the rows of an upright slice" {
  picture = middle_slice([quiet(9.0)], turn: each(0.0, 37.0, 200.0)).transmitted
  expect picture.at(0, 6) != picture.at(0, 7)
  for down in 5..12 {
    for right in -6..6 { expect picture.at(right, down) == picture.at(0, down) }
  }
}

// Three slices of a ball with a blue floor up to -2 mm, and a red one from there to 6 mm.
fn slice_two_floors(turn: Angle, tilt: Angle, thickness: Length) -> List<(Slice, Photos)> {
  red_floor = Episode { ..flowing(8.0), water: :quiet }
  grown = stone.grow(Cavity(ball([quiet(8.0), red_floor]), 16))
  slices = slices_of(grown, 3, F64(turn), F64(tilt), spacing: 6.0, thickness: thickness, size: 32)
  slices.map(slice => (slice, photograph(grown, slice)))
}

test "at any angle, two floors meet at one height in both lights" (
  turn: Angle,
  tilt: Angle,
  is_thick: Bool,
) {
  var blue = 0, red = 0
  for (slice, photos) in slice_two_floors(turn, tilt, if is_thick { 2.0 } else { 0.3 }) {
    for index in 0..slice.width * slice.height {
      front = slice.point(F64(index % slice.width) + 0.5, F64(index / slice.width) + 0.5)
      back = front + slice.axes.inward * slice.thickness
      if max(front.length(), back.length()) > 9.0 { continue }
      low = min(front.z, back.z) - slice.pixel_size / 2.0
      high = max(front.z, back.z) + slice.pixel_size / 2.0
      for pixel in [photos.reflected.pixels[index], photos.transmitted.pixels[index]] {
        if high < -2.0 {
          expect pixel.b > pixel.r
          blue += 1
        } else if -2.0 < low and high < 6.0 {
          expect pixel.r > pixel.b and pixel != light_table
          red += 1
        } else if low > 6.0 {
          expect pixel == cloth or pixel == light_table
        }
      }
    }
  }

  expect blue > 20 and red > 20  // Every series shows some of each floor.
}

test "a floor's stripes run along the rows of a thin slice at any angle" (
  turn: Angle,
  tilt: Angle,
) {
  var compared = 0
  for (slice, photos) in slice_two_floors(turn, tilt, 0.01) {
    for row in 0..slice.height {
      inside = List.filled_by(slice.width, column => column).filter(column => {
        slice.point(F64(column) + 0.5, F64(row) + 0.5).length() < 9.0
      })

      // Pixels sample slightly different depths, and so heights, in a tilted slice.
      for (picture, tolerance) in [
        (photos.reflected, F32(0.02)),
        (photos.transmitted, F32(0.002)),
      ] {
        pixels = inside.map(column => picture.pixels[row * slice.width + column])
        for pixel in pixels {
          expect (pixel.r - pixels[0].r).abs() + (pixel.b - pixels[0].b).abs() <= tolerance
          compared += 1
        }
      }
    }
  }

  expect compared > 1000
}

test "a pure white floor still shows its stripes" {
  milk = Episode { ..quiet(9.0), color: colors.rgb(255, 255, 255), cloudiness: 1.0 }
  picture = middle_slice([milk]).reflected
  expect picture.at(0, 6) != picture.at(0, 7)
}

test "the wall of a hollow shows the last coat, and not the one beneath it" {
  blue_film = Episode { ..quiet(0.02), water: :flowing }
  picture = middle_slice([flowing(3.0), blue_film], thickness: each(12.0, 1000.0)).reflected
  for down in -8..8 {
    for right in -8..8 {
      expect picture.at(right, down).b > picture.at(right, down).r + 0.05
    }
  }
}

// The middle slice of a mostly hollow stone, whose episodes are red and blue by turns.
fn sketch_scene(sketch: Sketch, tilt: Angle, thickness: Length, check: fn(Scene)) {
  var design = sketch.recipe()
  for edit episode in design.history { episode.thickness /= 8.0 }
  for index in [1, 3] { design.history[index].color = quiet(1.0).color }
  grown = stone.grow(Cavity(design, 24))
  slice = slices_of(grown, turn: 20.0, tilt: F64(tilt), thickness: thickness, size: 12)[0]
  check(Scene { stone: grown, palette: Palette(grown.cavity), slice })
}

fn Scene.is_void_at(self, entry: Vector, depth: F64) -> Bool {
  @stone.matter_at(entry + @slice.axes.inward * depth) is :void(_)
}

// A slow model of how deep a hole goes, which creeps up on its wall in ever smaller steps.
fn Scene.creep_to_wall(self, entry: Vector) -> F64 {
  var depth = 0.0
  for step in [1e-2, 1e-4, 1e-6, 1e-8] {
    while @is_void_at(entry, depth + step) { depth += step }
  }

  depth + 1e-8
}

test "a hole in any slice shows the first thing beneath it, or the cloth if it goes through" (
  sketch: Sketch,
  tilt: Angle,
  size: Small,
) {
  thickness = 0.5 * 3.0.powi(size)
  sketch_scene(sketch, tilt, thickness, scene => {
    for pixel in 0..12 * 12 {
      entry = scene.slice.point(F64(pixel % 12), F64(pixel / 12))
      if not scene.is_void_at(entry, 0.0) { continue }
      (shown, depth) = (scene.surface(entry, black) else cloth, scene.creep_to_wall(entry))
      if depth > thickness {
        expect shown == cloth
        continue
      }

      // A ray may miss a lump that it grazes for less than a cell.
      beyond =
        List.filled_by(101, step => depth + scene.stone.cavity.grid.cell_size * F64(step) / 100.0)
      if beyond.any(deeper => scene.is_void_at(entry, deeper)) { continue }
      if scene.stone.matter_at(entry + scene.slice.axes.inward * depth) is :band(band) {
        expect shown != cloth and (shown.b > shown.r) == (band.episode % 2 == 1)
      }
    }
  })
}

test "the light table doesn't show through the back wall of a thick slice" {
  picture = middle_slice([flowing(3.0)], thickness: each(100.0, 1000.0)).transmitted
  for down in -8..8 {
    for right in -8..8 { expect picture.at(right, down).g < 0.5 }
  }
}

test "in a slice of any thickness, a pixel is dimmed by any solid that's two cells deep" (
  sketch: Sketch,
  tilt: Angle,
  size: Small,
) {
  thickness = 0.5 * 3.0.powi(size)
  sketch_scene(sketch, tilt, thickness, scene => {
    depths = List.filled_by(200, step => F64(step) * scene.stone.cavity.grid.cell_size / 8.0)
    for pixel in 0..12 * 12 {
      (x, y) = (pixel % 12, pixel / 12)
      entries = ray_offsets.map(((right, down)) => scene.slice.point(F64(x) + right, F64(y) + down))
      solids = depths.split_where(depth => {
        depth > thickness
          or entries.any(entry => scene.mineral(scene.beneath(entry, depth)) is none)
      })

      if solids.any(solid => solid.size > 16) {
        expect scene.pixel(x, y).transmitted.g < 0.99 * light_table.g
      }
    }
  })
}
