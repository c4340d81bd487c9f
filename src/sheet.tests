import shading { Rgb }
import ./cavity { Cavity }
import ./minerals { Palette }
import ./picture { Picture }
import ./recipe { Length }
import ./samples {
  Angle, Shift, Sketch, Small, ball, flowing, quiet, slices_of, straight, with_lobe,
}

// No stone in these tests has this color.
const green = shading.rgb(0, 1, 0)

fn on_green(plan: Layout, width: Pixels, height: Pixels, scale: Percent? = none) -> Request {
  Request { plan, width, height, paper: colors.rgb(0, 255, 0), scale }
}

// Slices that are a little off the upright, so that they don't line up with the cells.
fn cut(grown: Stone, count: saw.SliceCount, thickness: Length = 2.0) -> List<Slice> {
  slices_of(grown, count, turn: 10.0, tilt: 5.0, thickness: thickness)
}

// A hollow stone with a floor, and a lump at its upper right.
fn lopsided() -> Stone {
  stone.grow(Cavity(with_lobe(ball([flowing(3.0), quiet(4.0)]), [10.0, 0.0, 6.0], 5.0), 20))
}

// A pixel of the tiled picture.
fn Picture.tiled(self, x: Int, y: Int) -> Rgb {
  @pixels[y.floor_mod(@height) * @width + x.floor_mod(@width)]
}

fn difference(a: Rgb, b: Rgb) -> F32 { (a.r - b.r).abs() + (a.g - b.g).abs() + (a.b - b.b).abs() }

test "any paper's color is saved exactly" {
  for level in 0..256 {
    paper = Exposure {}.on_paper(shading.srgb(u32(level * 0x010101)))
    picture = Picture { width: 2, height: 1, pixels: [paper.reflected, paper.transmitted] }
    expect picture.ppm().ends_with(List.filled(6, u8(level)))
  }
}

test "at any scale a slice looks as in its own picture, with paper around it and in its holes" {
  (grown, scale, thickness) = (lopsided(), each(3, 100, 2500), each(2.0, 30.0))
  plan = straight(0.32 * F64(scale), 0.32 * F64(scale))

  // The slice's own picture is framed so that its pixels line up with the sheet's.
  shape = try outline.measure(grown, cut(grown, 1, thickness)[0])
  corner = shape.in_stone(vec2(-16.0, -16.0))
  slice = Slice { ..shape.slice, corner, pixel_size: 0.5, width: 64, height: 64 }
  page = arrange(grown, [slice], on_green(plan, 64, 64, scale))
  (photos, own) = (page.photograph(), light.photograph(grown, slice))

  // A pixel's share of paper shows in how it changes with the paper.
  on_black =
    Sheet { ..page, request: Request { ..page.request, paper: colors.rgb(0, 0, 0) } }.photograph()
  var solid = 0
  for index, pixel in photos.reflected.pixels {
    expect (pixel == green) == (own.reflected.pixels[index] == own.reflected.pixels[0])
    expect (pixel == green) == (photos.transmitted.pixels[index] == green)
    if pixel == on_black.reflected.pixels[index] {
      expect difference(pixel, own.reflected.pixels[index]) < 1e-4
      expect difference(photos.transmitted.pixels[index], own.transmitted.pixels[index]) < 1e-4
      solid += 1
    }
  }

  expect solid > 800
  expect (photos.transmitted.tiled(27, 32) == green) == (thickness < 10.0)  // in the hollow
}

test "the stone behind a small face leaves no smudge beside it" {
  grown = lopsided()
  slice = cut(grown, 9, 10.0)[0]
  own = light.photograph(grown, slice)
  expect own.transmitted.pixels.count(pixel => pixel != own.transmitted.pixels[0])
    > 2 * own.reflected.pixels.count(pixel => pixel != own.reflected.pixels[0])

  photos = arrange(grown, [slice], on_green(straight(40.0, 40.0), 40, 40, 100)).photograph()
  expect photos.transmitted.pixels.map(pixel => pixel == green)
    == photos.reflected.pixels.map(pixel => pixel == green)
}

test "a slice that's turned and runs off the bottom is whole and unmirrored once sheets are tiled" {
  grown = lopsided()
  plan = Layout { ..straight(60.0, 30.0, columns: 2, spin: 90.0), repeat: :half_drop }
  photos = arrange(grown, cut(grown, 1, 0.01), on_green(plan, 80, 40, 100)).photograph()
  for picture in [photos.reflected, photos.transmitted] {
    expect picture.pixels.count(pixel => pixel != green) > 800
    for x in -20..20 {
      for y in -20..20 {
        // A quarter turn clockwise takes what was to the right to below. It samples other depths.
        expect difference(picture.tiled(20 + x, 20 + y), picture.tiled(59 - y, 40 + x)) < 0.05
      }
    }
  }
}

test "a slice that's several sheets wide or tall is whole once they're tiled" {
  design = with_lobe(ball([flowing(3.0), quiet(4.0)]), [60.0, 0.0, 60.0], 8.0)
  grown = stone.grow(Cavity(design, 54))
  slices = slices_of(grown)
  (width, height) = each((24, 90), (90, 26))
  narrow = on_green(straight(F64(width), F64(height)), width, height, 100)
  tile = arrange(grown, slices, narrow).photograph().transmitted
  roomy = on_green(straight(90.0, 90.0), 90, 90, 100)
  whole = arrange(grown, slices, roomy).photograph().transmitted
  expect tile.pixels.count(pixel => pixel != green) == whole.pixels.count(pixel => pixel != green)
  expect whole.pixels.count(pixel => pixel != green) > 200
  for index, pixel in whole.pixels {
    (x, y) = (index % 90 - 45 + width / 2, index / 90 - 45 + height / 2)
    if pixel != green { expect difference(pixel, tile.tiled(x, y)) < 1e-4 }
  }
}

// A slow model of what's on the paper at a point: the matter of each slice that's there, from this
// sheet and the 48 around it.
fn Sheet.matter_under(self, palette: Palette, at: Point) -> List<stone.Matter> {
  plan = @request.plan
  var found = List<stone.Matter>()
  for place in 0..plan.place_count() {
    (shape, angle) = (@shapes[place % @shapes.size], (F64(place) * plan.spin).to_radians())
    middle = plan.center(plan.site_of(place)) + (plan.nudges.get(place) else Point.zero())
    for tile in 0..49 {
      center = middle + plan.size * vec2(F64(tile % 7 - 3), F64(tile / 7 - 3))
      on_face = (at - center).rotate(vec2(angle.cos(), -angle.sin())) * 100.0 / F64(@scale)
      if on_face.length() > 1.1 * shape.box.radius() { continue }
      matter = @stone.matter_at(shape.in_stone(on_face))
      if matter is :void(_) or palette.mineral(matter, shape.in_stone(on_face)) is not none {
        found.push(matter)
      }
    }
  }

  found
}

fn expect_pixels_match_model(page: Sheet) {
  (width, height, size) = (page.request.width, page.request.height, page.request.plan.size)
  (photos, palette) = (page.photograph(), Palette(page.stone.cavity))
  for index in 0..width * height {
    under = [(0.375, 0.125), (0.875, 0.375), (0.125, 0.625), (0.625, 0.875)].map(
      ((right, down)) => {
        share =
          vec2((F64(index % width) + right) / F64(width), (F64(index / width) + down) / F64(height))
        page.matter_under(palette, size * share)
      }
    )

    expect under.all(found => found.size <= 1)
    for pixel in [photos.reflected.pixels[index], photos.transmitted.pixels[index]] {
      if under.all(found => found.is_empty()) { expect pixel == green }
      if under.any(found => found is [:rock | :band(_) | :crystal(_, _)]) { expect pixel != green }
    }
  }
}

test "each pixel shows what the endless pattern has there, however large and oblong it is" (
  sketch: Sketch,
  sides: (Small, Small),
  pixels: (Small, Small),
  is_dropped: Bool,
  spin: Angle,
) {
  grown = stone.grow(Cavity(sketch.recipe(), 20))
  size = vec2(F64(20 + 9 * sides.0), F64(20 + 9 * sides.1))
  plan = Layout {
    ..straight(size.x, size.y, columns: 2, rows: 2, spin: F64(spin)),
    repeat: if is_dropped { :half_drop } else { :straight },
  }

  (width, height) = (1 + 3 * pixels.0, 1 + 3 * pixels.1)
  expect_pixels_match_model(arrange(grown, cut(grown, 3), on_green(plan, width, height)))
}

test "each pixel of a nudged sheet shows what the endless pattern has there" (
  sides: (Small, Small),
  pixels: (Small, Small),
  repeat: layout.Repeat,
  spin: Angle,
  shifts: [Shift?; 4],
) {
  (grown, size) = (lopsided(), vec2(F64(70 + 9 * sides.0), F64(70 + 9 * sides.1)))
  plan = Layout {
    ..straight(size.x, size.y, columns: 2, rows: 2, spin: F64(spin)),
    repeat,
    nudges: samples.nudges(shifts, size),
  }

  request = on_green(plan, 1 + 5 * pixels.0, 1 + 5 * pixels.1, 70)

  // fit.tests checks which nudges are refused.
  page = arrange(grown, cut(grown, 3), request) catch :crowded(_, _) { return }
  expect_pixels_match_model(page)
}

test "a nudge carries one place's slice across the paper and its edges, and changes nothing else" {
  grown = lopsided()
  (right, down) = each((4, -3), (-7, 9), (14, 21), (18, 3), (-79, -38), (80, -40), (-80, 40))
  plan = Layout { ..straight(40.0, 20.0, columns: 2, spin: 37.0), repeat: :half_drop }
  nudged = Layout { ..plan, nudges: Map.of_pairs([(1, vec2(F64(right), F64(down)) / 2.0)]) }
  before = arrange(grown, cut(grown, 1), on_green(plan, 80, 40, 45)).photograph()
  after = arrange(grown, cut(grown, 1), on_green(nudged, 80, 40, 45)).photograph()
  for (still, moved) in [
    (before.reflected, after.reflected),
    (before.transmitted, after.transmitted),
  ] {
    expect still.pixels.count(pixel => pixel != green) > 400
    expect moved.pixels.count(pixel => pixel != green)
      == still.pixels.count(pixel => pixel != green)
    for index, pixel in still.pixels {
      // Both places show the same slice, and the second has the right half of the sheet.
      (x, y) = (index % 80, index / 80)
      found = if x < 40 { moved.tiled(x, y) } else { moved.tiled(x + right, y + down) }
      if pixel != green { expect difference(pixel, found) < 1e-4 }
    }
  }
}

test "a nudge is refused if slices would overlap once sheets are tiled" {
  grown = lopsided()
  plan = Layout { ..straight(40.0, 20.0, columns: 2, spin: 37.0), repeat: :half_drop }
  request = on_green(Layout { ..plan, nudges: Map.of_pairs([(1, vec2(9.0, 10.5))]) }, 80, 40, 45)
  expect arrange(grown, cut(grown, 1), request) fails :crowded((0, 1), 45)

  forced = Sheet { ..arrange(grown, cut(grown, 1), Request { ..request, plan }), request }
  expect forced.matter_under(Palette(grown.cavity), vec2(4.5, 11.0)).size == 2
}
