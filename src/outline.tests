import ./cavity { Cavity }
import ./recipe { Length, Position }
import ./samples { Angle, Sketch, ball, blob, direction, flowing, slices_of, with_lobe }

fn cut_and_measure(
  grown: Stone,
  count: saw.SliceCount,
  turn: Angle = 0,
  tilt: Angle = 0,
) -> List<Outline?> {
  slices_of(grown, count, F64(turn), F64(tilt)).map(slice => measure(grown, slice))
}

fn ball_with(center: Position, radius: Length) -> Stone {
  stone.grow(Cavity(with_lobe(ball([flowing(3.0)]), center, radius), 40))
}

test "a ball's outline is a disk with its rind, its hollow and its inlet" {
  shape = try cut_and_measure(stone.grow(Cavity(ball([flowing(3.0)]), 16)), 1)[0]
  expect 10.15 < shape.box.half_size.x < 10.5 and 10.9 < shape.box.half_size.y < 11.25
  expect (shape.in_stone(Point.zero()) - vec3(0.0, 0.0, 0.75)).length() < 0.2
  expect shape.holds(Point.zero()) and not shape.holds(vec2(9.0, 9.0))
}

test "a speck that holds no cell, and is beyond the picture's frame, is part of the outline" {
  grown = ball_with([40.0, 0.0, 0.0], 0.01)
  shape = try cut_and_measure(grown, 1)[0]
  expect shape.slice.point(F64(shape.slice.width), 0.0).x < 20.0
  expect 40.16 <= shape.in_stone(shape.box.half_size).x <= 40.51
}

test "a slice between two lobes has no outline, even with stone just behind its face" {
  grown = ball_with([0.0, 22.0, 0.0], 10.0)
  expect cut_and_measure(grown, 3).map(shape => shape is none) == [false, true, false]
}

fn Outline.crosses(self, from: Point, to: Point) -> Bool {
  var share = 0.0
  while share <= 1.0 {
    distance = @least_distance(from.mix(to, share))
    if distance <= 0.0 { return true }
    share += max(distance / (to - from).length(), 1e-5)
  }

  false
}

fn expect_outline_to_match_face(sketch: Sketch, turn: Angle, tilt: Angle) {
  grown = stone.grow(Cavity(sketch.recipe(), 20))
  shape = cut_and_measure(grown, 1, turn, tilt)[0] else return
  for index in 0..60 * 60 {
    at = (vec2(F64(index % 60), F64(index / 60)) - 29.5) / 25.0 * shape.box.half_size
    matter = grown.matter_at(shape.in_stone(at))
    is_solid = shape.palette.mineral(matter, shape.in_stone(at)) is not none
    expect shape.holds(at) == (is_solid or matter is :void(_))
  }

  // The stone crosses a line just inside each side of the box, and not one just outside it.
  for way in [vec2(1.0, 0.0), vec2(0.0, 1.0), vec2(-1.0, 0.0), vec2(0.0, -1.0)] {
    (side, along) = (way * shape.box.half_size, way.perpendicular() * shape.box.half_size)
    expect shape.crosses(side * 0.9999 - along, side * 0.9999 + along)
    expect not shape.crosses(side * 1.0001 - along, side * 1.0001 + along)
  }
}

test "an outline is just what's drawn on the face, with its hollows, and its box is tight" (
  sketch: Sketch,
  turn: Angle,
  tilt: Angle,
) {
  expect_outline_to_match_face(sketch, turn, tilt)
}

test "a loose crumb of rind can set a side of the box" {
  sketch = Sketch {
    seed: 900,
    lumpiness: 0,
    lobes: [blob(4, 5, 6, 7), blob(7, 0, 3, 2), blob(1, 0, 9, 2)],
    inlets: [blob(2, 0, 0, 3), blob(8, 0, 1, 8)],
    history: [(:flowing, 0); 5],
  }

  expect_outline_to_match_face(sketch, 2, 1)
}

test "the least distance to the stone changes no faster than a true distance" (sketch: Sketch) {
  cavity = Cavity(sketch.recipe(), 20)
  palette = Palette(cavity)
  for index in 0..3000 {
    at = palette.bounds().center() + direction(index, 3000) * F64(index % 20)
    here = palette.least_distance(at)
    slope = vec3(
      palette.least_distance(at + vec3(1e-7, 0.0, 0.0)) - here,
      palette.least_distance(at + vec3(0.0, 1e-7, 0.0)) - here,
      palette.least_distance(at + vec3(0.0, 0.0, 1e-7)) - here,
    )

    downhill = at - slope.normalize_or_zero() * 1e-3
    expect here - palette.least_distance(downhill) <= 1e-3 + 1e-12
  }
}
