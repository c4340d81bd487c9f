// The moves that --nudge asks for.
import vectors { vec2 }
import ./point { Point }

pub data Nudge { place: Size, offset: Point }

pub Nudge is Shown {
  fn text(self) -> Text { "{@place}:{@offset.x},{@offset.y}" }
}

pub Nudge is FromText {
  misfit = "must be a place and millimeters to the right and down, such as 5:4,-2.5"

  fn read(text: Str) -> Nudge? {
    (place, offset) = text.cut(':')
    (right, down) = (try offset).cut(',')
    Nudge {
      place: try Size.of(try place.to_int()),
      offset: vec2(try right.to_float(), try (try down).to_float()),
    }
  }
}

pub type Mistake = unknown_place(Size) | repeated_place(Size) | too_far(place: Size)

// Each nudge has its own place's offset, and no other place has one.
pub spec fn are_as_asked(offsets: Map<Int, Point>, nudges: [Nudge]) -> Bool {
  (every asked in nudges {
    offsets.get(asked.place) is some(offset) and identical(offset, asked.offset)
  })
    and every place, _ in offsets {
      any asked in nudges { asked.place == place }
    }
}

// How far each nudged place's slice moves, on a sheet of this size.
pub fn by_place(nudges: [Nudge], size: Point, place_count: Size) -> Map<Int, Point> {
  claim if succeeds { are_as_asked(result, nudges) }
  claim fails == any index, asked in nudges {
    asked.place >= place_count
      or asked.offset.x.abs() > size.x
      or asked.offset.y.abs() > size.y
      or any earlier in 0..index { nudges[earlier].place == asked.place }
  }

  var offsets = Map<Int, Point>()
  for Nudge { place, offset } in nudges {
    if place >= place_count { fail Mistake.unknown_place(place) }
    if offsets.has(place) { fail Mistake.repeated_place(place) }
    if offset.x.abs() > size.x or offset.y.abs() > size.y { fail Mistake.too_far(place) }
    offsets[place] = offset
  }

  offsets
}
