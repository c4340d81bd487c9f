const dropped = Layout {
  size: vec2(80.0, 30.0),
  columns: 4,
  rows: 3,
  repeat: :half_drop,
  spin: 90.0,
  gap: 0.0,
}

test "a half-drop lowers the second and fourth columns by half a row" {
  expect [0, 1, 2, 11].map(place => dropped.center(dropped.site_of(place)))
    == [vec2(10.0, 5.0), vec2(30.0, 10.0), vec2(50.0, 5.0), vec2(70.0, 30.0)]
  expect dropped.center(Site { column: -1, row: -1 }) == vec2(-10.0, 0.0)
  expect Layout { ..dropped, repeat: :straight }.center(dropped.site_of(11)) == vec2(70.0, 25.0)
}

test "slices start over after the last, and each place is turned farther clockwise" {
  sites = List.filled_by(7, place => dropped.site_of(place))
  expect sites.map(site => dropped.slice_at(site, 5)) == [0, 1, 2, 3, 4, 0, 1]
  expect sites[4..].map(site => dropped.heading(site))
    == [vec2(1.0, 0.0), vec2(0.0, 1.0), vec2(-1.0, 0.0)]
}

test "the last place is above and to the left of the first" {
  expect dropped.place_at(Site { column: -1, row: -1 }) == 11
}

test "a nudge counts from the dropped center, on every tile, and moves no other slice" {
  nudged = Layout { ..dropped, nudges: Map.of_pairs([(11, vec2(4.0, -2.5))]) }
  expect nudged.middle(nudged.site_of(11)) == vec2(74.0, 27.5)
  expect nudged.middle(Site { column: -1, row: -1 }) == vec2(-6.0, -2.5)
  other = nudged.site_of(each(0..11))
  expect nudged.middle(other) == dropped.center(other)
}
