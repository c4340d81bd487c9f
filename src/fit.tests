import vectors { vec2 }
import ./cavity { Cavity }
import ./recipe { Inlet, Recipe }
import ./samples { Angle, Shift, Sketch, Small, ball, flowing, slices_of, straight, with_lobe }
import ./saw
import ./stone

fn with_outlines(design: Recipe, count: saw.SliceCount, check: fn([Outline])) {
  grown = stone.grow(Cavity(design, 28))
  check(slices_of(grown, count, size: 1).filter_map(slice => outline.measure(grown, slice)))
}

// A ball 10 mm in radius. Its inlet is all inside it, so that a slice's outline is a disk.
fn one_ball() -> Recipe {
  inlet = Inlet { from: [0.0, 0.0, 0.0], to: [0.0, 0.0, 0.0], radius: 9.0 }
  Recipe { ..ball([flowing(1.0)]), inlets: [inlet] }
}

// That ball, and another that's this far to the right and up.
fn two_balls(x: recipe.Coordinate, z: recipe.Coordinate) -> Recipe {
  with_lobe(one_ball(), [x, 0.0, z], 10.0)
}

test "a slice keeps clear of its own repeats, across and down" {
  with_outlines(one_ball(), 1, shapes => {
    // With its rind, the ball is from 20.3 to 21 mm across.
    expect largest_scale(straight(26.0, 500.0, 5.0), shapes) is some(100..=103)
    expect largest_scale(straight(500.0, 21.0, 0.0), shapes) is some(100..=103)
  })
}

test "the scale stops at 10000%, and there's none if 1% doesn't fit" {
  with_outlines(one_ball(), 1, shapes => {
    expect largest_scale(straight(9000.0, 9000.0, 100.0), shapes) == 10_000
    expect largest_scale(straight(3.3, 3.3, 3.0), shapes) == 1
    expect largest_scale(straight(3.2, 3.3, 3.0), shapes) is none
    expect largest_scale(straight(0.01, 0.01, each(0.0, 100.0), 20, 20), shapes) is none
  })
}

test "slanting slices nest, though their boxes overlap" {
  with_outlines(two_balls(30.0, 30.0), 1, shapes => {
    expect largest_scale(straight(21.0, 500.0, 0.0), shapes) is some(100..=103)
  })
}

test "the scale stops at the first clash, though the pieces would pass each other later" {
  with_outlines(two_balls(150.0, 0.0), 1, shapes => {
    // At 100% there would be a ball every 50 mm.
    expect largest_scale(straight(100.0, 500.0, 0.0), shapes) == 58
  })
}

test "pieces that only just miss each other don't stop the scale" {
  with_outlines(two_balls(150.0, 21.01), 1, shapes => {
    expect largest_scale(straight(100.0, 500.0, 0.0), shapes) is some(476..=492)
  })
}

// A slow model for slices of two disks, each at `offset` from the middle.
fn disks_clash(plan: Layout, offset: Point, radius: F64, percent: Int) -> Bool {
  scale = F64(percent) / 100.0
  centers = List.filled_by(2 * plan.place_count(), disk => {
    site = plan.site_of(disk / 2)
    middle = plan.center(site) + (plan.nudges.get(disk / 2) else Point.zero())
    middle + offset.rotate(plan.heading(site)) * scale * F64(disk % 2 * 2 - 1)
  })

  for disk, center in centers {
    for other in 0..=disk {
      apart = center - centers[other]
      for around in 0..9 {
        tile = (apart / plan.size).map(F64.round) + vec2(F64(around % 3 - 1), F64(around / 3 - 1))
        is_same_slice = disk / 2 == other / 2 and tile == Point.zero()
        room = (apart - tile * plan.size).length() - 2.0 * radius * scale
        if room < plan.gap and not is_same_slice { return true }
      }
    }
  }

  false
}

// The model's scale, for which it tries every percent.
fn scale_for_disks(plan: Layout, offset: Point, radius: F64) -> Int {
  for percent in 1..=10_000 {
    if disks_clash(plan, offset, radius, percent) { return percent - 1 }
  }

  10_000
}

test "pieces that are far apart keep clear of slices that are many tiles away" (
  far: (Small, Small),
  sides: (Small, Small),
  repeat: layout.Repeat,
  spin: Angle,
  gap: Small,
) {
  (x, z) = (F64(30 + 19 * far.0), F64(47 * far.1 - 200))
  plan = Layout {
    ..straight(F64(40 + 17 * sides.0), F64(40 + 23 * sides.1), F64(gap) / 3.0, 2),
    repeat,
    spin: F64(spin),
  }

  with_outlines(two_balls(x, z), 1, shapes => {
    // The rind is 0.15 to 0.5 mm thick, and so may also move the middle by 0.25 mm.
    offset = vec2(x, -z) / 2.0
    expect scale_for_disks(plan, offset, 10.75)
      <= (largest_scale(plan, shapes) else 0)
      <= scale_for_disks(plan, offset, 9.9)
  })
}

// For a slow model, the points of a fine mesh that are in an outline, and beside one that isn't.
fn edge_points(shape: Outline, step: F64) -> List<Point> {
  count = (shape.box.radius() / step).ceil().to_int() else panic("an outline has a size")
  var points = List<Point>()
  for x in -count..=count {
    for y in -count..=count {
      at = vec2(F64(x), F64(y)) * step
      if shape.holds(at)
          and [vec2(step, 0.0), vec2(0.0, step)].any(
            way => not shape.holds(at + way) or not shape.holds(at - way)
          ) {
        points.push(at)
      }
    }
  }

  points
}

// Whether a point on a slice's edge is in another slice, or within the gap of one on its edge. This
// places the slices as README.md says, on this sheet and the 80 around it.
fn model_clashes(plan: Layout, shapes: [Outline], edges: [List<Point>], scale: F64) -> Bool {
  var slices = List<(Point, Point, List<Point>)>()
  for place in 0..plan.columns * plan.rows {
    (column, row) = (place % plan.columns, place / plan.columns)
    drop = if plan.repeat is :half_drop and column % 2 == 1 { 0.5 } else { 0.0 }
    center = plan.size * vec2(
      (F64(column) + 0.5) / F64(plan.columns),
      (F64(row) + 0.5 + drop) / F64(plan.rows),
    ) + (plan.nudges.get(place) else Point.zero())
    angle = (F64(place) * plan.spin).to_radians()
    turn = vec2(angle.cos(), angle.sin())
    slices.push(
      (center, turn, edges[place % shapes.size].map(at => center + at.rotate(turn) * scale))
    )
  }

  for place, (center, turn, edge) in slices {
    shape = shapes[place % shapes.size]
    for other in 0..81 * slices.size {
      (tile, other_place) = (other % 81, other / 81)
      if tile == 40 and other_place == place { continue }
      corner = plan.size * vec2(F64(tile % 9 - 4), F64(tile / 9 - 4))
      apart = (corner + slices[other_place].0 - center).length()
      if apart > 2.0 * outline.largest_radius(shapes) * scale + plan.gap { continue }
      for point in slices[other_place].2 {
        at = corner + point
        if (at - center).length() > shape.box.radius() * scale + plan.gap { continue }
        if shape.holds((at - center).rotate(vec2(turn.x, -turn.y)) / scale) { return true }
        if edge.any(own => (own - at).length() < plan.gap) { return true }
      }
    }
  }

  false
}

test "no outlines come within the gap at the scale or below it, and a fiftieth more is too much" (
  sketch: Sketch,
  sides: (Small, Small),
  grid: (Small, Small),
  is_dropped: Bool,
  spin: Angle,
  gap: Small,
) {
  (columns, rows) = (if is_dropped { 2 } else { 1 + grid.0 % 3 }, 1 + grid.1 % 2)
  plan = Layout {
    size: vec2(F64(columns * (15 + 6 * sides.0)), F64(rows * (15 + 6 * sides.1))),
    columns,
    rows,
    repeat: if is_dropped { :half_drop } else { :straight },
    spin: F64(spin),
    gap: F64(gap),
  }

  with_outlines(sketch.recipe(), min(3, columns * rows), shapes => {
    if shapes.is_empty() { return }
    percent = largest_scale(plan, shapes) else panic("1% fits")
    edges = shapes.map(shape => edge_points(shape, shape.box.radius() / 120.0))
    for lower in [percent, percent - percent / 5, percent.ceil_div(2)] {
      expect not model_clashes(plan, shapes, edges, F64(lower) / 100.0)
    }

    expect [1.02, 1.01, 1.0].any(
      more => model_clashes(plan, shapes, edges, more * F64(percent + 1) / 100.0)
    )
  })
}

fn Layout.nudged(self, nudges: [(Int, F64, F64)]) -> Layout {
  Layout { ..self, nudges: Map.of(nudges, ((place, right, down)) => (place, vec2(right, down))) }
}

test "a nudge may go up to the gap, on the sheet or across any of its edges" {
  (across, down) = (straight(80.0, 500.0, 5.0, 2, 1), straight(500.0, 80.0, 5.0, 1, 2))
  (place, way) = (each(0, 1), each(1.0, -1.0))
  with_outlines(one_ball(), 1, shapes => {
    // The middles are 40 mm apart, and need from 25.3 to 26.
    for distance in [0.0, 13.9, 14.8, 40.0, 65.2, 66.1, 80.0] {
      expected = if 14.0 < distance < 66.0 { some((0, 1)) } else { none }
      expect crowded_places(across.nudged([(place, way * distance, 0.0)]), shapes, 100) == expected
      expect crowded_places(down.nudged([(place, 0.0, way * distance)]), shapes, 100) == expected
    }
  })
}

test "nudges are judged together, so slices may swap, and two that fit alone may clash" {
  plan = straight(120.0, 500.0, 5.0, 3)
  with_outlines(one_ball(), 1, shapes => {
    expect crowded_places(plan.nudged([(1, 40.0, 0.0), (2, -40.0, 0.0)]), shapes, 100) is none
    expect crowded_places(plan.nudged([(1, 10.0, 0.0)]), shapes, 100) is none
    expect crowded_places(plan.nudged([(2, -10.0, 0.0)]), shapes, 100) is none
    expect crowded_places(plan.nudged([(1, 10.0, 500.0), (2, -10.0, -500.0)]), shapes, 100)
      == (1, 2)
  })
}

test "a slice may be nudged between another's pieces, though they would clash at a smaller scale" {
  crossed = Layout { ..straight(400.0, 200.0, 5.0, 2), spin: 90.0 }.nudged([(1, -200.0, 0.0)])
  with_outlines(two_balls(60.0, 0.0), 1, shapes => {
    expect crowded_places(crossed, shapes, 100) is none
    expect crowded_places(crossed, shapes, 10) == (0, 1)
  })
}

test "a small slice can't be nudged into a large one's hollow" {
  plan = straight(80.0, 40.0, 0.0, 2).nudged([(0, 40.0, 0.0)])
  with_outlines(one_ball(), 9, shapes => {
    expect crowded_places(plan, [shapes[0], shapes[4]], 100) == (0, 1)
  })
}

test "nudged pieces that are far apart clash just if the model's do, however many tiles away" (
  far: (Small, Small),
  sides: (Small, Small),
  repeat: layout.Repeat,
  spin: Angle,
  gap: Small,
  trials: [[Shift?; 2]; 8],
) {
  (x, z) = (F64(30 + 19 * far.0), F64(47 * far.1 - 200))
  plan = Layout {
    ..straight(F64(40 + 17 * sides.0), F64(40 + 23 * sides.1), F64(gap) / 3.0, 2),
    repeat,
    spin: F64(spin),
  }

  with_outlines(two_balls(x, z), 1, shapes => {
    largest = largest_scale(plan, shapes) else panic("1% fits")
    offset = vec2(x, -z) / 2.0
    for shifts in trials {
      nudged = Layout { ..plan, nudges: samples.nudges(shifts, plan.size) }
      for percent in [largest, largest.ceil_div(2)] {
        if crowded_places(nudged, shapes, percent) is none {
          expect not disks_clash(nudged, offset, 9.9, percent)
        } else {
          expect disks_clash(nudged, offset, 10.75, percent)
        }
      }
    }
  })
}

test "lumpy outlines keep their gap after nudges that fit, and others come within a hair of it" (
  sketch: Sketch,
  sides: (Small, Small),
  repeat: layout.Repeat,
  spin: Angle,
  gap: Small,
  shifts: [Shift?; 4],
) {
  plan = Layout {
    ..straight(F64(30 + 12 * sides.0), F64(30 + 12 * sides.1), F64(gap), 2, 2),
    repeat,
    spin: F64(spin),
  }

  nudged = Layout { ..plan, nudges: samples.nudges(shifts, plan.size) }
  with_outlines(sketch.recipe(), 3, shapes => {
    if shapes.is_empty() { return }
    largest = largest_scale(plan, shapes) else panic("1% fits")
    edges = shapes.map(shape => edge_points(shape, shape.box.radius() / 120.0))
    for percent in [largest, largest.ceil_div(3)] {
      scale = F64(percent) / 100.0
      if crowded_places(nudged, shapes, percent) is none {
        expect not model_clashes(nudged, shapes, edges, scale)
      } else {
        // The model's mesh may fall short of each outline by a couple of steps.
        hair = 4.0 * outline.largest_radius(shapes) / 120.0 * scale
        expect model_clashes(Layout { ..nudged, gap: plan.gap + hair }, shapes, edges, scale)
      }
    }
  })
}
