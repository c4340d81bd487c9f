// A wall stops water however thin it is, in the cells and in the pictures.
import ./cavity { Cavity }
import ./recipe { Inlet, Lobe, Recipe }
import ./samples { Sketch, Small, ball, direction, flowing, quiet, with_lobe }
import ./stone { Band, centers, grow }

test "a lobe behind a wall that's thinner than a cell stays bare" {
  stone = grow(Cavity(with_lobe(ball([quiet(6.0), flowing(2.0)]), [18.3, 0.0, 0.0], 8.0), 30))
  expect centers(stone, content => content is not :dry | :rock).count(at => at.x > 10.0) == 0
}

test "lobes that only touch aren't joined, even if a row of cells runs through that point" {
  inlet = Inlet { from: [0.0, 0.0, 8.0], to: [0.0, 0.0, 0.0], radius: 2.0 }
  fed = Recipe { ..ball([quiet(5.0)]), inlets: [inlet] }
  stone = grow(Cavity(with_lobe(fed, [18.0, 0.0, 0.0], 8.0), 30))
  expect centers(stone, content => content is not :dry | :rock).count(at => at.x > 10.0) == 0
}

test "nothing passes or shows through a wall, however thin it is and whichever way it faces" (
  sketch: Sketch,
  facing: (Small, Small),
  size: Small,
  is_fed_part_an_inlet: Bool,
) {
  (way, wall) = (direction(10 * facing.0 + facing.1, 120), 0.003 * 2.0.powi(size))
  center = way * (16.0 + wall)
  sealed = Lobe { center: [center.x, center.y, center.z], radius: 6.0 }
  var design = ball([flowing(0.3)] + sketch.recipe().history)
  if is_fed_part_an_inlet {
    design.lobes = [sealed]
    design.inlets = [Inlet { from: [0.0, 0.0, 0.0], to: [0.0, 0.0, 0.0], radius: 10.0 }]
  } else {
    design.lobes = design.lobes + [sealed]
  }

  stone = grow(Cavity(design, 24))
  for at in centers(stone, content => content is not :dry | :rock) {
    expect (at - center).length() > 6.0
  }

  // In the pictures, the sealed side of the wall is bare, and the fed side has its first coat.
  for ray in 0..500 {
    near = (way + direction(ray, 500) * 0.25).normalize_or_zero()
    expect stone.matter_at(center - near * 5.99) is :void(_) | :rock
    expect stone.matter_at(near * 9.99) is :band(Band { episode: 0, .. }) | :rock
  }
}
