import ./samples { Blob, ball, flowing }

test "a wall is found between two points just if there's rock between them" (blobs: [Blob; 3]) {
  // The lobes lie along x and end on whole numbers, so many of the points are on their edges.
  lobes =
    blobs.map(blob => Lobe { center: [F64(2 * blob.x), 0.0, 0.0], radius: F64(1 + blob.size) })
  inlet = Inlet { from: [0.0, 0.0, 0.0], to: [0.0, 0.0, 0.0], radius: 5.0 }
  design = Recipe { ..ball([flowing(1.0)]), lobes, inlets: [inlet] }
  points = List.filled_by(60, step => vec3(F64(step) / 2.0, 0.0, 0.0))
  is_rock = points.map(at => distance_outside(design, at) >= 0.0)
  for last in 0..points.size {
    for first in 0..last {
      if is_rock[first] or is_rock[last] { continue }
      has_rock = is_rock[first..last].has(true)
      expect has_wall_between(design, points[first], points[last]) == has_rock
      expect has_wall_between(design, points[last], points[first]) == has_rock
    }
  }
}
