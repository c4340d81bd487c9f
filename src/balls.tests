import ./samples { direction }

fn distance_out(cluster: [Ball], limit: F64, tubes: [Tube] = []) -> F64 {
  nearest_exit(cluster, tubes, limit)?.length() else limit
}

test "the way out is found from a center or an axis, where every direction is as good" {
  (left, right) = (
    Ball { center: vec3(-4.0, 0.0, 0.0), radius: 5.0 },
    Ball { center: vec3(4.0, 0.0, 0.0), radius: 5.0 },
  )
  middle = Ball { center: Vector.zero(), radius: 3.0 }
  expect distance_out([middle], 9.0) == 3.0 and distance_out([middle, middle], 9.0) == 3.0
  expect distance_out([left, right], 9.0) == 3.0 and distance_out([left, middle, right], 9.0) == 3.0
  expect distance_out([left, right], 2.0) == 2.0
}

test "a tube through a ball's center leaves it the same way out, whichever way the tube runs" {
  middle = Ball { center: Vector.zero(), radius: 3.0 }
  for ray in 0..500 {
    way = direction(ray, 500) * 9.0
    tube = Tube { from: -way, to: way * 0.7, radius: 2.0 }
    expect (distance_out([], 9.0, [tube]) - 2.0).abs() < 1e-10
    for shift in [0.0, 0.3, 1.0, 2.0] {
      beside = Tube { ..tube, from: tube.from + vec3(0.0, 0.0, 2.0 * shift) }
      expect (distance_out([middle], 9.0, [tube, beside]) - 3.0).abs() < 1e-10
    }
  }
}
