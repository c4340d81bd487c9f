// The shortest way out of a cluster of overlapping balls.
import vectors { vec3 }
import ./recipe { Vector }

pub data Ball { center: Vector, radius: F64 }

// The circle where two balls' surfaces cross. Its axis has a length of 1.
data Rim { center: Vector, radius: F64, axis: Vector }

fn Ball.depth_at(self, at: Vector) -> F64 { @radius - (at - @center).length() }

// A point on the surface isn't covered, even if it was rounded inward.
fn Ball.covers(self, at: Vector) -> Bool { @depth_at(at) > 1e-9 * @radius }

fn Ball.nearest_to_origin(self) -> Vector {
  @center - (@center.normalize() else vec3(0.0, 0.0, 1.0)) * @radius
}

fn Ball.rim_with(self, other: Ball) -> Rim? {
  span = other.center - @center
  axis = try span.normalize()
  along = (span.length_squared() + @radius.powi(2) - other.radius.powi(2)) / (2.0 * span.length())
  Rim { center: @center + axis * along, radius: try half_chord(@radius, along), axis }
}

// Half the length of a circle's chord that's this far from its center, if it has one.
fn half_chord(radius: F64, offset: F64) -> F64? {
  if offset.abs() <= radius { (radius.powi(2) - offset.powi(2)).sqrt() } else { none }
}

// The direction in the rim's plane from its center toward a point, unless that's on its axis.
fn Rim.toward(self, at: Vector) -> Vector? { @axis.cross((at - @center).cross(@axis)).normalize() }

fn Rim.nearest_to_origin(self) -> Vector {
  way = @toward(Vector.zero()) else @axis.unit_perpendicular() else panic("an axis has a length")
  @center + way * @radius
}

// The two points where the rim passes through a ball's surface.
fn Rim.corners_with(self, ball: Ball) -> [Vector; 2]? {
  span = ball.center - @center
  way = try @toward(ball.center)
  along = (span.length_squared() + @radius.powi(2) - ball.radius.powi(2)) / (2.0 * span.dot(way))
  across = @axis.cross(way) * (try half_chord(@radius, along))
  [@center + way * along + across, @center + way * along - across]
}

// The distance from the origin to the nearest point that no ball covers, or `limit` if that's less.
//
// That point is on one ball, on the rim of two, or at a corner of three. Most balls play no part,
// so a ball is only taken into account once it covers the nearest exit so far.
pub fn distance_out(cluster: [Ball], limit: F64) -> F64 {
  var exits: List<Vector> = [Vector.zero()], taken = List<Ball>()
  loop {
    nearest = exits.min_by(exit => exit.length_squared()) else return limit
    ball = cluster.max_by(other => other.depth_at(nearest)) else return 0.0
    if not ball.covers(nearest) { return nearest.length() }
    exits.push(ball.nearest_to_origin())
    for index, second in taken {
      rim = ball.rim_with(second) else continue
      on_rim = rim.nearest_to_origin()
      if on_rim.length() >= limit { continue }
      exits.push(on_rim)
      for third in taken[..index] {
        if rim.corners_with(third) is some(corners) { exits.extend(corners) }
      }
    }

    taken.push(ball)
    exits.retain(exit => exit.length() < limit and not taken.any(other => other.covers(exit)))
  }
}

test "the way out is found from a center or an axis, where every direction is as good" {
  (left, right) = (
    Ball { center: vec3(-4.0, 0.0, 0.0), radius: 5.0 },
    Ball { center: vec3(4.0, 0.0, 0.0), radius: 5.0 },
  )
  middle = Ball { center: Vector.zero(), radius: 3.0 }
  expect distance_out([middle], 9.0) == 3.0 and distance_out([middle, middle], 9.0) == 3.0
  expect distance_out([left, right], 9.0) == 3.0 and distance_out([left, middle, right], 9.0) == 3.0
  expect distance_out([left, right], 2.0) == 2.0
}
