// The shortest way out of a cluster of overlapping balls and tubes.
import vectors { vec3 }
import extra/space/shapes
import ./recipe { Vector }

pub data Ball { center: Vector, radius: F64 }

// All the balls of one radius whose centers are on a line.
pub data Tube { from: Vector, to: Vector, radius: F64 }

// The circle where two balls' surfaces cross. Its axis has a length of 1.
data Rim { center: Vector, radius: F64, axis: Vector }

fn Ball.depth_at(self, at: Vector) -> F64 { @radius - (at - @center).length() }

// A point on the surface isn't covered, even if it was rounded inward.
fn Ball.covers(self, at: Vector) -> Bool { @depth_at(at) > 1e-9 * @radius }

fn Ball.nearest_to_origin(self) -> Vector {
  @center - (@center.normalize() else vec3(0.0, 0.0, 1.0)) * @radius
}

fn Ball.rim_with(self, other: Ball) -> Rim? {
  span = other.center - @center
  axis = try span.normalize()
  along = (span.length_squared() + @radius.powi(2) - other.radius.powi(2)) / (2.0 * span.length())
  Rim { center: @center + axis * along, radius: try half_chord(@radius, along), axis }
}

// Half the length of a circle's chord that's this far from its center, if it has one.
fn half_chord(radius: F64, offset: F64) -> F64? {
  if offset.abs() <= radius { (radius.powi(2) - offset.powi(2)).sqrt() } else { none }
}

// The direction in the rim's plane from its center toward a point, unless that's on its axis.
fn Rim.toward(self, at: Vector) -> Vector? { @axis.cross((at - @center).cross(@axis)).normalize() }

fn Rim.nearest_to_origin(self) -> Vector {
  way = @toward(Vector.zero()) else @axis.unit_perpendicular() else panic("an axis has a length")
  @center + way * @radius
}

// The two points where the rim passes through a ball's surface.
fn Rim.corners_with(self, ball: Ball) -> [Vector; 2]? {
  span = ball.center - @center
  way = try @toward(ball.center)
  along = (span.length_squared() + @radius.powi(2) - ball.radius.powi(2)) / (2.0 * span.dot(way))
  across = @axis.cross(way) * (try half_chord(@radius, along))
  [@center + way * along + across, @center + way * along - across]
}

// The tube's ball that a point is deepest in.
fn Tube.ball_at(self, at: Vector) -> Ball {
  Ball { center: shapes.closest_point_on_segment(at, @from, @to), radius: @radius }
}

// A ball that the search has taken into account, and the tube that it's part of.
data Piece { ball: Ball, tube: Int? }

fn deepest_piece(cluster: [Ball], tubes: [Tube], at: Vector) -> Piece? {
  var deepest = cluster.max_by(ball => ball.depth_at(at)).map(ball => Piece { ball, tube: none })
  for index, tube in tubes {
    ball = tube.ball_at(at)
    if deepest is some(piece) and piece.ball.depth_at(at) >= ball.depth_at(at) { continue }
    deepest = Piece { ball, tube: index }
  }

  deepest
}

// Where a piece goes in the list, so that each tube's are together and in order along it.
fn place_for(piece: Piece, taken: [Piece], tubes: [Tube]) -> Int {
  tube = tubes[piece.tube else return taken.size]
  first = taken.find_where(other => other.tube == piece.tube) else return taken.size
  first + taken.count(other => {
    other.tube == piece.tube
      and (piece.ball.center - other.ball.center).dot(tube.to - tube.from) > 0.0
  })
}

// Two of a tube's balls only meet inside any that's between them.
fn can_meet(taken: [Piece], a: Int, b: Int) -> Bool {
  a != b and (taken[a].tube is none or taken[a].tube != taken[b].tube or (a - b).abs() == 1)
}

// Of exits that are equally near, this is the newest. From a ball's center they all are, and the
// search would otherwise follow up every one of them along a tube.
fn nearest_of(exits: [Vector]) -> Vector? {
  least = (try exits.min_by(exit => exit.length_squared())).length_squared()
  exits.last_where(exit => exit.length_squared() <= least * (1.0 + 1e-11))
}

// The nearest point to the origin that no ball or tube covers, if it's nearer than `limit`.
//
// That point is on one ball, on the rim of two, or at a corner of three. Most balls play no part,
// so a ball is only taken into account once it covers the nearest exit so far. That goes for a
// tube's too, and about a dozen of them close in on an exit at its edge.
pub fn nearest_exit(cluster: [Ball], tubes: [Tube], limit: F64) -> Vector? {
  var exits: List<Vector> = [Vector.zero()], taken = List<Piece>()
  loop {
    nearest = try nearest_of(exits)
    piece = deepest_piece(cluster, tubes, nearest) else return nearest
    if not piece.ball.covers(nearest) { return nearest }
    first = place_for(piece, taken, tubes)
    taken.insert(first, piece)
    exits.retain(exit => not piece.ball.covers(exit))
    add_exit(edit exits, piece.ball.nearest_to_origin(), taken, limit)
    for second in 0..taken.size {
      if not can_meet(taken, first, second) { continue }
      rim = piece.ball.rim_with(taken[second].ball) else continue
      on_rim = rim.nearest_to_origin()
      if on_rim.length() >= limit { continue }
      add_exit(edit exits, on_rim, taken, limit)
      for third in 0..second {
        if not can_meet(taken, first, third) or not can_meet(taken, second, third) { continue }
        corners = rim.corners_with(taken[third].ball) else continue
        for corner in corners { add_exit(edit exits, corner, taken, limit) }
      }
    }
  }
}

fn add_exit(edit exits: List<Vector>, exit: Vector, taken: [Piece], limit: F64) {
  if exit.length() < limit and not taken.any(piece => piece.ball.covers(exit)) { exits.push(exit) }
}
