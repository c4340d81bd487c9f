// The maker's description of a stone. Lengths are in millimeters, and z points up.
import colors { Color }
import json { Json }
import system
import vectors
import extra/space/shapes

pub type Vector = vectors.Vec3<F64>

pub type Length = F64 where 0.01 <= it <= 10_000.0, "must be from 0.01 to 10000 mm"
pub type Coordinate = F64 where -10_000.0 <= it <= 10_000.0, "must be from -10000 to 10000 mm"
pub type Fraction = F64 where 0.0 <= it <= 1.0, "must be from 0 to 1"
pub type Position = [Coordinate; 3]

// One rounded part of the cavity.
pub data Lobe { center: Position, radius: Length }

// A straight channel through the rock. Water enters it at `from`.
pub data Inlet { from: Position, to: Position, radius: Length }

pub fn Inlet.span(self) -> Vector { vector(@to) - vector(@from) }

// The point that's this share of the way along the axis, which is the line from `from` to `to`.
pub fn Inlet.point(self, share: F64) -> Vector { vector(@from).mix(vector(@to), share) }

pub fn Inlet.closest_point(self, at: Vector) -> Vector {
  shapes.closest_point_on_segment(at, vector(@from), vector(@to))
}

pub fn Inlet.distance_from_axis(self, at: Vector) -> F64 { (at - @closest_point(at)).length() }

// Flowing water coats the walls, and quiet water settles into a level floor.
pub type Water = flowing | quiet

pub data Episode {
  water: Water = :flowing,
  thickness: Length,
  color: Color,
  cloudiness: Fraction = 0.3,
} where color.alpha() == 255, "can't have a transparent color: lower its cloudiness instead"

pub type Lobes = List<Lobe> where it.size > 0, "must have a lobe"
pub type Inlets = List<Inlet> where it.size > 0, "must have an inlet"
pub type History = List<Episode> where it.size > 0, "must have an episode"

pub data Recipe {
  seed: u32 = 1,
  lobes: Lobes,
  lumpiness: Fraction = 0.6,
  inlets: Inlets,
  history: History,
  crystal_size: Length = 3.0,
}

Recipe is Json

pub fn parse(source: [u8]) -> Recipe {
  json.decode_strict<Recipe>(source) catch e { fail with_unknown_name(e) }
}

// The library keeps most unknown names out of its message, which might go to a log. But its full
// path ends with the name, as the recipe spells it.
fn with_unknown_name(take error: json.Error) -> json.Error {
  reason = error.reason.unquoted()
  (line, some(after)) = reason.cut_text(": the name at column ") else return error
  (_, some(verdict)) = after.cut(' ') else return error
  parent = error.logged_path()
  spelling = if parent.is_empty() { error.path[..] } else { error.path.trim_prefix("{parent}.") }
  name = json.unquote("\"{spelling}\"") else spelling  // A long name may be cut within an escape.
  json.Error {
    ..error,
    reason: "{system.unquoted_line(line)}: {name} {system.unquoted_line(verdict)}",
  }
}

pub fn vector(position: Position) -> Vector {
  vectors.vec3<F64>(position[0], position[1], position[2])
}
