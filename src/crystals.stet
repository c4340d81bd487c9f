// The crystals that line a closed chamber. Space is divided into grains, each around a randomly
// turned octahedron, and the lining is thickest toward a grain's heart. So it ends in flat facets.
import vectors { vec3 }
import ./noise
import ./recipe { Recipe, Vector }

// The distance between grains, as a share of the crystals' size.
const grain_spacing = 0.7

pub data Grain {
  seed: u64,
  from_heart: F64,  // in grain spacings
  from_boundary: F64,
}

fn random_vector(seed: u64, index: Int) -> Vector {
  bits = noise.reseed(seed, index)
  vec3(F64(bits & 0xffff), F64((bits >> 16) & 0xffff), F64((bits >> 32) & 0xffff)) / 65536.0
}

// The distance from its center to the faces of the grain's octahedron that passes through `offset`.
fn octahedron_size(seed: u64, offset: Vector) -> F64 {
  // Reflecting in a random plane turns the octahedron. No random component is exactly 0.49.
  normal = random_vector(seed, 1) - 0.49
  turned = (offset - normal * (2.0 * offset.dot(normal) / normal.length_squared())).abs()
  (turned.x + turned.y + turned.z) / F64(3).sqrt()
}

pub fn grain_at(design: Recipe, at: Vector) -> Grain {
  place = at / (grain_spacing * design.crystal_size)
  (x, y, z) = (noise.split(place.x).0, noise.split(place.y).0, noise.split(place.z).0)
  var nearest = F64.infinity(), second = nearest, nearest_seed: u64 = 0
  for around in 0..27 {
    (i, j, k) = (x + around % 3 - 1, y + around / 3 % 3 - 1, z + around / 9 - 1)
    seed = noise.reseed(design.seed, noise.lattice_index(i, j, k))
    size = octahedron_size(seed, place - vec3(F64(i), F64(j), F64(k)) - random_vector(seed, 0))
    second = min(second, max(size, nearest))
    if size < nearest { (nearest, nearest_seed) = (size, seed) }
  }

  Grain { seed: nearest_seed, from_heart: nearest, from_boundary: (second - nearest) / 2.0 }
}

// Roughly how far a point is above the crystals, given its clearance from the chamber's wall.
// It's 0 or less inside them.
pub fn height_above(design: Recipe, at: Vector, clearance: F64) -> F64 {
  above_tips = clearance - design.crystal_size
  if above_tips > design.crystal_size { return above_tips }
  above_tips + grain_spacing * design.crystal_size * min(grain_at(design, at).from_heart, 1.0)
}
