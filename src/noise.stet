// Patterns that look random, and depend only on a seed and a position.
import splitmix
import ./recipe { Vector }

// Makes an unrelated seed for each index.
pub fn reseed(seed: u64, index: Int) -> u64 {
  splitmix.mix(seed +% (u64.wrap(index) +% 1) *% splitmix.increment)
}

// A number that's at least 0 and less than 1.
pub fn uniform(seed: u64, index: Int) -> F64 { F64(Int(reseed(seed, index) >> 11)) / F64(1 << 53) }

pub fn mix(from: F64, to: F64, share: F64) -> F64 { from + (to - from) * share }

// Eases from 0 to 1 as x goes from `low` to `high`.
pub fn ease(low: F64, high: F64, x: F64) -> F64 {
  share = ((x - low) / (high - low)).clamp(0.0, 1.0)
  share * share * (3.0 - 2.0 * share)
}

// Splits a number into the whole number at or below it, and the rest.
pub fn split(x: F64) -> (Int, F64) {
  whole = x.floor()
  (whole.to_int() else panic("a recipe's lengths are bounded"), x - whole)
}

// A smooth wave from 0 to 1, whose bumps are about 1 apart.
pub fn along(seed: u64, x: F64) -> F64 {
  (whole, rest) = split(x)
  mix(uniform(seed, whole), uniform(seed, whole + 1), ease(0.0, 1.0, rest))
}

// One index for a point with whole coordinates.
pub fn lattice_index(x: Int, y: Int, z: Int) -> Int {
  x +% y *% 1_000_003 +% z *% 1_000_006_000_009
}

// The most that `solid` changes over a distance of 1, in any direction. It's the slope of `ease`.
pub const steepest = 1.5

// Like `along`, in three dimensions.
pub fn solid(seed: u64, at: Vector) -> F64 {
  (x, rest_x) = split(at.x)
  (y, rest_y) = split(at.y)
  (z, rest_z) = split(at.z)
  var edges = [0.0; 4]
  for edge in 0..4 {
    index = lattice_index(x, y + edge % 2, z + edge / 2)
    edges[edge] = mix(uniform(seed, index), uniform(seed, index +% 1), ease(0.0, 1.0, rest_x))
  }

  share_y = ease(0.0, 1.0, rest_y)
  mix(mix(edges[0], edges[1], share_y), mix(edges[2], edges[3], share_y), ease(0.0, 1.0, rest_z))
}

test "noise stays in range, and doesn't jump at a whole number" (
  seed: u64,
  x: i16,
  y: i16,
  z: i16,
) {
  at = Vector { x: F64(x), y: F64(y), z: F64(z) }
  expect 0.0 <= solid(seed, at * 0.37) <= 1.0
  expect (solid(seed, at + 0.001) - solid(seed, at - 0.001)).abs() < 0.001
  expect (along(seed, at.x + 0.001) - along(seed, at.x - 0.001)).abs() < 0.001
}
