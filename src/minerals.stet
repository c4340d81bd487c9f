// How each kind of matter takes the light.
import shading { Rgb, rgb, white }
import extra/space
import ./cavity { Cavity }
import ./crystals
import ./noise
import ./recipe { Vector }
import ./rooms { Standoff }
import ./stone { Band, Matter }

// The usual thickness of the fine stripes within an episode's band, in millimeters.
const lamina_width = 0.3

// How much rock clings to the stone, as a share of its largest lobe's radius.
const rind_share = 0.05

pub data Mineral {
  color: Rgb,       // of a polished face
  absorption: Rgb,  // of the light that passes through, per millimeter
  cloudiness: F32,  // how well a face hides what's beneath it, from 0 to 1
}

pub type Palette {
  cavity: read Cavity,
  dyes: List<Rgb>,  // each episode's color as an optical density, which can be scaled
  rind: F64,
}

pub fn Palette.new(cavity: Cavity) -> Palette {
  largest = cavity.recipe.lobes.max_by(lobe => lobe.radius) else panic("a recipe has a lobe")
  dyes = cavity.recipe.history.map(episode => {
    // Even black lets a little light through, and even white stops enough to show its stripes.
    shading.srgb(episode.color.rgba >> 8).map(light => -shading.mix(0.002, 0.86, light).ln())
  })

  Palette { cavity, dyes, rind: rind_share * largest.radius }
}

// The share of light that gets through this optical density.
pub fn transmittance(density: Rgb) -> Rgb { density.map(channel => (-channel).exp()) }

// How strongly a band is dyed, around 1. This goes by the place in the history and not the place in
// the stone, so a stripe can be followed through every slice, and a floor's stripes are level.
fn Palette.dye_strength(self, band: Band) -> F64 {
  seed = noise.reseed(@cavity.recipe.seed, -1 - band.episode)
  steady = band.growth / lamina_width
  (lamina, within) = noise.split(steady + 1.3 * noise.along(seed +% 1, steady / 2.0))
  level = noise.uniform(seed, lamina)
  if level < 0.12 { return 0.15 + 0.3 * within }
  swell = noise.mix(0.7, 1.25, noise.along(seed +% 2, steady / 4.0))
  hairlines = noise.mix(0.88, 1.12, noise.along(seed +% 3, steady * 4.0))
  noise.mix(0.7, 1.3, level) * noise.mix(0.8, 1.2, within) * swell * hairlines
}

fn Palette.chalcedony(self, band: Band) -> Mineral {
  strength = F32(@dye_strength(band))
  density = @dyes[band.episode] * strength
  cloudiness = F32(@cavity.recipe.history[band.episode].cloudiness)

  // Cloudiness scatters blue the most, so a white band glows amber from behind.
  haze = rgb(0.55, 0.85, 1.3) * (cloudiness * cloudiness * (0.4 + 0.6 * strength))
  Mineral { color: transmittance(density), absorption: density * 0.4 + haze, cloudiness }
}

// Quartz is stained by the trapped water at its roots, and clears toward its tips.
fn Palette.quartz(self, last_band: Band, clearance: F64, at: Vector) -> Mineral {
  grain = crystals.grain_at(@cavity.recipe, at)
  tone = F32(noise.uniform(grain.seed, 2))
  seam = F32(1.0 - noise.ease(0.0, 0.035, grain.from_boundary))
  grown = clearance / @cavity.recipe.crystal_size
  clear = rgb(0.92, 0.92, 1) * (0.42 + 0.46 * tone + 0.2 * F32(grain.from_heart))
  absorption = rgb(0.9, 1, 1.1) * (0.1 + 0.35 * tone * tone + 0.7 * seam)
  root = @chalcedony(last_band)
  purity = F32(0.7 * noise.ease(0.0, 0.12, grown) + 0.3 * noise.ease(0.0, 0.6, grown))
  Mineral {
    color: root.color.mix(clear.mix(white, 0.6 * seam), purity),
    absorption: root.absorption.mix(absorption, purity),
    cloudiness: shading.mix(root.cloudiness, 0.5, purity),
  }
}

// The grain of the rock at a point, which roughens the rind and colors it. Each is from 0 to 1.
data Texture { coarse: F64, grit: F64 }

fn Palette.texture(self, at: Vector) -> Texture {
  Texture {
    coarse: noise.solid(@cavity.recipe.seed, at / @rind),
    grit: noise.solid(@cavity.recipe.seed, at * (5.0 / @rind)),
  }
}

// The share of the rind's greatest thickness that's kept here.
fn Texture.kept(self) -> F64 { 0.3 + 0.45 * @coarse + 0.25 * @grit }

// The most that the rind's thickness changes over a millimeter, given the two functions above.
const steepest_rind = (0.45 + 0.25 * 5.0) * noise.steepest

fn Palette.crust(self, at: Vector) -> Mineral? {
  depth = rooms.distance_outside(@cavity.recipe, at)
  if depth > @rind { return none }
  texture = @texture(at)
  if depth > @rind * texture.kept() { return none }
  tone = F32(0.4 * texture.coarse + 0.6 * texture.grit)
  color = rgb(0.07, 0.05, 0.035).mix(rgb(0.42, 0.33, 0.22), tone)
  Mineral { color, absorption: rgb(2.6, 3.2, 4), cloudiness: 1 }
}

// No part of the stone is nearer to a point than this, though it may be several times as far. It's
// 0 or less just in the rind and all that it encloses.
pub fn Palette.least_distance(self, at: Vector) -> F64 {
  (design, kept) = (@cavity.recipe, @rind * @texture(at).kept())
  standoffs = [rooms.standoff_from_lobes(design, at), rooms.standoff_from_inlets(design, at)]
  var least = F64.infinity()
  for Standoff { distance, steepest } in standoffs {
    beyond_rind = max((distance - @rind) / steepest, (distance - kept) / (steepest + steepest_rind))
    least = min(least, beyond_rind)
  }

  least
}

// A box that holds the whole stone, with its rind.
pub fn Palette.bounds(self) -> space.Bounds<F64> {
  rooms.outer_bounds(@cavity.recipe).expand(@rind)
}

// Returns none where a slice has nothing: in its hollows, and outside its rind.
pub fn Palette.mineral(self, matter: Matter, at: Vector) -> Mineral? {
  match matter {
    :rock => @crust(at)
    :band(band) => @chalcedony(band)
    :crystal(last_band, clearance) => @quartz(last_band, clearance, at)
    :void(_) => none
  }
}
