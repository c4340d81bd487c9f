// Photographs a slice twice: on dark cloth with a lamp in front, and on a light table.
import parallel
import shading { Rgb, black, rgb, white }
import vectors { vec3 }
import ./bisection
import ./minerals { Mineral, Palette }
import ./noise
import ./picture { Picture }
import ./recipe { Vector }
import ./saw { Slice }
import ./stone { Stone }

const cloth = rgb(0.008, 0.008, 0.01)
const light_table = rgb(1, 0.98, 0.94)

// Where a pixel's rays enter it. The grid is turned, so that it smooths level edges too.
const ray_offsets = [(0.375, 0.125), (0.875, 0.375), (0.125, 0.625), (0.625, 0.875)]
const fewest_samples_per_ray = 8

pub data Photos { reflected: Picture, transmitted: Picture }

pub data Lights { reflected: Rgb, transmitted: Rgb }
pub type Scene { stone: read Stone, palette: Palette, slice: Slice }

// The sums for those of a pixel's rays that have met a slice. The others go on to the paper.
pub data Exposure { rays: Int = 0, reflected: Rgb = black, density: Rgb = black }

pub fn Scene.new(stone: Stone, slice: Slice) -> Scene {
  Scene { stone, palette: Palette(stone.cavity), slice }
}

pub fn Photos.new(width: Size, height: Size, pixels: [Lights]) -> Photos {
  Photos {
    reflected: Picture { width, height, pixels: pixels.map(pixel => pixel.reflected) },
    transmitted: Picture { width, height, pixels: pixels.map(pixel => pixel.transmitted) },
  }
}

pub fn photograph(stone: Stone, slice: Slice) -> Photos {
  scene = Scene(stone, slice)
  (width, height) = (slice.width, slice.height)
  pixels = parallel.filled_by(width * height, index => scene.pixel(index % width, index / width))
  Photos(width, height, pixels)
}

// Each of a pixel's rays samples different depths, so that together they leave no gaps.
fn ray_phase(x: Int, y: Int, ray: Int) -> F64 {
  (F64(ray) + noise.uniform(0, noise.lattice_index(x, y, 0))) / F64(ray_offsets.size)
}

fn Scene.pixel(self, x: Int, y: Int) -> Lights {
  var exposure = Exposure {}
  for ray, (right, down) in ray_offsets {
    entry = @slice.point(F64(x) + right, F64(y) + down)
    (glow, absorbed) = @look_through(entry, ray_phase(x, y, ray))
    exposure.add(@surface(entry, glow) else cloth, absorbed)
  }

  exposure.average()
}

// Adds the slice's part of a pixel on a sheet. `entry_at` takes a point in the pixel to the
// polished face, or to none if it's outside the outline. `center` is where the pixel's own center
// goes.
pub fn Scene.expose(
  self,
  edit exposure: Exposure,
  center: Vector,
  entry_at: fn(F64, F64) -> Vector?,
) {
  // The depths go by the slice's own picture, so it looks the same wherever it's placed.
  own = @slice.axes.to_view(center - @slice.corner) / @slice.pixel_size
  (x, y) = (noise.split(own.x).0, noise.split(own.y).0)
  for ray, (right, down) in ray_offsets {
    entry = entry_at(right, down) else continue
    (glow, absorbed) = @look_through(entry, ray_phase(x, y, ray))
    if @surface(entry, glow) is some(reflected) { exposure.add(reflected, absorbed) }
  }
}

fn Exposure.add(edit self, reflected: Rgb, density: Rgb) {
  @rays += 1
  @reflected += reflected
  @density += density
}

fn Exposure.average(self) -> Lights {
  Lights {
    reflected: @reflected / F32(@rays),
    transmitted: light_table * minerals.transmittance(@density / F32(@rays)),
  }
}

pub fn Exposure.on_paper(self, paper: Rgb) -> Lights {
  if @rays == 0 { return Lights { reflected: paper, transmitted: paper } }
  Lights { reflected, transmitted } = @average()
  bare = 1 - F32(@rays) / F32(ray_offsets.size)
  Lights { reflected: reflected.mix(paper, bare), transmitted: transmitted.mix(paper, bare) }
}

fn Scene.beneath(self, entry: Vector, depth: F64) -> Vector { entry + @slice.axes.inward * depth }

fn Scene.mineral(self, at: Vector) -> Mineral? { @palette.mineral(@stone.matter_at(at), at) }

// Enough that a pixel's rays together skip no more than a cell. That's hardest at the back, where
// the samples are three times as far apart as they are on average.
fn Scene.samples_per_ray(self) -> Int {
  needed = 3.0 * @slice.thickness / @stone.cavity.grid.cell_size / F64(ray_offsets.size)
  max(fewest_samples_per_ray, needed.ceil().to_int() else panic("a cell has a size"))
}

// Follows a ray through the slice. Returns the lamplight that's scattered back along it, and its
// optical density. Agate diffuses light, so the eye mostly sees the bands near the face, and the
// samples crowd toward it.
fn Scene.look_through(self, entry: Vector, phase: F64) -> (Rgb, Rgb) {
  samples = @samples_per_ray()
  stride = @slice.thickness / F64(samples)
  var glow = black, density = black
  for sample in 0..samples {
    depth = @slice.thickness * ((F64(sample) + phase) / F64(samples)).powi(3)
    mineral = @mineral(@beneath(entry, depth)) else continue
    glow += mineral.color * minerals.transmittance(density * 0.5)
    density += mineral.absorption * F32(stride)
  }

  (glow / F32(samples), density)
}

// The lamplight that leaves a point of the face, given what comes back from beneath it. It's none
// where the backdrop shows.
fn Scene.surface(self, entry: Vector, glow: Rgb) -> Rgb? {
  matter = @stone.matter_at(entry)
  if matter is :void(clearance) { return @look_into_hollow(entry, clearance) }
  face = try @palette.mineral(matter, entry)
  face.color.mix(glow * face.color.map(shading.sqrt), 0.6 * (1 - face.cloudiness))
}

// A hole in the slice shows its wall, unless it goes right through.
fn Scene.look_into_hollow(self, entry: Vector, first_clearance: F64) -> Rgb? {
  depth = try @wall_depth(entry, first_clearance)
  wall = @mineral(@beneath(entry, depth)) else panic("the rind covers the cavity")
  normal = @wall_normal(@beneath(entry, max(depth - @slice.pixel_size / 10.0, 0.0)))
  lit(wall.color, normal) * F32(1.0 - 0.4 * depth / @slice.thickness)
}

// How far beneath an open point of the face the first solid is, if it's in the slice.
fn Scene.wall_depth(self, entry: Vector, first_clearance: F64) -> F64? {
  cell_size = @stone.cavity.grid.cell_size
  var depth = 0.0, clearance = first_clearance
  while depth < @slice.thickness {
    // Clearance can be far more than the distance to the wall, so no step is longer than a cell.
    next = min(depth + (0.5 * clearance).clamp(cell_size / 16.0, cell_size), @slice.thickness)
    clearance = @clearance(@beneath(entry, next))
      else return bisection.find_end(depth, next, at => @clearance(@beneath(entry, at)) is not none)

    depth = next
  }

  none
}

// Roughly how far a point is from anything solid, or none if it's solid itself.
fn Scene.clearance(self, at: Vector) -> F64? {
  if @stone.matter_at(at) is :void(clearance) { clearance } else { none }
}

// Which way the wall near an open point faces, in the viewer's coordinates.
fn Scene.wall_normal(self, at: Vector) -> Vector {
  (axes, step) = (@slice.axes, @slice.pixel_size / 1000.0)
  nearby = vec3(
    @clearance(at + axes.right * step) else 0.0,
    @clearance(at + axes.down * step) else 0.0,
    @clearance(at + axes.inward * step) else 0.0,
  )

  (nearby - vec3(1.0, 1.0, 1.0) * (@clearance(at) else 0.0)).normalize_or_zero()
}

// Shades a wall under a lamp at the upper left, with a glint where it mirrors the lamp.
fn lit(color: Rgb, normal: Vector) -> Rgb {
  to_lamp = vec3(-0.48, -0.6, -0.64)
  halfway = (to_lamp + vec3(0.0, 0.0, -1.0)).normalize_or_zero()
  diffuse = 0.25 + ((1.0 + normal.dot(to_lamp)) / 2.0).powi(3)
  color * F32(diffuse) + white * F32(max(normal.dot(halfway), 0.0).powi(40))
}
