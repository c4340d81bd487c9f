// The round knobs that stud the lobes' walls. Bands spread from each knob as spheres, and meet in
// the sharp corners that give a fortification agate its name.
import random
import vectors { vec3 }
import extra/space/bvh
import ./recipe { Recipe, Vector }
import ./rooms

const knobs_per_lobe = 900

// A knob's position in the list of knobs.
pub type KnobId = u32

data Knob { center: Vector, radius: F64 }

pub type Knobs { all: List<Knob>, tree: bvh.Tree }

pub fn Knobs.new(design: Recipe) -> Knobs {
  all = scatter(design)
  Knobs { tree: bvh.new(all.map(knob => rooms.box_around(knob.center, knob.radius))), all }
}

pub fn Knobs.nearest_to(self, at: Vector) -> KnobId? {
  nearest = try @tree.nearest(at, F64.infinity(), knob => @all[knob].closest_point(at))
  KnobId(nearest.item)
}

// How far a point is from one knob. It's negative inside it.
pub fn Knobs.distance(self, knob: KnobId, at: Vector) -> F64 {
  Knob { center, radius } = @all[knob]
  (at - center).length() - radius
}

// Scatters many small knobs and a few large ones over the wall, clear of the inlets.
fn scatter(design: Recipe) -> List<Knob> {
  var knobs = List<Knob>()
  for index, lobe in design.lobes {
    var rng = random.stream(design.seed, index)
    for _ in 0..knobs_per_lobe {
      direction = vec3(rng.normal(), rng.normal(), rng.normal()).normalize() else continue
      foot = rooms.wall_point(design, index, direction)
      radius = lobe.radius * design.lumpiness * (0.02 + 0.3 * rng.float().powi(24))
      is_clear = design.inlets.all(inlet => inlet.distance_from_axis(foot) > inlet.radius + radius)
      if is_clear and not rooms.is_in_a_lobe(design, foot) {
        knobs.push(Knob { center: foot + direction * (0.55 * radius), radius })
      }
    }
  }

  knobs
}

fn Knob.closest_point(self, to: Vector) -> Vector {
  distance = (to - @center).length()
  if distance <= @radius { to } else { @center.mix(to, @radius / distance) }
}
