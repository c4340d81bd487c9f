// How one episode's coat or floor gets to a point, and how much room it leaves there.
part of stone

// Roughly how far an open point is from the nearest wall, and how fast a coat grows there. This is
// all that's kept for each cell, since its number says where it is.
data Leeway { clearance: F64, pace: F64 }

// A point that's still open.
data Spot { at: Vector, leeway: Leeway }

// How an episode's deposit spreads.
type Front = coat | floor(Floor)

// A floor rises from a height of its own in each inlet's chamber, and an inlet that feeds no
// chamber has none.
data Floor { bases: List<F64?>, missed: List<MissedChannel> }

// An episode, as it ran.
data Course { front: Front, thickness: F64, layer_count: u32 }

fn bare_spot(cavity: Cavity, at: Vector) -> Spot {
  Spot { at, leeway: Leeway { clearance: cavity.clearance(at), pace: cavity.pace(at) } }
}

fn Leeway.growth_to_coat(self) -> F64 { @clearance / @pace }

fn Leeway.clearance_after_coat(self, growth: F64) -> F64 { @clearance - growth * @pace }

// How far the floor has to rise to get to a height in an inlet's chamber, if it has one.
fn Floor.growth_to_reach(self, height: F64, inlet: InletId) -> F64? { height - (try @bases[inlet]) }

// A spot's clearance once the floor has risen by `growth`. The floor is measured from `height`,
// which is the spot's own unless a gauge says otherwise. Without `inline`, drawing is 1% slower.
inline fn Floor.clearance_after(self, growth: F64, spot: Spot, height: F64, inlet: InletId) -> F64 {
  clearance = spot.leeway.clearance
  above_base = @growth_to_reach(height, inlet) else return clearance
  var from_floor = above_base - growth
  if from_floor >= clearance { return clearance }
  for channel in @missed {
    from_floor = max(from_floor, channel.least_from_floor(spot.at))
  }

  min(clearance, from_floor)
}

// How much of the episode's thickness has been laid by the end of one of its layers.
fn Course.growth(self, step: u32) -> F64 { @thickness * (F64(step + 1) / F64(@layer_count)) }

// How much growth it takes for the deposit to get to a spot, if it ever does.
fn Course.growth_to_reach(self, spot: Spot, inlet: InletId) -> F64? {
  match @front {
    :coat => spot.leeway.growth_to_coat()
    :floor(floor) => floor.growth_to_reach(spot.at.z, inlet)
  }
}

fn Course.clearance_after(self, growth: F64, spot: Spot, inlet: InletId) -> F64 {
  match @front {
    :coat => spot.leeway.clearance_after_coat(growth)
    :floor(floor) => floor.clearance_after(growth, spot, spot.at.z, inlet)
  }
}
