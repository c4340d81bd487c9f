// What the stone is made of at any point, for pictures that are much finer than the cells. The
// history is replayed at the point itself, for as long as its chamber had water.
part of stone

// How many cells a corner may run from the chamber that it belongs to.
const longest_corner = 8

pub type Matter =
  | rock
  | band(Band)
  | crystal(last_band: Band, clearance: F64)  // how far it has grown from the chamber's wall
  | void(clearance: F64)                      // roughly how far it is from anything solid

// A place in the history: an episode, and how much of its thickness had been laid.
pub data Band { episode: Int, growth: F64 }

// A place in a floor is just the height above the floor's base, and is within its thickness.
spec fn lies_level(courses: [Course], band: Band, height: F64, inlet: InletId) -> Bool {
  0 <= band.episode < courses.size
    and if courses[band.episode].front is :floor(Floor { bases, .. }) {
      inlet < bases.size
        and bases[inlet] is some(base)
        and identical(band.growth, height - base)
        and band.growth <= courses[band.episode].thickness
    }
}

// The first deposit that would get to a spot, if the inlet's water never left it.
fn replay(courses: [Course], bare: Spot, inlet: InletId) -> Matter {
  claim result is :void(_)
    or (result is :band(band) and lies_level(courses, band, bare.at.z, inlet))

  var spot = bare
  for episode, course in courses {
    if course.growth_to_reach(spot, inlet) is some(growth) and growth <= course.thickness {
      return :band(Band { episode, growth })
    }

    spot.leeway.clearance = course.clearance_after(course.thickness, spot, inlet)
  }

  :void(spot.leeway.clearance)
}

fn Stone.end_of(self, layer: Layer) -> Band {
  Band { episode: layer.episode, growth: @courses[layer.episode].growth(layer.step) }
}

fn Band.is_after(self, other: Band) -> Bool {
  @episode > other.episode or (@episode == other.episode and @growth > other.growth)
}

// The cell was still connected to an inlet when the band's episode began.
spec fn Stone.had_water_for(self, cell: Int, band: Band) -> Bool {
  0 <= cell < @cells.contents.size and match @cells.contents[cell] {
    :rock | :dry => false
    :water => true
    :band(origin) | :hollow(origin) | :crystal(origin) => band.episode <= origin.layer.episode
  }
}

// The cell is in a chamber that this episode cut off.
spec fn Stone.was_cut_off_in(self, cell: Int, episode: Int) -> Bool {
  0 <= cell < @cells.contents.size
    and @cells.contents[cell] is :hollow(origin) | :crystal(origin)
    and origin.layer.episode == episode
}

// A band needs a cell that still had water, and a crystal one that was cut off.
spec fn Stone.allows(self, cell: Int, matter: Matter) -> Bool {
  match matter {
    :band(band) => @had_water_for(cell, band)
    :crystal(last_band, _) => @was_cut_off_in(cell, last_band.episode)
    :rock | :void(_) => true
  }
}

spec fn Stone.is_solid(self, cell: Int) -> Bool {
  @cells.contents.get(cell) is some(:rock | :band(_))
}

// A cell on the other side of a wall has no say in what a point holds.
fn Stone.is_in_sight(self, cell: Int, at: Vector) -> Bool {
  not rooms.has_wall_between(@cavity.recipe, at, @cavity.grid.center(cell))
}

// The cell is one of the eight around a point, with no wall between them.
spec fn Stone.is_beside(self, cell: Int, at: Vector) -> Bool {
  @cavity.grid.cells_around(at) is some(around) and around.has(cell) and @is_in_sight(cell, at)
}

// As the cells around a corner were filled, their water drew back to this one in so many steps.
spec fn Stone.opens_into(self, at: Vector, cell: Int, steps: Int) -> Bool {
  decreases steps

  if steps <= 0 { return @is_beside(cell, at) }
  any from in 0..@cells.contents.size {
    @cells.water_retreated(from, cell) and @opens_into(at, from, steps - 1)
  }
}

// The limit is the one that README.md gives, so that longest_corner can't outgrow it unnoticed.
spec fn Stone.corner_allows(self, at: Vector, matter: Matter) -> Bool {
  any steps in 1..=8 {
    any cell in 0..@cells.contents.size { @opens_into(at, cell, steps) and @allows(cell, matter) }
  }
}

spec fn Stone.is_drawn_level(self, matter: Matter, height: F64) -> Bool {
  if matter is :band(band) {
    any inlet: InletId { lies_level(@courses, band, height, inlet) }
  }
}

pub fn Stone.matter_at(self, at: Vector) -> Matter {
  // A band only appears in a chamber that still had water in its episode, and a crystal in one that
  // was cut off. That goes by a cell beside the point, or by one that its corner opens into.
  claim if result is :band(_) | :crystal(_, _) {
    @cavity.grid.cells_around(at) is some(around)
      and ((any cell in around { @is_in_sight(cell, at) and @allows(cell, result) })
        or ((every cell in around { @is_solid(cell) or not @is_in_sight(cell, at) })
          and @corner_allows(at, result)))
  }

  // Nothing shows through a band: where the nearest cell is in sight and isn't solid, no other cell
  // has a say.
  claim if @cavity.grid.cells_around(at) is some(around)
      and not @is_solid(around[0])
      and @is_in_sight(around[0], at) {
    @allows(around[0], result)
  }

  // Rock is drawn just outside the cavity, and where all the cells in sight are rock.
  claim if @cavity.grid.cells_around(at) is some(around) and bare_spot(@cavity, at) returns bare {
    (result is :rock)
      == (bare.leeway.clearance <= 0.0 or every cell in around {
        @cells.contents.get(cell) is some(:rock) or not @is_in_sight(cell, at)
      })
  }

  // A floor and its stripes are drawn square to gravity, and never above its level.
  claim @is_drawn_level(result, at.z)

  around = @cavity.grid.cells_around(at) else return :rock
  spot = bare_spot(@cavity, at)
  if spot.leeway.clearance <= 0.0 { return :rock }

  // The nearest cell decides. If it was filled before this point was, the next one does.
  var latest: Layer? = none
  for cell in around {
    if not @is_in_sight(cell, at) { continue }
    if @cells.contents[cell] is :band(origin) {
      if latest is some(seen) and not seen.is_before(origin.layer) { continue }
      latest = origin.layer
    }

    if @matter_beside(cell, spot) is some(matter) { return matter }
  }

  // A crevice that's too thin to hold the center of any cell counts as rock.
  closing = latest else return :rock
  beside = around.filter(cell => @is_in_sight(cell, at))
  @matter_in_corner(beside, spot) else @matter_in_seam(closing)
}

// What a point holds if it shared a cell's water, or none if the cell was solid before the point.
fn Stone.matter_beside(self, cell: Int, bare: Spot) -> Matter? {
  claim if result is some(matter) { @allows(cell, matter) } else { @is_solid(cell) }
  claim if result is some(matter) { matter is not :rock and @is_drawn_level(matter, bare.at.z) }

  content = @cells.contents[cell]
  match content {
    :rock => none
    :dry => :void(bare.leeway.clearance)
    :water => replay(@courses, bare, @cells.feeders[cell] else panic("all water has an inlet"))
    :band(origin) | :hollow(origin) | :crystal(origin) => {
      end = @end_of(origin.layer)
      if replay(@courses, bare, origin.inlet) is :band(band) and not band.is_after(end) {
        return :band(band)
      }

      if content is :band(_) { none } else { @lining(origin, bare) }
    }
  }
}

// A point that outlasted the cells around it is in a corner that's narrower than a cell. It belongs
// to the chamber that the water drew back into, so the nearest cell on that way decides.
fn Stone.matter_in_corner(self, beside: [Int], bare: Spot) -> Matter? {
  proved require every cell in beside { @is_beside(cell, bare.at) }
  claim if result is some(matter) { @corner_allows(bare.at, matter) }
  claim if result is some(matter) { matter is not :rock and @is_drawn_level(matter, bare.at.z) }

  var seen = Set.of(beside), rim = copy beside
  for steps in 0..longest_corner {
    invariant every cell in rim { @opens_into(bare.at, cell, steps) }

    rim = @cells.follow_retreat(rim, edit seen)
    for cell in rim {
      if @matter_beside(cell, bare) is some(matter) {
        prove 0 <= cell < @cells.contents.size and @opens_into(bare.at, cell, steps + 1)
        return matter
      }
    }
  }

  none
}

// A gap that opens into no chamber is sealed by the coat that closed it. A floor leaves it empty,
// since it can't stand above its level.
fn Stone.matter_in_seam(self, closing: Layer) -> Matter {
  match @courses[closing.episode].front {
    :coat => :band(@end_of(closing))
    :floor(_) => :void(0.0)
  }
}

fn Stone.lining(self, origin: Origin, bare: Spot) -> Matter {
  clearance = @clearance_after(origin, bare)
  height = crystals.height_above(@cavity.recipe, bare.at, clearance)
  if height <= 0.0 { :crystal(@end_of(origin.layer), clearance) } else { :void(height) }
}
