// What the stone is made of at any point, for pictures that are much finer than the cells. The
// history is replayed at the point itself, for as long as a cell beside it had water.
part of stone

pub type Matter =
  | rock
  | band(Band)
  | crystal(last_band: Band, clearance: F64)  // how far it has grown from the chamber's wall
  | void(clearance: F64)                      // roughly how far it is from anything solid

// A place in the history: an episode, and how much of its thickness had been laid.
pub data Band { episode: Int, growth: F64 }

// The first deposit that would get to a spot, if the inlet's water never left it.
fn replay(courses: [Course], bare: Spot, inlet: InletId) -> Matter {
  var spot = bare
  for episode, course in courses {
    if course.growth_to_reach(spot, inlet) is some(growth) and growth <= course.thickness {
      return :band(Band { episode, growth })
    }

    spot.clearance = course.clearance_after(course.thickness, spot, inlet)
  }

  :void(spot.clearance)
}

fn Stone.end_of(self, layer: Layer) -> Band {
  Band { episode: layer.episode, growth: @courses[layer.episode].growth(layer.step) }
}

fn Band.is_after(self, other: Band) -> Bool {
  @episode > other.episode or (@episode == other.episode and @growth > other.growth)
}

// The cell was still connected to an inlet when the band's episode began.
spec fn Stone.had_water_for(self, cell: Int, band: Band) -> Bool {
  0 <= cell < @cells.contents.size and match @cells.contents[cell] {
    :rock | :dry => false
    :water => true
    :band(origin) | :hollow(origin) | :crystal(origin) => band.episode <= origin.layer.episode
  }
}

pub fn Stone.matter_at(self, at: Vector) -> Matter {
  // A band only appears beside a cell that still had water in its episode.
  claim if result is :band(band) {
    @cavity.cells_around(at) is some(around) and any cell in around { @had_water_for(cell, band) }
  }

  around = @cavity.cells_around(at) else return :rock
  spot = bare_spot(@cavity, at)
  if spot.clearance <= 0.0 { return :rock }

  // The nearest cell decides. If it was filled before this point was, the next one does.
  var latest: Origin? = none
  for cell in around {
    content = @cells.contents[cell]
    match content {
      :rock => {}
      :dry => return :void(spot.clearance)
      :water =>
        return replay(@courses, spot, @cells.feeders[cell] else panic("all water has an inlet"))
      :band(origin) | :hollow(origin) | :crystal(origin) => {
        end = @end_of(origin.layer)
        if content is :band(_) and latest is some(seen) and not end.is_after(@end_of(seen.layer)) {
          continue
        }

        if replay(@courses, spot, origin.inlet) is :band(band) and not band.is_after(end) {
          return :band(band)
        }

        latest = origin
        if content is not :band(_) { break }
      }
    }
  }

  // A crevice that's too thin to hold the center of any cell counts as rock.
  @lining(latest else return :rock, at, spot)
}

fn Stone.lining(self, origin: Origin, at: Vector, bare: Spot) -> Matter {
  clearance = @clearance_after(origin, bare)
  height = crystals.height_above(@cavity.recipe, at, clearance)
  if height <= 0.0 { :crystal(@end_of(origin.layer), clearance) } else { :void(height) }
}
