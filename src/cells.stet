// What each cell of the stone holds. Only this module changes a cell, so the rules about bands,
// floors and crystals are claimed here.
part past, proofs/cells

import ./flood { InletId }
import ./grid { Grid }

// One thin step of growth: an episode's position in the history, and the step's within it.
pub data Layer { episode: u32, step: u32 }

pub fn Layer.is_before(self, other: Layer) -> Bool {
  @episode < other.episode or (@episode == other.episode and @step < other.step)
}

// The last water that a cell saw.
pub data Origin { layer: Layer, inlet: InletId }

pub type Cell =
  | rock
  | dry             // open, but never connected to an inlet
  | water           // open, and connected to an inlet
  | hollow(Origin)  // open, and cut off by that layer
  | band(Origin)
  | crystal(Origin)

// Whether the cell was still under water when a layer began.
pub fn Cell.had_water_in(self, layer: Layer) -> Bool {
  match self {
    :rock | :dry => false
    :water => true
    :band(origin) | :hollow(origin) | :crystal(origin) => not origin.layer.is_before(layer)
  }
}

pub type Cells {
  pub readonly grid: Grid,
  pub readonly mouths: List<Size>,
  pub readonly contents: List<Cell>,
  pub readonly feeders: List<InletId?>,
}
  claim @feeders.size == @contents.size
  claim every mouth in @mouths { mouth < @contents.size }
  claim every cell, content in @contents { (content is :water) == (@feeders[cell] is not none) }

  // All water is connected to an inlet, through water.
  claim flood.is_connected(@grid, @mouths, @feeders)

  // One body of water goes by one inlet.
  claim every a in 0..@feeders.size {
    every b in 0..@feeders.size {
      if @feeders[a] is not none and @feeders[b] is not none and @grid.touches(a, b) {
        @feeders[a] == @feeders[b]
      }
    }
  }

  // No band was laid in a chamber that had been cut off, and none was cut off while it had water.
  claim all_were_fed(@grid, @mouths, @contents)
  claim closed_cells_are_sealed(@grid, @mouths, @contents)

  // Nothing solid is ever overwritten.
  claim every method {
    @contents.size == (old @contents).size and every cell, before in old @contents {
      if before is :rock | :band(_) | :crystal(_) { @contents[cell] == before }
    }
  }

// The cell isn't an inlet's mouth, and touches no water.
pub spec fn Cells.is_out_of_reach(self, cell: Int) -> Bool {
  (every mouth in @mouths { mouth != cell }) and every other, content in @contents {
    if content is :water { not @grid.touches(other, cell) }
  }
}

// Lets the water into an empty cavity.
pub fn Cells.new(grid: Grid, is_open: [Bool], mouths: [Size]) -> Cells {
  claim result.contents.size == is_open.size
    and result.mouths == mouths
    and identical(result.grid, grid)
  claim every cell, content in result.contents {
    if is_open[cell] {
      content is :water or (content is :dry and result.is_out_of_reach(cell))
    } else {
      content is :rock
    }
  }

  feeders = flood.find_feeders(grid, is_open, mouths)
  contents = List.filled_by(is_open.size, cell => {
    if feeders[cell] is not none { Cell.water } else if is_open[cell] { :dry } else { :rock }
  })

  Cells { grid, mouths, contents, feeders }
}

// Lays a band in the due cells that are under water, and cuts off the chambers that this closes.
pub fn Cells.lay(edit self, layer: Layer, is_due: [Bool]) {
  require is_due.size == @contents.size
  proved require all_date_before(@contents, layer.episode, layer.step)
  claim all_date_before(@contents, layer.episode, layer.step + 1)
  claim @contents.size == (old @contents).size
    and @mouths == old @mouths
    and identical(@grid, old @grid)

  // Only water changes, so no filled cell is overwritten, and no closed chamber gets a band.
  claim every cell, before in old @contents {
    if before is not :water { @contents[cell] == before }
  }

  // Water that's due becomes this layer's band. The rest is cut off only if it's out of reach.
  claim every cell, feeder in old @feeders {
    if feeder is some(inlet) {
      if is_due[cell] {
        @contents[cell] == :band(Origin { layer, inlet })
      } else {
        @contents[cell] is :water
          or (@contents[cell] == :hollow(Origin { layer, inlet }) and @is_out_of_reach(cell))
      }
    }
  }

  stays_open = List.filled_by(is_due.size, cell => @feeders[cell] is not none and not is_due[cell])
  feeders = flood.find_feeders(@grid, stays_open, @mouths)
  for cell, feeder in @feeders {
    if feeder is some(inlet) and feeders[cell] is none {
      origin = Origin { layer, inlet }
      @contents[cell] = if is_due[cell] { :band(origin) } else { :hollow(origin) }
    }
  }

  @feeders = feeders
  proof laying_keeps_all_fed(old self, @contents, layer)
}

// Fills the water of each inlet's chamber, up to that inlet's tier in `tops` but not including it.
pub fn Cells.lay_floor(edit self, layer: Layer, tops: [Int]) {
  require tops.size == @mouths.size
  proved require all_date_before(@contents, layer.episode, layer.step)
  claim all_date_before(@contents, layer.episode, layer.step + 1)
  claim @contents.size == (old @contents).size
    and @mouths == old @mouths
    and identical(@grid, old @grid)
  claim every cell, before in old @contents {
    if before is not :water { @contents[cell] == before }
  }

  // A floor is level: within a chamber, height alone decides which water it fills.
  claim every cell, feeder in old @feeders {
    if feeder is some(inlet) {
      if @grid.tier(cell) < tops[inlet] {
        @contents[cell] == :band(Origin { layer, inlet })
      } else {
        @contents[cell] is :water
          or (@contents[cell] == :hollow(Origin { layer, inlet }) and @is_out_of_reach(cell))
      }
    }
  }

  is_due = List.filled_by(@feeders.size, cell => {
    @feeders[cell] is some(inlet) and @grid.tier(cell) < tops[inlet]
  })

  @lay(layer, is_due)
}

// Grows crystals in the due cells that are in chambers that were cut off.
pub fn Cells.crystallize(edit self, is_due: [Bool]) {
  require is_due.size == @contents.size
  claim @contents.size == (old @contents).size
    and @mouths == old @mouths
    and identical(@grid, old @grid)
  claim every cell, before in old @contents {
    if before is :hollow(origin) and is_due[cell] {
      @contents[cell] == :crystal(origin)
    } else {
      @contents[cell] == before
    }
  }

  for cell, due in is_due {
    if due and @contents[cell] is :hollow(origin) { @contents[cell] = :crystal(origin) }
  }
}

// One cell holds a band, and the other touches it and was still under water when that was laid.
pub spec fn Cells.water_retreated(self, from: Int, to: Int) -> Bool {
  0 <= from < @contents.size
    and 0 <= to < @contents.size
    and @grid.touches(from, to)
    and @contents[from] is :band(origin)
    and @contents[to].had_water_in(origin.layer)
}

spec fn Cells.retreat_is_seen(self, from: Int, seen: Set<Int>) -> Bool {
  every to in 0..@contents.size {
    if @water_retreated(from, to) { seen.has(to) }
  }
}

// The unseen cells that the water drew back into as the rim's were filled. They're then seen.
pub fn Cells.follow_retreat(self, rim: [Int], edit seen: Set<Int>) -> List<Int> {
  claim every to in result {
    any from in rim { @water_retreated(from, to) }
  }

  claim every from in rim { @retreat_is_seen(from, seen) }
  claim every to in 0..@contents.size { seen.has(to) == ((old seen).has(to) or result.has(to)) }

  var next = List<Int>()
  for index, from in rim {
    :band(origin) = @contents[from] else continue
    neighbors = @grid.neighbors(Size(from))
    for side, to in neighbors {
      invariant every earlier in rim[..index] { @retreat_is_seen(earlier, seen) }
      invariant every cell in neighbors[..side] {
        if @water_retreated(from, cell) { seen.has(cell) }
      }

      content = @contents.get(to) else continue
      if content.had_water_in(origin.layer) and not @grid.is_walled(from, to) and not seen.has(to) {
        seen.add(to)
        next.push(to)
      }
    }
  }

  next
}
