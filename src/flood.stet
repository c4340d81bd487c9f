// Finds the cells that water can reach from the inlets.
part proofs/flood

import ./grid { Grid }

// An inlet's position in the list of inlets.
pub type InletId = u32

pub spec data Route { cells: List<Int> }

// The route leads from one cell to the other through shared faces, and is under water all the way.
pub spec fn is_waterway(grid: Grid, feeders: [InletId?], route: [Int], from: Int, to: Int) -> Bool {
  route.size > 0
    and route[0] == from
    and route[route.size - 1] == to
    and (every cell in route { 0 <= cell < feeders.size and feeders[cell] is not none })
    and (every step in 1..route.size { grid.touches(route[step - 1], route[step]) })
}

// Each cell that an inlet feeds has a waterway from that inlet's mouth.
pub spec fn is_connected(grid: Grid, mouths: [Size], feeders: [InletId?]) -> Bool {
  every cell in 0..feeders.size {
    if feeders[cell] is some(inlet) {
      inlet < mouths.size
        and any route: Route { is_waterway(grid, feeders, route.cells, mouths[inlet], cell) }
    }
  }
}

// If this cell is fed, each open cell that touches it is fed by the same inlet.
pub spec fn has_spread(grid: Grid, is_open: [Bool], feeders: [InletId?], cell: Int) -> Bool {
  require is_open.size == feeders.size, 0 <= cell < feeders.size

  every next in 0..feeders.size {
    if feeders[cell] is not none and is_open[next] and grid.touches(cell, next) {
      feeders[next] == feeders[cell]
    }
  }
}

// Returns the inlet that feeds each cell, or none where no water arrives. `mouths` has the cell at
// which each inlet enters. A chamber with several inlets goes by the first of them.
pub fn find_feeders(grid: Grid, is_open: [Bool], mouths: [Size]) -> List<InletId?> {
  require every mouth in mouths { mouth < is_open.size }
  claim result.size == is_open.size
  claim every cell in 0..result.size {
    if result[cell] is not none { is_open[cell] }
  }

  claim is_connected(grid, mouths, result)
  claim every mouth in mouths {
    if is_open[mouth] { result[mouth] is not none }
  }

  claim every cell in 0..result.size { has_spread(grid, is_open, result, cell) }

  var feeders = List<InletId?>.filled(is_open.size, none)
  spec var trail = Trail { sources: is_open.map(_ => 0), steps: is_open.map(_ => 0) }
  for index, mouth in mouths {
    invariant every cell in 0..feeders.size { has_spread(grid, is_open, feeders, cell) }

    if not is_open[mouth] or feeders[mouth] is not none { continue }
    inlet = InletId(index)
    feeders[mouth] = inlet
    var pending: List<Size> = [mouth]
    while pending.pop() is some(from) {
      invariant every cell in 0..feeders.size {
        if feeders[cell] is some(feeder) { is_open[cell] and feeder <= index }
      }

      invariant leads_back(grid, mouths, feeders, trail)

      invariant every cell in pending { cell < feeders.size and feeders[cell] == inlet }

      // Water has spread from every cell but the pending ones, so none is missed when they run out.
      invariant every cell in 0..feeders.size {
        pending.has(cell) or has_spread(grid, is_open, feeders, cell)
      }

      neighbors = grid.neighbors(from)
      for side, next in neighbors {
        invariant feeders.size == is_open.size and feeders[from] == inlet

        invariant every cell in 0..feeders.size {
          cell == from or pending.has(cell) or has_spread(grid, is_open, feeders, cell)
        }

        invariant every cell in neighbors[..side] {
          if 0 <= cell < feeders.size and is_open[cell] and grid.touches(from, cell) {
            feeders[cell] == inlet
          }
        }

        if 0 <= next < is_open.size
            and is_open[next]
            and feeders[next] is none
            and not grid.is_walled(from, next) {
          feeders[next] = inlet
          pending.push(next)
          spec trail = trail.extended(from, next)
        }
      }
    }
  }

  proof trail_connects(grid, mouths, feeders, trail)
  feeders
}
