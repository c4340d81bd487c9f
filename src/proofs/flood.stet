part of flood

// For each cell, the cell that its water came from, and how many steps it is from the mouth.
spec data Trail { sources: List<Int>, steps: List<Int> }

spec fn Trail.extended(self, from: Int, to: Int) -> Trail {
  require 0 <= from < @steps.size, 0 <= to < @steps.size, @sources.size == @steps.size

  Trail {
    sources: @sources.with_item_at(to, from),
    steps: @steps.with_item_at(to, @steps[from] + 1),
  }
}

// Each fed cell is its inlet's mouth, or touches a cell of the same water that's nearer to it.
spec fn leads_back(grid: Grid, mouths: [Size], feeders: [InletId?], trail: Trail) -> Bool {
  trail.sources.size == feeders.size
    and trail.steps.size == feeders.size
    and (every steps in trail.steps { steps >= 0 })
    and every cell in 0..feeders.size {
      if feeders[cell] is some(inlet) {
        source = trail.sources[cell]
        inlet < mouths.size
          and (cell == mouths[inlet]
            or (0 <= source < feeders.size
              and feeders[source] == inlet
              and grid.touches(source, cell)
              and trail.steps[source] < trail.steps[cell]))
      }
    }
}

spec fn route_to(
  grid: Grid,
  mouths: [Size],
  feeders: [InletId?],
  trail: Trail,
  inlet: InletId,
  cell: Int,
) -> Route {
  require leads_back(grid, mouths, feeders, trail)
  require 0 <= cell < feeders.size, feeders[cell] == inlet, inlet < mouths.size
  claim is_waterway(grid, feeders, result.cells, mouths[inlet], cell)
  decreases trail.steps[cell]

  if cell == mouths[inlet] { return Route { cells: [cell] } }
  Route { cells: route_to(grid, mouths, feeders, trail, inlet, trail.sources[cell]).cells + [cell] }
}

proof fn trail_connects(grid: Grid, mouths: [Size], feeders: [InletId?], trail: Trail) {
  require leads_back(grid, mouths, feeders, trail)
  claim is_connected(grid, mouths, feeders)

  prove every cell in 0..feeders.size {
    if feeders[cell] is some(inlet) {
      inlet < mouths.size
        and any route: Route { is_waterway(grid, feeders, route.cells, mouths[inlet], cell) }
    }
  } by {
    if feeders[cell] is some(feeder) {
      prove is_waterway(
        grid,
        feeders,
        route_to(grid, mouths, feeders, trail, feeder, cell).cells,
        mouths[feeder],
        cell,
      )
    }
  }
}
