part of stone

spec fn has_no_new_water(before: Cells, after: Cells) -> Bool {
  identical(after.grid, before.grid)
    and after.mouths == before.mouths
    and after.feeders.size == before.feeders.size
    and every cell, feeder in after.feeders { feeder is none or before.feeders[cell] is not none }
}

proof fn waterway_has_one_feeder(cells: Cells, route: [Int], from: Int, to: Int) {
  require flood.is_waterway(cells.grid, cells.feeders, route, from, to)
  claim cells.feeders[from] == cells.feeders[to]
  decreases route.size

  if route.size > 1 {
    waterway_has_one_feeder(cells, route[..route.size - 1], from, route[route.size - 2])
  }
}

// Chambers only ever split, so a cell's inlet has always been in the same chamber as the cell.
proof fn inlets_were_in_their_chambers(before: Cells, after: Cells) {
  require has_no_new_water(before, after)
  claim every cell, feeder in after.feeders {
    if feeder is some(inlet) {
      inlet < before.mouths.size and before.feeders[before.mouths[inlet]] == before.feeders[cell]
    }
  } by {
    if feeder is some(own) {
      prove every route: flood.Route {
        if flood.is_waterway(after.grid, after.feeders, route.cells, before.mouths[own], cell) {
          before.feeders[before.mouths[own]] == before.feeders[cell]
        }
      } by {
        waterway_has_one_feeder(before, route.cells, before.mouths[own], cell)
      }
    }
  }
}

// Like cells.is_level, but the chambers are those that the cells had when the episode began.
spec fn has_risen_level(start: Cells, contents: [Cell]) -> Bool {
  contents.size == start.feeders.size and every high, content in contents {
    every low in 0..contents.size {
      if content is :band(origin)
          and start.feeders[high] is not none
          and start.feeders[high] == start.feeders[low]
          and start.grid.tier(low) <= start.grid.tier(high) {
        contents[low].was_settled_by(origin.layer)
      }
    }
  }
}

proof fn joined_cells_had_one_feeder(
  start: Cells,
  contents: [Cell],
  episode: u32,
  from: Int,
  to: Int,
) {
  require all_date_before(start.contents, episode, 0)
  require only_water_changed(start.contents, contents, episode)
  require were_joined(start.grid, contents, Layer { episode, step: 0 }, from, to)
  claim 0 <= from < contents.size
    and 0 <= to < contents.size
    and start.feeders[from] == start.feeders[to]

  prove every route: flood.Route {
    if was_waterway(start.grid, contents, Layer { episode, step: 0 }, route.cells, from, to) {
      start.feeders[from] == start.feeders[to]
    }
  } by {
    waterway_has_one_feeder(start, route.cells, from, to)
  }
}

proof fn floor_ends_level(start: Cells, contents: [Cell], episode: u32) {
  require all_date_before(start.contents, episode, 0)
  require only_water_changed(start.contents, contents, episode)
  claim if has_risen_level(start, contents) { is_level(start.grid, contents, episode) }

  prove every high in 0..contents.size {
    every low in 0..contents.size {
      if were_joined(start.grid, contents, Layer { episode, step: 0 }, high, low) {
        start.feeders[high] == start.feeders[low]
      }
    }
  } by {
    joined_cells_had_one_feeder(start, contents, episode, high, low)
  }
}

// Each cell is as it was, or was a hollow and is now a crystal of the same origin.
spec fn is_crystallized(before: [Cell], after: [Cell]) -> Bool {
  after.size == before.size and every cell, content in after {
    content == before[cell] or (content is :crystal(origin) and before[cell] == :hollow(origin))
  }
}

// Neither a later episode nor the crystals disturb a floor.
proof fn floor_stays_level(grid: Grid, before: [Cell], after: [Cell], episode: u32, later: u32) {
  require is_crystallized(before, after)
    or (episode < later and only_water_changed(before, after, later))
  claim if is_level(grid, before, episode) { is_level(grid, after, episode) }

  start = Layer { episode, step: 0 }
  prove every high in 0..after.size {
    every low in 0..after.size {
      if were_joined(grid, after, start, high, low) { were_joined(grid, before, start, high, low) }
    }
  }
}

proof fn episode_keeps_floors_level(
  grid: Grid,
  before: [Cell],
  after: [Cell],
  history: [Episode],
  latest: u32,
) {
  require floors_are_level(grid, before, history), latest < history.size
  require all_date_before(before, latest, 0), only_water_changed(before, after, latest)
  require if history[latest].water is :quiet { is_level(grid, after, latest) }
  claim floors_are_level(grid, after, history)

  prove every episode: u32 {
    if episode < latest and is_level(grid, before, episode) { is_level(grid, after, episode) }
  } by {
    floor_stays_level(grid, before, after, episode, latest)
  }
}

proof fn crystals_keep_floors_level(unlined: [Cell], stone: Stone) {
  require floors_are_level(stone.cavity.grid, unlined, stone.cavity.recipe.history)
  require is_crystallized(unlined, stone.cells.contents)
  claim floors_are_level(stone.cavity.grid, stone.cells.contents, stone.cavity.recipe.history)

  (grid, lined) = (stone.cavity.grid, stone.cells.contents)
  prove every episode: u32 {
    if is_level(grid, unlined, episode) { is_level(grid, lined, episode) }
  } by {
    floor_stays_level(grid, unlined, lined, episode, episode)
  }
}
