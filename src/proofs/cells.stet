part of cells

// Which cells were joined depends only on which had water.
pub proof fn stay_joined(
  grid: Grid,
  before: [Cell],
  after: [Cell],
  layer: Layer,
  from: Int,
  to: Int,
) {
  require after.size == before.size, were_joined(grid, before, layer, from, to)
  require every cell, content in before {
    if content.had_water_in(layer) { after[cell].had_water_in(layer) }
  }

  claim were_joined(grid, after, layer, from, to)

  prove every route: flood.Route {
    if was_waterway(grid, before, layer, route.cells, from, to) {
      was_waterway(grid, after, layer, route.cells, from, to)
    }
  }
}

proof fn water_is_joined(cells: Cells, layer: Layer, cell: Int, inlet: InletId) {
  require 0 <= cell < cells.feeders.size, cells.feeders[cell] == inlet
  claim inlet < cells.mouths.size
    and were_joined(cells.grid, cells.contents, layer, cells.mouths[inlet], cell)

  prove every route: flood.Route {
    if flood.is_waterway(cells.grid, cells.feeders, route.cells, cells.mouths[inlet], cell) {
      was_waterway(cells.grid, cells.contents, layer, route.cells, cells.mouths[inlet], cell)
    }
  }
}

// Each cell is as it was, or had been water and now records this layer and its inlet.
spec fn is_laid_on(before: Cells, after: [Cell], layer: Layer) -> Bool {
  after.size == before.contents.size and every cell, content in after {
    content == before.contents[cell]
      or (content is :band(origin) | :hollow(origin)
        and origin.layer == layer
        and before.feeders[cell] == origin.inlet)
  }
}

proof fn laying_keeps_all_fed(before: Cells, after: [Cell], layer: Layer) {
  require is_laid_on(before, after, layer),
    all_date_before(before.contents, layer.episode, layer.step)
  claim all_were_fed(before.grid, before.mouths, after)

  prove every cell, content in after {
    if content is :band(origin) | :hollow(origin) | :crystal(origin) {
      origin.inlet < before.mouths.size
        and were_joined(before.grid, after, origin.layer, before.mouths[origin.inlet], cell)
    }
  } by {
    if content is :band(last) | :hollow(last) | :crystal(last) {
      if content != before.contents[cell] { water_is_joined(before, layer, cell, last.inlet) }
      stay_joined(before.grid, before.contents, after, last.layer, before.mouths[last.inlet], cell)
    }
  }
}

// Each cell is as it was, or was a hollow and is now a crystal of the same origin.
pub spec fn is_crystallized(before: [Cell], after: [Cell]) -> Bool {
  after.size == before.size and every cell, content in after {
    content == before[cell] or (content is :crystal(origin) and before[cell] == :hollow(origin))
  }
}

proof fn crystals_keep_the_past(before: Cells, after: [Cell]) {
  require is_crystallized(before.contents, after)
  claim all_were_fed(before.grid, before.mouths, after)
  claim closed_cells_are_sealed(before.grid, before.mouths, after)

  prove every cell, content in after {
    if content is :band(origin) | :hollow(origin) | :crystal(origin) {
      origin.inlet < before.mouths.size
        and were_joined(before.grid, after, origin.layer, before.mouths[origin.inlet], cell)
    }
  } by {
    if content is :band(last) | :hollow(last) | :crystal(last) {
      stay_joined(before.grid, before.contents, after, last.layer, before.mouths[last.inlet], cell)
    }
  }
}
