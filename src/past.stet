// The terms for claims about how a stone grew. They go only by what its cells record now.
part of cells

// Every cell that records a layer records one before this step of this episode.
pub spec fn all_date_before(contents: [Cell], episode: Int, step: Int) -> Bool {
  every content in contents {
    if content is :band(origin) | :hollow(origin) | :crystal(origin) {
      origin.layer.episode < episode
        or (origin.layer.episode == episode and origin.layer.step < step)
    }
  }
}

pub spec fn Cell.had_water_after(self, layer: Layer) -> Bool {
  self is :water
    or (self is :band(origin) | :hollow(origin) | :crystal(origin)
      and layer.is_before(origin.layer))
}

// The route leads from one cell to the other, and was under water all the way as the layer began.
pub spec fn was_waterway(
  grid: Grid,
  contents: [Cell],
  layer: Layer,
  route: [Int],
  from: Int,
  to: Int,
) -> Bool {
  route.size > 0
    and route[0] == from
    and route[route.size - 1] == to
    and (every cell in route {
      0 <= cell < contents.size and contents[cell].had_water_in(layer)
    })
    and (every step in 1..route.size { grid.touches(route[step - 1], route[step]) })
}

// The two cells were in one body of water as the layer began.
pub spec fn were_joined(grid: Grid, contents: [Cell], layer: Layer, from: Int, to: Int) -> Bool {
  opaque

  any route: flood.Route { was_waterway(grid, contents, layer, route.cells, from, to) }
}

// Each band, and each cell that was cut off, had a waterway from an inlet as its layer began.
pub spec fn all_were_fed(grid: Grid, mouths: [Size], contents: [Cell]) -> Bool {
  opaque

  every cell, content in contents {
    if content is :band(origin) | :hollow(origin) | :crystal(origin) {
      origin.inlet < mouths.size
        and were_joined(grid, contents, origin.layer, mouths[origin.inlet], cell)
    }
  }
}

// A cell that was cut off is no inlet's mouth, and nothing beside it has had water since. Nor has
// anything beside a dry cell ever had any.
pub spec fn closed_cells_are_sealed(grid: Grid, mouths: [Size], contents: [Cell]) -> Bool {
  opaque

  every cell, content in contents {
    if content is :dry | :hollow(_) | :crystal(_) {
      (every mouth in mouths { mouth != cell }) and every other, beside in contents {
        if grid.touches(other, cell) { beside.seals(content) }
      }
    }
  }
}

pub spec fn Cell.seals(self, closed: Cell) -> Bool {
  if closed is :hollow(origin) | :crystal(origin) {
    not @had_water_after(origin.layer)
  } else {
    self is :rock | :dry
  }
}

// The cell held a band once the layer was laid, or had been cut off before it.
pub spec fn Cell.was_settled_by(self, layer: Layer) -> Bool {
  match self {
    :rock | :dry | :water => false
    :band(origin) => not layer.is_before(origin.layer)
    :hollow(origin) | :crystal(origin) => origin.layer.is_before(layer)
  }
}

// Whenever this episode filled a cell, it had filled all the water that's no higher, throughout
// what was one chamber when it began. So a chamber that splits on the way keeps one level.
pub spec fn is_level(grid: Grid, contents: [Cell], episode: u32) -> Bool {
  opaque

  every high, content in contents {
    every low in 0..contents.size {
      if content is :band(origin)
          and origin.layer.episode == episode
          and grid.tier(low) <= grid.tier(high)
          and were_joined(grid, contents, Layer { episode, step: 0 }, high, low) {
        contents[low].was_settled_by(origin.layer)
      }
    }
  }
}
