part of cells

// Each cell is as it was, or had been water and now records this layer and its inlet.
spec fn is_laid_on(before: Cells, after: [Cell], layer: Layer) -> Bool {
  after.size == before.contents.size and every cell, content in after {
    content == before.contents[cell]
      or (content is :band(origin) | :hollow(origin)
        and origin.layer == layer
        and before.feeders[cell] == origin.inlet)
  }
}

proof fn laying_keeps_all_fed(before: Cells, after: [Cell], layer: Layer) {
  require is_laid_on(before, after, layer),
    all_date_before(before.contents, layer.episode, layer.step)
  claim all_were_fed(before.grid, before.mouths, after)

  prove every cell, content in after {
    if content is :band(origin) | :hollow(origin) | :crystal(origin) {
      origin.inlet < before.mouths.size
        and were_joined(before.grid, after, origin.layer, before.mouths[origin.inlet], cell)
    }
  }
}
