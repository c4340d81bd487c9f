import ./samples { ball, flowing }

test "rock is drawn throughout the largest knobs, and only as a thin rind outside" {
  lumpy = Cavity(recipe.Recipe { ..ball([flowing(1.0)]), lumpiness: 1.0 }, 24)
  palette = Palette(lumpy)
  for cell in 0..lumpy.grid.cell_count() {
    at = lumpy.grid.center(cell)
    if rooms.distance_outside(lumpy.recipe, at) <= 0.0 {
      expect palette.mineral(:rock, at) is not none
    }

    if rooms.distance_outside(lumpy.recipe, at) > 0.5 { expect palette.mineral(:rock, at) is none }
  }
}
