import colors
import ./cavity { Cavity }
import ./recipe { Episode, Length }
import ./samples { ball, flowing, quiet }
import ./saw { Cuts, Degrees }

fn middle_slice(history: [Episode], turn: Degrees = 0.0, thickness: Length = 1.0) -> Photos {
  grown = stone.grow(Cavity(ball(history), 16))
  cuts = Cuts { count: 1, turn, tilt: 0.0, spacing: none, thickness, size: 40 }
  photograph(grown, saw.cut(grown, cuts)[0])
}

// A pixel by its offset from the middle of the picture.
fn Picture.at(self, right: Int, down: Int) -> Rgb {
  @pixels[(@height / 2 + down) * @width + @width / 2 + right]
}

test "the backdrop shows around a slice and through its hollow" {
  photos = middle_slice([flowing(3.0)])
  expect photos.reflected.pixels[0] == cloth and photos.reflected.at(0, 0) == cloth
  expect photos.transmitted.pixels[0] == light_table and photos.transmitted.at(0, 0) == light_table
}

test "a red coat surrounds a blue floor, in both lights" {
  photos = middle_slice([flowing(3.0), quiet(6.0)])
  for picture in [photos.reflected, photos.transmitted] {
    expect picture.at(-14, 0).r > 2 * picture.at(-14, 0).b
    expect picture.at(0, 8).b > 2 * picture.at(0, 8).r
  }
}

test "a thicker or cloudier slice lets less light through" {
  thin = middle_slice([quiet(9.0)]).transmitted.at(0, 8)
  expect middle_slice([quiet(9.0)], thickness: 3.0).transmitted.at(0, 8).b < thin.b
  expect middle_slice([Episode { ..quiet(9.0), cloudiness: 1.0 }]).transmitted.at(0, 8).b < thin.b
}

test "a floor's stripes run along the rows of an upright slice" {
  picture = middle_slice([quiet(9.0)], turn: each(0.0, 37.0, 200.0)).transmitted
  expect picture.at(0, 6) != picture.at(0, 7)
  for down in 5..12 {
    for right in -6..6 { expect picture.at(right, down) == picture.at(0, down) }
  }
}

test "a pure white floor still shows its stripes" {
  milk = Episode { ..quiet(9.0), color: colors.rgb(255, 255, 255), cloudiness: 1.0 }
  picture = middle_slice([milk]).reflected
  expect picture.at(0, 6) != picture.at(0, 7)
}
