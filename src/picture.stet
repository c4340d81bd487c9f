import shading { Rgb, rgb }

// Pixels in linear light, row by row from the top.
pub data Picture { width: Size, height: Size, pixels: List<Rgb> }
  where pixels.size == width * height

// The picture as a binary PPM file, in sRGB.
pub fn Picture.ppm(self) -> List<u8> {
  var file = "P6\n{@width} {@height}\n255\n".into_bytes()
  for pixel in @pixels { file.extend(pixel.opaque().to_packed().le_bytes()[..3]) }
  file
}

test "a PPM has a header and three sRGB bytes a pixel, and a glint is cut to white" {
  picture = Picture { width: 2, height: 1, pixels: [rgb(1, 0.5, 0), rgb(3, 2, 1)] }
  expect picture.ppm() == "P6\n2 1\n255\n".bytes + [255, 188, 0, 255, 255, 255]
}
