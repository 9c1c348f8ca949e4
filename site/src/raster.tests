import codec
import ./fixtures { red }
import ./geometry { Point }

test "a pixel becomes an opaque square at its place in the area" {
  dot = Pixel { at: Point(-1, 8), part: 1, color: red(1) }
  image = Raster.of([dot], Area { left: -3, top: 7, width: 3, height: 2 }, 2) else panic("it fits")
  (clear, ink) = ("00000000", "320000ff")
  expect (image.width, image.height) == (6, 4)
  expect codec.hex(image.rgba) == clear.repeat(12) + (clear.repeat(4) + ink.repeat(2)).repeat(2)
}

test "an image that's too large for a canvas is refused" {
  expect Raster.of([], Area { left: 0, top: 0, width: 512, height: 1 }, 8) is not none
  expect Raster.of([], Area { left: 0, top: 0, width: 1, height: 513 }, 8) is none
}
