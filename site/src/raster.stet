// Turns pixels into the bytes of an image.
import ./area { Area }
import ./picture { Pixel }

// Every browser can make a canvas with this many pixels each way.
pub const max_side = 4096

// `rgba` has four bytes for each pixel, row by row.
pub data Raster { width: Int, height: Int, rgba: List<u8> }

// Each pixel becomes a square that's `scale` wide, and the rest is transparent. The pixels have to
// be inside the area. This gives none if the image would be too large.
pub fn Raster.of(pixels: [Pixel], area: Area, scale: Int) -> Raster? {
  (width, height) = (area.width * scale, area.height * scale)
  if max(width, height) > max_side { return none }

  var colors = List.filled(area.width * area.height, u32(0))
  for Pixel { at, color, .. } in pixels {
    colors[(at.y - area.top) * area.width + at.x - area.left] = color.rgba
  }

  var rgba = List<u8>()
  for y in 0..height {
    for x in 0..width { rgba.put_be32(colors[y / scale * area.width + x / scale]) }
  }

  Raster { width, height, rgba }
}
