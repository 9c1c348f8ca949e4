// Turns pixels into the bytes of an image.
import ./area { Area, holds }
import ./picture { Pixel }

part proofs/raster

// Every browser can make a canvas with this many pixels each way.
pub const max_side = 4096

// `rgba` has four bytes for each pixel, row by row.
pub data Raster { width: Int, height: Int, rgba: List<u8> }

// The four bytes of one of an image's pixels, as a number.
pub spec fn rgba_in(image: Raster, x: Int, y: Int) -> Int? {
  start = 4 * (y * image.width + x)
  if start < 0 or start + 4 > image.rgba.size { return none }
  big_endian(image.rgba[start..start + 4])
}

// The color of the last pixel at a place. With no pixel there, it's transparent.
pub spec fn rgba_at(pixels: [Pixel], x: Int, y: Int) -> Int {
  claim if every pixel in pixels { pixel.at.x != x or pixel.at.y != y } {
    result == 0
  } else {
    any pixel in pixels {
      pixel.at.x == x and pixel.at.y == y and pixel.color.rgba == result
    }
  }

  last = pixels.last() else return 0
  if last.at.x == x and last.at.y == y { return Int(last.color.rgba) }
  rgba_at(pixels[..pixels.size - 1], x, y)
}

pub spec fn fits_a_canvas(area: Area, scale: Int) -> Bool {
  area.width * scale <= 4096 and area.height * scale <= 4096
}

pub spec fn has_size_of(image: Raster, area: Area, scale: Int) -> Bool {
  image.width == area.width * scale
    and image.height == area.height * scale
    and image.rgba.size == 4 * image.width * image.height
}

// Each pixel becomes a square that's `scale` wide, and the rest is transparent. This gives none if
// the image would be too large.
pub fn Raster.of(pixels: [Pixel], area: Area, scale: Int) -> Raster? {
  require scale > 0
  proved require area.width > 0 and area.height > 0
  proved require every pixel in pixels { holds(area, pixel.at) }
  claim (result is not none) == fits_a_canvas(area, scale)
  claim if result is some(image) {
    has_size_of(image, area, scale) and every y in 0..image.height {
      every x in 0..image.width {
        rgba_in(image, x, y) == rgba_at(pixels, area.left + x / scale, area.top + y / scale)
      }
    }
  }

  (width, height) = (area.width * scale, area.height * scale)
  if max(width, height) > max_side { return none }

  colors = row_by_row(pixels, area)
  var rgba = List<u8>()
  for y in 0..height {
    invariant rgba.size == 4 * y * width
    invariant every n in 0..y * width {
      word(rgba, n) == enlarged(colors, area.width, scale, n % width, n / width)
    }

    for x in 0..width {
      invariant rgba.size == 4 * (y * width + x)
      invariant every n in 0..y * width + x {
        word(rgba, n) == enlarged(colors, area.width, scale, n % width, n / width)
      }

      color = colors[y / scale * area.width + x / scale]
      rgba.put_be32(color)
    }
  }

  image = Raster { width, height, rgba }
  prove every y in 0..height {
    every x in 0..width {
      rgba_in(image, x, y) == rgba_at(pixels, area.left + x / scale, area.top + y / scale)
    }
  } by {
    index_splits(y, x, width)
    in_table(x, y, width, height)
    prove word(image.rgba, y * width + x) == enlarged(colors, area.width, scale, x, y)
  }

  image
}

fn row_by_row(pixels: [Pixel], area: Area) -> List<u32> {
  proved require area.width > 0
    and area.height > 0
    and every pixel in pixels { holds(area, pixel.at) }
  claim result.size == area.width * area.height
  claim every y in 0..area.height {
    every x in 0..area.width {
      result.get(y * area.width + x) is some(color)
        and color == rgba_at(pixels, area.left + x, area.top + y)
    }
  }

  var colors = List.filled(area.width * area.height, u32(0))
  for done, Pixel { at, color, .. } in pixels {
    invariant every n in 0..colors.size {
      colors[n] == rgba_at(pixels[..done], area.left + n % area.width, area.top + n / area.width)
    }

    colors[(at.y - area.top) * area.width + at.x - area.left] = color.rgba
  }

  colors
}
