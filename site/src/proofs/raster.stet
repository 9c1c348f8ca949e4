// The arithmetic of an image's rows.
part of raster

spec fn word(bytes: [u8], n: Int) -> Int {
  if n < 0 or 4 * n + 4 > bytes.size { -1 } else { big_endian(bytes[4 * n..4 * n + 4]) }
}

spec fn enlarged(colors: [u32], width: Int, scale: Int, x: Int, y: Int) -> Int {
  n = if scale > 0 { y / scale * width + x / scale } else { -1 }
  if 0 <= n < colors.size { Int(colors[n]) } else { -1 }
}

proof fn in_table(x: Int, y: Int, width: Int, height: Int) {
  require 0 <= x < width and 0 <= y < height
  claim 0 <= y * width + x < width * height
}
