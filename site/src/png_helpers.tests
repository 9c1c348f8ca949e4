// Reads a PNG back, so that a test can look at what was really downloaded. It knows just the kind
// that a canvas writes, with eight bits each of red, green, blue and alpha (RFC 1951 and 2083).
import ./raster { Raster }

pub fn read_png(file: [u8]) -> Raster {
  if file[1..4] != "PNG" or file[24..29] != [8, 6, 0, 0, 0] { panic("not a canvas's PNG") }

  var packed = List<u8>(), at = 8
  while at < file.size {
    size = number_at(file, at)
    if file[at + 4..at + 8] == "IDAT" { packed.extend(file[at + 8..at + 8 + size]) }
    at += size + 12
  }

  (width, height) = (number_at(file, 16), number_at(file, 20))
  Raster { width, height, rgba: unfiltered(inflated(packed[2..]), 4 * width) }
}

fn number_at(file: [u8], at: Int) -> Int { Int(file.be32(at) else panic("a PNG is cut short")) }

// Each row begins with a byte that says which neighbors its bytes are measured from.
fn unfiltered(rows: [u8], stride: Int) -> List<u8> {
  var bytes = List<u8>()
  for row in rows.chunks(stride + 1) {
    for x, byte in row[1..] {
      at = bytes.size
      left = if x >= 4 { Int(bytes[at - 4]) } else { 0 }
      above = if at >= stride { Int(bytes[at - stride]) } else { 0 }
      corner = if x >= 4 and at >= stride { Int(bytes[at - stride - 4]) } else { 0 }
      paeth = [left, above, corner].sorted_by(one => (left + above - corner - one).abs())[0]
      bytes.push(u8.wrap(Int(byte) + [0, left, above, (left + above) / 2, paeth][row[0]]))
    }
  }

  bytes
}

type Bits { bytes: List<u8>, at: Int = 0 }

// Maps the length of a code, and its bits, to a symbol.
type Codes = Map<(Int, Int), Int>

fn Bits.number(edit self, count: Int) -> Int {
  var number = 0
  for place in 0..count {
    number += ((Int(@bytes[@at / 8]) >> (@at % 8)) & 1) << place
    @at += 1
  }

  number
}

fn Bits.symbol(edit self, codes: Codes) -> Int {
  var code = 0
  for length in 1..=15 {
    code = 2 * code + @number(1)
    if codes.get((length, code)) is some(symbol) { return symbol }
  }

  panic("a PNG has an unknown code")
}

fn codes_for(lengths: [Int]) -> Codes {
  var codes = Codes(), code = 0
  for length in 1..=15 {
    for symbol, wanted in lengths {
      if wanted != length { continue }
      codes[(length, code)] = symbol
      code += 1
    }

    code *= 2
  }

  codes
}

fn fixed_codes() -> (Codes, Codes) {
  runs = [(144, 8), (112, 9), (24, 7), (8, 8)]
  (codes_for(runs.flat_map(run => List.filled(run.0, run.1))), codes_for(List.filled(30, 5)))
}

const listing_order = [16, 17, 18, 0, 8, 7, 9, 6, 10, 5, 11, 4, 12, 3, 13, 2, 14, 1, 15]

fn Bits.listed_codes(edit self) -> (Codes, Codes) {
  literals = @number(5) + 257
  distances = @number(5) + 1
  listed = @number(4) + 4
  var first = List.filled(19, 0), lengths = List<Int>()
  for symbol in listing_order[..listed] { first[symbol] = @number(3) }

  codes = codes_for(first)
  while lengths.size < literals + distances {
    match @symbol(codes) {
      16 => lengths.append(List.filled(3 + @number(2), lengths[lengths.size - 1]))
      17 => lengths.append(List.filled(3 + @number(3), 0))
      18 => lengths.append(List.filled(11 + @number(7), 0))
      length => lengths.push(length)
    }
  }

  (codes_for(lengths[..literals]), codes_for(lengths[literals..]))
}

// Lengths and distances come in groups of `group` symbols, and each group has one more extra bit.
fn Bits.amount(edit self, symbol: Int, group: Int) -> Int {
  if symbol < group { return symbol }
  extra = symbol / group - 1
  ((group + symbol % group) << extra) + @number(extra)
}

fn inflated(packed: [u8]) -> List<u8> {
  var bits = Bits { bytes: packed }, bytes = List<u8>(), is_last = false
  while not is_last {
    is_last = bits.number(1) == 1
    kind = bits.number(2)
    if kind == 0 {
      bits.at = bits.at.round_up(8)
      size = bits.number(32) & 0xffff
      for _ in 0..size { bytes.push(u8(bits.number(8))) }
      continue
    }

    (literals, distances) = if kind == 1 { fixed_codes() } else { bits.listed_codes() }
    loop {
      symbol = bits.symbol(literals)
      if symbol == 256 { break }
      if symbol < 256 {
        bytes.push(u8(symbol))
        continue
      }

      length = if symbol == 285 { 258 } else { 3 + bits.amount(symbol - 257, 4) }
      distance_symbol = bits.symbol(distances)
      distance = 1 + bits.amount(distance_symbol, 2)
      for _ in 0..length { bytes.push(bytes[bytes.size - distance]) }
    }
  }

  bytes
}
