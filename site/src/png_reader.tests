// Just enough of PNG and DEFLATE to read back a picture that the page has saved.

pub data Bitmap { width: Int, height: Int, channels: Int, bytes: List<u8> }

pub fn Bitmap.color_at(self, x: Int, y: Int) -> Int {
  at = (y * @width + x) * @channels
  Int(@bytes[at]) * 0x10000 + Int(@bytes[at + 1]) * 0x100 + @bytes[at + 2]
}

pub fn read_png(png: [u8]) -> Bitmap {
  expect png[1..4] == "PNG".bytes and png[24] == 8
  var compressed = List<u8>(), at = 8
  while at < png.size {
    size = number_at(png, at)
    if png[at + 4..at + 8] == "IDAT".bytes { compressed.extend(png[at + 8..at + 8 + size]) }
    at += size + 12
  }

  (width, channels) = (number_at(png, 16), if png[25] == 6 { 4 } else { 3 })
  bytes = unfilter(inflate(compressed), width * channels, channels)
  Bitmap { width, height: number_at(png, 20), channels, bytes }
}

fn number_at(png: [u8], at: Int) -> Int { png.be32(at) else panic("the file is cut short") }

fn unfilter(lines: [u8], stride: Int, channels: Int) -> List<u8> {
  var bytes = List<u8>()
  for line in lines.chunks(stride + 1) {
    for x in 0..stride {
      at = bytes.size
      left: Int = if x < channels { 0 } else { bytes[at - channels] }
      above: Int = if at < stride { 0 } else { bytes[at - stride] }
      corner: Int = if x < channels or at < stride { 0 } else { bytes[at - stride - channels] }
      guess = match line[0] {
        0 => 0
        1 => left
        2 => above
        3 => (left + above) / 2
        else => [left, above, corner].min_by(it => (left + above - corner - it).abs()) else 0
      }

      bytes.push(u8.wrap(guess + line[x + 1]))
    }
  }

  bytes
}

data Bits { bytes: [u8], at: Int }

fn Bits.number(edit self, count: Int) -> Int {
  var number = 0
  for place in 0..count {
    number += ((Int(@bytes[@at / 8]) >> (@at % 8)) & 1) << place
    @at += 1
  }

  number
}

// A Huffman code, as the symbols of each length from 1 to 15.
data Code { symbols: List<List<Int>> }

fn Code.of(lengths: [Int]) -> Code {
  all = List.filled_by(lengths.size, symbol => symbol)
  Code { symbols: List.filled_by(15, i => all.filter(symbol => lengths[symbol] == i + 1)) }
}

fn Bits.symbol(edit self, code: Code) -> Int {
  var index = 0
  for symbols in code.symbols {
    index = index * 2 + @number(1)
    if index < symbols.size { return symbols[index] }
    index -= symbols.size
  }

  panic("no symbol has this code")
}

fn Bits.codes(edit self, is_fixed: Bool) -> (Code, Code) {
  if is_fixed {
    lengths = List.filled(144, 8) + List.filled(112, 9) + List.filled(24, 7) + List.filled(8, 8)
    return (Code.of(lengths), Code.of(List.filled(30, 5)))
  }

  literals = @number(5) + 257
  distances = @number(5) + 1
  order = [16, 17, 18, 0, 8, 7, 9, 6, 10, 5, 11, 4, 12, 3, 13, 2, 14, 1, 15]
  var header = List.filled(19, 0), lengths = List<Int>()
  for i in 0..@number(4) + 4 { header[order[i]] = @number(3) }
  code = Code.of(header)
  while lengths.size < literals + distances {
    match @symbol(code) {
      16 => lengths.grow_by(3 + @number(2), lengths[lengths.size - 1])
      17 => lengths.grow_by(3 + @number(3), 0)
      18 => lengths.grow_by(11 + @number(7), 0)
      length => lengths.push(length)
    }
  }

  (Code.of(lengths[..literals]), Code.of(lengths[literals..]))
}

// Lengths and distances come in groups, and each group needs one more extra bit than the last.
fn Bits.amount(edit self, symbol: Int, group: Int) -> Int {
  extra = symbol / group - 1
  if extra <= 0 { symbol } else { ((group + symbol % group) << extra) + @number(extra) }
}

fn inflate(zlib: [u8]) -> List<u8> {
  var bits = Bits { bytes: zlib, at: 16 }, out = List<u8>(), is_last = false
  while not is_last {
    is_last = bits.number(1) == 1
    kind = bits.number(2)
    if kind == 0 {
      bits.at = bits.at.ceil_div(8) * 8
      for _ in 0..bits.number(32) & 0xffff { out.push(u8(bits.number(8))) }
    } else {
      inflate_block(edit bits, edit out, is_fixed: kind == 1)
    }
  }

  out
}

fn inflate_block(edit bits: Bits, edit out: List<u8>, is_fixed: Bool) {
  (literals, distances) = bits.codes(is_fixed)
  loop {
    symbol = bits.symbol(literals)
    if symbol == 256 { return }
    if symbol < 256 {
      out.push(u8(symbol))
      continue
    }

    length = if symbol == 285 { 258 } else { 3 + bits.amount(symbol - 257, 4) }
    distance_symbol = bits.symbol(distances)
    distance = 1 + bits.amount(distance_symbol, 2)
    for _ in 0..length { out.push(out[out.size - distance]) }
  }
}
