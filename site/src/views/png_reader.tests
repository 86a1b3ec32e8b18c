// Reads back the kind of PNG that a canvas writes, so that a test can look at a saved file. This
// copy of Stet has no library for PNG (RFC 2083) or for its compression (RFC 1951).
import test_tabs { TestColor }

pub type Png { pub readonly width: Int, pub readonly height: Int, rows: List<u8> }

pub fn Png.new(file: [u8]) -> Png {
  // Each pixel is four bytes, and the rows aren't interlaced.
  require file[1..].starts_with("PNG") and file[24..29] == [8, 6, 0, 0, 0]

  var packed = List<u8>(), at = 8
  while at < file.size {
    size = number_at(file, at)
    if file[at + 4..].starts_with("IDAT") { packed.extend(file[at + 8..at + 8 + size]) }
    at += size + 12
  }

  rows = inflated(packed[2..])
  var png = Png { width: number_at(file, 16), height: number_at(file, 20), rows }
  for y in 0..png.height { png.unfilter(y) }
  png
}

pub fn Png.color_at(self, x: Int, y: Int) -> TestColor {
  at = y * @row_size() + 1 + 4 * x
  TestColor { r: @rows[at], g: @rows[at + 1], b: @rows[at + 2], a: @rows[at + 3] }
}

fn number_at(file: [u8], at: Int) -> Int { Int(file.be32(at) else panic("the file is whole")) }

fn Png.row_size(self) -> Int { 1 + 4 * @width }

// A row's first byte says how each of the others was guessed from its neighbours.
fn Png.unfilter(edit self, y: Int) {
  size = @row_size()
  start = y * size
  for at in start + 1..start + size {
    has_left = at > start + 4
    left: Int = if has_left { @rows[at - 4] } else { 0 }
    above: Int = if y > 0 { @rows[at - size] } else { 0 }
    corner: Int = if has_left and y > 0 { @rows[at - size - 4] } else { 0 }
    guess = match @rows[start] {
      0 => 0
      1 => left
      2 => above
      3 => (left + above) / 2
      else => [left, above, corner].min_by(it => (left + above - corner - it).abs()) else left
    }

    @rows[at] = u8.wrap(guess + @rows[at])
  }
}

type Bits { bytes: [u8], at: Int = 0 }

fn Bits.next(edit self, count: Int) -> Int {
  var number = 0
  for place in 0..count {
    number |= ((Int(@bytes[@at / 8]) >> (@at % 8)) & 1) << place
    @at += 1
  }

  number
}

// A Huffman code, as the symbols whose codes are one bit long, then two, and so on.
type Code { by_length: List<List<Int>> }

fn Code.new(lengths: [Int]) -> Code {
  var by_length = List.filled(15, List<Int>())
  for symbol, length in lengths {
    if length > 0 { by_length[length - 1].push(symbol) }
  }

  Code { by_length }
}

fn Bits.symbol(edit self, code: Code) -> Int {
  var rank = 0
  for symbols in code.by_length {
    rank = 2 * rank + @next(1)
    if rank < symbols.size { return symbols[rank] }
    rank -= symbols.size
  }

  panic("the bits spell a symbol")
}

// A block has one code for its bytes and the lengths of its repeats, and one for their distances.
fn Bits.codes(edit self) -> (Code, Code) {
  (first, second, listed) = (@next(5) + 257, @next(5) + 1, @next(4) + 4)
  order = [16, 17, 18, 0, 8, 7, 9, 6, 10, 5, 11, 4, 12, 3, 13, 2, 14, 1, 15]
  var code_lengths = [0; 19], lengths = List<Int>()
  for symbol in order[..listed] { code_lengths[symbol] = @next(3) }
  code = Code(code_lengths)
  while lengths.size < first + second {
    symbol = @symbol(code)
    lengths.append(match symbol {
      16 => List.filled(3 + @next(2), lengths[lengths.size - 1])
      17 => List.filled(3 + @next(3), 0)
      18 => List.filled(11 + @next(7), 0)
      else => [symbol]
    })
  }

  (Code(lengths[..first]), Code(lengths[first..]))
}

fn fixed_codes() -> (Code, Code) {
  lengths = List.filled(144, 8) + List.filled(112, 9) + List.filled(24, 7) + List.filled(8, 8)
  (Code(lengths), Code(List.filled(30, 5)))
}

// A length or a distance takes one more bit after each `group` of symbols.
fn Bits.amount(edit self, symbol: Int, group: Int) -> Int {
  if symbol < group { return symbol }
  extra = symbol / group - 1
  ((group + symbol % group) << extra) + @next(extra)
}

fn inflated(packed: [u8]) -> List<u8> {
  var bits = Bits { bytes: packed }, bytes = List<u8>(), is_last = false
  while not is_last {
    is_last = bits.next(1) == 1
    kind = bits.next(2)
    if kind == 0 {
      bits.at = 8 * bits.at.ceil_div(8)
      for _ in 0..bits.next(32) % 65_536 { bytes.push(u8(bits.next(8))) }
      continue
    }

    (code, distance_code) = if kind == 1 { fixed_codes() } else { bits.codes() }
    loop {
      symbol = bits.symbol(code)
      if symbol == 256 { break }
      if symbol < 256 {
        bytes.push(u8(symbol))
        continue
      }

      length = if symbol == 285 { 258 } else { 3 + bits.amount(symbol - 257, 4) }
      distance_symbol = bits.symbol(distance_code)
      distance = 1 + bits.amount(distance_symbol, 2)
      for _ in 0..length { bytes.push(bytes[bytes.size - distance]) }
    }
  }

  bytes
}
