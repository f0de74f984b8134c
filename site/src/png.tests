// Reads a downloaded photo's pixels, for the tests. It knows just the kind of PNG that a canvas
// writes, with four bytes to a pixel. RFC 2083 has the format, and RFC 1951 its compression.
import test_tabs { TestColor }
import cursor/low_bits { Reader }

pub type Picture { width: Int, bytes: List<u8> }

pub fn Picture.color_at(self, x: Int, y: Int) -> TestColor {
  at = (y * @width + x) * 4
  TestColor { r: @bytes[at], g: @bytes[at + 1], b: @bytes[at + 2], a: @bytes[at + 3] }
}

pub fn decode(file: [u8]) -> Picture {
  if file[24] != 8 or file[25] != 6 or file[28] != 0 { panic("this isn't a canvas's kind of PNG") }
  var packed = List<u8>(), at = 8
  while file.be32(at) is some(size) {
    if file[at + 4..at + 8] == "IDAT".bytes { packed.extend(file[at + 8..at + 8 + size]) }
    at += Int(size) + 12
  }

  width = Int(file.be32(16) else panic("a PNG starts with its width"))
  Picture { width, bytes: unfiltered(inflated(packed[2..]), width * 4) }
}

// A row starts with the kind of guess that's made from each byte's neighbors, and then has what
// must be added to each guess.
fn unfiltered(rows: [u8], row_size: Int) -> List<u8> {
  var bytes = List<u8>()
  for y, row in rows.chunks(row_size + 1) {
    for x in 0..row_size {
      left = if x >= 4 { Int(bytes[bytes.size - 4]) } else { 0 }
      above = if y > 0 { Int(bytes[bytes.size - row_size]) } else { 0 }
      corner = if x >= 4 and y > 0 { Int(bytes[bytes.size - row_size - 4]) } else { 0 }
      guess = match row[0] {
        0 => 0
        1 => left
        2 => above
        3 => (left + above) / 2
        else => nearest(left + above - corner, nearest(left + above - corner, left, above), corner)
      }

      bytes.push(u8.wrap(guess + row[x + 1]))
    }
  }

  bytes
}

fn nearest(goal: Int, first: Int, second: Int) -> Int {
  if (first - goal).abs() <= (second - goal).abs() { first } else { second }
}

// A Huffman code: how many symbols have each length, and the symbols from the shortest up.
type Code { counts: List<Int>, symbols: List<Int> }

fn Code.new(lengths: [Int]) -> Code {
  counts = List.filled_by(16, length => lengths.count(other => other == length))
  symbols = List.filled_by(lengths.size, symbol => symbol).sorted_by(symbol => lengths[symbol])
  Code { symbols: symbols[counts[0]..], counts }
}

fn Code.read(self, edit bits: Reader) -> Int {
  var rank = 0, passed = 0
  for count in @counts[1..] {
    rank = rank * 2 + bits.unsigned(1)
    if rank < count { return @symbols[passed + rank] }
    rank -= count
    passed += count
  }

  panic("no symbol has this code")
}

// A block has one code for bytes and the lengths of repeats, and another for their distances.
type Codes { symbols: Code, distances: Code }

fn fixed_codes() -> Codes {
  lengths = List.filled(144, 8) + List.filled(112, 9) + List.filled(24, 7) + List.filled(8, 8)
  Codes { symbols: Code(lengths), distances: Code(List.filled(30, 5)) }
}

fn read_codes(edit bits: Reader) -> Codes {
  first_count = bits.unsigned(5) + 257
  total = first_count + bits.unsigned(5) + 1
  order = [16, 17, 18, 0, 8, 7, 9, 6, 10, 5, 11, 4, 12, 3, 13, 2, 14, 1, 15]
  var small_lengths = List.filled(order.size, 0), lengths = List<Int>()
  for index in 0..bits.unsigned(4) + 4 { small_lengths[order[index]] = bits.unsigned(3) }
  small = Code(small_lengths)
  while lengths.size < total {
    match small.read(edit bits) {
      16 => lengths.grow_by(bits.unsigned(2) + 3, copy lengths[lengths.size - 1])
      17 => lengths.grow_by(bits.unsigned(3) + 3, 0)
      18 => lengths.grow_by(bits.unsigned(7) + 11, 0)
      length => lengths.push(length)
    }
  }

  Codes { symbols: Code(lengths[..first_count]), distances: Code(lengths[first_count..]) }
}

// Each `group` of symbols after the second takes one more bit to say which number it stands for.
fn read_number(edit bits: Reader, symbol: Int, group: Int) -> Int {
  if symbol < group { return symbol }
  extra = symbol / group - 1
  ((group + symbol % group) << extra) + bits.unsigned(extra)
}

fn inflated(packed: [u8]) -> List<u8> {
  var bits = low_bits.reader(packed), bytes = List<u8>()
  loop {
    is_last = bits.unsigned(1) == 1
    match bits.unsigned(2) {
      0 => read_plain_block(edit bits, edit bytes)
      1 => read_block(edit bits, fixed_codes(), edit bytes)
      else => {
        codes = read_codes(edit bits)
        read_block(edit bits, codes, edit bytes)
      }
    }

    if is_last { return bytes }
  }
}

fn read_plain_block(edit bits: Reader, edit bytes: List<u8>) {
  _ = bits.align()
  size = bits.unsigned(16)
  bits.skip(16)
  for _ in 0..size { bytes.push(u8(bits.unsigned(8))) }
}

fn read_block(edit bits: Reader, codes: Codes, edit bytes: List<u8>) {
  loop {
    symbol = codes.symbols.read(edit bits)
    if symbol == 256 { return }
    if symbol < 256 {
      bytes.push(u8(symbol))
      continue
    }

    length = if symbol == 285 { 258 } else { read_number(edit bits, symbol - 257, 4) + 3 }
    distance_symbol = codes.distances.read(edit bits)
    distance = read_number(edit bits, distance_symbol, 2) + 1
    for _ in 0..length { bytes.push(copy bytes[bytes.size - distance]) }
  }
}
