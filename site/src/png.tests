// Reads the pictures that the page saves, for its tests. It knows only the kind of PNG that a
// canvas writes, with 8 bits each of red, green, blue and opacity.
import test_tabs { TestColor }

pub data Picture { width: Int, height: Int, bytes: List<u8> }

pub fn Picture.color_at(self, x: Int, y: Int) -> TestColor {
  at = 4 * (y * @width + x)
  TestColor { r: @bytes[at], g: @bytes[at + 1], b: @bytes[at + 2], a: @bytes[at + 3] }
}

pub fn read_png(file: [u8]) -> Picture {
  expect file[1..4] == "PNG".bytes and file[24] == 8 and file[25] == 6 and file[28] == 0
  var packed = List<u8>(), at = 8
  while at < file.size {
    end = at + 8 + number_at(file, at)
    if file[at + 4..at + 8] == "IDAT".bytes { packed.extend(file[at + 8..end]) }
    at = end + 4
  }

  (width, height) = (number_at(file, 16), number_at(file, 20))
  bytes = unfiltered(inflated(packed[2..]), 4 * width)
  expect bytes.size == 4 * width * height
  Picture { width, height, bytes }
}

fn number_at(file: [u8], at: Int) -> Int { Int(file.be32(at) else panic("the file is cut short")) }

// Each row begins with a byte that says how the rest were guessed from their neighbors.
fn unfiltered(rows: [u8], row_size: Int) -> List<u8> {
  var bytes = List<u8>()
  for y, row in rows.chunks(row_size + 1) {
    for x in 0..row_size {
      left = if x >= 4 { Int(bytes[bytes.size - 4]) } else { 0 }
      up = if y > 0 { Int(bytes[bytes.size - row_size]) } else { 0 }
      corner = if x >= 4 and y > 0 { Int(bytes[bytes.size - row_size - 4]) } else { 0 }
      guess = match row[0] {
        0 => 0
        1 => left
        2 => up
        3 => (left + up) / 2
        else => [left, up, corner].min_by(it => (left + up - corner - it).abs()) else 0
      }

      bytes.push(u8.wrap(Int(row[x + 1]) + guess))
    }
  }

  bytes
}

type Bits { bytes: [u8], at: Int = 0 }

fn Bits.number(edit self, count: Int) -> Int {
  var number = 0
  for i in 0..count {
    number += Int((@bytes[@at / 8] >> (@at % 8)) & 1) << i
    @at += 1
  }

  number
}

// A Huffman code, as the symbols that have each length, from 1 bit up.
fn code_of(lengths: [Int]) -> List<List<Int>> {
  symbols = List.filled_by(lengths.size, symbol => symbol)
  List.filled_by(15, i => symbols.filter(symbol => lengths[symbol] == i + 1))
}

fn Bits.symbol(edit self, code: [List<Int>]) -> Int {
  var rank = 0
  for symbols in code {
    rank = 2 * rank + @number(1)
    if rank < symbols.size { return symbols[rank] }
    rank -= symbols.size
  }

  panic("no symbol has that code")
}

// The lengths of a block's two codes: one for bytes and run lengths, and one for distances.
fn Bits.code_lengths(edit self) -> (List<Int>, List<Int>) {
  first = 257 + @number(5)
  count = first + 1 + @number(5)
  order = [16, 17, 18, 0, 8, 7, 9, 6, 10, 5, 11, 4, 12, 3, 13, 2, 14, 1, 15]
  var small = List.filled(19, 0), lengths = List<Int>()
  for i in 0..4 + @number(4) { small[order[i]] = @number(3) }
  code = code_of(small)
  while lengths.size < count {
    match @symbol(code) {
      16 => lengths.grow_by(3 + @number(2), lengths[lengths.size - 1])
      17 => lengths.grow_by(3 + @number(3), 0)
      18 => lengths.grow_by(11 + @number(7), 0)
      length => lengths.push(length)
    }
  }

  (lengths[..first], lengths[first..])
}

// Lengths and distances come in groups, each of which has one more extra bit than the last.
fn Bits.spread(edit self, symbol: Int, group: Int) -> Int {
  extra = symbol / group - 1
  if extra < 1 { symbol } else { ((group + symbol % group) << extra) + @number(extra) }
}

// Undoes DEFLATE, as in RFC 1951.
fn inflated(packed: [u8]) -> List<u8> {
  var bits = Bits { bytes: packed }, bytes = List<u8>(), is_last = false
  while not is_last {
    is_last = bits.number(1) == 1
    kind = bits.number(2)
    if kind == 0 {
      bits.at = 8 * bits.at.ceil_div(8)
      size = bits.number(32) & 0xffff
      for _ in 0..size { bytes.push(u8(bits.number(8))) }
      continue
    }

    (lengths, distance_lengths) = if kind == 1 {
      (List.filled_by(288, fixed_length), List.filled(30, 5))
    } else {
      bits.code_lengths()
    }

    (code, distances) = (code_of(lengths), code_of(distance_lengths))
    loop {
      symbol = bits.symbol(code)
      if symbol == 256 { break }
      if symbol < 256 {
        bytes.push(u8(symbol))
        continue
      }

      length = if symbol == 285 { 258 } else { 3 + bits.spread(symbol - 257, 4) }
      distance_symbol = bits.symbol(distances)
      distance = 1 + bits.spread(distance_symbol, 2)
      for _ in 0..length { bytes.push(bytes[bytes.size - distance]) }
    }
  }

  bytes
}

table fixed_length(symbol: Int) -> Int {
  144..=255 => 9
  256..=279 => 7
  else      => 8
}
