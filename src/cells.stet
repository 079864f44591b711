// Reads one column's cells from a block of lines, with a line in each lane of a vector.
//
// Lines are read backward, so the eight bytes before a cell's end have its last digit in a known
// place. Each function takes where the cells end, and finds their openers: the comma before each,
// or in the first column the line break. That's where the next column's cells end. It reads only
// the shapes that loggers usually write, and marks the other lanes as doubtful. What it writes for
// those means nothing, and may have wrapped.
part proofs/cells

import masks
import cpu/simd
import cpu/simd512
import ./readings { Minute, Thousandths, last_minute, minutes_per_day, off_scale }

// A window is some text, with a margin before it so that reading back from any offset is safe.
// There's always a line break at offset 0, which stops every search.
pub const margin = 40
pub const window_size = margin + 65_536
pub type Window = [u8; window_size]
pub type Offset = u16

pub const lanes = 16
pub const block_rows = 16
pub const block_lines = block_rows * lanes
pub type RowCount = Int where 0 <= it <= block_rows

// These have an item for each line of a block.
pub type Offsets = [Offset; block_lines]
pub type Values = [Thousandths; block_lines]
pub type Minutes = [Minute; block_lines]

// For each row of a block, a bit for each lane that's doubtful.
pub type Doubts = [u16; block_rows]

// Eight bytes for each lane. Byte 0 of a word is the last in the text.
type Words = [u64; lanes]
type WordBytes = [u8; 8 * lanes]

const ones: u64 = 0x0101_0101_0101_0101

inline fn bytes_of(words: Words) -> WordBytes {
  var bytes = [u8(0); 8 * lanes]
  for k in 0..lanes { bytes.store_le64(8 * k, words[k]) }
  bytes
}

inline fn words_by_lane(word_for: fn(masks.Lane16) -> u64) -> Words {
  var words = [u64(0); lanes]
  for k in 0..lanes { words[k] = word_for(k) }
  words
}

inline fn words_before(text: Window, ends: Offsets, row: Int) -> Words {
  require 0 <= row < block_rows

  words_by_lane(k => text.load_be64(margin - 8 + Int(ends[row * lanes + k])))
}

// Has 0xff for each byte that passes the test, and 0 for the others.
inline fn mark(words: Words, passes: fn(u8) -> Bool) -> Words {
  var bytes = bytes_of(words)
  for k in 0..8 * lanes {
    bytes[k] = if passes(bytes[k]) { 0xff } else { 0 }
  }

  words_by_lane(k => bytes.load_le64(8 * k))
}

// Has 0xff for each byte below the first that's marked, or for all of them if none is.
inline fn below(marks: u64) -> u64 { (marks -% 1) & ~marks }

// Returns how far each byte is over its limit.
inline fn overshoot(words: Words, limits: u64) -> Words {
  var bytes = bytes_of(words)
  most = bytes_of([limits; lanes])
  for k in 0..8 * lanes { bytes[k] = bytes[k].saturating_sub(most[k]) }
  words_by_lane(k => bytes.load_le64(8 * k))
}

// Multiplies the bytes by their weights and adds them in pairs, and does the same with the pairs.
inline fn weigh(words: Words, byte_weights: u64, pair_weights: u64) -> [i32; 2 * lanes] {
  bytes = bytes_of(words)
  small = bytes_of([byte_weights; lanes])
  large = bytes_of([pair_weights; lanes])
  var pairs = [i16(0); 4 * lanes], factors = [i16(0); 4 * lanes], halves = [i32(0); 2 * lanes]
  for k in 0..4 * lanes {
    sum = i32(bytes[2 * k]) * i32(i8.wrap(small[2 * k]))
      + i32(bytes[2 * k + 1]) * i32(i8.wrap(small[2 * k + 1]))
    pairs[k] = i16(sum.clamp(-32_768, 32_767))  // as the instruction does
  }

  for k in 0..4 * lanes { factors[k] = i16.wrap(large.load_le16(2 * k)) }
  for k in 0..2 * lanes {
    halves[k] =
      (i32(pairs[2 * k]) * i32(factors[2 * k])) +% (i32(pairs[2 * k + 1]) * i32(factors[2 * k + 1]))
  }

  halves
}

// The number whose digits are a word's bytes.
inline fn number_of(digits: Words) -> [u32; lanes] {
  halves = weigh(digits, 0x0a01_0a01_0a01_0a01, 0x0064_0001_0064_0001)
  var narrow = [i16(0); 2 * lanes], numbers = [u32(0); lanes]
  for k in 0..2 * lanes { narrow[k] = i16.wrap(halves[k]) }
  for k in 0..lanes {
    numbers[k] = u32.wrap(i32(narrow[2 * k]) + i32(narrow[2 * k + 1]) * 10_000)
  }

  numbers
}

pub type Places = Int where 0 <= it <= 3

// What makes thousandths of a number's digits, by how many are after its point.
const scales: [u32; 4] = [1000, 100, 10, 1]

// Reads numbers of up to seven characters, with up to three after the point, such as -12.345.
// It's quickest where they have no sign and `usual_places` digits after the point.
pub simd fn read_values(
  text: Window,
  opener: u8,
  usual_places: Places,
  rows: RowCount,
  ends: Offsets,
  edit openers: Offsets,
  edit values: Values,
) -> Doubts {
  simd512.enable()
  simd.enable_gathers()

  // A usual cell is compared with 000000, 00000.0, 0000.00 or 000.000, and has at least its end.
  point: u64 = if usual_places == 0 { 0 } else { u64(0xff) << (8 * usual_places) }
  usual_shape = (ones * '0') ^ (point & (ones * ('0' ^ '.')))
  usual_limits = (ones * 9) & ~point
  usual_fraction = below(point)
  shortest = (u64(0x100) << (8 * usual_places)) - 1
  too_long: u64 = if usual_places == 0 { 0xffff << 48 } else { 0xff << 56 }

  // Each pass fetches the next row's words, so that they've arrived by the time they're needed.
  var doubts = [u16(0); block_rows], next = [u64(0); lanes]
  for row in -1..rows {
    words = next
    next = words_before(text, ends, (row + 1) % block_rows)
    if row < 0 { continue }
    first = row * lanes
    stops = mark(words, byte => byte == opener)
    cell = words_by_lane(k => below(stops[k]))
    for k in 0..lanes {
      openers[first + k] = ends[first + k] -% u16(cell[k].count_ones() / 8 + 1)
    }

    digits = words_by_lane(k => (words[k] ^ usual_shape) & (cell[k] | shortest))
    faults = overshoot(digits, usual_limits)
    if masks.bitmask_x16(k => (faults[k] | (cell[k] & too_long)) != 0) == 0 {
      numbers = number_of(words_by_lane(k => close_up(digits[k], usual_fraction)))
      for k in 0..lanes {
        values[first + k] = i32(min(numbers[k] *% scales[usual_places], off_scale))
      }
    } else {
      doubts[row] = read_any_places(words, stops, edit values[first..first + lanes])
    }
  }

  doubts
}

// Closes the gap that the point leaves above the `fraction` bytes.
inline fn close_up(digits: u64, fraction: u64) -> u64 {
  (digits & fraction) | ((digits >> 8) & ~fraction)
}

inline fn read_any_places(words: Words, stops: Words, edit values: [Thousandths]) -> u16 {
  require values.size == lanes

  // Byte 0 has to be a digit, so it's never taken for a stop, a sign or a point.
  cell = words_by_lane(k => below(stops[k]) | 0xff)
  dashes = mark(words, byte => byte == '-')
  signs = words_by_lane(k => dashes[k] & (stops[k] >> 8) & cell[k] & ~0xff)
  dots = mark(words, byte => byte == '.')
  fractions = words_by_lane(k => below(dots[k] & cell[k] & 0xffff_ff00))
  digits =
    words_by_lane(k => close_up((words[k] ^ (ones * '0')) & cell[k] & ~signs[k], fractions[k]))
  faults = overshoot(digits, 0x0000_0909_0909_0909)

  numbers = number_of(digits)
  var places = [u32(0); lanes], negative = [u32(0); lanes]
  for k in 0..lanes { places[k] = u32(fractions[k].count_ones()) / 8 % 4 }
  for k in 0..lanes { negative[k] = u32(signs[k].count_ones()) }
  for k in 0..lanes {
    size = i32(min(numbers[k] *% scales[Int(places[k])], off_scale))
    values[k] = if negative[k] != 0 { -size } else { size }
  }

  masks.bitmask_x16(k => (faults[k] | (cell[k] >> 56)) != 0)
}

// What the times of one day look like: one that was read in full, with its clock left open. The
// pattern is padded to whole words at the front.
pub type TimeShape {
  size: u16,  // of the cell and its opener
  word_count: Int where 1 <= it <= margin / 8,
  words: [WordShape; margin / 8],
  midnight: Minute,
} where midnight <= last_minute - minutes_per_day

type WordShape { expected: u64 = 0, limits: u64 = 0, byte_weights: u64 = 0, pair_weights: u64 = 0 }

// Takes a cell with its opener and any quotes, and the time that it was parsed as.
pub fn TimeShape.of(cell: [u8], minute: Minute) -> TimeShape? {
  clock = if cell.get(1) == '"' { 13 } else { 12 }
  if not (clock + 5 <= cell.size <= margin) or cell[clock + 2] != ':' { return none }
  since_midnight = 60 * (try cell[clock..clock + 2].parse_digits(10))
    + (try cell[clock + 3..clock + 5].parse_digits(10))
  midnight = try Minute.of(Int(minute) - since_midnight)
  if midnight > last_minute - minutes_per_day { return none }

  var shape = TimeShape {
    size: u16(cell.size),
    word_count: cell.size.ceil_div(8),
    words: [WordShape { limits: ~u64(0) }; margin / 8],
    midnight,
  }

  for at, byte in cell { shape.expect_at(at, byte, 0) }
  shape.expect_digit(clock, 2, 10, 60)
  shape.expect_digit(clock + 1, 9, 1, 60)
  shape.expect_digit(clock + 3, 5, 10, 1)
  shape.expect_digit(clock + 4, 9, 1, 1)
  if cell.get(clock + 5) == ':' {
    // A leap second belongs to the next minute.
    if cell.get(clock + 6) is not some('0'..='5') { return none }
    shape.expect_at(clock + 6, '0', 5)
    shape.expect_at(clock + 7, '0', 9)
    if cell.get(clock + 8) == '.' {
      for at in clock + 9..cell.skip(clock + 9, digit) { shape.expect_at(at, '0', 9) }
    }
  }

  shape
}

const digit = ascii_set("0123456789")

// The cell's byte `at` may be `byte`, or if that's '0', any digit up to `limit`.
fn TimeShape.expect_at(edit self, at: Int, byte: u8, limit: u8) {
  back = Int(@size) - 1 - at
  shift = 8 * (back % 8)
  edit word = @words[back / 8]
  word.expected = (word.expected & ~(u64(0xff) << shift)) | (u64(byte) << shift)
  word.limits = (word.limits & ~(u64(0xff) << shift)) | (u64(limit) << shift)
}

// The colon keeps an hour's digit from sharing a pair of bytes with a minute's.
fn TimeShape.expect_digit(edit self, at: Int, limit: u8, weight: u8, unit: u8) {
  @expect_at(at, '0', limit)
  back = Int(@size) - 1 - at
  edit word = @words[back / 8]
  word.byte_weights |= u64(weight) << (8 * (back % 8))
  word.pair_weights |= u64(unit) << (16 * (back % 8 / 2))
}

// Reads the times that have this shape, from row `start` up to the first row that has a doubt.
// Returns that row and its doubts. It writes nothing for a doubtful lane, so a row can be tried
// again with another shape.
pub simd fn read_times(
  text: Window,
  shape: TimeShape,
  start: RowCount,
  rows: RowCount,
  ends: Offsets,
  edit openers: Offsets,
  edit minutes: Minutes,
) -> (RowCount, u16) {
  simd512.enable()
  simd.enable_gathers()

  for row in start..rows {
    first = row * lanes
    var faults = [u64(0); lanes], halves = [i32(0); 2 * lanes]
    for index in 0..shape.word_count {
      word = shape.words[index]
      earlier = text[margin - 8 - 8 * index..]
      digits = words_by_lane(k => earlier.load_be64(Int(ends[first + k])) ^ word.expected)
      over = overshoot(digits, word.limits)
      for k in 0..lanes { faults[k] |= over[k] }
      weighed = weigh(digits, word.byte_weights, word.pair_weights)
      for k in 0..2 * lanes { halves[k] = halves[k] +% weighed[k] }
    }

    var clocks = [u32(0); lanes], wrong = [u32(0); lanes]
    for k in 0..lanes { clocks[k] = u32.wrap(halves[2 * k] +% halves[2 * k + 1]) }
    for k in 0..lanes { wrong[k] = u32.wrap(faults[k] | (faults[k] >> 32)) }
    for k in 0..lanes {
      clocks[k] = if wrong[k] == 0 { clocks[k] } else { minutes_per_day }
    }

    for k in 0..lanes {
      minute = shape.midnight + i32(min(clocks[k], minutes_per_day))
      minutes[first + k] = if clocks[k] < minutes_per_day { minute } else { minutes[first + k] }
    }

    for k in 0..lanes {
      opener = ends[first + k] -% shape.size
      openers[first + k] = if clocks[k] < minutes_per_day { opener } else { openers[first + k] }
    }

    doubts = masks.bitmask_x16(k => clocks[k] >= minutes_per_day)
    if doubts != 0 { return (row, doubts) }
  }

  (rows, 0)
}

// The bytes that an unquoted cell can't hold, each at the index of its own low four bits.
const specials: [u8; 16] = [1, 0, '"', 0, 0, 0, 0, 0, 0, 0, '\n', 0, ',', '\r', 0, 0]

// Passes over cells that aren't needed. Any cell will do, unless it has a quote inside it.
pub simd fn skip_cells(
  text: Window,
  opener: u8,
  rows: RowCount,
  ends: Offsets,
  edit openers: Offsets,
) -> Doubts {
  simd512.enable()
  simd.enable_gathers()

  var doubts = [u16(0); block_rows]
  for row in 0..rows {
    first = row * lanes
    var at = [u16(0); lanes]
    for k in 0..lanes { at[k] = ends[first + k] }
    found = go_back_to(text, edit at, byte => byte == specials[Int(byte & 15)])
    for k in 0..lanes { openers[first + k] = at[k] -% 1 }
    doubts[row] = masks.bitmask_x16(k => found[k] != u64(opener))
    if doubts[row] == 0 { continue }

    quoted = masks.bitmask_x16(k => (found[k] == '"') & (at[k] == ends[first + k]))
    for k in 0..lanes {
      at[k] = if (quoted >> k) & 1 != 0 { at[k] -% 1 } else { 1 }
    }

    _ = go_back_to(text, edit at, byte => (byte == '"') | (byte == '\n'))
    before = words_by_lane(k => text.load_be64(margin - 8 + Int(at[k])))
    opened = masks.bitmask_x16(k => (before[k] & 0xffff) == (u64(opener) << 8 | '"'))
    for k in 0..lanes {
      openers[first + k] = if (opened >> k) & 1 != 0 { at[k] -% 2 } else { openers[first + k] }
    }

    doubts[row] &= ~opened
  }

  doubts
}

// Moves each offset back until the byte before it is a stop, and returns those bytes.
inline fn go_back_to(text: Window, edit at: [Offset; lanes], is_stop: fn(u8) -> Bool) -> Words {
  loop {
    words = words_by_lane(k => text.load_be64(margin - 8 + Int(at[k])))
    stops = mark(words, is_stop)
    passed = words_by_lane(k => u64(below(stops[k]).count_ones()))
    for k in 0..lanes { at[k] = at[k] -% u16(passed[k] / 8) }
    if masks.bitmask_x16(k => stops[k] == 0) == 0 {
      return words_by_lane(k => (words[k] >> Int(passed[k] & 63)) & 0xff)
    }
  }
}

// The offset where a line begins, if the first begins at `start` and they end at `breaks`.
pub spec fn start_of(line: Int, start: Int, breaks: [Offset]) -> Int {
  if 0 < line <= breaks.size { breaks[line - 1] + 1 } else { start }
}

spec fn is_break(text: Window, at: Int) -> Bool { 0 <= at < 65_536 and text[margin + at] == '\n' }

pub spec fn lacks_breaks(text: Window, start: Int, end: Int) -> Bool {
  every at in start..end { not is_break(text, at) }
}

// These are the first line breaks from `start` on, and they're before `end`.
pub spec fn are_first_breaks(text: Window, start: Int, end: Int, breaks: [Offset]) -> Bool {
  every line in 0..breaks.size {
    start <= start_of(line, start, breaks) <= breaks[line] < end
      and is_break(text, breaks[line])
      and lacks_breaks(text, start_of(line, start, breaks), breaks[line])
  }
}

// Finds the first line breaks in `start..end`, up to a block of them, and returns how many.
pub simd fn find_breaks(text: Window, start: Size, end: Size, edit breaks: Breaks) -> Int {
  require start <= end <= 65_536
  claim 0 <= result <= block_lines and are_first_breaks(text, start, end, breaks[..result])
  claim result > 0 or lacks_breaks(text, start, end)

  simd512.enable()

  var count: Size = 0, at = start
  while count < block_lines and at + 64 <= end {
    invariant count <= breaks.size
      and at <= end
      and are_all_breaks(text, start, at, breaks[..count])

    var found = masks.bitmask_x64(k => text[margin + at + k] == '\n')

    // Two are written whether they're there or not, since a branch on that would be unpredictable.
    next = count + found.count_ones()
    prove is_listed_up_to(found, text, start, at, breaks, next)
    for k in 0..2 {
      invariant is_listed_up_to(found, text, start, at, breaks, next)
      invariant min(count + k, next) + found.count_ones() == next

      spec before = breaks
      breaks[count + k] = u16.wrap(at + masks.first_set_bit(found))
      proof lists_one_more(found, text, start, at, before, breaks, next, count + k)
      found = masks.clear_first_set_bit(found)
    }

    var extra = count + 2
    while found != 0 {
      invariant is_listed_up_to(found, text, start, at, breaks, next)
      invariant min(extra, next) + found.count_ones() == next

      spec before = breaks
      breaks[extra] = u16(at + masks.first_set_bit(found))
      proof lists_one_more(found, text, start, at, before, breaks, next, extra)
      found = masks.clear_first_set_bit(found)
      extra += 1
    }

    (count, at) = (next, at + 64)
  }

  while count < block_lines and at < end {
    invariant count <= breaks.size
      and at <= end
      and are_all_breaks(text, start, at, breaks[..count])

    breaks[count] = u16(at)
    count += Int(text[margin + at] == '\n')
    at += 1
  }

  min(count, block_lines)
}

// Whether the byte after each of these breaks is above the space, as no blank line's first byte is.
pub simd fn begin_with_text(text: Window, breaks: [Offset]) -> Bool {
  claim if result {
    every at in breaks { at == 65_535 or text[margin + at + 1] > ' ' }
  }

  simd512.enable()
  simd.enable_gathers()

  var first: Size = 0
  while first + lanes <= breaks.size {
    var starts = [u16(0); lanes], words = [u32(0); lanes]
    for k in 0..lanes { starts[k] = breaks[first + k] +% 1 }
    for k in 0..lanes {
      words[k] = u32.wrap(text.load_le32(margin - 3 + Int(starts[k])))
    }

    if masks.bitmask_x16(k => words[k] >> 24 <= ' ') != 0 { return false }
    first += lanes
  }

  breaks[first..].all(at => text[margin + Int(at +% 1)] > ' ')
}

pub type Breaks = [Offset; block_lines + 64]
