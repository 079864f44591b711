// Reads the shapes of cell that loggers usually write, eight bytes at a time. For anything else,
// or too near the end of the text, these return none and leave the cell to the general parser.
// They stop where the shape ends, so the caller has to see that the cell ends there too.
import time
import ./readings { Minute, Thousandths, minutes_per_day }

const ones: u64 = 0x0101_0101_0101_0101

// Turns each digit's byte into its value.
inline fn load_digits(text: [u8], at: Size) -> u64 { text.load_le64(at) ^ (ones * '0') }

// Sets the top bit of each byte that's over 9.
inline fn non_digits(word: u64) -> u64 {
  (((word & (ones * 0x7f)) + ones * 0x76) | word) & (ones * 0x80)
}

inline fn byte_of(word: u64, index: Int) -> Int { Int((word >> (8 * index)) & 0xff) }

// The number whose eight digits are the word's bytes, lowest byte first.
inline fn value_of(digits: u64) -> u64 {
  pairs = ((digits *% (10 * 256 + 1)) >> 8) & 0x00ff_00ff_00ff_00ff
  quads = ((pairs *% (100 * 65_536 + 1)) >> 16) & 0x0000_ffff_0000_ffff
  (quads *% (10_000 * 4_294_967_296 + 1)) >> 32
}

const scales: [u64; 4] = [1000, 100, 10, 1]

// Reads a number such as -123.456, with up to six digits before the point and three after it.
// Returns it and its end.
pub inline fn quick_value(text: [u8], start: Size) -> (Thousandths, Size)? {
  if start + 9 > text.size { return none }
  is_negative = text[start] == '-'
  at = start + Int(is_negative)
  word = load_digits(text, at)
  stops = non_digits(word)
  whole = stops.trailing_zeros() / 8
  if whole == 0 or whole > 6 { return none }

  has_point = text[at + whole] == '.'
  size = if has_point { (stops & (stops -% 1)).trailing_zeros() / 8 } else { whole }
  places = size - whole - Int(has_point)
  if places > 3 { return none }

  // Close the gap that the point leaves, and shift out whatever follows the digits.
  before_point = (u64(1) << (8 * whole)) - 1
  digits = (word & before_point) | ((word >> 8) & ~before_point)
  value = i32(value_of(digits <<% (64 - 8 * (whole + places))) * scales[places])
  (if is_negative { -value } else { value }, at + size)
}

// Remembers the last date that it read, since that changes only once in 1,440 lines.
pub type QuickClock { head: u64 = 0, tail: u16 = 0, midnight: Minute? = none }

pub fn QuickClock.new() -> QuickClock { QuickClock {} }

// Reads 2026-01-31T23:59, or that with :59 or :59Z after it. Returns the minute and the end.
pub inline fn QuickClock.read(edit self, text: [u8], at: Size) -> (Minute, Size)? {
  if at + 20 > text.size { return none }
  if text.load_le64(at) != @head or text.load_le16(at + 8) != @tail { @set_date(text[at..at + 10]) }
  midnight = try @midnight
  if text[at + 10] is not 'T' | ' ' or text[at + 13] != ':' { return none }

  clock = load_digits(text, at + 11)
  has_seconds = text[at + 16] == ':'
  digit_places: u64 = if has_seconds { 0x8080_0080_8000_8080 } else { 0x0000_0080_8000_8080 }
  if (non_digits(clock) & digit_places) != 0 { return none }

  hour = 10 * byte_of(clock, 0) + byte_of(clock, 1)
  minute = 10 * byte_of(clock, 3) + byte_of(clock, 4)
  if hour > 23 or minute > 59 or (has_seconds and byte_of(clock, 6) > 5) { return none }
  size = if has_seconds { 19 + Int(text[at + 19] == 'Z') } else { 16 }
  (i32(midnight + 60 * hour + minute), at + size)
}

fn QuickClock.set_date(edit self, text: [u8]) {
  require text.size == 10

  @head = text.load_le64(0)
  @tail = text.load_le16(8)
  @midnight = if time.Date.parse(text) is some(date) {
    Minute.of(date.day_number() * minutes_per_day)
  } else {
    none
  }
}
