// The log's readings, stored a column at a time so that vector loops can run over them.
import time

// Sensor values are whole thousandths of their unit. That keeps a comparison such as "changed by
// more than half a knot" exact, where floats would settle a tie by rounding.
pub type Thousandths = i32 where -off_scale <= it <= off_scale

// Stands for any number of a million or more, which is beyond every sensor's range.
pub const off_scale = 1_000_000_000

// Stands for a cell that is empty or isn't a number.
pub const missing: i32 = -1_000_000_000

pub fn thousandths_of(number: F64) -> Thousandths {
  thousandths = (number * 1000.0).round().to_int(1 - off_scale, off_scale - 1) else return off_scale
  i32(thousandths)
}

// It's 0 if the value is within the limits. A vector loop can join several of these with `|` and
// test them once, which costs much less than joining as many Bools.
pub inline fn beyond(value: Thousandths, low: i32, high: i32) -> i32 {
  value ^ min(max(value, low), high)
}

pub const minutes_per_day = 1440

// Minutes since 1970, up to the end of the year 4999.
pub type Minute = i32 where 0 <= it <= last_minute
pub const last_minute = 1_106_685 * minutes_per_day - 1

pub fn date_of(minute: Minute) -> time.Date {
  claim time.epoch_day(result) == minute / 1440

  time.Date.from_day_number(Int(minute) / minutes_per_day)
}

pub data Reading {
  line: Int,
  minute: Minute,
  speed: Thousandths,       // knots through the water
  power: Thousandths,       // kW at the shaft
  wind_speed: Thousandths,  // knots, as felt on board
  wind_angle: Thousandths,  // degrees off the bow, as felt on board
  draft: Thousandths,       // meters
}

// The readings from index `start` up to, but not including, `end`.
pub data Span { start: Size, end: Size } where start <= end

pub fn Span.size(self) -> Size { @end - @start }

pub type Readings {
  pub readonly line: List<Int> = [],
  pub readonly minute: List<Minute> = [],
  pub readonly speed: List<Thousandths> = [],
  pub readonly power: List<Thousandths> = [],
  pub readonly wind_speed: List<Thousandths> = [],
  pub readonly wind_angle: List<Thousandths> = [],
  pub readonly draft: List<Thousandths> = [],
}
  claim @minute.size == @line.size, @speed.size == @line.size, @power.size == @line.size
  claim @wind_speed.size == @line.size, @wind_angle.size == @line.size, @draft.size == @line.size

pub Readings is Equal

pub fn Readings.new() -> Readings { Readings {} }

pub fn Readings.size(self) -> Size { @line.size }

pub fn Readings.push(edit self, reading: Reading) {
  @line.push(reading.line)
  @minute.push(reading.minute)
  @speed.push(reading.speed)
  @power.push(reading.power)
  @wind_speed.push(reading.wind_speed)
  @wind_angle.push(reading.wind_angle)
  @draft.push(reading.draft)
}

pub fn Readings.reserve(edit self, more: Size) {
  @line.reserve_exact(more)
  @minute.reserve_exact(more)
  @speed.reserve_exact(more)
  @power.reserve_exact(more)
  @wind_speed.reserve_exact(more)
  @wind_angle.reserve_exact(more)
  @draft.reserve_exact(more)
}

pub fn Readings.extend(edit self, from: Readings, start: Size, end: Size) {
  require start <= end <= from.size()

  @line.extend(from.line[start..end])
  @minute.extend(from.minute[start..end])
  @speed.extend(from.speed[start..end])
  @power.extend(from.power[start..end])
  @wind_speed.extend(from.wind_speed[start..end])
  @wind_angle.extend(from.wind_angle[start..end])
  @draft.extend(from.draft[start..end])
}

pub fn Readings.into_lines(take self) -> List<Int> { take @line }

// Adds the readings of consecutive lines.
pub simd fn Readings.extend_from(
  edit self,
  first_line: Size,
  minute: [Minute],
  speed: [Thousandths],
  power: [Thousandths],
  wind_speed: [Thousandths],
  wind_angle: [Thousandths],
  draft: [Thousandths],
) {
  require speed.size == minute.size, power.size == minute.size, draft.size == minute.size
  require wind_speed.size == minute.size, wind_angle.size == minute.size
  claim @minute == old @minute + minute
  claim every line: Int {
    @line.count_of(line)
      == (old @line).count_of(line) + Int(first_line <= line < first_line + minute.size)
  }

  for index in 0..minute.size { @line.push(first_line + index) }
  @minute.extend(minute)
  @speed.extend(speed)
  @power.extend(power)
  @wind_speed.extend(wind_speed)
  @wind_angle.extend(wind_angle)
  @draft.extend(draft)
}

pub fn Readings.copy_items(edit self, from: Size, to: Size, count: Size) {
  require from + count <= @size(), to + count <= @size()

  @line.copy_items(from, to, count)
  @minute.copy_items(from, to, count)
  @speed.copy_items(from, to, count)
  @power.copy_items(from, to, count)
  @wind_speed.copy_items(from, to, count)
  @wind_angle.copy_items(from, to, count)
  @draft.copy_items(from, to, count)
}

pub fn Readings.remove_range(edit self, start: Size, end: Size) {
  require start <= end <= @size()

  @line.remove_range(start, end)
  @minute.remove_range(start, end)
  @speed.remove_range(start, end)
  @power.remove_range(start, end)
  @wind_speed.remove_range(start, end)
  @wind_angle.remove_range(start, end)
  @draft.remove_range(start, end)
}

// Keeps the readings at these indexes, in this order.
pub fn Readings.pick(edit self, indexes: [Int]) {
  @line = indexes.map(index => @line[index])
  @minute = indexes.map(index => @minute[index])
  @speed = indexes.map(index => @speed[index])
  @power = indexes.map(index => @power[index])
  @wind_speed = indexes.map(index => @wind_speed[index])
  @wind_angle = indexes.map(index => @wind_angle[index])
  @draft = indexes.map(index => @draft[index])
}
