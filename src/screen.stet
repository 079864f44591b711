// Masks out bad sensors and maneuvering, which needs no knowledge of the ship. The loops use `&`
// and `|` so that they have no branches, and compile to vector instructions.
import cpu/simd512
import ./logbook { rises }
import ./readings { Readings, Span, Thousandths, beyond, missing, off_scale }
import ./verdict { Verdict, any_used, are_judged }

const slowest_under_way: i32 = 4000

// What a working sensor can give. Anything else, such as an empty cell, is a dropout.
data Limits { low: i32, high: i32 }

inline fn Limits.beyond(self, value: Thousandths) -> i32 { beyond(value, @low, @high) }

inline fn Limits.has(self, value: Thousandths) -> Bool { @beyond(value) == 0 }

// A ship that goes astern logs a negative speed and power.
const speed_limits = Limits { low: -10_000, high: 40_000 }
const power_limits = Limits { low: -100_000_000, high: 100_000_000 }
const wind_speed_limits = Limits { low: 0, high: 150_000 }
const wind_angle_limits = Limits { low: -180_000, high: 360_000 }
const draft_limits = Limits { low: 500, high: 35_000 }

// A sensor is stuck if it gives only one value, apart from dropouts, in this many readings in a
// row. Draft is exempt, since it's often typed in once for a whole voyage.
const stuck_run = 60

// It has to give the value this often among them, or the last reading before an outage would be
// stuck. Nine in every 60 are too few to make a usable day.
const min_repeats = 10

// A reading is compared with its neighbors, which are those up to this many minutes either side.
const reach = 5
const min_neighbors: u32 = 3
const max_speed_change: u32 = 500
const max_power_change_divisor: u32 = 10

// Returns a verdict for each reading in `span`. Those that pass are `:used`, for now.
pub fn screen(readings: Readings, span: Span) -> List<Verdict> {
  require span.end <= readings.size()
  proved require rises(readings.minute)
  claim result.size == span.size() and are_judged(result)

  var verdicts = List.filled(span.size(), Verdict.used)
  check_sensors(readings, span, edit verdicts)
  if not any_used(verdicts) { return verdicts }

  reject_stuck(readings.speed, speed_limits, span, edit verdicts)
  reject_stuck(readings.power, power_limits, span, edit verdicts)
  reject_stuck(readings.wind_speed, wind_speed_limits, span, edit verdicts)
  reject_stuck(readings.wind_angle, wind_angle_limits, span, edit verdicts)
  reject_unsteady(readings, span, edit verdicts)
  verdicts
}

pub const max_reach = stuck_run - 1

pub table Direction | step: Int {
  earlier           | -1
  later             | 1
}

// How many readings past the one at `index` bear on its verdict, or on those on its other side.
// They're its neighbors, and any run of one value as far as the reading that ends it.
pub fn reach_from(readings: Readings, index: Size, direction: Direction) -> Size {
  require 0 <= index + direction.step * max_reach < readings.size(), index < readings.size()
  claim result <= max_reach

  engine = max(
    run_from(readings.speed, speed_limits, index, direction),
    run_from(readings.power, power_limits, index, direction),
  )
  wind = max(
    run_from(readings.wind_speed, wind_speed_limits, index, direction),
    run_from(readings.wind_angle, wind_angle_limits, index, direction),
  )
  max(engine, wind).clamp(reach, max_reach)
}

// How many readings from `index` on, up to `stuck_run`, come before the sensor's second value.
inline fn run_from(
  values: [Thousandths],
  limits: Limits,
  index: Size,
  direction: Direction,
) -> Size {
  var seen: Thousandths? = none
  for run in 0..stuck_run {
    value = values[index + direction.step * run]
    if not limits.has(value) { continue }
    if seen is some(other) and other != value { return run }
    seen = value
  }

  stuck_run
}

inline fn motion_beyond(speed: Thousandths, power: Thousandths) -> i32 {
  speed_limits.beyond(speed) | power_limits.beyond(power)
}

inline fn is_motion_in_range(speed: Thousandths, power: Thousandths) -> Bool {
  motion_beyond(speed, power) == 0
}

simd fn check_sensors(readings: Readings, span: Span, edit verdicts: [Verdict]) {
  require span.end <= readings.size(), verdicts.size == span.size()
  claim are_judged(verdicts)

  simd512.enable()

  speed = readings.speed[span.start..span.end]
  power = readings.power[span.start..span.end]
  wind_speed = readings.wind_speed[span.start..span.end]
  wind_angle = readings.wind_angle[span.start..span.end]
  draft = readings.draft[span.start..span.end]
  for i in 0..verdicts.size {
    // No value is lower than `missing`.
    lowest = min(min(min(speed[i], power[i]), min(wind_speed[i], wind_angle[i])), draft[i])
    out_of_range = motion_beyond(speed[i], power[i])
      | wind_speed_limits.beyond(wind_speed[i])
      | wind_angle_limits.beyond(wind_angle[i])
      | draft_limits.beyond(draft[i])
    verdicts[i] = if lowest == missing {
      :missing_value
    } else if out_of_range != 0 {
      :out_of_range
    } else if speed[i] < slowest_under_way {
      :not_under_way
    } else {
      :used
    }
  }
}

// Slides a window of `stuck_run` readings over the span. It's read backward from its end, and jumps
// past the first change of value that it finds, so most of a working sensor's values aren't read.
fn reject_stuck(values: [Thousandths], limits: Limits, span: Span, edit verdicts: [Verdict]) {
  require span.end <= values.size, verdicts.size == span.size()
  claim if are_judged(old verdicts) { are_judged(verdicts) }

  last_end = min(span.end + max_reach, values.size)
  var end = max(span.start + 1, stuck_run)
  while end <= last_end {
    run = run_from(values, limits, end - 1, :earlier)
    if run < stuck_run {
      end += stuck_run - run
      continue
    }

    start = end - stuck_run
    if values[start..end].count(value => limits.has(value)) >= min_repeats {
      latest = values[end - 1]
      while end < last_end and values[end] == latest and limits.has(latest) { end += 1 }
      for index in max(start, span.start)..min(end, span.end) {
        edit verdict = verdicts[index - span.start]
        if verdict is :used { verdict = :stuck_sensor }
      }
    }

    end += 1
  }
}

// Steadiness is judged a block at a time, with a margin that holds its readings' neighbors. There's
// at most one reading a minute, so every neighbor is within `reach` indexes too.
const block = 64
const margin = 8
const padded = margin + block + margin

simd fn reject_unsteady(readings: Readings, span: Span, edit verdicts: [Verdict]) {
  require span.end <= readings.size(), verdicts.size == span.size()
  claim if are_judged(old verdicts) { are_judged(verdicts) }

  simd512.enable()

  for start in span.start..span.end by block {
    if is_plainly_steady(readings, start) { continue }
    count = min(block, span.end - start)
    edit own = verdicts[start - span.start..start - span.start + count]
    if any_used(own) {
      verdict.add_reasons(edit own, steadiness(readings, start)[..count])
    }
  }
}

// True if the padded block lacks two minutes at most, and no two of its readings differ.
inline fn is_plainly_steady(readings: Readings, start: Size) -> Bool {
  first = start - margin
  if first < 0 or first + padded > readings.size() { return false }

  (slowest, fastest) = extremes(readings.speed[first..first + padded])
  (weakest, strongest) = extremes(readings.power[first..first + padded])
  (readings.minute[first + padded - 1] - readings.minute[first] < padded + 2)
    & is_motion_in_range(slowest, weakest)
    & is_motion_in_range(fastest, strongest)
    & (Int(fastest) - slowest <= max_speed_change)
    & (max_power_change_divisor * (Int(strongest) - weakest) <= weakest)
}

inline fn extremes(values: [Thousandths]) -> (Thousandths, Thousandths) {
  require values.size == padded

  var least: [Thousandths; 16] = [off_scale; 16], most: [Thousandths; 16] = [-off_scale; 16]
  for row in 0..padded / 16 {
    for k in 0..16 { least[k] = min(least[k], values[16 * row + k]) }
    for k in 0..16 { most[k] = max(most[k], values[16 * row + k]) }
  }

  var low: Thousandths = off_scale, high: Thousandths = -off_scale
  for k in 0..16 { low = min(low, least[k]) }
  for k in 0..16 { high = max(high, most[k]) }
  (low, high)
}

// Compares each reading of the block with each of its neighbors.
simd fn steadiness(readings: Readings, start: Size) -> [Verdict; block] {
  require start < readings.size()
  claim are_judged(result)

  simd512.enable()

  // A reading that's absent or out of range is moved to a time that's near no other.
  var minute: [Placed; padded] = [nowhere; padded]
  var speed: [Thousandths; padded] = [0; padded], power: [Thousandths; padded] = [0; padded]
  from = max(start - margin, 0)
  to = min(start + block + margin, readings.size())
  (first, last) = (from + margin - start, to + margin - start)
  speed[first..last].copy_from(readings.speed[from..to])
  power[first..last].copy_from(readings.power[from..to])
  for i, given in readings.minute[from..to] { minute[first + i] = given }
  for i in 0..padded {
    minute[i] = if is_motion_in_range(speed[i], power[i]) { minute[i] } else { nowhere }
  }

  var counts = [u32(0); block], differs = [u32(0); block]
  for row in 0..block / 16 {
    own = margin + 16 * row

    // How many neighbors each reading has, and the most that one of them differs from it.
    var neighbors = [u32(0); 16], speed_change = [u32(0); 16], power_change = [u32(0); 16]
    for step in 0..2 * reach {
      other = own + step - reach + Int(step >= reach)
      for k in 0..16 {
        is_neighbor = (minute[own + k] - minute[other + k]).abs() <= u32(reach)
        speeds = max(speed_change[k], (speed[own + k] - speed[other + k]).abs())
        powers = max(power_change[k], (power[own + k] - power[other + k]).abs())
        speed_change[k] = if is_neighbor { speeds } else { speed_change[k] }
        power_change[k] = if is_neighbor { powers } else { power_change[k] }

        // It never passes 2 * reach. A plain + would put a guard in the vector loop.
        neighbors[k] = neighbors[k] +% u32(is_neighbor)
      }
    }

    for k in 0..16 {
      counts[16 * row + k] = neighbors[k]
      differs[16 * row + k] = u32(speed_change[k] > max_speed_change)
        | u32(power_change[k] > power[own + k].abs() / max_power_change_divisor)
    }
  }

  var verdicts = [Verdict.used; block]
  for i in 0..block {
    verdicts[i] = if differs[i] != 0 {
      :maneuvering
    } else if counts[i] < min_neighbors {
      :isolated
    } else {
      :used
    }
  }

  verdicts
}

// A minute, or one long before the first.
type Placed = i32 where nowhere <= it <= readings.last_minute
const nowhere = -100
