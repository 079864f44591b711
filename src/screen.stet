// Masks out bad sensors and maneuvering, which needs no knowledge of the ship. The loops use `&`
// and `|` so that they have no branches, and compile to vector instructions.
import ./logbook { Span }
import ./readings { Readings, Thousandths, missing }
import ./verdict { Verdict }

const slowest_under_way: i32 = 4000

// A sensor is stuck if it gives the same value in this many readings in a row. Draft is exempt,
// since it's often typed in once for a whole voyage.
const stuck_run = 60

// A reading is compared with its neighbors, which are those up to this many minutes either side.
const reach = 5
const min_neighbors: u32 = 3
const max_speed_change: u32 = 500
const max_power_change_divisor: u32 = 10

// Returns a verdict for each reading in `span`. Those that pass are `:used`, for now.
pub fn screen(readings: Readings, span: Span) -> List<Verdict> {
  require span.end <= readings.size()

  var verdicts = List.filled(span.size(), Verdict.used)
  check_sensors(readings, span, edit verdicts)
  reject_stuck(readings.speed, span, edit verdicts)
  reject_stuck(readings.power, span, edit verdicts)
  reject_stuck(readings.wind_speed, span, edit verdicts)
  reject_stuck(readings.wind_angle, span, edit verdicts)
  reject_unsteady(readings, span, edit verdicts)
  verdicts
}

pub const max_reach = stuck_run - 1

pub table Direction | step: Int {
  earlier           | -1
  later             | 1
}

// How many readings past the one at `index` bear on its verdict, or on those on its other side.
// They're its neighbors, and any run of equal values as far as the reading that ends it.
pub fn reach_from(readings: Readings, index: Size, direction: Direction) -> Size {
  require 0 <= index + direction.step * max_reach < readings.size(), index < readings.size()

  var farthest: Size = reach
  for values in [readings.speed[..], readings.power, readings.wind_speed, readings.wind_angle] {
    var run = 1
    while run < max_reach and values[index + direction.step * run] == values[index] { run += 1 }
    farthest = max(farthest, run)
  }

  farthest
}

inline fn is_within(value: Thousandths, low: Thousandths, high: Thousandths) -> Bool {
  (low <= value) & (value <= high)
}

// A ship that goes astern logs negative values.
inline fn is_motion_in_range(speed: Thousandths, power: Thousandths) -> Bool {
  is_within(speed, -10_000, 40_000) & is_within(power, -100_000_000, 100_000_000)
}

simd fn check_sensors(readings: Readings, span: Span, edit verdicts: [Verdict]) {
  require span.end <= readings.size(), verdicts.size == span.size()

  speed = readings.speed[span.start..span.end]
  power = readings.power[span.start..span.end]
  wind_speed = readings.wind_speed[span.start..span.end]
  wind_angle = readings.wind_angle[span.start..span.end]
  draft = readings.draft[span.start..span.end]
  for i in 0..verdicts.size {
    is_missing = (speed[i] == missing)
      | (power[i] == missing)
      | (wind_speed[i] == missing)
      | (wind_angle[i] == missing)
      | (draft[i] == missing)
    is_in_range = is_motion_in_range(speed[i], power[i])
      & is_within(wind_speed[i], 0, 150_000)
      & is_within(wind_angle[i], -180_000, 360_000)
      & is_within(draft[i], 500, 35_000)
    verdicts[i] = if is_missing {
      :missing_value
    } else if not is_in_range {
      :out_of_range
    } else if speed[i] < slowest_under_way {
      :not_under_way
    } else {
      :used
    }
  }
}

// A long run has to cover two probes in a row, so the values between probes are seldom read.
fn reject_stuck(values: [Thousandths], span: Span, edit verdicts: [Verdict]) {
  require span.end <= values.size, verdicts.size == span.size()

  stride = stuck_run / 2
  first = max(span.start - stuck_run, 0)
  limit = min(span.end + stuck_run, values.size)
  var probe = first
  while probe + stride < limit {
    var from = probe, to = probe + 1
    if values[probe] == values[probe + stride] {
      while from > first and values[from - 1] == values[probe] { from -= 1 }
      while to < limit and values[to] == values[probe] { to += 1 }
    }

    if to - from >= stuck_run {
      for index in max(from, span.start)..min(to, span.end) {
        edit verdict = verdicts[index - span.start]
        if verdict is :used { verdict = :stuck_sensor }
      }
    }

    probe = max(to, probe + stride)
  }
}

// There's at most one reading a minute, so every neighbor is within `reach` indexes too.
simd fn reject_unsteady(readings: Readings, span: Span, edit verdicts: [Verdict]) {
  require span.end <= readings.size(), verdicts.size == span.size()

  // How many neighbors each reading has, and how many of those differ from it.
  var neighbors = List.filled(verdicts.size, u32(0)), changes = List.filled(verdicts.size, u32(0))
  for offset in -reach..=reach {
    start = max(span.start, -offset)
    end = min(span.end, readings.size() - offset)
    if offset == 0 or start >= end { continue }
    compare(
      motion(readings, start, end),
      motion(readings, start + offset, end + offset),
      edit neighbors[start - span.start..end - span.start],
      edit changes[start - span.start..end - span.start],
    )
  }

  var steadiness = List.filled(verdicts.size, Verdict.used)
  for i in 0..verdicts.size {
    steadiness[i] = if changes[i] > 0 {
      :maneuvering
    } else if neighbors[i] < min_neighbors {
      :isolated
    } else {
      :used
    }
  }

  verdict.add_reasons(edit verdicts, steadiness)
}

type Motion { minute: [readings.Minute], speed: [Thousandths], power: [Thousandths] }
  where speed.size == minute.size, power.size == minute.size

inline fn motion(readings: Readings, start: Int, end: Int) -> Motion {
  Motion {
    minute: readings.minute[start..end],
    speed: readings.speed[start..end],
    power: readings.power[start..end],
  }
}

// Counts `other[i]` if it's a neighbor of `own[i]`, and again if its speed or power differs.
inline fn compare(own: Motion, other: Motion, edit neighbors: [u32], edit changes: [u32]) {
  require own.minute.size == neighbors.size, other.minute.size == neighbors.size
  require changes.size == neighbors.size

  for i in 0..neighbors.size {
    is_neighbor = ((own.minute[i] - other.minute[i]).abs() <= u32(reach))
      & is_motion_in_range(other.speed[i], other.power[i])
    differs = ((own.speed[i] - other.speed[i]).abs() > max_speed_change)
      | ((own.power[i] - other.power[i]).abs() > own.power[i].abs() / max_power_change_divisor)

    // Neither count passes 2 * reach. A plain + would put a guard in the vector loop.
    neighbors[i] = neighbors[i] +% u32(is_neighbor)
    changes[i] = changes[i] +% u32(is_neighbor & differs)
  }
}
