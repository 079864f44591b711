import random
import ./readings { Reading, off_scale }

// The rules, a reading at a time, with its own numbers and none of the code's helpers.
fn plain_verdict(log: [Reading], at: Size) -> Verdict {
  own = log[at]
  if [own.speed, own.power, own.wind_speed, own.wind_angle, own.draft].has(missing) {
    return :missing_value
  }

  if not has_sane_motion(own) { return :out_of_range }
  if not (0 <= own.wind_speed <= 150_000) { return :out_of_range }
  if not (-180_000 <= own.wind_angle <= 360_000) { return :out_of_range }
  if not (500 <= own.draft <= 35_000) { return :out_of_range }
  if own.speed < 4000 { return :not_under_way }

  if is_stuck(log, at, each => each.speed, -10_000, 40_000)
      or is_stuck(log, at, each => each.power, -100_000_000, 100_000_000)
      or is_stuck(log, at, each => each.wind_speed, 0, 150_000)
      or is_stuck(log, at, each => each.wind_angle, -180_000, 360_000) {
    return :stuck_sensor
  }

  neighbors =
    log.filter(each => 1 <= (each.minute - own.minute).abs() <= 5 and has_sane_motion(each))
  for other in neighbors {
    if (other.speed - own.speed).abs() > 500 { return :maneuvering }
    if 10 * Int(other.power - own.power).abs() > own.power.abs() { return :maneuvering }
  }

  if neighbors.size < 3 { :isolated } else { :used }
}

fn has_sane_motion(reading: Reading) -> Bool {
  -10_000 <= reading.speed <= 40_000 and reading.power.abs() <= 100_000_000
}

fn is_stuck(log: [Reading], at: Size, sensor: fn(Reading) -> Int, low: Int, high: Int) -> Bool {
  own = sensor(log[at])
  for start in max(at - 59, 0)..min(at + 1, log.size - 59) {
    hour = log[start..start + 60]
    if hour.any(each => sensor(each) != own and low <= sensor(each) <= high) { continue }
    if hour.count(each => sensor(each) == own) >= 10 { return true }
  }

  false
}

// A steady ship, whose sensors flicker a little.
fn cruise(minutes: Size) -> List<Reading> {
  List.filled_by(minutes, i => Reading {
    line: i,
    minute: i32(i),
    speed: i32(12_000 + i % 2),
    power: i32(6_000_000 + i % 2),
    wind_speed: i32(14_000 + i % 2),
    wind_angle: i32(20_000 + i % 2),
    draft: 11_000,
  })
}

// Screens the log as two spans, as happens at midnight.
fn screened(log: [Reading], cut: Size = 0) -> List<Verdict> {
  var readings = Readings.new()
  for reading in log { readings.push(reading) }
  screen(readings, Span { start: 0, end: cut })
    + screen(readings, Span { start: cut, end: log.size })
}

// Values at and just past each limit, and each allowed change from a cruise.
const edges: [[Thousandths; 8]; 5] = [
  [-10_001, -10_000, 3999, 4000, 12_500, 12_501, 40_000, 40_001],
  [-100_000_001, -100_000_000, -5, 0, 6_600_000, 6_600_001, 100_000_000, 100_000_001],
  [-1, 0, 1, 14_000, 14_001, 60_000, 150_000, 150_001],
  [-180_001, -180_000, 0, 20_000, 20_001, 180_000, 360_000, 360_001],
  [0, 499, 500, 7000, 11_000, 14_000, 35_000, 35_001],
]

fn Reading.set(edit self, sensor: Int, value: Thousandths) {
  match sensor {
    0 => @speed = value
    1 => @power = value
    2 => @wind_speed = value
    3 => @wind_angle = value
    else => @draft = value
  }
}

test "the vector loops give the plain version's verdicts" (seed: u32, size: u8) {
  var rng = random.new(seed), log = cruise(size)
  for _ in 0..rng.below(8) {
    start = rng.below(log.size + 1)
    end = min(start + [1, 1, 3, 59, 60, 61, 130][rng.below(7)], log.size)
    sensor = rng.below(5)
    value: Thousandths = match rng.below(10) {
      8 => missing
      9 => off_scale
      edge => edges[sensor][edge]
    }

    for edit reading in log[start..end] { reading.set(sensor, value) }
  }

  (flaky, dropout_share) = (rng.below(5), [0.0, 0.0, 0.05, 0.8][rng.below(4)])
  for edit reading in log {
    if rng.chance(dropout_share) { reading.set(flaky, [missing, edges[flaky][7]][rng.below(2)]) }
  }

  kept_share = [1.0, 1.0, 0.9, 0.3][rng.below(4)]
  log.retain(_ => rng.chance(kept_share))
  expect screened(log, rng.below(log.size + 1))
    == List.filled_by(log.size, at => plain_verdict(log, at))
}

test "each sensor's limits are the plain version's" {
  var log = cruise(9)
  sensor = each(0..5)
  log[4].set(sensor, edges[sensor][each(0..8)])
  expect screened(log) == List.filled_by(log.size, at => plain_verdict(log, at))
}

test "a block is called plainly steady only within each limit" {
  var log = cruise(200)
  at = each(58, 59, 63, 64, 127, 128, 132, 133)
  sensor = each(0..2)
  log[at].set(sensor, edges[sensor][each(0..8)])
  expect screened(log) == List.filled_by(log.size, index => plain_verdict(log, index))
}

test "a cruise takes the quick path" {
  var readings = Readings.new()
  for reading in cruise(200) { readings.push(reading) }
  expect is_plainly_steady(readings, 64)
}

test "a change of speed masks five minutes on each side, if it's over half a knot" {
  var log = cruise(40)
  for edit reading in log[20..] { reading.speed += 499 }
  expect screened(log).all(verdict => verdict is :used)

  for edit reading in log[20..] { reading.speed += 3 }
  expect screened(log)
    == List.filled_by(40, i => if 15 <= i < 25 { Verdict.maneuvering } else { :used })
}

test "a sensor is stuck from its first repeat, wherever the run starts and midnight falls" {
  start = each(0, 1, 29, 30, 31)
  length = each(59, 60)
  var log = cruise(130)
  for edit reading in log[start..start + length] { reading.power = 6_000_002 }
  expect screened(log, each(0, start + 1, start + 59)).count(verdict => verdict is :stuck_sensor)
    == if length == 60 { 60 } else { 0 }
}

test "among dropouts, a value is stuck if it's there ten times in 60 readings" {
  (sensor, repeats) = (each(2, 3), each(9, 10))
  var log = cruise(130)
  for edit reading in log[30..90] { reading.set(sensor, missing) }
  for edit reading in log[50..50 + repeats] { reading.set(sensor, 15_000) }
  expect screened(log, each(0, 55)).count(verdict => verdict is :stuck_sensor)
    == if repeats == 10 { 10 } else { 0 }
}

test "a broken sensor doesn't make its neighbors look like maneuvering" {
  var log = cruise(5)
  log[2].power = off_scale
  expect screened(log) == [:used, :used, :out_of_range, :used, :used]
  expect screened(log[1..]) == [:isolated, :out_of_range, :isolated, :isolated]
}
