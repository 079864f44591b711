import random

// Each run is a number of days, and their excess in percent.
fn changes_in(runs: [(Size, F64)]) -> List<(Int, F64)> {
  excesses = runs.flat_map(((days, percent)) => List.filled(days, percent / 100.0))
  sudden_changes(excesses).map(change => (change.at, (change.size * 100.0).round_to(6)))
}

test "a change of 10 points is sudden, up or down, and a smaller one isn't" {
  level = F64(each(0..40))
  expect changes_in([(20, level), (20, level + 10.0)]) == [(20, 10.0)]
  expect changes_in([(20, level + 10.0), (20, level)]) == [(20, -10.0)]
  expect changes_in([(20, level), (20, level + 9.99)]) == []
}

test "a jump that's under five days old is missed, or understated and dated too early" {
  expect changes_in([(30, 0.0), (5, 30.0)]) == [(30, 30.0)]
  expect changes_in([(30, 0.0), (4, 30.0)]) == [(29, 24.0)]
  expect changes_in([(30, 0.0), (1, 30.0)]) == []
}

test "a change needs five days on each side" {
  expect changes_in([]) == [] and changes_in([(4, 0.0), (5, 50.0)]) == []
  expect changes_in([(5, 0.0), (5, 50.0)]) == [(5, 50.0)]
}

// With the days before the first cut, the second change would be 50 - 20 = 30 points.
test "each side of a change is searched with only its own days" {
  expect changes_in([(20, 0.0), (5, 40.0), (20, 50.0)]) == [(20, 45.0), (25, 10.0)]
}

// Every place from 15 to 20 has the five high days among its next ten.
test "of equal changes the earliest is taken, however their sums round" {
  level = F64(each(0..40))
  expect changes_in([(20, level), (5, level + 30.0), (20, level)])
    == [(15, 15.0), (20, 15.0), (25, -30.0)]
}

// The plain version, in whole points. Its means are in 2,520ths, which makes them exact.
fn plain_changes(points: [Int], first: Int = 0) -> List<(Int, Int)> {
  var place = 0, largest = 0
  for at in 0..points.size {
    (before, after) = (points[max(at - 10, 0)..at], points[at..min(at + 10, points.size)])
    if before.size < 5 or after.size < 5 { continue }
    size = after.sum() * 2520 / after.size - before.sum() * 2520 / before.size
    if size.abs() > largest.abs() {
      place = at
      largest = size
    }
  }

  if largest.abs() < 10 * 2520 { return [] }
  plain_changes(points[..place], first)
    + [(first + place, largest)]
    + plain_changes(points[place..], first + place)
}

test "the changes are those of the plain version" (seed: u32) {
  var rng = random.new(seed), points = List<Int>()
  noise = [1, 1, 3, 20][rng.below(4)]
  for _ in 0..rng.below(9) {
    level = 3 + 5 * rng.below(9)
    for _ in 0..rng.between(1, 25) { points.push(level + rng.below(noise)) }
  }

  found = sudden_changes(points.map(point => F64(point) / 100.0))
  expect found.map(change => (Int(change.at), (change.size * 252_000.0).round()))
    == plain_changes(points).map(((at, size)) => (at, F64(size)))
}
