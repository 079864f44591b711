import random
import ./samples { assess_lines, calm_days, calm_lines, date, heron, later }

fn history_of(lines: Str) -> List<Period> { periods(assess_lines(lines).days, heron().cleanings) }

fn line_through(excesses: [F64], changes: [Change] = []) -> Line {
  first = date("2026-01-01")
  days = List.filled_by(excesses.size, i => UsableDay {
    date: later(first, i),
    excess: excesses[i],
    clean_kw: 1.0,
  })

  Line.fit(days, changes)
}

// The errors are 0.3, -0.9, 0.9 and -0.3, so their variance is 0.9.
test "the line and its margin are those worked out by hand" {
  line = line_through([1.0, 0.6, 3.2, 2.8])
  expect line.slope.is_near(0.8, 1e-12)
  expect line.at(date("2026-01-05")).is_near(3.9, 1e-12)
  expect line.margin(date("2026-01-05")).is_near(2.0 * (0.9 * (0.25 + 1.25)).sqrt(), 1e-12)

  fresh = Fresh { cleaned: date("2025-12-31"), excess: 0.0, day_count: 2 }
  expect line.margin(date("2026-01-05"), :measured(fresh)).is_near(2.0 * 1.8.sqrt(), 1e-12)
}

// The line is flat, and the errors' squares add up to 8 and their neighbors' products to 3.
test "errors that last widen the margin by what was worked out by hand" {
  line = line_through([1.0, 1.0, -1.0, -1.0, -1.0, -1.0, 1.0, 1.0])
  variance = 8.0 / 6.0 * (1.0 + 3.0 / 8.0) / (1.0 - 3.0 / 8.0)
  expect line.margin(date("2026-01-08"))
    .is_near(2.0 * (variance * (1.0 / 8.0 + 12.25 / 42.0)).sqrt(), 1e-12)
  expect line.slope_margin().is_near(2.0 * (variance / 42.0).sqrt(), 1e-12)
}

// Alone, the stretches' slopes are 0 and 1.4, and their spreads 2 and 5. The errors are 1, 0, -1,
// then -0.6, -0.2, 0.2, 0.6, whose squares add up to 2.8, and their neighbors' products to 0.8.
test "parallel lines and their margin are those worked out by hand" {
  line = line_through([5.0, 5.0, 5.0, 20.0, 21.4, 22.8, 24.2], [Change { at: 3, size: 17.1 }])
  expect line.slope.is_near(1.0, 1e-12)
  expect line.at(date("2026-01-08")).is_near(24.6, 1e-12)

  variance = 2.8 / 4.0 * (1.0 + 0.8 / 2.8) / (1.0 - 0.8 / 2.8)
  expect line.margin(date("2026-01-08"))
    .is_near(2.0 * (variance * (1.0 / 4.0 + 6.25 / 7.0)).sqrt(), 1e-12)
  expect line.slope_margin().is_near(2.0 * (variance / 7.0).sqrt(), 1e-12)
}

// The squares add up to 100, and the products to 95.
test "the variance is widened 19 times at most" {
  line = line_through(List.filled_by(100, day => if 25 <= day < 75 { -1.0 } else { 1.0 }))
  expect line.variance.is_near(100.0 / 98.0 * 19.0, 1e-9)
}

test "days that lie exactly on a line leave no margin" {
  expect line_through([0.25, 0.25, 0.25]).margin(date("2027-01-01")) == 0.0
}

test "the margin covers the truth nine times in ten, though errors last for days" {
  var rng = random.new(1), covered = 0
  for _ in 0..200 {
    var error = 0.0
    line = line_through(List.filled_by(120, day => {
      error = 0.7 * error + 0.02 * rng.normal()
      0.001 * F64(day) + error
    }))

    when = later(date("2026-01-01"), 150)
    covered += Int((line.at(when) - 0.15).abs() <= line.margin(when))
  }

  expect covered >= 180
}

test "each period is fitted to its own days" {
  [before, after] = history_of(
    calm_days(date("2026-01-12"), 35, day => 0.2 + 0.002 * F64(day))
      + calm_days(date("2026-02-17"), 30, day => 0.02 + 0.001 * F64(day))
  ) else panic("there are two cleanings")
  expect (before.days.size, after.days.size) == (35, 30)
  expect before.line is some(line) and line.slope.is_near(0.002, 1e-5)
  expect after.line is some(line) and line.slope.is_near(0.001, 1e-5)
  expect Baseline.of([before]) == :curves
  expect Baseline.of([before, after]).excess().is_near(0.0345, 0.001)
}

test "a day that's one reading short isn't usable, and 29 days aren't fitted" {
  period = history_of(
    calm_days(date("2026-03-01"), 29, _ => 0.2) + calm_lines(date("2026-04-01"), 239, 0.2)
  )[1]
  expect period.days.size == 29
  expect period.line is none
}

test "the baseline is from the latest cleaning with five usable days in the 30 after it" {
  earlier = calm_days(date("2025-01-07"), 5, _ => 0.01)
  seen =
    history_of(earlier + calm_days(date("2026-03-14"), 6, day => if day < 5 { 0.04 } else { 0.5 }))
  expect Baseline.of(seen).excess().is_near(0.04, 0.001)

  missed = history_of(earlier + calm_days(date("2026-03-15"), 6, _ => 0.04))
  expect Baseline.of(missed).excess().is_near(0.01, 0.001)
}

test "sudden changes are looked for only in a period with 30 usable days" {
  size = each(29, 30)
  lines = calm_days(date("2026-03-01"), size, day => if day < 15 { 0.0 } else { 0.3 })
  expect history_of(lines)[1].changes.size == size - 29
}

test "a cleaning that's on record isn't a sudden change" {
  lines = calm_days(date("2026-01-17"), 30, _ => 0.3) + calm_days(date("2026-02-17"), 30, _ => 0.0)
  expect history_of(lines).all(period => period.line is not none and period.changes.is_empty())
}

test "a rise in the log is sudden from 10 points, whatever the level before it" {
  level = each(0.0, 0.5)
  rise = each(0.0995, 0.1005)
  lines = calm_days(date("2026-03-01"), 30, day => if day < 15 { level } else { level + rise })
  expect history_of(lines)[1].changes.size == Int(rise > 0.1)
}

// Each stretch is long enough to be seen alone, and the ship may lie at anchor before it.
test "however the excess has jumped, the line ends at what the hull needs now" (seed: u32) {
  var rng = random.new(seed), days = List<Day>(), elapsed = 0, level = 0.5, truth = 0.0
  growth = 0.0005 * rng.float()
  for left in reverse 0..rng.between(2, 5) {
    level += (0.15 + 0.2 * rng.float()) * if rng.chance(0.5) { 1.0 } else { -1.0 }
    elapsed += rng.below(50)
    for _ in 0..rng.between(if left == 0 { 5 } else { 25 }, 60) {
      elapsed += rng.between(1, 3)
      truth = level + growth * F64(elapsed)
      days.push(Day {
        date: later(date("2026-01-01"), elapsed),
        used: 1000,
        excess_sum: 1000.0 * (truth + 0.004 * (rng.float() - 0.5)),
        clean_kw_sum: 1000.0,
      })
    }
  }

  line = Period.new(days, date("2026-01-01"), none).line else panic("it has 30 days")
  last = days[days.size - 1].date
  expect line.at(last).is_near(truth, 0.005) and line.margin(last) < 0.005
  expect line.slope.is_near(growth, 0.0002)
}
