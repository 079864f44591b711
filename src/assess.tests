import random
import ./trend { min_readings_a_day }
import ./samples { assess_lines, calm_lines, date, judge, logbook_of, lines_of_every_verdict }

test "each reason catches its own readings" {
  tally = assess_lines(lines_of_every_verdict()).tally
  expect Verdict.all.map(verdict => tally.count(verdict))
    == [10, 1, 2, 3, 4, 5, 6, 7, 8, 60, 9, 3, 11, 12, 13]
}

test "a date is usable from the day after the first cleaning up to today" {
  (when, verdict) = each(
    ("2025-01-05", Verdict.before_first_cleaning),
    ("2025-01-06", :cleaning_day),
    ("2025-01-07", :used),
    ("2026-02-15", :used),
    ("2026-02-16", :cleaning_day),
    ("2026-02-17", :used),
    ("2026-12-01", :used),
    ("2026-12-02", :future),
  )
  expect assess_lines(calm_lines(date(when), 10, 0.1)).tally.count(verdict) == 10
}

test "however the log is damaged, each line that isn't blank is counted once" (seed: u32) {
  var rng = random.new(seed), log = copy lines_of_every_verdict().bytes
  for _ in 0..rng.below(200) {
    at = rng.below(log.size)
    log[at] = rng.choice("\n\r,\"-.e 019".bytes) else panic("there are choices")
  }

  assessment = assess_lines(log)
  expect assessment.tally.total() == log.split('\n').filter(line => not line.trim().is_empty()).size
  expect assessment.days.all(day => day.excess_sum.is_finite() and day.clean_kw_sum.is_finite())
}

test "a day's sums leave out its rejected readings" {
  [day] = assess_lines(
    calm_lines(date("2026-12-01"), 20, 0.1) + "2026-12-01 09:00,0,0,0,0,0\n"
  ).days else panic("there's one day")
  expect (day.excess_sum / 20.0 - 0.1).abs() < 0.001
  expect (day.clean_kw_sum / 20.0 - 4590.0).abs() < 1.0
}

test "readings on both sides of midnight are neighbors" {
  lines = ["2026-03-01 23:58", "2026-03-01 23:59", "2026-03-02 00:00", "2026-03-02 00:01"].map(
    when => "{when},11,4590,11,0,13.5\n"
  )
  expect assess_lines(lines.join("")).tally.count(:used) == 4
}

test "days end at midnight, and one with no readings is left out" {
  expect assess_lines("").days == []

  var lines = ""
  for minute in [0, 1439, 1440, 9000, 9001] {
    lines.add("{Moment.from_ms(minute * 60_000)},,,,,\n")
  }

  expect assess_lines(lines).days.map(day => day.date.day_number()) == [0, 1, 6]

  minutes = logbook_of(lines).readings.minute
  expect [0, 2, 3].map(start => day_from(minutes, start))
    == [Span { start: 0, end: 2 }, Span { start: 2, end: 3 }, Span { start: 3, end: 5 }]
}

test "a frozen wind sensor is stuck, though a cell is empty each hour" {
  var lines = ""
  for minute, line in calm_lines(date("2026-03-01"), 300, 0.2).lines() {
    var cells: List<Text> = line.split(',').map(cell => copy cell)
    cells[3] = if minute % 60 == 30 { "" } else { "7.7" }
    lines.add("{cells.join(",")}\n")
  }

  tally = assess_lines(lines).tally
  expect [Verdict.used, :stuck_sensor, :missing_value].map(each => tally.count(each)) == [0, 295, 5]
}

// A calm day on which one sensor often gives no value, at random or in a rhythm.
fn day_with_dropouts(seed: u32, is_frozen: Bool) -> Tally {
  var rng = random.new(seed), lines = ""
  sensor = rng.below(4)
  share = [0.0, 0.02, 0.3, 0.8][rng.below(4)]
  period = rng.between(2, 130)
  outage = [1, rng.below(period)][rng.below(2)]
  for minute in 0..1440 {
    var cells = ["11", "4590", "11", "0"].map(whole => "{whole}.{(minute % 400).zero_pad(3)}")
    if is_frozen { cells[sensor] = cells[sensor].cut('.').0 }
    if rng.chance(share) or minute % period < outage {
      cells[sensor] = ["", "NaN", "-999999", "999999"][rng.below(4)]
    }

    lines.add("{Moment.from_ms((29_538_720 + minute) * 60_000)},{cells.join(",")},13.5\n")
  }

  assess_lines(lines).tally
}

test "however a sensor drops out, it makes no usable day if it's frozen, and isn't stuck if not" (
  seed: u32,
) {
  expect day_with_dropouts(seed, is_frozen: true).count(:used) < min_readings_a_day
  expect day_with_dropouts(seed, is_frozen: false).count(:stuck_sensor) == 0
}
