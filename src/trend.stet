// Fits a straight line to the excess power between each cleaning and the next, with a step at each
// sudden change. It's fitted to days and not to minutes, since a day's minutes share one sea and so
// one error.
part proofs/trend

import time
import ./assess { Day }
import ./changes { Change, sudden_changes }

pub const min_readings_a_day = 240
pub const min_days = 30

// A hull counts as freshly cleaned for this many days, and it takes a few to measure it.
const fresh_days = 30
const min_fresh_days = 5

// Caps the correction for days that resemble the day before, which has no limit as that nears 1.
const max_correlation = 0.9

// The means of a day that has enough used readings.
pub data UsableDay { date: time.Date, excess: F64, clean_kw: F64 }

// The line of a period's last stretch, which is its days since the latest sudden change.
pub type Line {
  pub readonly slope: F64,  // for each day
  center: Point,
  day_count: F64,
  day_spread: F64,  // the sum of every day's squared distance from the center of its own stretch
  variance: F64,    // of one day about its line, widened as if the days were independent
}

data Point { day: F64, excess: F64 }

fn number(date: time.Date) -> F64 { F64(date.day_number()) }

fn center_of(days: [UsableDay]) -> Point {
  Point {
    day: days.sum(day => number(day.date)) / F64(days.size),
    excess: days.sum(day => day.excess) / F64(days.size),
  }
}

fn offsets_from_center(days: [UsableDay]) -> List<Point> {
  center = center_of(days)
  days.map(day => Point { day: number(day.date) - center.day, excess: day.excess - center.excess })
}

// Least squares, with one slope, and a level for each stretch between the changes. The days must
// be in order, with no date twice.
fn Line.fit(days: [UsableDay], changes: [Change] = []) -> Line {
  require days.size >= changes.size + 3

  var offsets = List<Point>(), start: Size = 0
  for change in changes {
    offsets.append(offsets_from_center(days[start..change.at]))
    start = change.at
  }

  last_stretch = days[start..]
  offsets.append(offsets_from_center(last_stretch))
  day_spread = offsets.sum(offset => offset.day.powi(2))
  slope = offsets.sum(offset => offset.day * offset.excess) / day_spread

  // A current or a swell lasts for days, so the days hold less evidence than their count suggests.
  errors = offsets.map(offset => offset.excess - slope * offset.day)
  squares = errors.sum(error => error * error)
  var products = 0.0
  for i in 1..errors.size { products += errors[i - 1] * errors[i] }
  correlation = if products > 0.0 { min(products / squares, max_correlation) } else { 0.0 }
  degrees_of_freedom = F64(days.size - 2 - changes.size)
  variance = squares / degrees_of_freedom * (1.0 + correlation) / (1.0 - correlation)
  Line {
    slope,
    center: center_of(last_stretch),
    day_count: F64(last_stretch.size),
    day_spread,
    variance,
  }
}

pub fn Line.at(self, date: time.Date) -> F64 {
  @center.excess + @slope * (number(date) - @center.day)
}

// Two standard errors of `at(date)`, less `baseline`.
pub fn Line.margin(self, date: time.Date, baseline: Baseline = :curves) -> F64 {
  of_baseline = if baseline is :measured(fresh) { 1.0 / F64(fresh.day_count) } else { 0.0 }
  of_line = 1.0 / @day_count + (number(date) - @center.day).powi(2) / @day_spread
  2.0 * (@variance * (of_line + of_baseline)).sqrt()
}

// Two standard errors of the slope.
pub fn Line.slope_margin(self) -> F64 { 2.0 * (@variance / @day_spread).sqrt() }

// The time from one cleaning to the next, or to the end of the log.
pub type Period {
  pub readonly cleaned: time.Date,
  pub readonly days: List<UsableDay>,
  pub readonly changes: List<Change>,
  pub readonly line: Line?,
}
  claim (@line is not none) == (@days.size >= 30)
  claim every day in @days { day.date > @cleaned }
  claim identical(@changes, changes_in(@days))
  claim identical(@line, trend_of(@days, @changes))

fn changes_in(days: [UsableDay]) -> List<Change> {
  if days.size >= min_days { sudden_changes(days.map(day => day.excess)) } else { [] }
}

fn trend_of(days: [UsableDay], changes: [Change]) -> Line? {
  if days.size >= min_days { Line.fit(days, changes) } else { none }
}

// The numbers in claims are written out, so that a slip in a constant can't change them too.
spec fn is_usable(day: Day, after: time.Date, before: time.Date?) -> Bool {
  day.date > after and not (before is some(end) and day.date >= end) and day.used >= 240
}

pub spec fn usable_days(days: [Day], after: time.Date, before: time.Date?) -> [UsableDay] {
  days.filter(day => is_usable(day, after, before)).map(day => UsableDay {
    date: day.date,
    excess: day.excess_sum / F64(day.used),
    clean_kw: day.clean_kw_sum / F64(day.used),
  })
}

// It has the usable days between the two cleanings, and no others.
pub spec fn Period.is_of(self, days: [Day], cleaned: time.Date, next_cleaning: time.Date?) -> Bool {
  @cleaned == cleaned and identical(@days, usable_days(days, cleaned, next_cleaning))
}

pub fn Period.new(days: [Day], cleaned: time.Date, next_cleaning: time.Date?) -> Period {
  claim result.is_of(days, cleaned, next_cleaning)

  var usable = List<UsableDay>()
  for day in days {
    is_within = day.date > cleaned and not (next_cleaning is some(next) and day.date >= next)
    if is_within and day.used >= min_readings_a_day {
      usable.push(UsableDay {
        date: day.date,
        excess: day.excess_sum / F64(day.used),
        clean_kw: day.clean_kw_sum / F64(day.used),
      })
    }
  }

  changes = changes_in(usable)
  Period { cleaned, line: trend_of(usable, changes), changes, days: usable }
}

pub spec fn is_history(history: [Period], days: [Day], cleanings: [time.Date]) -> Bool {
  history.size == cleanings.size
    and every i, period in history { period.is_of(days, cleanings[i], cleanings.get(i + 1)) }
}

// Returns a period for each cleaning.
pub fn periods(days: [Day], cleanings: [time.Date]) -> List<Period> {
  claim is_history(result, days, cleanings)

  var history = List<Period>()
  for i, cleaned in cleanings {
    history.push(Period.new(days, cleaned, cleanings.get(i + 1)))
  }

  history
}

// The excess that a cleaning leaves behind. Measuring it keeps worn paint, or a meter that reads
// high, from being sold as fouling. If the log saw no fresh hull, the curves are taken at their
// word.
pub type Baseline = curves | measured(Fresh)
pub data Fresh { cleaned: time.Date, excess: F64, day_count: Size }

pub fn Baseline.of(history: [Period]) -> Baseline {
  claim identical(result, baseline_of(history))

  for at, period in reverse history {
    invariant identical(baseline_of(history), baseline_of(history[..at]))

    if period.was_seen_fresh() {
      return :measured(Fresh.of(period.cleaned, period.early_days()))
    }
  }

  :curves
}

fn Period.early_days(self) -> List<UsableDay> {
  claim identical(result, @fresh())

  @days.filter(day => time.days_between(@cleaned, day.date) <= fresh_days)
}

pub fn Period.was_seen_fresh(self) -> Bool {
  claim result == (@fresh().size >= 5)

  @early_days().size >= min_fresh_days
}

fn Fresh.of(cleaned: time.Date, days: [UsableDay]) -> Fresh {
  Fresh { cleaned, excess: days.sum(day => day.excess) / F64(days.size), day_count: days.size }
}

spec fn is_fresh(date: time.Date, cleaned: time.Date) -> Bool {
  time.epoch_day(date) - time.epoch_day(cleaned) <= 30
}

pub spec fn Period.fresh(self) -> [UsableDay] { @days.filter(day => is_fresh(day.date, @cleaned)) }

pub spec fn baseline_of(history: [Period]) -> Baseline {
  latest = history.last() else return :curves
  if latest.fresh().size >= 5 { return :measured(Fresh.of(latest.cleaned, latest.fresh())) }
  baseline_of(history[..history.size - 1])
}

// A day since the last cleaning, or one that shows the hull fresh from an earlier one.
pub spec fn still_matters(day: Day, cleanings: [time.Date]) -> Bool {
  (cleanings.last() is some(latest) and day.date > latest)
    or any cleaned in cleanings { day.date > cleaned and is_fresh(day.date, cleaned) }
}

pub fn Baseline.excess(self) -> F64 {
  if self is :measured(fresh) { fresh.excess } else { 0.0 }
}
