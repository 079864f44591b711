// Fits a straight line to the excess power between each cleaning and the next. It's fitted to
// days and not to minutes, since a day's minutes share one sea and so one error.
import time
import ./assess { Day }

pub const min_readings_a_day = 240
pub const min_days = 30

// A hull counts as freshly cleaned for this many days, and it takes a few to measure it.
const fresh_days = 30
const min_fresh_days = 5

// Caps the correction for days that resemble the day before, which has no limit as that nears 1.
const max_correlation = 0.9

// The means of a day that has enough used readings.
pub data UsableDay { date: time.Date, excess: F64, clean_kw: F64 }

pub type Line {
  pub readonly slope: F64,  // for each day
  center_day: F64,
  center_excess: F64,
  day_count: F64,
  day_spread: F64,  // the sum of the days' squared distances from center_day
  variance: F64,    // of one day about the line, widened as if the days were independent
}

fn number(date: time.Date) -> F64 { F64(date.day_number()) }

// Least squares. The days must be in order, with no date twice.
fn Line.fit(days: [UsableDay]) -> Line {
  require days.size >= 3

  day_count = F64(days.size)
  center_day = days.sum(day => number(day.date)) / day_count
  center_excess = days.sum(day => day.excess) / day_count
  day_spread = days.sum(day => (number(day.date) - center_day).powi(2))
  slope =
    days.sum(day => (number(day.date) - center_day) * (day.excess - center_excess)) / day_spread

  // A current or a swell lasts for days, so the days hold less evidence than their count suggests.
  errors = days.map(day => day.excess - center_excess - slope * (number(day.date) - center_day))
  squares = errors.sum(error => error * error)
  var products = 0.0
  for i in 1..errors.size { products += errors[i - 1] * errors[i] }
  correlation = if products > 0.0 { min(products / squares, max_correlation) } else { 0.0 }
  variance = squares / (day_count - 2.0) * (1.0 + correlation) / (1.0 - correlation)
  Line { slope, center_day, center_excess, day_count, day_spread, variance }
}

pub fn Line.at(self, date: time.Date) -> F64 {
  @center_excess + @slope * (number(date) - @center_day)
}

// Two standard errors of `at(date)`, less `baseline`.
pub fn Line.margin(self, date: time.Date, baseline: Baseline = :curves) -> F64 {
  of_baseline = if baseline is :measured(fresh) { 1.0 / F64(fresh.day_count) } else { 0.0 }
  of_line = 1.0 / @day_count + (number(date) - @center_day).powi(2) / @day_spread
  2.0 * (@variance * (of_line + of_baseline)).sqrt()
}

// The time from one cleaning to the next, or to the end of the log.
pub type Period {
  pub readonly cleaned: time.Date,
  pub readonly days: List<UsableDay>,
  pub readonly line: Line?,
}
  claim (@line is not none) == (@days.size >= 30)

// The numbers in claims are written out, so that a slip in a constant can't change them too.
pub spec fn usable_days(days: [Day], after: time.Date, before: time.Date?) -> Int {
  days.count(
    day => day.date > after and not (before is some(end) and day.date >= end) and day.used >= 240
  )
}

pub fn Period.new(days: [Day], cleaned: time.Date, next_cleaning: time.Date?) -> Period {
  claim result.days.size == usable_days(days, cleaned, next_cleaning)

  var usable = List<UsableDay>()
  for day in days {
    is_within = day.date > cleaned and not (next_cleaning is some(next) and day.date >= next)
    if is_within and day.used >= min_readings_a_day {
      usable.push(UsableDay {
        date: day.date,
        excess: day.excess_sum / F64(day.used),
        clean_kw: day.clean_kw_sum / F64(day.used),
      })
    }
  }

  line = if usable.size >= min_days { some(Line.fit(usable)) } else { none }
  Period { cleaned, days: usable, line }
}

// Returns a period for each cleaning.
pub fn periods(days: [Day], cleanings: [time.Date]) -> List<Period> {
  claim result.size == cleanings.size
  claim if cleanings.last() is some(cleaned) {
    result[result.size - 1].days.size == usable_days(days, cleaned, none)
  }

  var history = List<Period>()
  for i, cleaned in cleanings {
    history.push(Period.new(days, cleaned, cleanings.get(i + 1)))
  }

  history
}

// The excess that a cleaning leaves behind. Measuring it keeps worn paint, or a meter that reads
// high, from being sold as fouling. If the log saw no fresh hull, the curves are taken at their
// word.
pub type Baseline = curves | measured(Fresh)
pub data Fresh { cleaned: time.Date, excess: F64, day_count: Size }

pub fn Baseline.of(history: [Period]) -> Baseline {
  for period in reverse history {
    fresh = period.days.filter(day => time.days_between(period.cleaned, day.date) <= fresh_days)
    if fresh.size >= min_fresh_days {
      excess = fresh.sum(day => day.excess) / F64(fresh.size)
      return :measured(Fresh { cleaned: period.cleaned, excess, day_count: fresh.size })
    }
  }

  :curves
}

pub fn Baseline.excess(self) -> F64 {
  if self is :measured(fresh) { fresh.excess } else { 0.0 }
}
