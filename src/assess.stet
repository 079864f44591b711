// Gives every reading its verdict, a day at a time on all cores. A day's readings fit in the
// fastest cache, so the passes over them cost little more than one would.
import math
import parallel
import time
import ./correct { Corrections, Model }
import ./logbook { Logbook, Span }
import ./readings { Readings, date_of }
import ./screen { screen }
import ./ship { Ship }
import ./verdict { Tally, Verdict }

pub type Day {
  pub readonly date: time.Date,
  pub readonly span: Span,
  pub readonly verdicts: List<Verdict>,
  pub readonly corrections: Corrections,
  pub readonly tally: Tally,
  // These add up the used readings alone.
  pub readonly excess_sum: F64,
  pub readonly clean_kw_sum: F64,
}
  claim @tally.total() == @verdicts.size
  claim every verdict: Verdict {
    @tally.count(verdict) == @verdicts.count(each => each == verdict)
  }

pub data Assessment { days: List<Day>, tally: Tally }

pub fn assess(ship: Ship, logbook: Logbook, today: time.Date) -> Assessment {
  claim result.tally.total() == logbook.size()
  claim result.days.sum(day => day.verdicts.size) == logbook.readings.size()
  claim result.tally.count(:used) == result.days.sum(day => day.tally.count(:used))

  model = Model.new(ship)
  days = parallel.map(logbook.days(), span => {
    date = date_of(logbook.readings.minute[span.start])
    assess_day(model, logbook.readings, span, date, date_problem(date, ship.cleanings, today))
  })

  var tally = Tally.new()
  tally.add(:unreadable, logbook.unreadable_lines.size)
  tally.add(:duplicate, logbook.duplicate_lines.size)
  for at, day in days {
    invariant tally.total()
      == logbook.unreadable_lines.size
        + logbook.duplicate_lines.size
        + days[..at].sum(each => each.verdicts.size)
    invariant tally.count(:used) == days[..at].sum(each => each.tally.count(:used))

    tally.merge(day.tally)
  }

  Assessment { days, tally }
}

// On the day of a cleaning, nothing says whether a reading came before it or after.
fn date_problem(date: time.Date, cleanings: [time.Date], today: time.Date) -> Verdict? {
  if date > today { return :future }
  if cleanings.all(cleaning => date < cleaning) { return :before_first_cleaning }
  if cleanings.has(date) { :cleaning_day } else { none }
}

fn assess_day(
  model: Model,
  readings: Readings,
  span: Span,
  date: time.Date,
  problem: Verdict?,
) -> Day {
  require span.end <= readings.size()
  claim result.verdicts.size == span.size()

  var verdicts = match problem {
    some(reason) => List.filled(span.size(), reason)
    none => screen(readings, span)
  }

  corrections = model.correct(readings, span, edit verdicts)
  Day {
    date,
    span,
    tally: Tally.of(verdicts),
    excess_sum: sum_of_used(verdicts, corrections.excess),
    clean_kw_sum: sum_of_used(verdicts, corrections.clean_kw),
    verdicts,
    corrections,
  }
}

simd fn sum_of_used(verdicts: [Verdict], values: [F32]) -> F64 {
  require values.size == verdicts.size

  var masked = List.filled(values.size, 0.0)
  for i in 0..values.size {
    masked[i] = if verdicts[i] is :used { F64(values[i]) } else { 0.0 }
  }

  math.sum(masked)
}
