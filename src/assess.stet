// Gives readings their verdicts, a day at a time. A day's readings fit in the fastest cache, so the
// passes over them cost little more than one would.
import time
import cpu/simd512
import ./correct { Corrections, Model }
import ./logbook { Span }
import ./outcomes { Outcomes }
import ./readings { Readings, date_of, minutes_per_day }
import ./screen { screen }
import ./ship { Ship }
import ./verdict { Tally, Verdict }

// The count and the sums of a day's used readings. They're F32s of so narrow a range that an F64
// adds them exactly, so a day that's assessed in parts has the same sums as one that's whole.
pub data Day { date: time.Date, used: Size, excess_sum: F64, clean_kw_sum: F64 }

pub data Assessment { days: List<Day> = [], tally: Tally = Tally.new() }

// Also records each reading in `outcomes`, if they're being kept.
pub fn Assessment.add(
  edit self,
  judge: Judge,
  readings: Readings,
  span: Span,
  edit outcomes: Outcomes?,
) {
  require span.end <= readings.size()
  tested claim @tally.total() == old @tally.total() + span.size()
  tested claim @tally.count(:used) - @days.sum(day => day.used)
    == old (@tally.count(:used) - @days.sum(day => day.used))

  judge.each_day(readings, span, (day, verdicts, corrections) => {
    if edit outcomes is some(kept) {
      kept.record(readings.line[day.start..day.end], verdicts, corrections)
    }

    tally = Tally.of(verdicts)
    @tally.merge(tally)
    @days.push(Day {
      date: date_of(readings.minute[day.start]),
      used: tally.count(:used),
      excess_sum: sum_of_used(verdicts, corrections.excess),
      clean_kw_sum: sum_of_used(verdicts, corrections.clean_kw),
    })
  })
}

pub fn Assessment.merge(edit self, other: Assessment) {
  @days.extend(other.days)
  @tally.merge(other.tally)
}

// Puts the days in order, and joins the parts of each.
pub fn Assessment.join_days(edit self) {
  @days.sort_by_int(day => day.date.day_number())
  @days = @days.chunks_by(day => day.date).map(parts => Day {
    date: parts[0].date,
    used: parts.sum(part => part.used),
    excess_sum: parts.sum(part => part.excess_sum),
    clean_kw_sum: parts.sum(part => part.clean_kw_sum),
  })
}

// All that a verdict depends on, apart from the log.
pub type Judge { model: Model, cleanings: List<time.Date>, today: time.Date }

pub fn Judge.new(ship: Ship, today: time.Date) -> Judge {
  Judge { model: Model.new(ship), cleanings: ship.cleanings, today }
}

// Visits the part of `span` that's on each UTC day, in order.
pub fn Judge.each_day(
  self,
  readings: Readings,
  span: Span,
  visit: fn(Span, [Verdict], Corrections),
) {
  require span.end <= readings.size()

  var start = span.start, corrections = Corrections {}
  while start < span.end {
    day = day_from(readings.minute[..span.end], start)
    var verdicts = match @date_problem(date_of(readings.minute[start])) {
      some(reason) => List.filled(day.size(), reason)
      none => screen(readings, day)
    }

    @model.correct(readings, day, edit verdicts, edit corrections)
    visit(day, verdicts, corrections)
    start = day.end
  }
}

// The readings from `start` up to the next midnight.
fn day_from(minutes: [readings.Minute], start: Size) -> Span {
  require start < minutes.size

  midnight = (Int(minutes[start]) / minutes_per_day + 1) * minutes_per_day
  Span { start, end: start + 1 + minutes[start + 1..].partition_point(minute => minute < midnight) }
}

// On the day of a cleaning, nothing says whether a reading came before it or after.
fn Judge.date_problem(self, date: time.Date) -> Verdict? {
  if date > @today { return :future }
  if @cleanings.all(cleaning => date < cleaning) { return :before_first_cleaning }
  if @cleanings.has(date) { :cleaning_day } else { none }
}

simd fn sum_of_used(verdicts: [Verdict], values: [F32]) -> F64 {
  require values.size >= verdicts.size

  simd512.enable()

  var sums = [0.0; 16], at: Size = 0
  while at + 16 <= verdicts.size {
    var kept = [F32(0); 16]
    for k in 0..16 { kept[k] = values[at + k] }
    for k in 0..16 {
      kept[k] = if verdicts[at + k] is :used { kept[k] } else { 0.0 }
    }

    for k in 0..16 { sums[k] += F64(kept[k]) }
    at += 16
  }

  var sum = sums.sum()
  for i in at..verdicts.size {
    if verdicts[i] is :used { sum += F64(values[i]) }
  }

  sum
}
