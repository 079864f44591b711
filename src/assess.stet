// Gives readings their verdicts, a day at a time. A day's readings fit in the fastest cache, so the
// passes over them cost little more than one would.
import time
import cpu/simd512
import ./correct { Corrections, Model }
import ./logbook { Logbook, rises }
import ./outcomes { Outcomes }
import ./readings { Minute, Readings, Span, date_of, minutes_per_day }
import ./screen { screen }
import ./ship { Ship }
import ./verdict { Tally, Verdict, are_judged, is_dropped }

// The count and the sums of a day's used readings. They're F32s of so narrow a range that an F64
// adds them exactly, so a day that's assessed in parts has the same sums as one that's whole.
pub data Day { date: time.Date, used: Size, excess_sum: F64, clean_kw_sum: F64 }

// What proofs remember of a reading that was judged. The program keeps only the counts.
pub data Judged { minute: Minute, verdict: Verdict }

pub type Assessment {
  pub readonly days: List<Day> = [],
  pub readonly tally: Tally,
  pub readonly judged: ProofOnly<List<Judged>> = proof_only([]),
}
  // Each count is that of its verdict, but for the lines that a logbook dropped unjudged.
  claim every verdict: Verdict {
    is_dropped(verdict) or @tally.count(verdict) == @judged.count(each => each.verdict == verdict)
  }

  claim @tally.total() == @judged.size + @tally.count(:unreadable) + @tally.count(:duplicate)

  // Each used reading is counted on its own date.
  claim @tally.count(:used) == @days.sum(day => day.used)
  claim every number: Int { counted_on(@days, number) == used_on(@judged, number) }

// These take a date as its number of days since 1970.
pub spec fn counted_on(days: [Day], number: Int) -> Int {
  days.sum(day => if time.epoch_day(day.date) == number { day.used } else { 0 })
}

pub spec fn used_on(judged: [Judged], number: Int) -> Int {
  judged.count(each => each.verdict is :used and each.minute / 1440 == number)
}

pub spec fn Assessment.minutes(self) -> [Minute] { @judged.map(each => each.minute) }

// The days are in order, with no date twice.
pub spec fn dates_rise(days: [Day]) -> Bool {
  every later in 0..days.size {
    every earlier in 0..later {
      time.epoch_day(days[earlier].date) < time.epoch_day(days[later].date)
    }
  }
}

// Each date is there once, with the number of readings that were judged used on it.
pub spec fn Assessment.has_whole_days(self) -> Bool {
  dates_rise(@days)
    and every day in @days { day.used == used_on(@judged, time.epoch_day(day.date)) }
}

// Counts the lines that the logbook dropped, and none of its readings yet.
pub fn Assessment.new(logbook: Logbook) -> Assessment {
  claim result.judged.is_empty()
  claim result.tally.count(:unreadable) == logbook.unreadable_lines.size
  claim result.tally.total() + logbook.readings.size() == logbook.size()

  Assessment { tally: logbook.tally_of_dropped() }
}

// Also records each reading in `outcomes`, if they're being kept.
pub fn Assessment.add(
  edit self,
  judge: Judge,
  readings: Readings,
  span: Span,
  edit outcomes: Outcomes?,
) {
  require span.end <= readings.size()
  proved require rises(readings.minute)
  claim @minutes() == old @minutes() + readings.minute[span.start..span.end]
  claim @tally.total() == old @tally.total() + span.size()

  var start = span.start, corrections = Corrections {}
  while start < span.end {
    // The days follow one another, so no reading is skipped or judged twice.
    invariant start <= span.end
      and @minutes() == old @minutes() + readings.minute[span.start..start]

    day = day_from(readings.minute[..span.end], start)
    verdicts = judge.verdicts(readings, day, edit corrections)
    if edit outcomes is some(kept) {
      kept.record(readings.line[day.start..day.end], verdicts, corrections)
    }

    @add_day(readings.minute[day.start..day.end], verdicts, corrections)
    start = day.end
  }
}

fn Assessment.add_day(edit self, minutes: [Minute], verdicts: [Verdict], numbers: Corrections) {
  proved require verdicts.size == minutes.size, is_one_day(minutes), are_judged(verdicts)
  claim @minutes() == old @minutes() + minutes
  claim @tally.total() == old @tally.total() + minutes.size

  tally = Tally.of(verdicts)
  @tally.merge(tally)
  @days.push(Day {
    date: date_of(minutes[0]),
    used: tally.count(:used),
    excess_sum: sum_of_used(verdicts, numbers.excess),
    clean_kw_sum: sum_of_used(verdicts, numbers.clean_kw),
  })

  spec more = paired(minutes, verdicts)
  prove every number: Int {
    used_on(more, number)
      == if number == minutes[0] / 1440 { verdicts.count(each => each == :used) } else { 0 }
  }

  @judged = proof_only(@judged + more)
}

spec fn paired(minutes: [Minute], verdicts: [Verdict]) -> [Judged] {
  require verdicts.size == minutes.size
  claim result.map(each => each.minute) == minutes and result.map(each => each.verdict) == verdicts

  range_list(0, minutes.size).map(at => Judged { minute: minutes[at], verdict: verdicts[at] })
}

spec fn is_one_day(minutes: [Minute]) -> Bool {
  every minute in minutes { minute / 1440 == minutes[0] / 1440 }
}

pub fn Assessment.merge(edit self, other: Assessment) {
  claim @judged == old @judged + other.judged
  claim @tally.total() == old @tally.total() + other.tally.total()

  @days.extend(other.days)
  @tally.merge(other.tally)
  @judged = proof_only(@judged + other.judged)
}

// Puts the days in order, and joins the parts of each.
pub fn Assessment.join_days(edit self) {
  claim @has_whole_days()
  claim @judged == old @judged and @tally == old @tally

  @days.sort_by_int(day => day.date.day_number())
  @days = joined(@days)
  prove every at in 0..@days.size {
    @days[at].used == counted_on(@days, time.epoch_day(@days[at].date))
  }
}

fn joined(parts: [Day]) -> List<Day> {
  proved require parts.sorted((a, b) => time.epoch_day(a.date) < time.epoch_day(b.date))
  claim dates_rise(result)
  claim result.sum(day => day.used) == parts.sum(part => part.used)
  claim every number: Int { counted_on(result, number) == counted_on(parts, number) }

  var days = List<Day>()
  for at, part in parts {
    invariant at == 0
      or time.epoch_day(days[days.size - 1].date) == time.epoch_day(parts[at - 1].date)
    invariant every number: Int { counted_on(days, number) == counted_on(parts[..at], number) }

    if edit days.last() is some(day) and day.date.day_number() == part.date.day_number() {
      day.used += part.used
      day.excess_sum += part.excess_sum
      day.clean_kw_sum += part.clean_kw_sum
    } else {
      days.push(part)
    }
  }

  days
}

// All that a verdict depends on, apart from the log.
pub type Judge { model: Model, cleanings: List<time.Date>, today: time.Date }

pub fn Judge.new(ship: Ship, today: time.Date) -> Judge {
  Judge { model: Model.new(ship), cleanings: ship.cleanings, today }
}

// Returns a verdict for each of a day's readings, and leaves their numbers in `corrections`.
pub fn Judge.verdicts(
  self,
  readings: Readings,
  day: Span,
  edit corrections: Corrections,
) -> List<Verdict> {
  require day.start < day.end <= readings.size()
  proved require rises(readings.minute), is_one_day(readings.minute[day.start..day.end])
  claim result.size == day.size() and are_judged(result)

  var verdicts = match @date_problem(date_of(readings.minute[day.start])) {
    some(reason) => List.filled(day.size(), reason)
    none => screen(readings, day)
  }

  @model.correct(readings, day, edit verdicts, edit corrections)
  verdicts
}

// The readings from `start` up to the next midnight.
fn day_from(minutes: [Minute], start: Size) -> Span {
  require start < minutes.size
  proved require rises(minutes)
  claim result.start == start and start < result.end <= minutes.size
  claim is_one_day(minutes[start..result.end])

  midnight = (Int(minutes[start]) / minutes_per_day + 1) * minutes_per_day
  Span { start, end: start + 1 + minutes[start + 1..].partition_point(minute => minute < midnight) }
}

// On the day of a cleaning, nothing says whether a reading came before it or after.
fn Judge.date_problem(self, date: time.Date) -> Verdict? {
  if date > @today { return :future }
  if @cleanings.all(cleaning => date < cleaning) { return :before_first_cleaning }
  if @cleanings.has(date) { :cleaning_day } else { none }
}

simd fn sum_of_used(verdicts: [Verdict], values: [F32]) -> F64 {
  require values.size >= verdicts.size

  simd512.enable()

  var sums = [0.0; 16], at: Size = 0
  while at + 16 <= verdicts.size {
    var kept = [F32(0); 16]
    for k in 0..16 { kept[k] = values[at + k] }
    for k in 0..16 {
      kept[k] = if verdicts[at + k] is :used { kept[k] } else { 0.0 }
    }

    for k in 0..16 { sums[k] += F64(kept[k]) }
    at += 16
  }

  var sum = sums.sum()
  for i in at..verdicts.size {
    if verdicts[i] is :used { sum += F64(values[i]) }
  }

  sum
}
