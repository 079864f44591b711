// What becomes of a reading. If several reasons to reject it apply, it gets the first in this
// table.
pub table Verdict       | meaning: Str {
  used                  | ""
  unreadable            | "no valid time, or the wrong number of cells"
  duplicate             | "an earlier line has the same minute"
  future                | "dated after today"
  before_first_cleaning | "dated before the first cleaning on record"
  cleaning_day          | "on the day of a cleaning"
  missing_value         | "a cell is empty or isn't a number"
  out_of_range          | "a value that no working sensor gives"
  not_under_way         | "in port, at anchor or creeping"
  stuck_sensor          | "a sensor kept repeating one value"
  maneuvering           | "speed or power was changing"
  isolated              | "too few neighbors to show a steady ship"
  outside_curves        | "a speed or draft that the curves don't cover"
  heavy_weather         | "too rough to correct"
  implausible_power     | "too far from the curves to be fouling"
}

// How many readings got each verdict.
pub type Tally { counts: [Size; 15] = [0; 15] }

pub fn Tally.new() -> Tally { Tally {} }

pub fn Tally.count(self, verdict: Verdict) -> Size { @counts[Int(verdict)] }

pub fn Tally.total(self) -> Int { @counts.sum() }

pub fn Tally.add(edit self, verdict: Verdict, count: Size) { @counts[Int(verdict)] += count }

pub fn Tally.of(verdicts: [Verdict]) -> Tally {
  claim every verdict: Verdict {
    result.count(verdict) == verdicts.count(each => each == verdict)
  }

  claim result.total() == verdicts.size

  var tally = Tally {}
  for verdict in verdicts { tally.add(verdict, 1) }
  tally
}

pub fn Tally.merge(edit self, other: Tally) {
  claim every verdict: Verdict {
    @count(verdict) == old @count(verdict) + other.count(verdict)
  }

  claim @total() == old @total() + other.total()

  for verdict in Verdict.all { @add(verdict, other.count(verdict)) }
}
