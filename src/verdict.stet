import cpu/simd512

// What becomes of a reading. If several reasons to reject it apply, it gets the first in this
// table.
pub table Verdict       | meaning: Str {
  used                  | ""
  unreadable            | "no valid time, or the wrong number of cells"
  duplicate             | "an earlier line has the same minute"
  future                | "dated after today"
  before_first_cleaning | "dated before the first cleaning on record"
  cleaning_day          | "on the day of a cleaning"
  missing_value         | "a cell is empty or isn't a number"
  out_of_range          | "a value that no working sensor gives"
  not_under_way         | "in port, at anchor or creeping"
  stuck_sensor          | "a sensor kept repeating one value"
  maneuvering           | "speed or power was changing"
  isolated              | "too few neighbors to show a steady ship"
  outside_curves        | "a speed or draft that the curves don't cover"
  heavy_weather         | "too rough to correct"
  implausible_power     | "too far from the curves to be fouling"
}

// A logbook drops these lines, so they're never judged.
pub spec fn is_dropped(verdict: Verdict) -> Bool { verdict is :unreadable | :duplicate }

pub spec fn are_judged(verdicts: [Verdict]) -> Bool {
  every verdict in verdicts { not is_dropped(verdict) }
}

pub simd fn any_used(verdicts: [Verdict]) -> Bool { verdicts.any(verdict => verdict is :used) }

// Gives each reading that's still used its verdict from a later check. It's a pass of its own,
// because a check's loop doesn't vectorize if it reads the verdicts too.
pub simd fn add_reasons(edit verdicts: [Verdict], later: [Verdict]) {
  require later.size == verdicts.size
  claim every i, was in old verdicts {
    verdicts[i] == if was is :used { later[i] } else { was }
  }

  for i in 0..verdicts.size {
    verdicts[i] = if verdicts[i] is :used { later[i] } else { verdicts[i] }
  }
}

// How many readings got each verdict.
pub type Tally { counts: [Size; 15] = [0; 15] }

pub Tally is Equal

pub fn Tally.new() -> Tally { Tally {} }

pub fn Tally.count(self, verdict: Verdict) -> Size { @counts[Int(verdict)] }

pub fn Tally.total(self) -> Int { @counts.sum() }

pub fn Tally.add(edit self, verdict: Verdict, count: Size) {
  claim every each: Verdict {
    @count(each) == old @count(each) + if each == verdict { count } else { 0 }
  }

  claim @total() == old @total() + count

  @counts[Int(verdict)] += count
}

pub simd fn Tally.of(verdicts: [Verdict]) -> Tally {
  claim every verdict: Verdict {
    result.count(verdict) == verdicts.count(each => each == verdict)
  }

  claim result.total() == verdicts.size

  simd512.enable()

  var tally = Tally {}
  spec var done = 0
  for part in verdicts.chunks(u16.max_value()) {
    invariant 0 <= done <= verdicts.size
      and _rest.remaining().flat_map(each => each) == verdicts[done..]
    invariant tally.total() == done
    invariant every verdict: Verdict {
      tally.count(verdict) == verdicts[..done].count(each => each == verdict)
    }

    tally.add_part(part)
    spec done += part.size
  }

  tally
}

// A pass for each verdict is quicker than a count for each reading, and most days have few.
inline fn Tally.add_part(edit self, part: [Verdict]) {
  proved require part.size <= u16.max_value()
  claim every verdict: Verdict {
    @count(verdict) == old @count(verdict) + part.count(each => each == verdict)
  }

  claim @total() == old @total() + part.size

  var left: Int = part.size
  for index, verdict in Verdict.all {
    invariant left == part.count(each => Int(each) >= index)
    invariant @total() + left == old @total() + part.size
    invariant every other: Verdict {
      @count(other)
        == old @count(other)
          + if Int(other) < index { part.count(each => each == other) } else { 0 }
    }

    if left == 0 { break }
    var count: u16 = 0
    for at, each in part {
      invariant count == part[..at].count(one => one == verdict)

      count = count +% u16(each == verdict)
    }

    @add(verdict, Int(count))
    left -= count
  }
}

pub fn Tally.merge(edit self, other: Tally) {
  claim every verdict: Verdict {
    @count(verdict) == old @count(verdict) + other.count(verdict)
  }

  claim @total() == old @total() + other.total()

  for verdict in Verdict.all { @add(verdict, other.count(verdict)) }
}
