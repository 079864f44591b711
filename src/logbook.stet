// Puts the log in order of time, with one reading for each minute. Sorting, and not rejecting
// whatever goes backward, means that one wild timestamp can't cost the readings after it.
import ./log_format { Batch }
import ./readings { Minute, Readings }
import ./verdict { Tally }

pub type Logbook {
  pub readonly readings: Readings,
  pub readonly unreadable_lines: List<Int>,
  pub readonly duplicate_lines: List<Int>,
  pub readonly line_count: Size,
}
  claim rises(@readings.minute)

  // Each line has one fate at most, and there's none for a line that the log doesn't have.
  claim every line: Int { @times_listed(line) <= Int(0 <= line < @line_count) }

pub spec fn rises(minutes: [Minute]) -> Bool {
  every later in 0..minutes.size {
    every earlier in 0..later { minutes[earlier] < minutes[later] }
  }
}

pub proof fn rising_has_no_repeats(minutes: [Minute], minute: Minute) {
  require rises(minutes)
  claim minutes.count_of(minute) == Int(minutes.has(minute))
}

pub spec fn Logbook.times_listed(self, line: Int) -> Int {
  @readings.line.count_of(line) + @unreadable_lines.count_of(line) + @duplicate_lines.count_of(line)
}

// How many readings the log had, whatever became of them.
pub fn Logbook.size(self) -> Int {
  @readings.size() + @unreadable_lines.size + @duplicate_lines.size
}

// Counts the lines that aren't among `readings`.
pub fn Logbook.tally_of_dropped(self) -> Tally {
  var tally = Tally.new()
  tally.add(:unreadable, @unreadable_lines.size)
  tally.add(:duplicate, @duplicate_lines.size)
  tally
}

// Of several readings in one minute, it keeps the one that's first in the file.
pub fn Logbook.new(take batch: Batch) -> Logbook {
  claim result.size() == batch.size() and result.line_count == batch.line_count
  claim every line: Int { result.times_listed(line) == batch.times_listed(line) }
  claim result.unreadable_lines == batch.unreadable_lines
  claim have_same_minutes(result.readings.minute, batch.readings.minute)

  line_count = batch.line_count
  var (given, unreadable_lines) = batch.into_parts()
  var duplicate_lines = List<Int>()
  if not drop_repeats(edit given, edit duplicate_lines) { sort(edit given, edit duplicate_lines) }
  Logbook { readings: given, unreadable_lines, duplicate_lines, line_count }
}

pub spec fn have_same_minutes(a: [Minute], b: [Minute]) -> Bool {
  every minute: Minute { a.has(minute) == b.has(minute) }
}

// Each line that was kept or dropped before still is, and no other.
spec fn keeps_lines(kept: [Int], dropped: [Int], were_kept: [Int], were_dropped: [Int]) -> Bool {
  kept.size + dropped.size == were_kept.size + were_dropped.size and every line: Int {
    kept.count_of(line) + dropped.count_of(line)
      == were_kept.count_of(line) + were_dropped.count_of(line)
  }
}

// A log seldom goes backward except to repeat itself, which needs no sort. Returns false, with the
// job half done, at the first reading that goes backward to a new minute.
fn drop_repeats(edit log: Readings, edit duplicate_lines: List<Int>) -> Bool {
  claim if result { rises(log.minute) }
  claim have_same_minutes(log.minute, old log.minute)
  claim keeps_lines(log.line, duplicate_lines, old log.line, old duplicate_lines)

  var kept = rising_count(log.minute), at = kept, original: Size = 0
  while at < log.size() {
    invariant kept <= at <= log.size() and log.size() == old log.size()
    invariant log.line[at..] == (old log.line)[at..] and log.minute[at..] == (old log.minute)[at..]
    invariant rises(log.minute[..kept])
    invariant have_same_minutes(log.minute[..kept], (old log.minute)[..at])
    invariant keeps_lines(
      log.line[..kept],
      duplicate_lines,
      (old log.line)[..at],
      old duplicate_lines,
    )

    minute = log.minute[at]
    if minute > log.minute[kept - 1] {
      count = rising_count(log.minute[at..])
      spec before = log
      log.copy_items(at, kept, count)
      prove log.line[..kept + count] == before.line[..kept] + (old log.line)[at..at + count]
      prove log.minute[..kept + count] == before.minute[..kept] + (old log.minute)[at..at + count]
      prove (old log.line)[..at + count] == (old log.line)[..at] + (old log.line)[at..at + count]
      prove (old log.minute)[..at + count]
        == (old log.minute)[..at] + (old log.minute)[at..at + count]
      (kept, at) = (kept + count, at + count)
      continue
    }

    earlier = log.minute[..kept]
    if earlier.get(original) != minute { original = earlier.partition_point(each => each < minute) }
    if earlier[original] != minute { break }
    duplicate_lines.push(log.line[at])
    (original, at) = (original + 1, at + 1)
  }

  is_done = at == log.size()
  spec before = log
  log.remove_range(kept, at)
  prove log.line == before.line[..kept] + (old log.line)[at..]
  prove log.minute == before.minute[..kept] + (old log.minute)[at..]
  prove old log.line == (old log.line)[..at] + (old log.line)[at..]
  prove old log.minute == (old log.minute)[..at] + (old log.minute)[at..]
  is_done
}

// How many of the first minutes rise strictly.
simd fn rising_count(minutes: [Minute]) -> Size {
  claim result <= minutes.size and rises(minutes[..result])

  for index in 1..minutes.size {
    invariant minutes.size == 0 or rises(minutes[..index])

    if minutes[index] <= minutes[index - 1] { return index }
  }

  minutes.size
}

fn sort(edit log: Readings, edit duplicate_lines: List<Int>) {
  claim rises(log.minute)
  claim have_same_minutes(log.minute, old log.minute)
  claim keeps_lines(log.line, duplicate_lines, old log.line, old duplicate_lines)

  minutes = log.minute
  var order = List.filled_by(minutes.size, index => index)
  prove identical(order.map(index => log.line[index]), log.line)
  prove identical(order.map(index => minutes[index]), minutes)
  spec unsorted = order
  order.sort_by_int(index => minutes[index])
  spec sorted = order
  spec lines = sorted.map(index => log.line[index])
  spec times = sorted.map(index => minutes[index])
  prove is_permutation(lines, log.line)
  prove is_permutation(times, minutes)

  var kept: Size = 0
  spec var kept_lines = lines[..0]
  spec var kept_times = times[..0]
  for at in 0..order.size {
    invariant kept <= at
      and order.size == sorted.size
      and kept_lines.size == kept
      and kept_times.size == kept
    invariant every i in at..order.size { order[i] == sorted[i] }
    invariant every i in 0..kept {
      0 <= order[i] < minutes.size
        and kept_lines[i] == log.line[order[i]]
        and kept_times[i] == minutes[order[i]]
    }

    invariant rises(kept_times)
      and (at == 0 or (kept > 0 and kept_times[kept - 1] == times[at - 1]))
    invariant have_same_minutes(kept_times, times[..at])
    invariant keeps_lines(kept_lines, duplicate_lines, lines[..at], old duplicate_lines)

    index = order[at]
    if kept > 0 and minutes[index] == minutes[order[kept - 1]] {
      duplicate_lines.push(log.line[index])
    } else {
      order[kept] = index
      kept += 1
      spec kept_lines = kept_lines + [lines[at]]
      spec kept_times = kept_times + [times[at]]
    }
  }

  log.pick(order[..kept])
  prove log.line == kept_lines and log.minute == kept_times
}
