// Puts the log in order of time, with one reading for each minute. Sorting, and not rejecting
// whatever goes backward, means that one wild timestamp can't cost the readings after it.
import ./log_format { Batch }
import ./readings { Minute, Readings }
import ./verdict { Tally }

pub type Logbook {
  pub readonly readings: Readings,
  pub readonly unreadable_lines: List<Int>,
  pub readonly duplicate_lines: List<Int>,
  pub readonly line_count: Size,
}
  tested claim every i in 1..@readings.size() { @readings.minute[i - 1] < @readings.minute[i] }

// How many readings the log had, whatever became of them.
pub fn Logbook.size(self) -> Int {
  @readings.size() + @unreadable_lines.size + @duplicate_lines.size
}

// Counts the lines that aren't among `readings`.
pub fn Logbook.tally_of_dropped(self) -> Tally {
  var tally = Tally.new()
  tally.add(:unreadable, @unreadable_lines.size)
  tally.add(:duplicate, @duplicate_lines.size)
  tally
}

// Of several readings in one minute, it keeps the one that's first in the file.
pub fn Logbook.new(take batch: Batch) -> Logbook {
  tested claim result.size() == batch.readings.size() + batch.unreadable_lines.size

  var given = take batch.readings
  var duplicate_lines = List<Int>()
  if not drop_repeats(edit given, edit duplicate_lines) { sort(edit given, edit duplicate_lines) }
  Logbook {
    readings: given,
    unreadable_lines: take batch.unreadable_lines,
    duplicate_lines,
    line_count: batch.line_count,
  }
}

// A log seldom goes backward except to repeat itself, which needs no sort. Returns false, with the
// job half done, at the first reading that goes backward to a new minute.
fn drop_repeats(edit log: Readings, edit duplicate_lines: List<Int>) -> Bool {
  var kept = rising_count(log.minute), at = kept, original: Size = 0
  while at < log.size() {
    minute = log.minute[at]
    if minute > log.minute[kept - 1] {
      count = rising_count(log.minute[at..])
      log.copy_items(at, kept, count)
      (kept, at) = (kept + count, at + count)
      continue
    }

    earlier = log.minute[..kept]
    if earlier.get(original) != minute { original = earlier.partition_point(each => each < minute) }
    if earlier[original] != minute { break }
    duplicate_lines.push(log.line[at])
    (original, at) = (original + 1, at + 1)
  }

  is_done = at == log.size()
  log.remove_range(kept, at)
  is_done
}

// How many of the first minutes rise strictly.
simd fn rising_count(minutes: [Minute]) -> Size {
  for index in 1..minutes.size {
    if minutes[index] <= minutes[index - 1] { return index }
  }

  minutes.size
}

fn sort(edit log: Readings, edit duplicate_lines: List<Int>) {
  minutes = log.minute
  var order = List.filled_by(minutes.size, index => index), last: Minute? = none
  order.sort_by_int(index => minutes[index])
  order.retain(index => {
    is_first = minutes[index] != last
    if not is_first { duplicate_lines.push(log.line[index]) }
    last = minutes[index]
    is_first
  })

  log.pick(order)
}

// The readings from index `start` up to, but not including, `end`.
pub data Span { start: Size, end: Size } where start <= end

pub fn Span.size(self) -> Size { @end - @start }
