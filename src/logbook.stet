// Puts the log in order of time, with one reading for each minute. Sorting, and not rejecting
// whatever goes backward, means that one wild timestamp can't cost the readings after it.
import ./log_format { Batch }
import ./readings { Readings }
import ./verdict { Tally }

pub type Logbook {
  pub readonly readings: Readings,
  pub readonly unreadable_lines: List<Int>,
  pub readonly duplicate_lines: List<Int>,
  pub readonly line_count: Size,
}

// How many readings the log had, whatever became of them.
pub fn Logbook.size(self) -> Int {
  @readings.size() + @unreadable_lines.size + @duplicate_lines.size
}

// Counts the lines that aren't among `readings`.
pub fn Logbook.tally_of_dropped(self) -> Tally {
  var tally = Tally.new()
  tally.add(:unreadable, @unreadable_lines.size)
  tally.add(:duplicate, @duplicate_lines.size)
  tally
}

// Of several readings in one minute, it keeps the one that's first in the file.
pub fn Logbook.new(take batch: Batch) -> Logbook {
  claim result.size() == batch.readings.size() + batch.unreadable_lines.size

  Batch { readings: given, unreadable_lines, line_count } = take batch
  if rises_strictly(given.minute) {
    return Logbook { readings: given, unreadable_lines, duplicate_lines: [], line_count }
  }

  var order = List.filled_by(given.size(), index => index)
  order.sort_by_int(index => given.minute[index])

  var kept = Readings.new(), duplicate_lines = List<Int>()
  for index in order {
    reading = given.at(index)
    if kept.minute.last() == reading.minute {
      duplicate_lines.push(reading.line)
    } else {
      kept.push(reading)
    }
  }

  Logbook { readings: kept, unreadable_lines, duplicate_lines, line_count }
}

simd fn rises_strictly(minutes: [readings.Minute]) -> Bool {
  var falls: u32 = 0
  for index in 1..minutes.size { falls |= u32(minutes[index] <= minutes[index - 1]) }
  falls == 0
}

// The readings from index `start` up to, but not including, `end`.
pub data Span { start: Size, end: Size } where start <= end

pub fn Span.size(self) -> Size { @end - @start }
