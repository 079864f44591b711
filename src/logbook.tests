import ./readings { Minute, Reading }

// Each reading's line is its index.
fn logbook_at(minutes: [Minute]) -> Logbook {
  var batch = Batch {}
  for line, minute in minutes {
    batch.readings.push(Reading {
      line,
      minute,
      speed: 0,
      power: 0,
      wind_speed: 0,
      wind_angle: 0,
      draft: 0,
    })
  }

  Logbook.new(batch)
}

test "a wild timestamp costs no other reading" {
  logbook = logbook_at([10, 1_500_000_000, 11, 12])
  expect logbook.readings.line == [0, 2, 3, 1]
  expect logbook.duplicate_lines == []
}

test "the first reading of each minute is kept, in order of time" (given: List<u8>) {
  logbook = logbook_at(given.map(minute => Minute(minute)))
  lines = List.filled_by(given.size, line => line)
  firsts = lines.filter(line => given.find(given[line]) == line)
  expect logbook.readings.line == firsts.sorted_by(line => given[line])
  expect logbook.duplicate_lines.sorted() == lines.filter(line => not firsts.has(line))
}

test "repeats are dropped, whether or not the log has to be sorted after them" {
  logbook = logbook_at([1, 2, 3, 2, 3, 5, 5, 1, each(i32(4), 6), 7])
  expect logbook.duplicate_lines == [3, 4, 6, 7]
  expect logbook.readings.line.sorted() == [0, 1, 2, 5, 8, 9]
  expect logbook.readings.minute.is_sorted()
}
