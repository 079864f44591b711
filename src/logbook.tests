import ./readings { Minute, Thousandths }

// Each reading's line is its index, and each of its values says which line and sensor it's from.
fn logbook_at(minutes: [Minute]) -> Logbook {
  lines = List.filled_by(minutes.size, line => line)
  var batch = Batch.new()
  batch.add_columns(
    minutes,
    values_on(lines, 0),
    values_on(lines, 1),
    values_on(lines, 2),
    values_on(lines, 3),
    values_on(lines, 4),
  )
  Logbook.new(batch)
}

fn values_on(lines: [Int], sensor: Int) -> List<Thousandths> {
  lines.map(line => Thousandths(5 * line + sensor))
}

test "a wild timestamp costs no other reading" {
  logbook = logbook_at([10, 1_500_000_000, 11, 12])
  expect logbook.readings.line == [0, 2, 3, 1]
  expect logbook.duplicate_lines == []
}

fn expect_first_of_each_minute(minutes: [Minute]) {
  logbook = logbook_at(minutes)
  lines = List.filled_by(minutes.size, line => line)
  firsts =
    lines.filter(line => minutes.find(minutes[line]) == line).sorted_by(line => minutes[line])
  expect logbook.duplicate_lines.sorted() == lines.filter(line => not firsts.has(line))

  kept = logbook.readings
  expect kept.line == firsts and kept.minute == firsts.map(line => minutes[line])
  expect [kept.speed, kept.power, kept.wind_speed, kept.wind_angle, kept.draft]
    == [0, 1, 2, 3, 4].map(sensor => values_on(firsts, sensor))
}

test "the first reading of each minute is kept whole, in order of time" (given: List<u8>) {
  expect_first_of_each_minute(given.map(minute => Minute(minute)))
}

test "the first reading of each minute is kept in every order of six readings in four minutes" {
  for order in 0..4.pow(6) {
    expect_first_of_each_minute(List.filled_by(6, at => Minute(order / 4.pow(at) % 4)))
  }
}

test "repeats are dropped, whether or not the log has to be sorted after them" {
  logbook = logbook_at([1, 2, 3, 2, 3, 5, 5, 1, each(i32(4), 6), 7])
  expect logbook.duplicate_lines == [3, 4, 6, 7]
  expect logbook.readings.line.sorted() == [0, 1, 2, 5, 8, 9]
  expect logbook.readings.minute.is_sorted()
}
