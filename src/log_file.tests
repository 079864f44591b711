import random
import system { FakeDisk }
import ./samples { calm_lines, date, header, logbook_of }

with Fs, Disk, FileInfo, FileControl = FakeDisk.new()

fn log_of(body: Str, piece_bytes: PieceBytes) -> Log {
  io.save("log.csv", "{header}\n{body}")
  Log.open(io.open("log.csv"), piece_bytes)
}

test "each line is in one piece, wherever their shares of the bytes end" {
  lines = calm_lines(date("2026-03-01"), 3, 0.1)
  body = each("", "\n", "x", "{lines}\r\n\n{"x".repeat(1100)}\n{lines.trim_end()}")
  log = log_of(body, each(1, 2, 50, 51, 52, 53, 600, 5000))
  pieces = List.filled_by(log.piece_count(), index => log.piece(index))
  whole = logbook_of(body)
  expect pieces.sum(piece => piece.line_count) == whole.line_count
  expect pieces.sum(piece => piece.size()) == whole.size()
  expect pieces.sum(piece => piece.unreadable_lines.size) == whole.unreadable_lines.size
}

test "what's added to the log after it's opened is left out" {
  log = log_of(calm_lines(date("2026-03-01"), 10, 0.1), 5000)
  io.open_to_write("log.csv").add("more\n")
  expect log.piece(0).size() == 10
}

test "a log that becomes shorter fails" {
  log = log_of(calm_lines(date("2026-03-01"), 10, 0.1), 5000)
  io.open_to_write("log.csv").resize(100)
  expect log.piece(0) fails io.Error { reason: :changed, .. }
}

// Each column has a value of its own, so one that's read from the wrong place shows.
fn cell_under(title: Str, minute: Int) -> Text {
  match title.lower_ascii() {
    "time" => "{Moment.from_ms(minute * 60_000)}"
    "speed_kn" => "1"
    "power_kw" => "2"
    "wind_kn" => "3"
    "wind_deg" => "4"
    "draft_m" => "5"
    "local_time" => "{Moment.from_ms((minute + 480) * 60_000)}"
    "note" => ["", "on time", `"calm, fog"`][minute / 3 % 3]
    else => "6"
  }
}

// It has three readings. Without a last line break, it runs into the header of the next export.
fn any_export(edit rng: random.Rng, titles: [Text], first_minute: Int) -> Text {
  quote = ["", "\""][rng.below(2)]
  var rows: List<Text> = [titles.map(title => "{quote}{title}{quote}").join(",")]
  for minute in first_minute..first_minute + 3 {
    rows.push(titles.map(title => cell_under(title, minute)).join(","))
  }

  ending = ["\n", "\r\n"][rng.below(2)]
  "{["", "\u{feff}"][rng.below(2)]}{rows.join(ending)}{["", ending][rng.below(2)]}"
}

const spare_titles: [Str] = ["note", "ground_speed_kn", "local_time", "rpm"]

// It may be the same as `first`, and it keeps at least one of the six names.
fn any_later_titles(edit rng: random.Rng, first: [Text]) -> List<Text> {
  var titles = copy first
  at = [0, titles.size - 1, rng.below(titles.size)][rng.below(3)]
  match rng.below(14) {
    0 => rng.shuffle(edit titles)
    1 => titles.swap(at, rng.below(titles.size))
    2 => titles[at] = "sog_kn"
    3 => titles[at] = "raw_{titles[at]}"
    4 => titles.insert(at + rng.below(2), ["ship", ""][rng.below(2)])
    5 => titles.remove_range(at, at + 1)
    6 => {
      kept = titles.first_where(title => not spare_titles.has(title)) else panic("it has six")
      titles = titles.map(title => if title == kept { "{title}" } else { "{title}_2" })
    }
    else => {}
  }

  if rng.chance(0.5) { titles } else { titles.map(title => title.upper_ascii()) }
}

fn pieces_of(text: Str, is_piped: Bool, piece_bytes: PieceBytes) -> List<Logbook> {
  io.save("log.csv", text)
  log = if is_piped {
    Log.hold(io.reader("log.csv"))
  } else {
    Log.open(io.open("log.csv"), piece_bytes)
  }

  List.filled_by(log.piece_count(), index => log.piece(index))
}

test "joined exports are read if their columns agree, or else the first other header is named" (
  seed: u32,
  is_piped: Bool,
) {
  var rng = random.new(seed), first: List<Text> = header.split(',').map(title => copy title)
  for _ in 0..rng.below(3) { first.push(spare_titles[rng.below(spare_titles.size)]) }
  rng.shuffle(edit first)

  var text = any_export(edit rng, first, 0), other_line: Int? = none, whole_rows = 3
  for export in 1..=3 {
    titles = any_later_titles(edit rng, first)
    if other_line is none and titles.map(title => title.lower_ascii()) != first {
      other_line = text.count("\n") + 1
    }

    whole_rows += if text.ends_with("\n") { 3 } else { 2 }
    text.add(any_export(edit rng, titles, 3 * export))
  }

  pieces = pieces_of(text, is_piped, Size(rng.between(1, 400))) catch HeaderError(problem) {
    line = other_line else panic("it was refused, though the headers agree")
    expect "{problem}" == "line {line}: a later header has different columns from the first"
    return
  }

  expect other_line is none
  expect pieces.sum(piece => piece.readings.size()) == whole_rows
  for piece in pieces {
    got = piece.readings
    for i in 0..got.size() {
      expect [got.speed[i], got.power[i], got.wind_speed[i], got.wind_angle[i], got.draft[i]]
        == [1000, 2000, 3000, 4000, 5000]
    }
  }
}

test "whichever piece fails first, the log's first other header is the one that's named" {
  lines = calm_lines(date("2026-03-01"), 3, 0.1)
  log = log_of("{lines}\n{header},rpm\n{lines}rpm,{header}", 52)
  last = log.piece_count() - 2
  expect log.piece(last) fails HeaderError.later_differs(6)
}
