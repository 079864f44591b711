import random
import system { FakeDisk }
import ./samples { calm_lines, date, header, logbook_of }

with Fs, Disk, FileInfo, FileControl = FakeDisk.new()

fn log_of(body: Str, piece_bytes: PieceBytes) -> Log {
  io.save("log.csv", "{header}\n{body}")
  Log.open(io.open("log.csv"), piece_bytes)
}

test "each line is in one piece, wherever their shares of the bytes end" {
  lines = calm_lines(date("2026-03-01"), 3, 0.1)
  body = each("", "\n", "x", "{lines}\r\n\n{"x".repeat(1100)}\n{lines.trim_end()}")
  log = log_of(body, each(1, 2, 50, 51, 52, 53, 600, 5000))
  pieces = List.filled_by(log.piece_count(), index => log.piece(index))
  whole = logbook_of(body)
  expect pieces.sum(piece => piece.line_count) == whole.line_count
  expect pieces.sum(piece => piece.size()) == whole.size()
  expect pieces.sum(piece => piece.unreadable_lines.size) == whole.unreadable_lines.size
}

test "what's added to the log after it's opened is left out" {
  log = log_of(calm_lines(date("2026-03-01"), 10, 0.1), 5000)
  io.open_to_write("log.csv").add("more\n")
  expect log.piece(0).size() == 10
}

test "a log that becomes shorter fails" {
  log = log_of(calm_lines(date("2026-03-01"), 10, 0.1), 5000)
  io.open_to_write("log.csv").resize(100)
  expect log.piece(0) fails io.Error { reason: :changed, .. }
}

// Each column has a value of its own, so one that's read from the wrong place shows.
fn cell_under(title: Str, minute: Int) -> Text {
  match title {
    "time" => "{Moment.from_ms(minute * 60_000)}"
    "speed_kn" => "1"
    "power_kw" => "2"
    "wind_kn" => "3"
    "wind_deg" => "4"
    "draft_m" => "5"
    else => "6"
  }
}

// It has three readings. Without a last line break, it runs into the header of the next export.
fn any_export(edit rng: random.Rng, titles: [Str], first_minute: Int) -> Text {
  quote = ["", "\""][rng.below(2)]
  var rows: List<Text> = [titles.map(title => "{quote}{title}{quote}").join(",")]
  for minute in first_minute..first_minute + 3 {
    rows.push(titles.map(title => cell_under(title, minute)).join(","))
  }

  ending = ["\n", "\r\n"][rng.below(2)]
  "{["", "\u{feff}"][rng.below(2)]}{rows.join(ending)}{["", ending][rng.below(2)]}"
}

fn pieces_of(text: Str, is_piped: Bool, piece_bytes: PieceBytes) -> List<Logbook> {
  io.save("log.csv", text)
  log = if is_piped {
    Log.hold(io.reader("log.csv"))
  } else {
    Log.open(io.open("log.csv"), piece_bytes)
  }

  List.filled_by(log.piece_count(), index => log.piece(index))
}

test "in joined exports, a value is read as its own header says, or the log is refused" (
  seed: u32,
  is_piped: Bool,
) {
  var rng = random.new(seed), first = "{header}{",note".repeat(rng.below(3))}".split(',').list()
  rng.shuffle(edit first)
  var second = copy first
  match rng.below(6) {
    0 => rng.shuffle(edit second)
    1 => second.swap(rng.below(first.size), rng.below(first.size))
    2 => second[rng.below(first.size)] = "sog_kn"
    3 => second.insert(rng.below(first.size + 1), "rpm")
    else => {}
  }

  text = any_export(edit rng, first, 0) + any_export(edit rng, second, 3)
  pieces = pieces_of(text, is_piped, Size(rng.between(1, 400))) catch HeaderError.changes {
    expect second != first
    return
  }

  if second == first { expect pieces.sum(piece => piece.readings.size()) >= 5 }
  for piece in pieces {
    got = piece.readings
    for i in 0..got.size() {
      expect [got.speed[i], got.power[i], got.wind_speed[i], got.wind_angle[i], got.draft[i]]
        == [1000, 2000, 3000, 4000, 5000]
    }
  }
}
