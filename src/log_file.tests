import system { FakeDisk }
import ./samples { calm_lines, date, header, logbook_of }

with Fs, Disk, FileInfo, FileControl = FakeDisk.new()

fn log_of(body: Str, piece_bytes: PieceBytes) -> Log {
  io.save("log.csv", "{header}\n{body}")
  Log.open(io.open("log.csv"), piece_bytes)
}

test "each line is in one piece, wherever their shares of the bytes end" {
  lines = calm_lines(date("2026-03-01"), 3, 0.1)
  body = each("", "\n", "x", "{lines}\r\n\n{"x".repeat(1100)}\n{lines.trim_end()}")
  log = log_of(body, each(1, 2, 50, 51, 52, 53, 600, 5000))
  pieces = List.filled_by(log.piece_count(), index => log.piece(index))
  whole = logbook_of(body)
  expect pieces.sum(piece => piece.line_count) == whole.line_count
  expect pieces.sum(piece => piece.size()) == whole.size()
  expect pieces.sum(piece => piece.unreadable_lines.size) == whole.unreadable_lines.size
}

test "what's added to the log after it's opened is left out" {
  log = log_of(calm_lines(date("2026-03-01"), 10, 0.1), 5000)
  io.open_to_write("log.csv").add("more\n")
  expect log.piece(0).size() == 10
}

test "a log that becomes shorter fails" {
  log = log_of(calm_lines(date("2026-03-01"), 10, 0.1), 5000)
  io.open_to_write("log.csv").resize(100)
  expect log.piece(0) fails io.Error { reason: :busy, .. }
}
