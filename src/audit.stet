// Writes out what became of each reading, so that the report's counts can be checked line by line.
import io
import parallel
import system { Disk }
import ./audit_rows { text_of }
import ./first_header { line_number }
import ./outcomes { Outcomes }

// Writes CSV with a row for each reading, in the order of the log's lines. All the writes come
// from this core, since only then does the runtime send them to the disk before the save's sync.
pub fn write_audit(take outcomes: List<Outcomes>, add: fn([u8]) fails io.Error) {
  add(audit_rows.header)
  for batch in pieces_of(outcomes).chunks(8) {
    texts = parallel.map(batch, piece => text_of(outcomes[piece.index], piece.first_line))
    for text in texts { add(text) }

    // The next batch's text can have their memory.
    for piece in batch {
      outcomes[piece.index] = Outcomes { codes: [], corrected_kw: [] }
    }
  }
}

// Whether saving an audit here would destroy nothing, or only an earlier audit.
pub fn is_safe_target(path: Path) -> Bool {
  existing = io.stat(path) else return true
  existing.kind is not :file or existing.size == 0 or is_stream(path) or is_audit(path)
}

// A name such as /dev/stdout may lead to a file, but a save never replaces a file by such a link.
fn is_stream(path: Path) -> Bool {
  io.stat_no_follow(path)?.kind == :link and Disk.save_target(path) is :same
}

// The first line may have a byte-order mark or CR LF, as it does once a spreadsheet has saved it.
fn is_audit(path: Path) -> Bool {
  var reader = io.reader(path)
  room = 2 * audit_rows.header.size
  first_line = reader.read_line(room) catch io.Error { reason: :too_large, .. } { return false }
  first_line is some(line) and line == audit_rows.header.trim_end().bytes
}

type Piece { index: Size, first_line: Size }

fn pieces_of(outcomes: [Outcomes]) -> List<Piece> {
  var pieces = List<Piece>(), lines_before: Size = 0
  for index, piece in outcomes {
    pieces.push(Piece { index, first_line: line_number(lines_before) })
    lines_before += piece.codes.size
  }

  pieces
}
