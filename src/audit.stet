// Writes out what became of each reading, so that the report's counts can be checked line by line.
import io
import parallel
import ./audit_rows { text_of }
import ./first_header { line_number }
import ./outcomes { Outcomes }

// Writes CSV with a row for each reading, in the order of the log's lines. All the writes come
// from this core, since only then does the runtime send them to the disk before the save's sync.
pub fn write_audit(take outcomes: List<Outcomes>, add: fn([u8]) fails io.Error) {
  add(audit_rows.header)
  for batch in pieces_of(outcomes).chunks(8) {
    texts = parallel.map(batch, piece => text_of(outcomes[piece.index], piece.first_line))
    for text in texts { add(text) }

    // The next batch's text can have their memory.
    for piece in batch {
      outcomes[piece.index] = Outcomes { codes: [], corrected_kw: [] }
    }
  }
}

type Piece { index: Size, first_line: Size }

fn pieces_of(outcomes: [Outcomes]) -> List<Piece> {
  var pieces = List<Piece>(), lines_before: Size = 0
  for index, piece in outcomes {
    pieces.push(Piece { index, first_line: line_number(lines_before) })
    lines_before += piece.codes.size
  }

  pieces
}
