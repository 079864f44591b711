// Writes out what became of each reading, so that the report's counts can be checked line by line.
// Only the seams' verdicts are in memory, so each piece of the log is read and judged again.
import cores
import io
import ./assess { Judge }
import ./log_file { Log }
import ./logbook { Logbook, Span }
import ./review { Review }
import ./verdict { Tally, Verdict }

// Tells a failure to read the log from one to write the audit.
pub data LogUnreadable { cause: io.Error }

// Writes CSV with a row for each reading, in the order of the log's lines.
pub fn write_audit(judge: Judge, log: Log, review: Review, add: fn([u8]) fails io.Error) {
  add("line,verdict,corrected_kw,excess_percent\n")
  audit = Audit.new(judge, review)
  for batch in audit.pieces.chunks(16) {
    for text in cores.map(batch, piece => audit.text_of(judge, log, review, piece)) { add(text) }
  }
}

// The numbers mean something only for a used reading.
type Row { line: Int, verdict: Verdict, corrected_kw: F32 = 0.0, excess: F32 = 0.0 }

// `first_line` counts from the line after the header.
type Piece { index: Size, first_line: Size }
type Audit { pieces: List<Piece>, seam_rows: List<Row> }

fn Audit.new(judge: Judge, review: Review) -> Audit {
  var pieces = List<Piece>(), first_line: Size = 0
  for index, survey in review.surveys {
    pieces.push(Piece { index, first_line })
    first_line += survey.line_count
  }

  var seam_rows = List<Row>()
  each_row(judge, review.seams.logbook, review.seams.unsettled, row => seam_rows.push(row))
  seam_rows.sort_by_int(row => row.line)
  Audit { pieces, seam_rows }
}

// Visits the logbook's dropped lines, and its readings in `spans`.
fn each_row(judge: Judge, logbook: Logbook, spans: [Span], visit: fn(Row)) {
  for line in logbook.unreadable_lines { visit(Row { line, verdict: :unreadable }) }
  for line in logbook.duplicate_lines { visit(Row { line, verdict: :duplicate }) }
  for span in spans {
    judge.each_day(logbook.readings, span, (day, verdicts, corrections) => {
      for i, verdict in verdicts {
        visit(Row {
          line: logbook.readings.line[day.start + i],
          verdict,
          corrected_kw: corrections.corrected_kw[i],
          excess: corrections.excess[i],
        })
      }
    })
  }
}

fn Audit.text_of(self, judge: Judge, log: Log, review: Review, piece: Piece) -> List<u8> {
  survey = review.surveys[piece.index]
  logbook = log.piece(piece.index) catch cause { fail LogUnreadable { cause } }
  settled = survey.settled.map(range => range.span_in(logbook.readings.minute))

  // There's none for a blank line.
  var rows = List<Row?>.filled(logbook.line_count, none), tally = Tally.new()
  each_row(judge, logbook, settled, row => {
    rows[row.line] = row
    tally.add(row.verdict, 1)
  })

  if logbook.line_count != survey.line_count or tally != survey.assessment.tally {
    fail LogUnreadable { cause: log.changed_error() }
  }

  for row in @seam_rows[@seam_rows.partition_point(row => row.line < piece.first_line)..] {
    if row.line - piece.first_line >= rows.size { break }
    rows[row.line - piece.first_line] = row
  }

  var text = List<u8>()
  for index, row in rows {
    if row is some(found) { text.extend(found.text(2 + piece.first_line + index)) }
  }

  text
}

fn Row.text(self, line: Int) -> Text {
  if @verdict is not :used { return "{line},{@verdict.name},,\n" }
  "{line},used,{@corrected_kw.to_fixed(2)},{(@excess * 100.0).round_to(2).to_fixed(2)}\n"
}
