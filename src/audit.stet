// Writes out what became of each reading, so that the report's counts can be checked line by line.
import io
import ./assess { Day }
import ./logbook { Logbook }
import ./verdict { Verdict }

// The numbers mean something only for a used reading.
type Row { line: Int, verdict: Verdict, corrected_kw: F32 = 0.0, excess: F32 = 0.0 }

// Writes CSV with a row for each reading, in the order of the log's lines.
pub fn write_audit(logbook: Logbook, days: [Day], add: fn([u8]) fails io.Error) {
  add("line,verdict,corrected_kw,excess_percent\n")
  for row in rows(logbook, days) { add(row.text()) }
}

fn rows(logbook: Logbook, days: [Day]) -> List<Row> {
  var all = List<Row>()
  for line in logbook.unreadable_lines { all.push(Row { line, verdict: :unreadable }) }
  for line in logbook.duplicate_lines { all.push(Row { line, verdict: :duplicate }) }
  for day in days {
    for i, verdict in day.verdicts {
      all.push(Row {
        line: logbook.readings.line[day.span.start + i],
        verdict,
        corrected_kw: day.corrections.corrected_kw[i],
        excess: day.corrections.excess[i],
      })
    }
  }

  all.sort_by_int(row => row.line)
  all
}

fn Row.text(self) -> Text {
  if @verdict is not :used { return "{@line},{@verdict.name},,\n" }
  "{@line},used,{@corrected_kw.to_fixed(2)},{(@excess * 100.0).round_to(2).to_fixed(2)}\n"
}
