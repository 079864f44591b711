// Words the results for a terminal.
import unicode
import ./verdict { Tally, Verdict }

// Lists every verdict, even one that no reading got, so that two runs line up.
pub fn readings_section(tally: Tally) -> Text {
  var rows = List<List<Text>>()
  for verdict in Verdict.all {
    rows.push([verdict.name, tally.count(verdict).with_commas(), verdict.meaning])
  }

  rows.push(["total", tally.total().with_commas()])
  section("Readings", unicode.format_table(rows, [:left, :right]))
}

fn section(title: Str, body: Str) -> Text {
  "{title}\n{body.lines().map(line => "  {line.trim_end()}\n").join("")}"
}
