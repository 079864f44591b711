// Words the results for a terminal.
import unicode
import ./trend { Baseline, Period }
import ./verdict { Tally, Verdict }

const max_bar = 60

// Lists every verdict, even one that no reading got, so that two runs line up.
pub fn readings_section(tally: Tally) -> Text {
  var rows = List<List<Text>>()
  for verdict in Verdict.all {
    rows.push([verdict.name, tally.count(verdict).with_commas(), verdict.meaning])
  }

  rows.push(["total", tally.total().with_commas()])
  section("Readings", unicode.format_table(rows, [:left, :right]))
}

pub fn trend_section(history: [Period]) -> Text {
  var rows: List<List<Text>> = [["cleaned", "usable days", "growth in 30 days", "excess", "on"]]
  for period in history {
    var row: List<Text> = ["{period.cleaned}", period.days.size.with_commas()]
    if period.line is some(line) and period.days.last() is some(last) {
      level = "{percent(line.at(last.date))} ±{(line.margin(last.date) * 100.0).to_fixed(1)}"
      row.extend([percent(line.slope * 30.0, 2), level, "{last.date}"])
    } else {
      row.push("too few to fit")
    }

    rows.push(row)
  }

  body = unicode.format_table(rows, [:left, :right, :right, :right])
  section("Power above the clean-hull curves", body + baseline_line(Baseline.of(history)))
}

fn baseline_line(baseline: Baseline) -> Text {
  match baseline {
    :measured(fresh) =>
      "A cleaning should bring it to {percent(fresh.excess)}, as the one on {fresh.cleaned} did."
    :curves => "The log shows no freshly cleaned hull, so a cleaning is taken to bring it to 0%."
  }
}

// A bar for each month that has a usable day, with a mark for each percent.
pub fn months_section(period: Period) -> Text {
  var rows = List<List<Text>>()
  for days in period.days.chunks_by(day => day.date.year_month()) {
    excess = days.sum(day => day.excess) / F64(days.size)
    bar = "#".repeat((excess * 100.0).round().to_int_clamped(0, max_bar))
    rows.push(["{days[0].date.year_month()}", percent(excess), bar])
  }

  if rows.is_empty() { rows.push(["no usable days"]) }
  section("By month since {period.cleaned}", unicode.format_table(rows, [:left, :right]))
}

fn percent(share: F64, places: Int = 1) -> Text {
  rounded = (share * 100.0).round_to(places)
  "{if rounded < 0.0 { "-" } else { "+" }}{rounded.abs().to_fixed(places)}%"
}

fn section(title: Str, body: Str) -> Text {
  "{title}\n{body.lines().map(line => "  {line.trim_end()}\n").join("")}"
}
