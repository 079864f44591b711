// Words the results for a terminal.
import printf
import time
import unicode
import ./advice { Advice }
import ./choice { Decision }
import ./inspection { recent_days, recent_usable_days, was_seen_lately }
import ./plan { Delay, Plan, Port }
import ./pricing { Quote, max_days_ahead }
import ./saving { Saving }
import ./schedule { Cleaning }
import ./ship { Ship }
import ./trend { Baseline, Period, min_days, min_readings_a_day }
import ./verdict { Tally, Verdict }

const max_bar = 60

pub fn report(ship: Ship, plan: Plan, delay: Delay, tally: Tally, advice: Advice) -> Text {
  var sections: List<Text> = [
    "{printf.replace_control_chars(ship.name)}\n",
    readings_section(tally),
    trend_section(advice.history),
  ]
  if not advice.current().days.is_empty() { sections.push(months_section(advice.current())) }
  if not advice.quotes.is_empty() { sections.push(ports_section(plan, delay, advice.quotes)) }
  if advice.decision is :scheduled(cleanings) { sections.push(schedule_section(cleanings)) }
  sections.push("{unseen_warning(advice)}{conclusion(advice)}\n")
  sections.join("\n")
}

// Lists every verdict, even one that no reading got, so that two runs line up.
fn readings_section(tally: Tally) -> Text {
  var rows = List<List<Text>>()
  for verdict in Verdict.all {
    rows.push([verdict.name, tally.count(verdict).with_commas(), verdict.meaning])
  }

  rows.push(["total", tally.total().with_commas()])
  section("Readings", unicode.format_table(rows, [:left, :right]))
}

fn trend_section(history: [Period]) -> Text {
  var rows: List<List<Text>> = [["cleaned", "usable days", "growth in 30 days", "excess", "on"]]
  for period in history {
    var row: List<Text> = ["{period.cleaned}", period.days.size.with_commas()]
    if period.line is some(line) and period.days.last() is some(last) {
      level = "{percent(line.at(last.date))} ±{(line.margin(last.date) * 100.0).to_fixed(1)}"
      row.extend([percent(line.slope * 30.0, 2), level, "{last.date}"])
    } else {
      row.push("too few to fit")
    }

    rows.push(row)
  }

  body = unicode.format_table(rows, [:left, :right, :right, :right])
  section(
    "Power above the clean-hull curves",
    body + change_lines(history) + baseline_line(Baseline.of(history)),
  )
}

fn change_lines(history: [Period]) -> Text {
  var lines = ""
  for period in history {
    for change in period.changes {
      (before, after) = (period.days[change.at - 1].date, period.days[change.at].date)
      lines.add("It changed suddenly by {percent(change.size)} between {before} and {after}.\n")
    }
  }

  if lines.is_empty() { return lines }
  lines
    + "Fouling at anchor can do that, as can a wrong draft, a bad sensor or an unlisted cleaning.\n"
}

fn baseline_line(baseline: Baseline) -> Text {
  match baseline {
    :measured(fresh) =>
      "A cleaning should bring it to {percent(fresh.excess)}, as the one on {fresh.cleaned} did."
    :curves => "The log shows no freshly cleaned hull, so a cleaning is taken to bring it to 0%."
  }
}

// A bar for each month that has a usable day, with a mark for each percent.
fn months_section(period: Period) -> Text {
  var rows = List<List<Text>>()
  for days in period.days.chunks_by(day => day.date.year_month()) {
    excess = days.sum(day => day.excess) / F64(days.size)
    bar = "#".repeat((excess * 100.0).round().to_int_clamped(0, max_bar))
    rows.push(["{days[0].date.year_month()}", percent(excess), bar])
  }

  section("By month since {period.cleaned}", unicode.format_table(rows, [:left, :right]))
}

fn ports_section(plan: Plan, delay: Delay, quotes: [Quote]) -> Text {
  var rows = List<List<Text>>()
  for quote in quotes {
    var row = port_cells(quote.port)
    match quote.estimate {
      :passed => row.extend(["", "", "", "", "already passed"])
      :too_far_ahead =>
        row.extend(["", "", "", "", "over {max_days_ahead} days past the last usable day"])
      :saves(saving) => row.append(saving_cells(quote.port, saving))
    }

    rows.push(row)
  }

  with_delay = if delay > 0 { ", with a delay of {delay.with_noun("day", "days")}" } else { "" }
  section(
    "Fuel that a cleaning would save by {plan.savings_until}{with_delay}",
    savings_table(rows),
  )
}

fn schedule_section(cleanings: [Cleaning]) -> Text {
  var rows = List<List<Text>>()
  for cleaning in cleanings {
    var row = port_cells(cleaning.port) + saving_cells(cleaning.port, cleaning.saving)
    if cleaning.is_provisional { row.push("provisional") }
    rows.push(row)
  }

  total = schedule.totals(cleanings)
  rows.push([
    "total",
    "",
    dollars(total.cost),
    "",
    dollars(total.usd),
    dollars(total.cautious_usd),
    dollars(total.gain),
  ])
  section("Best schedule", savings_table(rows))
}

fn port_cells(port: Port) -> List<Text> { [port.name, "{port.date}", dollars(port.cleaning_usd)] }

fn saving_cells(port: Port, saving: Saving) -> List<Text> {
  [
    saving.tonnes.to_fixed(0),
    dollars(saving.usd),
    dollars(saving.cautious_usd),
    dollars(saving.usd - port.cleaning_usd),
  ]
}

fn savings_table(take rows: List<List<Text>>) -> Text {
  rows.insert(0, ["port", "date", "cost", "tonnes", "saves", "at least", "gain"])
  unicode.format_table(rows, [:left, :left, :right, :right, :right, :right, :right])
}

fn unseen_warning(advice: Advice) -> Text {
  if advice.decision is :too_few_readings { return "" }
  if was_seen_lately(advice.current(), advice.today) { return "" }
  count = recent_usable_days(advice.current(), advice.today)
  "Usable days in the last {recent_days}: {count}. The hull may have changed unseen.\n"
}

spec fn says_to_clean(decision: Decision) -> Bool {
  decision is :clean_at(_, _)
    or (decision is :scheduled(cleanings)
      and cleanings.first() is some(first)
      and not first.is_provisional)
}

fn conclusion(advice: Advice) -> Text {
  // The harm: an order to clean, when what passes for fouling may be a wrong draft, a bad sensor or
  // chance, or the hull has hardly been seen lately.
  claim result.starts_with("Have the hull inspected first. If it's fouled, clean at ")
    == (says_to_clean(advice.decision)
      and inspection.has_a_reason(
        advice.current(),
        trend.baseline_of(advice.history),
        advice.today,
      ))

  match advice.decision {
    :clean_at(port, saving) =>
      recommendation(port, 1, saving.usd - port.cleaning_usd, advice.needs_inspection())
    :scheduled(cleanings) if cleanings[0].is_provisional =>
      "No cleaning is recommended yet: the schedule's first is provisional."
    :scheduled(cleanings) => {
      gain = schedule.totals(cleanings).gain
      recommendation(cleanings[0].port, cleanings.size, gain, advice.needs_inspection())
    }
    :no_port_pays => "No cleaning is recommended: at no coming port is it shown to pay."
    :too_few_readings => {
      current = advice.current()
      "No cleaning is recommended: too few usable readings remain.\n"
        + "It takes {min_days} days with {min_readings_a_day} used readings each, "
        + "and the log has {current.days.size} since {current.cleaned}."
    }
  }
}

fn recommendation(first: Port, cleanings: Int, gain: Int, needs_inspection: Bool) -> Text {
  among = if cleanings > 1 { ", the first of {cleanings} cleanings" } else { "" }
  where_and_when = "{printf.replace_control_chars(first.name)} on {first.date}{among}"
  why = "to gain about {dollars(gain)}"
  if needs_inspection {
    "Have the hull inspected first. If it's fouled, clean at {where_and_when}, {why}."
  } else {
    "Clean at {where_and_when}, {why}."
  }
}

fn dollars(amount: Int) -> Text {
  "{if amount < 0 { "-" } else { "" }}${amount.abs().with_commas()}"
}

fn percent(share: F64, places: Int = 1) -> Text {
  rounded = (share * 100.0).round_to(places)
  "{if rounded < 0.0 { "-" } else { "+" }}{rounded.abs().to_fixed(places)}%"
}

fn section(title: Str, body: Str) -> Text {
  "{title}\n{body.lines().map(line => "  {line.trim_end()}\n").join("")}"
}
