import ./advice { Goal, advise }
import ./assess { Day }
import ./itinerary { Itinerary }
import ./samples { date, heron, later }

fn today() -> time.Date { date("2026-12-01") }

fn day_of(when: time.Date, used: Size, excess: F64) -> Day {
  Day { date: when, used, excess_sum: excess * F64(used), clean_kw_sum: 4590.0 * F64(used) }
}

// The Heron's hull is seen fresh, and all summer. From that, its excess rises in a straight line.
fn steady_days(fresh: F64, excess_on: fn(time.Date) -> F64) -> List<Day> {
  early = List.filled_by(5, at => day_of(later(date("2026-02-17"), at), 240, fresh))
  early + List.filled_by(200, at => {
    when = later(date("2026-03-20"), at)
    day_of(when, 240, excess_on(when))
  })
}

// The lines of the report's last paragraph.
fn last_lines(days: [Day], cleaning_usd: Size, goal: Goal) -> List<Text> {
  plan = Plan {
    fuel_usd_per_tonne: 500.0,
    share_of_days_at_sea: 0.5,
    savings_until: date("2027-12-01"),
    ports: [Port { name: "Santos", date: date("2026-12-10"), cleaning_usd }],
  }

  advice = advise(heron(), days, plan, Itinerary.new(heron(), []), today(), 0, goal)
  paragraphs = report(heron(), plan, 0, Tally.new(), advice).split_text("\n\n").list()
  paragraphs[paragraphs.size - 1].lines().map(line => copy line)
}

type DaysAgo = Int where 0 <= it <= 35

test "with under 5 usable days in the last 30, the advice says how many, and gives no order" (
  usable: List<DaysAgo>,
  nearly_usable: List<DaysAgo>,
  pays: Bool,
  goal: Goal,
) {
  var days = steady_days(0.0, when => 0.0005 * F64(time.days_between(date("2026-02-19"), when)))
  for ago in reverse 0..=35 {
    used = if usable.has(ago) { 240 } else if nearly_usable.has(ago) { 239 } else { 0 }
    days.push(day_of(later(today(), -ago), used, 0.0005 * F64(285 - ago)))
  }

  count = Set.of(usable).count(ago => ago < 30)
  lines = last_lines(days, if pays { 1000 } else { 9_000_000 }, goal)
  warning = "Usable days in the last 30: {count}. The hull may have changed unseen."
  expect lines[..lines.size - 1].join("\n") == if count < 5 { warning } else { "" }

  clean = if count < 5 { "Have the hull inspected first. " } else { "Clean at " }
  expect lines[lines.size - 1].starts_with(if pays { clean } else { "No cleaning" })
}
