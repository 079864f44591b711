import ./advice { advise }
import ./assess { Day }
import ./choice { Goal }
import ./itinerary { Itinerary }
import ./samples { date, heron, later, plan_of, port }

fn today() -> time.Date { date("2026-12-01") }

fn day_of(when: time.Date, used: Size, excess: F64) -> Day {
  Day { date: when, used, excess_sum: excess * F64(used), clean_kw_sum: 4590.0 * F64(used) }
}

// The excess at the middle of the Heron's five fresh days is `fresh`, and it rises steadily.
fn excess_on(when: time.Date, fresh: F64, growth: F64) -> F64 {
  fresh + growth * F64(time.days_between(date("2026-02-19"), when))
}

// The hull is seen fresh, and then from March to early October.
fn summer_days(fresh: F64, growth: F64) -> List<Day> {
  dates = List.filled_by(5, at => later(date("2026-02-17"), at))
    + List.filled_by(200, at => later(date("2026-03-20"), at))
  dates.map(when => day_of(when, 240, excess_on(when, fresh, growth)))
}

// The lines of the report's last paragraph.
fn last_lines(days: [Day], cleaning_usd: Size, goal: Goal) -> List<Text> {
  ports = [port("Santos", "2026-12-10", cleaning_usd)]
  plan = plan_of("2027-12-01", ports, share_of_days_at_sea: 0.5)
  advice = advise(heron(), days, plan, Itinerary.new(heron(), []), today(), goal)
  paragraphs = report(heron(), plan, 0, Tally.new(), advice).split_text("\n\n").list()
  paragraphs[paragraphs.size - 1].lines().map(line => copy line)
}

type DaysAgo = Int where 0 <= it <= 35

test "with under 5 usable days in the last 30, the advice says how many, and gives no order" (
  usable: List<DaysAgo>,
  nearly_usable: List<DaysAgo>,
  pays: Bool,
  goal: Goal,
) {
  var days = summer_days(0.0, 0.0005)
  for ago in reverse 0..=35 {
    used = if usable.has(ago) { 240 } else if nearly_usable.has(ago) { 239 } else { 0 }
    when = later(today(), -ago)
    days.push(day_of(when, used, excess_on(when, 0.0, 0.0005)))
  }

  count = Set.of(usable).count(ago => ago < 30)
  lines = last_lines(days, if pays { 1000 } else { 9_000_000 }, goal)
  warning = "Usable days in the last 30: {count}. The hull may have changed unseen."
  expect lines[..lines.size - 1].join("\n") == if count < 5 { warning } else { "" }

  clean = if count < 5 { "Have the hull inspected first. " } else { "Clean at " }
  expect lines[lines.size - 1].starts_with(if pays { clean } else { "No cleaning" })
}

type Percent = Int where -10 <= it <= 20
type Hundredths = Int where 480 <= it <= 520

test "an order to clean takes 5 points above the fresh hull, on the last usable day" (
  fresh_percent: Percent,
  fouling: Hundredths,
  goal: Goal,
) {
  // The extra half keeps it off the limit itself, where a float's last digit would decide.
  (fresh, last) = (F64(fresh_percent) / 100.0, date("2026-11-20"))
  growth = (F64(fouling) + 0.5) / 10_000.0 / F64(time.days_between(date("2026-02-19"), last))
  lately = List.filled_by(5, at => later(last, at - 4))
  days = summer_days(fresh, growth)
    + lately.map(when => day_of(when, 240, excess_on(when, fresh, growth)))

  [line] = last_lines(days, 1000, goal) else panic("it was seen lately")
  expect line.starts_with(
    if fouling < 500 { "Have the hull inspected first. " } else { "Clean at " }
  )
}
