import ./plan { Dollars }
import ./samples { assess_lines, calm_days, calm_lines, date, heron, later, plan_of }
import ./saving { Saving }

// It's named for its date.
fn port_on(day: Str, cleaning_usd: Dollars) -> Port { samples.port(day, day, cleaning_usd) }

fn advice_for(lines: Str, ports: [Port], goal: Goal = :one_cleaning, delay: Delay = 0) -> Advice {
  plan = plan_of("2027-03-11", ports, share_of_days_at_sea: 0.5)
  advise(
    heron(),
    assess_lines(lines).days,
    plan.delayed(date("2026-12-01"), delay) else panic("no date moves that far"),
    Itinerary.new(heron(), []),
    date("2026-12-01"),
    goal,
  )
}

// The last of these days is 2026-11-30, and the excess reaches 20% on the day after.
fn fouled(days: Int) -> Text {
  calm_days(later(date("2026-12-01"), -days), days, day => 0.2 - 0.001 * F64(days - day))
}

fn Advice.chosen(self) -> Text? {
  if @decision is :clean_at(chosen, _) { chosen.name } else { none }
}

fn Advice.saving(self, index: Int) -> Saving {
  :saves(saving) = @quotes[index].estimate else panic("it has no estimate")
  saving
}

// A clean hull burns 4,590 kW * 12 h * 175 g = 9.639 t a day. 20% of that for 100 days is 192.8 t.
test "a saving is the one worked out by hand" {
  saving = advice_for(fouled(30), [port_on("2026-12-01", 0)]).saving(0)
  expect saving.tonnes.is_near(192.8, 0.2)
  expect (saving.usd - 96_390).abs() < 100
  expect 0 <= saving.usd - saving.cautious_usd < 100
}

test "one reading too few means no cleaning, even a free one" {
  ports: List<Port> = [port_on("2026-12-01", 0)]
  first_day = date("2026-11-01")
  expect advice_for(calm_lines(first_day, 240, 0.17) + fouled(29), ports).chosen() == "2026-12-01"
  expect advice_for(calm_lines(first_day, 239, 0.17) + fouled(29), ports).decision
    == :too_few_readings
  expect advice_for("", ports).decision == :too_few_readings
}

test "fouling from before the last cleaning counts for nothing" {
  before = calm_days(date("2026-01-10"), 35, _ => 0.5)
  ports: List<Port> = [port_on("2026-12-01", 1000)]
  expect advice_for(before, ports).decision == :too_few_readings
  expect advice_for(before + calm_days(date("2026-11-01"), 30, _ => 0.0), ports).decision
    == :no_port_pays
}

test "however foul the hull was before its last cleaning, the advice is the same" {
  ports: List<Port> = [port_on("2026-12-01", 1000), port_on("2027-01-01", 0)]
  fresh = calm_days(date("2025-01-07"), 5, _ => 0.01)
  before = calm_days(each(date("2025-02-06"), date("2026-02-12")), 5, _ => 1.0)
  (with_it, without) =
    (advice_for(fresh + before + fouled(30), ports), advice_for(fresh + fouled(30), ports))
  expect with_it.history[0].days.size > without.history[0].days.size
  expect with_it.quotes == without.quotes and with_it.chosen() == "2026-12-01"
}

test "a meter that always reads high isn't taken for fouling" {
  lines = calm_days(date("2026-02-17"), 5, _ => 0.1) + calm_days(date("2026-11-01"), 30, _ => 0.1)
  expect advice_for(lines, [port_on("2026-12-01", 1000)]).decision == :no_port_pays
}

test "it takes five usable days in the 30 after the last cleaning to need no inspection" {
  earlier = calm_days(date("2025-01-07"), each(0, 5), _ => 0.0)
  (first, is_needed) = each(("2026-03-14", false), ("2026-03-15", true))
  advice = advice_for(earlier + calm_days(date(first), 5, _ => 0.13) + fouled(30), [])
  expect advice.needs_inspection() == is_needed
}

test "a sudden change before the last cleaning calls for no inspection" {
  earlier = calm_days(date("2025-06-01"), 30, day => if day < 10 { 0.3 } else { 0.1 })
  advice = advice_for(earlier + calm_days(date("2026-03-14"), 5, _ => 0.13) + fouled(30), [])
  expect advice.history[0].changes.size == 1 and not advice.needs_inspection()
}

test "a saving that's lost in the noise isn't acted on" {
  noisy = calm_days(date("2026-11-01"), 30, day => [0.25, -0.15, -0.15, 0.25][day % 4])
  advice = advice_for(noisy, [port_on("2026-12-01", 5000)])
  expect advice.saving(0).usd > 5000
  expect advice.decision == :no_port_pays
}

test "ports that are past, too far ahead or after the savings end are never chosen" {
  advice = advice_for(fouled(30), [
    port_on("2027-05-30", 0),
    port_on("9999-12-31", 0),
    port_on("2027-05-29", 0),
    port_on("2026-11-30", 0),
  ])
  nothing = Saving { tonnes: 0.0, usd: 0, cautious_usd: 0 }
  expect advice.quotes.map(quote => quote.estimate)
    == [:passed, :saves(nothing), :too_far_ahead, :too_far_ahead]
  expect advice.decision == :no_port_pays
}

test "the port that gains most wins, and not the first or the cheapest" {
  ports: List<Port> = [
    port_on("2027-03-01", 1000),
    port_on("2026-12-02", 60_000),
    port_on("2026-12-20", 20_000),
  ]
  expect advice_for(fouled(30), ports).chosen() == "2026-12-20"
}

fn Advice.scheduled(self) -> List<Text> {
  :scheduled(cleanings) = @decision else return []
  cleanings.map(cleaning => cleaning.port.name)
}

test "a schedule may start today, and not yesterday" {
  ports: List<Port> = [port_on("2027-02-01", 0), port_on("2026-11-30", 0), port_on("2026-12-01", 0)]
  expect advice_for(fouled(30), ports, :schedule).scheduled() == ["2026-12-01", "2027-02-01"]
}

test "no delay brings back yesterday's port, or loses today's" {
  delay = each(1, 2, 30)
  ports: List<Port> = [port_on("2026-11-30", 0), port_on("2026-12-01", 10_000)]
  single = advice_for(fouled(30), ports, :one_cleaning, delay)
  expect single.quotes[0].estimate == :passed and single.chosen() == "2026-12-01"
  expect advice_for(fouled(30), ports, :schedule, delay).scheduled() == ["2026-12-01"]
}

test "a foul hull that isn't getting fouler is cleaned once, even for free" {
  growth = each(0.0, -0.001)
  lines = calm_days(date("2026-11-01"), 30, day => 0.2 + growth * F64(day))
  ports: List<Port> = [port_on("2026-12-01", 0), port_on("2026-12-01", 0), port_on("2027-02-01", 0)]
  expect advice_for(lines, ports, :schedule).scheduled() == ["2026-12-01"]
}

test "nothing is scheduled for fouling from before the last cleaning" {
  before = calm_days(date("2026-01-10"), 35, day => 0.3 + 0.002 * F64(day))
  ports: List<Port> = [port_on("2026-12-01", 1000), port_on("2027-02-01", 1000)]
  expect advice_for(before + fouled(29), ports, :schedule).decision == :too_few_readings
  clean = calm_days(date("2026-11-01"), 30, _ => 0.0)
  expect advice_for(before + clean, ports, :schedule).decision == :no_port_pays
}
