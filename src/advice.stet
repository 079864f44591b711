// Compares the cost of cleaning at each port with the fuel that it would save.
import time
import ./assess { Day }
import ./inspection
import ./itinerary { Itinerary }
import ./plan { Delay, Plan, Port }
import ./saving { Saving }
import ./schedule { Cleaning, Route, Stop }
import ./ship { Ship }
import ./trend { Baseline, Line, Period, still_matters }

// How far past the last usable day the trend is trusted.
pub const max_days_ahead = 180

pub type Estimate = passed | too_far_ahead | saves(Saving)
pub data Quote { port: Port, estimate: Estimate }

// A schedule has a cleaning or more. It isn't recommended yet if the first is provisional.
pub type Decision =
  | too_few_readings
  | no_port_pays
  | clean_at(Port, Saving)
  | scheduled(List<Cleaning>)

// What the user asks for: the best single cleaning, or the best set of them.
pub type Goal = one_cleaning | schedule

// With too few readings there are no quotes.
pub data Advice { today: time.Date, history: List<Period>, quotes: List<Quote>, decision: Decision }

pub fn Advice.current(self) -> read Period { @history[@history.size - 1] }

pub fn Advice.needs_inspection(self) -> Bool {
  inspection.is_needed(@current(), Baseline.of(@history), @today)
}

spec fn is_quoted(port: Port, saving: Saving, quotes: [Quote]) -> Bool {
  any quote in quotes {
    quote.port == port and quote.estimate is :saves(quoted) and identical(quoted, saving)
  }
}

spec fn is_ahead(port: Port, today: time.Date) -> Bool {
  time.epoch_day(port.date) >= time.epoch_day(today)
}

spec fn is_provisional(port: Port, last_seen: time.Date) -> Bool {
  time.epoch_day(port.date) - time.epoch_day(last_seen) > 180
}

spec fn gain_of(decision: Decision) -> Int {
  match decision {
    :clean_at(port, saving) => saving.usd - port.cleaning_usd
    :scheduled(cleanings) => schedule.gain_of(cleanings)
    :too_few_readings | :no_port_pays => 0
  }
}

// No quote that surely pays gains more than the decision does, and if none is chosen, none pays.
spec fn is_best(decision: Decision, quotes: [Quote]) -> Bool {
  every quote in quotes {
    if quote.estimate is :saves(other)
        and min(other.usd, other.cautious_usd) > quote.port.cleaning_usd {
      gain_of(decision) >= other.usd - quote.port.cleaning_usd
    }
  }
}

// The dates of the plan and the itinerary have already been moved by any delay.
pub fn advise(
  ship: Ship,
  days: [Day],
  plan: Plan,
  itinerary: Itinerary,
  today: time.Date,
  goal: Goal,
) -> Advice {
  // A date that was there twice would count twice toward the 30.
  proved require assess.dates_rise(days)

  claim result.today == today
  claim (result.decision is :too_few_readings)
    == (trend.usable_days(days, ship.cleanings[ship.cleanings.size - 1], none).size < 30)

  // The harm: paying more than is saved, or being sent to a port that isn't ahead.
  claim if result.decision is :clean_at(port, saving) {
    min(saving.usd, saving.cautious_usd) > port.cleaning_usd
      and is_ahead(port, today)
      and plan.ports.has(port)
      and is_quoted(port, saving, result.quotes)
  }

  claim if result.decision is :scheduled(cleanings) {
    goal is :schedule and cleanings.size > 0 and every cleaning in cleanings {
      min(cleaning.saving.usd, cleaning.saving.cautious_usd) > cleaning.port.cleaning_usd
        and is_ahead(cleaning.port, today)
        and plan.ports.has(cleaning.port)
    }
  }

  // The harm: an order to clean that rests on a stale log.
  claim if result.decision is :scheduled(cleanings) and result.current().days.last() is some(last) {
    every cleaning in cleanings {
      cleaning.is_provisional == is_provisional(cleaning.port, last.date)
    }
  }

  claim if result.decision is not :too_few_readings { is_best(result.decision, result.quotes) }
  claim if result.decision is not :too_few_readings {
    every port in plan.ports {
      any quote in result.quotes { quote.port == port }
    }
  }

  // The advice comes from the days since the last cleaning and the baseline, and from no other
  // days.
  claim trend.is_history(result.history, days, ship.cleanings)
  claim match Outlook.of(
    ship,
    result.history[ship.cleanings.size - 1],
    Baseline.of(result.history),
    plan,
    itinerary,
  ) {
    some(outlook) => identical(result.quotes, outlook.quotes(today))
      and identical(result.decision, outlook.decide(result.quotes, today, goal))
    none => result.quotes.is_empty() and result.decision is :too_few_readings
  }

  history = trend.periods(days, ship.cleanings)
  outlook = Outlook.of(ship, history[history.size - 1], Baseline.of(history), plan, itinerary)
    else return Advice { today, history, quotes: [], decision: :too_few_readings }

  quotes = outlook.quotes(today)
  Advice { decision: outlook.decide(quotes, today, goal), today, history, quotes }
}

// Rule 2. Whatever the log says of the hull before its last cleaning, the advice is the same,
// unless that's in the 30 days after an earlier one, which show how clean a cleaning gets it.
pub proof fn cleaned_fouling_is_forgotten(
  ship: Ship,
  days: [Day],
  others: [Day],
  plan: Plan,
  itinerary: Itinerary,
  today: time.Date,
  goal: Goal,
) {
  require assess.dates_rise(days), assess.dates_rise(others)
  require identical(
    days.filter(day => still_matters(day, ship.cleanings)),
    others.filter(day => still_matters(day, ship.cleanings)),
  )

  claim if advise(ship, days, plan, itinerary, today, goal) returns one
      and advise(ship, others, plan, itinerary, today, goal) returns other {
    identical(one.quotes, other.quotes)
      and identical(one.decision, other.decision)
      and one.needs_inspection() == other.needs_inspection()
  }

  if advise(ship, days, plan, itinerary, today, goal) returns one
      and advise(ship, others, plan, itinerary, today, goal) returns other {
    trend.forgets(days, others, ship.cleanings, one.history, other.history)
  }
}

spec fn was_still_to_come(port: Port, written: Plan, today: time.Date, delay: Delay) -> Bool {
  any planned in written.ports { planned.date >= today and planned.is_delayed(delay, port) }
}

// Rule 2, by the dates that the user wrote. No delay sends the ship back to a port.
pub proof fn a_port_once_left_stays_left(
  ship: Ship,
  days: [Day],
  written: Plan,
  itinerary: Itinerary,
  today: time.Date,
  delay: Delay,
  goal: Goal,
) {
  require assess.dates_rise(days)

  claim if written.delayed(today, delay) returns some(plan)
      and advise(ship, days, plan, itinerary, today, goal) returns advice {
    match advice.decision {
      :clean_at(port, _) => was_still_to_come(port, written, today, delay)
      :scheduled(cleanings) => every cleaning in cleanings {
        was_still_to_come(cleaning.port, written, today, delay)
      }
      :too_few_readings | :no_port_pays => true
    }
  }

  // The harm: a table that puts the ship in a port on a day when it wasn't there.
  claim if written.delayed(today, delay) returns some(plan)
      and advise(ship, days, plan, itinerary, today, goal) returns advice {
    every quote in advice.quotes {
      (quote.estimate is :passed) == (quote.port.date < today)
        and if quote.estimate is :passed { written.ports.has(quote.port) }
    }
  }
}

// All that a saving depends on.
type Outlook {
  line: Line,
  baseline: Baseline,
  last_seen: time.Date,
  plan: Plan,
  itinerary: Itinerary,
  usual_tonnes_a_day: F64,
}

// Returns none if the period has too few days to fit.
fn Outlook.of(
  ship: Ship,
  current: Period,
  baseline: Baseline,
  plan: Plan,
  itinerary: Itinerary,
) -> Outlook? {
  line = try current.line

  // Outside its legs, the ship is taken to sail as it has since the cleaning.
  clean_kw = current.days.sum(day => day.clean_kw) / F64(current.days.size)
  Outlook {
    line,
    baseline,
    last_seen: current.days[current.days.size - 1].date,
    plan,
    itinerary,
    usual_tonnes_a_day: ship.fuel_tonnes(clean_kw * 24.0 * plan.share_of_days_at_sea),
  }
}

fn Outlook.quotes(self, today: time.Date) -> List<Quote> {
  @plan.ports
    .sorted_by(port => port.date)
    .map(port => Quote { port, estimate: @estimate(port.date, today) })
}

fn Outlook.estimate(self, date: time.Date, today: time.Date) -> Estimate {
  if date < today { return :passed }
  if @is_far_ahead(date) { :too_far_ahead } else { :saves(@single_saving(date)) }
}

fn Outlook.is_far_ahead(self, date: time.Date) -> Bool {
  time.days_between(@last_seen, date) > max_days_ahead
}

fn Outlook.clean_tonnes_from(self, date: time.Date) -> F64 {
  @itinerary.clean_tonnes(date, @plan.savings_until, @usual_tonnes_a_day)
}

fn Outlook.single_saving(self, date: time.Date) -> Saving {
  gap = @line.at(date) - @baseline.excess()
  cautious_gap = gap - @line.margin(date, @baseline)
  Saving.new(@clean_tonnes_from(date), gap, cautious_gap, @plan.fuel_usd_per_tonne)
}

fn Outlook.route(self, today: time.Date) -> Route {
  claim every port in @plan.ports {
    not is_ahead(port, today) or any stop in result.stops { stop.port == port }
  }

  claim every stop in result.stops {
    is_ahead(stop.port, today)
      and @plan.ports.has(stop.port)
      and identical(stop.as_first, @single_saving(stop.port.date))
      and stop.is_provisional == is_provisional(stop.port, @last_seen)
  }

  ahead = @plan.ports.sorted_by(port => port.date).filter(port => port.date >= today)
  Route {
    stops: ahead.map(port => Stop {
      port,
      clean_tonnes: @clean_tonnes_from(port.date),
      as_first: @single_saving(port.date),
      is_provisional: @is_far_ahead(port.date),
    }),
    growth: @line.slope,
    cautious_growth: @line.slope - @line.slope_margin(),
    fuel_usd_per_tonne: @plan.fuel_usd_per_tonne,
  }
}

fn Outlook.decide(self, quotes: [Quote], today: time.Date, goal: Goal) -> Decision {
  proved require every quote in quotes {
    if quote.estimate is :saves(saving) {
      is_ahead(quote.port, today)
        and @plan.ports.has(quote.port)
        and identical(saving, @single_saving(quote.port.date))
    }
  }

  claim is_best(result, quotes)
  claim result is :scheduled(_) or identical(result, choose(quotes))
  claim if result is :scheduled(cleanings) {
    goal is :schedule and cleanings.size > 0 and @route(today).allows(cleanings)
  }

  claim if goal is :schedule {
    every other: List<Cleaning> {
      if @route(today).allows(other) and other.size > 0 {
        result is :scheduled(cleanings) and schedule.gain_of(other) <= schedule.gain_of(cleanings)
      }
    }
  }

  if goal is :schedule {
    route = @route(today)
    cleanings = route.best_schedule()
    if not cleanings.is_empty() { return :scheduled(cleanings) }
  }

  choose(quotes)
}

// Of the ports that pay even by the cautious estimate, returns the one that gains most, and of
// several that gain the same, the first.
fn choose(quotes: [Quote]) -> Decision {
  claim result is not :too_few_readings and is_best(result, quotes)
  claim if result is :clean_at(port, saving) {
    min(saving.usd, saving.cautious_usd) > port.cleaning_usd and is_quoted(port, saving, quotes)
  }

  var decision = Decision.no_port_pays, best_gain = 0
  for quote in quotes {
    invariant best_gain
      == if decision is :clean_at(port, saving) { saving.usd - port.cleaning_usd } else { 0 }

    :saves(saving) = quote.estimate else continue
    gain = saving.usd - quote.port.cleaning_usd
    if saving.cautious_usd > quote.port.cleaning_usd and gain > best_gain {
      decision = :clean_at(quote.port, saving)
      best_gain = gain
    }
  }

  decision
}
