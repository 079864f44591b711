// Two rules that no one call of `advise` shows: one compares two logs, and one spans a delay.
part of advice

// Rule 2. Whatever the log says of the hull before its last cleaning, the advice is the same,
// unless that's in the 30 days after an earlier one, which show how clean a cleaning gets it.
pub proof fn cleaned_fouling_is_forgotten(
  ship: Ship,
  days: [Day],
  others: [Day],
  plan: Plan,
  itinerary: Itinerary,
  today: time.Date,
  goal: Goal,
) {
  require assess.dates_rise(days), assess.dates_rise(others)
  require identical(
    days.filter(day => still_matters(day, ship.cleanings)),
    others.filter(day => still_matters(day, ship.cleanings)),
  )

  claim if advise(ship, days, plan, itinerary, today, goal) returns one
      and advise(ship, others, plan, itinerary, today, goal) returns other {
    identical(one.quotes, other.quotes)
      and identical(one.decision, other.decision)
      and one.needs_inspection() == other.needs_inspection()
  }

  if advise(ship, days, plan, itinerary, today, goal) returns one
      and advise(ship, others, plan, itinerary, today, goal) returns other {
    trend.forgets(days, others, ship.cleanings, one.history, other.history)
  }
}

spec fn was_still_to_come(port: Port, written: Plan, today: time.Date, delay: Delay) -> Bool {
  any planned in written.ports { planned.date >= today and planned.is_delayed(delay, port) }
}

// Rule 2, by the dates that the user wrote. No delay sends the ship back to a port.
pub proof fn a_port_once_left_stays_left(
  ship: Ship,
  days: [Day],
  written: Plan,
  itinerary: Itinerary,
  today: time.Date,
  delay: Delay,
  goal: Goal,
) {
  require assess.dates_rise(days)

  claim if written.delayed(today, delay) returns some(plan)
      and advise(ship, days, plan, itinerary, today, goal) returns advice {
    match advice.decision {
      :clean_at(port, _) => was_still_to_come(port, written, today, delay)
      :scheduled(cleanings) => every cleaning in cleanings {
        was_still_to_come(cleaning.port, written, today, delay)
      }
      :too_few_readings | :no_port_pays => true
    }
  }

  // The harm: a table that puts the ship in a port on a day when it wasn't there.
  claim if written.delayed(today, delay) returns some(plan)
      and advise(ship, days, plan, itinerary, today, goal) returns advice {
    every quote in advice.quotes {
      (quote.estimate is :passed) == (quote.port.date < today)
        and if quote.estimate is :passed { written.ports.has(quote.port) }
    }
  }
}
