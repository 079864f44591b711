// Turns the log's days and the plan into advice, by fitting the trend, pricing the ports and
// choosing among them.
part proofs/advice

import time
import ./assess { Day }
import ./choice { Decision, Goal, decide, is_best, is_quoted }
import ./inspection
import ./itinerary { Itinerary }
import ./plan { Delay, Plan, Port }
import ./pricing { Outlook, Quote, is_ahead, is_provisional }
import ./ship { Ship }
import ./trend { Baseline, Period, still_matters }

// With too few readings there are no quotes.
pub data Advice { today: time.Date, history: List<Period>, quotes: List<Quote>, decision: Decision }

pub fn Advice.current(self) -> read Period { @history[@history.size - 1] }

pub fn Advice.needs_inspection(self) -> Bool {
  inspection.is_needed(@current(), Baseline.of(@history), @today)
}

// The dates of the plan and the itinerary have already been moved by any delay.
pub fn advise(
  ship: Ship,
  days: [Day],
  plan: Plan,
  itinerary: Itinerary,
  today: time.Date,
  goal: Goal,
) -> Advice {
  // A date that was there twice would count twice toward the 30.
  proved require assess.dates_rise(days)

  claim result.today == today
  claim (result.decision is :too_few_readings)
    == (trend.usable_days(days, ship.cleanings[ship.cleanings.size - 1], none).size < 30)

  // The harm: paying more than is saved, or being sent to a port that isn't ahead.
  claim if result.decision is :clean_at(port, saving) {
    min(saving.usd, saving.cautious_usd) > port.cleaning_usd
      and is_ahead(port, today)
      and plan.ports.has(port)
      and is_quoted(port, saving, result.quotes)
  }

  claim if result.decision is :scheduled(cleanings) {
    goal is :schedule and cleanings.size > 0 and every cleaning in cleanings {
      min(cleaning.saving.usd, cleaning.saving.cautious_usd) > cleaning.port.cleaning_usd
        and is_ahead(cleaning.port, today)
        and plan.ports.has(cleaning.port)
    }
  }

  // The harm: an order to clean that rests on a stale log.
  claim if result.decision is :scheduled(cleanings) and result.current().days.last() is some(last) {
    every cleaning in cleanings {
      cleaning.is_provisional == is_provisional(cleaning.port, last.date)
    }
  }

  claim if result.decision is not :too_few_readings { is_best(result.decision, result.quotes) }
  claim if result.decision is not :too_few_readings {
    every port in plan.ports {
      any quote in result.quotes { quote.port == port }
    }
  }

  // The advice comes from the days since the last cleaning and the baseline, and from no other
  // days.
  claim trend.is_history(result.history, days, ship.cleanings)
  claim match Outlook.of(
    ship,
    result.history[ship.cleanings.size - 1],
    Baseline.of(result.history),
    plan,
    itinerary,
  ) {
    some(outlook) => identical(result.quotes, outlook.quotes(today))
      and identical(result.decision, decide(outlook, result.quotes, today, goal))
    none => result.quotes.is_empty() and result.decision is :too_few_readings
  }

  history = trend.periods(days, ship.cleanings)
  outlook = Outlook.of(ship, history[history.size - 1], Baseline.of(history), plan, itinerary)
    else return Advice { today, history, quotes: [], decision: :too_few_readings }

  quotes = outlook.quotes(today)
  Advice { decision: decide(outlook, quotes, today, goal), today, history, quotes }
}
