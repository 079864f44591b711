// Chooses where to clean, by comparing each port's cost with what it would save.
import time
import ./plan { Port }
import ./pricing { Outlook, Quote, is_ahead }
import ./saving { Saving }
import ./schedule { Cleaning }

// A schedule has a cleaning or more. It isn't recommended yet if the first is provisional.
pub type Decision =
  | too_few_readings
  | no_port_pays
  | clean_at(Port, Saving)
  | scheduled(List<Cleaning>)

// What the user asks for: the best single cleaning, or the best set of them.
pub type Goal = one_cleaning | schedule

pub spec fn is_quoted(port: Port, saving: Saving, quotes: [Quote]) -> Bool {
  any quote in quotes {
    quote.port == port and quote.estimate is :saves(quoted) and identical(quoted, saving)
  }
}

spec fn gain_of(decision: Decision) -> Int {
  match decision {
    :clean_at(port, saving) => saving.usd - port.cleaning_usd
    :scheduled(cleanings) => schedule.gain_of(cleanings)
    :too_few_readings | :no_port_pays => 0
  }
}

// No quote that surely pays gains more than the decision does, and if none is chosen, none pays.
pub spec fn is_best(decision: Decision, quotes: [Quote]) -> Bool {
  every quote in quotes {
    if quote.estimate is :saves(other)
        and min(other.usd, other.cautious_usd) > quote.port.cleaning_usd {
      gain_of(decision) >= other.usd - quote.port.cleaning_usd
    }
  }
}

pub fn decide(outlook: Outlook, quotes: [Quote], today: time.Date, goal: Goal) -> Decision {
  proved require every quote in quotes {
    if quote.estimate is :saves(saving) {
      is_ahead(quote.port, today)
        and outlook.plan.ports.has(quote.port)
        and identical(saving, outlook.single_saving(quote.port.date))
    }
  }

  claim is_best(result, quotes)
  claim result is :scheduled(_) or identical(result, choose(quotes))
  claim if result is :scheduled(cleanings) {
    goal is :schedule and cleanings.size > 0 and outlook.route(today).allows(cleanings)
  }

  claim if goal is :schedule {
    every other: List<Cleaning> {
      if outlook.route(today).allows(other) and other.size > 0 {
        result is :scheduled(cleanings) and schedule.gain_of(other) <= schedule.gain_of(cleanings)
      }
    }
  }

  if goal is :schedule {
    route = outlook.route(today)
    cleanings = route.best_schedule()
    if not cleanings.is_empty() { return :scheduled(cleanings) }
  }

  choose(quotes)
}

// Of the ports that pay even by the cautious estimate, returns the one that gains most, and of
// several that gain the same, the first.
fn choose(quotes: [Quote]) -> Decision {
  claim result is not :too_few_readings and is_best(result, quotes)
  claim if result is :clean_at(port, saving) {
    min(saving.usd, saving.cautious_usd) > port.cleaning_usd and is_quoted(port, saving, quotes)
  }

  var decision = Decision.no_port_pays, best_gain = 0
  for quote in quotes {
    invariant best_gain
      == if decision is :clean_at(port, saving) { saving.usd - port.cleaning_usd } else { 0 }

    :saves(saving) = quote.estimate else continue
    gain = saving.usd - quote.port.cleaning_usd
    if saving.cautious_usd > quote.port.cleaning_usd and gain > best_gain {
      decision = :clean_at(quote.port, saving)
      best_gain = gain
    }
  }

  decision
}
