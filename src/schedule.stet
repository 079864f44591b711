// Finds the set of cleanings that gains most.
import time
import ./plan { Port }
import ./saving { Saving }

// A port that's still ahead.
pub data Stop {
  port: Port,
  clean_tonnes: F64,  // what a clean hull burns from here until the savings end
  as_first: Saving,   // what a cleaning here saves if there's none before it
  is_provisional: Bool,
}

// The stops are in the order of the table of ports, and the growth is the excess that a day adds.
pub data Route { stops: List<Stop>, growth: F64, cautious_growth: F64, fuel_usd_per_tonne: F64 }

pub data Cleaning { port: Port, saving: Saving, is_provisional: Bool }

pub data Totals { cost: Int, usd: Int, cautious_usd: Int, gain: Int }

pub fn totals(schedule: [Cleaning]) -> Totals {
  cost = schedule.sum(cleaning => cleaning.port.cleaning_usd)
  usd = schedule.sum(cleaning => cleaning.saving.usd)
  cautious_usd = schedule.sum(cleaning => cleaning.saving.cautious_usd)
  Totals { cost, usd, cautious_usd, gain: usd - cost }
}

// Here and below, `start` is the stop that follows the previous cleaning, or 0 if there was none.
fn Route.saving(self, start: Size, at: Size) -> Saving {
  stop = @stops[at]
  if start == 0 { return stop.as_first }

  days = F64(time.days_between(@stops[start - 1].port.date, stop.port.date))
  Saving.new(stop.clean_tonnes, @growth * days, @cautious_growth * days, @fuel_usd_per_tonne)
}

// The best way to finish a schedule from some start. Its first cleaning is at the stop `next`.
data Ending { gain: Int = 0, cleanings: Int = 0, next: Size? = none }

// It's empty if no cleaning is allowed. A saving depends only on the cleaning just before it, so
// the best ending from each start follows from those of the later starts.
pub fn Route.best_schedule(self) -> List<Cleaning> {
  var endings = List.filled(@stops.size + 1, Ending {})
  for start in reverse 0..@stops.size { endings[start] = @best_ending(start, endings) }

  var schedule = List<Cleaning>(), start: Size = 0
  while endings[start].next is some(at) {
    stop = @stops[at]
    schedule.push(Cleaning {
      port: stop.port,
      saving: @saving(start, at),
      is_provisional: stop.is_provisional,
    })

    start = at + 1
  }

  schedule
}

// Of endings that gain the same, returns the one with the fewest cleanings, and then the earliest.
fn Route.best_ending(self, start: Size, endings: [Ending]) -> Ending {
  var best = Ending {}
  for at in start..@stops.size {
    (saving, cost) = (@saving(start, at), @stops[at].port.cleaning_usd)
    if min(saving.usd, saving.cautious_usd) <= cost { continue }

    rest = endings[at + 1]
    (gain, cleanings) = (saving.usd - cost + rest.gain, rest.cleanings + 1)
    if gain > best.gain or (gain == best.gain and cleanings < best.cleanings) {
      best = Ending { gain, cleanings, next: at }
    }
  }

  best
}
