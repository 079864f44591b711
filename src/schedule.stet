// Finds the set of cleanings that gains most.
part proofs/schedule

import time
import ./plan { Port }
import ./saving { Saving }

// A port that's still ahead.
pub data Stop {
  port: Port,
  clean_tonnes: F64,  // what a clean hull burns from here until the savings end
  as_first: Saving,   // what a cleaning here saves if there's none before it
  is_provisional: Bool,
}

// The stops are in the order of the table of ports, and the growth is the excess that a day adds.
pub data Route { stops: List<Stop>, growth: F64, cautious_growth: F64, fuel_usd_per_tonne: F64 }

// `stop` is its position on the route.
pub data Cleaning { stop: Size, port: Port, saving: Saving, is_provisional: Bool }

pub data Totals { cost: Int, usd: Int, cautious_usd: Int, gain: Int }

pub fn totals(schedule: [Cleaning]) -> Totals {
  claim result.cost == schedule.sum(cleaning => cleaning.port.cleaning_usd)
  claim result.usd == schedule.sum(cleaning => cleaning.saving.usd)
  claim result.cautious_usd == schedule.sum(cleaning => cleaning.saving.cautious_usd)
  claim result.gain == gain_of(schedule)

  cost = schedule.sum(cleaning => cleaning.port.cleaning_usd)
  usd = schedule.sum(cleaning => cleaning.saving.usd)
  cautious_usd = schedule.sum(cleaning => cleaning.saving.cautious_usd)
  Totals { cost, usd, cautious_usd, gain: usd - cost }
}

// Here and below, `start` is the stop that follows the previous cleaning, or 0 if there was none.
fn Route.saving(self, start: Size, at: Size) -> Saving {
  stop = @stops[at]
  if start == 0 { return stop.as_first }

  days = F64(time.days_between(@stops[start - 1].port.date, stop.port.date))
  Saving.new(stop.clean_tonnes, @growth * days, @cautious_growth * days, @fuel_usd_per_tonne)
}

pub spec fn pays(saving: Saving, port: Port) -> Bool {
  saving.usd > port.cleaning_usd and saving.cautious_usd > port.cleaning_usd
}

pub spec fn gain_of(schedule: [Cleaning]) -> Int {
  schedule.sum(cleaning => cleaning.saving.usd - cleaning.port.cleaning_usd)
}

spec fn start_of(schedule: [Cleaning], index: Int) -> Int {
  if 0 < index <= schedule.size { schedule[index - 1].stop + 1 } else { 0 }
}

spec fn Route.allows_from(self, start: Int, cleaning: Cleaning) -> Bool {
  0 <= start <= cleaning.stop < @stops.size
    and cleaning.port == @stops[cleaning.stop].port
    and cleaning.is_provisional == @stops[cleaning.stop].is_provisional
    and @saving(start, cleaning.stop) returns _
    and identical(cleaning.saving, @saving(start, cleaning.stop))
    and pays(cleaning.saving, cleaning.port)
}

// Each cleaning is at a later stop than the one before it, is priced as following it, and pays.
pub spec fn Route.allows(self, schedule: [Cleaning]) -> Bool {
  every index, cleaning in schedule { @allows_from(start_of(schedule, index), cleaning) }
}

// The best way to finish a schedule from some start. Its first cleaning is at the stop `next`.
data Ending { gain: Int = 0, cleanings: Int = 0, next: Size? = none }

// It's empty if no cleaning is allowed. A saving depends only on the cleaning just before it, so
// the best ending from each start follows from those of the later starts.
pub fn Route.best_schedule(self) -> List<Cleaning> {
  claim @allows(result)
  claim every other: List<Cleaning> {
    if @allows(other) { gain_of(other) <= gain_of(result) }
  }

  // The harm: a schedule that does worse than one cleaning would.
  claim every stop in @stops {
    if pays(stop.as_first, stop.port) {
      stop.as_first.usd - stop.port.cleaning_usd <= gain_of(result)
    }
  }

  var endings = List.filled(@stops.size + 1, Ending {})
  for start in reverse 0..@stops.size {
    invariant every later in start..endings.size { @is_best_ending(later, endings[later], endings) }

    endings[start] = @best_ending(start, endings)
  }

  prove every other: List<Cleaning> {
    if @allows(other) { gain_of(other) <= endings[0].gain }
  } by {
    gains_no_more(self, endings, other, 0)
  }

  var schedule = List<Cleaning>(), start: Size = 0
  while endings[start].next is some(at) {
    invariant start <= @stops.size
      and start == start_of(schedule, schedule.size)
      and @allows(schedule)
    invariant gain_of(schedule) + endings[start].gain == endings[0].gain

    stop = @stops[at]
    schedule.push(Cleaning {
      stop: at,
      port: stop.port,
      saving: @saving(start, at),
      is_provisional: stop.is_provisional,
    })

    start = at + 1
  }

  schedule
}

// Of endings that gain the same, returns the one with the fewest cleanings, and then the earliest.
fn Route.best_ending(self, start: Size, endings: [Ending]) -> Ending {
  require endings.size == @stops.size + 1
  claim @is_best_ending(start, result, endings)

  var best = Ending {}
  for at in start..@stops.size {
    // `best` can be had, and no stop that's been tried leads to more.
    invariant @is_reached(start, best, endings) and best.gain >= 0
    invariant every tried in start..at { @is_no_better(start, tried, best.gain, endings) }

    (saving, cost) = (@saving(start, at), @stops[at].port.cleaning_usd)
    if min(saving.usd, saving.cautious_usd) <= cost { continue }

    rest = endings[at + 1]
    (gain, cleanings) = (saving.usd - cost + rest.gain, rest.cleanings + 1)
    if gain > best.gain or (gain == best.gain and cleanings < best.cleanings) {
      best = Ending { gain, cleanings, next: at }
    }
  }

  best
}
