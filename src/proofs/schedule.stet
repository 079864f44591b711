// Why the best ending from each start gives the best of all schedules.
part of schedule

// The gain of cleaning next at the stop `at`, and of the ending that follows. It's none if that
// cleaning isn't allowed.
spec fn Route.gain_through(self, start: Int, at: Int, endings: [Ending]) -> Int? {
  if 0 <= start <= at < @stops.size < endings.size
      and @saving(start, at) returns _
      and pays(@saving(start, at), @stops[at].port) {
    return @saving(start, at).usd - @stops[at].port.cleaning_usd + endings[at + 1].gain
  }

  none
}

spec fn Route.is_reached(self, start: Int, ending: Ending, endings: [Ending]) -> Bool {
  at = ending.next else return ending.gain == 0
  @gain_through(start, at, endings) is some(gain) and gain == ending.gain
}

spec fn Route.is_no_better(self, start: Int, at: Int, gain: Int, endings: [Ending]) -> Bool {
  not (@gain_through(start, at, endings) is some(other) and other > gain)
}

spec fn Route.is_best_ending(self, start: Int, ending: Ending, endings: [Ending]) -> Bool {
  ending.gain >= 0
    and @is_reached(start, ending, endings)
    and every at in start..@stops.size { @is_no_better(start, at, ending.gain, endings) }
}

// From its cleaning `index` on, an allowed schedule gains no more than the best ending does.
proof fn gains_no_more(route: Route, endings: [Ending], other: [Cleaning], index: Int) {
  require endings.size == route.stops.size + 1, 0 <= index <= other.size
  require every start, ending in endings { route.is_best_ending(start, ending, endings) }
  require route.allows(other)
  decreases other.size - index
  claim gain_of(other[index..]) <= endings[start_of(other, index)].gain

  if index < other.size { gains_no_more(route, endings, other, index + 1) }
}
