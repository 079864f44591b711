import random
import ./plan { Dollars }
import ./samples { date, later }

// Fuel costs $1, and the excess is 1 on day 0 and grows by 1 a day. Small whole numbers make ties.
fn route_of(stops: [(Int, Dollars, Dollars)], cautious_growth: F64 = 1.0) -> Route {
  Route {
    stops: List.filled_by(stops.size, index => {
      (day, tonnes, cleaning_usd) = stops[index]
      Stop {
        port: Port { name: "{index}", date: later(date("2027-01-01"), day), cleaning_usd },
        clean_tonnes: F64(tonnes),
        as_first: Saving.new(F64(tonnes), 1.0 + F64(day), 1.0 + cautious_growth * F64(day), 1.0),
        is_provisional: day > 4,
      }
    }),
    growth: 1.0,
    cautious_growth,
    fuel_usd_per_tonne: 1.0,
  }
}

fn Route.chosen(self) -> Text {
  @best_schedule().map(cleaning => cleaning.port.name).join(" ")
}

// The plain version, which prices a cleaning at each of these stops with none of the code's
// helpers. It's none if one of them doesn't pay by its cautious saving.
fn plain_schedule(route: Route, picks: [Int]) -> List<Cleaning>? {
  var schedule = List<Cleaning>()
  for at in picks {
    stop = route.stops[at]
    var saving = stop.as_first
    if schedule.last() is some(before) {
      days = F64(stop.port.date.day_number() - before.port.date.day_number())
      tonnes = [route.growth, route.cautious_growth].map(
        growth => max(growth * days * stop.clean_tonnes, 0.0)
      )
      usd = tonnes.map(
        each => (each * route.fuel_usd_per_tonne).floor().to_int() else panic("it's small")
      )
      saving = Saving { tonnes: tonnes[0], usd: usd[0], cautious_usd: usd[1] }
    }

    if saving.cautious_usd <= stop.port.cleaning_usd { return none }
    schedule.push(Cleaning {
      stop: at,
      port: stop.port,
      saving,
      is_provisional: stop.is_provisional,
    })
  }

  schedule
}

// Tries every set of stops.
fn plain_best(route: Route) -> List<Cleaning> {
  var ranked = List<(Int, Int, List<Int>)>()
  for set in 0..(1 << route.stops.size) {
    picks: List<Int> =
      List.filled_by(route.stops.size, at => Int(at)).filter(at => ((set >> at) & 1) == 1)
    schedule = plain_schedule(route, picks) else continue
    loss = schedule.sum(cleaning => cleaning.port.cleaning_usd - cleaning.saving.usd)
    ranked.push((loss, picks.size, picks))
  }

  plain_schedule(route, ranked.sorted()[0].2) else panic("it was allowed")
}

test "the schedule is the best of all the sets of stops" (seed: u32) {
  var rng = random.new(seed)
  for _ in 0..20 {
    var day = 0, tonnes = rng.below(12)
    stops: List<(Int, Dollars, Dollars)> = List.filled_by(rng.below(9), _ => {
      day += rng.below(3)
      tonnes = max(tonnes - rng.below(3), 0)
      (day, tonnes, rng.below(6))
    })

    growth = [1.0, 1.0, 0.75, 0.0, -0.5][rng.below(5)]
    route = Route {
      ..route_of(stops, growth - 0.25 * F64(rng.below(3))),
      growth,
      fuel_usd_per_tonne: [1.0, 1.5][rng.below(2)],
    }

    expect route.best_schedule() == plain_best(route)
  }
}

test "a later cleaning is credited only with what grew since the one before" {
  expect route_of([(9, 100, 50), (12, 60, 50), (19, 10, 50)])
      .best_schedule()
      .map(cleaning => cleaning.saving.usd)
    == [1000, 180, 70]
}

test "breaking even by the cautious estimate isn't allowed, first or later" {
  expect route_of([]).chosen() == ""
  expect route_of([(2, 10, 20)], 0.5).chosen() == ""
  expect route_of([(2, 10, 19), (4, 2, 2)], 0.5).chosen() == "0"
  expect route_of([(2, 10, 19), (4, 2, 1)], 0.5).chosen() == "0 1"
}

test "of equal gains, the fewest cleanings win, and then the first port that differs" {
  // The ship lies idle between these, so even a free cleaning at the first adds nothing.
  expect route_of([(0, 10, 0), (5, 10, 0)]).chosen() == "1"
  expect route_of([(0, 10, 1), (0, 10, 1), (2, 3, 2), (3, 2, 2)]).chosen() == "0 2"
}
