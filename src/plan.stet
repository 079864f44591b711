// The plan's file: the coming ports and legs, and what fuel and cleaning cost.
import json { Json }
import time

type FuelPrice = F64 where 0.0 < it <= 100_000.0, "must be above 0, up to 100000"
type Share = F64 where 0.0 < it <= 1.0, "must be above 0, up to 1"
pub type Dollars = Int where 0 <= it
pub type Delay = Int where 0 <= it <= 365  // days

// `cleaning_usd` is the whole cost, with any hire that's lost while the divers work.
pub data Port is Json { name: Text, date: time.Date, cleaning_usd: Dollars }

// It covers `from` up to the day before `until`.
pub data Leg is Json { from: time.Date, until: time.Date, speed_kn: F64, draft_m: F64 }
  where from < until, "until must be after from"

pub data Plan is Json {
  fuel_usd_per_tonne: FuelPrice,
  share_of_days_at_sea: Share,
  savings_until: time.Date,  // the next dry dock, or the end of the charter
  ports: List<Port>,
  legs: List<Leg> = [],
}

// No hull goes this long between dry docks, and a mistyped year would make any cleaning pay.
pub fn Plan.is_too_long(self, today: time.Date) -> Bool {
  time.days_between(today, @savings_until) > 3653
}

pub spec fn is_later_by(delay: Delay, date: time.Date, moved: time.Date) -> Bool {
  time.epoch_day(moved) == time.epoch_day(date) + delay
}

spec fn can_move(delay: Delay, date: time.Date) -> Bool {
  time.epoch_day(date) + delay <= time.epoch_day(time.Date { year: 9999, month: 12, day: 31 })
}

pub spec fn Port.is_delayed(self, delay: Delay, moved: Port) -> Bool {
  is_later_by(delay, @date, moved.date)
    and moved.name == @name
    and moved.cleaning_usd == @cleaning_usd
}

spec fn Leg.is_delayed(self, delay: Delay, moved: Leg) -> Bool {
  is_later_by(delay, @from, moved.from)
    and is_later_by(delay, @until, moved.until)
    and identical(moved.speed_kn, @speed_kn)
    and identical(moved.draft_m, @draft_m)
}

// The plan of a ship that's held up from today, so the ports that it has left keep their dates.
// It's none if a date would move past 9999-12-31.
pub fn Plan.delayed(self, today: time.Date, delay: Delay) -> Plan? {
  claim (result is not none)
    == (@ports.all(port => port.date < today or can_move(delay, port.date))
      and @legs.all(leg => can_move(delay, leg.until)))

  claim if result is some(moved) {
    identical(moved, Plan { ..self, ports: moved.ports, legs: moved.legs })
      and moved.ports.size == @ports.size
      and moved.legs.size == @legs.size
      and every at, port in @ports {
        if port.date < today {
          moved.ports[at] == port
        } else {
          port.is_delayed(delay, moved.ports[at])
        }
      }
      and every at, leg in @legs { leg.is_delayed(delay, moved.legs[at]) }
  }

  claim if delay == 0 { result is some(same) and identical(same, self) }

  var ports = List<Port>(), legs = List<Leg>()
  for port in @ports {
    date = if port.date < today { port.date } else { try port.date.plus_days(delay) }
    ports.push(Port { ..port, date })
  }

  for leg in @legs {
    legs.push(Leg {
      ..leg,
      from: try leg.from.plus_days(delay),
      until: try leg.until.plus_days(delay),
    })
  }

  Plan { ..self, ports, legs }
}
