// The plan's file: the coming ports, and what fuel and cleaning cost.
import json { Json }
import time

type FuelPrice = F64 where 0.0 < it <= 100_000.0, "must be above 0, up to 100000"
type Share = F64 where 0.0 < it <= 1.0, "must be above 0, up to 1"
pub type Dollars = Int where 0 <= it

// `cleaning_usd` is the whole cost, with any hire that's lost while the divers work.
pub data Port is Json { name: Text, date: time.Date, cleaning_usd: Dollars }

pub data Plan is Json {
  fuel_usd_per_tonne: FuelPrice,
  share_of_days_at_sea: Share,
  savings_until: time.Date,  // the next dry dock, or the end of the charter
  ports: List<Port>,
}

// No hull goes this long between dry docks, and a mistyped year would make any cleaning pay.
pub fn Plan.is_too_long(self, today: time.Date) -> Bool {
  time.days_between(today, @savings_until) > 3653
}
