// Checks the plan's legs against one another and the ship's curves, and adds up their fuel.
import time
import ./correct { Model }
import ./plan { Leg }
import ./readings { thousandths_of }
import ./ship { Ship }

// A leg is named by the day that it starts.
pub type LegError = share_a_day(time.Date) | outside_curves(time.Date)

LegError is Shown {
  fn text(self) -> LogLine {
    match self {
      :share_a_day(day) => "two legs share the day {day}"
      :outside_curves(from) =>
        "of the legs, the one from {from} has a speed or draft that the curves don't cover"
    }
  }
}

// Fails for the earliest leg that's at fault.
pub fn check_legs(ship: Ship, legs: [Leg]) {
  model = Model.new(ship)
  in_order = legs.sorted_by(leg => leg.from)
  for at, leg in in_order {
    if at > 0 and leg.from < in_order[at - 1].until { fail LegError.share_a_day(leg.from) }
    if clean_kw_on(leg, model) is none { fail LegError.outside_curves(leg.from) }
  }
}

// A leg with its dates as day numbers, and what a clean hull burns on it.
type Passage { from: Int, until: Int, tonnes_a_day: F64 }

// The passages are in order of date, so that no sum's rounding depends on how the plan lists them.
pub type Itinerary { passages: List<Passage> }

// The legs must have passed `check_legs`, though a delay may have moved them all since.
pub fn Itinerary.new(ship: Ship, legs: [Leg]) -> Itinerary {
  model = Model.new(ship)
  passages = legs.sorted_by(leg => leg.from).map(leg => {
    clean_kw = clean_kw_on(leg, model) else panic("check_legs refuses a leg that's off the curves")
    Passage {
      from: leg.from.day_number(),
      until: leg.until.day_number(),
      tonnes_a_day: ship.fuel_tonnes(F64(clean_kw) * 24.0),
    }
  })

  Itinerary { passages }
}

fn clean_kw_on(leg: Leg, model: Model) -> F32? {
  draft = thousandths_of(leg.draft_m)
  if leg.speed_kn == 0.0 and model.covers_draft(draft) { return 0.0 }
  model.clean_kw(thousandths_of(leg.speed_kn), draft)
}

// What a clean hull burns from `from` up to the day before `until`.
pub fn Itinerary.clean_tonnes(
  self,
  from: time.Date,
  until: time.Date,
  usual_tonnes_a_day: F64,
) -> F64 {
  (start, end) = (from.day_number(), until.day_number())
  var on_legs = 0.0, usual_days = max(end - start, 0)
  for passage in @passages {
    days = max(min(passage.until, end) - max(passage.from, start), 0)
    on_legs += passage.tonnes_a_day * F64(days)
    usual_days -= days
  }

  on_legs + usual_tonnes_a_day * F64(usual_days)
}
