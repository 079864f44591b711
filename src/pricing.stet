// Works out the fuel that a cleaning would save at each port.
import time
import ./itinerary { Itinerary }
import ./plan { Plan, Port }
import ./saving { Saving }
import ./schedule { Route, Stop }
import ./ship { Ship }
import ./trend { Baseline, Line, Period }

// How far past the last usable day the trend is trusted.
pub const max_days_ahead = 180

pub type Estimate = passed | too_far_ahead | saves(Saving)
pub data Quote { port: Port, estimate: Estimate }

pub spec fn is_ahead(port: Port, today: time.Date) -> Bool {
  time.epoch_day(port.date) >= time.epoch_day(today)
}

pub spec fn is_provisional(port: Port, last_seen: time.Date) -> Bool {
  time.epoch_day(port.date) - time.epoch_day(last_seen) > 180
}

// All that a saving depends on.
pub type Outlook {
  line: Line,
  baseline: Baseline,
  last_seen: time.Date,
  pub readonly plan: Plan,
  itinerary: Itinerary,
  usual_tonnes_a_day: F64,
}

// Returns none if the period has too few days to fit.
pub fn Outlook.of(
  ship: Ship,
  current: Period,
  baseline: Baseline,
  plan: Plan,
  itinerary: Itinerary,
) -> Outlook? {
  line = try current.line

  // Outside its legs, the ship is taken to sail as it has since the cleaning.
  clean_kw = current.days.sum(day => day.clean_kw) / F64(current.days.size)
  Outlook {
    line,
    baseline,
    last_seen: current.days[current.days.size - 1].date,
    plan,
    itinerary,
    usual_tonnes_a_day: ship.fuel_tonnes(clean_kw * 24.0 * plan.share_of_days_at_sea),
  }
}

pub fn Outlook.quotes(self, today: time.Date) -> List<Quote> {
  @plan.ports
    .sorted_by(port => port.date)
    .map(port => Quote { port, estimate: @estimate(port.date, today) })
}

fn Outlook.estimate(self, date: time.Date, today: time.Date) -> Estimate {
  if date < today { return :passed }
  if @is_far_ahead(date) { :too_far_ahead } else { :saves(@single_saving(date)) }
}

fn Outlook.is_far_ahead(self, date: time.Date) -> Bool {
  time.days_between(@last_seen, date) > max_days_ahead
}

fn Outlook.clean_tonnes_from(self, date: time.Date) -> F64 {
  @itinerary.clean_tonnes(date, @plan.savings_until, @usual_tonnes_a_day)
}

pub fn Outlook.single_saving(self, date: time.Date) -> Saving {
  gap = @line.at(date) - @baseline.excess()
  cautious_gap = gap - @line.margin(date, @baseline)
  Saving.new(@clean_tonnes_from(date), gap, cautious_gap, @plan.fuel_usd_per_tonne)
}

pub fn Outlook.route(self, today: time.Date) -> Route {
  claim every port in @plan.ports {
    not is_ahead(port, today) or any stop in result.stops { stop.port == port }
  }

  claim every stop in result.stops {
    is_ahead(stop.port, today)
      and @plan.ports.has(stop.port)
      and identical(stop.as_first, @single_saving(stop.port.date))
      and stop.is_provisional == is_provisional(stop.port, @last_seen)
  }

  ahead = @plan.ports.sorted_by(port => port.date).filter(port => port.date >= today)
  Route {
    stops: ahead.map(port => Stop {
      port,
      clean_tonnes: @clean_tonnes_from(port.date),
      as_first: @single_saving(port.date),
      is_provisional: @is_far_ahead(port.date),
    }),
    growth: @line.slope,
    cautious_growth: @line.slope - @line.slope_margin(),
    fuel_usd_per_tonne: @plan.fuel_usd_per_tonne,
  }
}
