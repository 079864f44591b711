// Made-up ships, plans and logs, for other modules' tests.
import json
import time
import ./assess { Assessment, Judge }
import ./first_header { Layout }
import ./log_file { Log }
import ./logbook { Logbook }
import ./parser { parse_lines }
import ./plan { Dollars, Leg, Plan, Port }
import ./review { Review }
import ./ship { Ship }

pub const ship_file: [u8] = embed "../example/ship.json"
pub const plan_file: [u8] = embed "../example/plan.json"
pub const header = "time,speed_kn,power_kw,wind_kn,wind_deg,draft_m"
pub const audit_header = "line,verdict,corrected_kw,excess_percent"

// It was cleaned on 2025-01-06 and 2026-02-16.
pub fn heron() -> Ship {
  json.decode<Ship>(ship_file) catch e { panic("{e}") }
}

pub fn date(text: Str) -> time.Date { time.Date.parse(text) else panic("not a date") }

pub fn port(name: Str, day: Str, cleaning_usd: Dollars) -> Port {
  Port { name, date: date(day), cleaning_usd }
}

pub fn leg(from: Str, until: Str, speed_kn: F64, draft_m: F64) -> Leg {
  Leg { from: date(from), until: date(until), speed_kn, draft_m }
}

pub fn plan_of(
  savings_until: Str,
  ports: [Port],
  legs: [Leg] = [],
  fuel_usd_per_tonne: F64 = 500.0,
  share_of_days_at_sea: F64 = 0.7,
) -> Plan {
  Plan { fuel_usd_per_tonne, share_of_days_at_sea, savings_until: date(savings_until), ports, legs }
}

pub fn logbook_of(lines: [u8]) -> Logbook {
  layout = Layout.from_header(header) catch e { panic("{e}") }
  Logbook.new(parse_lines(layout, lines))
}

// A ship that holds its speed in a calm, so that the wind that it feels is its own. Each minute's
// sensors get the next ending from `flicker`, so that they aren't stuck.
pub data Calm { knots: Int, power_kw: F64, draft_m: F64, flicker: [Str] }

// A line for each of the day's first minutes.
pub fn Calm.lines(self, day: time.Date, minutes: Int) -> Text {
  var lines = ""
  power = @power_kw.to_fixed(0)
  for minute in 0..minutes {
    clock = "{(minute / 60).zero_pad(2)}:{(minute % 60).zero_pad(2)}"
    ending = @flicker[minute % @flicker.size]
    speed = "{@knots}{ending}"
    lines.add("{day} {clock},{speed},{power}{ending},{speed},0{ending},{@draft_m}\n")
  }

  lines
}

// Lines for the Heron, laden at 11 knots in a calm, where a clean hull takes 4,590 kW.
pub fn calm_lines(day: time.Date, minutes: Int, excess: F64) -> Text {
  Calm {
    knots: 11,
    power_kw: 4590.0 * (1.0 + excess),
    draft_m: 13.5,
    flicker: [".000", ".001"],
  }.lines(day, minutes)
}

// One line or more for each verdict, with 2026-12-01 as today.
pub fn lines_of_every_verdict() -> Text {
  day = date("2026-03-01")
  [
    calm_lines(day, 10, 0.1),
    "garbage\n",
    calm_lines(day, 2, 0.5),
    calm_lines(date("2026-12-02"), 3, 0.1),
    calm_lines(date("2025-01-05"), 4, 0.1),
    calm_lines(date("2026-02-16"), 5, 0.1),
    calm_lines(date("2026-03-02"), 6, 0.1).replace(",13.5", ","),
    calm_lines(date("2026-03-03"), 7, 0.1).replace(",13.5", ",135"),
    calm_lines(date("2026-03-04"), 8, 0.1).replace(",11.00", ",0.00"),
    calm_lines(date("2026-03-05"), 60, 0.0).replace("4590.001", "4590"),
    calm_lines(date("2026-03-06"), 9, 0.1).replace("5049.001", "6000"),
    calm_lines(date("2026-03-07"), 3, 0.1),
    calm_lines(date("2026-03-08"), 11, 0.1).replace(",13.5", ",5"),
    calm_lines(date("2026-03-09"), 12, 0.1).replace(",0.00", ",180.00"),
    calm_lines(date("2026-03-10"), 13, 2.0),
  ].join("")
}

pub fn later(day: time.Date, days: Int) -> time.Date { day.plus_days(days) else panic("too late") }

// Four calm hours, the least that makes a usable day, on each of `days` days from `first`.
pub fn calm_days(first: time.Date, days: Int, excess_on: fn(Int) -> F64) -> Text {
  var lines = ""
  for day in 0..days {
    lines.add(calm_lines(later(first, day), 240, excess_on(day)))
  }

  lines
}

pub fn assess_lines(lines: [u8]) -> Assessment { review_of([logbook_of(lines)]).assessment }

pub fn judge() -> Judge { Judge.new(heron(), date("2026-12-01")) }

pub fn review_of(take pieces: List<Logbook>) -> Review {
  Review.new(judge(), Log.held(pieces), true) catch e { panic("{e}") }
}
