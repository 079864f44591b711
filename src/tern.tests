// The MV Tern, a made-up ship for the tests that run the whole command. It has several lives, each
// with its own log, and plans to go with them.
import json
import ./plan { Leg, Port }
import ./samples { Calm, date, header, later, leg, plan_of, port }

// The ship's file and its log.
pub data Life { ship: Text, log: Text }

// The draft is wrong for a voyage in November 2025. The hull fouls slowly from May 2026, and comes
// back far fouler from weeks at anchor, on 2026-12-27.
pub fn jumping(cleanings: [Str], laden_kw: [Int; 3] = [2750, 5000, 8250]) -> Life {
  log = "{header}\n"
    + voyage("2025-10-01", 3, 7, [3650, 3679, 3694, 3665, 3628, 3606, 3621, 3657, 3650, 3679, 3694])
    + voyage("2025-11-03", 3, 7, [5020, 4970, 4940, 4960, 5010, 5000, 5040, 5060, 5020, 4970, 4940])
    + voyage("2025-12-06", 3, 7, [3621, 3657, 3650, 3679, 3694, 3665, 3628, 3606, 3621, 3657, 3650])
    + voyage("2026-05-02", 6, 12, [5003, 5052, 5081, 5050, 5009, 4988, 5017, 5076])
    + voyage("2026-06-19", 6, 12, [5075, 5124, 5153, 5122, 5081, 5060, 5089, 5148])
    + voyage("2026-08-06", 6, 12, [5147, 5196, 5225, 5194, 5153, 5132, 5161, 5220])
    + voyage("2026-09-23", 6, 12, [5219, 5268, 5297, 5266, 5225, 5204, 5233, 5292])
    + voyage("2026-12-27", 1, 12, [6612, 6653, 6674, 6636, 6587, 6559, 6580, 6632])
    + voyage("2027-01-04", 1, 12, [6624, 6665, 6686, 6648])
  Life { ship: ship(cleanings, laden_kw, [2008, 3650, 6022]), log }
}

// It fouls steadily from May 2026 to its last usable day, which is 2026-11-04.
pub fn steady(cleanings: [Str] = ["2026-04-30"]) -> Life {
  log = "{header}\n"
    + voyage("2026-05-02", 6, 12, [4076, 4120, 4148, 4128, 4100])
    + voyage("2026-06-12", 5, 12, [4110, 4136, 4186, 4188, 4230, 4256, 4234, 4204, 4190, 4216])
    + voyage("2026-08-01", 5, 12, [4266, 4268, 4310, 4336, 4314, 4284, 4270, 4296, 4346, 4348])
    + voyage("2026-09-20", 5, 12, [4390, 4416, 4394, 4364, 4350, 4376, 4426, 4428, 4470, 4496])
  Life { ship: ship(cleanings, [2240, 4072, 6719]), log }
}

// The steady life with a second cleaning, which has too few usable days after it to be seen fresh.
pub fn not_seen_fresh() -> Life { steady(["2026-04-30", "2026-05-28"]) }

// It fades from view. It fouls slowly until November 2026, then sails below its curves, and is seen
// for just one more day, in March.
pub fn fading() -> Life {
  log = "{header}\nUTC,kn,kW,kn,deg,m\n"
    + voyage("2026-05-02", 6, 12, [4063, 4102, 4126, 4102, 4070])
    + voyage("2026-06-12", 5, 12, [4068, 4090, 4137, 4135, 4174, 4196, 4171, 4137, 4120, 4142])
    + voyage("2026-08-01", 5, 12, [4189, 4187, 4226, 4248, 4223, 4189, 4172, 4194, 4241, 4239])
    + voyage("2026-09-20", 5, 12, [4278, 4300, 4275, 4241, 4224, 4246, 4293, 4291, 4330, 4352])
    + "{header.upper_ascii()}\n"
    + voyage("2026-11-26", 10, 12, [1900, 1900, 1900], knots: 8)
    + voyage("2027-03-01", 1, 12, [5060])
  Life { ship: ship(["2026-04-30"], [2233, 4060, 6699]), log }
}

// The excess jumps by 20 points in February 2026. The hull is cleaned on 2026-04-30, and then fouls
// steadily, by enough to need no inspection.
pub fn cleaned_after_jump() -> Life {
  log = "{header}\n"
    + voyage("2025-11-10", 5, 12, [4232, 4264, 4280, 4248, 4208, 4184, 4200, 4240, 4232])
    + voyage("2025-12-25", 5, 12, [4264, 4280, 4248, 4208, 4184, 4200, 4240, 4232, 4264])
    + voyage("2026-02-08", 5, 12, [5080, 5048, 5008, 4984, 5000, 5040])
    + voyage("2026-03-10", 5, 12, [5032, 5064, 5080, 5048, 5008, 4984])
    + voyage("2026-05-02", 6, 12, [4036, 4080, 4108, 4088, 4060])
    + voyage("2026-07-07", 5, 12, [4120, 4146, 4196, 4198, 4240, 4266, 4244, 4214, 4200, 4226])
    + voyage("2026-08-26", 5, 12, [4276, 4278, 4320, 4346, 4324, 4294, 4280, 4306, 4356, 4358])
    + voyage("2026-10-15", 5, 12, [4400, 4426, 4404, 4374, 4360])
  Life { ship: ship(["2025-09-30", "2026-04-30"], [2218, 4032, 6653]), log }
}

// Four calm hours for each power. The sensors flicker just enough not to be stuck.
fn voyage(first: Str, days_apart: Int, draft: Int, powers: [Int], knots: Int = 12) -> Text {
  flicker = List.filled_by(40, minute => if minute == 39 { ".001"[..] } else { "" })
  var lines = ""
  for index, power in powers {
    calm = Calm { knots, power_kw: F64(power), draft_m: F64(draft), flicker }
    lines.add(calm.lines(later(date(first), index * days_apart), 240))
  }

  lines
}

// Each curve is given as its power at 10, 12 and 14 knots.
fn ship(cleanings: [Str], laden_kw: [Int; 3], ballast_kw: [Int; 3] = [1650, 3000, 4950]) -> Text {
  """
    \{"name": "MV Tern", "beam_m": 32, "bow_length_m": 35, "laden_frontal_area_m2": 640,
    "wind_drag_coefficient": 0.85, "propulsive_efficiency": 0.7, "fuel_g_per_kwh": 175,
    "cleanings": [{cleanings.map(day => "\"{day}\"").join(", ")}],
    "curves": [{curve(7, ballast_kw)}, {curve(12, laden_kw)}]}
    """
}

fn curve(draft: Int, kw: [Int; 3]) -> Text {
  points = List.filled_by(3, at => "\{\"speed_kn\": {10 + 2 * at}, \"power_kw\": {kw[at]}}")
  "\{\"draft_m\": {draft}, \"points\": [{points.join(", ")}]}"
}

// The plan's file.
pub fn plan(fuel_usd_per_tonne: F64, savings_until: Str, ports: [Port], legs: [Leg] = []) -> Text {
  json.encode(plan_of(savings_until, ports, legs, fuel_usd_per_tonne))
}

// For the jumping life, early in 2026.
pub const port_after_wrong_draft: List<Port> = [port("Richards Bay", "2026-01-20", 20_000)]

// For the jumping life, in November 2026.
pub const ports_before_anchor: List<Port> = [
  port("Durban", "2026-11-20", 14_000),
  port("Singapore", "2026-12-18", 12_000),
]

// For the jumping life, once the hull has come back foul.
pub const ports_after_anchor: List<Port> = [
  port("Qingdao", "2027-01-14", 35_000),
  port("Singapore", "2027-02-12", 27_000),
]

// Both pay, for a hull that was cleaned after its jump.
pub const paying_ports: List<Port> = [
  port("Durban", "2026-11-20", 30_000),
  port("Singapore", "2026-12-18", 24_000),
]

// Two have the same date and cost. Santos is 181 days past the steady life's last usable day.
pub const tied_ports: List<Port> = [
  port("Santos", "2027-05-04", 15_000),
  port("Singapore", "2026-11-05", 15_000),
  port("Batam", "2026-11-05", 15_000),
  port("Dry dock", "2027-09-30", 0),
]

// On 2026-11-05, one has been left, three are priced and three are too far ahead.
pub const ports_to_schedule: List<Port> = [
  port("Port Hedland", "2026-11-01", 1000),
  port("Durban", "2026-11-20", 30_000),
  port("Singapore", "2026-12-18", 24_000),
  port("Qingdao", "2027-05-03", 26_000),
  port("Santos", "2027-08-10", 60_000),
  port("Rotterdam", "2027-10-15", 28_000),
  port("Norfolk", "2028-03-20", 25_000),
]

// All are ahead on 2026-11-05. A delay of 24 days takes Qingdao past the 180 days.
pub const ports_to_delay: List<Port> = [
  port("Durban", "2026-11-20", 30_000),
  port("Singapore", "2026-12-18", 24_000),
  port("Qingdao", "2027-04-10", 26_000),
  port("Santos", "2027-08-10", 60_000),
  port("Rotterdam", "2027-10-15", 28_000),
  port("Norfolk", "2028-03-20", 25_000),
]

// For the fading life, in which Durban and then Singapore are left behind.
pub const ports_while_fading: List<Port> = [
  port("Durban", "2026-11-01", 30_000),
  port("Singapore", "2026-12-28", 24_000),
  port("Qingdao", "2027-04-01", 26_000),
  port("Rotterdam", "2027-10-15", 28_000),
]

// They're out of order. One is idle, one is between the curves, and one has begun by 2026-11-05.
pub const mixed_legs: List<Leg> = [
  leg("2027-02-01", "2027-06-01", 0.0, 7.0),
  leg("2026-10-25", "2026-12-18", 10.0, 7.0),
  leg("2026-12-18", "2027-01-20", 11.0, 9.5),
  leg("2027-06-01", "2027-07-11", 13.0, 12.0),
  leg("2027-12-01", "2028-06-01", 10.0, 7.0),
]

// Any delay of over ten days takes the end of the last one past the dry dock on 2028-04-30.
pub const legs_to_dry_dock: List<Leg> = [
  leg("2027-02-01", "2027-04-01", 0.0, 7.0),
  leg("2026-10-25", "2026-12-18", 10.0, 7.0),
  leg("2026-12-18", "2027-01-20", 11.0, 9.5),
  leg("2027-06-01", "2027-07-11", 13.0, 12.0),
  leg("2027-12-01", "2028-04-20", 10.0, 7.0),
]
