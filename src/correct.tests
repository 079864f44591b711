import json
import random
import ./readings { Reading }
import ./samples { heron }
import ./ship { Draft, Knots, Point }

const tolerance = 0.0001

// A clean hull's power in kW, by searching the ship's own file.
fn plain_clean_power(ship: Ship, knots: F64, draft: F64) -> F64 {
  drafts = ship.curves.map(curve => F64(curve.draft_m))
  powers = ship.curves.map(curve => {
    speeds = curve.points.map(point => F64(point.speed_kn))
    ratios = curve.points.map(point => point.power_kw / F64(point.speed_kn).powi(3))
    interpolate(speeds, ratios, knots) * knots.powi(3)
  })

  nearest = draft.clamp(drafts[0], drafts[drafts.size - 1])
  interpolate(drafts, powers, nearest) * (1.0 + 2.0 / 3.0 * (draft / nearest - 1.0))
}

fn interpolate(xs: [F64], ys: [F64], x: F64) -> F64 {
  above = xs.find_where(each => each >= x) else panic("x is within xs")
  if xs[above] == x { return ys[above] }
  ys[above - 1] + (ys[above] - ys[above - 1]) * (x - xs[above - 1]) / (xs[above] - xs[above - 1])
}

data Plain { true_wind: F64, weather_share: F64, calm_share: F64, clean_kw: F64, corrected_kw: F64 }

// One reading in F64, with the library's trigonometry and none of the code's constants or helpers.
// Returns none if the curves don't cover it.
fn plain_correction(ship: Ship, reading: Reading) -> Plain? {
  for curve in ship.curves {
    if curve.points.all(point => point.speed_kn.units < reading.speed) { return none }
    if curve.points.all(point => point.speed_kn.units > reading.speed) { return none }
  }

  if ship.curves.all(curve => curve.draft_m.units * 95 > reading.draft * 100) { return none }
  if ship.curves.all(curve => curve.draft_m.units * 105 < reading.draft * 100) { return none }

  (knots, draft) = (F64(reading.speed) / 1000.0, F64(reading.draft) / 1000.0)
  speed = knots * 1852.0 / 3600.0
  wind = F64(reading.wind_speed) / 1000.0 * 1852.0 / 3600.0
  angle = (F64(reading.wind_angle) / 1000.0).to_radians()
  (true_ahead, true_abeam) = (wind * angle.cos() - speed, wind * angle.sin())
  true_wind = true_ahead.hypot(true_abeam)

  laden_draft = F64(ship.curves[ship.curves.size - 1].draft_m)
  area = ship.laden_frontal_area_m2 + ship.beam_m * (laden_draft - draft)
  drag = 0.5 * 1.225 * ship.wind_drag_coefficient * area
  wind_newtons = drag * angle.cos() * wind.powi(2) - drag * speed.powi(2)

  wave_height = 0.0214 * true_wind.powi(2)
  head_sea_newtons = 1025.0 * 9.81 * wave_height.powi(2) * ship.beam_m / 16.0
    * (ship.beam_m / ship.bow_length_m).sqrt()
  wave_newtons = head_sea_newtons * max(true_abeam.atan2(true_ahead).cos(), 0.0).powi(2)

  weather_kw = (wind_newtons + wave_newtons) * speed / ship.propulsive_efficiency / 1000.0
  calm_kw = F64(reading.power) / 1000.0 - weather_kw
  clean_kw = plain_clean_power(ship, knots, draft)
  Plain {
    true_wind,
    weather_share: weather_kw.abs() / clean_kw,
    calm_share: calm_kw / clean_kw,
    clean_kw,
    corrected_kw: calm_kw * plain_clean_power(ship, knots, laden_draft) / clean_kw,
  }
}

// The verdict, if each limit were wider by the share `slack`.
fn Plain.verdict(self, slack: F64) -> Verdict {
  wider = 1.0 + slack
  if @true_wind > 10.8 * wider or @weather_share > 0.5 * wider { return :heavy_weather }
  if 0.6 / wider <= @calm_share <= 2.5 * wider { :used } else { :implausible_power }
}

fn corrected(ship: Ship, log: [Reading]) -> (List<Verdict>, Corrections) {
  var readings = Readings.new(), verdicts = List.filled(log.size, Verdict.used)
  for reading in log { readings.push(reading) }
  var corrections = Corrections {}
  Model.new(ship)
    .correct(readings, Span { start: 0, end: log.size }, edit verdicts, edit corrections)
  (verdicts, corrections)
}

// Returns how many readings were used.
fn expect_agreement(ship: Ship, log: [Reading]) -> Int {
  (verdicts, fast) = corrected(ship, log)
  for i, reading in log {
    plain = plain_correction(ship, reading) else {
      expect verdicts[i] == :outside_curves
      continue
    }

    // Rounding may settle a reading that's within the tolerance of a limit either way.
    expect verdicts[i] == plain.verdict(tolerance) or verdicts[i] == plain.verdict(-tolerance)
    if verdicts[i] is not :used { continue }
    expect (F64(fast.corrected_kw[i]) / plain.corrected_kw - 1.0).abs() <= tolerance
    expect (F64(fast.clean_kw[i]) / plain.clean_kw - 1.0).abs() <= tolerance
    expect ((F64(fast.excess[i]) + 1.0) / plain.calm_share - 1.0).abs() <= tolerance
  }

  verdicts.count(verdict => verdict is :used)
}

// Some are on the ship's curves and some are off them, in any weather.
fn any_readings(ship: Ship, edit rng: random.Rng, count: Size) -> List<Reading> {
  (slowest, fastest) = ship.speed_range()
  List.filled_by(count, line => {
    speed = rng.between(slowest.units - 100, fastest.units + 100)
    draft =
      rng.between(ship.lightest_draft().units * 93 / 100, ship.laden_draft().units * 107 / 100)
    knots = F64(speed.clamp(slowest.units, fastest.units)) / 1000.0
    power = plain_clean_power(ship, knots, F64(draft) / 1000.0) * (0.4 + 2.4 * rng.float())
    Reading {
      line,
      minute: 0,
      speed: i32(speed),
      power: i32((power * 1000.0).to_int_clamped(0, 100_000_000)),
      wind_speed: i32(rng.below(speed + 24_000)),
      wind_angle: i32(rng.between(-180_000, 360_000) / [1, 10][rng.below(2)]),
      draft: i32(draft),
    }
  })
}

// From a coaster to a very large carrier, with one to four curves whose points don't line up.
fn any_ship(edit rng: random.Rng) -> Ship {
  size = 0.3 + 1.7 * rng.float()
  curves = List.filled_by(rng.between(1, 4), index => {
    var speed = rng.between(4000, 9000), points = List<Point>()
    var power = 2000.0 * size * (F64(speed) / 9000.0).pow(1.5)
    while points.size < 2 or speed < 16_000 {
      points.push(Point { speed_kn: Knots.units(speed), power_kw: power })
      step = [1, rng.between(500, 6000), rng.between(500, 6000)][rng.below(3)]
      power = power * (F64(speed + step) / F64(speed)).pow(1.5 + rng.float()) + 1.0
      speed += step
    }

    ship.Curve { draft_m: Draft.units(3000 + 4000 * index + rng.below(4000)), points }
  })

  Ship {
    ..heron(),
    beam_m: 32.0 * size,
    bow_length_m: 10.0 + 50.0 * rng.float(),
    laden_frontal_area_m2: 640.0 * size.powi(2),
    wind_drag_coefficient: 0.5 + rng.float(),
    propulsive_efficiency: 0.5 + 0.3 * rng.float(),
    curves,
  }
}

test "corrected power agrees with the plain version on the example ship" {
  var rng = random.new(1)
  expect expect_agreement(heron(), any_readings(heron(), edit rng, 5000)) > 1000
}

test "corrected power agrees with the plain version on any ship" (seed: u32, count: u8) {
  var rng = random.new(seed)
  vessel = any_ship(edit rng)
  _ = expect_agreement(vessel, any_readings(vessel, edit rng, count))
}

test "a reading's numbers don't depend on the others in its span" (seed: u32) {
  var rng = random.new(seed)
  vessel = any_ship(edit rng)
  log = any_readings(vessel, edit rng, 40)
  (verdicts, together) = corrected(vessel, log)
  for i, one in log {
    (verdict, alone) = corrected(vessel, [one])
    expect verdict[0] == verdicts[i]
    if verdicts[i] is not :used { continue }
    expect alone.corrected_kw[0] == together.corrected_kw[i]
    expect alone.clean_kw[0] == together.clean_kw[i] and alone.excess[0] == together.excess[i]
  }
}

// As in a run, the span starts partway, some of it is already rejected, and the lists were in use.
test "a reading's numbers don't depend on rejected readings, or on an earlier span's" (seed: u32) {
  var rng = random.new(seed)
  vessel = any_ship(edit rng)
  log = any_readings(vessel, edit rng, 80)
  (all_verdicts, all_numbers) = corrected(vessel, log)
  var readings = Readings.new(), (_, numbers) = corrected(vessel, log.reversed())
  for one in log { readings.push(one) }

  start = rng.below(40)
  used_share = [0.05, 0.5][rng.below(2)]
  given = List.filled_by(40, _ => if rng.chance(used_share) { Verdict.used } else { :isolated })
  var verdicts = copy given
  Model.new(vessel).correct(readings, Span { start, end: start + 40 }, edit verdicts, edit numbers)
  for i, verdict in verdicts {
    expect verdict == if given[i] is :used { all_verdicts[start + i] } else { :isolated }
    if verdict is not :used { continue }
    expect numbers.corrected_kw[i] == all_numbers.corrected_kw[start + i]
    expect numbers.clean_kw[i] == all_numbers.clean_kw[start + i]
    expect numbers.excess[i] == all_numbers.excess[start + i]
  }
}

test "the clean power for one speed and draft is just what a reading there gets" (seed: u32) {
  var rng = random.new(seed)
  vessel = any_ship(edit rng)
  log = any_readings(vessel, edit rng, 40)
  (verdicts, numbers) = corrected(vessel, log)
  for i, one in log {
    expected: F32? = if verdicts[i] is :outside_curves { none } else { numbers.clean_kw[i] }
    expect Model.new(vessel).clean_kw(one.speed, one.draft) == expected
  }
}

test "a draft may be covered though the speed isn't" {
  model = Model.new(heron())
  expect model.covers_draft(each(6650, 14_175))
  expect not model.covers_draft(each(6649, 14_176))
  expect model.clean_kw(each(-1, 0, 1), 7000) is none
}

fn reading(
  speed: Thousandths,
  power: Thousandths,
  wind_speed: Thousandths,
  draft: Thousandths,
) -> Reading {
  Reading { line: 2, minute: 0, speed, power, wind_speed, wind_angle: 0, draft }
}

test "the curves' very ends are covered, and a thousandth more isn't" {
  speed = each(i32(8999), 9000, 11_000, 14_500, 14_501)
  draft = each(i32(6649), 6650, 7000, 13_500, 14_175, 14_176)
  used = expect_agreement(heron(), [reading(speed, speed * 550, speed, draft)])
  if speed is 8999 | 14_501 or draft is 6649 | 14_176 { expect used == 0 }
}

test "in a calm, a ballast reading on its curve corrects to the laden curve" {
  (_, result) = corrected(heron(), [reading(11_000, 3_230_000, 11_000, 7000)])
  expect (result.corrected_kw[0] - 4590.0).abs() < 0.01
  expect result.excess[0].abs() < 1e-5
}

// By hand: the wind adds 54.23 kN, and waves of 1.274 m add 31.61 kN, which at 6.688 m/s is 820 kW.
test "a head wind of 15 knots costs what was worked out by hand" {
  (_, result) = corrected(heron(), [reading(13_000, 9_000_000, 28_000, 13_500)])
  expect (result.corrected_kw[0] - (9000.0 - 820.1)).abs() < 0.1
}

test "an earlier reason to reject a reading is kept" {
  var readings = Readings.new(), verdicts: List<Verdict> = [:stuck_sensor]
  readings.push(reading(2000, 0, 0, 0))
  var corrections = Corrections {}
  Model.new(heron()).correct(readings, Span { start: 0, end: 1 }, edit verdicts, edit corrections)
  expect verdicts == [:stuck_sensor]
}

// Rounding matters most where the wind's drag is huge beside the hull's, and still air's nearly
// cancels it. So this tries the ends of each range, with curves down to the lowest that's accepted.
fn expect_agreement_on_lopsided_ship(seed: u32) {
  var rng = random.new(seed)
  knots = rng.between(4, 39)
  power = 10.0 * 9000.0.pow(rng.float())
  text = """
    \{"name": "", "fuel_g_per_kwh": 175, "cleanings": ["2025-01-06"],
    "beam_m": {[1, 200][rng.below(2)]}, "bow_length_m": {[1, 200][rng.below(2)]},
    "laden_frontal_area_m2": {[10, 10_000][rng.below(2)]},
    "wind_drag_coefficient": {[0.1, 2.0][rng.below(2)]},
    "propulsive_efficiency": {[0.2, 1.0][rng.below(2)]},
    "curves": [\{"draft_m": {[1, 30][rng.below(2)]}, "points": [
    \{"speed_kn": {knots}, "power_kw": {power}}, \{"speed_kn": {knots + 1}, "power_kw": {power * 1.1}}]}]}
    """
  vessel = json.decode<Ship>(text) catch e {
    expect "{e}".contains("a curve has less power than still air")
    return
  }

  var log = any_readings(vessel, edit rng, 200)
  for edit each_one in log[..100] {
    each_one.wind_speed = each_one.speed + i32(rng.below(3))
    each_one.wind_angle = i32(rng.below(1000))
  }

  _ = expect_agreement(vessel, log)
}

test "corrected power agrees with the plain version on the most lopsided ships" (seed: u32) {
  expect_agreement_on_lopsided_ship(seed)
}

test "the lopsided ships that once missed the tolerance" {
  expect_agreement_on_lopsided_ship(each(u32(3_874_667_665), 2_253_567_964))
}
