// Corrects power to calm water, still air and the laden draft, in F32 vector loops. They compute
// every lane, so a rejected reading gets numbers too, which mean nothing and may not be finite.
// `plain_correction` in correct.tests has the same physics in its textbook form.
import math { pi }
import cpu/simd512
import ./readings { Readings, Span, Thousandths, beyond, off_scale }
import ./ship { Ship, air_density }
import ./verdict { Verdict, any_used, are_judged }

const water_density = 1025.0  // kg/m3
const gravity = 9.81          // m/s2

// A fully developed sea's significant wave height, over the square of the wind that raises it.
const wave_height_per_wind_squared = 0.0214

// Converts thousandths of a knot to m/s.
const speed_unit: F32 = 1.852 / 3600.0

// From Beaufort 6 on, the estimate of the waves is too rough to subtract.
const max_true_wind: F32 = 10.8

// These three are shares of the clean hull's power.
const max_weather_share: F32 = 0.5
const min_calm_share: F32 = 0.6
const max_calm_share: F32 = 2.5

// A draft may be this far beyond the lightest or the deepest curve.
const draft_slack_percent = 5

// What's interpolated is power over the cube of speed, which is nearly flat, so a few points are
// enough. Speeds and drafts stay in thousandths, which an F32 subtracts exactly.
type Knot { speed: F32, power_per_speed_cubed: F32 }
type Curve { draft: F32, knots: List<Knot> }

// A ship, in the form that the loops need.
pub type Model {
  curves: List<Curve>,
  slowest: Thousandths,
  fastest: Thousandths,
  lightest: Thousandths,
  deepest: Thousandths,
  min_draft: Thousandths,
  max_draft: Thousandths,
  laden_area: F32,
  area_per_draft: F32,  // the frontal area that a thousandth of a meter of draft hides
  wind_factor: F32,     // kW, over area * wind^2 * speed
  wave_factor: F32,     // kW, over wind^4 * speed
}

pub fn Model.new(ship: Ship) -> Model {
  (slowest, fastest) = ship.speed_range()
  kilowatts = 1.0 / (1000.0 * ship.propulsive_efficiency)

  // The STAWAVE-1 formula of ISO 15016, in newtons for waves that are a meter high.
  wave_drag =
    water_density * gravity / 16.0 * ship.beam_m * (ship.beam_m / ship.bow_length_m).sqrt()
  Model {
    curves: ship.curves.map(curve => Curve {
      draft: F32(curve.draft_m.units),
      knots: curve.points.map(point => Knot {
        speed: F32(point.speed_kn.units),
        power_per_speed_cubed: F32(point.power_kw / F64(point.speed_kn.units).powi(3)),
      }),
    }),
    slowest: i32(slowest.units),
    fastest: i32(fastest.units),
    lightest: i32(ship.lightest_draft().units),
    deepest: i32(ship.laden_draft().units),
    min_draft: i32((ship.lightest_draft().units * (100 - draft_slack_percent)).ceil_div(100)),
    max_draft: i32(ship.laden_draft().units * (100 + draft_slack_percent) / 100),
    laden_area: F32(ship.laden_frontal_area_m2),
    area_per_draft: F32(ship.beam_m / 1000.0),
    wind_factor: F32(0.5 * air_density * ship.wind_drag_coefficient * kilowatts),
    wave_factor: F32(wave_drag * wave_height_per_wind_squared.powi(2) * kilowatts),
  }
}

inline fn Model.covers(self, speed: Thousandths, draft: Thousandths) -> Bool {
  (beyond(speed, @slowest, @fastest) | beyond(draft, @min_draft, @max_draft)) == 0
}

// Past the curves, power goes as displacement to the 2/3, which is straight over so little.
inline fn Model.overhang(self, draft: Thousandths) -> F32 {
  nearest = F32(min(max(draft, @lightest), @deepest))
  1.0 + (F32(draft) - nearest) / (1.5 * nearest)
}

inline fn cubed(speed: Thousandths) -> F32 { F32(speed) * F32(speed) * F32(speed) }

pub fn Model.covers_draft(self, draft: Thousandths) -> Bool { @covers(@slowest, draft) }

// A clean hull's power in a calm. It's none where a reading would be `outside_curves`.
pub fn Model.clean_kw(self, speed: Thousandths, draft: Thousandths) -> F32? {
  if not @covers(speed, draft) { return none }

  var laden = [F32(0)], own = [F32(0)], scratch = [F32(0)]
  look_up(@curves, [:used], [speed], [draft], edit laden, edit own, edit scratch)
  own[0] * @overhang(draft) * cubed(speed)
}

// Each list begins with an item for each reading of a span, and is used again for the next span.
pub data Corrections {
  corrected_kw: List<F32> = [],  // the power that this speed would take if calm and laden
  clean_kw: List<F32> = [],      // a clean hull's power in a calm, at this speed and draft
  excess: List<F32> = [],        // the power in a calm, as a share of clean_kw, less 1
}

// Also rejects each reading that's still `:used` but can't be corrected.
pub simd fn Model.correct(
  self,
  readings: Readings,
  span: Span,
  edit verdicts: [Verdict],
  edit out: Corrections,
) {
  require span.end <= readings.size(), verdicts.size == span.size()
  claim if are_judged(old verdicts) { are_judged(verdicts) }

  simd512.enable()

  out.corrected_kw.grow_to(verdicts.size, 0.0)
  out.clean_kw.grow_to(verdicts.size, 0.0)
  out.excess.grow_to(verdicts.size, 0.0)
  if not any_used(verdicts) { return }

  speed = readings.speed[span.start..span.end]
  power = readings.power[span.start..span.end]
  wind_speed = readings.wind_speed[span.start..span.end]
  wind_angle = readings.wind_angle[span.start..span.end]
  draft = readings.draft[span.start..span.end]

  // The first two start as power over speed cubed, at the laden draft and at the reading's own.
  // `excess` is look_up's scratch space until the loop below fills it, which saves a list.
  edit corrected_kw = out.corrected_kw[..verdicts.size]
  edit clean_kw = out.clean_kw[..verdicts.size]
  edit excess = out.excess[..verdicts.size]
  look_up(@curves, verdicts, speed, draft, edit corrected_kw, edit clean_kw, edit excess)

  var later_verdicts = List.filled(verdicts.size, Verdict.used)
  for i in 0..verdicts.size {
    cube = cubed(speed[i])
    clean = clean_kw[i] * @overhang(draft[i]) * cube

    ship_speed = F32(speed[i]) * speed_unit
    wind = F32(wind_speed[i]) * speed_unit

    // In a calm the wind that's felt is the ship's own, and these terms nearly cancel. So they
    // start from the difference, which is exact, and from what the angle takes off the head wind.
    surplus = (F32(wind_speed[i]) - F32(speed[i])) * speed_unit
    turned_aside = wind * one_minus_cos(wind_angle[i])
    true_ahead = max(surplus - turned_aside, 0.0)
    true_squared = surplus * surplus + 2.0 * ship_speed * turned_aside

    // The curves already include the drag of still air.
    area = @laden_area + @area_per_draft * (F32(@deepest) - F32(draft[i]))
    wind_kw =
      @wind_factor * area * (surplus * (wind + ship_speed) - wind * turned_aside) * ship_speed
    wave_kw = @wave_factor * true_squared * true_ahead * true_ahead * ship_speed
    weather_kw = wind_kw + wave_kw
    calm_share = (F32(power[i]) * 0.001 - weather_kw) / clean

    is_covered = @covers(speed[i], draft[i])
    is_mild = (true_squared <= max_true_wind * max_true_wind)
      & (weather_kw.abs() <= max_weather_share * clean)
    is_plausible = (min_calm_share <= calm_share) & (calm_share <= max_calm_share)
    later_verdicts[i] = if not is_covered {
      :outside_curves
    } else if not is_mild {
      :heavy_weather
    } else if not is_plausible {
      :implausible_power
    } else {
      :used
    }

    corrected_kw[i] *= calm_share * cube
    clean_kw[i] = clean
    excess[i] = calm_share - 1.0
  }

  verdict.add_reasons(edit verdicts, later_verdicts)
}

// The least and the greatest value among the used readings.
data Extent { least: F32, most: F32 }

inline fn extent_of_used(verdicts: [Verdict], values: [Thousandths]) -> Extent {
  require values.size == verdicts.size

  var least: Thousandths = off_scale, most: Thousandths = -off_scale
  for i in 0..values.size {
    least = min(least, if verdicts[i] is :used { values[i] } else { off_scale })
    most = max(most, if verdicts[i] is :used { values[i] } else { -off_scale })
  }

  Extent { least: F32(least), most: F32(most) }
}

// Interpolates in speed along each curve, and then in draft between curves. A search would differ
// from lane to lane, so each interval that a used reading may be in is tried in turn, and
// overwrites the lanes that reach it. A day's readings are usually all in one. What it leaves in
// `scratch` means nothing.
simd fn look_up(
  curves: [Curve],
  verdicts: [Verdict],
  speed: [Thousandths],
  draft: [Thousandths],
  edit laden: [F32],
  edit own: [F32],
  edit scratch: [F32],
) {
  require curves.size >= 1, verdicts.size == speed.size, scratch.size == speed.size
  require draft.size == speed.size, laden.size == speed.size, own.size == speed.size

  simd512.enable()

  speeds = extent_of_used(verdicts, speed)
  drafts = extent_of_used(verdicts, draft)
  last = curves.size - 1
  if last == 0 or drafts.least < curves[0].draft {
    follow(curves[0].knots, speeds, speed, edit own)
  }

  edit lighter = scratch
  var followed: Int? = none  // the curve that's in `laden`
  for index in 1..curves.size {
    (low, high) = (curves[index - 1].draft, curves[index].draft)
    if drafts.most < low or (drafts.least >= high and index < last) { continue }
    follow(curves[index - 1].knots, speeds, speed, edit lighter)
    follow(curves[index].knots, speeds, speed, edit laden)
    followed = index
    scale = 1.0 / (high - low)
    for i in 0..speed.size {
      at = min(F32(draft[i]), high)
      between = (lighter[i] * (high - at) + laden[i] * (at - low)) * scale
      own[i] = if at >= low { between } else { own[i] }
    }
  }

  if followed != last { follow(curves[last].knots, speeds, speed, edit laden) }
}

// What it leaves for a speed that's below the curve means nothing.
simd fn follow(knots: [Knot], speeds: Extent, speed: [Thousandths], edit out: [F32]) {
  require out.size == speed.size

  simd512.enable()

  for index in 1..knots.size {
    (low, high) = (knots[index - 1], knots[index])
    if speeds.most < low.speed or speeds.least > high.speed { continue }
    low_weight = low.power_per_speed_cubed / (high.speed - low.speed)
    high_weight = high.power_per_speed_cubed / (high.speed - low.speed)
    for i in 0..speed.size {
      at = F32(speed[i])
      between = low_weight * (high.speed - at) + high_weight * (at - low.speed)
      out[i] = if at >= low.speed { between } else { out[i] }
    }
  }
}

// For -360 to 360 degrees. It's twice the square of the half angle's sine, which is from its
// series.
inline fn one_minus_cos(angle: Thousandths) -> F32 {
  x = (180_000.0 - (F32(angle).abs() - 180_000.0).abs()) * F32(pi / 360_000.0)
  s = x * x
  tail = 1.0 / 120.0 + s * (-1.0 / 5040.0 + s * (1.0 / 362_880.0 - s * (1.0 / 39_916_800.0)))
  sine = x * (1.0 + s * (-1.0 / 6.0 + s * tail))
  2.0 * sine * sine
}
