// The ship's file: its size, its clean-hull curves and the days when it was cleaned. The ranges
// are wide enough for any ship, and are there to catch a number that's in the wrong unit.
import json { Json }
import time

pub const air_density = 1.225  // kg/m3

// These have the log's precision, so that a reading is exactly on a curve or off it.
pub type Exact = Decimal(3)
pub type Knots = Exact where 1 <= it <= 40
pub type Draft = Exact where 1 <= it <= 30

type Kilowatts = F64 where 10.0 <= it <= 100_000.0, "must be 10 to 100000"
type Length = F64 where 1.0 <= it <= 200.0, "must be 1 to 200"
type Area = F64 where 10.0 <= it <= 10_000.0, "must be 10 to 10000"
type DragCoefficient = F64 where 0.1 <= it <= 2.0, "must be 0.1 to 2"
type Efficiency = F64 where 0.2 <= it <= 1.0, "must be 0.2 to 1"
type FuelRate = F64 where 50.0 <= it <= 1000.0, "must be 50 to 1000"

pub data Point is Json { speed_kn: Knots, power_kw: Kilowatts }

type Points = List<Point>
  where it.size >= 2, "a curve needs two points or more",
    points_rise(it), "speed and power must rise from each point to the next"

// The power that a clean hull needs in calm water and still air, at one draft.
pub data Curve is Json { draft_m: Draft, points: Points }

type Curves = List<Curve>
  where it.size >= 1, "there must be a curve",
    drafts_rise(it), "the draft must rise from each curve to the next",
    curves_overlap(it), "the curves must have a range of speeds in common"

type Cleanings = List<time.Date>
  where it.size >= 1, "list at least the last cleaning, dry dock or delivery",
    dates_rise(it), "each date must be later than the one before"

pub data Ship is Json {
  name: Text,
  beam_m: Length,
  bow_length_m: Length,         // from the stem to where the waterline reaches 95% of the beam
  laden_frontal_area_m2: Area,  // above the water, at the deepest curve's draft
  wind_drag_coefficient: DragCoefficient,
  propulsive_efficiency: Efficiency,
  fuel_g_per_kwh: FuelRate,
  cleanings: Cleanings,
  curves: Curves,
}
  where curves_include_air(
    curves,
    beam_m,
    laden_frontal_area_m2,
    wind_drag_coefficient / propulsive_efficiency,
  ), "a curve has less power than still air alone would take"

// A curve that's lower than this is a mistake, and would leave the correction to rounding errors.
fn curves_include_air(curves: [Curve], beam: F64, laden_area: F64, drag: F64) -> Bool {
  laden = curves.last() else return true
  curves.all(curve => {
    area = laden_area + beam * (F64(laden.draft_m) - F64(curve.draft_m))
    curve.points.all(point => {
      speed = F64(point.speed_kn) * 1852.0 / 3600.0
      0.5 * air_density * drag * area * speed.powi(3) <= point.power_kw * 1000.0
    })
  })
}

fn points_rise(points: [Point]) -> Bool {
  every i in 1..points.size {
    points[i - 1].speed_kn < points[i].speed_kn and points[i - 1].power_kw < points[i].power_kw
  }
}

fn drafts_rise(curves: [Curve]) -> Bool {
  every i in 1..curves.size { curves[i - 1].draft_m < curves[i].draft_m }
}

fn dates_rise(dates: [time.Date]) -> Bool {
  every i in 1..dates.size { dates[i - 1] < dates[i] }
}

fn curves_overlap(curves: [Curve]) -> Bool {
  curves.all(a => curves.all(b => a.slowest() < b.fastest()))
}

fn Curve.slowest(self) -> Knots { @points[0].speed_kn }

fn Curve.fastest(self) -> Knots { @points[@points.size - 1].speed_kn }

// The lowest and highest speeds that every curve covers.
pub fn Ship.speed_range(self) -> (Knots, Knots) {
  var slowest = @curves[0].slowest(), fastest = @curves[0].fastest()
  for curve in @curves {
    slowest = max(slowest, curve.slowest())
    fastest = min(fastest, curve.fastest())
  }

  (slowest, fastest)
}

pub fn Ship.lightest_draft(self) -> Draft { @curves[0].draft_m }

pub fn Ship.laden_draft(self) -> Draft { @curves[@curves.size - 1].draft_m }

pub fn Ship.last_cleaning(self) -> time.Date { @cleanings[@cleanings.size - 1] }

pub fn Ship.fuel_tonnes(self, kwh: F64) -> F64 { kwh * @fuel_g_per_kwh / 1e6 }
