import ./samples { date, heron, later }

type DayOffset = Int where 0 <= it <= 60
type Length = Int where 1 <= it <= 12

// The Heron's curves have these powers, so a day's fuel needs no interpolation.
table Pace | speed_kn: F64 | draft_m: F64 | kw: F64 {
  idle     | 0.0           | 7.0          | 0.0
  slow     | 9.0           | 7.0          | 1750.0
  fast     | 13.0          | 13.5         | 7800.0
}

data Sketch { start: DayOffset, length: Length, pace: Pace }
type Sketches = List<Sketch> where it.size <= 4

fn Sketch.covers(self, offset: Int) -> Bool { @start <= offset < @start + @length }

fn day(offset: Int) -> time.Date { later(date("2027-01-01"), offset) }

fn leg(from: Int, until: Int, speed_kn: F64, draft_m: F64) -> Leg {
  Leg { from: day(from), until: day(until), speed_kn, draft_m }
}

fn itinerary_of(legs: [Leg]) -> Itinerary {
  check_legs(heron(), legs)
  Itinerary.new(heron(), legs)
}

test "legs in any order burn what their days do one by one, unless two share a day" (
  sketches: Sketches,
  from: DayOffset,
  until: DayOffset,
) {
  legs =
    sketches.map(one => leg(one.start, one.start + one.length, one.pace.speed_kn, one.pace.draft_m))
  for offset in 0..80 {
    if sketches.count(one => one.covers(offset)) > 1 {
      expect itinerary_of(legs) fails :share_a_day(_)
      return
    }
  }

  var expected = 0.0
  for offset in from..until {
    covering = sketches.first_where(one => one.covers(offset))
    expected += if covering is some(one) { one.pace.kw * 24.0 * 175e-6 } else { 10.0 }
  }

  expect itinerary_of(legs).clean_tonnes(day(from), day(until), 10.0).is_near(expected, 0.001)
}

test "a leg may start on the day that another ends, and not a day sooner" {
  first = leg(0, 10, 0.0, 7.0)
  itinerary = itinerary_of([leg(10, 20, 0.0, 7.0), first])
  expect itinerary.clean_tonnes(day(-1), day(21), 1.0) == 2.0
  expect itinerary_of([leg(9, 20, 0.0, 7.0), first]) fails :share_a_day(_)
}

test "speeds and drafts are rounded as a reading's are, and must then be on the curves" {
  _ = itinerary_of([leg(0, 1, each(0.0, 8.9996, 14.5004), each(6.6496, 14.1754))])
  for speed in [-11.0, -0.0004, 0.0004, 0.001, 8.999, 14.501, 1e300] {
    expect itinerary_of([leg(0, 1, speed, 7.0)]) fails :outside_curves(_)
  }

  for speed in [0.0, 11.0] {
    for draft in [-1e300, 0.0, 6.649, 14.176] {
      expect itinerary_of([leg(0, 1, speed, draft)]) fails :outside_curves(_)
    }
  }
}

test "without legs, the fuel is the usual day's times the days, to the last bit" (
  days: u16,
  kg: u32,
) {
  usual = F64(kg) / 1000.0
  expect itinerary_of([]).clean_tonnes(day(0), day(days), usual) == usual * F64(days)
}
