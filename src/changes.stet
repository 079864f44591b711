// Finds the places where the daily excess jumps, up or down, and doesn't just grow.

const min_days_on_a_side = 5
const days_compared = 10
const min_size = 0.1

// `at` is the position of the first day after it.
pub data Change { at: Size, size: F64 }

// Returns them in the order of their days.
pub fn sudden_changes(excesses: [F64]) -> List<Change> {
  var changes = List<Change>(), unsearched: List<(Size, Size)> = [(0, excesses.size)]
  while unsearched.pop() is some((start, end)) {
    change = largest_change(excesses[start..end]) else continue
    at = start + change.at
    changes.push(Change { ..change, at })
    unsearched.extend([(start, at), (at, end)])
  }

  changes.sorted_by(change => change.at)
}

// Of several that are equal, returns the earliest. Returns none if no change is sudden.
fn largest_change(excesses: [F64]) -> Change? {
  var largest: Change? = none
  for at in min_days_on_a_side..=excesses.size - min_days_on_a_side {
    after = mean(excesses[at..].first_items(days_compared))
    change = Change { at, size: after - mean(excesses[..at].last_items(days_compared)) }
    is_largest = not (largest is some(earlier) and earlier.magnitude() >= change.magnitude())
    if change.magnitude() >= min_size and is_largest { largest = change }
  }

  largest
}

// An excess is only good to about seven places. Rounding keeps its last bits from deciding which of
// two equal changes is larger, or whether a change of exactly 10 points counts.
fn Change.magnitude(self) -> F64 { @size.abs().round_to(6) }

fn mean(values: [F64]) -> F64 { values.sum() / F64(values.size) }
