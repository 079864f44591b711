// Why the days that no longer matter leave the current period and the baseline as they are.
part of trend

proof fn needs_only_what_matters(days: [Day], cleanings: [time.Date], at: Int) {
  require 0 <= at < cleanings.size
  decreases days.size

  spec cleaned = cleanings[at]
  spec all = usable_days(days, cleaned, cleanings.get(at + 1))
  spec few =
    usable_days(days.filter(day => still_matters(day, cleanings)), cleaned, cleanings.get(at + 1))
  claim identical(
    all.filter(day => is_fresh(day.date, cleaned)),
    few.filter(day => is_fresh(day.date, cleaned)),
  )
  claim at < cleanings.size - 1 or identical(all, few)

  if days.size > 0 {
    needs_only_what_matters(days[..days.size - 1], cleanings, at)
  }
}

proof fn same_baseline(one: [Period], other: [Period]) {
  require one.size == other.size
  require every i, period in one {
    period.cleaned == other[i].cleaned and identical(period.fresh(), other[i].fresh())
  }

  decreases one.size
  claim identical(baseline_of(one), baseline_of(other))

  if one.size > 0 { same_baseline(one[..one.size - 1], other[..other.size - 1]) }
}

pub proof fn forgets(
  days: [Day],
  others: [Day],
  cleanings: [time.Date],
  one: [Period],
  other: [Period],
) {
  require cleanings.size > 0, is_history(one, days, cleanings), is_history(other, others, cleanings)
  require identical(
    days.filter(day => still_matters(day, cleanings)),
    others.filter(day => still_matters(day, cleanings)),
  )
  claim identical(one[one.size - 1], other[other.size - 1])
  claim identical(baseline_of(one), baseline_of(other))

  prove every i in 0..one.size {
    identical(one[i].fresh(), other[i].fresh())
      and (i < one.size - 1 or identical(one[i].days, other[i].days))
  } by {
    needs_only_what_matters(days, cleanings, i)
    needs_only_what_matters(others, cleanings, i)
  }

  same_baseline(one, other)
}
