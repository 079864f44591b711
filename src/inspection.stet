// The reasons to have the hull inspected before it's cleaned. Each is a way in which the log may be
// wrong about the hull. `current` is the period since the last cleaning.
import time
import ./trend { Baseline, Period }

// The hull counts as seen lately if it has a few usable days among this many, ending with today.
pub const recent_days = 30
const min_recent_days = 5

// Chance, or curves that are a little off, can pass for less fouling than this.
const min_sure_fouling = 0.05

// The log can't tell a jump from a wrong draft or a bad sensor. Nor, unless it saw the hull fresh
// from the last cleaning, can it tell fouling from a meter that has read high since then. And it
// says little of a hull that it has hardly seen lately, or that's only slightly foul.
pub fn is_needed(current: Period, baseline: Baseline, today: time.Date) -> Bool {
  not current.changes.is_empty()
    or not current.was_seen_fresh()
    or not was_seen_lately(current, today)
    or is_fouling_slight(current, baseline)
}

pub fn was_seen_lately(current: Period, today: time.Date) -> Bool {
  recent_usable_days(current, today) >= min_recent_days
}

// Looking only at the current period misses no recent day when it matters. It takes 30 usable days
// since the last cleaning to get advice, so that cleaning is then before all of the recent days.
pub fn recent_usable_days(current: Period, today: time.Date) -> Size {
  current.days.count(day => 0 <= time.days_between(day.date, today) < recent_days)
}

fn is_fouling_slight(current: Period, baseline: Baseline) -> Bool {
  line = current.line else return false
  last = current.days.last() else return false
  line.at(last.date) - baseline.excess() < min_sure_fouling
}

// The same reasons, for the claim on `report.conclusion`. They have their own numbers and none of
// the helpers above, so that one slip can't change both.
pub spec fn has_a_reason(current: Period, baseline: Baseline, today: time.Date) -> Bool {
  baseline is :curves
    or current.fresh().size < 5
    or current.changes.size > 0
    or current.days.count(day => is_recent(day.date, today)) < 5
    or is_slight(current, baseline)
}

spec fn is_recent(date: time.Date, today: time.Date) -> Bool {
  0 <= time.epoch_day(today) - time.epoch_day(date) <= 29
}

// On the last usable day, the line is under 5 points above what a cleaning would bring it to.
spec fn is_slight(current: Period, baseline: Baseline) -> Bool {
  current.line is some(line)
    and current.days.last() is some(last)
    and line.at(last.date) - baseline.excess() < 0.05
}
