# Notes

## Rules that must always hold
1. Every reading is either used or rejected for one named reason, and the counts add up exactly.
2. No cleaning is recommended or scheduled:
   - on too few usable readings. That's fewer than 30 usable days since the last cleaning, where a
     usable day has at least 240 used readings.
   - if it costs as much as the fuel that it saves, by either estimate.
   - at a port that the ship has already left. That's one that the plan dates before today, whatever
     the delay.
   - for fouling that has already been cleaned off, which never counts toward the next cleaning.
3. Corrected power agrees with a plain version within tolerance, which is 0.01% of the plain one's.
4. Weather and cargo don't pass for fouling: a clean hull in a stormy, laden season is never
   ordered cleaned. That's the weather and cargo that the log's wind and draft show.
   [README.md](README.md#limits) has the limits.
5. Advice to clean always says to inspect first if there's been a sudden change since the last
   cleaning, if that cleaning has under 5 usable days in the 30 after it, if there are under 5 among
   today and the 29 days before, or if the fitted excess on the last usable day is under 5 points
   above what a cleaning would bring it to, before rounding.
6. No allowed schedule gains more than the one shown, and its dollars add up exactly to its totals.
   A schedule is allowed if each cleaning's "at least" is more than its cost.
7. A delay changes nothing about the readings, the trend or the audit, and no saving counts a day
   from `savings_until` on.
8. No export is read by another's header, if its own has one of the six names. The exception is a
   header that's joined onto words, which is among [README.md's limits](README.md#limits).
9. `--audit` never destroys a file that isn't an audit.

## Other rules that a user would notice
Neither SPEC.md nor README.md gives these.

### Reading the log
- A reading is one line, so a quoted cell can't hold a line break. Blank lines aren't readings.
- Values are rounded to thousandths, and times are cut to the minute.
- The first header's six names must be in lower case. In a later header, quotes and spaces around a
  name don't count. If the log begins with two byte-order marks, no later header matches its first.
- A later header may share a line with a row, whole or cut short. Text just before it that's no row's,
  that ends in `_`, or that's a word in a needed column, is taken for part of the header, so the run
  fails. `NaN`, `NA`, `N/A`, `null` and `none` aren't words.
- A log file is read up to the size that it had when it was opened. A run that finds that the log has
  changed, or that a JSON file has shrunk, fails with code 2.

### Rejecting a reading
- A reading that has several faults gets the reason that the report lists first.
- `unreadable` includes a time outside the years 1970 to 4999.
- `duplicate`: a minute's first line is the one that's kept even if it's faulty.
- `future`, `before_first_cleaning` and `cleaning_day` go by whole days in UTC.
- `out_of_range`: outside -10 to 40 kn, ±100,000 kW, 0 to 150 kn of wind, -180 to 360 degrees, or
  0.5 to 35 m of draft.
- `not_under_way`: under 4 kn.
- `stuck_sensor`: in 60 readings in a row, even across a gap, speed, power, wind speed or wind angle
  has only one value, and has it at least 10 times. A cell that's missing or out of range isn't a
  value. All 60 are rejected. The draft is trusted, even if it never changes, since it's often typed
  in once for a voyage.
- A reading's neighbors are those within 5 minutes whose speed and power are in range.
  `maneuvering`: one differs by over 0.5 kn or 10% of the reading's power, so a gentle turn that
  changes neither isn't seen. `isolated`: there are fewer than 3.
- `outside_curves`: a speed that isn't on every curve, or a draft over 5% beyond the outermost ones.
- `heavy_weather`: a true wind over 10.8 m/s, or a correction of over half the clean hull's power.
- `implausible_power`: under 60% or over 250% of the clean hull's power, once it's corrected.

### Fitting the trend
- Waves are estimated from the true wind, as a fully developed sea.
- Sudden changes are looked for in each period that has 30 usable days. Each place with 5 or more of
  them on each side has a size: the mean excess of the next 10 less that of the previous 10, or of as
  many as there are. The largest, up or down and the earliest of equals, is a sudden change if it's 10
  points or more. Each side is then searched in the same way, with only its own days. Sizes are
  compared to the nearest 0.0001 of a point.
- Each usable day weighs the same in the fit. Each sudden change costs the margin a degree of freedom,
  and it's widened from all the period's errors in date order.
- A cleaning is taken to bring the excess to the mean of the 30 days after the latest cleaning that
  has 5 usable days in them, or to 0% if there's none. The hull then fouls at the same rate again.

### Pricing and choosing
- A saving uses the fuel of the days from its port's date up to the day before `savings_until`. It's
  rounded down to whole dollars, and is never below 0.
- A day outside the legs assumes the mean clean-hull power of the usable days since the last cleaning.
- Without `--schedule`, a distant `savings_until` favors waiting, even where two cleanings would do
  better.
- A schedule's first cleaning is priced as a single one is. Each later one removes the fitted daily
  growth times the days since the one before, and its "at least" takes two widened standard errors
  off the growth.
- Of ports that gain the same, the earliest wins. Of such schedules, the one with the fewest cleanings
  wins, and then the one whose first differing port is earlier in the table.
- With too few readings, or no allowed cleaning, `--schedule` changes nothing.
- A delay over 0 is named in the title of the table of ports, so a report without that table doesn't
  mention it.

### Refusing a run
- A JSON file is refused for an unknown field or an absurd number, and the ship's for a curve with
  less power than its drag in still air.
- A leg's speed and draft are rounded to thousandths as a reading's are, and refused if they would be
  `outside_curves`. Only a speed of exactly 0 is idle.
- Bad legs are refused first, by the plan's own dates, and then a delay that would move a date too
  far, whatever the log holds. A delay that isn't a whole number from 0 to 365 fails with code 2.
- What the `--audit` file holds is looked at after the log has been read, so a mistake in an input is
  reported first. An audit's header may have a byte-order mark or CR LF. A file that can't be read is
  left alone, with code 2. So is one behind a descriptor such as /dev/fd/3, unless it's empty, but
  with code 3.
