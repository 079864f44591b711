# When to Clean the Hull

Barnacles slowly raise a ship's fuel bill, and the weather hides the change. `hull` is a command for
the ship's operator. It strips wind, waves and cargo weight out of a minute-by-minute power log,
measures the fouling that remains, and says at which coming port a cleaning pays best. It can also
schedule every cleaning over the coming voyages, and show what a delay would do.

The report and this page use these terms:
- A **reading** is one line of the log. Each is either used, or rejected for one named reason.
- The **excess** is how much more power the ship needs than it would with a clean hull, at the same
  speed and draft in a calm. It's a percentage, and a rise from +3% to +8% is 5 **points**.
- A **usable day** is a date in UTC with at least 240 used readings, which is four hours' worth. It
  takes 30 usable days since the last cleaning to get any advice.

## Running it
It takes [three files](#the-three-files): the ship, its log and a plan of the coming ports. From this
folder, these commands build the program, make up a log and judge it:

    stet build -o tmp/hull
    python3 example/make_log.py > tmp/log.csv    # two made-up years, in about 20 seconds
    tmp/hull example/ship.json tmp/log.csv example/plan.json --today 2027-01-08

The report counts the readings that were used and those rejected for each reason, and goes on:

    Power above the clean-hull curves
      cleaned     usable days  growth in 30 days       excess  on
      2025-01-06          287             +1.14%  +16.8% ±1.0  2026-02-15
      2026-02-16          234             +1.17%  +13.4% ±0.9  2027-01-06
      A cleaning should bring it to +0.8%, as the one on 2026-02-16 did.

    …

    Fuel that a cleaning would save by 2027-09-01
      port          date           cost  tonnes     saves  at least      gain
      Port Hedland  2026-12-28  $61,000                                        already passed
      Qingdao       2027-01-14  $54,000     433  $242,671  $212,262  $188,671
      Singapore     2027-01-29  $27,000     423  $237,141  $208,112  $210,141
      Santos        2027-03-08  $33,000     387  $216,703  $191,415  $183,703
      Rotterdam     2027-06-20  $92,000     203  $113,615  $101,303   $21,615
      Norfolk       2027-07-19  $40,000                                        over 180 days past the last usable day

    Clean at Singapore on 2027-01-29, to gain about $210,141.

This hull needs 13.4% more power than a clean one. Each port has two estimates of the fuel that a
cleaning there would save: "saves" is the likely one, and "at least" is the cautious one. The gain is
"saves" less the cost. A port that's over 180 days past the last usable day isn't priced.

`--today` defaults to the clock's date in UTC. `--audit FILE` writes a CSV row for each reading, with
its line in the log, its verdict and, if it was used, its corrected power. A log of `-` is standard
input. The exit code is 0 whatever the advice, 1 for a mistake in an input, 2 for a wrong option or
a file that can't be read, and 3 if output can't be written.

`--audit` replaces an ordinary file only if it's empty or its first line is an audit's header, and
never one of the inputs. Otherwise the run fails with code 2, and prints no report. Standard output,
devices and named pipes are simply written to.

## Scheduling every cleaning
The table of ports judges each as the only cleaning. `--schedule` adds the set of cleanings that gains
most. [This plan](example/plan_with_legs.json) has a slow leg in ballast, and then six idle weeks:

    "legs": [
      {"from": "2027-01-29", "until": "2027-03-08", "speed_kn": 10.5, "draft_m": 7},
      {"from": "2027-03-08", "until": "2027-04-20", "speed_kn": 0, "draft_m": 7}
    ]

Its best single cleaning gains $514,445, and three gain more:

    tmp/hull example/ship.json tmp/log.csv example/plan_with_legs.json --today 2027-01-08 --schedule

    …

    Best schedule
      port        date           cost  tonnes     saves  at least      gain
      Singapore   2027-01-29  $27,000     864  $483,846  $424,618  $456,846
      Las Palmas  2027-06-12  $29,000     271  $151,885  $134,120  $122,885
      Durban      2027-11-22  $30,000     178   $99,924   $88,236   $69,924  provisional
      total                   $86,000          $735,655  $646,974  $649,655

    Clean at Singapore on 2027-01-29, the first of 3 cleanings, to gain about $649,655.

**It assumes steady fouling and equally good cleanings.** Each later cleaning is credited only with
what grew since the one before, and each must pay even by its "at least". One that's over 180 days
past the last usable day is *provisional*. If the first is, no cleaning is recommended yet, even
where a nearer one would pay. Ten years with 2,000 ports and as many legs take about 40 ms, and the
time grows with the square of the ports.

## Asking what a delay would do
`--delay DAYS` is for a ship that's held up from today, for 0 to 365 days. Each coming port's `date`,
and each leg's `from` and `until`, moves that many days later. `savings_until` and today stay where
they are. The savings, the 180 days and *provisional* go by the moved dates, with `--schedule` or
without:

    tmp/hull example/ship.json tmp/log.csv example/plan.json --today 2027-01-08 --delay 24

    …

    Fuel that a cleaning would save by 2027-09-01, with a delay of 24 days
      port          date           cost  tonnes     saves  at least      gain
      Port Hedland  2026-12-28  $61,000                                        already passed
      Qingdao       2027-02-07  $54,000     416  $233,134  $204,956  $179,134
      Singapore     2027-02-22  $27,000     402  $225,306  $198,592  $198,306
      Santos        2027-04-01  $33,000     355  $199,044  $176,352  $166,044
      Rotterdam     2027-07-14  $92,000                                        over 180 days past the last usable day
      Norfolk       2027-08-12  $40,000                                        over 180 days past the last usable day

    Clean at Singapore on 2027-02-22, to gain about $198,306.

**The hull is taken to foul at its usual rate during the wait,** though a hull at anchor can foul
faster.

A port that the plan dates before today has been left, so it keeps its date and stays "already
passed", as Port Hedland does here. If the ship is still waiting to get into one, date it today. A
delay that would move a date past 9999-12-31 is refused with code 1.

## The three files
**The log** is CSV, and its rows may be in any order. It has these columns in any order, and may have
others.

| Column | Meaning |
|-|-|
| `time` | `2026-03-01T09:30:00Z`, with any offset, or `2026-03-01 09:30` in UTC |
| `speed_kn` | speed through the water, not over the ground |
| `power_kw` | shaft power |
| `wind_kn`, `wind_deg` | the wind as it's felt on board, where 0 degrees is dead ahead |
| `draft_m` | mean draft |

Exports can be joined end to end. A line with no valid reading is a *later header* if any cell is one
of these six names, capitals aside. If it has the first header's columns in the same order and no
others, it's just `unreadable`, even on the end of a row that had no line break. Any other fails the
run with code 1, and the first is named by its line, numbered as in the audit.

**The ship** is like [example/ship.json](example/ship.json). `curves` has the clean hull's power in a
calm, at one draft or more, lightest first. `laden_frontal_area_m2` is the area above water at the
deepest of them, and `bow_length_m` runs from the stem to where the waterline reaches 95% of the
beam. `cleanings` lists past cleanings and dry docks, from one that's before the log begins.

**The plan** is like [example/plan.json](example/plan.json). A port's `cleaning_usd` is the whole cost
in whole dollars, with any lost hire. Savings count up to `savings_until`, such as the next dry dock.
It can't be before today.

The plan may list `legs`, in any order, and every saving uses them, with `--schedule` or without. A
leg covers `from` up to the day before `until`, 24 hours a day, at a speed and draft that the curves
cover. At a speed of 0 it burns nothing, though the hull fouls as usual. No two may share a day. On
other days the ship sails as it has since its last cleaning, for `share_of_days_at_sea` of the time.

## How it judges
1. Vector loops mask out bad sensors and maneuvering. [NOTES.md](NOTES.md) has the thresholds.
2. They subtract the wind's drag, and that of the waves which such a wind raises (STAWAVE-1, fading
   to nothing on the beam). *Corrected power* is what remains, scaled to the deepest curve's draft.
   The excess is how far that is above the curve.
3. A straight line is fitted to the daily excess from each cleaning to the next. A jump of 10 points
   or more is a *sudden change*, and is listed under the table. The stretches between them get
   parallel lines, and the last one's gives the excess and prices the ports. Its margin is two
   standard errors, widened where one day's error resembles the last.
4. A cleaning brings the excess back to what it was after an earlier one. It's recommended only if
   the fuel that's saved is worth more than it costs even at the low end of the margin ("at least").
5. If the last cleaning has under 5 usable days in the 30 after it, or there's been a sudden change
   since, a bad sensor or a wrong draft could be behind the figures. Advice to clean then begins "Have
   the hull inspected first."
6. It also begins that way if there are under 5 usable days among today and the 29 days before. Then
   any advice but "too few usable readings" has a line above it, such as "Usable days in the last 30: 1.
   The hull may have changed unseen."
7. Advice to clean also says to inspect first if the fitted excess on the last usable day is under 5
   points above what a cleaning would bring it to, before rounding. Chance can account for that much.

## Limits
The program hasn't been tried on a real ship's log. The figures here are from simulated logs of the
example ship.

These can mislead the advice, and the report may give no warning:
- **Chance can pass for fouling on a short log.** A clean hull may still be sent for inspection, and an
  error of 5 points or more, from any cause, can still pass for fouling.
- **Fouling in the 30 days after a cleaning is taken for the clean hull.** A hull that needs 25% more
  power from its second day on is expected to need that much after the next cleaning too.
- **Fouling that has leveled off is taken to keep growing.** A hull that has stayed at +15% for six
  months is reported at about +20%.
- **A jump that's under 5 usable days old is missed,** or is understated and dated too early.
- **A speed log that reads low makes a hull look foul.** An error of 3% passes for 11% of fouling.
- **A power meter that reads low hides real fouling.**
- **A wind sensor that reads low makes weather pass for fouling.** An error of 20% through an autumn
  passes for about 4% of fouling.
- **Distant swell isn't corrected for,** since the waves are estimated from the wind. Months of it can
  get a clean hull cleaned.
- **A wrong draft makes cargo pass for fouling.** Left at ballast while the ship is laden, it adds 37%.
- **A frozen sensor is missed** if each hour has a glitch that's in range, such as a 0.
- **Two ships in one log get the first one's advice.** The second one's readings for the same minutes
  are counted as `duplicate`.
- **A later header with none of the six names isn't noticed,** and its rows are read by the first one.
- **A header that's joined onto words has no clear start,** as when it follows a note with no line
  break. After the note `fog`, a first column `localtime` passes for `time`. After a comment, a header
  whose only known name is its first isn't noticed.

These can cost good readings, or stop the run:
- **A time with a zone but no seconds is `unreadable`,** such as `2026-03-01T09:30Z`. So is a line with
  a stray quote in any column, even one that isn't needed.
- **A very steady speed that's logged to 0.1 kn can pass for a stuck sensor,** if it shows one value
  for an hour.
- **A log with a reading only every 3 minutes or more is all `isolated`,** apart from the readings that
  are rejected for an earlier reason. None of it is used.
- **A comment with a column's name as a cell fails the run,** since it's taken for a later header. An
  example is `# recalibrated: draft_m, speed_kn`.

## Speed
On four cores with AVX-512, five years of minutes (2.6 million readings, 120 MB) take about 30 ms
and 9 MB of memory. With `--audit` it's 90 ms, half of it the disk's, and 30 MB. A log takes about
its own size in memory if it comes through a pipe, and up to twice that if it's shuffled or repeated
throughout. To time a fleet of 40 such logs, which takes about 2 s:

    python3 bench/make_fleet.py tmp/fleet        # 6 GB, in about two minutes
    python3 bench/review.py tmp/fleet tmp/hull

## What's proved, and what's tested
Stet's compiler proves some rules for every input, and tests try the others on many inputs. In short,
the counting and the decisions are proved, while the physics, the fit and the savings are only tested.

Below, a cleaning *pays* if both estimates of its saving are more than its cost. A port is *ahead* if
the plan dates it today or later, before any delay.

### Proved
These hold for every run that finishes. They rely on the jobs in the next list, which are only tested.
- **The counts add up.** If the log doesn't change during the run, the counts of used and rejected
  readings add up to the number of lines after the header that aren't blank.
- **No minute is judged twice,** however the log is ordered or repeated. Each count is the number of
  readings that got that verdict, and the lines that weren't judged are `unreadable` or `duplicate`.
- **Readings are judged in order.** The checks for stuck sensors and maneuvering see them in order of
  time, one to a minute.
- **Too few readings get no cleaning.** The advice is "too few usable readings" exactly when there are
  fewer than 30 usable days after the last cleaning. Then there's no schedule either.
- **Cleaned fouling is forgotten.** Each trend is fitted to just the usable days between its cleaning
  and the next. The savings, the schedule and the advice depend on just the days since the last
  cleaning and the 30 after each earlier one, which show how clean a cleaning gets the hull.
- **Every cleaning pays.** Each one that's recommended or scheduled pays, and is at a port in the plan
  that's ahead.
- **No priced port does better.** If a port in the table pays, then the program chooses a port, or a
  schedule that may be provisional, which gains at least as much.
- **The schedule is the best.** Of all the sets of ports ahead in which each cleaning pays, none gains
  more, and if there's such a set, there's a schedule. Its totals are its cleanings' exact sums.
- **A distant cleaning is provisional.** A scheduled cleaning is marked so exactly when it's over 180
  days past the last usable day.
- **A delay moves the plan.** The date of each port ahead and both ends of each leg move exactly that
  many days later, and nothing else in the plan changes. A delay of 0 leaves the plan as it is. Moving
  fails exactly when a date would pass 9999-12-31.
- **A port that's been left stays left.** A port is "already passed" exactly when the table dates it
  before today, and then that's the plan's date.
- **Doubtful advice says to inspect first.** Advice to clean begins "Have the hull inspected first."
  exactly when one of these holds, and no other advice begins that way:
  - The last cleaning has under 5 usable days in the 30 after it.
  - A sudden change was found since that cleaning.
  - There are under 5 usable days since it among today and the 29 days before.
  - The fitted excess on the last usable day is under 5 points above what a cleaning would bring it to.
- **Impossible dates get no advice.** None is given if `savings_until` is before today or over ten
  years away, or if the last cleaning is after today.
- **Only the audit is saved,** and only under a name that has passed a check of what's there.

### Only tested
The proofs take the work of these jobs as given:
- **Reading the inputs** covers the options, the two JSON files and accepting the dates that are
  possible. It also covers finding the header's end and the log's size, and cutting up a piped log.
- **Judging a reading** covers which verdict it deserves, even between `unreadable` and `duplicate`.
- **Finding the trend** covers adding up each day's excess and power, handing the days to the advice,
  finding the sudden changes and fitting the line.
- **Pricing** covers both estimates of every saving, and which ports get a price. It includes crediting
  a schedule's later cleanings with just what grew since the one before.
- **Ordering the choices** covers putting the ports in order of date, and choosing between equal gains.
- **Applying a delay** covers moving the plan just once, and taking the fuel from the moved legs.
- **Printing the report** covers its tables and the warning that counts the recent days. It includes
  not recommending a schedule whose first cleaning is provisional.
- **Writing the audit** covers its rows, and which files the check lets it replace. Another program
  could still fill the file after that check.

The main tests show these things:
- The log is judged in pieces, on all cores. However it's ordered and cut, the verdicts, the days'
  sums and the audit are exactly those of judging it whole.
- Of several lines in one minute, the first is the one that's kept, with its own values.
- Joined exports are read in full if their headers agree. Otherwise the run fails and names the first
  header that differs, within the limits above.
- `--audit` leaves a file as it was unless it's empty or an audit, however the log arrives.
- A sensor that's frozen all day makes no usable day, however often its cell is empty or out of range.
- Corrected power is within 0.01% of a plain version's, on generated ships and weather. A *plain
  version* is a slow, simple one that the tests keep to compare with.
- The masks, the fast parser's times and values, and the audit's wording are those of plain versions.
- The sudden changes are those of a plain version. On generated hulls that jump by 15 points or more,
  weeks apart, the line ends at the true excess.
- The fit, its margin and the savings match cases worked out by hand, with a sudden change and without.
- The legs' fuel is that of their days one by one, and a leg's power is just what a reading would get.
  Legs that share a day, end too soon or are off the curves are refused. Without legs, the fuel is
  exactly the usual day's times the days.
- A delayed report is that of a plan with the legs and coming ports retyped, but for its title.
  Its readings, trend and audit are those without the delay, and a delay of 0 changes nothing.
  A port or a leg that moves to `savings_until` or beyond counts for nothing.
- On generated routes with many ties, the schedule is the one found by trying every set of ports.
- If an input is cut short at any point in a run, the answer is for the file as it was or as it is
  now, or else the run fails and says that it changed.
- On simulated voyages, the true rate of fouling is found, and a clean hull in a stormy, laden winter
  is left alone. One that reads +2.5% after 15 weeks is only sent for inspection.

### Checked as it runs
- The program checks any index, range or sum that the compiler couldn't prove safe. A bug there stops
  it, and nothing proves that it never stops that way. A schedule that saved over $9 quintillion would
  stop it too, which takes an absurd curve and a log that's generations old.
- A piece of the file that's read twice must still start and end at the same times, and have the same
  gaps of over a day, or the run fails. Other edits to the log during a run aren't noticed.
