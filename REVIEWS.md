# Reviews

## 2027-01-09, at cd3c178
Two bugs, both in joined exports. None was found in `--delay` or `--schedule`.

Below, `log.csv` is what `example/make_log.py` prints, and a "clean hull" is that with `--growth 0`.
Unless it says otherwise, a run has the example's ship and plan, and `--today 2027-01-08`.

### Tried
- 200 random ships and logs, with 8 plans each, against a separate model written for the review: each
  reading's verdict and corrected power, the counts, the savings, the schedule and the last line, with
  legs and delays. The logs were shuffled, repeated, quoted and piped. The only difference was one
  reading whose wind was within a millionth of a m/s of the limit.
- The edges of `--delay`, legs, costs and dates, and odd names, times and numbers.
- Logs that were doubled, joined, cut short, reached through links, or replaced or cut during a run.
  An audit as the log, and `--audit` onto an input, a full disk and standard output.
- Ten years of minutes, also shuffled, unreadable or with a 200 MB line. Each took under a second.

### Bugs
**1. A joined export is read by the wrong header if its first column's name ends like the first
export's.** These two have the same columns, with the speeds through the water and over the ground
swapped:

    awk -F, -v OFS=, 'NR==1 {print "speed_kn,time,power_kw,wind_kn,wind_deg,draft_m,ground_speed_kn"}
      NR>1 && NF==6 && $1<"2026-09" {print $2,$1,$3,$4,$5,$6,$2*1.025}' log.csv > a.csv
    awk -F, -v OFS=, 'NR==1 {print "ground_speed_kn,time,power_kw,wind_kn,wind_deg,draft_m,speed_kn"}
      NR>1 && NF==6 && $1>="2026-09" {print $2*1.025,$1,$3,$4,$5,$6,$2}' log.csv > b.csv
    cat a.csv b.csv | tmp/main example/ship.json - example/plan.json --today 2027-01-08

- Right: code 1 and "a later header has different columns from the first", as `cat b.csv a.csv` gets.
  NOTES.md says that such a header fails the run, and README.md that an export is never read by
  another's header. With the columns in one order, the answer is +13.4% and "Clean at Singapore on
  2027-01-29, to gain about $210,141."
- Seen: code 0, +4.0% and "No cleaning is recommended". The only sign is one `unreadable` line. It's
  the same from a file. Swapping a first column `time` with `local_time` gets through too.

**2. A joined export is read by the wrong header if its names are capitalized or different.** Here the
second has its wind columns swapped, and says so:

    (awk -F, 'NR==1 || $1<"2026-09"' log.csv
     echo Time,Speed_kn,Power_kW,Wind_deg,Wind_kn,Draft_m
     awk -F, -v OFS=, 'NR>1 && $1>="2026-09" {print $1,$2,$3,$5,$4,$6}' log.csv) > joined.csv

- Right: code 1, by the same sentence of README.md. The wind's angle must not be taken for its speed.
- Seen: code 0, a sudden change of +17.3% that never happened, and "Have the hull inspected first. If
  it's fouled, clean at Singapore on 2027-01-29, to gain about $391,975." A second export headed
  `time,sog_kn,shaft_kw,aws_kn,awa_deg,draught_m`, with speeds 2.5% higher, gives "No cleaning is
  recommended" and no warning.
- NOTES.md counts a line as a header only if it has two of the exact names, so the two pages disagree.
  If the owner wants NOTES.md's rule, this is a limit for README.md to give instead.

### For the owner to decide
Each of these follows the written rules, was seen, and could hurt a user.

1. **A clean hull can be sent for cleaning on a short log,** despite rule 5. Take `make_log.py
   --growth 0 --hard-winter --first-day 2026-08-01 --cleanings 2026-07-31 --seed 22`, a ship with that
   one cleaning, and `--today 2026-11-15`. It says "Clean at Singapore on 2027-01-29, to gain about
   $76,716", from an excess of +2.5% ±1.0. Over 24 seeds on 4 dates, with the plan moved along, 1 run
   in 96 said to clean. With `savings_until` 900 days away 6 did, one "to gain about $877,788". A drift
   of a point or two, from chance or slightly wrong curves, is carried months ahead. Should a cleaning
   need a least measured excess?
2. **Fouling just after a cleaning is taken for the clean hull.** A clean hull that needs 25% more
   power from 2026-02-18 on gets "A cleaning should bring it to +24.8%" and no cleaning. From 02-22
   on, the jump is listed but the figure is still +20.3%, so Singapore gains $82,586, against $429,100
   for a jump on 03-25. Should the 30 days end at a sudden change, or a high figure get a warning?
3. **A ship that's waiting for a berth can lose that port.** A port dated 2027-01-07, with
   `--delay 24`, is shown as "2027-01-31 … already passed". It's the open question in NOTES.md.
4. **`--schedule` can withdraw advice that pays.** Take $27,000 ports on 2027-07-01 and 07-10, and
   `savings_until` 2029-06-01. The first gains $1,088,639, but the second gains 0.5% more and is
   provisional, so "No cleaning is recommended yet".
5. **README.md's limits are real, and small errors are enough.** With no warning, a clean hull is
   cleaned if its speed log reads 2% low from September ("to gain about $110,920"), or for 400 kW of
   swell ($170,197). A meter that reads 8% low from August hides the $210,141 cleaning. A 20% jump
   that's two usable days old is missed. A frozen speed with an hourly 0 hid the cleaning too, and a
   draft left at ballast passed for over 30%, but those two were listed as sudden changes.
6. **`cat log.csv | hull … - … --audit log.csv` replaces the log with the audit,** with code 0. By
   name, by a link or by `<`, it's refused. Should `--audit` replace only an earlier audit?
7. **Whole exports can be `unreadable`, with code 0.** That's every row if an unused column has a
   position such as `1d15m30"N`, and any time such as `2026-03-01T09:30Z`. A joined export with a new
   first column loses all its 186,000 rows, and the advice rests on a log that ends in August. With a
   new last column, the run fails instead.
8. **A comment can stop the run.** The line `# recalibrated: draft_m, speed_kn, power_kw` fails it as
   "a later header", and the message gives no line number.

## 2027-01-09, a second look, at 2c1f3f4
One small bug, which takes a slip by the user as well. No wrong count, verdict or sum was found. The
code hasn't changed since the review above, so its two bugs are still open.

`log.csv` and the defaults are as above, and `clean.csv` is the clean hull's log.

### Tried
- The fast parser against the CSV library's path, on about 2,200 logs with mixed offsets, fractions,
  quotes, line endings and damaged bytes. The reports and audits were the same.
- The seams between pieces, on about 4,200 logs that were full of stuck sensors, dropouts and gaps,
  and were reversed, reordered or overlapped. From a file or a pipe, each verdict was a separate model's.
- About 400 of all those ran without AVX-512, under valgrind. `log.csv` got the same report and audit
  there, and on one core.
- Logs with a reading every second, 1,000 columns, 20 ships, a header before every row, or wild dates.
  Each took under a second. Also byte-order marks, UTF-16, bare CRs, and odd numbers and dates in JSON.
- `--audit` onto a link, a named pipe and a folder, from three runs at once, and killed while writing.
  The old audit was always kept or replaced whole.
- Faulty wind sensors and meters, long outages, and fouling that levels off or speeds up.

### Bug
**`--audit` destroys the log when it's standard input and a line has already been read.** The program
refuses a log with a comment above its header, and this is a usual way to skip one:

    (echo '# exported'; cat log.csv) > x.csv
    { read -r comment; tmp/main example/ship.json - example/plan.json --today 2027-01-08 --audit x.csv; } < x.csv

- Right: code 2 and "--audit is one of the inputs", with x.csv left alone, as it is without the `read`.
  NOTES.md says that an `--audit` file that's one of the inputs is refused.
- Seen: code 0, and x.csv now holds the audit, so the readings are lost. It's the same with `<> x.csv`.
  This is close to item 6 above, but there's no pipe here: standard input is the file itself.

### For the owner to decide
Each of these follows the written rules, was seen, and could hurt a user. README.md's limits don't
give any of them.

1. **Five hours can get a clean hull cleaned, after a long outage.** This log stops in March, but for
   five hours in December at 15% more power, as shallow water might take:

       awk -F, -v OFS=, 'NR==1 || $1<"2026-04"; $1~/2026-12-30T0[0-4]/ {$3*=1.15; print}' clean.csv

   It gets +15.7% ±4.7 and "Clean at Singapore on 2027-01-29, to gain about $260,697", with no sudden
   change and no inspection. That one day both sets the slope and restarts the 180 days. Should some
   of the 30 usable days have to be recent?
2. **Fouling that slows the ship to below its curves is never seen.** From November, this hull needs
   60% more power, and sails at under 9 kn:

       awk -F, -v OFS=, 'NR>1 && $1>="2026-11" && $2+0>4 && $3+0>0 {$2*=.64; $3*=.64^3*1.6} 1' clean.csv

   It gets +0.3%, and "No cleaning is recommended: at no coming port is it shown to pay." With the
   curves extended down to 6 kn, a cleaning gains $769,137. A dead anemometer likewise hid a 25% jump,
   worth $449,455. The only signs are a larger count of rejections, and a trend dated 2026-10-31.
   Should the advice say so when the latest weeks under way were all rejected?
3. **A wind sensor that reads low makes weather pass for fouling.** At 20% low from September, the
   clean hull gets "Clean at Singapore on 2027-01-29, to gain about $47,521", and at 30% low $73,111.
   So does a power meter that reads 3% high from then ($42,236). None of the three says to inspect.
4. **Two ships in one log get the first one's advice.** With `clean.csv` joined before `log.csv`, and
   a `ship` column that tells them apart, no cleaning is recommended. In the other order, one gains
   $210,141. The only sign is the count of `duplicate` lines, which doesn't say that their values differ.
5. **Fouling that has leveled off is taken to keep growing.** A hull that reached +15% in July and
   stayed there is reported at +20.5% ±2.8, and growing by 1.64% in 30 days. README.md says that a
   schedule assumes steady fouling, but one cleaning's price does too, and nothing warns of a poor fit.
