#!/bin/sh
# Runs ten years of minutes, 5.3 million readings, through the built program. The newest year comes
# first, so they have to be sorted too.
set -e
example=$(dirname "$0")/../example

python3 - > log.csv <<'PY'
import datetime
day = "".join(
    f"DATET{m // 60:02}:{m % 60:02}:00Z,11.0{m % 3},{5000 + m % 7},11.{m % 5},{m % 4},13.5\n"
    for m in range(1440)
)
print("time,speed_kn,power_kw,wind_kn,wind_deg,draft_m")
dates = [datetime.date(2017, 1, 1) + datetime.timedelta(n) for n in range(3652)]
for date in sorted(dates, key=lambda date: -date.year):
    print(day.replace("DATE", str(date)), end="")
PY
sed 's/2025-01-06/2016-12-31/' "$example/ship.json" > ship.json

start=$(date +%s)
"$PROGRAM" ship.json log.csv "$example/plan.json" --today 2027-01-08 > report
echo "ten years of readings took $(( $(date +%s) - start )) s"
grep -q '^  used  *5,257,440$' report
grep -q '^  cleaning_day  *1,440 ' report
grep -q '^  total  *5,258,880$' report

# A pipe is cut into other pieces than a file is, and can't be read again.
"$PROGRAM" ship.json log.csv "$example/plan.json" --today 2027-01-08 --audit audit.csv | cmp - report
cat log.csv | "$PROGRAM" ship.json - "$example/plan.json" --today 2027-01-08 --audit piped.csv \
  | cmp - report
cmp audit.csv piped.csv
[ "$(grep -c '^[0-9]*,used,' audit.csv)" = 5257440 ]

# Many cores meet other headers at once, deep in the log, and the first of them is named.
awk 'NR > 5000000 && NR % 5000 == 1 { print "Time,sog_kn,kW,kn,deg,m" } 1' log.csv > joined.csv
for name in joined.csv -; do
  cat joined.csv | "$PROGRAM" ship.json $name "$example/plan.json" --today 2027-01-08 2>&1 \
    | grep -q "^hull: $name: line 5000001: a later header"
done

# The search for sudden changes is slowest when they're all equal, since each cut is near one end.
python3 - > jumps.csv <<'PY'
import datetime
print("time,speed_kn,power_kw,wind_kn,wind_deg,draft_m")
for n in range(3650):
    date, power = datetime.date(2017, 1, 1) + datetime.timedelta(n), [4600, 6000][n // 10 % 2]
    for m in range(240):
        print(f"{date} {m // 60:02}:{m % 60:02},11.0{m % 2},{power + m % 2},11.{m % 2},{m % 2},13.5")
PY
sed 's/"2025-01-06", "2026-02-16"/"2016-12-31"/' "$example/ship.json" > ship.json
"$PROGRAM" ship.json jumps.csv "$example/plan.json" --today 2027-01-08 > report
[ "$(grep -c '^  It changed suddenly by [-+]30.5% ' report)" = 364 ]

# Ten years with 2,000 ports and as many legs. Cleanings are so cheap that most pairs of ports pay.
python3 - > plan.json <<'PY'
import datetime, json
def day(n): return str(datetime.date(2027, 1, 8) + datetime.timedelta(n * 3653 // 2000))
print(json.dumps({
    "fuel_usd_per_tonne": 560, "share_of_days_at_sea": 0.7, "savings_until": day(2000),
    "ports": [{"name": f"P{n}", "date": day(n), "cleaning_usd": n % 7 * 10} for n in range(2000)],
    "legs": [{"from": day(n), "until": day(n + 1), "speed_kn": [0, 10, 13.5][n % 3], "draft_m": 9}
             for n in reversed(range(2000))],
}))
PY
python3 - > growing.csv <<'PY'
import datetime
print("time,speed_kn,power_kw,wind_kn,wind_deg,draft_m")
for n in range(3650):
    date = datetime.date(2017, 1, 1) + datetime.timedelta(n)
    for m in range(240):
        print(f"{date} {m // 60:02}:{m % 60:02},11.0{m % 2},{4600 + n + m % 2},11.{m % 2},{m % 2},13.5")
PY
python3 - <<'PY'
import os, re, subprocess, time
command = "ship.json growing.csv plan.json --today 2027-01-08 --schedule".split()
start = time.monotonic()
report = subprocess.check_output([os.environ["PROGRAM"], *command], encoding="utf-8")
print(f"a schedule over 2,000 ports took {time.monotonic() - start:.2f} s")

table, conclusion = report.split("Best schedule\n")[1].split("\n\n")
*rows, total = [[int(cell.replace(",", "")) for cell in re.findall(r"\$([\d,]+)", line)]
                for line in table.splitlines()[1:]]
assert len(rows) > 100 and [sum(column) for column in zip(*rows)] == total
assert all(cost < at_least <= saves == cost + gain for cost, saves, at_least, gain in rows)
assert conclusion.endswith(f"the first of {len(rows)} cleanings, to gain about ${total[3]:,}.\n")

# The longest delay moves the first port past the 180 days, and the last tenth past the dry dock.
report = subprocess.check_output([os.environ["PROGRAM"], *command, "--delay", "365"], encoding="utf-8")
ports, table, conclusion = report.split(", with a delay of 365 days\n")[1].split("\n\n")
dates = re.findall(r"\d{4}-\d\d-\d\d", ports)
assert len(dates) == 2000 and dates[0] == "2028-01-08"
dates = re.findall(r"(\d{4}-\d\d-\d\d) .* provisional", table)
assert len(dates) == len(table.splitlines()) - 3 > 100 and dates[-1] < "2037-01-08"
assert conclusion == "No cleaning is recommended yet: the schedule's first is provisional.\n"
PY
