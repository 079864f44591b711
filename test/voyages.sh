#!/bin/sh
# Runs the built program on two simulated ships whose true fouling is known.
set -e
example=$(dirname "$0")/../example

judge() {
  python3 "$example/make_log.py" $2 > "$1.csv"
  "$PROGRAM" "$example/ship.json" "$1.csv" "$example/plan.json" --today 2027-01-08 \
    --audit "$1.audit" > "$1"

  # The log is parsed in many pieces, and each of its lines still gets one row, under its number.
  awk -F, -v lines="$(wc -l < "$1.csv")" '
    NR > 1 && $1 != NR { failed = 1 }
    END { exit failed || NR != lines + 0 }
  ' "$1.audit"
}

# Checks a report against the growth in percent for 30 days, and the last line that it should have.
check() {
  awk -v growth="$2" -v lines="$(wc -l < "$1.csv")" '
    function require(holds, what) { if (!holds) { print "wrong " what ": " $0; failed = 1 } }
    function near(a, b, margin) { return a - b <= margin && b - a <= margin }
    /^[A-Z]/ { section = $1 }
    section == "Readings" && NF > 1 {
      gsub(",", "", $2)
      if ($1 == "total") { require($2 == counted && $2 == lines - 1, "total"); checks++ }
      counted += $2
    }
    section == "Power" && /%.*%/ { require(near($3 + 0, growth, 0.15), "growth"); checks++ }
    section == "Power" && $1 == "2026-02-16" { require(near($4 + 0, growth * 324 / 30, 1), "excess") }
    END { exit failed || checks != 3 }
  ' "$1" && tail -n 1 "$1" | grep -q "^$3" || { cat "$1"; exit 1; }
}

judge fouled "--growth 1.2" &
fouled=$!
judge clean "--growth 0 --hard-winter"
wait $fouled

check fouled 1.2 "Clean at Singapore on 2027-01-29"

# The last months are laden and into the wind, which looks like fouling until it's corrected.
check clean 0 "No cleaning is recommended: at no coming port"
"$PROGRAM" "$example/ship.json" clean.csv "$example/plan.json" --today 2027-01-08 --schedule \
  | cmp - clean

# After only 15 weeks, chance can make a clean hull read +2.5%. That's no order to clean.
python3 "$example/make_log.py" --growth 0 --hard-winter --first-day 2026-08-01 \
  --cleanings 2026-07-31 --seed 22 > short.csv
sed 's/"2025-01-06", "2026-02-16"/"2026-07-31"/' "$example/ship.json" > ship.json
"$PROGRAM" ship.json short.csv "$example/plan.json" --today 2026-11-15 | tail -n 1 \
  | grep -q '^Have the hull inspected first.* Singapore on 2027-01-29, to gain about \$76,716'
