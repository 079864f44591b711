#!/bin/sh
# Checks what only real descriptors show: a redirected log, an audit to a stream, and output
# that can't be written.
set -e
example=$(dirname "$0")/../example

expect_exit() {
  expected=$1
  shift
  code=0
  "$PROGRAM" "$example/ship.json" - "$example/plan.json" --today 2027-01-08 "$@" || code=$?
  [ "$code" = "$expected" ] || { echo "$*: exited with $code, not $expected" >&2; exit 1; }
}

printf 'time,speed_kn,power_kw,wind_kn,wind_deg,draft_m\nnoise\n' > log.csv
cp log.csv before.csv

expect_exit 0 --audit audit.csv < log.csv > report
grep -qx '2,unreadable,,' audit.csv

expect_exit 2 --audit log.csv < log.csv
cmp log.csv before.csv

# Nothing shows that these are inputs: a pipe, a file that's partly read, and one open for writing.
cat log.csv | expect_exit 2 --audit log.csv
cmp log.csv before.csv
(echo '# exported'; cat log.csv) | tee commented.csv > before.csv
{ read -r comment; expect_exit 2 --audit commented.csv; } < commented.csv
cmp commented.csv before.csv
cp log.csv before.csv
expect_exit 2 --audit log.csv <> log.csv
cmp log.csv before.csv

# The file is empty or missing when the run begins.
(sleep 1; cat log.csv) | tee copy.csv | expect_exit 2 --audit copy.csv
cmp copy.csv before.csv

# Streams are added to, whatever they've had so far. A file isn't one, even if a stream goes to it.
echo earlier | tee out > errors
expect_exit 2 --audit out < log.csv >> out
expect_exit 0 --audit /dev/stdout < log.csv >> out
(echo earlier; cat audit.csv report) | cmp - out
expect_exit 0 --audit /dev/stderr < log.csv > report 2>> errors
(echo earlier; cat audit.csv) | cmp - errors
expect_exit 0 --audit /dev/null < log.csv > report
mkfifo pipe
timeout 60 cat pipe > piped &
expect_exit 0 --audit pipe < log.csv > report
wait $!
cmp piped audit.csv

[ ! -c /dev/full ] || expect_exit 3 < log.csv > /dev/full
