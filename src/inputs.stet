// Reads the three files, and words whatever is wrong with one under its name.
import cli
import io
import json { Json }
import time
import ./assess { Judge }
import ./audit_file
import ./failure { Failure }
import ./first_header { HeaderError }
import ./itinerary { check_legs }
import ./log_file { Log }
import ./options { Options }
import ./plan { Plan }
import ./review { Review }
import ./ship { Ship }
import ./shrinking

pub fn read_ship(options: Options, today: time.Date) -> Ship {
  ship = read_json<Ship>(options.ship, options.audit)
  if ship.last_cleaning() > today {
    fail Failure.bad_input("{options.ship}: the cleaning on {ship.last_cleaning()} is after today")
  }

  ship
}

// Returns the plan as any delay leaves it.
pub fn read_plan(options: Options, ship: Ship, today: time.Date) -> Plan {
  written = read_json<Plan>(options.plan, options.audit)
  if written.savings_until < today {
    fail Failure.bad_input("{options.plan}: savings_until is before today")
  }

  if written.is_too_long(today) {
    fail Failure.bad_input("{options.plan}: savings_until is more than ten years from today")
  }

  // Bad legs are refused before they move, so that the message has the dates that the user wrote.
  check_legs(ship, written.legs) catch e { fail Failure.bad_input("{options.plan}: {e}") }
  written.delayed(today, options.delay)
    else fail Failure.bad_input("{options.plan}: --delay would move a date past 9999-12-31")
}

pub fn review_log(options: Options, judge: Judge) -> Review {
  Review.new(judge, open_log(options.log, options.audit), options.audit is not none) catch e {
    fail match e {
      Failure(failure) => failure
      HeaderError(problem) => Failure.bad_input("{options.log}: {problem}")
      io.Error(cause) => read_failure("{options.log}", "log", cause)
    }
  }
}

fn read_json<T: Json + Owned>(file: cli.File, audit: cli.File?) -> T {
  bytes = shrinking.read_whole(
    unless_audit_target(io.open(file.path()), audit)
  ) catch io.Error(cause) {
    fail read_failure("{file}", "file", cause)
  }

  json.decode_strict<T>(bytes) catch e { fail Failure.bad_input("{file}: {e}") }
}

fn open_log(log: cli.FileOrDash, audit: cli.File?) -> Log {
  if log.path() is some(path) { return Log.open(unless_audit_target(io.open(path), audit)) }
  redirected = io.open_stdin() else return Log.hold(io.stdin())
  Log.open(unless_audit_target(redirected, audit))
}

// Returns the input, unless it's the file that --audit would overwrite.
fn unless_audit_target(take input: io.File, audit: cli.File?) -> io.File {
  if audit is some(out) { audit_file.refuse_if_input(out, input) }
  input
}

// Whatever finds that a file has changed under it fails with `:changed`, which is worded only here.
fn read_failure(name: LogLine, noun: Literal, cause: io.Error) -> Failure {
  if cause.reason is :changed {
    :read_failed("{name}: the {noun} changed while it was being read")
  } else {
    :read_failed("{name}: {cause.reason}")
  }
}
