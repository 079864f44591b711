// The command line and the files.
import cli
import io
import json { Json }
import time
import ./advice { advise }
import ./assess { Judge }
import ./audit_file { is_safe_target }
import ./choice { Goal }
import ./failure { Failure, exit_code }
import ./first_header { HeaderError }
import ./itinerary { Itinerary, check_legs }
import ./log_file { Log }
import ./plan { Delay, Plan }
import ./report { report }
import ./review { Review }
import ./ship { Ship }
import ./shrinking

// The harm: a lost file. Only the audit is written, and only where that was found to be safe.
claim never uses files except [files.read, io.save_or_print]
claim before io.save_or_print(out, _) { out is some(path) and is_safe_target(path) returned true }

// Reveals hull fouling in a ship's power log, and judges where cleaning pays.
data Options {
  ship: cli.File,
  log: cli.FileOrDash,
  plan: cli.File,
  today: time.Date?,  // judge as of this day, and not the clock's
  audit: cli.File?,   // write each reading's verdict and corrected power, as CSV
  schedule: Bool,     // find the best set of cleanings, and not just the best one
  delay: Delay = 0,   // move the plan's ports and legs this many days later
}

Options is cli.Cli {
  ship as "SHIP.json",
  log as "LOG.csv",
  plan as "PLAN.json",
  today as "--today DATE",
  audit as "--audit FILE",
  delay as "--delay DAYS"
}

fn Options.open(self, path: Path) -> io.File {
  file = io.open(path)
  if @audit is some(out) { audit_file.refuse_if_input(out, file) }
  file
}

fn read_whole(file: io.File) -> List<u8> {
  reader = file.reader()
  size = reader.size()
  reader.read_all() catch e { fail shrinking.explained(e, file, size) }
}

fn Options.read_json<T: Json + Owned>(self, file: cli.File) -> T {
  bytes = read_whole(@open(file.path())) catch io.Error(e) {
    if e.reason is :changed {
      fail Failure.read_failed("{file}: the file changed while it was being read")
    }

    fail Failure.read_failed("{file}: {e.reason}")
  }

  json.decode_strict<T>(bytes) catch e { fail Failure.bad_input("{file}: {e}") }
}

fn Options.open_log(self) -> Log {
  if @log.path() is some(path) { return Log.open(@open(path)) }
  redirected = io.open_stdin() else return Log.hold(io.stdin())
  if @audit is some(out) { audit_file.refuse_if_input(out, redirected) }
  Log.open(redirected)
}

fn Options.review_log(self, judge: Judge) -> Review {
  Review.new(judge, @open_log(), @audit is not none) catch e {
    fail match e {
      Failure(failure) => failure
      HeaderError(problem) => Failure.bad_input("{@log}: {problem}")
      io.Error(cause) if cause.reason is :changed =>
        Failure.read_failed("{@log}: the log changed while it was being read")
      io.Error(cause) => Failure.read_failed("{@log}: {cause.reason}")
    }
  }
}

fn run(options: Options) {
  // The harm: advice from a ship's file or a plan whose dates can't be right today.
  claim before advise(ship, _, plan, _, today, _) {
    ship.last_cleaning() <= today and 0 <= time.days_between(today, plan.savings_until) <= 3653
  }

  // The harm: a plan that has moved by another delay, or from another day, than it's judged by.
  claim before advise(_, _, plan, _, today, _) {
    Plan.delayed(_, today, options.delay) returned some(plan)
  }

  // The harm: fuel that's counted twice for a day, or a panic over a leg that's off the curves.
  claim before Plan.delayed(written, _, _) { check_legs(_, written.legs) returned _ }

  today = options.today else time.date(Clock.now())
  ship = options.read_json<Ship>(options.ship)
  if ship.last_cleaning() > today {
    fail Failure.bad_input("{options.ship}: the cleaning on {ship.last_cleaning()} is after today")
  }

  written = options.read_json<Plan>(options.plan)
  if written.savings_until < today {
    fail Failure.bad_input("{options.plan}: savings_until is before today")
  }

  if written.is_too_long(today) {
    fail Failure.bad_input("{options.plan}: savings_until is more than ten years from today")
  }

  // Bad legs are refused before they move, so that the message has the dates that the user wrote.
  check_legs(ship, written.legs) catch e { fail Failure.bad_input("{options.plan}: {e}") }
  plan = written.delayed(today, options.delay)
    else fail Failure.bad_input("{options.plan}: --delay would move a date past 9999-12-31")
  itinerary = Itinerary.new(ship, plan.legs)

  var review = options.review_log(Judge.new(ship, today))
  if options.audit is some(out) { audit_file.save(out, review.outcomes.take()) }

  goal: Goal = if options.schedule { :schedule } else { :one_cleaning }
  advice = advise(ship, review.assessment.days, plan, itinerary, today, goal)
  io.write_stdout(report(ship, plan, options.delay, review.assessment.tally, advice)) catch e {
    fail Failure.write_failed("the report is incomplete: {e}")
  }
}

fn main() -> u8 {
  options = cli.read<Options>("hull") catch e { return cli.report(e) }
  run(options) catch failure {
    return io.report(exit_code(failure), "hull: {failure.message()}")
  }

  0
}
