// Runs the command: reads the inputs, saves any audit, and prints the advice.
import cli
import io
import time
import ./advice { advise }
import ./assess { Judge }
import ./audit_file { is_safe_target }
import ./failure { Failure, exit_code }
import ./inputs { read_plan, read_ship, review_log }
import ./itinerary { Itinerary, check_legs }
import ./options { Options }
import ./plan { Plan }
import ./report { report }

// The harm: a lost file. Only the audit is written, and only where that was found to be safe.
claim never uses files except [files.read, io.save_or_print]
claim before io.save_or_print(out, _) { out is some(path) and is_safe_target(path) returned true }

fn run(options: Options) {
  // The harm: advice from a ship's file or a plan whose dates can't be right today.
  claim before advise(ship, _, plan, _, today, _) {
    ship.last_cleaning() <= today and 0 <= time.days_between(today, plan.savings_until) <= 3653
  }

  // The harm: a plan that has moved by another delay, or from another day, than it's judged by.
  claim before advise(_, _, plan, _, today, _) {
    Plan.delayed(_, today, options.delay) returned some(plan)
  }

  // The harm: fuel that's counted twice for a day, or a panic over a leg that's off the curves.
  claim before Plan.delayed(written, _, _) { check_legs(_, written.legs) returned _ }

  today = options.today else time.date(Clock.now())
  ship = read_ship(options, today)
  plan = read_plan(options, ship, today)
  var review = review_log(options, Judge.new(ship, today))
  if options.audit is some(out) { audit_file.save(out, review.outcomes.take()) }

  itinerary = Itinerary.new(ship, plan.legs)
  advice = advise(ship, review.assessment.days, plan, itinerary, today, options.goal())
  io.write_stdout(report(ship, plan, options.delay, review.assessment.tally, advice)) catch e {
    fail Failure.write_failed("the report is incomplete: {e}")
  }
}

fn main() -> u8 {
  options = cli.read<Options>("hull") catch e { return cli.report(e) }
  run(options) catch failure {
    return io.report(exit_code(failure), "hull: {failure.message()}")
  }

  0
}
