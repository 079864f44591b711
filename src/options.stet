// The command line. The comments on Options are what --help prints.
import cli
import time
import ./choice { Goal }
import ./plan { Delay }

// Reveals hull fouling in a ship's power log, and judges where cleaning pays.
pub data Options {
  ship: cli.File,
  log: cli.FileOrDash,
  plan: cli.File,
  today: time.Date?,  // judge as of this day, and not the clock's
  audit: cli.File?,   // write each reading's verdict and corrected power, as CSV
  schedule: Bool,     // find the best set of cleanings, and not just the best one
  delay: Delay = 0,   // move the plan's ports and legs this many days later
}

pub Options is cli.Cli {
  ship as "SHIP.json",
  log as "LOG.csv",
  plan as "PLAN.json",
  today as "--today DATE",
  audit as "--audit FILE",
  delay as "--delay DAYS"
}

pub fn Options.goal(self) -> Goal {
  if @schedule { :schedule } else { :one_cleaning }
}
