// Mistakes in the command line and the three files, and how each is reported.
import server/scenarios { CommandResult, run_command }
import ../main { run_tern, with_tool }
import ../samples { plan_file }
import ../tern

with scenarios

test "a missing operand or file exits with 2" {
  with_tool(() => {
    expect run_command("ship.json log.csv").exit_code == 2
    expect run_command("none.json log.csv plan.json")
      == CommandResult { exit_code: 2, stderr: "hull: none.json: no such file or folder\n" }
  })
}

test "a log that can't be used is named, with the reason" {
  with_tool(() => {
    expect run_command("ship.json empty.csv plan.json") == CommandResult {
      exit_code: 1,
      stderr: "hull: empty.csv: the first line isn't a CSV header\n",
    }

    expect run_command("ship.json - plan.json", input: "time\n")
      == CommandResult { exit_code: 1, stderr: "hull: -: the header has no column speed_kn\n" }
    expect run_command("ship.json none.csv plan.json")
      == CommandResult { exit_code: 2, stderr: "hull: none.csv: no such file or folder\n" }
  })
}

test "a cleaning that hasn't happened yet is refused" {
  with_tool(() => {
    expect run_command("ship.json log.csv plan.json --today 2026-02-16").exit_code == 0
    expect run_command("ship.json log.csv plan.json --today 2026-02-15") == CommandResult {
      exit_code: 1,
      stderr: "hull: ship.json: the cleaning on 2026-02-16 is after today\n",
    }
  })
}

test "a cleaning that hasn't happened yet is refused, though an earlier one has a full log" {
  with_tool(() => {
    plan = tern.plan(500.0, "2027-09-30", tern.paying_ports)
    expect run_tern(tern.cleaned_after_jump(), plan, "--today 2026-04-29") == CommandResult {
      exit_code: 1,
      stderr: "hull: ship.json: the cleaning on 2026-04-30 is after today\n",
    }
  })
}

test "a mistake in the plan is named" {
  with_tool(() => {
    scenarios.write_file("far.json", plan_file.replace("2027-09-01", "2072-09-01"))
    expect run_command("ship.json log.csv far.json") == CommandResult {
      exit_code: 1,
      stderr: "hull: far.json: savings_until is more than ten years from today\n",
    }

    scenarios.write_file("percent.json", plan_file.replace("0.7", "70"))
    expect run_command("ship.json log.csv percent.json") == CommandResult {
      exit_code: 1,
      stderr: "hull: percent.json: \"share_of_days_at_sea\": must be above 0, up to 1\n",
    }
  })
}

test "savings that ended yesterday are refused" {
  with_tool(() => {
    plan = tern.plan(500.0, "2026-11-04", tern.ports_before_anchor)
    expect run_tern(tern.jumping(["2026-04-30"]), plan, "--today 2026-11-05")
      == CommandResult { exit_code: 1, stderr: "hull: plan.json: savings_until is before today\n" }
  })
}
