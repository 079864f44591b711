// Runs the real main on a simulated machine. The tests that do so are in end_to_end/, by subject.
import server/scenarios { CommandResult, run_command }
import ./samples { header, lines_of_every_verdict, plan_file, ship_file }
import ./tern

pub fn with_tool(scene: fn()) {
  log = "\u{feff}{header}\r\n{lines_of_every_verdict()}"
  files: [(Str, [u8])] = [
    ("ship.json", ship_file),
    ("log.csv", log),
    ("plan.json", plan_file),
    ("empty.csv", ""),
  ]
  scenarios.run(main, autostart: false, files: files, scene)
}

pub fn run_tern(life: tern.Life, plan: Str, options: Str) -> CommandResult {
  scenarios.write_file("ship.json", life.ship)
  scenarios.write_file("log.csv", life.log)
  scenarios.write_file("plan.json", plan)
  run_command("ship.json log.csv plan.json {options}")
}

// The report from the end of the readings' counts. The default total is the Tern's jumping life's.
pub fn findings(run: CommandResult, total: Str = "18,480") -> Text {
  expect run.exit_code == 0 and run.stderr == ""
  run.stdout.cut_text("  total                  {total}\n\n").1 else panic("the total is wrong")
}

// The report from the table of ports on.
pub fn ending(run: CommandResult) -> Text {
  expect run.exit_code == 0 and run.stderr == ""
  start = run.stdout.find_bytes("Fuel that a cleaning") else panic("there's no table of ports")
  run.stdout[start..]
}
