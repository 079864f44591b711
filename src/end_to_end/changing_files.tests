// Inputs that change while they're being read.
import sim
import system { Disk }
import server/scenarios { CommandResult, run_command }
import ../main { with_tool }

with scenarios

const on_files = "ship.json log.csv plan.json --today 2026-12-01"

// Cuts the file to `size` bytes just before the run's file operation of that number, if it has one.
fn run_and_cut(name: Str, size: Size, operation: Int) -> CommandResult {
  whole = scenarios.read_file_bytes(name) else panic("it's there")
  (run, _) = sim.pause_at_file_operation(
    operation,
    1m,
    () => run_command(on_files),
    _ => scenarios.write_file(name, whole[..size]),
  )

  run
}

test "a log that shrinks during the run is said to have changed" {
  with_tool(() => {
    expect run_and_cut("log.csv", 5000, 12) == CommandResult {
      exit_code: 2,
      stderr: "hull: log.csv: the log changed while it was being read\n",
    }
  })
}

test "whenever an input is cut, the run reads all of one version or says that it changed" {
  with_tool(() => {
    (name, noun) = each(("log.csv", "log"), ("ship.json", "file"), ("plan.json", "file"))
    operation = each(1..=16)
    uncut = run_command(on_files)
    run = run_and_cut(name, each(0, 20, 500), operation)
    cut = run_command(on_files)
    changed = CommandResult {
      exit_code: 2,
      stderr: "hull: {name}: the {noun} changed while it was being read\n",
    }

    expect run == uncut or run == cut or run == changed
    if operation == 16 { expect cut == uncut }  // The run had ended, so no operation was left out.
  })
}

test "a file that really is busy is said to be" {
  with_tool(() => {
    Disk.read_at_yielding.answer_next(:failed(:busy))
    expect run_command(on_files)
      == CommandResult { exit_code: 2, stderr: "hull: ship.json: it's busy\n" }
  })
}
