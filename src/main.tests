// These tests run the real main on a simulated machine.
import server/scenarios { CommandResult, run_command }

const ship_file: [u8] = embed "../example/ship.json"
const header = "time,speed_kn,power_kw,wind_kn,wind_deg,draft_m\n"

fn with_tool(scene: fn()) {
  log = "\u{feff}{header}2026-01-01T00:00:00Z,12,6000,10,0,11\nnoise\n"
  files: [(Str, [u8])] = [("ship.json", ship_file), ("log.csv", log), ("empty.csv", "")]
  scenarios.run(main, autostart: false, files: files, scene)
}

test "the log comes from a file or standard input" with scenarios {
  with_tool(() => {
    expect run_command("ship.json log.csv")
      == CommandResult { stdout: "MV Patient Heron: 2 readings on 1 days\n" }
    expect run_command("ship.json -", input: header)
      == CommandResult { stdout: "MV Patient Heron: 0 readings on 0 days\n" }
  })
}

test "a log that can't be used is named, with the reason" with scenarios {
  with_tool(() => {
    expect run_command("ship.json empty.csv") == CommandResult {
      exit_code: 1,
      stderr: "hull: empty.csv: the first line isn't a CSV header\n",
    }

    expect run_command("ship.json -", input: "time\n")
      == CommandResult { exit_code: 1, stderr: "hull: -: the header has no column speed_kn\n" }
    expect run_command("ship.json none.csv")
      == CommandResult { exit_code: 2, stderr: "hull: none.csv: no such file or folder\n" }
  })
}
