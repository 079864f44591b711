// These tests run the real main on a simulated machine.
import server/scenarios { CommandResult, run_command }
import ./samples { header, lines_of_every_verdict, ship_file }

fn with_tool(scene: fn()) {
  log = "\u{feff}{header}\r\n{lines_of_every_verdict()}"
  files: [(Str, [u8])] = [("ship.json", ship_file), ("log.csv", log), ("empty.csv", "")]
  scenarios.run(main, autostart: false, files: files, scene)
}

const every_verdict = """
  Readings
    used                    10
    unreadable               1  no valid time, or the wrong number of cells
    duplicate                2  an earlier line has the same minute
    future                   3  dated after today
    before_first_cleaning    4  dated before the first cleaning on record
    cleaning_day             5  on the day of a cleaning
    missing_value            6  a cell is empty or isn't a number
    out_of_range             7  a value that no working sensor gives
    not_under_way            8  in port, at anchor or creeping
    stuck_sensor            60  a sensor kept repeating one value
    maneuvering              9  speed or power was changing
    isolated                 3  too few neighbors to show a steady ship
    outside_curves          11  a speed or draft that the curves don't cover
    heavy_weather           12  too rough to correct
    implausible_power       13  too far from the curves to be fouling
    total                  154

  Power above the clean-hull curves
    cleaned     usable days  growth in 30 days  excess  on
    2025-01-06            0     too few to fit
    2026-02-16            0     too few to fit
    The log shows no freshly cleaned hull, so a cleaning is taken to bring it to 0%.

  By month since 2026-02-16
    no usable days

  """

test "the log comes from a file or standard input" with scenarios {
  with_tool(() => {
    expected = CommandResult { stdout: every_verdict }
    expect run_command("ship.json log.csv --today 2026-12-01") == expected
    input = "{header}\n{lines_of_every_verdict()}"
    expect run_command("ship.json - --today 2026-12-01", input: input) == expected
  })
}

test "a cleaning that hasn't happened yet is refused" with scenarios {
  with_tool(() => {
    expect run_command("ship.json log.csv --today 2026-02-16").exit_code == 0
    expect run_command("ship.json log.csv --today 2026-02-15") == CommandResult {
      exit_code: 1,
      stderr: "hull: ship.json: the cleaning on 2026-02-16 is after today\n",
    }
  })
}

test "a log that can't be used is named, with the reason" with scenarios {
  with_tool(() => {
    expect run_command("ship.json empty.csv") == CommandResult {
      exit_code: 1,
      stderr: "hull: empty.csv: the first line isn't a CSV header\n",
    }

    expect run_command("ship.json -", input: "time\n")
      == CommandResult { exit_code: 1, stderr: "hull: -: the header has no column speed_kn\n" }
    expect run_command("ship.json none.csv")
      == CommandResult { exit_code: 2, stderr: "hull: none.csv: no such file or folder\n" }
  })
}
