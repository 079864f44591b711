// Logs that are several exports joined end to end, each with its header.
import server/scenarios { CommandResult, run_command }
import ../main { with_tool }
import ../samples { calm_days, date, header }

with scenarios

// The log is refused for this line, whether it comes from a file or a pipe.
fn expect_other_header(log: Str, line: Int) {
  scenarios.write_file("joined.csv", log)
  (name, input) = each(("joined.csv", ""), ("-", log))
  expect run_command("ship.json {name} plan.json --today 2026-11-05", input: input)
    == CommandResult {
      exit_code: 1,
      stderr: "hull: {name}: line {line}: a later header has different columns from the first\n",
    }
}

// Read by the first header, the second export's speed over the ground makes a clean hull look foul.
test "a log whose columns change partway is refused" {
  with_tool(() => {
    first = calm_days(date("2026-11-01"), 5, _ => 0.0).replace("\n", ",10.5\n")
    second = calm_days(date("2026-11-06"), 55, _ => 0.0)
      .replace(",11.000,4590", ",10.5,4590")
      .replace(",11.001,4590", ",10.501,4590")
      .replace("0.000,13.5", "0.000,13.5,11.000")
      .replace("0.001,13.5", "0.001,13.5,11.001")
    moved = "time,sog_kn,power_kw,wind_kn,wind_deg,draft_m,speed_kn"
    expect_other_header("{header},sog_kn\n{first}{moved}\n{second}", 1202)
  })
}

test "a later header is refused if its first name only ends like the first header's" {
  with_tool(() => {
    lines: [Str] = [
      "speed_kn,time,power_kw,wind_kn,wind_deg,draft_m,ground_speed_kn",
      "12,2026-05-02 00:00,4000,12,0,12,12.3",
      "12.1,2026-05-02 00:01,4010,13,1,12,12.4",
      "ground_speed_kn,time,power_kw,wind_kn,wind_deg,draft_m,speed_kn",
      "12.3,2026-09-01 00:00,4200,12,0,12,12",
    ]
    expect_other_header("{lines.join("\n")}\n", 4)
  })
}

test "a later header is refused for other names, another order in capitals or a new first column" {
  with_tool(() => {
    other = each(
      "Time,sog_kn,shaft_kw,aws_kn,awa_deg,draught_m",
      "time,sog_kn,shaft_kw,aws_kn,awa_deg,draught_m",
      "Time,Speed_kn,Power_kW,Wind_deg,Wind_kn,Draft_m",
      "ship,{header}",
    )
    lines: [Str] = [
      header,
      "2026-05-02 00:00,12,4000,12,0,12",
      "",
      header,
      "2026-07-01 00:00,12,4100,12,0,12",
      other,
      "2026-09-01 00:00,12.3,4200,12,0,12",
    ]
    expect_other_header("{lines.join("\n")}\n", 6)
  })
}

test "a later header that shares a line with a row is named by that line" {
  with_tool(() => {
    lines: [Str] = [
      header,
      "2026-05-02 00:00,12,4000,12,0,12",
      "2026-05-02 00:01,12,4000,12,0,12local_{header}",
      "2026-09-01 08:00,12,4200,12,0,12",
    ]
    expect_other_header("{lines.join("\n")}\n", 3)
  })
}
