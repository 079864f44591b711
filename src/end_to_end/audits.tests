// What --audit writes, and the files that it won't replace.
import file_details
import server/scenarios { CommandResult, run_command }
import ../main { run_tern, with_tool }
import ../samples { audit_header, header }
import ../tern

with scenarios

test "--audit has a row for each reading, in the log's order" {
  with_tool(() => {
    lines = [
      header,
      "2026-03-01 00:03,11,3553,11,0,7",
      "2026-03-01 00:00,11,3553,11,0,7",
      "",
      "2026-03-01 00:01,11,3391.5,11,0,7",
      "2026-03-01 00:00,11,3553,11,0,7",
      "2026-03-01",
      "2026-03-01 00:02,11,3553,11,0,7",
    ]
    expect run_command("ship.json - plan.json --audit audit.csv", input: lines.join("\n")).exit_code
      == 0
    expect scenarios.read_file("audit.csv") == """
      line,verdict,corrected_kw,excess_percent
      2,used,5049.00,10.00
      3,used,5049.00,10.00
      5,used,4819.50,5.00
      6,duplicate,,
      7,unreadable,,
      8,used,5049.00,10.00

      """
  })
}

test "--audit to standard output comes before the report, with the wind and draft corrected" {
  with_tool(() => {
    log = """
      {header}
      2026-05-02T00:00:00Z,12,4232,24.27,0,12
      2026-05-02T00:01:00Z,12,4242,20.17,-40,12

      2026-05-02T00:02:00Z,12,4252,15.0,70,9.5
      2026-05-02T00:03:00Z,12,4262,4.03,180,9.5
      2026-05-02T00:04:00Z,12,4272,22.62,330,7
      2026-05-02T00:05:00Z,12,4282,36.46,0,7
      2026-05-02T00:00:00Z,12,4232,24.27,0,12
      no reading

      """
    life = tern.Life { ..tern.cleaned_after_jump(), log }
    plan = tern.plan(500.0, "2027-09-30", tern.paying_ports)
    run = run_tern(life, plan, "--today 2026-11-05 --audit /dev/stdout")
    report = run_tern(life, plan, "--today 2026-11-05").stdout
    expect run.exit_code == 0 and report.contains("\n  used                   5\n")
    expect run.stdout.strip_suffix(report) == """
      line,verdict,corrected_kw,excess_percent
      2,used,3762.61,-6.68
      3,used,4099.96,1.69
      5,used,4943.28,22.60
      6,used,5048.25,25.20
      7,used,5272.65,30.77
      8,heavy_weather,,
      9,duplicate,,
      10,unreadable,,

      """
  })
}

test "--audit won't overwrite an input, and says if it can't be written" {
  with_tool(() => {
    input = each("ship.json", "log.csv", "plan.json")
    before = scenarios.read_file(input)
    refusal = run_command("ship.json log.csv plan.json --audit ./{input}")
    expect refusal.exit_code == 2 and refusal.stderr.contains("--audit is one of the inputs")
    expect scenarios.read_file(input) == before
    expect run_command("ship.json log.csv plan.json --audit none/audit.csv")
      == CommandResult { exit_code: 3, stderr: "hull: none/audit.csv: no such file or folder\n" }
  })
}

test "--audit won't overwrite the ship's file, even when there's advice to give" {
  with_tool(() => {
    life = tern.cleaned_after_jump()
    plan = tern.plan(500.0, "2027-09-30", tern.paying_ports)
    expect run_tern(life, plan, "--today 2026-11-05 --audit ship.json")
      == CommandResult { exit_code: 2, stderr: "hull: --audit is one of the inputs\n" }
    expect scenarios.read_file("ship.json") == life.ship
  })
}

const not_an_audit = "hull: --audit would replace log.csv, which isn't an audit\n"

test "--audit won't replace a log that comes through a pipe" {
  with_tool(() => {
    log = scenarios.read_file("log.csv") else panic("it's there")
    expect run_command("ship.json - plan.json --audit log.csv", input: log)
      == CommandResult { exit_code: 2, stderr: not_an_audit }
    expect scenarios.read_file("log.csv") == log
  })
}

// How a file begins. Some are an audit's first line, and others are nearly one.
table Opening | bytes: Str                    | is_audit: Bool {
  usual       | "{audit_header}\n"            | true
  resaved     | "\u{feff}{audit_header}\r\n"  | true
  log         | "{header}\n"                  | false
  wider       | "{audit_header},my_notes\n"   | false
  narrower    | "line,verdict\n"              | false
  blank       | "\n{audit_header}\n"          | false
  commented   | "# checked\n{audit_header}\n" | false
  binary      | "\u{0}"                       | false
}

test "whatever a file holds, --audit replaces it only if it's an audit" (
  opening: Opening,
  rest: List<u8>,
  is_piped: Bool,
  is_linked: Bool,
) {
  with_tool(() => {
    before = concat([opening.bytes, rest])
    scenarios.write_file("kept.csv", before)
    scenarios.main_host().edit_disk(disk => {
      with Fs, Disk, FileInfo, FileControl = edit disk {
        file_details.make_symlink("kept.csv", "link.csv") catch e { panic("{e}") }
      }
    })

    log = "{header}\nnoise\n"
    scenarios.write_file("log.csv", log)
    (source, input) = if is_piped { ("-", log) } else { ("log.csv", "") }
    out = if is_linked { "link.csv" } else { "kept.csv" }
    run = run_command("ship.json {source} plan.json --audit {out}", input: input)
    if opening.is_audit {
      expect run.exit_code == 0
      expect scenarios.read_file("kept.csv") == "{audit_header}\n2,unreadable,,\n"
    } else {
      expect scenarios.read_file_bytes("kept.csv") == before
      expect run.exit_code == 2 and run.stdout == "" and run.stderr.contains("--audit")
    }
  })
}

test "--audit replaces an empty file, or an audit with no rows" {
  with_tool(() => {
    scenarios.write_file("audit.csv", each("", audit_header))
    expect run_command("ship.json - plan.json --audit audit.csv", input: "{header}\nx").exit_code
      == 0
    expect scenarios.read_file("audit.csv") == "{audit_header}\n2,unreadable,,\n"
  })
}

test "--audit won't replace a file that it can't read" {
  with_tool(() => {
    scenarios.main_host().edit_disk(disk => {
      with Fs, Disk, FileInfo, FileControl = edit disk {
        file_details.chmod("log.csv", 0o200) catch e { panic("{e}") }
      }
    })

    expect run_command("ship.json - plan.json --audit log.csv", input: header) == CommandResult {
      exit_code: 2,
      stderr: "hull: --audit would replace log.csv, which can't be read: access is denied\n",
    }
  })
}
