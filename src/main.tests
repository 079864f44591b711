// Runs the real main on a simulated machine. The tests that do so are in end_to_end/, by subject.
import server/scenarios { CommandResult, run_command }
import ./samples { header, later, lines_of_every_verdict, ship_file }
import ./tern

pub const plan_file: [u8] = embed "../example/plan.json"

pub fn with_tool(scene: fn()) {
  log = "\u{feff}{header}\r\n{lines_of_every_verdict()}"
  files: [(Str, [u8])] = [
    ("ship.json", ship_file),
    ("log.csv", log),
    ("plan.json", plan_file),
    ("empty.csv", ""),
  ]
  scenarios.run(main, autostart: false, files: files, scene)
}

pub const audit_header = "line,verdict,corrected_kw,excess_percent"

pub fn run_tern(life: tern.Life, plan: Str, options: Str) -> CommandResult {
  scenarios.write_file("ship.json", life.ship)
  scenarios.write_file("log.csv", life.log)
  scenarios.write_file("plan.json", plan)
  run_command("ship.json log.csv plan.json {options}")
}

// The report on the Tern's jumping life, from the end of the readings' counts.
pub fn findings(run: CommandResult) -> Text {
  expect run.exit_code == 0 and run.stderr == ""
  run.stdout.cut_text("  total                  18,480\n\n").1 else panic("the total is wrong")
}

// The report from the table of ports on.
pub fn ending(run: CommandResult) -> Text {
  expect run.exit_code == 0 and run.stderr == ""
  start = run.stdout.find_bytes("Fuel that a cleaning") else panic("there's no table of ports")
  run.stdout[start..]
}

test "each port's saving uses the fuel of the legs" with scenarios {
  with_tool(() => {
    plan = tern.plan(500.01, "2027-06-30", tern.ports_to_schedule[..5], tern.mixed_legs)
    run = run_tern(tern.steady(), plan, "--today 2026-11-05")
    expect ending(run) == """
      Fuel that a cleaning would save by 2027-06-30
        port          date           cost  tonnes    saves  at least     gain
        Port Hedland  2026-11-01   $1,000                                      already passed
        Durban        2026-11-20  $30,000     122  $60,895   $49,346  $30,895
        Singapore     2026-12-18  $24,000     120  $60,067   $49,259  $36,067
        Qingdao       2027-05-03  $26,000     110  $54,895   $45,676  $28,895
        Santos        2027-08-10  $60,000                                      over 180 days past the last usable day

      Clean at Singapore on 2026-12-18, to gain about $36,067.

      """
  })
}

test "a mistake in the legs is refused, even with too few readings" with scenarios {
  with_tool(() => {
    off_curves =
      "of the legs, the one from 2027-01-20 has a speed or draft that the curves don't cover"
    (from, speed, draft, message) = each(
      ("2027-01-19", 12, 12, "two legs share the day 2027-01-19"),
      ("2027-01-25", 12, 12, `"legs[0]": until must be after from`),
      ("2027-01-26", 12, 12, `"legs[0]": until must be after from`),
      ("2027-01-20", 15, 12, off_curves),
      ("2027-01-20", 0, 13, off_curves),
    )
    leg = "\{\"from\": \"{from}\", \"until\": \"2027-01-25\", \"speed_kn\": {speed}, \"draft_m\": {draft}}"
    plan = tern.plan(500.0, "2028-04-30", tern.ports_to_schedule, tern.mixed_legs)
      .replace(`"legs":[`, `"legs":[` + "{leg},")
    expect run_tern(tern.steady(), plan, "--today {each("2026-11-05", "2026-10-09")}")
      == CommandResult { exit_code: 1, stderr: "hull: plan.json: {message}\n" }
  })
}

test "three cleanings gain more than the best single one" with scenarios {
  with_tool(() => {
    plan = tern.plan(502.79, "2028-04-30", tern.ports_to_schedule)
    run = run_tern(tern.steady(), plan, "--today 2026-11-05 --schedule")
    expect ending(run) == """
      Fuel that a cleaning would save by 2028-04-30
        port          date           cost  tonnes     saves  at least      gain
        Port Hedland  2026-11-01   $1,000                                        already passed
        Durban        2026-11-20  $30,000     570  $286,434  $232,113  $256,434
        Singapore     2026-12-18  $24,000     621  $312,483  $256,260  $288,483
        Qingdao       2027-05-03  $26,000     742  $373,130  $310,469  $347,130
        Santos        2027-08-10  $60,000                                        over 180 days past the last usable day
        Rotterdam     2027-10-15  $28,000                                        over 180 days past the last usable day
        Norfolk       2028-03-20  $25,000                                        over 180 days past the last usable day

      Best schedule
        port       date           cost  tonnes     saves  at least      gain
        Singapore  2026-12-18  $24,000     621  $312,483  $256,260  $288,483
        Qingdao    2027-05-03  $26,000     290  $145,812  $118,062  $119,812
        Rotterdam  2027-10-15  $28,000     192   $96,493   $78,129   $68,493  provisional
        total                  $78,000          $554,788  $452,451  $476,788

      Clean at Singapore on 2026-12-18, the first of 3 cleanings, to gain about $476,788.

      """
  })
}

test "a schedule uses the fuel of the legs" with scenarios {
  with_tool(() => {
    plan = tern.plan(502.08, "2028-04-30", tern.ports_to_schedule, tern.mixed_legs)
    run = run_tern(tern.steady(), plan, "--today 2026-11-05 --schedule")
    expect ending(run) == """
      Fuel that a cleaning would save by 2028-04-30
        port          date           cost  tonnes     saves  at least      gain
        Port Hedland  2026-11-01   $1,000                                        already passed
        Durban        2026-11-20  $30,000     393  $197,257  $159,848  $167,257
        Singapore     2026-12-18  $24,000     432  $217,136  $178,068  $193,136
        Qingdao       2027-05-03  $26,000     622  $312,535  $260,050  $286,535
        Santos        2027-08-10  $60,000                                        over 180 days past the last usable day
        Rotterdam     2027-10-15  $28,000                                        over 180 days past the last usable day
        Norfolk       2028-03-20  $25,000                                        over 180 days past the last usable day

      Best schedule
        port       date           cost  tonnes     saves  at least      gain
        Singapore  2026-12-18  $24,000     432  $217,136  $178,068  $193,136
        Qingdao    2027-05-03  $26,000     243  $122,133   $98,889   $96,133
        Rotterdam  2027-10-15  $28,000     130   $65,410   $52,961   $37,410  provisional
        total                  $78,000          $404,679  $329,918  $326,679

      Clean at Singapore on 2026-12-18, the first of 3 cleanings, to gain about $326,679.

      """
  })
}

test "a schedule takes the first of two equal ports, and may call for an inspection"
    with scenarios {
  with_tool(() => {
    plan = tern.plan(500.9, "2027-09-30", tern.tied_ports)
    run = run_tern(tern.not_seen_fresh(), plan, "--today 2026-11-05 --schedule")
    expect ending(run) == """
      Fuel that a cleaning would save by 2027-09-30
        port       date           cost  tonnes     saves  at least      gain
        Singapore  2026-11-05  $15,000     333  $166,745  $133,453  $151,745
        Batam      2026-11-05  $15,000     333  $166,745  $133,453  $151,745
        Santos     2027-05-04  $15,000                                        over 180 days past the last usable day
        Dry dock   2027-09-30       $0                                        over 180 days past the last usable day

      Best schedule
        port       date           cost  tonnes     saves  at least      gain
        Singapore  2026-11-05  $15,000     333  $166,745  $133,453  $151,745
        Santos     2027-05-04  $15,000     167   $83,449   $63,502   $68,449  provisional
        total                  $30,000          $250,194  $196,955  $220,194

      Have the hull inspected first. If it's fouled, clean at Singapore on 2026-11-05, the first of 2 cleanings, to gain about $220,194.

      """
  })
}

test "a schedule whose first cleaning is provisional isn't recommended yet" with scenarios {
  with_tool(() => {
    plan = tern.plan(500.11, "2028-04-30", tern.ports_to_schedule)
    run = run_tern(tern.steady(), plan, "--today 2027-05-04 --schedule")
    expect ending(run) == """
      Fuel that a cleaning would save by 2028-04-30
        port          date           cost  tonnes  saves  at least  gain
        Port Hedland  2026-11-01   $1,000                                 already passed
        Durban        2026-11-20  $30,000                                 already passed
        Singapore     2026-12-18  $24,000                                 already passed
        Qingdao       2027-05-03  $26,000                                 already passed
        Santos        2027-08-10  $60,000                                 over 180 days past the last usable day
        Rotterdam     2027-10-15  $28,000                                 over 180 days past the last usable day
        Norfolk       2028-03-20  $25,000                                 over 180 days past the last usable day

      Best schedule
        port       date           cost  tonnes     saves  at least      gain
        Santos     2027-08-10  $60,000     693  $346,704  $288,223  $286,704  provisional
        Rotterdam  2027-10-15  $28,000      77   $38,391   $31,085   $10,391  provisional
        total                  $88,000          $385,095  $319,308  $297,095

      Usable days in the last 30: 0. The hull may have changed unseen.
      No cleaning is recommended yet: the schedule's first is provisional.

      """
  })
}

test "a schedule of one cleaning is worded as a single cleaning is" with scenarios {
  with_tool(() => {
    plan = tern.plan(500.02, "2027-01-31", tern.ports_to_schedule[..3])
    run = run_tern(tern.steady(), plan, "--today 2026-11-05 --schedule")
    expect ending(run) == """
      Fuel that a cleaning would save by 2027-01-31
        port          date           cost  tonnes    saves  at least    gain
        Port Hedland  2026-11-01   $1,000                                     already passed
        Durban        2026-11-20  $30,000      78  $38,917   $31,537  $8,917
        Singapore     2026-12-18  $24,000      55  $27,401   $22,471  $3,401

      Best schedule
        port    date           cost  tonnes    saves  at least    gain
        Durban  2026-11-20  $30,000      78  $38,917   $31,537  $8,917
        total               $30,000          $38,917   $31,537  $8,917

      Clean at Durban on 2026-11-20, to gain about $8,917.

      """
  })
}

test "with too few readings, or no allowed cleaning, --schedule changes nothing" with scenarios {
  with_tool(() => {
    (price, today, last_words) = each(
      (500.0, "2026-10-09", "the log has 29 since 2026-04-30.\n"),
      (5.0, "2026-11-05", "at no coming port is it shown to pay.\n"),
    )
    plan = tern.plan(price, "2028-04-30", tern.ports_to_schedule, tern.mixed_legs)
    run = run_tern(tern.steady(), plan, "--today {today} --schedule")
    expect run.stdout.ends_with(last_words)
      and run == run_tern(tern.steady(), plan, "--today {today}")
  })
}

test "a wait of 24 days moves the advice from Qingdao to Singapore" with scenarios {
  with_tool(() => {
    plan = tern.plan(500.18, "2028-04-30", tern.ports_to_delay)
    run = run_tern(tern.steady(), plan, "--today 2026-11-05 --delay 24")
    expect ending(run) == """
      Fuel that a cleaning would save by 2028-04-30, with a delay of 24 days
        port       date           cost  tonnes     saves  at least      gain
        Durban     2026-12-14  $30,000     615  $307,441  $251,790  $277,441
        Singapore  2027-01-11  $24,000     659  $329,406  $271,796  $305,406
        Qingdao    2027-05-04  $26,000                                        over 180 days past the last usable day
        Santos     2027-09-03  $60,000                                        over 180 days past the last usable day
        Rotterdam  2027-11-08  $28,000                                        over 180 days past the last usable day
        Norfolk    2028-04-13  $25,000                                        over 180 days past the last usable day

      Clean at Singapore on 2027-01-11, to gain about $305,406.

      """
  })
}

test "a delayed schedule goes by the moved ports and legs" with scenarios {
  with_tool(() => {
    plan = tern.plan(500.69, "2028-04-30", tern.ports_to_delay, tern.legs_to_dry_dock)
    run = run_tern(tern.steady(), plan, "--today 2026-11-05 --delay 30 --schedule")
    expect ending(run) == """
      Fuel that a cleaning would save by 2028-04-30, with a delay of 30 days
        port       date           cost  tonnes     saves  at least      gain
        Durban     2026-12-20  $30,000     512  $256,247  $210,274  $226,247
        Singapore  2027-01-17  $24,000     556  $278,234  $229,833  $254,234
        Qingdao    2027-05-10  $26,000                                        over 180 days past the last usable day
        Santos     2027-09-09  $60,000                                        over 180 days past the last usable day
        Rotterdam  2027-11-14  $28,000                                        over 180 days past the last usable day
        Norfolk    2028-04-19  $25,000                                        over 180 days past the last usable day

      Best schedule
        port       date           cost  tonnes     saves  at least      gain
        Singapore  2027-01-17  $24,000     556  $278,234  $229,833  $254,234
        Qingdao    2027-05-10  $26,000     225  $112,708   $91,258   $86,708  provisional
        Rotterdam  2027-11-14  $28,000     129   $64,719   $52,402   $36,719  provisional
        total                  $78,000          $455,661  $373,493  $377,661

      Clean at Singapore on 2027-01-17, the first of 3 cleanings, to gain about $377,661.

      """
  })
}

test "one day's delay can take a port past the 180 days" with scenarios {
  with_tool(() => {
    plan = tern.plan(500.06, "2027-06-30", [
      ("Santos", "2027-05-03", 15_000),
      ("Singapore", "2026-11-06", 15_000),
      ("Batam", "2027-05-02", 15_000),
    ])
    run = run_tern(tern.not_seen_fresh(), plan, "--today 2026-11-05 --delay 1")
    expect ending(run) == """
      Fuel that a cleaning would save by 2027-06-30, with a delay of 1 day
        port       date           cost  tonnes     saves  at least      gain
        Singapore  2026-11-07  $15,000     241  $120,364   $96,433  $105,364
        Batam      2027-05-03  $15,000     123   $61,595   $49,656   $46,595
        Santos     2027-05-04  $15,000                                        over 180 days past the last usable day

      Have the hull inspected first. If it's fouled, clean at Singapore on 2026-11-07, to gain about $105,364.

      """
  })
}

test "a delay of 0 changes nothing" with scenarios {
  with_tool(() => {
    plan = tern.plan(504.06, "2028-04-30", tern.ports_to_delay, tern.legs_to_dry_dock)
    run = run_tern(tern.steady(), plan, "--today 2026-11-05 --delay 0 --schedule")
    expect run == run_tern(tern.steady(), plan, "--today 2026-11-05 --schedule")
    expect ending(run) == """
      Fuel that a cleaning would save by 2028-04-30
        port       date           cost  tonnes     saves  at least      gain
        Durban     2026-11-20  $30,000     463  $233,568  $189,273  $203,568
        Singapore  2026-12-18  $24,000     514  $258,932  $212,344  $234,932
        Qingdao    2027-04-10  $26,000     689  $347,129  $288,728  $321,129
        Santos     2027-08-10  $60,000                                        over 180 days past the last usable day
        Rotterdam  2027-10-15  $28,000                                        over 180 days past the last usable day
        Norfolk    2028-03-20  $25,000                                        over 180 days past the last usable day

      Best schedule
        port       date           cost  tonnes     saves  at least      gain
        Singapore  2026-12-18  $24,000     514  $258,932  $212,344  $234,932
        Qingdao    2027-04-10  $26,000     239  $120,686   $97,718   $94,686
        Rotterdam  2027-10-15  $28,000     153   $77,166   $62,480   $49,166  provisional
        total                  $78,000          $456,784  $372,542  $378,784

      Clean at Singapore on 2026-12-18, the first of 3 cleanings, to gain about $378,784.

      """
  })
}

test "a port that's delayed past the dry dock saves nothing" with scenarios {
  with_tool(() => {
    plan = tern.plan(500.0, "2027-01-31", tern.ports_to_delay[..2])
    run = run_tern(tern.steady(), plan, "--today 2026-11-05 --delay 60 --schedule")
    expect ending(run) == """
      Fuel that a cleaning would save by 2027-01-31, with a delay of 60 days
        port       date           cost  tonnes   saves  at least      gain
        Durban     2027-01-19  $30,000      17  $8,600    $7,107  -$21,400
        Singapore  2027-02-16  $24,000       0      $0        $0  -$24,000

      No cleaning is recommended: at no coming port is it shown to pay.

      """
  })
}

test "a year's delay makes the first cleaning provisional" with scenarios {
  with_tool(() => {
    plan = tern.plan(500.03, "2028-04-30", tern.ports_to_delay)
    run = run_tern(tern.steady(), plan, "--today 2026-11-05 --delay 365 --schedule")
    expect ending(run) == """
      Fuel that a cleaning would save by 2028-04-30, with a delay of 365 days
        port       date           cost  tonnes  saves  at least  gain
        Durban     2027-11-20  $30,000                                 over 180 days past the last usable day
        Singapore  2027-12-18  $24,000                                 over 180 days past the last usable day
        Qingdao    2028-04-09  $26,000                                 over 180 days past the last usable day
        Santos     2028-08-09  $60,000                                 over 180 days past the last usable day
        Rotterdam  2028-10-14  $28,000                                 over 180 days past the last usable day
        Norfolk    2029-03-20  $25,000                                 over 180 days past the last usable day

      Best schedule
        port    date           cost  tonnes     saves  at least      gain
        Durban  2027-11-20  $30,000     522  $261,253  $216,699  $231,253  provisional
        total               $30,000          $261,253  $216,699  $231,253

      No cleaning is recommended yet: the schedule's first is provisional.

      """
  })
}

test "a delay must be a whole number from 0 to 365" with scenarios {
  with_tool(() => {
    days = each("366", "-1", "1.5", "1e2", "7d", "soon", "99999999999999999999", "")
    plan = tern.plan(500.0, "2028-04-30", tern.ports_to_delay)
    run = run_tern(tern.steady(), plan, "--today 2026-11-05 --delay {days}")
    expect run.exit_code == 2 and run.stdout == ""
    expect run.stderr.lines()[0].contains("--delay")
  })
}

test "a delay can't move a date past 9999-12-31, even with too few readings" with scenarios {
  with_tool(() => {
    plan = each(
      tern.plan(500.0, "2028-04-30", tern.ports_to_delay, [
        ("2027-12-01", "9999-12-31", 10.0, 7.0),
      ]),
      tern.plan(500.0, "2028-04-30", [("Santos", "9999-12-25", 0)]),
    )
    expect run_tern(tern.steady(), plan, "--today {each("2026-11-05", "2026-10-09")} --delay 7")
      == CommandResult {
        exit_code: 1,
        stderr: "hull: plan.json: --delay would move a date past 9999-12-31\n",
      }
  })
}

test "bad legs are refused by the plan's own dates, even if the delay is too long too"
    with scenarios {
  with_tool(() => {
    (from, speed, message) = each(
      ("2027-01-19", 12.0, "two legs share the day 2027-01-19"),
      (
        "2027-01-20",
        15.0,
        "of the legs, the one from 2027-01-20 has a speed or draft that the curves don't cover",
      ),
    )
    plan = tern.plan(500.0, "2028-04-30", tern.ports_to_delay, [
      ("2026-12-18", "2027-01-20", 11.0, 9.5),
      (from, each("2027-01-25", "9999-12-31"), speed, 12.0),
    ])
    expect run_tern(tern.steady(), plan, "--today 2026-11-05 --delay 30")
      == CommandResult { exit_code: 1, stderr: "hull: plan.json: {message}\n" }
  })
}

test "a delayed report is that of a plan with every date retyped" with scenarios {
  with_tool(() => {
    days = each(2, 23, 137)
    options = "--today 2026-11-05 --schedule"
    plan = tern.plan(500.0, "2028-04-30", tern.ports_to_delay, tern.legs_to_dry_dock)
    retyped = plan.split('"')
      .map(word => {
        if word != "2028-04-30" and time.Date.parse(word) is some(day) {
          "{later(day, days)}"
        } else {
          "{word}"
        }
      })
      .join("\"")
    expect run_tern(tern.steady(), plan, "{options} --delay {days}").stdout
      == run_tern(tern.steady(), retyped, options).stdout
        .replace("by 2028-04-30", "by 2028-04-30, with a delay of {days} days")
  })
}

// A free cleaning at Port Hedland would beat any other, if the ship could go back there.
test "a port that the ship has left keeps its date, and stays passed" with scenarios {
  with_tool(() => {
    days = each(3, 4, 24)
    plan = tern.plan(500.0, "2027-06-30", [("Port Hedland", "2026-11-01", 0)])
    run = run_tern(
      tern.steady(),
      plan,
      "--today 2026-11-05 --delay {days} {each("", "--schedule")}",
    )
    expect ending(run) == """
      Fuel that a cleaning would save by 2027-06-30, with a delay of {days} days
        port          date        cost  tonnes  saves  at least  gain
        Port Hedland  2026-11-01    $0                                 already passed

      No cleaning is recommended: at no coming port is it shown to pay.

      """
  })
}

// The log runs on past this today, so a delay that moved today would use more of it.
test "a delay changes nothing about the readings, the trend or the audit" with scenarios {
  with_tool(() => {
    plan = tern.plan(500.0, "2028-04-30", tern.ports_to_delay, tern.legs_to_dry_dock)
    on_time = run_tern(tern.steady(), plan, "--today 2026-10-20 --audit on_time.csv")
    delayed = run_tern(
      tern.steady(),
      plan,
      "--today 2026-10-20 --audit delayed.csv --delay {each(30, 365)}",
    )
    expect on_time.stdout.trim_suffix(ending(on_time))
      == delayed.stdout.trim_suffix(ending(delayed))
    audit = scenarios.read_file("on_time.csv") else panic("it was written")
    expect audit.contains(",future,") and scenarios.read_file("delayed.csv") == audit
  })
}

test "a leg that's delayed to the dry dock counts for nothing, and a day sooner it counts"
    with scenarios {
  with_tool(() => {
    (days, counts) = each((9, true), (10, false))
    options = "--today 2026-11-05 --schedule --delay {days}"
    plan = tern.plan(500.0, "2028-04-30", tern.ports_to_delay, [
      ("2028-04-20", "2028-04-30", 14.0, 12.0),
    ])
    without = run_tern(tern.steady(), tern.plan(500.0, "2028-04-30", tern.ports_to_delay), options)
    expect (ending(run_tern(tern.steady(), plan, options)) != ending(without)) == counts
  })
}

test "today doesn't move, so it may be the calendar's last day" with scenarios {
  with_tool(() => {
    plan = tern.plan(500.0, "9999-12-31", [("Santos", "9999-12-24", 0)])
    run = run_tern(tern.steady(), plan, "--today 9999-12-31 --schedule --delay 7")
    expect ending(run).contains("already passed")
  })
}

test "a delay moves the ports ahead, and not the one that the ship has left" with scenarios {
  with_tool(() => {
    plan = tern.plan(500.08, "2028-04-30", tern.ports_while_fading)
    run = run_tern(tern.fading(), plan, "--today 2026-11-13 --delay 24")
    expect ending(run) == """
      Fuel that a cleaning would save by 2028-04-30, with a delay of 24 days
        port       date           cost  tonnes     saves  at least      gain
        Durban     2026-11-01  $30,000                                        already passed
        Singapore  2027-01-21  $24,000     431  $215,287  $157,140  $191,287
        Qingdao    2027-04-25  $26,000     476  $238,281  $176,155  $212,281
        Rotterdam  2027-11-08  $28,000                                        over 180 days past the last usable day

      Clean at Qingdao on 2027-04-25, to gain about $212,281.

      """
  })
}
