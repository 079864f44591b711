// Runs the real main on a simulated machine. The tests that do so are in end_to_end/, by subject.
import server/scenarios { CommandResult, run_command }
import ./plan { Dollars }
import ./samples { calm_days, date, header, later, lines_of_every_verdict, ship_file }
import ./tern

pub const plan_file: [u8] = embed "../example/plan.json"

pub fn with_tool(scene: fn()) {
  log = "\u{feff}{header}\r\n{lines_of_every_verdict()}"
  files: [(Str, [u8])] = [
    ("ship.json", ship_file),
    ("log.csv", log),
    ("plan.json", plan_file),
    ("empty.csv", ""),
  ]
  scenarios.run(main, autostart: false, files: files, scene)
}

const every_verdict = """
  MV Patient Heron

  Readings
    used                    10
    unreadable               1  no valid time, or the wrong number of cells
    duplicate                2  an earlier line has the same minute
    future                   3  dated after today
    before_first_cleaning    4  dated before the first cleaning on record
    cleaning_day             5  on the day of a cleaning
    missing_value            6  a cell is empty or isn't a number
    out_of_range             7  a value that no working sensor gives
    not_under_way            8  in port, at anchor or creeping
    stuck_sensor            60  a sensor kept repeating one value
    maneuvering              9  speed or power was changing
    isolated                 3  too few neighbors to show a steady ship
    outside_curves          11  a speed or draft that the curves don't cover
    heavy_weather           12  too rough to correct
    implausible_power       13  too far from the curves to be fouling
    total                  154

  Power above the clean-hull curves
    cleaned     usable days  growth in 30 days  excess  on
    2025-01-06            0     too few to fit
    2026-02-16            0     too few to fit
    The log shows no freshly cleaned hull, so a cleaning is taken to bring it to 0%.

  No cleaning is recommended: too few usable readings remain.
  It takes 30 days with 240 used readings each, and the log has 0 since 2026-02-16.

  """

test "the log comes from a file or standard input" with scenarios {
  with_tool(() => {
    expected = CommandResult { stdout: every_verdict }
    expect run_command("ship.json log.csv plan.json --today 2026-12-01") == expected
    input = "{header}\n{lines_of_every_verdict()}"
    expect run_command("ship.json - plan.json --today 2026-12-01", input: input) == expected
  })
}

fn report_on(excess_on: fn(Int) -> F64) -> Text {
  input = "{header}\n{calm_days(date("2026-12-08"), 30, excess_on)}"
  run_command("ship.json - plan.json --today 2027-01-08", input: input).stdout
}

// For Qingdao, a clean hull burns 13.49 t a day, and 13.7% of that for 230 days is 425 t.
const fouled_ending = """
  Power above the clean-hull curves
    cleaned     usable days  growth in 30 days       excess  on
    2025-01-06            0     too few to fit
    2026-02-16           30             +3.00%  +12.9% ±0.0  2027-01-06
    The log shows no freshly cleaned hull, so a cleaning is taken to bring it to 0%.

  By month since 2026-02-16
    2026-12  +11.1%  ###########
    2027-01  +12.6%  #############

  Fuel that a cleaning would save by 2027-09-01
    port          date           cost  tonnes     saves  at least      gain
    Port Hedland  2026-12-28  $61,000                                        already passed
    Qingdao       2027-01-14  $54,000     425  $237,877  $237,763  $183,877
    Singapore     2027-01-29  $27,000     441  $246,735  $246,565  $219,735
    Santos        2027-03-08  $33,000     453  $253,957  $253,680  $220,957
    Rotterdam     2027-06-20  $92,000     289  $162,114  $161,845   $70,114
    Norfolk       2027-07-19  $40,000                                        over 180 days past the last usable day

  Have the hull inspected first. If it's fouled, clean at Santos on 2027-03-08, to gain about $220,957.

  """

test "a fouled hull's report ends with its trend, each port and the advice" with scenarios {
  with_tool(
    () => expect report_on(day => 0.1 + 0.001 * F64(day)).cut_text("7,200\n\n").1 == fouled_ending
  )
}

test "a clean hull's report recommends nothing" with scenarios {
  with_tool(() => {
    expect report_on(_ => 0.0)
      .ends_with("\nNo cleaning is recommended: at no coming port is it shown to pay.\n")
  })
}

pub const audit_header = "line,verdict,corrected_kw,excess_percent"

test "sudden changes are listed by date under the table, and explained once" with scenarios {
  with_tool(() => {
    earlier = calm_days(date("2025-06-01"), 30, day => if day < 10 { 0.3 } else { 0.1 })
    current = calm_days(date("2026-12-01"), 30, day => [0.0, 0.15, 0.4][day / 10])
    input = "{header}\n{current}{earlier}"
    expect run_command("ship.json - plan.json --today 2027-01-08", input: input).stdout.contains("""
      2026-12-30
        It changed suddenly by -20.0% between 2025-06-10 and 2025-06-11.
        It changed suddenly by +15.0% between 2026-12-10 and 2026-12-11.
        It changed suddenly by +25.0% between 2026-12-20 and 2026-12-21.
        Fouling at anchor can do that, as can a wrong draft, a bad sensor or an unlisted cleaning.
        The log shows no freshly cleaned hull
      """)
  })
}

pub fn run_tern(life: tern.Life, plan: Str, options: Str) -> CommandResult {
  scenarios.write_file("ship.json", life.ship)
  scenarios.write_file("log.csv", life.log)
  scenarios.write_file("plan.json", plan)
  run_command("ship.json log.csv plan.json {options}")
}

// The report on the Tern's jumping life, from the end of the readings' counts.
fn findings(run: CommandResult) -> Text {
  expect run.exit_code == 0 and run.stderr == ""
  run.stdout.cut_text("  total                  18,480\n\n").1 else panic("the total is wrong")
}

test "a hull that comes back foul from anchor is priced as it is now" with scenarios {
  with_tool(() => {
    plan = tern.plan(510.4, "2027-03-31", tern.ports_after_anchor)
    run = run_tern(tern.jumping(["2026-04-30"]), plan, "--today 2027-01-08")
    expect findings(run) == """
      Power above the clean-hull curves
        cleaned     usable days  growth in 30 days       excess  on
        2026-04-30           44             +0.85%  +32.7% ±0.9  2027-01-07
        It changed suddenly by +27.7% between 2026-11-04 and 2026-12-27.
        Fouling at anchor can do that, as can a wrong draft, a bad sensor or an unlisted cleaning.
        A cleaning should bring it to +0.8%, as the one on 2026-04-30 did.

      By month since 2026-04-30
        2026-05   +0.8%  #
        2026-06   +1.1%  #
        2026-07   +2.2%  ##
        2026-08   +3.7%  ####
        2026-09   +4.0%  ####
        2026-10   +4.9%  #####
        2026-11   +5.8%  ######
        2026-12  +32.6%  #################################
        2027-01  +32.6%  #################################

      Fuel that a cleaning would save by 2027-03-31
        port       date           cost  tonnes     saves  at least      gain
        Qingdao    2027-01-14  $35,000     359  $183,417  $174,381  $148,417
        Singapore  2027-02-12  $27,000     228  $116,315  $110,573   $89,315

      Have the hull inspected first. If it's fouled, clean at Qingdao on 2027-01-14, to gain about $148,417.

      """
  })
}

test "five usable days after a jump are enough to price it" with scenarios {
  with_tool(() => {
    plan = tern.plan(503.55, "2027-03-31", tern.ports_after_anchor)
    run = run_tern(tern.jumping(["2026-04-30"]), plan, "--today 2026-12-31")
    expect findings(run) == """
      Power above the clean-hull curves
        cleaned     usable days  growth in 30 days       excess  on
        2026-04-30           37             +0.85%  +32.7% ±1.2  2026-12-31
        It changed suddenly by +27.9% between 2026-11-04 and 2026-12-27.
        Fouling at anchor can do that, as can a wrong draft, a bad sensor or an unlisted cleaning.
        A cleaning should bring it to +0.8%, as the one on 2026-04-30 did.

      By month since 2026-04-30
        2026-05   +0.8%  #
        2026-06   +1.1%  #
        2026-07   +2.2%  ##
        2026-08   +3.7%  ####
        2026-09   +4.0%  ####
        2026-10   +4.9%  #####
        2026-11   +5.8%  ######
        2026-12  +32.6%  #################################

      Fuel that a cleaning would save by 2027-03-31
        port       date           cost  tonnes     saves  at least      gain
        Qingdao    2027-01-14  $35,000     361  $181,814  $172,010  $146,814
        Singapore  2027-02-12  $27,000     229  $115,280  $109,083   $88,280

      Have the hull inspected first. If it's fouled, clean at Qingdao on 2027-01-14, to gain about $146,814.

      """
  })
}

test "a voyage with the wrong draft doesn't get a clean hull cleaned" with scenarios {
  with_tool(() => {
    plan = tern.plan(500.0, "2026-09-01", tern.port_after_wrong_draft)
    run = run_tern(tern.jumping(["2025-09-30"]), plan, "--today 2026-01-08")
    expect findings(run) == """
      Power above the clean-hull curves
        cleaned     usable days  growth in 30 days      excess  on
        2025-09-30           33             -0.02%  -0.1% ±1.4  2026-01-05
        It changed suddenly by +36.8% between 2025-10-31 and 2025-11-03.
        It changed suddenly by -36.8% between 2025-12-03 and 2025-12-06.
        Fouling at anchor can do that, as can a wrong draft, a bad sensor or an unlisted cleaning.
        A cleaning should bring it to +0.1%, as the one on 2025-09-30 did.

      By month since 2025-09-30
        2025-10   +0.2%
        2025-11  +37.0%  #####################################
        2025-12   +3.5%  ###
        2026-01   +0.1%

      Fuel that a cleaning would save by 2026-09-01
        port          date           cost  tonnes  saves  at least      gain
        Richards Bay  2026-01-20  $20,000       0     $0        $0  -$20,000

      No cleaning is recommended: at no coming port is it shown to pay.

      """
  })
}

test "a period that's too short to fit lists no change" with scenarios {
  with_tool(() => {
    plan = tern.plan(500.0, "2026-09-01", tern.port_after_wrong_draft)
    run = run_tern(tern.jumping(["2025-09-30"]), plan, "--today 2025-12-24")
    expect findings(run) == """
      Power above the clean-hull curves
        cleaned     usable days  growth in 30 days  excess  on
        2025-09-30           29     too few to fit
        A cleaning should bring it to +0.1%, as the one on 2025-09-30 did.

      By month since 2025-09-30
        2025-10   +0.2%
        2025-11  +37.0%  #####################################
        2025-12   +4.6%  #####

      No cleaning is recommended: too few usable readings remain.
      It takes 30 days with 240 used readings each, and the log has 29 since 2025-09-30.

      """
  })
}

test "changes before the last cleaning are listed, and don't bear on the advice" with scenarios {
  with_tool(() => {
    plan = tern.plan(506.5, "2027-02-28", tern.ports_before_anchor)
    run = run_tern(tern.jumping(["2025-09-30", "2026-04-30"]), plan, "--today 2026-11-05")
    expect findings(run) == """
      Power above the clean-hull curves
        cleaned     usable days  growth in 30 days      excess  on
        2025-09-30           33             -0.02%  -0.1% ±1.4  2026-01-05
        2026-04-30           32             +0.85%  +5.5% ±1.0  2026-11-04
        It changed suddenly by +36.8% between 2025-10-31 and 2025-11-03.
        It changed suddenly by -36.8% between 2025-12-03 and 2025-12-06.
        Fouling at anchor can do that, as can a wrong draft, a bad sensor or an unlisted cleaning.
        A cleaning should bring it to +0.8%, as the one on 2026-04-30 did.

      By month since 2026-04-30
        2026-05  +0.8%  #
        2026-06  +1.1%  #
        2026-07  +2.2%  ##
        2026-08  +3.7%  ####
        2026-09  +4.0%  ####
        2026-10  +4.9%  #####
        2026-11  +5.8%  ######

      Fuel that a cleaning would save by 2027-02-28
        port       date           cost  tonnes    saves  at least     gain
        Durban     2026-11-20  $14,000      76  $38,291   $25,099  $24,291
        Singapore  2026-12-18  $12,000      63  $31,801   $21,400  $19,801

      Have the hull inspected first. If it's fouled, clean at Durban on 2026-11-20, to gain about $24,291.

      """
  })
}

test "advice that rests on the curves alone says to inspect first" with scenarios {
  with_tool(() => {
    plan = tern.plan(502.2, "2027-02-28", tern.ports_before_anchor)
    run = run_tern(tern.jumping(["2026-03-01"], [2500, 4545, 7499]), plan, "--today 2026-11-05")
    expect findings(run) == """
      Power above the clean-hull curves
        cleaned     usable days  growth in 30 days       excess  on
        2026-03-01           32             +0.93%  +16.0% ±1.1  2026-11-04
        The log shows no freshly cleaned hull, so a cleaning is taken to bring it to 0%.

      By month since 2026-03-01
        2026-05  +10.9%  ###########
        2026-06  +11.2%  ###########
        2026-07  +12.4%  ############
        2026-08  +14.0%  ##############
        2026-09  +14.4%  ##############
        2026-10  +15.4%  ###############
        2026-11  +16.4%  ################

      Fuel that a cleaning would save by 2027-02-28
        port       date           cost  tonnes     saves  at least     gain
        Durban     2026-11-20  $14,000     221  $110,899  $102,300  $96,899
        Singapore  2026-12-18  $12,000     167   $84,043   $76,560  $72,043

      Have the hull inspected first. If it's fouled, clean at Durban on 2026-11-20, to gain about $96,899.

      """
  })
}

test "savings may end today, and then no port pays" with scenarios {
  with_tool(() => {
    plan = tern.plan(500.0, "2026-11-05", tern.ports_before_anchor)
    run = run_tern(tern.jumping(["2026-04-30"]), plan, "--today 2026-11-05")
    expect findings(run) == """
      Power above the clean-hull curves
        cleaned     usable days  growth in 30 days      excess  on
        2026-04-30           32             +0.85%  +5.5% ±1.0  2026-11-04
        A cleaning should bring it to +0.8%, as the one on 2026-04-30 did.

      By month since 2026-04-30
        2026-05  +0.8%  #
        2026-06  +1.1%  #
        2026-07  +2.2%  ##
        2026-08  +3.7%  ####
        2026-09  +4.0%  ####
        2026-10  +4.9%  #####
        2026-11  +5.8%  ######

      Fuel that a cleaning would save by 2026-11-05
        port       date           cost  tonnes  saves  at least      gain
        Durban     2026-11-20  $14,000       0     $0        $0  -$14,000
        Singapore  2026-12-18  $12,000       0     $0        $0  -$12,000

      No cleaning is recommended: at no coming port is it shown to pay.

      """
  })
}

// The report from the table of ports on.
fn ending(run: CommandResult) -> Text {
  expect run.exit_code == 0 and run.stderr == ""
  start = run.stdout.find_bytes("Fuel that a cleaning") else panic("there's no table of ports")
  run.stdout[start..]
}

test "it says to inspect first if only an earlier cleaning was seen fresh" with scenarios {
  with_tool(() => {
    plan = tern.plan(500.9, "2027-09-30", tern.tied_ports)
    run = run_tern(tern.not_seen_fresh(), plan, "--today 2026-11-05")
    expect ending(run) == """
      Fuel that a cleaning would save by 2027-09-30
        port       date           cost  tonnes     saves  at least      gain
        Singapore  2026-11-05  $15,000     333  $166,745  $133,453  $151,745
        Batam      2026-11-05  $15,000     333  $166,745  $133,453  $151,745
        Santos     2027-05-04  $15,000                                        over 180 days past the last usable day
        Dry dock   2027-09-30       $0                                        over 180 days past the last usable day

      Have the hull inspected first. If it's fouled, clean at Singapore on 2026-11-05, to gain about $151,745.

      """
  })
}

test "each port's saving uses the fuel of the legs" with scenarios {
  with_tool(() => {
    plan = tern.plan(500.01, "2027-06-30", tern.ports_to_schedule[..5], tern.mixed_legs)
    run = run_tern(tern.steady(), plan, "--today 2026-11-05")
    expect ending(run) == """
      Fuel that a cleaning would save by 2027-06-30
        port          date           cost  tonnes    saves  at least     gain
        Port Hedland  2026-11-01   $1,000                                      already passed
        Durban        2026-11-20  $30,000     122  $60,895   $49,346  $30,895
        Singapore     2026-12-18  $24,000     120  $60,067   $49,259  $36,067
        Qingdao       2027-05-03  $26,000     110  $54,895   $45,676  $28,895
        Santos        2027-08-10  $60,000                                      over 180 days past the last usable day

      Clean at Singapore on 2026-12-18, to gain about $36,067.

      """
  })
}

test "a mistake in the legs is refused, even with too few readings" with scenarios {
  with_tool(() => {
    off_curves =
      "of the legs, the one from 2027-01-20 has a speed or draft that the curves don't cover"
    (from, speed, draft, message) = each(
      ("2027-01-19", 12, 12, "two legs share the day 2027-01-19"),
      ("2027-01-25", 12, 12, `"legs[0]": until must be after from`),
      ("2027-01-26", 12, 12, `"legs[0]": until must be after from`),
      ("2027-01-20", 15, 12, off_curves),
      ("2027-01-20", 0, 13, off_curves),
    )
    leg = "\{\"from\": \"{from}\", \"until\": \"2027-01-25\", \"speed_kn\": {speed}, \"draft_m\": {draft}}"
    plan = tern.plan(500.0, "2028-04-30", tern.ports_to_schedule, tern.mixed_legs)
      .replace(`"legs":[`, `"legs":[` + "{leg},")
    expect run_tern(tern.steady(), plan, "--today {each("2026-11-05", "2026-10-09")}")
      == CommandResult { exit_code: 1, stderr: "hull: plan.json: {message}\n" }
  })
}

test "three cleanings gain more than the best single one" with scenarios {
  with_tool(() => {
    plan = tern.plan(502.79, "2028-04-30", tern.ports_to_schedule)
    run = run_tern(tern.steady(), plan, "--today 2026-11-05 --schedule")
    expect ending(run) == """
      Fuel that a cleaning would save by 2028-04-30
        port          date           cost  tonnes     saves  at least      gain
        Port Hedland  2026-11-01   $1,000                                        already passed
        Durban        2026-11-20  $30,000     570  $286,434  $232,113  $256,434
        Singapore     2026-12-18  $24,000     621  $312,483  $256,260  $288,483
        Qingdao       2027-05-03  $26,000     742  $373,130  $310,469  $347,130
        Santos        2027-08-10  $60,000                                        over 180 days past the last usable day
        Rotterdam     2027-10-15  $28,000                                        over 180 days past the last usable day
        Norfolk       2028-03-20  $25,000                                        over 180 days past the last usable day

      Best schedule
        port       date           cost  tonnes     saves  at least      gain
        Singapore  2026-12-18  $24,000     621  $312,483  $256,260  $288,483
        Qingdao    2027-05-03  $26,000     290  $145,812  $118,062  $119,812
        Rotterdam  2027-10-15  $28,000     192   $96,493   $78,129   $68,493  provisional
        total                  $78,000          $554,788  $452,451  $476,788

      Clean at Singapore on 2026-12-18, the first of 3 cleanings, to gain about $476,788.

      """
  })
}

test "a schedule uses the fuel of the legs" with scenarios {
  with_tool(() => {
    plan = tern.plan(502.08, "2028-04-30", tern.ports_to_schedule, tern.mixed_legs)
    run = run_tern(tern.steady(), plan, "--today 2026-11-05 --schedule")
    expect ending(run) == """
      Fuel that a cleaning would save by 2028-04-30
        port          date           cost  tonnes     saves  at least      gain
        Port Hedland  2026-11-01   $1,000                                        already passed
        Durban        2026-11-20  $30,000     393  $197,257  $159,848  $167,257
        Singapore     2026-12-18  $24,000     432  $217,136  $178,068  $193,136
        Qingdao       2027-05-03  $26,000     622  $312,535  $260,050  $286,535
        Santos        2027-08-10  $60,000                                        over 180 days past the last usable day
        Rotterdam     2027-10-15  $28,000                                        over 180 days past the last usable day
        Norfolk       2028-03-20  $25,000                                        over 180 days past the last usable day

      Best schedule
        port       date           cost  tonnes     saves  at least      gain
        Singapore  2026-12-18  $24,000     432  $217,136  $178,068  $193,136
        Qingdao    2027-05-03  $26,000     243  $122,133   $98,889   $96,133
        Rotterdam  2027-10-15  $28,000     130   $65,410   $52,961   $37,410  provisional
        total                  $78,000          $404,679  $329,918  $326,679

      Clean at Singapore on 2026-12-18, the first of 3 cleanings, to gain about $326,679.

      """
  })
}

test "a schedule takes the first of two equal ports, and may call for an inspection"
    with scenarios {
  with_tool(() => {
    plan = tern.plan(500.9, "2027-09-30", tern.tied_ports)
    run = run_tern(tern.not_seen_fresh(), plan, "--today 2026-11-05 --schedule")
    expect ending(run) == """
      Fuel that a cleaning would save by 2027-09-30
        port       date           cost  tonnes     saves  at least      gain
        Singapore  2026-11-05  $15,000     333  $166,745  $133,453  $151,745
        Batam      2026-11-05  $15,000     333  $166,745  $133,453  $151,745
        Santos     2027-05-04  $15,000                                        over 180 days past the last usable day
        Dry dock   2027-09-30       $0                                        over 180 days past the last usable day

      Best schedule
        port       date           cost  tonnes     saves  at least      gain
        Singapore  2026-11-05  $15,000     333  $166,745  $133,453  $151,745
        Santos     2027-05-04  $15,000     167   $83,449   $63,502   $68,449  provisional
        total                  $30,000          $250,194  $196,955  $220,194

      Have the hull inspected first. If it's fouled, clean at Singapore on 2026-11-05, the first of 2 cleanings, to gain about $220,194.

      """
  })
}

test "a schedule whose first cleaning is provisional isn't recommended yet" with scenarios {
  with_tool(() => {
    plan = tern.plan(500.11, "2028-04-30", tern.ports_to_schedule)
    run = run_tern(tern.steady(), plan, "--today 2027-05-04 --schedule")
    expect ending(run) == """
      Fuel that a cleaning would save by 2028-04-30
        port          date           cost  tonnes  saves  at least  gain
        Port Hedland  2026-11-01   $1,000                                 already passed
        Durban        2026-11-20  $30,000                                 already passed
        Singapore     2026-12-18  $24,000                                 already passed
        Qingdao       2027-05-03  $26,000                                 already passed
        Santos        2027-08-10  $60,000                                 over 180 days past the last usable day
        Rotterdam     2027-10-15  $28,000                                 over 180 days past the last usable day
        Norfolk       2028-03-20  $25,000                                 over 180 days past the last usable day

      Best schedule
        port       date           cost  tonnes     saves  at least      gain
        Santos     2027-08-10  $60,000     693  $346,704  $288,223  $286,704  provisional
        Rotterdam  2027-10-15  $28,000      77   $38,391   $31,085   $10,391  provisional
        total                  $88,000          $385,095  $319,308  $297,095

      Usable days in the last 30: 0. The hull may have changed unseen.
      No cleaning is recommended yet: the schedule's first is provisional.

      """
  })
}

test "a schedule of one cleaning is worded as a single cleaning is" with scenarios {
  with_tool(() => {
    plan = tern.plan(500.02, "2027-01-31", tern.ports_to_schedule[..3])
    run = run_tern(tern.steady(), plan, "--today 2026-11-05 --schedule")
    expect ending(run) == """
      Fuel that a cleaning would save by 2027-01-31
        port          date           cost  tonnes    saves  at least    gain
        Port Hedland  2026-11-01   $1,000                                     already passed
        Durban        2026-11-20  $30,000      78  $38,917   $31,537  $8,917
        Singapore     2026-12-18  $24,000      55  $27,401   $22,471  $3,401

      Best schedule
        port    date           cost  tonnes    saves  at least    gain
        Durban  2026-11-20  $30,000      78  $38,917   $31,537  $8,917
        total               $30,000          $38,917   $31,537  $8,917

      Clean at Durban on 2026-11-20, to gain about $8,917.

      """
  })
}

test "a provisional first cleaning calls for no inspection" with scenarios {
  with_tool(() => {
    plan = tern.plan(500.9, "2027-09-30", tern.tied_ports)
    run = run_tern(tern.not_seen_fresh(), plan, "--today 2026-11-06 --schedule")
    expect ending(run)
      .ends_with("\n\nNo cleaning is recommended yet: the schedule's first is provisional.\n")
  })
}

test "with too few readings, or no allowed cleaning, --schedule changes nothing" with scenarios {
  with_tool(() => {
    (price, today, last_words) = each(
      (500.0, "2026-10-09", "the log has 29 since 2026-04-30.\n"),
      (5.0, "2026-11-05", "at no coming port is it shown to pay.\n"),
    )
    plan = tern.plan(price, "2028-04-30", tern.ports_to_schedule, tern.mixed_legs)
    run = run_tern(tern.steady(), plan, "--today {today} --schedule")
    expect run.stdout.ends_with(last_words)
      and run == run_tern(tern.steady(), plan, "--today {today}")
  })
}

test "a wait of 24 days moves the advice from Qingdao to Singapore" with scenarios {
  with_tool(() => {
    plan = tern.plan(500.18, "2028-04-30", tern.ports_to_delay)
    run = run_tern(tern.steady(), plan, "--today 2026-11-05 --delay 24")
    expect ending(run) == """
      Fuel that a cleaning would save by 2028-04-30, with a delay of 24 days
        port       date           cost  tonnes     saves  at least      gain
        Durban     2026-12-14  $30,000     615  $307,441  $251,790  $277,441
        Singapore  2027-01-11  $24,000     659  $329,406  $271,796  $305,406
        Qingdao    2027-05-04  $26,000                                        over 180 days past the last usable day
        Santos     2027-09-03  $60,000                                        over 180 days past the last usable day
        Rotterdam  2027-11-08  $28,000                                        over 180 days past the last usable day
        Norfolk    2028-04-13  $25,000                                        over 180 days past the last usable day

      Clean at Singapore on 2027-01-11, to gain about $305,406.

      """
  })
}

test "a delayed schedule goes by the moved ports and legs" with scenarios {
  with_tool(() => {
    plan = tern.plan(500.69, "2028-04-30", tern.ports_to_delay, tern.legs_to_dry_dock)
    run = run_tern(tern.steady(), plan, "--today 2026-11-05 --delay 30 --schedule")
    expect ending(run) == """
      Fuel that a cleaning would save by 2028-04-30, with a delay of 30 days
        port       date           cost  tonnes     saves  at least      gain
        Durban     2026-12-20  $30,000     512  $256,247  $210,274  $226,247
        Singapore  2027-01-17  $24,000     556  $278,234  $229,833  $254,234
        Qingdao    2027-05-10  $26,000                                        over 180 days past the last usable day
        Santos     2027-09-09  $60,000                                        over 180 days past the last usable day
        Rotterdam  2027-11-14  $28,000                                        over 180 days past the last usable day
        Norfolk    2028-04-19  $25,000                                        over 180 days past the last usable day

      Best schedule
        port       date           cost  tonnes     saves  at least      gain
        Singapore  2027-01-17  $24,000     556  $278,234  $229,833  $254,234
        Qingdao    2027-05-10  $26,000     225  $112,708   $91,258   $86,708  provisional
        Rotterdam  2027-11-14  $28,000     129   $64,719   $52,402   $36,719  provisional
        total                  $78,000          $455,661  $373,493  $377,661

      Clean at Singapore on 2027-01-17, the first of 3 cleanings, to gain about $377,661.

      """
  })
}

test "one day's delay can take a port past the 180 days" with scenarios {
  with_tool(() => {
    plan = tern.plan(500.06, "2027-06-30", [
      ("Santos", "2027-05-03", 15_000),
      ("Singapore", "2026-11-06", 15_000),
      ("Batam", "2027-05-02", 15_000),
    ])
    run = run_tern(tern.not_seen_fresh(), plan, "--today 2026-11-05 --delay 1")
    expect ending(run) == """
      Fuel that a cleaning would save by 2027-06-30, with a delay of 1 day
        port       date           cost  tonnes     saves  at least      gain
        Singapore  2026-11-07  $15,000     241  $120,364   $96,433  $105,364
        Batam      2027-05-03  $15,000     123   $61,595   $49,656   $46,595
        Santos     2027-05-04  $15,000                                        over 180 days past the last usable day

      Have the hull inspected first. If it's fouled, clean at Singapore on 2026-11-07, to gain about $105,364.

      """
  })
}

test "a delay of 0 changes nothing" with scenarios {
  with_tool(() => {
    plan = tern.plan(504.06, "2028-04-30", tern.ports_to_delay, tern.legs_to_dry_dock)
    run = run_tern(tern.steady(), plan, "--today 2026-11-05 --delay 0 --schedule")
    expect run == run_tern(tern.steady(), plan, "--today 2026-11-05 --schedule")
    expect ending(run) == """
      Fuel that a cleaning would save by 2028-04-30
        port       date           cost  tonnes     saves  at least      gain
        Durban     2026-11-20  $30,000     463  $233,568  $189,273  $203,568
        Singapore  2026-12-18  $24,000     514  $258,932  $212,344  $234,932
        Qingdao    2027-04-10  $26,000     689  $347,129  $288,728  $321,129
        Santos     2027-08-10  $60,000                                        over 180 days past the last usable day
        Rotterdam  2027-10-15  $28,000                                        over 180 days past the last usable day
        Norfolk    2028-03-20  $25,000                                        over 180 days past the last usable day

      Best schedule
        port       date           cost  tonnes     saves  at least      gain
        Singapore  2026-12-18  $24,000     514  $258,932  $212,344  $234,932
        Qingdao    2027-04-10  $26,000     239  $120,686   $97,718   $94,686
        Rotterdam  2027-10-15  $28,000     153   $77,166   $62,480   $49,166  provisional
        total                  $78,000          $456,784  $372,542  $378,784

      Clean at Singapore on 2026-12-18, the first of 3 cleanings, to gain about $378,784.

      """
  })
}

test "a port that's delayed past the dry dock saves nothing" with scenarios {
  with_tool(() => {
    plan = tern.plan(500.0, "2027-01-31", tern.ports_to_delay[..2])
    run = run_tern(tern.steady(), plan, "--today 2026-11-05 --delay 60 --schedule")
    expect ending(run) == """
      Fuel that a cleaning would save by 2027-01-31, with a delay of 60 days
        port       date           cost  tonnes   saves  at least      gain
        Durban     2027-01-19  $30,000      17  $8,600    $7,107  -$21,400
        Singapore  2027-02-16  $24,000       0      $0        $0  -$24,000

      No cleaning is recommended: at no coming port is it shown to pay.

      """
  })
}

test "a year's delay makes the first cleaning provisional" with scenarios {
  with_tool(() => {
    plan = tern.plan(500.03, "2028-04-30", tern.ports_to_delay)
    run = run_tern(tern.steady(), plan, "--today 2026-11-05 --delay 365 --schedule")
    expect ending(run) == """
      Fuel that a cleaning would save by 2028-04-30, with a delay of 365 days
        port       date           cost  tonnes  saves  at least  gain
        Durban     2027-11-20  $30,000                                 over 180 days past the last usable day
        Singapore  2027-12-18  $24,000                                 over 180 days past the last usable day
        Qingdao    2028-04-09  $26,000                                 over 180 days past the last usable day
        Santos     2028-08-09  $60,000                                 over 180 days past the last usable day
        Rotterdam  2028-10-14  $28,000                                 over 180 days past the last usable day
        Norfolk    2029-03-20  $25,000                                 over 180 days past the last usable day

      Best schedule
        port    date           cost  tonnes     saves  at least      gain
        Durban  2027-11-20  $30,000     522  $261,253  $216,699  $231,253  provisional
        total               $30,000          $261,253  $216,699  $231,253

      No cleaning is recommended yet: the schedule's first is provisional.

      """
  })
}

test "a delay must be a whole number from 0 to 365" with scenarios {
  with_tool(() => {
    days = each("366", "-1", "1.5", "1e2", "7d", "soon", "99999999999999999999", "")
    plan = tern.plan(500.0, "2028-04-30", tern.ports_to_delay)
    run = run_tern(tern.steady(), plan, "--today 2026-11-05 --delay {days}")
    expect run.exit_code == 2 and run.stdout == ""
    expect run.stderr.lines()[0].contains("--delay")
  })
}

test "a delay can't move a date past 9999-12-31, even with too few readings" with scenarios {
  with_tool(() => {
    plan = each(
      tern.plan(500.0, "2028-04-30", tern.ports_to_delay, [
        ("2027-12-01", "9999-12-31", 10.0, 7.0),
      ]),
      tern.plan(500.0, "2028-04-30", [("Santos", "9999-12-25", 0)]),
    )
    expect run_tern(tern.steady(), plan, "--today {each("2026-11-05", "2026-10-09")} --delay 7")
      == CommandResult {
        exit_code: 1,
        stderr: "hull: plan.json: --delay would move a date past 9999-12-31\n",
      }
  })
}

test "bad legs are refused by the plan's own dates, even if the delay is too long too"
    with scenarios {
  with_tool(() => {
    (from, speed, message) = each(
      ("2027-01-19", 12.0, "two legs share the day 2027-01-19"),
      (
        "2027-01-20",
        15.0,
        "of the legs, the one from 2027-01-20 has a speed or draft that the curves don't cover",
      ),
    )
    plan = tern.plan(500.0, "2028-04-30", tern.ports_to_delay, [
      ("2026-12-18", "2027-01-20", 11.0, 9.5),
      (from, each("2027-01-25", "9999-12-31"), speed, 12.0),
    ])
    expect run_tern(tern.steady(), plan, "--today 2026-11-05 --delay 30")
      == CommandResult { exit_code: 1, stderr: "hull: plan.json: {message}\n" }
  })
}

test "a delayed report is that of a plan with every date retyped" with scenarios {
  with_tool(() => {
    days = each(2, 23, 137)
    options = "--today 2026-11-05 --schedule"
    plan = tern.plan(500.0, "2028-04-30", tern.ports_to_delay, tern.legs_to_dry_dock)
    retyped = plan.split('"')
      .map(word => {
        if word != "2028-04-30" and time.Date.parse(word) is some(day) {
          "{later(day, days)}"
        } else {
          "{word}"
        }
      })
      .join("\"")
    expect run_tern(tern.steady(), plan, "{options} --delay {days}").stdout
      == run_tern(tern.steady(), retyped, options).stdout
        .replace("by 2028-04-30", "by 2028-04-30, with a delay of {days} days")
  })
}

// A free cleaning at Port Hedland would beat any other, if the ship could go back there.
test "a port that the ship has left keeps its date, and stays passed" with scenarios {
  with_tool(() => {
    days = each(3, 4, 24)
    plan = tern.plan(500.0, "2027-06-30", [("Port Hedland", "2026-11-01", 0)])
    run = run_tern(
      tern.steady(),
      plan,
      "--today 2026-11-05 --delay {days} {each("", "--schedule")}",
    )
    expect ending(run) == """
      Fuel that a cleaning would save by 2027-06-30, with a delay of {days} days
        port          date        cost  tonnes  saves  at least  gain
        Port Hedland  2026-11-01    $0                                 already passed

      No cleaning is recommended: at no coming port is it shown to pay.

      """
  })
}

// The log runs on past this today, so a delay that moved today would use more of it.
test "a delay changes nothing about the readings, the trend or the audit" with scenarios {
  with_tool(() => {
    plan = tern.plan(500.0, "2028-04-30", tern.ports_to_delay, tern.legs_to_dry_dock)
    on_time = run_tern(tern.steady(), plan, "--today 2026-10-20 --audit on_time.csv")
    delayed = run_tern(
      tern.steady(),
      plan,
      "--today 2026-10-20 --audit delayed.csv --delay {each(30, 365)}",
    )
    expect on_time.stdout.trim_suffix(ending(on_time))
      == delayed.stdout.trim_suffix(ending(delayed))
    audit = scenarios.read_file("on_time.csv") else panic("it was written")
    expect audit.contains(",future,") and scenarios.read_file("delayed.csv") == audit
  })
}

test "a leg that's delayed to the dry dock counts for nothing, and a day sooner it counts"
    with scenarios {
  with_tool(() => {
    (days, counts) = each((9, true), (10, false))
    options = "--today 2026-11-05 --schedule --delay {days}"
    plan = tern.plan(500.0, "2028-04-30", tern.ports_to_delay, [
      ("2028-04-20", "2028-04-30", 14.0, 12.0),
    ])
    without = run_tern(tern.steady(), tern.plan(500.0, "2028-04-30", tern.ports_to_delay), options)
    expect (ending(run_tern(tern.steady(), plan, options)) != ending(without)) == counts
  })
}

test "today doesn't move, so it may be the calendar's last day" with scenarios {
  with_tool(() => {
    plan = tern.plan(500.0, "9999-12-31", [("Santos", "9999-12-24", 0)])
    run = run_tern(tern.steady(), plan, "--today 9999-12-31 --schedule --delay 7")
    expect ending(run).contains("already passed")
  })
}

test "one day after a long outage gets a warning, and an inspection" with scenarios {
  with_tool(() => {
    scenarios.write_file("audit.csv", "{audit_header}\n2,isolated,,\n")
    plan = tern.plan(500.08, "2028-04-30", tern.ports_while_fading)
    run = run_tern(tern.fading(), plan, "--today 2027-03-05 --audit audit.csv")
    expect scenarios.read_file("audit.csv")?.lines().size == 1 + 9362
    expect ending(run) == """
      Fuel that a cleaning would save by 2028-04-30
        port       date           cost  tonnes     saves  at least      gain
        Durban     2026-11-01  $30,000                                        already passed
        Singapore  2026-12-28  $24,000                                        already passed
        Qingdao    2027-04-01  $26,000     716  $357,956  $249,486  $331,956
        Rotterdam  2027-10-15  $28,000                                        over 180 days past the last usable day

      Usable days in the last 30: 1. The hull may have changed unseen.
      Have the hull inspected first. If it's fouled, clean at Qingdao on 2027-04-01, to gain about $331,956.

      """
  })
}

test "a hull that has sailed below its curves for weeks gets a warning" with scenarios {
  with_tool(() => {
    costly: List<(Str, Str, Dollars)> =
      tern.ports_while_fading.map(((name, day, _)) => (name, day, 400_000))
    plan = tern.plan(500.1, "2028-04-30", costly)
    run = run_tern(tern.fading(), plan, "--today 2026-12-20")
    expect ending(run) == """
      Fuel that a cleaning would save by 2028-04-30
        port       date            cost  tonnes     saves  at least       gain
        Durban     2026-11-01  $400,000                                         already passed
        Singapore  2026-12-28  $400,000     408  $204,023  $147,518  -$195,977
        Qingdao    2027-04-01  $400,000     471  $235,624  $173,982  -$164,376
        Rotterdam  2027-10-15  $400,000                                         over 180 days past the last usable day

      Usable days in the last 30: 0. The hull may have changed unseen.
      No cleaning is recommended: at no coming port is it shown to pay.

      """
  })
}

test "four recent days are too few to order a schedule without an inspection" with scenarios {
  with_tool(() => {
    plan = tern.plan(501.48, "2028-04-30", tern.ports_while_fading)
    run = run_tern(tern.fading(), plan, "--today 2026-11-14 --schedule")
    expect ending(run) == """
      Fuel that a cleaning would save by 2028-04-30
        port       date           cost  tonnes     saves  at least      gain
        Durban     2026-11-01  $30,000                                        already passed
        Singapore  2026-12-28  $24,000     408  $204,586  $147,925  $180,586
        Qingdao    2027-04-01  $26,000     471  $236,274  $174,462  $210,274
        Rotterdam  2027-10-15  $28,000                                        over 180 days past the last usable day

      Best schedule
        port       date           cost  tonnes     saves  at least      gain
        Singapore  2026-12-28  $24,000     408  $204,586  $147,925  $180,586
        Qingdao    2027-04-01  $26,000     142   $71,015   $50,243   $45,015
        Rotterdam  2027-10-15  $28,000     149   $74,603   $52,781   $46,603  provisional
        total                  $78,000          $350,204  $250,949  $272,204

      Usable days in the last 30: 4. The hull may have changed unseen.
      Have the hull inspected first. If it's fouled, clean at Singapore on 2026-12-28, the first of 3 cleanings, to gain about $272,204.

      """
  })
}

// The excess is +5.5%, and a cleaning would bring it to +0.8%.
test "under 5 points of fouling are too few to order a cleaning without an inspection"
    with scenarios {
  with_tool(() => {
    plan = tern.plan(500.21, "2028-04-30", tern.ports_while_fading)
    run = run_tern(tern.fading(), plan, "--today 2026-10-26")
    expect ending(run) == """
      Fuel that a cleaning would save by 2028-04-30
        port       date           cost  tonnes     saves  at least      gain
        Durban     2026-11-01  $30,000     322  $160,917  $107,337  $130,917
        Singapore  2026-12-28  $24,000     388  $194,017  $135,539  $170,017
        Qingdao    2027-04-01  $26,000     446  $223,193  $158,349  $197,193
        Rotterdam  2027-10-15  $28,000                                        over 180 days past the last usable day

      Have the hull inspected first. If it's fouled, clean at Qingdao on 2027-04-01, to gain about $197,193.

      """
  })
}

test "a delay moves the ports ahead, and not the one that the ship has left" with scenarios {
  with_tool(() => {
    plan = tern.plan(500.08, "2028-04-30", tern.ports_while_fading)
    run = run_tern(tern.fading(), plan, "--today 2026-11-13 --delay 24")
    expect ending(run) == """
      Fuel that a cleaning would save by 2028-04-30, with a delay of 24 days
        port       date           cost  tonnes     saves  at least      gain
        Durban     2026-11-01  $30,000                                        already passed
        Singapore  2027-01-21  $24,000     431  $215,287  $157,140  $191,287
        Qingdao    2027-04-25  $26,000     476  $238,281  $176,155  $212,281
        Rotterdam  2027-11-08  $28,000                                        over 180 days past the last usable day

      Clean at Qingdao on 2027-04-25, to gain about $212,281.

      """
  })
}
