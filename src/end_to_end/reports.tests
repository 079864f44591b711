// The report's sections: the readings' counts, the trend, the ports and the advice.
import time
import server/scenarios { CommandResult, run_command }
import ../main { ending, findings, run_tern, with_tool }
import ../samples { calm_days, date, header, lines_of_every_verdict, port }
import ../tern

with scenarios

const every_verdict = """
  MV Patient Heron

  Readings
    used                    10
    unreadable               1  no valid time, or the wrong number of cells
    duplicate                2  an earlier line has the same minute
    future                   3  dated after today
    before_first_cleaning    4  dated before the first cleaning on record
    cleaning_day             5  on the day of a cleaning
    missing_value            6  a cell is empty or isn't a number
    out_of_range             7  a value that no working sensor gives
    not_under_way            8  in port, at anchor or creeping
    stuck_sensor            60  a sensor kept repeating one value
    maneuvering              9  speed or power was changing
    isolated                 3  too few neighbors to show a steady ship
    outside_curves          11  a speed or draft that the curves don't cover
    heavy_weather           12  too rough to correct
    implausible_power       13  too far from the curves to be fouling
    total                  154

  Power above the clean-hull curves
    cleaned     usable days  growth in 30 days  excess  on
    2025-01-06            0     too few to fit
    2026-02-16            0     too few to fit
    The log shows no freshly cleaned hull, so a cleaning is taken to bring it to 0%.

  No cleaning is recommended: too few usable readings remain.
  It takes 30 days with 240 used readings each, and the log has 0 since 2026-02-16.

  """

test "the log comes from a file or standard input" {
  with_tool(() => {
    expected = CommandResult { stdout: every_verdict }
    expect run_command("ship.json log.csv plan.json --today 2026-12-01") == expected
    input = "{header}\n{lines_of_every_verdict()}"
    expect run_command("ship.json - plan.json --today 2026-12-01", input: input) == expected
  })
}

// Rows with the columns in another order, and quoted local times. The sensors flicker.
fn odd_rows(
  first: Str,
  count: Size,
  power_at: fn(Int) -> Int,
  minutes_apart: Int = 1,
  knots: Int = 12,
  wind_kn: Int = 12,
  draft: Str = "12",
) -> Text {
  start = time.parse("{first}:00Z") else panic("not a time")
  var rows = ""
  for at in 0..count {
    local = "{start + 1m * (at * minutes_apart)}".replace("Z", "+08:00")
    cells = "{power_at(at)},{knots}.0{at % 2},{wind_kn}.0{at % 2}"
    rows.add("{draft},\"rain, fog\",{at % 3},\"{local}\",{cells}\r\n")
  }

  rows
}

// One row or more for each of the Tern's verdicts, and a header on the end of a row.
fn odd_export() -> Text {
  titles = "draft_m,note,wind_deg,time,power_kw,speed_kn,wind_kn\r\n"
  [
    "\u{feff}{titles}",
    odd_rows("2026-05-01T08:00", 14, at => 4032 + at),
    "\r\n",
    odd_rows("2026-05-01T08:00", 2, _ => 9000),
    odd_rows("2026-11-06T08:00", 3, at => 4032 + at),
    odd_rows("2025-09-30T07:56", 4, at => 4032 + at),
    odd_rows("2026-05-01T07:00", 5, at => 4032 + at),
    odd_rows("2026-05-02T12:00", 6, at => 4032 + at, draft: ""),
    odd_rows("2026-05-03T12:00", 7, at => 4032 + at, draft: "120"),
    odd_rows("2026-05-04T12:00", 8, at => 4032 + at, knots: 3),
    odd_rows("2026-05-05T12:00", 60, _ => 4032),
    odd_rows("2026-05-06T12:00", 9, at => 4032 + at + 900 * (at % 2)),
    odd_rows("2026-05-07T12:00", 10, at => 4032 + at, minutes_apart: 10),
    "{odd_rows("2026-05-08T12:00", 1, _ => 4032).trim_end()}{titles}",
    odd_rows("2026-05-09T12:00", 11, at => 4032 + at, knots: 9),
    odd_rows("2026-05-10T12:00", 12, at => 4032 + at, wind_kn: 40),
    odd_rows("2026-05-11T12:00", 13, at => 12_096 + at),
  ].join("")
}

test "an export with its own columns, quotes and time zone has each reading counted" {
  with_tool(() => {
    scenarios.write_file("ship.json", tern.cleaned_after_jump().ship)
    scenarios.write_file("plan.json", tern.plan(500.0, "2027-09-30", tern.paying_ports))
    run = run_command("ship.json - plan.json --today 2026-11-05", input: odd_export())
    expect run.exit_code == 0 and run.stderr == ""
    expect run.stdout == """
      MV Tern

      Readings
        used                    14
        unreadable               1  no valid time, or the wrong number of cells
        duplicate                2  an earlier line has the same minute
        future                   3  dated after today
        before_first_cleaning    4  dated before the first cleaning on record
        cleaning_day             5  on the day of a cleaning
        missing_value            6  a cell is empty or isn't a number
        out_of_range             7  a value that no working sensor gives
        not_under_way            8  in port, at anchor or creeping
        stuck_sensor            61  a sensor kept repeating one value
        maneuvering              8  speed or power was changing
        isolated                10  too few neighbors to show a steady ship
        outside_curves          11  a speed or draft that the curves don't cover
        heavy_weather           12  too rough to correct
        implausible_power       13  too far from the curves to be fouling
        total                  165

      Power above the clean-hull curves
        cleaned     usable days  growth in 30 days  excess  on
        2025-09-30            0     too few to fit
        2026-04-30            0     too few to fit
        The log shows no freshly cleaned hull, so a cleaning is taken to bring it to 0%.

      No cleaning is recommended: too few usable readings remain.
      It takes 30 days with 240 used readings each, and the log has 0 since 2026-04-30.

      """
  })
}

fn report_on(excess_on: fn(Int) -> F64) -> Text {
  input = "{header}\n{calm_days(date("2026-12-08"), 30, excess_on)}"
  run_command("ship.json - plan.json --today 2027-01-08", input: input).stdout
}

// For Qingdao, a clean hull burns 13.49 t a day, and 13.7% of that for 230 days is 425 t.
const fouled_ending = """
  Power above the clean-hull curves
    cleaned     usable days  growth in 30 days       excess  on
    2025-01-06            0     too few to fit
    2026-02-16           30             +3.00%  +12.9% ±0.0  2027-01-06
    The log shows no freshly cleaned hull, so a cleaning is taken to bring it to 0%.

  By month since 2026-02-16
    2026-12  +11.1%  ###########
    2027-01  +12.6%  #############

  Fuel that a cleaning would save by 2027-09-01
    port          date           cost  tonnes     saves  at least      gain
    Port Hedland  2026-12-28  $61,000                                        already passed
    Qingdao       2027-01-14  $54,000     425  $237,877  $237,763  $183,877
    Singapore     2027-01-29  $27,000     441  $246,735  $246,565  $219,735
    Santos        2027-03-08  $33,000     453  $253,957  $253,680  $220,957
    Rotterdam     2027-06-20  $92,000     289  $162,114  $161,845   $70,114
    Norfolk       2027-07-19  $40,000                                        over 180 days past the last usable day

  Have the hull inspected first. If it's fouled, clean at Santos on 2027-03-08, to gain about $220,957.

  """

test "a fouled hull's report ends with its trend, each port and the advice" {
  with_tool(
    () => expect report_on(day => 0.1 + 0.001 * F64(day)).cut_text("7,200\n\n").1 == fouled_ending
  )
}

test "a clean hull's report recommends nothing" {
  with_tool(() => {
    expect report_on(_ => 0.0)
      .ends_with("\nNo cleaning is recommended: at no coming port is it shown to pay.\n")
  })
}

test "savings may end today, and then no port pays" {
  with_tool(() => {
    plan = tern.plan(500.0, "2026-11-05", tern.ports_before_anchor)
    run = run_tern(tern.jumping(["2026-04-30"]), plan, "--today 2026-11-05")
    expect findings(run) == """
      Power above the clean-hull curves
        cleaned     usable days  growth in 30 days      excess  on
        2026-04-30           32             +0.85%  +5.5% ±1.0  2026-11-04
        A cleaning should bring it to +0.8%, as the one on 2026-04-30 did.

      By month since 2026-04-30
        2026-05  +0.8%  #
        2026-06  +1.1%  #
        2026-07  +2.2%  ##
        2026-08  +3.7%  ####
        2026-09  +4.0%  ####
        2026-10  +4.9%  #####
        2026-11  +5.8%  ######

      Fuel that a cleaning would save by 2026-11-05
        port       date           cost  tonnes  saves  at least      gain
        Durban     2026-11-20  $14,000       0     $0        $0  -$14,000
        Singapore  2026-12-18  $12,000       0     $0        $0  -$12,000

      No cleaning is recommended: at no coming port is it shown to pay.

      """
  })
}

test "a port that only breaks even by its cautious saving loses to one that gains less" {
  with_tool(() => {
    plan = tern.plan(500.11, "2027-09-30", [
      port("Durban", "2026-11-20", 133_700),
      port("Singapore", "2026-12-18", 141_520),
    ])
    expect ending(run_tern(tern.cleaned_after_jump(), plan, "--today 2026-11-05")) == """
      Fuel that a cleaning would save by 2027-09-30
        port       date            cost  tonnes     saves  at least     gain
        Durban     2026-11-20  $133,700     331  $165,724  $133,708  $32,024
        Singapore  2026-12-18  $141,520     347  $173,572  $141,520  $32,052

      Clean at Durban on 2026-11-20, to gain about $32,024.

      """
  })
}

test "a plan with no ports gets no table of them, so its delay isn't mentioned" {
  with_tool(() => {
    plan = tern.plan(500.0, "2027-09-30", [])
    run = run_tern(tern.cleaned_after_jump(), plan, "--today 2026-11-05 --schedule --delay 10")
    expect findings(run, total: "14,400").cut_text("as the one on 2026-04-30 did.\n\n").1 == """
      By month since 2026-04-30
        2026-05  +1.1%  #
        2026-07  +3.7%  ####
        2026-08  +5.2%  #####
        2026-09  +6.9%  #######
        2026-10  +8.8%  #########
        2026-11  +8.1%  ########

      No cleaning is recommended: at no coming port is it shown to pay.

      """
  })
}
