// --delay, which moves the plan's coming ports and its legs.
import time
import server/scenarios { CommandResult }
import ../main { ending, run_tern, with_tool }
import ../samples { later, leg, port }
import ../tern

with scenarios

test "a wait of 24 days moves the advice from Qingdao to Singapore" {
  with_tool(() => {
    plan = tern.plan(500.18, "2028-04-30", tern.ports_to_delay)
    run = run_tern(tern.steady(), plan, "--today 2026-11-05 --delay 24")
    expect ending(run) == """
      Fuel that a cleaning would save by 2028-04-30, with a delay of 24 days
        port       date           cost  tonnes     saves  at least      gain
        Durban     2026-12-14  $30,000     615  $307,441  $251,790  $277,441
        Singapore  2027-01-11  $24,000     659  $329,406  $271,796  $305,406
        Qingdao    2027-05-04  $26,000                                        over 180 days past the last usable day
        Santos     2027-09-03  $60,000                                        over 180 days past the last usable day
        Rotterdam  2027-11-08  $28,000                                        over 180 days past the last usable day
        Norfolk    2028-04-13  $25,000                                        over 180 days past the last usable day

      Clean at Singapore on 2027-01-11, to gain about $305,406.

      """
  })
}

test "a delayed schedule goes by the moved ports and legs" {
  with_tool(() => {
    plan = tern.plan(500.69, "2028-04-30", tern.ports_to_delay, tern.legs_to_dry_dock)
    run = run_tern(tern.steady(), plan, "--today 2026-11-05 --delay 30 --schedule")
    expect ending(run) == """
      Fuel that a cleaning would save by 2028-04-30, with a delay of 30 days
        port       date           cost  tonnes     saves  at least      gain
        Durban     2026-12-20  $30,000     512  $256,247  $210,274  $226,247
        Singapore  2027-01-17  $24,000     556  $278,234  $229,833  $254,234
        Qingdao    2027-05-10  $26,000                                        over 180 days past the last usable day
        Santos     2027-09-09  $60,000                                        over 180 days past the last usable day
        Rotterdam  2027-11-14  $28,000                                        over 180 days past the last usable day
        Norfolk    2028-04-19  $25,000                                        over 180 days past the last usable day

      Best schedule
        port       date           cost  tonnes     saves  at least      gain
        Singapore  2027-01-17  $24,000     556  $278,234  $229,833  $254,234
        Qingdao    2027-05-10  $26,000     225  $112,708   $91,258   $86,708  provisional
        Rotterdam  2027-11-14  $28,000     129   $64,719   $52,402   $36,719  provisional
        total                  $78,000          $455,661  $373,493  $377,661

      Clean at Singapore on 2027-01-17, the first of 3 cleanings, to gain about $377,661.

      """
  })
}

test "a delayed report is that of a plan with every date retyped" {
  with_tool(() => {
    days = each(2, 23, 137)
    options = "--today 2026-11-05 --schedule"
    plan = tern.plan(500.0, "2028-04-30", tern.ports_to_delay, tern.legs_to_dry_dock)
    retyped = plan.split('"')
      .map(word => {
        if word != "2028-04-30" and time.Date.parse(word) is some(day) {
          "{later(day, days)}"
        } else {
          "{word}"
        }
      })
      .join("\"")
    expect run_tern(tern.steady(), plan, "{options} --delay {days}").stdout
      == run_tern(tern.steady(), retyped, options).stdout
        .replace("by 2028-04-30", "by 2028-04-30, with a delay of {days} days")
  })
}

test "a delay of 0 changes nothing" {
  with_tool(() => {
    plan = tern.plan(504.06, "2028-04-30", tern.ports_to_delay, tern.legs_to_dry_dock)
    run = run_tern(tern.steady(), plan, "--today 2026-11-05 --delay 0 --schedule")
    expect run == run_tern(tern.steady(), plan, "--today 2026-11-05 --schedule")
    expect ending(run) == """
      Fuel that a cleaning would save by 2028-04-30
        port       date           cost  tonnes     saves  at least      gain
        Durban     2026-11-20  $30,000     463  $233,568  $189,273  $203,568
        Singapore  2026-12-18  $24,000     514  $258,932  $212,344  $234,932
        Qingdao    2027-04-10  $26,000     689  $347,129  $288,728  $321,129
        Santos     2027-08-10  $60,000                                        over 180 days past the last usable day
        Rotterdam  2027-10-15  $28,000                                        over 180 days past the last usable day
        Norfolk    2028-03-20  $25,000                                        over 180 days past the last usable day

      Best schedule
        port       date           cost  tonnes     saves  at least      gain
        Singapore  2026-12-18  $24,000     514  $258,932  $212,344  $234,932
        Qingdao    2027-04-10  $26,000     239  $120,686   $97,718   $94,686
        Rotterdam  2027-10-15  $28,000     153   $77,166   $62,480   $49,166  provisional
        total                  $78,000          $456,784  $372,542  $378,784

      Clean at Singapore on 2026-12-18, the first of 3 cleanings, to gain about $378,784.

      """
  })
}

// The log runs on past this today, so a delay that moved today would use more of it.
test "a delay changes nothing about the readings, the trend or the audit" {
  with_tool(() => {
    plan = tern.plan(500.0, "2028-04-30", tern.ports_to_delay, tern.legs_to_dry_dock)
    on_time = run_tern(tern.steady(), plan, "--today 2026-10-20 --audit on_time.csv")
    delayed = run_tern(
      tern.steady(),
      plan,
      "--today 2026-10-20 --audit delayed.csv --delay {each(30, 365)}",
    )
    expect on_time.stdout.trim_suffix(ending(on_time))
      == delayed.stdout.trim_suffix(ending(delayed))
    audit = scenarios.read_file("on_time.csv") else panic("it was written")
    expect audit.contains(",future,") and scenarios.read_file("delayed.csv") == audit
  })
}

test "one day's delay can take a port past the 180 days" {
  with_tool(() => {
    plan = tern.plan(500.06, "2027-06-30", [
      port("Santos", "2027-05-03", 15_000),
      port("Singapore", "2026-11-06", 15_000),
      port("Batam", "2027-05-02", 15_000),
    ])
    run = run_tern(tern.not_seen_fresh(), plan, "--today 2026-11-05 --delay 1")
    expect ending(run) == """
      Fuel that a cleaning would save by 2027-06-30, with a delay of 1 day
        port       date           cost  tonnes     saves  at least      gain
        Singapore  2026-11-07  $15,000     241  $120,364   $96,433  $105,364
        Batam      2027-05-03  $15,000     123   $61,595   $49,656   $46,595
        Santos     2027-05-04  $15,000                                        over 180 days past the last usable day

      Have the hull inspected first. If it's fouled, clean at Singapore on 2026-11-07, to gain about $105,364.

      """
  })
}

test "a year's delay makes the first cleaning provisional" {
  with_tool(() => {
    plan = tern.plan(500.03, "2028-04-30", tern.ports_to_delay)
    run = run_tern(tern.steady(), plan, "--today 2026-11-05 --delay 365 --schedule")
    expect ending(run) == """
      Fuel that a cleaning would save by 2028-04-30, with a delay of 365 days
        port       date           cost  tonnes  saves  at least  gain
        Durban     2027-11-20  $30,000                                 over 180 days past the last usable day
        Singapore  2027-12-18  $24,000                                 over 180 days past the last usable day
        Qingdao    2028-04-09  $26,000                                 over 180 days past the last usable day
        Santos     2028-08-09  $60,000                                 over 180 days past the last usable day
        Rotterdam  2028-10-14  $28,000                                 over 180 days past the last usable day
        Norfolk    2029-03-20  $25,000                                 over 180 days past the last usable day

      Best schedule
        port    date           cost  tonnes     saves  at least      gain
        Durban  2027-11-20  $30,000     522  $261,253  $216,699  $231,253  provisional
        total               $30,000          $261,253  $216,699  $231,253

      No cleaning is recommended yet: the schedule's first is provisional.

      """
  })
}

test "a port that's delayed past the dry dock saves nothing" {
  with_tool(() => {
    plan = tern.plan(500.0, "2027-01-31", tern.ports_to_delay[..2])
    run = run_tern(tern.steady(), plan, "--today 2026-11-05 --delay 60 --schedule")
    expect ending(run) == """
      Fuel that a cleaning would save by 2027-01-31, with a delay of 60 days
        port       date           cost  tonnes   saves  at least      gain
        Durban     2027-01-19  $30,000      17  $8,600    $7,107  -$21,400
        Singapore  2027-02-16  $24,000       0      $0        $0  -$24,000

      No cleaning is recommended: at no coming port is it shown to pay.

      """
  })
}

test "a leg that's delayed to the dry dock counts for nothing, and a day sooner it counts" {
  with_tool(() => {
    (days, counts) = each((9, true), (10, false))
    options = "--today 2026-11-05 --schedule --delay {days}"
    plan = tern.plan(500.0, "2028-04-30", tern.ports_to_delay, [
      leg("2028-04-20", "2028-04-30", 14.0, 12.0),
    ])
    without = run_tern(tern.steady(), tern.plan(500.0, "2028-04-30", tern.ports_to_delay), options)
    expect (ending(run_tern(tern.steady(), plan, options)) != ending(without)) == counts
  })
}

test "a delay moves the ports ahead, and not the one that the ship has left" {
  with_tool(() => {
    plan = tern.plan(500.08, "2028-04-30", tern.ports_while_fading)
    run = run_tern(tern.fading(), plan, "--today 2026-11-13 --delay 24")
    expect ending(run) == """
      Fuel that a cleaning would save by 2028-04-30, with a delay of 24 days
        port       date           cost  tonnes     saves  at least      gain
        Durban     2026-11-01  $30,000                                        already passed
        Singapore  2027-01-21  $24,000     431  $215,287  $157,140  $191,287
        Qingdao    2027-04-25  $26,000     476  $238,281  $176,155  $212,281
        Rotterdam  2027-11-08  $28,000                                        over 180 days past the last usable day

      Clean at Qingdao on 2027-04-25, to gain about $212,281.

      """
  })
}

// A free cleaning at Port Hedland would beat any other, if the ship could go back there.
test "a port that the ship has left keeps its date, and stays passed" {
  with_tool(() => {
    days = each(3, 4, 24)
    plan = tern.plan(500.0, "2027-06-30", [port("Port Hedland", "2026-11-01", 0)])
    run = run_tern(
      tern.steady(),
      plan,
      "--today 2026-11-05 --delay {days} {each("", "--schedule")}",
    )
    expect ending(run) == """
      Fuel that a cleaning would save by 2027-06-30, with a delay of {days} days
        port          date        cost  tonnes  saves  at least  gain
        Port Hedland  2026-11-01    $0                                 already passed

      No cleaning is recommended: at no coming port is it shown to pay.

      """
  })
}

test "today doesn't move, so it may be the calendar's last day" {
  with_tool(() => {
    plan = tern.plan(500.0, "9999-12-31", [port("Santos", "9999-12-24", 0)])
    run = run_tern(tern.steady(), plan, "--today 9999-12-31 --schedule --delay 7")
    expect ending(run).contains("already passed")
  })
}

test "a delay must be a whole number from 0 to 365" {
  with_tool(() => {
    days = each("366", "-1", "1.5", "1e2", "7d", "soon", "99999999999999999999", "")
    plan = tern.plan(500.0, "2028-04-30", tern.ports_to_delay)
    run = run_tern(tern.steady(), plan, "--today 2026-11-05 --delay {days}")
    expect run.exit_code == 2 and run.stdout == ""
    expect run.stderr.lines()[0].contains("--delay")
  })
}

test "a delay can't move a date past 9999-12-31, even with too few readings" {
  with_tool(() => {
    plan = each(
      tern.plan(500.0, "2028-04-30", tern.ports_to_delay, [
        leg("2027-12-01", "9999-12-31", 10.0, 7.0),
      ]),
      tern.plan(500.0, "2028-04-30", [port("Santos", "9999-12-25", 0)]),
    )
    expect run_tern(tern.steady(), plan, "--today {each("2026-11-05", "2026-10-09")} --delay 7")
      == CommandResult {
        exit_code: 1,
        stderr: "hull: plan.json: --delay would move a date past 9999-12-31\n",
      }
  })
}

test "bad legs are refused by the plan's own dates, even if the delay is too long too" {
  with_tool(() => {
    (from, speed, message) = each(
      ("2027-01-19", 12.0, "two legs share the day 2027-01-19"),
      (
        "2027-01-20",
        15.0,
        "of the legs, the one from 2027-01-20 has a speed or draft that the curves don't cover",
      ),
    )
    plan = tern.plan(500.0, "2028-04-30", tern.ports_to_delay, [
      leg("2026-12-18", "2027-01-20", 11.0, 9.5),
      leg(from, each("2027-01-25", "9999-12-31"), speed, 12.0),
    ])
    expect run_tern(tern.steady(), plan, "--today 2026-11-05 --delay 30")
      == CommandResult { exit_code: 1, stderr: "hull: plan.json: {message}\n" }
  })
}
