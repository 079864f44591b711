// When the advice says to inspect first, or warns that the hull has hardly been seen lately.
// sudden_changes.tests has the inspections that a jump calls for.
import server/scenarios
import ../main { ending, findings, run_tern, with_tool }
import ../plan { Port }
import ../samples { audit_header }
import ../tern

with scenarios

test "advice that rests on the curves alone says to inspect first" {
  with_tool(() => {
    plan = tern.plan(502.2, "2027-02-28", tern.ports_before_anchor)
    run = run_tern(tern.jumping(["2026-03-01"], [2500, 4545, 7499]), plan, "--today 2026-11-05")
    expect findings(run) == """
      Power above the clean-hull curves
        cleaned     usable days  growth in 30 days       excess  on
        2026-03-01           32             +0.93%  +16.0% ±1.1  2026-11-04
        The log shows no freshly cleaned hull, so a cleaning is taken to bring it to 0%.

      By month since 2026-03-01
        2026-05  +10.9%  ###########
        2026-06  +11.2%  ###########
        2026-07  +12.4%  ############
        2026-08  +14.0%  ##############
        2026-09  +14.4%  ##############
        2026-10  +15.4%  ###############
        2026-11  +16.4%  ################

      Fuel that a cleaning would save by 2027-02-28
        port       date           cost  tonnes     saves  at least     gain
        Durban     2026-11-20  $14,000     221  $110,899  $102,300  $96,899
        Singapore  2026-12-18  $12,000     167   $84,043   $76,560  $72,043

      Have the hull inspected first. If it's fouled, clean at Durban on 2026-11-20, to gain about $96,899.

      """
  })
}

test "it says to inspect first if only an earlier cleaning was seen fresh" {
  with_tool(() => {
    plan = tern.plan(500.9, "2027-09-30", tern.tied_ports)
    run = run_tern(tern.not_seen_fresh(), plan, "--today 2026-11-05")
    expect ending(run) == """
      Fuel that a cleaning would save by 2027-09-30
        port       date           cost  tonnes     saves  at least      gain
        Singapore  2026-11-05  $15,000     333  $166,745  $133,453  $151,745
        Batam      2026-11-05  $15,000     333  $166,745  $133,453  $151,745
        Santos     2027-05-04  $15,000                                        over 180 days past the last usable day
        Dry dock   2027-09-30       $0                                        over 180 days past the last usable day

      Have the hull inspected first. If it's fouled, clean at Singapore on 2026-11-05, to gain about $151,745.

      """
  })
}

test "one day after a long outage gets a warning, and an inspection" {
  with_tool(() => {
    scenarios.write_file("audit.csv", "{audit_header}\n2,isolated,,\n")
    plan = tern.plan(500.08, "2028-04-30", tern.ports_while_fading)
    run = run_tern(tern.fading(), plan, "--today 2027-03-05 --audit audit.csv")
    expect scenarios.read_file("audit.csv")?.lines().size == 1 + 9362
    expect ending(run) == """
      Fuel that a cleaning would save by 2028-04-30
        port       date           cost  tonnes     saves  at least      gain
        Durban     2026-11-01  $30,000                                        already passed
        Singapore  2026-12-28  $24,000                                        already passed
        Qingdao    2027-04-01  $26,000     716  $357,956  $249,486  $331,956
        Rotterdam  2027-10-15  $28,000                                        over 180 days past the last usable day

      Usable days in the last 30: 1. The hull may have changed unseen.
      Have the hull inspected first. If it's fouled, clean at Qingdao on 2027-04-01, to gain about $331,956.

      """
  })
}

test "a hull that has sailed below its curves for weeks gets a warning" {
  with_tool(() => {
    costly = tern.ports_while_fading.map(port => Port { ..port, cleaning_usd: 400_000 })
    plan = tern.plan(500.1, "2028-04-30", costly)
    run = run_tern(tern.fading(), plan, "--today 2026-12-20")
    expect ending(run) == """
      Fuel that a cleaning would save by 2028-04-30
        port       date            cost  tonnes     saves  at least       gain
        Durban     2026-11-01  $400,000                                         already passed
        Singapore  2026-12-28  $400,000     408  $204,023  $147,518  -$195,977
        Qingdao    2027-04-01  $400,000     471  $235,624  $173,982  -$164,376
        Rotterdam  2027-10-15  $400,000                                         over 180 days past the last usable day

      Usable days in the last 30: 0. The hull may have changed unseen.
      No cleaning is recommended: at no coming port is it shown to pay.

      """
  })
}

test "four recent days are too few to order a schedule without an inspection" {
  with_tool(() => {
    plan = tern.plan(501.48, "2028-04-30", tern.ports_while_fading)
    run = run_tern(tern.fading(), plan, "--today 2026-11-14 --schedule")
    expect ending(run) == """
      Fuel that a cleaning would save by 2028-04-30
        port       date           cost  tonnes     saves  at least      gain
        Durban     2026-11-01  $30,000                                        already passed
        Singapore  2026-12-28  $24,000     408  $204,586  $147,925  $180,586
        Qingdao    2027-04-01  $26,000     471  $236,274  $174,462  $210,274
        Rotterdam  2027-10-15  $28,000                                        over 180 days past the last usable day

      Best schedule
        port       date           cost  tonnes     saves  at least      gain
        Singapore  2026-12-28  $24,000     408  $204,586  $147,925  $180,586
        Qingdao    2027-04-01  $26,000     142   $71,015   $50,243   $45,015
        Rotterdam  2027-10-15  $28,000     149   $74,603   $52,781   $46,603  provisional
        total                  $78,000          $350,204  $250,949  $272,204

      Usable days in the last 30: 4. The hull may have changed unseen.
      Have the hull inspected first. If it's fouled, clean at Singapore on 2026-12-28, the first of 3 cleanings, to gain about $272,204.

      """
  })
}

// The excess is +5.5%, and a cleaning would bring it to +0.8%.
test "under 5 points of fouling are too few to order a cleaning without an inspection" {
  with_tool(() => {
    plan = tern.plan(500.21, "2028-04-30", tern.ports_while_fading)
    run = run_tern(tern.fading(), plan, "--today 2026-10-26")
    expect ending(run) == """
      Fuel that a cleaning would save by 2028-04-30
        port       date           cost  tonnes     saves  at least      gain
        Durban     2026-11-01  $30,000     322  $160,917  $107,337  $130,917
        Singapore  2026-12-28  $24,000     388  $194,017  $135,539  $170,017
        Qingdao    2027-04-01  $26,000     446  $223,193  $158,349  $197,193
        Rotterdam  2027-10-15  $28,000                                        over 180 days past the last usable day

      Have the hull inspected first. If it's fouled, clean at Qingdao on 2027-04-01, to gain about $197,193.

      """
  })
}

test "a provisional first cleaning calls for no inspection" {
  with_tool(() => {
    plan = tern.plan(500.9, "2027-09-30", tern.tied_ports)
    run = run_tern(tern.not_seen_fresh(), plan, "--today 2026-11-06 --schedule")
    expect ending(run)
      .ends_with("\n\nNo cleaning is recommended yet: the schedule's first is provisional.\n")
  })
}
