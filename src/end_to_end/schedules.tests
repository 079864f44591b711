// --schedule, which finds the best set of cleanings.
import server/scenarios
import ../main { ending, run_tern, with_tool }
import ../tern

with scenarios

test "three cleanings gain more than the best single one" {
  with_tool(() => {
    plan = tern.plan(502.79, "2028-04-30", tern.ports_to_schedule)
    run = run_tern(tern.steady(), plan, "--today 2026-11-05 --schedule")
    expect ending(run) == """
      Fuel that a cleaning would save by 2028-04-30
        port          date           cost  tonnes     saves  at least      gain
        Port Hedland  2026-11-01   $1,000                                        already passed
        Durban        2026-11-20  $30,000     570  $286,434  $232,113  $256,434
        Singapore     2026-12-18  $24,000     621  $312,483  $256,260  $288,483
        Qingdao       2027-05-03  $26,000     742  $373,130  $310,469  $347,130
        Santos        2027-08-10  $60,000                                        over 180 days past the last usable day
        Rotterdam     2027-10-15  $28,000                                        over 180 days past the last usable day
        Norfolk       2028-03-20  $25,000                                        over 180 days past the last usable day

      Best schedule
        port       date           cost  tonnes     saves  at least      gain
        Singapore  2026-12-18  $24,000     621  $312,483  $256,260  $288,483
        Qingdao    2027-05-03  $26,000     290  $145,812  $118,062  $119,812
        Rotterdam  2027-10-15  $28,000     192   $96,493   $78,129   $68,493  provisional
        total                  $78,000          $554,788  $452,451  $476,788

      Clean at Singapore on 2026-12-18, the first of 3 cleanings, to gain about $476,788.

      """
  })
}

test "a schedule of one cleaning is worded as a single cleaning is" {
  with_tool(() => {
    plan = tern.plan(500.02, "2027-01-31", tern.ports_to_schedule[..3])
    run = run_tern(tern.steady(), plan, "--today 2026-11-05 --schedule")
    expect ending(run) == """
      Fuel that a cleaning would save by 2027-01-31
        port          date           cost  tonnes    saves  at least    gain
        Port Hedland  2026-11-01   $1,000                                     already passed
        Durban        2026-11-20  $30,000      78  $38,917   $31,537  $8,917
        Singapore     2026-12-18  $24,000      55  $27,401   $22,471  $3,401

      Best schedule
        port    date           cost  tonnes    saves  at least    gain
        Durban  2026-11-20  $30,000      78  $38,917   $31,537  $8,917
        total               $30,000          $38,917   $31,537  $8,917

      Clean at Durban on 2026-11-20, to gain about $8,917.

      """
  })
}

test "a schedule takes the first of two equal ports, and may call for an inspection" {
  with_tool(() => {
    plan = tern.plan(500.9, "2027-09-30", tern.tied_ports)
    run = run_tern(tern.not_seen_fresh(), plan, "--today 2026-11-05 --schedule")
    expect ending(run) == """
      Fuel that a cleaning would save by 2027-09-30
        port       date           cost  tonnes     saves  at least      gain
        Singapore  2026-11-05  $15,000     333  $166,745  $133,453  $151,745
        Batam      2026-11-05  $15,000     333  $166,745  $133,453  $151,745
        Santos     2027-05-04  $15,000                                        over 180 days past the last usable day
        Dry dock   2027-09-30       $0                                        over 180 days past the last usable day

      Best schedule
        port       date           cost  tonnes     saves  at least      gain
        Singapore  2026-11-05  $15,000     333  $166,745  $133,453  $151,745
        Santos     2027-05-04  $15,000     167   $83,449   $63,502   $68,449  provisional
        total                  $30,000          $250,194  $196,955  $220,194

      Have the hull inspected first. If it's fouled, clean at Singapore on 2026-11-05, the first of 2 cleanings, to gain about $220,194.

      """
  })
}

test "a schedule whose first cleaning is provisional isn't recommended yet" {
  with_tool(() => {
    plan = tern.plan(500.11, "2028-04-30", tern.ports_to_schedule)
    run = run_tern(tern.steady(), plan, "--today 2027-05-04 --schedule")
    expect ending(run) == """
      Fuel that a cleaning would save by 2028-04-30
        port          date           cost  tonnes  saves  at least  gain
        Port Hedland  2026-11-01   $1,000                                 already passed
        Durban        2026-11-20  $30,000                                 already passed
        Singapore     2026-12-18  $24,000                                 already passed
        Qingdao       2027-05-03  $26,000                                 already passed
        Santos        2027-08-10  $60,000                                 over 180 days past the last usable day
        Rotterdam     2027-10-15  $28,000                                 over 180 days past the last usable day
        Norfolk       2028-03-20  $25,000                                 over 180 days past the last usable day

      Best schedule
        port       date           cost  tonnes     saves  at least      gain
        Santos     2027-08-10  $60,000     693  $346,704  $288,223  $286,704  provisional
        Rotterdam  2027-10-15  $28,000      77   $38,391   $31,085   $10,391  provisional
        total                  $88,000          $385,095  $319,308  $297,095

      Usable days in the last 30: 0. The hull may have changed unseen.
      No cleaning is recommended yet: the schedule's first is provisional.

      """
  })
}

test "with too few readings, or no allowed cleaning, --schedule changes nothing" {
  with_tool(() => {
    (price, today, last_words) = each(
      (500.0, "2026-10-09", "the log has 29 since 2026-04-30.\n"),
      (5.0, "2026-11-05", "at no coming port is it shown to pay.\n"),
    )
    plan = tern.plan(price, "2028-04-30", tern.ports_to_schedule, tern.mixed_legs)
    run = run_tern(tern.steady(), plan, "--today {today} --schedule")
    expect run.stdout.ends_with(last_words)
      and run == run_tern(tern.steady(), plan, "--today {today}")
  })
}
