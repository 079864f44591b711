// The plan's legs, which set the fuel that a cleaning saves.
import server/scenarios { CommandResult }
import ../main { ending, run_tern, with_tool }
import ../tern

with scenarios

test "each port's saving uses the fuel of the legs" {
  with_tool(() => {
    plan = tern.plan(500.01, "2027-06-30", tern.ports_to_schedule[..5], tern.mixed_legs)
    run = run_tern(tern.steady(), plan, "--today 2026-11-05")
    expect ending(run) == """
      Fuel that a cleaning would save by 2027-06-30
        port          date           cost  tonnes    saves  at least     gain
        Port Hedland  2026-11-01   $1,000                                      already passed
        Durban        2026-11-20  $30,000     122  $60,895   $49,346  $30,895
        Singapore     2026-12-18  $24,000     120  $60,067   $49,259  $36,067
        Qingdao       2027-05-03  $26,000     110  $54,895   $45,676  $28,895
        Santos        2027-08-10  $60,000                                      over 180 days past the last usable day

      Clean at Singapore on 2026-12-18, to gain about $36,067.

      """
  })
}

test "a schedule uses the fuel of the legs" {
  with_tool(() => {
    plan = tern.plan(502.08, "2028-04-30", tern.ports_to_schedule, tern.mixed_legs)
    run = run_tern(tern.steady(), plan, "--today 2026-11-05 --schedule")
    expect ending(run) == """
      Fuel that a cleaning would save by 2028-04-30
        port          date           cost  tonnes     saves  at least      gain
        Port Hedland  2026-11-01   $1,000                                        already passed
        Durban        2026-11-20  $30,000     393  $197,257  $159,848  $167,257
        Singapore     2026-12-18  $24,000     432  $217,136  $178,068  $193,136
        Qingdao       2027-05-03  $26,000     622  $312,535  $260,050  $286,535
        Santos        2027-08-10  $60,000                                        over 180 days past the last usable day
        Rotterdam     2027-10-15  $28,000                                        over 180 days past the last usable day
        Norfolk       2028-03-20  $25,000                                        over 180 days past the last usable day

      Best schedule
        port       date           cost  tonnes     saves  at least      gain
        Singapore  2026-12-18  $24,000     432  $217,136  $178,068  $193,136
        Qingdao    2027-05-03  $26,000     243  $122,133   $98,889   $96,133
        Rotterdam  2027-10-15  $28,000     130   $65,410   $52,961   $37,410  provisional
        total                  $78,000          $404,679  $329,918  $326,679

      Clean at Singapore on 2026-12-18, the first of 3 cleanings, to gain about $326,679.

      """
  })
}

test "a mistake in the legs is refused, even with too few readings" {
  with_tool(() => {
    off_curves =
      "of the legs, the one from 2027-01-20 has a speed or draft that the curves don't cover"
    (from, speed, draft, message) = each(
      ("2027-01-19", 12, 12, "two legs share the day 2027-01-19"),
      ("2027-01-25", 12, 12, `"legs[0]": until must be after from`),
      ("2027-01-26", 12, 12, `"legs[0]": until must be after from`),
      ("2027-01-20", 15, 12, off_curves),
      ("2027-01-20", 0, 13, off_curves),
    )
    leg = "\{\"from\": \"{from}\", \"until\": \"2027-01-25\", \"speed_kn\": {speed}, \"draft_m\": {draft}}"
    plan = tern.plan(500.0, "2028-04-30", tern.ports_to_schedule, tern.mixed_legs)
      .replace(`"legs":[`, `"legs":[` + "{leg},")
    expect run_tern(tern.steady(), plan, "--today {each("2026-11-05", "2026-10-09")}")
      == CommandResult { exit_code: 1, stderr: "hull: plan.json: {message}\n" }
  })
}
