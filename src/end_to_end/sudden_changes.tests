// Jumps in the excess: how they're listed, and what they do to the prices.
import server/scenarios { run_command }
import ../main { findings, run_tern, with_tool }
import ../samples { calm_days, date, header }
import ../tern

with scenarios

test "sudden changes are listed by date under the table, and explained once" {
  with_tool(() => {
    earlier = calm_days(date("2025-06-01"), 30, day => if day < 10 { 0.3 } else { 0.1 })
    current = calm_days(date("2026-12-01"), 30, day => [0.0, 0.15, 0.4][day / 10])
    input = "{header}\n{current}{earlier}"
    expect run_command("ship.json - plan.json --today 2027-01-08", input: input).stdout.contains("""
      2026-12-30
        It changed suddenly by -20.0% between 2025-06-10 and 2025-06-11.
        It changed suddenly by +15.0% between 2026-12-10 and 2026-12-11.
        It changed suddenly by +25.0% between 2026-12-20 and 2026-12-21.
        Fouling at anchor can do that, as can a wrong draft, a bad sensor or an unlisted cleaning.
        The log shows no freshly cleaned hull
      """)
  })
}

test "a hull that comes back foul from anchor is priced as it is now" {
  with_tool(() => {
    plan = tern.plan(510.4, "2027-03-31", tern.ports_after_anchor)
    run = run_tern(tern.jumping(["2026-04-30"]), plan, "--today 2027-01-08")
    expect findings(run) == """
      Power above the clean-hull curves
        cleaned     usable days  growth in 30 days       excess  on
        2026-04-30           44             +0.85%  +32.7% ±0.9  2027-01-07
        It changed suddenly by +27.7% between 2026-11-04 and 2026-12-27.
        Fouling at anchor can do that, as can a wrong draft, a bad sensor or an unlisted cleaning.
        A cleaning should bring it to +0.8%, as the one on 2026-04-30 did.

      By month since 2026-04-30
        2026-05   +0.8%  #
        2026-06   +1.1%  #
        2026-07   +2.2%  ##
        2026-08   +3.7%  ####
        2026-09   +4.0%  ####
        2026-10   +4.9%  #####
        2026-11   +5.8%  ######
        2026-12  +32.6%  #################################
        2027-01  +32.6%  #################################

      Fuel that a cleaning would save by 2027-03-31
        port       date           cost  tonnes     saves  at least      gain
        Qingdao    2027-01-14  $35,000     359  $183,417  $174,381  $148,417
        Singapore  2027-02-12  $27,000     228  $116,315  $110,573   $89,315

      Have the hull inspected first. If it's fouled, clean at Qingdao on 2027-01-14, to gain about $148,417.

      """
  })
}

test "five usable days after a jump are enough to price it" {
  with_tool(() => {
    plan = tern.plan(503.55, "2027-03-31", tern.ports_after_anchor)
    run = run_tern(tern.jumping(["2026-04-30"]), plan, "--today 2026-12-31")
    expect findings(run) == """
      Power above the clean-hull curves
        cleaned     usable days  growth in 30 days       excess  on
        2026-04-30           37             +0.85%  +32.7% ±1.2  2026-12-31
        It changed suddenly by +27.9% between 2026-11-04 and 2026-12-27.
        Fouling at anchor can do that, as can a wrong draft, a bad sensor or an unlisted cleaning.
        A cleaning should bring it to +0.8%, as the one on 2026-04-30 did.

      By month since 2026-04-30
        2026-05   +0.8%  #
        2026-06   +1.1%  #
        2026-07   +2.2%  ##
        2026-08   +3.7%  ####
        2026-09   +4.0%  ####
        2026-10   +4.9%  #####
        2026-11   +5.8%  ######
        2026-12  +32.6%  #################################

      Fuel that a cleaning would save by 2027-03-31
        port       date           cost  tonnes     saves  at least      gain
        Qingdao    2027-01-14  $35,000     361  $181,814  $172,010  $146,814
        Singapore  2027-02-12  $27,000     229  $115,280  $109,083   $88,280

      Have the hull inspected first. If it's fouled, clean at Qingdao on 2027-01-14, to gain about $146,814.

      """
  })
}

test "a voyage with the wrong draft doesn't get a clean hull cleaned" {
  with_tool(() => {
    plan = tern.plan(500.0, "2026-09-01", tern.port_after_wrong_draft)
    run = run_tern(tern.jumping(["2025-09-30"]), plan, "--today 2026-01-08")
    expect findings(run) == """
      Power above the clean-hull curves
        cleaned     usable days  growth in 30 days      excess  on
        2025-09-30           33             -0.02%  -0.1% ±1.4  2026-01-05
        It changed suddenly by +36.8% between 2025-10-31 and 2025-11-03.
        It changed suddenly by -36.8% between 2025-12-03 and 2025-12-06.
        Fouling at anchor can do that, as can a wrong draft, a bad sensor or an unlisted cleaning.
        A cleaning should bring it to +0.1%, as the one on 2025-09-30 did.

      By month since 2025-09-30
        2025-10   +0.2%
        2025-11  +37.0%  #####################################
        2025-12   +3.5%  ###
        2026-01   +0.1%

      Fuel that a cleaning would save by 2026-09-01
        port          date           cost  tonnes  saves  at least      gain
        Richards Bay  2026-01-20  $20,000       0     $0        $0  -$20,000

      No cleaning is recommended: at no coming port is it shown to pay.

      """
  })
}

test "a period that's too short to fit lists no change" {
  with_tool(() => {
    plan = tern.plan(500.0, "2026-09-01", tern.port_after_wrong_draft)
    run = run_tern(tern.jumping(["2025-09-30"]), plan, "--today 2025-12-24")
    expect findings(run) == """
      Power above the clean-hull curves
        cleaned     usable days  growth in 30 days  excess  on
        2025-09-30           29     too few to fit
        A cleaning should bring it to +0.1%, as the one on 2025-09-30 did.

      By month since 2025-09-30
        2025-10   +0.2%
        2025-11  +37.0%  #####################################
        2025-12   +4.6%  #####

      No cleaning is recommended: too few usable readings remain.
      It takes 30 days with 240 used readings each, and the log has 29 since 2025-09-30.

      """
  })
}

// The inspection is for the slight fouling, which is 4.7 points, and not for the changes.
test "an earlier period's changes leave the current period's line alone" {
  with_tool(() => {
    plan = tern.plan(506.5, "2027-02-28", tern.ports_before_anchor)
    run = run_tern(tern.jumping(["2025-09-30", "2026-04-30"]), plan, "--today 2026-11-05")
    expect findings(run) == """
      Power above the clean-hull curves
        cleaned     usable days  growth in 30 days      excess  on
        2025-09-30           33             -0.02%  -0.1% ±1.4  2026-01-05
        2026-04-30           32             +0.85%  +5.5% ±1.0  2026-11-04
        It changed suddenly by +36.8% between 2025-10-31 and 2025-11-03.
        It changed suddenly by -36.8% between 2025-12-03 and 2025-12-06.
        Fouling at anchor can do that, as can a wrong draft, a bad sensor or an unlisted cleaning.
        A cleaning should bring it to +0.8%, as the one on 2026-04-30 did.

      By month since 2026-04-30
        2026-05  +0.8%  #
        2026-06  +1.1%  #
        2026-07  +2.2%  ##
        2026-08  +3.7%  ####
        2026-09  +4.0%  ####
        2026-10  +4.9%  #####
        2026-11  +5.8%  ######

      Fuel that a cleaning would save by 2027-02-28
        port       date           cost  tonnes    saves  at least     gain
        Durban     2026-11-20  $14,000      76  $38,291   $25,099  $24,291
        Singapore  2026-12-18  $12,000      63  $31,801   $21,400  $19,801

      Have the hull inspected first. If it's fouled, clean at Durban on 2026-11-20, to gain about $24,291.

      """
  })
}

test "changes before the last cleaning are listed, and don't bear on the advice" {
  with_tool(() => {
    plan = tern.plan(500.11, "2027-09-30", tern.paying_ports)
    run = run_tern(tern.cleaned_after_jump(), plan, "--today 2026-11-05")
    expect findings(run, total: "14,400") == """
      Power above the clean-hull curves
        cleaned     usable days  growth in 30 days       excess  on
        2025-09-30           30             -0.13%  +24.7% ±1.1  2026-04-04
        2026-04-30           30             +1.43%   +9.2% ±1.0  2026-11-04
        It changed suddenly by +19.9% between 2026-02-03 and 2026-02-08.
        Fouling at anchor can do that, as can a wrong draft, a bad sensor or an unlisted cleaning.
        A cleaning should bring it to +1.1%, as the one on 2026-04-30 did.

      By month since 2026-04-30
        2026-05  +1.1%  #
        2026-07  +3.7%  ####
        2026-08  +5.2%  #####
        2026-09  +6.9%  #######
        2026-10  +8.8%  #########
        2026-11  +8.1%  ########

      Fuel that a cleaning would save by 2027-09-30
        port       date           cost  tonnes     saves  at least      gain
        Durban     2026-11-20  $30,000     331  $165,724  $133,708  $135,724
        Singapore  2026-12-18  $24,000     347  $173,572  $141,520  $149,572

      Clean at Singapore on 2026-12-18, to gain about $149,572.

      """
  })
}
