import ./samples { date, leg, plan_of, port }

fn plan_with(price: Str, share: Str) -> Plan? {
  json.try_decode<Plan>("""
    \{"fuel_usd_per_tonne": {price}, "share_of_days_at_sea": {share},
    "savings_until": "2037-01-08", "ports": []}
    """)
}

test "a ship may be at sea every day, but neither that share nor the fuel's price may be 0" {
  expect plan_with("100000", "1") is not none
  expect plan_with("0", "1") is none and plan_with("500", "0") is none
}

test "savings may count for ten years, and no longer" {
  plan = plan_with("500", "1") else panic("it's valid")
  expect not plan.is_too_long(date("2027-01-08")) and plan.is_too_long(date("2027-01-07"))
}

fn plan_on(port_day: Str, from: Str, until: Str) -> Plan {
  plan_of("2028-03-01", [port("Santos", port_day, 30_000)], [leg(from, until, 10.0, 7.0)])
}

test "a delay moves the ports and both ends of the legs, and nothing else" {
  plan = plan_on("2028-02-28", "2027-12-31", "2028-02-27")
  expect plan.delayed(date("2027-01-01"), 0) == plan
  expect plan.delayed(date("2027-01-01"), 2) == plan_on("2028-03-01", "2028-01-02", "2028-02-29")
  expect plan.delayed(date("2027-01-01"), 365) == plan_on("2029-02-27", "2028-12-30", "2029-02-26")
}

test "a port or a leg may move up to 9999-12-31, and no further" {
  plan = each(
    plan_on("9999-12-24", "2027-01-01", "2027-02-01"),
    plan_on("2027-01-01", "2027-01-01", "9999-12-24"),
  )
  expect plan.delayed(date("2027-01-01"), 7) is not none
    and plan.delayed(date("2027-01-01"), 8) is none
}

test "yesterday's port keeps its date, however late, and today's moves" {
  plan = plan_on("9999-12-24", "2027-01-01", "2027-02-01")
  expect plan.delayed(date("9999-12-25"), 8) == plan_on("9999-12-24", "2027-01-09", "2027-02-09")
  expect plan.delayed(date("9999-12-24"), 7) == plan_on("9999-12-31", "2027-01-08", "2027-02-08")
}
