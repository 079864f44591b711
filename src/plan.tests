import ./samples { date }

fn plan_with(price: Str, share: Str) -> Plan? {
  json.try_decode<Plan>("""
    \{"fuel_usd_per_tonne": {price}, "share_of_days_at_sea": {share},
    "savings_until": "2037-01-08", "ports": []}
    """)
}

test "a ship may be at sea every day, but neither that share nor the fuel's price may be 0" {
  expect plan_with("100000", "1") is not none
  expect plan_with("0", "1") is none and plan_with("500", "0") is none
}

test "savings may count for ten years, and no longer" {
  plan = plan_with("500", "1") else panic("it's valid")
  expect not plan.is_too_long(date("2027-01-08")) and plan.is_too_long(date("2027-01-07"))
}
