import ./samples { ship_file }

// Returns why the example is refused, once `from` is replaced with `to`.
fn refusal(from: Str, to: Str) -> Text {
  _ = json.decode_strict<Ship>(ship_file.replace(from, to)) catch e { return "{e}" }
  "accepted"
}

test "the speeds that count are those on every curve" {
  ship = json.decode_strict<Ship>(ship_file)
  expect ship.speed_range() == (9, 14.5)
  expect (ship.lightest_draft(), ship.laden_draft()) == (7, 13.5)
  expect "{ship.last_cleaning()}" == "2026-02-16"
}

test "a mistake in the file is named" {
  expect refusal("0.7", "70") == `"propulsive_efficiency": must be 0.2 to 1`
  expect refusal("3230", "3.23") == `"curves[0].points[1].power_kw": must be 10 to 100000`
  expect refusal("3230", "1750")
    == `"curves[0].points": speed and power must rise from each point to the next`
  expect refusal("1750", "60").contains("a curve has less power than still air alone would take")
  expect refusal("13.5", "7") == `"curves": the draft must rise from each curve to the next`
  expect refusal("2026-02-16", "2025-01-06")
    == `"cleanings": each date must be later than the one before`
  expect refusal(`"2025-01-06", "2026-02-16"`, "")
    == `"cleanings": list at least the last cleaning, dry dock or delivery`
}

test "a speed can't be on a curve twice, which would leave nothing to interpolate over" {
  expect refusal(`"speed_kn": 11,`, `"speed_kn": 9,`)
    == `"curves[0].points": speed and power must rise from each point to the next`
}

test "one cleaning is enough" { expect refusal(`"2025-01-06", `, "") == "accepted" }

test "curves that only touch have no speeds in common" {
  curve = Curve {
    draft_m: 7,
    points: [Point { speed_kn: 9, power_kw: 100.0 }, Point { speed_kn: 10, power_kw: 200.0 }],
  }

  faster = Curve {
    draft_m: 8,
    points: [Point { speed_kn: 10, power_kw: 100.0 }, Point { speed_kn: 11, power_kw: 200.0 }],
  }

  expect curves_overlap([curve])
  expect not curves_overlap([curve, faster])
}
