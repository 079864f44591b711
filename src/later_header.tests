import ./samples { header }

const row = "2026-01-01T00:00:00Z,12,6000,10,0,"

fn is_other(first: Str, line: Str) -> Bool {
  is_other_header(Layout.from_header(first) catch e { panic("{e}") }, line)
}

test "a line with none of the six names as a cell isn't a header" {
  line = each(
    "UTC,kn,kW,kn,deg,m",
    "datetime,sog_kn,shaft_kw,aws_kn,awa_deg,draught_m",
    "# speed_kn and power_kw were calibrated at this time",
    "# at this time, the meter was off",
    "{row}11,arrived on time, all well",
    `{row}11,"time, speed_kn",`,
  )
  expect not is_other(each("{header}", "{header},note"), line)
}

test "one name makes a header, and it must have the first one's columns and no others" {
  line = each(
    "time,kn,kW,kn,deg,m",
    "utc,sog, Power_kW ,aws,awa,draught",
    "# recalibrated: draft_m, speed_kn, power_kw",
    header.replace("wind_kn", "wind_ms"),
    header.replace(",draft_m", ""),
    "{header},rpm",
    "{header},",
    ",{header}",
    "ship,{header}",
    "local_{header}",
    "local{header}",
  )
  before = each("", "{row}11", "{row}11\r", "{row}", "{row}NaN", "{row}11\u{feff}", "{header}")
  expect is_other(header, before + line)
}

test "the columns that aren't needed must agree too" {
  first = "id,{header},note"
  line = each("id,{header},remark", "row_id,{header},note", "ship,{first}", "{header},note")
  expect is_other(first, each("", "7,{row}11,", "7,{row}11,fog", "7,{row}11,8") + line)
  expect not is_other("{header},\u{c9}tat", "{header},\u{e9}tat")
}

test "the first header may come again, even on the end of a row that's cut anywhere" {
  first = "{header},note,rpm"
  whole = each(
    "2026-01-01T00:00:00+08:00,12.5,6000,10,-5,11,\"calm, fog\",80",
    "\"2026-01-01 00:00\",12,6000,10,0,11,on time,\r",
  )
  again = each(
    "{first}",
    first.upper_ascii().replace(",", ", "),
    "\"{first.replace(",", "\",\"")}\"\r",
    "\u{feff}{first}",
    "{first}{first}",
  )
  for size in 0..=whole.size { expect not is_other(first, whole[..size] + again) }
}

test "the first header may follow a last cell that isn't a number, or a row that's too long" {
  last = each("", "NaN", "N/A", "null", "--", "11,1")
  expect not is_other(header, row + last + header)
}

test "the first header's quotes don't count, but a second byte-order mark before it does" {
  expect not is_other(
    `"time",speed_kn,power_kw,wind_kn,wind_deg,draft_m," 5"" Swell"`,
    "{header},5 swell",
  )
  expect is_other("\u{feff}{header}", header)
}
