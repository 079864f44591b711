import ./parser { parse_lines }
import ./readings { off_scale }
import ./samples { header }

fn parse(text: [u8]) -> Batch { parse_lines(Layout.from_header(header), text) }

test "columns are found by name, and others are ignored" {
  layout = Layout.from_header(`draft_m,note,"power_kw", speed_kn,wind_deg,wind_kn,time`)
  batch = parse_lines(layout, `11.5,"calm, fog",6200,12.25,-30,14,1970-01-02T00:01:59Z`)
  var expected = Readings.new()
  expected.push(Reading {
    line: 0,
    minute: 1441,
    speed: 12_250,
    power: 6_200_000,
    wind_speed: 14_000,
    wind_angle: -30_000,
    draft: 11_500,
  })

  expect batch.readings == expected
}

test "a bad line costs only itself, and a blank one is no reading" {
  batch = parse(
    [
      "2026-01-01T00:00:00Z,12,6000,10,0,11\r",
      "2026-01-01T00:01:00Z,12,6000,10,0",
      "2026-01-01T00:02:00Z,12,6000,10,0,11,1",
      " \r",
      "2026-02-30T00:03:00Z,12,6000,10,0,11",
      "2026-01-01T00:04:00Z,\"12,6000,10,0,11",
      header,
      "2026-01-01T00:05:00Z,,NaN,x,0,11",
    ].join("\n")
  )
  expect batch.readings.line == [0, 7]
  expect batch.unreadable_lines == [1, 2, 4, 5, 6]
  expect batch.readings.speed == [12_000, missing]
}

test "a batch notes the first of its lines that is another header" {
  (line, other_header) = each((header, 2), ("2026-01-01T00:0{header}", 2), ("{header},rpm", 1))
  batch = parse("\n{line}\nrpm,{header}")
  expect batch.unreadable_lines == [1, 2] and batch.other_header == other_header
}

test "a reading is never a header, whatever its cells say" {
  batch = parse("2026-01-01T00:00:00Z,speed_kn,time,10,0,11")
  expect batch.readings.size() == 1 and batch.other_header is none
}

test parse_minute {
  "1970-01-01T01:30:00Z"      => 90
  "1970-01-01 01:30:59.9"     => 90
  "1970-01-01 01:30"          => 90
  "1970-01-01T09:30:00+08:00" => 90
  "4999-12-31T23:59:00Z"      => 1_593_626_399
  "5000-01-01T00:00:00Z"      => none
  "1969-12-31T23:59:59Z"      => none
  "1970-01-01"                => none
  ""                          => none
}

test parse_value {
  " 12.5 "  => 12_500
  "-.0016"  => -2
  "6.2e3"   => 6_200_000
  "1000000" => off_scale
  "-1e300"  => off_scale
  ""        => missing
  "NaN"     => missing
  "12kn"    => missing
}
