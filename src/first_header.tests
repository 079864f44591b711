import ./samples { header }

test "a header needs each column once" {
  expect Layout.from_header("time,speed_kn") fails HeaderError.lacks(:power)
  expect Layout.from_header("{header},draft_m") fails HeaderError.repeats(:draft)
  expect Layout.from_header("\"{header}") fails HeaderError.not_csv
}
