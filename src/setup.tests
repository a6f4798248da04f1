import ./helpers { bench, bench_json, demo }

fn complaint(from: Str, to: Str) -> Text {
  _ = Setup.parse(bench_json.replace(from, to)) catch e { return "{e}" }
  "accepted"
}

test "the demo's setup is valid" { expect demo().tests.size == 4 }

test "a setup that can't work is refused, with the reason" {
  expect complaint("[5, 20]", "[5, 30]").contains("whole microliters")
  expect complaint("[5, 20]", "[1]").contains("above 1")
  expect complaint(`"sample_ul": 30`, `"sample_ul": 0`).contains("at least 1")
  expect complaint(`["acid", "slow"]`, `["acid", "slwo"]`).contains("isn't in tests")
  expect complaint(`"read_seconds": 3`, `"read_seconds": 0`).contains("read_seconds")
  expect complaint(`"rack_positions": 3`, `"rack_positions": 0`).contains("rack_positions")
  expect complaint("incompatible", "incompatibel").contains("incompatibel")
}

fn complaint_about_urgent(positions: Str) -> Text {
  complaint(`"rack_positions": 3`, "\"rack_positions\": 3, \"urgent_positions\": {positions}")
}

test "any of the places but one may be kept for urgent tubes" {
  expect bench().urgent_positions == 0
  expect complaint_about_urgent(each("0", "2")) == "accepted"
  expect complaint_about_urgent(each("3", "-1", "1.5", "null", `"1"`)).contains("urgent_positions")
}

test "only whole microliters above the dead volume are usable" {
  expect bench().usable_ul(110) == 100
  expect bench().usable_ul(109.999) == 99
  expect bench().usable_ul(10.5) == 0
  expect bench().usable_ul(3) == 0
  expect Setup { ..bench(), dead_volume_ul: 10.6 }.usable_ul(110.5) == 99
}
