import ./helpers { bench }

fn tube_with(usable_ul: Microliters, tests: [Str]) -> Tube {
  var tube = Tube.new("A", usable_ul)
  for test in tests { _ = tube.order(test, bench()) }
  tube
}

test "sample is set aside in the order of the tests, to the last microliter" {
  tube = tube_with(130, ["slow", "quick", "acid"])
  expect tube.tests["slow"] == :queued(Draw { ul: 100, dilution: 1 })
  expect tube.tests["quick"] == :finished(:failed(:not_enough_sample))
  expect tube.tests["acid"] == :queued(Draw { ul: 30, dilution: 1 })
  expect tube.spare_ul() == 0
}

test "a test that the analyzer doesn't offer takes no sample" {
  tube = tube_with(100, ["gold"])
  expect tube.tests["gold"] == :finished(:failed(:unknown_test))
  expect tube.is_finished() and tube.spare_ul() == 100
}

test "a tube is finished once its last test has been read" {
  var tube = tube_with(200, ["slow", "quick"])
  expect tube.draw("slow").ul == 100 and tube.draw("quick").ul == 40
  tube.record("quick", :in_range(2.5))
  expect not tube.is_finished()
  tube.record("slow", :in_range(50))
  expect tube.is_finished() and tube.drawn_ul == 140
  expect tube.tests["quick"] == :finished(:measured(2.5, 1))
}
