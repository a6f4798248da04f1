import ./helpers { bench }

fn tube_with(usable_ul: Microliters, tests: [Str]) -> Tube {
  var tube = Tube.new("A", usable_ul)
  for test in tests { _ = tube.order(test, bench()) }
  tube
}

fn Tube.read(edit self, test: Str, reading: Reading) -> Bool {
  @record(test, reading, bench().tests[test])
}

test "sample is set aside in the order of the tests, to the last microliter" {
  tube = tube_with(130, ["slow", "quick", "acid"])
  expect tube.tests["slow"] == :queued(Draw { ul: 100, dilution: 1 })
  expect tube.tests["quick"] == :finished(:failed(:not_enough_sample))
  expect tube.tests["acid"] == :queued(Draw { ul: 30, dilution: 1 })
  expect tube.spare_ul() == 0
}

test "a test that the analyzer doesn't offer takes no sample" {
  tube = tube_with(100, ["gold"])
  expect tube.tests["gold"] == :finished(:failed(:unknown_test))
  expect tube.is_finished() and tube.spare_ul() == 100
}

test "a tube is finished once its last test has been read" {
  var tube = tube_with(200, ["slow", "quick"])
  expect tube.draw("slow", :no_doubt).ul == 100 and tube.draw("quick", :no_doubt).ul == 40
  expect not tube.read("quick", :in_range(2.5))
  expect not tube.is_finished()
  expect not tube.read("slow", :in_range(50))
  expect tube.is_finished() and tube.drawn_ul == 140
  expect tube.tests["quick"] == :finished(:measured(2.5, 1))
}

// What follows a first reading of "slow" that's above the range. It can be diluted 5 or 20 times.
fn after_strong_reading(usable_ul: Microliters, tests: [Str] = ["slow"]) -> Progress {
  var tube = tube_with(usable_ul, tests)
  _ = tube.draw("slow", :no_doubt)
  _ = tube.read("slow", :above_range)
  tube.tests["slow"]
}

test "a repeat uses the mildest dilution that leaves enough for the highest" {
  expect after_strong_reading(125) == :queued(Draw { ul: 20, dilution: 5, is_repeat: true })
  expect after_strong_reading(124) == :queued(Draw { ul: 5, dilution: 20, is_repeat: true })
  expect after_strong_reading(120) == :queued(Draw { ul: 5, dilution: 20, is_repeat: true })
  expect after_strong_reading(119) == :queued(Draw { ul: 5, dilution: 20, is_repeat: true })
  expect after_strong_reading(105) == :queued(Draw { ul: 5, dilution: 20, is_repeat: true })
  expect after_strong_reading(104) == :finished(:failed(:above_range_and_not_enough_sample))
}

test "a repeat doesn't take the sample that another test is waiting for" {
  expect after_strong_reading(150, ["slow", "quick"])
    == :queued(Draw { ul: 5, dilution: 20, is_repeat: true })
}

test "dilutions needn't be listed in order" {
  assay = Assay { ..bench().tests["slow"], dilutions: [20, 2, 5, 5] }
  expect diluted_repeat(assay, 2, 100) == :queued(Draw { ul: 20, dilution: 5, is_repeat: true })
  expect diluted_repeat(assay, 1, 54) == :queued(Draw { ul: 20, dilution: 5, is_repeat: true })
}

test "a test that starts diluted has only that draw set aside, and tries no other" {
  var tube = Tube.new("A", 29)
  expect tube.order("slow", bench(), dilution: 5)
  expect tube.tests["slow"] == :queued(Draw { ul: 20, dilution: 5 })
  expect tube.spare_ul() == 9

  var short = Tube.new("B", 19)
  expect not short.order("slow", bench(), dilution: 5)
  expect short.outcome("slow") == :failed(:not_enough_sample) and short.may_hide_strength
}

// A tube whose test "slow" has been started at a dilution, and read.
fn after_diluted_start(
  dilution: Dilution,
  reading: Reading,
  usable_ul: Microliters = 500,
  carryover: Carryover = :no_doubt,
) -> Tube {
  var tube = Tube.new("A", usable_ul)
  _ = tube.order("slow", bench(), dilution)
  _ = tube.draw("slow", carryover)
  _ = tube.read("slow", reading)
  tube
}

test "a test that starts diluted gives its value however weak, or goes on to further dilutions" {
  expect after_diluted_start(20, :in_range(0)).outcome("slow") == :measured(0, 20)
  expect after_diluted_start(5, :above_range, 25).tests["slow"]
    == :queued(Draw { ul: 5, dilution: 20, is_repeat: true })
  expect after_diluted_start(5, :above_range, 24).outcome("slow")
    == :failed(:above_range_and_not_enough_sample)
  expect after_diluted_start(20, :above_range).outcome("slow") == :failed(:above_range)
}

test "a doubted test is repeated at its starting dilution, or else a further one" {
  (dilution, reading, usable_ul, progress): (Dilution, Reading, Microliters, Progress) = each(
    (5, :in_range(1), 500, :queued(Draw { ul: 20, dilution: 5, is_repeat: true })),
    (5, :in_range(1), 40, :queued(Draw { ul: 20, dilution: 5, is_repeat: true })),
    (5, :in_range(1), 39, :queued(Draw { ul: 5, dilution: 20, is_repeat: true })),
    (5, :in_range(1), 24, :finished(:failed(:doubted_and_not_enough_sample))),
    (20, :above_range, 500, :queued(Draw { ul: 5, dilution: 20, is_repeat: true })),
  )
  expect after_diluted_start(dilution, reading, usable_ul, :strong("S")).tests["slow"] == progress
}

test "a tube that starts diluted may hide its strength, casts no doubt, and keeps its value" {
  dilution: Dilution = each(1, 5, 20)
  reading: Concentration = each(0, 20, 50)
  tube = after_diluted_start(dilution, :in_range(reading))
  expect tube.may_hide_strength == (dilution > 1) and tube.carryover() == :no_doubt
  expect tube.outcome("slow") == :measured(reading, dilution)
}
