import ./helpers { bench }
import ./setup { Concentration }

with Analyzer = Simulator.new(bench())

// The test "slow" takes 100 microliters and 60 seconds, and reads up to 50.
fn reading_of(concentration: Concentration, ul: Microliters, reaction_seconds: Time) -> Reading {
  Analyzer.wash()
  unwashed_reading_of(concentration, ul, reaction_seconds, "A")
}

fn unwashed_reading_of(
  concentration: Concentration,
  ul: Microliters,
  reaction_seconds: Time,
  id: Str,
) -> Reading {
  job = Job { tube: id, test: "slow" }
  Analyzer.load(Arrival { id, volume_ul: 500, tests: Map.of_pairs([("slow", concentration)]) })
  Analyzer.dose(job, ul, 0)
  Analyzer.measure(job, 2 + reaction_seconds)
}

test "a full draw that's read on time gives the true value, up to the top of the range" {
  expect reading_of(12.345, 100, 60) == :in_range(12.345)
  expect reading_of(50, 100, 60) == :in_range(50)
  expect reading_of(50.001, 100, 60) == :above_range
}

test "a smaller draw reads lower, and a late reading higher" {
  expect reading_of(200, 20, 60) == :in_range(40)
  expect reading_of(30, 100, 61) == :in_range(30.5)
}

test "a hundredth of one tube is carried into each draw from the next, until a wash" {
  expect reading_of(900, 100, 60) == :above_range
  expect unwashed_reading_of(1, 100, 60, "B") == :in_range(10)
  expect unwashed_reading_of(1, 100, 60, "B") == :in_range(10)
  Analyzer.wash()
  expect unwashed_reading_of(1, 100, 60, "B") == :in_range(1)
}
