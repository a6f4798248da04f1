// Random analyzers and tubes. Every run is audited.
import random
import ../arrival { Arrival, Start }
import ../controller { results, run }
import ../generate { random_arrivals, random_concentration, random_setup, random_start, retimed }
import ../helpers { bench }
import ../setup { Concentration, Setup, Volume }

test "the rules hold for any timings and any stream of tubes" (seed: Int) {
  var rng = random.new(seed)
  setup = retimed(edit rng, bench())
  _ = run(random_arrivals(edit rng, setup, 30), setup)
}

test "the rules hold for any dilutions and incompatible pairs, and when ids recur" (seed: Int) {
  var rng = random.new(seed)
  setup = random_setup(edit rng)
  _ = run(random_arrivals(edit rng, setup, 30), setup)
}

test "a fuller tube with one test never gets a worse answer" (seed: Int, is_diluted: Bool) {
  var rng = random.new(seed)
  setup = Setup { ..random_setup(edit rng), dead_volume_ul: 0 }
  assay = setup.tests["a"]
  truth = random_concentration(edit rng, assay, may_be_strong: true)
  start = if is_diluted { random_start(edit rng, assay) } else { 1 }

  // Half of the runs have a strong tube first, which may cast doubt.
  strong = Arrival { id: "S", volume_ul: 1000, tests: Map.of_pairs([("b", Concentration(100))]) }
  before: List<Arrival> = if rng.below(2) == 0 { [] } else { [strong] }
  var has_had_value = false
  for ul in assay.sample_ul / start..=3 * assay.sample_ul {
    tube = Arrival {
      id: "A",
      volume_ul: Volume.units(1000 * ul),
      tests: Map.of_pairs([("a", truth)]),
      starts: Map.of_pairs([("a", Start { dilution: start })]),
    }

    has_value = results(run(before + [tube], setup), "A").contains("value")
    expect has_value or not has_had_value
    has_had_value = has_value
  }
}
