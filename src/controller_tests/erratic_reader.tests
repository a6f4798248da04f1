// What happens if the readings of one tube disagree with each other.
import random
import ../analyzer { Analyzer }
import ../arrival { Arrival }
import ../controller { draws, feed, results, routine, timeline }
import ../events { Event, TestResult }
import ../generate { random_arrivals, random_setup }
import ../helpers { bench }
import ../schedule { Job, Time }
import ../setup { Microliters }
import ../tube { Reading, Tube }

// Unlike the simulator's, its readings needn't agree with each other. Those whose places are in
// `above_range` are above the range, and the rest are 1.
type Erratic { above_range: List<Int>, readings: Int = 0 }

Erratic is Analyzer {
  fn load(self, _arrival: Arrival) {}
  fn wash(self) {}
  fn dose(self, _job: Job, _ul: Microliters, _began_at: Time) {}
  fn eject(self, _tube: Tube) {}

  fn measure(edit self, _job: Job, _began_at: Time) -> Reading {
    @readings += 1
    if @above_range.has(@readings - 1) { :above_range } else { :in_range(1) }
  }
}

// An urgent tube leaves with just what was printed early, and a routine one had nothing printed.
fn expect_early_results_to_stand(events: [Event]) {
  var early = Map<Text, Map<Text, TestResult>>()
  for event in events {
    match event.what.value {
      :loaded(loaded) if loaded.urgent == true => early[loaded.tube] = Map()
      :result(settled) => {
        expect not early[settled.tube].has(settled.test)
        early[settled.tube][settled.test] = settled.outcome.value
      }
      :ejected(ejected) => if early.swap_remove(ejected.tube) is some(printed) {
        expect printed == ejected.results
      }
      else => {}
    }
  }
}

test "every tube leaves, whatever the analyzer reads" (seed: Int) {
  var rng = random.new(seed)
  setup = random_setup(edit rng)
  arrivals = random_arrivals(edit rng, setup, 30)
  odds = 1 + rng.below(8)
  with Analyzer = Erratic {
    above_range: List.filled_by(rng.below(200), _ => rng.below(50 * odds)),
  } {
    events = feed(arrivals, setup)
    ejected = events.filter_map(event => {
      if event.what.value is :ejected(ejected) { copy ejected.tube } else { none }
    })

    expect ejected.sorted() == arrivals.map(each => each.id).sorted()
    expect_early_results_to_stand(events)
  }
}

// This test and the next show limits that README.md gives.
test "a tube doesn't wait for the repeat of a doubted tube before it" {
  with Analyzer = Erratic { above_range: [0, 3] } {
    events = feed(["A", "B", "C"].map(id => routine(id, 70, `"acid":1`)), bench())
    expect timeline(events).filter(line => line.contains("eject"))
      == ["25 eject A", "31 eject C", "58 eject B"]
    expect results(events, "B") == `{"acid":{"reason":"above_range"}}`
    expect results(events, "C") == `{"acid":{"value":1.000,"dilution":1}}`
  }
}

test "a doubted test's repeat can leave nothing to dilute, if it reads above the range after all" {
  with Analyzer = Erratic { above_range: [0, 2] } {
    events = feed([routine("A", 110, `"slow":1`), routine("B", 130, `"slow":1`)], bench())
    expect draws(events, "B") == [100, 20]
    expect results(events, "B") == `{"slow":{"reason":"above_range_and_not_enough_sample"}}`
  }
}
