import json
import random
import ./audit { check_run }
import ./generate { random_arrivals, random_concentration, random_setup, random_start, retimed }
import ./helpers { bench, demo }
import ./setup { Concentration, Dilution, Microliters, Volume }
import ./simulator { Simulator }
import ./tube { Reading }

// `tests` is what goes between the braces of the JSON object.
fn arrival(id: Str, volume_ul: Int, tests: Str, at: Int = 0) -> Arrival {
  Arrival.parse("\{\"id\":\"{id}\",\"volume_ul\":{volume_ul},\"tests\":\{{tests}},\"at\":{at}}")
}

fn urgent(id: Str, volume_ul: Int, tests: Str, at: Int = 0) -> Arrival {
  Arrival { ..arrival(id, volume_ul, tests, at), is_urgent: true }
}

fn starting_at(dilution: Dilution, test: Str, take tube: Arrival) -> Arrival {
  tube.dilutions[test] = dilution
  tube
}

// Loads each tube as soon as it can, and runs until nothing is left to do.
fn feed(arrivals: [Arrival], setup: Setup) -> List<Event> {
  var controller = Controller.new(setup)
  for each in arrivals {
    while controller.next_step_at() is some(due) and due < each.at { controller.step() }
    controller.idle_until(each.at)
    while not controller.has_room_for(each) or controller.rack.has(each.id) { controller.step() }
    controller.load(each)
  }

  while controller.next_step_at() is not none { controller.step() }
  controller.take_events()
}

// Feeds the tubes to the simulator, and audits the run.
fn run(arrivals: [Arrival], setup: Setup = bench()) -> List<Event> {
  with Analyzer = Simulator.new(setup) {
    events = feed(arrivals, setup)
    check_run(setup, arrivals, events)
    events
  }
}

// The instrument's actions, each with its time.
fn timeline(events: [Event]) -> List<Text> {
  events.filter_map(event => match event.what.value {
    :wash => "{event.at} wash"
    :dosed(dose) => "{event.at} dose {dose.tube} {dose.test} {dose.ul}"
    :read(reading) => "{event.at} read {reading.tube} {reading.test}"
    :doubted(doubt) => "{event.at} doubt {doubt.tube} {doubt.test} after {doubt.after}"
    :result(settled) => "{event.at} result {settled.tube} {settled.test}"
    :ejected(ejected) => "{event.at} eject {ejected.tube}"
    else => none
  })
}

fn results(events: [Event], tube: Str) -> Text {
  for event in events {
    if event.what.value is :ejected(ejected) and ejected.tube == tube {
      return json.encode(ejected.results)
    }
  }

  panic("the tube wasn't ejected")
}

test "reactions overlap, and a tube stays until the one before it has been read" {
  events = run([arrival("A", 500, `"slow":12.5,"quick":1`), arrival("B", 500, `"quick":2`)])
  expect timeline(events) == [
    "0 dose A slow 100",
    "2 dose A quick 40",
    "5 dose B quick 40",
    "17 read A quick",
    "20 read B quick",
    "65 read A slow",
    "65 eject A",
    "65 eject B",
  ]
  expect results(events, "A")
    == `{"slow":{"value":12.500,"dilution":1},"quick":{"value":1.000,"dilution":1}}`
}

test "a tube that can't be tested leaves at once, with the reasons" {
  events = run([arrival("A", 109, `"slow":1,"gold":1`)])
  expect timeline(events) == ["0 eject A"]
  expect results(events, "A")
    == `{"slow":{"reason":"not_enough_sample"},"gold":{"reason":"unknown_test"}}`
}

fn pipette_work(events: [Event]) -> List<Text> {
  timeline(events).filter(line => line.contains("dose") or line.contains("wash"))
}

test "incompatible tests have a wash between them, in either order" {
  events = run([arrival("A", 500, `"slow":1,"acid":1`), arrival("B", 500, `"slow":1`)])
  expect pipette_work(events)
    == ["0 dose A slow 100", "2 wash", "7 dose A acid 30", "9 wash", "14 dose B slow 100"]
}

test "a harmless test in between doesn't stand in for the wash" {
  events = run([arrival("A", 500, `"acid":1,"quick":1,"slow":1`)])
  expect pipette_work(events)
    == ["0 dose A acid 30", "2 dose A quick 40", "4 wash", "9 dose A slow 100"]
}

test "a strong sample is diluted further until it can be read" {
  events = run([arrival("A", 500, `"slow":600`)])
  expect timeline(events) == [
    "0 dose A slow 100", "65 read A slow", "65 wash", "70 dose A slow 20", "135 read A slow",
    "135 wash", "140 dose A slow 5", "205 read A slow", "205 eject A",
  ]
  expect results(events, "A") == `{"slow":{"value":600.000,"dilution":20}}`
}

// The microliters of each dose from a tube.
fn draws(events: [Event], tube: Str) -> List<Int> {
  events.filter_map(event => {
    if event.what.value is :dosed(dose) and dose.tube == tube { Int(dose.ul) } else { none }
  })
}

test "a mild dilution doesn't use up the sample that a further one needs" {
  expect results(run([arrival("A", each(129, 130), `"slow":600`)]), "A")
    == `{"slow":{"value":600.000,"dilution":20}}`
}

// Nitrate's repeat leaves 5 µl, and iron's takes them while that's reacting.
test "nothing is set aside for the highest dilution, so another test's repeat may use it" {
  var setup = demo()
  setup.tests["iron"].reaction_seconds = 400
  events = run([arrival("A", 235, `"nitrate":600,"iron":6`)], setup)
  expect draws(events, "A") == [100, 60, 20, 5]
  expect results(events, "A")
    == `{"nitrate":{"reason":"above_range_and_not_enough_sample"},"iron":{"value":6.000,"dilution":12}}`
}

test "a sample that's too strong for every dilution gets a reason" {
  events = run([arrival("A", 500, `"quick":41,"acid":11`)])
  expect results(events, "A")
    == `{"quick":{"reason":"above_range"},"acid":{"reason":"above_range"}}`
}

test "a repeat goes ahead of waiting tests, with a wash on each side" {
  events = run([
    arrival("A", 500, `"quick":20`),
    arrival("B", 500, `"acid":1,"slow":1`),
    arrival("C", 500, `"acid":1,"quick":1`),
  ])
  expect pipette_work(events).first_items(10) == [
    "0 dose A quick 40", "2 dose B acid 30", "4 wash", "9 dose B slow 100", "11 wash",
    "16 dose C acid 30", "18 wash", "23 dose A quick 10", "25 wash", "30 dose C quick 40",
  ]
}

test "a strong reading calls back a result that was read long before it" {
  events = run([arrival("A", 104, `"acid":11`), arrival("B", 500, `"quick":1`)])
  expect timeline(events) == [
    "0 dose A acid 30",
    "2 dose B quick 40",
    "17 read B quick",
    "25 read A acid",
    "25 doubt B quick after A",
    "25 eject A",
    "25 wash",
    "30 dose B quick 40",
    "45 read B quick",
    "45 eject B",
  ]
}

test "every draw from the next tube is doubted, and none from the one after" {
  events = run([
    arrival("A", 500, `"slow":900`),
    arrival("B", 500, `"slow":1,"quick":2`),
    arrival("C", 500, `"slow":3`),
  ])
  expect timeline(events).filter(line => line.contains("doubt"))
    == ["65 doubt B slow after A", "65 doubt B quick after A"]
  expect results(events, "B")
    == `{"slow":{"value":1.000,"dilution":1},"quick":{"value":2.000,"dilution":1}}`
}

test "a doubted test is repeated in full if that fits, or else at the mildest dilution that does" {
  (volume_ul, dilution) = each((210, 1), (209, 5), (130, 5), (129, 20), (115, 20))
  events = run([arrival("A", 500, `"slow":900`), arrival("B", volume_ul, `"slow":1`)])
  expect results(events, "B") == "\{\"slow\":\{\"value\":1.000,\"dilution\":{dilution}}}"
}

test "a test that was read before it was doubted is diluted too" {
  events = run([arrival("A", 104, `"acid":11`), arrival("B", 60, `"quick":1`)])
  expect pipette_work(events)[2..] == ["25 wash", "30 dose B quick 10"]
  expect results(events, "B") == `{"quick":{"value":1.000,"dilution":4}}`
}

test "a doubted test that read above the range leaves enough for its highest dilution" {
  events = run([arrival("A", 500, `"slow":900`), arrival("B", 130, `"slow":600`)])
  expect draws(events, "B") == [100, 5]
  expect results(events, "B") == `{"slow":{"value":600.000,"dilution":20}}`
}

test "a doubted reading above the range is withheld too, if no draw fits" {
  events = run([arrival("A", 600, `"nitrate":200`), arrival("B", 154, `"nitrate":70`)], demo())
  expect results(events, "B") == `{"nitrate":{"reason":"doubted_and_not_enough_sample"}}`
}

test "a wash between two tubes leaves no doubt, and nothing to wait for" {
  events = run([arrival("A", 500, `"slow":900`), arrival("B", 500, `"acid":1`)])
  expect timeline(events).has("32 eject B")
  expect not timeline(events).any(line => line.contains("doubt"))
}

test "the pipette is washed after a tube that's known to be strong, even for one with its id" {
  events = run([arrival("A", 110, `"slow":900`), arrival("A", 110, `"slow":1`)])
  expect pipette_work(events) == ["0 dose A slow 100", "65 wash", "70 dose A slow 100"]
}

test "a weak sample that carryover pushed above the range is repeated, even with no dilution" {
  events = run([arrival("A", 500, `"acid":5000`), arrival("B", 500, `"acid":1`)])
  expect results(events, "A") == `{"acid":{"reason":"above_range"}}`
  expect results(events, "B") == `{"acid":{"value":1.000,"dilution":1}}`
}

// B is booked at 13, and the reader puts its dose off until 15, which is when A reads strong.
test "a draw that was booked before the last tube read strong is doubted as it's made" {
  events = run([arrival("A", 500, `"quick":20,"acid":1`), arrival("B", 500, `"quick":1`, at: 13)])
  expect timeline(events).first_items(5) == [
    "0 dose A quick 40",
    "2 dose A acid 30",
    "15 read A quick",
    "15 dose B quick 40",
    "15 doubt B quick after A",
  ]
  expect results(events, "B") == `{"quick":{"value":1.000,"dilution":1}}`
}

test "a reading wins a tie with a booking, so its repeat goes first and nothing is doubted" {
  events = run([arrival("A", 500, `"quick":20`), arrival("B", 500, `"quick":1`, at: 15)])
  expect pipette_work(events)
    == ["0 dose A quick 40", "15 wash", "20 dose A quick 10", "22 wash", "27 dose B quick 40"]
}

test "a doubted test's repeat goes ahead of waiting tests" {
  events = run([
    arrival("A", 104, `"acid":11`),
    arrival("B", 500, `"quick":1`),
    arrival("C", 500, `"slow":1`, at: 25),
  ])
  expect pipette_work(events)[2..]
    == ["25 wash", "30 dose B quick 40", "32 wash", "37 dose C slow 100"]
}

// B's and C's repeats are both called for while the pipette is busy with A's.
test "repeats are dosed in the order that they were called for" {
  events = run(["A", "B", "C"].map(id => arrival(id, 500, `"quick":20`)))
  expect pipette_work(events).filter(line => line.ends_with(" 10"))
    == ["20 dose A quick 10", "27 dose B quick 10", "34 dose C quick 10"]
}

test "a strong sample that's too short to be read as one doesn't taint the next" {
  events = run([arrival("A", 60, `"slow":900,"quick":1`), arrival("B", 500, `"slow":1`)])
  expect results(events, "B") == `{"slow":{"value":1.000,"dilution":1}}`
}

test "the wash for a skipped test follows all the tube's doses, and is shared with any other" {
  events = run([arrival("A", 80, `"slow":1,"quick":1,"acid":1`), arrival("B", 500, `"slow":1`)])
  expect pipette_work(events)
    == ["0 dose A quick 40", "2 dose A acid 30", "4 wash", "9 dose B slow 100"]
}

test "an urgent tube cuts in between a routine tube's tests, after a wash" {
  events = run([arrival("A", 500, `"slow":900,"quick":1`), urgent("S", 500, `"quick":2`, at: 1)])
  expect pipette_work(events)[..4]
    == ["0 dose A slow 100", "2 wash", "7 dose S quick 40", "10 dose A quick 40"]

  // It doesn't wait to hear that A is strong.
  expect timeline(events).has("22 eject S")
}

test "a routine dose that's booked stays ahead of an urgent tube" {
  events = run([arrival("A", 500, `"slow":1,"acid":1`), urgent("S", 500, `"quick":2`, at: 3)])
  expect pipette_work(events)
    == ["0 dose A slow 100", "2 wash", "7 dose A acid 30", "9 wash", "14 dose S quick 40"]
}

test "the wash for an urgent tube is made after a routine one has left, even one with its id" {
  events = run([
    arrival("A", 500, `"quick":1`),
    urgent("A", 500, `"quick":1`, at: 100),
    urgent("B", 500, `"quick":1`, at: 200),
    arrival("C", 500, `"quick":1`, at: 300),
  ])
  expect pipette_work(events) == [
    "0 dose A quick 40",
    "100 wash",
    "105 dose A quick 40",
    "200 dose B quick 40",
    "300 dose C quick 40",
  ]
}

// A's repeat is called for at 15 and S1's at 22, while the pipette is busy until 23. S2's acid
// follows S1, so it's doubted, and its repeat is called for once A's has been booked.
test "urgent repeats, urgent first attempts, routine repeats and then the rest are booked" {
  events = run(
    [
      arrival("A", 500, `"quick":20`),
      urgent("S1", 500, `"quick":20`, at: 1),
      arrival("B", 500, `"slow":1,"acid":1,"quick":1`, at: 14),
      urgent("S2", 500, `"acid":1,"slow":1,"quick":1`, at: 14),
    ],
    Setup { ..bench(), rack_positions: 4 },
  )
  expect pipette_work(events).filter_map(line => line.cut_text(" dose ").1)[2..9] == [
    "S2 acid 30", "S2 slow 100", "S1 quick 10", "S2 quick 40", "A quick 10", "S2 acid 30",
    "B slow 100",
  ]
}

test "a strong urgent tube casts doubt on the remaining draws of the tube that it interrupted" {
  events = run([arrival("A", 500, `"quick":1,"slow":1`), urgent("S", 500, `"slow":200`, at: 1)])
  expect timeline(events).filter(line => line.contains("doubt")) == ["72 doubt A slow after S"]
  expect results(events, "A")
    == `{"quick":{"value":1.000,"dilution":1},"slow":{"value":1.000,"dilution":1}}`
}

test "an urgent test that isn't run is printed as its tube is loaded" {
  expect timeline(run([urgent("S", 109, `"slow":1,"gold":1`)]))
    == ["0 result S slow", "0 result S gold", "0 eject S"]
}

test "an urgent result is printed when it's final, and the test that was just read comes first" {
  events = run([urgent("S1", 500, `"slow":1,"quick":1`), urgent("S2", 500, `"quick":1,"gold":1`)])
  expect timeline(events).filter(line => not line.contains("dose")) == [
    "0 result S2 gold", "17 read S1 quick", "17 result S1 quick", "20 read S2 quick",
    "65 read S1 slow", "65 result S1 slow", "65 result S2 quick", "65 eject S1", "65 eject S2",
  ]
}

// S2's quick is read before its acid, and neither can be repeated.
test "results that a doubt settles follow all the doubts, in their tube's order" {
  setup = Setup { ..bench(), incompatible: [] }
  events = run([urgent("S1", 110, `"slow":900`), urgent("S2", 80, `"acid":1,"quick":1`)], setup)
  expect timeline(events).filter(line => line.starts_with("65 ")) == [
    "65 read S1 slow",
    "65 doubt S2 acid after S1",
    "65 doubt S2 quick after S1",
    "65 result S1 slow",
    "65 result S2 acid",
    "65 result S2 quick",
    "65 eject S1",
    "65 eject S2",
  ]
}

// Its reading is in range, but it would add 0.8 to B's value, or 0.1 if it's barely too strong.
test "a strong tube that starts diluted is followed by a wash, casts no doubt and keeps its value" {
  (nitrate, value) = each(("400", "400.000"), ("50.001", "50.000"))
  outfall = starting_at(20, "nitrate", arrival("A", 500, "\"nitrate\":{nitrate}"))
  events = run([outfall, arrival("B", 500, `"nitrate":1`)], demo())
  expect pipette_work(events) == ["0 dose A nitrate 5", "6 wash", "16 dose B nitrate 100"]
  expect results(events, "A") == "\{\"nitrate\":\{\"value\":{value},\"dilution\":20}}"
  expect results(events, "B") == `{"nitrate":{"value":1.000,"dilution":1}}`
}

test "the pipette is washed after it even if it has left, whatever the next tube's id" {
  outfall = starting_at(20, "nitrate", arrival("A", 500, `"nitrate":400`))
  id = each("A", "B")
  events = run([outfall, arrival(id, 500, `"nitrate":1`, at: 400)], demo())
  expect pipette_work(events) == ["0 dose A nitrate 5", "400 wash", "410 dose {id} nitrate 100"]
}

test "a weak tube that starts diluted is washed after too, once all its doses are made" {
  weak = starting_at(20, "nitrate", arrival("B", 500, `"nitrate":49.9,"iron":1`))
  events = run([arrival("A", 500, `"iron":1`), weak, arrival("C", 500, `"iron":1`)], demo())
  expect pipette_work(events) == [
    "0 dose A iron 60", "6 dose B nitrate 5", "12 dose B iron 60", "18 wash", "28 dose C iron 60",
  ]
}

test "a starting dilution of 1 calls for no wash" {
  plain = starting_at(1, "nitrate", arrival("A", 500, `"nitrate":1`))
  events = run([plain, arrival("B", 500, `"iron":1`)], demo())
  expect pipette_work(events) == ["0 dose A nitrate 100", "6 dose B iron 60"]
}

test "the rules hold for any timings and any stream of tubes" (seed: Int) {
  var rng = random.new(seed)
  setup = retimed(edit rng, bench())
  _ = run(random_arrivals(edit rng, setup, 30), setup)
}

test "the rules hold for any dilutions and incompatible pairs, and when ids recur" (seed: Int) {
  var rng = random.new(seed)
  setup = random_setup(edit rng)
  _ = run(random_arrivals(edit rng, setup, 30), setup)
}

test "a fuller tube with one test never gets a worse answer" (seed: Int, is_diluted: Bool) {
  var rng = random.new(seed)
  setup = Setup { ..random_setup(edit rng), dead_volume_ul: 0 }
  assay = setup.tests["a"]
  truth = random_concentration(edit rng, assay, may_be_strong: true)
  start = if is_diluted { random_start(edit rng, assay) } else { 1 }

  // Half of the runs have a strong tube first, which may cast doubt.
  strong = Arrival { id: "S", volume_ul: 1000, tests: Map.of_pairs([("b", Concentration(100))]) }
  before: List<Arrival> = if rng.below(2) == 0 { [] } else { [strong] }
  var has_had_value = false
  for ul in assay.sample_ul / start..=3 * assay.sample_ul {
    tube = Arrival {
      id: "A",
      volume_ul: Volume.units(1000 * ul),
      tests: Map.of_pairs([("a", truth)]),
      dilutions: Map.of_pairs([("a", start)]),
    }

    has_value = results(run(before + [tube], setup), "A").contains("value")
    expect has_value or not has_had_value
    has_had_value = has_value
  }
}

// Unlike the simulator's, its readings needn't agree with each other. Those whose places are in
// `above_range` are above the range, and the rest are 1.
type Erratic { above_range: List<Int>, readings: Int = 0 }

Erratic is Analyzer {
  fn load(self, _arrival: Arrival) {}
  fn wash(self) {}
  fn dose(self, _job: Job, _ul: Microliters, _began_at: Time) {}
  fn eject(self, _tube: Tube) {}

  fn measure(edit self, _job: Job, _began_at: Time) -> Reading {
    @readings += 1
    if @above_range.has(@readings - 1) { :above_range } else { :in_range(1) }
  }
}

// An urgent tube leaves with just what was printed early, and a routine one had nothing printed.
fn expect_early_results_to_stand(events: [Event]) {
  var early = Map<Text, Map<Text, TestResult>>()
  for event in events {
    match event.what.value {
      :loaded(loaded) if loaded.urgent == true => early[loaded.tube] = Map()
      :result(settled) => {
        expect not early[settled.tube].has(settled.test)
        early[settled.tube][settled.test] = settled.outcome.value
      }
      :ejected(ejected) => if early.swap_remove(ejected.tube) is some(printed) {
        expect printed == ejected.results
      }
      else => {}
    }
  }
}

test "every tube leaves, whatever the analyzer reads" (seed: Int) {
  var rng = random.new(seed)
  setup = random_setup(edit rng)
  arrivals = random_arrivals(edit rng, setup, 30)
  odds = 1 + rng.below(8)
  with Analyzer = Erratic {
    above_range: List.filled_by(rng.below(200), _ => rng.below(50 * odds)),
  } {
    events = feed(arrivals, setup)
    ejected = events.filter_map(event => {
      if event.what.value is :ejected(ejected) { copy ejected.tube } else { none }
    })

    expect ejected.sorted() == arrivals.map(each => each.id).sorted()
    expect_early_results_to_stand(events)
  }
}

// This and the tests below show limits that README.md gives.
test "a tube doesn't wait for the repeat of a doubted tube before it" {
  with Analyzer = Erratic { above_range: [0, 3] } {
    events = feed(["A", "B", "C"].map(id => arrival(id, 70, `"acid":1`)), bench())
    expect timeline(events).filter(line => line.contains("eject"))
      == ["25 eject A", "31 eject C", "58 eject B"]
    expect results(events, "B") == `{"acid":{"reason":"above_range"}}`
    expect results(events, "C") == `{"acid":{"value":1.000,"dilution":1}}`
  }
}

test "a doubted test's repeat can leave nothing to dilute, if it reads above the range after all" {
  with Analyzer = Erratic { above_range: [0, 2] } {
    events = feed([arrival("A", 110, `"slow":1`), arrival("B", 130, `"slow":1`)], bench())
    expect draws(events, "B") == [100, 20]
    expect results(events, "B") == `{"slow":{"reason":"above_range_and_not_enough_sample"}}`
  }
}

test "a draw that's sure to be doubted is still made if it was booked, even with none to spare" {
  events = run([arrival("A", 500, `"quick":20,"acid":1`), arrival("B", 50, `"quick":1`, at: 13)])
  expect timeline(events)[2..4] == ["15 read A quick", "15 dose B quick 40"]
  expect results(events, "B") == `{"quick":{"reason":"doubted_and_not_enough_sample"}}`
}
