// Helpers for running the controller, and its plainest runs. The rest of its tests are in
// controller_tests/, by topic.
import json
import ./arrival { Start }
import ./audit { check_run }
import ./helpers { bench }
import ./setup { Dilution }
import ./simulator { Simulator }

// `tests` is what goes between the braces of the JSON object.
pub fn routine(id: Str, volume_ul: Int, tests: Str, at: Int = 0) -> Arrival {
  line = "\{\"id\":\"{id}\",\"volume_ul\":{volume_ul},\"tests\":\{{tests}},\"at\":{at}}"
  Arrival.parse(line, bench())
}

pub fn urgent(id: Str, volume_ul: Int, tests: Str, at: Int = 0) -> Arrival {
  Arrival { ..routine(id, volume_ul, tests, at), is_urgent: true }
}

pub fn starting_at(dilution: Dilution, test: Str, take tube: Arrival) -> Arrival {
  tube.starts[test] = Start { dilution }
  tube
}

// Loads each tube as soon as it can, and runs until nothing is left to do.
pub fn feed(arrivals: [Arrival], setup: Setup) -> List<Event> {
  var controller = Controller.new(setup)
  for each in arrivals {
    while controller.next_step_at() is some(due) and due < each.at { controller.step() }
    controller.idle_until(each.at)
    while not controller.has_room_for(each) or controller.rack.has(each.id) { controller.step() }
    controller.load(each)
  }

  while controller.next_step_at() is not none { controller.step() }
  controller.take_events()
}

// Feeds the tubes to the simulator, and audits the run.
pub fn run(arrivals: [Arrival], setup: Setup = bench()) -> List<Event> {
  with Analyzer = Simulator.new(setup) {
    events = feed(arrivals, setup)
    check_run(setup, arrivals, events)
    events
  }
}

// The instrument's actions, each with its time.
pub fn timeline(events: [Event]) -> List<Text> {
  events.filter_map(event => match event.what.value {
    :wash => "{event.at} wash"
    :dosed(dose) => "{event.at} dose {dose.tube} {dose.test} {dose.ul}"
    :read(reading) => "{event.at} read {reading.tube} {reading.test}"
    :doubted(doubt) => "{event.at} doubt {doubt.tube} {doubt.test} after {doubt.after}"
    :result(settled) => "{event.at} result {settled.tube} {settled.test}"
    :ejected(ejected) => "{event.at} eject {ejected.tube}"
    else => none
  })
}

pub fn results(events: [Event], tube: Str) -> Text {
  for event in events {
    if event.what.value is :ejected(ejected) and ejected.tube == tube {
      return json.encode(ejected.results)
    }
  }

  panic("the tube wasn't ejected")
}

pub fn pipette_work(events: [Event]) -> List<Text> {
  timeline(events).filter(line => line.contains("dose") or line.contains("wash"))
}

// The microliters of each dose from a tube.
pub fn draws(events: [Event], tube: Str) -> List<Int> {
  events.filter_map(event => {
    if event.what.value is :dosed(dose) and dose.tube == tube { Int(dose.ul) } else { none }
  })
}

test "reactions overlap, and a tube stays until the one before it has been read" {
  events = run([routine("A", 500, `"slow":12.5,"quick":1`), routine("B", 500, `"quick":2`)])
  expect timeline(events) == [
    "0 dose A slow 100",
    "2 dose A quick 40",
    "5 dose B quick 40",
    "17 read A quick",
    "20 read B quick",
    "65 read A slow",
    "65 eject A",
    "65 eject B",
  ]
  expect results(events, "A")
    == `{"slow":{"value":12.500,"dilution":1},"quick":{"value":1.000,"dilution":1}}`
}

test "a tube that can't be tested leaves at once, with the reasons" {
  events = run([routine("A", 109, `"slow":1,"gold":1`)])
  expect timeline(events) == ["0 eject A"]
  expect results(events, "A")
    == `{"slow":{"reason":"not_enough_sample"},"gold":{"reason":"unknown_test"}}`
}
