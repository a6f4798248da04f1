import json
import ./helpers { bench }
import ./simulator { Simulator }

with Analyzer = Simulator.new(bench())

// `tests` is what goes between the braces of the JSON object.
fn arrival(id: Str, volume_ul: Int, tests: Str) -> Arrival {
  Arrival.parse("\{\"id\":\"{id}\",\"volume_ul\":{volume_ul},\"tests\":\{{tests}}}")
}

// Loads the tubes together, and runs until nothing is left to do.
fn run(arrivals: [Arrival]) -> List<Event> {
  var controller = Controller.new(bench())
  for each in arrivals { controller.load(each) }
  while controller.next_step_at() is not none { controller.step() }
  expect controller.rack.is_empty()
  controller.take_events()
}

// The instrument's actions, each with its time.
fn timeline(events: [Event]) -> List<Text> {
  events.filter_map(event => match event.what.value {
    :wash => "{event.at} wash"
    :dosed(dose) => "{event.at} dose {dose.tube} {dose.test} {dose.ul}"
    :read(reading) => "{event.at} read {reading.tube} {reading.test}"
    :ejected(ejected) => "{event.at} eject {ejected.tube}"
    else => none
  })
}

fn results(events: [Event], tube: Str) -> Text {
  for event in events {
    if event.what.value is :ejected(ejected) and ejected.tube == tube {
      return json.encode(ejected.results)
    }
  }

  panic("the tube wasn't ejected")
}

test "reactions overlap, and each tube leaves after its last reading" {
  events = run([arrival("A", 500, `"slow":12.5,"quick":1`), arrival("B", 500, `"quick":2`)])
  expect timeline(events) == [
    "0 dose A slow 100",
    "2 dose A quick 40",
    "5 dose B quick 40",
    "17 read A quick",
    "20 read B quick",
    "20 eject B",
    "65 read A slow",
    "65 eject A",
  ]
  expect results(events, "A")
    == `{"slow":{"value":12.500,"dilution":1},"quick":{"value":1.000,"dilution":1}}`
}

test "a tube that can't be tested leaves at once, with the reasons" {
  events = run([arrival("A", 109, `"slow":1,"gold":1`)])
  expect timeline(events) == ["0 eject A"]
  expect results(events, "A")
    == `{"slow":{"reason":"not_enough_sample"},"gold":{"reason":"unknown_test"}}`
}

fn pipette_work(events: [Event]) -> List<Text> {
  timeline(events).filter(line => line.contains("dose") or line.contains("wash"))
}

test "incompatible tests have a wash between them, in either order" {
  events = run([arrival("A", 500, `"slow":1,"acid":1`), arrival("B", 500, `"slow":1`)])
  expect pipette_work(events)
    == ["0 dose A slow 100", "2 wash", "7 dose A acid 30", "9 wash", "14 dose B slow 100"]
}

test "a harmless test in between doesn't stand in for the wash" {
  events = run([arrival("A", 500, `"acid":1,"quick":1,"slow":1`)])
  expect pipette_work(events)
    == ["0 dose A acid 30", "2 dose A quick 40", "4 wash", "9 dose A slow 100"]
}

test "a strong sample is diluted further until it can be read" {
  events = run([arrival("A", 500, `"slow":600`)])
  expect timeline(events) == [
    "0 dose A slow 100", "65 read A slow", "65 wash", "70 dose A slow 20", "135 read A slow",
    "135 wash", "140 dose A slow 5", "205 read A slow", "205 eject A",
  ]
  expect results(events, "A") == `{"slow":{"value":600.000,"dilution":20}}`
}

test "a sample that's too strong for every dilution gets a reason" {
  events = run([arrival("A", 500, `"quick":41,"acid":11`)])
  expect results(events, "A")
    == `{"quick":{"reason":"above_range"},"acid":{"reason":"above_range"}}`
}

test "a repeat goes ahead of waiting tests, with a wash on each side" {
  events = run([
    arrival("A", 500, `"quick":20`),
    arrival("B", 500, `"acid":1,"slow":1`),
    arrival("C", 500, `"acid":1,"quick":1`),
  ])
  expect pipette_work(events).first_items(10) == [
    "0 dose A quick 40", "2 dose B acid 30", "4 wash", "9 dose B slow 100", "11 wash",
    "16 dose C acid 30", "18 wash", "23 dose A quick 10", "25 wash", "30 dose C quick 40",
  ]
}
