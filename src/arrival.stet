// A line of input, which announces one tube.
import json { Json }
import ./setup { Concentration, Dilution, Setup, Volume }

// What's really in a sample, by the test that measures it. Only the simulator reads the values.
pub type Water = Map<Text, Concentration>

pub type ArrivalTime = Int where 0 <= it <= 1_000_000_000

pub data Arrival {
  id: Text,
  volume_ul: Volume,
  tests: Water,
  at: ArrivalTime = 0,  // The tube doesn't arrive before this second.
  is_urgent: Bool = false,
  dilutions: Map<Text, Dilution> = Map(),  // What some of its tests start at.
}
  where not id.is_blank(), "id can't be blank",
    not tests.is_empty(), "a tube needs at least one test"

pub Arrival is Json {
  is_urgent as "urgent"
  dilutions as "dilute"
}

pub data BadDilution {}

pub BadDilution is Shown {
  fn text(self) -> LogLine {
    "dilute names a test or a dilution that this tube cannot have"
  }
}

pub fn Arrival.parse(line: [u8]) -> Arrival {
  json.decode_strict<Arrival>(line) catch e {
    // No test has a dilution such as 0 or 2.5.
    if e.cause is :invalid and e.logged_path() == "dilute.*" { fail BadDilution {} }
    fail e
  }
}

pub fn Arrival.starting_dilution(self, test: Str) -> Dilution { @dilutions.get(test) else 1 }

pub fn Arrival.check_dilutions(self, setup: Setup) {
  claim succeeds == every test, dilution in @dilutions {
    @tests.has(test)
      and setup.tests.has(test)
      and (dilution == 1 or setup.tests[test].dilutions.has(dilution))
  }

  for test, dilution in @dilutions {
    if not (@tests.has(test) and setup.tests.get(test) is some(assay) and assay.allows(dilution)) {
      fail BadDilution {}
    }
  }
}

test "the tests keep their order" {
  arrival = Arrival.parse(`{"id":"A","volume_ul":99.5,"tests":{"z":1,"a":0.25}}`)
  expect arrival.tests.keys() == ["z", "a"] and arrival.volume_ul == 99.5 and arrival.at == 0
}

test "a line that isn't a whole tube is refused" {
  line = each(
    `{"id":" ","volume_ul":100,"tests":{"a":1}}`,
    `{"id":"A","volume_ul":-1,"tests":{"a":1}}`,
    `{"id":"A","volume_ul":100,"tests":{}}`,
    `{"id":"A","volume_ul":100,"tests":{"a":-1}}`,
    `{"id":"A","volume_ul":100,"tests":{"a":1,"a":2}}`,
    `{"id":"A","volume_ul":100,"tests":{"a":1},"at":-1}`,
    `{"id":"A","volume_ul":100,"tests":{"a":1},"ta":1}`,
    `{"id":"A","volume_ul":100,"tests":{"a":1},"urgent":"yes"}`,
    `{"id":"A","volume_ul":100`,
  )
  expect Arrival.parse(line) fails json.Error { .. }
}
