// A line of input, which announces one tube.
import format
import json { Json }
import ./setup { Concentration, Dilution, Setup, Volume }

// What's really in a sample, by the test that measures it. Only the simulator reads the values.
pub type Water = Map<Text, Concentration>

pub type ArrivalTime = Int where 0 <= it <= 1_000_000_000

pub data Arrival {
  id: Text,
  volume_ul: Volume,
  tests: Water,
  at: ArrivalTime = 0,  // The tube doesn't arrive before this second.
  is_urgent: Bool = false,
  dilutions: Map<Text, Dilution> = Map(),  // What some of its tests start at.
}
  where not id.is_blank(), "id can't be blank",
    not tests.is_empty(), "a tube needs at least one test"

pub Arrival is Json {
  is_urgent as "urgent"
  skip dilutions
}

// A line that has `dilute`. It's read apart, so that no other line's reason hints at that name.
pub data Diluted { tube: format.Flat<Arrival>, dilute: Map<Text, Dilution> }

pub Diluted is Json

pub data BadDilution {}

pub BadDilution is Shown {
  fn text(self) -> LogLine {
    "dilute names a test or a dilution that this tube cannot have"
  }
}

pub fn Arrival.parse(line: [u8]) -> Arrival {
  json.decode_strict<Arrival>(line) catch e {
    if has_dilute(line) { parse_diluted(line) } else { fail e }
  }
}

fn has_dilute(line: [u8]) -> Bool {
  options = json.Options { allow_duplicates: true, keep_deeper_raw: true }
  doc = json.parse_with(line, options) catch _ { return false }
  doc.root().get("dilute") is not none
}

fn parse_diluted(line: [u8]) -> Arrival {
  Diluted { tube, dilute } = json.decode_strict<Diluted>(line) catch e {
    // No test has a dilution such as 0 or 2.5.
    if e.cause is :invalid and e.logged_path() == "dilute.*" { fail BadDilution {} }
    fail e
  }

  Arrival { ..tube.value, dilutions: dilute }
}

pub fn Arrival.starting_dilution(self, test: Str) -> Dilution { @dilutions.get(test) else 1 }

pub fn Arrival.check_dilutions(self, setup: Setup) {
  claim succeeds == every test, dilution in @dilutions {
    @tests.has(test)
      and setup.tests.has(test)
      and (dilution == 1 or setup.tests[test].dilutions.has(dilution))
  }

  for test, dilution in @dilutions {
    if not (@tests.has(test) and setup.tests.get(test) is some(assay) and assay.allows(dilution)) {
      fail BadDilution {}
    }
  }
}

test "the tests keep their order" {
  arrival = Arrival.parse(`{"id":"A","volume_ul":99.5,"tests":{"z":1,"a":0.25}}`)
  expect arrival.tests.keys() == ["z", "a"] and arrival.volume_ul == 99.5 and arrival.at == 0
}

test "a line that isn't a whole tube is refused" {
  line = each(
    `{"id":" ","volume_ul":100,"tests":{"a":1}}`,
    `{"id":"A","volume_ul":-1,"tests":{"a":1}}`,
    `{"id":"A","volume_ul":100,"tests":{}}`,
    `{"id":"A","volume_ul":100,"tests":{"a":-1}}`,
    `{"id":"A","volume_ul":100,"tests":{"a":1,"a":2}}`,
    `{"id":"A","volume_ul":100,"tests":{"a":1},"at":-1}`,
    `{"id":"A","volume_ul":100,"tests":{"a":1},"ta":1}`,
    `{"id":"A","volume_ul":100,"tests":{"a":1},"urgent":"yes"}`,
    `{"id":"A","volume_ul":100`,
  )
  expect Arrival.parse(line) fails json.Error { .. }
}
