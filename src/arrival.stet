// A line of input, which announces one tube.
import json { Json }
import ./setup { Concentration, Volume }

// What's really in a sample, by the test that measures it. Only the simulator reads the values.
pub type Water = Map<Text, Concentration>

pub type ArrivalTime = Int where 0 <= it <= 1_000_000_000

pub data Arrival {
  id: Text,
  volume_ul: Volume,
  tests: Water,
  at: ArrivalTime = 0,  // The tube doesn't arrive before this second.
  is_urgent: Bool = false,
}
  where not id.is_blank(), "id can't be blank",
    not tests.is_empty(), "a tube needs at least one test"

pub Arrival is Json { is_urgent as "urgent" }

pub fn Arrival.parse(line: [u8]) -> Arrival { json.decode_strict<Arrival>(line) }

test "the tests keep their order" {
  arrival = Arrival.parse(`{"id":"A","volume_ul":99.5,"tests":{"z":1,"a":0.25}}`)
  expect arrival.tests.keys() == ["z", "a"] and arrival.volume_ul == 99.5 and arrival.at == 0
}

test "a line that isn't a whole tube is refused" {
  line = each(
    `{"id":" ","volume_ul":100,"tests":{"a":1}}`,
    `{"id":"A","volume_ul":-1,"tests":{"a":1}}`,
    `{"id":"A","volume_ul":100,"tests":{}}`,
    `{"id":"A","volume_ul":100,"tests":{"a":-1}}`,
    `{"id":"A","volume_ul":100,"tests":{"a":1,"a":2}}`,
    `{"id":"A","volume_ul":100,"tests":{"a":1},"at":-1}`,
    `{"id":"A","volume_ul":100,"tests":{"a":1},"ta":1}`,
    `{"id":"A","volume_ul":100,"tests":{"a":1},"urgent":"yes"}`,
    `{"id":"A","volume_ul":100`,
  )
  expect Arrival.parse(line) fails json.Error { .. }
}
