import ./helpers { bench }

test "the tests keep their order" {
  arrival = Arrival.parse(`{"id":"A","volume_ul":99.5,"tests":{"z":1,"a":0.25}}`, bench())
  expect arrival.tests.keys() == ["z", "a"] and arrival.volume_ul == 99.5 and arrival.at == 0
}

test "a line that isn't a whole tube is refused" {
  line = each(
    `{"id":" ","volume_ul":100,"tests":{"a":1}}`,
    `{"id":"A","volume_ul":-1,"tests":{"a":1}}`,
    `{"id":"A","volume_ul":100,"tests":{}}`,
    `{"id":"A","volume_ul":100,"tests":{"a":-1}}`,
    `{"id":"A","volume_ul":100,"tests":{"a":1,"a":2}}`,
    `{"id":"A","volume_ul":100,"tests":{"a":1},"at":-1}`,
    `{"id":"A","volume_ul":100,"tests":{"a":1},"ta":1}`,
    `{"id":"A","volume_ul":100,"tests":{"a":1},"urgent":"yes"}`,
    `{"id":"A","volume_ul":100`,
  )
  expect Arrival.parse(line, bench()) fails json.Error { .. }
}
