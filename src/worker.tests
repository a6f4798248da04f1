// These tests run the worker with a slow reader of its output, which a scenario can't play.
import json
import random
import system { FakeStdin }
import ./analyzer { Analyzer }
import ./generate { random_lines, random_setup }
import ./helpers { bench }
import ./simulator { Simulator }
import ./transcript { check_output }

// Each write takes a second.
type SlowStdout {}

SlowStdout is Stdout {
  fn write(self, _data: [u8]) { panic("the worker's writes aren't buffered") }
  fn flush(self) -> Stdout.flush { :done }

  fn write_unbuffered(self, _data: [u8], _more_ms: Int) -> Stdout.write_unbuffered {
    _ = tasks.sleep(1s)
    :done
  }
}

with Stdout = SlowStdout {}

// Stops an instant run during the write that follows `writes` others. Returns what was printed up
// to then, and what after.
fn run_and_stop(setup: Setup, input: Str, writes: Size) -> (Text, Text) {
  with Analyzer = Simulator.new(setup), Stdin = FakeStdin.new(input) {
    _ = tasks.cancel_when(
      () => run(setup, :instant),
      () => {
        while Stdout.write_unbuffered.calls.size <= writes and tasks.sleep(300ms) is :woke {}
      },
    )
  }

  written = Stdout.write_unbuffered.calls.map(call => call.args.data.utf8_lossy())
  before = written.first_items(writes + 1)
  (before.join(""), written[before.size..].join(""))
}

test "a stop that comes as an ejection is printed turns away the tube that waited for its place" {
  input = """
    \{"id":"A","volume_ul":200,"tests":\{"quick":1}}
    \{"id":"B","volume_ul":200,"tests":\{"quick":1}}
    """
  (before, after) = run_and_stop(Setup { ..bench(), rack_positions: 1 }, input + "\n", writes: 3)
  expect before.contains(`"event":"ejected"`)
  expect after.lines() == [
    `{"event":"stopping","at":15}`,
    `{"event":"rejected","at":15,"line":2,"tube":"B","reason":"the feeder was stopped"}`,
  ]
}

test "whichever write a stop comes in, no tube is loaded after it, and the rules hold" (seed: Int) {
  var rng = random.new(seed)
  setup = random_setup(edit rng)
  lines = random_lines(edit rng, setup, longest_pause: 0)
  (before, after) = run_and_stop(setup, lines.map(line => line.text()).join(""), rng.below(120))
  later = after.lines().map(line => json.decode_strict<Event>(line))
  expect later.all(event => event.what.value is not :loaded(_))

  stopping = later.first_where(event => event.what.value is :stopping)
  expect later.is_empty() or stopping is not none
  _ = check_output(setup, lines, before + after, stopping?.at)
}
