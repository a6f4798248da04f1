// These tests run the worker with an output that's slow or fills up, which a scenario can't play.
import json
import random
import system { FakeStdin }
import unix { FakeStderr, Stderr }
import ./analyzer { Analyzer }
import ./generate { random_lines, random_setup }
import ./helpers { bench }
import ./simulator { Simulator }
import ./transcript { check_output }

// Each write takes a second. The one that goes past `room` bytes is cut there, and fails.
type SlowStdout { room: Size = Size.largest(), kept: List<u8> = [] }

SlowStdout is Stdout {
  fn write(self, _data: [u8]) { panic("the worker's writes aren't buffered") }
  fn flush(self) -> Stdout.flush { :done }

  fn write_unbuffered(edit self, data: [u8], _more_ms: Int) -> Stdout.write_unbuffered {
    _ = tasks.sleep(1s)
    @kept.extend(data)
    if @kept.size <= @room { return :done }
    @kept.truncate(@room)
    :failed(:full)
  }
}

// What a run printed. `writes` counts its writes to standard output, including one that failed.
data Printed { before_stop: Text, after_stop: Text, stderr: Text, writes: Size }

fn Printed.stdout(self) -> Text { @before_stop + @after_stop }

// Stops an instant run during the write that follows `writes` others.
fn run_and_stop(setup: Setup, input: Str, writes: Size, room: Size = Size.largest()) -> Printed {
  with Analyzer = Simulator.new(setup),
      Stdin = FakeStdin.new(input),
      Stdout = SlowStdout { room },
      Stderr = FakeStderr.new() {
    earlier = Stdout.write_unbuffered.calls.size  // The list goes on from one run to the next.
    _ = tasks.cancel_when(
      () => run(setup, :instant),
      () => {
        while Stdout.write_unbuffered.calls.size <= earlier + writes
          and tasks.sleep(300ms) is :woke {}
      },
    )

    calls = Stdout.write_unbuffered.calls[earlier..]
    before = min(calls.first_items(writes + 1).sum(call => call.args.data.size), Stdout.kept.size)
    Printed {
      before_stop: Stdout.kept[..before].utf8_lossy(),
      after_stop: Stdout.kept[before..].utf8_lossy(),
      stderr: Stderr.bytes.utf8_lossy(),
      writes: calls.size,
    }
  }
}

test "a stop that comes as an ejection is printed turns away the tube that waited for its place" {
  input = """
    \{"id":"A","volume_ul":200,"tests":\{"quick":1}}
    \{"id":"B","volume_ul":200,"tests":\{"quick":1}}
    """
  printed = run_and_stop(Setup { ..bench(), rack_positions: 1 }, input + "\n", writes: 3)
  expect printed.before_stop.contains(`"event":"ejected"`)
  expect printed.after_stop.lines() == [
    `{"event":"stopping","at":15}`,
    `{"event":"rejected","at":15,"line":2,"tube":"B","reason":"the feeder was stopped"}`,
  ]
}

test "whichever write a stop comes in, no tube is loaded after it, and the rules hold" (seed: Int) {
  var rng = random.new(seed)
  setup = random_setup(edit rng)
  lines = random_lines(edit rng, setup, longest_pause: 0)
  printed = run_and_stop(setup, lines.map(line => line.text()).join(""), rng.below(120))
  later = printed.after_stop.lines().map(line => json.decode_strict<Event>(line))
  expect later.all(event => event.what.value is not :loaded(_))

  stopping = later.first_where(event => event.what.value is :stopping)
  expect later.is_empty() or stopping is not none
  _ = check_output(setup, lines, printed.stdout(), stopping?.at)
}

// Leaves out a last line that was cut.
fn whole_ejections(output: Str) -> Text {
  lines = output.split('\n').list()
  lines[..lines.size - 1]
    .filter_map(line => {
      if line.starts_with(`{"event":"ejected"`) { "{line}\n" } else { none }
    })
    .join("")
}

// The test above audits the run that this one is compared with. A stop may come too, before or
// after the loss.
test "wherever the output is lost, the same tubes leave as after a stop there, each once" (
  seed: Int,
) {
  var rng = random.new(seed)
  setup = random_setup(edit rng)
  input = random_lines(edit rng, setup, longest_pause: 0).map(line => line.text()).join("")
  stop = if rng.below(2) == 0 { rng.below(120) } else { 1_000_000 }
  room = rng.below(run_and_stop(setup, input, stop).stdout().size)
  lost = run_and_stop(setup, input, stop, room)
  stopped = run_and_stop(setup, input, min(stop, lost.writes - 1))
  expect lost.stdout() == stopped.stdout().first_bytes(room)
  expect whole_ejections(lost.stdout()) + lost.stderr == whole_ejections(stopped.stdout())
}
