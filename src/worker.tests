// These tests run the worker with an output that's slow or fills up, and look at what it leaves of
// its input. A scenario can do neither.
import exec { Exec }
import random { Rng }
import system { FakeStdin, FakeStdout }
import unix { FakeStderr, Stderr }
import ./analyzer { Analyzer }
import ./generate { random_lines, random_setup }
import ./helpers { bench, events_in, whole_ejections }
import ./simulator { Simulator }
import ./transcript { Sent, check_output }

// Each write takes a second. The one that goes past `room` bytes is cut there, and fails.
type SlowStdout { room: Size = Size.largest(), kept: List<u8> = [] }

SlowStdout is Stdout {
  fn write(self, _data: [u8]) { panic("the worker's writes aren't buffered") }
  fn flush(self) -> Stdout.flush { :done }

  fn write_unbuffered(edit self, data: [u8], _more_ms: Int) -> Stdout.write_unbuffered {
    _ = tasks.sleep(1s)
    @kept.extend(data)
    if @kept.size <= @room { return :done }
    @kept.truncate(@room)
    :failed(:full)
  }
}

// What a run printed. `writes` counts its writes to standard output, including one that failed.
data Printed { before_stop: Text, after_stop: Text, stderr: Text, writes: Size }

fn Printed.stdout(self) -> Text { @before_stop + @after_stop }

// Stops an instant run during the write that follows `writes` others.
fn run_and_stop(setup: Setup, input: Str, writes: Size, room: Size = Size.largest()) -> Printed {
  with Analyzer = Simulator.new(setup),
      Stdin = FakeStdin.new(input),
      Stdout = SlowStdout { room },
      Stderr = FakeStderr.new() {
    earlier = Stdout.write_unbuffered.calls.size  // The list goes on from one run to the next.
    _ = tasks.cancel_when(
      () => run(setup, :instant),
      () => {
        while Stdout.write_unbuffered.calls.size <= earlier + writes
          and tasks.sleep(300ms) is :woke {}
      },
    )

    calls = Stdout.write_unbuffered.calls[earlier..]
    before = min(calls.first_items(writes + 1).sum(call => call.args.data.size), Stdout.kept.size)
    Printed {
      before_stop: Stdout.kept[..before].utf8_lossy(),
      after_stop: Stdout.kept[before..].utf8_lossy(),
      stderr: Stderr.bytes.utf8_lossy(),
      writes: calls.size,
    }
  }
}

fn stopped_at(events: [Event]) -> Int? {
  events.first_where(event => event.what.value is :stopping)?.at
}

test "a stop that comes as an ejection is printed turns away the tube that waited for its place" {
  input = """
    \{"id":"A","volume_ul":200,"tests":\{"quick":1}}
    \{"id":"B","volume_ul":200,"tests":\{"quick":1}}
    """
  printed = run_and_stop(Setup { ..bench(), rack_positions: 1 }, input + "\n", writes: 3)
  expect printed.before_stop.contains(`"event":"ejected"`)
  expect printed.after_stop.lines() == [
    `{"event":"stopping","at":15}`,
    `{"event":"rejected","at":15,"line":2,"tube":"B","reason":"the feeder was stopped"}`,
  ]
}

test "whichever write a stop comes in, no tube is loaded after it, and the rules hold" (seed: Int) {
  var rng = random.new(seed)
  setup = random_setup(edit rng)
  lines = random_lines(edit rng, setup, longest_pause: 0)
  printed = run_and_stop(setup, lines.map(line => line.text()).join(""), rng.below(120))
  later = events_in(printed.after_stop)
  expect later.all(event => event.what.value is not :loaded(_))

  expect later.is_empty() or stopped_at(later) is not none
  _ = check_output(setup, lines, printed.stdout(), stopped_at(later))
}

// The test above audits the run that this one is compared with. A stop may come too, before or
// after the loss.
test "wherever the output is lost, the same tubes leave as after a stop there, each once" (
  seed: Int,
) {
  var rng = random.new(seed)
  setup = random_setup(edit rng)
  input = random_lines(edit rng, setup, longest_pause: 0).map(line => line.text()).join("")
  stop = if rng.below(2) == 0 { rng.below(120) } else { 1_000_000 }
  room = rng.below(run_and_stop(setup, input, stop).stdout().size)
  lost = run_and_stop(setup, input, stop, room)
  stopped = run_and_stop(setup, input, min(stop, lost.writes - 1))
  expect lost.stdout() == stopped.stdout().first_bytes(room)
  expect whole_ejections(lost.stdout()) + lost.stderr == whole_ejections(stopped.stdout())
}

// Cuts the input at any bytes, but often just before or after a newline.
fn random_pieces(edit rng: Rng, input: Str) -> List<Text> {
  var pieces = List<Text>(), rest = input
  while rest.find('\n') is some(end) {
    size = [end, end + 1, rng.below(30), rng.below(300)][rng.below(4)]
    pieces.push(rest.first_bytes(size))
    rest = rest[min(size, rest.size)..]
  }

  pieces
}

// A piece comes every 300 ms, and the stop falls between two, so three more come within a second.
test "wherever a stop finds the input, each line is answered once or left whole" (seed: Int) {
  var rng = random.new(seed)
  setup = random_setup(edit rng)
  lines = random_lines(edit rng, setup, longest_pause: 0)
  input = lines.map(line => line.text()).join("")
  pieces = random_pieces(edit rng, input)
  sent = rng.below(pieces.size)

  // It has to take each line that had begun by the stop, as far as that comes in time.
  sent_size = pieces[..sent].join("").size
  size_in_time = pieces.first_items(sent + 3).join("").size
  var begun = List<Sent>(), taken = 0
  for line in lines {
    if taken >= sent_size { break }
    part = copy line.text().first_bytes(size_in_time - taken)
    taken += part.size
    is_usable = part.ends_with("\n") or (not part.is_blank() and line.text() == "{part}\n")
    begun.push(if is_usable { line } else { Sent { content: :junk(part) } })
  }

  with Analyzer = Simulator.new(setup), Stdin = FakeStdin.new(""), Stdout = FakeStdout.new() {
    Exec.standard_stream.answer_next(:failed(:other))  // test/handover.sh has it succeed.
    for place, piece in pieces { Stdin.after(300ms * (place + 1), piece) }
    summary =
      tasks.cancel_when(() => run(setup, :instant), () => { _ = tasks.sleep(300ms * sent + 150ms) })

    left = Stdin.input + Stdin.scheduled.flat_map(((_, piece)) => piece)
    expect left.utf8_lossy() == input[taken..] and summary.input_end == :stopped(begun.size)

    stdout = Stdout.out.utf8_lossy()
    _ = check_output(setup, begun, stdout, stopped_at(events_in(stdout)))
  }
}
