// The task that reads standard input, so that tubes are taken in while others are being tested.
import exec { Exec }
import io
import net { ConnId, Net }
import queue
import tasks
import ./pace { Pace }
import ./schedule { Time }

// After a stop, this is how long the rest of a line has to come.
const rest_of_line_wait = 1s

pub data Line { number: Int, text: List<u8>, received_at: Time }

// The queue that takes lines from this task to the worker.
pub type Lines = concurrent fn(take queue.Request<Line>) -> queue.Response<Line>

pub type InputEnd = complete | stopped(last_line: Int) | failed(io.Error)

// `lines_taken` counts the blank ones too.
type Intake { input: io.Reader, pace: Pace, lines_taken: Int = 0 }

// Sends on each line that isn't blank, until the input ends or the task is canceled, and closes the
// queue.
pub fn read_lines(lines: Lines, pace: Pace) -> InputEnd {
  var intake = Intake { input: io.stdin(), pace }
  end = intake.read_to_end(lines) catch e {
    if tasks.is_canceled() { intake.stop(lines) } else { :failed(e) }
  }

  queue.close(lines)
  end
}

fn Intake.read_to_end(edit self, lines: Lines) -> InputEnd {
  while @input.read_line() is some(text) {
    @lines_taken += 1
    if not text.trim().is_empty() { send(lines, @lines_taken, text, @pace) }
  }

  :complete
}

// Leaves the input at the start of a line. A file still has the part of a line that was read, but a
// pipe doesn't, so there the rest is taken too.
fn Intake.stop(edit self, lines: Lines) -> InputEnd {
  is_pipe = @input.size() is none
  if is_pipe and not @input.buffered().is_empty() {
    @lines_taken += 1
    if finish_line(@input.buffered()) is some(text) { send(lines, @lines_taken, text, @pace) }
  }

  :stopped(@lines_taken)
}

// A line that has been read is passed on even after a cancel, so that it gets an answer.
fn send(lines: Lines, number: Int, take text: List<u8>, pace: Pace) {
  line = Line { number, text, received_at: pace.now() }
  if not tasks.uncanceled(forever, () => queue.put(lines, line)) { panic("the queue is open") }
}

// Adds as much of the rest of a line as comes in time. It reads a byte at a time, to leave the next
// line whole. Returns none if the line proves to be blank.
fn finish_line(part: [u8]) -> List<u8>? {
  // After a signal, each read of Stdin takes a millisecond, which is too slow for a long line.
  // So the stream is read directly, if it can be opened.
  direct: ConnId? = if Exec.standard_stream(:input) is :ok(stream) { stream } else { none }
  var text = copy part
  has_ended = tasks.uncanceled(rest_of_line_wait, () => {
    loop {
      match read_byte(direct) {
        :ok(byte) if byte != "\n" => text.extend(byte)
        :ok(_) | :closed => return true
        :timed_out | :canceled | :malformed | :failed(_) => return false
      }
    }
  })

  if has_ended and text.trim().is_empty() { none } else { text }
}

fn read_byte(direct: ConnId?) -> Stdin.read {
  stream = direct else return Stdin.read(1)
  var byte = List<u8>()
  match Net.read(stream, edit byte, 1) {
    :ok(_) => :ok(byte)
    :closed => :closed
    :timed_out => :timed_out
    :canceled => :canceled
    :malformed => :malformed
  }
}
