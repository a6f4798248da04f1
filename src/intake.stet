// The task that reads standard input, so that tubes are taken in while others are being tested.
import exec { Exec }
import io
import net { ConnId, Net }
import queue
import tasks
import ./pace { Pace }
import ./schedule { Time }

// After a stop, this is how long the rest of a line has to come.
const rest_of_line_wait = 1s

pub data Line { number: Int, text: List<u8>, received_at: Time }

pub type InputEnd = complete | stopped(last_line: Int) | failed(io.Error)

// Sends on each line that isn't blank, until the input ends or the task is canceled, and closes the
// queue.
pub fn read_lines(
  lines: concurrent fn(take queue.Request<Line>) -> queue.Response<Line>,
  pace: Pace,
) -> InputEnd {
  var input = io.stdin(), number = 0, end = InputEnd.complete
  loop {
    next = input.read_line() catch e {
      // A file still has the part of a line that was read, but a pipe doesn't.
      if tasks.is_canceled() and input.size() is none and not input.buffered().is_empty() {
        number += 1
        if finish_line(input.buffered()) is some(text) { send(lines, number, text, pace) }
      }

      end = if tasks.is_canceled() { :stopped(number) } else { :failed(e) }
      break
    }

    text = next else break
    number += 1
    if not text.trim().is_empty() { send(lines, number, text, pace) }
  }

  queue.close(lines)
  end
}

// A line that has been read is passed on even after a cancel, so that it gets an answer.
fn send(
  lines: concurrent fn(take queue.Request<Line>) -> queue.Response<Line>,
  number: Int,
  take text: List<u8>,
  pace: Pace,
) {
  line = Line { number, text, received_at: pace.now() }
  if not tasks.uncanceled(forever, () => queue.put(lines, line)) { panic("the queue is open") }
}

// Adds as much of the rest of a line as comes in time. It reads a byte at a time, to leave the next
// line whole. Returns none if the line proves to be blank.
fn finish_line(part: [u8]) -> List<u8>? {
  // After a signal, each read of Stdin takes a millisecond, which is too slow for a long line.
  // So the stream is read directly, if it can be opened.
  direct: ConnId? = if Exec.standard_stream(:input) is :ok(stream) { stream } else { none }
  var text = copy part
  has_ended = tasks.uncanceled(rest_of_line_wait, () => {
    loop {
      match read_byte(direct) {
        :ok(byte) if byte != "\n" => text.extend(byte)
        :ok(_) | :closed => return true
        :timed_out | :canceled | :malformed | :failed(_) => return false
      }
    }
  })

  if has_ended and text.trim().is_empty() { none } else { text }
}

fn read_byte(direct: ConnId?) -> Stdin.read {
  stream = direct else return Stdin.read(1)
  var byte = List<u8>()
  match Net.read(stream, edit byte, 1) {
    :ok(_) => :ok(byte)
    :closed => :closed
    :timed_out => :timed_out
    :canceled => :canceled
    :malformed => :malformed
  }
}
