// The task that reads standard input, so that tubes are taken in while others are being tested.
import io
import queue
import tasks
import ./pace { Pace }
import ./schedule { Time }

pub data Line { number: Int, text: List<u8>, received_at: Time }

pub type InputEnd = complete | stopped(last_line: Int) | failed(io.Error)

// Sends on each line that isn't blank, until the input ends or the task is canceled, and closes the
// queue.
pub fn read_lines(
  lines: concurrent fn(take queue.Request<Line>) -> queue.Response<Line>,
  pace: Pace,
) -> InputEnd {
  var input = io.stdin(), number = 0, end = InputEnd.complete
  loop {
    next = input.read_line() catch e {
      end = if tasks.is_canceled() { :stopped(number) } else { :failed(e) }
      break
    }

    text = next else break
    number += 1
    if text.trim().is_empty() { continue }

    // A line that has been read is passed on even after a cancel, so that it gets an answer.
    line = Line { number, text, received_at: pace.now() }
    if not tasks.uncanceled(forever, () => queue.put(lines, line)) { break }
  }

  queue.close(lines)
  end
}
