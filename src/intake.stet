// The task that reads standard input, so that tubes are taken in while others are being tested.
import io
import queue
import ./pace { Pace }
import ./schedule { Time }

pub data Line { number: Int, text: List<u8>, received_at: Time }

// Sends on each line that isn't blank, and closes the queue. Returns what cut the input short.
pub fn read_lines(
  lines: concurrent fn(take queue.Request<Line>) -> queue.Response<Line>,
  pace: Pace,
) -> io.Error? {
  var input = io.stdin(), number = 0, problem: io.Error? = none
  loop {
    next = input.read_line() catch e {
      problem = e
      break
    }

    text = next else break
    number += 1
    if text.trim().is_empty() { continue }
    if not queue.put(lines, Line { number, text, received_at: pace.now() }) { break }
  }

  queue.close(lines)
  problem
}
