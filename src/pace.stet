// Ties the analyzer's clock to the real one. Steps keep their booked times on the analyzer's clock
// even if this process falls behind, and it then catches up.
import tasks
import ./schedule { Time }

pub type Speed = Int where 1 <= it <= 1_000_000  // The analyzer's seconds in each real one.

pub type Pace = instant | live(started: MonotonicTime, speed: Speed)

const micros_per_second = 1_000_000

// Returns the second that the real clock has reached. An instant run ignores that clock.
pub fn Pace.now(self) -> Time {
  :live(started, speed) = self else return 0
  elapsed = Clock.monotonic() - started
  elapsed.micros().mul_div(speed, micros_per_second, :down) else panic("it's at most the micros")
}

// Returns how long there is to wait for `time`, which is 0s if it has come.
pub fn Pace.time_until(self, time: Time) -> Duration {
  :live(started, speed) = self else return 0s
  micros = time.mul_div(micros_per_second, speed, :up) else return forever
  max(started + 1us * micros - Clock.monotonic(), 0s)
}

// A cancel cuts the wait short. Other tasks get their turn even if there's nothing to wait for.
pub fn Pace.wait_until(self, time: Time) {
  wait = @time_until(time)
  if wait > 0s { _ = tasks.sleep(wait) }
  _ = tasks.yield_now()
}
