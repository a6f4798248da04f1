// Books each test's dose and its turn at the reader together, a reaction time apart.
import ./setup { Seconds, Setup }

// A moment on the analyzer's clock, in whole seconds since it started.
pub type Time = Int where it >= 0

// One of a tube's tests.
pub data Job { tube: Text, test: Text }

// The times at which a job's dose and its reading begin.
pub data Booking { job: Job, dose_at: Time, read_at: Time }

pub type Schedule {
  pub readonly dose_seconds: Seconds,
  pub readonly wash_seconds: Seconds,
  pub readonly read_seconds: Seconds,
  pub readonly pipette_free_at: Time = 0,
  pub readonly bookings: List<Booking> = [],
}
  // The bookings are in the order of their readings, and no two share the reader.
  claim every later in 0..@bookings.size {
    every earlier in 0..later {
      @bookings[earlier].read_at + @read_seconds <= @bookings[later].read_at
    }
  }

  // Every booked dose is over by the time that the pipette counts as free.
  claim every booking in @bookings { booking.dose_at + @dose_seconds <= @pipette_free_at }

pub fn Schedule.new(setup: Setup) -> Schedule {
  Schedule {
    dose_seconds: setup.dose_seconds,
    wash_seconds: setup.wash_seconds,
    read_seconds: setup.read_seconds,
  }
}

// Whether a reading that began at `time` would clash with no booking.
spec fn Schedule.is_reader_free(self, time: Int) -> Bool {
  every booking in @bookings {
    booking.read_at + @read_seconds <= time or time + @read_seconds <= booking.read_at
  }
}

// Returns the reader's first free turn from `earliest` on, and its place among the bookings.
fn Schedule.first_free_turn(self, earliest: Time) -> (Time, Size) {
  claim result.0 >= earliest and result.1 <= @bookings.size
  claim every i in 0..result.1 { @bookings[i].read_at + @read_seconds <= result.0 }
  claim every i in result.1..@bookings.size { result.0 + @read_seconds <= @bookings[i].read_at }
  claim every time in earliest..result.0 { not @is_reader_free(time) }

  var turn = earliest
  for place, booking in @bookings {
    if turn + @read_seconds <= booking.read_at { return (turn, place) }
    turn = max(turn, booking.read_at + @read_seconds)
  }

  (turn, @bookings.size)
}

// Books the pipette for a wash that begins now.
pub fn Schedule.book_wash(edit self, now: Time) {
  require now >= @pipette_free_at
  claim @pipette_free_at == now + @wash_seconds and @bookings == old @bookings

  @pipette_free_at = now + @wash_seconds
}

// It's the dose that waits for a busy reader, since a reaction can't be made to last longer.
pub fn Schedule.book(edit self, take job: Job, reaction_seconds: Seconds, now: Time) -> Booking {
  // The reading begins exactly when the reaction ends, and the reader is free then.
  claim result.read_at == result.dose_at + @dose_seconds + reaction_seconds
  claim (old self).is_reader_free(result.read_at)

  // The dose waits for the pipette, and then no longer than the reader makes it.
  spec ready_at = max(now, old @pipette_free_at)
  claim result.dose_at >= ready_at
  claim every time in (ready_at + @dose_seconds + reaction_seconds)..result.read_at {
    not (old self).is_reader_free(time)
  }

  // The booking is kept, and no other is moved or lost.
  claim result.job == old job and @bookings.has(result)
  claim every booking in old @bookings { @bookings.has(booking) }

  lead = @dose_seconds + reaction_seconds
  (read_at, place) = @first_free_turn(max(now, @pipette_free_at) + lead)
  booking = Booking { job, dose_at: read_at - lead, read_at }
  @bookings.insert(place, booking)
  @pipette_free_at = booking.dose_at + @dose_seconds
  booking
}

// Returns when the next reading will be complete.
pub fn Schedule.next_reading_at(self) -> Time? { (try @bookings.first()).read_at + @read_seconds }

// Removes and returns the booking that's read next.
pub fn Schedule.finish_reading(edit self) -> Booking {
  require not @bookings.is_empty()
  claim result == (old @bookings)[0] and @bookings == (old @bookings)[1..]

  @bookings.remove(0)
}
