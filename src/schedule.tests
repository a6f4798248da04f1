import ./helpers { bench }

// On the bench, a dose takes 2 seconds and a reading takes 3.
fn Schedule.times(edit self, reaction_seconds: Seconds, now: Time = 0) -> (Int, Int) {
  booking = @book(Job { tube: "A", test: "t{@bookings.size}" }, reaction_seconds, now)
  (booking.dose_at, booking.read_at)
}

test "a dose is put off until the reader will be free for it" {
  var schedule = Schedule.new(bench())
  expect schedule.times(60) == (0, 62)
  expect schedule.times(60) == (3, 65)
  expect schedule.times(60, now: 100) == (100, 162)
}

test "a short reaction is read ahead of a long one that was dosed before it" {
  var schedule = Schedule.new(bench())
  expect schedule.times(60) == (0, 62)
  expect schedule.times(10) == (2, 14)
  expect schedule.next_reading_at() == 17
  expect schedule.finish_reading().job.test == "t1"
  expect schedule.finish_reading().job.test == "t0"
  expect schedule.next_reading_at() is none
}

test "a gap at the reader is used only if a whole reading fits in it" {
  var schedule = Schedule.new(bench())
  expect schedule.times(60) == (0, 62)
  expect schedule.times(64) == (2, 68)
  expect schedule.times(59) == (4, 65)  // This fits exactly.
  expect schedule.times(65) == (6, 73)
  expect schedule.times(55) == (19, 76)  // The 2 seconds from 71 are too few.
}
