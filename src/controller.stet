// Decides what the analyzer does next. It never waits: its caller asks when the next step is due,
// and calls `step` then. This file has its state, its rules and its clock, and the steps are in the
// parts.
//
// The claims below the type have to hold whenever a method is called, even `report`. So a step
// makes all its changes first, then has a `proof` block that says why the claims hold again, and
// only then reports. Its `spec` lines keep the earlier values for that block. Neither is compiled.
import format
import ./agreement {
  describes, has_first_attempts, is_in_its_lane, is_new, is_undecided, marks_agree, progress_of,
  queued_tests, source_of, test_agrees, tube_agrees,
}
import ./analyzer { Analyzer }
import ./arrival { Arrival }
import ./backlog { Backlog }
import ./events { Booked, Dosed, Doubted, Ejected, Event, Loaded, Read, Settled, TestResult, What }
import ./instrument { Instrument }
import ./pipette { Pipette }
import ./schedule { Booking, Job, Schedule, Time }
import ./setup { Setup }
import ./tube { Carryover, Tube }

part controller/rack, controller/dosing, controller/reading

pub type Controller {
  pub readonly setup: Setup,
  instrument: Instrument,
  schedule: Schedule,
  pub readonly now: Time = 0,
  pub readonly rack: Map<Text, Tube> = Map(),
  pipette: Pipette = Pipette.new(),
  backlog: Backlog = Backlog.new(),
  next_dose: Booking? = none,
  events: List<Event> = [],
}
  // The rack is never overfull, and routine tubes leave the urgent places free.
  claim @rack.size <= @setup.rack_positions
  claim @rack.values().count(tube => not tube.is_urgent)
    <= @setup.rack_positions - @setup.urgent_positions

  // Only a load puts a tube on it.
  claim every method except [load] {
    every id: Text {
      if @rack.has(id) { (old @rack).has(id) }
    }
  }

  // Each booking's reading begins exactly when its own test's reaction ends.
  claim @schedule.dose_seconds == @setup.dose_seconds
    and @schedule.wash_seconds == @setup.wash_seconds
    and @schedule.read_seconds == @setup.read_seconds
  claim every booking in @schedule.bookings {
    @setup.tests.get(booking.job.test) is some(assay)
      and booking.read_at == booking.dose_at + @setup.dose_seconds + assay.reaction_seconds
  }

  // No dose is planned unless its turn at the reader is booked.
  claim if @next_dose is some(booking) { @schedule.bookings.has(booking) }

  // The clock never runs backward, or past something that's booked.
  claim every method { @now >= old @now }
  claim if @next_dose is some(booking) { @now <= booking.dose_at }
  claim every booking in @schedule.bookings { @now <= booking.read_at + @schedule.read_seconds }

  // The pipette's books agree with what the instrument has done, and it's ready for the next dose.
  claim identical(@instrument.history.setup, @setup)
  claim @instrument.history.pipette_busy_until <= @schedule.pipette_free_at
  claim every test in @instrument.history.tests_since_wash.keys() { @pipette.tests.has(test) }
  claim @pipette.has_dosed_routine == @instrument.history.has_dosed_routine
  claim if @next_dose is some(booking) {
    @instrument.history.pipette_busy_until <= booking.dose_at
      and @instrument.history.is_clean_for(booking.job.test)
      and not @instrument.history.would_follow_hidden_strength(booking.job.tube)
      and not @instrument.history.would_follow_routine_dose(booking.job.tube)
  }

  // So do the rack's, and the marks that say which tube came before each draw.
  claim every id: Text { @rack.has(id) == @instrument.history.rack.has(id) }
  claim every id, tube in @rack { tube.id == id and tube_agrees(@instrument.history, tube) }
  claim every job: Job {
    test_agrees(@instrument.history, job, progress_of(@rack, job))
  }
  claim marks_agree(@instrument.history, @pipette)

  // Each booking but the next dose's has a cuvette, and the reader will be free for it.
  claim every booking in @schedule.bookings {
    if @next_dose != booking {
      @instrument.history.attempt(booking.job) is some(attempt)
        and attempt.reading is none
        and attempt.dosed_at == booking.dose_at
    }
  }
  claim @instrument.history.reader_busy_until <= @now
  claim every booking in @schedule.bookings {
    @instrument.history.reader_busy_until <= booking.read_at
  }

  // No test is forgotten: one that's queued is in the backlog just once, and one that's reacting is
  // booked.
  claim every job: Job {
    @backlog.count_of(job)
        + (if @next_dose is some(booking) and booking.job == job { 1 } else { 0 })
      == if progress_of(@rack, job) is some(:queued(_)) { 1 } else { 0 }
  }
  claim every job: Job {
    if @instrument.history.is_reacting(job) {
      any booking in @schedule.bookings { booking.job == job }
    }
  }

  // Each kind of job has its own lane, and no other kind stands in it.
  claim every job: Job { is_in_its_lane(@instrument.history, @backlog, job) }

  // The instrument doses and reads only at the booked times. This rule and the next ones are on
  // every method so that each is proved by itself, which is much quicker than all through `step`.
  claim every method {
    before Analyzer.dose(job, _, time) {
      (old @next_dose) is some(booking) and booking.job == job and booking.dose_at == time
    }
  }

  claim every method {
    before Analyzer.measure(job, time) {
      (old @schedule).bookings.first() is some(booking)
        and booking.job == job
        and booking.read_at == time
    }
  }

  // It draws just what has been charged to the tube.
  claim every method {
    before Analyzer.dose(_, ul, _) { last Tube.draw returned draw and draw.ul == ul }
  }

  // A wash begins as soon as the pipette is free.
  claim every method {
    before Instrument.wash(_, time) { time == max(old @now, old @schedule.pipette_free_at) }
  }

  // A repeat is chosen from all the dilutions that the setup gives its test.
  claim every method {
    before Tube.record(_, test, _, assay) { identical(assay, (old @setup).tests[test]) }
  }

  claim every method {
    before Tube.resolve(_, test, _, assay) { identical(assay, (old @setup).tests[test]) }
  }

  // Callers only see it between steps.
  claim every pub method {
    if (old self).is_at_rest() { @is_at_rest() }
  }

// How things stand between steps: all that has been read has been passed on, and each tube that's
// finished has left.
pub spec fn Controller.is_at_rest(self) -> Bool {
  @is_up_to_date() and every _, tube in @rack { not tube.is_finished() }
}

spec fn Controller.is_up_to_date(self) -> Bool {
  agreement.awaits_only_undecided(@instrument.history, @rack, @pipette)
}

spec fn Controller.waits_for(self, source: Text) -> Bool {
  agreement.is_awaited(@rack, @pipette, source)
}

type Step = read | dose | book

pub fn Controller.new(take setup: Setup) -> Controller {
  claim result.is_at_rest()

  Controller { instrument: Instrument.new(setup), schedule: Schedule.new(setup), setup }
}

// Moves the clock on to `time`. The steps that are due by then have to be taken first.
pub fn Controller.idle_until(edit self, time: Time) {
  require not (@next_step_at() is some(due) and due < time)

  @now = max(@now, time)
}

fn Controller.next_step(self) -> (Time, Step)? {
  // A reading wins a tie, so that what it shows is known to the dose or the booking.
  claim if result is some((time, :dose | :book)) {
    every booking in @schedule.bookings { time < booking.read_at + @setup.read_seconds }
  }

  pipette_step: (Time, Step)? = if @next_dose is some(booking) {
    (booking.dose_at, :dose)
  } else if not @backlog.is_empty() {
    (max(@now, @schedule.pipette_free_at), :book)
  } else {
    none
  }

  reading_at = @schedule.next_reading_at() else return pipette_step
  if pipette_step is some((time, _)) and time < reading_at {
    pipette_step
  } else {
    (reading_at, :read)
  }
}

// Returns none if there's nothing to do until another tube arrives.
pub fn Controller.next_step_at(self) -> Time? {
  // No tube is ever stranded on the rack.
  claim if result is none and @is_at_rest() { @rack.is_empty() } by {
    if @rack.keys().first() is some(id) {
      agreement.unfinished_tube_has_work(@instrument.history, @rack, id)
    }
  }

  (try @next_step()).0
}

// Moves the clock on to the next step, and takes it.
pub fn Controller.step(edit self) {
  proved require @is_at_rest()

  (time, step) = @next_step() else panic("a step is due")
  @now = time
  match step {
    :book => @book()
    :dose => @dose()
    :read => @read()
  }
}

// Returns what has happened since the last call.
pub fn Controller.take_events(edit self) -> List<Event> { replace(edit @events, []) }

fn Controller.report(edit self, take what: What) {
  // An early result is its test's final outcome, which is what the tube leaves with.
  proved require if what is :result(settled) {
    progress_of(@rack, Job { tube: settled.tube, test: settled.test }) is some(:finished(outcome))
      and settled.outcome.value == TestResult.of(outcome)
  }

  @events.push(Event.new(@now, what))
}

fn Controller.report_any_doubt(edit self, job: Job, carryover: Carryover) {
  if carryover is :strong(source) {
    @report(:doubted(Doubted { tube: job.tube, test: job.test, after: source }))
  }
}

// Reports an urgent test's outcome if it's final, and so can't differ from what the tube leaves
// with.
fn Controller.report_any_result(edit self, job: Job) {
  if @rack[job.tube].is_urgent and @rack[job.tube].outcome(job.test) is some(outcome) {
    shown = format.Flat { value: TestResult.of(outcome) }
    @report(:result(Settled { tube: job.tube, test: job.test, outcome: shown }))
  }
}
