// Decides what the analyzer does next. It never waits: its caller asks when the next step is due,
// and calls `step` then.
import format
import ./agreement {
  describes, has_first_attempts, is_in_its_lane, is_new, is_undecided, marks_agree, progress_of,
  queued_tests, source_of, test_agrees, tube_agrees,
}
import ./analyzer { Analyzer }
import ./arrival { Arrival }
import ./backlog { Backlog }
import ./events { Booked, Dosed, Doubted, Ejected, Event, Loaded, Read, Settled, TestResult, What }
import ./instrument { Instrument }
import ./pipette { Pipette }
import ./schedule { Booking, Job, Schedule, Time }
import ./setup { Setup }
import ./tube { Carryover, Tube }

pub type Controller {
  pub readonly setup: Setup,
  instrument: Instrument,
  schedule: Schedule,
  pub readonly now: Time = 0,
  pub readonly rack: Map<Text, Tube> = Map(),
  pipette: Pipette = Pipette.new(),
  backlog: Backlog = Backlog.new(),
  next_dose: Booking? = none,
  events: List<Event> = [],
}
  // The rack is never overfull, and routine tubes leave the urgent places free.
  claim @rack.size <= @setup.rack_positions
  claim @rack.values().count(tube => not tube.is_urgent)
    <= @setup.rack_positions - @setup.urgent_positions

  // Only a load puts a tube on it.
  claim every method except [load] {
    every id: Text {
      if @rack.has(id) { (old @rack).has(id) }
    }
  }

  // Each booking's reading begins exactly when its own test's reaction ends.
  claim @schedule.dose_seconds == @setup.dose_seconds
    and @schedule.wash_seconds == @setup.wash_seconds
    and @schedule.read_seconds == @setup.read_seconds
  claim every booking in @schedule.bookings {
    @setup.tests.get(booking.job.test) is some(assay)
      and booking.read_at == booking.dose_at + @setup.dose_seconds + assay.reaction_seconds
  }

  // No dose is planned unless its turn at the reader is booked.
  claim if @next_dose is some(booking) { @schedule.bookings.has(booking) }

  // The clock never runs backward, or past something that's booked.
  claim every method { @now >= old @now }
  claim if @next_dose is some(booking) { @now <= booking.dose_at }
  claim every booking in @schedule.bookings { @now <= booking.read_at + @schedule.read_seconds }

  // The pipette's books agree with what the instrument has done, and it's ready for the next dose.
  claim identical(@instrument.history.setup, @setup)
  claim @instrument.history.pipette_busy_until <= @schedule.pipette_free_at
  claim every test in @instrument.history.tests_since_wash.keys() { @pipette.tests.has(test) }
  claim @pipette.has_dosed_routine == @instrument.history.has_dosed_routine
  claim if @next_dose is some(booking) {
    @instrument.history.pipette_busy_until <= booking.dose_at
      and @instrument.history.is_clean_for(booking.job.test)
      and not @instrument.history.would_follow_hidden_strength(booking.job.tube)
      and not @instrument.history.would_follow_routine_dose(booking.job.tube)
  }

  // So do the rack's, and the marks that say which tube came before each draw.
  claim every id: Text { @rack.has(id) == @instrument.history.rack.has(id) }
  claim every id, tube in @rack { tube.id == id and tube_agrees(@instrument.history, tube) }
  claim every job: Job {
    test_agrees(@instrument.history, job, progress_of(@rack, job))
  }
  claim marks_agree(@instrument.history, @pipette)

  // Each booking but the next dose's has a cuvette, and the reader will be free for it.
  claim every booking in @schedule.bookings {
    if @next_dose != booking {
      @instrument.history.attempt(booking.job) is some(attempt)
        and attempt.reading is none
        and attempt.dosed_at == booking.dose_at
    }
  }
  claim @instrument.history.reader_busy_until <= @now
  claim every booking in @schedule.bookings {
    @instrument.history.reader_busy_until <= booking.read_at
  }

  // No test is forgotten: one that's queued is in the backlog just once, and one that's reacting is
  // booked.
  claim every job: Job {
    @backlog.count_of(job)
        + (if @next_dose is some(booking) and booking.job == job { 1 } else { 0 })
      == if progress_of(@rack, job) is some(:queued(_)) { 1 } else { 0 }
  }
  claim every job: Job {
    if @instrument.history.is_reacting(job) {
      any booking in @schedule.bookings { booking.job == job }
    }
  }

  // Each kind of job has its own lane, and no other kind stands in it.
  claim every job: Job { is_in_its_lane(@instrument.history, @backlog, job) }

  // The instrument doses and reads only at the booked times.
  claim every method {
    before Analyzer.dose(job, _, time) {
      (old @next_dose) is some(booking) and booking.job == job and booking.dose_at == time
    }
  }

  claim every method {
    before Analyzer.measure(job, time) {
      (old @schedule).bookings.first() is some(booking)
        and booking.job == job
        and booking.read_at == time
    }
  }

  // It draws just what has been charged to the tube.
  claim every method {
    before Analyzer.dose(_, ul, _) { last Tube.draw returned draw and draw.ul == ul }
  }

  // A wash begins as soon as the pipette is free.
  claim every method {
    before Instrument.wash(_, time) { time == max(old @now, old @schedule.pipette_free_at) }
  }

  // A repeat is chosen from all the dilutions that the setup gives its test.
  claim every method {
    before Tube.record(_, test, _, assay) { identical(assay, (old @setup).tests[test]) }
  }

  claim every method {
    before Tube.resolve(_, test, _, assay) { identical(assay, (old @setup).tests[test]) }
  }

  claim every pub method {
    if (old self).is_at_rest() { @is_at_rest() }
  }

// How things stand between steps: all that has been read has been passed on, and each tube that's
// finished has left.
pub spec fn Controller.is_at_rest(self) -> Bool {
  @is_up_to_date() and every _, tube in @rack { not tube.is_finished() }
}

spec fn Controller.is_up_to_date(self) -> Bool {
  agreement.awaits_only_undecided(@instrument.history, @rack, @pipette)
}

spec fn Controller.waits_for(self, source: Text) -> Bool {
  agreement.is_awaited(@rack, @pipette, source)
}

type Step = read | dose | book

pub fn Controller.new(take setup: Setup) -> Controller {
  claim result.is_at_rest()

  Controller { instrument: Instrument.new(setup), schedule: Schedule.new(setup), setup }
}

pub fn Controller.has_room_for(self, arrival: Arrival) -> Bool {
  // No tube is kept from a place that it may take.
  claim result
    == (@rack.size < @setup.rack_positions
      and (arrival.is_urgent
        or @rack.values().count(tube => not tube.is_urgent) + @setup.urgent_positions
          < @setup.rack_positions))

  if @rack.size >= @setup.rack_positions { return false }

  // The routine tubes needn't be counted until the rack is nearly full.
  routine_places = @setup.rack_positions - @setup.urgent_positions
  arrival.is_urgent
    or @rack.size < routine_places
    or @rack.count((_, tube) => not tube.is_urgent) < routine_places
}

// Returns what has happened since the last call.
pub fn Controller.take_events(edit self) -> List<Event> { replace(edit @events, []) }

fn Controller.report(edit self, take what: What) {
  // An early result is its test's final outcome, which is what the tube leaves with.
  proved require if what is :result(settled) {
    progress_of(@rack, Job { tube: settled.tube, test: settled.test }) is some(:finished(outcome))
      and settled.outcome.value == TestResult.of(outcome)
  }

  @events.push(Event.new(@now, what))
}

// Moves the clock on to `time`. The steps that are due by then have to be taken first.
pub fn Controller.idle_until(edit self, time: Time) {
  require not (@next_step_at() is some(due) and due < time)

  @now = max(@now, time)
}

// Puts a tube on the rack, and queues each of its tests that can be run.
pub fn Controller.load(edit self, arrival: Arrival) {
  proved require @has_room_for(arrival) and not @rack.has(arrival.id)
  proved require @is_at_rest() and arrival.has_allowed_starts(@setup)

  claim every id: Text {
    if @rack.has(id) { (old @rack).has(id) or id == arrival.id }
  }

  // Which tests fit is judged by this analyzer's own setup.
  claim before Tube.order(_, _, setup, _) { identical(setup, old @setup) }

  spec history = @instrument.history
  tube = order_tests(arrival, @setup)
  spec new_tube = tube  // The proof needs it after it has moved to the rack.
  usable_ul = tube.usable_ul
  queue_first_attempts(edit @backlog, tube)
  @instrument.load(arrival, proof_only(queued_tests(tube)))
  @rack[arrival.id] = tube

  proof {
    agreement.load_keeps_lanes(history, old @backlog, @backlog, arrival, new_tube)
    agreement.load_keeps_washes(history, arrival, queued_tests(new_tube))
    agreement.load_keeps_waits(history, old @rack, @rack, @pipette, arrival, queued_tests(new_tube))
  }

  urgent: Bool? = if arrival.is_urgent { true } else { none }
  @report(:loaded(Loaded { tube: arrival.id, usable_ul, urgent }))
  if arrival.is_urgent {
    for test, _ in arrival.tests { @report_any_result(Job { tube: arrival.id, test }) }
  }

  @eject_finished()
}

// Sets sample aside for the tests in their order, as far as it goes.
fn order_tests(arrival: Arrival, setup: Setup) -> Tube {
  proved require arrival.has_allowed_starts(setup)
  claim is_new(result, arrival, setup)
  claim every test: Text { result.tests.has(test) == arrival.tests.has(test) }

  var tube = Tube.new(arrival.id, setup.usable_ul(arrival.volume_ul), arrival.is_urgent)
  for test, _ in arrival.tests {
    invariant is_new(tube, arrival, setup)
    invariant every each: Text {
      tube.tests.has(each) == (arrival.tests.has(each) and not _rest.has(each))
    }

    _ = tube.order(test, setup, arrival.starting_dilution(test))
  }

  tube
}

fn queue_first_attempts(edit backlog: Backlog, tube: Tube) {
  claim has_first_attempts(backlog, old backlog, tube, but: SpecMap())

  for test, progress in tube.tests {
    invariant has_first_attempts(backlog, old backlog, tube, but: _rest)

    if progress is :queued(_) {
      backlog.add(Job { tube: tube.id, test }, tube.is_urgent, is_repeat: false)
    }
  }
}

fn Controller.next_step(self) -> (Time, Step)? {
  // A reading wins a tie, so that what it shows is known to the dose or the booking.
  claim if result is some((time, :dose | :book)) {
    every booking in @schedule.bookings { time < booking.read_at + @setup.read_seconds }
  }

  pipette_step: (Time, Step)? = if @next_dose is some(booking) {
    (booking.dose_at, :dose)
  } else if not @backlog.is_empty() {
    (max(@now, @schedule.pipette_free_at), :book)
  } else {
    none
  }

  reading_at = @schedule.next_reading_at() else return pipette_step
  if pipette_step is some((time, _)) and time < reading_at {
    pipette_step
  } else {
    (reading_at, :read)
  }
}

// Returns none if there's nothing to do until another tube arrives.
pub fn Controller.next_step_at(self) -> Time? {
  // No tube is ever stranded on the rack.
  claim if result is none and @is_at_rest() { @rack.is_empty() } by {
    if @rack.keys().first() is some(id) {
      agreement.unfinished_tube_has_work(@instrument.history, @rack, id)
    }
  }

  (try @next_step()).0
}

// Moves the clock on to the next step, and takes it.
pub fn Controller.step(edit self) {
  proved require @is_at_rest()

  (time, step) = @next_step() else panic("a step is due")
  @now = time
  match step {
    :book => @book()
    :dose => @dose()
    :read => @read()
  }
}

// Books the dose and the reading of the next job, after a wash if that job needs one.
fn Controller.book(edit self) {
  proved require @next_dose is none and @is_at_rest()
  claim @is_at_rest()

  // It books the job at the front of the backlog, where urgent jobs, and then repeats, stand ahead.
  claim @next_dose is some(booking) and (old @backlog).items() == [booking.job] + @backlog.items()

  // So no routine dose is booked while an urgent test is waiting, and no first attempt while a
  // repeat of its own kind is.
  claim @next_dose is some(booking) and every other: Job {
    if progress_of(old @rack, other) is some(:queued(_)) {
      not (old @instrument).history.outranks(other, booking.job)
    }
  }

  job = @backlog.first() else panic("a job is waiting")
  proof agreement.first_is_not_outranked(@instrument.history, @backlog, job)
  @wash_if_needed(job)
  @backlog.remove_first()
  booking = @schedule.book(job, @setup.tests[job.test].reaction_seconds, @now)
  @next_dose = booking

  // Only this job has left the backlog, and only its booking has joined the schedule.
  proof {
    prove every each: Job {
      @backlog.count_of(each) + (if each == job { 1 } else { 0 }) == (old @backlog).count_of(each)
    }

    prove every each: Job { is_in_its_lane(@instrument.history, @backlog, each) } by {
      prove is_in_its_lane(@instrument.history, old @backlog, each)
    }

    prove every each in @schedule.bookings { each == booking or (old @schedule).bookings.has(each) }
  }

  @report(:booked(Booked {
    tube: job.tube,
    test: job.test,
    dose_at: booking.dose_at,
    read_at: booking.read_at,
  }))
}

fn Controller.wash_if_needed(edit self, job: Job) {
  proved require @next_dose is none

  // Washed or not, the pipette is then ready for this job.
  claim @instrument.history.is_clean_for(job.test)
  claim not @instrument.history.would_follow_hidden_strength(job.tube)
  claim not @instrument.history.would_follow_routine_dose(job.tube)

  if not @pipette.needs_wash(job, @rack[job.tube], @setup) { return }
  @schedule.book_wash(@now)
  @pipette.wash()
  @instrument.wash(@now)
  @report(:wash)
}

// Makes the booked draw, which picks up whatever the pipette carries from the tube before.
fn Controller.dose(edit self) {
  proved require @next_dose is some(booking) and booking.dose_at == @now
  proved require @is_at_rest()
  claim @is_at_rest()

  spec history = @instrument.history
  spec rack = @rack
  spec pipette = @pipette
  Booking { job, .. } = @next_dose.take() else panic("a dose is booked")
  edit tube = @rack[job.tube]
  carryover = @pipette.dip(job, tube)
  draw = tube.draw(job.test, carryover)
  @instrument.dose(job, draw.ul, @now)

  proof {
    agreement.carryover_is_true(history, rack, job.tube)
    agreement.others_stay(rack, @rack, job)
    agreement.dose_keeps_lanes(history, @backlog, job, draw.ul, @now)
    agreement.dose_keeps_marks(history, rack, pipette, @pipette, job, draw.ul, @now)
    agreement.dose_keeps_rest(history, rack, pipette, @rack, @pipette, job, draw.ul, @now)
  }

  @report(:dosed(Dosed { tube: job.tube, test: job.test, ul: draw.ul, dilution: draw.dilution }))
  @report_any_doubt(job, carryover)
}

// Takes the reading that's due, and then does all that follows from it.
fn Controller.read(edit self) {
  proved require @is_reading_due()
  proved require @is_up_to_date()
  claim @is_at_rest()

  job = @take_reading()
  proof agreement.carryover_is_true(@instrument.history, @rack, job.tube)
  carryover = @rack[job.tube].carryover()
  followers = if carryover is :pending(_) { List<Job>() } else { @resolve(job.tube, carryover) }
  @report_any_result(job)
  for follower in followers { @report_any_result(follower) }
  @eject_finished()
}

spec fn Controller.is_reading_due(self) -> Bool {
  @schedule.bookings.first() is some(booking)
    and @next_dose != booking
    and booking.read_at + @setup.read_seconds == @now
}

// Records the reading on its tube, and queues any repeat. Returns the job that was read.
fn Controller.take_reading(edit self) -> Job {
  proved require @is_reading_due()
  claim @rack.has(result.tube)
  claim every id: Text {
    if @waits_for(id) { (old self).waits_for(id) }
  }

  claim every id: Text {
    if id != result.tube {
      is_undecided(@instrument.history, id) == is_undecided((old @instrument).history, id)
    }
  }

  spec history = @instrument.history
  spec rack = @rack
  spec backlog = @backlog
  Booking { job, .. } = @schedule.finish_reading()
  began_at = @now - @setup.read_seconds
  reading = @instrument.measure(job, began_at)
  edit tube = @rack[job.tube]
  if tube.record(job.test, reading, @setup.tests[job.test]) {
    queue_repeat(edit @backlog, tube, job)
  }

  // The job's test agrees with its new reading, and nothing else is upset by that.
  proof {
    agreement.others_stay(rack, @rack, job)
    agreement.repeat_keeps_lanes(history, rack, backlog, @backlog, job)
    agreement.reading_keeps_lanes(history, @backlog, job, reading, began_at)
    agreement.reading_leaves_others(history, rack, @pipette, job, reading, began_at)
    prove test_agrees(history, job, progress_of(rack, job))
    prove test_agrees(@instrument.history, job, progress_of(@rack, job))
  }

  @report(:read(Read { tube: job.tube, test: job.test, is_above_range: reading is :above_range }))
  job
}

fn queue_repeat(edit backlog: Backlog, tube: Tube, job: Job) {
  backlog.add(job, tube.is_urgent, is_repeat: true)
}

// Passes on how a tube turned out, to the draws that came after it, and returns those.
fn Controller.resolve(edit self, source: Str, carryover: Carryover) -> List<Job> {
  proved require carryover is not :pending(_)
  proved require @rack.get(source) is some(tube)
    and (tube.may_hide_strength
      or describes(@instrument.history, carryover, @instrument.history.rack.get(source)))
  claim identical(@instrument, old @instrument)
  claim every id: Text {
    if @waits_for(id) { id != source and (old self).waits_for(id) }
  }

  @pipette.resolve(source, carryover)
  spec before = self
  jobs = @jobs_that_depend_on(source)
  for done, job in jobs {
    // No test has started to wait, and only those still to come are waiting for the source.
    invariant identical(@instrument, before.instrument) and identical(@pipette, before.pipette)
    invariant every each: Job {
      if source_of(progress_of(@rack, each)) is some(id) {
        source_of(progress_of(before.rack, each)) == id and (id != source or jobs[done..].has(each))
      }
    }

    @report_any_doubt(job, carryover)
    @resolve_job(job, carryover)
  }

  jobs
}

// Tells one test how the tube before it turned out, and queues any repeat.
fn Controller.resolve_job(edit self, job: Job, carryover: Carryover) {
  proved require carryover is not :pending(_)
  proved require if source_of(progress_of(@rack, job)) is some(source) {
    describes(@instrument.history, carryover, @instrument.history.rack.get(source))
  }

  claim source_of(progress_of(@rack, job)) is none
  claim every other: Job {
    other == job or progress_of(@rack, other) == progress_of(old @rack, other)
  }

  spec history = @instrument.history
  spec rack = @rack
  spec backlog = @backlog
  edit tube = @rack[job.tube]
  if tube.resolve(job.test, carryover, @setup.tests[job.test]) {
    queue_repeat(edit @backlog, tube, job)
  }

  // The job's test agrees with what's now known, and nothing else is upset by that.
  proof {
    agreement.others_stay(rack, @rack, job)
    agreement.repeat_keeps_lanes(history, rack, backlog, @backlog, job)
    prove test_agrees(history, job, progress_of(rack, job))
    prove test_agrees(history, job, progress_of(@rack, job))
  }
}

fn Controller.jobs_that_depend_on(self, source: Str) -> List<Job> {
  claim every job in result { source_of(progress_of(@rack, job)) == source }
  claim every job: Job {
    if source_of(progress_of(@rack, job)) == source { result.has(job) }
  }

  var jobs = List<Job>()
  for id, tube in @rack {
    // It has found only the jobs that it should, and all of those in the tubes so far.
    invariant every job in jobs { source_of(progress_of(@rack, job)) == source }
    invariant every job: Job {
      if source_of(progress_of(@rack, job)) == source { jobs.has(job) or _rest.has(job.tube) }
    }

    spec earlier = jobs
    for test, progress in tube.tests {
      invariant every job in jobs { source_of(progress_of(@rack, job)) == source }
      invariant every job in earlier { jobs.has(job) }
      invariant every each: Text {
        if source_of(tube.tests.get(each)) == source {
          jobs.has(Job { tube: id, test: each }) or _rest.has(each)
        }
      }

      if progress.depends_on(source) { jobs.push(Job { tube: id, test }) }
    }
  }

  jobs
}

fn Controller.report_any_doubt(edit self, job: Job, carryover: Carryover) {
  if carryover is :strong(source) {
    @report(:doubted(Doubted { tube: job.tube, test: job.test, after: source }))
  }
}

// Reports an urgent test's outcome if it's final, and so can't differ from what the tube leaves
// with.
fn Controller.report_any_result(edit self, job: Job) {
  if @rack[job.tube].is_urgent and @rack[job.tube].outcome(job.test) is some(outcome) {
    shown = format.Flat { value: TestResult.of(outcome) }
    @report(:result(Settled { tube: job.tube, test: job.test, outcome: shown }))
  }
}

fn Controller.eject_finished(edit self) {
  proved require @is_up_to_date()
  claim @is_at_rest()

  finished = copy @rack.filter((_, tube) => tube.is_finished())
  for _, tube in finished {
    invariant every id, each in _rest { @rack.get(id) is some(aboard) and identical(aboard, each) }
    invariant @is_up_to_date()
    invariant every id, each in @rack {
      if each.is_finished() { _rest.has(id) }
    }

    @eject(tube)
  }
}

fn Controller.eject(edit self, tube: Tube) {
  proved require tube.is_finished()
  proved require @rack.get(tube.id) is some(aboard) and identical(aboard, tube)
  proved require @is_up_to_date()
  claim @is_up_to_date()
  claim every id: Text {
    if id == tube.id { not @rack.has(id) } else { identical(@rack.get(id), (old @rack).get(id)) }
  }

  // What's reported is what the instrument's rules were proved of.
  claim @events.last() is some(event)
    and event.what.value is :ejected(ejected)
    and ejected.tube == tube.id
    and ejected.drawn_ul == tube.drawn_ul
    and every test: Text {
      if tube.tests.get(test) is some(:finished(outcome)) {
        ejected.results.get(test) == TestResult.of(outcome)
      } else {
        not ejected.results.has(test)
      }
    }

  var results = Map<Text, TestResult>()
  for test, progress in tube.tests {
    invariant every each: Text {
      if tube.tests.get(each) is some(:finished(outcome)) and not _rest.has(each) {
        results.get(each) == TestResult.of(outcome)
      } else {
        not results.has(each)
      }
    }

    :finished(outcome) = progress else panic("the tube is finished")
    results[test] = TestResult.of(outcome)
  }

  proof agreement.carryover_is_true(@instrument.history, @rack, tube.id)
  @instrument.eject(tube)
  @rack.swap_remove(tube.id)
  @pipette.forget(tube.id)
  @report(:ejected(Ejected { tube: tube.id, drawn_ul: tube.drawn_ul, results }))
}
