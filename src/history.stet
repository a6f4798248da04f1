// What the analyzer has been made to do, and what it has read. This is only for proofs, and is
// worked out from the calls alone, so that the rules in instrument.stet can be stated on it.
import ./arrival { Arrival }
import ./schedule { Job }
import ./setup { Setup }
import ./tube { Outcome, Reading }

// Ids come round again, so a tube is known by its place in the order of loading.
pub spec data Number { place: Int }

// A dose, and its reading once that has been taken. `after` is the other tube that the pipette came
// from unwashed.
pub spec data Attempt { ul: Int, dosed_at: Int, after: Number?, reading: Reading? = none }

// A tube that's on the rack, or once was.
pub spec data Sample {
  arrival: Arrival,
  drawn_ul: Int = 0,
  attempts: SpecMap<Text, Attempt> = SpecMap(),  // The latest for each test.
  unread: SpecSet<Text>,  // The tests that have yet to get a first reading.
  is_short: Bool,  // It ordered an offered test that won't get one.
  starts_diluted: Bool,  // Its line gave a test a starting dilution above 1.
  is_strong: Bool = false,  // One of its readings was above the range.
  was_strong_at_first: Bool = false,  // One of its first readings was.
}

// The dilution that the tube's line asked a test to start at.
pub spec fn start_of(arrival: Arrival, test: Text) -> Int {
  if arrival.starts.get(test) is some(start) { start.dilution } else { 1 }
}

// Whether it could be strong without any reading above the range.
pub spec fn Sample.may_hide_strength(self) -> Bool { @is_short or @starts_diluted }

// Whether each offered test that was ordered has had a first reading, undiluted and in range.
pub spec fn Sample.is_weak(self) -> Bool {
  not @may_hide_strength() and @unread.is_empty() and not @was_strong_at_first
}

// Whether drawing this much in all would leave the dead volume untouched.
pub spec fn Sample.can_supply(self, ul: Int, setup: Setup) -> Bool {
  ul == 0 or ul * 1000 + setup.dead_volume_ul.units <= @arrival.volume_ul.units
}

pub spec data History {
  setup: Setup,
  samples: SpecMap<Number, Sample> = SpecMap(),
  loads: Int = 0,
  rack: SpecMap<Text, Number> = SpecMap(),
  reader_busy_until: Int = 0,
  pipette_busy_until: Int = 0,
  tests_since_wash: SpecSet<Text> = SpecSet(),
  has_dosed_routine: Bool = false,  // This is since the last wash too.

  // Since its last wash, the pipette has been in `last_tube`, and before that in `tube_before`.
  last_tube: Number? = none,
  tube_before: Number? = none,
}

// Each number belongs to one tube.
pub spec fn History.is_numbered(self) -> Bool {
  (every number, _ in @samples { number.place < @loads })
    and (if @last_tube is some(number) { @samples.has(number) })
    and every id, number in @rack {
      @samples.get(number) is some(sample) and sample.arrival.id == id
    }
}

// The tube that's on the rack with this id.
pub spec fn History.sample(self, id: Text) -> Sample? { @samples.get(try @rack.get(id)) }

pub spec fn History.attempt(self, job: Job) -> Attempt? {
  (try @sample(job.tube)).attempts.get(job.test)
}

pub spec fn History.is_urgent(self, id: Text) -> Bool {
  @sample(id) is some(sample) and sample.arrival.is_urgent
}

// Whether the job's next dose would be a repeat.
pub spec fn History.is_repeat(self, job: Job) -> Bool { @attempt(job) is not none }

// Whether one job has to be booked ahead of another, if both are waiting.
pub spec fn History.outranks(self, one: Job, other: Job) -> Bool {
  if @is_urgent(one.tube) == @is_urgent(other.tube) {
    @is_repeat(one) and not @is_repeat(other)
  } else {
    @is_urgent(one.tube)
  }
}

pub spec fn History.is_reacting(self, job: Job) -> Bool {
  @attempt(job) is some(attempt) and attempt.reading is none
}

// Whether the pipette is free of every test that's incompatible with this one.
pub spec fn History.is_clean_for(self, test: Text) -> Bool {
  every pair in @setup.incompatible {
    not (pair.0 == test and @tests_since_wash.has(pair.1))
      and not (pair.1 == test and @tests_since_wash.has(pair.0))
  }
}

// Whether a draw that came after this tube, or after none, is beyond doubt.
pub spec fn History.is_harmless(self, source: Number?) -> Bool {
  if source is some(number) { @samples.get(number) is some(sample) and sample.is_weak() }
}

pub spec fn History.is_strong(self, source: Number?) -> Bool {
  source is some(number) and @samples.get(number) is some(sample) and sample.is_strong
}

pub spec fn History.may_hide_strength(self, source: Number?) -> Bool {
  source is some(number) and @samples.get(number) is some(sample) and sample.may_hide_strength()
}

// Whether a draw from this tube would come unwashed from another that had a test skipped, or has
// one that starts diluted.
pub spec fn History.would_follow_hidden_strength(self, id: Text) -> Bool {
  @may_hide_strength(if @last_tube == @rack.get(id) { @tube_before } else { @last_tube })
}

// Whether this tube is urgent, and a draw from it would come unwashed after a routine one.
pub spec fn History.would_follow_routine_dose(self, id: Text) -> Bool {
  @is_urgent(id) and @has_dosed_routine
}

pub spec fn History.is_routine(self, source: Number?) -> Bool {
  source is some(number) and not (@samples.get(number) is some(sample) and sample.arrival.is_urgent)
}

// Whether the outcome is what the test's last cuvette read, at the dilution that it was dosed at.
pub spec fn History.shows(self, job: Job, outcome: Outcome) -> Bool {
  attempt = @attempt(job) else return false
  assay = @setup.tests.get(job.test) else return false
  match outcome {
    :measured(value, dilution) => {
      attempt.reading == :in_range(value) and attempt.ul * dilution == assay.sample_ul
    }
    :failed(reason) => {
      attempt.reading == :above_range
        and reason is :above_range | :above_range_and_not_enough_sample
    }
  }
}

// Whether a test may end with this outcome. No later reading can make that false.
pub spec fn History.bears_out(self, job: Job, outcome: Outcome) -> Bool {
  attempt = @attempt(job) else {
    is_offered = @setup.tests.has(job.test)
    return outcome == :failed(if is_offered { :not_enough_sample } else { :unknown_test })
  }

  if outcome == :failed(:doubted_and_not_enough_sample) {
    attempt.reading is not none and @is_strong(attempt.after)
  } else {
    @shows(job, outcome) and @is_harmless(attempt.after)
  }
}

pub spec fn History.after_load(self, arrival: Arrival, planned: SpecSet<Text>) -> History {
  number = Number { place: @loads }
  is_short = any test: Text {
    arrival.tests.has(test) and @setup.tests.has(test) and not planned.has(test)
  }

  starts_diluted = any test: Text { arrival.tests.has(test) and start_of(arrival, test) > 1 }
  sample = Sample { arrival, unread: planned, is_short, starts_diluted }
  History {
    ..self,
    samples: @samples.with_entry(number, sample),
    loads: @loads + 1,
    rack: @rack.with_entry(arrival.id, number),
  }
}

pub spec fn History.after_wash(self, began_at: Int) -> History {
  History {
    ..self,
    pipette_busy_until: began_at + @setup.wash_seconds,
    tests_since_wash: SpecSet(),
    has_dosed_routine: false,
    last_tube: none,
    tube_before: none,
  }
}

pub spec fn History.after_dose(self, job: Job, ul: Int, began_at: Int) -> History {
  number = @rack.get(job.tube) else return self
  sample = @samples.get(number) else return self
  after = if @last_tube == number { @tube_before } else { @last_tube }
  History {
    ..self,
    samples: @samples.with_entry(number, Sample {
      ..sample,
      drawn_ul: sample.drawn_ul + ul,
      attempts: sample.attempts.with_entry(job.test, Attempt { ul, dosed_at: began_at, after }),
    }),
    pipette_busy_until: began_at + @setup.dose_seconds,
    tests_since_wash: @tests_since_wash.with_key(job.test),
    has_dosed_routine: @has_dosed_routine or not sample.arrival.is_urgent,
    last_tube: number,
    tube_before: after,
  }
}

pub spec fn History.after_reading(self, job: Job, reading: Reading, began_at: Int) -> History {
  number = @rack.get(job.tube) else return self
  sample = @samples.get(number) else return self
  attempt = sample.attempts.get(job.test) else return self
  is_strong_at_first = sample.unread.has(job.test) and reading is :above_range
  History {
    ..self,
    samples: @samples.with_entry(number, Sample {
      ..sample,
      attempts: sample.attempts.with_entry(job.test, Attempt { ..attempt, reading }),
      unread: sample.unread.without(job.test),
      is_strong: sample.is_strong or reading is :above_range,
      was_strong_at_first: sample.was_strong_at_first or is_strong_at_first,
    }),
    reader_busy_until: began_at + @setup.read_seconds,
  }
}

pub spec fn History.after_eject(self, id: Text) -> History {
  History { ..self, rack: @rack.without(id) }
}
