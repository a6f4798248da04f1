// What the analyzer has been made to do, and what it has read. This is only for proofs, and is
// worked out from the calls alone, so that the rules in instrument.stet can be stated on it.
import ./arrival { Arrival }
import ./schedule { Job }
import ./setup { Setup }
import ./tube { Reading }

// Ids come round again, so a tube is known by its place in the order of loading.
pub spec data Number { place: Int }

// A dose, and its reading once that has been taken.
pub spec data Attempt { ul: Int, dosed_at: Int, reading: Reading? = none }

// A tube that's on the rack, or once was.
pub spec data Sample {
  arrival: Arrival,
  drawn_ul: Int = 0,
  attempts: SpecMap<Text, Attempt> = SpecMap(),  // The latest for each test.
}

// Whether drawing this much in all would leave the dead volume untouched.
pub spec fn Sample.can_supply(self, ul: Int, setup: Setup) -> Bool {
  ul == 0 or ul * 1000 + setup.dead_volume_ul.units <= @arrival.volume_ul.units
}

pub spec data History {
  setup: Setup,
  samples: SpecMap<Number, Sample> = SpecMap(),
  loads: Int = 0,
  rack: SpecMap<Text, Number> = SpecMap(),
  reader_busy_until: Int = 0,
  pipette_busy_until: Int = 0,
  tests_since_wash: SpecSet<Text> = SpecSet(),
}

// Each number belongs to one tube.
pub spec fn History.is_numbered(self) -> Bool {
  (every number, _ in @samples { number.place < @loads }) and every id, number in @rack {
    @samples.get(number) is some(sample) and sample.arrival.id == id
  }
}

// The tube that's on the rack with this id.
pub spec fn History.sample(self, id: Text) -> Sample? { @samples.get(try @rack.get(id)) }

pub spec fn History.attempt(self, job: Job) -> Attempt? {
  (try @sample(job.tube)).attempts.get(job.test)
}

pub spec fn History.is_reacting(self, job: Job) -> Bool {
  @attempt(job) is some(attempt) and attempt.reading is none
}

// Whether the pipette is free of every test that's incompatible with this one.
pub spec fn History.is_clean_for(self, test: Text) -> Bool {
  every pair in @setup.incompatible {
    not (pair.0 == test and @tests_since_wash.has(pair.1))
      and not (pair.1 == test and @tests_since_wash.has(pair.0))
  }
}

pub spec fn History.after_load(self, arrival: Arrival) -> History {
  number = Number { place: @loads }
  History {
    ..self,
    samples: @samples.with_entry(number, Sample { arrival }),
    loads: @loads + 1,
    rack: @rack.with_entry(arrival.id, number),
  }
}

pub spec fn History.after_wash(self, began_at: Int) -> History {
  History {
    ..self,
    pipette_busy_until: began_at + @setup.wash_seconds,
    tests_since_wash: SpecSet(),
  }
}

pub spec fn History.after_dose(self, job: Job, ul: Int, began_at: Int) -> History {
  number = @rack.get(job.tube) else return self
  sample = @samples.get(number) else return self
  History {
    ..self,
    samples: @samples.with_entry(number, Sample {
      ..sample,
      drawn_ul: sample.drawn_ul + ul,
      attempts: sample.attempts.with_entry(job.test, Attempt { ul, dosed_at: began_at }),
    }),
    pipette_busy_until: began_at + @setup.dose_seconds,
    tests_since_wash: @tests_since_wash.with_key(job.test),
  }
}

pub spec fn History.after_reading(self, job: Job, reading: Reading, began_at: Int) -> History {
  number = @rack.get(job.tube) else return self
  sample = @samples.get(number) else return self
  attempt = sample.attempts.get(job.test) else return self
  History {
    ..self,
    samples: @samples.with_entry(number, Sample {
      ..sample,
      attempts: sample.attempts.with_entry(job.test, Attempt { ..attempt, reading }),
    }),
    reader_busy_until: began_at + @setup.read_seconds,
  }
}

pub spec fn History.after_eject(self, id: Text) -> History {
  History { ..self, rack: @rack.without(id) }
}
