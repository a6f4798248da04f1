// The only way to the analyzer. Each method passes one call on and notes it in a history, and its
// `proved require` lines are the rules that the call has to keep. Only proofs see the history, so
// it costs nothing, and it owes nothing to the controller's own bookkeeping.
import ./analyzer { Analyzer }
import ./arrival { Arrival }
import ./history { History, start_of }
import ./schedule { Job, Time }
import ./setup { Microliters, Setup }
import ./tube { Reading, Tube }

pub type Instrument { pub readonly history: ProofOnly<History> }
  claim @history.is_numbered()

  // Any routine tube that the pipette could carry over from counts as a routine dose.
  claim @history.has_dosed_routine
    or not (@history.is_routine(@history.last_tube) or @history.is_routine(@history.tube_before))

  // A method makes no call but the one that it notes.
  claim every method {
    Analyzer.load.calls.size
        + Analyzer.wash.calls.size
        + Analyzer.dose.calls.size
        + Analyzer.measure.calls.size
        + Analyzer.eject.calls.size
      <= 1
  }

pub fn Instrument.new(setup: Setup) -> Instrument {
  claim identical(result.history, History { setup })

  Instrument { history: proof_only(History { setup }) }
}

// `planned` has the tests that the tube has enough sample for.
pub fn Instrument.load(edit self, arrival: Arrival, planned: ProofOnly<SpecSet<Text>>) {
  proved require not @history.rack.has(arrival.id)

  claim Analyzer.load(arrival) called
  claim identical(@history, (old @history).after_load(arrival, planned))

  Analyzer.load(arrival)
  @history = proof_only(@history.after_load(arrival, planned))
}

pub fn Instrument.wash(edit self, began_at: Time) {
  // The pipette does one thing at a time.
  proved require began_at >= @history.pipette_busy_until

  claim Analyzer.wash called
  claim identical(@history, (old @history).after_wash(began_at))

  Analyzer.wash()
  @history = proof_only(@history.after_wash(began_at))
}

pub fn Instrument.dose(edit self, job: Job, ul: Microliters, began_at: Time) {
  // The pipette does one thing at a time, and is washed between any two incompatible tests.
  proved require began_at >= @history.pipette_busy_until
  proved require @history.is_clean_for(job.test)

  // It's also washed on leaving a tube that had a test skipped for want of sample, or has one that
  // starts diluted.
  proved require not @history.would_follow_hidden_strength(job.tube)

  // And it's washed between a routine dose and an urgent one.
  proved require not @history.would_follow_routine_dose(job.tube)

  // The tube is on the rack, and all its draws together leave the dead volume in it.
  proved require @history.sample(job.tube) is some(sample)
    and sample.can_supply(sample.drawn_ul + ul, @history.setup)

  // It's a planned test or a repeat, so a tube that has been found weak gets no new first reading.
  proved require @history.sample(job.tube) is some(sample)
    and (sample.unread.has(job.test) or sample.attempts.has(job.test))

  // A test's first dose is at the dilution that its line asked for, and no dose is milder.
  proved require @history.sample(job.tube) is some(sample)
    and @history.setup.tests.get(job.test) is some(assay)
    and ul * start_of(sample.arrival, job.test) <= assay.sample_ul
    and (@history.is_repeat(job) or ul * start_of(sample.arrival, job.test) == assay.sample_ul)

  // No cuvette is left unread.
  proved require not @history.is_reacting(job)

  // A test only waits for, or is doubted because of, the tube that its dose came after. For an
  // urgent test, that's never a routine one.
  claim if @history.is_urgent(job.tube) {
    @history.attempt(job) is some(attempt) and not @history.is_routine(attempt.after)
  }

  claim Analyzer.dose(job, ul, began_at) called
  claim identical(@history, (old @history).after_dose(job, ul, began_at))

  Analyzer.dose(job, ul, began_at)
  @history = proof_only(@history.after_dose(job, ul, began_at))
}

pub fn Instrument.measure(edit self, job: Job, began_at: Time) -> Reading {
  // The reader is free, and the cuvette has reacted for exactly its test's time.
  proved require began_at >= @history.reader_busy_until
  proved require @history.is_reacting(job)
  proved require @history.attempt(job) is some(attempt)
    and @history.setup.tests.get(job.test) is some(assay)
    and began_at == attempt.dosed_at + @history.setup.dose_seconds + assay.reaction_seconds

  claim any Analyzer.measure(read, at) returned reading {
    read == job and at == began_at and reading == result
  }

  claim identical(@history, (old @history).after_reading(job, result, began_at))

  reading = Analyzer.measure(job, began_at)
  @history = proof_only(@history.after_reading(job, reading, began_at))
  reading
}

pub fn Instrument.eject(edit self, tube: Tube) {
  proved require tube.is_finished()

  // The tube is on the rack, each of its doses has been read, and its account of them is right.
  proved require @history.sample(tube.id) is some(sample) and sample.drawn_ul == tube.drawn_ul
  proved require every test: Text { not @history.is_reacting(Job { tube: tube.id, test }) }

  // Each test that was ordered has an outcome that its own reading and the tube before it bear out.
  proved require @history.sample(tube.id) is some(sample)
    and sample.unread.is_empty()
    and every test: Text { tube.tests.has(test) == sample.arrival.tests.has(test) }
  proved require every test, progress in tube.tests {
    progress is :finished(outcome) and @history.bears_out(Job { tube: tube.id, test }, outcome)
  }

  claim Analyzer.eject(tube) called
  claim identical(@history, (old @history).after_eject(tube.id))

  Analyzer.eject(tube)
  @history = proof_only(@history.after_eject(tube.id))
}
