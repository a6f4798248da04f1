// The only way to the analyzer. Each method passes one call on and notes it in a history, and its
// `proved require` lines are the rules that the call has to keep. Only proofs see the history, so
// it costs nothing, and it owes nothing to the controller's own bookkeeping.
import ./analyzer { Analyzer }
import ./arrival { Arrival }
import ./schedule { Job, Time }
import ./setup { Microliters, Setup }
import ./tube { Reading, Tube }

pub spec data History {
  setup: Setup,
  pipette_busy_until: Int = 0,
  tests_since_wash: SpecSet<Text> = SpecSet(),
}

// Whether the pipette is free of every test that's incompatible with this one.
pub spec fn History.is_clean_for(self, test: Text) -> Bool {
  every pair in @setup.incompatible {
    not (pair.0 == test and @tests_since_wash.has(pair.1))
      and not (pair.1 == test and @tests_since_wash.has(pair.0))
  }
}

pub type Instrument { pub readonly history: ProofOnly<History> }

pub fn Instrument.new(setup: Setup) -> Instrument {
  Instrument { history: proof_only(History { setup }) }
}

pub fn Instrument.load(edit self, arrival: Arrival) { Analyzer.load(arrival) }

pub fn Instrument.wash(edit self, began_at: Time) {
  // The pipette does one thing at a time.
  proved require began_at >= @history.pipette_busy_until

  Analyzer.wash()
  @history = proof_only(
    History {
      ..@history,
      pipette_busy_until: began_at + @history.setup.wash_seconds,
      tests_since_wash: SpecSet(),
    }
  )
}

pub fn Instrument.dose(edit self, job: Job, ul: Microliters, began_at: Time) {
  // The pipette does one thing at a time, and is washed between any two incompatible tests.
  proved require began_at >= @history.pipette_busy_until
  proved require @history.is_clean_for(job.test)

  Analyzer.dose(job, ul, began_at)
  @history = proof_only(
    History {
      ..@history,
      pipette_busy_until: began_at + @history.setup.dose_seconds,
      tests_since_wash: @history.tests_since_wash.with_key(job.test),
    }
  )
}

pub fn Instrument.measure(edit self, job: Job, began_at: Time) -> Reading {
  Analyzer.measure(job, began_at)
}

pub fn Instrument.eject(edit self, tube: Tube) {
  proved require tube.is_finished()

  Analyzer.eject(tube)
}
