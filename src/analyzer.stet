// The instrument, as the controller sees it.
import ./arrival { Arrival }
import ./schedule { Job, Time }
import ./setup { Microliters }
import ./tube { Reading, Tube }

pub port Analyzer {
  load(arrival: Arrival)

  wash()

  // Moves sample from the job's tube to a new cuvette. The reaction starts when the dose ends.
  dose(job: Job, ul: Microliters, began_at: Time)

  // Reads the job's cuvette, and discards it.
  measure(job: Job, began_at: Time) -> Reading

  eject(tube: Tube)
    proved require tube.is_finished()
}
