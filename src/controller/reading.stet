// The reader's step, and the repeats and doubts that follow from a reading.
part of controller

// Takes the reading that's due, and then does all that follows from it.
fn Controller.read(edit self) {
  proved require @is_reading_due()
  proved require @is_up_to_date()
  claim @is_at_rest()

  job = @take_reading()

  // Once its tube has proved weak or strong, the draws that followed that tube can be judged.
  proof agreement.carryover_is_true(@instrument.history, @rack, job.tube)
  carryover = @rack[job.tube].carryover()
  followers = if carryover is :pending(_) { List<Job>() } else { @resolve(job.tube, carryover) }
  @report_any_result(job)
  for follower in followers { @report_any_result(follower) }
  @eject_finished()
}

spec fn Controller.is_reading_due(self) -> Bool {
  @schedule.bookings.first() is some(booking)
    and @next_dose != booking
    and booking.read_at + @setup.read_seconds == @now
}

// Records the reading on its tube, and queues any repeat. Returns the job that was read.
fn Controller.take_reading(edit self) -> Job {
  proved require @is_reading_due()
  claim @rack.has(result.tube)
  claim every id: Text {
    if @waits_for(id) { (old self).waits_for(id) }
  }

  claim every id: Text {
    if id != result.tube {
      is_undecided(@instrument.history, id) == is_undecided((old @instrument).history, id)
    }
  }

  spec history = @instrument.history
  spec rack = @rack
  spec backlog = @backlog
  Booking { job, .. } = @schedule.finish_reading()
  began_at = @now - @setup.read_seconds
  reading = @instrument.measure(job, began_at)
  edit tube = @rack[job.tube]
  if tube.record(job.test, reading, @setup.tests[job.test]) {
    queue_repeat(edit @backlog, tube, job)
  }

  // The job's test agrees with its new reading, and nothing else is upset by that.
  proof {
    agreement.others_stay(rack, @rack, job)
    agreement.repeat_keeps_lanes(history, rack, backlog, @backlog, job)
    agreement.reading_keeps_lanes(history, @backlog, job, reading, began_at)
    agreement.reading_leaves_others(history, rack, @pipette, job, reading, began_at)
    prove test_agrees(history, job, progress_of(rack, job))
    prove test_agrees(@instrument.history, job, progress_of(@rack, job))
  }

  @report(:read(Read { tube: job.tube, test: job.test, is_above_range: reading is :above_range }))
  job
}

// Passes on how a tube turned out, to the draws that came after it, and returns those.
fn Controller.resolve(edit self, source: Str, carryover: Carryover) -> List<Job> {
  proved require carryover is not :pending(_)
  proved require @rack.get(source) is some(tube)
    and (tube.may_hide_strength
      or describes(@instrument.history, carryover, @instrument.history.rack.get(source)))
  claim identical(@instrument, old @instrument)
  claim every id: Text {
    if @waits_for(id) { id != source and (old self).waits_for(id) }
  }

  @pipette.resolve(source, carryover)
  spec before = self  // The invariants compare with this.
  jobs = @jobs_that_depend_on(source)
  for done, job in jobs {
    // No test has started to wait, and only those still to come are waiting for the source.
    invariant identical(@instrument, before.instrument) and identical(@pipette, before.pipette)
    invariant every each: Job {
      if source_of(progress_of(@rack, each)) is some(id) {
        source_of(progress_of(before.rack, each)) == id and (id != source or jobs[done..].has(each))
      }
    }

    @report_any_doubt(job, carryover)
    @resolve_job(job, carryover)
  }

  jobs
}

// Tells one test how the tube before it turned out, and queues any repeat.
fn Controller.resolve_job(edit self, job: Job, carryover: Carryover) {
  proved require carryover is not :pending(_)
  proved require if source_of(progress_of(@rack, job)) is some(source) {
    describes(@instrument.history, carryover, @instrument.history.rack.get(source))
  }

  claim source_of(progress_of(@rack, job)) is none
  claim every other: Job {
    other == job or progress_of(@rack, other) == progress_of(old @rack, other)
  }

  spec history = @instrument.history
  spec rack = @rack
  spec backlog = @backlog
  edit tube = @rack[job.tube]
  if tube.resolve(job.test, carryover, @setup.tests[job.test]) {
    queue_repeat(edit @backlog, tube, job)
  }

  // The job's test agrees with what's now known, and nothing else is upset by that.
  proof {
    agreement.others_stay(rack, @rack, job)
    agreement.repeat_keeps_lanes(history, rack, backlog, @backlog, job)
    prove test_agrees(history, job, progress_of(rack, job))
    prove test_agrees(history, job, progress_of(@rack, job))
  }
}

// This isn't a method, since the type's claims are broken until the repeat has been queued.
fn queue_repeat(edit backlog: Backlog, tube: Tube, job: Job) {
  backlog.add(job, tube.is_urgent, is_repeat: true)
}

fn Controller.jobs_that_depend_on(self, source: Str) -> List<Job> {
  claim every job in result { source_of(progress_of(@rack, job)) == source }
  claim every job: Job {
    if source_of(progress_of(@rack, job)) == source { result.has(job) }
  }

  var jobs = List<Job>()
  for id, tube in @rack {
    // It has found only the jobs that it should, and all of those in the tubes so far.
    invariant every job in jobs { source_of(progress_of(@rack, job)) == source }
    invariant every job: Job {
      if source_of(progress_of(@rack, job)) == source { jobs.has(job) or _rest.has(job.tube) }
    }

    spec earlier = jobs
    for test, progress in tube.tests {
      invariant every job in jobs { source_of(progress_of(@rack, job)) == source }
      invariant every job in earlier { jobs.has(job) }
      invariant every each: Text {
        if source_of(tube.tests.get(each)) == source {
          jobs.has(Job { tube: id, test: each }) or _rest.has(each)
        }
      }

      if progress.depends_on(source) { jobs.push(Job { tube: id, test }) }
    }
  }

  jobs
}
