// The pipette's two steps: booking a dose, and making it.
part of controller

// Books the dose and the reading of the next job, after a wash if that job needs one.
fn Controller.book(edit self) {
  proved require @next_dose is none and @is_at_rest()
  claim @is_at_rest()

  // It books the job at the front of the backlog, where urgent jobs, and then repeats, stand ahead.
  claim @next_dose is some(booking) and (old @backlog).items() == [booking.job] + @backlog.items()

  // So no routine dose is booked while an urgent test is waiting, and no first attempt while a
  // repeat of its own kind is.
  claim @next_dose is some(booking) and every other: Job {
    if progress_of(old @rack, other) is some(:queued(_)) {
      not (old @instrument).history.outranks(other, booking.job)
    }
  }

  job = @backlog.first() else panic("a job is waiting")
  @wash_if_needed(job)
  @backlog.remove_first()
  booking = @schedule.book(job, @setup.tests[job.test].reaction_seconds, @now)
  @next_dose = booking

  // Only this job has left the backlog, and only its booking has joined the schedule.
  proof {
    agreement.first_is_not_outranked((old @instrument).history, old @backlog, job)
    prove every each: Job {
      @backlog.count_of(each) + (if each == job { 1 } else { 0 }) == (old @backlog).count_of(each)
    }

    prove every each: Job { is_in_its_lane(@instrument.history, @backlog, each) } by {
      prove is_in_its_lane(@instrument.history, old @backlog, each)
    }

    prove every each in @schedule.bookings { each == booking or (old @schedule).bookings.has(each) }
  }

  @report(:booked(Booked {
    tube: job.tube,
    test: job.test,
    dose_at: booking.dose_at,
    read_at: booking.read_at,
  }))
}

fn Controller.wash_if_needed(edit self, job: Job) {
  proved require @next_dose is none

  // Washed or not, the pipette is then ready for this job.
  claim @instrument.history.is_clean_for(job.test)
  claim not @instrument.history.would_follow_hidden_strength(job.tube)
  claim not @instrument.history.would_follow_routine_dose(job.tube)

  if not @pipette.needs_wash(job, @rack[job.tube], @setup) { return }
  @schedule.book_wash(@now)
  @pipette.wash()
  @instrument.wash(@now)
  @report(:wash)
}

// Makes the booked draw, which picks up whatever the pipette carries from the tube before.
fn Controller.dose(edit self) {
  proved require @next_dose is some(booking) and booking.dose_at == @now
  proved require @is_at_rest()
  claim @is_at_rest()

  spec history = @instrument.history
  spec rack = @rack
  spec pipette = @pipette
  Booking { job, .. } = @next_dose.take() else panic("a dose is booked")
  edit tube = @rack[job.tube]
  carryover = @pipette.dip(job, tube)
  draw = tube.draw(job.test, carryover)
  @instrument.dose(job, draw.ul, @now)

  // The pipette's marks are true of this dose, and nothing else is upset by it.
  proof {
    prove every test: Text {
      if @instrument.history.tests_since_wash.has(test) { @pipette.tests.has(test) }
    } by {
      prove if history.tests_since_wash.has(test) { pipette.tests.has(test) }
    }

    agreement.carryover_is_true(history, rack, job.tube)
    agreement.others_stay(rack, @rack, job)
    agreement.dose_keeps_lanes(history, @backlog, job, draw.ul, @now)
    agreement.dose_keeps_marks(history, rack, pipette, @pipette, job, draw.ul, @now)
    agreement.dose_keeps_rest(history, rack, pipette, @rack, @pipette, job, draw.ul, @now)
  }

  @report(:dosed(Dosed { tube: job.tube, test: job.test, ul: draw.ul, dilution: draw.dilution }))
  @report_any_doubt(job, carryover)
}
