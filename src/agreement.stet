// How the controller's bookkeeping agrees with the history of what the analyzer has done. These are
// the reasons that the rules in instrument.stet hold, and are only for proofs.
import ./arrival { Arrival }
import ./backlog { Backlog }
import ./history { History, Number, start_of }
import ./pipette { Pipette }
import ./schedule { Job }
import ./setup { Setup }
import ./tube { Carryover, Draw, Progress, Reading, Tube }

part agreement/lemmas

pub spec fn progress_of(rack: Map<Text, Tube>, job: Job) -> Progress? {
  (try rack.get(job.tube)).tests.get(job.test)
}

// The tube that a test is waiting to hear of.
pub spec fn source_of(progress: Progress?) -> Text? {
  if progress is some(:reacting(_, :pending(source)) | :held(_, _, source)) { source } else { none }
}

// Whether a tube on the rack may yet turn out weak or strong.
pub spec fn is_undecided(history: History, id: Text) -> Bool {
  history.sample(id) is some(sample) and not sample.is_strong and not sample.unread.is_empty()
}

// Whether a mark is true of the tube that the pipette really came from.
pub spec fn describes(history: History, mark: Carryover, source: Number?) -> Bool {
  match mark {
    :no_doubt => history.is_harmless(source)
    :pending(id) => {
      source is some(number)
        and history.rack.get(id) == number
        and not history.may_hide_strength(source)
    }
    :strong(_) => history.is_strong(source)
  }
}

// A tube that may hide its strength is followed by a wash, so its mark needn't be true.
pub spec fn marks_agree(history: History, pipette: Pipette) -> Bool {
  pipette.last_may_hide_strength == history.may_hide_strength(history.last_tube)
    and (pipette.last_may_hide_strength or describes(history, pipette.carries, history.last_tube))
    and describes(history, pipette.brought, history.tube_before)
    and not history.may_hide_strength(history.tube_before)
    and (if pipette.last_tube is some(id) { history.rack.has(id) })
    and every id, number in history.rack {
      (pipette.last_tube == id) == (history.last_tube == number)
    }
}

pub spec fn tube_agrees(history: History, tube: Tube) -> Bool {
  history.sample(tube.id) is some(sample)
    and tube.drawn_ul == sample.drawn_ul
    and sample.can_supply(tube.usable_ul, history.setup)
    and not sample.can_supply(tube.usable_ul + 1, history.setup)
    and tube.is_urgent == sample.arrival.is_urgent
    and tube.is_strong == sample.is_strong
    and tube.may_hide_strength == sample.may_hide_strength()
    and (sample.is_strong or not sample.was_strong_at_first)
}

// Whether a job stands only in the lane for its kind: urgent or routine, and a repeat or not.
pub spec fn is_in_its_lane(history: History, backlog: Backlog, job: Job) -> Bool {
  backlog.is_only_in(job, history.is_urgent(job.tube), history.is_repeat(job))
}

// Whether a draw is the right size for its dilution, and that's one that the tube's line allows.
spec fn is_allowed_draw(setup: Setup, arrival: Arrival, test: Text, draw: Draw) -> Bool {
  setup.tests.get(test) is some(assay)
    and draw.ul * draw.dilution == assay.sample_ul
    and draw.dilution >= start_of(arrival, test)
    and (draw.is_repeat or draw.dilution == start_of(arrival, test))
}

// How a test stands when its tube is loaded.
spec fn is_fresh(setup: Setup, arrival: Arrival, test: Text, progress: Progress) -> Bool {
  match progress {
    :queued(draw) => is_allowed_draw(setup, arrival, test, draw) and not draw.is_repeat
    :finished(:failed(:not_enough_sample)) => setup.tests.has(test)
    :finished(:failed(:unknown_test)) => not setup.tests.has(test)
    else => false
  }
}

// How a tube stands once some or all of its line's tests have been ordered.
pub spec fn is_new(tube: Tube, arrival: Arrival, setup: Setup) -> Bool {
  tube.id == arrival.id
    and tube.is_urgent == arrival.is_urgent
    and tube.usable_ul == setup.usable_ul(arrival.volume_ul)
    and tube.drawn_ul == 0
    and not tube.is_strong
    and (every test, progress in tube.tests { is_fresh(setup, arrival, test, progress) })
    and tube.may_hide_strength == any test: Text {
      tube.tests.has(test)
        and ((setup.tests.has(test) and not is_queued(tube, test)) or start_of(arrival, test) > 1)
    }
}

spec fn is_queued(tube: Tube, test: Text) -> Bool { tube.tests.get(test) is some(:queued(_)) }

pub spec fn queued_tests(tube: Tube) -> SpecSet<Text> {
  opaque

  claim every test: Text { result.has(test) == is_queued(tube, test) }

  SpecSet.of(tube.tests.keys()).filter(test => is_queued(tube, test))
}

// Whether the backlog has gained just the tube's queued tests, `but` for some, each in its lane.
pub spec fn has_first_attempts(
  backlog: Backlog,
  before: Backlog,
  tube: Tube,
  but: SpecMap<Text, Progress>,
) -> Bool {
  (every job: Job {
    backlog.count_of(job)
      == before.count_of(job)
        + if job.tube == tube.id and is_queued(tube, job.test) and not but.has(job.test) {
          1
        } else {
          0
        }
  })
    and every job: Job, urgent: Bool, repeat: Bool {
      if before.is_only_in(job, urgent, repeat)
          and (job.tube != tube.id or (urgent == tube.is_urgent and not repeat)) {
        backlog.is_only_in(job, urgent, repeat)
      }
    }
}

pub spec fn test_agrees(history: History, job: Job, tracked: Progress?) -> Bool {
  sample = history.sample(job.tube) else return tracked is none
  is_unread = sample.unread.has(job.test)
  progress = tracked
    else return not (sample.arrival.tests.has(job.test)
      or is_unread
      or sample.attempts.has(job.test))

  sample.arrival.tests.has(job.test) and match progress {
    :queued(draw) => {
      is_allowed_draw(history.setup, sample.arrival, job.test, draw)
        and is_unread != draw.is_repeat
        and sample.attempts.has(job.test) == draw.is_repeat
        and not history.is_reacting(job)
    }
    :reacting(draw, mark) => {
      is_allowed_draw(history.setup, sample.arrival, job.test, draw)
        and is_unread != draw.is_repeat
        and history.attempt(job) is some(attempt)
        and attempt.reading is none
        and attempt.ul == draw.ul
        and describes(history, mark, attempt.after)
    }
    :held(draw, outcome, source) => {
      is_allowed_draw(history.setup, sample.arrival, job.test, draw)
        and not is_unread
        and history.shows(job, outcome)
        and history.attempt(job) is some(attempt)
        and describes(history, :pending(source), attempt.after)
    }
    :finished(outcome) => not is_unread and history.bears_out(job, outcome)
  }
}

// Whether a mark in the pipette, or a test on the rack, is waiting to hear of this tube.
pub spec fn is_awaited(rack: Map<Text, Tube>, pipette: Pipette, source: Text) -> Bool {
  pipette.brought == :pending(source)
    or pipette.carries == :pending(source)
    or any job: Job { source_of(progress_of(rack, job)) == source }
}

// A tube is only waited for until it has proved weak or strong.
pub spec fn awaits_only_undecided(
  history: History,
  rack: Map<Text, Tube>,
  pipette: Pipette,
) -> Bool {
  every id: Text {
    if is_awaited(rack, pipette, id) { is_undecided(history, id) }
  }
}
