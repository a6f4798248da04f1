// How the controller's bookkeeping agrees with the history of what the analyzer has done. These are
// the reasons that the rules in instrument.stet hold, and are only for proofs.
import ./arrival { Arrival }
import ./backlog { Backlog }
import ./history { History, Number, start_of }
import ./pipette { Pipette }
import ./schedule { Job }
import ./setup { Setup }
import ./tube { Carryover, Draw, Progress, Reading, Tube }

pub spec fn progress_of(rack: Map<Text, Tube>, job: Job) -> Progress? {
  (try rack.get(job.tube)).tests.get(job.test)
}

// The tube that a test is waiting to hear of.
pub spec fn source_of(progress: Progress?) -> Text? {
  if progress is some(:reacting(_, :pending(source)) | :held(_, _, source)) { source } else { none }
}

// Whether a tube on the rack may yet turn out weak or strong.
pub spec fn is_undecided(history: History, id: Text) -> Bool {
  history.sample(id) is some(sample) and not sample.is_strong and not sample.unread.is_empty()
}

// Whether a mark is true of the tube that the pipette really came from.
pub spec fn describes(history: History, mark: Carryover, source: Number?) -> Bool {
  match mark {
    :no_doubt => history.is_harmless(source)
    :pending(id) => {
      source is some(number)
        and history.rack.get(id) == number
        and not history.may_hide_strength(source)
    }
    :strong(_) => history.is_strong(source)
  }
}

// A tube that may hide its strength is followed by a wash, so its mark needn't be true.
pub spec fn marks_agree(history: History, pipette: Pipette) -> Bool {
  pipette.last_may_hide_strength == history.may_hide_strength(history.last_tube)
    and (pipette.last_may_hide_strength or describes(history, pipette.carries, history.last_tube))
    and describes(history, pipette.brought, history.tube_before)
    and not history.may_hide_strength(history.tube_before)
    and (if pipette.last_tube is some(id) { history.rack.has(id) })
    and every id, number in history.rack {
      (pipette.last_tube == id) == (history.last_tube == number)
    }
}

pub spec fn tube_agrees(history: History, tube: Tube) -> Bool {
  history.sample(tube.id) is some(sample)
    and tube.drawn_ul == sample.drawn_ul
    and sample.can_supply(tube.usable_ul, history.setup)
    and not sample.can_supply(tube.usable_ul + 1, history.setup)
    and tube.is_urgent == sample.arrival.is_urgent
    and tube.is_strong == sample.is_strong
    and tube.may_hide_strength == sample.may_hide_strength()
    and (sample.is_strong or not sample.was_strong_at_first)
}

// Whether a job stands only in the lane for its kind: urgent or routine, and a repeat or not.
pub spec fn is_in_its_lane(history: History, backlog: Backlog, job: Job) -> Bool {
  backlog.is_only_in(job, history.is_urgent(job.tube), history.is_repeat(job))
}

// Whether a draw is the right size for its dilution, and that's one that the tube's line allows.
spec fn is_allowed_draw(setup: Setup, arrival: Arrival, test: Text, draw: Draw) -> Bool {
  setup.tests.get(test) is some(assay)
    and draw.ul * draw.dilution == assay.sample_ul
    and draw.dilution >= start_of(arrival, test)
    and (draw.is_repeat or draw.dilution == start_of(arrival, test))
}

// How a test stands when its tube is loaded.
spec fn is_fresh(setup: Setup, arrival: Arrival, test: Text, progress: Progress) -> Bool {
  match progress {
    :queued(draw) => is_allowed_draw(setup, arrival, test, draw) and not draw.is_repeat
    :finished(:failed(:not_enough_sample)) => setup.tests.has(test)
    :finished(:failed(:unknown_test)) => not setup.tests.has(test)
    else => false
  }
}

// How a tube stands once some or all of its line's tests have been ordered.
pub spec fn is_new(tube: Tube, arrival: Arrival, setup: Setup) -> Bool {
  tube.id == arrival.id
    and tube.is_urgent == arrival.is_urgent
    and tube.usable_ul == setup.usable_ul(arrival.volume_ul)
    and tube.drawn_ul == 0
    and not tube.is_strong
    and (every test, progress in tube.tests { is_fresh(setup, arrival, test, progress) })
    and tube.may_hide_strength == any test: Text {
      tube.tests.has(test)
        and ((setup.tests.has(test) and not is_queued(tube, test)) or start_of(arrival, test) > 1)
    }
}

spec fn is_queued(tube: Tube, test: Text) -> Bool { tube.tests.get(test) is some(:queued(_)) }

pub spec fn queued_tests(tube: Tube) -> SpecSet<Text> {
  opaque

  claim every test: Text { result.has(test) == is_queued(tube, test) }

  SpecSet.of(tube.tests.keys()).filter(test => is_queued(tube, test))
}

// Whether the backlog has gained just the tube's queued tests, `but` for some, each in its lane.
pub spec fn has_first_attempts(
  backlog: Backlog,
  before: Backlog,
  tube: Tube,
  but: SpecMap<Text, Progress>,
) -> Bool {
  (every job: Job {
    backlog.count_of(job)
      == before.count_of(job)
        + if job.tube == tube.id and is_queued(tube, job.test) and not but.has(job.test) {
          1
        } else {
          0
        }
  })
    and every job: Job, urgent: Bool, repeat: Bool {
      if before.is_only_in(job, urgent, repeat)
          and (job.tube != tube.id or (urgent == tube.is_urgent and not repeat)) {
        backlog.is_only_in(job, urgent, repeat)
      }
    }
}

pub spec fn test_agrees(history: History, job: Job, tracked: Progress?) -> Bool {
  sample = history.sample(job.tube) else return tracked is none
  is_unread = sample.unread.has(job.test)
  progress = tracked
    else return not (sample.arrival.tests.has(job.test)
      or is_unread
      or sample.attempts.has(job.test))

  sample.arrival.tests.has(job.test) and match progress {
    :queued(draw) => {
      is_allowed_draw(history.setup, sample.arrival, job.test, draw)
        and is_unread != draw.is_repeat
        and sample.attempts.has(job.test) == draw.is_repeat
        and not history.is_reacting(job)
    }
    :reacting(draw, mark) => {
      is_allowed_draw(history.setup, sample.arrival, job.test, draw)
        and is_unread != draw.is_repeat
        and history.attempt(job) is some(attempt)
        and attempt.reading is none
        and attempt.ul == draw.ul
        and describes(history, mark, attempt.after)
    }
    :held(draw, outcome, source) => {
      is_allowed_draw(history.setup, sample.arrival, job.test, draw)
        and not is_unread
        and history.shows(job, outcome)
        and history.attempt(job) is some(attempt)
        and describes(history, :pending(source), attempt.after)
    }
    :finished(outcome) => not is_unread and history.bears_out(job, outcome)
  }
}

// The history has the same tests awaiting a first reading as the tube has, so what the tube says of
// its carryover is true, unless it may hide its strength.
pub proof fn carryover_is_true(history: History, rack: Map<Text, Tube>, id: Text) {
  require rack.get(id) is some(tube) and tube.id == id and tube_agrees(history, tube)
  require every job: Job { test_agrees(history, job, progress_of(rack, job)) }
  claim rack[id].may_hide_strength or describes(history, rack[id].carryover(), history.rack.get(id))
  claim (rack[id].carryover() is :pending(_)) == is_undecided(history, id)
  claim if rack[id].is_finished() {
    history.sample(id) is some(sample) and sample.unread.is_empty()
  }

  if history.sample(id) is some(sample) {
    prove every test, progress in rack[id].tests {
      progress.awaits_first_reading() == sample.unread.has(test)
    } by {
      prove test_agrees(history, Job { tube: id, test }, progress)
    }

    if sample.unread.keys().first() is some(test) {
      prove test_agrees(history, Job { tube: id, test }, rack[id].tests.get(test))
    }
  }
}

// A reading leaves every other mark true, since a tube that was weak or strong stays so.
pub proof fn reading_leaves_others(
  history: History,
  rack: Map<Text, Tube>,
  pipette: Pipette,
  job: Job,
  reading: Reading,
  at: Int,
) {
  require history.is_numbered() and marks_agree(history, pipette)
  require every other: Job { test_agrees(history, other, progress_of(rack, other)) }

  spec next = history.after_reading(job, reading, at)
  claim marks_agree(next, pipette)
  claim every other: Job {
    other == job or test_agrees(next, other, progress_of(rack, other))
  }
}

// A test that's held is waiting for a first reading, which is itself still queued or reacting.
pub proof fn unfinished_tube_has_work(history: History, rack: Map<Text, Tube>, id: Text) {
  require rack.get(id) is some(tube) and not tube.is_finished()
  require every job: Job { test_agrees(history, job, progress_of(rack, job)) }
  require every job: Job {
    if source_of(progress_of(rack, job)) is some(source) { is_undecided(history, source) }
  }

  claim any job: Job {
    progress_of(rack, job) is some(:queued(_)) or history.is_reacting(job)
  }

  if rack[id].tests.keys().first_where(test => rack[id].tests.get(test) is not some(:finished(_)))
      is some(test) {
    job = Job { tube: id, test }
    if source_of(progress_of(rack, job)) is some(source)
        and history.sample(source) is some(sample)
        and sample.unread.keys().first() is some(unread) {
      awaited = Job { tube: source, test: unread }
      prove test_agrees(history, awaited, progress_of(rack, awaited))
    }
  }
}

// A test that has been dosed is a repeat if it's queued again, so it joins the right lane.
pub proof fn repeat_keeps_lanes(
  history: History,
  rack: Map<Text, Tube>,
  before: Backlog,
  after: Backlog,
  job: Job,
) {
  require rack.get(job.tube) is some(tube) and tube.id == job.tube and tube_agrees(history, tube)
  require progress_of(rack, job) is some(:reacting(_, _) | :held(_, _, _))
  require test_agrees(history, job, progress_of(rack, job))
  require every each: Job { is_in_its_lane(history, before, each) }
  require identical(after, before)
    or after.has_added(before, job, rack[job.tube].is_urgent, is_repeat: true)
  claim every each: Job { is_in_its_lane(history, after, each) } by {
    prove history.is_repeat(job) and history.is_urgent(job.tube) == rack[job.tube].is_urgent
    prove is_in_its_lane(history, before, each)
  }
}

// A reading changes no job's kind.
pub proof fn reading_keeps_lanes(
  history: History,
  backlog: Backlog,
  job: Job,
  reading: Reading,
  at: Int,
) {
  require history.is_numbered()
  require every other: Job { is_in_its_lane(history, backlog, other) }

  spec next = history.after_reading(job, reading, at)
  claim every other: Job { is_in_its_lane(next, backlog, other) } by {
    prove is_in_its_lane(history, backlog, other)
    prove next.is_urgent(other.tube) == history.is_urgent(other.tube)
      and next.is_repeat(other) == history.is_repeat(other)
  }
}

// A new tube's tests join the lane for their kind, and no other job changes its kind.
pub proof fn load_keeps_lanes(
  history: History,
  before: Backlog,
  after: Backlog,
  arrival: Arrival,
  tube: Tube,
) {
  require history.is_numbered() and tube.id == arrival.id and tube.is_urgent == arrival.is_urgent
  require every job: Job { is_in_its_lane(history, before, job) }
  require every job: Job {
    if job.tube == tube.id { before.count_of(job) == 0 }
  }

  require has_first_attempts(after, before, tube, but: SpecMap())

  spec next = history.after_load(arrival, queued_tests(tube))
  claim every job: Job { is_in_its_lane(next, after, job) } by {
    spec urgent = next.is_urgent(job.tube)
    spec repeat = next.is_repeat(job)
    if job.tube == tube.id {
      prove urgent == tube.is_urgent and not repeat
    } else {
      prove urgent == history.is_urgent(job.tube) and repeat == history.is_repeat(job)
    }

    prove before.is_only_in(job, urgent, repeat)
    prove after.is_only_in(job, urgent, repeat)
  }
}

pub proof fn first_is_not_outranked(history: History, backlog: Backlog, job: Job) {
  require backlog.first() == job
  require every each: Job { is_in_its_lane(history, backlog, each) }
  claim every other: Job {
    if backlog.count_of(other) > 0 { not history.outranks(other, job) }
  } by {
    prove is_in_its_lane(history, backlog, job) and is_in_its_lane(history, backlog, other)
  }
}

// Whether a mark in the pipette, or a test on the rack, is waiting to hear of this tube.
pub spec fn is_awaited(rack: Map<Text, Tube>, pipette: Pipette, source: Text) -> Bool {
  pipette.brought == :pending(source)
    or pipette.carries == :pending(source)
    or any job: Job { source_of(progress_of(rack, job)) == source }
}

// A tube is only waited for until it has proved weak or strong.
pub spec fn awaits_only_undecided(
  history: History,
  rack: Map<Text, Tube>,
  pipette: Pipette,
) -> Bool {
  every id: Text {
    if is_awaited(rack, pipette, id) { is_undecided(history, id) }
  }
}

// A change to one test of one tube leaves every other job as it was.
pub proof fn others_stay(before: Map<Text, Tube>, after: Map<Text, Tube>, job: Job) {
  require before.has(job.tube) and after.has(job.tube)
  require every id: Text { id == job.tube or identical(after.get(id), before.get(id)) }
  require every test: Text {
    test == job.test or after[job.tube].tests.get(test) == before[job.tube].tests.get(test)
  }

  claim every other: Job {
    other == job or progress_of(after, other) == progress_of(before, other)
  }
}

// A dose makes its own job a repeat, but that one has left the backlog.
pub proof fn dose_keeps_lanes(history: History, backlog: Backlog, job: Job, ul: Int, at: Int) {
  require history.is_numbered() and backlog.count_of(job) == 0
  require every other: Job { is_in_its_lane(history, backlog, other) }

  spec next = history.after_dose(job, ul, at)
  claim every other: Job { is_in_its_lane(next, backlog, other) } by {
    prove is_in_its_lane(history, backlog, other)
    prove other == job
      or (next.is_urgent(other.tube) == history.is_urgent(other.tube)
        and next.is_repeat(other) == history.is_repeat(other))
  }
}

// The pipette's new marks are true of the dose, and no other test's mark is made false by it.
pub proof fn dose_keeps_marks(
  history: History,
  rack: Map<Text, Tube>,
  before: Pipette,
  after: Pipette,
  job: Job,
  ul: Int,
  at: Int,
) {
  require history.is_numbered() and marks_agree(history, before)
  require not history.would_follow_hidden_strength(job.tube)
  require every other: Job { test_agrees(history, other, progress_of(rack, other)) }
  require after.last_tube == job.tube and history.rack.has(job.tube)
  require after.brought
    == if before.last_tube == job.tube { before.brought } else { before.carries }
  require after.last_may_hide_strength == history.may_hide_strength(history.rack.get(job.tube))
  require after.last_may_hide_strength
    or describes(history, after.carries, history.rack.get(job.tube))

  spec next = history.after_dose(job, ul, at)
  claim marks_agree(next, after)
  claim every other: Job {
    other == job or test_agrees(next, other, progress_of(rack, other))
  }
}

// A dose decides no tube and finishes none, and only its own tube is newly waited for.
pub proof fn dose_keeps_rest(
  history: History,
  rack: Map<Text, Tube>,
  pipette: Pipette,
  next_rack: Map<Text, Tube>,
  next_pipette: Pipette,
  job: Job,
  ul: Int,
  at: Int,
) {
  require history.is_numbered()
  require awaits_only_undecided(history, rack, pipette)

  require every _, tube in rack { not tube.is_finished() }
  require every id: Text { id == job.tube or identical(next_rack.get(id), rack.get(id)) }
  require every other: Job {
    other == job or progress_of(next_rack, other) == progress_of(rack, other)
  }

  require progress_of(next_rack, job) is some(:reacting(_, mark)) and mark == next_pipette.brought
  require next_pipette.brought == pipette.brought or next_pipette.brought == pipette.carries
  require if next_pipette.carries is :pending(id) { is_undecided(history, id) }

  spec next = history.after_dose(job, ul, at)
  claim awaits_only_undecided(next, next_rack, next_pipette)

  claim every _, tube in next_rack { not tube.is_finished() }

  prove every id: Text { is_undecided(next, id) == is_undecided(history, id) }
  prove if next_pipette.brought is :pending(id) { is_awaited(rack, pipette, id) }
  prove every id: Text {
    if is_awaited(next_rack, next_pipette, id) {
      is_awaited(rack, pipette, id) or next_pipette.carries == :pending(id)
    }
  }

  prove next_rack[job.tube].tests[job.test] is :reacting(_, _)
}

// A new tube makes no difference to the washes that another needs.
pub proof fn load_keeps_washes(history: History, arrival: Arrival, planned: SpecSet<Text>) {
  require history.is_numbered() and not history.rack.has(arrival.id)
  require if history.tube_before is some(number) { history.samples.has(number) }

  spec next = history.after_load(arrival, planned)
  claim every id: Text {
    if history.rack.has(id) {
      next.would_follow_hidden_strength(id) == history.would_follow_hidden_strength(id)
        and next.would_follow_routine_dose(id) == history.would_follow_routine_dose(id)
    }
  }
}

// A new tube's tests wait for nothing, and it decides no other tube.
pub proof fn load_keeps_waits(
  history: History,
  before: Map<Text, Tube>,
  after: Map<Text, Tube>,
  pipette: Pipette,
  arrival: Arrival,
  planned: SpecSet<Text>,
) {
  require history.is_numbered() and not history.rack.has(arrival.id)
  require every id: Text { id == arrival.id or identical(after.get(id), before.get(id)) }
  require after.get(arrival.id) is some(tube) and is_new(tube, arrival, history.setup)
  require awaits_only_undecided(history, before, pipette)

  spec next = history.after_load(arrival, planned)
  claim awaits_only_undecided(next, after, pipette)

  prove every job: Job {
    source_of(progress_of(after, job)) is none
      or progress_of(after, job) == progress_of(before, job)
  }

  prove every id: Text {
    if is_awaited(after, pipette, id) { is_awaited(before, pipette, id) }
  }

  prove every id: Text {
    if is_undecided(history, id) { is_undecided(next, id) }
  }
}
