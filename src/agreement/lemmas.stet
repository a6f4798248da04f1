// Why each of the controller's steps keeps its books in agreement with the history. The general
// lemmas come first, and then those for loading, booking, dosing and reading.
part of agreement

// The history has the same tests awaiting a first reading as the tube has, so what the tube says of
// its carryover is true, unless it may hide its strength.
pub proof fn carryover_is_true(history: History, rack: Map<Text, Tube>, id: Text) {
  require rack.get(id) is some(tube) and tube.id == id and tube_agrees(history, tube)
  require every job: Job { test_agrees(history, job, progress_of(rack, job)) }
  claim rack[id].may_hide_strength or describes(history, rack[id].carryover(), history.rack.get(id))
  claim (rack[id].carryover() is :pending(_)) == is_undecided(history, id)
  claim if rack[id].is_finished() {
    history.sample(id) is some(sample) and sample.unread.is_empty()
  }

  if history.sample(id) is some(sample) {
    prove every test, progress in rack[id].tests {
      progress.awaits_first_reading() == sample.unread.has(test)
    } by {
      prove test_agrees(history, Job { tube: id, test }, progress)
    }

    if sample.unread.keys().first() is some(test) {
      prove test_agrees(history, Job { tube: id, test }, rack[id].tests.get(test))
    }
  }
}

// A change to one test of one tube leaves every other job as it was.
pub proof fn others_stay(before: Map<Text, Tube>, after: Map<Text, Tube>, job: Job) {
  require before.has(job.tube) and after.has(job.tube)
  require every id: Text { id == job.tube or identical(after.get(id), before.get(id)) }
  require every test: Text {
    test == job.test or after[job.tube].tests.get(test) == before[job.tube].tests.get(test)
  }

  claim every other: Job {
    other == job or progress_of(after, other) == progress_of(before, other)
  }
}

// A test that's held is waiting for a first reading, which is itself still queued or reacting.
pub proof fn unfinished_tube_has_work(history: History, rack: Map<Text, Tube>, id: Text) {
  require rack.get(id) is some(tube) and not tube.is_finished()
  require every job: Job { test_agrees(history, job, progress_of(rack, job)) }
  require every job: Job {
    if source_of(progress_of(rack, job)) is some(source) { is_undecided(history, source) }
  }

  claim any job: Job {
    progress_of(rack, job) is some(:queued(_)) or history.is_reacting(job)
  }

  if rack[id].tests.keys().first_where(test => rack[id].tests.get(test) is not some(:finished(_)))
      is some(test) {
    job = Job { tube: id, test }
    if source_of(progress_of(rack, job)) is some(source)
        and history.sample(source) is some(sample)
        and sample.unread.keys().first() is some(unread) {
      awaited = Job { tube: source, test: unread }
      prove test_agrees(history, awaited, progress_of(rack, awaited))
    }
  }
}

// A new tube's tests join the lane for their kind, and no other job changes its kind.
pub proof fn load_keeps_lanes(
  history: History,
  before: Backlog,
  after: Backlog,
  arrival: Arrival,
  tube: Tube,
) {
  require history.is_numbered() and tube.id == arrival.id and tube.is_urgent == arrival.is_urgent
  require every job: Job { is_in_its_lane(history, before, job) }
  require every job: Job {
    if job.tube == tube.id { before.count_of(job) == 0 }
  }

  require has_first_attempts(after, before, tube, but: SpecMap())

  spec next = history.after_load(arrival, queued_tests(tube))
  claim every job: Job { is_in_its_lane(next, after, job) } by {
    spec urgent = next.is_urgent(job.tube)
    spec repeat = next.is_repeat(job)
    if job.tube == tube.id { prove urgent == tube.is_urgent and not repeat }

    prove before.is_only_in(job, urgent, repeat)
    prove after.is_only_in(job, urgent, repeat)
  }
}

// A new tube makes no difference to the washes that another needs.
pub proof fn load_keeps_washes(history: History, arrival: Arrival, planned: SpecSet<Text>) {
  require history.is_numbered() and not history.rack.has(arrival.id)
  require if history.tube_before is some(number) { history.samples.has(number) }

  spec next = history.after_load(arrival, planned)
  claim every id: Text {
    if history.rack.has(id) {
      next.would_follow_hidden_strength(id) == history.would_follow_hidden_strength(id)
        and next.would_follow_routine_dose(id) == history.would_follow_routine_dose(id)
    }
  }
}

// A new tube's tests wait for nothing, and it decides no other tube.
pub proof fn load_keeps_waits(
  history: History,
  before: Map<Text, Tube>,
  after: Map<Text, Tube>,
  pipette: Pipette,
  arrival: Arrival,
  planned: SpecSet<Text>,
) {
  require history.is_numbered() and not history.rack.has(arrival.id)
  require every id: Text { id == arrival.id or identical(after.get(id), before.get(id)) }
  require after.get(arrival.id) is some(tube) and is_new(tube, arrival, history.setup)
  require awaits_only_undecided(history, before, pipette)

  spec next = history.after_load(arrival, planned)
  claim awaits_only_undecided(next, after, pipette)

  prove every job: Job {
    source_of(progress_of(after, job)) is none
      or progress_of(after, job) == progress_of(before, job)
  }
}

pub proof fn first_is_not_outranked(history: History, backlog: Backlog, job: Job) {
  require backlog.first() == job
  require every each: Job { is_in_its_lane(history, backlog, each) }
  claim every other: Job {
    if backlog.count_of(other) > 0 { not history.outranks(other, job) }
  } by {
    prove is_in_its_lane(history, backlog, job) and is_in_its_lane(history, backlog, other)
  }
}

// A dose makes its own job a repeat, but that one has left the backlog.
pub proof fn dose_keeps_lanes(history: History, backlog: Backlog, job: Job, ul: Int, at: Int) {
  require history.is_numbered() and backlog.count_of(job) == 0
  require every other: Job { is_in_its_lane(history, backlog, other) }

  spec next = history.after_dose(job, ul, at)
  claim every other: Job { is_in_its_lane(next, backlog, other) }
}

// The pipette's new marks are true of the dose, and no other test's mark is made false by it.
pub proof fn dose_keeps_marks(
  history: History,
  rack: Map<Text, Tube>,
  before: Pipette,
  after: Pipette,
  job: Job,
  ul: Int,
  at: Int,
) {
  require history.is_numbered() and marks_agree(history, before)
  require not history.would_follow_hidden_strength(job.tube)
  require every other: Job { test_agrees(history, other, progress_of(rack, other)) }
  require after.last_tube == job.tube and history.rack.has(job.tube)
  require after.brought
    == if before.last_tube == job.tube { before.brought } else { before.carries }
  require after.last_may_hide_strength == history.may_hide_strength(history.rack.get(job.tube))
  require after.last_may_hide_strength
    or describes(history, after.carries, history.rack.get(job.tube))

  spec next = history.after_dose(job, ul, at)
  claim marks_agree(next, after)
  claim every other: Job {
    other == job or test_agrees(next, other, progress_of(rack, other))
  }
}

// A dose decides no tube and finishes none, and only its own tube is newly waited for.
pub proof fn dose_keeps_rest(
  history: History,
  rack: Map<Text, Tube>,
  pipette: Pipette,
  next_rack: Map<Text, Tube>,
  next_pipette: Pipette,
  job: Job,
  ul: Int,
  at: Int,
) {
  require history.is_numbered()
  require awaits_only_undecided(history, rack, pipette)

  require every _, tube in rack { not tube.is_finished() }
  require every id: Text { id == job.tube or identical(next_rack.get(id), rack.get(id)) }
  require every other: Job {
    other == job or progress_of(next_rack, other) == progress_of(rack, other)
  }

  require progress_of(next_rack, job) is some(:reacting(_, mark)) and mark == next_pipette.brought
  require next_pipette.brought == pipette.brought or next_pipette.brought == pipette.carries
  require if next_pipette.carries is :pending(id) { is_undecided(history, id) }

  spec next = history.after_dose(job, ul, at)
  claim awaits_only_undecided(next, next_rack, next_pipette)

  claim every _, tube in next_rack { not tube.is_finished() }
}

// A test that has been dosed is a repeat if it's queued again, so it joins the right lane.
pub proof fn repeat_keeps_lanes(
  history: History,
  rack: Map<Text, Tube>,
  before: Backlog,
  after: Backlog,
  job: Job,
) {
  require rack.get(job.tube) is some(tube) and tube.id == job.tube and tube_agrees(history, tube)
  require progress_of(rack, job) is some(:reacting(_, _) | :held(_, _, _))
  require test_agrees(history, job, progress_of(rack, job))
  require every each: Job { is_in_its_lane(history, before, each) }
  require identical(after, before)
    or after.has_added(before, job, rack[job.tube].is_urgent, is_repeat: true)
  claim every each: Job { is_in_its_lane(history, after, each) } by {
    prove history.is_repeat(job) and history.is_urgent(job.tube) == rack[job.tube].is_urgent
  }
}

// A reading changes no job's kind.
pub proof fn reading_keeps_lanes(
  history: History,
  backlog: Backlog,
  job: Job,
  reading: Reading,
  at: Int,
) {
  require history.is_numbered()
  require every other: Job { is_in_its_lane(history, backlog, other) }

  spec next = history.after_reading(job, reading, at)
  claim every other: Job { is_in_its_lane(next, backlog, other) }
}

// A reading leaves every other mark true, since a tube that was weak or strong stays so.
pub proof fn reading_leaves_others(
  history: History,
  rack: Map<Text, Tube>,
  pipette: Pipette,
  job: Job,
  reading: Reading,
  at: Int,
) {
  require history.is_numbered() and marks_agree(history, pipette)
  require every other: Job { test_agrees(history, other, progress_of(rack, other)) }

  spec next = history.after_reading(job, reading, at)
  claim marks_agree(next, pipette)
  claim every other: Job {
    other == job or test_agrees(next, other, progress_of(rack, other))
  }
}
