// The jobs that have their sample set aside and no booking yet, in the order that they're booked.
import ./schedule { Job }

// Each kind of job waits in a lane of its own.
pub type Backlog {
  urgent_repeats: Deque<Job> = Deque(),
  urgent_firsts: Deque<Job> = Deque(),
  routine_repeats: Deque<Job> = Deque(),
  routine_firsts: Deque<Job> = Deque(),
}

// The jobs of one kind, oldest first.
pub spec fn Backlog.lane(self, is_urgent: Bool, is_repeat: Bool) -> [Job] {
  if is_urgent {
    if is_repeat { @urgent_repeats.items() } else { @urgent_firsts.items() }
  } else {
    if is_repeat { @routine_repeats.items() } else { @routine_firsts.items() }
  }
}

// Every job, in the order of booking.
pub spec fn Backlog.items(self) -> [Job] {
  opaque

  @lane(is_urgent: true, is_repeat: true)
    + @lane(is_urgent: true, is_repeat: false)
    + @lane(is_urgent: false, is_repeat: true)
    + @lane(is_urgent: false, is_repeat: false)
}

pub spec fn Backlog.count_of(self, job: Job) -> Int {
  opaque

  claim result >= 0

  @urgent_repeats.items().count_of(job)
    + @urgent_firsts.items().count_of(job)
    + @routine_repeats.items().count_of(job)
    + @routine_firsts.items().count_of(job)
}

// Whether the job stands in no lane but this one.
pub spec fn Backlog.is_only_in(self, job: Job, is_urgent: Bool, is_repeat: Bool) -> Bool {
  opaque

  claim if @count_of(job) == 0 { result }

  @lane(is_urgent, is_repeat).count_of(job) == @count_of(job)
}

// Whether each job stands where it did, but for this one, which has joined the given lane.
pub spec fn Backlog.has_added(
  self,
  before: Backlog,
  job: Job,
  is_urgent: Bool,
  is_repeat: Bool,
) -> Bool {
  every each: Job, urgent: Bool, repeat: Bool {
    @is_only_in(each, urgent, repeat)
      == (before.is_only_in(each, urgent, repeat)
        and (each != job or (urgent == is_urgent and repeat == is_repeat)))
  }
}

pub fn Backlog.new() -> Backlog { Backlog {} }

pub fn Backlog.add(edit self, take job: Job, is_urgent: Bool, is_repeat: Bool) {
  claim every each: Job {
    @count_of(each) == (old self).count_of(each) + if each == old job { 1 } else { 0 }
  }

  claim @has_added(old self, old job, is_urgent, is_repeat)

  match (is_urgent, is_repeat) {
    (true, true) => @urgent_repeats.push_back(job)
    (true, false) => @urgent_firsts.push_back(job)
    (false, true) => @routine_repeats.push_back(job)
    (false, false) => @routine_firsts.push_back(job)
  }
}

pub fn Backlog.is_empty(self) -> Bool {
  claim result == @items().is_empty()
  claim if result {
    every job: Job { @count_of(job) == 0 }
  }

  @urgent_repeats.is_empty()
    and @urgent_firsts.is_empty()
    and @routine_repeats.is_empty()
    and @routine_firsts.is_empty()
}

pub fn Backlog.first(self) -> Job? {
  claim result == @items().first()
  claim if result is some(job) { @count_of(job) > 0 }

  // No job that's waiting is of a kind that goes ahead of it.
  claim if result is some(job) {
    every other: Job, urgent: Bool, repeat: Bool, other_urgent: Bool, other_repeat: Bool {
      if @count_of(other) > 0
          and @is_only_in(job, urgent, repeat)
          and @is_only_in(other, other_urgent, other_repeat) {
        if urgent == other_urgent { repeat or not other_repeat } else { urgent }
      }
    }
  }

  @urgent_repeats.first()
    else @urgent_firsts.first()
    else @routine_repeats.first()
    else @routine_firsts.first()
}

pub fn Backlog.remove_first(edit self) {
  spec first = (old self).items().first()
  claim if first is some(job) { (old self).items() == [job] + @items() }
  claim every each: Job {
    @count_of(each) == (old self).count_of(each) - if first == each { 1 } else { 0 }
  }

  claim every each: Job, urgent: Bool, repeat: Bool {
    if (old self).is_only_in(each, urgent, repeat) { @is_only_in(each, urgent, repeat) }
  }

  _ = @urgent_repeats.pop_front()
    else @urgent_firsts.pop_front()
    else @routine_repeats.pop_front()
    else @routine_firsts.pop_front()
}
