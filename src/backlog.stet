// The jobs that have their sample set aside and no booking yet, in the order that they're booked.
import ./schedule { Job }

pub type Backlog {
  urgent_repeats: Deque<Job> = Deque(),
  urgent_firsts: Deque<Job> = Deque(),
  routine_repeats: Deque<Job> = Deque(),
  routine_firsts: Deque<Job> = Deque(),
}

// The jobs of one kind, oldest first.
pub spec fn Backlog.line(self, is_urgent: Bool, is_repeat: Bool) -> [Job] {
  if is_urgent {
    if is_repeat { @urgent_repeats.items() } else { @urgent_firsts.items() }
  } else {
    if is_repeat { @routine_repeats.items() } else { @routine_firsts.items() }
  }
}

// Every job, in the order of booking.
pub spec fn Backlog.items(self) -> [Job] {
  @line(is_urgent: true, is_repeat: true)
    + @line(is_urgent: true, is_repeat: false)
    + @line(is_urgent: false, is_repeat: true)
    + @line(is_urgent: false, is_repeat: false)
}

pub spec fn Backlog.count_of(self, job: Job) -> Int {
  @urgent_repeats.items().count_of(job)
    + @urgent_firsts.items().count_of(job)
    + @routine_repeats.items().count_of(job)
    + @routine_firsts.items().count_of(job)
}

pub fn Backlog.new() -> Backlog { Backlog {} }

pub fn Backlog.add(edit self, take job: Job, is_urgent: Bool, is_repeat: Bool) {
  match (is_urgent, is_repeat) {
    (true, true) => @urgent_repeats.push_back(job)
    (true, false) => @urgent_firsts.push_back(job)
    (false, true) => @routine_repeats.push_back(job)
    (false, false) => @routine_firsts.push_back(job)
  }
}

pub fn Backlog.is_empty(self) -> Bool {
  @urgent_repeats.is_empty()
    and @urgent_firsts.is_empty()
    and @routine_repeats.is_empty()
    and @routine_firsts.is_empty()
}

pub fn Backlog.first(self) -> Job? {
  @urgent_repeats.first()
    else @urgent_firsts.first()
    else @routine_repeats.first()
    else @routine_firsts.first()
}

pub fn Backlog.remove_first(edit self) {
  _ = @urgent_repeats.pop_front()
    else @urgent_firsts.pop_front()
    else @routine_repeats.pop_front()
    else @routine_firsts.pop_front()
}
