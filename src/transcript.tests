// Checks what the whole program printed against the lines that it was sent, and then audits it.
import json
import ./arrival { Arrival }
import ./audit { check_run }
import ./events { Rejected, Rushed, What }
import ./helpers { events_in }
import ./request { Rush }
import ./setup { Setup }

// `junk` is a line that's not blank, a tube or a rush.
pub type Content = tube(Arrival) | rush(Rush) | junk(Text) | blank

// A line of input, and the second in which it was sent.
pub data Sent { content: Content, at: Int = 0 }

pub fn Sent.text(self) -> Text {
  match @content {
    :tube(arrival) => "{json.encode(arrival)}\n".replace(`,"dilute":{}`, "")
    :rush(rush) => "{json.encode(rush)}\n"
    :junk(text) => "{text}\n"
    :blank => " \n"
  }
}

// A tube that has arrived, and the number of its line.
data Waiting { line: Int, tube: Arrival }

// What should be printed next about a line.
type Answer =
  | load(Arrival)
  | rush(tube: Text)
  | refuse(Rejected)
  | refuse_junk(line: Int)  // Any reason will do but the one for a stop.

const stopped_reason = "the feeder was stopped"

// A plain model of how lines arrive and tubes wait. It's written from the rules, and learns of the
// analyzer's steps from the events. No random run has enough tubes to meet the limit on waiting.
type Desk {
  setup: Setup,
  lines: List<Sent>,
  arrived: Int = 0,  // How many of the lines have.
  waiting: List<Waiting> = [],
  aboard: Map<Text, Arrival> = Map(),
  now: Int = 0,
  is_stopped: Bool = false,
}

// Lets the lines that are due before `time` arrive, until something has to be printed.
fn Desk.next_answer(edit self, time: Int) -> Answer? {
  loop {
    if @next_turn() is some(answer) { return answer }
    line = try @lines.get(@arrived)
    due = match line.content {
      :tube(tube) => max(line.at, tube.at)
      :rush(rush) => max(line.at, rush.at)
      :junk(_) => line.at
      :blank => 0
    }

    if not @is_stopped {
      if due >= time { return none }
      @now = max(@now, due)
    }

    @arrived += 1
    match line.content {
      :tube(tube) if not @is_stopped and @aboard.has(tube.id) => {
        return refusal(@arrived, tube.id, "a tube with this id is still on the rack")
      }
      :tube(tube) if @waiting.any(each => each.tube.id == tube.id) => {
        return refusal(@arrived, tube.id, "a tube with this id is already waiting")
      }
      :tube(tube) => @waiting.push(Waiting { line: @arrived, tube })
      :rush(rush) => return @rush(rush.tube)
      :junk(_) if @is_stopped => return refusal(@arrived, none, stopped_reason)
      :junk(_) => return :refuse_junk(@arrived)
      :blank => {}
    }
  }
}

fn refusal(line: Int, tube: Text?, reason: Str) -> Answer {
  :refuse(Rejected { line, tube, reason })
}

fn Desk.rush(edit self, id: Str) -> Answer {
  if @is_stopped { return refusal(@arrived, id, stopped_reason) }
  place = @waiting.find_where(each => each.tube.id == id and not each.tube.is_urgent)
    else return refusal(@arrived, id, "no routine tube with this id is waiting")
  Waiting { line, tube } = @waiting.remove(place)
  @waiting.push(Waiting { line, tube: Arrival { ..tube, is_urgent: true } })
  :rush(id)
}

fn Desk.next_turn(edit self) -> Answer? {
  if @is_stopped {
    first = @waiting.remove(try @waiting.find_min_by(each => each.line))
    return refusal(first.line, first.tube.id, stopped_reason)
  }

  if @aboard.size == @setup.rack_positions { return none }
  routine_places = @setup.rack_positions - @setup.urgent_positions
  has_routine_place = @aboard.count((_, tube) => not tube.is_urgent) < routine_places
  place = @waiting.find_where(each => each.tube.is_urgent)
    else @waiting.find_where(_ => has_routine_place)
  tube = @waiting.remove(try place).tube
  @aboard[tube.id] = tube
  :load(tube)
}

fn Answer.check(self, what: What) {
  match self {
    :load(tube) => { expect what is :loaded(loaded) and loaded.tube == tube.id }
    :rush(tube) => { expect what == :rushed(Rushed { tube }) }
    :refuse(rejected) => { expect what == :rejected(rejected) }
    :refuse_junk(line) => {
      expect what is :rejected(Rejected { line: number, tube: none, reason })
        and number == line
        and reason != stopped_reason
    }
  }
}

// Each line that isn't blank has to be answered once, in its turn and as soon as it can be.
// `stopped_at` is the second in which a signal came, if one did. Returns how many were rejected.
pub fn check_output(setup: Setup, lines: [Sent], stdout: Str, stopped_at: Int? = none) -> Int {
  events = events_in(stdout)
  var desk = Desk { setup, lines: copy lines }, loaded = List<Arrival>()
  for event in events {
    what = event.what.value
    match what {
      :loaded(_) | :rushed(_) | :rejected(_) => {
        answer = desk.next_answer(event.at + 1) else panic("no line is due an answer")
        expect event.at == desk.now
        answer.check(what)
        if answer is :load(tube) { loaded.push(tube) }
      }
      :wash | :booked(_) | :dosed(_) | :read(_) => {
        expect desk.next_answer(event.at) is none

        // A reading may free a place or an id, so it wins a tie.
        if what is :read(_) { expect event.at > desk.now }
      }
      :stopping => {
        expect not desk.is_stopped and event.at == stopped_at
        if event.at > desk.now { expect desk.next_answer(event.at) is none }
        desk.is_stopped = true
      }
      :ejected(ejected) => { desk.aboard.swap_remove(ejected.tube) }
      :doubted(_) | :result(_) => {}
    }

    desk.now = event.at
  }

  expect desk.next_answer(Int.max_value()) is none and desk.waiting.is_empty()
  expect desk.is_stopped == (stopped_at is not none)
  check_run(setup, loaded, events)
  events.count(event => event.what.value is :rejected(_))
}
