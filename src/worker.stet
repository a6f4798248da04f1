// Feeds the tubes on standard input to the controller, takes its steps on time, and prints what
// happens. It does that until the work is done or it's stopped, and after a stop it winds down.
import io
import queue
import tasks
import ./arrival { Arrival }
import ./controller { Controller }
import ./events { Event, Rejected, Rushed, What }
import ./intake { InputEnd, Line, Lines }
import ./lobby { Lobby, Waiting }
import ./output { Output }
import ./pace { Pace }
import ./request { Request }
import ./schedule { Time }
import ./setup { Setup }

// Once this many lines have been read and have yet to arrive, the rest stay in the input.
const read_ahead = 64

const stopped_reason = "the feeder was stopped"

pub data Summary { rejected_lines: Int, input_end: InputEnd, output_loss: io.Error? }

// The task was canceled, or the output was lost. `line` had been taken from the queue, and not yet
// answered.
data Stopped { line: Line? = none }

type Worker {
  controller: Controller,
  pace: Pace,
  lobby: Lobby = Lobby.new(),
  output: Output = Output.new(),
  rejected_lines: Int = 0,
}
  claim @controller.is_at_rest()

  // Each waiting tube's `dilute` has been checked against this analyzer's setup.
  claim every tube in @lobby.tubes() { tube.arrival.has_allowed_starts(@controller.setup) }

  // No two tubes on the rack or waiting share an id.
  claim every id: Text {
    @lobby.count_of(id) + (if @controller.rack.has(id) { 1 } else { 0 }) <= 1
  }

// Whether there's no place that a waiting tube may take.
spec fn Worker.has_filled_places(self) -> Bool {
  every tube in @lobby.tubes() { not @controller.has_room_for(tube.arrival) }
}

// Returns when the input has ended, the task is canceled or the output is lost, and the rack has
// then emptied.
pub fn run(setup: Setup, pace: Pace) -> Summary {
  var worker = Worker { controller: Controller.new(setup), pace }
  (_, input_end) = queue.Queue<Line>.new(read_ahead).with_handle(lines => {
    tasks.all(() => worker.serve(lines), () => intake.read_lines(lines, pace))
  })

  Summary { rejected_lines: worker.rejected_lines, input_end, output_loss: worker.output.loss }
}

fn Worker.serve(edit self, lines: Lines) {
  proved require @has_filled_places()

  // Whatever goes wrong, it doesn't stop until every tube that was loaded has left, and none is
  // waiting.
  claim @controller.rack.is_empty() and @lobby.tubes().is_empty()

  @work(lines) catch Stopped(stopped) {
    tasks.cancel_siblings()  // Lost output doesn't cancel the intake, as a signal does.
    tasks.uncanceled(forever, () => @wind_down(stopped.line, lines))
  }
}

// Admits every line and finishes every tube, unless it fails with `Stopped`.
fn Worker.work(edit self, lines: Lines) {
  proved require @has_filled_places()
  claim if succeeds { @controller.rack.is_empty() and @lobby.tubes().is_empty() }

  while @next_line(lines) is some(line) { @admit(line) }
  while @controller.next_step_at() is not none { @step() }
}

// This is what notices a stop. Until the worker winds down, it has to follow every wait, and every
// print, which may have waited long for its reader, or found it gone.
fn Worker.check_for_stop(self) {
  if tasks.is_canceled() or @output.loss is not none { fail Stopped {} }
}

// Keeps the analyzer running until there's a line that may arrive, or the input ends.
fn Worker.next_line(edit self, lines: Lines) -> Line? {
  proved require @has_filled_places()
  claim if succeeds { @has_filled_places() }

  while @lobby.is_full() { @step() }
  loop {
    // An instant run can't move on without the next line, which may be due before the next step.
    patience = if @pace is :live(_, _) and @controller.next_step_at() is some(due) {
      @pace.time_until(due)
    } else {
      forever
    }

    _ = tasks.limit_waits(patience, () => queue.wait_for_item(lines))
    @check_for_stop()
    match queue.try_pop(lines) {
      :ok(line) => return line
      :done => return none
      :not_yet => @step()
    }
  }
}

// Runs the analyzer until the line has arrived, and acts on it.
fn Worker.admit(edit self, line: Line) {
  proved require @has_filled_places()
  claim if succeeds { @has_filled_places() }

  request = Request.parse(line.text, @controller.setup)
  @run_until(max(line.received_at, request.at())) catch Stopped(_) { fail Stopped { line } }
  match take request {
    :tube(arrival) => @receive(line.number, arrival)
    :rush(rush) => @rush(line.number, rush.tube)
    :bad(reason) => @reject(line.number, none, reason)
  }

  @check_for_stop()
  @fill_places()
}

// Adds a tube to those that are waiting, if its id is free.
fn Worker.receive(edit self, line: Int, take arrival: Arrival) {
  proved require arrival.has_allowed_starts(@controller.setup)

  if @controller.rack.has(arrival.id) {
    @reject(line, arrival.id, "a tube with this id is still on the rack")
  } else if @lobby.has(arrival.id) {
    @reject(line, arrival.id, "a tube with this id is already waiting")
  } else {
    @lobby.add(Waiting { line, arrival })
  }
}

fn Worker.rush(edit self, line: Int, id: Str) {
  if @lobby.rush(id) {
    @announce(:rushed(Rushed { tube: id }))
  } else {
    @reject(line, id, "no routine tube with this id is waiting")
  }
}

// Loads the waiting tubes, for as long as there's a place for the next.
fn Worker.fill_places(edit self) {
  claim if succeeds { @has_filled_places() }

  while @lobby.first() is some(next) and @controller.has_room_for(next.arrival) {
    @controller.load(@lobby.pop_first().arrival)
    @print_events()
  }
}

fn Worker.run_until(edit self, time: Time) {
  proved require @has_filled_places()
  claim if succeeds { @has_filled_places() }

  while @controller.next_step_at() is some(due) and due <= time { @step() }
  @wait_until(time)
  @controller.idle_until(time)
}

// Waits for the controller's next step, takes it, and fills any places that it frees.
fn Worker.step(edit self) {
  // The analyzer takes no step while a waiting tube could be loaded.
  proved require @has_filled_places()
  claim if succeeds { @has_filled_places() }

  @wait_until(@controller.next_step_at() else panic("there's a step to take"))
  @controller.step()
  @print_events()
  @fill_places()
}

fn Worker.wait_until(self, time: Time) {
  @pace.wait_until(time)
  @check_for_stop()
}

fn Worker.print_events(edit self) {
  @output.print(@controller.take_events())
  @check_for_stop()
}

// Turns away the tubes that are waiting, and finishes those on the rack, repeats and all. Nothing
// from here on checks for a stop, or loads a tube.
fn Worker.wind_down(edit self, in_hand: Line?, lines: Lines) {
  claim @controller.rack.is_empty() and @lobby.tubes().is_empty()

  waiting = @lobby.take_all()
  stopped_at = @pace.now()
  @take_steps_left(due_by: stopped_at)
  @controller.idle_until(stopped_at)
  @announce(:stopping)
  for tube in waiting { @reject(tube.line, tube.arrival.id, stopped_reason) }
  if in_hand is some(line) { @turn_away(line) }
  while queue.pop(lines) is :ok(line) { @turn_away(line) }
  @take_steps_left(due_by: Int.max_value())
}

fn Worker.take_steps_left(edit self, due_by: Time) {
  // So here too, the analyzer takes no step while a waiting tube could be loaded.
  proved require @lobby.tubes().is_empty()

  while @controller.next_step_at() is some(due) and due <= due_by {
    @pace.wait_until(due)
    @controller.step()
    @output.print(@controller.take_events())
  }
}

fn Worker.turn_away(edit self, line: Line) {
  @reject(line.number, Request.parse(line.text, @controller.setup).id(), stopped_reason)
}

fn Worker.reject(edit self, line: Int, take tube: Text?, take reason: Text) {
  @rejected_lines += 1
  @announce(:rejected(Rejected { line, tube, reason }))
}

fn Worker.announce(edit self, take what: What) { @output.print([Event.new(@controller.now, what)]) }
