// Feeds the tubes on standard input to the controller, and prints what happens.
import io
import ./arrival { Arrival }
import ./controller { Controller }
import ./events { Event, Rejected }
import ./setup { Setup }

pub data Summary { rejected_lines: Int, input_error: io.Error? }
pub data OutputLost { error: io.Error }

type Worker { controller: Controller, rejected_lines: Int = 0 }

pub fn run(setup: Setup) -> Summary {
  var worker = Worker { controller: Controller.new(setup) }, number = 0
  var input_error: io.Error? = none
  io.each_stdin_line(line => {
    number += 1
    if not line.trim().is_empty() { worker.admit(number, line) }
  }) catch io.Error(e) {
    input_error = e
  }

  while worker.controller.next_step_at() is not none { worker.step() }
  Summary { rejected_lines: worker.rejected_lines, input_error }
}

// Runs the analyzer until the line's tube has arrived and there's room for it, and loads it.
fn Worker.admit(edit self, number: Int, line: [u8]) {
  arrival = Arrival.parse(line) catch e { return @reject(number, none, "{e}") }
  while @controller.next_step_at() is some(due) and due <= arrival.at { @step() }
  @controller.idle_until(arrival.at)
  while not @controller.has_room() { @step() }
  if @controller.rack.has(arrival.id) {
    return @reject(number, arrival.id, "a tube with this id is still on the rack")
  }

  @controller.load(arrival)
  print(@controller.take_events())
}

fn Worker.reject(edit self, line: Int, take tube: Text?, take reason: Text) {
  @rejected_lines += 1
  print([Event.new(@controller.now, :rejected(Rejected { line, tube, reason }))])
}

fn Worker.step(edit self) {
  @controller.step()
  print(@controller.take_events())
}

fn print(happened: [Event]) {
  io.write_stdout(happened.map(event => event.line()).join("")) catch error {
    fail OutputLost { error }
  }
}
