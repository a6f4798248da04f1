// feeder SETUP [--speed N | --instant]
//
// Reads a tube from each line of standard input, runs its tests on a simulated analyzer, and prints
// a line for each thing that happens.
import cli
import io
import sockets
import system
import ./analyzer { Analyzer }
import ./pace { Pace, Speed }
import ./setup { Setup }
import ./simulator { Simulator }
import ./worker

// Feeds the sample tubes on standard input through a simulated analyzer.
data Options {
  setup: cli.File,  // the analyzer's timings and tests, as JSON
  speed: Speed?,    // run N times as fast as the real clock
  instant: Bool,    // never wait, and take the tubes' times from the input alone
} where speed is none or not instant, "--speed can't go with --instant"

Options is cli.Cli { setup as "SETUP" }

fn complain(exit_code: u8, message: Str) -> u8 {
  io.report(exit_code, "feeder: {system.unquoted_line(message)}")
}

fn feed(setup: Setup, pace: Pace) -> u8 {
  with Analyzer = Simulator.new(setup) {
    summary = worker.run(setup, pace)
    if summary.output_loss is some(e) { return complain(3, "output was lost: {e}") }

    match summary.input_end {
      :failed(e) => complain(2, "input was cut short: {e}")
      :stopped(last_line) => complain(1, "stopped, and read no input after line {last_line}")
      :complete if summary.rejected_lines == 0 => 0
      :complete => complain(1, "rejected {summary.rejected_lines.with_noun("line", "lines")}")
    }
  }
}

fn main() -> u8 {
  options = cli.read<Options>("feeder") catch e { return cli.report(e) }
  source = io.read(options.setup.path()) catch e { return complain(2, "{e}") }
  setup = Setup.parse(source) catch e { return complain(2, "{options.setup}: {e}") }
  pace: Pace = if options.instant {
    :instant
  } else {
    :live(Clock.monotonic(), options.speed else 1)
  }

  // The tubes on the rack get as long as they need. A second Ctrl-C ends the program at once.
  (exit_code, received) =
    sockets.until_signal([:int, :term, :hup], forever, () => feed(setup, pace))
  if received is some(signal) { Signals.exit_with_signal(signal) }
  exit_code
}
