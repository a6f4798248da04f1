// Random analyzers and lines, checked against the model in transcript.tests.
import json
import random
import server/scenarios { run_command, start_command, wait }
import ../generate { random_lines, random_setup }
import ../main { with_setup }
import ../transcript { check_output }

test "all that an instant run prints keeps the rules" (seed: Int) with scenarios {
  var rng = random.new(seed)
  setup = random_setup(edit rng)
  lines = random_lines(edit rng, setup, longest_pause: 0)
  with_setup(json.encode(setup), () => {
    run = run_command("setup --instant", input: lines.map(line => line.text()).join(""))
    rejected_lines = check_output(setup, lines, run.stdout)
    expect run.exit_code == if rejected_lines == 0 { 0 } else { 1 }
  })
}

// Each line, and the signal, comes halfway through a second.
test "so does all that a live run prints, with or without a signal" (seed: Int) with scenarios {
  var rng = random.new(seed)
  setup = random_setup(edit rng)
  lines = random_lines(edit rng, setup, longest_pause: 30)
  stopped_at: Int? = if rng.below(3) == 0 { none } else { rng.below(400) }
  sent = lines.filter(line => not (stopped_at is some(stop) and line.at >= stop))
  with_setup(json.encode(setup), () => {
    feeder = start_command("setup")
    wait(500ms)
    var now = 0
    for line in sent {
      wait(1s * (line.at - now))
      now = line.at
      feeder.type_text(line.text())
    }

    if stopped_at is some(stop) {
      wait(1s * (stop - now))
      feeder.signal(:term)
    } else {
      feeder.close_input()
    }

    exit_code = feeder.wait_for_exit(24h)
    rejected_lines = check_output(setup, sent, feeder.stdout(), stopped_at)
    expect exit_code
      == if stopped_at is not none { 143 } else if rejected_lines == 0 { 0 } else { 1 }
  })
}
