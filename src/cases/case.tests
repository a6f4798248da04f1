// The other files in this folder have all of the owner's cases, each once and by topic. They're
// written out because examples.jsonl and ticket.jsonl are rewritten between tickets.
import json
import server/scenarios { run_command }
import ../main { with_setup }
import ../request { Request }
import ../setup { Setup }
import ../transcript { Content, Sent, check_output }

// A replay, with all that it prints.
pub data Case {
  setup: Setup,
  input: List<Text>,
  ends_with_newline: Bool = true,
  output: List<Text>,
  exit_code: Int = 0,
}

fn content_of(line: Str, setup: Setup) -> Content {
  if line.is_blank() { return :blank }
  match Request.parse(line, setup) {
    :tube(arrival) => :tube(arrival)
    :rush(rush) => :rush(rush)
    :bad(_) => :junk(line)
  }
}

// The real main has to print just what the case says, and that has to keep the rules too.
pub fn check_case(case: Case) {
  input = case.input.join("\n") + if case.ends_with_newline { "\n" } else { "" }
  with_setup(json.encode(case.setup), () => {
    run = run_command("setup --instant", input)
    expect run.exit_code == case.exit_code and run.stdout == case.output.join("\n") + "\n"
    expect run.stderr.contains("rejected") == (case.exit_code == 1)

    sent = case.input.map(line => Sent { content: content_of(line, case.setup) })
    _ = check_output(case.setup, sent, run.stdout)
  })
}
