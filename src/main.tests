// Helpers for running the real main on a simulated machine, and tests of how it starts and what it
// prints. The rest of its tests are in main_tests/, by topic, and the owner's are in cases/.
import json
import server/scenarios { CommandResult, run_command, start_command, wait }
import ./helpers { bench_json, demo_json }

fn with_files(files: [(Str, [u8])], scene: fn()) {
  scenarios.run(main, autostart: false, files: files, scene)
}

// The machine has this one file, named "setup".
pub fn with_setup(setup: [u8], scene: fn()) { with_files([("setup", setup)], scene) }

pub fn with_feeder(scene: fn()) {
  reserved = bench_json.replace(`"carryover"`, `"urgent_positions": 2, "carryover"`)
  with_files([("bench", bench_json), ("reserved", reserved), ("empty", "\{}")], scene)
}

// A line for a tube that needs only the test "quick", which is over 15 seconds after it starts.
pub fn quick_tube(id: Str, at: Int = 0) -> Text {
  "\{\"id\":\"{id}\",\"volume_ul\":200,\"tests\":\{\"quick\":1},\"at\":{at}}\n"
}

pub fn urgent_tube(id: Str, at: Int = 0) -> Text {
  quick_tube(id, at).replace(`"at"`, `"urgent":true,"at"`)
}

// Lists the events of one kind, each as its tube and its time, such as "A@15".
pub fn times(output: Str, kind: Str) -> List<Text> {
  var found = List<Text>()
  for line in output.lines() {
    event = json.parse(line)
    if event.at("event").text() == kind {
      found.push("{event.at("tube").opt_text() else "?"}@{event.at("at").int()}")
    }
  }

  found
}

pub fn rush(id: Str, at: Int = 0) -> Text { "\{\"rush\":\"{id}\",\"at\":{at}}\n" }

// Three tubes that fill the rack until 15, and then some to wait behind them. Those have nothing to
// run, so each leaves as it's loaded.
pub fn crowd(waiting: Int) -> Text {
  ["A", "B", "C"].map(id => quick_tube(id)).join("")
    + List.filled_by(waiting, n => quick_tube("T{n}").replace("quick", "gold")).join("")
}

test "it doesn't start without a good setup" with scenarios {
  with_feeder(() => {
    expect run_command("x")
      == CommandResult { exit_code: 2, stderr: "feeder: \"x\": no such file or folder\n" }
    run = run_command("empty")
    expect run.exit_code == 2 and run.stderr.contains("rack_positions")
    expect run_command("bench --speed 2 --instant").exit_code == 2
    expect run_command("bench --speed 0").exit_code == 2
  })
}

test "a tube's whole story is printed" with scenarios {
  stdout = """
    \{"event":"loaded","at":7,"tube":"A","usable_ul":190}
    \{"event":"booked","at":7,"tube":"A","test":"quick","dose_at":7,"read_at":19}
    \{"event":"dosed","at":7,"tube":"A","test":"quick","ul":40,"dilution":1}
    \{"event":"read","at":22,"tube":"A","test":"quick","is_above_range":false}
    \{"event":"ejected","at":22,"tube":"A","drawn_ul":40,"results":\{"quick":\{"value":1.000,"dilution":1}}}

    """
  with_feeder(() => {
    expect run_command("bench --instant", input: quick_tube("A", at: 7)) == CommandResult { stdout }
    expect run_command("bench --instant", input: "\n \n") == CommandResult {}
  })
}

// The random runs read the output back with the program's own types, so they'd miss a renaming.
test "a wash, a doubt, a reason, a rejection and a stop are printed in full" with scenarios {
  input = """
    \{"id":"A","volume_ul":104,"tests":\{"acid":11}}
    \{"id":"B","volume_ul":200,"tests":\{"quick":1}}
    \{"id":"C","volume_ul":200,"tests":\{"quick":1},"at":99}

    """
  with_feeder(() => {
    feeder = start_command("bench")
    feeder.type_text(input)
    wait(25.5s)
    feeder.signal(:hup)
    expect feeder.wait_for_exit(1m) == 129
    expect feeder.stdout().lines()[7..14] == [
      `{"event":"read","at":25,"tube":"A","test":"acid","is_above_range":true}`,
      `{"event":"doubted","at":25,"tube":"B","test":"quick","after":"A"}`,
      `{"event":"ejected","at":25,"tube":"A","drawn_ul":30,"results":{"acid":{"reason":"above_range"}}}`,
      `{"event":"wash","at":25}`,
      `{"event":"booked","at":25,"tube":"B","test":"quick","dose_at":30,"read_at":42}`,
      `{"event":"stopping","at":25}`,
      `{"event":"rejected","at":25,"line":3,"tube":"C","reason":"the feeder was stopped"}`,
    ]
  })
}

const demo_tubes: [u8] = embed "../demo/tubes.jsonl"

test "the demo's five tubes all leave" with scenarios {
  with_setup(demo_json, () => {
    run = run_command("setup --instant", demo_tubes)
    expect run.exit_code == 0
    expect times(run.stdout, "ejected")
      == ["lake@310", "outfall@468", "farm-drain@642", "well@706", "spring@904"]
    expect run.stdout.contains(
      `"drawn_ul":123,"results":{"phosphate":{"value":38.000,"dilution":40}}`
    )
  })
}

const readme: Str = embed "../README.md"

// Returns README.md's indented lines of JSON, from the first place that has this text.
fn shown_after(text: Str) -> Text {
  after = readme.cut_text(text).1 else panic("README.md has that text")
  block = after.trim_start().cut_text("\n\n").0
  block.lines().filter(line => line.contains("\{")).map(line => line.trim()).join("\n")
}

test "README.md's first run prints what it shows" with scenarios {
  input = shown_after("<<'END'")
  with_setup(demo_json, () => {
    lines = run_command("setup --instant", input).stdout
      .lines()
      .filter(line => line.contains("doubted") or line.contains("ejected"))
    expect lines.size == 3 and lines.join("\n") == shown_after("keeps these three.")
  })
}
