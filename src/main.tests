// These tests run the real main on a simulated machine.
import json
import random
import server/scenarios { CommandResult, run_command, start_command, wait }
import ./generate { random_lines, random_setup }
import ./helpers { bench_json, demo_json, whole_ejections }
import ./transcript { check_output }

fn with_files(files: [(Str, [u8])], scene: fn()) {
  scenarios.run(main, autostart: false, files: files, scene)
}

// The machine has this one file, named "setup".
pub fn with_setup(setup: [u8], scene: fn()) { with_files([("setup", setup)], scene) }

fn with_feeder(scene: fn()) {
  reserved = bench_json.replace(`"carryover"`, `"urgent_positions": 2, "carryover"`)
  with_files([("bench", bench_json), ("reserved", reserved), ("empty", "\{}")], scene)
}

// A line for a tube that needs only the test "quick", which is over 15 seconds after it starts.
fn quick_tube(id: Str, at: Int = 0) -> Text {
  "\{\"id\":\"{id}\",\"volume_ul\":200,\"tests\":\{\"quick\":1},\"at\":{at}}\n"
}

fn urgent_tube(id: Str, at: Int = 0) -> Text {
  quick_tube(id, at).replace(`"at"`, `"urgent":true,"at"`)
}

// Lists the events of one kind, each as its tube and its time, such as "A@15".
fn times(output: Str, kind: Str) -> List<Text> {
  var found = List<Text>()
  for line in output.lines() {
    event = json.parse(line)
    if event.at("event").text() == kind {
      found.push("{event.at("tube").opt_text() else "?"}@{event.at("at").int()}")
    }
  }

  found
}

test "a tube's whole story is printed" with scenarios {
  stdout = """
    \{"event":"loaded","at":7,"tube":"A","usable_ul":190}
    \{"event":"booked","at":7,"tube":"A","test":"quick","dose_at":7,"read_at":19}
    \{"event":"dosed","at":7,"tube":"A","test":"quick","ul":40,"dilution":1}
    \{"event":"read","at":22,"tube":"A","test":"quick","is_above_range":false}
    \{"event":"ejected","at":22,"tube":"A","drawn_ul":40,"results":\{"quick":\{"value":1.000,"dilution":1}}}

    """
  with_feeder(() => {
    expect run_command("bench --instant", input: quick_tube("A", at: 7)) == CommandResult { stdout }
    expect run_command("bench --instant", input: "\n \n") == CommandResult {}
  })
}

test "a tube waits for a place on the rack, and for the lines before it" with scenarios {
  input = ["A", "B", "C", "D"].map(id => quick_tube(id)).join("")
    + quick_tube("E", at: 90)
    + quick_tube("F", at: 20)
  with_feeder(() => {
    output = run_command("bench --instant", input).stdout
    expect times(output, "loaded") == ["A@0", "B@0", "C@0", "D@15", "E@90", "F@90"]
    expect times(output, "ejected") == ["A@15", "B@18", "C@21", "D@30", "E@105", "F@108"]
  })
}

test "a bad line or an id that's in use is rejected, and the rest carry on" with scenarios {
  input = quick_tube("A") + "\nnonsense\n" + quick_tube("A") + quick_tube("A", at: 15)
  with_feeder(() => {
    run = run_command("bench --instant", input)
    expect run.exit_code == 1 and run.stderr == "feeder: rejected 2 lines\n"
    expect run.stdout.contains(`"event":"rejected","at":0,"line":3,"reason":`)
    expect run.stdout.contains(`"line":4,"tube":"A","reason":"a tube with this id is still on`)
    expect times(run.stdout, "ejected") == ["A@15", "A@30"]
  })
}

test "a batch that's sent twice is run once, whether or not it fills the rack" with scenarios {
  size = each(11, 12, 13, 30)
  batch = List
    .filled_by(size, n => "\{\"id\":\"T{n}\",\"volume_ul\":110,\"tests\":\{\"iron\":1}}\n")
    .join("")
  with_setup(demo_json, () => {
    run = run_command("setup --instant", input: batch + batch)
    expect run.exit_code == 1 and times(run.stdout, "ejected").size == size
    expect times(run.stdout, "rejected") == List.filled_by(size, n => "T{n}@0")
  })
}

test "a line with a bad dilute is rejected as it arrives, whatever its time and the rack's room"
    with scenarios {
  bad = quick_tube("D", at: 500).replace(`"at"`, `"dilute":{"quick":5},"at"`)
  with_feeder(() => {
    run = run_command("bench --instant", input: crowd(0) + bad + quick_tube("E"))
    expect run.exit_code == 1 and times(run.stdout, "rejected") == ["?@0"]
    expect times(run.stdout, "loaded").last() == "E@15"
  })
}

test "a tube that's waiting for a place doesn't hold up the next line" with scenarios {
  input =
    ["A", "B", "C", "D"].map(id => quick_tube(id)).join("") + quick_tube("E", at: 5) + "nonsense\n"
  with_feeder(() => {
    output = run_command("bench --instant", input).stdout
    expect times(output, "rejected") == ["?@5"]
    expect times(output, "loaded") == ["A@0", "B@0", "C@0", "D@15", "E@18"]
  })
}

// The ids of the tubes that were loaded, in their order.
fn loads(output: Str) -> Text {
  times(output, "loaded").map(each => each.cut('@').0).join(" ")
}

test "urgent tubes take the next places, in their order of arrival" with scenarios {
  input = ["A", "B", "C", "D", "E"].map(id => quick_tube(id)).join("")
    + urgent_tube("S1", at: 5)
    + urgent_tube("S2", at: 5)
  with_feeder(() => {
    output = run_command("bench --instant", input).stdout
    expect loads(output) == "A B C S1 S2 D E"
    expect output.contains(`{"event":"loaded","at":15,"tube":"S1","usable_ul":190,"urgent":true}`)
  })
}

test "routine tubes leave the urgent places free, and urgent ones may take any" with scenarios {
  routine = quick_tube("A") + quick_tube("B")
  urgent = ["S1", "S2", "S3"].map(id => urgent_tube(id, at: 5)).join("")
  with_feeder(() => {
    expect times(run_command("reserved --instant", routine).stdout, "loaded") == ["A@0", "B@15"]
    output = run_command("reserved --instant", input: routine + urgent).stdout
    expect times(output, "loaded")[..4] == ["A@0", "S1@5", "S2@5", "S3@15"]
  })
}

fn rush(id: Str, at: Int = 0) -> Text { "\{\"rush\":\"{id}\",\"at\":{at}}\n" }

test "a rushed tube goes behind the urgent ones, and takes a free place at once" with scenarios {
  input = ["A", "B", "C", "D", "E"].map(id => quick_tube(id)).join("")
  with_feeder(() => {
    run = run_command("bench --instant", input: input + urgent_tube("S") + rush("E", at: 4))
    expect run.exit_code == 0 and loads(run.stdout) == "A B C S E D"
    expect run.stdout.contains(`{"event":"rushed","at":4,"tube":"E"}`)

    output = run_command("reserved --instant", input: input + rush("E", at: 4)).stdout
    expect output.contains(`{"event":"loaded","at":4,"tube":"E","usable_ul":190,"urgent":true}`)
  })
}

test "a rush takes the routine tube that's waiting with its id and not a copy, or is rejected"
    with scenarios {
  input = crowd(0)
    + quick_tube("D").replace("200", "300")
    + quick_tube("D")
    + urgent_tube("S")
    + ["D", "A", "S", "X"].map(id => rush(id, at: 2)).join("")
  with_feeder(() => {
    run = run_command("bench --instant", input)
    expect run.exit_code == 1 and times(run.stdout, "rejected") == ["D@0", "A@2", "S@2", "X@2"]
    expect run.stdout.contains(`"tube":"D","usable_ul":290,"urgent":true}`)
    expect run.stdout.contains(
      `"line":8,"tube":"A","reason":"no routine tube with this id is waiting"}`
    )
  })
}

// Three tubes that fill the rack until 15, and then some to wait behind them. Those have nothing to
// run, so each leaves as it's loaded.
fn crowd(waiting: Int) -> Text {
  ["A", "B", "C"].map(id => quick_tube(id)).join("")
    + List.filled_by(waiting, n => quick_tube("T{n}").replace("quick", "gold")).join("")
}

test "no line arrives while 10,000 tubes are waiting" with scenarios {
  (waiting, rejected) = each((9_999, "?@0"), (10_000, "?@15"))
  with_feeder(() => {
    output = run_command("bench --instant", input: crowd(waiting) + "nonsense\n").stdout
    expect times(output, "rejected") == [rejected]
    expect times(output, "ejected").size == 3 + waiting
  })
}

test "it doesn't start without a good setup" with scenarios {
  with_feeder(() => {
    expect run_command("x")
      == CommandResult { exit_code: 2, stderr: "feeder: \"x\": no such file or folder\n" }
    run = run_command("empty")
    expect run.exit_code == 2 and run.stderr.contains("rack_positions")
    expect run_command("bench --speed 2 --instant").exit_code == 2
    expect run_command("bench --speed 0").exit_code == 2
  })
}

test "it loads no more tubes once its output is lost, and doesn't wait for more input"
    with scenarios {
  with_feeder(() => {
    feeder = start_command("bench")
    feeder.close_output()
    feeder.type_text(List.filled_by(each(1, 100), n => quick_tube("T{n}")).join(""))
    expect feeder.wait_for_exit(16s) == 3
    expect times(feeder.stderr().trim_suffix(lost_message), "ejected") == ["T0@15"]
  })
}

const lost_message = "feeder: output was lost: \"standard output\": it's closed\n"

// A is strong, so it and B are repeated, and the last leaves at 42. D is waiting for a place.
test "if its reader goes, by Ctrl-C or not, the rack is finished on time and on standard error"
    with scenarios {
  rack =
    `{"id":"A","volume_ul":200,"tests":{"quick":20}}` + "\n" + quick_tube("B") + quick_tube("C")
  is_ctrl_c = each(true, false)
  with_feeder(() => {
    feeder = start_command("bench")
    feeder.type_text(rack + quick_tube("D"))
    wait(7.5s)
    feeder.close_output()
    if is_ctrl_c { feeder.signal(:int) }
    expect feeder.wait_for_exit(34s) is none
    expect times(feeder.stderr(), "ejected") == ["C@21", "A@35"]
    expect feeder.wait_for_exit(1s) == if is_ctrl_c { 130 } else { 3 }
    expect feeder.stderr()
      == whole_ejections(run_command("bench --instant", rack).stdout) + lost_message
  })
}

test "tubes are taken in while others react, and steps happen on the real clock" with scenarios {
  with_feeder(() => {
    feeder = start_command("bench")
    feeder.type_text(quick_tube("A"))
    wait(8.5s)
    feeder.type_text(quick_tube("B").first_bytes(20))
    wait(1s)
    feeder.type_text(quick_tube("B")[20..])
    wait(5s)
    expect times(feeder.stdout(), "dosed") == ["A@0", "B@9"]
    expect times(feeder.stdout(), "ejected").is_empty()
    wait(1s)
    expect times(feeder.stdout(), "ejected") == ["A@15"]

    feeder.close_input()
    expect feeder.wait_for_exit(8s) is none
    expect feeder.wait_for_exit(1s) == 0
    expect times(feeder.stdout(), "ejected") == ["A@15", "B@24"]
  })
}

test "--speed shortens the waits, and changes nothing that's printed" with scenarios {
  input = quick_tube("A", at: 100) + quick_tube("B", at: 101) + quick_tube("C", at: 585)
  with_feeder(() => {
    feeder = start_command("bench --speed 60")
    feeder.type_text(input)
    feeder.close_input()
    expect feeder.wait_for_exit(9.5s) is none
    expect feeder.wait_for_exit(1s) == 0
    expect feeder.stdout() == run_command("bench --instant", input).stdout
  })
}

test "a signal turns waiting tubes away, and lets those on the rack finish" with scenarios {
  strong = `{"id":"A","volume_ul":200,"tests":{"quick":20}}` + "\n"
  with_feeder(() => {
    feeder = start_command("bench")
    feeder.type_text(strong + List.filled_by(100, n => quick_tube("T{n}")).join(""))
    has_ended = each(true, false)
    if has_ended { feeder.close_input() }
    wait(7.5s)
    feeder.signal(:term)
    wait(100ms)
    expect times(feeder.stdout(), "stopping") == ["?@7"]
    expect times(feeder.stdout(), "rejected").first() == "T2@7"
    expect feeder.wait_for_exit(1m) == 143
    expect times(feeder.stdout(), "rejected") == List.filled_by(98, n => "T{n + 2}@7")
    expect times(feeder.stdout(), "ejected") == ["T1@21", "A@35", "T0@42"]
    expect feeder.stderr()
      == if has_ended {
        "feeder: rejected 98 lines\n"
      } else {
        "feeder: stopped, and read no input after line 101\n"
      }
  })
}

test "a signal says how far the input was read, if too many tubes were waiting" with scenarios {
  with_feeder(() => {
    feeder = start_command("bench")
    feeder.type_text(crowd(10_100))
    if each(true, false) { feeder.close_input() }
    wait(7.5s)
    feeder.signal(:term)
    expect feeder.wait_for_exit(1m) == 143

    // It answers every line up to the one that it names. T0 is on line 4.
    last_line = feeder.stderr()
        .trim()
        .strip_prefix("feeder: stopped, and read no input after line ")
        ?.to_int()
      else panic("it has to say where it stopped")
    expect last_line > 10_003
    expect times(feeder.stdout(), "rejected") == List.filled_by(last_line - 3, n => "T{n}@7")
  })
}

test "a signal turns away both kinds of tube in the order of their lines" with scenarios {
  with_feeder(() => {
    feeder = start_command("bench")
    feeder.type_text(crowd(1) + urgent_tube("S") + quick_tube("D") + urgent_tube("L", at: 9))
    wait(1.5s)
    feeder.signal(:term)
    expect feeder.wait_for_exit(1m) == 143
    expect times(feeder.stdout(), "rejected") == ["T0@1", "S@1", "D@1", "L@1"]
  })
}

test "a signal turns away a rushed tube in its own line's place, and a rush to come"
    with scenarios {
  with_feeder(() => {
    feeder = start_command("bench")
    feeder.type_text(crowd(3) + rush("T2") + rush("T1") + rush("T0", at: 9))
    wait(1.5s)
    feeder.signal(:term)
    expect feeder.wait_for_exit(1m) == 143
    expect times(feeder.stdout(), "rejected") == ["T0@1", "T1@1", "T2@1", "T0@1"]
  })
}

test "a signal in the middle of a line takes the rest of it, and turns it away" with scenarios {
  with_feeder(() => {
    feeder = start_command("bench")
    feeder.type_text(quick_tube("A") + quick_tube("B").first_bytes(20))
    wait(1.5s)
    feeder.signal(:term)
    wait(500ms)
    feeder.type_text(quick_tube("B")[20..] + quick_tube("C"))
    expect feeder.wait_for_exit(1m) == 143
    expect times(feeder.stdout(), "rejected") == ["B@1"]
    expect times(feeder.stdout(), "ejected") == ["A@15"]
    expect feeder.stderr() == "feeder: stopped, and read no input after line 2\n"
  })
}

test "it turns away the part, if the input ends or the rest takes more than a second"
    with scenarios {
  (part, rejected) = each((quick_tube("B").trim(), "B@1"), (`{"id":"B"`, "?@1"))
  has_ended = each(true, false)
  with_feeder(() => {
    feeder = start_command("bench")
    feeder.type_text(part)
    wait(1.5s)
    feeder.signal(:term)
    expect feeder.wait_for_exit(900ms) is none
    if has_ended { feeder.close_input() }
    expect feeder.wait_for_exit(if has_ended { 50ms } else { 200ms }) == 143
    expect times(feeder.stdout(), "rejected") == [rejected]
    expect feeder.stderr() == "feeder: stopped, and read no input after line 1\n"
  })
}

test "a signal doesn't wait for a tube that isn't due yet" with scenarios {
  with_feeder(() => {
    feeder = start_command("bench")
    feeder.type_text(quick_tube("A", at: 1000))
    wait(1.5s)
    feeder.signal(:int)
    expect feeder.wait_for_exit(1s) == 130
    expect times(feeder.stdout(), "rejected") == ["A@1"]
  })
}

test "a second Ctrl-C ends it at once, and ejects nothing" with scenarios {
  with_feeder(() => {
    feeder = start_command("bench")
    feeder.type_text(quick_tube("A"))
    if each(true, false) { feeder.close_output() }
    for _ in 0..2 {
      wait(1s)
      feeder.signal(:int)
    }

    expect feeder.wait_for_exit(1s) == 130
    expect times(feeder.stdout(), "ejected").is_empty() and feeder.stderr() == ""
  })
}

// Its reactions overlap, and the first tube's reading sends the second back for a repeat.
test "whenever the signal comes, each tube is answered once" (tenths: u8) with scenarios {
  input = `{"id":"A","volume_ul":200,"tests":{"quick":20}}`
    + "\n"
    + ["B", "C", "D"].map(id => quick_tube(id)).join("")
    + quick_tube("E", at: 50)
  with_feeder(() => {
    feeder = start_command("bench --speed 3")
    feeder.type_text(input)
    wait(500ms)
    simulate(only: [], () => {
      wait(100ms * Int(tenths))
      feeder.signal(:term)
      expect feeder.wait_for_exit(1m) == 143
    })

    answered = times(feeder.stdout(), "ejected") + times(feeder.stdout(), "rejected")
    expect answered.map(each => each.cut('@').0).sorted() == ["A", "B", "C", "D", "E"]
  })
}

test "all that an instant run prints keeps the rules" (seed: Int) with scenarios {
  var rng = random.new(seed)
  setup = random_setup(edit rng)
  lines = random_lines(edit rng, setup, longest_pause: 0)
  with_setup(json.encode(setup), () => {
    run = run_command("setup --instant", input: lines.map(line => line.text()).join(""))
    rejected_lines = check_output(setup, lines, run.stdout)
    expect run.exit_code == if rejected_lines == 0 { 0 } else { 1 }
  })
}

// Each line, and the signal, comes halfway through a second.
test "so does all that a live run prints, with or without a signal" (seed: Int) with scenarios {
  var rng = random.new(seed)
  setup = random_setup(edit rng)
  lines = random_lines(edit rng, setup, longest_pause: 30)
  stopped_at: Int? = if rng.below(3) == 0 { none } else { rng.below(400) }
  sent = lines.filter(line => not (stopped_at is some(stop) and line.at >= stop))
  with_setup(json.encode(setup), () => {
    feeder = start_command("setup")
    wait(500ms)
    var now = 0
    for line in sent {
      wait(1s * (line.at - now))
      now = line.at
      feeder.type_text(line.text())
    }

    if stopped_at is some(stop) {
      wait(1s * (stop - now))
      feeder.signal(:term)
    } else {
      feeder.close_input()
    }

    exit_code = feeder.wait_for_exit(24h)
    rejected_lines = check_output(setup, sent, feeder.stdout(), stopped_at)
    expect exit_code
      == if stopped_at is not none { 143 } else if rejected_lines == 0 { 0 } else { 1 }
  })
}

// The random runs read the output back with the program's own types, so they'd miss a renaming.
test "a wash, a doubt, a reason, a rejection and a stop are printed in full" with scenarios {
  input = """
    \{"id":"A","volume_ul":104,"tests":\{"acid":11}}
    \{"id":"B","volume_ul":200,"tests":\{"quick":1}}
    \{"id":"C","volume_ul":200,"tests":\{"quick":1},"at":99}

    """
  with_feeder(() => {
    feeder = start_command("bench")
    feeder.type_text(input)
    wait(25.5s)
    feeder.signal(:hup)
    expect feeder.wait_for_exit(1m) == 129
    expect feeder.stdout().lines()[7..14] == [
      `{"event":"read","at":25,"tube":"A","test":"acid","is_above_range":true}`,
      `{"event":"doubted","at":25,"tube":"B","test":"quick","after":"A"}`,
      `{"event":"ejected","at":25,"tube":"A","drawn_ul":30,"results":{"acid":{"reason":"above_range"}}}`,
      `{"event":"wash","at":25}`,
      `{"event":"booked","at":25,"tube":"B","test":"quick","dose_at":30,"read_at":42}`,
      `{"event":"stopping","at":25}`,
      `{"event":"rejected","at":25,"line":3,"tube":"C","reason":"the feeder was stopped"}`,
    ]
  })
}

const demo_tubes: [u8] = embed "../demo/tubes.jsonl"

test "the demo prints what README.md shows" with scenarios {
  with_setup(demo_json, () => {
    run = run_command("setup --instant", demo_tubes)
    expect run.exit_code == 0
    expect times(run.stdout, "ejected")
      == ["lake@310", "outfall@468", "farm-drain@642", "well@706", "spring@904"]
    expect run.stdout.contains(
      `"drawn_ul":123,"results":{"phosphate":{"value":38.000,"dilution":40}}`
    )
  })
}

test "a spill ten minutes into a batch of 300 takes minutes, live or replayed" with scenarios {
  rest = `"volume_ul":600,"tests":{"nitrate":4,"phosphate":1,"ammonium":0.5,"iron":1}`
  batch = List.filled_by(300, n => "\{\"id\":\"T{n}\",{rest}}\n").join("")
  with_setup(demo_json, () => {
    output = if each(true, false) {
      spill = "\{\"id\":\"spill\",{rest},\"urgent\":true,\"at\":600}\n"
      run_command("setup --instant", input: batch + spill).stdout
    } else {
      feeder = start_command("setup")
      feeder.type_text(batch)
      wait(600.5s)
      feeder.type_text("\{\"id\":\"spill\",{rest},\"urgent\":true}\n")
      feeder.close_input()
      expect feeder.wait_for_exit(24h) == 0
      feeder.stdout()
    }

    // Its slowest reaction alone takes seven minutes.
    printed_at = times(output, "result").filter_map(each => each.strip_prefix("spill@")?.to_int())
    expect printed_at.size == 4 and printed_at.all(at => at < 600 + 10 * 60)
  })
}
