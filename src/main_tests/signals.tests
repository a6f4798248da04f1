// What a signal turns away, and what it lets finish.
import server/scenarios { start_command, wait }
import ../main { crowd, quick_tube, rush, times, urgent_tube, with_feeder }

test "a signal turns waiting tubes away, and lets those on the rack finish" with scenarios {
  strong = `{"id":"A","volume_ul":200,"tests":{"quick":20}}` + "\n"
  with_feeder(() => {
    feeder = start_command("bench")
    feeder.type_text(strong + List.filled_by(100, n => quick_tube("T{n}")).join(""))
    has_ended = each(true, false)
    if has_ended { feeder.close_input() }
    wait(7.5s)
    feeder.signal(:term)
    wait(100ms)
    expect times(feeder.stdout(), "stopping") == ["?@7"]
    expect times(feeder.stdout(), "rejected").first() == "T2@7"
    expect feeder.wait_for_exit(1m) == 143
    expect times(feeder.stdout(), "rejected") == List.filled_by(98, n => "T{n + 2}@7")
    expect times(feeder.stdout(), "ejected") == ["T1@21", "A@35", "T0@42"]
    expect feeder.stderr()
      == if has_ended {
        "feeder: rejected 98 lines\n"
      } else {
        "feeder: stopped, and read no input after line 101\n"
      }
  })
}

test "a signal says how far the input was read, if too many tubes were waiting" with scenarios {
  with_feeder(() => {
    feeder = start_command("bench")
    feeder.type_text(crowd(10_100))
    if each(true, false) { feeder.close_input() }
    wait(7.5s)
    feeder.signal(:term)
    expect feeder.wait_for_exit(1m) == 143

    // It answers every line up to the one that it names. T0 is on line 4.
    last_line = feeder.stderr()
        .trim()
        .strip_prefix("feeder: stopped, and read no input after line ")
        ?.to_int()
      else panic("it has to say where it stopped")
    expect last_line > 10_003
    expect times(feeder.stdout(), "rejected") == List.filled_by(last_line - 3, n => "T{n}@7")
  })
}

test "a signal turns away both kinds of tube in the order of their lines" with scenarios {
  with_feeder(() => {
    feeder = start_command("bench")
    feeder.type_text(crowd(1) + urgent_tube("S") + quick_tube("D") + urgent_tube("L", at: 9))
    wait(1.5s)
    feeder.signal(:term)
    expect feeder.wait_for_exit(1m) == 143
    expect times(feeder.stdout(), "rejected") == ["T0@1", "S@1", "D@1", "L@1"]
  })
}

test "a signal turns away a rushed tube in its own line's place, and a rush to come"
    with scenarios {
  with_feeder(() => {
    feeder = start_command("bench")
    feeder.type_text(crowd(3) + rush("T2") + rush("T1") + rush("T0", at: 9))
    wait(1.5s)
    feeder.signal(:term)
    expect feeder.wait_for_exit(1m) == 143
    expect times(feeder.stdout(), "rejected") == ["T0@1", "T1@1", "T2@1", "T0@1"]
  })
}

test "a signal in the middle of a line takes the rest of it, and turns it away" with scenarios {
  with_feeder(() => {
    feeder = start_command("bench")
    feeder.type_text(quick_tube("A") + quick_tube("B").first_bytes(20))
    wait(1.5s)
    feeder.signal(:term)
    wait(500ms)
    feeder.type_text(quick_tube("B")[20..] + quick_tube("C"))
    expect feeder.wait_for_exit(1m) == 143
    expect times(feeder.stdout(), "rejected") == ["B@1"]
    expect times(feeder.stdout(), "ejected") == ["A@15"]
    expect feeder.stderr() == "feeder: stopped, and read no input after line 2\n"
  })
}

test "it turns away the part, if the input ends or the rest takes more than a second"
    with scenarios {
  (part, rejected) = each((quick_tube("B").trim(), "B@1"), (`{"id":"B"`, "?@1"))
  has_ended = each(true, false)
  with_feeder(() => {
    feeder = start_command("bench")
    feeder.type_text(part)
    wait(1.5s)
    feeder.signal(:term)
    expect feeder.wait_for_exit(900ms) is none
    if has_ended { feeder.close_input() }
    expect feeder.wait_for_exit(if has_ended { 50ms } else { 200ms }) == 143
    expect times(feeder.stdout(), "rejected") == [rejected]
    expect feeder.stderr() == "feeder: stopped, and read no input after line 1\n"
  })
}

test "a signal doesn't wait for a tube that isn't due yet" with scenarios {
  with_feeder(() => {
    feeder = start_command("bench")
    feeder.type_text(quick_tube("A", at: 1000))
    wait(1.5s)
    feeder.signal(:int)
    expect feeder.wait_for_exit(1s) == 130
    expect times(feeder.stdout(), "rejected") == ["A@1"]
  })
}

test "a second Ctrl-C ends it at once, and ejects nothing" with scenarios {
  with_feeder(() => {
    feeder = start_command("bench")
    feeder.type_text(quick_tube("A"))
    if each(true, false) { feeder.close_output() }
    for _ in 0..2 {
      wait(1s)
      feeder.signal(:int)
    }

    expect feeder.wait_for_exit(1s) == 130
    expect times(feeder.stdout(), "ejected").is_empty() and feeder.stderr() == ""
  })
}

// Its reactions overlap, and the first tube's reading sends the second back for a repeat.
test "whenever the signal comes, each tube is answered once" (tenths: u8) with scenarios {
  input = `{"id":"A","volume_ul":200,"tests":{"quick":20}}`
    + "\n"
    + ["B", "C", "D"].map(id => quick_tube(id)).join("")
    + quick_tube("E", at: 50)
  with_feeder(() => {
    feeder = start_command("bench --speed 3")
    feeder.type_text(input)
    wait(500ms)
    simulate(only: [], () => {
      wait(100ms * Int(tenths))
      feeder.signal(:term)
      expect feeder.wait_for_exit(1m) == 143
    })

    answered = times(feeder.stdout(), "ejected") + times(feeder.stdout(), "rejected")
    expect answered.map(each => each.cut('@').0).sorted() == ["A", "B", "C", "D", "E"]
  })
}
