// When a line arrives, and which lines are rejected.
import server/scenarios { run_command }
import ../helpers { demo_json }
import ../main { crowd, quick_tube, times, with_feeder, with_setup }

test "a tube waits for a place on the rack, and for the lines before it" with scenarios {
  input = ["A", "B", "C", "D"].map(id => quick_tube(id)).join("")
    + quick_tube("E", at: 90)
    + quick_tube("F", at: 20)
  with_feeder(() => {
    output = run_command("bench --instant", input).stdout
    expect times(output, "loaded") == ["A@0", "B@0", "C@0", "D@15", "E@90", "F@90"]
    expect times(output, "ejected") == ["A@15", "B@18", "C@21", "D@30", "E@105", "F@108"]
  })
}

test "a tube that's waiting for a place doesn't hold up the next line" with scenarios {
  input =
    ["A", "B", "C", "D"].map(id => quick_tube(id)).join("") + quick_tube("E", at: 5) + "nonsense\n"
  with_feeder(() => {
    output = run_command("bench --instant", input).stdout
    expect times(output, "rejected") == ["?@5"]
    expect times(output, "loaded") == ["A@0", "B@0", "C@0", "D@15", "E@18"]
  })
}

test "no line arrives while 10,000 tubes are waiting" with scenarios {
  (waiting, rejected) = each((9_999, "?@0"), (10_000, "?@15"))
  with_feeder(() => {
    output = run_command("bench --instant", input: crowd(waiting) + "nonsense\n").stdout
    expect times(output, "rejected") == [rejected]
    expect times(output, "ejected").size == 3 + waiting
  })
}

test "a bad line or an id that's in use is rejected, and the rest carry on" with scenarios {
  input = quick_tube("A") + "\nnonsense\n" + quick_tube("A") + quick_tube("A", at: 15)
  with_feeder(() => {
    run = run_command("bench --instant", input)
    expect run.exit_code == 1 and run.stderr == "feeder: rejected 2 lines\n"
    expect run.stdout.contains(`"event":"rejected","at":0,"line":3,"reason":`)
    expect run.stdout.contains(`"line":4,"tube":"A","reason":"a tube with this id is still on`)
    expect times(run.stdout, "ejected") == ["A@15", "A@30"]
  })
}

test "a batch that's sent twice is run once, whether or not it fills the rack" with scenarios {
  size = each(11, 12, 13, 30)
  batch = List
    .filled_by(size, n => "\{\"id\":\"T{n}\",\"volume_ul\":110,\"tests\":\{\"iron\":1}}\n")
    .join("")
  with_setup(demo_json, () => {
    run = run_command("setup --instant", input: batch + batch)
    expect run.exit_code == 1 and times(run.stdout, "ejected").size == size
    expect times(run.stdout, "rejected") == List.filled_by(size, n => "T{n}@0")
  })
}

test "a line with a bad dilute is rejected as it arrives, whatever its time and the rack's room"
    with scenarios {
  bad = quick_tube("D", at: 500).replace(`"at"`, `"dilute":{"quick":5},"at"`)
  with_feeder(() => {
    run = run_command("bench --instant", input: crowd(0) + bad + quick_tube("E"))
    expect run.exit_code == 1 and times(run.stdout, "rejected") == ["?@0"]
    expect times(run.stdout, "loaded").last() == "E@15"
  })
}
