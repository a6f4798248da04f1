// How urgent and rushed tubes get their places on the rack.
import server/scenarios { run_command, start_command, wait }
import ../helpers { demo_json }
import ../main { crowd, quick_tube, rush, times, urgent_tube, with_feeder, with_setup }

// The ids of the tubes that were loaded, in their order.
fn loads(output: Str) -> Text {
  times(output, "loaded").map(each => each.cut('@').0).join(" ")
}

test "urgent tubes take the next places, in their order of arrival" with scenarios {
  input = ["A", "B", "C", "D", "E"].map(id => quick_tube(id)).join("")
    + urgent_tube("S1", at: 5)
    + urgent_tube("S2", at: 5)
  with_feeder(() => {
    output = run_command("bench --instant", input).stdout
    expect loads(output) == "A B C S1 S2 D E"
    expect output.contains(`{"event":"loaded","at":15,"tube":"S1","usable_ul":190,"urgent":true}`)
  })
}

test "routine tubes leave the urgent places free, and urgent ones may take any" with scenarios {
  routine = quick_tube("A") + quick_tube("B")
  urgent = ["S1", "S2", "S3"].map(id => urgent_tube(id, at: 5)).join("")
  with_feeder(() => {
    expect times(run_command("reserved --instant", routine).stdout, "loaded") == ["A@0", "B@15"]
    output = run_command("reserved --instant", input: routine + urgent).stdout
    expect times(output, "loaded")[..4] == ["A@0", "S1@5", "S2@5", "S3@15"]
  })
}

test "a rushed tube goes behind the urgent ones, and takes a free place at once" with scenarios {
  input = ["A", "B", "C", "D", "E"].map(id => quick_tube(id)).join("")
  with_feeder(() => {
    run = run_command("bench --instant", input: input + urgent_tube("S") + rush("E", at: 4))
    expect run.exit_code == 0 and loads(run.stdout) == "A B C S E D"
    expect run.stdout.contains(`{"event":"rushed","at":4,"tube":"E"}`)

    output = run_command("reserved --instant", input: input + rush("E", at: 4)).stdout
    expect output.contains(`{"event":"loaded","at":4,"tube":"E","usable_ul":190,"urgent":true}`)
  })
}

test "a rush takes the routine tube that's waiting with its id and not a copy, or is rejected"
    with scenarios {
  input = crowd(0)
    + quick_tube("D").replace("200", "300")
    + quick_tube("D")
    + urgent_tube("S")
    + ["D", "A", "S", "X"].map(id => rush(id, at: 2)).join("")
  with_feeder(() => {
    run = run_command("bench --instant", input)
    expect run.exit_code == 1 and times(run.stdout, "rejected") == ["D@0", "A@2", "S@2", "X@2"]
    expect run.stdout.contains(`"tube":"D","usable_ul":290,"urgent":true}`)
    expect run.stdout.contains(
      `"line":8,"tube":"A","reason":"no routine tube with this id is waiting"}`
    )
  })
}

test "a spill ten minutes into a batch of 300 takes minutes, live or replayed" with scenarios {
  rest = `"volume_ul":600,"tests":{"nitrate":4,"phosphate":1,"ammonium":0.5,"iron":1}`
  batch = List.filled_by(300, n => "\{\"id\":\"T{n}\",{rest}}\n").join("")
  with_setup(demo_json, () => {
    output = if each(true, false) {
      spill = "\{\"id\":\"spill\",{rest},\"urgent\":true,\"at\":600}\n"
      run_command("setup --instant", input: batch + spill).stdout
    } else {
      feeder = start_command("setup")
      feeder.type_text(batch)
      wait(600.5s)
      feeder.type_text("\{\"id\":\"spill\",{rest},\"urgent\":true}\n")
      feeder.close_input()
      expect feeder.wait_for_exit(24h) == 0
      feeder.stdout()
    }

    // Its slowest reaction alone takes seven minutes.
    printed_at = times(output, "result").filter_map(each => each.strip_prefix("spill@")?.to_int())
    expect printed_at.size == 4 and printed_at.all(at => at < 600 + 10 * 60)
  })
}
