// What happens once the output has no reader.
import server/scenarios { run_command, start_command, wait }
import ../helpers { whole_ejections }
import ../main { quick_tube, times, with_feeder }

const lost_message = "feeder: output was lost: \"standard output\": it's closed\n"

test "it loads no more tubes once its output is lost, and doesn't wait for more input"
    with scenarios {
  with_feeder(() => {
    feeder = start_command("bench")
    feeder.close_output()
    feeder.type_text(List.filled_by(each(1, 100), n => quick_tube("T{n}")).join(""))
    expect feeder.wait_for_exit(16s) == 3
    expect times(feeder.stderr().trim_suffix(lost_message), "ejected") == ["T0@15"]
  })
}

// A is strong, so it and B are repeated, and the last leaves at 42. D is waiting for a place.
test "if its reader goes, by Ctrl-C or not, the rack is finished on time and on standard error"
    with scenarios {
  rack =
    `{"id":"A","volume_ul":200,"tests":{"quick":20}}` + "\n" + quick_tube("B") + quick_tube("C")
  is_ctrl_c = each(true, false)
  with_feeder(() => {
    feeder = start_command("bench")
    feeder.type_text(rack + quick_tube("D"))
    wait(7.5s)
    feeder.close_output()
    if is_ctrl_c { feeder.signal(:int) }
    expect feeder.wait_for_exit(34s) is none
    expect times(feeder.stderr(), "ejected") == ["C@21", "A@35"]
    expect feeder.wait_for_exit(1s) == if is_ctrl_c { 130 } else { 3 }
    expect feeder.stderr()
      == whole_ejections(run_command("bench --instant", rack).stdout) + lost_message
  })
}
