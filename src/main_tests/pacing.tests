// How a live run keeps to the real clock.
import server/scenarios { run_command, start_command, wait }
import ../main { quick_tube, times, with_feeder }

test "tubes are taken in while others react, and steps happen on the real clock" with scenarios {
  with_feeder(() => {
    feeder = start_command("bench")
    feeder.type_text(quick_tube("A"))
    wait(8.5s)
    feeder.type_text(quick_tube("B").first_bytes(20))
    wait(1s)
    feeder.type_text(quick_tube("B")[20..])
    wait(5s)
    expect times(feeder.stdout(), "dosed") == ["A@0", "B@9"]
    expect times(feeder.stdout(), "ejected").is_empty()
    wait(1s)
    expect times(feeder.stdout(), "ejected") == ["A@15"]

    feeder.close_input()
    expect feeder.wait_for_exit(8s) is none
    expect feeder.wait_for_exit(1s) == 0
    expect times(feeder.stdout(), "ejected") == ["A@15", "B@24"]
  })
}

test "--speed shortens the waits, and changes nothing that's printed" with scenarios {
  input = quick_tube("A", at: 100) + quick_tube("B", at: 101) + quick_tube("C", at: 585)
  with_feeder(() => {
    feeder = start_command("bench --speed 60")
    feeder.type_text(input)
    feeder.close_input()
    expect feeder.wait_for_exit(9.5s) is none
    expect feeder.wait_for_exit(1s) == 0
    expect feeder.stdout() == run_command("bench --instant", input).stdout
  })
}
