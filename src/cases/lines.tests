// The owner's cases of when a line arrives, and whether its id is free.
import server/scenarios
import ../helpers { demo }
import ../setup { Setup }
import ./case { Case, check_case }

test "blank lines count, a line may end in CR LF, and the last needs no newline" with scenarios {
  check_case(Case {
    setup: demo(),
    input: [
      "",
      `{"id":"A","volume_ul":600,"tests":{"iron":1}}` + "\r",
      "  ",
      `{"id":"X","volume_ul":600,"tests":{}}`,
      `{"id":"B","volume_ul":600,"tests":{"iron":2},"at":100}`,
    ],
    ends_with_newline: false,
    output: [
      `{"event":"loaded","at":0,"tube":"A","usable_ul":550}`,
      `{"event":"booked","at":0,"tube":"A","test":"iron","dose_at":0,"read_at":66}`,
      `{"event":"dosed","at":0,"tube":"A","test":"iron","ul":60,"dilution":1}`,
      `{"event":"rejected","at":0,"line":4,"reason":"a tube needs at least one test"}`,
      `{"event":"read","at":70,"tube":"A","test":"iron","is_above_range":false}`,
      `{"event":"ejected","at":70,"tube":"A","drawn_ul":60,"results":{"iron":{"value":1.000,"dilution":1}}}`,
      `{"event":"loaded","at":100,"tube":"B","usable_ul":550}`,
      `{"event":"booked","at":100,"tube":"B","test":"iron","dose_at":100,"read_at":166}`,
      `{"event":"dosed","at":100,"tube":"B","test":"iron","ul":60,"dilution":1}`,
      `{"event":"read","at":170,"tube":"B","test":"iron","is_above_range":false}`,
      `{"event":"ejected","at":170,"tube":"B","drawn_ul":60,"results":{"iron":{"value":2.002,"dilution":1}}}`,
    ],
    exit_code: 1,
  })
}

test "a tube that's waiting holds up neither a bad line nor an urgent one" with scenarios {
  check_case(Case {
    setup: Setup { ..demo(), rack_positions: 1 },
    input: [
      `{"id":"A","volume_ul":600,"tests":{"iron":1}}`,
      `{"id":"B","volume_ul":600,"tests":{"iron":2},"urgent":false}`,
      `{"id":"X","volume_ul":600,"tests":{}}`,
      `{"id":"S","volume_ul":600,"tests":{"iron":0.5},"at":20,"urgent":true}`,
    ],
    output: [
      `{"event":"loaded","at":0,"tube":"A","usable_ul":550}`,
      `{"event":"booked","at":0,"tube":"A","test":"iron","dose_at":0,"read_at":66}`,
      `{"event":"dosed","at":0,"tube":"A","test":"iron","ul":60,"dilution":1}`,
      `{"event":"rejected","at":0,"line":3,"reason":"a tube needs at least one test"}`,
      `{"event":"read","at":70,"tube":"A","test":"iron","is_above_range":false}`,
      `{"event":"ejected","at":70,"tube":"A","drawn_ul":60,"results":{"iron":{"value":1.000,"dilution":1}}}`,
      `{"event":"loaded","at":70,"tube":"S","usable_ul":550,"urgent":true}`,
      `{"event":"wash","at":70}`,
      `{"event":"booked","at":70,"tube":"S","test":"iron","dose_at":80,"read_at":146}`,
      `{"event":"dosed","at":80,"tube":"S","test":"iron","ul":60,"dilution":1}`,
      `{"event":"read","at":150,"tube":"S","test":"iron","is_above_range":false}`,
      `{"event":"result","at":150,"tube":"S","test":"iron","value":0.500,"dilution":1}`,
      `{"event":"ejected","at":150,"tube":"S","drawn_ul":60,"results":{"iron":{"value":0.500,"dilution":1}}}`,
      `{"event":"loaded","at":150,"tube":"B","usable_ul":550}`,
      `{"event":"booked","at":150,"tube":"B","test":"iron","dose_at":150,"read_at":216}`,
      `{"event":"dosed","at":150,"tube":"B","test":"iron","ul":60,"dilution":1}`,
      `{"event":"read","at":220,"tube":"B","test":"iron","is_above_range":false}`,
      `{"event":"ejected","at":220,"tube":"B","drawn_ul":60,"results":{"iron":{"value":2.001,"dilution":1}}}`,
    ],
    exit_code: 1,
  })
}

test "an urgent line waits behind an earlier line's time" with scenarios {
  check_case(Case {
    setup: demo(),
    input: [
      `{"id":"A","volume_ul":600,"tests":{"iron":1},"at":86400}`,
      `{"id":"S","volume_ul":600,"tests":{"iron":0.5},"at":5,"urgent":true}`,
    ],
    output: [
      `{"event":"loaded","at":86400,"tube":"A","usable_ul":550}`,
      `{"event":"loaded","at":86400,"tube":"S","usable_ul":550,"urgent":true}`,
      `{"event":"booked","at":86400,"tube":"S","test":"iron","dose_at":86400,"read_at":86466}`,
      `{"event":"dosed","at":86400,"tube":"S","test":"iron","ul":60,"dilution":1}`,
      `{"event":"booked","at":86406,"tube":"A","test":"iron","dose_at":86406,"read_at":86472}`,
      `{"event":"dosed","at":86406,"tube":"A","test":"iron","ul":60,"dilution":1}`,
      `{"event":"read","at":86470,"tube":"S","test":"iron","is_above_range":false}`,
      `{"event":"result","at":86470,"tube":"S","test":"iron","value":0.500,"dilution":1}`,
      `{"event":"ejected","at":86470,"tube":"S","drawn_ul":60,"results":{"iron":{"value":0.500,"dilution":1}}}`,
      `{"event":"read","at":86476,"tube":"A","test":"iron","is_above_range":false}`,
      `{"event":"ejected","at":86476,"tube":"A","drawn_ul":60,"results":{"iron":{"value":1.001,"dilution":1}}}`,
    ],
  })
}

test "an urgent tube can't take an id that's on the rack, and prints skipped tests first"
    with scenarios {
  check_case(Case {
    setup: demo(),
    input: [
      `{"id":"A","volume_ul":600,"tests":{"iron":1}}`,
      `{"id":"A","volume_ul":600,"tests":{"iron":2},"at":1,"urgent":true}`,
      `{"id":"S","volume_ul":150,"tests":{"lead":1,"iron":0.5,"nitrate":5},"at":100,"urgent":true}`,
    ],
    output: [
      `{"event":"loaded","at":0,"tube":"A","usable_ul":550}`,
      `{"event":"booked","at":0,"tube":"A","test":"iron","dose_at":0,"read_at":66}`,
      `{"event":"dosed","at":0,"tube":"A","test":"iron","ul":60,"dilution":1}`,
      `{"event":"rejected","at":1,"line":2,"tube":"A","reason":"a tube with this id is still on the rack"}`,
      `{"event":"read","at":70,"tube":"A","test":"iron","is_above_range":false}`,
      `{"event":"ejected","at":70,"tube":"A","drawn_ul":60,"results":{"iron":{"value":1.000,"dilution":1}}}`,
      `{"event":"loaded","at":100,"tube":"S","usable_ul":100,"urgent":true}`,
      `{"event":"result","at":100,"tube":"S","test":"lead","reason":"unknown_test"}`,
      `{"event":"result","at":100,"tube":"S","test":"nitrate","reason":"not_enough_sample"}`,
      `{"event":"wash","at":100}`,
      `{"event":"booked","at":100,"tube":"S","test":"iron","dose_at":110,"read_at":176}`,
      `{"event":"dosed","at":110,"tube":"S","test":"iron","ul":60,"dilution":1}`,
      `{"event":"read","at":180,"tube":"S","test":"iron","is_above_range":false}`,
      `{"event":"result","at":180,"tube":"S","test":"iron","value":0.500,"dilution":1}`,
      `{"event":"ejected","at":180,"tube":"S","drawn_ul":60,"results":{"lead":{"reason":"unknown_test"},"iron":{"value":0.500,"dilution":1},"nitrate":{"reason":"not_enough_sample"}}}`,
    ],
    exit_code: 1,
  })
}

test "copies of tubes that are on the rack or waiting are rejected as they arrive" with scenarios {
  check_case(Case {
    setup: Setup { ..demo(), rack_positions: 2 },
    input: [
      `{"id":"A","volume_ul":600,"tests":{"iron":1}}`,
      `{"id":"B","volume_ul":600,"tests":{"iron":1}}`,
      `{"id":"C","volume_ul":600,"tests":{"iron":1}}`,
      `{"id":"A","volume_ul":600,"tests":{"iron":1}}`,
      `{"id":"B","volume_ul":600,"tests":{"iron":1}}`,
      `{"id":"C","volume_ul":600,"tests":{"iron":1}}`,
    ],
    output: [
      `{"event":"loaded","at":0,"tube":"A","usable_ul":550}`,
      `{"event":"booked","at":0,"tube":"A","test":"iron","dose_at":0,"read_at":66}`,
      `{"event":"dosed","at":0,"tube":"A","test":"iron","ul":60,"dilution":1}`,
      `{"event":"loaded","at":0,"tube":"B","usable_ul":550}`,
      `{"event":"rejected","at":0,"line":4,"tube":"A","reason":"a tube with this id is still on the rack"}`,
      `{"event":"rejected","at":0,"line":5,"tube":"B","reason":"a tube with this id is still on the rack"}`,
      `{"event":"rejected","at":0,"line":6,"tube":"C","reason":"a tube with this id is already waiting"}`,
      `{"event":"booked","at":6,"tube":"B","test":"iron","dose_at":6,"read_at":72}`,
      `{"event":"dosed","at":6,"tube":"B","test":"iron","ul":60,"dilution":1}`,
      `{"event":"read","at":70,"tube":"A","test":"iron","is_above_range":false}`,
      `{"event":"ejected","at":70,"tube":"A","drawn_ul":60,"results":{"iron":{"value":1.000,"dilution":1}}}`,
      `{"event":"loaded","at":70,"tube":"C","usable_ul":550}`,
      `{"event":"booked","at":70,"tube":"C","test":"iron","dose_at":70,"read_at":136}`,
      `{"event":"dosed","at":70,"tube":"C","test":"iron","ul":60,"dilution":1}`,
      `{"event":"read","at":76,"tube":"B","test":"iron","is_above_range":false}`,
      `{"event":"ejected","at":76,"tube":"B","drawn_ul":60,"results":{"iron":{"value":1.002,"dilution":1}}}`,
      `{"event":"read","at":140,"tube":"C","test":"iron","is_above_range":false}`,
      `{"event":"ejected","at":140,"tube":"C","drawn_ul":60,"results":{"iron":{"value":1.002,"dilution":1}}}`,
    ],
    exit_code: 1,
  })
}

test "a copy isn't there to be rushed" with scenarios {
  check_case(Case {
    setup: Setup { ..demo(), rack_positions: 2, urgent_positions: 1 },
    input: [
      `{"id":"A","volume_ul":600,"tests":{"iron":1}}`,
      `{"id":"A","volume_ul":600,"tests":{"iron":2}}`,
      `{"rush":"A"}`,
    ],
    output: [
      `{"event":"loaded","at":0,"tube":"A","usable_ul":550}`,
      `{"event":"booked","at":0,"tube":"A","test":"iron","dose_at":0,"read_at":66}`,
      `{"event":"dosed","at":0,"tube":"A","test":"iron","ul":60,"dilution":1}`,
      `{"event":"rejected","at":0,"line":2,"tube":"A","reason":"a tube with this id is still on the rack"}`,
      `{"event":"rejected","at":0,"line":3,"tube":"A","reason":"no routine tube with this id is waiting"}`,
      `{"event":"read","at":70,"tube":"A","test":"iron","is_above_range":false}`,
      `{"event":"ejected","at":70,"tube":"A","drawn_ul":60,"results":{"iron":{"value":1.000,"dilution":1}}}`,
    ],
    exit_code: 1,
  })
}

test "an id is free in the second that its tube is ejected, and not before" with scenarios {
  check_case(Case {
    setup: Setup { ..demo(), rack_positions: 1 },
    input: [
      `{"id":"A","volume_ul":600,"tests":{"iron":1}}`,
      `{"id":"A","volume_ul":600,"tests":{"iron":2},"at":69}`,
      `{"id":"A","volume_ul":600,"tests":{"iron":0.5},"at":70}`,
    ],
    output: [
      `{"event":"loaded","at":0,"tube":"A","usable_ul":550}`,
      `{"event":"booked","at":0,"tube":"A","test":"iron","dose_at":0,"read_at":66}`,
      `{"event":"dosed","at":0,"tube":"A","test":"iron","ul":60,"dilution":1}`,
      `{"event":"rejected","at":69,"line":2,"tube":"A","reason":"a tube with this id is still on the rack"}`,
      `{"event":"read","at":70,"tube":"A","test":"iron","is_above_range":false}`,
      `{"event":"ejected","at":70,"tube":"A","drawn_ul":60,"results":{"iron":{"value":1.000,"dilution":1}}}`,
      `{"event":"loaded","at":70,"tube":"A","usable_ul":550}`,
      `{"event":"booked","at":70,"tube":"A","test":"iron","dose_at":70,"read_at":136}`,
      `{"event":"dosed","at":70,"tube":"A","test":"iron","ul":60,"dilution":1}`,
      `{"event":"read","at":140,"tube":"A","test":"iron","is_above_range":false}`,
      `{"event":"ejected","at":140,"tube":"A","drawn_ul":60,"results":{"iron":{"value":0.502,"dilution":1}}}`,
    ],
    exit_code: 1,
  })
}

test "a waiting tube is unaffected by its copies, before and after it's rushed" with scenarios {
  check_case(Case {
    setup: Setup { ..demo(), rack_positions: 1 },
    input: [
      `{"id":"A","volume_ul":600,"tests":{"iron":1}}`,
      `{"id":"B","volume_ul":600,"tests":{"iron":1}}`,
      `{"id":"B","volume_ul":600,"tests":{"iron":2},"urgent":true,"at":5}`,
      `{"rush":"B","at":6}`,
      `{"id":"B","volume_ul":600,"tests":{"iron":3},"at":7}`,
    ],
    output: [
      `{"event":"loaded","at":0,"tube":"A","usable_ul":550}`,
      `{"event":"booked","at":0,"tube":"A","test":"iron","dose_at":0,"read_at":66}`,
      `{"event":"dosed","at":0,"tube":"A","test":"iron","ul":60,"dilution":1}`,
      `{"event":"rejected","at":5,"line":3,"tube":"B","reason":"a tube with this id is already waiting"}`,
      `{"event":"rushed","at":6,"tube":"B"}`,
      `{"event":"rejected","at":7,"line":5,"tube":"B","reason":"a tube with this id is already waiting"}`,
      `{"event":"read","at":70,"tube":"A","test":"iron","is_above_range":false}`,
      `{"event":"ejected","at":70,"tube":"A","drawn_ul":60,"results":{"iron":{"value":1.000,"dilution":1}}}`,
      `{"event":"loaded","at":70,"tube":"B","usable_ul":550,"urgent":true}`,
      `{"event":"wash","at":70}`,
      `{"event":"booked","at":70,"tube":"B","test":"iron","dose_at":80,"read_at":146}`,
      `{"event":"dosed","at":80,"tube":"B","test":"iron","ul":60,"dilution":1}`,
      `{"event":"read","at":150,"tube":"B","test":"iron","is_above_range":false}`,
      `{"event":"result","at":150,"tube":"B","test":"iron","value":1.000,"dilution":1}`,
      `{"event":"ejected","at":150,"tube":"B","drawn_ul":60,"results":{"iron":{"value":1.000,"dilution":1}}}`,
    ],
    exit_code: 1,
  })
}
