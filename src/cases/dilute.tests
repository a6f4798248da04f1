// The owner's cases of tests that start at a dilution.
import server/scenarios
import ../helpers { demo }
import ../setup { Setup }
import ./case { Case, check_case }

test "one reaction does for a sample that's known to be strong" with scenarios {
  check_case(Case {
    setup: demo(),
    input: [`{"id":"outfall","volume_ul":500,"tests":{"nitrate":400},"dilute":{"nitrate":20}}`],
    output: [
      `{"event":"loaded","at":0,"tube":"outfall","usable_ul":450}`,
      `{"event":"booked","at":0,"tube":"outfall","test":"nitrate","dose_at":0,"read_at":306}`,
      `{"event":"dosed","at":0,"tube":"outfall","test":"nitrate","ul":5,"dilution":20}`,
      `{"event":"read","at":310,"tube":"outfall","test":"nitrate","is_above_range":false}`,
      `{"event":"ejected","at":310,"tube":"outfall","drawn_ul":5,"results":{"nitrate":{"value":400.000,"dilution":20}}}`,
    ],
  })
}

test "a diluted first attempt takes its usual turn with no wash, and 1 is undiluted"
    with scenarios {
  check_case(Case {
    setup: demo(),
    input: [
      `{"id":"river","volume_ul":500,"tests":{"nitrate":10}}`,
      `{"id":"outfall","volume_ul":500,"tests":{"nitrate":120,"phosphate":2},"dilute":{"nitrate":5,"phosphate":1}}`,
    ],
    output: [
      `{"event":"loaded","at":0,"tube":"river","usable_ul":450}`,
      `{"event":"booked","at":0,"tube":"river","test":"nitrate","dose_at":0,"read_at":306}`,
      `{"event":"dosed","at":0,"tube":"river","test":"nitrate","ul":100,"dilution":1}`,
      `{"event":"loaded","at":0,"tube":"outfall","usable_ul":450}`,
      `{"event":"booked","at":6,"tube":"outfall","test":"nitrate","dose_at":6,"read_at":312}`,
      `{"event":"dosed","at":6,"tube":"outfall","test":"nitrate","ul":20,"dilution":5}`,
      `{"event":"booked","at":12,"tube":"outfall","test":"phosphate","dose_at":12,"read_at":198}`,
      `{"event":"dosed","at":12,"tube":"outfall","test":"phosphate","ul":120,"dilution":1}`,
      `{"event":"read","at":202,"tube":"outfall","test":"phosphate","is_above_range":false}`,
      `{"event":"read","at":310,"tube":"river","test":"nitrate","is_above_range":false}`,
      `{"event":"ejected","at":310,"tube":"river","drawn_ul":100,"results":{"nitrate":{"value":10.000,"dilution":1}}}`,
      `{"event":"read","at":316,"tube":"outfall","test":"nitrate","is_above_range":false}`,
      `{"event":"ejected","at":316,"tube":"outfall","drawn_ul":140,"results":{"nitrate":{"value":120.020,"dilution":5},"phosphate":{"value":2.000,"dilution":1}}}`,
    ],
  })
}

test "a reading above the range goes on to a further dilution, or gets its reason" with scenarios {
  check_case(Case {
    setup: demo(),
    input: [
      `{"id":"slurry","volume_ul":500,"tests":{"nitrate":400,"iron":50},"dilute":{"nitrate":5,"iron":12}}`,
    ],
    output: [
      `{"event":"loaded","at":0,"tube":"slurry","usable_ul":450}`,
      `{"event":"booked","at":0,"tube":"slurry","test":"nitrate","dose_at":0,"read_at":306}`,
      `{"event":"dosed","at":0,"tube":"slurry","test":"nitrate","ul":20,"dilution":5}`,
      `{"event":"booked","at":6,"tube":"slurry","test":"iron","dose_at":6,"read_at":72}`,
      `{"event":"dosed","at":6,"tube":"slurry","test":"iron","ul":5,"dilution":12}`,
      `{"event":"read","at":76,"tube":"slurry","test":"iron","is_above_range":true}`,
      `{"event":"read","at":310,"tube":"slurry","test":"nitrate","is_above_range":true}`,
      `{"event":"wash","at":310}`,
      `{"event":"booked","at":310,"tube":"slurry","test":"nitrate","dose_at":320,"read_at":626}`,
      `{"event":"dosed","at":320,"tube":"slurry","test":"nitrate","ul":5,"dilution":20}`,
      `{"event":"read","at":630,"tube":"slurry","test":"nitrate","is_above_range":false}`,
      `{"event":"ejected","at":630,"tube":"slurry","drawn_ul":30,"results":{"nitrate":{"value":400.000,"dilution":20},"iron":{"reason":"above_range"}}}`,
    ],
  })
}

test "only the smaller draw has to fit, and no other dilution is tried" with scenarios {
  check_case(Case {
    setup: demo(),
    input: [
      `{"id":"drop","volume_ul":60,"tests":{"phosphate":20,"nitrate":0.534},"dilute":{"phosphate":10,"nitrate":20}}`,
    ],
    output: [
      `{"event":"loaded","at":0,"tube":"drop","usable_ul":10}`,
      `{"event":"booked","at":0,"tube":"drop","test":"nitrate","dose_at":0,"read_at":306}`,
      `{"event":"dosed","at":0,"tube":"drop","test":"nitrate","ul":5,"dilution":20}`,
      `{"event":"read","at":310,"tube":"drop","test":"nitrate","is_above_range":false}`,
      `{"event":"ejected","at":310,"tube":"drop","drawn_ul":5,"results":{"phosphate":{"reason":"not_enough_sample"},"nitrate":{"value":0.540,"dilution":20}}}`,
    ],
  })
}

test "a doubted test is repeated at its starting dilution" with scenarios {
  check_case(Case {
    setup: demo(),
    input: [
      `{"id":"rust","volume_ul":500,"tests":{"iron":6}}`,
      `{"id":"B","volume_ul":500,"tests":{"nitrate":30},"dilute":{"nitrate":5}}`,
    ],
    output: [
      `{"event":"loaded","at":0,"tube":"rust","usable_ul":450}`,
      `{"event":"booked","at":0,"tube":"rust","test":"iron","dose_at":0,"read_at":66}`,
      `{"event":"dosed","at":0,"tube":"rust","test":"iron","ul":60,"dilution":1}`,
      `{"event":"loaded","at":0,"tube":"B","usable_ul":450}`,
      `{"event":"booked","at":6,"tube":"B","test":"nitrate","dose_at":6,"read_at":312}`,
      `{"event":"dosed","at":6,"tube":"B","test":"nitrate","ul":20,"dilution":5}`,
      `{"event":"read","at":70,"tube":"rust","test":"iron","is_above_range":true}`,
      `{"event":"doubted","at":70,"tube":"B","test":"nitrate","after":"rust"}`,
      `{"event":"wash","at":70}`,
      `{"event":"booked","at":70,"tube":"rust","test":"iron","dose_at":80,"read_at":146}`,
      `{"event":"dosed","at":80,"tube":"rust","test":"iron","ul":20,"dilution":3}`,
      `{"event":"read","at":150,"tube":"rust","test":"iron","is_above_range":false}`,
      `{"event":"ejected","at":150,"tube":"rust","drawn_ul":80,"results":{"iron":{"value":6.000,"dilution":3}}}`,
      `{"event":"read","at":316,"tube":"B","test":"nitrate","is_above_range":false}`,
      `{"event":"wash","at":316}`,
      `{"event":"booked","at":316,"tube":"B","test":"nitrate","dose_at":326,"read_at":632}`,
      `{"event":"dosed","at":326,"tube":"B","test":"nitrate","ul":20,"dilution":5}`,
      `{"event":"read","at":636,"tube":"B","test":"nitrate","is_above_range":false}`,
      `{"event":"ejected","at":636,"tube":"B","drawn_ul":40,"results":{"nitrate":{"value":30.000,"dilution":5}}}`,
    ],
  })
}

test "if that doesn't fit, it takes a further one" with scenarios {
  check_case(Case {
    setup: demo(),
    input: [
      `{"id":"rust","volume_ul":500,"tests":{"iron":6}}`,
      `{"id":"B","volume_ul":80,"tests":{"nitrate":30},"dilute":{"nitrate":5}}`,
    ],
    output: [
      `{"event":"loaded","at":0,"tube":"rust","usable_ul":450}`,
      `{"event":"booked","at":0,"tube":"rust","test":"iron","dose_at":0,"read_at":66}`,
      `{"event":"dosed","at":0,"tube":"rust","test":"iron","ul":60,"dilution":1}`,
      `{"event":"loaded","at":0,"tube":"B","usable_ul":30}`,
      `{"event":"booked","at":6,"tube":"B","test":"nitrate","dose_at":6,"read_at":312}`,
      `{"event":"dosed","at":6,"tube":"B","test":"nitrate","ul":20,"dilution":5}`,
      `{"event":"read","at":70,"tube":"rust","test":"iron","is_above_range":true}`,
      `{"event":"doubted","at":70,"tube":"B","test":"nitrate","after":"rust"}`,
      `{"event":"wash","at":70}`,
      `{"event":"booked","at":70,"tube":"rust","test":"iron","dose_at":80,"read_at":146}`,
      `{"event":"dosed","at":80,"tube":"rust","test":"iron","ul":20,"dilution":3}`,
      `{"event":"read","at":150,"tube":"rust","test":"iron","is_above_range":false}`,
      `{"event":"ejected","at":150,"tube":"rust","drawn_ul":80,"results":{"iron":{"value":6.000,"dilution":3}}}`,
      `{"event":"read","at":316,"tube":"B","test":"nitrate","is_above_range":false}`,
      `{"event":"wash","at":316}`,
      `{"event":"booked","at":316,"tube":"B","test":"nitrate","dose_at":326,"read_at":632}`,
      `{"event":"dosed","at":326,"tube":"B","test":"nitrate","ul":5,"dilution":20}`,
      `{"event":"read","at":636,"tube":"B","test":"nitrate","is_above_range":false}`,
      `{"event":"ejected","at":636,"tube":"B","drawn_ul":25,"results":{"nitrate":{"value":30.000,"dilution":20}}}`,
    ],
  })
}

test "a wrong name or dilution makes a bad line, and an empty dilute doesn't" with scenarios {
  check_case(Case {
    setup: demo(),
    input: [
      `{"id":"A","volume_ul":500,"tests":{"nitrate":400},"dilute":{"nitrate":10}}`,
      `{"id":"B","volume_ul":500,"tests":{"iron":1},"dilute":{"nitrate":5}}`,
      `{"id":"C","volume_ul":500,"tests":{"lead":1},"dilute":{"lead":5}}`,
      `{"id":"D","volume_ul":500,"tests":{"iron":1},"dilute":{}}`,
    ],
    output: [
      `{"event":"rejected","at":0,"line":1,"reason":"dilute names a test or a dilution that this tube cannot have"}`,
      `{"event":"rejected","at":0,"line":2,"reason":"dilute names a test or a dilution that this tube cannot have"}`,
      `{"event":"rejected","at":0,"line":3,"reason":"dilute names a test or a dilution that this tube cannot have"}`,
      `{"event":"loaded","at":0,"tube":"D","usable_ul":450}`,
      `{"event":"booked","at":0,"tube":"D","test":"iron","dose_at":0,"read_at":66}`,
      `{"event":"dosed","at":0,"tube":"D","test":"iron","ul":60,"dilution":1}`,
      `{"event":"read","at":70,"tube":"D","test":"iron","is_above_range":false}`,
      `{"event":"ejected","at":70,"tube":"D","drawn_ul":60,"results":{"iron":{"value":1.000,"dilution":1}}}`,
    ],
    exit_code: 1,
  })
}

test "a rushed tube keeps its starting dilution" with scenarios {
  check_case(Case {
    setup: Setup { ..demo(), rack_positions: 1 },
    input: [
      `{"id":"T1","volume_ul":500,"tests":{"iron":1}}`,
      `{"id":"T2","volume_ul":500,"tests":{"phosphate":38},"dilute":{"phosphate":10}}`,
      `{"rush":"T2","at":40}`,
    ],
    output: [
      `{"event":"loaded","at":0,"tube":"T1","usable_ul":450}`,
      `{"event":"booked","at":0,"tube":"T1","test":"iron","dose_at":0,"read_at":66}`,
      `{"event":"dosed","at":0,"tube":"T1","test":"iron","ul":60,"dilution":1}`,
      `{"event":"rushed","at":40,"tube":"T2"}`,
      `{"event":"read","at":70,"tube":"T1","test":"iron","is_above_range":false}`,
      `{"event":"ejected","at":70,"tube":"T1","drawn_ul":60,"results":{"iron":{"value":1.000,"dilution":1}}}`,
      `{"event":"loaded","at":70,"tube":"T2","usable_ul":450,"urgent":true}`,
      `{"event":"wash","at":70}`,
      `{"event":"booked","at":70,"tube":"T2","test":"phosphate","dose_at":80,"read_at":266}`,
      `{"event":"dosed","at":80,"tube":"T2","test":"phosphate","ul":12,"dilution":10}`,
      `{"event":"read","at":270,"tube":"T2","test":"phosphate","is_above_range":false}`,
      `{"event":"result","at":270,"tube":"T2","test":"phosphate","value":38.000,"dilution":10}`,
      `{"event":"ejected","at":270,"tube":"T2","drawn_ul":12,"results":{"phosphate":{"value":38.000,"dilution":10}}}`,
    ],
  })
}
