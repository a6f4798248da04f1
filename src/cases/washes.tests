// The owner's cases of when the pipette is washed.
import server/scenarios
import ../helpers { demo }
import ./case { Case, check_case }

test "a compatible test in between doesn't stand in for the wash" with scenarios {
  check_case(Case {
    setup: demo(),
    input: [`{"id":"A","volume_ul":600,"tests":{"ammonium":1,"iron":1,"nitrate":1}}`],
    output: [
      `{"event":"loaded","at":0,"tube":"A","usable_ul":550}`,
      `{"event":"booked","at":0,"tube":"A","test":"ammonium","dose_at":0,"read_at":426}`,
      `{"event":"dosed","at":0,"tube":"A","test":"ammonium","ul":80,"dilution":1}`,
      `{"event":"booked","at":6,"tube":"A","test":"iron","dose_at":6,"read_at":72}`,
      `{"event":"dosed","at":6,"tube":"A","test":"iron","ul":60,"dilution":1}`,
      `{"event":"wash","at":12}`,
      `{"event":"booked","at":12,"tube":"A","test":"nitrate","dose_at":22,"read_at":328}`,
      `{"event":"dosed","at":22,"tube":"A","test":"nitrate","ul":100,"dilution":1}`,
      `{"event":"read","at":76,"tube":"A","test":"iron","is_above_range":false}`,
      `{"event":"read","at":332,"tube":"A","test":"nitrate","is_above_range":false}`,
      `{"event":"read","at":430,"tube":"A","test":"ammonium","is_above_range":false}`,
      `{"event":"ejected","at":430,"tube":"A","drawn_ul":240,"results":{"ammonium":{"value":1.000,"dilution":1},"iron":{"value":1.000,"dilution":1},"nitrate":{"value":1.000,"dilution":1}}}`,
    ],
  })
}

test "a tube with a skipped test is followed by a wash, and casts no doubt" with scenarios {
  check_case(Case {
    setup: demo(),
    input: [
      `{"id":"A","volume_ul":150,"tests":{"iron":1,"nitrate":5000}}`,
      `{"id":"B","volume_ul":600,"tests":{"nitrate":1}}`,
    ],
    output: [
      `{"event":"loaded","at":0,"tube":"A","usable_ul":100}`,
      `{"event":"booked","at":0,"tube":"A","test":"iron","dose_at":0,"read_at":66}`,
      `{"event":"dosed","at":0,"tube":"A","test":"iron","ul":60,"dilution":1}`,
      `{"event":"loaded","at":0,"tube":"B","usable_ul":550}`,
      `{"event":"wash","at":6}`,
      `{"event":"booked","at":6,"tube":"B","test":"nitrate","dose_at":16,"read_at":322}`,
      `{"event":"dosed","at":16,"tube":"B","test":"nitrate","ul":100,"dilution":1}`,
      `{"event":"read","at":70,"tube":"A","test":"iron","is_above_range":false}`,
      `{"event":"ejected","at":70,"tube":"A","drawn_ul":60,"results":{"iron":{"value":1.000,"dilution":1},"nitrate":{"reason":"not_enough_sample"}}}`,
      `{"event":"read","at":326,"tube":"B","test":"nitrate","is_above_range":false}`,
      `{"event":"ejected","at":326,"tube":"B","drawn_ul":100,"results":{"nitrate":{"value":1.000,"dilution":1}}}`,
    ],
  })
}

test "that wash is made after the tube has left, whatever the next id and test are" with scenarios {
  check_case(Case {
    setup: demo(),
    input: [
      `{"id":"A","volume_ul":200,"tests":{"nitrate":2,"phosphate":1,"ammonium":900}}`,
      `{"id":"A","volume_ul":600,"tests":{"iron":1,"phosphate":0.5},"at":1000}`,
    ],
    output: [
      `{"event":"loaded","at":0,"tube":"A","usable_ul":150}`,
      `{"event":"booked","at":0,"tube":"A","test":"nitrate","dose_at":0,"read_at":306}`,
      `{"event":"dosed","at":0,"tube":"A","test":"nitrate","ul":100,"dilution":1}`,
      `{"event":"read","at":310,"tube":"A","test":"nitrate","is_above_range":false}`,
      `{"event":"ejected","at":310,"tube":"A","drawn_ul":100,"results":{"nitrate":{"value":2.000,"dilution":1},"phosphate":{"reason":"not_enough_sample"},"ammonium":{"reason":"not_enough_sample"}}}`,
      `{"event":"loaded","at":1000,"tube":"A","usable_ul":550}`,
      `{"event":"wash","at":1000}`,
      `{"event":"booked","at":1000,"tube":"A","test":"iron","dose_at":1010,"read_at":1076}`,
      `{"event":"dosed","at":1010,"tube":"A","test":"iron","ul":60,"dilution":1}`,
      `{"event":"wash","at":1016}`,
      `{"event":"booked","at":1016,"tube":"A","test":"phosphate","dose_at":1026,"read_at":1212}`,
      `{"event":"dosed","at":1026,"tube":"A","test":"phosphate","ul":120,"dilution":1}`,
      `{"event":"read","at":1080,"tube":"A","test":"iron","is_above_range":false}`,
      `{"event":"read","at":1216,"tube":"A","test":"phosphate","is_above_range":false}`,
      `{"event":"ejected","at":1216,"tube":"A","drawn_ul":180,"results":{"iron":{"value":1.000,"dilution":1},"phosphate":{"value":0.500,"dilution":1}}}`,
    ],
  })
}

test "an unknown test calls for no wash, and nor does a tube that gave no draw" with scenarios {
  check_case(Case {
    setup: demo(),
    input: [
      `{"id":"A","volume_ul":600,"tests":{"iron":1,"lead":9000}}`,
      `{"id":"X","volume_ul":120,"tests":{"nitrate":5000},"at":1}`,
      `{"id":"B","volume_ul":600,"tests":{"nitrate":1},"at":2}`,
    ],
    output: [
      `{"event":"loaded","at":0,"tube":"A","usable_ul":550}`,
      `{"event":"booked","at":0,"tube":"A","test":"iron","dose_at":0,"read_at":66}`,
      `{"event":"dosed","at":0,"tube":"A","test":"iron","ul":60,"dilution":1}`,
      `{"event":"loaded","at":1,"tube":"X","usable_ul":70}`,
      `{"event":"ejected","at":1,"tube":"X","drawn_ul":0,"results":{"nitrate":{"reason":"not_enough_sample"}}}`,
      `{"event":"loaded","at":2,"tube":"B","usable_ul":550}`,
      `{"event":"booked","at":6,"tube":"B","test":"nitrate","dose_at":6,"read_at":312}`,
      `{"event":"dosed","at":6,"tube":"B","test":"nitrate","ul":100,"dilution":1}`,
      `{"event":"read","at":70,"tube":"A","test":"iron","is_above_range":false}`,
      `{"event":"ejected","at":70,"tube":"A","drawn_ul":60,"results":{"iron":{"value":1.000,"dilution":1},"lead":{"reason":"unknown_test"}}}`,
      `{"event":"read","at":316,"tube":"B","test":"nitrate","is_above_range":false}`,
      `{"event":"ejected","at":316,"tube":"B","drawn_ul":100,"results":{"nitrate":{"value":1.000,"dilution":1}}}`,
    ],
  })
}

test "a tube that starts diluted doesn't cost the next one its result" with scenarios {
  check_case(Case {
    setup: demo(),
    input: [
      `{"id":"A","volume_ul":600,"tests":{"nitrate":400},"dilute":{"nitrate":20}}`,
      `{"id":"B","volume_ul":150,"tests":{"nitrate":1}}`,
    ],
    output: [
      `{"event":"loaded","at":0,"tube":"A","usable_ul":550}`,
      `{"event":"booked","at":0,"tube":"A","test":"nitrate","dose_at":0,"read_at":306}`,
      `{"event":"dosed","at":0,"tube":"A","test":"nitrate","ul":5,"dilution":20}`,
      `{"event":"loaded","at":0,"tube":"B","usable_ul":100}`,
      `{"event":"wash","at":6}`,
      `{"event":"booked","at":6,"tube":"B","test":"nitrate","dose_at":16,"read_at":322}`,
      `{"event":"dosed","at":16,"tube":"B","test":"nitrate","ul":100,"dilution":1}`,
      `{"event":"read","at":310,"tube":"A","test":"nitrate","is_above_range":false}`,
      `{"event":"ejected","at":310,"tube":"A","drawn_ul":5,"results":{"nitrate":{"value":400.000,"dilution":20}}}`,
      `{"event":"read","at":326,"tube":"B","test":"nitrate","is_above_range":false}`,
      `{"event":"ejected","at":326,"tube":"B","drawn_ul":100,"results":{"nitrate":{"value":1.000,"dilution":1}}}`,
    ],
  })
}

test "the wash follows a weak tube that has left, and doesn't follow a dilute of 1" with scenarios {
  check_case(Case {
    setup: demo(),
    input: [
      `{"id":"A","volume_ul":600,"tests":{"iron":0.6,"nitrate":2},"dilute":{"iron":3}}`,
      `{"id":"B","volume_ul":600,"tests":{"iron":1},"at":400,"dilute":{"iron":1}}`,
      `{"id":"C","volume_ul":600,"tests":{"iron":1},"at":400}`,
    ],
    output: [
      `{"event":"loaded","at":0,"tube":"A","usable_ul":550}`,
      `{"event":"booked","at":0,"tube":"A","test":"iron","dose_at":0,"read_at":66}`,
      `{"event":"dosed","at":0,"tube":"A","test":"iron","ul":20,"dilution":3}`,
      `{"event":"booked","at":6,"tube":"A","test":"nitrate","dose_at":6,"read_at":312}`,
      `{"event":"dosed","at":6,"tube":"A","test":"nitrate","ul":100,"dilution":1}`,
      `{"event":"read","at":70,"tube":"A","test":"iron","is_above_range":false}`,
      `{"event":"read","at":316,"tube":"A","test":"nitrate","is_above_range":false}`,
      `{"event":"ejected","at":316,"tube":"A","drawn_ul":120,"results":{"iron":{"value":0.600,"dilution":3},"nitrate":{"value":2.000,"dilution":1}}}`,
      `{"event":"loaded","at":400,"tube":"B","usable_ul":550}`,
      `{"event":"wash","at":400}`,
      `{"event":"booked","at":400,"tube":"B","test":"iron","dose_at":410,"read_at":476}`,
      `{"event":"loaded","at":400,"tube":"C","usable_ul":550}`,
      `{"event":"dosed","at":410,"tube":"B","test":"iron","ul":60,"dilution":1}`,
      `{"event":"booked","at":416,"tube":"C","test":"iron","dose_at":416,"read_at":482}`,
      `{"event":"dosed","at":416,"tube":"C","test":"iron","ul":60,"dilution":1}`,
      `{"event":"read","at":480,"tube":"B","test":"iron","is_above_range":false}`,
      `{"event":"ejected","at":480,"tube":"B","drawn_ul":60,"results":{"iron":{"value":1.000,"dilution":1}}}`,
      `{"event":"read","at":486,"tube":"C","test":"iron","is_above_range":false}`,
      `{"event":"ejected","at":486,"tube":"C","drawn_ul":60,"results":{"iron":{"value":1.002,"dilution":1}}}`,
    ],
  })
}

test "it's shared with other washes, and follows an urgent tube that cut in" with scenarios {
  check_case(Case {
    setup: demo(),
    input: [
      `{"id":"A","volume_ul":600,"tests":{"nitrate":100},"dilute":{"nitrate":5}}`,
      `{"id":"B","volume_ul":600,"tests":{"ammonium":1,"iron":1}}`,
      `{"id":"U","volume_ul":600,"tests":{"iron":24},"at":17,"urgent":true,"dilute":{"iron":12}}`,
    ],
    output: [
      `{"event":"loaded","at":0,"tube":"A","usable_ul":550}`,
      `{"event":"booked","at":0,"tube":"A","test":"nitrate","dose_at":0,"read_at":306}`,
      `{"event":"dosed","at":0,"tube":"A","test":"nitrate","ul":20,"dilution":5}`,
      `{"event":"loaded","at":0,"tube":"B","usable_ul":550}`,
      `{"event":"wash","at":6}`,
      `{"event":"booked","at":6,"tube":"B","test":"ammonium","dose_at":16,"read_at":442}`,
      `{"event":"dosed","at":16,"tube":"B","test":"ammonium","ul":80,"dilution":1}`,
      `{"event":"loaded","at":17,"tube":"U","usable_ul":550,"urgent":true}`,
      `{"event":"wash","at":22}`,
      `{"event":"booked","at":22,"tube":"U","test":"iron","dose_at":32,"read_at":98}`,
      `{"event":"dosed","at":32,"tube":"U","test":"iron","ul":5,"dilution":12}`,
      `{"event":"wash","at":38}`,
      `{"event":"booked","at":38,"tube":"B","test":"iron","dose_at":48,"read_at":114}`,
      `{"event":"dosed","at":48,"tube":"B","test":"iron","ul":60,"dilution":1}`,
      `{"event":"read","at":102,"tube":"U","test":"iron","is_above_range":false}`,
      `{"event":"result","at":102,"tube":"U","test":"iron","value":24.000,"dilution":12}`,
      `{"event":"ejected","at":102,"tube":"U","drawn_ul":5,"results":{"iron":{"value":24.000,"dilution":12}}}`,
      `{"event":"read","at":118,"tube":"B","test":"iron","is_above_range":false}`,
      `{"event":"read","at":310,"tube":"A","test":"nitrate","is_above_range":false}`,
      `{"event":"ejected","at":310,"tube":"A","drawn_ul":20,"results":{"nitrate":{"value":100.000,"dilution":5}}}`,
      `{"event":"read","at":446,"tube":"B","test":"ammonium","is_above_range":false}`,
      `{"event":"ejected","at":446,"tube":"B","drawn_ul":140,"results":{"ammonium":{"value":1.000,"dilution":1},"iron":{"value":1.000,"dilution":1}}}`,
    ],
  })
}
