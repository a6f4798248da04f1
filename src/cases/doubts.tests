// The owner's cases of carryover, and the doubt that a strong tube casts on the next.
import server/scenarios
import ../helpers { demo }
import ./case { Case, check_case }

test "a doubted test's diluted repeat keeps nothing back, and takes its place in line"
    with scenarios {
  check_case(Case {
    setup: demo(),
    input: [
      `{"id":"A","volume_ul":600,"tests":{"nitrate":200}}`,
      `{"id":"B","volume_ul":170,"tests":{"nitrate":7}}`,
    ],
    output: [
      `{"event":"loaded","at":0,"tube":"A","usable_ul":550}`,
      `{"event":"booked","at":0,"tube":"A","test":"nitrate","dose_at":0,"read_at":306}`,
      `{"event":"dosed","at":0,"tube":"A","test":"nitrate","ul":100,"dilution":1}`,
      `{"event":"loaded","at":0,"tube":"B","usable_ul":120}`,
      `{"event":"booked","at":6,"tube":"B","test":"nitrate","dose_at":6,"read_at":312}`,
      `{"event":"dosed","at":6,"tube":"B","test":"nitrate","ul":100,"dilution":1}`,
      `{"event":"read","at":310,"tube":"A","test":"nitrate","is_above_range":true}`,
      `{"event":"doubted","at":310,"tube":"B","test":"nitrate","after":"A"}`,
      `{"event":"wash","at":310}`,
      `{"event":"booked","at":310,"tube":"A","test":"nitrate","dose_at":320,"read_at":626}`,
      `{"event":"read","at":316,"tube":"B","test":"nitrate","is_above_range":false}`,
      `{"event":"dosed","at":320,"tube":"A","test":"nitrate","ul":20,"dilution":5}`,
      `{"event":"wash","at":326}`,
      `{"event":"booked","at":326,"tube":"B","test":"nitrate","dose_at":336,"read_at":642}`,
      `{"event":"dosed","at":336,"tube":"B","test":"nitrate","ul":20,"dilution":5}`,
      `{"event":"read","at":630,"tube":"A","test":"nitrate","is_above_range":false}`,
      `{"event":"ejected","at":630,"tube":"A","drawn_ul":120,"results":{"nitrate":{"value":200.000,"dilution":5}}}`,
      `{"event":"read","at":646,"tube":"B","test":"nitrate","is_above_range":false}`,
      `{"event":"ejected","at":646,"tube":"B","drawn_ul":120,"results":{"nitrate":{"value":7.000,"dilution":5}}}`,
    ],
  })
}

test "a doubted test is diluted to fit what the tube's other tests have left" with scenarios {
  check_case(Case {
    setup: demo(),
    input: [
      `{"id":"A","volume_ul":600,"tests":{"iron":6}}`,
      `{"id":"B","volume_ul":260,"tests":{"ammonium":0.5,"nitrate":8}}`,
    ],
    output: [
      `{"event":"loaded","at":0,"tube":"A","usable_ul":550}`,
      `{"event":"booked","at":0,"tube":"A","test":"iron","dose_at":0,"read_at":66}`,
      `{"event":"dosed","at":0,"tube":"A","test":"iron","ul":60,"dilution":1}`,
      `{"event":"loaded","at":0,"tube":"B","usable_ul":210}`,
      `{"event":"booked","at":6,"tube":"B","test":"ammonium","dose_at":6,"read_at":432}`,
      `{"event":"dosed","at":6,"tube":"B","test":"ammonium","ul":80,"dilution":1}`,
      `{"event":"wash","at":12}`,
      `{"event":"booked","at":12,"tube":"B","test":"nitrate","dose_at":22,"read_at":328}`,
      `{"event":"dosed","at":22,"tube":"B","test":"nitrate","ul":100,"dilution":1}`,
      `{"event":"read","at":70,"tube":"A","test":"iron","is_above_range":true}`,
      `{"event":"doubted","at":70,"tube":"B","test":"ammonium","after":"A"}`,
      `{"event":"wash","at":70}`,
      `{"event":"booked","at":70,"tube":"A","test":"iron","dose_at":80,"read_at":146}`,
      `{"event":"dosed","at":80,"tube":"A","test":"iron","ul":20,"dilution":3}`,
      `{"event":"read","at":150,"tube":"A","test":"iron","is_above_range":false}`,
      `{"event":"ejected","at":150,"tube":"A","drawn_ul":80,"results":{"iron":{"value":6.000,"dilution":3}}}`,
      `{"event":"read","at":332,"tube":"B","test":"nitrate","is_above_range":false}`,
      `{"event":"read","at":436,"tube":"B","test":"ammonium","is_above_range":false}`,
      `{"event":"wash","at":436}`,
      `{"event":"booked","at":436,"tube":"B","test":"ammonium","dose_at":446,"read_at":872}`,
      `{"event":"dosed","at":446,"tube":"B","test":"ammonium","ul":20,"dilution":4}`,
      `{"event":"read","at":876,"tube":"B","test":"ammonium","is_above_range":false}`,
      `{"event":"ejected","at":876,"tube":"B","drawn_ul":200,"results":{"ammonium":{"value":0.500,"dilution":4},"nitrate":{"value":8.000,"dilution":1}}}`,
    ],
  })
}

test "a doubted reading is withheld only if no draw fits" with scenarios {
  check_case(Case {
    setup: demo(),
    input: [
      `{"id":"A","volume_ul":600,"tests":{"nitrate":200}}`,
      `{"id":"B","volume_ul":154,"tests":{"nitrate":7}}`,
      `{"id":"C","volume_ul":600,"tests":{"nitrate":200},"at":1000}`,
      `{"id":"D","volume_ul":250,"tests":{"nitrate":7},"at":1001}`,
    ],
    output: [
      `{"event":"loaded","at":0,"tube":"A","usable_ul":550}`,
      `{"event":"booked","at":0,"tube":"A","test":"nitrate","dose_at":0,"read_at":306}`,
      `{"event":"dosed","at":0,"tube":"A","test":"nitrate","ul":100,"dilution":1}`,
      `{"event":"loaded","at":0,"tube":"B","usable_ul":104}`,
      `{"event":"booked","at":6,"tube":"B","test":"nitrate","dose_at":6,"read_at":312}`,
      `{"event":"dosed","at":6,"tube":"B","test":"nitrate","ul":100,"dilution":1}`,
      `{"event":"read","at":310,"tube":"A","test":"nitrate","is_above_range":true}`,
      `{"event":"doubted","at":310,"tube":"B","test":"nitrate","after":"A"}`,
      `{"event":"wash","at":310}`,
      `{"event":"booked","at":310,"tube":"A","test":"nitrate","dose_at":320,"read_at":626}`,
      `{"event":"read","at":316,"tube":"B","test":"nitrate","is_above_range":false}`,
      `{"event":"ejected","at":316,"tube":"B","drawn_ul":100,"results":{"nitrate":{"reason":"doubted_and_not_enough_sample"}}}`,
      `{"event":"dosed","at":320,"tube":"A","test":"nitrate","ul":20,"dilution":5}`,
      `{"event":"read","at":630,"tube":"A","test":"nitrate","is_above_range":false}`,
      `{"event":"ejected","at":630,"tube":"A","drawn_ul":120,"results":{"nitrate":{"value":200.000,"dilution":5}}}`,
      `{"event":"loaded","at":1000,"tube":"C","usable_ul":550}`,
      `{"event":"wash","at":1000}`,
      `{"event":"booked","at":1000,"tube":"C","test":"nitrate","dose_at":1010,"read_at":1316}`,
      `{"event":"loaded","at":1001,"tube":"D","usable_ul":200}`,
      `{"event":"dosed","at":1010,"tube":"C","test":"nitrate","ul":100,"dilution":1}`,
      `{"event":"booked","at":1016,"tube":"D","test":"nitrate","dose_at":1016,"read_at":1322}`,
      `{"event":"dosed","at":1016,"tube":"D","test":"nitrate","ul":100,"dilution":1}`,
      `{"event":"read","at":1320,"tube":"C","test":"nitrate","is_above_range":true}`,
      `{"event":"doubted","at":1320,"tube":"D","test":"nitrate","after":"C"}`,
      `{"event":"wash","at":1320}`,
      `{"event":"booked","at":1320,"tube":"C","test":"nitrate","dose_at":1330,"read_at":1636}`,
      `{"event":"read","at":1326,"tube":"D","test":"nitrate","is_above_range":false}`,
      `{"event":"dosed","at":1330,"tube":"C","test":"nitrate","ul":20,"dilution":5}`,
      `{"event":"wash","at":1336}`,
      `{"event":"booked","at":1336,"tube":"D","test":"nitrate","dose_at":1346,"read_at":1652}`,
      `{"event":"dosed","at":1346,"tube":"D","test":"nitrate","ul":100,"dilution":1}`,
      `{"event":"read","at":1640,"tube":"C","test":"nitrate","is_above_range":false}`,
      `{"event":"ejected","at":1640,"tube":"C","drawn_ul":120,"results":{"nitrate":{"value":200.000,"dilution":5}}}`,
      `{"event":"read","at":1656,"tube":"D","test":"nitrate","is_above_range":false}`,
      `{"event":"ejected","at":1656,"tube":"D","drawn_ul":200,"results":{"nitrate":{"value":7.000,"dilution":1}}}`,
    ],
  })
}

test "a draw that was booked before the last tube read strong is made, and doubted" with scenarios {
  var setup = demo()
  setup.tests["nitrate"].reaction_seconds = 125
  check_case(Case {
    setup,
    input: [
      `{"id":"A","volume_ul":600,"tests":{"iron":6,"nitrate":1}}`,
      `{"id":"B","volume_ul":600,"tests":{"iron":1},"at":69}`,
    ],
    output: [
      `{"event":"loaded","at":0,"tube":"A","usable_ul":550}`,
      `{"event":"booked","at":0,"tube":"A","test":"iron","dose_at":0,"read_at":66}`,
      `{"event":"dosed","at":0,"tube":"A","test":"iron","ul":60,"dilution":1}`,
      `{"event":"booked","at":6,"tube":"A","test":"nitrate","dose_at":6,"read_at":137}`,
      `{"event":"dosed","at":6,"tube":"A","test":"nitrate","ul":100,"dilution":1}`,
      `{"event":"loaded","at":69,"tube":"B","usable_ul":550}`,
      `{"event":"booked","at":69,"tube":"B","test":"iron","dose_at":75,"read_at":141}`,
      `{"event":"read","at":70,"tube":"A","test":"iron","is_above_range":true}`,
      `{"event":"dosed","at":75,"tube":"B","test":"iron","ul":60,"dilution":1}`,
      `{"event":"doubted","at":75,"tube":"B","test":"iron","after":"A"}`,
      `{"event":"wash","at":81}`,
      `{"event":"booked","at":81,"tube":"A","test":"iron","dose_at":91,"read_at":157}`,
      `{"event":"dosed","at":91,"tube":"A","test":"iron","ul":20,"dilution":3}`,
      `{"event":"read","at":141,"tube":"A","test":"nitrate","is_above_range":false}`,
      `{"event":"read","at":145,"tube":"B","test":"iron","is_above_range":false}`,
      `{"event":"wash","at":145}`,
      `{"event":"booked","at":145,"tube":"B","test":"iron","dose_at":155,"read_at":221}`,
      `{"event":"dosed","at":155,"tube":"B","test":"iron","ul":60,"dilution":1}`,
      `{"event":"read","at":161,"tube":"A","test":"iron","is_above_range":false}`,
      `{"event":"ejected","at":161,"tube":"A","drawn_ul":180,"results":{"iron":{"value":6.000,"dilution":3},"nitrate":{"value":1.000,"dilution":1}}}`,
      `{"event":"read","at":225,"tube":"B","test":"iron","is_above_range":false}`,
      `{"event":"ejected","at":225,"tube":"B","drawn_ul":120,"results":{"iron":{"value":1.000,"dilution":1}}}`,
    ],
  })
}

test "a tube that reads above the range only from carryover casts doubt too" with scenarios {
  check_case(Case {
    setup: demo(),
    input: [
      `{"id":"A","volume_ul":600,"tests":{"nitrate":30000}}`,
      `{"id":"B","volume_ul":600,"tests":{"nitrate":1}}`,
      `{"id":"C","volume_ul":150,"tests":{"nitrate":1}}`,
    ],
    output: [
      `{"event":"loaded","at":0,"tube":"A","usable_ul":550}`,
      `{"event":"booked","at":0,"tube":"A","test":"nitrate","dose_at":0,"read_at":306}`,
      `{"event":"dosed","at":0,"tube":"A","test":"nitrate","ul":100,"dilution":1}`,
      `{"event":"loaded","at":0,"tube":"B","usable_ul":550}`,
      `{"event":"loaded","at":0,"tube":"C","usable_ul":100}`,
      `{"event":"booked","at":6,"tube":"B","test":"nitrate","dose_at":6,"read_at":312}`,
      `{"event":"dosed","at":6,"tube":"B","test":"nitrate","ul":100,"dilution":1}`,
      `{"event":"booked","at":12,"tube":"C","test":"nitrate","dose_at":12,"read_at":318}`,
      `{"event":"dosed","at":12,"tube":"C","test":"nitrate","ul":100,"dilution":1}`,
      `{"event":"read","at":310,"tube":"A","test":"nitrate","is_above_range":true}`,
      `{"event":"doubted","at":310,"tube":"B","test":"nitrate","after":"A"}`,
      `{"event":"wash","at":310}`,
      `{"event":"booked","at":310,"tube":"A","test":"nitrate","dose_at":320,"read_at":626}`,
      `{"event":"read","at":316,"tube":"B","test":"nitrate","is_above_range":true}`,
      `{"event":"doubted","at":316,"tube":"C","test":"nitrate","after":"B"}`,
      `{"event":"dosed","at":320,"tube":"A","test":"nitrate","ul":20,"dilution":5}`,
      `{"event":"read","at":322,"tube":"C","test":"nitrate","is_above_range":false}`,
      `{"event":"ejected","at":322,"tube":"C","drawn_ul":100,"results":{"nitrate":{"reason":"doubted_and_not_enough_sample"}}}`,
      `{"event":"wash","at":326}`,
      `{"event":"booked","at":326,"tube":"B","test":"nitrate","dose_at":336,"read_at":642}`,
      `{"event":"dosed","at":336,"tube":"B","test":"nitrate","ul":20,"dilution":5}`,
      `{"event":"read","at":630,"tube":"A","test":"nitrate","is_above_range":true}`,
      `{"event":"wash","at":630}`,
      `{"event":"booked","at":630,"tube":"A","test":"nitrate","dose_at":640,"read_at":946}`,
      `{"event":"dosed","at":640,"tube":"A","test":"nitrate","ul":5,"dilution":20}`,
      `{"event":"read","at":646,"tube":"B","test":"nitrate","is_above_range":false}`,
      `{"event":"ejected","at":646,"tube":"B","drawn_ul":120,"results":{"nitrate":{"value":1.000,"dilution":5}}}`,
      `{"event":"read","at":950,"tube":"A","test":"nitrate","is_above_range":true}`,
      `{"event":"ejected","at":950,"tube":"A","drawn_ul":125,"results":{"nitrate":{"reason":"above_range"}}}`,
    ],
  })
}

test "carryover from a tube in range isn't doubted, and a weak diluted sample can read 0"
    with scenarios {
  check_case(Case {
    setup: demo(),
    input: [
      `{"id":"A","volume_ul":600,"tests":{"nitrate":50}}`,
      `{"id":"B","volume_ul":600,"tests":{"nitrate":0.05}}`,
      `{"id":"C","volume_ul":600,"tests":{"phosphate":0.02},"at":400,"dilute":{"phosphate":40}}`,
    ],
    output: [
      `{"event":"loaded","at":0,"tube":"A","usable_ul":550}`,
      `{"event":"booked","at":0,"tube":"A","test":"nitrate","dose_at":0,"read_at":306}`,
      `{"event":"dosed","at":0,"tube":"A","test":"nitrate","ul":100,"dilution":1}`,
      `{"event":"loaded","at":0,"tube":"B","usable_ul":550}`,
      `{"event":"booked","at":6,"tube":"B","test":"nitrate","dose_at":6,"read_at":312}`,
      `{"event":"dosed","at":6,"tube":"B","test":"nitrate","ul":100,"dilution":1}`,
      `{"event":"read","at":310,"tube":"A","test":"nitrate","is_above_range":false}`,
      `{"event":"ejected","at":310,"tube":"A","drawn_ul":100,"results":{"nitrate":{"value":50.000,"dilution":1}}}`,
      `{"event":"read","at":316,"tube":"B","test":"nitrate","is_above_range":false}`,
      `{"event":"ejected","at":316,"tube":"B","drawn_ul":100,"results":{"nitrate":{"value":0.150,"dilution":1}}}`,
      `{"event":"loaded","at":400,"tube":"C","usable_ul":550}`,
      `{"event":"booked","at":400,"tube":"C","test":"phosphate","dose_at":400,"read_at":586}`,
      `{"event":"dosed","at":400,"tube":"C","test":"phosphate","ul":3,"dilution":40}`,
      `{"event":"read","at":590,"tube":"C","test":"phosphate","is_above_range":false}`,
      `{"event":"ejected","at":590,"tube":"C","drawn_ul":3,"results":{"phosphate":{"value":0.000,"dilution":40}}}`,
    ],
  })
}
