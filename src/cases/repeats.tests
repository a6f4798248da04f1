// The owner's cases of how far a tube's sample goes, and which dilution a repeat takes.
import server/scenarios
import ../helpers { demo }
import ./case { Case, check_case }

test "only whole microliters above the dead volume are usable" with scenarios {
  check_case(Case {
    setup: demo(),
    input: [
      `{"id":"A","volume_ul":109.999,"tests":{"iron":1}}`,
      `{"id":"B","volume_ul":110,"tests":{"iron":1},"at":1}`,
      `{"id":"C","volume_ul":20,"tests":{"iron":1},"at":2}`,
    ],
    output: [
      `{"event":"loaded","at":0,"tube":"A","usable_ul":59}`,
      `{"event":"ejected","at":0,"tube":"A","drawn_ul":0,"results":{"iron":{"reason":"not_enough_sample"}}}`,
      `{"event":"loaded","at":1,"tube":"B","usable_ul":60}`,
      `{"event":"booked","at":1,"tube":"B","test":"iron","dose_at":1,"read_at":67}`,
      `{"event":"dosed","at":1,"tube":"B","test":"iron","ul":60,"dilution":1}`,
      `{"event":"loaded","at":2,"tube":"C","usable_ul":0}`,
      `{"event":"ejected","at":2,"tube":"C","drawn_ul":0,"results":{"iron":{"reason":"not_enough_sample"}}}`,
      `{"event":"read","at":71,"tube":"B","test":"iron","is_above_range":false}`,
      `{"event":"ejected","at":71,"tube":"B","drawn_ul":60,"results":{"iron":{"value":1.000,"dilution":1}}}`,
    ],
  })
}

test "a repeat leaves enough for the highest dilution, which itself needs only to fit"
    with scenarios {
  check_case(Case {
    setup: demo(),
    input: [
      `{"id":"A","volume_ul":170,"tests":{"nitrate":600}}`,
      `{"id":"B","volume_ul":174,"tests":{"nitrate":60},"at":1000}`,
      `{"id":"C","volume_ul":175,"tests":{"nitrate":600},"at":2000}`,
      `{"id":"D","volume_ul":154,"tests":{"nitrate":60},"at":4000}`,
    ],
    output: [
      `{"event":"loaded","at":0,"tube":"A","usable_ul":120}`,
      `{"event":"booked","at":0,"tube":"A","test":"nitrate","dose_at":0,"read_at":306}`,
      `{"event":"dosed","at":0,"tube":"A","test":"nitrate","ul":100,"dilution":1}`,
      `{"event":"read","at":310,"tube":"A","test":"nitrate","is_above_range":true}`,
      `{"event":"wash","at":310}`,
      `{"event":"booked","at":310,"tube":"A","test":"nitrate","dose_at":320,"read_at":626}`,
      `{"event":"dosed","at":320,"tube":"A","test":"nitrate","ul":5,"dilution":20}`,
      `{"event":"read","at":630,"tube":"A","test":"nitrate","is_above_range":false}`,
      `{"event":"ejected","at":630,"tube":"A","drawn_ul":105,"results":{"nitrate":{"value":600.000,"dilution":20}}}`,
      `{"event":"loaded","at":1000,"tube":"B","usable_ul":124}`,
      `{"event":"wash","at":1000}`,
      `{"event":"booked","at":1000,"tube":"B","test":"nitrate","dose_at":1010,"read_at":1316}`,
      `{"event":"dosed","at":1010,"tube":"B","test":"nitrate","ul":100,"dilution":1}`,
      `{"event":"read","at":1320,"tube":"B","test":"nitrate","is_above_range":true}`,
      `{"event":"wash","at":1320}`,
      `{"event":"booked","at":1320,"tube":"B","test":"nitrate","dose_at":1330,"read_at":1636}`,
      `{"event":"dosed","at":1330,"tube":"B","test":"nitrate","ul":5,"dilution":20}`,
      `{"event":"read","at":1640,"tube":"B","test":"nitrate","is_above_range":false}`,
      `{"event":"ejected","at":1640,"tube":"B","drawn_ul":105,"results":{"nitrate":{"value":60.000,"dilution":20}}}`,
      `{"event":"loaded","at":2000,"tube":"C","usable_ul":125}`,
      `{"event":"wash","at":2000}`,
      `{"event":"booked","at":2000,"tube":"C","test":"nitrate","dose_at":2010,"read_at":2316}`,
      `{"event":"dosed","at":2010,"tube":"C","test":"nitrate","ul":100,"dilution":1}`,
      `{"event":"read","at":2320,"tube":"C","test":"nitrate","is_above_range":true}`,
      `{"event":"wash","at":2320}`,
      `{"event":"booked","at":2320,"tube":"C","test":"nitrate","dose_at":2330,"read_at":2636}`,
      `{"event":"dosed","at":2330,"tube":"C","test":"nitrate","ul":20,"dilution":5}`,
      `{"event":"read","at":2640,"tube":"C","test":"nitrate","is_above_range":true}`,
      `{"event":"wash","at":2640}`,
      `{"event":"booked","at":2640,"tube":"C","test":"nitrate","dose_at":2650,"read_at":2956}`,
      `{"event":"dosed","at":2650,"tube":"C","test":"nitrate","ul":5,"dilution":20}`,
      `{"event":"read","at":2960,"tube":"C","test":"nitrate","is_above_range":false}`,
      `{"event":"ejected","at":2960,"tube":"C","drawn_ul":125,"results":{"nitrate":{"value":600.000,"dilution":20}}}`,
      `{"event":"loaded","at":4000,"tube":"D","usable_ul":104}`,
      `{"event":"wash","at":4000}`,
      `{"event":"booked","at":4000,"tube":"D","test":"nitrate","dose_at":4010,"read_at":4316}`,
      `{"event":"dosed","at":4010,"tube":"D","test":"nitrate","ul":100,"dilution":1}`,
      `{"event":"read","at":4320,"tube":"D","test":"nitrate","is_above_range":true}`,
      `{"event":"ejected","at":4320,"tube":"D","drawn_ul":100,"results":{"nitrate":{"reason":"above_range_and_not_enough_sample"}}}`,
    ],
  })
}

test "it's still the mildest of the dilutions that leave enough" with scenarios {
  check_case(Case {
    setup: demo(),
    input: [
      `{"id":"A","volume_ul":202,"tests":{"phosphate":38}}`,
      `{"id":"B","volume_ul":203,"tests":{"phosphate":100},"at":1000}`,
    ],
    output: [
      `{"event":"loaded","at":0,"tube":"A","usable_ul":152}`,
      `{"event":"booked","at":0,"tube":"A","test":"phosphate","dose_at":0,"read_at":186}`,
      `{"event":"dosed","at":0,"tube":"A","test":"phosphate","ul":120,"dilution":1}`,
      `{"event":"read","at":190,"tube":"A","test":"phosphate","is_above_range":true}`,
      `{"event":"wash","at":190}`,
      `{"event":"booked","at":190,"tube":"A","test":"phosphate","dose_at":200,"read_at":386}`,
      `{"event":"dosed","at":200,"tube":"A","test":"phosphate","ul":12,"dilution":10}`,
      `{"event":"read","at":390,"tube":"A","test":"phosphate","is_above_range":false}`,
      `{"event":"ejected","at":390,"tube":"A","drawn_ul":132,"results":{"phosphate":{"value":38.000,"dilution":10}}}`,
      `{"event":"loaded","at":1000,"tube":"B","usable_ul":153}`,
      `{"event":"wash","at":1000}`,
      `{"event":"booked","at":1000,"tube":"B","test":"phosphate","dose_at":1010,"read_at":1196}`,
      `{"event":"dosed","at":1010,"tube":"B","test":"phosphate","ul":120,"dilution":1}`,
      `{"event":"read","at":1200,"tube":"B","test":"phosphate","is_above_range":true}`,
      `{"event":"wash","at":1200}`,
      `{"event":"booked","at":1200,"tube":"B","test":"phosphate","dose_at":1210,"read_at":1396}`,
      `{"event":"dosed","at":1210,"tube":"B","test":"phosphate","ul":30,"dilution":4}`,
      `{"event":"read","at":1400,"tube":"B","test":"phosphate","is_above_range":true}`,
      `{"event":"wash","at":1400}`,
      `{"event":"booked","at":1400,"tube":"B","test":"phosphate","dose_at":1410,"read_at":1596}`,
      `{"event":"dosed","at":1410,"tube":"B","test":"phosphate","ul":3,"dilution":40}`,
      `{"event":"read","at":1600,"tube":"B","test":"phosphate","is_above_range":false}`,
      `{"event":"ejected","at":1600,"tube":"B","drawn_ul":153,"results":{"phosphate":{"value":100.000,"dilution":40}}}`,
    ],
  })
}

test "one test's repeat may use what another's needed, so a fuller tube can do worse"
    with scenarios {
  check_case(Case {
    setup: demo(),
    input: [
      `{"id":"A","volume_ul":234,"tests":{"iron":30,"nitrate":600}}`,
      `{"id":"B","volume_ul":235,"tests":{"iron":30,"nitrate":600},"at":2000}`,
    ],
    output: [
      `{"event":"loaded","at":0,"tube":"A","usable_ul":184}`,
      `{"event":"booked","at":0,"tube":"A","test":"iron","dose_at":0,"read_at":66}`,
      `{"event":"dosed","at":0,"tube":"A","test":"iron","ul":60,"dilution":1}`,
      `{"event":"booked","at":6,"tube":"A","test":"nitrate","dose_at":6,"read_at":312}`,
      `{"event":"dosed","at":6,"tube":"A","test":"nitrate","ul":100,"dilution":1}`,
      `{"event":"read","at":70,"tube":"A","test":"iron","is_above_range":true}`,
      `{"event":"wash","at":70}`,
      `{"event":"booked","at":70,"tube":"A","test":"iron","dose_at":80,"read_at":146}`,
      `{"event":"dosed","at":80,"tube":"A","test":"iron","ul":5,"dilution":12}`,
      `{"event":"read","at":150,"tube":"A","test":"iron","is_above_range":false}`,
      `{"event":"read","at":316,"tube":"A","test":"nitrate","is_above_range":true}`,
      `{"event":"wash","at":316}`,
      `{"event":"booked","at":316,"tube":"A","test":"nitrate","dose_at":326,"read_at":632}`,
      `{"event":"dosed","at":326,"tube":"A","test":"nitrate","ul":5,"dilution":20}`,
      `{"event":"read","at":636,"tube":"A","test":"nitrate","is_above_range":false}`,
      `{"event":"ejected","at":636,"tube":"A","drawn_ul":170,"results":{"iron":{"value":30.000,"dilution":12},"nitrate":{"value":600.000,"dilution":20}}}`,
      `{"event":"loaded","at":2000,"tube":"B","usable_ul":185}`,
      `{"event":"wash","at":2000}`,
      `{"event":"booked","at":2000,"tube":"B","test":"iron","dose_at":2010,"read_at":2076}`,
      `{"event":"dosed","at":2010,"tube":"B","test":"iron","ul":60,"dilution":1}`,
      `{"event":"booked","at":2016,"tube":"B","test":"nitrate","dose_at":2016,"read_at":2322}`,
      `{"event":"dosed","at":2016,"tube":"B","test":"nitrate","ul":100,"dilution":1}`,
      `{"event":"read","at":2080,"tube":"B","test":"iron","is_above_range":true}`,
      `{"event":"wash","at":2080}`,
      `{"event":"booked","at":2080,"tube":"B","test":"iron","dose_at":2090,"read_at":2156}`,
      `{"event":"dosed","at":2090,"tube":"B","test":"iron","ul":20,"dilution":3}`,
      `{"event":"read","at":2160,"tube":"B","test":"iron","is_above_range":true}`,
      `{"event":"wash","at":2160}`,
      `{"event":"booked","at":2160,"tube":"B","test":"iron","dose_at":2170,"read_at":2236}`,
      `{"event":"dosed","at":2170,"tube":"B","test":"iron","ul":5,"dilution":12}`,
      `{"event":"read","at":2240,"tube":"B","test":"iron","is_above_range":false}`,
      `{"event":"read","at":2326,"tube":"B","test":"nitrate","is_above_range":true}`,
      `{"event":"ejected","at":2326,"tube":"B","drawn_ul":185,"results":{"iron":{"value":30.000,"dilution":12},"nitrate":{"reason":"above_range_and_not_enough_sample"}}}`,
    ],
  })
}
