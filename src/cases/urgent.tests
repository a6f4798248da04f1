// The owner's cases of urgent tubes and rushes.
import server/scenarios { run_command }
import ../helpers { demo, demo_json }
import ../main { with_setup }
import ../setup { Setup }
import ./case { Case, check_case }

test "urgent tubes cut in between a routine tube's tests, and one waits for the other"
    with scenarios {
  check_case(Case {
    setup: demo(),
    input: [
      `{"id":"A","volume_ul":600,"tests":{"nitrate":200,"phosphate":2}}`,
      `{"id":"S1","volume_ul":600,"tests":{"nitrate":1,"iron":0.5},"at":3,"urgent":true}`,
      `{"id":"S2","volume_ul":600,"tests":{"iron":1,"ammonium":1},"at":4,"urgent":true}`,
    ],
    output: [
      `{"event":"loaded","at":0,"tube":"A","usable_ul":550}`,
      `{"event":"booked","at":0,"tube":"A","test":"nitrate","dose_at":0,"read_at":306}`,
      `{"event":"dosed","at":0,"tube":"A","test":"nitrate","ul":100,"dilution":1}`,
      `{"event":"loaded","at":3,"tube":"S1","usable_ul":550,"urgent":true}`,
      `{"event":"loaded","at":4,"tube":"S2","usable_ul":550,"urgent":true}`,
      `{"event":"wash","at":6}`,
      `{"event":"booked","at":6,"tube":"S1","test":"nitrate","dose_at":16,"read_at":322}`,
      `{"event":"dosed","at":16,"tube":"S1","test":"nitrate","ul":100,"dilution":1}`,
      `{"event":"booked","at":22,"tube":"S1","test":"iron","dose_at":22,"read_at":88}`,
      `{"event":"dosed","at":22,"tube":"S1","test":"iron","ul":60,"dilution":1}`,
      `{"event":"booked","at":28,"tube":"S2","test":"iron","dose_at":28,"read_at":94}`,
      `{"event":"dosed","at":28,"tube":"S2","test":"iron","ul":60,"dilution":1}`,
      `{"event":"wash","at":34}`,
      `{"event":"booked","at":34,"tube":"S2","test":"ammonium","dose_at":44,"read_at":470}`,
      `{"event":"dosed","at":44,"tube":"S2","test":"ammonium","ul":80,"dilution":1}`,
      `{"event":"booked","at":50,"tube":"A","test":"phosphate","dose_at":50,"read_at":236}`,
      `{"event":"dosed","at":50,"tube":"A","test":"phosphate","ul":120,"dilution":1}`,
      `{"event":"read","at":92,"tube":"S1","test":"iron","is_above_range":false}`,
      `{"event":"result","at":92,"tube":"S1","test":"iron","value":0.500,"dilution":1}`,
      `{"event":"read","at":98,"tube":"S2","test":"iron","is_above_range":false}`,
      `{"event":"read","at":240,"tube":"A","test":"phosphate","is_above_range":false}`,
      `{"event":"read","at":310,"tube":"A","test":"nitrate","is_above_range":true}`,
      `{"event":"wash","at":310}`,
      `{"event":"booked","at":310,"tube":"A","test":"nitrate","dose_at":320,"read_at":626}`,
      `{"event":"dosed","at":320,"tube":"A","test":"nitrate","ul":20,"dilution":5}`,
      `{"event":"read","at":326,"tube":"S1","test":"nitrate","is_above_range":false}`,
      `{"event":"result","at":326,"tube":"S1","test":"nitrate","value":1.000,"dilution":1}`,
      `{"event":"result","at":326,"tube":"S2","test":"iron","value":1.001,"dilution":1}`,
      `{"event":"ejected","at":326,"tube":"S1","drawn_ul":160,"results":{"nitrate":{"value":1.000,"dilution":1},"iron":{"value":0.500,"dilution":1}}}`,
      `{"event":"read","at":474,"tube":"S2","test":"ammonium","is_above_range":false}`,
      `{"event":"result","at":474,"tube":"S2","test":"ammonium","value":1.000,"dilution":1}`,
      `{"event":"ejected","at":474,"tube":"S2","drawn_ul":140,"results":{"iron":{"value":1.001,"dilution":1},"ammonium":{"value":1.000,"dilution":1}}}`,
      `{"event":"read","at":630,"tube":"A","test":"nitrate","is_above_range":false}`,
      `{"event":"ejected","at":630,"tube":"A","drawn_ul":240,"results":{"nitrate":{"value":200.000,"dilution":5},"phosphate":{"value":2.000,"dilution":1}}}`,
    ],
  })
}

test "the four kinds of dose are booked in their order" with scenarios {
  check_case(Case {
    setup: Setup { ..demo(), dose_seconds: 30 },
    input: [
      `{"id":"S1","volume_ul":600,"tests":{"iron":6},"urgent":true}`,
      `{"id":"A","volume_ul":600,"tests":{"iron":7.5}}`,
      `{"id":"B","volume_ul":600,"tests":{"nitrate":10,"ammonium":1}}`,
      `{"id":"S2","volume_ul":600,"tests":{"nitrate":20,"ammonium":0.5,"phosphate":1},"at":70,"urgent":true}`,
    ],
    output: [
      `{"event":"loaded","at":0,"tube":"S1","usable_ul":550,"urgent":true}`,
      `{"event":"booked","at":0,"tube":"S1","test":"iron","dose_at":0,"read_at":90}`,
      `{"event":"dosed","at":0,"tube":"S1","test":"iron","ul":60,"dilution":1}`,
      `{"event":"loaded","at":0,"tube":"A","usable_ul":550}`,
      `{"event":"loaded","at":0,"tube":"B","usable_ul":550}`,
      `{"event":"booked","at":30,"tube":"A","test":"iron","dose_at":30,"read_at":120}`,
      `{"event":"dosed","at":30,"tube":"A","test":"iron","ul":60,"dilution":1}`,
      `{"event":"booked","at":60,"tube":"B","test":"nitrate","dose_at":60,"read_at":390}`,
      `{"event":"dosed","at":60,"tube":"B","test":"nitrate","ul":100,"dilution":1}`,
      `{"event":"loaded","at":70,"tube":"S2","usable_ul":550,"urgent":true}`,
      `{"event":"wash","at":90}`,
      `{"event":"booked","at":90,"tube":"S2","test":"nitrate","dose_at":100,"read_at":430}`,
      `{"event":"read","at":94,"tube":"S1","test":"iron","is_above_range":true}`,
      `{"event":"doubted","at":94,"tube":"A","test":"iron","after":"S1"}`,
      `{"event":"dosed","at":100,"tube":"S2","test":"nitrate","ul":100,"dilution":1}`,
      `{"event":"read","at":124,"tube":"A","test":"iron","is_above_range":true}`,
      `{"event":"doubted","at":124,"tube":"B","test":"nitrate","after":"A"}`,
      `{"event":"wash","at":130}`,
      `{"event":"booked","at":130,"tube":"S1","test":"iron","dose_at":140,"read_at":230}`,
      `{"event":"dosed","at":140,"tube":"S1","test":"iron","ul":20,"dilution":3}`,
      `{"event":"wash","at":170}`,
      `{"event":"booked","at":170,"tube":"S2","test":"ammonium","dose_at":180,"read_at":630}`,
      `{"event":"dosed","at":180,"tube":"S2","test":"ammonium","ul":80,"dilution":1}`,
      `{"event":"booked","at":210,"tube":"S2","test":"phosphate","dose_at":210,"read_at":420}`,
      `{"event":"dosed","at":210,"tube":"S2","test":"phosphate","ul":120,"dilution":1}`,
      `{"event":"read","at":234,"tube":"S1","test":"iron","is_above_range":false}`,
      `{"event":"result","at":234,"tube":"S1","test":"iron","value":6.000,"dilution":3}`,
      `{"event":"ejected","at":234,"tube":"S1","drawn_ul":80,"results":{"iron":{"value":6.000,"dilution":3}}}`,
      `{"event":"wash","at":240}`,
      `{"event":"booked","at":240,"tube":"A","test":"iron","dose_at":250,"read_at":340}`,
      `{"event":"dosed","at":250,"tube":"A","test":"iron","ul":20,"dilution":3}`,
      `{"event":"wash","at":280}`,
      `{"event":"booked","at":280,"tube":"B","test":"ammonium","dose_at":290,"read_at":740}`,
      `{"event":"dosed","at":290,"tube":"B","test":"ammonium","ul":80,"dilution":1}`,
      `{"event":"read","at":344,"tube":"A","test":"iron","is_above_range":false}`,
      `{"event":"ejected","at":344,"tube":"A","drawn_ul":80,"results":{"iron":{"value":7.500,"dilution":3}}}`,
      `{"event":"read","at":394,"tube":"B","test":"nitrate","is_above_range":false}`,
      `{"event":"wash","at":394}`,
      `{"event":"booked","at":394,"tube":"B","test":"nitrate","dose_at":404,"read_at":734}`,
      `{"event":"dosed","at":404,"tube":"B","test":"nitrate","ul":100,"dilution":1}`,
      `{"event":"read","at":424,"tube":"S2","test":"phosphate","is_above_range":false}`,
      `{"event":"result","at":424,"tube":"S2","test":"phosphate","value":1.000,"dilution":1}`,
      `{"event":"read","at":434,"tube":"S2","test":"nitrate","is_above_range":false}`,
      `{"event":"result","at":434,"tube":"S2","test":"nitrate","value":20.000,"dilution":1}`,
      `{"event":"read","at":634,"tube":"S2","test":"ammonium","is_above_range":false}`,
      `{"event":"result","at":634,"tube":"S2","test":"ammonium","value":0.500,"dilution":1}`,
      `{"event":"ejected","at":634,"tube":"S2","drawn_ul":300,"results":{"nitrate":{"value":20.000,"dilution":1},"ammonium":{"value":0.500,"dilution":1},"phosphate":{"value":1.000,"dilution":1}}}`,
      `{"event":"read","at":738,"tube":"B","test":"nitrate","is_above_range":false}`,
      `{"event":"read","at":744,"tube":"B","test":"ammonium","is_above_range":false}`,
      `{"event":"ejected","at":744,"tube":"B","drawn_ul":280,"results":{"nitrate":{"value":10.000,"dilution":1},"ammonium":{"value":1.000,"dilution":1}}}`,
    ],
  })
}

test "a strong urgent tube casts doubt on the next tube of either kind" with scenarios {
  check_case(Case {
    setup: demo(),
    input: [
      `{"id":"A","volume_ul":600,"tests":{"iron":1,"nitrate":10}}`,
      `{"id":"S1","volume_ul":600,"tests":{"nitrate":200},"at":2,"urgent":true}`,
      `{"id":"S2","volume_ul":600,"tests":{"nitrate":200},"at":800,"urgent":true}`,
      `{"id":"S3","volume_ul":600,"tests":{"iron":0.5},"at":801,"urgent":true}`,
    ],
    output: [
      `{"event":"loaded","at":0,"tube":"A","usable_ul":550}`,
      `{"event":"booked","at":0,"tube":"A","test":"iron","dose_at":0,"read_at":66}`,
      `{"event":"dosed","at":0,"tube":"A","test":"iron","ul":60,"dilution":1}`,
      `{"event":"loaded","at":2,"tube":"S1","usable_ul":550,"urgent":true}`,
      `{"event":"wash","at":6}`,
      `{"event":"booked","at":6,"tube":"S1","test":"nitrate","dose_at":16,"read_at":322}`,
      `{"event":"dosed","at":16,"tube":"S1","test":"nitrate","ul":100,"dilution":1}`,
      `{"event":"booked","at":22,"tube":"A","test":"nitrate","dose_at":22,"read_at":328}`,
      `{"event":"dosed","at":22,"tube":"A","test":"nitrate","ul":100,"dilution":1}`,
      `{"event":"read","at":70,"tube":"A","test":"iron","is_above_range":false}`,
      `{"event":"read","at":326,"tube":"S1","test":"nitrate","is_above_range":true}`,
      `{"event":"doubted","at":326,"tube":"A","test":"nitrate","after":"S1"}`,
      `{"event":"wash","at":326}`,
      `{"event":"booked","at":326,"tube":"S1","test":"nitrate","dose_at":336,"read_at":642}`,
      `{"event":"read","at":332,"tube":"A","test":"nitrate","is_above_range":false}`,
      `{"event":"dosed","at":336,"tube":"S1","test":"nitrate","ul":20,"dilution":5}`,
      `{"event":"wash","at":342}`,
      `{"event":"booked","at":342,"tube":"A","test":"nitrate","dose_at":352,"read_at":658}`,
      `{"event":"dosed","at":352,"tube":"A","test":"nitrate","ul":100,"dilution":1}`,
      `{"event":"read","at":646,"tube":"S1","test":"nitrate","is_above_range":false}`,
      `{"event":"result","at":646,"tube":"S1","test":"nitrate","value":200.000,"dilution":5}`,
      `{"event":"ejected","at":646,"tube":"S1","drawn_ul":120,"results":{"nitrate":{"value":200.000,"dilution":5}}}`,
      `{"event":"read","at":662,"tube":"A","test":"nitrate","is_above_range":false}`,
      `{"event":"ejected","at":662,"tube":"A","drawn_ul":260,"results":{"iron":{"value":1.000,"dilution":1},"nitrate":{"value":10.000,"dilution":1}}}`,
      `{"event":"loaded","at":800,"tube":"S2","usable_ul":550,"urgent":true}`,
      `{"event":"wash","at":800}`,
      `{"event":"booked","at":800,"tube":"S2","test":"nitrate","dose_at":810,"read_at":1116}`,
      `{"event":"loaded","at":801,"tube":"S3","usable_ul":550,"urgent":true}`,
      `{"event":"dosed","at":810,"tube":"S2","test":"nitrate","ul":100,"dilution":1}`,
      `{"event":"booked","at":816,"tube":"S3","test":"iron","dose_at":816,"read_at":882}`,
      `{"event":"dosed","at":816,"tube":"S3","test":"iron","ul":60,"dilution":1}`,
      `{"event":"read","at":886,"tube":"S3","test":"iron","is_above_range":false}`,
      `{"event":"read","at":1120,"tube":"S2","test":"nitrate","is_above_range":true}`,
      `{"event":"doubted","at":1120,"tube":"S3","test":"iron","after":"S2"}`,
      `{"event":"wash","at":1120}`,
      `{"event":"booked","at":1120,"tube":"S2","test":"nitrate","dose_at":1130,"read_at":1436}`,
      `{"event":"dosed","at":1130,"tube":"S2","test":"nitrate","ul":20,"dilution":5}`,
      `{"event":"wash","at":1136}`,
      `{"event":"booked","at":1136,"tube":"S3","test":"iron","dose_at":1146,"read_at":1212}`,
      `{"event":"dosed","at":1146,"tube":"S3","test":"iron","ul":60,"dilution":1}`,
      `{"event":"read","at":1216,"tube":"S3","test":"iron","is_above_range":false}`,
      `{"event":"result","at":1216,"tube":"S3","test":"iron","value":0.500,"dilution":1}`,
      `{"event":"ejected","at":1216,"tube":"S3","drawn_ul":120,"results":{"iron":{"value":0.500,"dilution":1}}}`,
      `{"event":"read","at":1440,"tube":"S2","test":"nitrate","is_above_range":false}`,
      `{"event":"result","at":1440,"tube":"S2","test":"nitrate","value":200.000,"dilution":5}`,
      `{"event":"ejected","at":1440,"tube":"S2","drawn_ul":120,"results":{"nitrate":{"value":200.000,"dilution":5}}}`,
    ],
  })
}

test "a place is kept for urgent tubes, and they may take the other too" with scenarios {
  check_case(Case {
    setup: Setup { ..demo(), rack_positions: 2, urgent_positions: 1 },
    input: [
      `{"id":"A","volume_ul":600,"tests":{"iron":1}}`,
      `{"id":"B","volume_ul":600,"tests":{"iron":2}}`,
      `{"id":"S1","volume_ul":600,"tests":{"phosphate":1},"at":20,"urgent":true}`,
      `{"id":"S2","volume_ul":600,"tests":{"iron":0.5},"at":30,"urgent":true}`,
    ],
    output: [
      `{"event":"loaded","at":0,"tube":"A","usable_ul":550}`,
      `{"event":"booked","at":0,"tube":"A","test":"iron","dose_at":0,"read_at":66}`,
      `{"event":"dosed","at":0,"tube":"A","test":"iron","ul":60,"dilution":1}`,
      `{"event":"loaded","at":20,"tube":"S1","usable_ul":550,"urgent":true}`,
      `{"event":"wash","at":20}`,
      `{"event":"booked","at":20,"tube":"S1","test":"phosphate","dose_at":30,"read_at":216}`,
      `{"event":"dosed","at":30,"tube":"S1","test":"phosphate","ul":120,"dilution":1}`,
      `{"event":"read","at":70,"tube":"A","test":"iron","is_above_range":false}`,
      `{"event":"ejected","at":70,"tube":"A","drawn_ul":60,"results":{"iron":{"value":1.000,"dilution":1}}}`,
      `{"event":"loaded","at":70,"tube":"S2","usable_ul":550,"urgent":true}`,
      `{"event":"wash","at":70}`,
      `{"event":"booked","at":70,"tube":"S2","test":"iron","dose_at":80,"read_at":146}`,
      `{"event":"dosed","at":80,"tube":"S2","test":"iron","ul":60,"dilution":1}`,
      `{"event":"read","at":150,"tube":"S2","test":"iron","is_above_range":false}`,
      `{"event":"result","at":150,"tube":"S2","test":"iron","value":0.500,"dilution":1}`,
      `{"event":"ejected","at":150,"tube":"S2","drawn_ul":60,"results":{"iron":{"value":0.500,"dilution":1}}}`,
      `{"event":"loaded","at":150,"tube":"B","usable_ul":550}`,
      `{"event":"booked","at":150,"tube":"B","test":"iron","dose_at":154,"read_at":220}`,
      `{"event":"dosed","at":154,"tube":"B","test":"iron","ul":60,"dilution":1}`,
      `{"event":"read","at":220,"tube":"S1","test":"phosphate","is_above_range":false}`,
      `{"event":"result","at":220,"tube":"S1","test":"phosphate","value":1.000,"dilution":1}`,
      `{"event":"ejected","at":220,"tube":"S1","drawn_ul":120,"results":{"phosphate":{"value":1.000,"dilution":1}}}`,
      `{"event":"read","at":224,"tube":"B","test":"iron","is_above_range":false}`,
      `{"event":"ejected","at":224,"tube":"B","drawn_ul":60,"results":{"iron":{"value":2.001,"dilution":1}}}`,
    ],
  })
}

test "it doesn't start if every place is kept for urgent tubes" with scenarios {
  setup = demo_json.replace(`"urgent_positions": 0`, `"urgent_positions": 12`)
  with_setup(setup, () => {
    run = run_command("setup --instant")
    expect run.exit_code == 2 and run.stdout == "" and run.stderr.contains("urgent_positions")
  })
}

test "a rushed tube goes behind an urgent one, and only a waiting routine one is rushed"
    with scenarios {
  check_case(Case {
    setup: Setup { ..demo(), rack_positions: 1 },
    input: [
      `{"id":"A","volume_ul":600,"tests":{"iron":1}}`,
      `{"id":"B","volume_ul":600,"tests":{"iron":2}}`,
      `{"id":"C","volume_ul":600,"tests":{"iron":2.5}}`,
      `{"id":"S","volume_ul":600,"tests":{"iron":0.5},"at":10,"urgent":true}`,
      `{"rush":"C","at":40}`,
      `{"rush":"A","at":41}`,
      `{"rush":"C","at":42}`,
    ],
    output: [
      `{"event":"loaded","at":0,"tube":"A","usable_ul":550}`,
      `{"event":"booked","at":0,"tube":"A","test":"iron","dose_at":0,"read_at":66}`,
      `{"event":"dosed","at":0,"tube":"A","test":"iron","ul":60,"dilution":1}`,
      `{"event":"rushed","at":40,"tube":"C"}`,
      `{"event":"rejected","at":41,"line":6,"tube":"A","reason":"no routine tube with this id is waiting"}`,
      `{"event":"rejected","at":42,"line":7,"tube":"C","reason":"no routine tube with this id is waiting"}`,
      `{"event":"read","at":70,"tube":"A","test":"iron","is_above_range":false}`,
      `{"event":"ejected","at":70,"tube":"A","drawn_ul":60,"results":{"iron":{"value":1.000,"dilution":1}}}`,
      `{"event":"loaded","at":70,"tube":"S","usable_ul":550,"urgent":true}`,
      `{"event":"wash","at":70}`,
      `{"event":"booked","at":70,"tube":"S","test":"iron","dose_at":80,"read_at":146}`,
      `{"event":"dosed","at":80,"tube":"S","test":"iron","ul":60,"dilution":1}`,
      `{"event":"read","at":150,"tube":"S","test":"iron","is_above_range":false}`,
      `{"event":"result","at":150,"tube":"S","test":"iron","value":0.500,"dilution":1}`,
      `{"event":"ejected","at":150,"tube":"S","drawn_ul":60,"results":{"iron":{"value":0.500,"dilution":1}}}`,
      `{"event":"loaded","at":150,"tube":"C","usable_ul":550,"urgent":true}`,
      `{"event":"booked","at":150,"tube":"C","test":"iron","dose_at":150,"read_at":216}`,
      `{"event":"dosed","at":150,"tube":"C","test":"iron","ul":60,"dilution":1}`,
      `{"event":"read","at":220,"tube":"C","test":"iron","is_above_range":false}`,
      `{"event":"result","at":220,"tube":"C","test":"iron","value":2.501,"dilution":1}`,
      `{"event":"ejected","at":220,"tube":"C","drawn_ul":60,"results":{"iron":{"value":2.501,"dilution":1}}}`,
      `{"event":"loaded","at":220,"tube":"B","usable_ul":550}`,
      `{"event":"booked","at":220,"tube":"B","test":"iron","dose_at":220,"read_at":286}`,
      `{"event":"dosed","at":220,"tube":"B","test":"iron","ul":60,"dilution":1}`,
      `{"event":"read","at":290,"tube":"B","test":"iron","is_above_range":false}`,
      `{"event":"ejected","at":290,"tube":"B","drawn_ul":60,"results":{"iron":{"value":2.005,"dilution":1}}}`,
    ],
    exit_code: 1,
  })
}
