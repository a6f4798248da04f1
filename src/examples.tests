// The owner's examples, each with all that a replay prints.
import ./helpers { demo }
import ./setup { Setup }

pub data Example { setup: Setup, input: List<Text>, exit_code: Int, output: List<Text> }

pub fn urgent_examples() -> List<Example> {
  [
    // Urgent tubes cut in between a routine tube's tests, and the second waits to hear of the
    // first.
    Example {
      setup: demo(),
      input: [
        `{"id":"A","volume_ul":600,"tests":{"nitrate":200,"phosphate":2}}`,
        `{"id":"S1","volume_ul":600,"tests":{"nitrate":1,"iron":0.5},"at":3,"urgent":true}`,
        `{"id":"S2","volume_ul":600,"tests":{"iron":1,"ammonium":1},"at":4,"urgent":true}`,
      ],
      exit_code: 0,
      output: [
        `{"event":"loaded","at":0,"tube":"A","usable_ul":550}`,
        `{"event":"booked","at":0,"tube":"A","test":"nitrate","dose_at":0,"read_at":306}`,
        `{"event":"dosed","at":0,"tube":"A","test":"nitrate","ul":100,"dilution":1}`,
        `{"event":"loaded","at":3,"tube":"S1","usable_ul":550,"urgent":true}`,
        `{"event":"loaded","at":4,"tube":"S2","usable_ul":550,"urgent":true}`,
        `{"event":"wash","at":6}`,
        `{"event":"booked","at":6,"tube":"S1","test":"nitrate","dose_at":16,"read_at":322}`,
        `{"event":"dosed","at":16,"tube":"S1","test":"nitrate","ul":100,"dilution":1}`,
        `{"event":"booked","at":22,"tube":"S1","test":"iron","dose_at":22,"read_at":88}`,
        `{"event":"dosed","at":22,"tube":"S1","test":"iron","ul":60,"dilution":1}`,
        `{"event":"booked","at":28,"tube":"S2","test":"iron","dose_at":28,"read_at":94}`,
        `{"event":"dosed","at":28,"tube":"S2","test":"iron","ul":60,"dilution":1}`,
        `{"event":"wash","at":34}`,
        `{"event":"booked","at":34,"tube":"S2","test":"ammonium","dose_at":44,"read_at":470}`,
        `{"event":"dosed","at":44,"tube":"S2","test":"ammonium","ul":80,"dilution":1}`,
        `{"event":"booked","at":50,"tube":"A","test":"phosphate","dose_at":50,"read_at":236}`,
        `{"event":"dosed","at":50,"tube":"A","test":"phosphate","ul":120,"dilution":1}`,
        `{"event":"read","at":92,"tube":"S1","test":"iron","is_above_range":false}`,
        `{"event":"result","at":92,"tube":"S1","test":"iron","value":0.500,"dilution":1}`,
        `{"event":"read","at":98,"tube":"S2","test":"iron","is_above_range":false}`,
        `{"event":"read","at":240,"tube":"A","test":"phosphate","is_above_range":false}`,
        `{"event":"read","at":310,"tube":"A","test":"nitrate","is_above_range":true}`,
        `{"event":"wash","at":310}`,
        `{"event":"booked","at":310,"tube":"A","test":"nitrate","dose_at":320,"read_at":626}`,
        `{"event":"dosed","at":320,"tube":"A","test":"nitrate","ul":20,"dilution":5}`,
        `{"event":"read","at":326,"tube":"S1","test":"nitrate","is_above_range":false}`,
        `{"event":"result","at":326,"tube":"S1","test":"nitrate","value":1.000,"dilution":1}`,
        `{"event":"result","at":326,"tube":"S2","test":"iron","value":1.001,"dilution":1}`,
        `{"event":"ejected","at":326,"tube":"S1","drawn_ul":160,"results":{"nitrate":{"value":1.000,"dilution":1},"iron":{"value":0.500,"dilution":1}}}`,
        `{"event":"read","at":474,"tube":"S2","test":"ammonium","is_above_range":false}`,
        `{"event":"result","at":474,"tube":"S2","test":"ammonium","value":1.000,"dilution":1}`,
        `{"event":"ejected","at":474,"tube":"S2","drawn_ul":140,"results":{"iron":{"value":1.001,"dilution":1},"ammonium":{"value":1.000,"dilution":1}}}`,
        `{"event":"read","at":630,"tube":"A","test":"nitrate","is_above_range":false}`,
        `{"event":"ejected","at":630,"tube":"A","drawn_ul":240,"results":{"nitrate":{"value":200.000,"dilution":5},"phosphate":{"value":2.000,"dilution":1}}}`,
      ],
    },
    // A tube that's waiting holds up neither a bad line nor an urgent one.
    Example {
      setup: Setup { ..demo(), rack_positions: 1 },
      input: [
        `{"id":"A","volume_ul":600,"tests":{"iron":1}}`,
        `{"id":"B","volume_ul":600,"tests":{"iron":2},"urgent":false}`,
        `{"id":"X","volume_ul":600,"tests":{}}`,
        `{"id":"S","volume_ul":600,"tests":{"iron":0.5},"at":20,"urgent":true}`,
      ],
      exit_code: 1,
      output: [
        `{"event":"loaded","at":0,"tube":"A","usable_ul":550}`,
        `{"event":"booked","at":0,"tube":"A","test":"iron","dose_at":0,"read_at":66}`,
        `{"event":"dosed","at":0,"tube":"A","test":"iron","ul":60,"dilution":1}`,
        `{"event":"rejected","at":0,"line":3,"reason":"a tube needs at least one test"}`,
        `{"event":"read","at":70,"tube":"A","test":"iron","is_above_range":false}`,
        `{"event":"ejected","at":70,"tube":"A","drawn_ul":60,"results":{"iron":{"value":1.000,"dilution":1}}}`,
        `{"event":"loaded","at":70,"tube":"S","usable_ul":550,"urgent":true}`,
        `{"event":"wash","at":70}`,
        `{"event":"booked","at":70,"tube":"S","test":"iron","dose_at":80,"read_at":146}`,
        `{"event":"dosed","at":80,"tube":"S","test":"iron","ul":60,"dilution":1}`,
        `{"event":"read","at":150,"tube":"S","test":"iron","is_above_range":false}`,
        `{"event":"result","at":150,"tube":"S","test":"iron","value":0.500,"dilution":1}`,
        `{"event":"ejected","at":150,"tube":"S","drawn_ul":60,"results":{"iron":{"value":0.500,"dilution":1}}}`,
        `{"event":"loaded","at":150,"tube":"B","usable_ul":550}`,
        `{"event":"booked","at":150,"tube":"B","test":"iron","dose_at":150,"read_at":216}`,
        `{"event":"dosed","at":150,"tube":"B","test":"iron","ul":60,"dilution":1}`,
        `{"event":"read","at":220,"tube":"B","test":"iron","is_above_range":false}`,
        `{"event":"ejected","at":220,"tube":"B","drawn_ul":60,"results":{"iron":{"value":2.001,"dilution":1}}}`,
      ],
    },
    // A place is kept for urgent tubes, and they may take the other too.
    Example {
      setup: Setup { ..demo(), rack_positions: 2, urgent_positions: 1 },
      input: [
        `{"id":"A","volume_ul":600,"tests":{"iron":1}}`,
        `{"id":"B","volume_ul":600,"tests":{"iron":2}}`,
        `{"id":"S1","volume_ul":600,"tests":{"phosphate":1},"at":20,"urgent":true}`,
        `{"id":"S2","volume_ul":600,"tests":{"iron":0.5},"at":30,"urgent":true}`,
      ],
      exit_code: 0,
      output: [
        `{"event":"loaded","at":0,"tube":"A","usable_ul":550}`,
        `{"event":"booked","at":0,"tube":"A","test":"iron","dose_at":0,"read_at":66}`,
        `{"event":"dosed","at":0,"tube":"A","test":"iron","ul":60,"dilution":1}`,
        `{"event":"loaded","at":20,"tube":"S1","usable_ul":550,"urgent":true}`,
        `{"event":"wash","at":20}`,
        `{"event":"booked","at":20,"tube":"S1","test":"phosphate","dose_at":30,"read_at":216}`,
        `{"event":"dosed","at":30,"tube":"S1","test":"phosphate","ul":120,"dilution":1}`,
        `{"event":"read","at":70,"tube":"A","test":"iron","is_above_range":false}`,
        `{"event":"ejected","at":70,"tube":"A","drawn_ul":60,"results":{"iron":{"value":1.000,"dilution":1}}}`,
        `{"event":"loaded","at":70,"tube":"S2","usable_ul":550,"urgent":true}`,
        `{"event":"wash","at":70}`,
        `{"event":"booked","at":70,"tube":"S2","test":"iron","dose_at":80,"read_at":146}`,
        `{"event":"dosed","at":80,"tube":"S2","test":"iron","ul":60,"dilution":1}`,
        `{"event":"read","at":150,"tube":"S2","test":"iron","is_above_range":false}`,
        `{"event":"result","at":150,"tube":"S2","test":"iron","value":0.500,"dilution":1}`,
        `{"event":"ejected","at":150,"tube":"S2","drawn_ul":60,"results":{"iron":{"value":0.500,"dilution":1}}}`,
        `{"event":"loaded","at":150,"tube":"B","usable_ul":550}`,
        `{"event":"booked","at":150,"tube":"B","test":"iron","dose_at":154,"read_at":220}`,
        `{"event":"dosed","at":154,"tube":"B","test":"iron","ul":60,"dilution":1}`,
        `{"event":"read","at":220,"tube":"S1","test":"phosphate","is_above_range":false}`,
        `{"event":"result","at":220,"tube":"S1","test":"phosphate","value":1.000,"dilution":1}`,
        `{"event":"ejected","at":220,"tube":"S1","drawn_ul":120,"results":{"phosphate":{"value":1.000,"dilution":1}}}`,
        `{"event":"read","at":224,"tube":"B","test":"iron","is_above_range":false}`,
        `{"event":"ejected","at":224,"tube":"B","drawn_ul":60,"results":{"iron":{"value":2.001,"dilution":1}}}`,
      ],
    },
    // A rushed tube goes behind an urgent one. It can't be rushed again, and nor can one on the
    // rack.
    Example {
      setup: Setup { ..demo(), rack_positions: 1 },
      input: [
        `{"id":"A","volume_ul":600,"tests":{"iron":1}}`,
        `{"id":"B","volume_ul":600,"tests":{"iron":2}}`,
        `{"id":"C","volume_ul":600,"tests":{"iron":2.5}}`,
        `{"id":"S","volume_ul":600,"tests":{"iron":0.5},"at":10,"urgent":true}`,
        `{"rush":"C","at":40}`,
        `{"rush":"A","at":41}`,
        `{"rush":"C","at":42}`,
      ],
      exit_code: 1,
      output: [
        `{"event":"loaded","at":0,"tube":"A","usable_ul":550}`,
        `{"event":"booked","at":0,"tube":"A","test":"iron","dose_at":0,"read_at":66}`,
        `{"event":"dosed","at":0,"tube":"A","test":"iron","ul":60,"dilution":1}`,
        `{"event":"rushed","at":40,"tube":"C"}`,
        `{"event":"rejected","at":41,"line":6,"tube":"A","reason":"no routine tube with this id is waiting"}`,
        `{"event":"rejected","at":42,"line":7,"tube":"C","reason":"no routine tube with this id is waiting"}`,
        `{"event":"read","at":70,"tube":"A","test":"iron","is_above_range":false}`,
        `{"event":"ejected","at":70,"tube":"A","drawn_ul":60,"results":{"iron":{"value":1.000,"dilution":1}}}`,
        `{"event":"loaded","at":70,"tube":"S","usable_ul":550,"urgent":true}`,
        `{"event":"wash","at":70}`,
        `{"event":"booked","at":70,"tube":"S","test":"iron","dose_at":80,"read_at":146}`,
        `{"event":"dosed","at":80,"tube":"S","test":"iron","ul":60,"dilution":1}`,
        `{"event":"read","at":150,"tube":"S","test":"iron","is_above_range":false}`,
        `{"event":"result","at":150,"tube":"S","test":"iron","value":0.500,"dilution":1}`,
        `{"event":"ejected","at":150,"tube":"S","drawn_ul":60,"results":{"iron":{"value":0.500,"dilution":1}}}`,
        `{"event":"loaded","at":150,"tube":"C","usable_ul":550,"urgent":true}`,
        `{"event":"booked","at":150,"tube":"C","test":"iron","dose_at":150,"read_at":216}`,
        `{"event":"dosed","at":150,"tube":"C","test":"iron","ul":60,"dilution":1}`,
        `{"event":"read","at":220,"tube":"C","test":"iron","is_above_range":false}`,
        `{"event":"result","at":220,"tube":"C","test":"iron","value":2.501,"dilution":1}`,
        `{"event":"ejected","at":220,"tube":"C","drawn_ul":60,"results":{"iron":{"value":2.501,"dilution":1}}}`,
        `{"event":"loaded","at":220,"tube":"B","usable_ul":550}`,
        `{"event":"booked","at":220,"tube":"B","test":"iron","dose_at":220,"read_at":286}`,
        `{"event":"dosed","at":220,"tube":"B","test":"iron","ul":60,"dilution":1}`,
        `{"event":"read","at":290,"tube":"B","test":"iron","is_above_range":false}`,
        `{"event":"ejected","at":290,"tube":"B","drawn_ul":60,"results":{"iron":{"value":2.005,"dilution":1}}}`,
      ],
    },
    // The four kinds of dose are booked in their order.
    Example {
      setup: Setup { ..demo(), dose_seconds: 30 },
      input: [
        `{"id":"S1","volume_ul":600,"tests":{"iron":6},"urgent":true}`,
        `{"id":"A","volume_ul":600,"tests":{"iron":7.5}}`,
        `{"id":"B","volume_ul":600,"tests":{"nitrate":10,"ammonium":1}}`,
        `{"id":"S2","volume_ul":600,"tests":{"nitrate":20,"ammonium":0.5,"phosphate":1},"at":70,"urgent":true}`,
      ],
      exit_code: 0,
      output: [
        `{"event":"loaded","at":0,"tube":"S1","usable_ul":550,"urgent":true}`,
        `{"event":"booked","at":0,"tube":"S1","test":"iron","dose_at":0,"read_at":90}`,
        `{"event":"dosed","at":0,"tube":"S1","test":"iron","ul":60,"dilution":1}`,
        `{"event":"loaded","at":0,"tube":"A","usable_ul":550}`,
        `{"event":"loaded","at":0,"tube":"B","usable_ul":550}`,
        `{"event":"booked","at":30,"tube":"A","test":"iron","dose_at":30,"read_at":120}`,
        `{"event":"dosed","at":30,"tube":"A","test":"iron","ul":60,"dilution":1}`,
        `{"event":"booked","at":60,"tube":"B","test":"nitrate","dose_at":60,"read_at":390}`,
        `{"event":"dosed","at":60,"tube":"B","test":"nitrate","ul":100,"dilution":1}`,
        `{"event":"loaded","at":70,"tube":"S2","usable_ul":550,"urgent":true}`,
        `{"event":"wash","at":90}`,
        `{"event":"booked","at":90,"tube":"S2","test":"nitrate","dose_at":100,"read_at":430}`,
        `{"event":"read","at":94,"tube":"S1","test":"iron","is_above_range":true}`,
        `{"event":"doubted","at":94,"tube":"A","test":"iron","after":"S1"}`,
        `{"event":"dosed","at":100,"tube":"S2","test":"nitrate","ul":100,"dilution":1}`,
        `{"event":"read","at":124,"tube":"A","test":"iron","is_above_range":true}`,
        `{"event":"doubted","at":124,"tube":"B","test":"nitrate","after":"A"}`,
        `{"event":"wash","at":130}`,
        `{"event":"booked","at":130,"tube":"S1","test":"iron","dose_at":140,"read_at":230}`,
        `{"event":"dosed","at":140,"tube":"S1","test":"iron","ul":20,"dilution":3}`,
        `{"event":"wash","at":170}`,
        `{"event":"booked","at":170,"tube":"S2","test":"ammonium","dose_at":180,"read_at":630}`,
        `{"event":"dosed","at":180,"tube":"S2","test":"ammonium","ul":80,"dilution":1}`,
        `{"event":"booked","at":210,"tube":"S2","test":"phosphate","dose_at":210,"read_at":420}`,
        `{"event":"dosed","at":210,"tube":"S2","test":"phosphate","ul":120,"dilution":1}`,
        `{"event":"read","at":234,"tube":"S1","test":"iron","is_above_range":false}`,
        `{"event":"result","at":234,"tube":"S1","test":"iron","value":6.000,"dilution":3}`,
        `{"event":"ejected","at":234,"tube":"S1","drawn_ul":80,"results":{"iron":{"value":6.000,"dilution":3}}}`,
        `{"event":"wash","at":240}`,
        `{"event":"booked","at":240,"tube":"A","test":"iron","dose_at":250,"read_at":340}`,
        `{"event":"dosed","at":250,"tube":"A","test":"iron","ul":20,"dilution":3}`,
        `{"event":"wash","at":280}`,
        `{"event":"booked","at":280,"tube":"B","test":"ammonium","dose_at":290,"read_at":740}`,
        `{"event":"dosed","at":290,"tube":"B","test":"ammonium","ul":80,"dilution":1}`,
        `{"event":"read","at":344,"tube":"A","test":"iron","is_above_range":false}`,
        `{"event":"ejected","at":344,"tube":"A","drawn_ul":80,"results":{"iron":{"value":7.500,"dilution":3}}}`,
        `{"event":"read","at":394,"tube":"B","test":"nitrate","is_above_range":false}`,
        `{"event":"wash","at":394}`,
        `{"event":"booked","at":394,"tube":"B","test":"nitrate","dose_at":404,"read_at":734}`,
        `{"event":"dosed","at":404,"tube":"B","test":"nitrate","ul":100,"dilution":1}`,
        `{"event":"read","at":424,"tube":"S2","test":"phosphate","is_above_range":false}`,
        `{"event":"result","at":424,"tube":"S2","test":"phosphate","value":1.000,"dilution":1}`,
        `{"event":"read","at":434,"tube":"S2","test":"nitrate","is_above_range":false}`,
        `{"event":"result","at":434,"tube":"S2","test":"nitrate","value":20.000,"dilution":1}`,
        `{"event":"read","at":634,"tube":"S2","test":"ammonium","is_above_range":false}`,
        `{"event":"result","at":634,"tube":"S2","test":"ammonium","value":0.500,"dilution":1}`,
        `{"event":"ejected","at":634,"tube":"S2","drawn_ul":300,"results":{"nitrate":{"value":20.000,"dilution":1},"ammonium":{"value":0.500,"dilution":1},"phosphate":{"value":1.000,"dilution":1}}}`,
        `{"event":"read","at":738,"tube":"B","test":"nitrate","is_above_range":false}`,
        `{"event":"read","at":744,"tube":"B","test":"ammonium","is_above_range":false}`,
        `{"event":"ejected","at":744,"tube":"B","drawn_ul":280,"results":{"nitrate":{"value":10.000,"dilution":1},"ammonium":{"value":1.000,"dilution":1}}}`,
      ],
    },
    // A strong urgent tube casts doubt on the next tube of either kind.
    Example {
      setup: demo(),
      input: [
        `{"id":"A","volume_ul":600,"tests":{"iron":1,"nitrate":10}}`,
        `{"id":"S1","volume_ul":600,"tests":{"nitrate":200},"at":2,"urgent":true}`,
        `{"id":"S2","volume_ul":600,"tests":{"nitrate":200},"at":800,"urgent":true}`,
        `{"id":"S3","volume_ul":600,"tests":{"iron":0.5},"at":801,"urgent":true}`,
      ],
      exit_code: 0,
      output: [
        `{"event":"loaded","at":0,"tube":"A","usable_ul":550}`,
        `{"event":"booked","at":0,"tube":"A","test":"iron","dose_at":0,"read_at":66}`,
        `{"event":"dosed","at":0,"tube":"A","test":"iron","ul":60,"dilution":1}`,
        `{"event":"loaded","at":2,"tube":"S1","usable_ul":550,"urgent":true}`,
        `{"event":"wash","at":6}`,
        `{"event":"booked","at":6,"tube":"S1","test":"nitrate","dose_at":16,"read_at":322}`,
        `{"event":"dosed","at":16,"tube":"S1","test":"nitrate","ul":100,"dilution":1}`,
        `{"event":"booked","at":22,"tube":"A","test":"nitrate","dose_at":22,"read_at":328}`,
        `{"event":"dosed","at":22,"tube":"A","test":"nitrate","ul":100,"dilution":1}`,
        `{"event":"read","at":70,"tube":"A","test":"iron","is_above_range":false}`,
        `{"event":"read","at":326,"tube":"S1","test":"nitrate","is_above_range":true}`,
        `{"event":"doubted","at":326,"tube":"A","test":"nitrate","after":"S1"}`,
        `{"event":"wash","at":326}`,
        `{"event":"booked","at":326,"tube":"S1","test":"nitrate","dose_at":336,"read_at":642}`,
        `{"event":"read","at":332,"tube":"A","test":"nitrate","is_above_range":false}`,
        `{"event":"dosed","at":336,"tube":"S1","test":"nitrate","ul":20,"dilution":5}`,
        `{"event":"wash","at":342}`,
        `{"event":"booked","at":342,"tube":"A","test":"nitrate","dose_at":352,"read_at":658}`,
        `{"event":"dosed","at":352,"tube":"A","test":"nitrate","ul":100,"dilution":1}`,
        `{"event":"read","at":646,"tube":"S1","test":"nitrate","is_above_range":false}`,
        `{"event":"result","at":646,"tube":"S1","test":"nitrate","value":200.000,"dilution":5}`,
        `{"event":"ejected","at":646,"tube":"S1","drawn_ul":120,"results":{"nitrate":{"value":200.000,"dilution":5}}}`,
        `{"event":"read","at":662,"tube":"A","test":"nitrate","is_above_range":false}`,
        `{"event":"ejected","at":662,"tube":"A","drawn_ul":260,"results":{"iron":{"value":1.000,"dilution":1},"nitrate":{"value":10.000,"dilution":1}}}`,
        `{"event":"loaded","at":800,"tube":"S2","usable_ul":550,"urgent":true}`,
        `{"event":"wash","at":800}`,
        `{"event":"booked","at":800,"tube":"S2","test":"nitrate","dose_at":810,"read_at":1116}`,
        `{"event":"loaded","at":801,"tube":"S3","usable_ul":550,"urgent":true}`,
        `{"event":"dosed","at":810,"tube":"S2","test":"nitrate","ul":100,"dilution":1}`,
        `{"event":"booked","at":816,"tube":"S3","test":"iron","dose_at":816,"read_at":882}`,
        `{"event":"dosed","at":816,"tube":"S3","test":"iron","ul":60,"dilution":1}`,
        `{"event":"read","at":886,"tube":"S3","test":"iron","is_above_range":false}`,
        `{"event":"read","at":1120,"tube":"S2","test":"nitrate","is_above_range":true}`,
        `{"event":"doubted","at":1120,"tube":"S3","test":"iron","after":"S2"}`,
        `{"event":"wash","at":1120}`,
        `{"event":"booked","at":1120,"tube":"S2","test":"nitrate","dose_at":1130,"read_at":1436}`,
        `{"event":"dosed","at":1130,"tube":"S2","test":"nitrate","ul":20,"dilution":5}`,
        `{"event":"wash","at":1136}`,
        `{"event":"booked","at":1136,"tube":"S3","test":"iron","dose_at":1146,"read_at":1212}`,
        `{"event":"dosed","at":1146,"tube":"S3","test":"iron","ul":60,"dilution":1}`,
        `{"event":"read","at":1216,"tube":"S3","test":"iron","is_above_range":false}`,
        `{"event":"result","at":1216,"tube":"S3","test":"iron","value":0.500,"dilution":1}`,
        `{"event":"ejected","at":1216,"tube":"S3","drawn_ul":120,"results":{"iron":{"value":0.500,"dilution":1}}}`,
        `{"event":"read","at":1440,"tube":"S2","test":"nitrate","is_above_range":false}`,
        `{"event":"result","at":1440,"tube":"S2","test":"nitrate","value":200.000,"dilution":5}`,
        `{"event":"ejected","at":1440,"tube":"S2","drawn_ul":120,"results":{"nitrate":{"value":200.000,"dilution":5}}}`,
      ],
    },
    // An urgent tube is rejected if its id is on the rack, and tests that aren't run are printed
    // first.
    Example {
      setup: demo(),
      input: [
        `{"id":"A","volume_ul":600,"tests":{"iron":1}}`,
        `{"id":"A","volume_ul":600,"tests":{"iron":2},"at":1,"urgent":true}`,
        `{"id":"S","volume_ul":150,"tests":{"lead":1,"iron":0.5,"nitrate":5},"at":100,"urgent":true}`,
      ],
      exit_code: 1,
      output: [
        `{"event":"loaded","at":0,"tube":"A","usable_ul":550}`,
        `{"event":"booked","at":0,"tube":"A","test":"iron","dose_at":0,"read_at":66}`,
        `{"event":"dosed","at":0,"tube":"A","test":"iron","ul":60,"dilution":1}`,
        `{"event":"rejected","at":1,"line":2,"tube":"A","reason":"a tube with this id is still on the rack"}`,
        `{"event":"read","at":70,"tube":"A","test":"iron","is_above_range":false}`,
        `{"event":"ejected","at":70,"tube":"A","drawn_ul":60,"results":{"iron":{"value":1.000,"dilution":1}}}`,
        `{"event":"loaded","at":100,"tube":"S","usable_ul":100,"urgent":true}`,
        `{"event":"result","at":100,"tube":"S","test":"lead","reason":"unknown_test"}`,
        `{"event":"result","at":100,"tube":"S","test":"nitrate","reason":"not_enough_sample"}`,
        `{"event":"wash","at":100}`,
        `{"event":"booked","at":100,"tube":"S","test":"iron","dose_at":110,"read_at":176}`,
        `{"event":"dosed","at":110,"tube":"S","test":"iron","ul":60,"dilution":1}`,
        `{"event":"read","at":180,"tube":"S","test":"iron","is_above_range":false}`,
        `{"event":"result","at":180,"tube":"S","test":"iron","value":0.500,"dilution":1}`,
        `{"event":"ejected","at":180,"tube":"S","drawn_ul":60,"results":{"lead":{"reason":"unknown_test"},"iron":{"value":0.500,"dilution":1},"nitrate":{"reason":"not_enough_sample"}}}`,
      ],
    },
  ]
}

pub fn dilution_examples() -> List<Example> {
  [
    // One reaction does for a sample that's known to be strong.
    Example {
      setup: demo(),
      input: [`{"id":"outfall","volume_ul":500,"tests":{"nitrate":400},"dilute":{"nitrate":20}}`],
      exit_code: 0,
      output: [
        `{"event":"loaded","at":0,"tube":"outfall","usable_ul":450}`,
        `{"event":"booked","at":0,"tube":"outfall","test":"nitrate","dose_at":0,"read_at":306}`,
        `{"event":"dosed","at":0,"tube":"outfall","test":"nitrate","ul":5,"dilution":20}`,
        `{"event":"read","at":310,"tube":"outfall","test":"nitrate","is_above_range":false}`,
        `{"event":"ejected","at":310,"tube":"outfall","drawn_ul":5,"results":{"nitrate":{"value":400.000,"dilution":20}}}`,
      ],
    },
    // A diluted first attempt takes its usual turn with no wash, and 1 is undiluted.
    Example {
      setup: demo(),
      input: [
        `{"id":"river","volume_ul":500,"tests":{"nitrate":10}}`,
        `{"id":"outfall","volume_ul":500,"tests":{"nitrate":120,"phosphate":2},"dilute":{"nitrate":5,"phosphate":1}}`,
      ],
      exit_code: 0,
      output: [
        `{"event":"loaded","at":0,"tube":"river","usable_ul":450}`,
        `{"event":"booked","at":0,"tube":"river","test":"nitrate","dose_at":0,"read_at":306}`,
        `{"event":"dosed","at":0,"tube":"river","test":"nitrate","ul":100,"dilution":1}`,
        `{"event":"loaded","at":0,"tube":"outfall","usable_ul":450}`,
        `{"event":"booked","at":6,"tube":"outfall","test":"nitrate","dose_at":6,"read_at":312}`,
        `{"event":"dosed","at":6,"tube":"outfall","test":"nitrate","ul":20,"dilution":5}`,
        `{"event":"booked","at":12,"tube":"outfall","test":"phosphate","dose_at":12,"read_at":198}`,
        `{"event":"dosed","at":12,"tube":"outfall","test":"phosphate","ul":120,"dilution":1}`,
        `{"event":"read","at":202,"tube":"outfall","test":"phosphate","is_above_range":false}`,
        `{"event":"read","at":310,"tube":"river","test":"nitrate","is_above_range":false}`,
        `{"event":"ejected","at":310,"tube":"river","drawn_ul":100,"results":{"nitrate":{"value":10.000,"dilution":1}}}`,
        `{"event":"read","at":316,"tube":"outfall","test":"nitrate","is_above_range":false}`,
        `{"event":"ejected","at":316,"tube":"outfall","drawn_ul":140,"results":{"nitrate":{"value":120.020,"dilution":5},"phosphate":{"value":2.000,"dilution":1}}}`,
      ],
    },
    // A reading above the range goes on to a further dilution, or gets its reason.
    Example {
      setup: demo(),
      input: [
        `{"id":"slurry","volume_ul":500,"tests":{"nitrate":400,"iron":50},"dilute":{"nitrate":5,"iron":12}}`,
      ],
      exit_code: 0,
      output: [
        `{"event":"loaded","at":0,"tube":"slurry","usable_ul":450}`,
        `{"event":"booked","at":0,"tube":"slurry","test":"nitrate","dose_at":0,"read_at":306}`,
        `{"event":"dosed","at":0,"tube":"slurry","test":"nitrate","ul":20,"dilution":5}`,
        `{"event":"booked","at":6,"tube":"slurry","test":"iron","dose_at":6,"read_at":72}`,
        `{"event":"dosed","at":6,"tube":"slurry","test":"iron","ul":5,"dilution":12}`,
        `{"event":"read","at":76,"tube":"slurry","test":"iron","is_above_range":true}`,
        `{"event":"read","at":310,"tube":"slurry","test":"nitrate","is_above_range":true}`,
        `{"event":"wash","at":310}`,
        `{"event":"booked","at":310,"tube":"slurry","test":"nitrate","dose_at":320,"read_at":626}`,
        `{"event":"dosed","at":320,"tube":"slurry","test":"nitrate","ul":5,"dilution":20}`,
        `{"event":"read","at":630,"tube":"slurry","test":"nitrate","is_above_range":false}`,
        `{"event":"ejected","at":630,"tube":"slurry","drawn_ul":30,"results":{"nitrate":{"value":400.000,"dilution":20},"iron":{"reason":"above_range"}}}`,
      ],
    },
    // Only the smaller draw has to fit, and no other dilution is tried.
    Example {
      setup: demo(),
      input: [
        `{"id":"drop","volume_ul":60,"tests":{"phosphate":20,"nitrate":0.534},"dilute":{"phosphate":10,"nitrate":20}}`,
      ],
      exit_code: 0,
      output: [
        `{"event":"loaded","at":0,"tube":"drop","usable_ul":10}`,
        `{"event":"booked","at":0,"tube":"drop","test":"nitrate","dose_at":0,"read_at":306}`,
        `{"event":"dosed","at":0,"tube":"drop","test":"nitrate","ul":5,"dilution":20}`,
        `{"event":"read","at":310,"tube":"drop","test":"nitrate","is_above_range":false}`,
        `{"event":"ejected","at":310,"tube":"drop","drawn_ul":5,"results":{"phosphate":{"reason":"not_enough_sample"},"nitrate":{"value":0.540,"dilution":20}}}`,
      ],
    },
    // A doubted test is repeated at its starting dilution.
    Example {
      setup: demo(),
      input: [
        `{"id":"rust","volume_ul":500,"tests":{"iron":6}}`,
        `{"id":"B","volume_ul":500,"tests":{"nitrate":30},"dilute":{"nitrate":5}}`,
      ],
      exit_code: 0,
      output: [
        `{"event":"loaded","at":0,"tube":"rust","usable_ul":450}`,
        `{"event":"booked","at":0,"tube":"rust","test":"iron","dose_at":0,"read_at":66}`,
        `{"event":"dosed","at":0,"tube":"rust","test":"iron","ul":60,"dilution":1}`,
        `{"event":"loaded","at":0,"tube":"B","usable_ul":450}`,
        `{"event":"booked","at":6,"tube":"B","test":"nitrate","dose_at":6,"read_at":312}`,
        `{"event":"dosed","at":6,"tube":"B","test":"nitrate","ul":20,"dilution":5}`,
        `{"event":"read","at":70,"tube":"rust","test":"iron","is_above_range":true}`,
        `{"event":"doubted","at":70,"tube":"B","test":"nitrate","after":"rust"}`,
        `{"event":"wash","at":70}`,
        `{"event":"booked","at":70,"tube":"rust","test":"iron","dose_at":80,"read_at":146}`,
        `{"event":"dosed","at":80,"tube":"rust","test":"iron","ul":20,"dilution":3}`,
        `{"event":"read","at":150,"tube":"rust","test":"iron","is_above_range":false}`,
        `{"event":"ejected","at":150,"tube":"rust","drawn_ul":80,"results":{"iron":{"value":6.000,"dilution":3}}}`,
        `{"event":"read","at":316,"tube":"B","test":"nitrate","is_above_range":false}`,
        `{"event":"wash","at":316}`,
        `{"event":"booked","at":316,"tube":"B","test":"nitrate","dose_at":326,"read_at":632}`,
        `{"event":"dosed","at":326,"tube":"B","test":"nitrate","ul":20,"dilution":5}`,
        `{"event":"read","at":636,"tube":"B","test":"nitrate","is_above_range":false}`,
        `{"event":"ejected","at":636,"tube":"B","drawn_ul":40,"results":{"nitrate":{"value":30.000,"dilution":5}}}`,
      ],
    },
    // If that doesn't fit, it takes a further one.
    Example {
      setup: demo(),
      input: [
        `{"id":"rust","volume_ul":500,"tests":{"iron":6}}`,
        `{"id":"B","volume_ul":80,"tests":{"nitrate":30},"dilute":{"nitrate":5}}`,
      ],
      exit_code: 0,
      output: [
        `{"event":"loaded","at":0,"tube":"rust","usable_ul":450}`,
        `{"event":"booked","at":0,"tube":"rust","test":"iron","dose_at":0,"read_at":66}`,
        `{"event":"dosed","at":0,"tube":"rust","test":"iron","ul":60,"dilution":1}`,
        `{"event":"loaded","at":0,"tube":"B","usable_ul":30}`,
        `{"event":"booked","at":6,"tube":"B","test":"nitrate","dose_at":6,"read_at":312}`,
        `{"event":"dosed","at":6,"tube":"B","test":"nitrate","ul":20,"dilution":5}`,
        `{"event":"read","at":70,"tube":"rust","test":"iron","is_above_range":true}`,
        `{"event":"doubted","at":70,"tube":"B","test":"nitrate","after":"rust"}`,
        `{"event":"wash","at":70}`,
        `{"event":"booked","at":70,"tube":"rust","test":"iron","dose_at":80,"read_at":146}`,
        `{"event":"dosed","at":80,"tube":"rust","test":"iron","ul":20,"dilution":3}`,
        `{"event":"read","at":150,"tube":"rust","test":"iron","is_above_range":false}`,
        `{"event":"ejected","at":150,"tube":"rust","drawn_ul":80,"results":{"iron":{"value":6.000,"dilution":3}}}`,
        `{"event":"read","at":316,"tube":"B","test":"nitrate","is_above_range":false}`,
        `{"event":"wash","at":316}`,
        `{"event":"booked","at":316,"tube":"B","test":"nitrate","dose_at":326,"read_at":632}`,
        `{"event":"dosed","at":326,"tube":"B","test":"nitrate","ul":5,"dilution":20}`,
        `{"event":"read","at":636,"tube":"B","test":"nitrate","is_above_range":false}`,
        `{"event":"ejected","at":636,"tube":"B","drawn_ul":25,"results":{"nitrate":{"value":30.000,"dilution":20}}}`,
      ],
    },
    // A wrong name or dilution makes a bad line, and an empty dilute doesn't.
    Example {
      setup: demo(),
      input: [
        `{"id":"A","volume_ul":500,"tests":{"nitrate":400},"dilute":{"nitrate":10}}`,
        `{"id":"B","volume_ul":500,"tests":{"iron":1},"dilute":{"nitrate":5}}`,
        `{"id":"C","volume_ul":500,"tests":{"lead":1},"dilute":{"lead":5}}`,
        `{"id":"D","volume_ul":500,"tests":{"iron":1},"dilute":{}}`,
      ],
      exit_code: 1,
      output: [
        `{"event":"rejected","at":0,"line":1,"reason":"dilute names a test or a dilution that this tube cannot have"}`,
        `{"event":"rejected","at":0,"line":2,"reason":"dilute names a test or a dilution that this tube cannot have"}`,
        `{"event":"rejected","at":0,"line":3,"reason":"dilute names a test or a dilution that this tube cannot have"}`,
        `{"event":"loaded","at":0,"tube":"D","usable_ul":450}`,
        `{"event":"booked","at":0,"tube":"D","test":"iron","dose_at":0,"read_at":66}`,
        `{"event":"dosed","at":0,"tube":"D","test":"iron","ul":60,"dilution":1}`,
        `{"event":"read","at":70,"tube":"D","test":"iron","is_above_range":false}`,
        `{"event":"ejected","at":70,"tube":"D","drawn_ul":60,"results":{"iron":{"value":1.000,"dilution":1}}}`,
      ],
    },
    // A rushed tube keeps its starting dilution.
    Example {
      setup: Setup { ..demo(), rack_positions: 1 },
      input: [
        `{"id":"T1","volume_ul":500,"tests":{"iron":1}}`,
        `{"id":"T2","volume_ul":500,"tests":{"phosphate":38},"dilute":{"phosphate":10}}`,
        `{"rush":"T2","at":40}`,
      ],
      exit_code: 0,
      output: [
        `{"event":"loaded","at":0,"tube":"T1","usable_ul":450}`,
        `{"event":"booked","at":0,"tube":"T1","test":"iron","dose_at":0,"read_at":66}`,
        `{"event":"dosed","at":0,"tube":"T1","test":"iron","ul":60,"dilution":1}`,
        `{"event":"rushed","at":40,"tube":"T2"}`,
        `{"event":"read","at":70,"tube":"T1","test":"iron","is_above_range":false}`,
        `{"event":"ejected","at":70,"tube":"T1","drawn_ul":60,"results":{"iron":{"value":1.000,"dilution":1}}}`,
        `{"event":"loaded","at":70,"tube":"T2","usable_ul":450,"urgent":true}`,
        `{"event":"wash","at":70}`,
        `{"event":"booked","at":70,"tube":"T2","test":"phosphate","dose_at":80,"read_at":266}`,
        `{"event":"dosed","at":80,"tube":"T2","test":"phosphate","ul":12,"dilution":10}`,
        `{"event":"read","at":270,"tube":"T2","test":"phosphate","is_above_range":false}`,
        `{"event":"result","at":270,"tube":"T2","test":"phosphate","value":38.000,"dilution":10}`,
        `{"event":"ejected","at":270,"tube":"T2","drawn_ul":12,"results":{"phosphate":{"value":38.000,"dilution":10}}}`,
      ],
    },
  ]
}

pub fn copy_examples() -> List<Example> {
  [
    // Copies of tubes that are on the rack or waiting are rejected as they arrive.
    Example {
      setup: Setup { ..demo(), rack_positions: 2 },
      input: [
        `{"id":"A","volume_ul":600,"tests":{"iron":1}}`,
        `{"id":"B","volume_ul":600,"tests":{"iron":1}}`,
        `{"id":"C","volume_ul":600,"tests":{"iron":1}}`,
        `{"id":"A","volume_ul":600,"tests":{"iron":1}}`,
        `{"id":"B","volume_ul":600,"tests":{"iron":1}}`,
        `{"id":"C","volume_ul":600,"tests":{"iron":1}}`,
      ],
      exit_code: 1,
      output: [
        `{"event":"loaded","at":0,"tube":"A","usable_ul":550}`,
        `{"event":"booked","at":0,"tube":"A","test":"iron","dose_at":0,"read_at":66}`,
        `{"event":"dosed","at":0,"tube":"A","test":"iron","ul":60,"dilution":1}`,
        `{"event":"loaded","at":0,"tube":"B","usable_ul":550}`,
        `{"event":"rejected","at":0,"line":4,"tube":"A","reason":"a tube with this id is still on the rack"}`,
        `{"event":"rejected","at":0,"line":5,"tube":"B","reason":"a tube with this id is still on the rack"}`,
        `{"event":"rejected","at":0,"line":6,"tube":"C","reason":"a tube with this id is already waiting"}`,
        `{"event":"booked","at":6,"tube":"B","test":"iron","dose_at":6,"read_at":72}`,
        `{"event":"dosed","at":6,"tube":"B","test":"iron","ul":60,"dilution":1}`,
        `{"event":"read","at":70,"tube":"A","test":"iron","is_above_range":false}`,
        `{"event":"ejected","at":70,"tube":"A","drawn_ul":60,"results":{"iron":{"value":1.000,"dilution":1}}}`,
        `{"event":"loaded","at":70,"tube":"C","usable_ul":550}`,
        `{"event":"booked","at":70,"tube":"C","test":"iron","dose_at":70,"read_at":136}`,
        `{"event":"dosed","at":70,"tube":"C","test":"iron","ul":60,"dilution":1}`,
        `{"event":"read","at":76,"tube":"B","test":"iron","is_above_range":false}`,
        `{"event":"ejected","at":76,"tube":"B","drawn_ul":60,"results":{"iron":{"value":1.002,"dilution":1}}}`,
        `{"event":"read","at":140,"tube":"C","test":"iron","is_above_range":false}`,
        `{"event":"ejected","at":140,"tube":"C","drawn_ul":60,"results":{"iron":{"value":1.002,"dilution":1}}}`,
      ],
    },
    // A copy isn't there to be rushed.
    Example {
      setup: Setup { ..demo(), rack_positions: 2, urgent_positions: 1 },
      input: [
        `{"id":"A","volume_ul":600,"tests":{"iron":1}}`,
        `{"id":"A","volume_ul":600,"tests":{"iron":2}}`,
        `{"rush":"A"}`,
      ],
      exit_code: 1,
      output: [
        `{"event":"loaded","at":0,"tube":"A","usable_ul":550}`,
        `{"event":"booked","at":0,"tube":"A","test":"iron","dose_at":0,"read_at":66}`,
        `{"event":"dosed","at":0,"tube":"A","test":"iron","ul":60,"dilution":1}`,
        `{"event":"rejected","at":0,"line":2,"tube":"A","reason":"a tube with this id is still on the rack"}`,
        `{"event":"rejected","at":0,"line":3,"tube":"A","reason":"no routine tube with this id is waiting"}`,
        `{"event":"read","at":70,"tube":"A","test":"iron","is_above_range":false}`,
        `{"event":"ejected","at":70,"tube":"A","drawn_ul":60,"results":{"iron":{"value":1.000,"dilution":1}}}`,
      ],
    },
    // An id is free in the second that its tube is ejected, and not before.
    Example {
      setup: Setup { ..demo(), rack_positions: 1 },
      input: [
        `{"id":"A","volume_ul":600,"tests":{"iron":1}}`,
        `{"id":"A","volume_ul":600,"tests":{"iron":2},"at":69}`,
        `{"id":"A","volume_ul":600,"tests":{"iron":0.5},"at":70}`,
      ],
      exit_code: 1,
      output: [
        `{"event":"loaded","at":0,"tube":"A","usable_ul":550}`,
        `{"event":"booked","at":0,"tube":"A","test":"iron","dose_at":0,"read_at":66}`,
        `{"event":"dosed","at":0,"tube":"A","test":"iron","ul":60,"dilution":1}`,
        `{"event":"rejected","at":69,"line":2,"tube":"A","reason":"a tube with this id is still on the rack"}`,
        `{"event":"read","at":70,"tube":"A","test":"iron","is_above_range":false}`,
        `{"event":"ejected","at":70,"tube":"A","drawn_ul":60,"results":{"iron":{"value":1.000,"dilution":1}}}`,
        `{"event":"loaded","at":70,"tube":"A","usable_ul":550}`,
        `{"event":"booked","at":70,"tube":"A","test":"iron","dose_at":70,"read_at":136}`,
        `{"event":"dosed","at":70,"tube":"A","test":"iron","ul":60,"dilution":1}`,
        `{"event":"read","at":140,"tube":"A","test":"iron","is_above_range":false}`,
        `{"event":"ejected","at":140,"tube":"A","drawn_ul":60,"results":{"iron":{"value":0.502,"dilution":1}}}`,
      ],
    },
    // A waiting tube is unaffected by its copies, before and after it's rushed.
    Example {
      setup: Setup { ..demo(), rack_positions: 1 },
      input: [
        `{"id":"A","volume_ul":600,"tests":{"iron":1}}`,
        `{"id":"B","volume_ul":600,"tests":{"iron":1}}`,
        `{"id":"B","volume_ul":600,"tests":{"iron":2},"urgent":true,"at":5}`,
        `{"rush":"B","at":6}`,
        `{"id":"B","volume_ul":600,"tests":{"iron":3},"at":7}`,
      ],
      exit_code: 1,
      output: [
        `{"event":"loaded","at":0,"tube":"A","usable_ul":550}`,
        `{"event":"booked","at":0,"tube":"A","test":"iron","dose_at":0,"read_at":66}`,
        `{"event":"dosed","at":0,"tube":"A","test":"iron","ul":60,"dilution":1}`,
        `{"event":"rejected","at":5,"line":3,"tube":"B","reason":"a tube with this id is already waiting"}`,
        `{"event":"rushed","at":6,"tube":"B"}`,
        `{"event":"rejected","at":7,"line":5,"tube":"B","reason":"a tube with this id is already waiting"}`,
        `{"event":"read","at":70,"tube":"A","test":"iron","is_above_range":false}`,
        `{"event":"ejected","at":70,"tube":"A","drawn_ul":60,"results":{"iron":{"value":1.000,"dilution":1}}}`,
        `{"event":"loaded","at":70,"tube":"B","usable_ul":550,"urgent":true}`,
        `{"event":"wash","at":70}`,
        `{"event":"booked","at":70,"tube":"B","test":"iron","dose_at":80,"read_at":146}`,
        `{"event":"dosed","at":80,"tube":"B","test":"iron","ul":60,"dilution":1}`,
        `{"event":"read","at":150,"tube":"B","test":"iron","is_above_range":false}`,
        `{"event":"result","at":150,"tube":"B","test":"iron","value":1.000,"dilution":1}`,
        `{"event":"ejected","at":150,"tube":"B","drawn_ul":60,"results":{"iron":{"value":1.000,"dilution":1}}}`,
      ],
    },
  ]
}
