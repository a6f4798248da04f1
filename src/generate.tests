// Random analyzers, and streams of tubes for them.
import random { Rng }
import ./arrival { Arrival, Start }
import ./helpers { bench }
import ./request { Rush }
import ./setup { Assay, Concentration, Dilution, Fraction, Setup, Volume }
import ./transcript { Sent }

const offered: List<Text> = ["a", "b", "c", "d"]
const carryovers: List<Fraction> = [0, 0.000001, 0.01, 0.3, 1]

// Its dilutions may be missing, repeated or out of order. `retimed` gives it its reaction time.
fn random_assay(edit rng: Rng) -> Assay {
  sample_ul = [1, 12, 30, 40, 60, 100][rng.below(6)]
  var dilutions = List<Dilution>()
  for _ in 0..rng.below(12) {
    dilution = 2 + rng.below(19)
    if sample_ul % dilution == 0 { dilutions.push(dilution) }
  }

  max_reading = Concentration.units(500 * rng.below(100))
  Assay { sample_ul, reaction_seconds: 1, max_reading, dilutions }
}

// Gives the setup a new rack and new timings, and keeps the rest.
pub fn retimed(edit rng: Rng, take setup: Setup) -> Setup {
  for test in setup.tests.keys() { setup.tests[test].reaction_seconds = 1 + rng.below(40) }
  rack_positions = 1 + rng.below(8)
  Setup {
    ..setup,
    rack_positions,
    urgent_positions: rng.below(2) * rng.below(rack_positions),
    dose_seconds: 1 + rng.below(5),
    wash_seconds: 1 + rng.below(5),
    read_seconds: 1 + rng.below(8),
  }
}

// A test may be incompatible with itself.
pub fn random_setup(edit rng: Rng) -> Setup {
  var tests = Map<Text, Assay>(), incompatible = List<(Text, Text)>()
  for test in offered { tests[test] = random_assay(edit rng) }
  for _ in 0..rng.below(5) {
    incompatible.push((offered[rng.below(4)], offered[rng.below(4)]))
  }

  dead_volume_ul = Volume.units(250 * rng.below(80))
  carryover = carryovers[rng.below(carryovers.size)]
  retimed(edit rng, Setup { ..bench(), dead_volume_ul, carryover, tests, incompatible })
}

// Most of these lie at an end of the range, or just beside one, plain or diluted.
pub fn random_concentration(edit rng: Rng, assay: Assay, may_be_strong: Bool) -> Concentration {
  top = assay.max_reading.units * if may_be_strong { rng.choice(assay.dilutions) else 1 } else { 1 }
  Concentration.units(match rng.below(10) {
    0 | 1 => top
    2 | 3 if may_be_strong => top + 1
    4 | 5 if may_be_strong => rng.below(1 + [100, 500][rng.below(2)] * top)
    6 => min(top, rng.below(2))
    7 => max(0, top - 1)
    else => rng.below(1 + top)
  })
}

pub fn random_start(edit rng: Rng, assay: Assay) -> Dilution {
  assay.dilutions.get(rng.below(assay.dilutions.size + 1)) else 1
}

// The ids come round again in most streams, and some tubes ask for a test that isn't offered.
// Some streams have no urgent tubes, and others a few or mostly those. The same goes for tests with
// a starting dilution, which needn't suit their water.
pub fn random_arrivals(edit rng: Rng, setup: Setup, count: Int) -> List<Arrival> {
  ids = [1, 3, 8, 1000][rng.below(4)]
  longest_gap = [1, 10, 30, 100][rng.below(4)]
  urgent_percent = [0, 10, 30, 70][rng.below(4)]
  dilute_percent = [0, 10, 30, 70][rng.below(4)]
  var arrivals = List<Arrival>(), at = 0
  for _ in 0..count {
    var names = setup.tests.keys() + ["gold"], tests = Map<Text, Concentration>()
    var starts = Map<Text, Start>()
    rng.shuffle(edit names)
    may_be_strong = rng.below(3) == 0
    for name in names[..1 + rng.below(4)] {
      assay = setup.tests.get(name) else setup.tests.values()[0]
      tests[name] = random_concentration(edit rng, assay, may_be_strong)
      if setup.tests.has(name) and rng.below(100) < dilute_percent {
        starts[name] = Start { dilution: random_start(edit rng, assay) }
      }
    }

    at += rng.below(2) * rng.below(longest_gap)
    volume_ul = Volume.units(500 * rng.below(700))
    is_urgent = rng.below(100) < urgent_percent
    arrivals.push(Arrival { id: "T{rng.below(ids)}", volume_ul, tests, at, is_urgent, starts })
  }

  arrivals
}

// No random test can be diluted by 7.
const junk: List<Text> = [
  "nonsense",
  `{"id":"T0","volume_ul":100,"tests":{}}`,
  `{"id":"T0"`,
  `{"rush":1,"at":500}`,
  `{"id":"T0","volume_ul":100,"tests":{"a":1},"dilute":{"a":7},"at":500}`,
]

// Mixes bad and blank lines, and rushes of recent tubes, in with the tubes. Some of their times are
// out of order.
pub fn random_lines(edit rng: Rng, setup: Setup, longest_pause: Int) -> List<Sent> {
  var lines = List<Sent>(), at = 0
  arrivals = random_arrivals(edit rng, setup, 20)
  for place, arrival in arrivals {
    at += rng.below(2) * rng.below(1 + longest_pause)
    lines.push(Sent {
      at,
      content: match rng.below(12) {
        0 => :blank
        1 => :junk(junk[rng.below(junk.size)])
        2 => :tube(Arrival { ..arrival, at: 0 })
        else => :tube(arrival)
      },
    })

    if rng.below(5) == 0 {
      tube = arrivals[max(0, place - rng.below(4))].id
      rush = Rush { tube, at: rng.below(2) * (arrival.at + rng.below(10)) }
      lines.push(Sent { at, content: :rush(rush) })
    }
  }

  lines
}
