import json
import ./events { Event }
import ./setup { Setup }

// Small numbers, so that a test's times can be worked out by hand.
pub const bench_json = """
  \{
    "rack_positions": 3, "dead_volume_ul": 10, "carryover": 0.01,
    "dose_seconds": 2, "wash_seconds": 5, "read_seconds": 3,
    "tests": \{
      "slow": \{ "sample_ul": 100, "reaction_seconds": 60, "max_reading": 50, "dilutions": [5, 20] },
      "quick": \{ "sample_ul": 40, "reaction_seconds": 10, "max_reading": 10, "dilutions": [4] },
      "acid": \{ "sample_ul": 30, "reaction_seconds": 20, "max_reading": 10 }
    },
    "incompatible": [["acid", "slow"]]
  }
  """

pub fn bench() -> Setup {
  Setup.parse(bench_json) catch _ { panic("the bench setup is valid") }
}

pub const demo_json: [u8] = embed "../demo/analyzer.json"

pub fn demo() -> Setup {
  Setup.parse(demo_json) catch _ { panic("the demo's setup is valid") }
}

pub fn events_in(output: Str) -> List<Event> {
  output.lines().map(line => json.decode_strict<Event>(line))
}

// Returns the `ejected` lines, but for a last one that was cut.
pub fn whole_ejections(output: Str) -> Text {
  lines = output.split('\n').list()
  lines[..lines.size - 1]
    .filter_map(line => {
      if line.starts_with(`{"event":"ejected"`) { "{line}\n" } else { none }
    })
    .join("")
}
