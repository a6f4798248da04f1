# Analyzer sample feeder

A worker that feeds arriving water samples through a simulated analyzer, which has one pipette and one reader. It books each test's dose and reading together, washes between incompatible tests, repeats strong samples at a dilution, and repeats the sample that came after a strong one. Each tube leaves with a result or a reason for every test.

    stet build
    tmp/main demo/analyzer.json --instant < demo/tubes.jsonl | grep ejected
    tmp/main demo/analyzer.json --speed 100 < demo/tubes.jsonl

It keeps taking tubes from standard input while others react, and runs in real time unless you pass `--speed N`. `--instant` replays a whole input with no waiting, and always prints the same thing for it.

Ctrl-C, SIGTERM or SIGHUP turns away the waiting tubes and finishes those on the rack. A second Ctrl-C ends it at once. Otherwise it exits with 0 when the input has ended and the rack is empty, 1 if it rejected a line, 2 if it couldn't use its options, setup or input, and 3 if its output was lost.

## The setup
[demo/analyzer.json](demo/analyzer.json) has every field. Times are whole seconds, and volumes are microliters.

| Field | Meaning |
|-|-|
| `rack_positions` | How many tubes it holds. Others wait their turn |
| `dead_volume_ul` | What the pipette can't reach in a tube |
| `dose_seconds`, `wash_seconds`, `read_seconds` | How long each occupies the pipette or the reader |
| `tests` | For each: `sample_ul`, `reaction_seconds`, `max_reading`, and optionally `dilutions`, each of which has to divide `sample_ul` |
| `incompatible` | Optional. Pairs of tests that need a wash between them |
| `carryover` | Optional. The fraction of one tube that the simulator carries into the next |

## Input
Each line is a tube. `tests` names the tests to run, each with the true concentration, which only the simulator reads. `at` is optional, and is the earliest second at which the tube arrives.

    {"id":"outfall","volume_ul":175.5,"tests":{"phosphate":38},"at":60}

## Output
Each line is an event, with its second on the analyzer's clock: `loaded`, `wash`, `booked`, `dosed`, `read`, `doubted`, `ejected`, `rejected` (a line that loaded no tube) or `stopping`. A wash or a dose is printed as it begins, and a reading as it ends. A value has been corrected for its dilution.

    {"event":"ejected","at":468,"tube":"outfall","drawn_ul":123,"results":{"phosphate":{"value":38.000,"dilution":40}}}

| Reason | Meaning |
|-|-|
| `unknown_test` | The setup has no such test |
| `not_enough_sample` | The tube couldn't supply the first draw |
| `above_range` | It was too strong even at the highest dilution |
| `above_range_and_not_enough_sample` | It was too strong, and too little was left for any further dilution |
| `doubted_and_not_enough_sample` | It followed a strong sample, and too little was left for a repeat |

## What's proved
- No two bookings share the reader, and a booked reading begins exactly its test's reaction time after its dose ends. A dose is only made with such a booking, and doses and readings happen at their booked seconds on the analyzer's clock.
- The draws that are charged to a tube never exceed its usable microliters, and each dose is the amount that was charged. The usable amount is the whole microliters above the dead volume.
- The dilution that's picked for a repeat is the mildest further one that fits in the spare volume, and one is picked whenever one fits.
- A tube is ejected only when each of its tests has an outcome, and its outcomes never change.
- A reading above the range never becomes a value. Nor does one that's marked as following a strong tube, and one that's marked as waiting for the tube before it isn't final. Setting and updating those marks is only tested.

## What's only tested
That the pipette does one thing at a time and is washed when it should be, that every tube does leave, that the printed values are right, and all of the input, output, pacing and signals. src/audit.tests checks each rule in [NOTES.md](NOTES.md) against the events of hand-written and random runs. The rack's size is checked on every load.
