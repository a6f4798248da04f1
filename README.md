# Analyzer sample feeder

A worker that feeds arriving water samples through a simulated analyzer, which has one pipette and one reader. It books each test's dose and reading together, washes between incompatible tests and after a tube that starts diluted or was too short for one of its tests, repeats strong samples at a dilution, and repeats the sample that came after a strong one, diluted if need be. Each tube leaves with a result or a reason for every test. A sample that's known to be strong can start at a dilution. Urgent tubes go first, and their results are printed as soon as they're final.

    stet build
    tmp/main demo/analyzer.json --instant < demo/tubes.jsonl | grep ejected
    tmp/main demo/analyzer.json --speed 100 < demo/tubes.jsonl

It keeps taking tubes from standard input while others react, and runs in real time unless you pass `--speed N`. `--instant` replays a whole input with no waiting, and always prints the same thing for it.

Ctrl-C, SIGTERM or SIGHUP turns away the waiting tubes and finishes those on the rack. A second Ctrl-C ends it at once. Otherwise it exits with 0 when the input has ended and the rack is empty, 1 if it rejected a line, 2 if it couldn't use its options, setup or input, and 3 if its output was lost.

A stop leaves a pipe at the start of a line, so another feeder can carry on from there. If it has taken part of a line, it takes the rest and nothing more, and turns that line away too. Standard error names the last line that it took.

If its output is lost, as when Ctrl-C also ends a `tee` or the disk fills up, it loads no more tubes, and finishes those on the rack at the usual pace. Each `ejected` event that it couldn't write goes to standard error, and then comes `output was lost`. No other event does, so the tubes that it hadn't loaded get no answer. After a signal, it ends by that signal, whatever else went wrong.

## The setup
[demo/analyzer.json](demo/analyzer.json) has every field. Times are whole seconds, and volumes are microliters.

| Field | Meaning |
|-|-|
| `rack_positions` | How many tubes it holds. Others wait their turn. Each reading looks over the whole rack, so thousands of places slow a replay |
| `urgent_positions` | Optional. How many of those places are kept for urgent tubes, from 0 (the default) to one below `rack_positions` |
| `dead_volume_ul` | What the pipette can't reach in a tube |
| `dose_seconds`, `wash_seconds`, `read_seconds` | How long each occupies the pipette or the reader |
| `tests` | For each: `sample_ul`, `reaction_seconds`, `max_reading`, and optionally `dilutions`, each of which has to divide `sample_ul` |
| `incompatible` | Optional. Pairs of tests that need a wash between them |
| `carryover` | Optional. The fraction of one tube that the simulator carries into the next |

## Input
Each line is a tube or a rush. A tube's `tests` names the tests to run, each with the true concentration, which only the simulator reads. `at` is optional, and is the earliest second at which the tube arrives.

    {"id":"outfall","volume_ul":175.5,"tests":{"phosphate":38},"at":60}

`dilute` is optional, and gives some of the tube's tests a starting dilution. Only the smaller draw is set aside. On the demo analyzer, this tube takes one reaction where it would have taken three.

    {"id":"outfall","volume_ul":500,"tests":{"nitrate":400},"dilute":{"nitrate":20}}

Each name has to be one of the tube's tests that the setup offers, and each number one of that test's `dilutions`, or 1. Otherwise the line is rejected. A repeat is never milder than the start. If any starting dilution is above 1, the pipette is washed before it goes on to another tube, however weak this one proves, so it casts no doubt.

A tube with `"urgent":true` is loaded and dosed ahead of routine ones, and may take any free place. It may cut in between a routine tube's tests, after a wash, but nothing that's booked is moved. A rush makes a routine tube urgent if it's still waiting for the rack, and is rejected if not. Its `at` is optional too.

    {"id":"spill","volume_ul":600,"tests":{"iron":0.5},"urgent":true}
    {"rush":"T7","at":40}

Lines arrive in order. A tube that's waiting for a place doesn't hold up the next line, unless 10,000 are waiting. A line is rejected as it arrives if its id is in use, with `a tube with this id is still on the rack` or `a tube with this id is already waiting`, and the earlier tube is unaffected.

## Output
Each line is an event, with its second on the analyzer's clock: `loaded`, `wash`, `booked`, `dosed`, `read`, `doubted`, `result`, `ejected`, `rushed`, `rejected` (a line that loaded or rushed no tube) or `stopping`. A wash or a dose is printed as it begins, and a reading as it ends. A value has been corrected for its dilution.

    {"event":"ejected","at":468,"tube":"outfall","drawn_ul":123,"results":{"phosphate":{"value":38.000,"dilution":40}}}

An urgent tube's `loaded` ends with `"urgent":true`, and each of its tests gets one `result`, with its value and dilution or its `reason`, as soon as that's final.

    {"event":"result","at":92,"tube":"S1","test":"iron","value":0.500,"dilution":1}

| Reason | Meaning |
|-|-|
| `unknown_test` | The setup has no such test |
| `not_enough_sample` | The tube couldn't supply the first draw, at its starting dilution |
| `above_range` | It was too strong even at the highest dilution |
| `above_range_and_not_enough_sample` | It was too strong, and too little was left for any further dilution |
| `doubted_and_not_enough_sample` | It followed a strong sample, and too little was left for a repeat at its starting dilution or any further one |

## Limits
- What a reader took and never saved can't be recovered, and nor can what it left unread in its pipe. Those writes succeeded, so the feeder doesn't repeat them on standard error.
- A stop gives the rest of a line one second, and reads it a byte at a time, which comes to a megabyte or two. After that it turns away the part as that line, and whoever reads the pipe next gets the tail.
- An id is free again once its tube has been ejected, even in the same second. A copy of a line that arrives after that is run as a new tube, with the full volume that it gives. That includes a copy that was held up by an `at`, or by 10,000 waiting tubes.
- A steady stream of urgent tubes holds up routine ones indefinitely, even those on the rack.
- An urgent line still waits behind an earlier line's `at`. It also waits while 10,000 tubes are waiting, and so does a rush.
- An urgent tube never takes a place from a tube on the rack, so if that's full, it waits for one to leave. `urgent_positions` keeps places free for it.
- A value may still hold carryover from a tube that's in range, or that's strong in a test that wasn't ordered on it. Neither calls for a wash or a doubt.
- The reader's readings of one tube are taken to agree, as the simulator's do. If a doubted test reads in range and its repeat reads above it, the tube after it isn't called back, and the repeat may have left too little for a further dilution. And a strong tube that's misread as in range casts no doubt.
- A diluted value is coarser, since the reading's error is multiplied by the dilution. At 20, it moves in steps of 0.020. A doubted test may be diluted though it's weak, and so may one that `dilute` names, so look at the result's `dilution`.

## What's proved
These hold for any setup, any tubes and any readings. Every call to the analyzer goes through [src/instrument.stet](src/instrument.stet), which states the rules for those calls.

Timing and washes:
- A dose is only made with its turn at the reader booked. It's read exactly its test's reaction time after it ends, and no two readings overlap.
- No dose or wash overlaps another.
- There's a wash between any two incompatible tests, and between a routine dose and any later urgent one.
- If a tube had a test skipped for want of sample, or has one with a starting dilution above 1, there's a wash between its doses and the next dose from any other tube.

Sample and dilutions. A draw *fits* if the tube has enough left for it, beyond what's set aside for its other tests.
- The doses from a tube never add up to more than its usable microliters, which are the whole ones above the dead volume.
- An offered test is run if its first draw fits. That a diluted start needs only the smaller draw is only tested.
- A test's first dose is at its starting dilution, and no dose is milder.
- A reading above the range is repeated whenever a further dilution fits. The repeat takes the mildest that leaves enough for a draw at the highest, or else the highest itself.
- A doubted test is repeated whenever the same draw or a smaller one fits. If it read in range, that's the same draw again, or if that doesn't fit, the mildest further dilution that does.

Results. The *tube before* a dose is the last other tube that the pipette was in, unless it has been washed since. A tube is *strong* if it read above the range.
- A value is its test's last reading, which was in range, times the dilution that was dosed.
- If there's a tube before that dose, the value is only given once that tube has had a first reading for each of its offered tests, all undiluted and in range. The same goes for both `above_range` reasons.
- The tube before is the only one whose readings a result waits for, and a test is only given up as doubted if that tube was strong. For an urgent test, the tube before is never a routine one.
- A tube is ejected only when all its doses have been read, and each of its tests has a value or a reason.
- That value or reason never changes, so a `result` event gives the one that the tube leaves with.

The rack and the order of work:
- The rack never holds more than `rack_positions` tubes, nor more routine ones than `rack_positions` minus `urgent_positions`.
- No two tubes on the rack or waiting share an id. That a line is only rejected for its id if that's in use is only tested.
- The analyzer takes no step while a waiting tube has a place that it may take.
- No routine dose is booked while an urgent test on the rack is waiting to be booked. Within each kind, a waiting repeat is booked ahead of any first attempt.
- A reading that ends in the same second as a dose or a booking is taken first.
- There's a next step for as long as a tube is on the rack. The feeder doesn't finish until the rack is empty, even if its output is lost, unless it's killed, as by a second Ctrl-C.

### Where the proofs stop
- They start from the setup and the tubes as they were read. Reading those, including `dilute` and `urgent`, is only tested. So is that no tube goes missing while it waits for the rack.
- They end at the `result` and `ejected` events that the controller builds. Printing those, and the other events, aren't covered, and nor is the simulator.
- The tube before is judged by its first readings, and not by what's really in it. Earlier tubes are taken to leave no trace.
- Times are on the analyzer's clock, and not the real one.
- They don't rule out a crash, or show that the steps come to an end.

## What's only tested
- That every tube does leave, even if the readings disagree with each other, and that each line of input is answered once and on time.
- That no value follows, unwashed, a tube whose water really is above the range in an offered test that was ordered on it.
- That a tube with a single test, and enough for its first draw and one at the highest dilution, never gets a reason for want of sample, and that filling it further never loses it a value. Each choice of a repeat is proved, but not the whole run.
- The order in which waiting tubes are loaded or turned away, rushes, and the limit of 10,000.
- That each urgent test gets just one `result`, as soon as it's final and in the right order.
- The order within each kind's repeats and first attempts, the washes around a repeat and after a strong tube, that a diluted first attempt is booked like any other, and that no other wash or wait is needless.
- The `booked`, `doubted` and other events, which of the two `above_range` reasons is given, and that the printed values match the samples.
- Input, output, pacing and signals. That includes that no tube is loaded once the output is lost, that each `ejected` then reaches one stream or the other, and where a stop leaves a pipe.

src/audit.tests checks the rules in [NOTES.md](NOTES.md) against the events of hand-written and random runs. The random ones vary the whole setup, mix in urgent tubes and starting dilutions, and reuse ids. src/transcript.tests applies it, and a plain model of the waiting tubes, to what the whole program prints, in instant and live runs, with rushes, bad lines and a signal at a random time. src/worker.tests does the same with a stop in the middle of a slow write or of a line, and with output that's lost at any byte. test/run.sh runs the built program with real pipes and signals, and on 50,000 tubes, and test/long_lines.sh on lines of a few megabytes. test/lost_output.sh takes its output away, and test/handover.sh stops it and has a second feeder carry on from the same pipe.
