# Analyzer sample feeder

This program runs tubes of water through a simulated laboratory analyzer, and reports what's in each. Tubes can keep arriving while others are being tested. The feeder decides when each test starts, when the pipette is washed, and which tests have to be repeated, and every tube leaves with a value or a reason for each of its tests.

## A first run
Build the program, and give it the analyzer's setup and one line for each tube. The number beside `nitrate` is what's really in the water, which only the simulated analyzer gets to see.

    stet build
    tmp/main demo/analyzer.json --instant <<'END' | grep -E 'doubted|ejected'
    {"id":"drain","volume_ul":600,"tests":{"nitrate":200}}
    {"id":"lake","volume_ul":600,"tests":{"nitrate":7}}
    END

It prints a line for everything that happens, and `grep` keeps these three.

    {"event":"doubted","at":310,"tube":"lake","test":"nitrate","after":"drain"}
    {"event":"ejected","at":630,"tube":"drain","drawn_ul":120,"results":{"nitrate":{"value":200.000,"dilution":5}}}
    {"event":"ejected","at":646,"tube":"lake","drawn_ul":200,"results":{"nitrate":{"value":7.000,"dilution":1}}}

This analyzer can only read nitrate up to 50. After 310 seconds it found that the drain's water was too strong, so it tested that again, diluted five times. The pipette had gone from the drain to the lake without a wash, so the lake's test was repeated too. Both tubes left with the right value.

`--instant` replays a whole input with no waiting, and always prints the same thing for it. Without that option, the feeder runs in real time, or N times as fast with `--speed N`. This command runs five tubes in about nine seconds.

    tmp/main demo/analyzer.json --speed 100 < demo/tubes.jsonl

## How it works
A tube waits for a place on the **rack**, and stays there until all its tests are over. For each test, the one pipette makes a **dose**: it draws some of the sample and starts a reaction. After the test's exact reaction time, the one reader takes a **reading**. The feeder **books** a dose and its reading together, so the reader is sure to be free. It washes the pipette between tests that are **incompatible**, which means that one would spoil the other.

Each test has a **range** that the reader can measure, and a tube is **strong** once it has a reading above that. The test then gets a **repeat** at a **dilution**. At a dilution of 5, a fifth of the usual draw is sample, and the rest is pure water.

Unless it's washed, the pipette takes a trace of one tube into the next, which is called **carryover**. The **tube before** a dose is the last other tube that the pipette was in, unless it has been washed since. If the tube before proves strong, its carryover could spoil the reading, so it casts **doubt** on that test. A doubted reading is never given as a result, and the test is repeated after a wash.

A tube only has so much sample. Its **usable** volume is the whole microliters above the **dead volume**, which the pipette can't reach. A draw **fits** if the tube has enough left for it, beyond what's set aside for its other tests.

## The setup
The setup is a JSON file that describes the analyzer, and [demo/analyzer.json](demo/analyzer.json) has every field. Times are whole seconds, and volumes are microliters.

| Field | Meaning |
|-|-|
| `rack_positions` | How many tubes it holds. Others wait their turn |
| `urgent_positions` | Optional. How many of those places are kept for urgent tubes, from 0 (the default) to one below `rack_positions` |
| `dead_volume_ul` | What the pipette can't reach in a tube |
| `dose_seconds`, `wash_seconds`, `read_seconds` | How long each occupies the pipette or the reader |
| `tests` | For each: `sample_ul`, `reaction_seconds`, `max_reading`, and optionally `dilutions`, each of which has to divide `sample_ul` |
| `incompatible` | Optional. Pairs of tests that need a wash between them |
| `carryover` | Optional. The fraction of one tube that the simulator carries into the next |

## Input
Each line of standard input announces a tube, or rushes one that's waiting. A tube's `tests` names the tests to run, each with the true concentration, which only the simulator reads. `at` is optional, and is the earliest second at which the tube arrives.

    {"id":"outfall","volume_ul":175.5,"tests":{"phosphate":38},"at":60}

`dilute` is optional, and is for a sample that's known to be strong. It gives some of the tube's tests a starting dilution. Only the smaller draw is set aside. On the demo analyzer, this tube takes one reaction where it would have taken three.

    {"id":"outfall","volume_ul":500,"tests":{"nitrate":400},"dilute":{"nitrate":20}}

Each name has to be one of the tube's tests that the setup offers, and each number one of that test's `dilutions`, or 1. Otherwise the line is rejected. A repeat is never milder than the start. If any starting dilution is above 1, the pipette is washed before it goes on to another tube, however weak this one proves, so it casts no doubt.

A tube with `"urgent":true` is loaded and dosed ahead of the others, which are called routine, and may take any free place. It may cut in between a routine tube's tests, after a wash, but nothing that's booked is moved. A rush makes a routine tube urgent if it's still waiting for the rack, and is rejected if not. Its `at` is optional too.

    {"id":"spill","volume_ul":600,"tests":{"iron":0.5},"urgent":true}
    {"rush":"T7","at":40}

Lines arrive in order. A tube that's waiting for a place doesn't hold up the next line, unless 10,000 are waiting. A line is rejected as it arrives if its id is in use, even if it's urgent or the rack is full. The reason is `a tube with this id is still on the rack` or `a tube with this id is already waiting`, and the earlier tube is unaffected.

## Output
Each line is an event, with its second on the analyzer's clock: `loaded`, `wash`, `booked`, `dosed`, `read`, `doubted`, `result`, `ejected`, `rushed`, `rejected` (a line that loaded or rushed no tube) or `stopping`. A wash or a dose is printed as it begins, and a reading as it ends. A value has been corrected for its dilution.

    {"event":"ejected","at":468,"tube":"outfall","drawn_ul":123,"results":{"phosphate":{"value":38.000,"dilution":40}}}

An urgent tube's `loaded` ends with `"urgent":true`, and each of its tests gets one `result`, with its value and dilution or its `reason`, as soon as that's final.

    {"event":"result","at":92,"tube":"S1","test":"iron","value":0.500,"dilution":1}

A test that has no value gets one of these reasons.

| Reason | Meaning |
|-|-|
| `unknown_test` | The setup has no such test |
| `not_enough_sample` | The tube couldn't supply the first draw, at its starting dilution |
| `above_range` | It was too strong even at the highest dilution |
| `above_range_and_not_enough_sample` | It was too strong, and too little was left for any further dilution |
| `doubted_and_not_enough_sample` | It followed a strong sample, and too little was left for a repeat at its starting dilution or any further one |

## Stopping
The feeder ends by itself when its input has ended and its rack is empty. It then exits with 0, or with 1 if it rejected a line. It exits with 2 if it couldn't use its options, setup or input, and with 3 if its output was lost.

Ctrl-C, SIGTERM or SIGHUP stops it sooner. It turns away the waiting tubes, finishes those on the rack, and then ends by that signal, whatever else went wrong. A second Ctrl-C ends it at once.

A stop leaves a pipe at the start of a line, so another feeder can carry on from there. If the feeder has taken part of a line, it takes the rest and nothing more, and turns that line away too. Standard error names the last line that it took.

The output is lost if it can't be written, as when Ctrl-C also ends a `tee` or the disk fills up. The feeder then loads no more tubes, and finishes those on the rack at the usual pace. Each `ejected` event that it couldn't write goes to standard error, and then comes `output was lost`. No other event does, so the tubes that it hadn't loaded get no answer.

## Limits
These limits affect the values:
- A value may still hold carryover from a tube that's in range, or that's strong in a test that wasn't ordered on it. Neither calls for a wash or a doubt.
- A tube that reads above the range only from carryover casts doubt too, so a strong tube can cost a result two tubes later.
- A diluted value is coarser, since the reading's error is multiplied by the dilution. At 20, it moves in steps of 0.020, and a weak sample that's diluted can read 0.000. A doubted test may be diluted though it's weak, and so may one that `dilute` names, so look at the result's `dilution`.
- Nothing is set aside for a repeat until it's called for. One test's repeat may use what another's needed, so a fuller tube can get a worse answer.
- The reader's readings of one tube are taken to agree, as the simulator's do. If a doubted test reads in range and its repeat reads above it, the tube after it isn't called back, and the repeat may have left too little for a further dilution. And a strong tube that's misread as in range casts no doubt.

These affect how long a tube waits:
- A steady stream of urgent tubes holds up routine ones indefinitely, even those on the rack.
- An urgent line still waits behind an earlier line's `at`. It also waits while 10,000 tubes are waiting, and so does a rush.
- An urgent tube never takes a place from a tube on the rack, so if that's full, it waits for one to leave. `urgent_positions` keeps places free for it.
- Thousands of places on the rack slow a replay, and so do thousands of incompatible pairs.

These affect input, output and stopping:
- An input file is taken as it stood at the start. To follow one that grows, pipe it from `tail -n +1 -f`.
- A rejection's `line` field gives its place in the input. A line or column inside its `reason` counts within that one line.
- An id is free again once its tube has been ejected, even in the same second. A copy of a line that arrives after that is run as a new tube, with the full volume that it gives. That includes a copy that was held up by an `at`, or by 10,000 waiting tubes.
- After SIGTERM or SIGHUP, the first Ctrl-C ends the feeder at once.
- A stop gives the rest of a line one second, and reads it a byte at a time, which comes to a megabyte or two. After that it turns away the part as that line, and whoever reads the pipe next gets the tail.
- If the program that reads the output takes a line and never saves it, or leaves it unread in its pipe, that line can't be recovered. Those writes succeeded, so the feeder doesn't repeat them on standard error.

## What's proved
The compiler proves that these rules hold for any setup, any tubes and any readings. Every call to the analyzer goes through [src/instrument.stet](src/instrument.stet), which states the rules for those calls.

### Timing and washes
- A dose is only made with its turn at the reader booked. Its reading begins exactly its test's reaction time after it ends, and no two readings overlap.
- No dose or wash overlaps another.
- There's a wash between any two incompatible tests, and between a routine dose and any later urgent one.
- If a tube had a test skipped for want of sample, or has one with a starting dilution above 1, there's a wash between its doses and the next dose from any other tube.

### Sample and dilutions
- The doses from a tube never add up to more than its usable volume.
- An offered test is run if its first draw fits. That a diluted start needs only the smaller draw is only tested.
- A tube is only loaded if its `dilute` names offered tests of that tube, each with 1 or one of its dilutions.
- A test's first dose is at its starting dilution, and no dose is milder.
- A reading above the range is repeated whenever a further dilution fits. The repeat takes the mildest that leaves enough for a draw at the highest, or else the highest itself.
- A doubted test is repeated whenever the same draw or a smaller one fits. If it read in range, that's the same draw again, or if that doesn't fit, the mildest further dilution that does.

### Results
- A value is its test's last reading, which was in range, times the dilution that was dosed.
- If there's a tube before that dose, the value is only given once that tube has had a first reading for each of its offered tests, all undiluted and in range. The same goes for both `above_range` reasons.
- The tube before is the only one whose readings a result waits for, and a test is only given up as doubted if that tube was strong. For an urgent test, the tube before is never a routine one.
- A tube is ejected only when all its doses have been read, and each of its tests has a value or a reason.
- That value or reason never changes, so a `result` event gives the one that the tube leaves with.

### The rack and the order of work
- The rack never holds more than `rack_positions` tubes, nor more routine ones than `rack_positions` minus `urgent_positions`.
- No two tubes on the rack or waiting share an id. That a line is only rejected for its id if that's in use is only tested.
- The analyzer takes no step while a waiting tube has a place that it may take.
- No routine dose is booked while an urgent test on the rack is waiting to be booked. Within each kind, a waiting repeat is booked ahead of any first attempt.
- A reading that ends in the same second as a dose or a booking is taken first.
- There's a next step for as long as a tube is on the rack. The feeder doesn't finish until the rack is empty, even if its output is lost, unless it's killed, as by a second Ctrl-C.

### Where the proofs stop
- They start from the setup and the tubes as they were read. Reading those, including `dilute` and `urgent`, is only tested. So is that no tube goes missing while it waits for the rack.
- They end at the `result` and `ejected` events that the controller builds. They don't cover printing those, the other events or the simulator.
- The tube before is judged by its first readings, and not by what's really in it. Earlier tubes are taken to leave no trace.
- Times are on the analyzer's clock, and not the real one.
- They don't rule out a crash, or show that the steps come to an end.

## What's only tested
- Every tube does leave, even if the readings disagree with each other, and each line of input is answered once and on time.
- No value follows, unwashed, a tube whose water really is above the range in an offered test that was ordered on it.
- A tube with a single test, and enough for its first draw and one at the highest dilution, never gets a reason for want of sample, and filling it further never loses it a value. Each choice of a repeat is proved, but not the whole run.
- Waiting tubes are loaded, rushed and turned away in the right order, and no line arrives while 10,000 are waiting.
- Each urgent test gets just one `result`, as soon as it's final and in the right order.
- Repeats and first attempts of the same kind are booked in their order, and a diluted first attempt is booked like any other.
- The pipette is washed around a repeat and after a strong tube, and no other wash or wait is needless.
- The `booked`, `doubted` and other events are right, the right one of the two `above_range` reasons is given, and the printed values match the samples.
- Input, output, pacing and signals work as described above. That includes that no tube is loaded once the output is lost, that each `ejected` then reaches one stream or the other, and where a stop leaves a pipe.

## Where the tests are
`stet prove` proves the claims, and `stet test --scripts` runs all of these.

- src/cases/ has each of the owner's cases, with all that it prints. src/controller_tests/ and src/main_tests/ test the controller and the whole program, by topic. A smaller module's tests are beside it.
- src/audit.tests checks the rules here and in [NOTES.md](NOTES.md) against the events of hand-written and random runs. The random ones vary the whole setup, mix in urgent tubes and starting dilutions, and reuse ids.
- src/transcript.tests applies that audit, and a plain model of the waiting tubes, to what the whole program prints. That covers instant and live runs, with rushes, bad lines and a signal at a random time.
- src/worker.tests does the same with a stop in the middle of a slow write or of a line, and with output that's lost at any byte.
- The scripts in test/ run the built program. run.sh gives it real pipes and signals, and 50,000 tubes, and long_lines.sh gives it lines of a few megabytes. lost_output.sh takes its output away, and handover.sh stops it and has a second feeder carry on from the same pipe.
