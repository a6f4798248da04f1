# Notes

## Open questions about the spec
- **Which is "the next sample"?** We take it to be the next tube that the pipette visits, and doubt every draw from it, whichever test was strong. Doubting only the next draw, or only the same test, would save repeats but trust more.
- **Does a wash remove the doubt?** We assume so. Otherwise a repeat could be doubted in its turn, without end.
- **Does a compatible test in between stand in for a wash?** We assume not, and that two tests are incompatible in either order.
- **What makes a volume "usable"?** We take what's above the analyzer's dead volume, rounded down to a whole microliter.
- **Should a tube also wait for the repeats of the tube before it?** We wait only for first readings. If a doubted tube read in range and its repeat then read above it, the tube after it would keep its results, and might have left. The simulator can't do that, but a noisy reader could. Waiting would close the gap, and hold such tubes for another reaction time.
- **May a doubted test be diluted when a full repeat doesn't fit?** We give a reason. Diluting would give a less precise value.
- **Should a booked dose be called off when the tube before proves strong?** We keep every booking, so that draw is made and doubted, even if it's the tube's last. Washing and booking again would save the sample.

## Rules that must always hold
1. A test starts only when the reader is free at the end of its reaction time, and it's read at exactly that moment.
2. The pipette does one thing at a time, and is washed between any two incompatible tests.
3. Draws from a tube never exceed its usable whole microliters.
4. A reading above the range is never given as a result. No value comes from a dose that followed, unwashed, a tube that's above the range in an offered test that was ordered on it, whether or not that test was run.
5. A tube isn't ejected while any result could still call for a repeat.
6. Every tube leaves once, with a result or a reason for each test that was ordered.

## Other rules
- Tubes are loaded in the order of their lines, so one with a late `at` holds up those behind it.
- Tests are dosed in the order given, and repeats go ahead of them. The pipette waits if the next test's turn at the reader isn't free.
- A tube's sample is set aside for its tests in their order, and one that doesn't fit is skipped. A repeat only uses what's left after that.
- A reaction is timed from the end of its dose to the start of its reading. A reading of exactly `max_reading` is in range.
- A repeat has a wash on each side. The pipette is also washed on leaving a tube that's known to be strong when the next dose is booked, so that dose isn't doubted.
- If a tube had a test skipped as `not_enough_sample`, the pipette is washed between its doses and the next dose from any other tube, even if it has left the rack, and whatever the next test is. It's one ordinary wash, shared with any other that's due, and casts no doubt. An `unknown_test` calls for no wash, and nor does a tube that gave no draw.
- A tube that follows another with no wash stays until that one has had a first reading for each test, or has proved strong.
- After a reading above the range, the repeat takes the mildest further dilution that fits and still leaves enough to spare for a draw at the test's highest. The highest itself needs only to fit. Nothing is set aside for that later draw, so another test's repeat may use it.
- A doubted test is repeated undiluted. If it read above the range and can be diluted, it gets just the diluted repeat.
- A tube is rejected if its id is still on the rack when its turn comes, or if it has no tests. Blank lines are skipped.
- Volumes and concentrations have at most three decimal places. Volumes go up to a liter, concentrations and `at` to a billion, and durations to a million seconds.
- After a signal, each line that had been read is answered. If the input hadn't ended, standard error names the last such line.
- The simulated analyzer never breaks down or runs out of cuvettes. If the process is held up, as by a slow reader of its output, the analyzer's clock waits and then catches up, so no reaction is mistimed.
- Nothing is saved, so a run that's killed loses the tubes on its rack.
