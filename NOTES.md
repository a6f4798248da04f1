# Notes

## Open questions about the spec
- **Should a doubted test's repeat keep something back for a noisy reader?** It keeps nothing, as the owner asked. If the test read in range and its repeat then reads above it, too little may be left to dilute it, so rule 7 holds only while a tube's readings agree. The simulator's always do.

## Rules that must always hold
1. A test starts only when the reader is free at the end of its reaction time, and it's read at exactly that moment.
2. The pipette does one thing at a time, and is washed between any two incompatible tests.
3. Draws from a tube never exceed its usable whole microliters.
4. A reading above the range is never given as a result. No value comes from a dose that followed, unwashed, a tube that's above the range in an offered test that was ordered on it, whether or not that test was run.
5. A tube isn't ejected while any result could still call for a repeat.
6. Every tube leaves once, with a result or a reason for each test that was ordered.
7. A tube with a single test, and enough for its first draw and one at that test's highest dilution, never leaves with a reason for want of sample. For a test with no dilutions, that's two full draws.

## Other rules
- Tubes are loaded in the order of their lines, so one with a late `at` holds up those behind it.
- Tests are dosed in the order given, and repeats go ahead of them. The pipette waits if the next test's turn at the reader isn't free.
- A tube's usable volume is the whole microliters above the dead volume.
- A tube's sample is set aside for its tests in their order, and one that doesn't fit is skipped. A repeat only uses what's left after that.
- A reaction is timed from the end of its dose to the start of its reading. A reading of exactly `max_reading` is in range.
- A pair of tests is incompatible in either order, and a compatible test between them doesn't stand in for the wash.
- A reading above the range casts doubt on every draw from the next tube that the pipette visits, whichever test was strong. A wash between the two tubes clears the doubt.
- A booked dose is never called off. If the tube before proves strong meanwhile, the draw is made and doubted, even if it's the tube's last.
- A repeat has a wash on each side. The pipette is also washed on leaving a tube that's known to be strong when the next dose is booked, so that dose isn't doubted.
- If a tube had a test skipped as `not_enough_sample`, the pipette is washed between its doses and the next dose from any other tube, even if it has left the rack, and whatever the next test is. It's one ordinary wash, shared with any other that's due, and casts no doubt. An `unknown_test` calls for no wash, and nor does a tube that gave no draw.
- A tube that follows another with no wash stays until that one has had a first reading for each test, or has proved strong. It doesn't wait for that one's repeats.
- After a reading above the range, the repeat takes the mildest further dilution that fits and still leaves enough to spare for a draw at the test's highest. The highest itself needs only to fit. Nothing is set aside for that later draw, so another test's repeat may use it.
- A doubted test that read in range is repeated undiluted if that fits, and otherwise at the mildest dilution that fits, with nothing kept back. That's chosen once it has been both read and doubted, and it's an ordinary repeat. It gets a reason only if no draw fits.
- A doubted test that read above the range gets just the diluted repeat, if it can be diluted. Otherwise it's repeated undiluted if that fits.
- A tube is rejected if its id is still on the rack when its turn comes, or if it has no tests. Blank lines are skipped.
- Volumes and concentrations have at most three decimal places. Volumes go up to a liter, concentrations and `at` to a billion, and durations to a million seconds.
- After a signal, each line that had been read is answered. If the input hadn't ended, standard error names the last such line.
- The simulated analyzer never breaks down or runs out of cuvettes. If the process is held up, as by a slow reader of its output, the analyzer's clock waits and then catches up, so no reaction is mistimed.
- Nothing is saved, so a run that's killed loses the tubes on its rack.
