# Notes

## Open questions about the spec
None.

## Rules that must always hold
1. A test starts only when the reader is free at the end of its reaction time, and it's read at exactly that moment.
2. The pipette does one thing at a time, and is washed between any two incompatible tests.
3. Draws from a tube never exceed its usable whole microliters.
4. A reading above the range is never given as a result. No value comes from a dose that followed, unwashed, a tube that's above the range in an offered test that was ordered on it, whether or not that test was run.
5. A tube isn't ejected while any result could still call for a repeat.
6. Every tube that's loaded leaves once, with a result or a reason for each test that was ordered. That's on standard output or else on standard error, unless the feeder is killed or both are lost.
7. A tube with a single test, and enough for its first draw and one at that test's highest dilution, never leaves with a reason for want of sample. For a test with no dilutions, that's two full draws. This holds while the tube's readings agree.
8. No routine dose is booked while an urgent test is waiting to be booked, and no urgent result waits for a routine tube's readings or is doubted because of them.
9. A result that's printed early is the one that its tube leaves with.
10. The rack never holds more than `rack_positions` tubes, nor more routine ones than `rack_positions` minus `urgent_positions`.
11. No test is dosed at a milder dilution than its line asked for.
12. No two tubes on the rack or waiting share an id.
13. After a signal, while the output works, every nonblank line of a pipe has been answered once or is still whole in the pipe.

## Other rules
- Lines arrive in order, each after the steps that are due by its `at`, so one with a late `at` holds up those behind it. A tube that's waiting for a place doesn't, but while 10,000 are waiting no line arrives, not even a rush.
- A bad line is rejected as it arrives, and any `at` in it is ignored. A line that has `rush` and no `id` is judged as a rush, and any other as a tube.
- A line is bad if its `dilute` names anything but an offered test of that tube, or gives it anything but 1 or one of its `dilutions`, written as a whole number.
- Places are filled before the next step or line: urgent tubes first, and each kind in its order of arrival. A tube's turn comes when there's a place that it may take.
- A rush makes the waiting routine tube with its id urgent, behind the urgent ones that are waiting. It's rejected if there's no such tube.
- Urgent repeats are booked first, then urgent first attempts, routine repeats and routine first attempts. Repeats go in the order that they were called for, and first attempts in the order of their tubes' loading and then as given. The pipette waits if the next test's turn at the reader isn't free.
- Before an urgent dose, the pipette is washed if it has dosed a routine tube since its last wash, even one that has left. It's one ordinary wash, shared with any other that's due.
- An urgent tube can cast doubt on the next tube of either kind, including the remaining draws of one that it interrupted.
- Each test of an urgent tube is printed once, as soon as its outcome is final. One that isn't run comes just after `loaded`. Those that a reading settles come after its `read` and `doubted` events and before any `ejected`: the test just read, then the others in their tube's order.
- A tube's usable volume is the whole microliters above the dead volume.
- A tube's sample is set aside for its tests in their order, and one that doesn't fit is skipped. That's just the draw at the test's starting dilution, which is 1 unless `dilute` gives another, and no other is tried. A repeat only uses what's left after that.
- A reaction is timed from the end of its dose to the start of its reading. A reading of exactly `max_reading` is in range.
- A pair of tests is incompatible in either order, and a compatible test between them doesn't stand in for the wash.
- A tube is strong once it has a reading above the range.
- A strong tube casts doubt on every draw from the next tube that the pipette visits, whichever test was strong. A wash between the two tubes clears the doubt.
- A booked dose is never moved or called off, even for an urgent tube. If the tube before proves strong meanwhile, the draw is made and doubted, even if it's the tube's last.
- A repeat has a wash on each side, and a diluted first attempt isn't a repeat. The pipette is also washed on leaving a tube that's known to be strong when the next dose is booked, so that dose isn't doubted.
- If a tube had a test skipped as `not_enough_sample`, or has any with a starting dilution above 1, the pipette is washed between its doses and the next dose from any other tube, however weak it proves, even if it has left the rack, and whatever the next test is. It's one ordinary wash, shared with any other that's due, and casts no doubt. An `unknown_test` calls for no wash, and nor does a tube that gave no draw.
- A tube that follows another with no wash stays until that one has had a first reading for each test, or has proved strong. It doesn't wait for that one's repeats.
- After a reading above the range, the repeat takes the mildest further dilution that fits and still leaves enough to spare for a draw at the test's highest. The highest itself needs only to fit. Nothing is set aside for that later draw, so another test's repeat may use it.
- A doubted test that read in range is repeated at its starting dilution if that fits, and otherwise at the mildest further one that fits, with nothing kept back. That's chosen once it has been both read and doubted, and it's an ordinary repeat. It gets a reason only if no draw fits.
- A doubted test that read above the range gets just the diluted repeat, if it can be diluted further. Otherwise it's repeated at its starting dilution if that fits.
- A tube is rejected as its line arrives if one with its id is on the rack or waiting, even if it's urgent or the rack is full. It's also rejected if it has no tests. Blank lines are skipped.
- Volumes and concentrations have at most three decimal places. Volumes go up to a liter, concentrations and `at` to a billion, and durations to a million seconds.
- A signal turns away every waiting tube, in the order of their lines, and then each later line that had been read, a rush included. If the input hadn't ended, standard error names the last such line.
- The analyzer's clock waits while a stop takes the rest of a line, and then catches up. A part that's only spaces is turned away too, unless its line ends in time and is blank. Lost output stops the reading in the same way.
- Output counts as lost from the first write that fails, and isn't tried again. If that write was a tube's `loaded`, the tube is on the rack, and is finished. An `ejected` that was cut short goes to standard error whole. The rack is finished even if standard error is lost too.
- The simulated analyzer never breaks down or runs out of cuvettes. If the process is held up, as by a slow reader of its output, the analyzer's clock waits and then catches up, so no reaction is mistimed.
- Nothing is saved, so a run that's killed loses the tubes on its rack.
