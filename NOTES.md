# Notes

## Rules that must always hold
1. A test starts only when the reader is free at the end of its reaction time, and it's read at exactly that moment.
2. The pipette does one thing at a time, and is washed between any two incompatible tests.
3. Draws from a tube never exceed its usable whole microliters.
4. A reading above the range is never given as a result. No value comes from a dose that followed, unwashed, a tube that's above the range in an offered test that was ordered on it, whether or not that test was run.
5. A tube isn't ejected while any result could still call for a repeat.
6. Every tube that's loaded leaves once, with a result or a reason for each test that was ordered. That's on standard output or else on standard error, unless the feeder is killed or both are lost.
7. A tube with a single test, and enough for its first draw and one at that test's highest dilution, never leaves with a reason for want of sample. For a test with no dilutions, that's two full draws. This holds while the tube's readings agree.
8. No routine dose is booked while an urgent test is waiting to be booked, and no urgent result waits for a routine tube's readings or is doubted because of them.
9. A result that's printed early is the one that its tube leaves with.
10. The rack never holds more than `rack_positions` tubes, nor more routine ones than `rack_positions` minus `urgent_positions`.
11. No test is dosed at a milder dilution than its line asked for.
12. No two tubes on the rack or waiting share an id.
13. After a signal, while the output works, every nonblank line of a pipe has been answered once or is still whole in the pipe.

## Other rules
These are the ones that neither SPEC.md nor README.md gives, and they use README.md's terms.

### Lines and waiting tubes
- A line arrives after the steps that are due by its `at`. Blank lines are skipped.
- A bad line is rejected as it arrives, and any `at` in it is ignored. A line that has `rush` and no `id` is judged as a rush, and any other as a tube. A tube needs at least one test, and a dilution has to be written as a whole number.
- Volumes and concentrations have at most three decimal places. Volumes go up to a liter, concentrations and `at` to a billion, and durations to a million seconds.
- Places are filled before the next step or line: urgent tubes first, and each kind in its order of arrival. A rushed tube goes behind the urgent ones that are waiting.

### Booking and washing
- A tube's sample is set aside for its tests in their order, and a test whose first draw doesn't fit is skipped, with no other dilution tried.
- Repeats are booked in the order that they were called for, and first attempts in the order of their tubes' loading and then as given. A diluted first attempt isn't a repeat. The pipette waits if the next test's turn at the reader isn't free.
- A booked dose is never moved or called off. If the tube before proves strong meanwhile, the draw is made and doubted, even if it's the tube's last.
- As a dose is booked, the pipette gets one wash if any of these is true, and otherwise none. Each looks back as far as the last wash, even to a tube that has left the rack.
  - It has dosed a test that's incompatible with this one, in either order, whatever came between.
  - This dose is a repeat, or it has dosed one.
  - This dose is urgent, and it has dosed a routine tube.
  - The tube before is known to be strong.
  - The tube before had a test skipped as `not_enough_sample`, or has one with a starting dilution above 1, however weak it proves. An `unknown_test` doesn't count, and nor does a tube that gave no draw.

### Doubts and repeats
- A reading of exactly `max_reading` is in range.
- A strong tube casts doubt on every draw that has it as the tube before, whichever test was strong. That includes the remaining draws of a routine tube that an urgent one interrupted. Such a draw's result waits until the tube before has proved strong or had all its first readings, and not for that tube's repeats.
- A doubted test's repeat is chosen once it has been both read and doubted. If it read in range, nothing is kept back for a further dilution. If it read above the range, it gets just the diluted repeat, or the same draw again if it can't be diluted further and that fits.
- An urgent test that isn't run is printed just after `loaded`. Those that a reading settles come after its `read` and `doubted` events and before any `ejected`: the test just read, then the others in their tube's order.

### Stops and lost output
- A signal turns away the waiting tubes in the order of their lines, and then each later line that had been read, a rush included. Standard error only names the last line if the input hadn't ended.
- Lost output stops the reading as a signal does. A part-read line that's only spaces is turned away too, unless it ends in time and is blank. A part-read line of a file is left there.
- Output counts as lost from the first write that fails, and isn't tried again. If that write was a tube's `loaded`, the tube is on the rack, and is finished. An `ejected` that was cut short goes to standard error whole. The rack is finished even if standard error is lost too.
- If the process is held up, as by a slow reader of its output or by taking the rest of a line, the analyzer's clock waits and then catches up, so no reaction is mistimed.
- The simulated analyzer never breaks down or runs out of cuvettes. Nothing is saved, so a run that's killed loses the tubes on its rack.
