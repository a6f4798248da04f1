# Reviews

## 2027-01-07, at 6a836b0
No bug found.

### What was tried
- 5,000 random replays (160,000 results) with varied setups, urgent tubes, rushes, `dilute`, low tubes and water at the edge of the range. A separate checker held them to the timings, washes, volumes, rack limits, early results and the true concentrations.
- About 90 odd lines and 15 odd setups: repeated and misspelled fields with and without `dilute`, forms of numbers, a byte order mark, CRLF, bad UTF-8, deep nesting and cut lines. Also the largest values that the limits allow.
- One and two signals while busy, `nohup`, a pause and resume, a terminal that hangs up, half a line, non-blocking pipes, full or closed output, and the program piped into itself. An input file that was cut short or rewritten during a run gave exit code 2, and the tubes already taken were finished.
- An urgent tube and a rush during a live batch of 300. The urgent tube had its result in about 90 seconds.
- Size: 200,000 tubes took 3.5 s, and 50,000 rushes against a full waiting line 3.3 s. 20,000 tubes on a rack of 10,000 took 10 s, which README.md warns of.

### Gaps for the owner to decide
No rule forbids these, and most are documented, but each could hurt a user. The worst is first. All were seen on demo/analyzer.json.

1. **Ctrl-C on a pipeline loses the rack.** Run `tmp/main demo/analyzer.json --speed 100 < demo/tubes.jsonl | tee log`, and press Ctrl-C after a second. That ends `tee` too, so the feeder says `output was lost` and stops with no tube ejected, though sample has been drawn. README.md says that Ctrl-C finishes the tubes on the rack. That holds only if whatever reads the output outlives it.
2. **Carryover from a tube that's in range goes unmarked.** B leaves with 0.150, three times its true value, and no doubt. If B has 150 µl and nitrate 49.95, it leaves with `above_range_and_not_enough_sample`, though it's in range.

       {"id":"A","volume_ul":600,"tests":{"nitrate":50}}
       {"id":"B","volume_ul":600,"tests":{"nitrate":0.05}}

3. **Lines added to an input file during a run get no answer.** With `--speed 20000 < file` on 20,000 tubes, ten more were appended after half a second, long before the feeder reached the end. It ignored them and exited with 0. README.md doesn't say that a file is taken as it stood at the start.
4. **A diluted value can be 0.000 for water that isn't clean.** B is doubted and repeated at 12, and leaves with an iron of 0.000. Phosphate 0.02 with a `dilute` of 40 does the same. Only the result's `dilution` warns of it.

       {"id":"A","volume_ul":600,"tests":{"nitrate":400}}
       {"id":"B","volume_ul":115,"tests":{"iron":0.005}}

5. **A tube that starts diluted can cost the next one its result,** and not just a repeat. B leaves with `doubted_and_not_enough_sample`. That also happens after a nitrate of 50 started at 20, which is in range. This bears on the open question in NOTES.md, since a wash would save B's result.

       {"id":"A","volume_ul":600,"tests":{"nitrate":400},"dilute":{"nitrate":20}}
       {"id":"B","volume_ul":150,"tests":{"nitrate":1}}

6. **A fuller tube with two tests can get a worse answer.** `{"id":"A","volume_ul":235,"tests":{"iron":30,"nitrate":600}}` leaves with `above_range_and_not_enough_sample` for nitrate, though 234 µl gets both values. Iron's repeats use what nitrate's needed, as NOTES.md allows.
7. **One wrong `at` holds up an urgent tube.** After a line with `"at":86400`, an urgent tube got its result at 86470, though the rack had been empty all day.

## 2027-01-07, at a492252
One bug found. This review looked where the one above didn't, and the code hasn't changed since that one.

### Bug: a stop takes a tube from a pipe and never answers it
Stop a busy feeder with SIGTERM, and start another on the same pipe:

    seq 200 | awk '{printf "{\"id\":\"T%d\",\"volume_ul\":600,\"tests\":{\"iron\":1},\"at\":%d}\n", $1, $1 * 90}' > tubes
    cat tubes | { timeout 1 tmp/main demo/analyzer.json --speed 100; tmp/main demo/analyzer.json --instant; } > out
    grep '"T71"' out

**The right answer:** T71 is either turned away by the first feeder, or left in the pipe for the second. NOTES.md says that a signal turns away each line that had been read, and README.md that each line is answered once.

**What it did:** T71 is nowhere in the output, though the other 199 tubes are. The first feeder says `stopped, and read no input after line 70`, but all of line 71 except its newline has gone from the pipe. The second starts at T72, rejects nothing and exits with 0.

More often, only part of the line goes. With `60` in place of `90`, T72 is lost, and the second feeder rejects what's left of it as a syntax error, with no id. Of 848 random stops that left input in a pipe, 423 took part of a line, and 2 of those took all but the newline. None lost more than one tube. Someone who sends the lines again from their own copy, after the line that's named, loses nothing.

### What else was tried
- 4,000 random runs, each compared with variants that should print the same: the setup's lists reordered or doubled, a `dilute` of 1 on each test that had none, an added unknown test, all times scaled and shifted, and reused ids made unique. A quarter were also run live. None differed.
- The same runs without `dilute`, against a build from before the ticket (878c165). They matched byte for byte.
- 1,500 real SIGTERMs at random moments, with piped input, both instant and live. Each line up to the one that's named was answered once, and every loaded tube left. Also seven pairs of signals.
- 38 more odd lines, such as the code's own field names, nulls, arrays, escaped names, numbers that would wrap, and an id that looks like an event. Input that's partly read, closed or a folder, and a setup through a link or a pipe.
- 2,000,000 tubes through one pipe, which stayed under 9 MB. An idle feeder used next to no processor time.

### More gaps for the owner to decide
No rule forbids these. The worst is first, and they were seen on demo/analyzer.json unless another setup is given.

1. **A batch that's sent twice is run twice, unless it's small.** Send 12 tubes like `{"id":"T1","volume_ul":110,"tests":{"iron":1}}`, and then the same 12 lines. All 24 are run, with exit code 0. If the lines meant the same tubes, each gave 120 µl of its usable 60. With 5 tubes, the second copies are rejected. So timing decides whether a repeated id is a mistake or a new tube.
2. **Doubt can cost a result two tubes after the strong one.** B reads above the range only because of A's carryover, and so counts as strong. C leaves with `doubted_and_not_enough_sample`, though B's repeat then gives 1.000. B is also repeated at a dilution of 5, though it has enough for an undiluted draw.

       {"id":"A","volume_ul":600,"tests":{"nitrate":30000}}
       {"id":"B","volume_ul":600,"tests":{"nitrate":1}}
       {"id":"C","volume_ul":150,"tests":{"nitrate":1}}

3. **A first Ctrl-C loses the rack if it follows SIGTERM or SIGHUP.** Run demo/tubes.jsonl with `--speed 400`, send SIGTERM after 0.4 s, and press Ctrl-C 0.4 s later. It ends with four of the five tubes on the rack, and doesn't say which. README.md says that it takes a second Ctrl-C.
4. **A rush can get its tube rejected.** With `rack_positions` 2 and `urgent_positions` 1, the first two lines alone give both tubes a result. With the third, the second tube is `rushed`, and then rejected because its id is still on the rack.

       {"id":"A","volume_ul":600,"tests":{"iron":1}}
       {"id":"A","volume_ul":600,"tests":{"iron":2}}
       {"rush":"A"}

5. **A very large setup slows a replay.** With 200 tests, 2,500 incompatible pairs and a rack of 100, 2,000 tubes of 20 tests that never need a wash took 53 s. With 40 tests and 100 pairs, they took 0.4 s. A run in real time wouldn't notice.
