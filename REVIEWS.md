# Reviews

## 2027-01-07, at 6a836b0
No bug found.

### What was tried
- 5,000 random replays (160,000 results) with varied setups, urgent tubes, rushes, `dilute`, low tubes and water at the edge of the range. A separate checker held them to the timings, washes, volumes, rack limits, early results and the true concentrations.
- About 90 odd lines and 15 odd setups: repeated and misspelled fields with and without `dilute`, forms of numbers, a byte order mark, CRLF, bad UTF-8, deep nesting and cut lines. Also the largest values that the limits allow.
- One and two signals while busy, `nohup`, a pause and resume, a terminal that hangs up, half a line, non-blocking pipes, full or closed output, and the program piped into itself. An input file that was cut short or rewritten during a run gave exit code 2, and the tubes already taken were finished.
- An urgent tube and a rush during a live batch of 300. The urgent tube had its result in about 90 seconds.
- Size: 200,000 tubes took 3.5 s, and 50,000 rushes against a full waiting line 3.3 s. 20,000 tubes on a rack of 10,000 took 10 s, which README.md warns of.

### Gaps for the owner to decide
No rule forbids these, and most are documented, but each could hurt a user. The worst is first. All were seen on demo/analyzer.json.

1. **Ctrl-C on a pipeline loses the rack.** Run `tmp/main demo/analyzer.json --speed 100 < demo/tubes.jsonl | tee log`, and press Ctrl-C after a second. That ends `tee` too, so the feeder says `output was lost` and stops with no tube ejected, though sample has been drawn. README.md says that Ctrl-C finishes the tubes on the rack. That holds only if whatever reads the output outlives it.
2. **Carryover from a tube that's in range goes unmarked.** B leaves with 0.150, three times its true value, and no doubt. If B has 150 µl and nitrate 49.95, it leaves with `above_range_and_not_enough_sample`, though it's in range.

       {"id":"A","volume_ul":600,"tests":{"nitrate":50}}
       {"id":"B","volume_ul":600,"tests":{"nitrate":0.05}}

3. **Lines added to an input file during a run get no answer.** With `--speed 20000 < file` on 20,000 tubes, ten more were appended after half a second, long before the feeder reached the end. It ignored them and exited with 0. README.md doesn't say that a file is taken as it stood at the start.
4. **A diluted value can be 0.000 for water that isn't clean.** B is doubted and repeated at 12, and leaves with an iron of 0.000. Phosphate 0.02 with a `dilute` of 40 does the same. Only the result's `dilution` warns of it.

       {"id":"A","volume_ul":600,"tests":{"nitrate":400}}
       {"id":"B","volume_ul":115,"tests":{"iron":0.005}}

5. **A tube that starts diluted can cost the next one its result,** and not just a repeat. B leaves with `doubted_and_not_enough_sample`. That also happens after a nitrate of 50 started at 20, which is in range. This bears on the open question in NOTES.md, since a wash would save B's result.

       {"id":"A","volume_ul":600,"tests":{"nitrate":400},"dilute":{"nitrate":20}}
       {"id":"B","volume_ul":150,"tests":{"nitrate":1}}

6. **A fuller tube with two tests can get a worse answer.** `{"id":"A","volume_ul":235,"tests":{"iron":30,"nitrate":600}}` leaves with `above_range_and_not_enough_sample` for nitrate, though 234 µl gets both values. Iron's repeats use what nitrate's needed, as NOTES.md allows.
7. **One wrong `at` holds up an urgent tube.** After a line with `"at":86400`, an urgent tube got its result at 86470, though the rack had been empty all day.
