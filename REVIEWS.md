# Reviews

## 2027-01-08, at 5b99f73
I read the code and its claims, and called the package from a separate project through `stet add`. I built and ran all five of README.md's examples, and canceled the one under "Kinds of work" in three ways. I also tried:
- 300,000 random baselines through JSON and bytes, which all came back the same.
- Tasks that are alone with even noise, cache misses, a stale pace or reports on a timer, under several drift and time limits.
- In the kernel, 200,000 jobs with tied starts (6 s, growing about linearly), a million phases, empty and instant jobs, and times and policy fields at the ends of their ranges.

I found one bug, in an example. I found none in the regulator or the kernel.

### Bug: README.md's example under "Kinds of work" saves nothing if it's canceled
- **Input.** Use `rebuild_index` as printed, with `{"baseline":{"pace":10000,"scatter":0}}` in its file, and steps of kind 0 that each take 20 ms for one document. Cancel it after 5 s, during its third pause, by `tasks.within`, `tasks.race`, or SIGTERM under `sockets.until_signal`.
- **Right answer.** The file has `"paused":7` and `"normal_in_a_row":0`. README.md says to save "even in the middle of a pause", and the example has a branch for being canceled. Rule 9 in NOTES.md says that stopping, saving and restarting never loses pauses.
- **What it did.** It fails with `"b.json": it was stopped`, and the file keeps its old record. A pace that the run had given up is kept too. A run that finishes its steps saves properly.
- **The harm.** The nightly job that never gets going is back, for anyone who copies this. I stopped it by `tasks.within(6h, …)` on five simulated nights. Each did 1,710 units (34 s of work) and left the file as it was. It should give up the stale pace on the second night.

### For the owner to decide
Each of these follows the written rules, but could hurt a user. The policy is the default unless one is given.

README.md doesn't warn of these, or understates them:
1. **A task that's alone can be paused without end.** If its units take 1 ms or 10 ms at random, as with a cache, it's paused for 39% of its running time with 40% misses. With 50% it was paused for 19 hours in 12 hours of running, on each of five seeds, and never relearned. README.md's advice on unequal units is to name kinds, and its worst case for noise is `relearn_after`.
2. **With `drift_limit: 0`, a stale pace may never be given up.** From a baseline of 10 ms, units of 11 to 13 ms were paused for 17.5 hours in a day of running, with no relearning. With no limit it was 5 minutes. Nine lucky verdicts in a row put off relearning, as agreed, but rule 8 reads as if this couldn't happen.
3. **Contention well over the tolerance goes unseen if it slows half the reports or fewer.** An indexer has 20,000 units of 10 ms on the disk, and a search from 1 s has 5,000 of 10 ms on the disk and 11 ms in memory. The indexer is 50% slower meanwhile, and the search takes 150 s and not 105 s. There are 312 inconclusive verdicts and no pause.
4. **A steady task that reports on a timer is paused under a test time limit.** Its units take exactly 1.3 s, it reports every 2 s how many it has finished, and the limit is 5 s. Alone, it was paused for 3.3 hours in 6 hours of running. Its reports aren't steady, but a user may read rule 6 as covering it.
5. **Taking turns can cost far more than "twice as long".** In the kernel, 10,000 units of 1 ms in memory take 10,009 s, and not 10 s, beside a task with 1 s units on the disk.
6. **`relearn(Kind.of(7))` forgets all four paces.** README.md recommends `Kind.of` for a number from outside, and its none means "every kind" here.
7. **Some tasks are never regulated.** One that makes 30 reports in each run had no baseline after 100 runs. One that's starved, and reports no work for an hour, gets no verdict, even with a time limit.

README.md or NOTES.md already gives these, and each was as described:
- One slow report that outlasts the test time limit suspends nothing, though the ticket's words say that it should. It's the open question in NOTES.md.
- With units of 1 to 3 s and a limit of 5 s, a task that's alone for a day lost 2.4% at the median of 201 seeds, and 75% at worst. With 20 s the worst was 33%, and with no limit 2%.
- 200 reports at twice the usual speed cost 8 hours of pauses on an idle machine.
- Nothing is saved for a search with 1 ms requests, which takes 11 times as long, or for one that's there before the pace is learned. One that outlasts `relearn_after` is no longer yielded to.
