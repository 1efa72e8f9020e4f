# Reviews

## 2027-01-08, at 5b99f73
I read the code and its claims, and called the package from a separate project through `stet add`. I built and ran all five of README.md's examples, and canceled the one under "Kinds of work" in three ways. I also tried:
- 300,000 random baselines through JSON and bytes, which all came back the same.
- Tasks that are alone with even noise, cache misses, a stale pace or reports on a timer, under several drift and time limits.
- In the kernel, 200,000 jobs with tied starts (6 s, growing about linearly), a million phases, empty and instant jobs, and times and policy fields at the ends of their ranges.

I found one bug, in an example. I found none in the regulator or the kernel.

### Bug: README.md's example under "Kinds of work" saves nothing if it's canceled
- **Input.** Use `rebuild_index` as printed, with `{"baseline":{"pace":10000,"scatter":0}}` in its file, and steps of kind 0 that each take 20 ms for one document. Cancel it after 5 s, during its third pause, by `tasks.within`, `tasks.race`, or SIGTERM under `sockets.until_signal`.
- **Right answer.** The file has `"paused":7` and `"normal_in_a_row":0`. README.md says to save "even in the middle of a pause", and the example has a branch for being canceled. Rule 9 in NOTES.md says that stopping, saving and restarting never loses pauses.
- **What it did.** It fails with `"b.json": it was stopped`, and the file keeps its old record. A pace that the run had given up is kept too. A run that finishes its steps saves properly.
- **The harm.** The nightly job that never gets going is back, for anyone who copies this. I stopped it by `tasks.within(6h, …)` on five simulated nights. Each did 1,710 units (34 s of work) and left the file as it was. It should give up the stale pace on the second night.

### For the owner to decide
Each of these follows the written rules, but could hurt a user. The policy is the default unless one is given.

README.md doesn't warn of these, or understates them:
1. **A task that's alone can be paused without end.** If its units take 1 ms or 10 ms at random, as with a cache, it's paused for 39% of its running time with 40% misses. With 50% it was paused for 19 hours in 12 hours of running, on each of five seeds, and never relearned. README.md's advice on unequal units is to name kinds, and its worst case for noise is `relearn_after`.
2. **With `drift_limit: 0`, a stale pace may never be given up.** From a baseline of 10 ms, units of 11 to 13 ms were paused for 17.5 hours in a day of running, with no relearning. With no limit it was 5 minutes. Nine lucky verdicts in a row put off relearning, as agreed, but rule 8 reads as if this couldn't happen.
3. **Contention well over the tolerance goes unseen if it slows half the reports or fewer.** An indexer has 20,000 units of 10 ms on the disk, and a search from 1 s has 5,000 of 10 ms on the disk and 11 ms in memory. The indexer is 50% slower meanwhile, and the search takes 150 s and not 105 s. There are 312 inconclusive verdicts and no pause.
4. **A steady task that reports on a timer is paused under a test time limit.** Its units take exactly 1.3 s, it reports every 2 s how many it has finished, and the limit is 5 s. Alone, it was paused for 3.3 hours in 6 hours of running. Its reports aren't steady, but a user may read rule 6 as covering it.
5. **Taking turns can cost far more than "twice as long".** In the kernel, 10,000 units of 1 ms in memory take 10,009 s, and not 10 s, beside a task with 1 s units on the disk.
6. **`relearn(Kind.of(7))` forgets all four paces.** README.md recommends `Kind.of` for a number from outside, and its none means "every kind" here.
7. **Some tasks are never regulated.** One that makes 30 reports in each run had no baseline after 100 runs. One that's starved, and reports no work for an hour, gets no verdict, even with a time limit.

README.md or NOTES.md already gives these, and each was as described:
- One slow report that outlasts the test time limit suspends nothing, though the ticket's words say that it should. It's the open question in NOTES.md.
- With units of 1 to 3 s and a limit of 5 s, a task that's alone for a day lost 2.4% at the median of 201 seeds, and 75% at worst. With 20 s the worst was 33%, and with no limit 2%.
- 200 reports at twice the usual speed cost 8 hours of pauses on an idle machine.
- Nothing is saved for a search with 1 ms requests, which takes 11 times as long, or for one that's there before the pace is learned. One that outlasts `relearn_after` is no longer yielded to.

## 2027-01-08, second review, at b1ed1c3
I read the code and its claims, and looked where the review above didn't, again from a separate project. These all came out right:
- 960,000 reports against a model of my own in Python, with all four kinds, random policies, stops, restarts and relearning. Every verdict and its evidence agreed.
- 2,000 random workloads with jitter give the same verdicts and times as at 44298d1 and e5d13a5, so older callers still get their answers.
- On the real clock, a task yielded to a rival for its core within 0.2 s, and was never paused when alone. None of 6,000 pauses, from 1 µs to 7 ms, had its `resume` refused after `tasks.sleep`.
- Stored JSON that's empty, cut short or out of range is refused. The longest total of pauses, and a scatter that has decayed to 1.5e-322, come back the same.
- Quick spells of 17 s under a drift limit of 1, and of 8 s under 2, cost no pause. The demo and the benchmark run, and the package passes `stet release`.

I found no new bug in the regulator or the kernel. The bug above isn't fixed yet, and a second example has it too.

### Bug: `save`, under "Saving and restoring" in README.md, also saves nothing if its task is canceled
- **Input.** Use `restore` and `save` as printed, with `{"baseline":{"pace":10000,"scatter":0}}` in the file. Between them, report units of 20 ms, and leave the loop when a pause's sleep is cut short. Run it all under `tasks.within(5s, …)`.
- **Right answer.** The file has `"paused":7`, as the regulator does. That section says to save "even in the middle of a pause", and rule 9 in NOTES.md says that stopping never loses pauses.
- **What it did.** It fails with `"b.json": it was stopped`, and the file keeps its old record.

### For the owner to decide
Each of these follows the written rules, but could hurt a user, and README.md omits or understates it. The policy is the default unless one is given. Worst first:
1. **A mild quick spell does harm sooner than the one that README.md gives.** It warns of about 130 reports at twice the usual speed. But from a pace of 10 ms, just 63 reports of 8 ms, or half a second, cost 8 hours of pauses on an idle machine. It takes 127 reports of 5 ms, and 195 of 1 ms. With `tolerance_percent: 5`, 47 reports of 9 ms are enough.
2. **A quick start costs 8 hours, whatever the drift limit.** A new task does 16 units of 1 ms, as with cached documents, and then units of 10 ms. Its 10 minutes of work get 28,863 s of pauses with a limit of 0, 1 or none. With 15 quick units there's no pause. README.md says that the limit doesn't apply to the first pace, but also that 0 withstands any quick spell, and it warns of a bad first pace only for very erratic tasks.
3. **A drift limit of 1 doesn't guard against a load that builds up slowly.** An indexer has 100,000 units of 10 ms on the disk, and 20 searches, each with 30,000 units of 1 ms, start 10 s apart from 5 s. There's no pause, and nothing is saved. A limit of 0 saves 7,705 s, and a limit of 1 does work if they're 5 s apart. README.md says that a limit guards against such a load, and gives no rate.
4. **Each stale kind costs its own 8 hours.** Four kinds take turns, with baselines of 10 ms and units that now take 20 ms, as after a move to a slower disk. Ten minutes of work get 31 hours of pauses on an idle machine.
5. **Cheap units hide heavy contention on the others.** An indexer repeats 4 units of 0.1 ms in memory and 6 of 10 ms on the disk, all as kind 0. A search from 20 s, with 10,000 units of 8 ms on the disk, slows those six by 80%. There's no pause, and it takes 180 s and not 80 s. With 2 cheap units in 10, it takes 81 s.
6. **With many tasks, the pauses stop helping.** Indexers have units of 2 s on the disk, and a search from 1,000 s has 600 of the same, which take 1,200 s alone. It takes 1,414 s beside one indexer, 2,270 s beside four and 2,398 s beside eight, since one of them is then always awake. The time saved still looks large, thanks to taking turns.
7. **Outside the kernel, two regulated tasks take each other for the foreground,** and README.md doesn't say so. Usually one just waits for the other, as in all eight of my runs on the real clock. But in simulated time they can pause and wake together. Two with baselines of 10 ms, and 60,000 units of exactly 10 ms on one disk, start 5 s apart. They take 8.3 hours and not 20 minutes. With 1% of jitter, that happened on none of 100 seeds.
