# Notes

## Rules that must always hold
1. A task is never suspended on the strength of one slow report, even one that outlasts the test time limit by itself.
2. Time spent suspended never counts as slow progress.
3. Pauses double exactly up to the chosen ceiling, whether or not a test time limit caused them, and return to the minimum after a verdict of normal pace.
4. Every verdict comes with the evidence that justifies it, and no report is evidence twice.
5. The reports that got a task suspended, by a test time limit or otherwise, are never learned as its normal pace.
6. Regulation only delays background work: none is lost, and a task that's left alone is never suspended, however it mixes its kinds, if each has been steady at its own pace ever since the task began to learn it.
7. The foreground time saved is the true difference between the same work with and without regulation.
8. A kind's pace is given up once it has earned `relearn_after` of pauses, including any that a test time limit caused, without nine normal verdicts in a row on that kind. Fewer, or another kind's, never put that off, and nine always do, lucky or not, so a task's pauses have no bound in all. Stopping, saving and restarting never loses or adds to either count.
9. Under a drift limit, no verdict moves a pace that's kept further than its running time allows.
10. One kind's reports are never evidence about another kind, and are never learned into its pace.
11. A test time limit never causes a pause until a test has run for that long, with more slow reports than normal ones.
12. A task that follows README.md's examples keeps its pauses, and discards a pace that it gave up, whether it finishes or is canceled.
13. Every kind is forgotten at a caller's request only when the caller names no kind.

## Other rules
- A report with no work, or no running time, is merged into the next of its own kind, even across a suspension or relearning.
- A task's own stop discards no report that awaits a verdict.
- A test that's undecided after 32 reports is inconclusive, and the task runs on.
- Any counted report can take a test to its time limit and earn the pause, even a normal one.
- Only tests that end as normal are learned from, and one report moves the pace by at most 1/256, and never past itself. After a slow or inconclusive verdict on a kind, its next 8 normal ones aren't learned from, even across a restart.
- Under a drift limit, neither the part of a move that was cut nor an allowance that wasn't used is carried forward.
- A pause counts in full toward relearning, even if the run ends during it. The next run begins unsuspended, with no reports awaiting a verdict, and its own policy decides when the pace is given up.
- A stored baseline is refused if its pauses are negative, if its normal verdicts in a row are outside 0 to 9, or if it has pauses beside nine of them, since the ninth clears the pauses. One that's refused, for any kind, refuses the whole start.
- A time that's earlier than one already given is refused, and so is resuming a task that's running.
- The clock ends after 18,000 years, and a pause that would pass its end stops there.
- In the kernel, each resource serves requests in the order they arrive. Ties go to the foreground, and then to the job that's listed first.
- The kernel doesn't report the last unit of a background task's whole job, since there's then nothing to suspend.
- A phase with no units is skipped, and a job with no phases or no rounds has no work. If a job has units of its own as well as phases, those come first in each round, as kind 0. A `Job` or a `Phase` with a value outside its range panics where it's made.
- A background task's baselines are checked before any verdict, even if it has no work, and an invalid one fails the simulation with `InvalidBaseline`. They're given by the task's position. A task beyond the end of the list starts with none, and a list with more entries than there are tasks panics.
- A simulation whose times pass a Duration's range, about 36,000 years, fails with `TooLong`.
