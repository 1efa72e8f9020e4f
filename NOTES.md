# Notes

## Open questions
- **Whose figure is "the foreground time saved"?** A regulator can't see the foreground, so it could only guess. The simulated kernel measures it instead, by running the same workload with and without regulation. It's one figure for a run, not one for each verdict, and it's negative if regulation did harm.
- **What if the task itself becomes slower for good?** From its reports alone, that looks just like contention that never ends. After 8 hours of pauses without nine normal verdicts in a row, the regulator learns the pace afresh. A caller can change that time, or turn it off.
- **Should a brief quick spell be learned?** It is, since it looks like a crowded machine going quiet. But then the task's old pace looks like contention. With the default policy, a task that's alone and makes about 130 reports at twice its usual speed, as from a warm cache, is then paused for the whole 8 hours. Learning quick paces more slowly would make that rarer, and a crowded start slower to correct. A start at half speed now takes about as many quiet reports.
- **What about contention that slows the task only a little, or a little at a time?** It goes unseen, however much the foreground suffers. A search with 1 ms requests takes 11 times as long beside an indexer with 10 ms ones, but it only slows the indexer by 10%. And 20 such searches that arrive a second apart are learned as a gradual change, though together they make the indexer three times as slow. Neither gets a pause. A lower `tolerance_percent` helps a task that's steady enough.
- **Are 31 reports enough for the first pace?** For 1 to 4 in 100 very erratic tasks, such as one that hits a cache 30% of the time, they give a pace that's too quick. The task is then paused on an idle machine, for up to the whole 8 hours. More reports would make that rarer, but the record larger and protection later.

## Rules that must always hold
1. A task is never suspended on the strength of one slow report.
2. Time spent suspended never counts as slow progress.
3. Pauses double exactly up to the chosen ceiling, and return to the minimum after a verdict of normal pace.
4. Every verdict comes with the evidence that justifies it, and no report is evidence twice.
5. The reports that got a task suspended are never learned as its normal pace.
6. Regulation only delays background work: none is lost, and a task that's left alone at a steady pace is never suspended.
7. The foreground time saved is the true difference between the same work with and without regulation.
8. A pace that keeps getting a task suspended is given up after `relearn_after` of pauses, even if some tests pass by luck.
9. Stopping, saving and restarting never loses or adds to the pauses that count toward giving up a pace, and never makes a lucky test count for more.

## Other rules
- A report with no work, or no running time, is merged into the next one.
- A test that's undecided after 32 reports is inconclusive. The task runs on, and its next pause stays as it was.
- Only tests that end as normal are learned from, and one report moves the pace by at most 1/256, and never past itself. After a slow or inconclusive verdict, the next 8 normal ones aren't learned from, even across a restart.
- Relearning doesn't reset the next pause. Only a normal verdict does.
- A stored baseline is refused if its pauses are negative, if its normal verdicts in a row are outside 0 to 9, or if it has pauses beside nine of them, since the ninth clears the pauses.
- A time that's earlier than one already given is refused, and so is resuming a task that's running.
- In the kernel, each resource serves requests in the order they arrive. Ties go to the foreground, and then to the job that's listed first.
- Regulated background tasks take turns, a unit each, so that they don't take each other for the foreground. That's part of regulation, so its effect is in the time saved.
- The kernel reports each unit of a background task except its last, after which there's nothing to suspend.
- A simulation whose times pass a Duration's range, about 36,000 years, fails with `TooLong`.
