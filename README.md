# Polite background tasks

A regulator that keeps a background task, such as rebuilding a search index, out of the way of the people who share its machine. The task reports the work that it completes. When its reports slow down, something else must want a resource that it's using, so it's suspended for longer and longer until its pace is normal again. The regulator never needs to know which resource is crowded.

Add the package with `stet add DIR office/polite`, where DIR is this folder.

## Regulating a task
A `Regulator` is a fixed record of about 800 bytes. It reads no clock and never sleeps, so you give it the time and do the waiting. Call `report` after each batch of work, ideally every 10 to 100 ms.

```stet
import office/polite { Regulator }
import tasks

pub fn rebuild_index(batches: Int, index_batch: fn(Int) -> Size) {
  var regulator = Regulator.new(Clock.monotonic())
  for batch in 0..batches {
    if not tasks.yield_now() { return }  // The task was canceled, or is past its deadline.
    documents = index_batch(batch)
    if tasks.is_canceled() { return }  // Work that was cut short says nothing about the pace.
    verdict = regulator.report(documents, Clock.monotonic()) else continue
    if verdict.decision is :suspend(pause) {
      Console.print("{verdict.evidence.slow_reports} slow reports, so pausing for {pause}")
      if tasks.sleep(pause) != :woke { return }
      regulator.resume(Clock.monotonic())
    }
  }
}

fn main() {
  // Each batch stands for one document. From the 32nd on, a search makes them ten times as slow.
  rebuild_index(44, batch => {
    _ = tasks.sleep(if batch < 31 { 10ms } else { 100ms })
    1
  })
}
```

Save it as main.stet, and run it with `stet run main.stet`. It takes about five seconds, and prints:

```text
5 slow reports, so pausing for 1s
5 slow reports, so pausing for 2s
```

| Call | What it does |
|-|-|
| `report(work, now)`, `report(work, now, kind)` | Returns a verdict once there's enough evidence: `:suspend(pause)`, `:normal` or `:inconclusive`. Its evidence has the kind of work that it's about, the counts of slow and normal reports, their p-value, and the expected and observed pace. |
| `resume(now)` | Says that the task is running again. It's refused until the pause is over. |
| `suspend(now)` | Says that the task has stopped for another reason, such as having nothing to do. |
| `baseline()`, `Regulator.with_baseline` | Carry the learned pace, and the counts toward relearning it, over to a later run. |
| `baselines()`, `Regulator.with_baselines` | The same, for every kind of work. |
| `relearn(kind)`, `relearn()` | Says that one kind of work, or with none named, every kind, now has a different cost. |

The first 31 reports teach it the task's pace, and it follows gradual changes after that. Each later report is slow or normal, and a sign test weighs the two counts until one is too far ahead to be chance. Pass a `Policy` to `Regulator.new` to change any of these:

| Field | Default | Meaning |
|-|-|-|
| `min_pause`, `max_pause` | 1s, 64s | The first pause, and the ceiling for its doubling |
| `tolerance_percent` | 20 | How much longer than expected a report may take and still be normal. An erratic task is allowed more. |
| `slow_level`, `normal_level` | 0.05, 0.2 | The test's significance levels, for each look at the counts. A test that begins with five slow reports suspends a task, and one that begins with three normal ones clears it. |
| `relearn_after` | 8h | How much pausing, without nine normal verdicts in a row, means that the task itself has become slower, or `none` |
| `drift_limit` | `none` | How fast the learned pace may move, in whole percent for each second of running time. With 0 it holds still. |
| `test_time_limit` | `none` | The running time after which a test settles for more slow reports than normal ones, whatever `slow_level` is. It must be above 0. |

Reports can't tell it everything. The next section has the costliest limits, and these are others:
- **Contention under the tolerance goes unseen,** however much the foreground suffers. A search with 1 ms requests takes 11 times as long beside an indexer with 10 ms ones, but only slows the indexer by 10%. A lower `tolerance_percent` helps a task that's steady enough.
- **A task that has become slower for good** looks like one under contention that never ends, so it's paused for all of `relearn_after` before its new pace is learned.
- **A load that builds up in small steps** is learned as the normal pace. A drift limit only guards against one that builds up faster than the limit lets the pace follow.
- **A task that starts on a busy machine** with no saved baseline learns the crowded pace, and corrects it once the machine has been quiet for a few hundred reports.
- **The first pace can be unlucky.** For 1 to 4 in 100 very erratic tasks, 31 reports give one that's too quick, which can cost all of `relearn_after`, or more if the task keeps passing nine tests in a row.

## Three costly limits
One report at a time, these can't be told from real contention or from a task's own noise, so the regulator doesn't guess. The figures are for the default policy unless another is given, and each report is of one unit.

### A task that's alone can be paused without end
**When.** Its slow reports come in runs that earn a pause, with nine normal verdicts in a row between them, which can take just 27 reports. That can happen if its units vary in cost, or if a drift limit of 0 holds a pace that's a little too quick. Nine in a row put off relearning every time, lucky or not.

**The cost** has no bound. It can be just under `relearn_after` between each nine in a row and the next, for as long as the task runs.
- A new task repeats 30 cached documents of 1 ms and 10 uncached ones of 10 ms. It's paused for 1 s in every round of 130 ms, so for 30,000 s in 3,900 s of work, and its pace stays at 1 ms.
- From a pace of 10 ms, a task repeats 30 units of 11 ms and 10 of 13 ms, 20,000 times. With a drift limit of 0 it's paused for 60,000 s, and keeps that pace.

**What to do.** Make each report cover a whole round, or give the cheap and the costly units their own kinds. The first task is never paused if it reports once for each 40 units, or names two kinds. For the second, let the pace move. It's paused for 351 s with a drift limit of 1, and for 15 s with none.

### A few quick reports can cost 8 hours
**When.** They're learned as the pace, so that the task's usual work then looks slow.
- **While the pace is being learned,** at first or afresh, it takes 16 of the 31 reports, and no drift limit helps. A new task does 16 units of 1 ms and then 10 minutes of 10 ms ones, and is paused for 28,863 s on an idle machine. With 15 quick units it's never paused.
- **Once the pace is known,** it takes about 60 reports if there's no drift limit. From a pace of 10 ms, 63 units of 8 ms, or half a second, cost the same 28,863 s, and 62 cost nothing. Much quicker ones also widen the scatter, so it takes 127 of 5 ms, or 195 of 1 ms.

**The cost** is at most `relearn_after` and the rest of the pause that reaches it, each time it happens and for each kind. It has no bound if `relearn_after` is none, or if the task keeps passing nine tests in a row, as above.

**What to do.** Start from a baseline that was learned on ordinary work, and set a drift limit. From a pace of 10 ms with a limit of 1, neither spell costs a pause. The next section says how long a spell a limit withstands.

### Heavy contention goes unseen if it slows half the reports or fewer
**When.** The slow reports are spread among at least as many normal ones. The sign test counts reports, so it doesn't matter how slow they are. From a pace of 10 ms, a task whose units take 10 ms and 20 ms by turns is 50% slower, and is never paused. Every 32nd report is inconclusive, with 16 slow and 16 normal. If only every third is slow, the verdicts are normal.

**The cost** is that the foreground gets no protection at all, for as long as the contention lasts. In the kernel, a search that doubles every other unit of an indexer takes 150 s and not 105 s, just as with no regulation.

**What to do.** Make each report cover enough units that most reports include a slow one. If that task reports two units at a time, its 5th report earns a pause of 1 s. The report as a whole still has to be slower than the tolerance.

## Steadying the pace
By default the learned pace follows a change within seconds. Set a drift limit, as in `Policy { drift_limit: 1 }`, if your task has quick spells, such as a run of cached documents, or if foreground work piles up a little at a time. A verdict then moves the pace, up or down, by at most that percent of it for each second of running time in its evidence. The limit doesn't apply to the first pace, to relearning or to the scatter.

At the default tolerance, a steady task **whose pace is already known** then withstands a quick spell of **about 18 seconds divided by the limit,** however quick it is: 18 s with a limit of 1, and 9 s with 2. A longer spell can still cost all of `relearn_after`. With 0 a known pace withstands any, but a pace that's a little too quick may then never be corrected, and can cost pauses without end.

The price is that a crowded start is slower to correct. With a limit of 1, a task with 10 ms units that starts at half speed needs 48 s of quiet before it yields, and not 2 s. On a busy machine it may never be corrected, and with 0 it never is, so start from a baseline that was learned at a quiet time.

## Yielding sooner
By default a pause takes at least five slow reports, so a task with long units fights the foreground for a long time whenever it wakes. Report more often if you can, so long as each report still covers a fair mix of the work. If you can't, and you'd accept thinner evidence for a quicker answer, set a limit, as in `Policy { test_time_limit: 5s }`.

A counted report then suspends the task if it leaves its kind's test with at least that much running time, and with more slow reports than normal ones. **It still takes two slow reports,** however long the first one was. The evidence has the true p-value for its counts, which may be as high as 0.5, and the pause is like any other. The limit never brings on a normal or inconclusive verdict, never delays a verdict, and doesn't apply while a kind's first 31 reports teach it its pace.

In the kernel, a two-minute search takes 184 s beside an indexer whose units take 2 s, and 148 s if the indexer has a limit of 5 s.

The price is that **an erratic task is paused more often when it's alone.** One whose units take anywhere from 1 to 3 s typically loses about 3% of its time with a limit of 5 s, under 0.2% with 20 s, and next to nothing with none. Noise with a long tail costs more. Those pauses also count toward relearning and hold up learning, so an unlucky first pace is likelier to cost all of `relearn_after`. Choose the longest limit that the foreground can bear.

## Saving and restoring
Save `baseline()` when a run ends, even in the middle of a pause, and start the next run from it. While the pace is being learned afresh it's none, and you must then **discard the old record**, or the next run goes back to the pace that was given up.

A task that's canceled, or past its deadline, can only use files inside `tasks.uncanceled`. (`as_cleanup` gives up 5 s after the stop, which a long batch can outlast.) The task below then begins no further batch, saves, and returns normally. It fails if the save does. Its batches can't fail, so if yours can, as file calls do once they're stopped, catch the failure and save before you pass it on.

```stet
import io
import json { Json }
import office/polite { Baseline, Policy, Regulator }
import tasks

data Record { baseline: Baseline? }
Record is Json { is_saved = true }

fn restore(file: Path, rules: Policy) -> Regulator {
  if io.exists(file) {
    stored = json.decode<Record>(tasks.uncanceled(forever, () => io.read(file)))
    if stored.baseline is some(saved) {
      return Regulator.with_baseline(Clock.monotonic(), saved, rules)
    }
  }

  Regulator.new(Clock.monotonic(), rules)
}

fn save(file: Path, regulator: Regulator) {
  // A none is written too, which discards the old baseline.
  record = Record { baseline: regulator.baseline() }

  // A task that has been stopped can't otherwise use files.
  tasks.uncanceled(forever, () => io.save(file, json.encode(record)))
}

pub fn rebuild_index(file: Path, batches: Int, index_batch: fn(Int) -> Size) {
  var regulator = restore(file, Policy {})
  for batch in 0..batches {
    if not tasks.yield_now() { break }  // The task was canceled, or is past its deadline.
    documents = index_batch(batch)
    if tasks.is_canceled() { break }  // Work that was cut short says nothing about the pace.
    verdict = regulator.report(documents, Clock.monotonic()) else continue
    if verdict.decision is :suspend(pause) {
      if tasks.sleep(pause) != :woke { break }
      regulator.resume(Clock.monotonic())
    }
  }

  save(file, regulator)
}
```

Store all four of its fields. Besides `pace` and `scatter`, it has `paused`, the pauses toward `relearn_after`, and `normal_in_a_row`, which stops at nine. A pause counts in full, even if the run ends during it. A record with only a pace and scatter starts with nothing counted against it, and one with counts that no run could have saved fails with `InvalidBaseline`.

The new run begins unsuspended, at the minimum pause, with no reports awaiting a verdict. Its own policy decides: if the pauses are already at its limit, its next suspension gives up the pace, unless nine normal verdicts in a row come first.

## Kinds of work
If a task's units don't all cost the same, the costly ones are taken for contention. So name each report's kind, from 0 to 3. With none named it's kind 0, and any other number panics, so check one from outside with `Kind.of`. That gives none for a bad number, and no call accepts a none, so write `kind = Kind.of(number) else …` to say what happens then. This task scans and merges, and saves and restores a baseline for each:

```stet
import io
import json { Json }
import office/polite { Baseline, Kind, Regulator }
import tasks

const scanning: Kind = 0
const merging: Kind = 1

// `baseline` keeps its name from the record above, so that one that's already stored is kind 0's.
data Record { baseline: Baseline? = none, merge_baseline: Baseline? = none }
Record is Json { is_saved = true }

pub fn rebuild_index(file: Path, steps: [Kind], run_step: fn(Kind) -> Size) {
  stored = tasks.uncanceled(forever, () => {
    if io.exists(file) { json.decode<Record>(io.read(file)) } else { Record {} }
  })

  var regulator = Regulator.with_baselines(Clock.monotonic(), [
    stored.baseline,
    stored.merge_baseline,
    none,
    none,
  ])

  for kind in steps {
    if not tasks.yield_now() { break }  // The task was canceled, or is past its deadline.
    documents = run_step(kind)
    if tasks.is_canceled() { break }  // Work that was cut short says nothing about the pace.
    verdict = regulator.report(documents, Clock.monotonic(), kind) else continue
    if verdict.decision is :suspend(pause) {
      Log.line("kind {verdict.evidence.kind} is slow, so pausing for {pause}")
      if tasks.sleep(pause) != :woke { break }
      regulator.resume(Clock.monotonic())
    }
  }

  // A none is written too, which discards that kind's old baseline.
  record = Record {
    baseline: regulator.baseline(scanning),
    merge_baseline: regulator.baseline(merging),
  }

  // A task that has been stopped can't otherwise use files.
  tasks.uncanceled(forever, () => io.save(file, json.encode(record)))
}
```

Each kind has its own first 31 reports, pace, scatter, sign test and counts toward relearning, and the rules above hold kind by kind, under the task's one policy. All the running time since the last report belongs to the kind that the next one names, so report before you switch. A run learns any kind that has no baseline, and is refused if any baseline is invalid. A new caller can store the whole of `baselines()`, which has one entry for each kind.

The task has one next pause. A slow verdict on any kind doubles it, and a normal verdict on any kind returns it to the minimum. A pause counts only against the kind that earned it. It also discards the other kinds' counted reports that await a verdict, unlearned.

Kinds have two limits of their own:
- **A kind that's first met on a busy machine learns the crowded pace,** even while another kind is getting the task suspended. Start from baselines that were learned at a quiet time.
- **An uncrowded kind mixed in with a crowded one keeps the pauses short,** since its normal verdicts return the next pause to the minimum. A task that alternates at every report, with only one of its two kinds crowded, is paused for just 1 s at a time.

## Measuring the time saved
The module `kernel` simulates a disk and a memory bus. It runs your workload with and without regulation, gives you each verdict, and measures the difference to the foreground. A regulator can't see the foreground, so only the kernel gives this figure. There's one for a whole run, and it's negative if regulation did harm.

Regulated tasks take turns, a unit each, so that they don't take each other for the foreground. That can lengthen them: two that use different resources take twice as long. It's part of regulation, so what it spares the foreground counts as time saved, even if no task is ever paused.

```stet
import office/polite { Policy }
import office/polite/kernel { Job, Workload }

fn main() {
  search = Job { starts: 1s, units: 1000, disk: 10ms }
  indexer = Job { units: 2000, disk: 10ms }
  workload = Workload { foreground: [search], background: [indexer] }
  outcome = kernel.simulate(workload, Policy {}, ruling => {
    if ruling.verdict.decision is :suspend(pause) {
      Console.print("{ruling.at}: pause for {pause}")
    }
  })

  Console.print("saved {outcome.foreground_time_saved()}")  // saved 9.79s
}
```

A job may also be a list of `phases`, which it runs in order for a number of `rounds`. A background task reports each unit as its phase's kind. An outcome has the `baselines` that each background task would save at its end, and `simulate_with_baselines` starts the tasks from such a list. It fails with `InvalidBaseline` before any verdict if one is invalid, and panics if the list has more entries than there are tasks.

```stet
import office/polite { Policy }
import office/polite/kernel { Job, Phase, Workload }

fn main() {
  scan = Phase { units: 500, disk: 10ms, kind: 0 }
  merge = Phase { units: 500, disk: 20ms, kind: 1 }
  quiet = Workload { foreground: [], background: [Job { phases: [scan, merge], rounds: 10 }] }
  last_night = kernel.simulate(quiet, Policy {}, _ => {})

  busy = Workload { ..quiet, foreground: [Job { units: 3000, disk: 10ms }] }
  tonight = kernel.simulate_with_baselines(busy, last_night.baselines, Policy {}, _ => {})
  Console.print("saved {tonight.foreground_time_saved()}")  // saved 44.73s
}
```

demo/main.stet is a fuller example, and bench/main.stet times the package. Build one as in `stet build demo/main.stet -o tmp/demo`. On one core, a report took about 30 ns, and a simulated week with 7,000 searches took about 5 s.

## What's proved
These hold for any policy, and for each kind of work however the kinds are mixed. The laws about several calls are in proved.stet. The proofs take the p-values as given, and don't cover how well a pace is learned, or storing a baseline.

- **One slow report never suspends a task.** A suspension needs at least two slow reports, more slow than normal, and either a p-value within the chosen level or a test that has run for the time limit. No report is counted twice.
- **Reports are judged by your policy and baseline.** Once the pace is known, each report with work and time counts as slow if it's beyond both the tolerance and the task's scatter, and otherwise as normal. A slow or normal verdict comes as soon as its level is met, or a slow one as soon as the time limit allows, with those counts as its evidence. A report that isn't counted ends nothing.
- **A test time limit can only bring on a pause.** A report gets the same verdict as it would if the limit were lifted just then, except that it may earn a pause in place of no verdict or an inconclusive one. Its test has then run for at least the limit, with more slow reports than normal ones. The rules below hold for that pause as for any other.
- **Time spent suspended is never counted.** A suspension runs from a pause, or a call of `suspend`, until `resume`. However long it lasts, every later verdict, its evidence and the baseline are the same. A verdict's running time is exactly how long the task ran for that kind's reports since its last verdict. It's less only if some of those reports went into learning the pace, or were discarded by another kind's pause, relearning or a restart.
- **Pauses double exactly up to the ceiling.** In each run the first is the minimum, a normal verdict returns to the minimum, and nothing else changes them. A task can't report or resume until its pause is over.
- **The reports of a slow or inconclusive test are never learned.** Whatever they were, every later verdict and baseline is the same.
- **One kind's reports are never evidence about another, or learned into its pace.** A verdict, and what's learned from it, are the same whatever the regulator holds about the other kinds, given the same running time and next pause. A report leaves the other kinds just as they were, except that a suspension discards their reports that await a verdict, unlearned.
- **Relearning comes at its limit, and no sooner.** The regulator gives up a kind's pace when a pause for that kind leaves its total of pauses at `relearn_after` or beyond, and at no other time unless you ask. Only relearning, or nine normal verdicts in a row on that kind, clears the total. So this doesn't cap the time lost by a task that often passes nine in a row.
- **Restarts don't change the counts toward relearning.** If each run starts from the baselines that the last one ended with, the pauses and the normal verdicts in a row are counted as in one long run, whatever each run's policy. Those baselines are never refused for their counts. Saving them when a run is stopped is up to you.
- **Under a drift limit, no verdict moves a pace that's kept further than its running time allows,** up or down. The bound is worked out in floating point, so it's rounded as a pace is.
- **A task whose reports are steady is never suspended.** Steady means that a kind's slowest report takes at most 18% longer for each unit than its quickest. (With another tolerance it's nine tenths of that, up to a thousandfold.) Such a kind never earns a pause, whatever the others do. It's proved only for a task that starts from `Regulator.new`, never calls `suspend` or `relearn`, and has some work and some time in every report.
- A refused call changes nothing. The regulator never panics on arguments that are in range, and `new`, `report`, `suspend` and `resume` never allocate.
- In the kernel, only the last step is proved: adding up the foreground jobs' times, and subtracting one total from the other.

The clock ends after 18,000 years, and a pause that would pass its end stops there.

## What's only tested
- **The p-values,** against exact binomial sums for every possible count.
- **Storing a baseline** as JSON or bytes, and reading it back.
- **The examples above,** on a simulated disk and clock, including that those with a file save it whenever they're canceled or pass a deadline. Each is a file in examples/, and a test checks that it's printed here as it is there.
- **What pace and scatter are learned,** including that they stay numbers that the next run accepts, and that a drift limit cuts a move to exactly its bound and leaves a smaller one alone. So are an evidence's `observed_pace`, and merging reports that have no work or no time. A plain model that learns for itself has to give the same verdicts and baselines, over generated calls, kinds, policies and restarts. How well the learning copes with noise and contention is tested on fixed seeds, including how much time a task loses when it's alone. With no test time limit, that's typically under 1% with even noise, and under 10% with a long tail, but an unlucky first pace can cost all of `relearn_after`, or more.
- **That only `relearn()` forgets every kind.** A number forgets just its own kind or panics, and a script checks that a program that passes on `Kind.of`'s result unchecked doesn't compile.
- **The figures and the remedies** under "Three costly limits".
- **The simulated kernel's times,** and so that no work is lost and that the time saved is the true difference. A plain model of its queues has to give the same timings, verdicts and final baselines, over generated workloads, including ones with phases and starting baselines. A script also checks every verdict of a simulated day.

A `Policy`'s, a `Job`'s and a `Phase`'s ranges are checked at run time, and a value outside them panics where it's made. So does a kind outside 0 to 3, or negative work.
