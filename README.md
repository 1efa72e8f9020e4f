# Polite background tasks

This package keeps a background task, such as rebuilding a search index, out of the way of the people who share its machine. The task reports the work that it completes to a regulator. When its reports slow down, something else must want a resource that it's using, so it's suspended for longer and longer until its pace is normal again. The regulator never needs to know which resource is crowded.

It suits a task whose units of work cost about the same each time. Reports can't tell it everything, so read [Limits](#limits) before you rely on it.

## Regulating a task
Add the package to your project with `stet add DIR office/polite`, where DIR is this folder.

A `Regulator` is a fixed record of about 800 bytes. It reads no clock and never sleeps, so you give it the time and do the waiting. Call `report` after each batch of work, ideally every 10 to 100 ms.

```stet
import office/polite { Regulator }
import tasks

pub fn rebuild_index(batches: Int, index_batch: fn(Int) -> Size) {
  var regulator = Regulator.new(Clock.monotonic())
  for batch in 0..batches {
    if not tasks.yield_now() { return }  // The task was canceled, or is past its deadline.
    documents = index_batch(batch)
    if tasks.is_canceled() { return }  // Work that was cut short says nothing about the pace.
    verdict = regulator.report(documents, Clock.monotonic()) else continue
    if verdict.decision is :suspend(pause) {
      Console.print("{verdict.evidence.slow_reports} slow reports, so pausing for {pause}")
      if tasks.sleep(pause) != :woke { return }
      regulator.resume(Clock.monotonic())
    }
  }
}

fn main() {
  // Each batch stands for one document. From the 32nd on, a search makes them ten times as slow.
  rebuild_index(44, batch => {
    _ = tasks.sleep(if batch < 31 { 10ms } else { 100ms })
    1
  })
}
```

Save it as main.stet, and run it with `stet run main.stet`. It takes about five seconds, and prints:

```text
5 slow reports, so pausing for 1s
5 slow reports, so pausing for 2s
```

The first 31 reports teach the regulator the task's *pace*, which is the time that one unit takes, and it follows gradual changes after that. Each later report is slow or normal. A sign *test* weighs the two counts until one is too far ahead to be chance, and ends in a *verdict*.

| Call | What it does |
|-|-|
| `report(work, now)` | Returns a verdict once there's enough evidence: `:suspend(pause)`, `:normal` or `:inconclusive`. Its evidence has the kind of work, the two counts, their p-value, and the expected and observed pace. |
| `resume(now)` | Says that the task is running again. It's refused until the pause is over. |
| `suspend(now)` | Says that the task has stopped for another reason, such as having nothing to do. |
| `relearn()` | Says that the work now has a different cost, so its pace is learned afresh. |

## Choosing a policy
Pass a `Policy` to `Regulator.new` to change any of these, as in `Policy { drift_limit: 1 }`. A value outside its range panics where it's made, and so does negative work.

| Field | Default | Meaning |
|-|-|-|
| `min_pause`, `max_pause` | 1s, 64s | Pauses begin at the first, and double up to the second. |
| `tolerance_percent` | 20 | A report may take this much longer than expected and still be normal. An erratic task is allowed more, by the *scatter* that's learned with its pace. |
| `slow_level`, `normal_level` | 0.05, 0.2 | These are the test's significance levels, for each look at the counts. A test that begins with five slow reports suspends a task, and one that begins with three normal ones clears it. |
| `relearn_after` | 8h | After this much pausing, without nine normal verdicts in a row, the pace is given up and learned afresh. With `none` it never is. |
| `drift_limit` | `none` | A verdict moves the pace, up or down, by at most this whole percent for each second of running time in its evidence. With 0 the pace holds still. It doesn't apply to the first pace, to relearning or to the scatter. |
| `test_time_limit` | `none` | Once a test has this much running time, it suspends the task if at least two reports are slow and more are slow than normal. The evidence has the true p-value, which may be as high as 0.5. The limit must be above 0. |

## Saving and restoring
A *baseline* holds the learned pace. Save `baseline()` when a run ends, even in the middle of a pause, and start the next run from it. While the pace is being learned afresh it's none, and you must then **discard the old record**, or the next run goes back to the pace that was given up.

When the task below is canceled, or passes its deadline, it begins no further batch, saves, and returns normally. It fails if the save does. It uses `tasks.uncanceled`, since `as_cleanup` gives up 5 s after the stop, which a long batch can outlast. If your batches can fail, as file calls do once they're stopped, catch the failure and save before you pass it on.

```stet
import io
import json { Json }
import office/polite { Baseline, Policy, Regulator }
import tasks

data Record { baseline: Baseline? }
Record is Json { is_saved = true }

fn restore(file: Path, rules: Policy) -> Regulator {
  if io.exists(file) {
    stored = json.decode<Record>(tasks.uncanceled(forever, () => io.read(file)))
    if stored.baseline is some(saved) {
      return Regulator.with_baseline(Clock.monotonic(), saved, rules)
    }
  }

  Regulator.new(Clock.monotonic(), rules)
}

fn save(file: Path, regulator: Regulator) {
  // A none is written too, which discards the old baseline.
  record = Record { baseline: regulator.baseline() }

  // A task that has been stopped can't otherwise use files.
  tasks.uncanceled(forever, () => io.save(file, json.encode(record)))
}

pub fn rebuild_index(file: Path, batches: Int, index_batch: fn(Int) -> Size) {
  var regulator = restore(file, Policy {})
  for batch in 0..batches {
    if not tasks.yield_now() { break }  // The task was canceled, or is past its deadline.
    documents = index_batch(batch)
    if tasks.is_canceled() { break }  // Work that was cut short says nothing about the pace.
    verdict = regulator.report(documents, Clock.monotonic()) else continue
    if verdict.decision is :suspend(pause) {
      if tasks.sleep(pause) != :woke { break }
      regulator.resume(Clock.monotonic())
    }
  }

  save(file, regulator)
}
```

Store all four of a baseline's fields. Besides `pace` and `scatter`, it has `paused` and `normal_in_a_row`, which count toward relearning. A record without those two starts with nothing counted against it, and one that no run could have saved fails with `InvalidBaseline`.

## Kinds of work
If some of a task's units cost more than others, name each report's kind, from 0 to 3. With none named it's kind 0. Each kind has its own first 31 reports, baseline and test, and they share the task's policy and next pause. All the running time since the last report belongs to the kind that the next one names, so report before you switch.

`relearn(kind)` forgets one kind, and `relearn()` forgets them all. An Int outside 0 to 3 panics wherever it's given as a kind, so check one from outside with `kind = Kind.of(number) else …`. (`relearn` takes an i128, and uses `i128.max_value()`, which no Int can equal, to mean every kind.)

This task scans and merges, and keeps a baseline for each. You can also store the whole of `baselines()`. A run learns the pace of any kind that has none.

```stet
import io
import json { Json }
import office/polite { Baseline, Kind, Regulator }
import tasks

const scanning: Kind = 0
const merging: Kind = 1

// `baseline` keeps its name from the record above, so that one that's already stored is kind 0's.
data Record { baseline: Baseline? = none, merge_baseline: Baseline? = none }
Record is Json { is_saved = true }

pub fn rebuild_index(file: Path, steps: [Kind], run_step: fn(Kind) -> Size) {
  stored = tasks.uncanceled(forever, () => {
    if io.exists(file) { json.decode<Record>(io.read(file)) } else { Record {} }
  })

  var regulator = Regulator.with_baselines(Clock.monotonic(), [
    stored.baseline,
    stored.merge_baseline,
    none,
    none,
  ])

  for kind in steps {
    if not tasks.yield_now() { break }  // The task was canceled, or is past its deadline.
    documents = run_step(kind)
    if tasks.is_canceled() { break }  // Work that was cut short says nothing about the pace.
    verdict = regulator.report(documents, Clock.monotonic(), kind) else continue
    if verdict.decision is :suspend(pause) {
      Log.line("kind {verdict.evidence.kind} is slow, so pausing for {pause}")
      if tasks.sleep(pause) != :woke { break }
      regulator.resume(Clock.monotonic())
    }
  }

  // A none is written too, which discards that kind's old baseline.
  record = Record {
    baseline: regulator.baseline(scanning),
    merge_baseline: regulator.baseline(merging),
  }

  // A task that has been stopped can't otherwise use files.
  tasks.uncanceled(forever, () => io.save(file, json.encode(record)))
}
```

## Measuring the time saved
A regulator can't see the foreground, so the module `kernel` measures what it saves, on a simulated disk and memory bus. It runs your workload with and without regulation, and gives you each verdict. The time saved is one figure for the whole run, and it's negative if regulation did harm.

```stet
import office/polite { Policy }
import office/polite/kernel { Job, Workload }

fn main() {
  search = Job { starts: 1s, units: 1000, disk: 10ms }
  indexer = Job { units: 2000, disk: 10ms }
  workload = Workload { foreground: [search], background: [indexer] }
  outcome = kernel.simulate(workload, Policy {}, ruling => {
    if ruling.verdict.decision is :suspend(pause) {
      Console.print("{ruling.at}: pause for {pause}")
    }
  })

  Console.print("saved {outcome.foreground_time_saved()}")  // saved 9.79s
}
```

The kernel has regulated tasks take turns, a unit each. That's part of regulation, so what it spares the foreground counts as time saved, even if no task is ever paused.

A job may also be a list of `phases`, which it runs in order for a number of `rounds`. A background task reports each unit as its phase's kind. An outcome has the `baselines` that each background task would save at its end, and `simulate_with_baselines` starts the tasks from such a list.

```stet
import office/polite { Policy }
import office/polite/kernel { Job, Phase, Workload }

fn main() {
  scan = Phase { units: 500, disk: 10ms, kind: 0 }
  merge = Phase { units: 500, disk: 20ms, kind: 1 }
  quiet = Workload { foreground: [], background: [Job { phases: [scan, merge], rounds: 10 }] }
  last_night = kernel.simulate(quiet, Policy {}, _ => {})

  busy = Workload { ..quiet, foreground: [Job { units: 3000, disk: 10ms }] }
  tonight = kernel.simulate_with_baselines(busy, last_night.baselines, Policy {}, _ => {})
  Console.print("saved {tonight.foreground_time_saved()}")  // saved 44.73s
}
```

demo/main.stet is a fuller example, and bench/main.stet times the package. Build one as in `stet build demo/main.stet -o tmp/demo`. On one core, a report took about 30 ns, and a simulated week with 7,000 searches took about 5 s.

## Limits
The figures are for the default policy, with one unit in each report, unless they say otherwise.

### A task can be paused on an idle machine
- **Uneven work can be paused without end,** if runs of slow reports have nine normal verdicts in a row between them, since those put off relearning every time. A task that repeats 30 units of 1 ms and 10 of 10 ms is paused for 1 s in every round, and a longer run of slow ones can cost almost 8 hours a round. Make each report cover a whole round, or give cheap and costly units their own kinds.
- **A drift limit of 0 can keep a pace that's a little too quick forever.** From a pace of 10 ms, 20,000 rounds of 30 units of 11 ms and 10 of 13 ms cost 60,000 s of pauses. Let the pace move: with a limit of 1 they cost 351 s.
- **Work that has become slower for good** looks like contention that never ends, so it costs all of `relearn_after`, for each kind. If units of 10 ms now take 20 ms, ten minutes of work gets 28,863 s of pauses with one kind, and 112,575 s with four that take turns. Call `relearn` if you know of the change, or lower `relearn_after`.
- **A few quick reports can be learned as the pace,** so that the usual work looks slower for good, which costs those 8 hours each time. It takes 16 of the first 31 reports, whatever the drift limit, or 63 reports of 8 ms from a pace of 10 ms. Start from a baseline that was learned on ordinary work, and set a drift limit. A steady task then withstands a quick spell of about 18 s divided by the limit, or with 0, any spell.
- **The first pace can be unlucky.** For 1 to 4 in 100 very erratic tasks it's too quick, which can cost all of `relearn_after`, or more. Larger batches make the reports steadier.
- **A test time limit pauses an erratic task more often.** One whose units take from 1 to 3 s typically loses about 3% of its time with a limit of 5 s, under 0.2% with 20 s, and next to nothing with none. Noise with a long tail, or an unlucky first pace, costs more. Choose the longest limit that the foreground can bear.
- **Reporting on a timer makes a steady task erratic.** One with units of exactly 1.3 s that reports every 2 s is paused for 11,903 s in 6 hours of running, under a test time limit of 5 s. Report as each unit ends, or set no limit, and it's never paused.

### The foreground can go unprotected
- **Contention under the tolerance goes unseen.** A search with 1 ms requests takes 11 times as long beside an indexer with 10 ms ones, but only slows the indexer by 10%. A lower `tolerance_percent` helps a task that's steady enough.
- **So does contention that slows half the reports or fewer,** if they're spread among the rest, however slow they are. A search that doubles every other unit of an indexer takes 150 s and not 105 s, with no pause. Make each report cover enough units that most reports include a slow one.
- **Cheap units can hide contention on the others.** If 4 in 10 of an indexer's units are cheap and don't use the disk, an 80 s search takes 180 s with no pause, though with 2 in 10 it takes 81 s. Make each report cover a whole round.
- **A load that builds up in small steps** is learned as the normal pace. A drift limit only guards against one that builds up faster than the pace may follow: a limit of 1 catches searches that pile up 1 s apart, but not 10 s apart.
- **Contention that outlasts `relearn_after`** is learned as the normal pace too. Raise it, or set it to `none`, if the foreground can be busy for that long.
- **A task, or a kind, that starts on a busy machine** learns the crowded pace. With 10 ms units at half speed, correcting it takes 2 s of quiet, or 48 s with a drift limit of 1, and with 0 it never happens. Start from baselines that were learned at a quiet time.
- **A task with long units is slow to yield,** since each pause takes five slow reports. Report more often, or set a test time limit. Beside an indexer with 2 s units, a two-minute search takes 184 s, or 148 s with a limit of 5 s.
- **An uncrowded kind keeps a crowded one's pauses short,** since its normal verdicts reset the next pause. A task that alternates between the two is paused for just 1 s at a time.
- **A task whose runs have 30 reports or fewer** never has a baseline to save, so it's never regulated. Report more often, or give it a baseline from a longer run.
- **A task that's starved, and reports no work,** gets no verdict until it completes some, even under a test time limit. Count its work in smaller units if you can.

### Several tasks get in each other's way
- **Outside the kernel, regulated tasks take each other for the foreground.** Usually one just waits for the other, but two very steady ones can pause and wake together, and take 8.3 hours for 20 minutes of work. Have them take turns as the kernel does, each calling `suspend` while it waits.
- **Taking turns can make a task far longer,** even if the tasks use different resources. In the kernel, 10,000 units of 1 ms take 10,009 s and not 10 s beside a task with 1 s units. Give the tasks units of about the same length.
- **With many tasks the pauses stop helping,** since one of them is always awake. A search that takes 1,200 s alone takes 1,414 s beside one indexer with 2 s units, 2,270 s beside four, and 2,398 s beside eight. Run fewer at a time.

## What's proved
These hold for any policy, and for each kind of work however the kinds are mixed. The proofs take the p-values as given.

- **One slow report never suspends a task.** A suspension needs at least two slow reports, more slow than normal, and either a p-value within the chosen level or a test that has run for the time limit. No report is counted twice.
- **Reports are judged by your policy and baseline.** Once the pace is known, each report with work and time counts as slow if it's beyond both the tolerance and the scatter, and otherwise as normal. A slow or normal verdict comes as soon as it's justified, with those counts as its evidence. A report that isn't counted ends nothing.
- **A test time limit can only bring on a pause,** in place of no verdict or an inconclusive one. Otherwise a report gets the verdict that it would if the limit were lifted just then.
- **Time spent suspended is never counted.** However long a suspension lasts, every later verdict, its evidence and the baseline are the same. A verdict's running time is exactly that of its kind's reports since that kind's last verdict. It's less only if some went into learning the pace, or were discarded by another kind's pause, relearning or a restart.
- **Pauses double exactly up to the ceiling.** In each run the first is the minimum, a normal verdict on any kind returns to the minimum, and nothing else changes them. A task can't report or resume until its pause is over.
- **The reports of a slow or inconclusive test are never learned.** Whatever they were, every later verdict and baseline is the same.
- **One kind's reports are never evidence about another, or learned into its pace.** A report leaves the other kinds just as they were, except that a suspension discards their reports that await a verdict, unlearned.
- **Relearning comes at its limit, and no sooner.** A kind's pace is given up when a pause that it earned leaves its own total at `relearn_after` or beyond, and at no other time unless you ask. Only relearning, or nine normal verdicts in a row on that kind, clears the total.
- **Restarts don't change the counts toward relearning,** if each run starts from the baselines that the last one ended with, whatever its policy. Those baselines are never refused for their counts.
- **Under a drift limit, no verdict moves a pace that's kept further than its running time allows.** The bound is rounded in floating point, as a pace is.
- **A kind whose reports are steady never earns a pause.** Steady means that its slowest report takes at most 18% longer for each unit than its quickest. (With another tolerance it's nine tenths of that, up to a thousandfold.) This is proved only for a task that starts from `Regulator.new`, never calls `suspend` or `relearn`, and has some work and some time in every report.
- **A refused call changes nothing.** The regulator never panics on arguments that are in range, and `new`, `report`, `suspend` and `resume` never allocate.
- **In the kernel, only the last step is proved,** which adds up the foreground jobs' times and subtracts one total from the other.

Each call's claims are in polite.stet, and regulator/rules.stet spells out those of `report`. The laws about several calls are in proved.stet.

## What's only tested
- **The p-values** are compared with exact binomial sums, for every possible count.
- **The pace and scatter that are learned** are compared with a plain model's, over generated calls, kinds, policies and restarts. That covers their staying numbers that the next run accepts, exactly how a drift limit cuts a move, `observed_pace`, and merging reports that have no work or no time.
- **How well the learning copes with noise** is tested on fixed seeds. With no test time limit, a task that's alone typically loses under 1% of its time with even noise, and under 10% with a long tail.
- **The kernel's times** are compared with a plain model of its queues, over generated workloads, and a script checks every verdict of a simulated day. So it's only tested that no work is lost, and that the time saved is the true difference.
- **Baselines** are stored as JSON and as bytes, and read back.
- **An Int that's given to `relearn`** forgets just its own kind or panics. A script checks that a program that passes on `Kind.of`'s result unchecked doesn't compile.
- **The examples above** are files in examples/, which a test compares with what's printed here. They're run on a simulated disk and clock, and those with a file have to save it whenever they're stopped.
- **The figures under "Limits"** come from tests, apart from how often a first pace is unlucky.
