// A task that does several kinds of work. Each report is of one unit, unless it says otherwise.
import bytes { Bytes }
import json { Json }
import polite { Baseline, Baselines, Decision, InvalidBaseline, Kind, Policy, Regulator, Verdict }
import sim
import tasks

const start = MonotonicTime.distant_past()

// Kind 0 is scanning, and kind 1 is merging.
const scanning = Baseline { pace: 10_000.0, scatter: 0.0 }
const merging = Baseline { pace: 20_000.0, scatter: 0.0 }

// A regulated task that sits out each pause. Its verdicts are listed by the number of the report
// that earned them, from 1.
type Task {
  regulator: Regulator,
  now: MonotonicTime = start,
  reports: Int = 0,
  verdicts: List<(Int, Verdict)> = [],
}

fn new_task(rules: Policy = Policy {}) -> Task { Task { regulator: Regulator.new(start, rules) } }

fn restored_task(saved: Baselines, rules: Policy = Policy {}) -> Task {
  Task { regulator: Regulator.with_baselines(start, saved, rules) }
}

fn usual_task(rules: Policy = Policy {}) -> Task {
  restored_task([scanning, merging, none, none], rules)
}

fn Task.report(edit self, kind: Kind, time: Duration, work: Size = 1) {
  @now += time
  @reports += 1
  verdict = @regulator.report(work, @now, kind) else return
  @verdicts.push((@reports, verdict))
  if verdict.decision is :suspend(pause) {
    @now += pause
    @regulator.resume(@now)
  }
}

fn Task.repeat(edit self, count: Size, kind: Kind, time_each: Duration) {
  for _ in 0..count { @report(kind, time_each) }
}

// Makes this many reports in all, beginning with a scan.
fn Task.alternate(edit self, count: Size, scan: Duration, merge: Duration) {
  for n in 0..count {
    if n % 2 == 0 { @report(0, scan) } else { @report(1, merge) }
  }
}

fn Task.decisions(self) -> List<(Int, Kind, Decision)> {
  @verdicts.map(((number, verdict)) => (number, verdict.evidence.kind, verdict.decision))
}

fn Task.is_never_paused(self) -> Bool {
  @verdicts.all(((_, verdict)) => verdict.decision is not :suspend(_))
}

fn Task.saved(self) -> Baselines { @regulator.baselines() }

fn rebuild(switches_after: Size, merge_kind: Kind) -> Task {
  var task = new_task()
  for _ in 0..30_000 / switches_after {
    task.repeat(switches_after, 0, 10ms)
    task.repeat(switches_after, merge_kind, 20ms)
  }

  task
}

test "a rebuild that names its kinds is never paused, however often it switches" {
  task = rebuild(each(30_000, 500, 1), merge_kind: 1)
  expect task.is_never_paused() and task.now - start == 900s
  expect task.saved() == [scanning, merging, none, none]
}

test "a rebuild that names no kinds takes its merges for contention" {
  expect rebuild(500, merge_kind: 0).now - start == 361_800s
}

test "the kinds are 0 to 3" {
  expect [-1, 0, 1, 2, 3, 4].filter_map(number => Kind.of(number)) == [0, 1, 2, 3]
}

test "crowded kinds share one doubling pause, and each is charged with those that it earned" {
  var task = usual_task()
  task.alternate(27, 30ms, 60ms)
  expect task.decisions() == [(9, 0, :suspend(1s)), (18, 1, :suspend(2s)), (27, 0, :suspend(4s))]
  expect task.saved().map(baseline => baseline?.paused) == [5s, 2s, none, none]
}

test "a suspension discards another kind's reports on trial, and holds nothing against it" {
  var task = usual_task()
  task.repeat(4, 1, 60ms)
  task.repeat(5, 0, 30ms)
  expect task.regulator.baseline(1) == Baseline { ..merging, normal_in_a_row: 9 }
  task.repeat(5, 1, 60ms)
  expect task.decisions() == [(9, 0, :suspend(1s)), (14, 1, :suspend(2s))]
}

test "the reports that a suspension discards aren't learned at a later normal verdict" {
  var task = usual_task()
  task.repeat(2, 1, each(60ms, 5ms))
  task.repeat(5, 0, 30ms)
  task.repeat(3, 1, 20ms)
  expect task.decisions() == [(7, 0, :suspend(1s)), (10, 1, :normal)]
  expect task.regulator.baseline(1) == merging
}

test "a suspension leaves another kind's first reports, and one that waits to be merged" {
  var task = usual_task()
  task.repeat(30, 2, 7ms)
  task.report(1, 15ms, work: 0)
  task.repeat(5, 0, 30ms)
  task.report(2, 7ms)
  expect task.regulator.baseline(2)?.pace == 7000.0

  task.report(1, 5ms)
  task.repeat(2, 1, 20ms)
  expect task.decisions() == [(36, 0, :suspend(1s)), (40, 1, :normal)]
  expect task.verdicts[1].1.evidence.running_time == 60ms
}

test "neither an inconclusive verdict nor a task's own stop discards a kind's reports" {
  var task = usual_task()
  task.repeat(4, 1, 60ms)
  for n in 0..32 {
    task.report(0, if n % 2 == 0 { 30ms } else { 10ms })
  }

  task.regulator.suspend(task.now)
  task.now += 1h
  task.regulator.resume(task.now)
  task.report(1, 60ms)
  expect task.decisions() == [(36, 0, :inconclusive), (37, 1, :suspend(1s))]
}

test "a normal verdict on one kind leaves another's reports on trial" {
  var task = usual_task()
  task.repeat(4, 1, 60ms)
  task.repeat(3, 0, 10ms)
  task.report(1, 60ms)
  expect task.decisions() == [(7, 0, :normal), (8, 1, :suspend(1s))]
  evidence = task.verdicts[1].1.evidence
  expect evidence.slow_reports == 5 and evidence.normal_reports == 0
  expect evidence.running_time == 300ms
}

test "a report with no work is merged into the next of its own kind" {
  var task = usual_task()
  for _ in 0..3 {
    task.report(1, 15ms, work: 0)
    task.report(0, 10ms)
    task.report(1, 5ms)
  }

  expect task.decisions() == [(8, 0, :normal), (9, 1, :normal)]
  expect task.verdicts.map(((_, verdict)) => verdict.evidence.running_time) == [30ms, 60ms]
}

test "a stale pace is given up despite another kind's normal verdicts, and is learned next run" {
  rules = Policy { relearn_after: 4s }
  var first = usual_task(rules)
  first.alternate(39, 30ms, 20ms)
  expect first.decisions() == [
    (6, 1, :normal),
    (9, 0, :suspend(1s)),
    (14, 1, :normal),
    (19, 0, :suspend(1s)),
    (24, 1, :normal),
    (29, 0, :suspend(1s)),
    (34, 1, :normal),
    (39, 0, :suspend(1s)),
  ]

  expect first.saved() == [none, merging, none, none]

  var second = restored_task(first.saved(), rules)
  second.alternate(60, 30ms, 20ms)
  expect second.decisions()[0] == (6, 1, :normal) and second.regulator.baseline(0) is none
  second.report(0, 30ms)
  expect second.regulator.baseline(0)?.pace == 30_000.0
  second.alternate(1000, 30ms, 20ms)
  expect second.is_never_paused()
}

test "a pace that's past the limit isn't given up for a pause that another kind earned" {
  doubted = Baseline { ..merging, paused: 9h, normal_in_a_row: 3 }
  var task = restored_task([scanning, doubted, none, none])
  task.repeat(5, 0, 30ms)
  expect task.decisions() == [(5, 0, :suspend(1s))] and task.regulator.baseline(1) == doubted
}

test "relearning one kind leaves the others' paces and reports, and relearning all leaves none" {
  var task = usual_task()
  task.alternate(8, 30ms, 60ms)
  task.regulator.relearn(0)
  expect task.saved() == [none, merging, none, none]
  task.alternate(2, 30ms, 60ms)
  expect task.decisions() == [(10, 1, :suspend(1s))]

  task = restored_task([scanning, merging, scanning, merging])
  task.regulator.relearn()
  expect task.saved() == [none, none, none, none]
}

// Returns the baselines that are left of four, or none if relearning this number panics.
fn left_after_relearning(number: Int) -> Baselines? {
  sim.allow_panics(1)
  tasks.isolated(() => {
    var regulator = Regulator.with_baselines(start, [scanning; 4])
    regulator.relearn(number)
    regulator.baselines()
  }) catch tasks.StopReport(_) {
    return none
  }
}

test "relearning a number forgets just that kind, or panics if there's no such kind" (drawn: Int) {
  number = each(drawn, -1, 0, 1, 2, 3, 4, 7, Int.min_value(), Int.max_value())
  left = left_after_relearning(number)
  expect (left is none) == (number < 0 or number > 3)
  if left is some(baselines) {
    for kind, baseline in baselines { expect (baseline is none) == (kind == number) }
  }
}

test "a kind that a check found can be relearned" {
  var task = restored_task([scanning; 4])
  if Kind.of(2) is some(kind) { task.regulator.relearn(kind) }
  expect task.saved() == [scanning, scanning, none, scanning]
}

test "one invalid baseline refuses the start, whichever kind's it is" {
  var saved: Baselines = [scanning, merging, none, none]
  saved[each(0..4)] = each(Baseline { ..merging, pace: 0.0 }, Baseline { ..merging, paused: 1s })
  expect restored_task(saved) fails InvalidBaseline {}
}

test "a baseline that's given or taken with no kind is kind 0's" {
  expect Regulator.with_baseline(start, merging).baselines() == [merging, none, none, none]
  expect usual_task().regulator.baseline() == scanning
}

data Stored { baselines: Baselines }
Stored is Json, Bytes

test "a caller can store all the baselines as JSON or bytes" {
  stored = Stored { baselines: [none, merging, none, scanning] }
  expect json.decode<Stored>(json.encode(stored)) == stored
  expect bytes.try_decode<Stored>(bytes.encode(stored)) == stored
}

test "a kind that's first met on a busy machine learns the crowded pace, whatever the others see" {
  var task = restored_task([scanning, none, none, none])
  task.alternate(62, 30ms, 60ms)
  expect not task.is_never_paused() and task.regulator.baseline(1)?.pace == 60_000.0
}

test "an uncrowded kind that's mixed in with a crowded one keeps the pauses short" {
  var task = usual_task()
  task.alternate(1000, 30ms, 20ms)
  pauses = task.decisions().filter(((_, _, decision)) => decision != :normal)
  expect pauses.size == 100 and pauses.all(((_, _, decision)) => decision == :suspend(1s))
}

test "kinds that are each steady are never paused, however they're mixed" (
  micros: [u16; 4],
  stints: List<(Kind, u8)>,
) {
  var task = new_task(Policy { tolerance_percent: 1, slow_level: 0.499 })
  for (kind, count) in stints { task.repeat(count, kind, Int(micros[kind]) * 1us) }
  expect task.is_never_paused()
}

// A Box asks the heap for the record's true size, which `bytes.memory_size` only estimates.
test "the record is under 1 KB" {
  regulator = usual_task().regulator
  expect 0 < sim.bytes_allocated(() => { _ = Box.of(regulator) }) < 1000
  expect bytes.memory_size(regulator) is some(estimate) and estimate <= 1024
}
