// A task that does several kinds of work. Each report is of one unit, unless it says otherwise.
import polite { Baseline, Baselines, InvalidBaseline, Kind, Policy, Regulator }
import ./task { Task, baseline_10ms, start }

// Kind 0 is scanning, and kind 1 is merging.
const scanning = baseline_10ms
const merging = Baseline { pace: 20_000.0, scatter: 0.0 }

fn usual_task(rules: Policy = Policy {}) -> Task {
  Task.with_baselines([scanning, merging, none, none], rules)
}

// Makes this many reports in all, beginning with a scan.
fn alternate(edit task: Task, count: Size, scan: Duration, merge: Duration) {
  for n in 0..count { task.report_and_wait([scan, merge][n % 2], kind: n % 2) }
}

fn rebuild(switches_after: Size, merge_kind: Kind) -> Task {
  var task = Task.new()
  for _ in 0..30_000 / switches_after {
    task.work(switches_after, 10ms, kind: 0)
    task.work(switches_after, 20ms, kind: merge_kind)
  }

  task
}

test "a rebuild that names its kinds is never paused, however often it switches" {
  task = rebuild(each(30_000, 500, 1), merge_kind: 1)
  expect task.pauses == 0 and task.now - start == 900s
  expect task.regulator.baselines() == [scanning, merging, none, none]
}

test "a rebuild that names no kinds takes its merges for contention" {
  expect rebuild(500, merge_kind: 0).now - start == 361_800s
}

test "the kinds are 0 to 3" {
  expect [-1, 0, 1, 2, 3, 4].filter_map(number => Kind.of(number)) == [0, 1, 2, 3]
}

test "crowded kinds share one doubling pause, and each is charged with those that it earned" {
  var task = usual_task()
  alternate(edit task, 27, 30ms, 60ms)
  expect task.history() == [(9, 0, :suspend(1s)), (18, 1, :suspend(2s)), (27, 0, :suspend(4s))]
  expect task.regulator.baselines().map(baseline => baseline?.paused) == [5s, 2s, none, none]
}

test "a suspension discards another kind's open test, and holds nothing against it" {
  var task = usual_task()
  task.work(4, 60ms, kind: 1)
  task.work(5, 30ms, kind: 0)
  expect task.regulator.baseline(1) == Baseline { ..merging, normal_in_a_row: 9 }
  task.work(5, 60ms, kind: 1)
  expect task.history() == [(9, 0, :suspend(1s)), (14, 1, :suspend(2s))]
}

test "the reports that a suspension discards aren't learned at a later normal verdict" {
  var task = usual_task()
  task.work(2, each(60ms, 5ms), kind: 1)
  task.work(5, 30ms, kind: 0)
  task.work(3, 20ms, kind: 1)
  expect task.history() == [(7, 0, :suspend(1s)), (10, 1, :normal)]
  expect task.regulator.baseline(1) == merging
}

test "a suspension leaves another kind's first reports, and one that waits to be merged" {
  var task = usual_task()
  task.work(30, 7ms, kind: 2)
  task.report_and_wait(15ms, work: 0, kind: 1)
  task.work(5, 30ms, kind: 0)
  task.report_and_wait(7ms, kind: 2)
  expect task.pace(2) == 7000.0

  task.report_and_wait(5ms, kind: 1)
  task.work(2, 20ms, kind: 1)
  expect task.history() == [(36, 0, :suspend(1s)), (40, 1, :normal)]
  expect task.evidence()[1].running_time == 60ms
}

test "neither an inconclusive verdict nor a task's own stop discards a kind's reports" {
  var task = usual_task()
  task.work(4, 60ms, kind: 1)
  for n in 0..32 {
    task.report_and_wait(if n % 2 == 0 { 30ms } else { 10ms }, kind: 0)
  }

  task.stop_for(1h)
  task.report_and_wait(60ms, kind: 1)
  expect task.history() == [(36, 0, :inconclusive), (37, 1, :suspend(1s))]
}

test "a normal verdict on one kind leaves another's open test" {
  var task = usual_task()
  task.work(4, 60ms, kind: 1)
  task.work(3, 10ms, kind: 0)
  task.report_and_wait(60ms, kind: 1)
  expect task.history() == [(7, 0, :normal), (8, 1, :suspend(1s))]
  evidence = task.evidence()[1]
  expect evidence.slow_reports == 5 and evidence.normal_reports == 0
  expect evidence.running_time == 300ms
}

test "a report with no work is merged into the next of its own kind" {
  var task = usual_task()
  for _ in 0..3 {
    task.report_and_wait(15ms, work: 0, kind: 1)
    task.report_and_wait(10ms, kind: 0)
    task.report_and_wait(5ms, kind: 1)
  }

  expect task.history() == [(8, 0, :normal), (9, 1, :normal)]
  expect task.evidence().map(seen => seen.running_time) == [30ms, 60ms]
}

test "a stale pace is given up despite another kind's normal verdicts, and is learned next run" {
  rules = Policy { relearn_after: 4s }
  var first = usual_task(rules)
  alternate(edit first, 39, 30ms, 20ms)
  expect first.history() == [
    (6, 1, :normal),
    (9, 0, :suspend(1s)),
    (14, 1, :normal),
    (19, 0, :suspend(1s)),
    (24, 1, :normal),
    (29, 0, :suspend(1s)),
    (34, 1, :normal),
    (39, 0, :suspend(1s)),
  ]

  expect first.regulator.baselines() == [none, merging, none, none]

  var second = Task.with_baselines(first.regulator.baselines(), rules)
  alternate(edit second, 60, 30ms, 20ms)
  expect second.history()[0] == (6, 1, :normal) and second.regulator.baseline(0) is none
  second.report_and_wait(30ms, kind: 0)
  expect second.pace(0) == 30_000.0
  alternate(edit second, 1000, 30ms, 20ms)
  expect second.pauses == 0
}

test "a pace that's past the limit isn't given up for a pause that another kind earned" {
  doubted = Baseline { ..merging, paused: 9h, normal_in_a_row: 3 }
  var task = Task.with_baselines([scanning, doubted, none, none])
  task.work(5, 30ms, kind: 0)
  expect task.history() == [(5, 0, :suspend(1s))] and task.regulator.baseline(1) == doubted
}

test "relearning one kind leaves the others' paces and reports, and relearning all leaves none" {
  var task = usual_task()
  alternate(edit task, 8, 30ms, 60ms)
  task.regulator.relearn(0)
  expect task.regulator.baselines() == [none, merging, none, none]
  alternate(edit task, 2, 30ms, 60ms)
  expect task.history() == [(10, 1, :suspend(1s))]

  task = Task.with_baselines([scanning, merging, scanning, merging])
  task.regulator.relearn()
  expect task.regulator.baselines() == [none, none, none, none]
}

test "one invalid baseline refuses the start, whichever kind's it is" {
  var saved: Baselines = [scanning, merging, none, none]
  saved[each(0..4)] = each(Baseline { ..merging, pace: 0.0 }, Baseline { ..merging, paused: 1s })
  expect Task.with_baselines(saved) fails InvalidBaseline {}
}

test "a baseline that's given or taken with no kind is kind 0's" {
  expect Regulator.with_baseline(start, merging).baselines() == [merging, none, none, none]
  expect usual_task().regulator.baseline() == scanning
}

test "a kind that's first met on a busy machine learns the crowded pace, whatever the others see" {
  var task = Task.with_baselines([scanning, none, none, none])
  alternate(edit task, 62, 30ms, 60ms)
  expect task.pauses > 0 and task.pace(1) == 60_000.0
}

test "an uncrowded kind that's mixed in with a crowded one keeps the pauses short" {
  var task = usual_task()
  alternate(edit task, 1000, 30ms, 20ms)
  pauses = task.history().filter(((_, _, decision)) => decision != :normal)
  expect pauses.size == 100 and pauses.all(((_, _, decision)) => decision == :suspend(1s))
}

test "kinds that are each steady are never paused, however they're mixed" (
  micros: [u16; 4],
  stints: List<(Kind, u8)>,
) {
  var task = Task.new(Policy { tolerance_percent: 1, slow_level: 0.499 })
  for (kind, count) in stints { task.work(count, Int(micros[kind]) * 1us, kind) }
  expect task.pauses == 0
}
