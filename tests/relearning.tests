// Giving up a pace and learning it afresh, at `relearn_after` or when the caller asks.
import polite { Baselines, Decision, Kind, Policy, Regulator }
import random
import sim
import tasks
import ./task { Task, baseline_10ms, start }

test "a task that has become slower for good is learned afresh, in the end" {
  var task = Task.calibrated(Policy { relearn_after: 7s })
  expect task.next_decisions(4, 30ms) == [:suspend(1s), :suspend(2s), :suspend(4s), :normal]
  expect task.pace() == 30_000.0
}

test "spells of contention with calm between them never add up to relearning" {
  var task = Task.calibrated(Policy { relearn_after: 7s })
  for _ in 0..10 {
    expect task.next_decisions(2, 30ms) == [:suspend(1s), :suspend(2s)]
    expect task.next_decisions(9, 10ms) == List.filled(9, Decision.normal)
  }

  expect task.pace() == 10_000.0
}

test "fewer than nine normal verdicts in a row reset the pause, but don't put off relearning" {
  var task = Task.calibrated(Policy { relearn_after: 4s })
  expect task.next_decisions(2, 30ms) == [:suspend(1s), :suspend(2s)]
  expect task.next_decisions(each(1, 8), 10ms).all(decision => decision == :normal)
  expect task.next_decisions(1, 30ms) == [:suspend(1s)]
  expect task.regulator.baseline() is none
}

test "relearning can be turned off" {
  var task = Task.calibrated(Policy { relearn_after: none })
  expect not task.next_decisions(1000, 30ms).has(:normal)
}

test "the pauses before relearning don't count toward the next relearning" {
  var task = Task.calibrated(Policy { max_pause: 1s, relearn_after: 3s })
  is_asked_for = each(false, true)
  _ = task.next_decisions(if is_asked_for { 2 } else { 3 }, 30ms)
  if is_asked_for { task.regulator.relearn() }

  // No normal verdicts come between, since those could clear the count too.
  for _ in 0..31 { expect task.report(30ms) is none }
  for _ in 0..3 {
    expect task.pace() == 30_000.0
    expect task.next_decisions(1, 90ms) == [:suspend(1s)]
  }

  expect task.regulator.baseline() is none
}

// Each unit takes up to `jitter` more or less than `usual`, as a fraction of it.
fn work_with_jitter(
  edit task: Task,
  units: Size,
  usual: Duration,
  jitter: F64,
  edit rng: random.Rng,
) {
  spread = (F64(usual.micros()) * jitter).to_int() else panic("the jitter is finite")
  for _ in 0..units {
    task.report_and_wait(usual + rng.between(-spread, spread) * 1us)
  }
}

// About one report in five is still within the tolerance, so now and then three come together.
test "a task that has become slower for good is learned afresh, though some tests pass by luck" {
  var task = Task.calibrated(), rng = random.new(1)
  work_with_jitter(edit task, 20_000, 13_600us, 0.2, edit rng)
  expect task.paused < 8h + 2m
  expect task.pace() is some(pace) and 12_000.0 < pace < 15_000.0
}

type Misfit = work_became_slower | quick_spell_ended | saved_baseline_is_stale

// However the regulator came to expect too much of it, a task with even noise gets going again. The
// extra hour is for the pauses that an erratic task earns by chance. tests/limits.tests has tasks
// that never do.
test "a pace that no longer fits costs a task little more than `relearn_after`" {
  jitter = each(0.0, 0.1, 0.2, 0.5, 1.0)
  percent = each(110, 125, 140, 170, 200, 300, 400)
  var task = Task.new(), rng = random.new(percent)
  usual = 10ms * percent / 100
  match each(Misfit.all) {
    :work_became_slower => work_with_jitter(edit task, 500, 10ms, jitter, edit rng)
    :quick_spell_ended => {
      work_with_jitter(edit task, 500, usual, jitter, edit rng)
      work_with_jitter(edit task, 500, 10ms, jitter, edit rng)
    }
    :saved_baseline_is_stale => task = Task.from_10ms()
  }

  paused_before = task.paused
  work_with_jitter(edit task, 20_000, usual, jitter, edit rng)
  expect task.paused - paused_before < 9h
}

test "`relearn` forgets the pace, and the slow reports that were compared with it" {
  var task = Task.calibrated()
  for _ in 0..4 { _ = task.report(30ms) }
  task.regulator.relearn()
  verdict = task.next_verdict(30ms)
  expect verdict.decision == :normal and verdict.evidence.slow_reports == 0
}

// Returns the baselines that are left of four, or none if relearning this number panics.
fn left_after_relearning(number: Int) -> Baselines? {
  sim.allow_panics(1)
  tasks.isolated(() => {
    var regulator = Regulator.with_baselines(start, [baseline_10ms; 4])
    regulator.relearn(number)
    regulator.baselines()
  }) catch tasks.StopReport(_) {
    return none
  }
}

test "relearning an Int forgets just that kind, or panics if there's no such kind" (drawn: Int) {
  number = each(drawn, -1, 0, 1, 2, 3, 4, 7, Int.min_value(), Int.max_value())
  left = left_after_relearning(number)
  expect (left is none) == (number < 0 or number > 3)
  if left is some(baselines) {
    for kind, baseline in baselines { expect (baseline is none) == (kind == number) }
  }
}

test "the largest i128, which no Int can equal, means every kind" {
  var task = Task.with_baselines([baseline_10ms; 4])
  task.regulator.relearn(i128.max_value())
  expect task.regulator.baselines() == [none, none, none, none]
}

test "a kind that a check found can be relearned" {
  var task = Task.with_baselines([baseline_10ms; 4])
  if Kind.of(2) is some(kind) { task.regulator.relearn(kind) }
  expect task.regulator.baselines() == [baseline_10ms, baseline_10ms, none, baseline_10ms]
}
