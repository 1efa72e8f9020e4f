// The regulator's calls: their verdicts, pauses, running time and refusals. Each other subject has
// a file in tests/.
import bytes
import sim
import ./tests/task { Task, baseline_10ms }

test "five slow reports suspend a task, and are its evidence" {
  var task = Task.calibrated()
  expect task.next_verdict(30ms) == Verdict {
    decision: :suspend(1s),
    evidence: Evidence {
      slow_reports: 5,
      normal_reports: 0,
      chance: 1.0 / 32.0,
      expected_pace: 10_000.0,
      slow_above: 12_000.0,
      observed_pace: 30_000.0,
      running_time: 150ms,
    },
  }
}

test "one slow report suspends nothing, however slow it is and whenever it comes" {
  limits: [Duration?; 3] = [none, 1us, 5s]
  var task = Task.new(Policy { slow_level: each(0.05, 0.499), test_time_limit: each(limits) })
  position = each(0..40)
  for index in 0..80 {
    _ = task.report(if index == position { 1000h } else { 10ms })
    expect task.regulator.suspended_until() is none
  }
}

test "a report is slow only if it's beyond the tolerance" {
  (tolerance_percent, slowest_normal) = each((20, 12ms), (1, 10_100us), (250, 35ms))
  var task = Task.calibrated(Policy { tolerance_percent })
  expect task.next_verdict(slowest_normal + 1us).decision == :suspend(1s)
  expect task.next_verdict(slowest_normal).decision == :normal
}

test "a verdict takes as many reports as its own level needs" {
  (level, needed) = each((0.499, 2), (0.25, 2), (0.249, 3), (0.001, 10), (1e-9, 30))
  var crowded = Task.calibrated(Policy { slow_level: level })
  expect crowded.next_verdict(30ms).evidence.slow_reports == needed
  var alone = Task.calibrated(Policy { normal_level: level })
  expect alone.next_verdict(10ms).evidence.normal_reports == needed
}

test "the default policy is the one in README.md" {
  expect Policy {} == Policy {
    min_pause: 1s,
    max_pause: 64s,
    tolerance_percent: 20,
    slow_level: 0.05,
    normal_level: 0.2,
    relearn_after: 8h,
    drift_limit: none,
    test_time_limit: none,
  }
}

test "pauses double up to the ceiling, and a normal verdict takes them back to the minimum" {
  var task = Task.calibrated(Policy { min_pause: 3s, max_pause: 20s })
  expect task.next_decisions(5, 30ms)
    == [3s, 6s, 12s, 20s, 20s].map(pause => Decision.suspend(pause))
  expect task.next_decisions(1, 10ms) == [:normal]
  expect task.next_decisions(2, 30ms) == [:suspend(3s), :suspend(6s)]
}

test "an inconclusive test changes neither the next pause nor the pace" {
  var task = Task.calibrated()
  _ = task.next_verdict(30ms)
  for n in 0..31 {
    expect task.report(if n % 2 == 0 { 30ms } else { 10ms }) is none
  }

  expect task.report(10ms)?.decision == :inconclusive
  expect task.regulator.next_pause == 2s and task.pace() == 10_000.0
}

test "neither a pause nor waking late from it counts as running time" {
  var task = Task.calibrated()
  for _ in 0..5 { _ = task.report(30ms) }
  task.resume_after(each(1s, 24h))
  verdict = task.next_verdict(10ms)
  expect verdict.evidence.slow_reports == 0 and verdict.evidence.running_time == 30ms
}

test "a suspension in the middle of a unit leaves out the wait, and keeps the time before it" {
  var task = Task.calibrated()
  task.now += 4ms
  task.stop_for(1h)
  _ = task.report(6ms)
  verdict = task.next_verdict(10ms)
  expect verdict.evidence.slow_reports == 0 and verdict.evidence.running_time == 30ms
}

test "reports with no work or no time are merged into the next" {
  var task = Task.calibrated()
  for (time, work) in [(9ms, 0), (1ms, 1), (0s, 3), (40ms, 1)] {
    expect task.report(time, work) is none
  }

  evidence = task.next_verdict(10ms).evidence
  expect evidence.normal_reports == 3 and evidence.slow_reports == 0
  expect evidence.running_time == 60ms and evidence.observed_pace == 10_000.0
}

test "calls out of order are refused, and change nothing" {
  var task = Task.calibrated()
  expect task.regulator.resume(task.now) fails :not_suspended
  for _ in 0..5 { _ = task.report(30ms) }
  task.regulator.suspend(task.now)
  before = task.regulator
  expect task.regulator.report(1, task.now + 2s) fails :suspended
  expect task.regulator.resume(task.now + 999ms) fails :pause_not_over
  expect task.regulator.report(1, task.now - 1us) fails :clock_went_back
  expect task.regulator.suspend(task.now - 1us) fails :clock_went_back
  expect task.regulator.resume(task.now - 1us) fails :clock_went_back
  expect task.regulator == before
}

// Returns the message that a call is refused with, or none if it succeeds.
fn refusal_of(call: fn() fails Refusal) -> Text? {
  call() catch refusal { return "{refusal}" }
  none
}

test "a pause stops at the end of the clock, outlasts `relearn`, and each refusal says why" {
  end = MonotonicTime.distant_future()
  var task = Task {
    regulator: Regulator.with_baseline(end - 500ms, baseline_10ms),
    now: end - 500ms,
  }

  for _ in 0..5 { _ = task.report(20ms) }
  expect task.history() == [(5, 0, :suspend(1s))] and task.regulator.suspended_until() == end

  task.regulator.relearn()
  expect task.regulator.baseline() is none
  expect task.regulator.suspended_until() == end and task.regulator.next_pause == 2s

  expect refusal_of(() => { _ = task.regulator.report(1, task.now) })
    == "the task reported work while it was suspended, so resume it first"
  expect refusal_of(() => task.regulator.resume(task.now))
    == "the task was resumed before the end of its pause"
  expect task.regulator.resume(end) succeeds
  expect refusal_of(() => task.regulator.resume(end))
    == "the task was resumed while it was running, so suspend it before it waits"
  expect refusal_of(() => task.regulator.suspend(task.now))
    == "the time is earlier than one that the regulator was already given"
}

// A Box asks the heap for the record's true size, which `bytes.memory_size` only estimates.
test "the record is under 1 KB" {
  regulator = Task.from_10ms().regulator
  expect 0 < sim.bytes_allocated(() => { _ = Box.of(regulator) }) < 1000
  expect bytes.memory_size(regulator) is some(estimate) and estimate <= 1024
}
