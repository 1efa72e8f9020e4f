// What is and isn't learned as a task's pace, and how far a drift limit lets that move.
import polite { Baseline, Decision, Pace, PercentPerSecond, Policy, Verdict }
import ./task { Task }

test "contention isn't learned as the normal pace" {
  var task = Task.calibrated()
  _ = task.next_decisions(100, 30ms)
  expect task.pace() == 10_000.0
}

test "the reports of a slow or inconclusive test aren't learned at a later normal verdict" {
  (odd_time, decision) = each((30ms, Decision.suspend(1s)), (10ms, Decision.inconclusive))
  var task = Task.calibrated(), verdict: Verdict? = none, count = 0
  while verdict is none {
    verdict = task.report(if count % 2 == 0 { 30ms } else { odd_time })
    count += 1
  }

  expect verdict?.decision == decision
  if decision is :suspend(pause) { task.resume_after(pause) }
  for _ in 0..12 {
    expect task.next_decisions(1, 10ms) == [:normal]
    expect task.saved().pace == 10_000.0 and task.saved().scatter == 0.0
  }
}

test "a task that starts on a busy machine yields after 200 reports on a quiet one" {
  var task = Task.new()
  for _ in 0..100 { _ = task.report(20ms) }
  for _ in 0..200 { _ = task.report(10ms) }
  expect task.next_decisions(2, 20ms) == [:suspend(1s), :suspend(2s)]
}

// At this level a test takes 30 reports, which are all learned at once. A pace of 10/3 ms doesn't
// fit the F32 that it's first kept in, so there's a small error for them to correct.
test "a steady task isn't suspended when its tests are long" {
  var task = Task.new(Policy { normal_level: 1e-9 })
  for _ in 0..2000 {
    _ = task.report(10ms, 3)
    expect task.regulator.suspended_until() is none
  }
}

test "a steady task is never suspended, whatever its pace" (work: Size, micros: u32, batch: u8) {
  test_time_limit: Duration? = if each(false, true) { 1us } else { none }
  var task = Task.new(Policy { tolerance_percent: 1, slow_level: 0.499, test_time_limit })
  for n in 0..200 {
    _ = task.report(Int(micros) * 1us, if n % (Int(batch) % 4 + 1) == 0 { work } else { 0 })
    expect task.regulator.suspended_until() is none
  }
}

test "a drift limit cuts a larger move of the pace, and leaves a smaller one and the scatter" {
  cases: [(PercentPerSecond?, Duration, Pace, F64); 6] = [
    (none, 5ms, 9882.8125, 0.0703125),
    (100, 5ms, 9882.8125, 0.0703125),
    (Int.max_value(), 5ms, 9882.8125, 0.0703125),
    (1, 5ms, 9998.5, 0.0703125),
    (0, 5ms, 10_000.0, 0.0703125),
    (1, 11ms, 10_003.3, 0.0),
  ]

  (drift_limit, time_each, pace, scatter) = each(cases)
  var task = Task.from_10ms(Policy { drift_limit })
  expect task.next_decisions(1, time_each) == [:normal]
  expect task.saved() == Baseline { pace, scatter }
}

test "neither waiting nor an unused allowance lets the pace drift further" {
  var task = Task.from_10ms(Policy { drift_limit: 1 })
  _ = task.next_decisions(100, 10ms)
  task.stop_for(1h)
  expect task.next_decisions(1, 5ms) == [:normal] and task.saved().pace == 9998.5
}

test "a pace that's held still is still learned at first, and learned afresh" {
  var task = Task.calibrated(Policy { drift_limit: 0, relearn_after: 3s })
  expect task.saved().pace == 10_000.0
  expect task.next_decisions(3, 30ms) == [:suspend(1s), :suspend(2s), :normal]
  expect task.saved().pace == 30_000.0
}

test "under a drift limit of 1, a start at half speed takes 48 quiet seconds to correct" {
  (quiet, decision) = each((47s, Decision.normal), (48s, Decision.suspend(1s)))
  var task = Task.new(Policy { drift_limit: 1 })
  for _ in 0..100 { _ = task.report(20ms) }
  _ = task.next_decisions(Size(quiet / 30ms), 10ms)
  expect task.next_decisions(1, 20ms) == [decision]
}
