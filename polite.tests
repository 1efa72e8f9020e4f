import ./tests/task { Task }

test "five slow reports suspend a task, and are its evidence" {
  var task = Task.calibrated()
  expect task.next_verdict(30ms) == Verdict {
    decision: :suspend(1s),
    evidence: Evidence {
      slow_reports: 5,
      normal_reports: 0,
      chance: 1.0 / 32.0,
      expected_pace: 10_000.0,
      slow_above: 12_000.0,
      observed_pace: 30_000.0,
      running_time: 150ms,
    },
  }
}

test "one slow report suspends nothing, however slow it is and whenever it comes" {
  limits: [Duration?; 3] = [none, 1us, 5s]
  var task = Task.new(Policy { slow_level: each(0.05, 0.499), test_time_limit: each(limits) })
  position = each(0..40)
  for index in 0..80 {
    _ = task.report(if index == position { 1000h } else { 10ms })
    expect task.regulator.suspended_until() is none
  }
}

test "a report is slow only if it's beyond the tolerance" {
  (tolerance_percent, slowest_normal) = each((20, 12ms), (1, 10_100us), (250, 35ms))
  var task = Task.calibrated(Policy { tolerance_percent })
  expect task.next_verdict(slowest_normal + 1us).decision == :suspend(1s)
  expect task.next_verdict(slowest_normal).decision == :normal
}

test "a verdict takes as many reports as its own level needs" {
  (level, needed) = each((0.499, 2), (0.25, 2), (0.249, 3), (0.001, 10), (1e-9, 30))
  var crowded = Task.calibrated(Policy { slow_level: level })
  expect crowded.next_verdict(30ms).evidence.slow_reports == needed
  var alone = Task.calibrated(Policy { normal_level: level })
  expect alone.next_verdict(10ms).evidence.normal_reports == needed
}

test "the default policy is the one in README.md" {
  expect Policy {} == Policy {
    min_pause: 1s,
    max_pause: 64s,
    tolerance_percent: 20,
    slow_level: 0.05,
    normal_level: 0.2,
    relearn_after: 8h,
    drift_limit: none,
    test_time_limit: none,
  }
}

test "pauses double up to the ceiling, and a normal verdict takes them back to the minimum" {
  var task = Task.calibrated(Policy { min_pause: 3s, max_pause: 20s })
  expect task.next_decisions(5, 30ms)
    == [3s, 6s, 12s, 20s, 20s].map(pause => Decision.suspend(pause))
  expect task.next_decisions(1, 10ms) == [:normal]
  expect task.next_decisions(2, 30ms) == [:suspend(3s), :suspend(6s)]
}

test "an inconclusive test changes neither the next pause nor the pace" {
  var task = Task.calibrated()
  _ = task.next_verdict(30ms)
  for n in 0..31 {
    expect task.report(if n % 2 == 0 { 30ms } else { 10ms }) is none
  }

  expect task.report(10ms)?.decision == :inconclusive
  expect task.regulator.next_pause == 2s and task.pace() == 10_000.0
}

test "contention isn't learned as the normal pace" {
  var task = Task.calibrated()
  _ = task.next_decisions(100, 30ms)
  expect task.pace() == 10_000.0
}

test "the reports of a slow or inconclusive test aren't learned at a later normal verdict" {
  (odd_time, decision) = each((30ms, Decision.suspend(1s)), (10ms, Decision.inconclusive))
  var task = Task.calibrated(), verdict: Verdict? = none, count = 0
  while verdict is none {
    verdict = task.report(if count % 2 == 0 { 30ms } else { odd_time })
    count += 1
  }

  expect verdict?.decision == decision
  if decision is :suspend(pause) { task.resume_after(pause) }
  for _ in 0..12 {
    expect task.next_decisions(1, 10ms) == [:normal]
    expect task.saved().pace == 10_000.0 and task.saved().scatter == 0.0
  }
}

test "neither a pause nor waking late from it counts as running time" {
  var task = Task.calibrated()
  for _ in 0..5 { _ = task.report(30ms) }
  task.resume_after(each(1s, 24h))
  verdict = task.next_verdict(10ms)
  expect verdict.evidence.slow_reports == 0 and verdict.evidence.running_time == 30ms
}

test "a suspension in the middle of a unit leaves out the wait, and keeps the time before it" {
  var task = Task.calibrated()
  task.now += 4ms
  task.stop_for(1h)
  _ = task.report(6ms)
  verdict = task.next_verdict(10ms)
  expect verdict.evidence.slow_reports == 0 and verdict.evidence.running_time == 30ms
}

test "reports with no work or no time are merged into the next" {
  var task = Task.calibrated()
  for (time, work) in [(9ms, 0), (1ms, 1), (0s, 3), (40ms, 1)] {
    expect task.report(time, work) is none
  }

  evidence = task.next_verdict(10ms).evidence
  expect evidence.normal_reports == 3 and evidence.slow_reports == 0
  expect evidence.running_time == 60ms and evidence.observed_pace == 10_000.0
}

test "calls out of order are refused, and change nothing" {
  var task = Task.calibrated()
  expect task.regulator.resume(task.now) fails :not_suspended
  for _ in 0..5 { _ = task.report(30ms) }
  task.regulator.suspend(task.now)
  before = task.regulator
  expect task.regulator.report(1, task.now + 2s) fails :suspended
  expect task.regulator.resume(task.now + 999ms) fails :pause_not_over
  expect task.regulator.report(1, task.now - 1us) fails :clock_went_back
  expect task.regulator.suspend(task.now - 1us) fails :clock_went_back
  expect task.regulator.resume(task.now - 1us) fails :clock_went_back
  expect task.regulator == before
}

test "a task that starts on a busy machine yields after 200 reports on a quiet one" {
  var task = Task.new()
  for _ in 0..100 { _ = task.report(20ms) }
  for _ in 0..200 { _ = task.report(10ms) }
  expect task.next_decisions(2, 20ms) == [:suspend(1s), :suspend(2s)]
}

// At this level a test takes 30 reports, which are all learned at once. A pace of 10/3 ms doesn't
// fit the F32 that it's first kept in, so there's a small error for them to correct.
test "a steady task isn't suspended when its tests are long" {
  var task = Task.new(Policy { normal_level: 1e-9 })
  for _ in 0..2000 {
    _ = task.report(10ms, 3)
    expect task.regulator.suspended_until() is none
  }
}

test "a drift limit cuts a larger move of the pace, and leaves a smaller one and the scatter" {
  cases: [(PercentPerSecond?, Duration, Pace, F64); 6] = [
    (none, 5ms, 9882.8125, 0.0703125),
    (100, 5ms, 9882.8125, 0.0703125),
    (Int.max_value(), 5ms, 9882.8125, 0.0703125),
    (1, 5ms, 9998.5, 0.0703125),
    (0, 5ms, 10_000.0, 0.0703125),
    (1, 11ms, 10_003.3, 0.0),
  ]

  (drift_limit, time_each, pace, scatter) = each(cases)
  var task = Task.from_10ms(Policy { drift_limit })
  expect task.next_decisions(1, time_each) == [:normal]
  expect task.saved() == Baseline { pace, scatter }
}

test "neither waiting nor an unused allowance lets the pace drift further" {
  var task = Task.from_10ms(Policy { drift_limit: 1 })
  _ = task.next_decisions(100, 10ms)
  task.stop_for(1h)
  expect task.next_decisions(1, 5ms) == [:normal] and task.saved().pace == 9998.5
}

test "a pace that's held still is still learned at first, and learned afresh" {
  var task = Task.calibrated(Policy { drift_limit: 0, relearn_after: 3s })
  expect task.saved().pace == 10_000.0
  expect task.next_decisions(3, 30ms) == [:suspend(1s), :suspend(2s), :normal]
  expect task.saved().pace == 30_000.0
}

test "under a drift limit of 1, a start at half speed takes 48 quiet seconds to correct" {
  (quiet, decision) = each((47s, Decision.normal), (48s, Decision.suspend(1s)))
  var task = Task.new(Policy { drift_limit: 1 })
  for _ in 0..100 { _ = task.report(20ms) }
  _ = task.next_decisions(Size(quiet / 30ms), 10ms)
  expect task.next_decisions(1, 20ms) == [decision]
}
