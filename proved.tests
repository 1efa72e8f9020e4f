// A law that's only claimed when its calls succeed would hold if they were all refused. These tests
// show that ordinary histories get through.
import ./tests/task { baseline_10ms, start }

fn from_10ms(rules: Policy = Policy {}) -> Regulator {
  Regulator.with_baseline(start, baseline_10ms, rules)
}

// Three pauses, a suspension of the task's own, and then enough normal verdicts to learn from. The
// reports name this many kinds in turn.
fn eventful_future(kinds: Int = 1) -> List<Stint> {
  List.filled_by(56, n => {
    report = Report { work: if n < 15 { 1 } else { 3 }, kind: n % kinds }
    stint_ending_in(if n == 15 { :suspend } else { :report(report) })
  })
}

fn stint_ending_in(call: Call) -> Stint { Stint { waits: (64s, 24h), running_time: 30ms, call } }

test "the law about suspensions covers a history with several" {
  expect suspensions_never_change_a_verdict(from_10ms(), start, eventful_future()) succeeds
}

test "the law about suspensions covers a history with relearning or a restart" {
  call = each(Call.relearn(0), Call.relearn_all, Call.restart(Policy {}))
  future = eventful_future() + [stint_ending_in(call)] + eventful_future()
  expect suspensions_never_change_a_verdict(from_10ms(), start, future) succeeds
}

test "the laws cover pauses that a test time limit causes" {
  regulator = from_10ms(Policy { test_time_limit: 50ms })
  expect suspensions_never_change_a_verdict(regulator, start, eventful_future()) succeeds

  // Neither has the five reports that a pause would need with no limit.
  first = alternating(20ms, 20ms)[..3]
  second = alternating(1h, 1h)[..2]
  expect rejected_reports_are_never_learned(regulator, 0, first, second, eventful_future()) succeeds
}

test "the laws cover histories that mix kinds" {
  regulator = Regulator.with_baselines(start, [baseline_10ms, baseline_10ms, none, none])
  expect suspensions_never_change_a_verdict(regulator, start, eventful_future(kinds: 3)) succeeds

  // Kind 1 is steady, while kind 0 slows down and gets the task suspended.
  reports = List.filled_by(200, n => {
    running_time = if n % 2 == 0 and n > 100 { 30ms } else { 10ms }
    (running_time, Report { work: 1, kind: n % 2 })
  })

  expect steady_task_is_never_suspended(start, Policy {}, reports, 1, 10_000.0, 10_000.0)
}

fn alternating(even_time: Duration, odd_time: Duration) -> List<(MonotonicTime, Report)> {
  List.filled_by(32, n => {
    now = start + even_time * (n / 2 + 1) + odd_time * ((n + 1) / 2)
    (now, Report { work: 1, kind: 0 })
  })
}

test "the law about rejected reports covers slow tests and inconclusive ones" {
  odd_time = each(30ms, 10ms)
  first = alternating(20ms, odd_time)
  second = alternating(1h, odd_time)
  expect rejected_reports_are_never_learned(
    from_10ms(),
    0,
    first,
    second,
    eventful_future(),
  ) succeeds
}
