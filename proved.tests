// A law that's only claimed when its calls succeed would hold if they were all refused. These tests
// show that ordinary histories get through.
import ./tests/task { baseline_10ms, start }

fn from_10ms(rules: Policy = Policy {}) -> Regulator {
  Regulator.with_baseline(start, baseline_10ms, rules)
}

// Three pauses, a suspension of the task's own, and then enough normal verdicts to learn from.
fn eventful_future() -> List<SharedStint> {
  slow = Stint { relearns_first: false, running_time: 30ms, work: 1 }
  stints = List.filled(15, slow)
    + [Stint { ..slow, work: none }]
    + List.filled(40, Stint { ..slow, work: 3 })
  stints.map(stint => SharedStint { stint, waits: (64s, 24h) })
}

test "the law about suspensions covers a history with several" {
  expect suspensions_never_change_a_verdict(from_10ms(), start, eventful_future()) succeeds
}

test "the laws cover pauses that a test time limit causes" {
  regulator = from_10ms(Policy { test_time_limit: 50ms })
  expect suspensions_never_change_a_verdict(regulator, start, eventful_future()) succeeds

  // Neither has the five reports that a pause would need with no limit.
  first = alternating(20ms, 20ms)[..3]
  second = alternating(1h, 1h)[..2]
  expect rejected_reports_are_never_learned(regulator, 0, first, second, eventful_future()) succeeds
}

test "the laws cover histories that mix kinds" {
  regulator = Regulator.with_baselines(start, [baseline_10ms, baseline_10ms, none, none])
  var future = eventful_future()
  for n, edit shared in future { shared.stint.kind = n % 3 }
  expect suspensions_never_change_a_verdict(regulator, start, future) succeeds

  // Kind 1 is steady, while kind 0 slows down and gets the task suspended.
  batches = List.filled_by(200, n => Batch {
    work: 1,
    running_time: if n % 2 == 0 and n > 100 { 30ms } else { 10ms },
    kind: n % 2,
  })

  expect steady_task_is_never_suspended(start, Policy {}, batches, 1, 10_000.0, 10_000.0)
}

fn alternating(even_time: Duration, odd_time: Duration) -> List<Report> {
  List.filled_by(32, n => Report {
    work: 1,
    at: start + even_time * (n / 2 + 1) + odd_time * ((n + 1) / 2),
  })
}

test "the law about rejected reports covers slow tests and inconclusive ones" {
  odd_time = each(30ms, 10ms)
  first = alternating(20ms, odd_time)
  second = alternating(1h, odd_time)
  expect rejected_reports_are_never_learned(
    from_10ms(),
    0,
    first,
    second,
    eventful_future(),
  ) succeeds
}
