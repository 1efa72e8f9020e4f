// A law that's only claimed when its calls succeed would hold if they were all refused. These tests
// show that ordinary histories get through.
import ./polite { Baseline }

const start = MonotonicTime.distant_past()

fn calibrated() -> Regulator {
  Regulator.with_baseline(start, Baseline { pace: 10_000.0, scatter: 0.0 })
}

// Three pauses, a suspension of the task's own, and then enough normal verdicts to learn from.
fn eventful_future() -> List<SharedStint> {
  slow = Stint { relearns_first: false, running_time: 30ms, work: 1 }
  stints = List.filled(15, slow)
    + [Stint { ..slow, work: none }]
    + List.filled(40, Stint { ..slow, work: 3 })
  stints.map(stint => SharedStint { stint, waits: (64s, 24h) })
}

test "the law about suspensions covers a history with several" {
  expect suspensions_never_change_a_verdict(calibrated(), start, eventful_future()) succeeds
}
