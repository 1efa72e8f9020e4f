// The histories that proved.stet's laws are about, and the helpers that run them.

part of proved

pub data Report { work: Size, at: MonotonicTime }

pub data Batch { work: Size, running_time: Duration, kind: Kind }
  where work > 0 and running_time > 0s

spec fn Batch.pace(self) -> Pace { F64(@running_time.micros()) / F64(@work) }

pub type Call = report(Size, Kind) | suspend | resume | relearn(Kind?) | restart(Policy)

// A stretch of running. It ends in a report of its work, or with none, in a call of `suspend`.
// If it relearns first, that's of `relearned`, or with none, of every kind.
pub data Stint {
  relearns_first: Bool,
  relearned: Kind? = none,
  running_time: Duration,
  work: Size?,
  kind: Kind = 0,
} where running_time >= 0s

// A stint that two tasks both run, and how long each waits before it if it's suspended.
pub data SharedStint { stint: Stint, waits: (Duration, Duration) }

pub data EndOfClock {}

pub data NotRejectedAlike {}

type Task { regulator: Regulator, now: MonotonicTime }

spec fn Task.is_like(self, other: Task) -> Bool {
  @regulator.is_like(other.regulator)
    and @now - @regulator.latest() == other.now - other.regulator.latest()
}

// Ends a run, and starts the next from what it saved, as README.md shows.
fn next_run(last: Regulator, now: MonotonicTime, rules: Policy) -> Regulator {
  claim if succeeds {
    every kind: Kind { identical(result.baseline(kind), last.baseline(kind)) }
  }

  Regulator.with_baselines(now, last.baselines(), rules)
}

fn try_until_verdict(start: Regulator, kind: Kind, reports: [Report]) -> (Task, Decision) {
  proved require start.baseline(kind) is not none
  claim if succeeds {
    (task, decision) = result
    task.now == task.regulator.latest() and match decision {
      :suspend(pause) => task.regulator.follows_rejection(start, kind, pause)
      :inconclusive => task.regulator.follows_rejection(start, kind, none)
      :normal => true
    }
  }

  var regulator = copy start
  for Report { work, at } in reports {
    invariant regulator.has_same_past(start, kind)

    if regulator.report(work, at, kind) is some(verdict) {
      return (Task { regulator, now: at }, verdict.decision)
    }
  }

  fail NotRejectedAlike {}
}

// Whether the tasks have the same verdict and the same baselines after each stint.
fn share_a_future(edit first: Task, edit second: Task, future: [SharedStint]) -> ProofOnly<Bool> {
  proved require first.is_like(second)
  claim if succeeds { result }

  var agreed: ProofOnly<Bool> = proof_only(true)
  for SharedStint { stint, waits } in future {
    invariant agreed and first.is_like(second)

    first.run(stint, waits.0)
    second.run(stint, waits.1)
    (first_verdict, second_verdict) = end_stint(edit first, edit second, stint)
    agreed = proof_only(
      agreed
        and identical(first_verdict, second_verdict)
        and identical(first.regulator.baselines(), second.regulator.baselines())
    )
  }

  agreed
}

// Runs a stint up to the call that ends it.
fn Task.run(edit self, stint: Stint, wait: Duration) {
  if @regulator.suspended_until() is not none {
    @now += wait
    @regulator.resume(@now)
  }

  if stint.relearns_first {
    if stint.relearned is some(named) { @regulator.relearn(named) } else { @regulator.relearn() }
  }

  @now += stint.running_time
  if @now == MonotonicTime.distant_future() { fail EndOfClock {} }
}

// Ends a stint that both tasks have run, and returns their verdicts.
fn end_stint(edit first: Task, edit second: Task, stint: Stint) -> (Verdict?, Verdict?) {
  proved require first.is_like(second)
  claim if succeeds { identical(result.0, result.1) and first.is_like(second) }

  work = stint.work else {
    first.regulator.suspend(first.now)
    second.regulator.suspend(second.now)
    return (none, none)
  }

  first_verdict = first.regulator.report(work, first.now, stint.kind)
  second_verdict = second.regulator.report(work, second.now, stint.kind)
  (first_verdict, second_verdict)
}
