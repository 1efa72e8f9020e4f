// The histories that proved.stet's laws are about, and the helpers that run them.

part of proved

// A history gives each report, or other call, beside its time or the running time before it.
pub data Report { work: Size, kind: Kind }

spec fn Report.pace(self, running_time: Duration) -> Pace {
  F64(running_time.micros()) / F64(@work)
}

pub type Call =
  | report(Report)
  | suspend
  | resume
  | relearn(Kind)
  | relearn_all
  // Ends a run, and starts the next from what it saved, as README.md shows.
  | restart(Policy)

// A stretch of running that two tasks share, and the call that ends it. Each has its own wait
// before it, if it's suspended.
pub data Stint { waits: (Duration, Duration), running_time: Duration, call: Call }
  where running_time >= 0s

// A law fails with one of these for a history that it says nothing about.
pub data EndOfClock {}
pub data NotRejectedAlike {}

fn Call.make(self, edit regulator: Regulator, now: MonotonicTime) -> Verdict? {
  match self {
    :report(Report { work, kind }) => return regulator.report(work, now, kind)
    :suspend => regulator.suspend(now)
    :resume => regulator.resume(now)
    :relearn(kind) => regulator.relearn(kind)
    :relearn_all => regulator.relearn()
    :restart(rules) => regulator = next_run(regulator, now, rules)
  }

  none
}

fn next_run(last: Regulator, now: MonotonicTime, rules: Policy) -> Regulator {
  claim if succeeds { result.starts_from(last.baselines(), now, rules) }
  claim if succeeds {
    every kind: Kind { identical(result.baseline(kind), last.baseline(kind)) }
  }

  Regulator.with_baselines(now, last.baselines(), rules)
}

type Task { regulator: Regulator, now: MonotonicTime }

spec fn Task.is_like(self, other: Task) -> Bool {
  @regulator.is_like(other.regulator)
    and @now - @regulator.latest() == other.now - other.regulator.latest()
}

// Makes reports of this kind until there's a verdict.
fn report_until_verdict(
  start: Regulator,
  kind: Kind,
  reports: [(MonotonicTime, Report)],
) -> (Task, Decision) {
  proved require start.baseline(kind) is not none
  claim if succeeds {
    (task, decision) = result
    task.now == task.regulator.latest() and match decision {
      :suspend(pause) => task.regulator.follows_rejection(start, kind, pause)
      :inconclusive => task.regulator.follows_rejection(start, kind, none)
      :normal => true
    }
  }

  var regulator = copy start
  for (now, report) in reports {
    invariant regulator.has_same_past(start, kind)

    if report.kind != kind { fail NotRejectedAlike {} }
    if regulator.report(report.work, now, kind) is some(verdict) {
      return (Task { regulator, now }, verdict.decision)
    }
  }

  fail NotRejectedAlike {}
}

// Whether the tasks have the same verdict and the same baselines after each stint.
fn share_a_future(edit first: Task, edit second: Task, future: [Stint]) -> ProofOnly<Bool> {
  proved require first.is_like(second)
  claim if succeeds { result }

  var agreed: ProofOnly<Bool> = proof_only(true)
  for stint in future {
    // The tasks never come to differ in anything but their clocks.
    invariant agreed and first.is_like(second)

    first.run(stint.waits.0, stint.running_time)
    second.run(stint.waits.1, stint.running_time)
    (first_verdict, second_verdict) = end_stint(edit first, edit second, stint.call)
    agreed = proof_only(
      agreed
        and identical(first_verdict, second_verdict)
        and identical(first.regulator.baselines(), second.regulator.baselines())
    )
  }

  agreed
}

// Runs a stint up to the call that ends it.
fn Task.run(edit self, wait: Duration, running_time: Duration) {
  if @regulator.suspended_until() is not none {
    @now += wait
    @regulator.resume(@now)
  }

  @now += running_time
  if @now == MonotonicTime.distant_future() { fail EndOfClock {} }
}

// Ends a stint that both tasks have run, and returns their verdicts.
fn end_stint(edit first: Task, edit second: Task, call: Call) -> (Verdict?, Verdict?) {
  proved require first.is_like(second)
  claim if succeeds { identical(result.0, result.1) and first.is_like(second) }

  first_verdict = call.make(edit first.regulator, first.now)
  second_verdict = call.make(edit second.regulator, second.now)
  (first_verdict, second_verdict)
}
