// Laws about several calls. This file is only here for its proofs, and users can't import it.
import ./core/pace { Baseline, is_in_range, is_near_range }
import ./polite { Baselines, Decision, InvalidBaseline, Kind, Pace, Policy, Regulator, Verdict }

// Whatever came before a verdict, the one report of its kind that follows it can't suspend the
// task. After a suspension, nor can one of any other kind.
pub fn one_report_never_suspends(
  edit regulator: Regulator,
  work: (Size, Size),
  kinds: (Kind, Kind),
  times: [MonotonicTime; 3],
) -> Bool {
  claim if succeeds { result }

  if regulator.report(work.0, times[0], kinds.0) is none { return true }
  if regulator.suspended_until() is not none {
    regulator.resume(times[1])
  } else if kinds.0 != kinds.1 {
    return true
  }

  _ = regulator.report(work.1, times[2], kinds.1)
  regulator.suspended_until() is none
}

// Whatever two regulators hold about the other kinds, a report gets the same verdict and evidence
// from both, and both learn the same from it. `report` claims the converse: that a report adds
// nothing to what's held about the others.
pub fn other_kinds_are_ignored(
  edit first: Regulator,
  edit second: Regulator,
  report: Report,
  kind: Kind,
) -> ProofOnly<Bool> {
  proved require first.agrees_on(kind, second)
  claim if succeeds { result }

  first_verdict = first.report(report.work, report.at, kind)
  second_verdict = second.report(report.work, report.at, kind)
  proof_only(identical(first_verdict, second_verdict) and first.agrees_on(kind, second))
}

// A test time limit changes a report's verdict in only one way. Where there would have been none,
// or an inconclusive one, it can suspend a task whose test has run for that long, with at least two
// slow reports and more slow than normal.
pub fn time_limit_only_brings_on_pauses(
  edit limited: Regulator,
  edit unlimited: Regulator,
  report: Report,
  kind: Kind,
) -> ProofOnly<Bool> {
  proved require unlimited.is_without_limit(limited)
  claim if succeeds { result }

  verdict = limited.report(report.work, report.at, kind)
  usual_verdict = unlimited.report(report.work, report.at, kind)
  is_brought_on = usual_verdict?.decision is (none | some(:inconclusive))
    and verdict is some(Verdict { decision: :suspend(_), evidence })
    and limited.policy.test_time_limit is some(limit)
    and evidence.running_time >= limit
    and evidence.slow_reports > max(evidence.normal_reports, 1)
  proof_only(identical(verdict, usual_verdict) or is_brought_on)
}

// However long a task was suspended, its next report gets the same verdict and the same evidence.
pub fn length_of_suspension_is_ignored(
  suspended: Regulator,
  early: MonotonicTime,
  late: MonotonicTime,
  work: Size,
  kind: Kind,
  running_time: Duration,
) -> ProofOnly<Bool> {
  // The clock stops at the end of its range, 18,000 years from now.
  require early <= late, running_time >= 0s, late + running_time < MonotonicTime.distant_future()
  claim if succeeds { result }

  var prompt = copy suspended, delayed = copy suspended
  prompt.resume(early)
  delayed.resume(late)
  prompt_verdict = prompt.report(work, early + running_time, kind)
  delayed_verdict = delayed.report(work, late + running_time, kind)
  proof_only(
    identical(prompt_verdict, delayed_verdict)
      and identical(prompt.baselines(), delayed.baselines())
  )
}

pub type Call = report(Size, Kind) | suspend | resume | relearn(Kind?) | restart(Policy)

// Ends a run, and starts the next from what it saved, as README.md shows.
fn next_run(last: Regulator, now: MonotonicTime, rules: Policy) -> Regulator {
  claim if succeeds {
    every kind: Kind { identical(result.baseline(kind), last.baseline(kind)) }
  }

  Regulator.with_baselines(now, last.baselines(), rules)
}

// Whatever a caller does, a verdict's running time is exactly how long the caller let the task run
// before each of that kind's reports since its last verdict. It can only be less if some of that
// went into learning a pace, or if another kind's suspension came between.
pub fn only_running_time_is_counted(
  start: MonotonicTime,
  rules: Policy,
  watched: Kind,
  calls: [(MonotonicTime, Call)],
) -> Bool {
  claim result

  var regulator = Regulator.new(start, rules)
  var latest = start, unreported = 0s, ran = 0s, is_running = true, is_exact = false
  for (now, call) in calls {
    invariant regulator.latest() == latest and (regulator.suspended_until() is none) == is_running
    invariant regulator.unreported_time() == unreported
    invariant regulator.unjudged_time(watched) <= ran
    invariant if is_exact {
      regulator.unjudged_time(watched) == ran and regulator.baseline(watched) is not none
    }

    match call {
      :report(work, kind) => {
        verdict = regulator.report(work, now, kind) catch _ { continue }
        if kind == watched { ran += unreported + (now - latest) }
        unreported = 0s
        is_running = verdict?.decision is not some(:suspend(_))
        if kind != watched {
          if not is_running { is_exact = false }
        } else if verdict is some(Verdict { evidence, .. }) {
          if evidence.running_time > ran or (is_exact and evidence.running_time != ran) {
            return false
          }

          ran = 0s
          is_exact = regulator.baseline(watched) is not none
        }
      }
      :suspend => {
        regulator.suspend(now) catch _ { continue }
        if is_running { unreported += now - latest }
        is_running = false
      }
      :resume => {
        regulator.resume(now) catch _ { continue }
        is_running = true
      }
      :relearn(kind) => {
        if kind is some(named) { regulator.relearn(named) } else { regulator.relearn() }
        if kind is none or kind == watched { is_exact = false }
        continue
      }
      :restart(next_rules) => {
        regulator = next_run(regulator, now, next_rules) catch _ { continue }
        unreported = 0s
        ran = 0s
        is_running = true
      }
    }

    latest = now
  }

  true
}

// A task is never paused for `relearn_after` on the strength of a pace that nothing confirms, and a
// pace is never dropped sooner. Luck can pass a test or two, so it takes nine in a row to confirm
// one. Both counts run on through any restart, and are judged by the policy of the latest run.
// They count only the watched kind's verdicts, so no other kind can keep its pace or cost it one.
pub fn unconfirmed_pace_is_dropped_at_the_limit(
  start: MonotonicTime,
  first_rules: Policy,
  saved: Baselines,
  watched: Kind,
  calls: [(MonotonicTime, Call)],
) -> Bool {
  claim if succeeds { result } else { fails InvalidBaseline }

  var rules = first_rules, regulator = Regulator.with_baselines(start, saved, rules)
  var paused = saved[watched]?.paused else 0s, passed = saved[watched]?.normal_in_a_row else 9
  for (now, call) in calls {
    invariant identical(regulator.policy, rules)
    invariant (regulator.baseline(watched)?.paused else 0s) == paused
    invariant (regulator.baseline(watched)?.normal_in_a_row else 9) == passed

    knew_pace = regulator.baseline(watched) is not none
    var verdict: Verdict? = none
    match call {
      :report(work, kind) if kind != watched => {
        _ = regulator.report(work, now, kind) catch _ { continue }
        if knew_pace != (regulator.baseline(watched) is not none) { return false }
        continue
      }
      :report(work, _) => verdict = regulator.report(work, now, watched) catch _ { continue }
      :suspend => regulator.suspend(now) catch _ { continue }
      :resume => regulator.resume(now) catch _ { continue }
      :relearn(kind) => {
        if kind is some(named) { regulator.relearn(named) } else { regulator.relearn() }
        if kind is none or kind == watched {
          paused = 0s
          passed = 9
        }

        continue
      }
      :restart(next_rules) => {
        rules = next_rules
        regulator = next_run(regulator, now, rules)
        continue
      }
    }

    match verdict?.decision {
      some(:suspend(pause)) => {
        paused += pause
        passed = 0
      }
      some(:inconclusive) => passed = 0
      some(:normal) => passed = min(passed + 1, 9)
      none => {}
    }

    is_due = verdict?.decision is some(:suspend(_))
      and rules.relearn_after is some(limit)
      and paused >= limit
    if is_due != (knew_pace and regulator.baseline(watched) is none) { return false }
    if is_due { passed = 9 }
    if passed == 9 { paused = 0s }
  }

  true
}

// A stretch of running. It ends in a report of its work, or with none, in a call of `suspend`.
// If it relearns first, that's of `relearned`, or with none, of every kind.
pub data Stint {
  relearns_first: Bool,
  relearned: Kind? = none,
  running_time: Duration,
  work: Size?,
  kind: Kind = 0,
} where running_time >= 0s

// A stint that two tasks both run, and how long each waits before it if it's suspended.
pub data SharedStint { stint: Stint, waits: (Duration, Duration) }

// However long each suspension lasts, every later verdict, its evidence and the baselines are the
// same. This fails only if a call is refused, as when a wait is shorter than its pause, or if the
// clock runs out.
pub fn suspensions_never_change_a_verdict(
  regulator: Regulator,
  now: MonotonicTime,
  future: [SharedStint],
) -> ProofOnly<Bool> {
  claim if succeeds { result }

  var first = Task { regulator, now }, second = Task { regulator, now }
  share_a_future(edit first, edit second, future)
}

pub data Report { work: Size, at: MonotonicTime }

// Two tasks start alike, and are each suspended on one kind's reports of their own, or each reach
// an inconclusive verdict. Whatever those reports were, every later verdict and baseline is the
// same for both, so nothing was learned from them.
pub fn rejected_reports_are_never_learned(
  regulator: Regulator,
  kind: Kind,
  first_reports: [Report],
  second_reports: [Report],
  future: [SharedStint],
) -> ProofOnly<Bool> {
  require regulator.baseline(kind) is not none
  claim if succeeds { result }

  (first_task, first_decision) = try_until_verdict(regulator, kind, first_reports)
  (second_task, second_decision) = try_until_verdict(regulator, kind, second_reports)
  if first_decision != second_decision or first_decision == :normal { fail NotRejectedAlike {} }

  var first = copy first_task, second = copy second_task
  share_a_future(edit first, edit second, future)
}

pub data NotRejectedAlike {}

fn try_until_verdict(start: Regulator, kind: Kind, reports: [Report]) -> (Task, Decision) {
  proved require start.baseline(kind) is not none
  claim if succeeds {
    (task, decision) = result
    task.now == task.regulator.latest() and match decision {
      :suspend(pause) => task.regulator.follows_rejection(start, kind, pause)
      :inconclusive => task.regulator.follows_rejection(start, kind, none)
      :normal => true
    }
  }

  var regulator = copy start
  for Report { work, at } in reports {
    invariant regulator.has_same_past(start, kind)

    if regulator.report(work, at, kind) is some(verdict) {
      return (Task { regulator, now: at }, verdict.decision)
    }
  }

  fail NotRejectedAlike {}
}

pub data Batch { work: Size, running_time: Duration, kind: Kind }
  where work > 0 and running_time > 0s

spec fn Batch.pace(self) -> Pace { F64(@running_time.micros()) / F64(@work) }

// Under any policy, a kind whose paces differ by no more than nine tenths of the tolerance never
// gets the task suspended, whatever the other kinds do. So a task whose kinds are all steady never
// is. The last tenth is room for rounding.
pub fn steady_task_is_never_suspended(
  start: MonotonicTime,
  rules: Policy,
  batches: [Batch],
  steady: Kind,
  quickest: Pace,
  slowest: Pace,
) -> Bool {
  proved require slowest <= quickest * (1.0 + 0.009 * F64(rules.tolerance_percent))
  proved require every batch in batches {
    batch.kind != steady or is_in_range(batch.pace(), quickest, slowest)
  }

  claim if succeeds { result } else { fails EndOfClock }

  var regulator = Regulator.new(start, rules), now = start
  for batch in batches {
    invariant identical(regulator.policy, rules)
    invariant regulator.knows_only_paces(quickest, slowest, steady)

    // Nothing is carried into this report, so its pace is its batch's own.
    invariant regulator.has_clean_slate(steady) and regulator.suspended_until() is none

    // The regulator has been told of all the time so far.
    invariant regulator.latest() == now and regulator.unreported_time() == 0s

    now += batch.running_time
    if now == MonotonicTime.distant_future() { fail EndOfClock {} }
    if batch.kind != steady {
      _ = regulator.report(batch.work, now, batch.kind)
      if regulator.suspended_until() is some(end) {
        now = end
        regulator.resume(now)
      }

      continue
    }

    prove is_in_range(batch.pace(), quickest, slowest)
    proof pace_is_its_own(regulator, batch, now)
    if regulator.baseline(steady) is some(baseline) {
      proof tolerance_covers(baseline, rules.tolerance_percent, batch.pace(), quickest, slowest)
    }

    prove regulator.tally_with(batch.work, now, steady).slow == 0
    _ = regulator.report(batch.work, now, steady)
    if regulator.suspended_until() is not none { return false }
  }

  true
}

proof fn pace_is_its_own(regulator: Regulator, batch: Batch, now: MonotonicTime) {
  require regulator.has_clean_slate(batch.kind), regulator.unreported_time() == 0s
  require now - regulator.latest() == batch.running_time
  claim identical(regulator.pace_of(batch.work, now, batch.kind), batch.pace())
}

proof fn tolerance_covers(
  baseline: Baseline,
  percent: Int,
  sample: Pace,
  quickest: Pace,
  slowest: Pace,
) {
  require percent >= 1, slowest <= quickest * (1.0 + 0.009 * F64(percent))
  require is_in_range(sample, quickest, slowest), is_near_range(baseline.pace, quickest, slowest)
  claim not (sample > baseline.slow_above(percent))
}

// Whether the tasks have the same verdict and the same baselines after each stint.
fn share_a_future(edit first: Task, edit second: Task, future: [SharedStint]) -> ProofOnly<Bool> {
  proved require first.is_like(second)
  claim if succeeds { result }

  var agreed: ProofOnly<Bool> = proof_only(true)
  for SharedStint { stint, waits } in future {
    invariant agreed and first.is_like(second)

    first.run(stint, waits.0)
    second.run(stint, waits.1)
    (first_verdict, second_verdict) = end_stint(edit first, edit second, stint)
    agreed = proof_only(
      agreed
        and identical(first_verdict, second_verdict)
        and identical(first.regulator.baselines(), second.regulator.baselines())
    )
  }

  agreed
}

type Task { regulator: Regulator, now: MonotonicTime }

spec fn Task.is_like(self, other: Task) -> Bool {
  @regulator.is_like(other.regulator)
    and @now - @regulator.latest() == other.now - other.regulator.latest()
}

pub data EndOfClock {}

// Runs a stint up to the call that ends it.
fn Task.run(edit self, stint: Stint, wait: Duration) {
  if @regulator.suspended_until() is not none {
    @now += wait
    @regulator.resume(@now)
  }

  if stint.relearns_first {
    if stint.relearned is some(named) { @regulator.relearn(named) } else { @regulator.relearn() }
  }

  @now += stint.running_time
  if @now == MonotonicTime.distant_future() { fail EndOfClock {} }
}

// Ends a stint that both tasks have run, and returns their verdicts.
fn end_stint(edit first: Task, edit second: Task, stint: Stint) -> (Verdict?, Verdict?) {
  proved require first.is_like(second)
  claim if succeeds { identical(result.0, result.1) and first.is_like(second) }

  work = stint.work else {
    first.regulator.suspend(first.now)
    second.regulator.suspend(second.now)
    return (none, none)
  }

  first_verdict = first.regulator.report(work, first.now, stint.kind)
  second_verdict = second.regulator.report(work, second.now, stint.kind)
  (first_verdict, second_verdict)
}
