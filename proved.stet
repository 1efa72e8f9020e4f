// What the regulator promises about several calls. Each function here is one law, which makes those
// calls and is proved to return true. Its types and helpers are in proofs/. Users can't import it.
import ./core/pace { Baseline, is_in_range, is_near_range }
import ./polite {
  Baselines, Decision, InvalidBaseline, Kind, Pace, Policy, Refusal, Regulator, Verdict,
}

part proofs/histories, proofs/lemmas

// Whatever came before a verdict, the one report of its kind that follows it can't suspend the
// task. After a suspension, nor can one of any other kind.
pub fn one_report_never_suspends(
  edit regulator: Regulator,
  first: Report,
  second: Report,
  times: [MonotonicTime; 3],
) -> Bool {
  claim if succeeds { result }

  if regulator.report(first.work, times[0], first.kind) is none { return true }
  if regulator.suspended_until() is not none {
    regulator.resume(times[1])
  } else if first.kind != second.kind {
    return true
  }

  _ = regulator.report(second.work, times[2], second.kind)
  regulator.suspended_until() is none
}

// Whatever two regulators hold about the other kinds, a report gets the same verdict and evidence
// from both, and both learn the same from it. `report` claims the converse: that a report adds
// nothing to what's held about the others.
pub fn other_kinds_are_ignored(
  edit first: Regulator,
  edit second: Regulator,
  report: Report,
  now: MonotonicTime,
) -> ProofOnly<Bool> {
  proved require first.agrees_on(report.kind, second)
  claim if succeeds { result }

  first_verdict = first.report(report.work, now, report.kind)
  second_verdict = second.report(report.work, now, report.kind)
  proof_only(identical(first_verdict, second_verdict) and first.agrees_on(report.kind, second))
}

// A test time limit changes a report's verdict in only one way. Where there would have been none,
// or an inconclusive one, it can suspend a task whose test has run for that long, with at least two
// slow reports and more slow than normal.
pub fn time_limit_only_brings_on_pauses(
  edit limited: Regulator,
  edit unlimited: Regulator,
  report: Report,
  now: MonotonicTime,
) -> ProofOnly<Bool> {
  proved require unlimited.is_without_limit(limited)
  claim if succeeds { result }

  verdict = limited.report(report.work, now, report.kind)
  usual_verdict = unlimited.report(report.work, now, report.kind)
  is_brought_on = usual_verdict?.decision is (none | some(:inconclusive))
    and verdict is some(Verdict { decision: :suspend(_), evidence })
    and limited.policy.test_time_limit is some(limit)
    and evidence.running_time >= limit
    and evidence.slow_reports > max(evidence.normal_reports, 1)
  proof_only(identical(verdict, usual_verdict) or is_brought_on)
}

// Whatever a caller does, a verdict's running time is exactly how long the caller let the task run
// before each of that kind's reports since its last verdict. It can only be less if some of that
// went into learning a pace, or if another kind's suspension came between.
pub fn only_running_time_is_counted(
  start: MonotonicTime,
  rules: Policy,
  watched: Kind,
  calls: [(MonotonicTime, Call)],
) -> Bool {
  claim result

  var regulator = Regulator.new(start, rules)
  var latest = start, unreported = 0s, ran = 0s, is_running = true, is_exact = false
  for (now, call) in calls {
    invariant regulator.latest() == latest and (regulator.suspended_until() is none) == is_running
    invariant regulator.unreported_time() == unreported
    invariant regulator.unjudged_time(watched) <= ran
    invariant if is_exact {
      regulator.unjudged_time(watched) == ran and regulator.baseline(watched) is not none
    }

    verdict = call.make(edit regulator, now) catch _ { continue }
    match call {
      :report(Report { kind, .. }) => {
        if kind == watched { ran += unreported + (now - latest) }
        unreported = 0s
        is_running = verdict?.decision is not some(:suspend(_))
        if kind != watched {
          if not is_running { is_exact = false }
        } else if verdict is some(Verdict { evidence, .. }) {
          if evidence.running_time > ran or (is_exact and evidence.running_time != ran) {
            return false
          }

          ran = 0s
          is_exact = regulator.baseline(watched) is not none
        }
      }
      :suspend => {
        if is_running { unreported += now - latest }
        is_running = false
      }
      :resume => is_running = true
      :relearn(kind) if kind != watched => continue
      :relearn(_) | :relearn_all => {
        is_exact = false
        continue
      }
      :restart(_) => {
        unreported = 0s
        ran = 0s
        is_running = true
      }
    }

    latest = now
  }

  true
}

// A task is never paused for `relearn_after` on the strength of a pace that nothing confirms, and a
// pace is never dropped sooner. Luck can pass a test or two, so it takes nine in a row to confirm
// one. Both counts run on through any restart, and are judged by the policy of the latest run.
// They count only the watched kind's verdicts, so no other kind can keep its pace or cost it one.
pub fn unconfirmed_pace_is_dropped_at_the_limit(
  start: MonotonicTime,
  first_rules: Policy,
  saved: Baselines,
  watched: Kind,
  calls: [(MonotonicTime, Call)],
) -> Bool {
  claim if succeeds { result } else { fails InvalidBaseline }

  var rules = first_rules, regulator = Regulator.with_baselines(start, saved, rules)
  var paused = saved[watched]?.paused else 0s, passed = saved[watched]?.normal_in_a_row else 9
  for (now, call) in calls {
    invariant identical(regulator.policy, rules)
    invariant (regulator.baseline(watched)?.paused else 0s) == paused
    invariant (regulator.baseline(watched)?.normal_in_a_row else 9) == passed

    // The prover doesn't reliably find this one for itself.
    invariant 0 <= passed <= 9 and (passed < 9 or paused == 0s)

    knew_pace = regulator.baseline(watched) is not none
    verdict = call.make(edit regulator, now) catch Refusal(_) { continue }
    match call {
      :report(Report { kind, .. }) | :relearn(kind) if kind != watched => {
        if knew_pace != (regulator.baseline(watched) is not none) { return false }
        continue
      }
      :report(_) | :suspend | :resume => {}
      :relearn(_) | :relearn_all => {
        paused = 0s
        passed = 9
        continue
      }
      :restart(next_rules) => {
        rules = next_rules
        continue
      }
    }

    match verdict?.decision {
      some(:suspend(pause)) => {
        paused += pause
        passed = 0
      }
      some(:inconclusive) => passed = 0
      some(:normal) => passed = min(passed + 1, 9)
      none => {}
    }

    is_due = verdict?.decision is some(:suspend(_))
      and rules.relearn_after is some(limit)
      and paused >= limit
    if is_due != (knew_pace and regulator.baseline(watched) is none) { return false }
    if is_due { passed = 9 }
    if passed == 9 { paused = 0s }
  }

  true
}

// However long each suspension lasts, every later verdict, its evidence and the baselines are the
// same. This fails only if a call is refused, as when a wait is shorter than its pause, or if the
// clock runs out.
pub fn suspensions_never_change_a_verdict(
  regulator: Regulator,
  now: MonotonicTime,
  future: [Stint],
) -> ProofOnly<Bool> {
  claim if succeeds { result }

  var first = Task { regulator, now }, second = Task { regulator, now }
  share_a_future(edit first, edit second, future)
}

// Two tasks start alike, and are each suspended on one kind's reports of their own, or each reach
// an inconclusive verdict. Whatever those reports were, every later verdict and baseline is the
// same for both, so nothing was learned from them.
pub fn rejected_reports_are_never_learned(
  regulator: Regulator,
  kind: Kind,
  first_reports: [(MonotonicTime, Report)],
  second_reports: [(MonotonicTime, Report)],
  future: [Stint],
) -> ProofOnly<Bool> {
  require regulator.baseline(kind) is not none
  claim if succeeds { result }

  (first_task, first_decision) = report_until_verdict(regulator, kind, first_reports)
  (second_task, second_decision) = report_until_verdict(regulator, kind, second_reports)
  if first_decision != second_decision or first_decision == :normal { fail NotRejectedAlike {} }

  var first = copy first_task, second = copy second_task
  share_a_future(edit first, edit second, future)
}

// Under any policy, a kind whose paces differ by no more than nine tenths of the tolerance never
// gets the task suspended, whatever the other kinds do. So a task whose kinds are all steady never
// is. The last tenth is room for rounding.
pub fn steady_task_is_never_suspended(
  start: MonotonicTime,
  rules: Policy,
  reports: [(Duration, Report)],
  steady: Kind,
  quickest: Pace,
  slowest: Pace,
) -> Bool {
  proved require slowest <= quickest * (1.0 + 0.009 * F64(rules.tolerance_percent))
  proved require every (running_time, report) in reports {
    report.work > 0
      and running_time > 0s
      and (report.kind != steady or is_in_range(report.pace(running_time), quickest, slowest))
  }

  claim if succeeds { result } else { fails EndOfClock }

  var regulator = Regulator.new(start, rules), now = start
  for (running_time, report) in reports {
    invariant identical(regulator.policy, rules)
    invariant regulator.knows_only_paces(quickest, slowest, steady)

    // Nothing is carried into this report, so its pace is its own.
    invariant regulator.has_clean_slate(steady) and regulator.suspended_until() is none

    // The regulator has been told of all the time so far.
    invariant regulator.latest() == now and regulator.unreported_time() == 0s

    now += running_time
    if now == MonotonicTime.distant_future() { fail EndOfClock {} }
    if report.kind != steady {
      _ = regulator.report(report.work, now, report.kind)
      if regulator.suspended_until() is some(end) {
        now = end
        regulator.resume(now)
      }

      continue
    }

    prove is_in_range(report.pace(running_time), quickest, slowest)
    proof pace_is_its_own(regulator, report, running_time, now)
    if regulator.baseline(steady) is some(baseline) {
      proof tolerance_covers(
        baseline,
        rules.tolerance_percent,
        report.pace(running_time),
        quickest,
        slowest,
      )
    }

    prove regulator.tally_with(report.work, now, steady).slow == 0
    _ = regulator.report(report.work, now, steady)
    if regulator.suspended_until() is not none { return false }
  }

  true
}
