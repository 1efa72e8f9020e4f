// Laws about several calls. This file is only here for its proofs, and users can't import it.
import ./core/pace { Baseline, is_in_range, is_near_range }
import ./polite { Decision, InvalidBaseline, Pace, Policy, Regulator, Verdict }

// Whatever came before a verdict, the one report that follows it can't suspend the task.
pub fn one_report_never_suspends(
  edit regulator: Regulator,
  work: (Size, Size),
  times: [MonotonicTime; 3],
) -> Bool {
  claim if succeeds { result }

  if regulator.report(work.0, times[0]) is none { return true }
  if regulator.suspended_until() is not none { regulator.resume(times[1]) }
  _ = regulator.report(work.1, times[2])
  regulator.suspended_until() is none
}

// However long a task was suspended, its next report gets the same verdict and the same evidence.
pub fn length_of_suspension_is_ignored(
  suspended: Regulator,
  early: MonotonicTime,
  late: MonotonicTime,
  work: Size,
  running_time: Duration,
) -> ProofOnly<Bool> {
  // The clock stops at the end of its range, 18,000 years from now.
  require early <= late, running_time >= 0s, late + running_time < MonotonicTime.distant_future()
  claim if succeeds { result }

  var prompt = copy suspended, delayed = copy suspended
  prompt.resume(early)
  delayed.resume(late)
  prompt_verdict = prompt.report(work, early + running_time)
  delayed_verdict = delayed.report(work, late + running_time)
  proof_only(
    identical(prompt_verdict, delayed_verdict) and identical(prompt.baseline(), delayed.baseline())
  )
}

pub type Call = report(Size) | suspend | resume | relearn | restart(Policy)

// Ends a run, and starts the next from what it saved, as README.md shows.
fn next_run(last: Regulator, now: MonotonicTime, rules: Policy) -> Regulator {
  saved = last.baseline() else return Regulator.new(now, rules)
  Regulator.with_baseline(now, saved, rules)
}

// Whatever a caller does, a verdict's running time is exactly how long the caller let the task run
// since the last verdict. It can only be less if some of that went into learning a pace.
pub fn only_running_time_is_counted(
  start: MonotonicTime,
  rules: Policy,
  calls: [(MonotonicTime, Call)],
) -> Bool {
  claim result

  var regulator = Regulator.new(start, rules)
  var latest = start, ran = 0s, is_running = true, knew_pace = false
  for (now, call) in calls {
    invariant regulator.latest() == latest and (regulator.suspended_until() is none) == is_running
    invariant regulator.unjudged_time(0) <= ran
    invariant if knew_pace {
      regulator.unjudged_time(0) == ran and regulator.baseline() is not none
    }

    var verdict: Verdict? = none
    match call {
      :report(work) => verdict = regulator.report(work, now) catch _ { continue }
      :suspend => regulator.suspend(now) catch _ { continue }
      :resume => regulator.resume(now) catch _ { continue }
      :relearn => {
        regulator.relearn()
        knew_pace = false
        continue
      }
      :restart(next_rules) => {
        regulator = next_run(regulator, now, next_rules) catch _ { continue }
        latest = now
        ran = 0s
        is_running = true
        continue
      }
    }

    if is_running { ran += now - latest }
    latest = now
    is_running = call != :suspend and verdict?.decision is not some(:suspend(_))
    if verdict is some(Verdict { evidence, .. }) {
      if evidence.running_time > ran or (knew_pace and evidence.running_time != ran) {
        return false
      }

      ran = 0s
      knew_pace = regulator.baseline() is not none
    }
  }

  true
}

// A task is never paused for `relearn_after` on the strength of a pace that nothing confirms, and a
// pace is never dropped sooner. Luck can pass a test or two, so it takes nine in a row to confirm
// one. Both counts run on through any restart, and are judged by the policy of the latest run.
pub fn unconfirmed_pace_is_dropped_at_the_limit(
  start: MonotonicTime,
  first_rules: Policy,
  saved: Baseline?,
  calls: [(MonotonicTime, Call)],
) -> Bool {
  claim if succeeds { result } else { fails InvalidBaseline }

  var rules = first_rules, regulator = Regulator.new(start, rules), paused = 0s, passed = 9
  if saved is some(baseline) {
    regulator = Regulator.with_baseline(start, baseline, rules)
    paused = baseline.paused
    passed = baseline.normal_in_a_row
  }

  for (now, call) in calls {
    invariant identical(regulator.policy, rules)
    invariant (regulator.baseline()?.paused else 0s) == paused
    invariant (regulator.baseline()?.normal_in_a_row else 9) == passed

    knew_pace = regulator.baseline() is not none
    var verdict: Verdict? = none
    match call {
      :report(work) => verdict = regulator.report(work, now) catch _ { continue }
      :suspend => regulator.suspend(now) catch _ { continue }
      :resume => regulator.resume(now) catch _ { continue }
      :relearn => {
        regulator.relearn()
        paused = 0s
        passed = 9
        continue
      }
      :restart(next_rules) => {
        rules = next_rules
        regulator = next_run(regulator, now, rules)
        continue
      }
    }

    match verdict?.decision {
      some(:suspend(pause)) => {
        paused += pause
        passed = 0
      }
      some(:inconclusive) => passed = 0
      some(:normal) => passed = min(passed + 1, 9)
      none => {}
    }

    is_due = verdict?.decision is some(:suspend(_))
      and rules.relearn_after is some(limit)
      and paused >= limit
    if is_due != (knew_pace and regulator.baseline() is none) { return false }
    if is_due { passed = 9 }
    if passed == 9 { paused = 0s }
  }

  true
}

// A stretch of running. It ends in a report of its work, or with none, in a call of `suspend`.
pub data Stint { relearns_first: Bool, running_time: Duration, work: Size? }
  where running_time >= 0s

// A stint that two tasks both run, and how long each waits before it if it's suspended.
pub data SharedStint { stint: Stint, waits: (Duration, Duration) }

// However long each suspension lasts, every later verdict, its evidence and the baseline are the
// same. This fails only if a call is refused, as when a wait is shorter than its pause, or if the
// clock runs out.
pub fn suspensions_never_change_a_verdict(
  regulator: Regulator,
  now: MonotonicTime,
  future: [SharedStint],
) -> ProofOnly<Bool> {
  claim if succeeds { result }

  var first = Task { regulator, now }, second = Task { regulator, now }
  share_a_future(edit first, edit second, future)
}

pub data Report { work: Size, at: MonotonicTime }

// Two tasks start alike, and are each suspended on reports of their own, or each reach an
// inconclusive verdict. Whatever those reports were, every later verdict and baseline is the same
// for both, so nothing was learned from them.
pub fn rejected_reports_are_never_learned(
  regulator: Regulator,
  first_reports: [Report],
  second_reports: [Report],
  future: [SharedStint],
) -> ProofOnly<Bool> {
  require regulator.baseline() is not none
  claim if succeeds { result }

  (first_task, first_decision) = try_until_verdict(regulator, first_reports)
  (second_task, second_decision) = try_until_verdict(regulator, second_reports)
  if first_decision != second_decision or first_decision == :normal { fail NotRejectedAlike {} }

  var first = copy first_task, second = copy second_task
  share_a_future(edit first, edit second, future)
}

pub data NotRejectedAlike {}

fn try_until_verdict(start: Regulator, reports: [Report]) -> (Task, Decision) {
  proved require start.baseline() is not none

  var regulator = copy start
  for Report { work, at } in reports {
    invariant regulator.has_same_past(start)

    if regulator.report(work, at) is some(verdict) {
      return (Task { regulator, now: at }, verdict.decision)
    }
  }

  fail NotRejectedAlike {}
}

pub data Batch { work: Size, running_time: Duration } where work > 0 and running_time > 0s

spec fn Batch.pace(self) -> Pace { F64(@running_time.micros()) / F64(@work) }

// Under any policy, a task whose paces differ by no more than nine tenths of the tolerance is never
// suspended. The last tenth is room for rounding.
pub fn steady_task_is_never_suspended(
  start: MonotonicTime,
  rules: Policy,
  batches: [Batch],
  quickest: Pace,
  slowest: Pace,
) -> Bool {
  proved require slowest <= quickest * (1.0 + 0.009 * F64(rules.tolerance_percent))
  proved require every batch in batches { is_in_range(batch.pace(), quickest, slowest) }
  claim if succeeds { result } else { fails EndOfClock }

  var regulator = Regulator.new(start, rules), now = start
  for batch in batches {
    invariant regulator.knows_only_paces(quickest, slowest, 0)

    // Nothing is carried into this report, so its pace is its batch's own.
    invariant regulator.has_clean_slate(0) and regulator.suspended_until() is none

    // The regulator has been told of all the time so far.
    invariant regulator.latest() == now

    now += batch.running_time
    if now == MonotonicTime.distant_future() { fail EndOfClock {} }
    prove is_in_range(batch.pace(), quickest, slowest)
    proof pace_is_its_own(regulator, batch, now)
    if regulator.baseline() is some(baseline) {
      proof tolerance_covers(baseline, rules.tolerance_percent, batch.pace(), quickest, slowest)
    }

    prove regulator.tally_with(batch.work, now, 0).slow == 0
    _ = regulator.report(batch.work, now)
    if regulator.suspended_until() is not none { return false }
  }

  true
}

proof fn pace_is_its_own(regulator: Regulator, batch: Batch, now: MonotonicTime) {
  require regulator.has_clean_slate(0), now - regulator.latest() == batch.running_time
  claim identical(regulator.pace_of(batch.work, now, 0), batch.pace())
}

proof fn tolerance_covers(
  baseline: Baseline,
  percent: Int,
  sample: Pace,
  quickest: Pace,
  slowest: Pace,
) {
  require percent >= 1, slowest <= quickest * (1.0 + 0.009 * F64(percent))
  require is_in_range(sample, quickest, slowest), is_near_range(baseline.pace, quickest, slowest)
  claim not (sample > baseline.slow_above(percent))
}

// Whether the tasks have the same verdict and the same baseline after each stint.
fn share_a_future(edit first: Task, edit second: Task, future: [SharedStint]) -> ProofOnly<Bool> {
  proved require first.is_like(second)
  claim if succeeds { result }

  var agreed: ProofOnly<Bool> = proof_only(true)
  for SharedStint { stint, waits } in future {
    invariant agreed and first.is_like(second)

    first_verdict = first.run(stint, waits.0)
    second_verdict = second.run(stint, waits.1)
    agreed = proof_only(
      agreed
        and identical(first_verdict, second_verdict)
        and identical(first.regulator.baseline(), second.regulator.baseline())
    )
  }

  agreed
}

type Task { regulator: Regulator, now: MonotonicTime }

spec fn Task.is_like(self, other: Task) -> Bool {
  @regulator.is_like(other.regulator)
    and @now - @regulator.latest() == other.now - other.regulator.latest()
}

pub data EndOfClock {}

fn Task.run(edit self, stint: Stint, wait: Duration) -> Verdict? {
  if @regulator.suspended_until() is not none {
    @now += wait
    @regulator.resume(@now)
  }

  if stint.relearns_first { @regulator.relearn() }
  @now += stint.running_time
  if @now == MonotonicTime.distant_future() { fail EndOfClock {} }
  if stint.work is some(work) { return @regulator.report(work, @now) }
  @regulator.suspend(@now)
  none
}
