// Regulates a background task by watching its own progress. When its reports slow down, something
// else must want a resource that it's using, so it's suspended for longer and longer until its pace
// is normal again.
//
// A regulator reads no clock and never sleeps. Its caller tells it the time, and does the waiting.

pub module

import ./core/pace { Learner }
import ./core/policy
import ./core/sign_test { Tally }
import ./core/stopwatch { Stopwatch }

// The ledger judges each report. The rules and the terms are what the claims below are written in.
part regulator/ledger, regulator/rules, regulator/terms

must not panic

pub type Significance = sign_test.Significance

pub type Percent = policy.Percent

pub type PercentPerSecond = policy.PercentPerSecond

pub type Policy = policy.Policy

// The microseconds of running time that one unit of work takes, so a larger pace is slower.
pub type Pace = pace.Pace
pub type Baseline = pace.Baseline

const kind_count = 4

// Each kind of work that a task does, from 0 to 3, has its own pace and its own sign test.
pub type Kind = Int where 0 <= it < kind_count

// What `relearn` forgets. It isn't a `Kind?`, or the none that `Kind.of` gives for a bad number
// would mean every kind. It's wider than an Int so that no bad number means that either.
pub type KindOrEvery = i128 where 0 <= it < kind_count or it == every_kind

const every_kind = i128.max_value()

// A baseline for each kind, in order, or none for one whose pace has to be learned.
pub type Baselines = [Baseline?; kind_count]

pub type Decision =
  // The task is slow. Stop it for this long, and then call `resume`.
  | suspend(Duration)
  // The task is at its normal pace, so its next pause will be the shortest.
  | normal
  // 32 reports settled nothing. The task runs on, and its next pause stays as it was.
  | inconclusive

// What one kind's reports since its previous verdict showed.
pub data Evidence {
  // The kind of work that the verdict is about.
  kind: Kind = 0,
  slow_reports: Int,
  normal_reports: Int,
  // The chance that a fair coin would put the larger of those counts so far ahead.
  chance: F64,
  // The learned pace, and the pace beyond which a report counted as slow.
  expected_pace: Pace,
  slow_above: Pace,
  // Their running time divided by their work.
  observed_pace: Pace,
  running_time: Duration,
}

pub data Verdict { decision: Decision, evidence: Evidence }

// A call that's refused changes nothing.
pub type Refusal = suspended | not_suspended | pause_not_over | clock_went_back

Refusal is Shown {
  fn text(self) -> Text {
    match self {
      :suspended => "the task reported work while it was suspended, so resume it first"
      :not_suspended => "the task was resumed while it was running, so suspend it before it waits"
      :pause_not_over => "the task was resumed before the end of its pause"
      :clock_went_back => "the time is earlier than one that the regulator was already given"
    }
  }
}

pub data InvalidBaseline {}

InvalidBaseline is Shown {
  fn text(self) -> Text {
    "a baseline needs a finite pace above 0, a finite scatter of 0 or more, and counts that a run could have saved"
  }
}

// All that's kept about one task. It has a fixed size, and no call uses the heap.
pub type Regulator {
  pub readonly policy: Policy,
  // How long the next slow verdict will suspend the task for.
  pub readonly next_pause: Duration,
  // It counts the running time since the last report, whose kind isn't known until the next.
  stopwatch: Stopwatch,
  ledgers: [Ledger; kind_count],
}
  claim @policy.min_pause <= @next_pause <= @policy.max_pause
  claim every pub method except [report] { @next_pause == old @next_pause }
  claim every pub method { identical(@policy, old @policy) }

// Starts to regulate a task that's running at `now`.
pub fn Regulator.new(now: MonotonicTime, rules: Policy = Policy {}) -> Regulator {
  claim result.is_starting(now, rules)
  claim every kind: Kind { result.baseline(kind) is none }
  claim never allocates

  Regulator {
    policy: rules,
    next_pause: rules.min_pause,
    stopwatch: Stopwatch.new(now),
    ledgers: [Ledger { learner: Learner.new() }; kind_count],
  }
}

// Starts from the baselines of an earlier run, and learns the pace of any kind that has none. That
// protects the foreground from the first report, and keeps a task that starts at a busy time from
// taking a crowded pace for its own. The counts toward relearning go on from where that run left
// them.
pub fn Regulator.with_baselines(
  now: MonotonicTime,
  baselines: Baselines,
  rules: Policy = Policy {},
) -> Regulator fails InvalidBaseline {
  claim succeeds == every kind: Kind { baselines[kind] is not some(saved) or is_restorable(saved) }
  claim if succeeds { result.is_starting(now, rules) }
  claim if succeeds {
    every kind: Kind { identical(result.baseline(kind), baselines[kind]) }
  }

  var regulator = Regulator.new(now, rules)
  for kind in 0..kind_count {
    baseline = baselines[kind] else continue
    if not baseline.is_valid() { fail InvalidBaseline {} }
    regulator.ledgers[kind].learner = Learner.starting_from(baseline)
  }

  regulator
}

// Starts from a baseline for kind 0 alone, which is all that a task that names no kinds has.
pub fn Regulator.with_baseline(
  now: MonotonicTime,
  baseline: Baseline,
  rules: Policy = Policy {},
) -> Regulator fails InvalidBaseline {
  claim succeeds == is_restorable(baseline)
  claim if succeeds { result.is_starting(now, rules) }
  claim if succeeds { identical(result.baselines(), [baseline, none, none, none]) }

  Regulator.with_baselines(now, [baseline, none, none, none], rules)
}

// Returns what to save for the next run: a kind's uncontended pace, and the counts toward
// relearning it. It's none while the pace is being learned, and any that was saved before should
// then be discarded.
pub fn Regulator.baseline(self, kind: Kind = 0) -> Baseline? { @ledgers[kind].learner.baseline() }

// Returns every kind's baseline, for `with_baselines`.
pub fn Regulator.baselines(self) -> Baselines {
  claim every kind: Kind { identical(result[kind], @baseline(kind)) }

  [@baseline(0), @baseline(1), @baseline(2), @baseline(3)]
}

// Returns the earliest time at which the task may be resumed, or none if it's running.
pub fn Regulator.suspended_until(self) -> MonotonicTime? { @stopwatch.stopped_until }

// Takes the work that was completed since the last report, in any unit that costs about the same
// each time for its kind, and returns a verdict if there's now enough evidence for one. All the
// running time since the last report, of whatever kind, belongs to this one.
//
// A report with no work, or no running time, has no pace, so it's merged into the next of its kind.
pub fn Regulator.report(edit self, work: Size, now: MonotonicTime, kind: Kind = 0) -> Verdict?
    fails Refusal {
  claim fails == (now < (old self).latest() or (old self).suspended_until() is not none)
  claim if fails { identical(self, old self) }

  // regulator/rules.stet spells out each of these rules, in the same order.
  spec call = ReportCall { before: old self, work, now, kind }

  // Evidence and verdicts
  claim if succeeds { call.is_counted_once(self, result) }
  claim if succeeds { call.counts_only_running_time(self, result) }
  claim if succeeds and result is some(verdict) { verdict.is_justified(@policy) }
  claim if succeeds { call.is_judged_without_delay(result) }

  // Pauses
  claim if succeeds { call.doubles_or_resets_the_pause(self, result) }

  // Kinds
  claim if succeeds { call.leaves_other_kinds_alone(self, result) }

  // Learning
  claim if succeeds { call.learns_only_from_a_normal_verdict(self, result) }
  claim if succeeds { call.keeps_to_the_drift_limit(self, result) }
  claim if succeeds { call.keeps_the_pace_in_range(self) }

  // Relearning
  claim if succeeds { call.relearns_just_at_the_limit(self, result) }
  claim if succeeds { call.leaves_counts_that_can_be_restored(self) }

  claim never allocates
  claim terminates

  if now < @stopwatch.latest { fail :clock_went_back }
  if @suspended_until() is not none { fail :suspended }

  @stopwatch.advance(now)
  running_time = @stopwatch.lap()
  verdict = try @ledgers[kind].report(work, running_time, kind, @policy, @next_pause)
  match verdict.decision {
    :suspend(pause) => {
      @next_pause = min(pause * 2, @policy.max_pause)
      @stopwatch.stop(pause)

      // The other kinds' open tests met the same contention, which this pause answers.
      discard_open_tests(edit @ledgers)
    }
    :normal => @next_pause = @policy.min_pause
    :inconclusive => {}
  }

  verdict
}

// Says that the task has stopped for a reason of its own or the kernel's, such as having nothing to
// do, so that the wait isn't taken for slow progress. It may be resumed at any time, unless it's
// also in a pause.
pub fn Regulator.suspend(edit self, now: MonotonicTime) fails Refusal {
  claim fails == (now < old @stopwatch.latest)
  claim if fails { identical(self, old self) }
  claim identical(self, Regulator { ..old self, stopwatch: @stopwatch })
  claim if succeeds {
    @suspended_until() == max(now, (old self).suspended_until() else now)
  }

  // A task that was running keeps the time that it ran, and one that wasn't gains none.
  claim if (old self).suspended_until() is not none { @stopwatch.counted == old @stopwatch.counted }
  claim if succeeds and (old self).suspended_until() is none {
    @stopwatch.counted == old @stopwatch.counted + (now - old @stopwatch.latest)
  }

  claim if succeeds { @stopwatch.latest == now }
  claim never allocates

  if now < @stopwatch.latest { fail :clock_went_back }

  @stopwatch.advance(now)
  @stopwatch.stop(0s)
}

// Says that the task is running again. Its running time is counted from `now`, and not from the end
// of its pause, so waking late does no harm.
pub fn Regulator.resume(edit self, now: MonotonicTime) fails Refusal {
  claim succeeds
    == (now >= old @stopwatch.latest and (old self).suspended_until() is some(end) and now >= end)
  claim if fails { identical(self, old self) }
  claim identical(self, Regulator { ..old self, stopwatch: @stopwatch })

  // None of the time before `now` is added to the task's running time.
  claim @stopwatch.counted == old @stopwatch.counted
  claim if succeeds { @stopwatch.latest == now and @suspended_until() is none }
  claim never allocates

  if now < @stopwatch.latest { fail :clock_went_back }
  until = @suspended_until() else fail :not_suspended
  if now < until { fail :pause_not_over }

  @stopwatch.advance(now)
  @stopwatch.start()
}

// Forgets a kind's pace, and the reports that were compared with it. With no kind named, it forgets
// them all. Call this when work comes to have a different cost. It doesn't end a pause, or change
// the next one.
pub fn Regulator.relearn(edit self, kind: KindOrEvery = every_kind) {
  claim identical(@stopwatch, old @stopwatch)
  claim every other: Kind {
    if kind == every_kind or kind == other {
      identical(@ledgers[other], Ledger {
        ..(old self).ledgers[other],
        learner: Learner.new(),
        open_test: OpenTest {},
      })
    } else {
      identical(@ledgers[other], (old self).ledgers[other])
    }
  }

  if kind == every_kind {
    for edit ledger in @ledgers { ledger.relearn() }
  } else {
    @ledgers[Int(kind)].relearn()
  }
}
