// The terms that the regulator's claims, rules and laws are written in. They're never compiled.
// Some look just like the code that they check. Keep them apart, so that no slip can change both.

part of polite

// The latest time that the regulator was given.
internal spec fn Regulator.latest(self) -> MonotonicTime { @stopwatch.latest }

// The running time up to `latest` that no report has claimed for its kind.
internal spec fn Regulator.unreported_time(self) -> Duration { @stopwatch.counted }

// The running time of a kind's reports that no verdict has used.
internal spec fn Regulator.unjudged_time(self, kind: Kind) -> Duration {
  @ledgers[kind].open_test.running_time + @ledgers[kind].carried_time
}

// Whether it's running at `now` under these rules, with the shortest pause next and nothing to
// judge.
spec fn Regulator.is_starting(self, now: MonotonicTime, rules: Policy) -> Bool {
  identical(@policy, rules)
    and @next_pause == rules.min_pause
    and @suspended_until() is none
    and @latest() == now
    and @unreported_time() == 0s
    and every kind: Kind {
      @ledgers[kind].open_test.tally.size() == 0 and @unjudged_time(kind) == 0s
    }
}

// Whether it's starting in that way, and holds nothing about any kind but these baselines.
internal spec fn Regulator.starts_from(
  self,
  saved: Baselines,
  now: MonotonicTime,
  rules: Policy,
) -> Bool {
  @is_starting(now, rules) and every kind: Kind {
    learner = if saved[kind] is some(known) { Learner.starting_from(known) } else { Learner.new() }
    identical(@ledgers[kind], Ledger { learner })
  }
}

// Whether it has lost the reports that awaited a verdict, and nothing else.
spec fn Ledger.is_without_open_test(self, before: Ledger) -> Bool {
  @learner.is_without_open_test(before.learner)
    and identical(self, Ledger { ..before, learner: @learner, open_test: OpenTest {} })
}

// Whether two regulators differ only in what their clocks read.
internal spec fn Regulator.is_like(self, other: Regulator) -> Bool {
  identical(self, Regulator { ..other, stopwatch: @stopwatch })
    and @stopwatch.counted == other.stopwatch.counted
    and (@suspended_until() is none) == (other.suspended_until() is none)
}

// Whether two regulators differ only in what they hold about kinds other than this one.
internal spec fn Regulator.agrees_on(self, kind: Kind, other: Regulator) -> Bool {
  identical(self, Regulator { ..other, ledgers: @ledgers })
    and identical(@ledgers[kind], other.ledgers[kind])
}

// Whether it's what `limited` would be with no test time limit.
internal spec fn Regulator.is_without_limit(self, limited: Regulator) -> Bool {
  identical(self, Regulator {
    ..limited,
    policy: Policy { ..limited.policy, test_time_limit: none },
  })
}

// Whether two regulators differ only in their clocks and in this kind's reports that await a
// verdict.
internal spec fn Regulator.has_same_past(self, other: Regulator, kind: Kind) -> Bool {
  identical(@policy, other.policy)
    and identical(@baseline(kind), other.baseline(kind))
    and @next_pause == other.next_pause
    and every rest: Kind {
      rest == kind or identical(@ledgers[rest], other.ledgers[rest])
    }
}

// Whether it's what `start` becomes when a test of this kind earns a pause, or with none, is
// inconclusive. Nothing here depends on the test's reports.
internal spec fn Regulator.follows_rejection(
  self,
  start: Regulator,
  kind: Kind,
  pause: Duration?,
) -> Bool {
  known = start.baseline(kind) else return false
  doubted = Baseline { ..known, paused: known.paused + (pause else 0s), normal_in_a_row: 0 }
  is_dropped =
    pause is not none and start.policy.relearn_after is some(limit) and doubted.paused >= limit
  learner = if is_dropped { Learner.new() } else { Learner.starting_from(doubted) }
  identical(@policy, start.policy)
    and identical(@ledgers[kind], Ledger { learner })
    and @unreported_time() == 0s
    and (@suspended_until() is none) == (pause is none)
    and @next_pause
      == (if pause is some(length) { min(length * 2, @policy.max_pause) } else { start.next_pause })
    and every other: Kind {
      other == kind
        or if pause is none {
          identical(@ledgers[other], start.ledgers[other])
        } else {
          @ledgers[other].is_without_open_test(start.ledgers[other])
        }
    }
}

// Whether it has a pace, and would save these counts with it.
internal spec fn Regulator.has_counts(
  self,
  kind: Kind,
  paused: Duration,
  normal_in_a_row: Int,
) -> Bool {
  @baseline(kind) is some(known)
    and known.paused == paused
    and known.normal_in_a_row == normal_in_a_row
}

spec fn is_restorable(baseline: Baseline) -> Bool {
  has_usable_pace(baseline) and has_possible_counts(baseline)
}

internal spec fn has_usable_pace(baseline: Baseline) -> Bool {
  0.0 < baseline.pace < F64.infinity() and 0.0 <= baseline.scatter < F64.infinity()
}

// The ninth normal verdict in a row clears the pauses, so no run saves both.
internal spec fn has_possible_counts(baseline: Baseline) -> Bool {
  (baseline.paused >= 0s and 0 <= baseline.normal_in_a_row <= 8)
    or (baseline.paused == 0s and baseline.normal_in_a_row == 9)
}

internal spec fn Regulator.knows_only_paces(
  self,
  quickest: Pace,
  slowest: Pace,
  kind: Kind,
) -> Bool {
  @ledgers[kind].learner.is_within(quickest, slowest)
}

// Whether no slow report awaits a verdict, and no work or time waits to be merged into the next
// report.
internal spec fn Regulator.has_clean_slate(self, kind: Kind) -> Bool {
  ledger = @ledgers[kind]
  ledger.open_test.tally.slow == 0
    and identical(ledger.carried_work, 0.0)
    and ledger.carried_time == 0s
}

// The running time of a report that's made at `now`, with that of any that are merged into it.
spec fn Regulator.time_of(self, now: MonotonicTime, kind: Kind) -> Duration {
  @ledgers[kind].carried_time + (@stopwatch.counted + (now - @stopwatch.latest))
}

// The pace of a report that's made at `now`, or none if it has to be merged into the next.
internal spec fn Regulator.pace_of(self, work: Size, now: MonotonicTime, kind: Kind) -> Pace? {
  units = @ledgers[kind].carried_work + F64(work)
  time = @time_of(now, kind)
  if units == 0.0 or time == 0s { none } else { F64(time.micros()) / units }
}

spec fn slowest_normal_pace(baseline: Baseline, rules: Policy) -> Pace {
  tolerated = baseline.pace * F64(rules.tolerance_percent) / 100.0
  baseline.pace + max(tolerated, baseline.pace * baseline.scatter)
}

// A kind's counts that await a verdict, including a report that's made at `now`.
internal spec fn Regulator.tally_with(self, work: Size, now: MonotonicTime, kind: Kind) -> Tally {
  tally = @ledgers[kind].open_test.tally
  baseline = @baseline(kind) else return tally
  sample = @pace_of(work, now, kind) else return tally
  if sample > slowest_normal_pace(baseline, @policy) {
    Tally { ..tally, slow: tally.slow + 1 }
  } else {
    Tally { ..tally, normal: tally.normal + 1 }
  }
}

spec fn Evidence.describes(self, tally: Tally, judge: Regulator, kind: Kind) -> Bool {
  judge.baseline(kind) is some(baseline)
    and @kind == kind
    and @slow_reports == tally.slow
    and @normal_reports == tally.normal
    and identical(@chance, tally.chance())
    and identical(@expected_pace, baseline.pace)
    and identical(@slow_above, slowest_normal_pace(baseline, judge.policy))
}

spec fn is_at_time_limit(running_time: Duration, rules: Policy) -> Bool {
  rules.test_time_limit is some(limit) and running_time >= limit
}
