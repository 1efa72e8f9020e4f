// The rules that `Regulator.report` claims, one to a function. They're never compiled.

part of polite

// A call of `report` that wasn't refused. Each rule is given the regulator as it was left `after`
// the call, and the `verdict` that was returned.
spec data ReportCall { before: Regulator, work: Size, now: MonotonicTime, kind: Kind }

// Evidence and verdicts

// Once the pace is known, every report that has one is counted once, and on the right side. A
// verdict uses up the reports that it's based on.
spec fn ReportCall.is_counted_once(self, after: Regulator, verdict: Verdict?) -> Bool {
  tally = @before.tally_with(@work, @now, @kind)
  left = after.ledgers[@kind].open_test.tally
  match verdict {
    none => left == tally
    some(Verdict { evidence, .. }) => evidence.describes(tally, @before, @kind) and left.size() == 0
  }
}

// The only time that's added to the evidence is that since the last report, less any that was spent
// suspended, and that of this kind's reports that were merged into this one. With no verdict, that
// time waits for the next one, unless it went into learning the first pace.
spec fn ReportCall.counts_only_running_time(self, after: Regulator, verdict: Verdict?) -> Bool {
  earlier = @before.ledgers[@kind].open_test.running_time
  time = @before.time_of(@now, @kind)
  has_pace = @before.pace_of(@work, @now, @kind) is not none
  time_counted = if has_pace and @before.baseline(@kind) is not none { time } else { 0s }
  ledger = after.ledgers[@kind]
  after.latest() == @now and after.unreported_time() == 0s and match verdict {
    none => ledger.carried_time == (if has_pace { 0s } else { time })
      and ledger.open_test.running_time == earlier + time_counted
    some(Verdict { evidence, .. }) => evidence.running_time == earlier + time
      and ledger.carried_time == 0s
      and ledger.open_test.running_time == 0s
  }
}

// A verdict has the evidence that the caller's levels or time limit ask for. One slow report is
// never enough for a pause.
spec fn Verdict.is_justified(self, rules: Policy) -> Bool {
  Evidence { slow_reports, normal_reports, chance, running_time, .. } = @evidence
  match @decision {
    :suspend(_) => slow_reports >= 2
      and slow_reports > normal_reports
      and (chance <= rules.slow_level or is_at_time_limit(running_time, rules))
    :normal => normal_reports > slow_reports and chance <= rules.normal_level
    :inconclusive => slow_reports + normal_reports == 32
  }
}

// A verdict comes as soon as it's justified. A report that isn't counted ends nothing.
spec fn ReportCall.is_judged_without_delay(self, verdict: Verdict?) -> Bool {
  earlier = @before.ledgers[@kind].open_test
  tally = @before.tally_with(@work, @now, @kind)
  if tally == earlier.tally { return verdict is none }

  rules = @before.policy
  running_time = earlier.running_time + @before.time_of(@now, @kind)
  is_slow = tally.slow > tally.normal
    and (tally.chance() <= rules.slow_level
      or (tally.slow >= 2 and is_at_time_limit(running_time, rules)))
  is_normal = tally.normal > tally.slow and tally.chance() <= rules.normal_level
  (verdict?.decision is some(:suspend(_))) == is_slow
    and (verdict?.decision == :normal) == is_normal
}

// Pauses

// Only a slow verdict suspends a task. It doubles the next pause up to the ceiling, a normal
// verdict returns that to the minimum, and nothing else changes it.
spec fn ReportCall.doubles_or_resets_the_pause(self, after: Regulator, verdict: Verdict?) -> Bool {
  match verdict?.decision {
    some(:suspend(pause)) => pause == @before.next_pause
      and after.suspended_until() == @now + pause
      and after.next_pause.micros() == min(2 * pause.micros(), @before.policy.max_pause.micros())
    some(:normal) =>
      after.next_pause == @before.policy.min_pause and after.suspended_until() is none
    some(:inconclusive) | none =>
      after.next_pause == @before.next_pause and after.suspended_until() is none
  }
}

// Kinds

// No other kind's pace or counts ever change. A suspension discards their open tests, and nothing
// else touches them at all.
spec fn ReportCall.leaves_other_kinds_alone(self, after: Regulator, verdict: Verdict?) -> Bool {
  suspends = verdict?.decision is some(:suspend(_))
  every other: Kind {
    if other != @kind {
      identical(after.baseline(other), @before.baseline(other))
        and if suspends {
          after.ledgers[other].is_without_open_test(@before.ledgers[other])
        } else {
          identical(after.ledgers[other], @before.ledgers[other])
        }
    }
  }
}

// Learning

// Only a normal verdict changes the pace or scatter, unless they're dropped to be learned afresh.
// Any other verdict leaves no trace of its reports for a later one to learn from.
spec fn ReportCall.learns_only_from_a_normal_verdict(
  self,
  after: Regulator,
  verdict: Verdict?,
) -> Bool {
  if verdict?.decision == :normal { return true }

  known = @before.baseline(@kind) else return verdict is none
  learner = after.ledgers[@kind].learner
  match after.baseline(@kind) {
    some(kept) => kept.is_paced_like(known) and (verdict is none or learner.is_back_at(known))
    none => after.suspended_until() is not none and identical(learner, Learner.new())
  }
}

// Under a drift limit, a verdict moves the pace no further than its running time allows.
spec fn ReportCall.keeps_to_the_drift_limit(self, after: Regulator, verdict: Verdict?) -> Bool {
  if verdict is some(Verdict { evidence, .. })
      and @before.policy.drift_limit is some(percent)
      and @before.baseline(@kind) is some(known)
      and after.baseline(@kind) is some(kept) {
    pace.is_within_drift(
      known.pace,
      kept.pace,
      F64(percent) / 100.0 * evidence.running_time.float_seconds(),
    )
  }
}

// The learned pace never leaves the range of this kind's reports.
spec fn ReportCall.keeps_the_pace_in_range(self, after: Regulator) -> Bool {
  every quickest: Pace {
    every slowest: Pace {
      if @before.pace_of(@work, @now, @kind) is some(sample)
          and pace.is_in_range(sample, quickest, slowest)
          and @before.knows_only_paces(quickest, slowest, @kind) {
        after.knows_only_paces(quickest, slowest, @kind)
      }
    }
  }
}

// Relearning

// The pace is dropped just when the pauses since it was last confirmed reach `relearn_after`. One
// that has just been learned has nothing counted against it.
spec fn ReportCall.relearns_just_at_the_limit(self, after: Regulator, verdict: Verdict?) -> Bool {
  known = @before.baseline(@kind)
    else return after.baseline(@kind) is none or after.has_counts(@kind, 0s, 9)

  match verdict?.decision {
    some(:suspend(pause)) => if @before.policy.relearn_after is some(limit)
        and known.paused + pause >= limit {
      after.baseline(@kind) is none
    } else {
      after.has_counts(@kind, known.paused + pause, 0)
    }
    some(:normal) => if known.normal_in_a_row >= 8 {
      after.has_counts(@kind, 0s, 9)
    } else {
      after.has_counts(@kind, known.paused, known.normal_in_a_row + 1)
    }
    some(:inconclusive) => after.has_counts(@kind, known.paused, 0)
    none => after.has_counts(@kind, known.paused, known.normal_in_a_row)
  }
}

// The counts that it would save are ones that the next run accepts.
spec fn ReportCall.leaves_counts_that_can_be_restored(self, after: Regulator) -> Bool {
  if @before.baseline(@kind) is not some(known) or has_possible_counts(known) {
    after.baseline(@kind) is not some(saved) or has_possible_counts(saved)
  }
}
