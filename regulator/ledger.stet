// What a regulator keeps about one kind of work, and how it judges that kind's reports.

part of polite

// A sign test that's under way: one kind's counted reports that await a verdict. Work is an F64 so
// that no total of it can overflow.
type OpenTest { tally: Tally = Tally {}, work: F64 = 0.0, running_time: Duration = 0s }

// All that's kept about one kind of work.
type Ledger {
  learner: Learner,
  // What was reported with no running time or with no work, and waits to be merged into the next.
  carried_work: F64 = 0.0,
  carried_time: Duration = 0s,
  open_test: OpenTest = OpenTest {},
}
  claim @open_test.tally.size() < sign_test.max_reports and @open_test.running_time >= 0s
  claim @carried_time >= 0s

// Judges a report of this kind, and learns from it. It can't see the clock, or any other kind.
fn Ledger.report(
  edit self,
  work: Size,
  time: Duration,
  kind: Kind,
  rules: Policy,
  next_pause: Duration,
) -> Verdict? {
  proved require time >= 0s

  // These two claims are here for the prover, and promise nothing more than rules.stet does.
  // Without them it can't prove `keeps_to_the_drift_limit`, and is slow on
  // `keeps_the_pace_in_range`.
  claim if result is some(verdict)
      and rules.drift_limit is some(percent)
      and (old self).learner.baseline() is some(known)
      and @learner.baseline() is some(kept) {
    pace.is_within_drift(
      known.pace,
      kept.pace,
      F64(percent) / 100.0 * verdict.evidence.running_time.float_seconds(),
    )
  }

  spec units_in_all = old @carried_work + F64(work)
  spec own_pace = F64((old @carried_time + time).micros()) / units_in_all
  claim every quickest: Pace {
    every slowest: Pace {
      if pace.is_in_range(own_pace, quickest, slowest)
          and (old self).learner.is_within(quickest, slowest) {
        @learner.is_within(quickest, slowest)
      }
    }
  }

  @carried_work += F64(work)
  @carried_time += time
  if @carried_work == 0.0 or @carried_time == 0s { return none }

  units = replace(edit @carried_work, 0.0)
  running_time = replace(edit @carried_time, 0s)
  sample = F64(running_time.micros()) / units
  known = @learner.baseline()
  @learner.observe(sample)
  baseline = try known
  slow_above = baseline.slow_above(rules.tolerance_percent)

  var open_test = @open_test
  open_test.tally.add(sample > slow_above)
  open_test.work += units
  open_test.running_time += running_time
  is_at_time_limit = rules.test_time_limit is some(limit) and open_test.running_time >= limit
  finding = open_test.tally.finding(rules.slow_level, rules.normal_level, is_at_time_limit) else {
    @open_test = open_test
    return none
  }

  @open_test = OpenTest {}
  Verdict {
    decision: @act_on(finding, open_test.running_time, rules, next_pause),
    evidence: open_test.evidence(kind, baseline.pace, slow_above),
  }
}

fn Ledger.act_on(
  edit self,
  finding: sign_test.Finding,
  running_time: Duration,
  rules: Policy,
  pause: Duration,
) -> Decision {
  match finding {
    :slow => {
      @learner.reject(pause)
      if rules.relearn_after is some(limit)
          and @learner.baseline() is some(known)
          and known.paused >= limit {
        @relearn()
      }

      :suspend(pause)
    }
    :normal => {
      @learner.accept(policy.max_drift(rules, running_time))
      :normal
    }
    :inconclusive => {
      @learner.reject(pause: 0s)
      :inconclusive
    }
  }
}

fn discard_open_tests(edit ledgers: [Ledger; kind_count]) {
  claim every kind: Kind { ledgers[kind].is_without_open_test((old ledgers)[kind]) }

  for edit ledger in ledgers {
    ledger.learner.discard()
    ledger.open_test = OpenTest {}
  }
}

fn Ledger.relearn(edit self) {
  @learner = Learner.new()
  @open_test = OpenTest {}
}

fn OpenTest.evidence(self, kind: Kind, expected_pace: Pace, slow_above: Pace) -> Evidence {
  Evidence {
    kind,
    slow_reports: @tally.slow,
    normal_reports: @tally.normal,
    chance: @tally.chance(),
    expected_pace,
    slow_above,
    observed_pace: F64(@running_time.micros()) / @work,
    running_time: @running_time,
  }
}
