// Compares the regulator with a plain version that's written from SPEC.md, README.md and NOTES.md.
// It keeps every report, and works each answer out from that history. It's told nothing by the
// regulator, and learns the pace for itself.
import polite {
  Baseline, Decision, Evidence, Kind, PercentPerSecond, Policy, Refusal, Regulator, Verdict,
}
import random

data Report { work: Int, micros: Int }

fn Report.pace(self) -> F64 { F64(@micros) / F64(@work) }

// What has happened to one kind of work.
type History {
  // Its reports since the last one that had a pace.
  unmerged: List<Report> = [],
  first_reports: List<Report> = [],
  baseline: Baseline?,
  open_test: List<Report> = [],
  // The decisions on it since its pace was last forgotten, in this run and earlier ones.
  decisions: List<Decision> = [],
}

type Model {
  rules: Policy,
  // One entry for each stretch of time since the last report, and whether the task was running in
  // it.
  stretches: List<(Int, Bool)> = [],
  kinds: List<History>,
  // This run's decisions, on any kind.
  decisions: List<Decision> = [],
  // While the task is suspended, the microseconds until it may be resumed.
  must_wait: Int? = none,
}

fn sum_of(reports: [Report]) -> Report {
  Report { work: reports.sum(report => report.work), micros: reports.sum(report => report.micros) }
}

fn choose(n: Int, k: Int) -> Int {
  if k == 0 { 1 } else { choose(n - 1, k - 1) * n / k }
}

fn chance_of_at_least(heads: Int, tosses: Int) -> F64 {
  var ways = 0
  for k in heads..=tosses { ways += choose(tosses, k) }
  F64(ways) / F64(1 << tosses)
}

fn Model.pass(edit self, micros: Int) {
  @stretches.push((micros, @must_wait is none))
  @must_wait = @must_wait.map(wait => max(wait - micros, 0))
}

// The pauses since there were last this many normal verdicts in a row.
fn pauses_since_normal(decisions: [Decision], in_a_row: Int) -> List<Duration> {
  var since = decisions.size
  while since > 0 and decisions[..since].last_items(in_a_row).any(decision => decision != :normal) {
    since -= 1
  }

  decisions[since..].filter_map(decision => if decision is :suspend(pause) { pause } else { none })
}

// The minimum, times two for each of this run's suspensions since the last normal verdict, up to
// the ceiling.
fn Model.pause(self) -> Duration {
  doublings = pauses_since_normal(@decisions, 1).size
  min(@rules.min_pause * (1 << min(doublings, 40)), @rules.max_pause)
}

// The median and the first quartile of 31 reports, to the precision of an F32.
fn first_baseline(reports: [Report]) -> Baseline {
  paces = reports.map(report => F64(F32(report.pace()))).sorted_by(pace => pace)
  Baseline { pace: paces[15], scatter: 1.5 * (1.0 - paces[7] / paces[15]) }
}

fn baseline_after(before: Baseline, reports: [Report]) -> Baseline {
  var pace = before.pace, scatter = before.scatter
  for report in reports {
    pace += ((report.pace() - pace) / 32.0).clamp(-before.pace / 256.0, before.pace / 256.0)
    shortfall = if report.pace() < before.pace { 1.0 - report.pace() / before.pace } else { 0.0 }
    scatter += (3.0 * shortfall - before.scatter) / 64.0
  }

  Baseline { pace, scatter }
}

// A move of more than the limit's percent of the pace, for each second, is cut to exactly that.
fn within_limit(before: F64, after: F64, percent: Int, running_time: Duration) -> F64 {
  most = before * (F64(percent) / 100.0 * running_time.float_seconds())
  if after > before { min(after, before + most) } else { max(after, before - most) }
}

fn History.relearn(edit self) { self = History { unmerged: @unmerged, baseline: none } }

// The pace and scatter, with both counts worked out from the decisions since they were learned.
fn History.saved(self) -> Baseline? {
  baseline = try @baseline
  last_failure = @decisions.find_last_where(decision => decision != :normal)
  Baseline {
    ..baseline,
    paused: pauses_since_normal(@decisions, 9).sum(pause => pause.micros()) * 1us,
    normal_in_a_row: last_failure.map(at => min(@decisions.size - 1 - at, 9)) else 9,
  }
}

// A new run has each kind's history of decisions, and nothing that was waiting for one.
fn Model.restart(edit self, rules: Policy) {
  kinds =
    @kinds.map(history => History { baseline: history.baseline, decisions: history.decisions })
  self = Model { rules, kinds }
}

fn Model.report(edit self, work: Int, kind: Kind) -> Verdict? {
  micros = @stretches.sum(((length, was_running)) => if was_running { length } else { 0 })
  @stretches.clear()
  baseline = try @kinds[kind].file(Report { work, micros })
  verdict = try @verdict(baseline, kind)
  @decisions.push(verdict.decision)
  @kinds[kind].close_test(baseline, verdict, @rules)
  if verdict.decision is :suspend(pause) {
    @must_wait = pause.micros()
    for edit history in @kinds { history.open_test.clear() }
  }

  verdict
}

// If this adds a report to the open test, it returns the baseline to judge it by.
fn History.file(edit self, latest: Report) -> Baseline? {
  @unmerged.push(latest)
  report = sum_of(@unmerged)
  if report.work == 0 or report.micros == 0 { return none }

  @unmerged.clear()
  baseline = @baseline else {
    @first_reports.push(report)
    if @first_reports.size == 31 { @baseline = first_baseline(@first_reports) }
    return none
  }

  @open_test.push(report)
  baseline
}

fn History.close_test(edit self, baseline: Baseline, verdict: Verdict, rules: Policy) {
  @decisions.push(verdict.decision)

  // A test is learned from if it ended as normal, and so did the 8 before it.
  if @decisions.last_items(9).all(decision => decision == :normal) {
    var learned = baseline_after(baseline, @open_test)
    if rules.drift_limit is some(percent) {
      learned.pace =
        within_limit(baseline.pace, learned.pace, percent, verdict.evidence.running_time)
    }

    @baseline = learned
  }

  @open_test.clear()
  paused = pauses_since_normal(@decisions, 9).sum(pause => pause.micros())
  is_at_limit = rules.relearn_after is some(limit) and paused >= limit.micros()
  if is_at_limit and verdict.decision is :suspend(_) { @relearn() }
}

fn Model.verdict(self, baseline: Baseline, kind: Kind) -> Verdict? {
  slow_above = max(
    baseline.pace + baseline.pace * F64(@rules.tolerance_percent) / 100.0,
    baseline.pace + baseline.pace * baseline.scatter,
  )

  open_test = @kinds[kind].open_test
  size = open_test.size
  slow = open_test.count(report => report.pace() > slow_above)
  total = sum_of(open_test)
  is_at_time_limit = @rules.test_time_limit is some(limit) and total.micros >= limit.micros()
  is_slow_at_time_limit = is_at_time_limit and slow > size - slow and slow != 1
  decision: Decision = if is_slow_at_time_limit
      or chance_of_at_least(slow, size) <= @rules.slow_level {
    :suspend(@pause())
  } else if chance_of_at_least(size - slow, size) <= @rules.normal_level {
    :normal
  } else if size == 32 {
    :inconclusive
  } else {
    return none
  }

  Verdict {
    decision,
    evidence: Evidence {
      kind,
      slow_reports: slow,
      normal_reports: size - slow,
      chance: chance_of_at_least(max(slow, size - slow), size),
      expected_pace: baseline.pace,
      slow_above,
      observed_pace: total.pace(),
      running_time: total.micros * 1us,
    },
  }
}

table Speed | micros: Int {
  instant   | 0
  quick     | 700
  usual     | 1000
  slow      | 3000
  stalled   | 900_000
}

type Work = Int where 0 <= it <= 2

type Step =
  | reports(Speed, Work, u8)
  | alternate(u8)
  | erratic(Speed, u8)
  // The reports that follow name these kinds in turn.
  | switch(Kind, Kind, Kind)
  | suspend
  | resume
  | relearn(Kind?)
  | wait(u16)
  // A new run, with the policy that this seed draws, or else the same one.
  | restart(u8?)

type Pair {
  regulator: Regulator,
  model: Model,
  now: MonotonicTime,
  next_kinds: [Kind; 3] = [0, 0, 0],
}

fn Pair.pass(edit self, micros: Int) {
  @now += micros * 1us
  @model.pass(micros)
}

fn Pair.resume(edit self) {
  match @model.must_wait {
    none => expect @regulator.resume(@now) fails Refusal.not_suspended
    some(0) => {
      @regulator.resume(@now)
      @model.must_wait = none
    }
    some(_) => expect @regulator.resume(@now) fails Refusal.pause_not_over
  }
}

fn Pair.report(edit self, micros: Int, work: Work) {
  if @model.must_wait is some(wait) {
    expect @regulator.report(work, @now) fails Refusal.suspended
    @pass(wait)
    @resume()
  }

  @pass(micros)
  [kind, second, third] = @next_kinds
  @next_kinds = [second, third, kind]
  expect @regulator.report(work, @now, kind) == @model.report(work, kind)
  @expect_agreement()
}

fn Pair.restart(edit self, rules: Policy) {
  @regulator = Regulator.with_baselines(@now, @regulator.baselines(), rules)
  @model.restart(rules)
}

fn Pair.expect_agreement(self) {
  for kind in 0..4 {
    expect @regulator.baseline(kind) == @model.kinds[kind].saved()
  }

  expect @regulator.next_pause == @model.pause()
  expect @regulator.suspended_until().map(end => max((end - @now).micros(), 0)) == @model.must_wait
}

fn Pair.run(edit self, step: Step) {
  match step {
    :reports(speed, work, count) => for _ in 0..count % 40 { @report(speed.micros, work) }
    :alternate(count) => for n in 0..count % 40 {
      @report(if n % 2 == 0 { Speed.slow.micros } else { Speed.usual.micros }, 1)
    }
    :erratic(speed, seed) => {
      var rng = random.new(seed)
      for _ in 0..40 { @report(speed.micros * rng.between(60, 140) / 100, 1) }
    }
    :switch(first, second, third) => @next_kinds = [first, second, third]
    :suspend => {
      @regulator.suspend(@now)
      @model.must_wait = @model.must_wait else 0
    }
    :resume => @resume()
    :relearn(named) => {
      if named is some(kind) { @regulator.relearn(kind) } else { @regulator.relearn() }
      for kind in 0..4 {
        if named is none or named == kind { @model.kinds[kind].relearn() }
      }
    }
    :wait(micros) => @pass(micros)
    :restart(none) => @restart(@model.rules)
    :restart(some(seed)) => {
      var rng = random.new(seed)
      @restart(any_policy(edit rng))
    }
  }

  @expect_agreement()
}

// Each setting is on both sides of its default. Some levels are exactly a p-value, and the pauses
// or a test's reports can add up to exactly 9 ms.
fn any_policy(edit rng: random.Rng) -> Policy {
  levels = [0.05, 0.2, 0.3, 0.499, 0.25, 0.03125, 0.001, 1e-9]
  limits: [Duration?; 4] = [none, 1us, 9ms, 250ms]
  drift_limits: [PercentPerSecond?; 6] = [none, none, 0, 1, 200, Int.max_value()]
  Policy {
    min_pause: 3ms,
    max_pause: [3ms, 12ms, 100ms][rng.below(3)],
    tolerance_percent: [1, 10, 20, 50, 200][rng.below(5)],
    slow_level: levels[rng.below(levels.size)],
    normal_level: levels[rng.below(levels.size)],
    relearn_after: limits[rng.below(limits.size)],
    drift_limit: drift_limits[rng.below(drift_limits.size)],
    test_time_limit: if rng.below(2) == 0 { [1us, 9ms, 60ms, 2s][rng.below(4)] } else { none },
  }
}

fn any_pair(edit rng: random.Rng) -> Pair {
  rules = any_policy(edit rng)
  now = MonotonicTime.distant_past()
  var kinds = List.filled(4, History { baseline: none })
  if rng.below(3) == 0 {
    return Pair { regulator: Regulator.new(now, rules), model: Model { rules, kinds }, now }
  }

  baseline = Baseline { pace: 1000.0, scatter: [0.0, 0.3][rng.below(2)] }
  regulator = Regulator.with_baseline(now, baseline, rules)
  kinds[0].baseline = baseline
  Pair { regulator, model: Model { rules, kinds }, now }
}

test "the regulator agrees with a plain model" (steps: List<Step>, seed: Int) {
  var rng = random.new(seed), pair = any_pair(edit rng)
  for step in steps { pair.run(step) }
}

// Generated lists are short, and seldom get through probation or a second relearning.
test "the regulator agrees with a plain model over a long run" {
  var rng = random.new(each(0..100)), pair = any_pair(edit rng)
  has_restarts = each(false, true)
  kind_count = each(1, 2, 4)
  for _ in 0..60 {
    if kind_count > 1 and rng.below(3) == 0 {
      pair.run(:switch(rng.below(kind_count), rng.below(kind_count), rng.below(kind_count)))
    }

    if has_restarts and rng.below(3) == 0 {
      pair.run(:restart(if rng.below(3) == 0 { u8(rng.below(256)) } else { none }))
    }

    speed = Speed.all[rng.below(Speed.all.size)]
    count = u8(rng.below(40))
    pair.run(match rng.below(16) {
      0 => :relearn(if kind_count > 1 and count % 2 == 0 { rng.below(kind_count) } else { none })
      1 | 2 => :suspend
      3 => :resume
      4 | 5 => :wait(u16(rng.below(5000)))
      6 | 7 => :alternate(count)
      8..=11 => :erratic(speed, u8(rng.below(256)))
      else => :reports(speed, rng.below(3), count)
    })
  }
}
