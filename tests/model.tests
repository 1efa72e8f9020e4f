// Compares the regulator with a plain version that's written from SPEC.md and README.md. It keeps
// every report, and works each answer out from that history.
import polite { Decision, Policy, Refusal, Regulator, Verdict }

data Report { work: Int, micros: Int }

fn Report.pace(self) -> F64 { F64(@micros) / F64(@work) }

type Model {
  rules: Policy,
  // One entry for each stretch of time since the last report that had a pace, and whether the task
  // was running in it.
  stretches: List<(Int, Bool)> = [],
  work: Int = 0,
  on_trial: List<Report> = [],
  decisions: List<Decision> = [],
  // While the task is suspended, the microseconds until it may be resumed.
  must_wait: Int? = none,
}

fn choose(n: Int, k: Int) -> Int {
  if k == 0 { 1 } else { choose(n - 1, k - 1) * n / k }
}

fn chance_of_at_least(heads: Int, tosses: Int) -> F64 {
  var ways = 0
  for k in heads..=tosses { ways += choose(tosses, k) }
  F64(ways) / F64(1 << tosses)
}

fn Model.pass(edit self, micros: Int) {
  @stretches.push((micros, @must_wait is none))
  @must_wait = @must_wait.map(wait => max(wait - micros, 0))
}

// The minimum, times two for each suspension since the last normal verdict, up to the ceiling.
fn Model.pause(self) -> Duration {
  since = @decisions.find_last_where(decision => decision == :normal) else -1
  doublings = @decisions[since + 1..].count(decision => decision is :suspend(_))
  min(@rules.min_pause * (1 << min(doublings, 40)), @rules.max_pause)
}

// Learning has its own tests, so the model is told the pace beyond which a report is slow.
fn Model.report(edit self, work: Int, slow_above: F64, verdict: Verdict?) {
  @work += work
  micros = @stretches.sum(((length, was_running)) => if was_running { length } else { 0 })
  if @work == 0 or micros == 0 {
    expect verdict is none
    return
  }

  @on_trial.push(Report { work: @work, micros })
  @work = 0
  @stretches.clear()

  size = @on_trial.size
  slow = @on_trial.count(report => report.pace() > slow_above)
  decision: Decision? = if chance_of_at_least(slow, size) <= @rules.slow_level {
    :suspend(@pause())
  } else if chance_of_at_least(size - slow, size) <= @rules.normal_level {
    :normal
  } else if size == 32 {
    :inconclusive
  } else {
    none
  }

  expect verdict?.decision == decision
  Verdict { decision: decided, evidence } = verdict else return
  total = Report { work: @on_trial.sum(r => r.work), micros: @on_trial.sum(r => r.micros) }
  expect evidence.slow_reports == slow and evidence.normal_reports == size - slow
  expect evidence.chance == chance_of_at_least(max(slow, size - slow), size)
  expect evidence.running_time == total.micros * 1us and evidence.observed_pace == total.pace()
  expect evidence.slow_above == slow_above

  @on_trial.clear()
  @decisions.push(decided)
  if decided is :suspend(pause) { @must_wait = pause.micros() }
}

table Speed | micros: Int {
  instant   | 0
  quick     | 700
  usual     | 1000
  slow      | 3000
  stalled   | 900_000
}

type Work = Int where 0 <= it <= 2
type Step = reports(Speed, Work, u8) | alternate(u8) | suspend | resume | wait(u16)

type Pair { regulator: Regulator, model: Model, now: MonotonicTime }

fn Pair.pass(edit self, micros: Int) {
  @now += micros * 1us
  @model.pass(micros)
}

fn Pair.resume(edit self) {
  match @model.must_wait {
    none => expect @regulator.resume(@now) fails Refusal.not_suspended
    some(0) => {
      @regulator.resume(@now)
      @model.must_wait = none
    }
    some(_) => expect @regulator.resume(@now) fails Refusal.pause_not_over
  }
}

fn Pair.report(edit self, speed: Speed, work: Work) {
  if @model.must_wait is some(wait) {
    expect @regulator.report(work, @now) fails Refusal.suspended
    @pass(wait)
    @resume()
  }

  @pass(speed.micros)
  baseline = @regulator.baseline() else panic("it starts with one, and never relearns")
  slow_above = baseline.pace + max(baseline.pace * 20.0 / 100.0, baseline.pace * baseline.scatter)
  @model.report(work, slow_above, @regulator.report(work, @now))
}

test "the regulator agrees with a plain model" (steps: List<Step>, is_hasty: Bool) {
  rules = Policy {
    min_pause: 3ms,
    max_pause: 100ms,
    slow_level: if is_hasty { 0.3 } else { 0.05 },
    relearn_after: none,
  }

  now = MonotonicTime.distant_past()
  regulator = Regulator.with_baseline(now, polite.Baseline { pace: 1000.0, scatter: 0.0 }, rules)
  var pair = Pair { regulator, model: Model { rules }, now }
  for step in steps {
    match step {
      :reports(speed, work, count) => for _ in 0..count % 40 { pair.report(speed, work) }
      :alternate(count) => for n in 0..count % 40 {
        pair.report(if n % 2 == 0 { :slow } else { :usual }, 1)
      }
      :suspend => {
        pair.regulator.suspend(pair.now)
        pair.model.must_wait = pair.model.must_wait else 0
      }
      :resume => pair.resume()
      :wait(micros) => pair.pass(micros)
    }

    expect (pair.regulator.suspended_until() is none) == (pair.model.must_wait is none)
  }
}

test "a steady task is never suspended, whatever its pace" (work: Size, micros: u32, batch: u8) {
  var now = MonotonicTime.distant_past()
  var regulator = Regulator.new(now, Policy { tolerance_percent: 1, slow_level: 0.499 })
  for n in 0..200 {
    now += Int(micros) * 1us
    _ = regulator.report(if n % (Int(batch) % 4 + 1) == 0 { work } else { 0 }, now)
    expect regulator.suspended_until() is none
  }
}
