// A regulated task on a clock of its own, which the regulator's tests share.
import polite { Baseline, Baselines, Decision, Evidence, Kind, Pace, Policy, Regulator, Verdict }

pub const start = MonotonicTime.distant_past()

// A unit takes 10 ms, with no scatter and nothing counted against the pace.
pub const baseline_10ms = Baseline { pace: 10_000.0, scatter: 0.0 }

pub data Task {
  regulator: Regulator,
  now: MonotonicTime = start,
  // How many reports it has made, and the running time that they took.
  reports: Int = 0,
  ran: Duration = 0s,
  // How many pauses it has earned, and their total.
  pauses: Int = 0,
  paused: Duration = 0s,
  // Each verdict, after the number of the report that earned it, from 1.
  verdicts: List<(Int, Verdict)> = [],
}

// Starting

pub fn Task.new(rules: Policy = Policy {}) -> Task {
  Task { regulator: Regulator.new(start, rules) }
}

// Returns a new task that has learned a pace of 10 ms from its own reports.
pub fn Task.calibrated(rules: Policy = Policy {}) -> Task {
  var task = Task.new(rules)
  for _ in 0..31 { expect task.report(10ms) is none }
  task
}

pub fn Task.from_10ms(rules: Policy = Policy {}) -> Task {
  Task.with_baseline(baseline_10ms, rules)
}

pub fn Task.with_baseline(saved: Baseline, rules: Policy = Policy {}) -> Task {
  Task { regulator: Regulator.with_baseline(start, saved, rules) }
}

pub fn Task.with_baselines(saved: Baselines, rules: Policy = Policy {}) -> Task {
  Task { regulator: Regulator.with_baselines(start, saved, rules) }
}

// Running

// Runs for `time` and reports. If that earns a pause, the task is left suspended.
pub fn Task.report(edit self, time: Duration, work: Size = 1, kind: Kind = 0) -> Verdict? {
  @now += time
  @ran += time
  @reports += 1
  verdict = try @regulator.report(work, @now, kind)
  @verdicts.push((@reports, verdict))
  if verdict.decision is :suspend(pause) {
    @pauses += 1
    @paused += pause
  }

  verdict
}

pub fn Task.resume_after(edit self, wait: Duration) {
  @now += wait
  @regulator.resume(@now)
}

// Stops for a reason of its own, and then resumes.
pub fn Task.stop_for(edit self, wait: Duration) {
  @regulator.suspend(@now)
  @resume_after(wait)
}

// Like `report`, but it sits out any pause exactly, as the three calls below do too.
pub fn Task.report_and_wait(edit self, time: Duration, work: Size = 1, kind: Kind = 0) {
  if @report(time, work, kind)?.decision is some(:suspend(pause)) { @resume_after(pause) }
}

// Reports each of these units by itself.
pub fn Task.work(edit self, units: Size, time_each: Duration, kind: Kind = 0) {
  for _ in 0..units { @report_and_wait(time_each, kind: kind) }
}

// Works until there's a verdict.
pub fn Task.next_verdict(edit self, time_each: Duration) -> Verdict {
  next = @verdicts.size
  while @verdicts.size == next { @report_and_wait(time_each) }
  @verdicts[next].1
}

pub fn Task.next_decisions(edit self, count: Size, time_each: Duration) -> List<Decision> {
  List.filled_by(count, _ => @next_verdict(time_each).decision)
}

// Looking back

// Each verdict so far, as the number of the report that earned it, its kind and its decision.
pub fn Task.history(self) -> List<(Int, Kind, Decision)> {
  @verdicts.map(((number, verdict)) => (number, verdict.evidence.kind, verdict.decision))
}

pub fn Task.evidence(self) -> List<Evidence> { @verdicts.map(((_, verdict)) => verdict.evidence) }

pub fn Task.pace(self, kind: Kind = 0) -> Pace? { @regulator.baseline(kind)?.pace }

// Returns kind 0's baseline, which it has to have.
pub fn Task.saved(self) -> Baseline { @regulator.baseline() else panic("there's nothing to save") }
