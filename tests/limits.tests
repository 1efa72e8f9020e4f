// The figures and the remedies that README.md gives under "Three costly limits".
import polite { Decision, PercentPerSecond, Policy, Verdict }
import polite/kernel { Job, Workload }
import ./task { Task }

// Each round is 30 quick units, and then some slow ones.
fn work_rounds(
  edit task: Task,
  rounds: Size,
  quick: Duration,
  slow: Duration,
  slow_units: Size = 10,
) {
  for _ in 0..rounds {
    task.work(30, quick)
    task.work(slow_units, slow)
  }
}

test "runs of cached and uncached documents are paused in every round, and never relearned" {
  var task = Task.new()
  work_rounds(edit task, 30_000, 1ms, 10ms)
  expect task.pauses == 30_000 and task.paused == 30_000s and task.ran == 3900s
  expect task.pace() == 1000.0
}

test "they're never paused if each report covers a round, or if they're of different kinds" {
  var batched = Task.new(), named = Task.new()
  for _ in 0..30_000 {
    batched.report_and_wait(130ms, work: 40)
    named.work(30, 1ms, kind: 0)
    named.work(10, 10ms, kind: 1)
  }

  expect batched.pauses == 0 and named.pauses == 0
}

test "a pace that's a little too quick costs pauses without end, unless it may drift" {
  cases: [(PercentPerSecond?, Duration); 3] = [(0, 60_000s), (1, 351s), (none, 15s)]
  (drift_limit, paused) = each(cases)
  var task = Task.from_10ms(Policy { drift_limit })
  work_rounds(edit task, 20_000, 11ms, 13ms)
  expect task.paused == paused and (task.pace() == 10_000.0) == (drift_limit == 0)
}

test "each round can cost just under `relearn_after`, and one more pause gives up the pace" {
  var task = Task.from_10ms()
  work_rounds(edit task, 10, 10ms, 20ms, slow_units: 2275)
  expect task.paused == 10 * 28_799s and task.pace() == 10_000.0
  task.work(5, 20ms)
  expect task.pace() is none
}

test "slowing every other report is never seen, however slow those are" {
  slow = each(20ms, 1h)
  var task = Task.from_10ms()
  for number in 1..=3200 {
    verdict = task.report(if number % 2 == 0 { slow } else { 10ms })
    expect (verdict is not none) == (number % 32 == 0)
    if verdict is some(Verdict { decision, evidence }) {
      expect decision == :inconclusive
      expect evidence.slow_reports == 16 and evidence.normal_reports == 16
    }
  }

  expect task.pauses == 0
}

test "slowing every third report passes for a normal pace" {
  var task = Task.from_10ms(), decisions = List<Decision>()
  for number in 1..=3200 {
    if task.report(if number % 3 == 0 { 1s } else { 10ms }) is some(verdict) {
      decisions.push_unique(verdict.decision)
    }
  }

  expect decisions == [:normal]
}

test "it's seen at the fifth report, if each covers a normal unit and a slow one" {
  var task = Task.from_10ms()
  decisions = List.filled_by(5, _ => task.report(10ms + 20ms, work: 2)?.decision)
  expect decisions[..4].all(decision => decision is none) and decisions[4] == Decision.suspend(1s)
}

test "a search that doubles every other unit of an indexer isn't yielded to" {
  workload = Workload {
    foreground: [Job { units: 5000, disk: 10ms, memory: 11ms, starts: 1s }],
    background: [Job { units: 20_000, disk: 10ms }],
  }

  outcome = kernel.simulate(workload, Policy {}, ruling => {
    expect ruling.verdict.decision is not :suspend(_)
  })

  expect outcome.regulated == outcome.unregulated
  expect outcome.regulated.foreground_total == 149_991ms
  expect kernel.run_unregulated(Workload { ..workload, background: [] }).foreground_total == 105s
}
