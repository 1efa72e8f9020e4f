// The figures and the remedies that README.md gives for the package's limits. Those for quick
// spells, noise and the drift limit are in the files on those subjects, or in kernel.tests.
import polite { Decision, PercentPerSecond, Policy, Verdict }
import polite/kernel { Job, Outcome, Phase, Workload }
import ./task { Task, baseline_10ms, start }

// Each round is 30 quick units, and then some slow ones.
fn work_rounds(
  edit task: Task,
  rounds: Size,
  quick: Duration,
  slow: Duration,
  slow_units: Size = 10,
) {
  for _ in 0..rounds {
    task.work(30, quick)
    task.work(slow_units, slow)
  }
}

test "runs of cached and uncached documents are paused in every round, and never relearned" {
  var task = Task.new()
  work_rounds(edit task, 30_000, 1ms, 10ms)
  expect task.pauses == 30_000 and task.paused == 30_000s and task.ran == 3900s
  expect task.pace() == 1000.0
}

test "they're never paused if each report covers a round, or if they're of different kinds" {
  var batched = Task.new(), named = Task.new()
  for _ in 0..30_000 {
    batched.report_and_wait(130ms, work: 40)
    named.work(30, 1ms, kind: 0)
    named.work(10, 10ms, kind: 1)
  }

  expect batched.pauses == 0 and named.pauses == 0
}

test "a pace that's a little too quick costs pauses without end, unless it may drift" {
  cases: [(PercentPerSecond?, Duration); 3] = [(0, 60_000s), (1, 351s), (none, 15s)]
  (drift_limit, paused) = each(cases)
  var task = Task.from_10ms(Policy { drift_limit })
  work_rounds(edit task, 20_000, 11ms, 13ms)
  expect task.paused == paused and (task.pace() == 10_000.0) == (drift_limit == 0)
}

test "each round can cost just under `relearn_after`, and one more pause gives up the pace" {
  var task = Task.from_10ms()
  work_rounds(edit task, 10, 10ms, 20ms, slow_units: 2275)
  expect task.paused == 10 * 28_799s and task.pace() == 10_000.0
  task.work(5, 20ms)
  expect task.pace() is none
}

test "slowing every other report is never seen, however slow those are" {
  slow = each(20ms, 1h)
  var task = Task.from_10ms()
  for number in 1..=3200 {
    verdict = task.report(if number % 2 == 0 { slow } else { 10ms })
    expect (verdict is not none) == (number % 32 == 0)
    if verdict is some(Verdict { decision, evidence }) {
      expect decision == :inconclusive
      expect evidence.slow_reports == 16 and evidence.normal_reports == 16
    }
  }

  expect task.pauses == 0
}

test "slowing every third report passes for a normal pace" {
  var task = Task.from_10ms(), decisions = List<Decision>()
  for number in 1..=3200 {
    if task.report(if number % 3 == 0 { 1s } else { 10ms }) is some(verdict) {
      decisions.push_unique(verdict.decision)
    }
  }

  expect decisions == [:normal]
}

test "it's seen at the fifth report, if each covers a normal unit and a slow one" {
  var task = Task.from_10ms()
  decisions = List.filled_by(5, _ => task.report(10ms + 20ms, work: 2)?.decision)
  expect decisions[..4].all(decision => decision is none) and decisions[4] == Decision.suspend(1s)
}

test "a steady task that reports on a timer is paused under a test time limit" {
  cases: [(Duration?, Int, Duration); 2] = [(5s, 191, 11_903s), (none, 0, 0s)]
  (test_time_limit, pauses, paused) = each(cases)
  var task = Task.new(Policy { test_time_limit })
  for _ in 0..10_800 {
    task.report_and_wait(2s, work: (task.ran + 2s) / 1300ms - task.ran / 1300ms)
  }

  expect task.pauses == pauses and task.paused == paused
}

test "it isn't paused if it reports as each unit ends" {
  var task = Task.new(Policy { test_time_limit: 5s })
  task.work(6h / 1300ms, 1300ms)
  expect task.pauses == 0
}

test "each stale kind costs its own 8 hours" {
  var task = Task.with_baselines([baseline_10ms; 4])
  for n in 0..30_000 { task.report_and_wait(20ms, kind: n % 4) }
  expect task.pauses == 1764 and task.paused == 112_575s
  expect [0, 1, 2, 3].all(kind => task.pace(kind) == 10_000.0)

  var one_kind = Task.with_baselines([baseline_10ms; 4])
  one_kind.work(30_000, 20ms)
  expect one_kind.pauses == 456 and one_kind.paused == 28_863s and one_kind.pace() == 20_000.0
}

test "a run of 30 reports has no baseline to save, so the next starts afresh too" {
  var task = Task.new()
  for _ in 0..2 {
    task.work(30, 10ms)
    expect task.regulator.baselines() == [none, none, none, none]
    task = Task.with_baselines(task.regulator.baselines())
  }
}

test "a task that reports no work for an hour gets no verdict, even under a test time limit" {
  var task = Task.from_10ms(Policy { test_time_limit: 5s })
  for _ in 0..3600 { expect task.report(1s, work: 0) is none }
}

// A task asks for the disk at its own `now`, and the first wins a tie.
test "outside the kernel, two tasks on one disk take each other for the foreground" {
  var rivals = [Task.from_10ms(), Task.from_10ms()], units_left = [60_000, 60_000]
  rivals[1].stop_for(5s)

  var disk_free_at = start
  while units_left.sum() > 0 {
    is_first = units_left[1] == 0 or (units_left[0] > 0 and rivals[0].now <= rivals[1].now)
    next = if is_first { 0 } else { 1 }
    edit task = rivals[next]
    disk_free_at = max(disk_free_at, task.now) + 10ms
    units_left[next] -= 1
    if units_left[next] > 0 {
      task.report_and_wait(disk_free_at - task.now)
    } else {
      task.now = disk_free_at
    }
  }

  expect rivals.map(task => task.now - start) == [30_053_430ms, 30_058_440ms]
}

// Returns the outcome under the default policy, and the number of pauses.
fn outcome_and_pauses(workload: Workload) -> (Outcome, Int) {
  var pauses = 0
  outcome = kernel.simulate(workload, Policy {}, ruling => {
    if ruling.verdict.decision is :suspend(_) { pauses += 1 }
  })

  (outcome, pauses)
}

fn time_alone(search: Job) -> Duration {
  kernel.run_unregulated(Workload { foreground: [search], background: [] }).foreground_total
}

test "a search that doubles every other unit of an indexer isn't yielded to" {
  search = Job { units: 5000, disk: 10ms, memory: 11ms, starts: 1s }
  indexer = Job { units: 20_000, disk: 10ms }
  (outcome, pauses) = outcome_and_pauses(Workload { foreground: [search], background: [indexer] })
  expect pauses == 0 and outcome.regulated == outcome.unregulated
  expect outcome.regulated.foreground_total == 149_991ms and time_alone(search) == 105s
}

test "a search that slows an indexer by less than the tolerance isn't yielded to" {
  search = Job { units: 1000, disk: 1ms, starts: 1s }
  indexer = Job { units: 2000, disk: 10ms }
  (outcome, pauses) = outcome_and_pauses(Workload { foreground: [search], background: [indexer] })
  expect pauses == 0 and outcome.regulated.foreground_total == 10_990ms and time_alone(search) == 1s
}

test "four cheap units in ten hide contention on the others, and two don't" {
  (cheap, expected_pauses, search_time) = each((4, 0, 179_992_800us), (2, 7, 80_670ms))
  search = Job { units: 10_000, disk: 8ms, starts: 20s }
  indexer = Job {
    phases: [Phase { units: cheap, memory: 100us }, Phase { units: 10 - cheap, disk: 10ms }],
    rounds: 5000,
  }

  (outcome, pauses) = outcome_and_pauses(Workload { foreground: [search], background: [indexer] })
  expect pauses == expected_pauses and outcome.regulated.foreground_total == search_time
}

test "the more indexers there are, the less their pauses help a search" {
  (indexers, search_time) = each((1, 1414s), (4, 2270s), (8, 2398s))
  search = Job { units: 600, disk: 2s, starts: 1000s }
  background = List.filled(indexers, Job { units: 5000, disk: 2s })
  (outcome, _) = outcome_and_pauses(Workload { foreground: [search], background })
  expect outcome.regulated.foreground_total == search_time and time_alone(search) == 1200s
}

test "taking turns with a task whose units are long makes a task a thousand times as long" {
  (outcome, pauses) = outcome_and_pauses(Workload {
    foreground: [],
    background: [Job { units: 10_000, memory: 1ms }, Job { units: 20_000, disk: 1s }],
  })

  expect pauses == 0
  expect outcome.regulated.background[0] == 10_009s and outcome.unregulated.background[0] == 10s
}
