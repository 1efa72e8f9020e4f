// A task with long units, under a limit on the running time of a test. Each report is of one unit,
// unless it says otherwise.
import polite { Baseline, Evidence, Policy }
import sim
import tasks
import ./task { Task }

const usual = Baseline { pace: 1_000_000.0, scatter: 0.0 }
const limited = Policy { test_time_limit: 5s }

// Kinds 0 and 1 usually take 1 s for a unit.
fn usual_task(rules: Policy = limited) -> Task {
  Task.with_baselines([usual, usual, none, none], rules)
}

fn task_after(times: [Duration], rules: Policy = limited) -> Task {
  var task = usual_task(rules)
  for time in times { task.report_and_wait(time) }
  task
}

// Each verdict's slow reports, normal reports and running time.
fn counts(task: Task) -> List<(Int, Int, Duration)> {
  task.evidence().map(seen => (seen.slow_reports, seen.normal_reports, seen.running_time))
}

test "the limit's pauses double, and come with their true evidence" {
  task = task_after([2s; 9])
  expect task.history() == [(3, 0, :suspend(1s)), (6, 0, :suspend(2s)), (9, 0, :suspend(4s))]
  expect task.evidence() == List.filled(3, Evidence {
    slow_reports: 3,
    normal_reports: 0,
    chance: 0.125,
    expected_pace: 1_000_000.0,
    slow_above: 1_200_000.0,
    observed_pace: 2_000_000.0,
    running_time: 6s,
  })
}

test "the limit's pauses count toward relearning, and their reports aren't learned" {
  var task = task_after([2s; 9])
  expect task.regulator.baseline() == Baseline { ..usual, paused: 7s, normal_in_a_row: 0 }
  for _ in 0..27 { task.report_and_wait(1s) }
  expect task.regulator.baseline() == usual

  impatient = Policy { ..limited, relearn_after: 7s }
  expect task_after([2s; 8], impatient).regulator.baseline() is not none
  expect task_after([2s; 9], impatient).regulator.baseline() is none
}

test "the first pause comes at the limit, or sooner if the level is met" {
  cases: [(Duration?, Int); 4] = [(6s, 3), (6s + 1us, 4), (60s, 5), (none, 5)]
  (test_time_limit, number) = each(cases)
  expect task_after([2s; 5], Policy { test_time_limit }).history() == [(number, 0, :suspend(1s))]
}

test "a limit has to be above 0, or its policy panics" {
  sim.allow_panics(1)
  limit = each(-1us, 0s, 1us)
  rules: Policy? = tasks.isolated(() => Policy { test_time_limit: limit }) catch _ { none }
  expect (rules is not none) == (limit > 0s)
}

test "a normal report can take a test to the limit" {
  task = task_after([2s, 2s, 1s])
  expect task.history() == [(3, 0, :suspend(1s))] and counts(task) == [(2, 1, 5s)]
  expect task.evidence()[0].chance == 0.5
}

test "past the limit, a test goes on until more reports are slow than normal" {
  task = task_after([1s, 1s, 2s, 2s, 2s])
  expect task.history() == [(5, 0, :suspend(1s))] and counts(task) == [(3, 2, 8s)]
}

test "the limit never brings on a normal verdict" {
  task = task_after([1s; 9], Policy { test_time_limit: 2s })
  expect task.history() == [(3, 0, :normal), (6, 0, :normal), (9, 0, :normal)]
}

test "one slow report that outlasts the limit isn't enough, but a second is" {
  stall = each(5s, 1000h)
  expect task_after([stall]).history().is_empty()
  expect task_after([stall, 2s]).history() == [(2, 0, :suspend(1s))]
  expect task_after([stall, 1s, 2s]).history() == [(3, 0, :suspend(1s))]
  expect task_after([stall, 1s, 1s, 1s, 1s]).history() == [(5, 0, :normal)]
}

test "a task's own stop doesn't count toward the limit, and a merged report ends nothing" {
  var task = task_after([2s])
  task.stop_for(60s)
  task.report_and_wait(2s)
  task.report_and_wait(2s, work: 0)
  task.report_and_wait(1s)
  expect task.history() == [(4, 0, :suspend(1s))] and counts(task) == [(3, 0, 7s)]
}

test "each kind's test has its own running time" {
  var task = usual_task()
  for n in 0..10 { task.report_and_wait(2s, kind: n % 2) }
  expect task.history() == [(5, 0, :suspend(1s)), (10, 1, :suspend(2s))]
  expect counts(task) == [(3, 0, 6s), (3, 0, 6s)]
}

test "the limit applies to the 32nd report too" {
  times = List.filled_by(32, n => if n >= 2 and n % 2 == 0 { 1s } else { 2s })
  task = task_after(times, Policy { test_time_limit: 49s })
  expect task.history() == [(32, 0, :suspend(1s))] and counts(task) == [(17, 15, 49s)]
  expect task_after(times, Policy {}).history() == [(32, 0, :inconclusive)]
}

test "a kind's first 31 reports aren't judged, and their time doesn't count toward the limit" {
  var task = usual_task()
  for n in 0..34 {
    task.report_and_wait(if n < 20 { 1s } else { 2s }, kind: 2)
  }

  expect task.history() == [(34, 2, :suspend(1s))] and counts(task) == [(3, 0, 6s)]
}
