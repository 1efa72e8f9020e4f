// A run of quick units, such as cached documents, can be learned as the pace, so that the usual
// work then looks slow. These are the figures and the remedies that README.md gives for that.
import polite { PercentPerSecond, Policy }
import ./task { Task }

// Returns all that a task has been paused for, after a quick spell and then some units of 10 ms.
fn cost_of_spell(
  before: Task,
  units: Size,
  time_each: Duration,
  units_after: Size = 60_000,
) -> Duration {
  var task = copy before
  task.work(units, time_each)
  task.work(units_after, 10ms)
  task.paused
}

// Returns the cost of a spell that comes in the middle of a new task's 590 s of usual work.
fn cost_of_spell_midway(rules: Policy, spell: Duration, time_each: Duration) -> Duration {
  var task = Task.new(rules)
  task.work(30_000, 10ms)
  cost_of_spell(task, Size(spell / time_each), time_each, units_after: 29_000)
}

test "16 quick units at the start cost 8 hours, whatever the drift limit, and 15 cost nothing" {
  limits: [PercentPerSecond?; 3] = [0, 1, none]
  rules = Policy { drift_limit: each(limits) }
  expect cost_of_spell(Task.new(rules), 16, 1ms) == 28_863s
  expect cost_of_spell(Task.new(rules), 15, 1ms) == 0s
}

test "so do 16 quick units just after relearning" {
  var task = Task.from_10ms(Policy { drift_limit: 0 })
  task.regulator.relearn()
  expect cost_of_spell(task, 16, 1ms) == 28_863s
}

test "a known pace is lost to 63 units of 8 ms, or to more of quicker ones, and not to one fewer" {
  (units, time_each) = each((63, 8ms), (127, 5ms), (195, 1ms))
  expect cost_of_spell(Task.from_10ms(), units, time_each) == 28_863s
  expect cost_of_spell(Task.from_10ms(), units - 1, time_each) == 0s
}

test "a hundred quick reports don't make the usual pace look like contention" {
  var task = Task.calibrated()
  for _ in 0..100 { _ = task.report(5ms) }
  expect task.next_decisions(200, 10ms).all(decision => decision == :normal)
}

test "a quick spell costs its 8 hours each time, and for each kind" {
  var task = Task.new()
  for kind in 0..2 {
    task.work(16, 1ms, kind)
    task.work(60_000, 10ms, kind)
  }

  expect task.paused == 2 * 28_863s
  expect cost_of_spell(task, 100, 8ms) == 3 * 28_863s
}

test "a quick spell costs `relearn_after` and the rest of a pause, and with none it never ends" {
  expect cost_of_spell(Task.new(Policy { relearn_after: 10m }), 16, 1ms) == 639s

  var task = Task.new(Policy { relearn_after: none })
  task.work(16, 1ms)
  task.work(60_000, 10ms)
  expect task.paused > 200h and task.pace() == 1000.0
}

test "a second of cached documents costs 8 hours, unless there's a drift limit" {
  expect cost_of_spell_midway(Policy { drift_limit: 1 }, 1s, 1ms) == 0s
  expect cost_of_spell_midway(Policy {}, 1s, 1ms) == 28_863s
}

test "a quick spell is withstood for as long as README.md says" {
  (drift_limit, spell) = each((1, 18s), (2, 9s), (6, 3s))
  rules = Policy { drift_limit }
  time_each = each(1ms, 5ms, 8ms)
  expect cost_of_spell_midway(rules, spell, time_each) == 0s
  expect cost_of_spell_midway(rules, spell + 3s, time_each) > 8h
}

test "a baseline and a drift limit of 1 withstand both spells" {
  (units, time_each) = each((16, 1ms), (63, 8ms))
  expect cost_of_spell(Task.from_10ms(Policy { drift_limit: 1 }), units, time_each) == 0s
}

test "a baseline and a drift limit of 0 withstand a spell of 10 minutes" {
  expect cost_of_spell(Task.from_10ms(Policy { drift_limit: 0 }), 600_000, 1ms) == 0s
}
