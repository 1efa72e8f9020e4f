// Erratic tasks, on fixed seeds: how often they're paused by chance, and what that costs them.
import polite { Policy }
import random
import ./task { Task }

type Noise = even | log_normal | exponential

// Each sort of noise has a median of 1.
fn Noise.draw(self, edit rng: random.Rng) -> F64 {
  match self {
    :even => 0.5 + rng.float()
    :log_normal => (0.5 * rng.normal()).exp()
    :exponential => -(1.0 - rng.float()).ln() / F64(2).ln()
  }
}

// Returns the percentage of the task's next 200 verdicts that suspend it.
fn percent_suspended(edit task: Task, median: Duration, noise: Noise, edit rng: random.Rng) -> Int {
  (verdicts_before, pauses_before) = (task.verdicts.size, task.pauses)
  while task.verdicts.size < verdicts_before + 200 {
    time = Duration.from_float_seconds(median.float_seconds() * noise.draw(edit rng))
    task.report_and_wait(time else panic("a draw is finite"))
  }

  (task.pauses - pauses_before) / 2
}

test "an erratic task is seldom suspended when it's alone, and usually when it's crowded" {
  noise = each(Noise.all)
  var alone = 0, crowded = 0
  for seed in 0..50 {
    var task = Task.new(), rng = random.new(seed)
    alone += percent_suspended(edit task, 10ms, noise, edit rng)
    crowded += percent_suspended(edit task, 100ms, noise, edit rng)
  }

  expect alone / 50 <= 2
  expect crowded / 50 >= 90
}

// Returns the time that a new task on an idle machine is paused for, as a percentage of the time
// that it runs. It's the median of seven seeds, since an unlucky first pace can cost all of
// `relearn_after`, or more.
fn percent_lost_alone(
  rules: Policy,
  running_time: Duration,
  draw_time: fn(edit random.Rng) -> Duration,
) -> F64 {
  losses = List.filled_by(7, seed => {
    var task = Task.new(rules), rng = random.new(seed)
    while task.ran < running_time { task.report_and_wait(draw_time(edit rng)) }
    100.0 * task.paused.float_seconds() / task.ran.float_seconds()
  })

  losses.sorted_by(loss => loss)[3]
}

// A pause is far longer than a test, so a few wrong verdicts can cost a lot of time. Noise with a
// long tail earns more of them.
test "a typical task that's alone loses little time, however erratic it is" {
  (noise, limit) = each((Noise.even, 1.0), (Noise.log_normal, 3.0), (Noise.exponential, 10.0))
  spread = each(0.2, 0.4, 0.6, 0.8, 1.0)
  lost = percent_lost_alone(Policy {}, 10m, rng => {
    seconds = 0.01 * (1.0 + (noise.draw(edit rng) - 1.0) * spread)
    Duration.from_float_seconds(seconds) else panic("a draw is finite")
  })

  expect lost < limit
}

test "a test time limit costs an erratic task that's alone what README.md says" {
  cases: [(Duration?, F64, F64); 3] = [(5s, 2.0, 4.0), (20s, 0.01, 0.2), (none, 0.0, 0.01)]
  (test_time_limit, least, most) = each(cases)
  lost = percent_lost_alone(Policy { test_time_limit }, 24h, rng => rng.between(1000, 3000) * 1ms)
  expect least <= lost < most
}
