import ./polite { Baseline }
import ./tests/task { baseline_10ms }

fn timings_of(foreground: Job, background: Job) -> Timings {
  run_unregulated(Workload { foreground: [foreground], background: [background] })
}

test "a job that's alone takes the sum of its requests" {
  search = Job { units: 10, disk: 4ms, memory: 1ms, starts: 1h }
  expect timings_of(search, Job { units: 0 }) == Timings {
    foreground: [50ms],
    background: [0s],
    foreground_total: 50ms,
    disk_busy: 40ms,
    memory_busy: 10ms,
  }
}

test "jobs that share a resource take turns at it" {
  job = each(Job { units: 10, disk: 5ms }, Job { units: 10, memory: 5ms })
  result = timings_of(job, job)
  expect result.foreground == [95ms] and result.background == [100ms]
}

test "jobs on different resources don't delay each other" {
  result = timings_of(Job { units: 10, disk: 5ms }, Job { units: 10, memory: 7ms })
  expect result.foreground == [50ms] and result.background == [70ms]
}

test "jitter stays within its percentage, and depends on the seed" {
  times = List.filled_by(200, seed => {
    foreground: List<Job> = [Job { units: 1, disk: 100us, jitter_percent: 3 }]
    run_unregulated(Workload { foreground, background: [], seed }).foreground_total
  })

  expect times.min() == 97us and times.max() == 103us
}

test "a workload that outlasts the clock is refused" {
  age = 24h * 365 * 20_000
  expect timings_of(Job { units: 2, disk: age }, Job { units: 0 }) fails TooLong {}

  // Each of these ends in time, but their total is too large.
  foreground: List<Job> = [Job { units: 1, disk: age }, Job { units: 1, memory: age }]
  expect run_unregulated(Workload { foreground, background: [] }) fails TooLong {}
}

fn outcome_and_rulings(workload: Workload, rules: Policy = Policy {}) -> (Outcome, List<Ruling>) {
  var rulings = List<Ruling>()
  outcome = simulate(workload, rules, ruling => rulings.push(ruling))
  (outcome, rulings)
}

fn pauses(rulings: [Ruling]) -> List<Duration> {
  rulings.filter_map(ruling => if ruling.verdict.decision is :suspend(pause) {
    pause
  } else {
    none
  })
}

// The search needs 10 s, and takes 20 s if it alternates with the indexer. Regulated, it waits for
// the indexer's 5 units before each of the pauses that begin at 0.1, 1.2, 3.3 and 7.4 s into it.
test "an indexer yields to a search, whichever resource they share" {
  (disk, memory) = each((10ms, 0s), (0s, 10ms))
  (outcome, rulings) = outcome_and_rulings(Workload {
    foreground: [Job { units: 1000, disk, memory, starts: 1s }],
    background: [Job { units: 2000, disk, memory }],
  })

  expect pauses(rulings) == [1s, 2s, 4s, 8s]
  expect rulings.first_where(ruling => ruling.verdict.decision != :normal)?.at == 1100ms
  expect outcome.unregulated.foreground == [19_990ms] and outcome.regulated.foreground == [10_200ms]
  expect outcome.foreground_time_saved() == 9790ms
  expect rulings.last()?.verdict.decision == :normal
}

// Unregulated, the indexer is done before the long search starts. The short one costs it a pause,
// which pushes its last 4 units into the long one.
test "the time saved is negative when a pause pushes work into a busier time" {
  (outcome, rulings) = outcome_and_rulings(Workload {
    foreground: [
      Job { units: 5, disk: 10ms, starts: 1s },
      Job { units: 50, disk: 10ms, starts: 2s },
    ],
    background: [Job { units: 109, disk: 10ms }],
  })

  expect pauses(rulings) == [1s]
  expect outcome.unregulated.foreground == [90ms, 500ms]
  expect outcome.regulated.foreground == [90ms, 540ms]
  expect outcome.foreground_time_saved() == -40ms

  // The pause runs from 1.1 s to exactly 2.1 s, and 4 units then alternate with the search's.
  expect outcome.regulated.background == [2180ms]
}

test "a task isn't suspended for a resource that it doesn't use" {
  (outcome, rulings) = outcome_and_rulings(Workload {
    foreground: [Job { units: 1000, memory: 10ms, starts: 1s }],
    background: [Job { units: 2000, disk: 10ms }],
  })

  expect pauses(rulings).is_empty() and outcome.regulated == outcome.unregulated
}

test "background tasks don't suspend each other" {
  (outcome, rulings) = outcome_and_rulings(Workload {
    foreground: [],
    background: [0s, 5s, 6s].map(starts => Job { units: 1000, disk: 10ms, starts }),
  })

  expect pauses(rulings).is_empty() and outcome.regulated.background.last() == 24s
}

test "several background tasks all yield to the foreground" {
  (outcome, rulings) = outcome_and_rulings(Workload {
    foreground: [Job { units: 1000, disk: 10ms, starts: 5s }],
    background: List.filled(3, Job { units: 2000, disk: 10ms }),
  })

  expect [0, 1, 2].all(task => pauses(rulings.filter(ruling => ruling.task == task)).size >= 4)
  expect outcome.regulated.foreground_total < 11s and outcome.unregulated.foreground_total > 39s
}

test "an indexer with some jitter isn't held up on an idle machine" {
  (outcome, _) = outcome_and_rulings(Workload {
    foreground: [],
    background: [Job { units: 180_000, disk: 10ms, jitter_percent: 30 }],
    seed: each(0..4),
  })

  expect outcome.regulated.background[0] - outcome.unregulated.background[0] < 15s
}

// The indexer slows by about 40%, so some of its tests pass by luck.
test "half an hour of mild contention isn't learned as normal" {
  (_, rulings) = outcome_and_rulings(Workload {
    foreground: [Job { units: 200_000, memory: 9ms, jitter_percent: 30, starts: 20s }],
    background: [Job { units: 150_000, disk: 6ms, memory: 4ms, jitter_percent: 20 }],
    seed: each(0..4),
  })

  expect rulings.all(ruling => ruling.verdict.evidence.expected_pace < 12_500.0)
}

test "searches that pile up a second apart are only yielded to under a drift limit" {
  workload = Workload {
    foreground: List.filled_by(20, n => Job { units: 5000, disk: 1ms, starts: 5s + n * 1s }),
    background: [Job { units: 30_000, disk: 10ms }],
  }

  (limited, limited_rulings) = outcome_and_rulings(workload, Policy { drift_limit: 1 })
  expect pauses(limited_rulings).size == 7 and limited.foreground_time_saved() == 1_160_706ms

  (outcome, rulings) = outcome_and_rulings(workload)
  expect pauses(rulings).is_empty() and outcome.foreground_time_saved() == 0s
}

test "searches that pile up 10 s apart aren't yielded to under a drift limit of 1" {
  workload = Workload {
    foreground: List.filled_by(20, n => Job { units: 30_000, disk: 1ms, starts: 5s + n * 10s }),
    background: [Job { units: 100_000, disk: 10ms }],
  }

  (outcome, rulings) = outcome_and_rulings(workload, Policy { drift_limit: 1 })
  expect pauses(rulings).is_empty() and outcome.foreground_time_saved() == 0s
}

test "a pause that outlasts the clock is refused" {
  forever_pause = 24h * 365 * 40_000
  workload = Workload {
    foreground: [Job { units: 100, disk: 10ms, starts: 1s }],
    background: [Job { units: 200, disk: 10ms }],
  }

  expect outcome_and_rulings(workload, Policy {
    min_pause: forever_pause,
    max_pause: forever_pause,
  }) fails TooLong {}
}

const scan = Phase { units: 500, disk: 10ms }
const merge = Phase { units: 500, disk: 20ms, kind: 1 }
const rebuild = Job { phases: [scan, merge], rounds: 10 }

const usual: Baselines = [baseline_10ms, Baseline { pace: 20_000.0, scatter: 0.0 }, none, none]

const unlearned: Baselines = [none, none, none, none]

fn first_pause(rulings: [Ruling]) -> Duration? {
  rulings.first_where(ruling => ruling.verdict.decision is :suspend(_))?.at
}

test "an indexer with long units yields sooner under a test time limit" {
  workload = Workload {
    foreground: [Job { units: 60, disk: 2s, starts: 100s }],
    background: [Job { units: 300, disk: 2s }],
  }

  (outcome, rulings) = outcome_and_rulings(workload)
  expect pauses(rulings).size == 6 and first_pause(rulings) == 128s
  expect outcome.regulated.foreground == [184s] and outcome.foreground_time_saved() == 54s

  (limited, limited_rulings) = outcome_and_rulings(workload, Policy { test_time_limit: 5s })
  expect pauses(limited_rulings).size == 7 and first_pause(limited_rulings) == 108s
  expect limited.regulated.foreground == [148s] and limited.foreground_time_saved() == 90s
}

test "a rebuild that's alone is never paused for its slower phase" {
  (outcome, rulings) = outcome_and_rulings(Workload { foreground: [], background: [rebuild] })
  expect pauses(rulings).is_empty() and outcome.regulated.background == [150s]
  expect outcome.baselines == [usual]
}

test "a rebuild yields to a search" {
  search = Job { units: 3000, disk: 10ms, starts: 20s }
  (outcome, rulings) = outcome_and_rulings(Workload { foreground: [search], background: [rebuild] })
  expect pauses(rulings).size == 5 and first_pause(rulings) == 20_210ms
  expect outcome.foreground_time_saved() == 44_450ms
}

fn crowded_rebuild() -> Workload {
  Workload { foreground: [Job { units: 3000, disk: 10ms }], background: [rebuild] }
}

test "a rebuild only yields to a search that's there from the start if it has its baselines" {
  (fresh, fresh_rulings) = outcome_and_rulings(crowded_rebuild())
  expect pauses(fresh_rulings).is_empty() and fresh.foreground_time_saved() == 0s

  (alone, _) = outcome_and_rulings(Workload { foreground: [], background: [rebuild] })
  var rulings = List<Ruling>()
  outcome = simulate_with_baselines(
    crowded_rebuild(),
    alone.baselines,
    Policy {},
    ruling => rulings.push(ruling),
  )
  expect pauses(rulings).size == 5 and first_pause(rulings) == 100ms
  expect outcome.foreground_time_saved() == 44_730ms
}

test "an invalid baseline fails a simulation before any verdict, even if its task has no work" {
  damaged: Baselines = [usual[0], usual[1], Baseline { pace: 0.0, scatter: 0.0 }, none]
  workload = Workload { ..crowded_rebuild(), background: [rebuild, Job { units: 0 }] }
  var saved = [usual, usual], verdicts = 0
  saved[each(0, 1)] = damaged
  expect simulate_with_baselines(workload, saved, Policy {}, _ => {
    verdicts += 1
  }) fails InvalidBaseline {}

  expect verdicts == 0
}

test "each task ends with baselines of its own, which are those it was given if it had no work" {
  idle = Job { units: 0 }
  workload = Workload { foreground: [], background: [idle, rebuild, idle] }
  given: Baselines = [none, none, usual[1], none]
  outcome = simulate_with_baselines(workload, [given, given], Policy {}, _ => {})
  expect outcome.baselines == [given, [usual[0], usual[1], usual[1], none], unlearned]
}

// It takes 31 reports to learn a pace, and 3 more for a verdict.
test "the last unit of a phase is reported as its kind, unless it's the last of the job" {
  phases: List<Phase> = [
    Phase { ..scan, units: 34 },
    Phase { ..merge, units: 34 },
    Phase { units: 0 },
  ]
  rounds = each(1, 2)
  (_, rulings) =
    outcome_and_rulings(Workload { foreground: [], background: [Job { phases, rounds }] })
  expect rulings.first_items(2).map(ruling => (ruling.at, ruling.verdict.evidence.kind))
    == if rounds == 1 { [(340ms, 0)] } else { [(340ms, 0), (1020ms, 1)] }
}

test "a job with no phases, no rounds or only empty phases is like one with no units" {
  job = each(
    Job { phases: [] },
    Job { ..rebuild, rounds: 0 },
    Job { phases: [Phase { ..merge, units: 0 }], rounds: 1 << 56 },
  )

  (outcome, rulings) = outcome_and_rulings(Workload { foreground: [job], background: [job] })
  expect outcome.regulated == timings_of(Job { units: 0 }, Job { units: 0 })
  expect outcome.unregulated == outcome.regulated and rulings.is_empty()
}

test "splitting a job into phases and rounds changes nothing, even with jitter" {
  whole = Job { units: 600, disk: 6ms, memory: 4ms, jitter_percent: 30 }
  part = Phase { units: 100, disk: 6ms, memory: 4ms }
  task = Job { ..whole, units: 100, phases: [Phase { ..merge, units: 0 }, part], rounds: 3 }
  search = Job {
    phases: [part, Phase { ..part, kind: 3 }],
    rounds: 3,
    jitter_percent: 30,
    starts: 1s,
  }

  expect outcome_and_rulings(Workload { foreground: [search], background: [task] })
    == outcome_and_rulings(Workload {
      foreground: [Job { ..whole, starts: 1s }],
      background: [whole],
    })
}

// This compiles only while TooLong is all that `simulate` can fail with.
fn time_saved(workload: Workload) -> Duration fails TooLong {
  simulate(workload, Policy {}, _ => {}).foreground_time_saved()
}

expect time_saved(crowded_rebuild()) == 0s

// Generated jobs are small and start early, so that they overlap and the test stays quick.
data SmallJob { units: u8, disk: u8, memory: u8, jitter: Jitter, starts: u16 }

fn SmallJob.job(self) -> Job {
  Job {
    units: @units,
    disk: Int(@disk) * 1us,
    memory: Int(@memory) * 1us,
    jitter_percent: @jitter,
    starts: Int(@starts) * 1us,
  }
}

test "regulation loses no work, and every pause is served in full" (
  foreground: [SmallJob; 3],
  background: [SmallJob; 3],
  seed: Int,
) {
  (outcome, rulings) = outcome_and_rulings(
    Workload {
      foreground: foreground.map(small => small.job()),
      background: background.map(small => small.job()),
      seed,
    },
    Policy { min_pause: 1ms, max_pause: 5ms },
  )

  expect outcome.regulated.disk_busy == outcome.unregulated.disk_busy
  expect outcome.regulated.memory_busy == outcome.unregulated.memory_busy
  expect rulings.map(ruling => ruling.at).is_sorted()

  var free_at = [0s; 3]
  for Ruling { at, task, verdict } in rulings {
    expect at - verdict.evidence.running_time >= free_at[task]
    free_at[task] = if verdict.decision is :suspend(pause) { at + pause } else { at }
  }
}

test "steady tasks that have the machine to themselves are never suspended" (
  background: [SmallJob; 3],
) {
  (_, rulings) = outcome_and_rulings(
    Workload {
      foreground: [],
      background: background.map(small => SmallJob { ..small, jitter: 0 }.job()),
    },
    Policy { tolerance_percent: 1, slow_level: 0.499 },
  )

  expect rulings.all(ruling => ruling.verdict.decision == :normal)
}
