// Compares the kernel with a plain version that's written from README.md and NOTES.md. It has no
// events and no heap: requests stand in real queues and count down. It does use the real regulator,
// which tests/model.tests checks.
import polite { Baseline, Baselines, Kind, Policy, Regulator }
import random
import ../kernel { Job, Phase, Ruling, Timings, Workload }

type State = asleep | ready | using_disk | using_memory | finished

type Runner {
  job: Job,
  // The disk time, memory time and kind of each unit that hasn't been started.
  units: Deque<(Duration, Duration, Kind)>,
  state: State = :asleep,
  // What's left of its sleep or its request.
  time_left: Duration,
  memory_next: Duration = 0s,
  kind: Kind = 0,
  elapsed: Duration = 0s,
  // The regulator is never told to suspend. Its clock just stands still between the task's turns.
  regulator: Regulator,
  own_clock: MonotonicTime,
}

fn jittered(usual: Duration, percent: Int, edit rng: random.Rng) -> Duration {
  spread = usual.micros() * percent / 100
  if percent == 0 { usual } else { usual + rng.between(-spread, spread) * 1us }
}

// All of a job's requests are drawn before it starts, so that scheduling can't affect them.
fn new_runner(job: Job, take rng: random.Rng, saved: Baselines, rules: Policy) -> Runner {
  var units = Deque<(Duration, Duration, Kind)>()
  for _ in 0..job.rounds {
    for phase in [Phase { units: job.units, disk: job.disk, memory: job.memory }] + job.phases {
      for _ in 0..phase.units {
        disk = jittered(phase.disk, job.jitter_percent, edit rng)
        units.push_back((disk, jittered(phase.memory, job.jitter_percent, edit rng), phase.kind))
      }
    }
  }

  own_clock = MonotonicTime.distant_past()
  Runner {
    job,
    units,
    time_left: job.starts,
    regulator: Regulator.with_baselines(own_clock, saved, rules),
    own_clock,
  }
}

type Model {
  runners: List<Runner>,
  first_task: Int,
  is_regulated: Bool,
  now: Duration = 0s,
  // The runner at the front of each queue is being served, or having its turn.
  disk: List<Int> = [],
  memory: List<Int> = [],
  turns: List<Int> = [],
  rulings: List<Ruling> = [],
}

fn Model.takes_turns(self, id: Int) -> Bool { @is_regulated and id >= @first_task }

fn Model.can_move(self, id: Int) -> Bool {
  match @runners[id].state {
    :finished => false
    :ready => not @takes_turns(id) or @turns.first() == id
    :asleep | :using_disk | :using_memory => @runners[id].time_left == 0s
  }
}

fn Model.move(edit self, id: Int) {
  match @runners[id].state {
    :ready => {
      (disk, memory, kind) =
        @runners[id].units.pop_front() else panic("it's only ready if it has work")
      @runners[id].memory_next = memory
      @runners[id].kind = kind
      @enter(id, :using_disk, disk)
      if disk > 0s { @disk.push(id) }
    }
    :using_disk => {
      @disk.retain(other => other != id)
      @enter(id, :using_memory, @runners[id].memory_next)
      if @runners[id].memory_next > 0s { @memory.push(id) }
    }
    :using_memory => {
      @memory.retain(other => other != id)
      @turns.retain(other => other != id)
      is_reported = @takes_turns(id) and not @runners[id].units.is_empty()
      if is_reported and @report(id) is some(pause) {
        @enter(id, :asleep, pause)
      } else {
        @go_on(id)
      }
    }
    :asleep => @go_on(id)
    :finished => panic("a finished job can't move")
  }
}

fn Model.enter(edit self, id: Int, state: State, time: Duration = 0s) {
  @runners[id].state = state
  @runners[id].time_left = time
}

fn Model.go_on(edit self, id: Int) {
  if @runners[id].units.is_empty() {
    @enter(id, :finished)
    @runners[id].elapsed = @now - @runners[id].job.starts
  } else {
    @enter(id, :ready)
    if @takes_turns(id) { @turns.push(id) }
  }
}

// Returns the pause, if the task is suspended.
fn Model.report(edit self, id: Int) -> Duration? {
  edit runner = @runners[id]
  verdict = try runner.regulator.report(1, runner.own_clock, runner.kind)
  @rulings.push(Ruling { at: @now, task: id - @first_task, verdict })
  :suspend(pause) = verdict.decision else return none
  runner.own_clock += pause
  runner.regulator.resume(runner.own_clock)
  pause
}

// Of the jobs that can move at one time, the first listed does. If none can, time passes.
fn Model.run(edit self) {
  ids = List.filled_by(@runners.size, id => id)
  while @runners.any(runner => runner.state != :finished) {
    if ids.find_where(id => @can_move(id)) is some(id) {
      @move(id)
      continue
    }

    counting = ids.filter(
      id => @runners[id].state == :asleep or @disk.first() == id or @memory.first() == id
    )
    step = counting.map(id => @runners[id].time_left).min() else panic("the model is stuck")
    for id in counting { @runners[id].time_left -= step }
    if @turns.first() is some(id) { @runners[id].own_clock += step }
    @now += step
  }
}

fn total(times: [Duration]) -> Duration { times.sum(time => time.micros()) * 1us }

fn plain_run(
  workload: Workload,
  baselines: [Baselines],
  rules: Policy,
  is_regulated: Bool,
) -> (Timings, Model) {
  jobs = workload.foreground + workload.background
  first_task = workload.foreground.size
  runners = List.filled_by(jobs.size, id => {
    saved = baselines.get(id - first_task) else [none, none, none, none]
    new_runner(jobs[id], random.stream(workload.seed, id), saved, rules)
  })

  // If no work is lost, the devices are busy for as long as the jobs ask.
  disk_busy = total(runners.flat_map(runner => runner.units.map(unit => unit.0)))
  memory_busy = total(runners.flat_map(runner => runner.units.map(unit => unit.1)))

  var model = Model { runners, first_task, is_regulated }
  model.run()
  elapsed = model.runners.map(runner => runner.elapsed)
  timings = Timings {
    foreground: elapsed[..first_task],
    background: elapsed[first_task..],
    foreground_total: total(elapsed[..first_task]),
    disk_busy,
    memory_busy,
  }

  (timings, model)
}

// Returns the time saved, and the number of pauses.
fn expect_agreement(
  workload: Workload,
  rules: Policy,
  baselines: List<Baselines> = [],
) -> (Duration, Int) {
  var rulings = List<Ruling>()
  outcome = if baselines.is_empty() {
    kernel.simulate(workload, rules, ruling => rulings.push(ruling))
  } else {
    kernel.simulate_with_baselines(workload, baselines, rules, ruling => rulings.push(ruling))
  }

  (regulated, model) = plain_run(workload, baselines, rules, true)
  (unregulated, _) = plain_run(workload, baselines, rules, false)
  saved = unregulated.foreground_total - regulated.foreground_total
  expect outcome.regulated == regulated and rulings == model.rulings
  expect outcome.baselines
    == model.runners[model.first_task..].map(runner => runner.regulator.baselines())
  expect outcome.unregulated == unregulated and kernel.run_unregulated(workload) == unregulated
  expect outcome.foreground_time_saved() == saved
  (saved, rulings.count(ruling => ruling.verdict.decision is :suspend(_)))
}

// Times are a few ticks long, so that many things happen at the same instant.
type Ticks = Int where 0 <= it <= 4
data SmallJob { units: u8, disk: Ticks, memory: Ticks, jitter: kernel.Jitter, starts: u8 }
type SmallJobs = List<SmallJob> where it.size <= 4

fn SmallJob.job(self, tick: Duration) -> Job {
  Job {
    units: @units,
    disk: tick * @disk,
    memory: tick * @memory,
    jitter_percent: @jitter,
    starts: tick * (Int(@starts) * 4),
  }
}

test "the kernel agrees with a plain model" (
  foreground: SmallJobs,
  background: SmallJobs,
  seed: Int,
) {
  workload = Workload {
    foreground: foreground.map(small => small.job(1us)),
    background: background.map(small => small.job(1us)),
    seed,
  }

  _ = expect_agreement(workload, Policy { min_pause: 20us, max_pause: 150us })
}

fn any_job(units: Int, latest_start: Int, edit rng: random.Rng) -> SmallJob {
  SmallJob {
    units: u8(units),
    disk: rng.below(5),
    memory: rng.below(5),
    jitter: [0, 0, 30, 100][rng.below(4)],
    starts: u8(rng.between(0, latest_start)),
  }
}

// A task is only suspended if it learns its pace before the foreground arrives, which generated
// jobs seldom allow. The last line shows that these workloads reach what they're meant to.
test "the kernel agrees with a plain model when tasks are suspended" {
  tick = each(1us, 1s)
  var helped = 0, harmed = 0, pauses = 0
  for seed in 0..60 {
    var rng = random.new(seed)
    foreground =
      List.filled_by(rng.between(1, 4), _ => any_job(rng.below(100), 255, edit rng).job(tick))
    background =
      List.filled_by(rng.between(1, 3), _ => any_job(rng.between(100, 255), 20, edit rng).job(tick))
    rules = Policy {
      min_pause: tick * rng.between(1, 100),
      max_pause: tick * rng.between(100, 400),
      tolerance_percent: [5, 20, 60][rng.below(3)],
      slow_level: [0.05, 0.3][rng.below(2)],
      normal_level: [0.01, 0.2, 0.3][rng.below(3)],
      relearn_after: if rng.below(3) == 0 { tick * 150 } else { none },
    }

    (saved, count) = expect_agreement(Workload { foreground, background, seed }, rules)
    if saved > 0s { helped += 1 }
    if saved < 0s { harmed += 1 }
    pauses += count
  }

  expect helped >= 20 and harmed >= 1 and pauses >= 100
}

// A third of the phases have no units, and some jobs have no phases or no rounds.
fn any_phased_job(latest_start: Int, edit rng: random.Rng) -> Job {
  own_units = [0, 0, 10][rng.below(3)]
  job = any_job(own_units, latest_start, edit rng).job(1us)
  phases = List.filled_by(rng.below(5), _ => Phase {
    units: [0, 1, rng.below(60)][rng.below(3)],
    disk: rng.below(5) * 1us,
    memory: rng.below(5) * 1us,
    kind: rng.below(4),
  })

  Job { ..job, phases, rounds: rng.below(8) }
}

fn any_baselines(edit rng: random.Rng) -> Baselines {
  var baselines: Baselines = [none, none, none, none]
  for edit baseline in baselines {
    if rng.below(3) > 0 {
      baseline = Baseline { pace: F64(rng.between(1, 8)), scatter: 0.0 }
    }
  }

  baselines
}

test "the kernel agrees with a plain model when jobs have phases and baselines" {
  has_baselines = each(false, true)
  test_time_limit: Duration? = if each(false, true) { 15us } else { none }
  var pauses = 0
  for seed in 0..150 {
    var rng = random.new(seed)
    foreground = List.filled_by(rng.between(1, 3), _ => any_phased_job(255, edit rng))
    background = List.filled_by(rng.between(1, 3), _ => any_phased_job(20, edit rng))
    rules = Policy { min_pause: 20us, max_pause: 150us, relearn_after: 400us, test_time_limit }
    given = if has_baselines { rng.between(1, background.size) } else { 0 }
    baselines = List.filled_by(given, _ => any_baselines(edit rng))
    pauses += expect_agreement(Workload { foreground, background, seed }, rules, baselines).1
  }

  expect pauses >= 100
}
