// A simulated kernel, in which foreground and background jobs compete for a disk and a memory bus.
// The same workload always gives the same result.

pub module

import ./core/machine { Machine, checked_sum }
import ./polite { Baselines, InvalidBaseline, Kind, Policy, Regulator, Verdict }

pub type Job = machine.Job
pub type Phase = machine.Phase
pub type Jitter = machine.Jitter
pub type TooLong = machine.TooLong

pub data Workload {
  // Jobs that someone is waiting for, such as searches.
  foreground: List<Job>,
  // Tasks that can wait, such as rebuilding an index.
  background: List<Job>,
  seed: Int = 0,
}

pub data Timings {
  // How long each job took from its start to its end, in the workload's order.
  foreground: List<Duration>,
  background: List<Duration>,
  foreground_total: Duration,
  disk_busy: Duration,
  memory_busy: Duration,
}

pub data Outcome {
  regulated: Timings,
  unregulated: Timings,
  // What each background task would save at its end, in the workload's order.
  baselines: List<Baselines> = [],
}

// How much less time the foreground jobs took in all, thanks to regulation. It's negative if
// regulation pushed background work into a time that was busier still.
pub fn Outcome.foreground_time_saved(self) -> Duration {
  claim if @regulated.foreground_total >= 0s and @unregulated.foreground_total >= 0s {
    @regulated.foreground_total.micros() + result.micros() == @unregulated.foreground_total.micros()
  }

  @unregulated.foreground_total - @regulated.foreground_total
}

// A verdict, the time when it was reached, and its task's position in `Workload.background`.
pub data Ruling { at: Duration, task: Size, verdict: Verdict }

// Runs the workload twice, with and without a regulator for each background task, and passes each
// verdict to `on_ruling` in order. Every job makes the same requests in both runs.
pub fn simulate(workload: Workload, rules: Policy, on_ruling: fn(Ruling)) -> Outcome fails TooLong {
  regulators = List.filled(workload.background.size, Regulator.new(clock(0s), rules))
  run_both(workload, regulators, on_ruling)
}

// Like `simulate`, but the background tasks start from `saved`, in order, such as an earlier
// outcome's `baselines`. Any tasks beyond the end of that list start with none. It's a call of its
// own so that the callers of `simulate` have no InvalidBaseline to handle.
pub fn simulate_with_baselines(
  workload: Workload,
  saved: [Baselines],
  rules: Policy,
  on_ruling: fn(Ruling),
) -> Outcome fails TooLong | InvalidBaseline {
  require saved.size <= workload.background.size

  var regulators = List.filled(workload.background.size, Regulator.new(clock(0s), rules))
  for task, baselines in saved {
    regulators[task] = Regulator.with_baselines(clock(0s), baselines, rules)
  }

  run_both(workload, regulators, on_ruling)
}

fn run_both(
  workload: Workload,
  take regulators: List<Regulator>,
  on_ruling: fn(Ruling),
) -> Outcome {
  var turns = Turns.new(regulators)
  regulated = run_regulated(workload, edit turns, on_ruling)
  Outcome {
    regulated,
    unregulated: run_unregulated(workload),
    baselines: turns.regulators.map(regulator => regulator.baselines()),
  }
}

// Runs every job to its end, with nothing held back.
pub fn run_unregulated(workload: Workload) -> Timings fails TooLong {
  jobs = workload.foreground + workload.background
  var hardware = Machine.new(jobs, workload.seed), elapsed = List.filled(jobs.size, 0s)
  while hardware.next_idle() is some(process) {
    if hardware.has_work(process) {
      hardware.start_unit(process)
    } else {
      elapsed[process] = hardware.now - jobs[process].starts
    }
  }

  timings(hardware, elapsed[..workload.foreground.size], elapsed[workload.foreground.size..])
}

fn run_regulated(workload: Workload, edit turns: Turns, on_ruling: fn(Ruling)) -> Timings {
  jobs = workload.foreground + workload.background
  first_task = workload.foreground.size
  var hardware = Machine.new(jobs, workload.seed), elapsed = List.filled(jobs.size, 0s)
  while hardware.next_idle() is some(process) {
    now = hardware.now
    task = process - first_task
    if not hardware.has_work(process) {
      elapsed[process] = now - jobs[process].starts
      if turns.running == task { turns.running = none }
    } else if task < 0 {
      hardware.start_unit(process)
    } else if turns.running != task {
      turns.waiting.push_back(task)
    } else {
      verdict = turns.end_turn(task, now, hardware.latest_kind(process))
      if verdict is some(reached) { on_ruling(Ruling { at: now, task, verdict: reached }) }
      if verdict?.decision is some(:suspend(pause)) {
        hardware.sleep(process, pause)
      } else {
        turns.waiting.push_back(task)
      }
    }

    if turns.start_turn(now) is some(next) { hardware.start_unit(first_task + next) }
  }

  timings(hardware, elapsed[..first_task], elapsed[first_task..])
}

// Regulated tasks run one at a time, for a unit each. If they ran together, each would take the
// others for foreground work. A task's regulator is suspended except during its turn.
type Turns { regulators: List<Regulator>, waiting: Deque<Size>, running: Size? }

fn Turns.new(take regulators: List<Regulator>) -> Turns {
  for edit regulator in regulators {
    regulator.suspend(clock(0s)) catch refusal { panic("no time has passed, but {refusal}") }
  }

  Turns { regulators, waiting: Deque(), running: none }
}

// Returns the task whose turn has just begun, if one has.
fn Turns.start_turn(edit self, now: Duration) -> Size? {
  if @running is not none { return none }

  task = try @waiting.pop_front()
  @regulators[task].resume(clock(now)) catch refusal { panic("a task was ready, but {refusal}") }
  @running = task
  task
}

// Reports the unit that the running task has completed.
fn Turns.end_turn(edit self, task: Size, now: Duration, kind: Kind) -> Verdict? {
  @running = none
  edit regulator = @regulators[task]
  {
    verdict = regulator.report(1, clock(now), kind)
    regulator.suspend(clock(now))
    verdict
  } catch refusal {
    panic("a task was running, but {refusal}")
  }
}

// From this origin, every Duration that isn't negative is a time on the clock.
fn clock(now: Duration) -> MonotonicTime { MonotonicTime.distant_past() + now }

fn timings(hardware: Machine, foreground: [Duration], background: [Duration]) -> Timings {
  claim if succeeds {
    result.foreground_total.micros() == result.foreground.sum(time => time.micros())
  }

  var foreground_total = 0s
  for time in foreground { foreground_total = checked_sum(foreground_total, time) }

  Timings {
    foreground,
    background,
    foreground_total,
    disk_busy: hardware.disk.busy_time,
    memory_busy: hardware.memory.busy_time,
  }
}
