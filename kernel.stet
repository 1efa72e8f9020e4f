// A simulated kernel, in which foreground and background jobs compete for a disk and a memory bus.
// The same workload always gives the same result.

pub module

import ./core/machine { Machine, checked_sum }

pub type Job = machine.Job
pub type Jitter = machine.Jitter
pub type TooLong = machine.TooLong

pub data Workload {
  // Jobs that someone is waiting for, such as searches.
  foreground: List<Job>,
  // Tasks that can wait, such as rebuilding an index.
  background: List<Job>,
  seed: Int = 0,
}

pub data Timings {
  // How long each job took from its start to its end, in the workload's order.
  foreground: List<Duration>,
  background: List<Duration>,
  foreground_total: Duration,
  disk_busy: Duration,
  memory_busy: Duration,
}

// Runs every job to its end, with nothing held back.
pub fn run_unregulated(workload: Workload) -> Timings fails TooLong {
  jobs = workload.foreground + workload.background
  var hardware = Machine.new(jobs, workload.seed), elapsed = List.filled(jobs.size, 0s)
  while hardware.next_idle() is some(process) {
    if hardware.has_work(process) {
      hardware.start_unit(process)
    } else {
      elapsed[process] = hardware.now - jobs[process].starts
    }
  }

  timings(hardware, elapsed[..workload.foreground.size], elapsed[workload.foreground.size..])
}

fn timings(hardware: Machine, foreground: [Duration], background: [Duration]) -> Timings {
  var foreground_total = 0s
  for time in foreground { foreground_total = checked_sum(foreground_total, time) }

  Timings {
    foreground,
    background,
    foreground_total,
    disk_busy: hardware.disk.busy_time,
    memory_busy: hardware.memory.busy_time,
  }
}
