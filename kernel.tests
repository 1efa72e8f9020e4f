fn timings_of(foreground: Job, background: Job) -> Timings {
  run_unregulated(Workload { foreground: [foreground], background: [background] })
}

test "a job that's alone takes the sum of its requests" {
  search = Job { units: 10, disk: 4ms, memory: 1ms, starts: 1h }
  expect timings_of(search, Job { units: 0 }) == Timings {
    foreground: [50ms],
    background: [0s],
    foreground_total: 50ms,
    disk_busy: 40ms,
    memory_busy: 10ms,
  }
}

test "jobs that share a resource take turns at it" {
  job = each(Job { units: 10, disk: 5ms }, Job { units: 10, memory: 5ms })
  result = timings_of(job, job)
  expect result.foreground == [95ms] and result.background == [100ms]
}

test "jobs on different resources don't delay each other" {
  result = timings_of(Job { units: 10, disk: 5ms }, Job { units: 10, memory: 7ms })
  expect result.foreground == [50ms] and result.background == [70ms]
}

test "jitter stays within its percentage, and depends on the seed" {
  times = List.filled_by(200, seed => {
    foreground: List<Job> = [Job { units: 1, disk: 100us, jitter_percent: 3 }]
    run_unregulated(Workload { foreground, background: [], seed }).foreground_total
  })

  expect times.min() == 97us and times.max() == 103us
}

test "a workload that outlasts the clock is refused" {
  age = 24h * 365 * 20_000
  expect timings_of(Job { units: 2, disk: age }, Job { units: 0 }) fails TooLong {}

  // Each of these ends in time, but their total is too large.
  foreground: List<Job> = [Job { units: 1, disk: age }, Job { units: 1, memory: age }]
  expect run_unregulated(Workload { foreground, background: [] }) fails TooLong {}
}
