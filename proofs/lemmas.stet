// Steps toward `steady_task_is_never_suspended`. They're here for the prover, and promise nothing.

part of proved

proof fn pace_is_its_own(
  regulator: Regulator,
  report: Report,
  running_time: Duration,
  now: MonotonicTime,
) {
  require report.work > 0, running_time > 0s
  require regulator.has_clean_slate(report.kind), regulator.unreported_time() == 0s
  require now - regulator.latest() == running_time
  claim identical(regulator.pace_of(report.work, now, report.kind), report.pace(running_time))
}

proof fn tolerance_covers(
  baseline: Baseline,
  percent: Int,
  sample: Pace,
  quickest: Pace,
  slowest: Pace,
) {
  require percent >= 1, slowest <= quickest * (1.0 + 0.009 * F64(percent))
  require is_in_range(sample, quickest, slowest), is_near_range(baseline.pace, quickest, slowest)
  claim not (sample > baseline.slow_above(percent))
}
