// Steps toward `steady_task_is_never_suspended`. They're here for the prover, and promise nothing.

part of proved

proof fn pace_is_its_own(regulator: Regulator, batch: Batch, now: MonotonicTime) {
  require regulator.has_clean_slate(batch.kind), regulator.unreported_time() == 0s
  require now - regulator.latest() == batch.running_time
  claim identical(regulator.pace_of(batch.work, now, batch.kind), batch.pace())
}

proof fn tolerance_covers(
  baseline: Baseline,
  percent: Int,
  sample: Pace,
  quickest: Pace,
  slowest: Pace,
) {
  require percent >= 1, slowest <= quickest * (1.0 + 0.009 * F64(percent))
  require is_in_range(sample, quickest, slowest), is_near_range(baseline.pace, quickest, slowest)
  claim not (sample > baseline.slow_above(percent))
}
