// The choices that a caller makes about how a task is regulated.
import ./sign_test { Significance }

// With no tolerance at all, rounding could make every report of a steady task slow.
pub type Percent = Int where it >= 1

pub type PercentPerSecond = Int where it >= 0

pub data Policy {
  // The first pause, which doubles with each slow verdict until it reaches the ceiling.
  min_pause: Duration = 1s,
  max_pause: Duration = 64s,
  // A report is slow if its work took more than this much longer than the learned pace predicts.
  // The regulator allows more for a task whose own pace varies by more.
  tolerance_percent: Percent = 20,
  // The sign test's levels. By default, a test that begins with five slow reports suspends a task,
  // and one that begins with three normal ones clears it.
  slow_level: Significance = 0.05,
  normal_level: Significance = 0.2,
  // A task that has become slower for good looks just like one under contention that never ends.
  // Once its pauses add up to this, without nine normal verdicts in a row between them, its pace is
  // learned afresh. With none, it never is.
  relearn_after: Duration? = 8h,
  // How far a verdict may move the learned pace, up or down, for each second of running time in its
  // evidence. With 0 the pace holds still, and with none there's no limit. It doesn't apply to the
  // first pace, to relearning or to the scatter.
  drift_limit: PercentPerSecond? = none,
  // Once a test has this much running time, it suspends the task whatever `slow_level` is, if at
  // least two of its reports are slow and more are slow than normal. With none there's no limit.
  test_time_limit: Duration? = none,
}
  where 0s < min_pause <= max_pause
    and (relearn_after is not some(limit) or limit > 0s)
    and (test_time_limit is not some(time_limit) or time_limit > 0s)

// Returns the fraction of itself that the pace may move by in this much running time, or none if
// there's no limit.
pub fn max_drift(rules: Policy, running_time: Duration) -> F64? {
  F64(try rules.drift_limit) / 100.0 * running_time.float_seconds()
}
