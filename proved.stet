// Laws about several calls. This file is only here for its proofs, and users can't import it.
import ./polite { Policy, Regulator }

// Whatever came before a verdict, the one report that follows it can't suspend the task.
pub fn one_report_never_suspends(
  edit regulator: Regulator,
  work: (Size, Size),
  times: [MonotonicTime; 3],
) -> Bool {
  claim if succeeds { result }

  if regulator.report(work.0, times[0]) is none { return true }
  if regulator.suspended_until() is not none { regulator.resume(times[1]) }
  _ = regulator.report(work.1, times[2])
  regulator.suspended_until() is none
}

// However long a task was suspended, its next report gets the same verdict and the same evidence.
pub fn length_of_suspension_is_ignored(
  suspended: Regulator,
  early: MonotonicTime,
  late: MonotonicTime,
  work: Size,
  running_time: Duration,
) -> ProofOnly<Bool> {
  // The clock stops at the end of its range, 18,000 years from now.
  require early <= late, running_time >= 0s, late + running_time < MonotonicTime.distant_future()
  claim if succeeds { result }

  var prompt = copy suspended, delayed = copy suspended
  prompt.resume(early)
  delayed.resume(late)
  prompt_verdict = prompt.report(work, early + running_time)
  delayed_verdict = delayed.report(work, late + running_time)
  proof_only(
    identical(prompt_verdict, delayed_verdict) and identical(prompt.baseline(), delayed.baseline())
  )
}
