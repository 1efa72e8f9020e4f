// Runs a whole day of searches beside two background tasks, and checks every verdict against the
// rules in NOTES.md.
import random
import ../kernel { Job, Ruling, Workload }
import ../polite { Policy }

// What a task's earlier verdicts require of its next one.
type Expected { pause: Duration = 1s, running_from: Duration = 0s, longest_pause: Duration = 0s }

fn Expected.check(edit self, ruling: Ruling) {
  evidence = ruling.verdict.evidence
  if ruling.at - evidence.running_time < @running_from { panic("suspended time was counted") }

  @running_from = ruling.at
  match ruling.verdict.decision {
    :suspend(pause) => {
      if evidence.slow_reports < 5 { panic("a task was suspended on too little evidence") }
      if pause != @pause { panic("a pause was {pause}, and not {@pause}") }
      @pause = min(pause + pause, 64s)
      @running_from += pause
      @longest_pause = max(@longest_pause, pause)
    }
    :normal => @pause = 1s
    :inconclusive => {}
  }
}

fn main() {
  var rng = random.new(7)
  searches = List.filled_by(300, _ => Job {
    starts: rng.below(86_400) * 1s,
    units: rng.between(500, 10_000),
    disk: 10ms,
    jitter_percent: 30,
  })

  tasks: List<Job> = [
    Job { units: 3_000_000, disk: 6ms, memory: 4ms, jitter_percent: 20 },
    Job { units: 3_000_000, disk: 10ms, jitter_percent: 20 },
  ]

  var expected = [Expected {}; 2]
  workload = Workload { foreground: searches, background: tasks }
  outcome = kernel.simulate(workload, Policy {}, ruling => expected[ruling.task].check(ruling))
  alone = kernel.run_unregulated(Workload { ..workload, background: [] })
  lost = outcome.unregulated.foreground_total - alone.foreground_total
  Console.print(
    "saved {outcome.foreground_time_saved()} of the {lost} that the tasks cost searches"
  )

  if expected.any(task => task.longest_pause != 64s) { panic("a task never reached the ceiling") }
  if outcome.regulated.disk_busy != outcome.unregulated.disk_busy { panic("work was lost") }
  if outcome.foreground_time_saved() < lost / 10 * 9 { panic("less than 90% was saved") }
}
