import polite { Policy }
import polite/kernel { Job, Workload }

fn main() {
  search = Job { starts: 1s, units: 1000, disk: 10ms }
  indexer = Job { units: 2000, disk: 10ms }
  workload = Workload { foreground: [search], background: [indexer] }
  outcome = kernel.simulate(workload, Policy {}, ruling => {
    if ruling.verdict.decision is :suspend(pause) {
      Console.print("{ruling.at}: pause for {pause}")
    }
  })

  Console.print("saved {outcome.foreground_time_saved()}")  // saved 9.79s
}
