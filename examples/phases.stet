import polite { Policy }
import polite/kernel { Job, Phase, Workload }

fn main() {
  scan = Phase { units: 500, disk: 10ms, kind: 0 }
  merge = Phase { units: 500, disk: 20ms, kind: 1 }
  quiet = Workload { foreground: [], background: [Job { phases: [scan, merge], rounds: 10 }] }
  last_night = kernel.simulate(quiet, Policy {}, _ => {})

  busy = Workload { ..quiet, foreground: [Job { units: 3000, disk: 10ms }] }
  tonight = kernel.simulate_with_baselines(busy, last_night.baselines, Policy {}, _ => {})
  Console.print("saved {tonight.foreground_time_saved()}")  // saved 44.73s
}
