// Patent examiners search a machine that's rebuilding its index. The regulator is never told about
// the searches, or that one needs only the disk and another only memory.
import ../kernel { Job, Ruling, Workload }
import ../polite { Policy }

data Search { name: Text, job: Job }

const searches: List<Search> = [
  Search {
    name: "full-text search (disk)",
    job: Job { starts: 20s, units: 2500, disk: 8ms, jitter_percent: 30 },
  },
  Search {
    name: "drawing match (memory)",
    job: Job { starts: 90s, units: 1200, memory: 9ms, jitter_percent: 30 },
  },
  Search {
    name: "citation graph (both)",
    job: Job { starts: 150s, units: 2500, disk: 9ms, memory: 3ms, jitter_percent: 30 },
  },
]

const indexer = Job { units: 15_000, disk: 6ms, memory: 4ms, jitter_percent: 20 }

fn seconds(time: Duration) -> Text { "{time.float_seconds().to_fixed(1)} s".pad_start(9) }

fn describe(ruling: Ruling) -> Text {
  evidence = ruling.verdict.evidence
  decision = match ruling.verdict.decision {
    :suspend(pause) => "suspend for {pause}"
    :normal => "normal pace"
    :inconclusive => "inconclusive"
  }

  counts = "{evidence.slow_reports} slow, {evidence.normal_reports} normal"
  ratio = evidence.observed_pace / evidence.expected_pace
  "{seconds(ruling.at)}  {decision.pad_end(16)} {counts.pad_start(18)}, p = {evidence.chance.to_fixed(3)}, {ratio.to_fixed(2)}x the usual time"
}

fn print_row(name: Str, unregulated: Duration, regulated: Duration) {
  Console.print("{name.pad_end(25)}   {seconds(unregulated)}   {seconds(regulated)}")
}

fn main() {
  workload = Workload { foreground: searches.map(search => search.job), background: [indexer] }

  Console.print("The indexer's verdicts, leaving out repeats of normal pace:")
  var was_normal = false
  outcome = kernel.simulate(workload, Policy { max_pause: 8s }, ruling => {
    is_normal = ruling.verdict.decision == :normal
    if not (is_normal and was_normal) { Console.print(describe(ruling)) }
    was_normal = is_normal
  })

  Console.print("\n{"unregulated".pad_start(37)}   regulated")
  for index, search in searches {
    print_row(
      search.name,
      outcome.unregulated.foreground[index],
      outcome.regulated.foreground[index],
    )
  }

  print_row("index rebuild", outcome.unregulated.background[0], outcome.regulated.background[0])
  Console.print("\nForeground time saved: {seconds(outcome.foreground_time_saved()).trim()}")
}
