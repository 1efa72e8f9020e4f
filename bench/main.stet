// Times a regulator's reports, and the simulation of a busy week.
import random
import ../kernel { Job, Workload }
import ../polite { Policy, Regulator }

fn time_reports(count: Int) {
  var rng = random.new(1), now = Clock.monotonic(), pauses = 0
  var regulator = Regulator.new(now)
  started = Clock.monotonic()
  for index in 0..count {
    // The task is crowded for one stretch in eight.
    slowdown = if (index >> 8) % 8 == 7 { 3 } else { 1 }
    now += rng.between(8000, 12_000) * slowdown * 1us
    if regulator.report(1, now)?.decision is some(:suspend(pause)) {
      pauses += 1
      now += pause
      regulator.resume(now)
    }
  }

  nanoseconds = (Clock.monotonic() - started).float_seconds() * 1e9 / F64(count)
  Console.print(
    "{count.with_commas()} reports, {pauses.with_commas()} pauses: {nanoseconds.to_fixed(1)} ns a report"
  )
}

fn time_simulation(days: Int) {
  var rng = random.new(2), verdicts = 0
  searches = List.filled_by(days * 1000, _ => Job {
    starts: rng.below(days * 86_400) * 1s,
    units: rng.between(100, 3000),
    disk: 8ms,
    memory: 4ms,
    jitter_percent: 30,
  })

  indexer = Job { units: days * 5_000_000, disk: 6ms, memory: 4ms, jitter_percent: 20 }
  started = Clock.monotonic()
  outcome = kernel.simulate(
    Workload { foreground: searches, background: [indexer] },
    Policy {},
    _ => { verdicts += 1 },
  )
  saved = outcome.foreground_time_saved()
  Console.print(
    "{days} days, {verdicts.with_commas()} verdicts, {saved / 1h} of {outcome.unregulated.foreground_total / 1h} foreground hours saved: {Clock.monotonic() - started}"
  )
}

fn main() {
  time_reports(100_000_000)
  time_simulation(7)
}
