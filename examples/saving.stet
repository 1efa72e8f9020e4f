import io
import json { Json }
import polite { Baseline, Policy, Regulator }
import tasks

data Record { baseline: Baseline? }
Record is Json { is_saved = true }

fn restore(file: Path, rules: Policy) -> Regulator {
  if io.exists(file) {
    stored = json.decode<Record>(tasks.uncanceled(forever, () => io.read(file)))
    if stored.baseline is some(saved) {
      return Regulator.with_baseline(Clock.monotonic(), saved, rules)
    }
  }

  Regulator.new(Clock.monotonic(), rules)
}

fn save(file: Path, regulator: Regulator) {
  // A none is written too, which discards the old baseline.
  record = Record { baseline: regulator.baseline() }

  // A task that has been stopped can't otherwise use files.
  tasks.uncanceled(forever, () => io.save(file, json.encode(record)))
}

pub fn rebuild_index(file: Path, batches: Int, index_batch: fn(Int) -> Size) {
  var regulator = restore(file, Policy {})
  for batch in 0..batches {
    if not tasks.yield_now() { break }  // The task was canceled, or is past its deadline.
    documents = index_batch(batch)
    if tasks.is_canceled() { break }  // Work that was cut short says nothing about the pace.
    verdict = regulator.report(documents, Clock.monotonic()) else continue
    if verdict.decision is :suspend(pause) {
      if tasks.sleep(pause) != :woke { break }
      regulator.resume(Clock.monotonic())
    }
  }

  save(file, regulator)
}
