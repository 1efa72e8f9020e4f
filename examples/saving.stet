import io
import json { Json }
import polite { Baseline, Policy, Regulator }
import tasks

data Record { baseline: Baseline? }
Record is Json { is_saved = true }

fn restore(file: Path, rules: Policy) -> Regulator {
  if io.exists(file) and json.decode<Record>(io.read(file)).baseline is some(saved) {
    return Regulator.with_baseline(Clock.monotonic(), saved, rules)
  }

  Regulator.new(Clock.monotonic(), rules)
}

fn save(file: Path, regulator: Regulator) {
  // A none is written too, which discards the old baseline.
  io.save(file, json.encode(Record { baseline: regulator.baseline() }))
}

pub fn rebuild_index(file: Path, batches: Int, index_batch: fn(Int) -> Size) {
  var regulator = restore(file, Policy {})
  for batch in 0..batches {
    documents = index_batch(batch)
    verdict = regulator.report(documents, Clock.monotonic()) else continue
    if verdict.decision is :suspend(pause) {
      if tasks.sleep(pause) != :woke { break }  // The task was canceled.
      regulator.resume(Clock.monotonic())
    }
  }

  save(file, regulator)
}
