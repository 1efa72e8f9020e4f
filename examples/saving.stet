import io
import json { Json }
import polite { Baseline, Policy, Regulator }

data Record { baseline: Baseline? }
Record is Json { is_saved = true }

pub fn restore(file: Path, rules: Policy) -> Regulator {
  if io.exists(file) and json.decode<Record>(io.read(file)).baseline is some(saved) {
    return Regulator.with_baseline(Clock.monotonic(), saved, rules)
  }

  Regulator.new(Clock.monotonic(), rules)
}

pub fn save(file: Path, regulator: Regulator) {
  // A none is written too, which discards the old baseline.
  io.save(file, json.encode(Record { baseline: regulator.baseline() }))
}
