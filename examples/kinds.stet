import io
import json { Json }
import polite { Baseline, Kind, Regulator }
import tasks

const scanning: Kind = 0
const merging: Kind = 1

// `baseline` keeps its name from the record above, so that one that's already stored is kind 0's.
data Record { baseline: Baseline? = none, merge_baseline: Baseline? = none }
Record is Json { is_saved = true }

pub fn rebuild_index(file: Path, steps: [Kind], run_step: fn(Kind) -> Size) {
  stored = tasks.uncanceled(forever, () => {
    if io.exists(file) { json.decode<Record>(io.read(file)) } else { Record {} }
  })

  var regulator = Regulator.with_baselines(Clock.monotonic(), [
    stored.baseline,
    stored.merge_baseline,
    none,
    none,
  ])

  for kind in steps {
    if not tasks.yield_now() { break }  // The task was canceled, or is past its deadline.
    documents = run_step(kind)
    if tasks.is_canceled() { break }  // Work that was cut short says nothing about the pace.
    verdict = regulator.report(documents, Clock.monotonic(), kind) else continue
    if verdict.decision is :suspend(pause) {
      Log.line("kind {verdict.evidence.kind} is slow, so pausing for {pause}")
      if tasks.sleep(pause) != :woke { break }
      regulator.resume(Clock.monotonic())
    }
  }

  // A none is written too, which discards that kind's old baseline.
  record = Record {
    baseline: regulator.baseline(scanning),
    merge_baseline: regulator.baseline(merging),
  }

  // A task that has been stopped can't otherwise use files.
  tasks.uncanceled(forever, () => io.save(file, json.encode(record)))
}
