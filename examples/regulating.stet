import polite { Regulator }
import tasks

pub fn rebuild_index(batches: Int, index_batch: fn(Int) -> Size) {
  var regulator = Regulator.new(Clock.monotonic())
  for batch in 0..batches {
    documents = index_batch(batch)
    verdict = regulator.report(documents, Clock.monotonic()) else continue
    if verdict.decision is :suspend(pause) {
      Log.line("{verdict.evidence.slow_reports} slow reports, so pausing for {pause}")
      if tasks.sleep(pause) != :woke { return }  // The task was canceled.
      regulator.resume(Clock.monotonic())
    }
  }
}
