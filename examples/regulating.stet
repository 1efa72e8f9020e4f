import polite { Regulator }
import tasks

pub fn rebuild_index(batches: Int, index_batch: fn(Int) -> Size) {
  var regulator = Regulator.new(Clock.monotonic())
  for batch in 0..batches {
    if not tasks.yield_now() { return }  // The task was canceled, or is past its deadline.
    documents = index_batch(batch)
    if tasks.is_canceled() { return }  // Work that was cut short says nothing about the pace.
    verdict = regulator.report(documents, Clock.monotonic()) else continue
    if verdict.decision is :suspend(pause) {
      Console.print("{verdict.evidence.slow_reports} slow reports, so pausing for {pause}")
      if tasks.sleep(pause) != :woke { return }
      regulator.resume(Clock.monotonic())
    }
  }
}

fn main() {
  // Each batch stands for one document. From the 32nd on, a search makes them ten times as slow.
  rebuild_index(44, batch => {
    _ = tasks.sleep(if batch < 31 { 10ms } else { 100ms })
    1
  })
}
