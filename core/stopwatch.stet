// Counts the time that a task spends running, and none of the time that it spends suspended.

pub type Stopwatch {
  // The running time since the last lap.
  pub readonly counted: Duration,
  // The latest time that it was told.
  pub readonly latest: MonotonicTime,
  // While it's stopped, the earliest time at which it may start again.
  pub readonly stopped_until: MonotonicTime?,
}
  claim @counted >= 0s

pub fn Stopwatch.new(now: MonotonicTime) -> Stopwatch {
  Stopwatch { counted: 0s, latest: now, stopped_until: none }
}

pub fn Stopwatch.advance(edit self, now: MonotonicTime) {
  require now >= @latest

  if @stopped_until is none { @counted += now - @latest }
  @latest = now
}

// Stops it for at least `pause`. A stop that's already in force is never shortened.
pub fn Stopwatch.stop(edit self, pause: Duration) {
  until = @latest + pause
  @stopped_until = max(until, @stopped_until else until)
}

pub fn Stopwatch.start(edit self) { @stopped_until = none }

// Returns the time counted, and counts from zero again.
pub fn Stopwatch.lap(edit self) -> Duration { replace(edit @counted, 0s) }
