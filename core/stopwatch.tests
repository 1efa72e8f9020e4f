fn at(time: Duration) -> MonotonicTime { MonotonicTime.distant_past() + time }

test "a lap leaves out the time that it was stopped, even past the end of the pause" {
  var watch = Stopwatch.new(at(0s))
  watch.advance(at(2s))
  watch.stop(10s)
  watch.advance(at(1h))
  watch.start()
  watch.advance(at(1h + 3s))
  expect watch.lap() == 5s
  expect watch.lap() == 0s
}

test "a second stop doesn't shorten the first" {
  var watch = Stopwatch.new(at(0s))
  watch.stop(10s)
  watch.advance(at(1s))
  watch.stop(0s)
  expect watch.stopped_until == at(10s)
}
