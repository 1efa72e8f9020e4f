fn calibrated(pace: Pace) -> Learner {
  var learner = Learner.new()
  for _ in 0..calibration_reports { learner.observe(pace) }
  learner
}

test "the first pace is the median of the first 31 reports" (samples: [u16; 31]) {
  var learner = Learner.new()
  for sample in samples {
    expect learner.baseline() is none
    learner.observe(F64(sample))
  }

  expect learner.baseline()?.pace == F64(samples.sorted()[15])
}

test "one wild report moves the pace by only 1/256" {
  (sample, expected) = each((1e12, 64.25), (1e-12, 63.75))
  var learner = calibrated(64.0)
  learner.observe(sample)
  expect learner.baseline()?.pace == 64.0
  learner.accept(max_drift: none)
  expect learner.baseline()?.pace == expected
}

test "however many reports are learned at once, the pace doesn't pass them" {
  sample = each(32.0, 60.0, 63.9, 64.1, 68.0, 128.0)
  var learner = calibrated(64.0)
  for _ in 0..each(1..=32) { learner.observe(sample) }
  learner.accept(max_drift: none)
  expect learner.baseline()?.pace is some(pace) and min(sample, 64.0) < pace < max(sample, 64.0)
}

test "rejected reports leave no trace" {
  var learner = calibrated(64.0)
  for _ in 0..5 { learner.observe(200.0) }
  learner.reject(pause: 0s)
  for _ in 0..confirming_tests { learner.accept(max_drift: none) }
  expect learner.baseline()?.pace == 64.0
}

test "after a rejection, eight tests have to pass before one is learned" {
  var learner = calibrated(64.0)
  learner.reject(pause: 0s)
  for _ in 0..9 {
    expect learner.baseline()?.pace == 64.0
    learner.observe(72.0)
    learner.accept(max_drift: none)
  }

  expect learner.baseline()?.pace == 64.25
}

test "a pace that was learned under contention gives way to the true one" {
  var learner = calibrated(300.0)
  for _ in 0..200 {
    for _ in 0..3 { learner.observe(100.0) }
    learner.accept(max_drift: none)
  }

  expect learner.baseline()?.pace is some(pace) and (pace - 100.0).abs() < 0.01
}

test "the scatter comes from quick reports, and not from slow ones" {
  (sample, expected) = each((32.0, 1.5 / 64.0), (640.0, 0.0))
  var learner = calibrated(64.0)
  learner.observe(sample)
  learner.accept(max_drift: none)
  expect learner.baseline()?.scatter == expected
}

expect Baseline { pace: 100.0, scatter: 0.125 }.slow_above(20) == 120.0
expect Baseline { pace: 100.0, scatter: 0.5 }.slow_above(20) == 150.0
