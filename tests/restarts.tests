// Storing baselines, and starting a later run from them.
import bytes { Bytes }
import codec
import json { Json }
import polite { Baseline, Baselines, InvalidBaseline, Policy, Regulator }
import ./task { Task, baseline_10ms, start }

test "a saved baseline finds contention that's there from the start" {
  var task = Task.with_baseline(Task.calibrated().saved())
  expect task.next_decisions(1, 30ms) == [:suspend(1s)]
}

test "a saved baseline keeps its scatter, and the caller's policy applies to it" {
  (tolerance_percent, slow_above) = each((10, 15_000.0), (80, 18_000.0))
  saved = Baseline { pace: 10_000.0, scatter: 0.5 }
  rules = Policy { tolerance_percent, normal_level: 0.3 }
  var task = Task.with_baseline(saved, rules)
  expect task.regulator.baseline() == saved and task.regulator.policy == rules
  evidence = task.next_verdict(14ms).evidence
  expect evidence.normal_reports == 2 and evidence.slow_above == slow_above
}

test "a damaged baseline is refused" {
  bad = each(-1.0, F64.infinity(), 0.0 / 0.0)
  (pace, scatter) = each((bad, 0.0), (1.0, bad), (0.0, 0.0))
  expect Regulator.with_baseline(start, Baseline { pace, scatter }) fails InvalidBaseline {}
}

test "counts that no run could have saved are refused" {
  (paused, normal_in_a_row) = each((-1s, 0), (-1us, 9), (0s, -1), (0s, 10), (1us, 9))
  stored = Baseline { ..baseline_10ms, paused, normal_in_a_row }
  expect Task.with_baseline(stored) fails InvalidBaseline {}
}

// Works at 20 ms a unit, and returns the pauses. The night may end during the last of them.
fn work_a_night(edit task: Task) -> List<Duration> {
  morning = task.now + 6h
  var pauses = List<Duration>()
  while task.now < morning {
    :suspend(pause) = (task.report(20ms) else continue).decision else continue
    pauses.push(pause)
    if task.now + pause >= morning { break }
    task.resume_after(pause)
  }

  pauses
}

test "a nightly job whose work has become slower gives up its pace on the second night" {
  var first = Task.from_10ms()
  expect work_a_night(edit first).size == 342 and first.regulator.suspended_until() is not none
  expect first.saved().paused == 21_567s

  var second = Task.with_baseline(first.saved())
  pauses = work_a_night(edit second)
  expect pauses.size == 119 and pauses[..2] == [1s, 2s]
  expect second.saved().pace == 20_000.0
}

const impatient = Policy { relearn_after: 4s }

// Returns a run that has earned pauses of 1 s and 2 s, and then this many normal verdicts.
fn doubtful_task(normal_verdicts: Size) -> Task {
  var task = Task.from_10ms(impatient)
  expect task.next_decisions(2, 30ms) == [:suspend(1s), :suspend(2s)]
  expect task.next_decisions(normal_verdicts, 10ms).all(decision => decision == :normal)
  task
}

test "it takes nine normal verdicts in a row to keep a pace, whichever runs they fall in" {
  (before, after, is_kept) = each((0, 8, false), (0, 9, true), (5, 3, false), (5, 4, true))
  var task = Task.with_baseline(doubtful_task(before).saved(), impatient)
  expect task.next_decisions(after, 10ms).all(decision => decision == :normal)
  expect task.next_decisions(1, 30ms) == [:suspend(1s)]
  expect (task.regulator.baseline() is not none) == is_kept
}

test "a run that starts beyond its own limit gives up the pace at its first pause" {
  var task = Task.with_baseline(doubtful_task(0).saved(), Policy { relearn_after: 2s })
  expect task.saved().pace == 10_000.0 and task.saved().paused == 3s
  _ = task.next_decisions(each(0, 8), 10ms)
  expect task.next_decisions(1, 30ms) == [:suspend(1s)] and task.regulator.baseline() is none
}

test "a run that starts from a pace and scatter alone counts from zero" {
  Baseline { pace, scatter, .. } = doubtful_task(0).saved()
  var task = Task.with_baseline(Baseline { pace, scatter }, Policy { relearn_after: 2s })
  expect task.next_decisions(1, 30ms) == [:suspend(1s)] and task.regulator.baseline() is not none
  expect task.next_decisions(1, 30ms) == [:suspend(2s)] and task.regulator.baseline() is none
}

data Stored { baseline: Baseline }
Stored is Json, Bytes

test "a caller can store a baseline as JSON or bytes" {
  stored = Stored { baseline: Baseline { ..doubtful_task(5).saved(), paused: 8h - 1us } }
  expect json.decode<Stored>(json.encode(stored)) == stored
  expect bytes.try_decode<Stored>(bytes.encode(stored)) == stored
}

test "a record that has only a pace and scatter can still be read" {
  stored = Stored { baseline: Baseline { pace: 10_000.0, scatter: 0.5 } }
  expect json.decode<Stored>(`{"baseline":{"pace":10000,"scatter":0.5}}`) == stored
  written = codec.from_hex("81ba7582b922f669e2000000000088c340e2000000000000e03f")
  expect bytes.try_decode<Stored>(written else panic("it's hex")) == stored
}

data StoredKinds { baselines: Baselines }
StoredKinds is Json, Bytes

test "a caller can store all the baselines as JSON or bytes" {
  stored = StoredKinds {
    baselines: [none, Baseline { pace: 20_000.0, scatter: 0.0 }, none, baseline_10ms],
  }

  expect json.decode<StoredKinds>(json.encode(stored)) == stored
  expect bytes.try_decode<StoredKinds>(bytes.encode(stored)) == stored
}
