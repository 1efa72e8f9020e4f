// Runs README.md's examples. Each is a file in examples/, and the first test keeps the two alike.
import io
import json { Json }
import polite { Baseline, Regulator }
import sim
import system { FakeDisk, FakeLog, FakeStdout }
import tasks
import ../examples/kinds
import ../examples/phases
import ../examples/regulating
import ../examples/saving
import ../examples/time_saved
import ./task { baseline_10ms, start }

const readme: [u8] = embed "../README.md"
const example_files = embed "../examples/"

with Log = FakeLog.new(), Fs, Disk, FileInfo, FileControl = FakeDisk.new()

test "README.md prints each example just as it's tested, and no others" {
  blocks = readme.utf8_lossy().split_text("```stet\n").list()
  printed = blocks[1..].map(block => block.cut_text("```").0.replace("office/polite", "polite"))
  tested = example_files.map(((_, source)) => source.utf8_lossy())
  expect printed.sorted() == tested.sorted()
}

test "the first example prints what README.md shows" {
  sim.set_max_delay(0ms)
  var stdout = FakeStdout.new()
  with Console = edit stdout { expect regulating.main() == 0 }
  [_, block] = readme.utf8_lossy().split_text("```text\n").list() else panic("it shows one output")
  expect stdout.out.utf8_lossy() == block.cut_text("```").0
}

test "the kernel's examples print what their comments say" {
  var stdout = FakeStdout.new()
  with Console = edit stdout {
    expect time_saved.main() == 0
    expect phases.main() == 0
  }

  expect stdout.out.utf8_lossy().ends_with("saved 9.79s\nsaved 44.73s\n")
}

const file: Path = "pace.json"

data Record { baseline: Baseline? }
Record is Json

fn store(baseline: Baseline) { Fs.write_file("pace.json", json.encode(Record { baseline })) }

fn stored() -> Baseline? { json.decode<Record>(Fs.files["pace.json"]).baseline }

// Indexes one document.
fn work_for(time: Duration) -> Size {
  _ = tasks.sleep(time)
  1
}

test "the first example sits out its pauses" with Console = FakeStdout.new() {
  sim.set_max_delay(0ms)
  began = Clock.monotonic()
  regulating.rebuild_index(41, batch => work_for(if batch < 31 { 10ms } else { 20ms }))
  expect Clock.monotonic() - began == 310ms + 200ms + 1s + 2s
}

// The examples that save to a file.
type Example = saving | kinds

// Runs a task whose steps are all of kind 0.
fn Example.run(self, steps: Size, step: fn() -> Size, path: Path = file) {
  match self {
    :saving => saving.rebuild_index(path, steps, _ => step())
    :kinds => kinds.rebuild_index(path, List.filled(steps, 0), _ => step())
  }
}

test "a run that finishes saves the pace that it learned, and the next adds its pauses" {
  sim.set_max_delay(0ms)
  example = each(Example.all)
  example.run(31, () => work_for(10ms))
  expect stored() == baseline_10ms
  example.run(10, () => work_for(20ms))
  expect stored() == Baseline { ..baseline_10ms, paused: 3s, normal_in_a_row: 0 }
}

test "a run that finishes discards a pace that it gave up" {
  sim.set_max_delay(0ms)
  store(Baseline { ..baseline_10ms, paused: 28_799s, normal_in_a_row: 0 })
  each(Example.all).run(10, () => work_for(20ms))
  expect stored() is none
}

type Stop = cancel | deadline

fn Stop.after<E>(self, time: Duration, task: fn() fails E) fails E {
  match self {
    :cancel => tasks.cancel_when(task, () => { _ = tasks.sleep(time) })
    :deadline => _ = tasks.within(time, task)
  }
}

test "a run that's stopped in a pause or in a step saves its pauses, and starts no further step" {
  sim.set_max_delay(0ms)
  (example, stop) = (each(Example.all), each(Stop.all))
  (time, steps, paused) = each((5s, 15, 7s), (1150ms, 8, 1s))
  store(baseline_10ms)
  var started = 0
  stop.after(time, () => example.run(1000, () => {
    started += 1
    work_for(20ms)
  }))

  expect stored() == Baseline { ..baseline_10ms, paused, normal_in_a_row: 0 }
  expect started == steps
}

test "a run that's stopped discards a pace that it gave up" {
  sim.set_max_delay(0ms)
  (example, stop) = (each(Example.all), each(Stop.all))
  store(Baseline { ..baseline_10ms, paused: 28_799s, normal_in_a_row: 0 })
  stop.after(500ms, () => example.run(1000, () => work_for(20ms)))
  expect stored() is none
}

test "a save that fails is reported with its own reason, whether or not the run was stopped" {
  (example, stop, time) = (each(Example.all), each(Stop.all), each(500ms, 1h))
  expect stop.after(
    time,
    () => example.run(100, () => work_for(20ms), "absent/pace.json"),
  ) fails io.Error { reason: :missing, .. }
}

type StepMs = Int where 0 <= it <= 30
type RunMs = Int where 0 <= it <= 4000

// A step that's stubborn runs to its end, even if its task is stopped.
data Step { ms: StepMs, is_stubborn: Bool }

fn Step.run(self) -> Size {
  if @is_stubborn {
    tasks.uncanceled(forever, () => work_for(@ms * 1ms))
  } else {
    work_for(@ms * 1ms)
  }
}

// Returns how many steps begin before `end`, and what's known after those that are over by then.
fn run_until(end: Duration, saved: Baseline, steps: [Step]) -> (Int, Baseline?) {
  var regulator = Regulator.with_baseline(start, saved), now = start, begun = 0
  for step in steps {
    if now >= start + end { break }
    if regulator.suspended_until() is not none { regulator.resume(now) }
    begun += 1
    now += step.ms * 1ms
    if now >= start + end { break }
    _ = regulator.report(1, now)
    now = regulator.suspended_until() else now
  }

  (begun, regulator.baseline())
}

test "whenever a run is stopped, it begins no more steps, and saves what its whole ones showed" (
  stints: List<(Step, u8)>,
  end_ms: RunMs,
) {
  sim.set_max_delay(0ms)
  (example, stop) = (each(Example.all), each(Stop.all))
  (paused, normal_in_a_row) = each((0s, 9), (5s, 8), (28_798s, 0))
  saved = Baseline { ..baseline_10ms, paused, normal_in_a_row }
  steps = stints.flat_map(((step, count)) => List.filled(count % 16, step))

  // The half keeps the stop from tying with the end of a step, when either could come first.
  end = end_ms * 1ms + 500us
  store(saved)
  var begun = 0
  stop.after(end, () => example.run(steps.size, () => {
    begun += 1
    steps[begun - 1].run()
  }))

  expect (begun, stored()) == run_until(end, saved, steps)
}

test "a run that's stopped long before its step ends still saves" {
  sim.set_max_delay(0ms)
  (example, stop) = (each(Example.all), each(Stop.all))
  store(baseline_10ms)
  var begun = 0
  stop.after(2s, () => example.run(1000, () => {
    begun += 1
    tasks.uncanceled(forever, () => work_for(if begun <= 5 { 20ms } else { 1h }))
  }))

  expect begun == 6 and stored() == Baseline { ..baseline_10ms, paused: 1s, normal_in_a_row: 0 }
}

// The disk takes time here, so some of these stops come while the file is being read or written.
test "a stop never fails a run, even if it comes before the first step or after the last" {
  (example, stop, end) = (each(Example.all), each(Stop.all), each(0..40) * 1ms)
  store(baseline_10ms)
  stop.after(end, () => example.run(1, () => {
    expect not tasks.is_canceled()
    work_for(10ms)
  }))

  expect stored() == baseline_10ms
}

test "the first example begins no batch once it's stopped" with Console = FakeStdout.new() {
  sim.set_max_delay(0ms)
  (end, batches) = each((15ms, 2), (500ms, 36))
  var begun = 0
  each(Stop.all).after(end, () => regulating.rebuild_index(1000, batch => {
    begun += 1
    work_for(if batch < 31 { 10ms } else { 20ms })
  }))

  expect begun == batches
}
