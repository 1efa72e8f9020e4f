// Runs README.md's examples. Each is a file in examples/, and the first test keeps the two alike.
import json { Json }
import polite { Baseline, Policy }
import sim
import system { FakeDisk, FakeLog, FakeStdout }
import tasks
import ../examples/kinds
import ../examples/phases
import ../examples/regulating
import ../examples/saving
import ../examples/time_saved

const readme: [u8] = embed "../README.md"
const example_files = embed "../examples/"

with Log = FakeLog.new(), Fs, Disk, FileInfo, FileControl = FakeDisk.new()

test "README.md prints each example just as it's tested, and no others" {
  blocks = readme.utf8_lossy().split_text("```stet\n").list()
  printed = blocks[1..].map(block => block.cut_text("```").0.replace("office/polite", "polite"))
  tested = example_files.map(((_, source)) => source.utf8_lossy())
  expect printed.sorted() == tested.sorted()
}

test "the kernel's examples print what their comments say" {
  var stdout = FakeStdout.new()
  with Console = edit stdout {
    expect time_saved.main() == 0
    expect phases.main() == 0
  }

  expect stdout.out.utf8_lossy().ends_with("saved 9.79s\nsaved 44.73s\n")
}

const file: Path = "pace.json"
const usual = Baseline { pace: 10_000.0, scatter: 0.0 }

data Record { baseline: Baseline? }
Record is Json

fn store(baseline: Baseline) { Fs.write_file("pace.json", json.encode(Record { baseline })) }

fn stored() -> Baseline? { json.decode<Record>(Fs.files["pace.json"]).baseline }

// Indexes one document.
fn work_for(time: Duration) -> Size {
  _ = tasks.sleep(time)
  1
}

test "the first example sits out its pauses" {
  sim.set_max_delay(0ms)
  start = Clock.monotonic()
  regulating.rebuild_index(41, batch => work_for(if batch < 31 { 10ms } else { 20ms }))
  expect Clock.monotonic() - start == 310ms + 200ms + 1s + 2s
}

test "what's saved is restored, and a none discards it" {
  store(usual)
  var regulator = saving.restore(file, Policy {})
  expect regulator.baseline() == usual
  regulator.relearn()
  saving.save(file, regulator)
  expect saving.restore(file, Policy {}).baseline() is none
}

test "a run of the example with kinds saves its pauses" {
  sim.set_max_delay(0ms)
  store(usual)
  kinds.rebuild_index(file, [0; 10], _ => work_for(20ms))
  expect stored() == Baseline { ..usual, paused: 3s, normal_in_a_row: 0 }
}
