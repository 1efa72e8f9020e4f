import system { FakeLog, FakeStdout }

test "the demo shows its verdicts and the time saved" {
  var stdout = FakeStdout.new()
  code = with Console = edit stdout, Log = FakeLog.new() { main() }
  expect code == 0
  output = stdout.out.utf8_lossy()
  expect output.contains("20.1 s  suspend for 1s     5 slow, 0 normal, p = 0.031")
  expect output.ends_with("Foreground time saved: 23.4 s\n")
}
