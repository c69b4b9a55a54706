import system { FakeLog, FakeStdout }

test "the picture is completed, and the sweep resumes at its far end" {
  var stdout = FakeStdout.new()
  code = with Console = edit stdout, Log = FakeLog.new() { main() }
  expect code == 0
  printed = stdout.out.utf8_lossy()
  expect printed.contains("After round 3, the worst gap is 0.0:\n  |........................|\n")
  expect printed.contains("Try [1, 0.03, 0.003], which leaves a gap of 0.52 decades.\n")
}
