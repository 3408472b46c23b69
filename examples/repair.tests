import system { FakeLog, FakeStdout }

test "the example prints the wires and the data" {
  var stdout = FakeStdout.new()
  code = with Console = edit stdout, Log = FakeLog.new() { main() }
  expect code == 0
  expect stdout.out.utf8_lossy().lines() == ["row 1, column 5", "12 34 56 78"]
}
