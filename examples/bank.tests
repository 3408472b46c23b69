import system { FakeLog, FakeStdout }

test "the example's bank outlives three wires" {
  var stdout = FakeStdout.new()
  code = with Console = edit stdout, Log = FakeLog.new() { main() }
  expect code == 0
  expect stdout.out.utf8_lossy().lines()
    == ["12 34 56 78, new: row 1", "12 34 56 78, new: column 5", "12 34 56 78, new: column 0"]
}
