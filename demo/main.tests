import system { FakeLog, FakeStdout }

test "the demo gets its picture back, and names the wires" {
  var stdout = FakeStdout.new()
  code = with Console = edit stdout, Log = FakeLog.new() { main() }
  expect code == 0

  (_, after) =
    stdout.out.utf8_lossy().cut_text("blames row 2, row 5, column 10, and returns the data:\n")
  lines = (after else panic("the wires weren't named")).lines()
  for row, expected in picture { expect lines[row][2..34] == expected }
  expect lines.last() == "With four rows broken, the grid has more damage than the code can repair."
}
