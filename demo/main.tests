import system { FakeLog, FakeStdout }

test "the farm is seen, then remembered, and then found to be a barracks" {
  var stdout = FakeStdout.new()
  code = with Console = edit stdout, Log = FakeLog.new() { main() }
  expect code == 0

  // Each picture's fourth row has the building, after its border and 19 other cells.
  rows =
    stdout.out.utf8_lossy().lines().filter(line => line.starts_with("|")).map(line => copy line)
  expect [3, 13, 23].map(row => Char(rows[row][20])) == ['F', 'f', 'B']
}
