import system { FakeLog, FakeStdout }

test "four workers arrive, and the fifth is reported" {
  var stdout = FakeStdout.new()
  code = with Console = edit stdout, Log = FakeLog.new() { main() }
  printed = stdout.out.utf8_lossy()
  expect code == 0
  expect ["A", "B", "C", "D"].all(name => printed.count("{name} has arrived") == 1)
  expect printed.count("stuck") == 1 and printed.contains("tick 20: E is stuck")
}
