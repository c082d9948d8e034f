import system { FakeLog, FakeStdout }

test "every audit finds all the money, before the crash and after it" {
  var stdout = FakeStdout.new()
  code = with Console = edit stdout, Log = FakeLog.new() { main() }
  expect code == 0

  output = stdout.out.utf8_lossy()
  totals = output.lines().filter(line => line.contains(" held + "))
  expect totals.size == 3
  expect totals.all(line => line.ends_with("= $3000") and not line.contains("$0 in flight"))
  expect output.contains("audit 2 is waiting for")
}
