import system { FakeLog, FakeStdout }

test "only the sessions that have ended are swept away" {
  var stdout = FakeStdout.new()
  with Console = edit stdout, Log = FakeLog.new() { main() }
  expect stdout.out.utf8_lossy().lines() == [
    "49500 of 50000 sessions expired",
    "the last of them ended at 99",
    "the arrays went from 629 KB to 10 KB",
    "exported 200 sessions",
    "exported 200 sessions",
    "exported 100 sessions",
  ]
}
