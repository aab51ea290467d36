import system { FakeLog, FakeStdout }

test "the tellers lose no money" {
  var stdout = FakeStdout.new()
  code = with Console = edit stdout, Log = FakeLog.new() { main() }
  expect code == 0
  expect stdout.out.utf8_lossy().lines() == [
    "20000 accounts hold 2000000 in all",
    "the bonus account has 4000",
    "one shard has become 8",
  ]
}
