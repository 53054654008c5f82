import system { FakeLog, FakeStdout }

test "the summary gets through, and the gossip doesn't" {
  var stdout = FakeStdout.new()
  code = with Console = edit stdout, Log = FakeLog.new() { main() }
  printed = stdout.out.utf8_lossy()
  expect code == 0 and printed.starts_with("The layers need [4, 6, 9, 16] of 16 packets.\n")
  expect printed.contains(summary) and not printed.contains(gossip)
}
