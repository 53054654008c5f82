import system { FakeLog, FakeStdout }

test "the preview survives a fade that leaves 16 packets" {
  var stdout = FakeStdout.new()
  code = with Console = edit stdout, Log = FakeLog.new() { main() }
  expect code == 0
  expect stdout.out.utf8_lossy().lines() == [
    "Thresholds: [16, 49, 50, 51, 64], worth 95.9 of 100.",
    "16 packets restored a preview of 2000 bytes.",
  ]
}
