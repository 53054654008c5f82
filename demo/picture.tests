import system { FakeLog, FakeStdout }

test "three layers get through, and the picture isn't called complete" {
  var stdout = FakeStdout.new()
  code = with Console = edit stdout, Log = FakeLog.new() { main() }
  printed = stdout.out.utf8_lossy()
  expect code == 0
  expect printed.starts_with(
    "Sending every layer is worth 50 of 100.\nLeaving out 2 is worth 87.\n"
  )
  expect printed.ends_with("restored 3 layers.\nThe picture was cut short, with 2 left out.\n")
}
