import system { FakeLog, FakeStdout }

test "the demo finds the peak, and is stopped by the cliff" {
  var stdout = FakeStdout.new()
  code = with Console = edit stdout, Log = FakeLog.new() { main() }
  expect code == 0

  printed = stdout.out.utf8_lossy()
  expect printed.contains("Use batches of 60, for 895 to 903 a second.\nOne with a cliff")
  expect printed.ends_with("setting 0 read [93, 650], and setting 5 read [216, 899].\n")
}
