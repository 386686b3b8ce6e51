import system { FakeLog, FakeStdout }

test "the tablet shrinks to its records, and loses none of them" {
  var stdout = FakeStdout.new()
  code = with Console = edit stdout, Log = FakeLog.new() { main() }
  expect code == 0
  printed = stdout.out.utf8_lossy()
  expect printed.contains("       400  ")
  expect printed.ends_with("400 of 400 records read back as they were last saved.\n")
}
