import system { FakeLog, FakeStdout }

test "the demo's trips come back from a few bytes each" {
  set_time_limit(120s)
  var stdout = FakeStdout.new()
  code = with Console = edit stdout, Log = FakeLog.new() { main() }
  expect code == 0

  printed = stdout.out.utf8_lossy()
  expect printed.contains("200 trips: 43896 bytes as lists, 777 encoded\n")
  expect printed.ends_with("Every trip came back.\n")
}
