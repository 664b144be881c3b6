import system { FakeLog, FakeStdout }

test "the demo rolls back after db3 fails its verification" {
  var stdout = FakeStdout.new()
  code = with Console = edit stdout, Log = FakeLog.new() { main() }
  expect code == 0
  text = stdout.out.utf8_lossy()
  expect text.contains("verify db3 on 16: failed\ndrain db3: succeeded\nupdate db3 to 15")
  expect text.ends_with("The end: rolled back\n")
}
