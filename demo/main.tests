import system { FakeLog, FakeStdout }

test "the demo finds both delays, and ends on its target" {
  var stdout = FakeStdout.new()
  code = with Console = edit stdout, Log = FakeLog.new() { main() }
  expect code == 0

  text = stdout.out.utf8_lossy()
  expect text.contains("    30        240s      240s")
  expect text.contains("   150        120s      120s     0.00    58%  50.0")
}
