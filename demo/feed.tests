import system { FakeLog, FakeStdout }

test "the peer gets the rest of the update that it began, and then the newest ones" {
  var stdout = FakeStdout.new()
  code = with Console = edit stdout, Log = FakeLog.new() { main() }
  expect code == 0
  expect stdout.out.utf8_lossy() == "missed 3, and still to send: e 101;price 105;price 106;\n"
}
