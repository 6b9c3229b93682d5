import fake_net
import system { FakeLog, FakeStdout }

test "only the reply that the peer can't have any of is resent" with fake_net {
  var stdout = FakeStdout.new()
  code = with Console = edit stdout, Log = FakeLog.new() { main() }
  expect code == 0
  expect stdout.out.utf8_lossy().lines() == [
    "reply 0: sent",
    "reply 1: the peer may have 1000 bytes",
    "reply 2: the peer may have 200 bytes",
    "reply 3: sent on the new connection",
    "hung up, and the peer got 1003 bytes",
  ]
}
