import system { FakeLog, FakeStdout }

test "the second reply is canceled, and all three bodies come back" {
  var stdout = FakeStdout.new()
  code = with Console = edit stdout, Log = FakeLog.new() { main() }
  expect code == 0
  expect stdout.out.utf8_lossy().lines() == [
    "offered [41, 5000, 41, 9000, 41, 2000], accepted 3000",
    "canceled the first reply: false",
    "canceled the second reply: true",
    "the body of 9000 bytes is free",
    "offered [2041, 41, 2000], accepted 3000",
    "the body of 5000 bytes is free",
    "offered [1082], accepted 1082",
    "the body of 2000 bytes is free",
  ]
}
