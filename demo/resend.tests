import fake_net
import system { FakeLog, FakeStdout }

test "only the reply that the peer can't have any of is resent" with fake_net {
  var stdout = FakeStdout.new()
  code = with Console = edit stdout, Log = FakeLog.new() { main() }
  expect code == 0
  expect stdout.out.utf8_lossy().lines() == [
    "reply 0: sent",
    "reply 1: the peer may have 1000 bytes",
    "reply 2: the peer may have 200 bytes",
    "reply 3: sent on the new connection",
    "hung up, and the peer got 1003 bytes",
  ]
}

// Returns the lines that `resend` prints, and the tags and bytes that it queues.
fn outcome_of(
  take lost: Queue<Frozen<Text>>,
  replies: [Frozen<Text>],
) -> (List<Text>, List<Int>, Text) {
  var stdout = FakeStdout.new()
  var queue = with Console = edit stdout { resend(take lost, replies) }
  bytes = queue.slices(99, slices => concat(slices).utf8_lossy())
  lines = stdout.out.utf8_lossy().lines().map(line => Text(line))
  (lines, queue.close_with_receipts().1.map(receipt => receipt.tag), bytes)
}

test "a marker that's still waiting isn't taken for a reply" {
  replies: List<Frozen<Text>> = ["a", "b"].map(letter => Frozen.of(letter.repeat(1000)))
  var lost = Queue<Frozen<Text>>.new()
  for tag, reply in replies {
    lost.add(reply)
    lost.finish_tagged(tag)
  }

  lost.finish_tagged(-1)
  lost.write(16, _ => 1000)
  (lines, tags, bytes) = outcome_of(lost, replies)
  expect lines == ["reply 0: sent"] and tags == [1] and bytes == "b".repeat(1000)
}
