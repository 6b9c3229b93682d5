import fake_net
import system { FakeLog, FakeStdout }

test "only the reply that the peer can't have any of is resent" with fake_net {
  var stdout = FakeStdout.new()
  code = with Console = edit stdout, Log = FakeLog.new() { main() }
  expect code == 0
  expect stdout.out.utf8_lossy().lines() == [
    "reply 0: sent",
    "reply 1: the peer may have 1000 bytes",
    "reply 2: the peer may have 200 bytes",
    "reply 3: sent on the new connection",
    "hung up, and the peer got 1003 bytes",
  ]
}

// Returns the lines that `resend` prints, and the tags and bytes that it queues.
fn outcome_of(
  take lost: Queue<Frozen<Text>>,
  replies: [Frozen<Text>],
) -> (List<Text>, List<Int>, Text) {
  var stdout = FakeStdout.new()
  var queue = with Console = edit stdout { resend(take lost, replies) }
  bytes = queue.slices(queue.size, slices => concat(slices).utf8_lossy())
  lines = stdout.out.utf8_lossy().lines().map(line => Text(line))
  (lines, queue.close_with_receipts().1.map(receipt => receipt.tag), bytes)
}

test "a marker that's still waiting isn't taken for a reply" {
  replies: List<Frozen<Text>> = ["a", "b"].map(letter => Frozen.of(letter.repeat(1000)))
  var lost = Queue<Frozen<Text>>.new()
  for tag, reply in replies {
    lost.add(reply)
    lost.finish_tagged(tag)
  }

  lost.finish_tagged(-1)
  lost.write(16, _ => 1000)
  (lines, tags, bytes) = outcome_of(lost, replies)
  expect lines == ["reply 0: sent"] and tags == [1] and bytes == "b".repeat(1000)
}

type Small = Int where 0 <= it <= 9

// A marker's tag can be anything, even a reply's.
type Queued = reply | canceled_reply | marker(Int) | untagged

test "just the replies that the peer has none of are resent" (
  messages: List<Queued>,
  accepted: Small,
  offered: Small,
) {
  var lost = Queue<Frozen<Text>>.new(), replies = List<Frozen<Text>>()

  // The tag of each reply that isn't canceled, and how many bytes come before it.
  var starts = List<(Int, Int)>()
  for message in messages {
    match message {
      :reply | :canceled_reply => {
        (tag, start) = (replies.size, lost.size)
        replies.push(Frozen.of("<{tag}>"))
        lost.add(replies[tag])
        id = lost.finish_tagged(tag)
        if message is :reply { starts.push((tag, start)) } else { expect lost.cancel(id) }
      }
      :marker(tag) => lost.finish_tagged(tag)
      :untagged => {
        lost.add_copy("ping")
        lost.finish()
      }
    }
  }

  reached = lost.write(99, _ => min(accepted, 3 * starts.size)) + offered
  lost.slices(99, offered, _ => {})
  safe = starts.filter(((_, start)) => start >= reached).map(((tag, _)) => tag)
  (lines, tags, bytes) = outcome_of(lost, replies)
  expect tags == safe and bytes == safe.map(tag => "<{tag}>").join("")

  // Each other reply is reported once, and nothing else is.
  expect lines.size == replies.size - safe.size
  for tag in 0..replies.size {
    expect safe.has(tag) or lines.any(line => line.starts_with("reply {tag}:"))
  }
}
