// A connection is lost while a write is under way. The receipts say which replies are safe to
// resend on a new one.
import gather { Queue }
import tasks
import ./connection { connect_to_self, hang_up, read_to_end }

// Each reply was queued on `lost` with its place in `replies` as its tag. Any other message is a
// marker or has no tag.
fn resend(take lost: Queue<Frozen<Text>>, replies: [Frozen<Text>]) -> Queue<Frozen<Text>> {
  var queue = Queue<Frozen<Text>>.new()
  (_, receipts) = lost.close_with_receipts()
  for receipt in receipts {
    // A marker has no bytes and isn't a reply, whatever its tag.
    if receipt.size == 0 { continue }
    match receipt.outcome {
      :sent | :canceled => Console.print("reply {receipt.tag}: {receipt.outcome}")
      :dropped(0, 0) => {
        queue.add(replies[receipt.tag])
        queue.finish_tagged(receipt.tag)
      }
      :dropped(sent, on_offer) => {
        Console.print("reply {receipt.tag}: the peer may have {sent + on_offer} bytes")
      }
    }
  }

  queue
}

fn main() {
  replies: List<Frozen<Text>> = ["a", "b", "c", "d"].map(letter => Frozen.of(letter.repeat(1000)))
  var lost = Queue<Frozen<Text>>.new()
  for tag, reply in replies {
    lost.add(reply)
    lost.finish_tagged(tag)
  }

  lost.finish_tagged(-1)  // This is a marker.

  // One write accepts 1,200 bytes, and the next never completes. Leave its offer open, since
  // `advance(0)` would say that the peer got none of it.
  lost.write(16, _ => 1200)
  lost.slices(16, 1000, _ => {})

  var queue = resend(lost, replies)
  (conn, peer) = connect_to_self()
  (_, received) = tasks.all(() => hang_up(edit queue, conn, "bye"), () => read_to_end(peer))
  while queue.next_receipt() is some(receipt) {
    Console.print("reply {receipt.tag}: {receipt.outcome} on the new connection")
  }

  Console.print("hung up, and the peer got {received.size} bytes")
}
