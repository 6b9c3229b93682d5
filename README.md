# gather

This package is an outgoing byte queue, for a connection that accepts only some bytes at a time. You
build each message from pieces. The queue copies the short ones together, writes the long ones from
where they lie, resumes exactly where a partial write stopped, and gives each buffer back when it's
done with it. It can also cancel a message, tell you what became of one, and shed the oldest ones when
a peer falls behind.

Add it to your project with `stet add PATH/TO/THIS/FOLDER local/gather`.

## Sending messages
Add a message's pieces, and finish it. Then write until the queue is empty, and collect the buffers
that are free.

```stet
import local/gather { Queue }

fn main() {
  var queue = Queue<List<u8>>.new()
  body = List.filled(5000, u8('x'))

  queue.add_copy("HTTP/1.1 200 OK\r\nContent-Length: {body.size}\r\n\r\n")
  queue.add(take body)
  queue.finish()

  queue.add_copy("never mind")
  second = queue.finish()
  Console.print("canceled: {queue.cancel(second)}")

  while not queue.is_empty() {
    // Write the slices to your connection here, and return how many bytes it accepted.
    sent = queue.write(16, slices => min(slices.sum(slice => slice.size), 3000))
    Console.print("sent {sent}")
    while queue.next_free() is some(buffer) { Console.print("{buffer.size} bytes are free") }
  }
}
```

It prints this:

```text
canceled: true
sent 3000
sent 2041
5000 bytes are free
```

When a real socket accepts 0 bytes, wait until it has room before you write again. The code under
[Hanging up](#hanging-up) does that, and demo/ has longer examples.

| Call | What it does |
|-|-|
| `Queue<B>.new(options)` | It makes a queue for buffers of type B. The options are `copy_below` (512) and `chunk_size` (16 KiB). |
| `add_copy(bytes)` | It copies a piece of any size into the message that's being built. |
| `add(take buffer)` | It adds a buffer. One shorter than `copy_below` is copied, and the queue borrows any other. |
| `finish()`, `finish_tagged(tag)` | They end the message, so that it can be written, and return its id. A tagged one gets a receipt. |
| `write(max_slices, max_bytes, send)` | It offers slices to `send`, and advances by the count that `send` returns. `max_bytes` is optional. |
| `slices(max_slices, max_bytes, start)`, `advance(count)` | They are the two halves of `write`, for a write that completes later. |
| `cancel(id)` | It removes a message whose bytes are all waiting and not on offer, and returns whether it did. |
| `shed(limit)` | It cancels the oldest messages until at most `limit` bytes are waiting, and returns how many. |
| `status(id)` | It says where any message stands, however old. |
| `next_free()`, `next_receipt()` | They return the next free buffer or receipt, in the order that those arose. Call them until they return none. |
| `size`, `is_empty()` | They say how many bytes of finished messages are waiting. |
| `close()`, `close_with_receipts()` | They drop what's unwritten, and return every buffer that hasn't come back. Only the second returns the receipts too. |

A buffer can be a `List<u8>`, a `Text`, or a `Frozen` of either, which lets many queues send one body.
You can also give your own type the `Buffer` trait. Its `contents` is asked for at each write, so it
should be cheap, and it can't use ports. Keep its bytes in a List or a Box, since moving an array
copies it.

## Everyday rules
The queue doesn't check these for you.
- Write the `take` in `add(take body)`. Without it, Stet copies a body that you use again.
- If you fail halfway through building a message, its pieces are joined to the next one. To drop
  them, finish the message and cancel it, with `queue.cancel(queue.finish())`.
- Report each write's count before you start another, since the next one starts at the same byte.
- The queue has no limit, so slow your producer by its `size`, or shed.
- Use an id only with the queue that returned it. In another, it names a different message.
- Close the queue if you want your buffers or receipts. One that's just dropped reports none.

## Writes that complete later, or fail
Start such a write in `slices`, and call `advance` when it's done. You can add and cancel messages in
between.

```stet
queue.slices(16, slices => connection.start_write(slices))
queue.advance(accepted)
```

The slices only last as long as the closure, but their bytes are the *open offer* until you give a
possible count, by `advance` or a `write`. A message with a byte in it can't be canceled, so give up
an offer that you only looked at with `advance(0)`. If you take several offers, the longest is the
open one. `advance` fails with `BadCount` if its count is negative or beyond the open offer.

If a `write`'s `send` fails, or returns an impossible count, the write fails and nothing counts as
sent. Your peer may have some of those bytes, so they're left as an open offer. End it with `advance`
if you learn how many went. Otherwise close the queue, since `advance(0)` would say that none did.

## What became of a message
| `status(id)` | What it means |
|-|-|
| `:waiting` | A `cancel` would succeed now. |
| `:on_offer` | None of it is sent, and some is in the open offer. |
| `:partly_sent` | Some of it is sent and some isn't, whatever is on offer. |
| `:over` | It has no byte left to send, because it was sent, canceled or empty. |

A tagged message also gets one `Receipt`, with its `id`, `tag`, `size` and `outcome`. A tag is any
Int, and may repeat. The message's buffers are free by then, and the queue keeps the receipt until you
collect it.

| Outcome | When it arises |
|-|-|
| `:sent` | Its last byte counted as sent. One write's receipts are in the messages' order. |
| `:canceled` | It was canceled or shed. |
| `:dropped(sent, on_offer)` | You closed the queue when `sent` of its bytes were sent, and `on_offer` more were in the open offer. These come last, in the messages' order. |

A tagged message with no bytes is a *marker*. It can't be canceled. It's `:sent` as soon as no byte
of an earlier message is waiting, and its receipt follows theirs.

When a connection is lost, a reply whose two counts are 0 is safe to resend, as demo/resend.stet does:

```stet
// Each reply was queued on `lost` with its place in `replies` as its tag. Any other message is a
// marker or has no tag.
fn resend(take lost: Queue<Frozen<Text>>, replies: [Frozen<Text>]) -> Queue<Frozen<Text>> {
  var queue = Queue<Frozen<Text>>.new()
  (_, receipts) = lost.close_with_receipts()
  for receipt in receipts {
    // A marker has no bytes and isn't a reply, whatever its tag.
    if receipt.size == 0 { continue }
    match receipt.outcome {
      :sent | :canceled => Console.print("reply {receipt.tag}: {receipt.outcome}")
      :dropped(0, 0) => {
        queue.add(replies[receipt.tag])
        queue.finish_tagged(receipt.tag)
      }
      :dropped(sent, on_offer) => {
        Console.print("reply {receipt.tag}: the peer may have {sent + on_offer} bytes")
      }
    }
  }

  queue
}
```

## Shedding
If a new update is worth more than an old one, call `shed` after you queue each, as demo/feed.stet
does. It cancels whole messages, oldest first, just as `cancel` would, and stops as soon as `size` is
within the limit. The limit is 0 or more, and is for that call only.

- It passes over a message that's partly sent or in the open offer, so `size` can stay over the limit.
- It sheds the newest update too if the limit has no room for it. So allow for your largest one, and
  for what's being written.
- It leaves empty messages and a half-built one alone. So markers behind a stalled message take
  memory that `size` doesn't show and `shed` doesn't free. Five million took 175 MiB.

## Hanging up
`:sent` only means that your socket accepted the bytes, even for a marker. Stet's socket resets the
connection if you hang up after a write that was cut short, even if you've shed or canceled the rest.
It also does if you close it with input unread. Your peer then loses messages that were `:sent`, and
you see no error.

So end with a closing message, which makes the last write a whole one. Then shut down, read to the
end, and only then close. Unless the peer or the network fails, the peer gets every `:sent` message,
the closing one and a clean end.

```stet
import local/gather { Buffer, Queue }
import net { Conn }

pub data ConnectionLost {}

// Writes one slice without waiting, and returns how many bytes the socket accepted.
pub fn write_some<B: Buffer>(edit queue: Queue<B>, conn: Conn) -> Int {
  queue.write(1, slices => {
    :sent(count) = Net.write_some(conn, slices[0]) else fail ConnectionLost {}
    count
  })
}

// Sends what's waiting and then `goodbye`, and returns once it's safe to close the connection.
pub fn hang_up<B: Buffer>(edit queue: Queue<B>, conn: Conn, goodbye: [u8]) {
  require not goodbye.is_empty()

  _ = queue.cancel(queue.finish())  // This drops a half-built message, if there is one.
  queue.add_copy(goodbye)
  queue.finish()
  while not queue.is_empty() {
    if write_some(edit queue, conn) > 0 { continue }
    :ready(_) = Net.wait_for_any([], [conn.id()]) else fail ConnectionLost {}
  }

  Net.shutdown(conn)
  while conn.next() is not none {}
}
```

- Your protocol needs a message that the peer expects or ignores at the end. One byte is enough.
- Once it's queued, nothing may shed or cancel it, and no other code may write. It has to go by
  `Net.write_some`, since a few bytes sent by `Net.write` leave the earlier write unfinished.
- Report the count of any earlier write first. If you can't, treat the connection as lost.
- `hang_up` discards what the peer still sends, and waits for the peer to end its own side. Put it in
  `tasks.limit_waits` to bound that. If it fails or runs out of time, nothing is promised.
- Only a reply can tell you that the peer has acted on a message.
- This is for Stet's plain TCP sockets. For TLS or another kind of connection, follow its own rules.

## Speed and memory
Queuing and writing a short reply takes some tens of nanoseconds, however large its borrowed body is.
On average, no write, cancel or shed walks through the rest of the backlog, and `status` only
searches it.

But **one `shed` or `cancel` can take time in proportion to the whole backlog.** A canceled message
leaves a hole if an earlier one is still waiting, whether it was canceled by hand or shed behind a
stalled one. Once holes are half of the queue's memory, one call closes them all. With a million
100-byte updates kept, that takes roughly 30 to 100 ms. With no holes, the slowest call takes about
5 ms there, plus up to 500 ns for each message that it sheds. bench/README.md has more measurements.

A queue takes about 390 bytes, and keeps at most 256 more, once nothing is waiting or half built and
its buffers and receipts have come back. A stalled queue can give up spare memory too, so report a
write even if it accepts nothing.

## What's proved
These rules are proved for any series of calls.
- The bytes that were sent, followed by those that are waiting, are exactly the finished messages that
  weren't canceled, in order. `size` is how many are waiting.
- `slices` offers the next waiting bytes, in slices that aren't empty, and as many of them as both
  limits allow. The open offer stays the next bytes, whatever you add, cancel or shed.
- `advance` takes just the counts from 0 to the open offer's size. An `advance` or a `cancel` that's
  refused changes nothing.
- `write` advances by the count that it returns. If it fails, it leaves its offer open, as `slices`
  would, and changes nothing else. If it has nothing to offer, it changes nothing.
- `cancel` succeeds exactly when the message has bytes waiting, and none of it is sent or in the open
  offer. It removes only that message, and no byte of it is ever sent.
- `shed` cancels just the messages that Shedding describes, and returns exactly how many.
- Each buffer comes back once, by `next_free` or a close, in the order that they became free. A short
  one is free as it's added, and a long one as its last byte is sent or its message is canceled. Tags
  and markers change neither that nor the bytes.
- Each tagged message or marker gets exactly one receipt, if you collect them all or close with
  receipts, and no other message gets one. Receipts arise as described above, come in that order and
  have exact counts. `status` gives the answer in its table.

The proofs have these limits.
- Only for `List<u8>` buffers is it proved that `write` calls `send` once, with an offer that keeps
  the rules for `slices`, or never if there's nothing to offer. The same goes for returning
  `send`'s count, or failing if that's impossible. Other buffers run the same code.
- "Sent" means what you told the queue. If you report fewer bytes than went, it may cancel their
  message, or report it as `:dropped(0, 0)`.
- A buffer's bytes are whatever its `contents` returns. That's proved to be all of them for the
  built-in buffers, and is up to you for your own.
- They cover calls that return, and not the everyday rules above.

## What's only tested
- No call panics or runs forever when it's used as described here. Indexes and sums that aren't
  proved are checked as it runs.
- Short pieces share a slice, and a long buffer has its own. tests/slice_cuts.tests compares the cuts
  with a slow version's.
- `slices` passes on what its closure returns or fails with.
- Nothing copies a large body, memory doesn't pile up, and a long backlog doesn't slow the calls.
  The scripts in test/ check those at real sizes.
- The first example prints what's shown, the resend example resends the right replies, and hanging up
  works on a real loopback socket.

To read or change the code, start with DESIGN.md.
