# gather

An outgoing byte queue for a connection that accepts only some bytes at a time. It copies short
pieces together into shared chunks, writes long ones from where they lie, resumes exactly where a
partial write stopped, and gives each buffer back when it's done with it. It can also tell you what
became of each message, and shed the oldest ones when a peer falls behind.

Add it to your project with `stet add PATH/TO/THIS/FOLDER local/gather`.

```stet
import local/gather { Queue }

fn main() {
  var queue = Queue<List<u8>>.new()
  body = List.filled(5000, u8('x'))

  queue.add_copy("HTTP/1.1 200 OK\r\nContent-Length: {body.size}\r\n\r\n")
  queue.add(take body)
  queue.finish()

  queue.add_copy("never mind")
  second = queue.finish()
  Console.print("canceled: {queue.cancel(second)}")

  while not queue.is_empty() {
    // Write the slices to your connection here, and return how many bytes it accepted.
    sent = queue.write(16, slices => min(slices.sum(slice => slice.size), 3000))
    Console.print("sent {sent}")
    while queue.next_free() is some(buffer) { Console.print("{buffer.size} bytes are free") }
  }
}
```

It prints `canceled: true`, `sent 3000`, `sent 2041` and `5000 bytes are free`. When a real socket
accepts 0 bytes, wait until it has room before you write again. demo/main.stet is a longer example,
and test/socket.stet writes to a real socket.

| Call | What it does |
|-|-|
| `Queue<B>.new(options)` | Makes a queue for buffers of type B. `Options` has `copy_below` (512) and `chunk_size` (16 KiB). |
| `add_copy(bytes)` | Copies a piece of any size into the message that's being built. |
| `add(take buffer)` | Adds a buffer to it. One shorter than `copy_below` is copied, and any other is borrowed. |
| `finish()` | Ends the message, so that it can be written, and returns its id. |
| `finish_tagged(tag)` | The same, and the message gets one receipt, with this tag. A tag is any Int, and may repeat. |
| `status(id)` | Says where any message stands, tagged or not, however old. |
| `cancel(id)` | Removes the message if none of it has been sent or is in the open offer, and returns whether it did. |
| `shed(limit)` | Cancels the oldest messages until at most `limit` bytes are waiting, or no more can be canceled. Returns how many it canceled. |
| `write(max_slices, max_bytes, send)` | Offers slices to `send`, and advances by the count that it returns. `max_bytes` is optional. |
| `slices(max_slices, max_bytes, start)` | The first half of `write`. It offers slices to `start`, and returns what that does. |
| `advance(count)` | The second half. It takes a count from 0 to the open offer's size, and fails with `BadCount` for any other. |
| `next_free()` | Returns a buffer that the queue is done with. Call it until it returns none. |
| `next_receipt()` | Returns a receipt, in the order that they arose. Call it until it returns none. |
| `size`, `is_empty()` | How many bytes are waiting. The queue has no limit, so slow your producer by this, or shed. |
| `close()` | Drops what's unwritten, and returns every buffer that hasn't come back. It discards receipts. |
| `close_with_receipts()` | Returns those buffers, and every receipt that you're owed. |

A buffer can be a `List<u8>`, a `Text`, or a `Frozen` of either, which lets many queues send one body.
To mark a buffer with its pool, or to send a part of one, give your own type the `Buffer` trait. Its
`contents` can't use ports. Keep its bytes in a List or a Box, since moving an array copies it.

If a write completes later, start it in `slices`, and call `advance` when it's done:

```stet
queue.slices(16, slices => connection.start_write(slices))
// Messages can be added and canceled while the write is under way.
queue.advance(accepted)
```

The slices only last as long as the closure, but their bytes are the *open offer* until an `advance`
succeeds, or a `write`'s `send` returns a possible count. Until then, a message with a byte in it
can't be canceled, so give up an offer that you only looked at with `advance(0)`. Calling `slices`
again starts at the same byte, and the longest of those offers is the open one. With none open,
`advance` only takes 0.

If a `write`'s `send` fails, or returns an impossible count, the write fails and nothing counts as
sent. But your peer may have some of what `send` was offered, so that's left as an open offer, just as
by `slices`. End it with `advance` if you learn how many bytes went, or else close the queue.

Four things are up to you:
- Write the `take` in `add(take body)`. Without it, Stet copies a body that you use again.
- Report each write's count before you start another, even if it failed, since the next one would
  start at the same byte.
- Use an id only with the queue that returned it. In another, it names a different message.
- Close the queue if you want your buffers or receipts. One that's just dropped reports none.

## What became of a message
A tagged message gets one `Receipt`, with its `id`, `tag`, `size` and `outcome`. Its buffers are free
by then. The queue keeps receipts until you collect them, whether or not you collect buffers.

| Outcome | When it arises |
|-|-|
| `:sent` | As its last byte counts as sent. One write's receipts are in the messages' order. |
| `:canceled` | As its `cancel` succeeds, or it's shed. |
| `:dropped(sent, on_offer)` | At `close_with_receipts`, after those that had arisen, and in the messages' order. `sent` of its bytes were sent, and `on_offer` more were in the open offer. A half-built message gets none. |

A tagged message with no bytes is a *marker*. It's `:sent` as soon as no byte of an earlier message
is waiting, which may be at once, and its receipt follows theirs. It can't be canceled. It doesn't
promise that your peer has those messages, or that it's safe to [hang up](#hanging-up).

| `status(id)` | What it means |
|-|-|
| `:waiting` | A `cancel` would succeed now. |
| `:on_offer` | None of it is sent, and some is in the open offer. |
| `:partly_sent` | Some of it is sent and some isn't, whatever is on offer. |
| `:over` | It has no byte left to send, because it was sent, canceled or empty. A marker is always over. |

When a connection is lost, a reply whose two counts are 0 is safe to resend. demo/resend.stet is the
whole program.

```stet
// Each reply was queued on `lost` with its place in `replies` as its tag. Any other message is a
// marker or has no tag.
fn resend(take lost: Queue<Frozen<Text>>, replies: [Frozen<Text>]) -> Queue<Frozen<Text>> {
  var queue = Queue<Frozen<Text>>.new()
  (_, receipts) = lost.close_with_receipts()
  for receipt in receipts {
    // A marker has no bytes and isn't a reply, whatever its tag.
    if receipt.size == 0 { continue }
    match receipt.outcome {
      :sent | :canceled => Console.print("reply {receipt.tag}: {receipt.outcome}")
      :dropped(0, 0) => {
        queue.add(replies[receipt.tag])
        queue.finish_tagged(receipt.tag)
      }
      :dropped(sent, on_offer) => {
        Console.print("reply {receipt.tag}: the peer may have {sent + on_offer} bytes")
      }
    }
  }

  queue
}
```

The counts come from what you told the queue. So if a write fails or never completes, leave its offer
open, since `advance(0)` says that none of it went.

## Shedding
If a new update is worth more than an old one, call `shed` after each. It cancels whole messages,
tagged or not, oldest first, and stops as soon as `size` is within the limit. The limit is 0 or more,
and is for that call only. demo/feed.stet is the whole program.

```stet
queue.add_copy("price {price};")
queue.finish()
missed += queue.shed(30)
```

- It's just as if you'd canceled each one in turn. Its buffers become free, it's `:over`, and if it's
  tagged, its receipt says `:canceled`.
- A message that's partly sent or in the open offer can't be canceled, so `shed` passes over it and
  goes on to later ones. Its unsent bytes still count, so `size` can stay over the limit.
- The newest update is shed too if the limit has no room for it, so allow for your largest one and
  for what's being written.
- Markers and other empty messages aren't shed or counted. A half-built message is left alone, and
  doesn't count toward the limit.

## Hanging up
`:sent` only means that your socket accepted the bytes, and the queue can't see what it does next.
Stet's socket resets the connection if you hang up after a write that was cut short, or close it with
input unread. Your peer then loses messages that were `:sent`, and you see no error. If you shed or
cancel the rest of a short write, the queue is empty and a marker is `:sent`, but the socket still
counts that write as unfinished.

So end with a closing message, which makes the last write a whole one. Then shut down, read to the
end, and only then close. This is safe after any shed or cancel: unless the peer or the network
fails, the peer gets every `:sent` message, the closing one and a clean end. demo/connection.stet has
this code.

```stet
// Writes one slice without waiting, and returns how many bytes the socket accepted.
pub fn write_some<B: Buffer>(edit queue: Queue<B>, conn: Conn) -> Int {
  queue.write(1, slices => {
    :sent(count) = Net.write_some(conn, slices[0]) else fail ConnectionLost {}
    count
  })
}

// Sends what's waiting and then `goodbye`, and returns once it's safe to close the connection.
pub fn hang_up<B: Buffer>(edit queue: Queue<B>, conn: Conn, goodbye: [u8]) {
  require not goodbye.is_empty()

  _ = queue.cancel(queue.finish())  // This drops a half-built message, if there is one.
  queue.add_copy(goodbye)
  queue.finish()
  while not queue.is_empty() {
    if write_some(edit queue, conn) > 0 { continue }
    :ready(_) = Net.wait_for_any([], [conn.id()]) else fail ConnectionLost {}
  }

  Net.shutdown(conn)
  while conn.next() is not none {}
}
```

Its limits:
- Your protocol needs a message that the peer expects or ignores at the end. One byte is enough.
- Once it's queued, nothing may shed or cancel it, and no other code may write. And it has to go
  by `Net.write_some`, since a few bytes sent by `Net.write` leave the earlier write unfinished.
- Report the count of any earlier write first. If you can't, treat the connection as lost.
- It discards what the peer still sends, and waits for the peer to read and to end its own side. Put
  it in `tasks.limit_waits` to bound that. If it fails or runs out of time, nothing is promised.
- It doesn't tell you that the peer has acted on a message. Only a reply can.
- It's for Stet's plain TCP sockets. For TLS or another kind of connection, follow its own rules.

## Speed
A write's work depends on what it's offered and what it passes, and not on the backlog behind that.
That's on average, since the records of sent messages are dropped in batches. `slices` also makes a
binary search of those records, to find where its offer ends. So do `status` and a write that
fails, and so does any write or cancel while a tagged message has no receipt yet.

`shed` only compares two numbers if the queue is within the limit. Otherwise it makes two binary
searches and a cancel for each message that goes. That's cheap on average, but **one `shed` or `cancel`
can take time in proportion to the whole backlog:**
- Canceled messages leave holes wherever an earlier message is still waiting. That happens behind one
  that's partly sent or on offer, and whenever you cancel any but the oldest. Once holes are half of
  the memory, the call that finds them so goes through every message that stays, and copies their
  copied bytes together. That takes roughly 50 ns a message, and 0.3 ms for each copied MB.
- With no holes, a call sometimes moves the records of those messages, at roughly 5 ns each.
- A `shed` that cancels many messages at once takes roughly 200 to 500 ns for each.

| The slowest call, in bench/slowest.stet | 10,000 updates of 100 bytes kept | A million kept |
|-|-|-|
| Shedding after each update, with no holes | 0.1 ms | 5 ms |
| Shedding or canceling behind a message that can't be shed | 2 ms | 30 to 100 ms |
| With no such message, and every other update canceled by hand | 2 ms | 30 to 100 ms |
| Shedding them all at once | 2 to 5 ms | 250 to 550 ms |

A queue with nothing waiting or half built, and whose buffers and receipts have come back, takes about
390 bytes and keeps at most 256 more. That holds in whatever order they came back, and needs no
further call. When a write accepts nothing, a queue with one chunk and at most 16 KiB left in it gives
up that chunk's spare room, so report such a write too. It won't again until more copied bytes have
gone.

bench/server.stet runs a busy server's load on 10,000 queues. These times include making up the load,
and no system calls. They're from a shared machine, which was nearly twice as fast when it was quiet.

| Part of the load | Time |
|-|-|
| 40 million replies of six pieces, with short writes, and 1 in 20 canceled | 9.2 s |
| 3 million updates replaced, on a stalled connection that holds 1,000 | 0.22 s |
| The same, on one that holds 100,000 | 0.77 s |
| 1,000 messages on every connection | 0.15 s |

Its peak memory is 29 MiB without the pool of bodies, and 728 MiB with it. bench/main.stet times one
queue alone:

| A reply of three short headers, and | Time for each reply |
|-|-|
| no body, one reply to a write | 55 ns |
| no body, 16 replies to a write | 20 ns, where copying into one list takes 2 |
| the same, with a tag and a receipt for each | 50 ns |
| a 4 KiB body | 50 ns, where copying into one list takes 115 |
| a 1 MiB body | 50 ns, where copying into one list takes 270,000 |
| no body, a million queued and 3 in 4 canceled at random | 180 ns |
| no body, 10,000 queued and the oldest shed for each | 260 ns, or 360 behind one that's partly sent |

## What's proved, and what's tested
These rules are proved for any series of calls, whether or not the messages are tagged.

Bytes:
- The bytes that were sent, followed by those that are waiting, are exactly the finished messages that
  weren't canceled, in order. `size` is how many are waiting.
- `slices` offers the next waiting bytes, in slices that aren't empty. It keeps to both limits, and
  unless it runs out of slices, it offers as many bytes as `size` and `max_bytes` allow.
- The open offer stays the next waiting bytes, whatever you add, cancel or shed before its `advance`.
- `advance` takes any count from 0 to the open offer's size, and ends the offer. It refuses any other,
  and gives that size as `available`.
- `write` advances by the count that it returns. More is proved if your buffers are `List<u8>`: it
  calls `send` once, with an offer that keeps the rules for `slices`, or never if there's nothing to
  offer. It returns `send`'s count, or fails if that's impossible. For a Text, a Frozen or your own
  type, the same code runs, but that part isn't proved.
- A `write` that fails, for either reason, leaves what it offered as the open offer, unless a longer
  one is open, and changes nothing else. One that has nothing to offer changes nothing.
- An `advance` or a `cancel` that's refused changes nothing.

Canceling and shedding:
- `cancel` succeeds exactly when the message has bytes waiting, and none of it is sent or in the open
  offer. It removes that message and nothing else, and no byte of it is ever sent.
- `shed` goes through the messages that could be canceled, oldest first, and cancels each just as
  `cancel` would. It stops as soon as the queue is within the limit, and not before unless none are
  left. It returns exactly how many it canceled.

Buffers:
- A long buffer is borrowed, and becomes free as its last byte is sent or its message is canceled. A
  short one is copied, and is free as it's added.
- Each buffer comes back once. `next_free` returns them in the order that they became free, and either
  way to close returns all the rest.
- Tags and markers change neither the bytes nor when buffers become free.

Receipts and statuses:
- Each tagged message gets exactly one receipt, with its id, tag and size, if you collect them all or
  close with `close_with_receipts`. No other message gets one.
- A `:sent` receipt arises as soon as all of the message is sent and no byte of an earlier one is
  waiting. A `:canceled` one arises as the message is canceled or shed.
- Receipts come in the order that they arose. One write's are in the messages' order, and a canceled
  message's comes before those of any markers that were waiting for it.
- A `:dropped` receipt's counts are exactly the message's bytes that were sent, and those in the open
  offer.
- `status` gives the answer in the table above.

Where the proofs stop:
- "Sent" means what `advance` or `send` told the queue. If you report fewer bytes than went, it may
  cancel their message, or report it as `:dropped(0, 0)`.
- The four things that are up to you, above, aren't checked.
- They're about calls that return. Indexes and sums that aren't proved are checked at run time, and
  it's only tested that no call panics or runs forever.
- A buffer's bytes are whatever its `contents` returns. That's proved to be all the bytes of a
  `List<u8>`, a Text or a Frozen of either. For your own type, it's up to you.

Only tested:
- Where slices are cut, and so that short pieces share one and a long buffer has its own.
  tests/slice_cuts.tests compares that with a slow version at real sizes. tests/spec_rules.tests checks SPEC.md's
  rules, receipts, statuses and shedding against another, which shares nothing with model.stet.
- Hanging up. test/hang_up.stet runs the code above on a real loopback socket, after short writes,
  sheds and cancels.
- The resend example, in demo/resend.tests.
- That `slices` passes on what its closure returns or fails with.
- That nothing copies a large body. test/no_copies.stet checks that by peak memory through a cancel,
  the closing of holes, both ways to close and a shared Frozen, and test/large.stet for a send of
  512 MiB.
- Memory and speed. tests/memory.tests checks that sent and canceled bytes don't pile up, with any
  options. It and test/idle.stet check that drained queues are small, whatever they did before.
  test/large.stet checks both at real sizes, and that a long backlog doesn't slow a write, even with
  a large `chunk_size`. test/receipts.stet does that for tagged messages, and test/shed.stet for
  shedding.

model.stet describes a queue as plain lists of bytes, buffers and receipts. The claims in gather.stet
and proved.stet tie each call to that model, and history.stet proves the rules of the model, in terms
of the pieces that you added and the offers that you took. The lemmas are in proofs/, and
`stet doc FILE --code` prints a file without its proofs. Your program only has to prove any of this
again if its own claims rely on it.
