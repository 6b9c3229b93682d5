# Reviews

## 2027-01-07, at 2b07dd9
One small bug, in memory. I found no wrong byte, buffer, receipt, status or count, and no panic.

### What I tried
All from a separate program that added the package with `stet add`.
- README.md's first example, which prints what it says, and passes `stet release`.
- About 37,000 random series of every call against a new plain version, with a buffer type that can't
  be copied. They had chunks from 1 byte to `Int.max_value()`, limits of 0, impossible counts,
  repeated tags, markers, sheds during open offers, and both ways to close.
- About 150 feeds of up to 60 million updates, each shed after every update: copied, borrowed, tagged
  and mixed with empty messages, on stalled and slow connections. The average cost didn't follow the
  backlog, and memory didn't follow what had gone through.
- Shedding a 200 MB Text, which came back uncopied, and a buffer whose length is in a `shared` value,
  which couldn't be changed while it was queued.

### Bug: a drained queue can keep megabytes after its buffers have all come back
- **Input.** With a new `Queue<List<u8>>`, do this 50,000 times: queue a message of 200 copied bytes,
  then queue a message that's a 600-byte body, and cancel that one. Call `next_free` until it returns
  none, which gives all 50,000 bodies back. Then `write` until the queue is empty, accepting all that's
  offered, and make no other call.
- **Right answer.** About 650 bytes at most. README.md says that a queue "that's drained, and whose
  buffers and receipts have come back, takes about 390 bytes and keeps at most 256 more".
- **What it did.** Each such queue kept 2.1 MB, by the peak memory of a program that held 100 of them.
  `bytes.memory_size` gave 2,400,704. With 1,000 rounds each kept 33 KB, and with 100, 4.4 KB.
- **Who meets it.** A caller that only asks for buffers while it has some out. One more `next_free`
  after the last write returns none, and `bytes.memory_size` then gives 448. So a caller that asks
  after every write, as the example does, never sees it.

### For the owner to decide
README.md or NOTES.md names each of these, and each could hurt a user. I ran the first five.
1. **Should a failed `write` make a message look safe to resend?** Queue "PAY 100;" with a tag, and
   have `send` get "PAY " out and then fail. `close_with_receipts` says `:dropped(0, 0)`, so the resend
   in README.md's example gives the peer those bytes twice. Only a write made in `slices` is safe.
2. **Is it all right that an occasional `shed` goes through the whole backlog?** The ticket says that
   it "mustn't walk through the messages that stay", and NOTES.md says so too, while README.md only
   promises that on average. Behind a partly sent message, with a million 100-byte updates kept, the
   average round took 0.5 us and the slowest `shed` 53 ms. With 20 million 1-byte updates the slowest
   took 0.95 s, and with the ticket's 10,000, 1.4 ms. README.md only mentions this behind a message
   that can't be shed, but it also happens with none, if half the updates were canceled by hand (37 ms).
3. **Should one large message cost the peer every update?** With 4,999 bytes of a partly sent body
   left, `shed(1000)` dropped each of 100 new 6-byte updates as it came. And with 100 of those
   waiting, queuing a 1,001-byte update and calling `shed(1000)` dropped all 101, though the 100 fit.
4. **Should an offer that's never ended switch shedding off?** Calling `slices(16, …)` after each of
   1,000 6-byte updates, with no `advance`, made every `shed(30)` return 0, and left 6,000 bytes waiting.
5. **Should another queue's id be refused?** Given the id of one queue's first message, a second queue
   canceled its own first message, and returned true.
6. **Should the other three things that are "up to you" be checked?** A `write` while an earlier one
   is under way offers the same bytes again. `add(body)` without `take` copies a body that's used
   again, and a queue that's dropped without being closed gives no buffers or receipts back.

## 2027-01-07, a second review, at 78e32e6
One bug, which loses data on a real socket for a caller who follows README.md. The code hasn't changed
since the review above, so its bug and its six questions still stand.

### What I tried
All from a separate program, and where the first review didn't look.
- 200 loopback connections, each with three producers and a writer that shared one queue, with cancels
  and sheds during writes, and peers that hung up. The peers' bytes agreed with all 240,000 receipts.
- Hanging up at a marker, with and without a shed or cancels before it.
- 1,500 random rounds of calls, each repeated 200,000 times behind 100 and 200,000 pieces, including
  one huge message and a huge half-built one. I timed ten slow ones again with up to 800,000, and
  a call's average cost grew far more slowly than the backlog.
- Buffers that are a borrow, a part of a Frozen, a variant or a value with a cleanup, a queue moved
  through a Map, and one queue piped into another. A 200 MiB body in the Frozen or the variant wasn't
  copied, and each cleanup ran once.
- The demos and both benchmarks, which are about as fast as README.md says.

### Bug: hanging up at a marker after a shed can lose thousands of `:sent` messages
- **Input.** Queue 100,000 tagged updates of 64 copied bytes. Write them to a loopback socket as
  test/socket.stet does, by `write(1, …)` and `Net.write_some`, while the peer doesn't read. When a write
  accepts 0, call `shed(0)` and queue a marker. When the marker's receipt says `:sent`, hang up with
  `Net.shutdown` or `Net.close`. Then have the peer read to the end.
- **Right answer.** The peer gets every update whose receipt says `:sent`, and a clean end. README.md
  says that a marker "tells you when you can hang up", and neither the peer nor the network failed.
- **What it did.** 6,032 receipts said `:sent`. The peer got 1,792 updates, and then its connection was
  reset. The sender saw no error. It was the same on every run, and with cancels in place of the shed.
- **Who meets it.** A caller whose last write was cut short exactly between two messages, and who drops
  the rest. Here that write took 9,216 bytes of 16,384. It happened with updates of 1, 2, 8, 16, 32, 64,
  128 and 256 bytes, and not with 7 or 100, or with borrowed ones of 1,024 or 4,096. Nothing was lost
  without the shed, or with one more message before the marker. The queue's own counts were right, so
  no claim is broken. `stet doc Net.write_some` has the socket's side of it.

### For the owner to decide
The numbers go on from the list above. I ran each of these.

7. **Should a reply that fails halfway be joined to the next one?** Add "PRICE gold ", and fail before
   `finish`. Then queue "PRICE tin 5;". The peer is offered "PRICE gold PRICE tin 5;" as one message.
   Finishing and canceling the first prevents that, but only NOTES.md says so.
8. **Should markers be able to fill memory in a feed that's shed?** Behind a partly sent message, I
   queued 5 million updates, with a marker and `shed(1000)` after each, and collected every receipt that
   came. `size` ended at 996, and the program took 156 MiB, where it took under 1 without the markers.
9. **Should a write ask a buffer for its `contents` every time?** With a `contents` that looks for a
   closing zero byte, a 20 MiB body took 27 s in writes of 1,460 bytes, against 7 ms with a plain one.
   A comment in gather.stet says that it's asked at each write, but README.md doesn't.
10. **Should README.md's resend example allow for markers?** One that's still waiting at the close is
    `:dropped(0, 0)`, like a reply that's safe to resend. The example then looks up `replies[receipt.tag]`,
    and demo/resend.stet's marker has the tag -1.
