# Notes

## Open questions
None.

## Rules that must always hold
1. My peer gets exactly the bytes of the messages that I didn't cancel, in order, however the
   writes are cut short, and whatever I cancel between an offer and its `advance`.
2. A message that my peer may have a byte of is never canceled or called safe to resend. That's any
   byte that's sent, and any that I was offered until I give a possible count, however my write
   fails. A dropped receipt counts both kinds exactly, so if both counts are 0, I can resend that
   message without my peer getting any of it twice.
3. I get each buffer back once, and never while the queue still has a byte of it to send.
4. My large bodies are never copied.
5. A write is never offered more than I allowed, and is offered something if a message is waiting
   and my limits aren't 0. One `write` calls `send` at most once.
6. The queue's memory follows the most that I've had waiting at once, and the most receipts that I've
   been owed at once, however much I've sent, canceled or collected in all. Once it's drained, and
   its buffers and receipts have all come back, it's small, with no further call from me.
7. A byte never counts as sent unless it was offered to me.
8. Each tagged message gets exactly one receipt, and I'm never told that it was sent while a byte of
   it wasn't.
9. Tags, markers and asking change neither the bytes that my peer gets nor when my buffers come back.
10. Shedding never cancels a message once the queue is within the limit, and it returns exactly how
    many it canceled.
11. If I hang up as README.md says, and neither my peer nor the network fails, my peer gets every
    message whose receipt says sent.

## Other rules
- A buffer that's added twice, as a Frozen one can be, comes back twice.
- `slices` calls its closure even when it has nothing to offer, with no slices.
- An offer is open even if the closure that `slices` gave it to fails, since a write may have begun.
- `write` checks a count against its own offer, even if a longer one is open.
- A message that's half built when the queue is closed gets no receipt, and its buffers come back.
- `shed` panics if its limit is negative.
- `finish` panics if over 2^56 bytes would be waiting, which takes millions of views of a huge buffer.
- Sent bytes are freed a chunk at a time, or as a large chunk grows, and canceled ones in batches. So
  a queue that never empties may hold some tens of KiB of them, or a few times its longest backlog.
- When a write accepts nothing, a queue with one chunk and at most 16 KiB left in it gives up that
  chunk's spare room. It won't again until more copied bytes have gone.
