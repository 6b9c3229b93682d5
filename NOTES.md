# Notes

## Open questions
None.

## Rules that must always hold
1. My peer gets exactly the bytes of the messages that I didn't cancel, in order, however the
   writes are cut short, and whatever I cancel between an offer and its `advance`.
2. My peer never gets part of a canceled message: I can't cancel one once a byte of it is sent, or
   while a byte of it is in the open offer.
3. I get each buffer back once, and never while the queue still has a byte of it to send.
4. My large bodies are never copied.
5. A write is never offered more than I allowed, and is offered something if a message is waiting
   and my limits aren't 0.
6. The queue's memory follows the most that I've had waiting at once, and the most receipts that I've
   been owed at once, however much I've sent, canceled or collected in all.
7. A byte never counts as sent unless it was offered to me.
8. One `write` calls `send` at most once.
9. Each tagged message gets exactly one receipt, and I'm never told that it was sent while a byte of
   it wasn't.
10. A dropped receipt's two counts are exact, so if both are 0, I can resend that message without my
    peer getting any of it twice.
11. Tags, markers and asking change neither the bytes that my peer gets nor when my buffers come back.
12. Shedding never cancels a message once the queue is within the limit.
13. The count that shedding returns is exactly how many messages it canceled.
14. If I hang up as README.md says, and neither my peer nor the network fails, my peer gets every
    message whose receipt says sent.
15. Until I give a possible count, a byte that I was offered can't be canceled or called safe to
    resend, however my write fails.
16. A drained queue whose buffers and receipts have all come back is small, whatever it did before,
    and with no further call from me.

## Other rules
- To borrow a buffer means that the caller moves it in, and gets it back when it's free.
- Writing the `take` in `add(take body)` is up to the caller.
- An id is only good for the queue that returned it.
- A queue that's dropped without being closed reports no buffers and no receipts.
- A buffer's `contents` can't use ports.
- A short buffer is free as soon as it's added, and a canceled message's buffers as it's canceled.
  So buffers come back in the order that they became free, and not the order that they were added.
- A buffer that's added twice, as a Frozen one can be, comes back twice.
- An empty message counts as sent at once, so `cancel` returns false for it. It also returns false
  for a message that was canceled before.
- To give up on a message that's half built, finish it and cancel it.
- `slices` hands its offer to a closure, and doesn't return it.
- No slice is empty, and `write` doesn't call `send` when it has nothing to offer. `slices` still
  calls its closure then, with no slices.
- An offer is open even if the closure that `slices` gave it to fails, since a write may have begun.
- `write` checks a count against its own offer, even if a longer one is open.
- `finish` panics if over 2^56 bytes would be waiting, which takes millions of views of a huge buffer.
- Sent bytes are freed a chunk at a time, or as a large chunk grows, and canceled ones in batches. So
  a queue that never empties may hold some tens of KiB of them, or a few times its longest backlog.
- Writing, canceling and shedding are only cheap on average. One `shed` or `cancel` goes through the
  whole backlog once canceled messages are half of its memory, whether they're behind one that can't
  be shed or were canceled by hand. With a million 100-byte updates kept, that takes roughly 30 to
  100 ms. Otherwise the slowest takes about 5 ms there, plus up to 500 ns for each message that goes.
- Asking may search the backlog, but doesn't walk through it.
- `shed` panics if its limit is negative.
