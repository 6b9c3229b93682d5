# Notes

## Open questions
- SPEC.md says that the queue "borrows" a large buffer and reports when it's free. A Stet borrow
  would lock the buffer for the queue's whole life, so it could never be free again. Here the caller
  moves the buffer in, which copies no bytes, and the report is the buffer coming back.
- Should the queue remember what `slices` offered? It doesn't, so it can't stop a cancel between a
  write and its `advance`, or an `advance` past the offer, and either one garbles the stream with no
  error. `write` has neither risk. Remembering would make `slices` an edit, and refuse a cancel after
  a mere look. The other way out is to offer only `write`.
- Should an id be tied to its queue? It's just a number, so another queue's id cancels whichever
  message has that number here. To refuse it, `new` would need a tag from the caller, or a port.
- Should a queue have to be closed? One that's dropped drops its buffers and reports none, so a pool
  loses them. With `must finish` that wouldn't compile, but every early exit would need a `close`.
- Should `add` refuse a body that the caller still uses? Without `take`, Stet copies it for the call.
  Only buffers of a `unique` type prevent that, and demanding one would rule out a plain List or Text.

## Rules that must always hold
1. My peer gets exactly the bytes of the messages that I didn't cancel, in order, however the
   writes are cut short.
2. My peer never gets part of a canceled message: once a byte of it is sent, I can't cancel it.
3. I get each buffer back once, and never while the queue still has a byte of it to send.
4. My large bodies are never copied.
5. A write is never offered more than I allowed, and is offered something if a message is waiting
   and my limits aren't 0.
6. The queue's memory follows the most that I've had waiting at once, however much I've sent or
   canceled in all.

## Other rules
- A short buffer is free as soon as it's added, and a canceled message's buffers as it's canceled.
  So buffers come back in the order that they became free, and not the order that they were added.
- A buffer that's added twice, as a Frozen one can be, comes back twice.
- An empty message counts as sent at once, so `cancel` returns false for it. It also returns false
  for a message that was canceled before.
- To give up on a message that's half built, finish it and cancel it.
- No slice is empty, and `write` doesn't call `send` when it has nothing to offer.
- If `send` fails, nothing counts as sent. A `send` that got some bytes out has to return that count.
- `advance` can only check a count against all that's waiting. `write` checks it against the offer.
- `finish` panics if over 2^56 bytes would be waiting, which takes millions of views of a huge buffer.
- Sent bytes are freed a chunk at a time, or as a large chunk grows, and canceled ones in batches. So
  a queue that never empties may hold some tens of KiB of them, or a few times its longest backlog.
