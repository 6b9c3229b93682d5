# Notes

## Open questions
- SPEC.md says that the queue "borrows" a large buffer and reports when it's free. A Stet borrow
  would lock the buffer for the queue's whole life, so it could never be free again. Here the caller
  moves the buffer in, which copies no bytes, and the report is the buffer coming back.

## Rules that must always hold
1. My peer gets exactly the bytes of the messages that I didn't cancel, in order, however the
   writes are cut short.
2. My peer never gets part of a canceled message: once a byte of it is sent, I can't cancel it.
3. I get each buffer back once, and never while the queue still has a byte of it to send.
4. My large bodies are never copied.
5. A write is never offered more than I allowed, and is offered something if a message is waiting.
6. The queue's memory follows what's waiting, however much I've sent or canceled before.
