# How the queue fits together
This page is for someone who's about to read or change the code. README.md says how to use it.

## The parts
Each part owns the ones that are listed under it.

- `Queue` (gather.stet) is what a caller uses. It checks counts, and keeps the other parts in step.
  - `OpenOffer` (offers.stet) remembers which bytes were offered and have no count yet.
  - `Receipts` (receipts.stet) holds the tags and the receipts. No other part knows of them.
  - `Backlog` (backlog.stet) works out which bytes are waiting. It passes them and cancels them.
    - `Stream` (stream.stet) holds all the pieces in order, and doesn't know where messages start.
      - `Chunks` (chunks.stet) stores the copied bytes.
      - `Loans` (loans.stet) stores the borrowed buffers, and the free ones until they go back.
    - `Messages` (messages.stet) has a *record* of where each message starts in the stream, and of
      whether it was canceled. An empty message has none.
    - `Waste` (waste.stet) counts the memory that canceled messages tie up.

To make a write, the queue has a `Cursor` walk through the backlog, and gathers the slices that it
gives into an `Offer`. Nothing is removed until the caller says how many bytes went.

## The words
- A *loan* is a borrowed buffer. It keeps its *place* in `Loans`, empty, if its message is canceled.
- An *item* of the stream is one copied byte or one whole loan.
- A *mark* is a position between items. It's the number of copied bytes before it, and of loans.
- A *rank* is the sum of those two, which is the number of items before the mark. It puts marks in
  order, but it isn't a count of bytes.
- The *front* is the mark where the next write starts. What's behind it has been *passed*. If a loan
  is at the front, `loan_sent` of its bytes have gone already.
- A *hole* is one or more canceled messages that touch. Its copied bytes stay in the stream, and
  writes step over them. *Closing* the holes builds the stream again without them.
- The *draft* is the message that's being built, at the end of the stream.
- A message's *number* is what its id holds, and never changes. Its record's *index* does.
- A message is *untouched* if it has bytes, isn't canceled, and has had none of them sent. Such a
  message starts at `Backlog.unsent_rank` or later.

In this stream, `ab` is sent, the next message was canceled, and `f` is the draft. What's waiting is
`c`, the body and `e`.

```text
items    a  b  c  [body]  x  y  e  f
rank     0  1  2  3       4  5  6  7
               ^ front    ^--^     ^ draft
                          hole
```

The hole starts at the mark with 3 copied bytes and 1 loan before it, so its rank is 4.

## The proofs
model.stet describes a queue as plain lists of bytes, buffers and receipts. The claims in gather.stet
and proved.stet tie each call to that model. history.stet proves the rules of the model, in terms of
the pieces that a caller added and the offers that it took. The lemmas are in proofs/, and
`stet doc FILE --code` prints a file without its proofs.

tests/spec_rules.tests and tests/slice_cuts.tests each have a slow version of the queue. Those share
no code with it, with model.stet or with each other, so that one slip can't change both sides.
