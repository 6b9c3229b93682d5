// SPEC.md's rules, for any series of calls. They're stated on what a caller has put in and got out,
// so they would catch a mistake in model.stet, which the queue's own claims would share.

part proofs/history, proofs/history_pieces, proofs/history_receipts, proofs/history_shed

import ./gather { Buffer, Receipt }
import ./model {
  Cell, Ledger, Model, Shedding, buffers_in, bytes_in, cells_of, is_in_order, size_in,
}
import ./numbers { is_rising }
import ./receipts { Tagged }

// A call that changes a queue. `add` is an `add_copy` and an `add_free`, or else an `add_loan`,
// which is never of an empty buffer. `write` is a `slices` and an `advance`, or just a `slices` if
// it fails, or changes nothing if it has nothing to offer.
// `finish_tagged` comes with the id that it returns, and the number of bytes that `size` grows by.
// `shed` is a series of cancels, as `keeps_the_limit` shows.
pub spec type Call<B: Buffer> =
  | add_copy(List<u8>)
  | add_free(B)
  | add_loan(B)
  | finish
  | finish_tagged(Tagged)
  | slices(Int)
  | advance(Int)
  | cancel(Int)
  | next_free
  | next_receipt

// What one call added to a message, and the buffer that it lies in, if that's borrowed.
pub spec data Piece<B: Buffer> { bytes: List<u8>, message: Int, loan: B? }

pub spec data History<B: Buffer> {
  queue: Model<B> = Model<B> {},
  ledger: Ledger = Ledger {},
  // What the caller added, how many messages it finished, and the ids that `cancel` accepted.
  pieces: List<Piece<B>> = [],
  messages: Int = 0,
  canceled: List<Int> = [],
  // The model's cells for the finished messages, which only the lemmas use.
  finished: List<Cell<B>> = [],
  // The longest offer that the caller has had since its last `advance`, as it was then.
  offer: List<Cell<B>> = [],
  // The bytes that writes accepted. They come from the offers, and not from the queue.
  sent: List<Cell<B>> = [],
  // The buffers that went in, and those that came back.
  added: List<B> = [],
  returned: List<B> = [],
  // The messages that were tagged, and the receipts that came back.
  tagged: List<Tagged> = [],
  collected: List<Receipt> = [],
}

spec fn History.finish(self) -> History<B> {
  History {
    ..self,
    queue: @queue.finish(),
    messages: @messages + 1,
    finished: @finished + @queue.draft,
  }
}

pub spec fn History.then(self, call: Call<B>) -> History<B> {
  match call {
    :add_copy(bytes) => History {
      ..self,
      queue: @queue.add_copy(bytes),
      pieces: @pieces + [Piece<B> { bytes, message: @messages, loan: none }],
    }
    :add_free(buffer) => History {
      ..self,
      queue: @queue.add_free(buffer),
      added: @added + [buffer],
    }
    :add_loan(buffer) => if buffer.contents().size == 0 {
      self
    } else {
      History {
        ..self,
        queue: @queue.add_loan(buffer),
        pieces: @pieces
          + [Piece { bytes: buffer.contents(), message: @messages, loan: some(buffer) }],
        added: @added + [buffer],
      }
    }
    :finish => @finish()
    :finish_tagged(message) => if message.id.number != @queue.next_id
        or message.size != @queue.draft.size {
      self
    } else {
      History {
        ..@finish(),
        ledger: @ledger.finish(message, @queue.finish()),
        tagged: @tagged + [message],
      }
    }
    :slices(size) => if not 0 <= size <= @queue.waiting.size {
      self
    } else {
      History {
        ..self,
        queue: @queue.offer(size),
        offer: if size > @offer.size { @queue.waiting[..size] } else { @offer },
      }
    }
    :advance(count) => if not @queue.can_advance(count) {
      self
    } else {
      History {
        ..self,
        queue: @queue.advance(count),
        ledger: @ledger.advance(count, @queue.advance(count)),
        offer: [],
        sent: @sent + @offer[..min(count, @offer.size)],
      }
    }
    :cancel(id) => if not @queue.can_cancel(id) {
      self
    } else {
      History {
        ..self,
        queue: @queue.cancel(id),
        ledger: @ledger.cancel(id).settle(@queue.cancel(id)),
        canceled: @canceled + [id],
      }
    }
    :next_free => History {
      ..self,
      queue: @queue.next_free(),
      returned: @returned + @queue.free[..min(1, @queue.free.size)],
    }
    :next_receipt => History {
      ..self,
      ledger: @ledger.next_receipt(),
      collected: @collected + @ledger.ready[..min(1, @ledger.ready.size)],
    }
  }
}

pub spec fn history_of<B: Buffer>(calls: [Call<B>]) -> History<B> {
  if calls.size == 0 { return History<B> {} }
  history_of(calls[..calls.size - 1]).then(calls[calls.size - 1])
}

spec fn except<B: Buffer>(pieces: [Piece<B>], ids: [Int]) -> [Piece<B>] {
  pieces.filter(piece => not ids.has(piece.message))
}

spec fn bytes_of<B: Buffer>(pieces: [Piece<B>]) -> [u8] { pieces.flat_map(piece => piece.bytes) }

// The borrowed buffers that still have a byte to go, once this many of the pieces' bytes have gone.
spec fn needed<B: Buffer>(pieces: [Piece<B>], sent: Int) -> [B] {
  if pieces.size == 0 { return [] }
  earlier = needed(pieces[..pieces.size - 1], sent)
  if pieces[pieces.size - 1].loan is some(buffer) and bytes_of(pieces).size > sent {
    earlier + [buffer]
  } else {
    earlier
  }
}

pub proof fn keeps_the_rules<B: Buffer>(calls: [Call<B>]) {
  spec now = history_of(calls)

  // What was sent, and then what's waiting, is exactly the uncanceled messages, in order. The
  // message that's being built isn't among them.
  claim bytes_in(now.sent + now.queue.waiting)
    == bytes_of(except(now.pieces, now.canceled + [now.messages]))

  // What the caller is writing is still the next bytes, whatever it has added or canceled since.
  claim now.offer.is_prefix_of(now.queue.waiting)

  // It can report any part of that as sent, and no more.
  claim every count: Int {
    now.queue.can_advance(count) == (0 <= count <= now.offer.size)
  }

  // The peer never gets part of a canceled message, even from a write that's under way.
  claim every cell in now.sent + now.offer { not now.canceled.has(cell.message) }

  // A finished message that has bytes can be canceled unless one of them is sent or on offer.
  claim every piece in except(now.pieces, now.canceled + [now.messages]) {
    piece.bytes.size == 0
      or now.queue.can_cancel(piece.message)
      or any cell in now.sent + now.offer { cell.message == piece.message }
  }

  // Each buffer has either come back or is still owed, as many times as it was added.
  claim is_permutation(now.returned + now.queue.owed(), now.added)

  // A buffer is free or has come back once for each time that it was added, except while it has a
  // byte to go.
  claim is_permutation(
    now.returned + now.queue.free + needed(except(now.pieces, now.canceled), now.sent.size),
    now.added,
  )

  is_always_faithful(calls)
  matches_the_pieces(calls, now.canceled, now.sent.size)
  matches_the_pieces(calls, now.canceled + [now.messages], 0)
  kept_cells(now)
  unsent_buffers_are_needed(now)
  has_its_starts(calls)
  prove every piece in except(now.pieces, now.canceled + [now.messages]) {
    piece.bytes.size == 0 or any cell in now.sent + now.queue.waiting {
      cell.message == piece.message and cell.is_first
    }
  } by {
    if piece.bytes.size > 0 {
      start_is_kept(now, piece.message, now.canceled + [now.messages])
    }
  }
}

// The message that a receipt is for.
spec fn subject(receipt: Receipt) -> Tagged {
  Tagged { id: receipt.id, tag: receipt.tag, size: receipt.size }
}

// The queue could be closed after any call, and `closing` is the receipts that it would then give.
pub proof fn keeps_the_receipts<B: Buffer>(calls: [Call<B>], closing: [Receipt]) {
  spec now = history_of(calls)
  spec receipts = now.collected + closing

  require now.ledger.closes_with(closing, now.queue)

  // Each tagged message gets exactly one receipt, with its id, tag and size, and no other gets any.
  claim is_permutation(receipts.map(subject), now.tagged) and is_in_order(now.tagged)
  claim every message in now.tagged {
    message.size == bytes_of(now.pieces.filter(piece => piece.message == message.id.number)).size
  }

  // Each one is true. A message that's sent or canceled has its receipt before the queue is closed.
  claim every receipt in receipts {
    id = receipt.id.number
    is_behind = every cell in now.queue.waiting { cell.message > id }
    match receipt.outcome {
      :sent => size_in(now.sent, id) == receipt.size and is_behind and not now.canceled.has(id)
      :canceled => now.canceled.has(id)
      :dropped(sent, on_offer) => sent == size_in(now.sent, id)
        and on_offer == size_in(now.offer, id)
        and not is_behind
        and not now.canceled.has(id)
    }
  }

  // If both counts are 0, the peer can't have any of the message, even from a write that's under
  // way.
  claim every receipt in receipts {
    if receipt.outcome is :dropped(0, 0) {
      every cell in now.sent + now.offer { cell.message != receipt.id.number }
    }
  }

  is_always_faithful(calls)
  always_has_the_receipts(calls)
  prove every message in now.tagged {
    message.size == bytes_of(now.pieces.filter(piece => piece.message == message.id.number)).size
  } by {
    has_its_size(calls, message.id.number)
  }

  closing_has_the_rest(now, closing)
  prove every receipt in receipts { now.is_true(receipt) } by {
    prove receipts.map(subject).has(subject(receipt))
    prove now.tagged.has(subject(receipt))
    sent_or_waiting(now, receipt.id.number)
  }
}

// A message's status is what the caller can tell from the bytes that it has sent and been offered.
pub proof fn keeps_the_status<B: Buffer>(calls: [Call<B>], id: Int) {
  spec now = history_of(calls)
  spec is_begun = any cell in now.sent { cell.message == id }
  spec is_offered = any cell in now.offer { cell.message == id }
  spec has_more = any cell in now.queue.waiting { cell.message == id }

  claim match now.queue.status(id) {
    :waiting => now.queue.can_cancel(id) and has_more and not is_begun and not is_offered
    :on_offer => is_offered and not is_begun
    :partly_sent => is_begun and has_more
    :over => not has_more
  }

  is_always_faithful(calls)
  every_cell_has_a_start(calls)
  prove starts_are_first(now.sent + now.queue.waiting)
  if has_more { start_is_kept(now, id, now.canceled + [now.queue.next_id]) }
}

// How many bytes are waiting, apart from those of these messages.
spec fn size_without<B: Buffer>(queue: Model<B>, ids: [Int]) -> Int {
  queue.waiting.filter(cell => not ids.has(cell.message)).size
}

spec fn cancels<B: Buffer>(ids: [Int]) -> [Call<B>] { ids.map(id => Call<B>.cancel(id)) }

// The queue could be shed after any call, and it would then return the size of `ids`.
pub proof fn keeps_the_limit<B: Buffer>(calls: [Call<B>], limit: Int) {
  spec before = history_of(calls)
  spec start = Shedding { queue: before.queue, ledger: before.ledger }
  spec shed = start.shed(limit, before.queue.next_id)
  spec ids = shed.ids
  spec now = history_of(calls + cancels<B>(ids))

  // It's just as if the caller had canceled those messages, so the rules above hold after it too.
  claim identical(now.queue, shed.queue) and now.ledger == shed.ledger
  claim now.canceled == before.canceled + ids

  // The count is exact. Each is a different message, which was waiting and not yet started or
  // offered. All of its bytes have gone, and no others have.
  claim is_rising(ids) and every id in ids { before.queue.can_cancel(id) }
  claim identical(now.queue.waiting, before.queue.waiting.filter(cell => not ids.has(cell.message)))
  claim identical(now.queue.draft, before.queue.draft) and now.queue.offered == before.queue.offered

  // None of them was canceled once the queue was within the limit.
  claim every at in 0..ids.size { size_without(before.queue, ids[..at]) > limit }

  // A message that could have been canceled only stays if it's newer than them all, and the queue
  // is within the limit.
  claim every kept in 0..before.queue.next_id {
    if before.queue.can_cancel(kept) and not ids.has(kept) {
      now.queue.waiting.size <= limit and every id in ids { id < kept }
    }
  }

  sheds_by_canceling(calls, limit, before.queue.next_id)
  sheds_whole_messages(start, limit, before.queue.next_id)
  sheds_just_enough(start, limit, before.queue.next_id)
}
