// SPEC.md's rules, for any series of calls. They're stated on what a caller has put in and got out,
// so they would catch a mistake in model.stet, which the queue's own claims would share.

part proofs/history

import ./gather { Buffer }
import ./model { Cell, Model, buffers_in, cells_of }

// A call that changes a queue. `add` is an `add_copy` and an `add_free`, or else an `add_loan`,
// which is never of an empty buffer. `write` is an `advance`.
pub spec type Call<B: Buffer> =
  | add_copy(List<u8>)
  | add_free(B)
  | add_loan(B)
  | finish
  | advance(Int)
  | cancel(Int)
  | next_free

pub spec data History<B: Buffer> {
  queue: Model<B> = Model<B> {},
  // Every byte of every message that was finished, and the ids for which `cancel` returned true.
  finished: List<Cell<B>> = [],
  canceled: List<Int> = [],
  // The bytes that writes accepted.
  sent: List<Cell<B>> = [],
  // The buffers that went in, and those that came back.
  added: List<B> = [],
  returned: List<B> = [],
}

pub spec fn History.then(self, call: Call<B>) -> History<B> {
  match call {
    :add_copy(bytes) => History { ..self, queue: @queue.add_copy(bytes) }
    :add_free(buffer) => History {
      ..self,
      queue: @queue.add_free(buffer),
      added: @added + [buffer],
    }
    :add_loan(buffer) => if buffer.contents().size == 0 {
      self
    } else {
      History { ..self, queue: @queue.add_loan(buffer), added: @added + [buffer] }
    }
    :finish => History { ..self, queue: @queue.finish(), finished: @finished + @queue.draft }
    :advance(count) => if not 0 <= count <= @queue.waiting.size {
      self
    } else {
      History { ..self, queue: @queue.advance(count), sent: @sent + @queue.waiting[..count] }
    }
    :cancel(id) => if not @queue.can_cancel(id) {
      self
    } else {
      History { ..self, queue: @queue.cancel(id), canceled: @canceled + [id] }
    }
    :next_free => History {
      ..self,
      queue: @queue.next_free(),
      returned: @returned + @queue.free[..min(1, @queue.free.size)],
    }
  }
}

pub spec fn history_of<B: Buffer>(calls: [Call<B>]) -> History<B> {
  if calls.size == 0 { return History<B> {} }
  history_of(calls[..calls.size - 1]).then(calls[calls.size - 1])
}

pub proof fn keeps_the_rules<B: Buffer>(calls: [Call<B>]) {
  spec now = history_of(calls)

  // What was sent, and then what's waiting, is exactly the uncanceled messages, in order.
  claim identical(
    now.sent + now.queue.waiting,
    now.finished.filter(cell => not now.canceled.has(cell.message)),
  )

  // The peer never gets part of a canceled message.
  claim every cell in now.sent { not now.canceled.has(cell.message) }

  // Each buffer has either come back or is still owed, as many times as it was added.
  claim is_permutation(now.returned + now.queue.owed(), now.added)

  is_always_faithful(calls)
}
