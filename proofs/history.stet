// The induction behind `keeps_the_rules`.

part of history

spec fn History.has_the_bytes(self) -> Bool {
  identical(@sent + @queue.waiting, @finished.filter(cell => not @canceled.has(cell.message)))
}

spec fn History.has_the_offer(self) -> Bool {
  @queue.offered == @offer.size and @offer.is_prefix_of(@queue.waiting)
}

spec fn History.has_fresh_ids(self) -> Bool {
  (every id in @canceled { id < @queue.next_id })
    and (every cell in @finished { cell.message < @queue.next_id })
    and (every at, cell in @queue.draft {
      cell.message == @queue.next_id and (at == 0 or not cell.is_first)
    })
}

// Whether no byte of a message comes before the one that's marked as its first.
spec fn starts_are_first<B: Buffer>(cells: [Cell<B>]) -> Bool {
  every later in 0..cells.size {
    every at in 0..later {
      not cells[later].is_first or cells[at].message != cells[later].message
    }
  }
}

spec fn History.is_faithful(self) -> Bool {
  @has_the_bytes()
    and @has_the_offer()
    and @has_fresh_ids()
    and starts_are_first(@finished)
    and is_permutation(@returned + @queue.owed(), @added)
}

proof fn is_always_faithful<B: Buffer>(calls: [Call<B>]) {
  decreases calls.size
  claim history_of(calls).is_faithful()

  if calls.size > 0 {
    earlier = calls[..calls.size - 1]
    is_always_faithful(earlier)
    keeps_the_offer(history_of(earlier), calls[calls.size - 1])
    keeps_the_bytes(history_of(earlier), calls[calls.size - 1])
    keeps_the_buffers(history_of(earlier), calls[calls.size - 1])
  }
}

proof fn keeps_the_offer<B: Buffer>(before: History<B>, call: Call<B>) {
  require before.has_the_offer()
  claim before.then(call).has_the_offer()

  if call is :cancel(id) and before.queue.can_cancel(id) {
    prove identical(before.offer.filter(cell => cell.message != id), before.offer)
  }
}

proof fn keeps_the_bytes<B: Buffer>(before: History<B>, call: Call<B>) {
  spec now = before.then(call)

  require before.has_the_bytes(), before.has_fresh_ids(), starts_are_first(before.finished)
  require before.has_the_offer()

  claim now.has_the_bytes() and now.has_fresh_ids() and starts_are_first(now.finished)

  if call is :cancel(id) and before.queue.can_cancel(id) { cancel_keeps_the_bytes(before, id) }
}

proof fn cancel_keeps_the_bytes<B: Buffer>(before: History<B>, id: Int) {
  require before.has_the_bytes(), before.has_fresh_ids(), starts_are_first(before.finished)
  require before.queue.can_cancel(id)
  claim before.then(:cancel(id)).has_the_bytes() and id < before.queue.next_id

  all = before.sent + before.queue.waiting
  prove starts_are_first(all)

  prove identical(before.sent.filter(cell => cell.message != id), before.sent)
  one_more_canceled(before.finished, before.canceled, id)
}

proof fn one_more_canceled<B: Buffer>(cells: [Cell<B>], canceled: [Int], id: Int) {
  claim identical(
    cells.filter(cell => not canceled.has(cell.message)).filter(cell => cell.message != id),
    cells.filter(cell => not (canceled + [id]).has(cell.message)),
  )
}

proof fn keeps_the_buffers<B: Buffer>(before: History<B>, call: Call<B>) {
  spec now = before.then(call)
  spec queue = before.queue

  require is_permutation(before.returned + queue.owed(), before.added)

  claim is_permutation(now.returned + now.queue.owed(), now.added)

  if call is :add_copy(bytes) {
    prove buffers_in(cells_of<B>(bytes, queue.next_id, queue.draft.size == 0, none)).size == 0
  }

  if call is :add_loan(buffer) and buffer.contents().size > 0 {
    prove identical(
      buffers_in(cells_of(buffer.contents(), queue.next_id, queue.draft.size == 0, some(buffer))),
      [buffer],
    )
  }

  if call is :advance(count) and 0 <= count <= queue.waiting.size {
    prove identical(queue.waiting, queue.waiting[..count] + queue.waiting[count..])
    prove identical(now.queue.owed(), queue.owed())
  }

  if call is :cancel(id) { split_buffers(queue.waiting, id) }
  if call is :next_free {
    prove identical(now.returned + now.queue.owed(), before.returned + queue.owed())
  }
}

proof fn split_buffers<B: Buffer>(cells: [Cell<B>], id: Int) {
  claim is_permutation(
    buffers_in(cells.filter(cell => cell.message == id))
      + buffers_in(cells.filter(cell => cell.message != id)),
    buffers_in(cells),
  )
}
