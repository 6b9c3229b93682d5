// The induction behind `keeps_the_receipts` and `keeps_the_status`.

part of history

spec fn History.arisen(self) -> [Receipt] { @collected + @ledger.ready }

spec fn subjects(ledger: Ledger) -> [Tagged] { ledger.ready.map(subject) + ledger.pending }

spec fn History.has_each_receipt(self) -> Bool {
  is_permutation(@collected.map(subject) + subjects(@ledger), @tagged)
}

spec fn History.has_the_tags(self) -> Bool {
  is_in_order(@tagged) and every message in @tagged {
    message.id.number < @queue.next_id and message.size == size_in(@finished, message.id.number)
  }
}

spec fn History.is_right(self, receipt: Receipt) -> Bool {
  id = receipt.id.number
  match receipt.outcome {
    :sent => id < @queue.next_id and @queue.has_passed(id) and not @canceled.has(id)
    :canceled => @canceled.has(id)
    :dropped(_, _) => false
  }
}

spec fn History.is_open(self, id: Int) -> Bool {
  id < @queue.next_id and not @queue.has_passed(id) and not @canceled.has(id)
}

spec fn History.has_the_outcomes(self) -> Bool {
  (every receipt in @arisen() { @is_right(receipt) })
    and every message in @ledger.pending { @is_open(message.id.number) }
}

spec fn History.is_true(self, receipt: Receipt) -> Bool {
  id = receipt.id.number
  if receipt.outcome is :dropped(sent, on_offer) {
    @is_open(id) and sent == size_in(@sent, id) and on_offer == size_in(@offer, id)
  } else {
    @is_right(receipt) and (receipt.outcome is :canceled or size_in(@sent, id) == receipt.size)
  }
}

proof fn always_has_the_receipts<B: Buffer>(calls: [Call<B>]) {
  spec now = history_of(calls)

  decreases calls.size

  claim now.has_each_receipt() and now.has_the_tags() and now.has_the_outcomes()

  if calls.size > 0 {
    (earlier, call) = (calls[..calls.size - 1], calls[calls.size - 1])
    is_always_faithful(earlier)
    always_has_the_receipts(earlier)
    keeps_each_receipt(history_of(earlier), call)
    keeps_the_tags(history_of(earlier), call)
    keeps_the_outcomes(history_of(earlier), call)
  }
}

proof fn settle_keeps_subjects<B: Buffer>(ledger: Ledger, queue: Model<B>) {
  claim is_permutation(subjects(ledger.settle(queue)), subjects(ledger))

  passed = ledger.pending.filter(message => queue.has_passed(message.id.number))
  prove passed.map(message => message.receipt(:sent)).map(subject) == passed
}

proof fn cancel_keeps_subjects(ledger: Ledger, id: Int) {
  claim is_permutation(subjects(ledger.cancel(id)), subjects(ledger))

  canceled = ledger.pending.filter(message => message.id.number == id)
  prove canceled.map(message => message.receipt(:canceled)).map(subject) == canceled
}

proof fn keeps_each_receipt<B: Buffer>(before: History<B>, call: Call<B>) {
  spec now = before.then(call)

  require before.has_each_receipt()

  claim now.has_each_receipt()

  ledger = before.ledger
  if call is :finish_tagged(message) {
    settle_keeps_subjects(Ledger { ..ledger, pending: ledger.pending + [message] }, now.queue)
  }

  if call is :advance(_) { settle_keeps_subjects(ledger, now.queue) }
  if call is :cancel(id) {
    cancel_keeps_subjects(ledger, id)
    settle_keeps_subjects(ledger.cancel(id), now.queue)
  }

  if call is :next_receipt {
    prove now.arisen() == before.arisen()
    prove now.collected.map(subject) + subjects(now.ledger)
      == before.collected.map(subject) + subjects(ledger)
  }
}

proof fn keeps_the_tags<B: Buffer>(before: History<B>, call: Call<B>) {
  require before.has_fresh_ids(), before.has_the_tags()
  claim before.then(call).has_the_tags()

  prove size_in(before.finished, before.queue.next_id) == 0
}

proof fn keeps_the_outcomes<B: Buffer>(before: History<B>, call: Call<B>) {
  spec now = before.then(call)

  require before.has_the_bytes(), before.has_fresh_ids(), before.has_the_outcomes()

  claim now.has_the_outcomes()

  prove every cell in before.queue.waiting { cell.message < before.queue.next_id }
  prove every receipt in before.arisen() { now.is_right(receipt) }
  if call is :next_receipt { prove now.arisen() == before.arisen() }
}

proof fn has_its_size<B: Buffer>(calls: [Call<B>], id: Int) {
  spec now = history_of(calls)

  decreases calls.size

  claim now.messages == now.queue.next_id
  claim size_in(now.finished + now.queue.draft, id)
    == bytes_of(now.pieces.filter(piece => piece.message == id)).size

  if calls.size > 0 {
    has_its_size(calls[..calls.size - 1], id)
    keeps_its_size(history_of(calls[..calls.size - 1]), calls[calls.size - 1], id)
  }
}

proof fn keeps_its_size<B: Buffer>(before: History<B>, call: Call<B>, id: Int) {
  spec now = before.then(call)

  require before.messages == before.queue.next_id
  require size_in(before.finished + before.queue.draft, id)
    == bytes_of(before.pieces.filter(piece => piece.message == id)).size

  claim now.messages == now.queue.next_id
  claim size_in(now.finished + now.queue.draft, id)
    == bytes_of(now.pieces.filter(piece => piece.message == id)).size

  if now.pieces.size > before.pieces.size {
    piece = now.pieces[before.pieces.size]
    cells = cells_of(piece.bytes, piece.message, before.queue.draft.size == 0, piece.loan)
    prove identical(now.finished + now.queue.draft, before.finished + before.queue.draft + cells)
    prove size_in(cells, id) == if piece.message == id { piece.bytes.size } else { 0 }
  }
}

proof fn closing_has_the_rest<B: Buffer>(now: History<B>, closing: [Receipt]) {
  spec receipts = now.collected + closing

  require now.ledger.closes_with(closing, now.queue), now.has_each_receipt(), now.has_the_outcomes()

  claim is_permutation(receipts.map(subject), now.tagged)
  claim every receipt in receipts {
    now.is_right(receipt)
      or (now.is_open(receipt.id.number) and now.queue.drops(subject(receipt), receipt))
  }

  dropped = closing[now.ledger.ready.size..]
  prove dropped.map(subject) == now.ledger.pending
}

// Each byte of a message that wasn't canceled has been sent or is waiting.
proof fn sent_or_waiting<B: Buffer>(now: History<B>, id: Int) {
  require now.has_the_bytes()
  claim now.canceled.has(id)
    or size_in(now.sent, id) + size_in(now.queue.waiting, id) == size_in(now.finished, id)

  if not now.canceled.has(id) { kept_size(now.finished, now.canceled, id) }
}

proof fn kept_size<B: Buffer>(cells: [Cell<B>], canceled: [Int], id: Int) {
  require not canceled.has(id)
  claim size_in(cells.filter(cell => not canceled.has(cell.message)), id) == size_in(cells, id)
}

proof fn every_cell_has_a_start<B: Buffer>(calls: [Call<B>]) {
  spec now = history_of(calls)

  decreases calls.size

  claim every cell in now.finished { now.has_start(cell.message) }

  if calls.size > 0 {
    earlier = calls[..calls.size - 1]
    every_cell_has_a_start(earlier)
    is_always_faithful(earlier)
    has_its_starts(earlier)
  }
}
