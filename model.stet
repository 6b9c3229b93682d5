// What a queue means, as plain lists. None of this is built. The claims in gather.stet say which of
// these functions each of Queue's methods is proved to match.

part proofs/model

import ./gather { Buffer, Receipt, Status }
import ./receipts { Tagged }

// A byte that hasn't been sent.
pub spec data Cell<B: Buffer> {
  byte: u8,
  // The id of its message, and whether it's that message's first byte.
  message: Int,
  is_first: Bool,
  // The borrowed buffer that it's the last byte of, if any.
  buffer: B?,
}

pub spec fn bytes_in<B: Buffer>(cells: [Cell<B>]) -> [u8] { cells.map(cell => cell.byte) }

pub spec fn buffers_in<B: Buffer>(cells: [Cell<B>]) -> [B] { cells.filter_map(cell => cell.buffer) }

// How many of the cells are of this message.
pub spec fn size_in<B: Buffer>(cells: [Cell<B>], id: Int) -> Int {
  cells.count(cell => cell.message == id)
}

// The cells for a piece of a message.
pub spec fn cells_of<B: Buffer>(
  bytes: [u8],
  message: Int,
  is_first: Bool,
  buffer: B?,
) -> [Cell<B>] {
  range_list(0, bytes.size).map(at => Cell {
    byte: bytes[at],
    message,
    is_first: is_first and at == 0,
    buffer: if at == bytes.size - 1 { buffer } else { none },
  })
}

pub spec data Model<B: Buffer> {
  // The bytes of finished messages, in the order that they'll be written.
  waiting: List<Cell<B>> = [],
  // How many of the first of those are in the open offer.
  offered: Int = 0,
  // The bytes of the message that's being built, and the id that it will have.
  draft: List<Cell<B>> = [],
  next_id: Int = 0,
  // The buffers that are ready to go back.
  free: List<B> = [],
}

pub spec fn Model.add_copy(self, bytes: [u8]) -> Model<B> {
  Model { ..self, draft: @draft + cells_of<B>(bytes, @next_id, @draft.size == 0, none) }
}

pub spec fn Model.add_free(self, buffer: B) -> Model<B> { Model { ..self, free: @free + [buffer] } }

pub spec fn Model.add_loan(self, buffer: B) -> Model<B> {
  Model {
    ..self,
    draft: @draft + cells_of(buffer.contents(), @next_id, @draft.size == 0, some(buffer)),
  }
}

pub spec fn Model.finish(self) -> Model<B> {
  Model { ..self, waiting: @waiting + @draft, draft: [], next_id: @next_id + 1 }
}

// Whether these slices are the next bytes to write, and as many of them as fit both limits.
pub spec fn Model.is_offer(self, slices: [[u8]], max_slices: Int, max_bytes: Size?) -> Bool {
  size = slices.sum(slice => slice.size)
  allowed = min(@waiting.size, max_bytes else @waiting.size)
  slices.size <= max_slices
    and 0 <= size <= allowed
    and (slices.size == max_slices or size == allowed)
    and slices.flat_map(slice => slice) == bytes_in(@waiting[..size])
    and every slice in slices { slice.size > 0 }
}

// The caller was offered the next `size` bytes. The longest offer is the open one.
pub spec fn Model.offer(self, size: Int) -> Model<B> {
  Model { ..self, offered: max(@offered, size) }
}

pub spec fn Model.can_advance(self, count: Int) -> Bool { 0 <= count <= @offered }

// A borrowed buffer becomes free just as its last byte is sent. Any open offer ends.
pub spec fn Model.advance(self, count: Int) -> Model<B> {
  if not 0 <= count <= @waiting.size { return self }
  Model {
    ..self,
    waiting: @waiting[count..],
    offered: 0,
    free: @free + buffers_in(@waiting[..count]),
  }
}

// Whether a message has any byte in the open offer.
pub spec fn Model.is_offered(self, id: Int) -> Bool {
  any at, cell in @waiting { at < @offered and cell.message == id }
}

// Bytes are sent in order, so none of a message has been if its first byte is still waiting.
pub spec fn Model.can_cancel(self, id: Int) -> Bool {
  not @is_offered(id) and any cell in @waiting { cell.message == id and cell.is_first }
}

pub spec fn Model.cancel(self, id: Int) -> Model<B> {
  if not @can_cancel(id) { return self }
  Model {
    ..self,
    waiting: @waiting.filter(cell => cell.message != id),
    free: @free + buffers_in(@waiting.filter(cell => cell.message == id)),
  }
}

pub spec fn Model.status(self, id: Int) -> Status {
  if @can_cancel(id) { return :waiting }
  if every cell in @waiting { cell.message != id } { return :over }
  if any cell in @waiting { cell.message == id and cell.is_first } {
    :on_offer
  } else {
    :partly_sent
  }
}

pub spec fn Model.next_free(self) -> Model<B> {
  Model { ..self, free: @free[min(1, @free.size)..] }
}

// Every buffer that has yet to come back, which is what `close` returns.
pub spec fn Model.owed(self) -> [B] { @free + buffers_in(@waiting) + buffers_in(@draft) }

// The receipts that the caller is owed. A Model has no tags, so they can't change what it does.
pub spec data Ledger {
  // The tagged messages that have no receipt yet, in order.
  pending: List<Tagged> = [],
  // The receipts that have arisen and haven't been collected, in that order.
  ready: List<Receipt> = [],
}

pub spec fn is_in_order(messages: [Tagged]) -> Bool {
  every later in 0..messages.size {
    every at in 0..later { messages[at].id.number < messages[later].id.number }
  }
}

// Whether no byte of this message, or of an earlier one, is waiting.
pub spec fn Model.has_passed(self, id: Int) -> Bool {
  every cell in @waiting { cell.message > id }
}

// Sends the messages that have been passed. Here and in the next two, `queue` is the queue as the
// call leaves it.
pub spec fn Ledger.settle<B: Buffer>(self, queue: Model<B>) -> Ledger {
  passed = @pending.filter(message => queue.has_passed(message.id.number))
  Ledger {
    pending: @pending.filter(message => not queue.has_passed(message.id.number)),
    ready: @ready + passed.map(message => message.receipt(:sent)),
  }
}

// A marker is sent at once if nothing is waiting.
pub spec fn Ledger.finish<B: Buffer>(self, message: Tagged, queue: Model<B>) -> Ledger {
  added = Ledger { ..self, pending: @pending + [message] }
  if queue.waiting.size == 0 { added.settle(queue) } else { added }
}

pub spec fn Ledger.advance<B: Buffer>(self, count: Int, queue: Model<B>) -> Ledger {
  if count == 0 { self } else { @settle(queue) }
}

// This is for a cancel that succeeds, and comes before a `settle` for the markers that it frees.
pub spec fn Ledger.cancel(self, id: Int) -> Ledger {
  canceled = @pending.filter(message => message.id.number == id)
  Ledger {
    pending: @pending.filter(message => message.id.number != id),
    ready: @ready + canceled.map(message => message.receipt(:canceled)),
  }
}

pub spec fn Ledger.next_receipt(self) -> Ledger {
  Ledger { ..self, ready: @ready[min(1, @ready.size)..] }
}

// A queue that's being shed, and the ids of the messages that have been so far.
pub spec data Shedding<B: Buffer> { queue: Model<B>, ledger: Ledger, ids: List<Int> = [] }

// Tries to cancel each message below `end` in turn, if more than `limit` bytes are waiting by then.
pub spec fn Shedding.shed(self, limit: Int, end: Int) -> Shedding<B> {
  decreases end

  if end <= 0 { return self }
  (earlier, id) = (@shed(limit, end - 1), end - 1)
  if earlier.queue.waiting.size <= limit or not earlier.queue.can_cancel(id) { return earlier }
  queue = earlier.queue.cancel(id)
  Shedding { queue, ledger: earlier.ledger.cancel(id).settle(queue), ids: earlier.ids + [id] }
}

// Whether these are the receipts that closing the queue gives.
pub spec fn Ledger.closes_with<B: Buffer>(self, receipts: [Receipt], queue: Model<B>) -> Bool {
  receipts.size == @ready.size + @pending.size
    and receipts[..@ready.size] == @ready
    and every at, message in @pending { queue.drops(message, receipts[@ready.size + at]) }
}

pub spec fn Model.drops(self, message: Tagged, receipt: Receipt) -> Bool {
  offer = @waiting[..min(max(@offered, 0), @waiting.size)]
  receipt == message.receipt(receipt.outcome)
    and receipt.outcome is :dropped(sent, on_offer)
    and sent == message.size - size_in(@waiting, message.id.number)
    and on_offer == size_in(offer, message.id.number)
}
