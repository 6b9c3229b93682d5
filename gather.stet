// An outgoing byte queue for a connection that accepts only some bytes at a time. README.md says
// how to use it, and DESIGN.md how its parts fit together.

pub module

import ./backlog { Backlog, advance_keeps_owed, cancel_keeps_split, draft_has_next_id }
import ./model { Ledger, Model, Shedding, shed_skips }
import ./offers { Offer, OpenOffer }
import ./receipts { Receipts, Tagged, is_cut, size_between_cuts }

// Something that holds bytes, which the queue can keep until it has written them. A `List<u8>` and
// a Text are buffers, and so is a Frozen buffer, which many queues can send at once.
//
// The queue asks for the bytes again at each write, so `contents` can't depend on a port.
pub trait Buffer { contents(self) -> [u8] uses nothing }

pub Text is Buffer {
  fn contents(self) -> [u8] { @bytes }
}

pub List<T: Byte> is Buffer {
  fn contents(self) -> [u8] { T.as_bytes(self) }
}

pub Frozen<B: Buffer + Owned> is Buffer {
  fn contents(self) -> [u8] { @value.contents() }
}

// A trait can't be given to `List<u8>` alone, so it's given to lists of this, which only u8 is.
trait Byte { as_bytes(items: [Self]) -> [u8] uses nothing }

pub u8 is Byte {
  fn as_bytes(items: [u8]) -> [u8] { items }
}

pub data Options {
  // A buffer with fewer bytes than this is copied, and any other is borrowed.
  copy_below: Int = 512,
  // The size of the chunks that copied pieces share.
  chunk_size: Int = 16 * 1024,
} where copy_below >= 1 and chunk_size >= 1

// A write was said to have accepted a negative number of bytes, or more than were offered.
pub data BadCount { count: Int, available: Int }

BadCount is Shown {
  fn text(self) -> Text { "a write can't have accepted {@count} of {@available} bytes" }
}

// Names a message. Nothing ties it to its queue, so use it only with that one.
pub type MessageId { internal number: Size }

pub MessageId is Equal

// Where a message stands.
pub type Status =
  // A cancel would succeed now.
  | waiting
  // None of it is sent, and some is in the open offer.
  | on_offer
  // Some of it is sent and some isn't, whatever is on offer.
  | partly_sent
  // It has no byte left to send, because it was sent, canceled or empty.
  | over

// What became of a tagged message, which had `size` bytes.
pub data Receipt { id: MessageId, tag: Int, size: Size, outcome: Outcome }

pub type Outcome =
  // Its last byte counted as sent. For a marker, no byte of an earlier message was left waiting.
  | sent
  | canceled
  // The queue was closed when this many of its bytes were sent, and this many more were in the open
  // offer. The peer may have any of those.
  | dropped(sent: Size, on_offer: Size)

// It's unique because a copy of it would copy every body, and report each one free a second time.
pub unique type Queue<B: Buffer> {
  // How many bytes of finished messages are waiting to be written.
  pub readonly size: Size = 0,
  copy_below: Int,
  backlog: Backlog<B>,
  open_offer: OpenOffer = OpenOffer.closed(),
  receipts: Receipts = Receipts.new(),
}
  claim @open_offer.size <= @size == @model().waiting.size
  claim every method { @copy_below == old @copy_below }
  claim @copy_below >= 1 and @backlog.is_valid() and @backlog.stream.is_swept()
  claim @open_offer.fits(@model())
  claim every message in @ledger().pending { message.id.number < @model().next_id }
  claim every pub method except [finish_tagged, advance, write, cancel, shed, next_receipt] {
    @ledger() == (old self).ledger()
  }

// The bytes and buffers that it holds, as plain lists. The claims below are stated in these terms.
internal spec fn Queue.model(self) -> Model<B> {
  Model { ..@backlog.model(), offered: @open_offer.size }
}

// The receipts that it owes, in the same way.
internal spec fn Queue.ledger(self) -> Ledger { @receipts.ledger() }

pub fn Queue.new(options: Options = Options {}) -> Queue<B> {
  claim identical(result.model(), Model<B> {}) and result.copy_below == options.copy_below
  claim result.ledger() == Ledger {}

  Queue { copy_below: options.copy_below, backlog: Backlog.new(options.chunk_size) }
}

// Whether there's nothing to write. A message that isn't finished doesn't count.
pub fn Queue.is_empty(self) -> Bool {
  claim result == (@model().waiting.size == 0)

  @size == 0
}

// Copies a piece of any size onto the end of the message that's being built.
pub inline fn Queue.add_copy(edit self, bytes: [u8]) {
  claim identical(@model(), (old self).model().add_copy(bytes))

  @backlog.add_copy(bytes)
}

// Puts a buffer on the end of the message that's being built, and keeps it until `next_free` gives
// it back. A short one is copied, and is free at once. A long one is written from where it lies.
//
// Call it as `queue.add(take body)`. Without `take`, a body that you use again is copied by the
// call.
pub fn Queue.add(edit self, take buffer: B) {
  spec before = (old self).model()
  spec is_short = (old buffer).contents().size < old @copy_below

  claim if is_short {
    identical(@model(), before.add_copy((old buffer).contents()).add_free(old buffer))
  } else {
    identical(@model(), before.add_loan(old buffer))
  }

  // None of a long buffer is copied, and it isn't free yet.
  claim is_short or identical(@backlog.stream.chunks, old @backlog.stream.chunks)
  claim is_short or identical(@model().free, before.free)

  if buffer.contents().size < @copy_below {
    @backlog.add_copy(buffer.contents())
    @backlog.add_free(buffer)
  } else {
    @backlog.add_loan(buffer)
  }
}

// Makes a message of the pieces added since the last call. Only now can they be written.
pub inline fn Queue.finish(edit self) -> ignorable MessageId {
  claim identical(@model(), (old self).model().finish())
  claim result.number == (old self).model().next_id

  proof draft_has_next_id(@backlog)

  @size += @backlog.draft_size()
  MessageId { number: @backlog.finish() }
}

// Like `finish`, but the message gets one receipt, which has this tag. Tags may repeat.
//
// If it has no bytes then it's a marker, which counts as sent as soon as no byte of an earlier
// message is waiting. That doesn't make it safe to hang up, and README.md says what does.
pub fn Queue.finish_tagged(edit self, tag: Int) -> ignorable MessageId {
  spec before = (old self).model()

  claim identical(@model(), before.finish()) and result.number == before.next_id
  claim @size - old @size == before.draft.size
  claim @ledger()
    == (old self).ledger().finish(Tagged { id: result, tag, size: @size - old @size }, @model())

  size = @backlog.draft_size()
  id = @finish()
  @receipts.add(Tagged { id, tag, size })
  if @size == 0 { @settle() }
  id
}

// Calls `start` with the next bytes to write, as much of them as fits both limits, and returns what
// it does. No slice is empty, though there may be none. proved.stet states what `start` is given.
//
// Those bytes are the open offer until the next `advance`, even if `start` fails. Another call
// starts at the same byte, and the longest of those offers is the open one.
pub fn Queue.slices<B: Buffer, R: Owned, E>(
  edit self,
  max_slices: Size,
  max_bytes: Size? = none,
  start: fn([[u8]]) -> R fails E,
) -> R fails E {
  offer = Offer.new(@backlog, max_slices, @allowed(max_bytes))
  @open_offer.cover(offer, @backlog)
  start(offer.slices())
}

// Records that a write accepted the first `count` bytes of the open offer, and ends that offer. So
// `advance(0)` gives one up. If it fails, nothing has changed.
pub fn Queue.advance(edit self, count: Int) fails BadCount {
  spec before = (old self).model()

  claim if before.can_advance(count) {
    succeeds
  } else {
    fails BadCount(e) and e.count == count and e.available == before.offered
  }

  claim if succeeds { @size == old @size - count } else { identical(self, old self) }
  claim if succeeds { identical(@model(), before.advance(count)) }
  claim if succeeds { @ledger() == (old self).ledger().advance(count, @model()) }

  check_count(count, @open_offer.size)
  @count_as_sent(count)
}

// Counts bytes as sent, once the caller has checked that they were offered.
fn Queue.count_as_sent(edit self, count: Int) {
  proved require 0 <= count <= @size
  claim @size == old @size - count and identical(@model(), (old self).model().advance(count))
  claim @ledger() == (old self).ledger().advance(count, @model())

  @drop_front(count)
  if count > 0 { @settle() }
}

// Takes the first `count` waiting bytes away, which frees their buffers and ends any open offer. It
// gives no receipts, since only the caller knows whether they were sent.
inline fn Queue.drop_front(edit self, count: Int) {
  proved require 0 <= count <= @size
  claim @size == old @size - count and identical(@model(), (old self).model().advance(count))
  claim @ledger() == (old self).ledger()

  @open_offer = OpenOffer.closed()

  // The connection is full, so the queue may wait a while, and others can use its spare memory.
  if count == 0 { return @backlog.shrink() }

  @size -= count
  if @size > 0 { @backlog.advance_partly(count) } else { @backlog.drain() }
}

// Gives a `sent` receipt to each tagged message that no waiting byte is in or before.
inline fn Queue.settle(edit self) {
  claim identical(self, Queue { ..old self, receipts: @receipts })
  claim @ledger() == (old self).ledger().settle(@model())

  if @receipts.has_pending() { @receipts.send_below(@backlog.front_message()) }
}

// Makes one write: it offers slices to `send`, advances by the number of bytes that `send` says
// were accepted, and returns that number. That ends any open offer too. If there's nothing to
// offer, `send` isn't called, and the queue stays as it was.
//
// If `send` fails, or returns a count that's impossible for what it was offered, nothing counts as
// sent. But the peer may have some of those bytes, so they're left on offer, as after `slices`.
pub fn Queue.write<B: Buffer, E>(
  edit self,
  max_slices: Size,
  max_bytes: Size? = none,
  send: fn([[u8]]) -> Int fails E,
) -> ignorable Int fails E | BadCount {
  spec has_nothing = old @size == 0 or max_slices == 0 or max_bytes == 0

  // What `send` is given is stated on `call_send`. proved.stet covers how often it's called, what
  // it returns, and how long the offer is that a failure leaves open.
  claim if succeeds {
    @size == old @size - result
  } else {
    @size == old @size and @open_offer.size > 0
  }

  claim if fails {
    identical(@model(), (old self).model().offer(@open_offer.size))
      and @ledger() == (old self).ledger()
  }

  claim if has_nothing { succeeds and result == 0 and identical(self, old self) }
  claim if succeeds and not has_nothing { identical(@model(), (old self).model().advance(result)) }
  claim if succeeds { @ledger() == (old self).ledger().advance(result, @model()) }

  if @size == 0 or max_slices == 0 or max_bytes == 0 { return 0 }
  offer = Offer.new(@backlog, max_slices, @allowed(max_bytes))
  spec given = offer.slices().sum(slice => slice.size)
  count = @call_send(offer, max_slices, max_bytes, send) catch e {
    // Opening an offer takes a search, which a write that succeeds is spared.
    @open_offer.cover(offer, @backlog)

    // No claim here can name what `send` was given, so this states the rule for every buffer type.
    prove identical(@model(), (old self).model().offer(given))
    fail e
  }

  @count_as_sent(count)
  count
}

// Returns how many of the offer's bytes `send` accepted. It fails if `send` does, or if that count
// is impossible. A claim can't name the calls of a parameter, so `write` only calls `send` through
// this.
inline fn Queue.call_send<B: Buffer, E>(
  self,
  offer: Offer,
  _max_slices: Size,
  _max_bytes: Size?,
  send: fn([[u8]]) -> Int fails E,
) -> Int fails E | BadCount {
  // `send` gets the next bytes, and never none or more than was allowed.
  proved require @model().is_offer(offer.slices(), _max_slices, _max_bytes)
  proved require 0 < offer.slices().size <= _max_slices
  proved require if _max_bytes is some(limit) { offer.slices().sum(slice => slice.size) <= limit }

  count = send(offer.slices())
  check_count(count, offer.size)
  count
}

inline fn check_count(count: Int, available: Int) fails BadCount {
  if not 0 <= count <= available { fail BadCount { count, available } }
}

// Takes a message out of the queue, and frees its buffers. It returns false, and changes nothing,
// if any of the message has been sent or is in the open offer, if it was canceled before, or if it
// has no bytes. It's cheap on average, but one call in many goes through the whole backlog.
pub fn Queue.cancel(edit self, id: MessageId) -> Bool {
  claim result == (old self).model().can_cancel(id.number)
  claim identical(@model(), (old self).model().cancel(id.number))
  claim if result { @size < old @size } else { identical(self, old self) }
  claim if result {
    @ledger() == (old self).ledger().cancel(id.number).settle(@model())
  }

  if @open_offer.reaches(id.number) { return false }
  proof if @open_offer.size > 0 {
    cancel_keeps_split(@model().waiting, @open_offer.size, @open_offer.first_beyond, id.number)
  }

  removed = @backlog.cancel(id.number) else return false
  @size -= removed
  if @receipts.has_pending() {
    @receipts.cancel(id.number)
    @settle()
  }

  true
}

// Cancels messages, oldest first, until at most `limit` bytes are waiting, and returns how many it
// canceled. It passes over any that `cancel` would refuse. So if a message is partly sent or in the
// open offer, `size` may stay over the limit. Like `cancel`, it's only cheap on average.
pub fn Queue.shed(edit self, limit: Int) -> ignorable Size {
  spec start = Shedding { queue: (old self).model(), ledger: (old self).ledger() }
  spec end = start.shed(limit, start.queue.next_id)

  require limit >= 0
  claim identical(@model(), end.queue) and @ledger() == end.ledger and result == end.ids.size
  claim if old @size <= limit { result == 0 and identical(self, old self) }

  var count = 0, from = @open_offer.first_beyond
  proof shed_skips(start, limit, 0, from)
  while @size > limit and @backlog.next_untouched(from) is some(number) {
    spec done = start.shed(limit, from)

    invariant 0 <= from <= @model().next_id == start.queue.next_id
    invariant @open_offer.first_beyond <= from
    invariant identical(@model(), done.queue)
      and @ledger() == done.ledger
      and count == done.ids.size
    invariant old @size > limit or (count == 0 and identical(self, old self))

    proof shed_skips(start, limit, from, number)

    // The claims only cover calls that return, so this rules out the panic.
    prove @model().can_cancel(number)
    if not @cancel(MessageId { number }) { panic("it's untouched, and beyond the open offer") }
    count += 1
    from = number + 1
  }

  proof shed_skips(start, limit, from, start.queue.next_id)
  count
}

// Where a message stands, however old it is.
pub fn Queue.status(self, id: MessageId) -> Status {
  claim result == @model().status(id.number)

  if @backlog.is_untouched(id.number) {
    if @open_offer.reaches(id.number) { :on_offer } else { :waiting }
  } else if @size > 0 and id.number == @backlog.front_message() {
    :partly_sent
  } else {
    :over
  }
}

// Returns a buffer that the queue has finished with, in the order that they became free. The queue
// holds each one until it's returned, so call this until it returns none.
pub fn Queue.next_free(edit self) -> B? {
  claim identical(result, (old self).model().free.first())
  claim identical(@model(), (old self).model().next_free())

  @backlog.next_free()
}

// Returns a receipt, in the order that they arose. Its message's buffers are already free. The
// queue holds each one until it's returned, so call this until it returns none.
pub fn Queue.next_receipt(edit self) -> Receipt? {
  claim result == (old self).ledger().ready.first()
  claim @ledger() == (old self).ledger().next_receipt() and identical(@model(), (old self).model())

  @receipts.next()
}

// Gives up on whatever wasn't written, as when the connection has closed, and returns every buffer
// that `next_free` hasn't. Just dropping the queue drops those buffers too. It discards receipts.
pub fn Queue.close(take self) -> List<B> {
  claim identical(result, (old self).model().owed())

  (take @backlog).close()
}

// Like `close`, but also returns every receipt that's owed. Those that had arisen come first, and
// then a `dropped` one for each other tagged message, in order.
pub fn Queue.close_with_receipts(take self) -> (List<B>, List<Receipt>) {
  spec before = (old self).model()

  claim identical(result.0, before.owed())
  claim (old self).ledger().closes_with(result.1, before)

  var queue = take self
  var (receipts, pending) = queue.receipts.take_all()

  // Each message is measured as it's skipped. The open offer ends where this many bytes are left.
  beyond_offer = queue.size - queue.open_offer.size
  for at, message in pending {
    spec skipped = before.waiting.size - queue.size

    invariant 0 <= skipped and identical(queue.model().waiting, before.waiting[skipped..])
    invariant identical(queue.model().owed(), before.owed())
    invariant at == pending.size
      or every cell in before.waiting[..skipped] { cell.message < pending[at].id.number }
    invariant Ledger { ..(old self).ledger(), pending: pending[..at] }.closes_with(receipts, before)

    queue.skip_to(message.id.number)
    left = queue.size
    queue.skip_to(message.id.number + 1)
    proof {
      (start, end) = (before.waiting.size - left, before.waiting.size - queue.size)
      size_between_cuts(before.waiting, start, end, message.id.number, before.waiting.size)
      size_between_cuts(before.waiting, start, end, message.id.number, before.offered)
    }

    unsent = left - queue.size
    on_offer = min(max(left - beyond_offer, 0), unsent)
    receipts.push(message.receipt(:dropped(sent: message.size - unsent, on_offer)))
  }

  (queue.close(), receipts)
}

// Gives up on the messages whose numbers are below this one. Their buffers become free in order,
// and they get no receipts.
fn Queue.skip_to(edit self, number: Int) {
  spec before = (old self).model()

  claim is_cut(before.waiting, old @size - @size, number)
  claim identical(@model().waiting, before.waiting[old @size - @size..])
  claim identical(@model().owed(), before.owed()) and @ledger() == (old self).ledger()

  while @size > 0 and @backlog.front_message() < number {
    invariant @size <= old @size
      and identical(@model().waiting, before.waiting[old @size - @size..])
    invariant every cell in before.waiting[..old @size - @size] { cell.message < number }
    invariant identical(@model().owed(), before.owed()) and @ledger() == (old self).ledger()

    count = @backlog.front_size()
    proof advance_keeps_owed(@model(), count)
    @drop_front(count)
  }
}

// How many bytes an offer may have.
inline fn Queue.allowed(self, max_bytes: Size?) -> Size { min(@size, max_bytes else @size) }
