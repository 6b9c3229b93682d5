// An outgoing byte queue for a connection that accepts only some bytes at a time.

pub module

import ./messages { Hole, Messages }
import ./stream { Mark, Span, Stream }

// Something that holds bytes, which the queue can keep until it has written them. A `List<u8>` and
// a Text are buffers, and so is a Frozen buffer, which many queues can send at once.
pub trait Buffer { contents(self) -> [u8] }

pub Text is Buffer {
  fn contents(self) -> [u8] { @bytes }
}

pub List<T: Byte> is Buffer {
  fn contents(self) -> [u8] { T.as_bytes(self) }
}

pub Frozen<B: Buffer + Owned> is Buffer {
  fn contents(self) -> [u8] { @value.contents() }
}

// A trait can't be given to `List<u8>` alone, so it's given to lists of this, which only u8 is.
trait Byte { as_bytes(items: [Self]) -> [u8] }

pub u8 is Byte {
  fn as_bytes(items: [u8]) -> [u8] { items }
}

pub data Options {
  // A buffer with fewer bytes than this is copied, and any other is borrowed.
  copy_below: Int = 512,
  // The size of the chunks that copied pieces share.
  chunk_size: Int = 16 * 1024,
} where copy_below >= 1 and chunk_size >= 1

// A write was said to have accepted a negative number of bytes, or more than there were.
pub data BadCount { count: Int, available: Int }

BadCount is Shown {
  fn text(self) -> Text { "a write can't have accepted {@count} of {@available} bytes" }
}

// Names a message, for `cancel`. Nothing ties it to its queue, so use it only with that one.
pub type MessageId { number: Size }

pub MessageId is Equal

// About how many bytes it takes to keep track of a message or a loan.
const record_size = 32

// How far an offer has got, and how many more bytes it may have.
data Offer { left: Int, at: Mark, loan_sent: Int, next_hole: Hole? }

// `write` keeps this many slices on the stack, and only allocates for a longer offer.
const few_slices = 12

// It's unique because a copy of it would copy every body, and report each one free a second time.
pub unique type Queue<B: Buffer> {
  // How many bytes of finished messages are waiting to be written.
  pub readonly size: Size = 0,
  copy_below: Int,
  // What's waiting is the stream from its front on, less the holes and the draft.
  stream: Stream<B>,
  messages: Messages = Messages.new(),
  // At least the memory that the holes tie up, as `is_mostly_holes` counts it.
  wasted: Int = 0,
  // The next write starts at the stream's front, which is never in a hole. If a loan is there, this
  // many of its bytes have gone already.
  loan_sent: Int = 0,
  // The borrowed bytes of the draft, which is the message that's still being built.
  draft_borrowed: Int = 0,
}

pub fn Queue.new(options: Options = Options {}) -> Queue<B> {
  tested claim result.is_valid()

  Queue { copy_below: options.copy_below, stream: Stream.new(options.chunk_size) }
}

// Whether there's nothing to write. A message that isn't finished doesn't count.
pub fn Queue.is_empty(self) -> Bool { @size == 0 }

// Copies a piece of any size onto the end of the message that's being built.
pub inline fn Queue.add_copy(edit self, bytes: [u8]) {
  tested claim if (old self).is_valid() { @is_valid() }

  // A queue that has been waiting has no room at first, and its records have left the cache.
  @stream.add_copy(bytes, () => @messages.prefetch())
}

// Puts a buffer on the end of the message that's being built, and keeps it until `next_free` gives
// it back. A short one is copied, and is free at once. A long one is written from where it lies.
//
// Call it as `queue.add(take body)`. Without `take`, a body that you use again is copied by the
// call.
pub fn Queue.add(edit self, take buffer: B) {
  tested claim if (old self).is_valid() { @is_valid() }

  // None of a long buffer is copied, and it isn't free yet.
  claim if (old buffer).contents().size >= old @copy_below {
    identical(@stream.chunks, old @stream.chunks)
      and identical(@stream.loans.free, old @stream.loans.free)
      and @stream.front == old @stream.front
      and @stream.loans.first == old @stream.loans.first
      and @stream.loans.held.size == old @stream.loans.held.size + 1
      and identical(@stream.loans.held[@stream.loans.held.size - 1].buffer, some(old buffer))
  }

  size = buffer.contents().size
  if size < @copy_below {
    @add_copy(buffer.contents())
    @stream.add_free(buffer)
  } else {
    @stream.add_loan(buffer)
    @draft_borrowed += size
  }
}

// Makes a message of the pieces added since the last call. Only now can they be written.
pub inline fn Queue.finish(edit self) -> ignorable MessageId {
  tested claim if (old self).is_valid() { @is_valid() }
  tested claim if (old self).is_valid() {
    @waiting().starts_with((old self).waiting()) and @waiting().size == @size
  }

  end = @stream.end()
  @size += end.copied - @messages.end.copied + @draft_borrowed
  @draft_borrowed = 0
  MessageId { number: @messages.add(end) }
}

// Returns the next bytes to write, as much of them as fits both limits. No slice is empty.
pub fn Queue.slices(self, max_slices: Size, max_bytes: Size? = none) -> List<[u8]> {
  claim result.size <= max_slices
  claim if max_bytes is some(limit) { result.sum(slice => slice.size) <= limit }

  // It only leaves waiting bytes out to keep to a limit.
  claim result.size == max_slices
    or result.sum(slice => slice.size) == min(@size, max_bytes else @size)

  var slices = List<[u8]>(), offer = @start_offer(max_bytes)
  while offer.left > 0 and slices.size < max_slices { slices.push(@next_slice(edit offer)) }
  slices
}

// Records that a write accepted the first `count` bytes. If it fails, nothing has changed.
pub fn Queue.advance(edit self, count: Int) fails BadCount {
  tested claim if (old self).is_valid() { @is_valid() }
  claim fails == not 0 <= count <= old @size
  claim if succeeds { @size == old @size - count } else { identical(self, old self) }
  tested claim if succeeds and (old self).is_valid() { @waiting() == (old self).waiting()[count..] }

  if not 0 <= count <= @size { fail BadCount { count, available: @size } }

  // The connection is full, so the queue may wait a while, and others can use its spare memory.
  if count == 0 { return @stream.shrink() }

  @size -= count
  if @size > 0 {
    @advance_partly(count)
  } else {
    @stream.pass(@messages.end)
    @loan_sent = 0
  }

  @drop_passed()
}

// Makes one write: it offers slices to `send`, advances by the number of bytes that `send` says
// were accepted, and returns that number. `send` isn't called if there's nothing to offer. If
// `send` fails, or returns a count that's impossible for the offer, the queue stays as it was.
pub fn Queue.write<B: Buffer, E>(
  edit self,
  max_slices: Size,
  max_bytes: Size? = none,
  send: fn([[u8]]) -> Int fails E,
) -> ignorable Int fails E | BadCount {
  claim if succeeds { @size == old @size - result } else { identical(self, old self) }

  if @size == 0 or max_slices == 0 or max_bytes == 0 { return 0 }
  var offer = @start_offer(max_bytes), few = ["".bytes; few_slices], filled = 0
  wanted = offer.left
  while offer.left > 0 and filled < min(max_slices, few_slices) {
    few[filled] = @next_slice(edit offer)
    filled += 1
  }

  var many = List<[u8]>()
  if offer.left > 0 and filled < max_slices {
    many.extend(few)
    while offer.left > 0 and many.size < max_slices { many.push(@next_slice(edit offer)) }
  }

  offered = wanted - offer.left
  count = send(if many.is_empty() { few[..filled] } else { many[..] })
  if not 0 <= count <= offered { fail BadCount { count, available: offered } }
  @advance(count)
  count
}

// Takes a message out of the queue, and frees its buffers. It returns false, and changes nothing,
// if any of the message has been sent, if it was canceled before, or if it has no bytes.
//
// The queue learns of a write from `advance`, so don't cancel between a write and its `advance`.
pub fn Queue.cancel(edit self, id: MessageId) -> Bool {
  tested claim if (old self).is_valid() { @is_valid() }
  claim result or identical(self, old self)
  tested claim if (old self).is_valid() {
    @waiting().size == @size and result == (@size < old @size)
  }

  span = @messages.cancel(id.number, @untouched()) else return false
  @size -= @stream.cancel(span)
  @wasted += span.end.copied - span.start.copied
  @wasted += record_size * (1 + span.end.loans - span.start.loans)
  if span.start == @stream.front {
    @skip_first_hole(@messages.first_hole() else panic("the message made a hole"))
    @drop_passed()
    if @messages.first_hole() is none { @wasted = 0 }
  }

  // The front never reaches the holes if the connection has stalled, so they're reclaimed here.
  if @is_mostly_holes() { @close_holes() }
  true
}

// Returns a buffer that the queue has finished with, in the order that they became free. The queue
// holds each one until it's returned, so call this until it returns none.
pub fn Queue.next_free(edit self) -> B? {
  tested claim if (old self).is_valid() { @is_valid() }

  @stream.next_free()
}

// Gives up on whatever wasn't written, as when the connection has closed, and returns every buffer
// that `next_free` hasn't. Just dropping the queue drops those buffers too.
pub fn Queue.close(take self) -> List<B> {
  var buffers = List<B>()
  @stream.pass(@stream.end())
  while @stream.next_free() is some(buffer) { buffers.push(buffer) }
  buffers
}

// Every byte that's waiting to be written, for the claims above.
spec fn Queue.waiting(self) -> [u8] { concat(@slices(@size)) }

// Whether the fields agree with each other, as they do in any queue that began with `new`.
spec fn Queue.is_valid(self) -> Bool {
  finished = Span { start: @stream.front, end: @messages.end }
  draft = Span { start: @messages.end, end: @stream.end() }
  partly_sent = Span { start: @stream.front, end: @messages.first_start_from(@untouched()) }
  @copy_below >= 1
    and @stream.loans.first <= @stream.front.loans
    and @stream.loans.held.map(loan => loan.after_copied).is_sorted()
    and @has_span(partly_sent, false)
    and @messages.is_valid(@untouched(), (span, is_canceled) => @has_span(span, is_canceled))
    and @has_span(draft, false)
    and (@loan_sent == 0
      or (partly_sent.end.loans > @stream.front.loans
        and @copied_run(@stream.front, none, 1) == 0
        and 0 < @loan_sent < @stream.loan_bytes(@stream.front.loans).size))
    and @draft_borrowed == @borrowed_in(draft)
    and @size
      == finished.end.copied
        - @stream.front.copied
        - @messages.copied_in_holes(@untouched())
        + @borrowed_in(finished)
        - @loan_sent
}

// Whether a span is in the stream, and holds its loans' buffers unless it was canceled.
spec fn Queue.has_span(self, span: Span, is_canceled: Bool) -> Bool {
  span.start.copied <= span.end.copied
    and @stream.front.loans <= span.start.loans <= span.end.loans <= @stream.end().loans
    and not (is_canceled and span.start == @stream.front)
    and range_list(span.start.loans, span.end.loans).all(number => {
      loan = @stream.loans.at(number)
      span.start.copied <= loan.after_copied <= span.end.copied
        and if is_canceled { loan.buffer is none } else { loan.size() > 0 }
    })
}

spec fn Queue.borrowed_in(self, span: Span) -> Int {
  range_list(span.start.loans, span.end.loans).sum(number => @stream.loans.at(number).size())
}

// It's too late to cancel a message that starts at a lower rank than this.
fn Queue.untouched(self) -> Int { @stream.front.rank() + Int(@loan_sent > 0) }

inline fn Queue.start_offer(self, max_bytes: Size?) -> Offer {
  left = min(@size, max_bytes else @size)
  Offer { left, at: @stream.front, loan_sent: @loan_sent, next_hole: @messages.first_hole() }
}

inline fn Queue.next_slice(self, edit offer: Offer) -> [u8] {
  if offer.next_hole is some(hole) and hole.start == offer.at {
    offer.at = copy hole.end
    offer.next_hole = @messages.hole_after(hole)
  }

  copied = @copied_run(offer.at, offer.next_hole, offer.left)
  if copied > 0 {
    slice = @stream.chunks.slice(offer.at.copied, offer.at.copied + copied)
    offer.at.copied += slice.size
    offer.left -= slice.size
    slice
  } else {
    slice = @stream.loan_bytes(offer.at.loans)[offer.loan_sent..].first_items(offer.left)
    offer.at.loans += 1
    offer.loan_sent = 0
    offer.left -= slice.size
    slice
  }
}

// How many copied bytes come between `at` and the next loan or hole, up to `limit`. If there are
// none, and `at` isn't the start of the hole, then a loan comes next.
fn Queue.copied_run(self, at: Mark, next_hole: Hole?, limit: Int) -> Int {
  var count = limit
  if next_hole is some(hole) { count = min(count, hole.start.copied - at.copied) }
  @stream.copied_run(at, count)
}

inline fn Queue.advance_partly(edit self, count: Int) {
  var left = count, hole = @messages.first_hole()
  while left > 0 {
    copied = @copied_run(@stream.front, hole, left)
    if copied > 0 {
      @stream.pass(Mark { ..@stream.front, copied: @stream.front.copied + copied })
      left -= copied
    } else {
      left -= @advance_in_loan(left)
    }

    if hole is some(reached) and reached.start == @stream.front {
      @skip_first_hole(reached)
      hole = @messages.first_hole()
    }
  }
}

// Passes up to `limit` bytes of the loan at the front, and returns how many. The last one frees it.
fn Queue.advance_in_loan(edit self, limit: Int) -> Int {
  unsent = @stream.loan_bytes(@stream.front.loans).size - @loan_sent
  if limit < unsent {
    @loan_sent += limit
    return limit
  }

  @stream.pass(Mark { ..@stream.front, loans: @stream.front.loans + 1 })
  @loan_sent = 0
  unsent
}

fn Queue.skip_first_hole(edit self, hole: Hole) {
  @messages.drop_first_hole()
  @stream.pass(hole.end)
}

// Drops the chunks that are behind the front, and the messages that it's too late to cancel.
fn Queue.drop_passed(edit self) {
  @stream.drop_passed()
  if @size == 0 { @messages.clear() } else { @messages.trim(@untouched()) }
}

// Waiting until the holes are half of the queue's own memory keeps a cancel's average cost low.
inline fn Queue.is_mostly_holes(self) -> Bool {
  if @wasted <= @stream.chunks.chunk_size { return false }

  // They are if the messages' records take less than this.
  margin =
    2 * @wasted - @stream.chunks.held() - record_size * (@stream.loans.end() - @stream.front.loans)
  margin > 0 and not @messages.has_at_least(margin.ceil_div(record_size), @untouched())
}

// Builds the stream again without its holes. Copied bytes are copied once more, but loans only
// move.
fn Queue.close_holes(edit self) {
  untouched = @untouched()
  partly_sent = Span { start: @stream.front, end: @messages.first_start_from(untouched) }
  draft = Span { start: @messages.end, end: @stream.end() }
  var from = @stream.split_off()
  from.move(partly_sent, edit @stream)
  @messages.close_holes(untouched, edit from, edit @stream)
  from.move(draft, edit @stream)
  @wasted = 0
}
