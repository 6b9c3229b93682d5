// An outgoing byte queue for a connection that accepts only some bytes at a time.

pub module

import ./chunks { Chunks }
import ./loans { Loans }
import ./messages { Hole, Mark, Messages, Span }

// Something that holds bytes, which the queue can keep until it has written them. A `List<u8>` and
// a Text are buffers, and so is a Frozen buffer, which many queues can send at once.
pub trait Buffer { contents(self) -> [u8] }

pub Text is Buffer {
  fn contents(self) -> [u8] { @bytes }
}

pub List<T: Byte> is Buffer {
  fn contents(self) -> [u8] { T.as_bytes(self) }
}

pub Frozen<B: Buffer + Owned> is Buffer {
  fn contents(self) -> [u8] { @value.contents() }
}

// A trait can't be given to `List<u8>` alone, so it's given to lists of this, which only u8 is.
trait Byte { as_bytes(items: [Self]) -> [u8] }

pub u8 is Byte {
  fn as_bytes(items: [u8]) -> [u8] { items }
}

pub data Options {
  // A buffer with fewer bytes than this is copied, and any other is borrowed.
  copy_below: Int = 512,
  // The size of the chunks that copied pieces share.
  chunk_size: Int = 16 * 1024,
} where copy_below >= 1 and chunk_size >= 1

// A write was said to have accepted a negative number of bytes, or more than there were.
pub data BadCount { count: Int, available: Int }

BadCount is Shown {
  fn text(self) -> Text { "a write can't have accepted {@count} of {@available} bytes" }
}

// Names a message, for `cancel`. Nothing ties it to its queue, so use it only with that one.
pub type MessageId { number: Size }

pub MessageId is Equal

// About how many bytes it takes to keep track of a message or a loan.
const record_size = 32

// How far an offer has got, and how many more bytes it may have.
data Offer { left: Int, at: Mark, loan_sent: Int, next_hole: Hole? }

// `write` keeps this many slices on the stack, and only allocates for a longer offer.
const few_slices = 12

// It's unique because a copy of it would copy every body, and report each one free a second time.
pub unique type Queue<B: Buffer> {
  // How many bytes of finished messages are waiting to be written.
  pub readonly size: Size = 0,
  copy_below: Int,
  // The stream is the copied bytes, with each loan put in at its place, less the holes.
  chunks: Chunks,
  loans: Loans<B> = Loans.new(),
  messages: Messages = Messages.new(),
  // At least the memory that the holes tie up, as `is_mostly_holes` counts it.
  wasted: Int = 0,
  // Where the next write starts, which is never in a hole. If a loan is there, `loan_sent` of its
  // bytes have gone already.
  front: Mark = Mark {},
  loan_sent: Int = 0,
  // The borrowed bytes of the draft, which is the message that's still being built.
  draft_borrowed: Int = 0,
}

pub fn Queue.new(options: Options = Options {}) -> Queue<B> {
  tested claim result.is_valid()

  Queue { copy_below: options.copy_below, chunks: Chunks.new(options.chunk_size) }
}

// Whether there's nothing to write. A message that isn't finished doesn't count.
pub fn Queue.is_empty(self) -> Bool { @size == 0 }

// Copies a piece of any size onto the end of the message that's being built.
pub inline fn Queue.add_copy(edit self, bytes: [u8]) {
  tested claim if (old self).is_valid() { @is_valid() }

  if not @chunks.add_quickly(bytes) {
    // A queue that has been waiting comes here first, and its records have left the cache.
    @messages.prefetch()
    @chunks.add_any(bytes)
  }
}

// Puts a buffer on the end of the message that's being built, and keeps it until `next_free` gives
// it back. A short one is copied, and is free at once. A long one is written from where it lies.
//
// Call it as `queue.add(take body)`. Without `take`, a body that you use again is copied by the
// call.
pub fn Queue.add(edit self, take buffer: B) {
  tested claim if (old self).is_valid() { @is_valid() }

  // None of a long buffer is copied, and it isn't free yet.
  claim if (old buffer).contents().size >= old @copy_below {
    identical(@chunks, old @chunks)
      and identical(@loans.free, old @loans.free)
      and @front == old @front
      and @loans.first == old @loans.first
      and @loans.held.size == old @loans.held.size + 1
      and identical(@loans.held[@loans.held.size - 1].buffer, some(old buffer))
  }

  size = buffer.contents().size
  if size < @copy_below {
    @chunks.add(buffer.contents())
    @loans.add_free(buffer, @front.loans)
  } else {
    @loans.add(@chunks.end(), buffer)
    @draft_borrowed += size
  }
}

// Makes a message of the pieces added since the last call. Only now can they be written.
pub inline fn Queue.finish(edit self) -> ignorable MessageId {
  tested claim if (old self).is_valid() { @is_valid() }
  tested claim if (old self).is_valid() {
    @waiting().starts_with((old self).waiting()) and @waiting().size == @size
  }

  end = @end()
  @size += end.copied - @messages.end.copied + @draft_borrowed
  @draft_borrowed = 0
  MessageId { number: @messages.add(end) }
}

// Returns the next bytes to write, as much of them as fits both limits. No slice is empty.
pub fn Queue.slices(self, max_slices: Size, max_bytes: Size? = none) -> List<[u8]> {
  claim result.size <= max_slices
  claim if max_bytes is some(limit) { result.sum(slice => slice.size) <= limit }

  // It only leaves waiting bytes out to keep to a limit.
  claim result.size == max_slices
    or result.sum(slice => slice.size) == min(@size, max_bytes else @size)

  var slices = List<[u8]>(), offer = @start_offer(max_bytes)
  while offer.left > 0 and slices.size < max_slices { slices.push(@next_slice(edit offer)) }
  slices
}

// Records that a write accepted the first `count` bytes. If it fails, nothing has changed.
pub fn Queue.advance(edit self, count: Int) fails BadCount {
  tested claim if (old self).is_valid() { @is_valid() }
  claim fails == not 0 <= count <= old @size
  claim if succeeds { @size == old @size - count } else { identical(self, old self) }
  tested claim if succeeds and (old self).is_valid() { @waiting() == (old self).waiting()[count..] }

  if not 0 <= count <= @size { fail BadCount { count, available: @size } }

  // The connection is full, so the queue may wait a while, and others can use its spare memory.
  if count == 0 { return @chunks.shrink(@front.copied) }

  @size -= count
  if @size > 0 {
    @advance_partly(count)
  } else {
    @front = @messages.end
    @loan_sent = 0
  }

  @drop_passed()
}

// Makes one write: it offers slices to `send`, advances by the number of bytes that `send` says
// were accepted, and returns that number. `send` isn't called if there's nothing to offer. If
// `send` fails, or returns a count that's impossible for the offer, the queue stays as it was.
pub fn Queue.write<B: Buffer, E>(
  edit self,
  max_slices: Size,
  max_bytes: Size? = none,
  send: fn([[u8]]) -> Int fails E,
) -> ignorable Int fails E | BadCount {
  claim if succeeds { @size == old @size - result } else { identical(self, old self) }

  if @size == 0 or max_slices == 0 or max_bytes == 0 { return 0 }
  var offer = @start_offer(max_bytes), few = ["".bytes; few_slices], filled = 0
  wanted = offer.left
  while offer.left > 0 and filled < min(max_slices, few_slices) {
    few[filled] = @next_slice(edit offer)
    filled += 1
  }

  var many = List<[u8]>()
  if offer.left > 0 and filled < max_slices {
    many.extend(few)
    while offer.left > 0 and many.size < max_slices { many.push(@next_slice(edit offer)) }
  }

  offered = wanted - offer.left
  count = send(if many.is_empty() { few[..filled] } else { many[..] })
  if not 0 <= count <= offered { fail BadCount { count, available: offered } }
  @advance(count)
  count
}

// Takes a message out of the queue, and frees its buffers. It returns false, and changes nothing,
// if any of the message has been sent, if it was canceled before, or if it has no bytes.
//
// The queue learns of a write from `advance`, so don't cancel between a write and its `advance`.
pub fn Queue.cancel(edit self, id: MessageId) -> Bool {
  tested claim if (old self).is_valid() { @is_valid() }
  claim result or identical(self, old self)
  tested claim if (old self).is_valid() {
    @waiting().size == @size and result == (@size < old @size)
  }

  span = @messages.cancel(id.number, @untouched()) else return false
  @size -= span.end.copied - span.start.copied
  for number in span.start.loans..span.end.loans {
    buffer = @loans.remove(number)
    @size -= buffer.contents().size
    @loans.add_free(buffer, @front.loans)
  }

  @wasted += span.end.copied - span.start.copied
  @wasted += record_size * (1 + span.end.loans - span.start.loans)
  if span.start == @front {
    @skip_first_hole(@messages.first_hole() else panic("the message made a hole"))
    @drop_passed()
    if @messages.first_hole() is none { @wasted = 0 }
  }

  // The front never reaches the holes if the connection has stalled, so they're reclaimed here.
  if @is_mostly_holes() { @close_holes() }
  true
}

// Returns a buffer that the queue has finished with, in the order that they became free. The queue
// holds each one until it's returned, so call this until it returns none.
pub fn Queue.next_free(edit self) -> B? {
  tested claim if (old self).is_valid() { @is_valid() }

  @loans.next_free(@front.loans)
}

// Gives up on whatever wasn't written, as when the connection has closed, and returns every buffer
// that `next_free` hasn't. Just dropping the queue drops those buffers too.
pub fn Queue.close(take self) -> List<B> {
  var buffers = List<B>()
  while @loans.next_free(@loans.end()) is some(buffer) { buffers.push(buffer) }
  buffers
}

// Every byte that's waiting to be written, for the claims above.
spec fn Queue.waiting(self) -> [u8] { concat(@slices(@size)) }

// Whether the fields agree with each other, as they do in any queue that began with `new`.
spec fn Queue.is_valid(self) -> Bool {
  finished = Span { start: @front, end: @messages.end }
  draft = Span { start: @messages.end, end: @end() }
  partly_sent = Span { start: @front, end: @messages.first_start_from(@untouched()) }
  @copy_below >= 1
    and @loans.first <= @front.loans
    and @loans.held.map(loan => loan.after_copied).is_sorted()
    and @has_span(partly_sent, false)
    and @messages.is_valid(@untouched(), (span, is_canceled) => @has_span(span, is_canceled))
    and @has_span(draft, false)
    and (@loan_sent == 0
      or (partly_sent.end.loans > @front.loans
        and @copied_run(@front, none, 1) == 0
        and 0 < @loan_sent < @loan_bytes(@front.loans).size))
    and @draft_borrowed == @borrowed_in(draft)
    and @size
      == finished.end.copied
        - @front.copied
        - @messages.copied_in_holes(@untouched())
        + @borrowed_in(finished)
        - @loan_sent
}

// Whether a span is in the stream, and holds its loans' buffers unless it was canceled.
spec fn Queue.has_span(self, span: Span, is_canceled: Bool) -> Bool {
  span.start.copied <= span.end.copied
    and @front.loans <= span.start.loans <= span.end.loans <= @end().loans
    and not (is_canceled and span.start == @front)
    and range_list(span.start.loans, span.end.loans).all(number => {
      loan = @loans.at(number)
      span.start.copied <= loan.after_copied <= span.end.copied
        and if is_canceled { loan.buffer is none } else { loan.size() > 0 }
    })
}

spec fn Queue.borrowed_in(self, span: Span) -> Int {
  range_list(span.start.loans, span.end.loans).sum(number => @loans.at(number).size())
}

fn Queue.end(self) -> Mark { Mark { copied: @chunks.end(), loans: @loans.end() } }

// It's too late to cancel a message that starts at a lower rank than this.
fn Queue.untouched(self) -> Int { @front.rank() + Int(@loan_sent > 0) }

inline fn Queue.start_offer(self, max_bytes: Size?) -> Offer {
  left = min(@size, max_bytes else @size)
  Offer { left, at: @front, loan_sent: @loan_sent, next_hole: @messages.first_hole() }
}

inline fn Queue.next_slice(self, edit offer: Offer) -> [u8] {
  if offer.next_hole is some(hole) and hole.start == offer.at {
    offer.at = copy hole.end
    offer.next_hole = @messages.hole_after(hole)
  }

  copied = @copied_run(offer.at, offer.next_hole, offer.left)
  if copied > 0 {
    slice = @chunks.slice(offer.at.copied, offer.at.copied + copied)
    offer.at.copied += slice.size
    offer.left -= slice.size
    slice
  } else {
    slice = @loan_bytes(offer.at.loans)[offer.loan_sent..].first_items(offer.left)
    offer.at.loans += 1
    offer.loan_sent = 0
    offer.left -= slice.size
    slice
  }
}

fn Queue.loan_bytes(self, number: Int) -> [u8] {
  buffer = @loans.at(number).buffer else panic("a canceled loan is in a hole")
  buffer.contents()
}

// How many copied bytes come between `at` and the next loan or hole, up to `limit`. If there are
// none, and `at` isn't the start of the hole, then a loan comes next.
fn Queue.copied_run(self, at: Mark, next_hole: Hole?, limit: Int) -> Int {
  var count = limit
  if next_hole is some(hole) { count = min(count, hole.start.copied - at.copied) }
  if @loans.get(at.loans) is some(loan) { count = min(count, loan.after_copied - at.copied) }
  count
}

inline fn Queue.advance_partly(edit self, count: Int) {
  var left = count, hole = @messages.first_hole()
  while left > 0 {
    copied = @copied_run(@front, hole, left)
    if copied > 0 {
      @front.copied += copied
      left -= copied
    } else {
      left -= @advance_in_loan(left)
    }

    if hole is some(reached) and reached.start == @front {
      @skip_first_hole(reached)
      hole = @messages.first_hole()
    }
  }
}

// Passes up to `limit` bytes of the loan at the front, and returns how many. The last one frees it.
fn Queue.advance_in_loan(edit self, limit: Int) -> Int {
  unsent = @loan_bytes(@front.loans).size - @loan_sent
  if limit < unsent {
    @loan_sent += limit
    return limit
  }

  @front.loans += 1
  @loan_sent = 0
  unsent
}

fn Queue.skip_first_hole(edit self, hole: Hole) {
  @messages.drop_first_hole()
  @front = hole.end
}

// Drops the chunks that are behind the front, and the messages that it's too late to cancel.
fn Queue.drop_passed(edit self) {
  @chunks.drop_before(@front.copied)
  if @size == 0 { @messages.clear() } else { @messages.trim(@untouched()) }
}

// Waiting until the holes are half of the queue's own memory keeps a cancel's average cost low.
inline fn Queue.is_mostly_holes(self) -> Bool {
  if @wasted <= @chunks.chunk_size { return false }

  // They are if the messages' records take less than this.
  margin = 2 * @wasted - @chunks.held() - record_size * (@loans.end() - @front.loans)
  margin > 0 and not @messages.has_at_least(margin.ceil_div(record_size), @untouched())
}

// Builds the stream again without its holes. Copied bytes are copied once more, but loans only
// move.
fn Queue.close_holes(edit self) {
  untouched = @untouched()
  partly_sent = Span { start: @front, end: @messages.first_start_from(untouched) }
  draft = Span { start: @messages.end, end: @end() }
  var from = OldStream {
    chunks: replace(edit @chunks, Chunks.new(@chunks.chunk_size)),
    loans: @loans.split_off(@front.loans),
  }

  start = from.move(partly_sent, edit @chunks, edit @loans)
  @messages.close_holes(untouched, start, span => from.move(span, edit @chunks, edit @loans))
  _ = from.move(draft, edit @chunks, edit @loans)
  @front = Mark {}
  @wasted = 0
}

type OldStream<B: Buffer> { chunks: Chunks, loans: Loans<B> }

// Moves a span to the end of the new stream, and returns where that ends now. The old chunks are
// freed on the way, so that the new ones can have their memory.
inline fn OldStream.move(edit self, span: Span, edit chunks: Chunks, edit loans: Loans<B>) -> Mark {
  for number in span.start.loans..span.end.loans {
    after_copied = @loans.at(number).after_copied - span.start.copied + chunks.end()
    loans.add(after_copied, @loans.remove(number))
  }

  @chunks.drop_before(span.start.copied)
  chunks.add_from(@chunks, span.start.copied, span.end.copied)
  Mark { copied: chunks.end(), loans: loans.end() }
}
