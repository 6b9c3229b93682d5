// An outgoing byte queue for a connection that accepts only some bytes at a time.

pub module

import ./chunks { Chunks }
import ./holes { Hole, Holes, Mark }

// Something that holds bytes, which the queue can keep until it has written them. A `List<u8>` and
// a Text are buffers, and so is a Frozen buffer, which many queues can send at once.
pub trait Buffer { contents(self) -> [u8] }

pub Text is Buffer {
  fn contents(self) -> [u8] { @bytes }
}

pub List<T: Byte> is Buffer {
  fn contents(self) -> [u8] { T.as_bytes(self) }
}

pub Frozen<B: Buffer + Owned> is Buffer {
  fn contents(self) -> [u8] { @value.contents() }
}

// A trait can't be given to `List<u8>` alone, so it's given to lists of this, which only u8 is.
trait Byte { as_bytes(items: [Self]) -> [u8] }

pub u8 is Byte {
  fn as_bytes(items: [u8]) -> [u8] { items }
}

pub data Options {
  // A buffer with fewer bytes than this is copied, and any other is borrowed.
  copy_below: Int = 512,
  // The size of the chunks that copied pieces share.
  chunk_size: Int = 16 * 1024,
} where copy_below >= 1 and chunk_size >= 1

// A write was said to have accepted a negative number of bytes, or more than there were.
pub data BadCount { count: Int, available: Int }

BadCount is Shown {
  fn text(self) -> Text { "a write can't have accepted {@count} of {@available} bytes" }
}

// Names a message, for `cancel`. Nothing ties it to its queue, so use it only with that one.
pub type MessageId { number: Int }

pub MessageId is Equal

// A message ends where the next one starts.
data Message { number: Int, start: Mark }

// About how many bytes a Message or a Loan takes.
const record_size = 32

// A borrowed buffer, which is written once `after_copied` copied bytes have gone before it. The
// buffer is none if its message was canceled.
type Loan<B: Buffer> { after_copied: Int, buffer: B? }

// It's unique because a copy of it would copy every body, and report each one free a second time.
pub unique type Queue<B: Buffer> {
  // How many bytes of finished messages are waiting to be written.
  pub readonly size: Size = 0,
  copy_below: Int,
  // The stream is the copied bytes, with each loan put in at its place, less the holes.
  chunks: Chunks,
  loans: Deque<Loan<B>> = Deque(),
  holes: Holes = Holes.new(),
  // At least the memory that the holes tie up, as `footprint` counts it.
  wasted: Int = 0,
  // The messages that the front hasn't entered, in order, including canceled ones.
  messages: Deque<Message> = Deque(),
  next_number: Int = 0,
  // Where the next write starts, which is never in a hole. If a loan is there, `loan_sent` of its
  // bytes have gone already.
  front: Mark = Mark {},
  loan_sent: Int = 0,
  // Where the draft starts, which is the message that's still being built, and its borrowed bytes.
  draft: Mark = Mark {},
  draft_borrowed: Int = 0,
  // The buffers that `next_free` has yet to return.
  free: Deque<B> = Deque(),
}

pub fn Queue.new(options: Options = Options {}) -> Queue<B> {
  Queue { copy_below: options.copy_below, chunks: Chunks.new(options.chunk_size) }
}

// Whether there's nothing to write. A message that isn't finished doesn't count.
pub fn Queue.is_empty(self) -> Bool { @size == 0 }

// Copies a piece of any size onto the end of the message that's being built.
pub inline fn Queue.add_copy(edit self, bytes: [u8]) { @chunks.add(bytes) }

// Puts a buffer on the end of the message that's being built, and keeps it until `next_free` gives
// it back. A short one is copied, and is free at once. A long one is written from where it lies.
//
// Call it as `queue.add(take body)`. Without `take`, a body that you use again is copied by the
// call.
pub fn Queue.add(edit self, take buffer: B) {
  // None of a long buffer is copied, and it isn't free yet.
  tested claim if (old buffer).contents().size >= old @copy_below {
    identical(@chunks, old @chunks)
      and identical(@free, old @free)
      and @loans.size == old @loans.size + 1
      and identical(@loans[@loans.size - 1].buffer, some(old buffer))
  }

  size = buffer.contents().size
  if size < @copy_below {
    @chunks.add(buffer.contents())
    @free.push_back(buffer)
  } else {
    @loans.push_back(Loan { after_copied: @chunks.end(), buffer })
    @draft_borrowed += size
  }
}

// Makes a message of the pieces added since the last call. Only now can they be written.
pub fn Queue.finish(edit self) -> ignorable MessageId {
  tested claim @waiting().starts_with((old self).waiting()) and @waiting().size == @size

  number = @next_number
  @next_number += 1
  end = @end()
  if end != @draft { @messages.push_back(Message { number, start: @draft }) }
  @size += end.copied - @draft.copied + @draft_borrowed
  @draft = end
  @draft_borrowed = 0
  MessageId { number }
}

// Returns the next bytes to write, as much of them as fits both limits. No slice is empty.
pub fn Queue.slices(self, max_slices: Size, max_bytes: Size? = none) -> List<[u8]> {
  tested claim result.size <= max_slices
  tested claim if max_bytes is some(limit) { result.sum(slice => slice.size) <= limit }

  // It only leaves waiting bytes out to keep to a limit.
  tested claim result.size == max_slices
    or result.sum(slice => slice.size) == min(@size, max_bytes else @size)

  var slices = List<[u8]>(), left = min(@size, max_bytes else @size)
  var at = @front, loan_sent = @loan_sent, hole = @holes.first()
  while left > 0 and slices.size < max_slices {
    if hole is some(reached) and reached.start == at {
      at = copy reached.end
      hole = @holes.first_from(at)
    }

    copied = @copied_run(at, hole, left)
    if copied > 0 {
      slice = @chunks.slice(at.copied, at.copied + copied)
      slices.push(slice)
      at.copied += slice.size
      left -= slice.size
    } else {
      slice = @loan_bytes(at.loans)[loan_sent..].first_items(left)
      slices.push(slice)
      at.loans += 1
      loan_sent = 0
      left -= slice.size
    }
  }

  slices
}

// Records that a write accepted the first `count` bytes. If it fails, nothing has changed.
pub fn Queue.advance(edit self, count: Int) fails BadCount {
  tested claim fails == not 0 <= count <= old @size
  tested claim if succeeds { @size == old @size - count } else { identical(self, old self) }
  tested claim if succeeds { @waiting() == (old self).waiting()[count..] }

  if not 0 <= count <= @size { fail BadCount { count, available: @size } }
  @size -= count
  var left = count, hole = @holes.first()
  while left > 0 {
    copied = @copied_run(@front, hole, left)
    if copied > 0 {
      @front.copied += copied
      left -= copied
    } else {
      left -= @advance_in_loan(left)
    }

    if hole is some(reached) and reached.start == @front {
      @skip_first_hole(reached)
      hole = @holes.first()
    }
  }

  @drop_passed()
}

// Makes one write: it offers slices to `send`, advances by the number of bytes that `send` says
// were accepted, and returns that number. `send` isn't called if there's nothing to offer. If
// `send` fails, or returns a count that's impossible for the offer, the queue stays as it was.
pub fn Queue.write<B: Buffer, E>(
  edit self,
  max_slices: Size,
  max_bytes: Size? = none,
  send: fn([[u8]]) -> Int fails E,
) -> ignorable Int fails E | BadCount {
  tested claim if succeeds { @size == old @size - result } else { identical(self, old self) }

  slices = @slices(max_slices, max_bytes)
  if slices.is_empty() { return 0 }
  offered = slices.sum(slice => slice.size)
  count = send(slices)
  if not 0 <= count <= offered { fail BadCount { count, available: offered } }
  @advance(count)
  count
}

// Takes a message out of the queue, and frees its buffers. It returns false, and changes nothing,
// if any of the message has been sent, if it was canceled before, or if it has no bytes.
//
// The queue learns of a write from `advance`, so don't cancel between a write and its `advance`.
pub fn Queue.cancel(edit self, id: MessageId) -> Bool {
  tested claim result or identical(self, old self)
  tested claim @waiting().size == @size and result == (@size < old @size)

  index = @find_message(id.number) else return false
  hole = Hole { start: @messages[index].start, end: @messages.get(index + 1)?.start else @draft }
  if not @holes.add(hole) { return false }
  @size -= hole.end.copied - hole.start.copied
  for number in hole.start.loans..hole.end.loans {
    buffer = @loans[number - @front.loans].buffer.take() else panic("a message is canceled once")
    @size -= buffer.contents().size
    @free.push_back(buffer)
  }

  if @holes.first() is some(first) and first.start == @front {
    @skip_first_hole(first)
    @drop_passed()
  }

  // The front never reaches the holes if the connection has stalled, so they're reclaimed here.
  // Waiting until they're half of the memory keeps the average cost of a cancel low.
  @wasted += hole.end.copied - hole.start.copied
  @wasted += record_size * (1 + hole.end.loans - hole.start.loans)
  if @holes.first() is none { @wasted = 0 }
  if @wasted > @chunks.chunk_size and @wasted > @footprint() / 2 { @close_holes() }
  true
}

// Returns a buffer that the queue has finished with, in the order that they became free. The queue
// holds each one until it's returned, so call this until it returns none.
pub fn Queue.next_free(edit self) -> B? { @free.pop_front() }

// Gives up on whatever wasn't written, as when the connection has closed, and returns every buffer
// that `next_free` hasn't. Just dropping the queue drops those buffers too.
pub fn Queue.close(take self) -> List<B> {
  var buffers = (take @free).into_list()
  while @loans.pop_front() is some(loan) {
    if take loan.buffer is some(buffer) { buffers.push(buffer) }
  }

  buffers
}

// Every byte that's waiting to be written, for the claims above.
spec fn Queue.waiting(self) -> [u8] { concat(@slices(@size)) }

fn Queue.end(self) -> Mark {
  Mark { copied: @chunks.end(), loans: @front.loans + @loans.size }
}

fn Queue.find_message(self, number: Int) -> Int? {
  // Numbers rise by at least one, so the two ends narrow the search. With no gaps, they settle it.
  from_first = number - (try @messages.first()).number
  from_last = (try @messages.last()).number - number
  if from_first < 0 or from_last < 0 { return none }
  var low = max(@messages.size - 1 - from_last, 0), high = min(from_first, @messages.size - 1)
  while low < high {
    middle = low + (high - low) / 2
    if @messages[middle].number < number { low = middle + 1 } else { high = middle }
  }

  if @messages[low].number == number { low } else { none }
}

fn Queue.loan_bytes(self, number: Int) -> [u8] {
  buffer = @loans[number - @front.loans].buffer else panic("a canceled loan is in a hole")
  buffer.contents()
}

// How many copied bytes come between `at` and the next loan or hole, up to `limit`. If there are
// none, and `at` isn't the start of the hole, then a loan comes next.
fn Queue.copied_run(self, at: Mark, next_hole: Hole?, limit: Int) -> Int {
  var count = limit
  if next_hole is some(hole) { count = min(count, hole.start.copied - at.copied) }
  if @loans.get(at.loans - @front.loans) is some(loan) {
    count = min(count, loan.after_copied - at.copied)
  }

  count
}

// Passes up to `limit` bytes of the loan at the front, and returns how many. The last one frees it.
fn Queue.advance_in_loan(edit self, limit: Int) -> Int {
  unsent = @loan_bytes(@front.loans).size - @loan_sent
  if limit < unsent {
    @loan_sent += limit
    return limit
  }

  loan = @loans.pop_front() else panic("a loan is at the front")
  @free.push_back(take loan.buffer else panic("a canceled loan is in a hole"))
  @front.loans += 1
  @loan_sent = 0
  unsent
}

fn Queue.skip_first_hole(edit self, hole: Hole) {
  _ = @holes.pop_first()
  for _ in hole.start.loans..hole.end.loans { _ = @loans.pop_front() }
  @front = hole.end
}

// Drops the chunks that are behind the front, and the messages that it's too late to cancel.
fn Queue.drop_passed(edit self) {
  @chunks.drop_before(@front.copied)
  first_untouched = @front.rank() + Int(@loan_sent > 0)
  while @messages.first() is some(message) and message.start.rank() < first_untouched {
    @messages.pop_front()
  }
}

// About how many bytes of its own the queue is using, which leaves out the borrowed ones.
fn Queue.footprint(self) -> Int {
  @chunks.held() + record_size * (@messages.size + @loans.size)
}

// Builds the stream again without its holes. Copied bytes are copied once more, but loans only
// move.
fn Queue.close_holes(edit self) {
  var from = @front
  end = @end()
  chunks = replace(edit @chunks, Chunks.new(@chunks.chunk_size))
  var loans = replace(edit @loans, Deque()), messages = replace(edit @messages, Deque())
  @front = Mark {}
  @wasted = 0

  // Each pass keeps the part before a hole, and drops the hole. The last has an empty one at the
  // end.
  loop {
    hole = @holes.pop_first() else Hole { start: end, end }
    to = @end()
    @chunks.add_from(chunks, from.copied, hole.start.copied)
    for number in from.loans..hole.end.loans {
      var loan = loans.pop_front() else panic("a mark counts the loans before it")
      loan.after_copied += to.copied - from.copied
      if number < hole.start.loans { @loans.push_back(loan) }
    }

    while messages.first() is some(message) and message.start.rank() < hole.end.rank() {
      if message.start.rank() < hole.start.rank() {
        @messages.push_back(Message { ..message, start: message.start.moved(from, to) })
      }

      messages.pop_front()
    }

    if hole.start == end {
      @draft = @draft.moved(from, to)
      return
    }

    from = hole.end
  }
}
