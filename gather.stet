// An outgoing byte queue for a connection that accepts only some bytes at a time.

pub module

import ./backlog { Backlog, Offer }

// Something that holds bytes, which the queue can keep until it has written them. A `List<u8>` and
// a Text are buffers, and so is a Frozen buffer, which many queues can send at once.
pub trait Buffer { contents(self) -> [u8] }

pub Text is Buffer {
  fn contents(self) -> [u8] { @bytes }
}

pub List<T: Byte> is Buffer {
  fn contents(self) -> [u8] { T.as_bytes(self) }
}

pub Frozen<B: Buffer + Owned> is Buffer {
  fn contents(self) -> [u8] { @value.contents() }
}

// A trait can't be given to `List<u8>` alone, so it's given to lists of this, which only u8 is.
trait Byte { as_bytes(items: [Self]) -> [u8] }

pub u8 is Byte {
  fn as_bytes(items: [u8]) -> [u8] { items }
}

pub data Options {
  // A buffer with fewer bytes than this is copied, and any other is borrowed.
  copy_below: Int = 512,
  // The size of the chunks that copied pieces share.
  chunk_size: Int = 16 * 1024,
} where copy_below >= 1 and chunk_size >= 1

// A write was said to have accepted a negative number of bytes, or more than there were.
pub data BadCount { count: Int, available: Int }

BadCount is Shown {
  fn text(self) -> Text { "a write can't have accepted {@count} of {@available} bytes" }
}

// Names a message, for `cancel`. Nothing ties it to its queue, so use it only with that one.
pub type MessageId { number: Size }

pub MessageId is Equal

// `write` keeps this many slices on the stack, and only allocates for a longer offer.
const few_slices = 12

// It's unique because a copy of it would copy every body, and report each one free a second time.
pub unique type Queue<B: Buffer> {
  // How many bytes of finished messages are waiting to be written.
  pub readonly size: Size = 0,
  copy_below: Int,
  backlog: Backlog<B>,
}

pub fn Queue.new(options: Options = Options {}) -> Queue<B> {
  tested claim result.is_valid()

  Queue { copy_below: options.copy_below, backlog: Backlog.new(options.chunk_size) }
}

// Whether there's nothing to write. A message that isn't finished doesn't count.
pub fn Queue.is_empty(self) -> Bool { @size == 0 }

// Copies a piece of any size onto the end of the message that's being built.
pub inline fn Queue.add_copy(edit self, bytes: [u8]) {
  tested claim if (old self).is_valid() { @is_valid() }

  @backlog.add_copy(bytes)
}

// Puts a buffer on the end of the message that's being built, and keeps it until `next_free` gives
// it back. A short one is copied, and is free at once. A long one is written from where it lies.
//
// Call it as `queue.add(take body)`. Without `take`, a body that you use again is copied by the
// call.
pub fn Queue.add(edit self, take buffer: B) {
  tested claim if (old self).is_valid() { @is_valid() }

  // None of a long buffer is copied, and it isn't free yet.
  claim if (old buffer).contents().size >= old @copy_below {
    identical(@backlog.stream.chunks, old @backlog.stream.chunks)
      and identical(@backlog.stream.loans.free, old @backlog.stream.loans.free)
      and @backlog.stream.front == old @backlog.stream.front
      and @backlog.stream.loans.first == old @backlog.stream.loans.first
      and @backlog.stream.loans.held.size == old @backlog.stream.loans.held.size + 1
      and identical(
        @backlog.stream.loans.held[@backlog.stream.loans.held.size - 1].buffer,
        some(old buffer),
      )
  }

  if buffer.contents().size < @copy_below {
    @backlog.add_copy(buffer.contents())
    @backlog.add_free(buffer)
  } else {
    @backlog.add_loan(buffer)
  }
}

// Makes a message of the pieces added since the last call. Only now can they be written.
pub inline fn Queue.finish(edit self) -> ignorable MessageId {
  tested claim if (old self).is_valid() { @is_valid() }
  tested claim if (old self).is_valid() {
    @waiting().starts_with((old self).waiting()) and @waiting().size == @size
  }

  @size += @backlog.draft_size()
  MessageId { number: @backlog.finish() }
}

// Returns the next bytes to write, as much of them as fits both limits. No slice is empty.
pub fn Queue.slices(self, max_slices: Size, max_bytes: Size? = none) -> List<[u8]> {
  claim result.size <= max_slices
  claim if max_bytes is some(limit) { result.sum(slice => slice.size) <= limit }

  // It only leaves waiting bytes out to keep to a limit.
  claim result.size == max_slices
    or result.sum(slice => slice.size) == min(@size, max_bytes else @size)

  var slices = List<[u8]>(), offer = @start_offer(max_bytes)
  while offer.left > 0 and slices.size < max_slices { slices.push(@backlog.next_slice(edit offer)) }
  slices
}

// Records that a write accepted the first `count` bytes. If it fails, nothing has changed.
pub fn Queue.advance(edit self, count: Int) fails BadCount {
  tested claim if (old self).is_valid() { @is_valid() }
  claim fails == not 0 <= count <= old @size
  claim if succeeds { @size == old @size - count } else { identical(self, old self) }
  tested claim if succeeds and (old self).is_valid() { @waiting() == (old self).waiting()[count..] }

  if not 0 <= count <= @size { fail BadCount { count, available: @size } }

  // The connection is full, so the queue may wait a while, and others can use its spare memory.
  if count == 0 { return @backlog.shrink() }

  @size -= count
  if @size > 0 { @backlog.advance_partly(count) } else { @backlog.drain() }
}

// Makes one write: it offers slices to `send`, advances by the number of bytes that `send` says
// were accepted, and returns that number. `send` isn't called if there's nothing to offer. If
// `send` fails, or returns a count that's impossible for the offer, the queue stays as it was.
pub fn Queue.write<B: Buffer, E>(
  edit self,
  max_slices: Size,
  max_bytes: Size? = none,
  send: fn([[u8]]) -> Int fails E,
) -> ignorable Int fails E | BadCount {
  claim if succeeds { @size == old @size - result } else { identical(self, old self) }

  if @size == 0 or max_slices == 0 or max_bytes == 0 { return 0 }
  var offer = @start_offer(max_bytes), few = ["".bytes; few_slices], filled = 0
  wanted = offer.left
  while offer.left > 0 and filled < min(max_slices, few_slices) {
    few[filled] = @backlog.next_slice(edit offer)
    filled += 1
  }

  var many = List<[u8]>()
  if offer.left > 0 and filled < max_slices {
    many.extend(few)
    while offer.left > 0 and many.size < max_slices { many.push(@backlog.next_slice(edit offer)) }
  }

  offered = wanted - offer.left
  count = send(if many.is_empty() { few[..filled] } else { many[..] })
  if not 0 <= count <= offered { fail BadCount { count, available: offered } }
  @advance(count)
  count
}

// Takes a message out of the queue, and frees its buffers. It returns false, and changes nothing,
// if any of the message has been sent, if it was canceled before, or if it has no bytes.
//
// The queue learns of a write from `advance`, so don't cancel between a write and its `advance`.
pub fn Queue.cancel(edit self, id: MessageId) -> Bool {
  tested claim if (old self).is_valid() { @is_valid() }
  claim result or identical(self, old self)
  tested claim if (old self).is_valid() {
    @waiting().size == @size and result == (@size < old @size)
  }

  removed = @backlog.cancel(id.number) else return false
  @size -= removed
  true
}

// Returns a buffer that the queue has finished with, in the order that they became free. The queue
// holds each one until it's returned, so call this until it returns none.
pub fn Queue.next_free(edit self) -> B? {
  tested claim if (old self).is_valid() { @is_valid() }

  @backlog.next_free()
}

// Gives up on whatever wasn't written, as when the connection has closed, and returns every buffer
// that `next_free` hasn't. Just dropping the queue drops those buffers too.
pub fn Queue.close(take self) -> List<B> { (take @backlog).close() }

inline fn Queue.start_offer(self, max_bytes: Size?) -> Offer {
  @backlog.start_offer(min(@size, max_bytes else @size))
}

spec fn Queue.is_valid(self) -> Bool { @copy_below >= 1 and @backlog.agrees(@size) }

// Every byte that's waiting to be written, for the claims above.
spec fn Queue.waiting(self) -> [u8] { concat(@slices(@size)) }
