// An outgoing byte queue for a connection that accepts only some bytes at a time.

pub module

import ./chunks { Chunks }

// Something that holds bytes, which the queue can keep until it has written them. A `List<u8>` and
// a Text are buffers, and so is a Frozen buffer, which many queues can send at once.
pub trait Buffer { contents(self) -> [u8] }

pub Text is Buffer {
  fn contents(self) -> [u8] { @bytes }
}

pub List<T: Byte> is Buffer {
  fn contents(self) -> [u8] { T.as_bytes(self) }
}

pub Frozen<B: Buffer + Owned> is Buffer {
  fn contents(self) -> [u8] { @value.contents() }
}

// A trait can't be given to `List<u8>` alone, so it's given to lists of this, which only u8 is.
trait Byte { as_bytes(items: [Self]) -> [u8] }

pub u8 is Byte {
  fn as_bytes(items: [u8]) -> [u8] { items }
}

pub data Options {
  // A buffer with fewer bytes than this is copied, and any other is borrowed.
  copy_below: Int = 512,
  // The size of the chunks that copied pieces share.
  chunk_size: Int = 16 * 1024,
} where copy_below >= 1 and chunk_size >= 1

// A write was said to have accepted a negative number of bytes, or more than there were.
pub data BadCount { count: Int, available: Int }

BadCount is Shown {
  fn text(self) -> Text { "a write can't have accepted {@count} of {@available} bytes" }
}

// A place in the stream, given by the numbers of copied bytes and of loans that come before it.
data Mark { copied: Int = 0, loans: Int = 0 }

// A borrowed buffer, which is written once `after_copied` copied bytes have gone before it.
type Loan<B: Buffer> { after_copied: Int, buffer: B }

// It's unique because a copy of it would copy every body, and report each one free a second time.
pub unique type Queue<B: Buffer> {
  // How many bytes of finished messages are waiting to be written.
  pub readonly size: Int = 0,
  copy_below: Int,
  // The stream is the copied bytes, with each loan put in at its place.
  chunks: Chunks,
  loans: Deque<Loan<B>> = Deque(),
  // Where the next write starts. If a loan is there, `loan_sent` of its bytes have gone already.
  front: Mark = Mark {},
  loan_sent: Int = 0,
  // Where the draft starts, which is the message that's still being built, and its borrowed bytes.
  draft: Mark = Mark {},
  draft_borrowed: Int = 0,
  // The buffers that `next_free` has yet to return.
  free: Deque<B> = Deque(),
}

pub fn Queue.new(options: Options = Options {}) -> Queue<B> {
  Queue { copy_below: options.copy_below, chunks: Chunks.new(options.chunk_size) }
}

// Whether there's nothing to write. A message that isn't finished doesn't count.
pub fn Queue.is_empty(self) -> Bool { @size == 0 }

// Copies a piece of any size onto the end of the message that's being built.
pub inline fn Queue.add_copy(edit self, bytes: [u8]) { @chunks.add(bytes) }

// Puts a buffer on the end of the message that's being built, and keeps it until `next_free` gives
// it back. A short one is copied, and is free at once. A long one is written from where it lies.
//
// Call it as `queue.add(take body)`. Without `take`, a body that you use again is copied by the
// call.
pub fn Queue.add(edit self, take buffer: B) {
  size = buffer.contents().size
  if size < @copy_below {
    @chunks.add(buffer.contents())
    @free.push_back(buffer)
  } else {
    @loans.push_back(Loan { after_copied: @chunks.end(), buffer })
    @draft_borrowed += size
  }
}

// Makes a message of the pieces added since the last call. Only now can they be written.
pub fn Queue.finish(edit self) {
  end = @end()
  @size += end.copied - @draft.copied + @draft_borrowed
  @draft = end
  @draft_borrowed = 0
}

// Returns the next bytes to write, as much of them as fits both limits. No slice is empty.
pub fn Queue.slices(self, max_slices: Size, max_bytes: Size? = none) -> List<[u8]> {
  var slices = List<[u8]>(), left = min(@size, max_bytes else @size)
  var at = @front, loan_sent = @loan_sent
  while left > 0 and slices.size < max_slices {
    copied = @copied_before_loan(at, left)
    if copied > 0 {
      slice = @chunks.slice(at.copied, at.copied + copied)
      slices.push(slice)
      at.copied += slice.size
      left -= slice.size
    } else {
      slice = @loan_bytes(at.loans)[loan_sent..].first_items(left)
      slices.push(slice)
      at.loans += 1
      loan_sent = 0
      left -= slice.size
    }
  }

  slices
}

// Records that a write accepted the first `count` bytes. If it fails, nothing has changed.
pub fn Queue.advance(edit self, count: Int) fails BadCount {
  if not 0 <= count <= @size { fail BadCount { count, available: @size } }
  @size -= count
  var left = count
  while left > 0 {
    copied = @copied_before_loan(@front, left)
    if copied > 0 {
      @front.copied += copied
      left -= copied
    } else {
      left -= @advance_in_loan(left)
    }
  }

  @chunks.drop_before(@front.copied)
}

// Returns a buffer that the queue has finished with, in the order that they became free. The queue
// holds each one until it's returned, so call this until it returns none.
pub fn Queue.next_free(edit self) -> B? { @free.pop_front() }

fn Queue.end(self) -> Mark {
  Mark { copied: @chunks.end(), loans: @front.loans + @loans.size }
}

fn Queue.loan_bytes(self, number: Int) -> [u8] { @loans[number - @front.loans].buffer.contents() }

// How many copied bytes come between `at` and the next loan, up to `limit`.
fn Queue.copied_before_loan(self, at: Mark, limit: Int) -> Int {
  loan = @loans.get(at.loans - @front.loans) else return limit
  min(loan.after_copied - at.copied, limit)
}

// Passes up to `limit` bytes of the loan at the front, and returns how many. The last one frees it.
fn Queue.advance_in_loan(edit self, limit: Int) -> Int {
  unsent = @loan_bytes(@front.loans).size - @loan_sent
  if limit < unsent {
    @loan_sent += limit
    return limit
  }

  loan = @loans.pop_front() else panic("a loan is at the front")
  @free.push_back(loan.buffer)
  @front.loans += 1
  @loan_sent = 0
  unsent
}
