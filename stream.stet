// The copied bytes, with each loan put in at its place. It doesn't know where messages start.

import ./chunks { Chunks }
import ./gather { Buffer }
import ./loans { Loans }

// A place in the stream, given by the numbers of copied bytes and of loans that come before it.
pub data Mark { copied: Int = 0, loans: Int = 0 }

// Neither count falls along the stream, so their sum puts marks in order.
pub fn Mark.rank(self) -> Int { @copied + @loans }

pub data Span { start: Mark, end: Mark }

pub type Stream<B: Buffer> {
  pub readonly chunks: Chunks,
  pub readonly loans: Loans<B> = Loans.new(),
  // The stream has finished with all that comes before this.
  pub readonly front: Mark = Mark {},
}

pub fn Stream.new(chunk_size: Int) -> Stream<B> {
  require chunk_size >= 1

  Stream { chunks: Chunks.new(chunk_size) }
}

pub fn Stream.end(self) -> Mark { Mark { copied: @chunks.end(), loans: @loans.end() } }

// Copies bytes onto the end. If that's going to be slow, it calls `prefetch` first.
pub inline fn Stream.add_copy(edit self, bytes: [u8], prefetch: fn()) {
  if not @chunks.add_quickly(bytes) {
    prefetch()
    @chunks.add_any(bytes)
  }
}

pub inline fn Stream.add_loan(edit self, take buffer: B) { @loans.add(@chunks.end(), buffer) }

pub inline fn Stream.add_free(edit self, take buffer: B) { @loans.add_free(buffer, @front.loans) }

pub inline fn Stream.next_free(edit self) -> B? { @loans.next_free(@front.loans) }

// How many copied bytes come between `at` and the next loan, up to `limit`.
pub inline fn Stream.copied_run(self, at: Mark, limit: Int) -> Int {
  if @loans.get(at.loans) is some(loan) { min(limit, loan.after_copied - at.copied) } else { limit }
}

pub fn Stream.loan_bytes(self, number: Int) -> [u8] {
  buffer = @loans.at(number).buffer else panic("a canceled loan is in a hole")
  buffer.contents()
}

// Moves the front on, which frees the buffers that it passes.
pub inline fn Stream.pass(edit self, to: Mark) { @front = to }

pub inline fn Stream.drop_passed(edit self) { @chunks.drop_before(@front.copied) }

pub inline fn Stream.shrink(edit self) { @chunks.shrink(@front.copied) }

// Frees a span's buffers, and returns how many bytes the span had.
pub inline fn Stream.cancel(edit self, span: Span) -> Int {
  var size = span.end.copied - span.start.copied
  for number in span.start.loans..span.end.loans {
    buffer = @loans.remove(number)
    size += buffer.contents().size
    @loans.add_free(buffer, @front.loans)
  }

  size
}

// Takes out everything but the free buffers.
pub inline fn Stream.split_off(edit self) -> Stream<B> {
  loans = @loans.split_off(@front.loans)
  Stream {
    chunks: replace(edit @chunks, Chunks.new(@chunks.chunk_size)),
    loans,
    front: replace(edit @front, Mark {}),
  }
}

// Moves a span to the end of another stream. The old chunks are freed on the way, so that the new
// ones can have their memory.
pub inline fn Stream.move(edit self, span: Span, edit to: Stream<B>) {
  for number in span.start.loans..span.end.loans {
    after_copied = @loans.at(number).after_copied - span.start.copied + to.chunks.end()
    to.loans.add(after_copied, @loans.remove(number))
  }

  @chunks.drop_before(span.start.copied)
  to.chunks.add_from(@chunks, span.start.copied, span.end.copied)
  @front = span.end
}
