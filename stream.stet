// The copied bytes, with each loan put in at its place. It doesn't know where messages start.

part proofs/stream

import ./chunks { Chunks }
import ./gather { Buffer }
import ./loans { Loan, Loans, buffers_of, is_popped }
import ./model { Cell, buffers_in, bytes_in, cells_of }

// A place in the stream, given by the numbers of copied bytes and of loans that come before it.
pub data Mark { copied: Int = 0, loans: Int = 0 }

// Neither count falls along the stream, so their sum puts marks in order.
internal fn Mark.rank(self) -> Int { @copied + @loans }

pub data Span { start: Mark, end: Mark }

pub type Stream<B: Buffer> {
  pub readonly chunks: Chunks,
  pub readonly loans: Loans<B> = Loans.new(),
  // The stream has finished with all that comes before this.
  pub readonly front: Mark = Mark {},
  // What was added at each rank.
  pub readonly items: ProofOnly<List<Item<B>>> = proof_only([]),
}
  // Only moving the front can leave empty places behind it, and `drop_passed` then drops them.
  claim every method except [pass, move] {
    if (old self).is_swept() { @is_swept() }
  }

internal fn Stream.new(chunk_size: Int) -> Stream<B> {
  require chunk_size >= 1
  claim result.is_valid() and result.items.size == 0 and result.free().size == 0
  claim result.front == Mark {} and result.ends_at(Mark {})

  Stream { chunks: Chunks.new(chunk_size) }
}

internal fn Stream.end(self) -> Mark {
  claim @ends_at(result)

  Mark { copied: @chunks.end(), loans: @loans.end() }
}

// Copies bytes onto the end. If that's going to be slow, it calls `prefetch` first.
internal inline fn Stream.add_copy(
  edit self,
  bytes: [u8],
  label: ProofOnly<Label>,
  prefetch: fn(),
) {
  proved require @is_valid()
  claim @is_like(old self) and identical(@loans, old @loans)
  claim identical(@items, old @items + copied_items<B>(bytes, label))
  claim @chunks.added.size == old @chunks.added.size + bytes.size

  if not @chunks.add_quickly(bytes) {
    prefetch()
    @chunks.add_any(bytes)
  }

  @items = proof_only(@items + copied_items<B>(bytes, label))
}

internal inline fn Stream.add_loan(edit self, take buffer: B, label: ProofOnly<Label>) {
  spec item = Item {
    label,
    bytes: (old buffer).contents(),
    buffer: some(old buffer),
    is_canceled: false,
  }

  proved require @is_valid() and buffer.contents().size > 0
  claim @is_like(old self) and identical(@chunks, old @chunks)
  claim identical(@items, old @items + [item])
  claim identical(@free(), (old self).free())

  @items = proof_only(@items + [item])
  @loans.add(@chunks.end(), buffer)
}

internal inline fn Stream.add_free(edit self, take buffer: B) {
  proved require @is_valid()
  claim @is_like(old self) and identical(@items, old @items)
  claim identical(@free(), (old self).free() + [old buffer]) and identical(@chunks, old @chunks)

  @loans.add_free(buffer, @front.loans)
  proof same_loans(old self, self)
}

internal inline fn Stream.next_free(edit self) -> B? {
  proved require @is_valid() and @is_swept()
  claim @is_like(old self) and identical(@items, old @items)
  claim is_popped((old self).free(), result, @free()) and identical(@chunks, old @chunks)

  buffer = @loans.next_free(@front.loans)
  proof same_loans(old self, self)
  buffer
}

// How many copied bytes come between `at` and the next loan, up to `limit`.
internal inline fn Stream.copied_run(self, at: Mark, limit: Int) -> Int {
  proved require @is_valid() and @has_mark(at)
  claim result
    == if at.loans < @loans_end() { min(limit, @after(at.loans) - at.copied) } else { limit }

  if @loans.get(at.loans) is some(loan) { min(limit, loan.after_copied - at.copied) } else { limit }
}

// The bytes of the loan that's at this mark.
internal fn Stream.loan_bytes(self, at: Mark) -> [u8] {
  proved require @is_valid() and @has_mark(at) and @has_loan_at(at) and at.index() < @items.size
  claim at.index() >= 0 and result == @items[at.index()].bytes

  buffer = @loans.at(at.loans).buffer else panic("a canceled loan is in a hole")
  buffer.contents()
}

// How many bytes a span has, if none of it is canceled.
internal fn Stream.size_of(self, span: Span) -> Int {
  proved require @is_valid() and @has_live(span)
  claim result == cells_in(@items[span.start.index()..span.end.index()]).size

  proof {
    basics(self)
    span_buffers(self, span.start, span.end)
  }

  var size = span.end.copied - span.start.copied
  for number in span.start.loans..span.end.loans {
    invariant size == span.end.copied - span.start.copied + @borrowed(span.start.loans, number)

    prove holds_loan(@items[@after(number) + number], @loan(number).buffer) by {
      unfold @is_valid()
    }

    buffer = @loans.at(number).buffer else panic("a canceled loan is in a hole")
    size += buffer.contents().size
  }

  size
}

// Moves the front on, which frees the buffers that it passes.
internal inline fn Stream.pass(edit self, to: Mark) {
  proved require @is_valid() and @has_mark(to)
  claim @follows(old self) and @front == to and identical(@items, old @items)
  claim identical(@chunks, old @chunks)
  claim 0 <= old @front.index() <= to.index() <= @items.size
  claim identical(
    @free(),
    (old self).free() + buffers_in(cells_in(@items[old @front.index()..to.index()])),
  )

  proof span_buffers(self, @front, to)

  @front = to
}

internal inline fn Stream.drop_passed(edit self) {
  proved require @is_valid()
  claim @is_like(old self) and identical(@items, old @items)
  claim identical(@free(), (old self).free()) and @chunks.added == old @chunks.added
  claim @loans_end() == (old self).loans_end() and @is_swept()

  @chunks.drop_before(@front.copied)
  @loans.drop_empty(@front.loans)
  proof same_loans(old self, self)
}

internal inline fn Stream.shrink(edit self) {
  proved require @is_valid()
  claim @is_like(old self) and identical(@items, old @items)
  claim identical(@loans, old @loans) and @chunks.added == old @chunks.added

  @chunks.shrink(@front.copied)
}

// Frees a span's buffers, and returns how many bytes the span had.
internal inline fn Stream.cancel(edit self, span: Span) -> Int {
  spec start = span.start.index()
  spec end = span.end.index()

  proved require @is_valid() and @has_live(span)
  claim @is_like(old self) and identical(@chunks, old @chunks)
  claim identical(@items, with_canceled(old @items, start, end))
  claim result == cells_in((old @items)[start..end]).size
  claim identical(@free(), (old self).free() + buffers_in(cells_in((old @items)[start..end])))

  proof {
    basics(self)
    span_buffers(self, span.start, span.end)
  }

  var size = span.end.copied - span.start.copied
  for number in span.start.loans..span.end.loans {
    spec done = (old self).loans_in(span.start.loans, number)

    invariant @loans.can_pass(@front.loans) and @has_emptied(old self, span.start.loans, number)
    invariant identical(@free(), (old self).free() + buffers_of(done))
    invariant size
      == span.end.copied - span.start.copied + (old self).borrowed(span.start.loans, number)

    spec earlier = self
    buffer = @loans.remove(number)
    spec removed = @loans
    prove identical(some(buffer), (old self).loan(number).buffer)
    prove identical(@free(), earlier.free())
    prove identical(
      (old self).loans_in(span.start.loans, number + 1),
      done + [(old self).loan(number)],
    )
    prove holds_loan(@items[(old self).after(number) + number], some(buffer)) by {
      unfold (old self).is_valid()
    }

    size += buffer.contents().size
    @loans.add_free(buffer, @front.loans)
    proof same_numbers(removed, @loans, @front.loans)
  }

  @items = proof_only(with_canceled(@items, start, end))
  proof canceled_span(old self, self, span)
  size
}

// Takes out everything but the free buffers.
internal inline fn Stream.split_off(edit self) -> Stream<B> {
  proved require @is_valid()
  claim result.is_like(old self) and identical(result.items, old @items)
  claim result.chunks.added == old @chunks.added
  claim @is_valid() and @items.size == 0 and @front == Mark {} and @ends_at(Mark {})
  claim identical(@free(), (old self).free())

  loans = @loans.split_off(@front.loans)
  rest = Stream {
    chunks: replace(edit @chunks, Chunks.new(@chunks.chunk_size)),
    loans,
    front: replace(edit @front, Mark {}),
    items: @items,
  }

  @items = proof_only([])
  proof same_loans(old self, rest)
  rest
}

// Moves a span to the end of another stream. The old chunks are freed on the way, so that the new
// ones can have their memory.
internal inline fn Stream.move(edit self, span: Span, edit to: Stream<B>) {
  proved require @is_valid() and to.is_valid() and @has_live(span)
  claim @follows(old self) and @front == span.end and identical(@items, old @items)
  claim to.is_like(old to) and identical(to.free(), (old to).free())
  claim identical(to.items, old to.items + @items[span.start.index()..span.end.index()])
  claim to.chunks.added.size == old to.chunks.added.size + span.end.copied - span.start.copied

  proof marks_are_ordered(self, span.start, span.end)

  for number in span.start.loans..span.end.loans {
    invariant @loans.first == old @loans.first and @has_emptied(old self, span.start.loans, number)
    invariant to.has_gained(old to, old self, span.start, number)

    after_copied = @loans.at(number).after_copied - span.start.copied + to.chunks.end()
    to.loans.add(after_copied, @loans.remove(number))
  }

  @chunks.drop_before(span.start.copied)
  to.chunks.add_from(@chunks, span.start.copied, span.end.copied)
  to.items = proof_only(to.items + @items[span.start.index()..span.end.index()])
  @front = span.end
  proof {
    moved_from(old self, self, span)
    moved_to(old to, to, old self, span)
  }
}
