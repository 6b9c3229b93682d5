// What the stream holds, as a list with an item for each rank.

part of stream

// Which message something belongs to, and whether the message starts with it.
pub spec data Label { message: Int, is_first: Bool }

// A copied byte, or a loan.
pub spec data Item<B: Buffer> { label: Label, bytes: List<u8>, buffer: B?, is_canceled: Bool }

pub spec fn Item.cells(self) -> [Cell<B>] {
  if @is_canceled { [] } else { cells_of(@bytes, @label.message, @label.is_first, @buffer) }
}

pub spec fn cells_in<B: Buffer>(items: [Item<B>]) -> [Cell<B>] {
  items.flat_map(item => item.cells())
}

pub spec fn copied_items<B: Buffer>(bytes: [u8], label: Label) -> [Item<B>] {
  range_list(0, bytes.size).map(at => Item<B> {
    label: Label { message: label.message, is_first: label.is_first and at == 0 },
    bytes: [bytes[at]],
    buffer: none,
    is_canceled: false,
  })
}

pub spec fn with_canceled<B: Buffer>(items: [Item<B>], start: Int, end: Int) -> [Item<B>] {
  range_list(0, items.size).map(index => {
    if start <= index < end {
      Item { ..items[index], buffer: none, is_canceled: true }
    } else {
      items[index]
    }
  })
}

pub spec fn is_live<B: Buffer>(items: [Item<B>], start: Int, end: Int) -> Bool {
  0 <= start <= end <= items.size and every rank in start..end { not items[rank].is_canceled }
}

// How many copied bytes come before a loan.
pub spec fn Stream.after(self, number: Int) -> Int {
  if 0 <= number - @loans.first < @loans.held.size {
    @loans.held[number - @loans.first].after_copied
  } else {
    0
  }
}

pub spec fn Stream.loans_end(self) -> Int { @loans.first + @loans.held.size }

pub spec fn Stream.ends_at(self, mark: Mark) -> Bool {
  mark.copied == @chunks.added.size and mark.loans == @loans_end()
}

// Whether a mark is a place in this stream, and isn't behind the front.
pub spec fn Stream.has_mark(self, mark: Mark) -> Bool {
  @front.copied <= mark.copied <= @chunks.added.size
    and @front.loans <= mark.loans <= @loans_end()
    and (mark.loans == @front.loans or @after(mark.loans - 1) <= mark.copied)
    and (mark.loans == @loans_end() or mark.copied <= @after(mark.loans))
}

pub spec fn Stream.has_loan_at(self, mark: Mark) -> Bool {
  mark.loans < @loans_end() and @after(mark.loans) == mark.copied
}

// The index of the item that follows a mark. It's the mark's rank, with no overflow.
pub spec fn Mark.index(self) -> Int { @copied + @loans }

pub spec fn Stream.free(self) -> [B] { @loans.returnable(@front.loans) }

pub spec fn Stream.is_swept(self) -> Bool { @loans.is_swept(@front.loans) }

// Whether the items from the front on are what the chunks and the loans hold.
pub spec fn Stream.is_valid(self) -> Bool {
  opaque
  end = @loans_end()
  0 <= @front.loans
    and @loans.can_pass(@front.loans)
    and @chunks.kept_from <= @front.copied <= @chunks.added.size
    and @items.size == @chunks.added.size + end
    and (every number in @front.loans..end {
      @front.copied <= @after(number) <= @chunks.added.size
        and holds_loan(@items[@after(number) + number], @loans.held[number - @loans.first].buffer)
    })
    and (every later in @front.loans..end {
      every number in @front.loans..later { @after(number) <= @after(later) }
    })
    and (every loans in @front.loans..end + 1 {
      every copied in @front.copied..@chunks.added.size { @has_byte(copied, loans) }
    })
}

spec fn Stream.has_byte(self, copied: Int, loans: Int) -> Bool {
  (loans > @front.loans and copied < @after(loans - 1))
    or (loans < @loans_end() and copied >= @after(loans))
    or (0 <= copied < @chunks.added.size
      and 0 <= copied + loans < @items.size
      and @items[copied + loans].bytes == [@chunks.added[copied]]
      and @items[copied + loans].buffer is none)
}

spec fn holds_loan<B: Buffer>(item: Item<B>, buffer: B?) -> Bool {
  identical(item.buffer, buffer)
    and item.is_canceled == (buffer is none)
    and item.bytes.size > 0
    and if buffer is some(held) and held.contents() returns bytes { item.bytes == bytes }
}

// Whether it's valid, and still has each mark that it had, unless the front has passed that.
pub spec fn Stream.follows(self, before: Stream<B>) -> Bool {
  @is_valid() and every mark: Mark {
    if before.has_mark(mark) and mark.index() >= @front.index() { @has_mark(mark) }
  }
}

internal proof fn basics<B: Buffer>(stream: Stream<B>) {
  require stream.is_valid()
  claim stream.has_mark(stream.front) and stream.front.copied >= 0 and stream.front.loans >= 0
  claim stream.loans.can_pass(stream.front.loans) and stream.chunks.kept_from <= stream.front.copied
  claim stream.items.size == stream.chunks.added.size + stream.loans_end()
  claim every mark: Mark {
    if stream.ends_at(mark) { stream.has_mark(mark) }
  }
}

internal proof fn marks_are_ordered<B: Buffer>(stream: Stream<B>, a: Mark, b: Mark) {
  require stream.is_valid(), stream.has_mark(a), stream.has_mark(b), a.index() <= b.index()
  claim a.copied <= b.copied and a.loans <= b.loans
  claim a == b or if stream.has_loan_at(a) { a.loans < b.loans } else { a.copied < b.copied }
}

internal proof fn item_at<B: Buffer>(stream: Stream<B>, at: Mark) {
  require stream.is_valid(), stream.has_mark(at), at.index() < stream.items.size

  spec item = stream.items[at.index()]
  claim at.index() >= 0
  claim if stream.has_loan_at(at) {
    holds_loan(item, stream.loan(at.loans).buffer)
  } else {
    item.bytes == [stream.chunks.added[at.copied]] and item.buffer is none
  }
}

internal proof fn copied_cells<B: Buffer>(bytes: [u8], label: Label) {
  decreases bytes.size
  claim identical(
    cells_in(copied_items<B>(bytes, label)),
    cells_of<B>(bytes, label.message, label.is_first, none),
  )

  if bytes.size > 0 {
    last = bytes.size - 1
    copied_cells<B>(bytes[..last], label)
    prove identical(
      copied_items<B>(bytes, label),
      copied_items<B>(bytes[..last], label) + [copied_items<B>(bytes, label)[last]],
    )
  }
}

// Whether this many copied bytes follow a mark, with no loan among them.
pub spec fn Stream.has_run(self, at: Mark, count: Int) -> Bool {
  @has_mark(at)
    and 0 <= count <= @chunks.added.size - at.copied
    and (at.loans == @loans_end() or at.copied + count <= @after(at.loans))
}

internal proof fn run_cells<B: Buffer>(stream: Stream<B>, at: Mark, count: Int) {
  require stream.is_valid(),
    stream.has_run(at, count),
    is_live(stream.items, at.index(), at.index() + count)
  decreases count
  claim at.copied >= 0 and (count == 0 or stream.items[at.index()].buffer is none)
  claim bytes_in(cells_in(stream.items[at.index()..at.index() + count]))
    == stream.chunks.added[at.copied..at.copied + count]

  if count > 0 { run_cells(stream, at, count - 1) }
}

// How many bytes the loans from `start` up to `end` have. It asks the items, since a user's
// `contents` isn't known to return.
spec fn Stream.borrowed(self, start: Int, end: Int) -> Int {
  range_list(start, end).sum(number => @items.get(@after(number) + number)?.bytes.size else 0)
}

// The buffers between two marks are those of the loans between them.
internal proof fn span_buffers<B: Buffer>(stream: Stream<B>, start: Mark, end: Mark) {
  require stream.is_valid(),
    stream.has_mark(start),
    stream.has_mark(end),
    start.index() <= end.index()
  decreases end.index() - start.index()

  spec cells = cells_in(stream.items[start.index()..end.index()])
  spec loans =
    stream.loans.held.items()[start.loans - stream.loans.first..end.loans - stream.loans.first]
  claim 0 <= start.index() <= end.index() <= stream.items.size
  claim stream.loans.first <= start.loans <= end.loans <= stream.loans_end()
  claim identical(buffers_in(cells), buffers_of(loans))
  claim if is_live(stream.items, start.index(), end.index()) {
    cells.size == end.copied - start.copied + stream.borrowed(start.loans, end.loans)
  }

  if start.index() < end.index() {
    next = if stream.has_loan_at(start) {
      Mark { ..start, loans: start.loans + 1 }
    } else {
      Mark { ..start, copied: start.copied + 1 }
    }

    item_at(stream, start)
    span_buffers(stream, next, end)
    first_item(stream.items, start.index(), end.index())
    item_buffers(stream.items[start.index()])
  }
}

internal proof fn first_item<B: Buffer>(items: [Item<B>], start: Int, end: Int) {
  require 0 <= start < end <= items.size
  claim identical(
    cells_in(items[start..end]),
    items[start].cells() + cells_in(items[start + 1..end]),
  )
}

internal proof fn split_items<B: Buffer>(items: [Item<B>], start: Int, middle: Int, end: Int) {
  require 0 <= start <= middle <= end <= items.size
  claim identical(
    cells_in(items[start..end]),
    cells_in(items[start..middle]) + cells_in(items[middle..end]),
  )
}

internal proof fn no_cells<B: Buffer>(items: [Item<B>], start: Int, end: Int) {
  require 0 <= start <= end <= items.size, every rank in start..end { items[rank].is_canceled }
  claim cells_in(items[start..end]).size == 0
}

internal proof fn item_buffers<B: Buffer>(item: Item<B>) {
  require item.bytes.size > 0
  claim identical(
    buffers_in(item.cells()),
    if item.buffer is some(buffer) and not item.is_canceled { [buffer] } else { [] },
  )
}

// The same, with the front where it was.
pub spec fn Stream.is_like(self, before: Stream<B>) -> Bool {
  @front == before.front and @follows(before)
}

proof fn same_loans<B: Buffer>(before: Stream<B>, now: Stream<B>) {
  require before.is_valid(),
    now.front == before.front,
    now.loans.keeps(before.loans, now.front.loans)
  require identical(now.items, before.items), now.chunks.added == before.chunks.added
  require now.chunks.kept_from <= now.front.copied
  claim now.follows(before)
}

pub spec fn Stream.has_live(self, span: Span) -> Bool {
  @has_mark(span.start)
    and @has_mark(span.end)
    and is_live(@items, span.start.index(), span.end.index())
}

spec fn Stream.loan(self, number: Int) -> Loan<B> {
  require @loans.first <= number < @loans_end()

  @loans.held[number - @loans.first]
}

spec fn Stream.loans_in(self, start: Int, end: Int) -> [Loan<B>] {
  require @loans.first <= start <= end <= @loans_end()

  @loans.held.items()[start - @loans.first..end - @loans.first]
}

// Whether the loans are as before, except that those from `start` up to `end` have lost their
// buffers.
spec fn Stream.has_emptied(self, before: Stream<B>, start: Int, end: Int) -> Bool {
  @loans.first <= before.front.loans
    and before.loans.first <= before.front.loans
    and @loans_end() == before.loans_end()
    and every number in before.front.loans..@loans_end() {
      @after(number) == before.after(number)
        and identical(
          @loan(number).buffer,
          if start <= number < end { none } else { before.loan(number).buffer },
        )
    }
}

// Whether the loans are as before, and then those that `from` has from `start` up to `end`.
spec fn Stream.has_gained(self, before: Stream<B>, from: Stream<B>, start: Mark, end: Int) -> Bool {
  from.loans.first <= start.loans <= end <= from.loans_end()
    and @loans.first == before.loans.first
    and identical(@loans.free, before.loans.free)
    and before.loans.held.items().is_prefix_of(@loans.held.items())
    and @loans_end() == before.loans_end() + end - start.loans
    and every number in before.loans_end()..@loans_end() {
      source = number - before.loans_end() + start.loans
      @after(number) == from.after(source) - start.copied + before.chunks.added.size
        and identical(@loan(number).buffer, from.loan(source).buffer)
    }
}

proof fn same_numbers<B: Buffer>(before: Loans<B>, now: Loans<B>, front_loan: Int) {
  require before.can_pass(front_loan), now.keeps(before, front_loan)
  claim now.first + now.held.size == before.first + before.held.size
  claim every number in front_loan..now.first + now.held.size {
    identical(now.held[number - now.first], before.held[number - before.first])
  }
}

proof fn canceled_span<B: Buffer>(before: Stream<B>, now: Stream<B>, span: Span) {
  require before.is_valid(),
    before.has_live(span),
    now.has_emptied(before, span.start.loans, span.end.loans)
  require now.front == before.front, identical(now.chunks, before.chunks)
  require identical(now.items, with_canceled(before.items, span.start.index(), span.end.index()))
  claim now.follows(before)

  basics(before)
}

proof fn moved_from<B: Buffer>(before: Stream<B>, now: Stream<B>, span: Span) {
  require before.is_valid(),
    before.has_live(span),
    now.has_emptied(before, span.start.loans, span.end.loans)
  require now.front == span.end, identical(now.items, before.items)
  require now.chunks.added == before.chunks.added, now.chunks.kept_from <= span.end.copied
  claim now.follows(before)
}

proof fn moved_to<B: Buffer>(before: Stream<B>, now: Stream<B>, from: Stream<B>, span: Span) {
  require before.is_valid(), from.is_valid(), from.has_live(span), now.front == before.front
  require now.has_gained(before, from, span.start, span.end.loans)
  require 0 <= span.start.copied <= span.end.copied, now.chunks.kept_from == before.chunks.kept_from
  require now.chunks.added
    == before.chunks.added + from.chunks.added[span.start.copied..span.end.copied]
  require identical(now.items, before.items + from.items[span.start.index()..span.end.index()])
  claim now.follows(before)

  prove every number in before.front.loans..before.loans_end() {
    identical(now.loan(number), before.loan(number)) and now.after(number) == before.after(number)
  }

  prove every loans in now.front.loans..now.loans_end() + 1 {
    every copied in now.front.copied..now.chunks.added.size { now.has_byte(copied, loans) }
  }
}
