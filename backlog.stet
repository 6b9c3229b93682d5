// All that a queue holds: the stream, and where its messages and holes are. What's waiting is the
// stream from its front on, less the holes and the draft, which is the message that's being built.
// DESIGN.md explains those words, and how the parts fit together.

part proofs/backlog
part proofs/backlog_cancel
part proofs/backlog_front
part proofs/backlog_offer
part proofs/backlog_walk

import ./gather { Buffer }
import ./messages { Entry, Hole, Messages, is_below }
import ./model { Cell, Model, buffers_in, bytes_in }
import ./stream {
  Item, Label, Mark, Span, Stream, basics, cells_in, copied_cells, copied_items, first_item,
  is_live, item_at, marks_are_ordered, no_cells, run_cells, split_items, with_canceled,
}
import ./waste { Waste }

// How far a walk through the first `size` waiting bytes has got, and how many of them are left.
pub type Cursor {
  pub readonly size: ProofOnly<Int>,
  pub readonly left: Int,
  at: Mark,
  loan_sent: Int,
  next_hole: Hole?,
}

pub type Backlog<B: Buffer> {
  pub readonly stream: Stream<B>,
  pub readonly messages: Messages = Messages.new(),
  waste: Waste = Waste.zero(),
  // The next write starts at the stream's front, which is never in a hole. If a loan is there, this
  // many of its bytes have gone already.
  loan_sent: Int = 0,
  // The borrowed bytes of the draft.
  draft_borrowed: Int = 0,
}
  // Each of these three moves the front, and its caller then drops what that has passed.
  claim every method except [advance_in_run, advance_in_loan, skip_first_hole] {
    if (old self).stream.is_swept() { @stream.is_swept() }
  }

internal fn Backlog.new(chunk_size: Int) -> Backlog<B> {
  require chunk_size >= 1
  claim result.is_valid() and identical(result.model(), Model<B> {})

  Backlog { stream: Stream.new(chunk_size) }
}

internal inline fn Backlog.add_copy(edit self, bytes: [u8]) {
  proved require @is_valid()
  claim @is_valid() and identical(@model(), (old self).model().add_copy(bytes))

  spec label = @next_label()
  proof {
    draft_is_live(self)
    copied_cells<B>(bytes, label)
  }

  // A queue that has been waiting has no room at first, and its records have left the cache.
  @stream.add_copy(bytes, proof_only(label), () => @messages.prefetch())
  proof added_items(old self, self, copied_items<B>(bytes, label))
}

internal inline fn Backlog.add_loan(edit self, take buffer: B) {
  proved require @is_valid() and buffer.contents().size > 0
  claim @is_valid() and identical(@model(), (old self).model().add_loan(old buffer))
  claim identical(@stream.chunks, old @stream.chunks)

  proof draft_is_live(self)

  @draft_borrowed += buffer.contents().size
  @stream.add_loan(buffer, proof_only(@next_label()))
  proof added_items(old self, self, [@items()[@items().size - 1]])
}

internal inline fn Backlog.add_free(edit self, take buffer: B) {
  proved require @is_valid()
  claim @is_valid() and identical(@model(), (old self).model().add_free(old buffer))

  @stream.add_free(buffer)
}

internal inline fn Backlog.draft_size(self) -> Int {
  proved require @is_valid()
  claim result == @model().draft.size

  @stream.end().copied - @messages.end.copied + @draft_borrowed
}

// Makes a message of the draft, and returns its number.
internal inline fn Backlog.finish(edit self) -> Size {
  proved require @is_valid()
  claim @is_valid() and identical(@model(), (old self).model().finish())
  claim result == (old self).model().next_id

  @draft_borrowed = 0
  number = @messages.add(@stream.end())
  proof finished(old self, self)
  number
}

// Cancels a message and returns how many bytes it had, unless it's too late.
internal inline fn Backlog.cancel(edit self, number: Size) -> Int? {
  spec before = (old self).model()

  proved require @is_valid()
  claim @is_valid() and identical(@model(), before.cancel(number))
  claim (result is not none) == before.can_cancel(number)
  claim if result is some(size) {
    size > 0 and @model().waiting.size == before.waiting.size - size
  } else {
    identical(self, old self)
  }

  (size, is_at_front) = try @make_hole(number)
  if is_at_front { @skip_new_hole() }

  // The front never reaches the holes if the connection has stalled, so they're reclaimed here.
  if @waste.is_worth_closing(self) { @close_holes() }
  size
}

// Turns a message into a hole and frees its buffers, unless it's too late. Returns how many bytes
// it had, and whether it was at the front.
inline fn Backlog.make_hole(edit self, number: Size) -> (Int, Bool)? {
  spec before = (old self).model()

  proved require @is_valid()
  claim @is_sound() and identical(@model(), before.cancel(number))
  claim (result is not none) == before.can_cancel(number)
  claim if result is some((size, is_at_front)) {
    size > 0
      and @model().waiting.size == before.waiting.size - size
      and is_at_front == (not @is_live_at(@front()))
  } else {
    identical(self, old self)
  }

  proof parts(self)
  span = @messages.cancel(number, @unsent_rank()) else {
    proof has_a_record(self, number)
    return none
  }

  spec index = (old self).chosen(number, @messages.count())
  proof can_cancel_span(old self, index, span)

  size = @stream.cancel(span)
  @waste.add(span)
  proof {
    canceled_is_sound(old self, self, index)
    canceled_cells(old self, self, index)
    parts(self)
    marks_are_ordered(old @stream, @stream.front, span.start)
  }

  (size, span.start == @stream.front)
}

// Moves the front past the hole that a cancel has just made there.
inline fn Backlog.skip_new_hole(edit self) {
  proved require @is_sound() and not @is_live_at(@front())
  claim @is_valid() and identical(@model(), (old self).model())

  hole = @messages.first_hole() else panic("the message made a hole")
  proof front_is_live(self, hole)
  @skip_first_hole(hole)
  @drop_passed()

  spec skipped = self
  if @messages.first_hole() is none { @waste = Waste.zero() }
  proof moved_on(skipped, self)
}

internal inline fn Backlog.next_free(edit self) -> B? {
  proved require @is_valid() and @stream.is_swept()
  claim @is_valid() and identical(@model(), (old self).model().next_free())
  claim identical(result, (old self).model().free.first())

  @stream.next_free()
}

// Returns every buffer that hasn't come back.
internal fn Backlog.close(take self) -> List<B> {
  proved require @is_valid()
  claim identical(result, (old self).model().owed())

  proof {
    parts(self)
    basics(@stream)
    unsent_buffers(self)
    split_items(@items(), @front(), @draft(), @items().size)
  }

  var buffers = List<B>()
  @stream.pass(@stream.end())
  @stream.drop_passed()
  while @stream.next_free() is some(buffer) {
    invariant @stream.is_valid() and @stream.is_swept()
    invariant identical(buffers + @stream.free(), (old self).model().owed())

    buffers.push(buffer)
  }

  buffers
}

// The rank of the first item that's wholly unsent. It's too late to cancel a message that starts
// below it.
internal fn Backlog.unsent_rank(self) -> Int { @stream.front.rank() + Int(@loan_sent > 0) }

// Whether a message has bytes, and they're all still waiting.
internal fn Backlog.is_untouched(self, number: Size) -> Bool {
  spec waiting = @model().waiting

  proved require @is_valid()
  claim result == @model().can_cancel(number)

  // Only the front message can be partly sent.
  claim result or every cell in waiting { cell.message != number or waiting[0].message == number }

  found = @messages.find_untouched(number, @unsent_rank())
  proof if found is some(index) {
    has_a_first_cell(self, index)
  } else {
    has_a_record(self, number)
    is_only_at_the_front(self, number)
  }

  found is not none
}

// The lowest number from `from` on whose message is untouched, if there is one.
internal fn Backlog.next_untouched(self, from: Size) -> Size? {
  proved require @is_valid()
  claim if result is some(number) {
    from <= number < @model().next_id and @model().can_cancel(number)
  }

  claim every id in from..(result else @model().next_id) { not @model().can_cancel(id) }

  proof parts(self)
  found = @messages.next_untouched(from, @unsent_rank())
  proof if found is some(number) { has_a_first_cell(self, @chosen(number, @messages.count())) }
  prove every id in from..(found else @model().next_id) { not @model().can_cancel(id) } by {
    has_a_record(self, id)
  }

  found
}

// The number of the message that the next byte is in, or if none is waiting, of the draft.
internal fn Backlog.front_message(self) -> Size {
  spec waiting = @model().waiting

  proved require @is_valid()
  claim result == if waiting.size == 0 { @model().next_id } else { waiting[0].message }
  claim every cell in waiting { cell.message >= result }

  if @stream.front == @messages.end { return @messages.next_number }
  proof front_cells(self, @records_reached())
  @messages.last_number_below(@stream.front.rank() + 1)
}

// How many bytes of the front message are waiting.
internal fn Backlog.front_size(self) -> Int {
  spec waiting = @model().waiting

  proved require @is_valid() and waiting.size > 0
  claim starts_with_message(waiting, result, waiting[0].message)

  proof {
    parts(self)
    front_cells(self, @records_reached())
  }

  end = @messages.first_start_from(@stream.front.rank() + 1)
  @stream.size_of(Span { start: @stream.front, end }) - @loan_sent
}

// Starts a walk through the first `size` bytes that are waiting.
internal inline fn Backlog.start_cursor(self, size: Int) -> Cursor {
  proved require @is_valid() and 0 <= size <= @model().waiting.size
  claim @has_cursor(result) and result.size == size and result.left == size

  next_hole = @messages.first_hole()
  proof hole_is_ahead(self, 0, @front(), next_hole)
  Cursor { size: proof_only(size), left: size, at: @stream.front, loan_sent: @loan_sent, next_hole }
}

internal inline fn Backlog.next_slice(self, edit cursor: Cursor) -> [u8] {
  proved require @is_valid()
    and @has_cursor(cursor)
    and 0 < cursor.left <= cursor.size <= @model().waiting.size
  claim @has_cursor(cursor) and @has_reached(cursor) and cursor.size == old cursor.size
  claim 0 < result.size <= old cursor.left and cursor.left == old cursor.left - result.size
  claim result
    == bytes_in(@model().waiting[cursor.size - old cursor.left..cursor.size - cursor.left])

  proof parts(self)

  if cursor.next_hole is some(hole) and hole.start == cursor.at {
    proof pass_hole(self, hole)
    next = @messages.hole_after(hole)
    proof hole_is_ahead(self, hole.after, hole.end.index(), next)
    cursor.at = copy hole.end
    cursor.next_hole = next
  }

  spec rest = @unoffered(cursor)
  prove @is_place(cursor.at, cursor.loan_sent, cursor.next_hole)
    and identical(@rest(cursor.at.index(), cursor.loan_sent), rest)
  copied = @copied_run(cursor.at, proof_only(cursor.loan_sent), cursor.next_hole, cursor.left)
  if copied > 0 {
    slice = @stream.chunks.slice(cursor.at.copied, cursor.at.copied + copied)
    proof {
      pass_copied(self, cursor.at, slice.size - 1)
      pass_copied(self, cursor.at, slice.size)
    }

    cursor.at.copied += slice.size
    cursor.left -= slice.size
    slice
  } else {
    slice = @stream.loan_bytes(cursor.at)[cursor.loan_sent..].first_items(cursor.left)
    spec at = cursor.at
    proof pass_loan(self, at, cursor.loan_sent)
    cursor.at.loans += 1
    cursor.loan_sent = 0
    cursor.left -= slice.size

    slice
  }
}

// The number of the first message that starts beyond all that a cursor has given.
internal fn Backlog.message_after(self, cursor: Cursor) -> Size {
  proved require @is_valid()
    and @has_reached(cursor)
    and 0 < cursor.size - cursor.left <= @model().waiting.size
  claim result <= @model().next_id and is_split(@model().waiting, cursor.size - cursor.left, result)

  spec index = @record_at(cursor.at.index() - 1, @messages.count()) + 1
  proof {
    parts(self)
    offer_splits(self, cursor, index)
  }

  @messages.first_number_from(cursor.at.rank())
}

// How many copied bytes come between `at` and the next loan or hole, up to `limit`. If there are
// none, then a loan comes next, of which `sent` bytes have gone.
fn Backlog.copied_run(self, at: Mark, sent: ProofOnly<Int>, next_hole: Hole?, limit: Int) -> Int {
  proved require @is_sound()
    and @is_place(at, sent, next_hole)
    and 0 < limit <= @rest(at.index(), sent).size
  proved require if next_hole is some(hole) { hole.start != at }
  claim result <= limit and @is_run(at, result, next_hole) and (sent == 0 or result == 0)

  proof {
    // With no hole or loan to stop the run, it's `limit` that keeps it out of the draft.
    if next_hole is none and at.loans == @messages.end.loans {
      pass_copied(self, at, @draft() - at.index())
    }
  }

  var count = limit
  if next_hole is some(hole) { count = min(count, hole.start.copied - at.copied) }
  @stream.copied_run(at, count)
}

// Passes some of the bytes that are waiting, but not the last.
internal inline fn Backlog.advance_partly(edit self, count: Int) {
  proved require @is_valid() and 0 <= count < @model().waiting.size
  claim @is_valid() and identical(@model(), (old self).model().advance(count))

  var left = count, hole = @messages.first_hole()
  while left > 0 {
    invariant @is_valid() and @messages.is_next_hole(0, hole) and 0 <= left <= count
    invariant identical(@model(), (old self).model().advance(count - left))

    proof {
      parts(self)
      hole_is_ahead(self, 0, @front(), hole)
    }

    copied = @copied_run(@stream.front, proof_only(@loan_sent), hole, left)
    sent = if copied > 0 { @advance_in_run(copied) } else { @advance_in_loan(left) }
    proof {
      advances_add_up((old self).model(), count - left, sent)
      front_is_live(self, hole)
    }

    left -= sent
    if hole is some(reached) and reached.start == @stream.front {
      @skip_first_hole(reached)
      hole = @messages.first_hole()
    }
  }

  @drop_passed()
}

// Passes all that's waiting, without walking through its messages.
internal inline fn Backlog.drain(edit self) {
  proved require @is_valid()
  claim @is_valid()
    and identical(@model(), (old self).model().advance((old self).model().waiting.size))

  proof {
    unsent_buffers(self)
    prove every index in 0..@messages.count() {
      @messages.start_at(index).index() < @messages.start_at(@messages.count()).index()
    }
  }

  @stream.pass(@messages.end)
  @loan_sent = 0
  @stream.drop_passed()
  @messages.clear()
  proof dropped_records(old self, self)
}

internal inline fn Backlog.shrink(edit self) {
  proved require @is_valid()
  claim @is_valid() and identical(@model(), (old self).model())

  @stream.shrink()
}

// Passes this many copied bytes, and returns that number.
inline fn Backlog.advance_in_run(edit self, count: Int) -> Int {
  proved require @is_sound() and @loan_sent == 0 and @stream.has_run(@stream.front, count)
  proved require @front() + count <= @draft() and is_live(@items(), @front(), @front() + count)
  claim @is_sound() and identical(@messages, old @messages)
  claim result == count and identical(@model(), (old self).model().advance(count))

  proof pass_copied(self, @stream.front, count)

  @stream.pass(Mark { ..@stream.front, copied: @stream.front.copied + count })
  proof passed_live(old self, self)
  count
}

// Passes up to `limit` bytes of the loan at the front, and returns how many. The last one frees it.
fn Backlog.advance_in_loan(edit self, limit: Int) -> Int {
  proved require @is_valid()
    and @stream.has_loan_at(@stream.front)
    and @front() < @draft()
    and limit > 0
  claim @is_sound() and identical(@messages, old @messages)
  claim 0 < result <= limit and identical(@model(), (old self).model().advance(result))

  proof pass_loan(self, @stream.front, @loan_sent)

  unsent = @stream.loan_bytes(@stream.front).size - @loan_sent
  if limit < unsent {
    prove buffers_in(@model().waiting[..limit]).size == 0
    @loan_sent += limit
    proof passed_live(old self, self)
    return limit
  }

  next = Mark { ..@stream.front, loans: @stream.front.loans + 1 }
  @stream.pass(next)
  @loan_sent = 0
  proof passed_live(old self, self)
  unsent
}

fn Backlog.skip_first_hole(edit self, hole: Hole) {
  proved require @is_sound() and @messages.is_next_hole(0, hole) and hole.start == @stream.front
  claim @is_valid() and identical(@model(), (old self).model())

  proof {
    parts(self)
    hole_is_ahead(self, 0, @front(), hole)
    pass_hole(self, hole)
  }

  @messages.drop_first_hole(hole)
  @stream.pass(hole.end)

  proof moved_on(old self, self)
}

// Drops the chunks and canceled loans that are behind the front, and the messages that it's too
// late to cancel.
fn Backlog.drop_passed(edit self) {
  proved require @is_valid()
  claim @is_valid() and @stream.is_swept() and identical(@model(), (old self).model())

  proof {
    parts(self)
    marks_are_ordered(@stream, @stream.front, @messages.end)
  }

  @stream.drop_passed()
  if @stream.front == @messages.end { @messages.clear() } else { @messages.trim(@unsent_rank()) }
  proof dropped_records(old self, self)
}

// Builds the stream again without its holes. Copied bytes are copied once more, but loans only
// move.
fn Backlog.close_holes(edit self) {
  proved require @is_valid()
  claim @is_valid() and identical(@model(), (old self).model())

  proof {
    parts(self)
    basics(@stream)
    draft_is_live(self)
  }

  unsent_rank = @unsent_rank()
  partly_sent = Span { start: @stream.front, end: @messages.first_start_from(unsent_rank) }
  draft = Span { start: @messages.end, end: @stream.end() }
  spec unsent_index = @record_at(unsent_rank - 1, @messages.count()) + 1
  prove @messages.has_below(unsent_index, unsent_rank)
    and partly_sent.end == @messages.start_at(unsent_index)
  proof partly_sent_items(self, unsent_index)

  var from = @stream.split_off()
  from.move(partly_sent, edit @stream)
  proof basics(@stream)
  prove every index in unsent_index..@messages.count() { @messages.entry(index).fits(from) } by {
    entry_fits(old self, index)
  }

  @messages.close_holes(unsent_rank, edit from, edit @stream)
  spec moved = @stream
  proof split_items(from.items, (old self).front(), partly_sent.end.index(), draft.start.index())
  from.move(draft, edit @stream)
  @waste = Waste.zero()
  proof closed_holes(old self, self, unsent_index, moved)
}
