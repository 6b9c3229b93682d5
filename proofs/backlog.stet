// How a backlog's fields agree, and the model that they stand for.

part of backlog

spec fn Backlog.items(self) -> [Item<B>] { @stream.items }

// The ranks of the front, of the first item that's wholly unsent, and of the draft.
spec fn Backlog.front(self) -> Int { @stream.front.index() }

spec fn Backlog.unsent(self) -> Int { @front() + Int(@loan_sent > 0) }

spec fn Backlog.draft(self) -> Int { @messages.end.index() }

// The label for whatever is added next.
spec fn Backlog.next_label(self) -> Label {
  Label { message: @messages.next_number, is_first: @items().size == @draft() }
}

spec fn Backlog.cells(self, start: Int, end: Int) -> [Cell<B>] {
  if 0 <= start <= end <= @items().size { cells_in(@items()[start..end]) } else { [] }
}

// What's waiting from a rank on, less the first `sent` bytes there.
spec fn Backlog.rest(self, rank: Int, sent: Int) -> [Cell<B>] {
  cells = @cells(rank, @draft())
  cells[min(max(sent, 0), cells.size)..]
}

pub spec fn Backlog.model(self) -> Model<B> {
  Model {
    waiting: @rest(@front(), @loan_sent),
    draft: @cells(@draft(), @items().size),
    next_id: @messages.next_number,
    free: @stream.free(),
  }
}

// This holds between calls. Partway through one, the front may be at the start of a hole.
pub spec fn Backlog.is_valid(self) -> Bool { @is_sound() and @is_live_at(@front()) }

spec fn Backlog.is_live_at(self, rank: Int) -> Bool {
  rank == @items().size or (0 <= rank < @items().size and not @items()[rank].is_canceled)
}

spec fn Backlog.is_sound(self) -> Bool {
  opaque
  @has_parts()
    and @has_holes_ahead()
    and @can_resume(@front(), @loan_sent)
    and (every index in 0..@messages.count() { @messages.entry(index).fits(@stream) })
    and (every rank in @front()..@items().size { @has_label(rank) })
}

spec fn Backlog.has_parts(self) -> Bool {
  @stream.is_valid()
    and @messages.is_valid()
    and 0 <= @front()
    and @unsent() <= @draft() <= @items().size
    and @stream.has_mark(@messages.end)
    and @cells(@draft(), @items().size).size
      == @stream.chunks.added.size - @messages.end.copied + @draft_borrowed
}

// Whether each canceled message is either wholly passed, or in a hole that the front hasn't
// entered.
spec fn Backlog.has_holes_ahead(self) -> Bool {
  holes_from = @messages.holes_from.index()
  holes_from <= @front() and every index in 0..@messages.count() {
    not @messages.is_canceled(index)
      or @messages.start_at(index + 1).index() <= holes_from
      or @messages.start_at(index).index() >= @unsent()
  }
}

// Whether a write can start `sent` bytes into the item at this rank.
spec fn Backlog.can_resume(self, rank: Int, sent: Int) -> Bool {
  sent == 0
    or (0 <= rank < @draft() <= @items().size
      and @items()[rank].buffer is not none
      and not @items()[rank].is_canceled
      and 0 < sent < @items()[rank].bytes.size)
}

// What's known of an item even if no record covers it, as in the draft or a partly sent message.
spec fn Backlog.has_label(self, rank: Int) -> Bool {
  if not 0 <= rank < @items().size { return false }
  item = @items()[rank]
  if rank >= @draft() {
    item.label.message == @messages.next_number
      and item.label.is_first == (rank == @draft())
      and not item.is_canceled
  } else if rank < @messages.start_at(0).index() {
    item.label.message == @messages.last_dropped < @messages.next_number
      and not item.is_canceled
      and (rank < @unsent() or not item.label.is_first)
  } else {
    item.label.message < @messages.next_number
  }
}

proof fn parts<B: Buffer>(backlog: Backlog<B>) {
  require backlog.is_sound()
  claim backlog.has_parts()
    and backlog.has_holes_ahead()
    and backlog.can_resume(backlog.front(), backlog.loan_sent)
  claim backlog.stream.has_mark(backlog.stream.front)
  claim backlog.loan_sent <= backlog.cells(backlog.front(), backlog.draft()).size

  if backlog.loan_sent > 0 {
    first_item(backlog.items(), backlog.front(), backlog.draft())
  }
}

proof fn draft_is_live<B: Buffer>(backlog: Backlog<B>) {
  require backlog.is_sound()
  claim is_live(backlog.items(), backlog.draft(), backlog.items().size)
  claim (backlog.model().draft.size == 0) == (backlog.draft() == backlog.items().size)

  if backlog.draft() < backlog.items().size { item_at(backlog.stream, backlog.messages.end) }
}

proof fn added_items<B: Buffer>(before: Backlog<B>, now: Backlog<B>, added: [Item<B>]) {
  require before.is_valid(), now.stream.is_like(before.stream), now.loan_sent == before.loan_sent
  require identical(now.messages, before.messages), identical(now.items(), before.items() + added)
  require every at, item in added {
    item.label.message == before.messages.next_number
      and item.label.is_first == (before.next_label().is_first and at == 0)
      and not item.is_canceled
  }

  require cells_in(added).size
    == now.stream.chunks.added.size
      - before.stream.chunks.added.size
      + now.draft_borrowed
      - before.draft_borrowed
  claim now.is_valid() and identical(now.model().waiting, before.model().waiting)
  claim identical(now.model().draft, before.model().draft + cells_in(added))

  prove identical(now.items()[now.draft()..], before.items()[now.draft()..] + added)
  prove every index in 0..now.messages.count() { now.messages.entry(index).fits(now.stream) }

  unfold now.is_sound()
}

// Whether it has the same items and draft as before, though the front may have moved on.
spec fn Backlog.follows(self, before: Backlog<B>) -> Bool {
  @stream.follows(before.stream)
    and identical(@items(), before.items())
    and @stream.chunks.added.size == before.stream.chunks.added.size
    and @draft_borrowed == before.draft_borrowed
    and @messages.end == before.messages.end
    and @messages.next_number == before.messages.next_number
    and before.front() <= @front()
    and before.unsent() <= @unsent() <= @draft()
}

proof fn moved_on<B: Buffer>(before: Backlog<B>, now: Backlog<B>) {
  require before.is_sound(),
    now.follows(before),
    now.messages.is_valid(),
    now.messages.keeps(before.messages, 0)
  require now.has_holes_ahead(), now.can_resume(now.front(), now.loan_sent)
  claim now.is_sound()
}

proof fn finished<B: Buffer>(before: Backlog<B>, now: Backlog<B>) {
  spec was = before.messages
  spec messages = now.messages

  require before.is_valid(), identical(now.stream, before.stream), now.loan_sent == before.loan_sent
  require now.draft_borrowed == 0, messages.is_valid(), messages.holes_from == was.holes_from
  require messages.next_number == was.next_number + 1, now.stream.ends_at(messages.end)
  require messages.last_dropped == was.last_dropped
  require messages.count() == was.count() + Int(messages.end != was.end)
  require every index in 0..was.count() { messages.entry(index) == was.entry(index) }
  require messages.end == was.end
    or messages.entry(was.count())
      == Entry { start: was.end, end: messages.end, number: was.next_number, is_canceled: false }

  claim now.is_valid() and identical(now.model(), before.model().finish())

  parts(before)
  basics(now.stream)
  split_items(now.items(), now.front(), before.draft(), now.draft())
  prove every index in 0..messages.count() { messages.entry(index).fits(now.stream) } by {
    if index == was.count() {
      prove every rank in now.front()..now.items().size {
        messages.entry(index).fits_item(now.items()[rank], rank)
      }
    }
  }

  prove every rank in now.front()..now.items().size { now.has_label(rank) }

  prove now.has_holes_ahead()
  unfold now.is_sound()
}

// A buffer is on its last cell, so sending some of the others doesn't free it.
proof fn unsent_buffers<B: Buffer>(backlog: Backlog<B>) {
  require backlog.is_sound()
  claim identical(
    buffers_in(backlog.model().waiting),
    buffers_in(backlog.cells(backlog.front(), backlog.draft())),
  )

  parts(backlog)
  if backlog.loan_sent > 0 {
    cells = backlog.cells(backlog.front(), backlog.draft())
    first_item(backlog.items(), backlog.front(), backlog.draft())
    prove every cell in cells[..backlog.loan_sent] { cell.buffer is none }
    prove identical(cells, cells[..backlog.loan_sent] + cells[backlog.loan_sent..])
  }
}
