// A cancel takes one message's cells out of what's waiting, and closing the holes changes nothing.

part of backlog

// Whether `Messages.cancel` would pick this record for the number.
spec fn Backlog.is_chosen(self, index: Int, number: Int) -> Bool {
  entry = @messages.entry(index)
  entry.number == number and not entry.is_canceled and entry.start.index() >= @unsent()
}

// The index of that record, if it's among the first `count`.
spec fn Backlog.chosen(self, number: Int, count: Int) -> Int {
  decreases count
  claim if any index in 0..count { @is_chosen(index, number) } {
    0 <= result < count and @is_chosen(result, number)
  }

  if count <= 0 or @is_chosen(count - 1, number) { count - 1 } else { @chosen(number, count - 1) }
}

// A first byte that's waiting belongs to a record that can be canceled.
proof fn has_a_record<B: Buffer>(backlog: Backlog<B>, number: Int) {
  require backlog.is_sound()
  require every index in 0..backlog.messages.count() { not backlog.is_chosen(index, number) }
  claim not backlog.model().can_cancel(number)

  unsent = backlog.items()[backlog.unsent()..backlog.draft()]
  prove every at, item in unsent {
    item.is_canceled or not item.label.is_first or item.label.message != number
  } by {
    covered(backlog, backlog.unsent() + at)
  }

  no_first_cell(unsent, number)
}

proof fn no_first_cell<B: Buffer>(items: [Item<B>], number: Int) {
  require every item in items {
    item.is_canceled or not item.label.is_first or item.label.message != number
  }

  claim every cell in cells_in(items) { not cell.is_first or cell.message != number }
}

proof fn cells_keep_labels<B: Buffer>(items: [Item<B>], number: Int, is_own: Bool) {
  require every item in items { (item.label.message == number) == is_own }
  claim every cell in cells_in(items) { (cell.message == number) == is_own }
}

proof fn can_cancel_span<B: Buffer>(backlog: Backlog<B>, index: Int, span: Span) {
  spec entry = backlog.messages.entry(index)

  require backlog.is_sound(),
    0 <= index < backlog.messages.count(),
    backlog.is_chosen(index, entry.number)
  require span.start == entry.start, span.end == entry.end

  claim backlog.stream.has_live(span) and span.start.index() < span.end.index() <= backlog.draft()

  entry_fits(backlog, index)
  prove backlog.messages.start_at(index + 1).index()
    <= backlog.messages.start_at(backlog.messages.count()).index()
}

// Whether the record at `index` and its items have been marked as canceled, and nothing else has.
spec fn Backlog.has_canceled(self, before: Backlog<B>, index: Int) -> Bool {
  entry = before.messages.entry(index)
  0 <= index < before.messages.count()
    and before.is_chosen(index, entry.number)
    and @stream.is_like(before.stream)
    and identical(@stream.chunks, before.stream.chunks)
    and identical(@items(), with_canceled(before.items(), entry.start.index(), entry.end.index()))
    and @loan_sent == before.loan_sent
    and @draft_borrowed == before.draft_borrowed
    and @messages.is_valid()
    and @messages.holes_from == before.messages.holes_from
    and @messages.count() == before.messages.count()
    and @messages.end == before.messages.end
    and @messages.next_number == before.messages.next_number
    and @messages.last_dropped == before.messages.last_dropped
    and every other in 0..@messages.count() {
      was = before.messages.entry(other)
      @messages.entry(other) == Entry { ..was, is_canceled: was.is_canceled or other == index }
    }
}

proof fn canceled_is_sound<B: Buffer>(before: Backlog<B>, now: Backlog<B>, index: Int) {
  require before.is_sound(), now.has_canceled(before, index)
  claim now.is_sound() and identical(now.model().draft, before.model().draft)

  unfold before.is_sound()
  entry = before.messages.entry(index)
  can_cancel_span(before, index, Span { start: entry.start, end: entry.end })
  prove identical(now.items()[now.draft()..], before.items()[now.draft()..])
  prove every other in 0..now.messages.count() { now.messages.entry(other).fits(now.stream) } by {
    entry_fits(before, other)
    was = before.messages.entry(other)
    prove other == index
      or was.end.index() <= entry.start.index()
      or entry.end.index() <= was.start.index()
    prove every rank in now.front()..now.items().size {
      now.messages.entry(other).fits_item(now.items()[rank], rank)
    } by {
      prove was.fits_item(before.items()[rank], rank)
    }
  }

  prove now.messages.entry(0).start == before.messages.entry(0).start
  prove now.messages.start_at(0).index() <= entry.start.index()
  prove every rank in now.front()..now.items().size { now.has_label(rank) } by {
    prove before.has_label(rank)
  }

  prove now.has_holes_ahead()
  unfold now.is_sound()
}

proof fn canceled_cells<B: Buffer>(before: Backlog<B>, now: Backlog<B>, index: Int) {
  spec entry = before.messages.entry(index)
  spec own = before.cells(entry.start.index(), entry.end.index())
  spec waiting = before.model().waiting

  require before.is_sound(), now.has_canceled(before, index)

  claim before.model().can_cancel(entry.number) and own.size > 0
  claim identical(waiting.filter(cell => cell.message == entry.number), own)
  claim identical(waiting.filter(cell => cell.message != entry.number), now.model().waiting)
  claim now.model().waiting.size == waiting.size - own.size

  (front, start, end, draft) = (now.front(), entry.start.index(), entry.end.index(), now.draft())
  parts(before)
  entry_fits(before, index)
  can_cancel_span(before, index, Span { start: entry.start, end: entry.end })
  if before.loan_sent > 0 { first_item(before.items(), front, start) }
  earlier = before.cells(front, start)[before.loan_sent..]
  later = before.cells(end, draft)
  prove identical(waiting, earlier + own + later) by {
    split_items(before.items(), front, start, draft)
    split_items(before.items(), start, end, draft)
  }

  prove identical(now.model().waiting, earlier + later) by {
    split_items(now.items(), front, start, draft)
    split_items(now.items(), start, end, draft)
    no_cells(now.items(), start, end)
    prove identical(now.items()[front..start], before.items()[front..start])
    prove identical(now.items()[end..draft], before.items()[end..draft])
  }

  cells_keep_labels(before.items()[front..start], entry.number, false)
  cells_keep_labels(before.items()[start..end], entry.number, true)
  cells_keep_labels(before.items()[end..draft], entry.number, false)
  prove own.size > 0 and own[0].is_first by {
    item_at(before.stream, entry.start)
    first_item(before.items(), start, end)
    prove entry.fits_item(before.items()[start], start)
  }

  one_message(earlier, own, later, entry.number)
}

proof fn one_message<B: Buffer>(earlier: [Cell<B>], own: [Cell<B>], later: [Cell<B>], number: Int) {
  spec all = earlier + own + later

  require every cell in earlier { cell.message != number }
  require every cell in own { cell.message == number }
  require every cell in later { cell.message != number }
  require own.size > 0, own[0].is_first

  claim identical(all.filter(cell => cell.message == number), own)
  claim identical(all.filter(cell => cell.message != number), earlier + later)
  claim any cell in all { cell.message == number and cell.is_first }

  prove identical(all[earlier.size], own[0])
  prove identical(earlier.filter(cell => cell.message != number), earlier)
  prove own.filter(cell => cell.message != number).size == 0
  prove identical(later.filter(cell => cell.message != number), later)
}

// The items before the first message that can be canceled are what's left of a partly sent one.
proof fn partly_sent_items<B: Buffer>(backlog: Backlog<B>, unsent_index: Int) {
  spec start = backlog.messages.start_at(unsent_index)

  require backlog.is_valid(), backlog.messages.has_below(unsent_index, backlog.unsent())

  claim backlog.unsent() <= start.index() <= backlog.draft() <= backlog.items().size
  claim backlog.stream.has_mark(start) and backlog.front() >= 0
  claim every rank in backlog.front()..start.index() {
    item = backlog.items()[rank]
    not item.is_canceled
      and item.label.message == backlog.messages.previous_number(unsent_index)
      and item.label.message < backlog.messages.number_at(unsent_index)
      and (rank < backlog.unsent() or not item.label.is_first)
  } by {
    covered(backlog, rank)
    if unsent_index < backlog.messages.count() { entry_fits(backlog, unsent_index) }
  }

  prove start.index() <= backlog.messages.start_at(backlog.messages.count()).index()
}

// `moved` is the new stream before it got the draft.
proof fn closed_holes<B: Buffer>(
  before: Backlog<B>,
  now: Backlog<B>,
  unsent_index: Int,
  moved: Stream<B>,
) {
  spec head = before.items()[before.front()..before.messages.start_at(unsent_index).index()]

  require before.is_valid(), before.messages.has_below(unsent_index, before.unsent())
  require 0
    <= before.front()
    <= before.messages.start_at(unsent_index).index()
    <= before.draft()
    <= before.items().size
  require now.loan_sent == before.loan_sent, now.draft_borrowed == before.draft_borrowed
  require now.messages.is_valid(), now.messages.holes_from == Mark {}
  require now.messages.next_number == before.messages.next_number
  require now.messages.last_dropped == before.messages.previous_number(unsent_index)
  require every index in 0..now.messages.count() {
    not now.messages.is_canceled(index) and now.messages.entry(index).fits(moved)
  }

  require moved.is_valid(),
    moved.front == Mark {},
    moved.ends_at(now.messages.end),
    is_below(moved.items, now.messages.next_number)
  require head.is_prefix_of(moved.items), now.messages.start_at(0).index() == head.size
  require identical(cells_in(moved.items), before.cells(before.front(), before.draft()))
  require now.stream.is_like(moved),
    identical(now.items(), moved.items + before.items()[before.draft()..])
  require now.stream.chunks.added.size - moved.chunks.added.size
    == before.stream.chunks.added.size - before.messages.end.copied

  claim now.is_valid() and identical(now.model().waiting, before.model().waiting)
  claim identical(now.model().draft, before.model().draft)

  parts(before)
  basics(moved)
  partly_sent_items(before, unsent_index)
  prove identical(now.items()[..now.draft()], moved.items)

  prove every rank in 0..now.items().size { now.has_label(rank) }

  prove every index in 0..now.messages.count() { now.messages.entry(index).fits(now.stream) }

  if now.draft() > 0 { covered(now, 0) } else { draft_is_live(now) }
}
