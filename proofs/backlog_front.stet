// Which message the next byte is in, and where the others stand.

part of backlog

// Whether just the first `size` cells are of this message, and the rest are of later ones.
pub spec fn starts_with_message<B: Buffer>(cells: [Cell<B>], size: Int, number: Int) -> Bool {
  0 < size <= cells.size and every at, cell in cells {
    if at < size { cell.message == number } else { cell.message > number }
  }
}

// How many records start at the front or before it.
spec fn Backlog.records_reached(self) -> Int { @record_at(@front(), @messages.count()) + 1 }

proof fn front_cells<B: Buffer>(backlog: Backlog<B>, index: Int) {
  spec end = backlog.messages.start_at(index)
  spec number = backlog.messages.previous_number(index)
  spec own = backlog.cells(backlog.front(), end.index())

  require backlog.is_valid(), backlog.front() < backlog.draft(), index == backlog.records_reached()

  claim backlog.messages.has_below(index, backlog.front() + 1)
  claim backlog.stream.has_live(Span { start: backlog.stream.front, end })
  claim starts_with_message(backlog.model().waiting, own.size - backlog.loan_sent, number)

  (items, front, draft) = (backlog.items(), backlog.front(), backlog.draft())
  front_items(backlog, index)
  parts(backlog)
  item_at(backlog.stream, backlog.stream.front)
  first_item(items, front, end.index())
  cells_start_with(items[front..end.index()], items[end.index()..draft], backlog.loan_sent, number)
}

proof fn front_items<B: Buffer>(backlog: Backlog<B>, index: Int) {
  spec end = backlog.messages.start_at(index)
  spec number = backlog.messages.previous_number(index)

  require backlog.is_valid(), backlog.front() < backlog.draft(), index == backlog.records_reached()

  claim backlog.messages.has_below(index, backlog.front() + 1) and backlog.stream.has_mark(end)
  claim 0 <= backlog.front() < end.index() <= backlog.draft() <= backlog.items().size
  claim every rank in backlog.front()..backlog.draft() {
    item = backlog.items()[rank]
    if rank < end.index() {
      item.label.message == number and not item.is_canceled
    } else {
      item.label.message > number
    }
  } by {
    covered(backlog, backlog.front())
  }

  if index < backlog.messages.count() { entry_fits(backlog, index) }
  prove end.index() <= backlog.messages.start_at(backlog.messages.count()).index()
}

proof fn cells_start_with<B: Buffer>(own: [Item<B>], later: [Item<B>], sent: Int, number: Int) {
  require every item in own { item.label.message == number }
  require every item in later { item.label.message > number }
  require 0 <= sent < cells_in(own).size

  claim starts_with_message(
    (cells_in(own) + cells_in(later))[sent..],
    cells_in(own).size - sent,
    number,
  )
}

// A record that can be canceled has its first byte waiting.
proof fn has_a_first_cell<B: Buffer>(backlog: Backlog<B>, index: Int) {
  spec entry = backlog.messages.entry(index)

  require backlog.is_sound(),
    0 <= index < backlog.messages.count(),
    backlog.is_chosen(index, entry.number)

  claim backlog.model().can_cancel(entry.number)

  (items, front, start, draft) =
    (backlog.items(), backlog.front(), entry.start.index(), backlog.draft())
  entry_fits(backlog, index)
  if backlog.loan_sent > 0 { first_item(items, front, start) }
  item_at(backlog.stream, entry.start)
  first_item(items, start, draft)
  at = backlog.cells(front, start).size - backlog.loan_sent
  prove identical(backlog.model().waiting[at], items[start].cells()[0])
}

// Any other message that has a byte waiting is the one at the front.
proof fn is_only_at_the_front<B: Buffer>(backlog: Backlog<B>, number: Int) {
  spec waiting = backlog.model().waiting

  require backlog.is_valid()
  require every index in 0..backlog.messages.count() { not backlog.is_chosen(index, number) }

  claim every cell in waiting { cell.message != number or waiting[0].message == number }

  if backlog.front() < backlog.draft() {
    index = backlog.records_reached()
    front_cells(backlog, index)
    if backlog.messages.previous_number(index) != number {
      rest = backlog.items()[backlog.front()..backlog.draft()]
      prove every at, item in rest { item.is_canceled or item.label.message != number } by {
        covered(backlog, backlog.front() + at)
      }

      no_cell(rest, number)
    }
  }
}

proof fn no_cell<B: Buffer>(items: [Item<B>], number: Int) {
  require every item in items { item.is_canceled or item.label.message != number }
  claim every cell in cells_in(items) { cell.message != number }
}
