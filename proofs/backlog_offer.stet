// Which messages an offer has bytes of.

part of backlog

// Whether the first `size` cells are of messages below `number`, and no such message starts later.
pub spec fn is_split<B: Buffer>(cells: [Cell<B>], size: Int, number: Int) -> Bool {
  every at, cell in cells {
    if at < size { cell.message < number } else { not cell.is_first or cell.message >= number }
  }
}

// Whether the last byte that a cursor has given is in the item just before its mark.
pub spec fn Backlog.has_reached(self, cursor: Cursor) -> Bool {
  opaque
  rank = cursor.at.index()
  @front() < rank <= @draft()
    and @rest(rank, 0).size <= @unoffered(cursor).size < @rest(rank - 1, 0).size
}

// `index` is that of the first record from the cursor's mark on.
proof fn offer_splits<B: Buffer>(backlog: Backlog<B>, cursor: Cursor, index: Int) {
  spec number = backlog.messages.number_at(index)
  spec size = cursor.size - cursor.left

  require backlog.is_sound(), backlog.has_reached(cursor), 0 < size <= backlog.model().waiting.size
  require backlog.messages.has_below(index, cursor.at.index())

  claim number <= backlog.messages.next_number and is_split(backlog.model().waiting, size, number)

  (items, front, rank, draft) =
    (backlog.items(), backlog.front(), cursor.at.index(), backlog.draft())
  prove every at in front..rank { items[at].label.message < number }

  prove every at in rank..draft {
    not items[at].label.is_first or items[at].label.message >= number
  } by {
    covered(backlog, at)
  }

  first_item(items, rank - 1, draft)
  cells_split(
    items[front..rank - 1],
    items[rank - 1],
    items[rank..draft],
    backlog.loan_sent + size,
    number,
  )
}

// A message can only start at an item's first cell, so the split can be anywhere after that.
proof fn cells_split<B: Buffer>(
  earlier: [Item<B>],
  last: Item<B>,
  later: [Item<B>],
  size: Int,
  number: Int,
) {
  require is_below(earlier, number), last.label.message < number
  require every item in later { not item.label.is_first or item.label.message >= number }
  require 0 < size - cells_in(earlier).size <= last.cells().size

  claim is_split(cells_in(earlier) + last.cells() + cells_in(later), size, number)
}

// Canceling a message from `number` on leaves the first `size` cells where they are.
internal proof fn cancel_keeps_split<B: Buffer>(cells: [Cell<B>], size: Int, number: Int, id: Int) {
  spec kept = cells.filter(cell => cell.message != id)

  require 0 <= size <= cells.size, is_split(cells, size, number), id >= number

  claim size <= kept.size and is_split(kept, size, number)
}

internal proof fn draft_has_next_id<B: Buffer>(backlog: Backlog<B>) {
  require backlog.is_sound()
  claim every cell in backlog.model().draft { cell.message == backlog.model().next_id }

  unfold backlog.is_sound()
}
