// Why a cancel gives one receipt, and why a dropped receipt's counts are right.

part of receipts

proof fn one_has_the_number(pending: [Tagged], message: Tagged) {
  require is_in_order(pending), pending.has(message)
  claim pending.filter(other => other.id.number == message.id.number) == [message]
}

// Whether just the first `size` cells are of messages below `number`.
pub spec fn is_cut<B: Buffer>(cells: [Cell<B>], size: Int, number: Int) -> Bool {
  0 <= size <= cells.size and every at, cell in cells { (at < size) == (cell.message < number) }
}

// A message's cells lie between two cuts, so those say how many of them are among the first `size`.
internal proof fn size_between_cuts<B: Buffer>(
  cells: [Cell<B>],
  start: Int,
  end: Int,
  id: Int,
  size: Int,
) {
  require is_cut(cells, start, id), is_cut(cells, end, id + 1), 0 <= size <= cells.size
  decreases size
  claim start <= end and size_in(cells[..size], id) == min(max(size - start, 0), end - start)

  if size > 0 { size_between_cuts(cells, start, end, id, size - 1) }
}
