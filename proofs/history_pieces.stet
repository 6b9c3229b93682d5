// The model's cells are the pieces that the caller added.

part of history

// Every cell that was ever added, less those of these messages.
spec fn History.cells_except(self, ids: [Int]) -> [Cell<B>] {
  (@finished + @queue.draft).filter(cell => not ids.has(cell.message))
}

// Whether the cells have the pieces' bytes, and from `sent` on, just the buffers that are needed.
spec fn is_match<B: Buffer>(cells: [Cell<B>], pieces: [Piece<B>], sent: Int) -> Bool {
  bytes_in(cells) == bytes_of(pieces)
    and identical(buffers_in(cells[min(max(sent, 0), cells.size)..]), needed(pieces, sent))
}

proof fn matches_the_pieces<B: Buffer>(calls: [Call<B>], ids: [Int], sent: Int) {
  spec now = history_of(calls)

  require sent >= 0
  decreases calls.size

  claim now.messages == now.queue.next_id
  claim is_match(now.cells_except(ids), except(now.pieces, ids), sent)

  if calls.size > 0 {
    earlier = calls[..calls.size - 1]
    matches_the_pieces(earlier, ids, sent)
    keeps_matching(history_of(earlier), calls[calls.size - 1], ids, sent)
  }
}

proof fn keeps_matching<B: Buffer>(before: History<B>, call: Call<B>, ids: [Int], sent: Int) {
  spec now = before.then(call)

  require sent >= 0, before.messages == before.queue.next_id
  require is_match(before.cells_except(ids), except(before.pieces, ids), sent)

  claim now.messages == now.queue.next_id
  claim is_match(now.cells_except(ids), except(now.pieces, ids), sent)

  if now.pieces.size > before.pieces.size {
    piece = now.pieces[before.pieces.size]
    cells = cells_of(piece.bytes, piece.message, before.queue.draft.size == 0, piece.loan)
    prove identical(now.finished + now.queue.draft, before.finished + before.queue.draft + cells)
    if ids.has(piece.message) {
      prove cells.filter(cell => not ids.has(cell.message)).size == 0
    } else {
      prove identical(cells.filter(cell => not ids.has(cell.message)), cells)
      one_more_piece(
        before.cells_except(ids),
        except(before.pieces, ids),
        piece,
        before.queue.draft.size == 0,
        sent,
      )
    }
  }
}

proof fn one_more_piece<B: Buffer>(
  cells: [Cell<B>],
  pieces: [Piece<B>],
  piece: Piece<B>,
  is_first: Bool,
  sent: Int,
) {
  spec more = cells_of(piece.bytes, piece.message, is_first, piece.loan)

  require sent >= 0, is_match(cells, pieces, sent), piece.loan is none or piece.bytes.size > 0

  claim is_match(cells + more, pieces + [piece], sent)

  rest = more[min(max(sent - cells.size, 0), more.size)..]
  prove identical(
    (cells + more)[min(sent, cells.size + more.size)..],
    cells[min(sent, cells.size)..] + rest,
  )
  if piece.loan is some(buffer) and rest.size > 0 {
    prove buffers_in(rest[..rest.size - 1]).size == 0
  } else {
    prove buffers_in(rest).size == 0
  }
}

proof fn kept_cells<B: Buffer>(now: History<B>) {
  spec draft_too = now.canceled + [now.queue.next_id]

  require now.has_the_bytes(), now.has_fresh_ids()

  claim identical(now.cells_except(now.canceled), now.sent + now.queue.waiting + now.queue.draft)
  claim identical(now.cells_except(draft_too), now.sent + now.queue.waiting)

  prove now.queue.draft.filter(cell => not draft_too.has(cell.message)).size == 0
  prove identical(
    now.finished.filter(cell => not draft_too.has(cell.message)),
    now.finished.filter(cell => not now.canceled.has(cell.message)),
  )
}

proof fn unsent_buffers_are_needed<B: Buffer>(now: History<B>) {
  spec pieces = except(now.pieces, now.canceled)

  require is_match(now.sent + now.queue.waiting + now.queue.draft, pieces, now.sent.size)

  claim identical(
    now.returned + now.queue.owed(),
    now.returned + now.queue.free + needed(pieces, now.sent.size),
  )

  prove identical(
    (now.sent + now.queue.waiting + now.queue.draft)[now.sent.size..],
    now.queue.waiting + now.queue.draft,
  )
}

// Whether the message has a cell that's marked as its first.
spec fn History.has_start(self, id: Int) -> Bool {
  any cell in @finished + @queue.draft { cell.message == id and cell.is_first }
}

spec fn History.has_starts(self) -> Bool {
  @messages == @queue.next_id
    and (@queue.draft.size == 0 or @has_start(@messages))
    and every piece in @pieces { piece.bytes.size == 0 or @has_start(piece.message) }
}

proof fn has_its_starts<B: Buffer>(calls: [Call<B>]) {
  decreases calls.size
  claim history_of(calls).has_starts()

  if calls.size > 0 {
    has_its_starts(calls[..calls.size - 1])
    keeps_its_starts(history_of(calls[..calls.size - 1]), calls[calls.size - 1])
  }
}

proof fn keeps_its_starts<B: Buffer>(before: History<B>, call: Call<B>) {
  spec now = before.then(call)

  require before.has_starts()

  claim now.has_starts()
}

proof fn start_is_kept<B: Buffer>(now: History<B>, id: Int, ids: [Int]) {
  require now.has_start(id), not ids.has(id)
  claim any cell in now.cells_except(ids) { cell.message == id and cell.is_first }
}
