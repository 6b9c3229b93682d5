// The model's cells are the pieces that the caller added.

part of history

// Every cell that was ever added, less those of these messages.
spec fn History.cells_except(self, ids: [Int]) -> [Cell<B>] {
  (@finished + @queue.draft).filter(cell => not ids.has(cell.message))
}

spec fn is_match<B: Buffer>(cells: [Cell<B>], pieces: [Piece<B>], sent: Int) -> Bool {
  bytes_in(cells) == bytes_of(pieces)
    and identical(buffers_in(cells[min(max(sent, 0), cells.size)..]), needed(pieces, sent))
}

proof fn matches_the_pieces<B: Buffer>(calls: [Call<B>], ids: [Int], sent: Int) {
  spec now = history_of(calls)

  require sent >= 0
  decreases calls.size

  claim now.messages == now.queue.next_id
  claim is_match(now.cells_except(ids), except(now.pieces, ids), sent)

  if calls.size > 0 {
    earlier = calls[..calls.size - 1]
    matches_the_pieces(earlier, ids, sent)
    keeps_matching(history_of(earlier), calls[calls.size - 1], ids, sent)
  }
}

proof fn keeps_matching<B: Buffer>(before: History<B>, call: Call<B>, ids: [Int], sent: Int) {
  spec now = before.then(call)

  require sent >= 0, before.messages == before.queue.next_id
  require is_match(before.cells_except(ids), except(before.pieces, ids), sent)

  claim now.messages == now.queue.next_id
  claim is_match(now.cells_except(ids), except(now.pieces, ids), sent)

  if now.pieces.size > before.pieces.size {
    piece = now.pieces[before.pieces.size]
    cells = cells_of(piece.bytes, piece.message, before.queue.draft.size == 0, piece.loan)
    prove identical(now.pieces, before.pieces + [piece])
    prove identical(now.finished + now.queue.draft, before.finished + before.queue.draft + cells)
    if ids.has(piece.message) {
      prove cells.filter(cell => not ids.has(cell.message)).size == 0
      prove identical(now.cells_except(ids), before.cells_except(ids))
      prove identical(except(now.pieces, ids), except(before.pieces, ids))
    } else {
      prove identical(cells.filter(cell => not ids.has(cell.message)), cells)
      prove identical(now.cells_except(ids), before.cells_except(ids) + cells)
      prove identical(except(now.pieces, ids), except(before.pieces, ids) + [piece])
      one_more_piece(
        before.cells_except(ids),
        except(before.pieces, ids),
        piece,
        before.queue.draft.size == 0,
        sent,
      )
    }
  } else {
    prove identical(now.pieces, before.pieces)
    prove identical(now.finished + now.queue.draft, before.finished + before.queue.draft)
  }
}

proof fn one_more_piece<B: Buffer>(
  cells: [Cell<B>],
  pieces: [Piece<B>],
  piece: Piece<B>,
  is_first: Bool,
  sent: Int,
) {
  spec more = cells_of(piece.bytes, piece.message, is_first, piece.loan)

  require sent >= 0, is_match(cells, pieces, sent), piece.loan is none or piece.bytes.size > 0

  claim is_match(cells + more, pieces + [piece], sent)

  prove bytes_in(more) == piece.bytes
  prove bytes_of(pieces + [piece]) == bytes_of(pieces) + piece.bytes
  prove bytes_in(cells + more) == bytes_of(pieces + [piece])
  prove identical((pieces + [piece])[..pieces.size], pieces)
  rest = more[min(max(sent - cells.size, 0), more.size)..]
  prove identical(
    (cells + more)[min(sent, cells.size + more.size)..],
    cells[min(sent, cells.size)..] + rest,
  )
  if piece.loan is some(buffer) and rest.size > 0 {
    prove buffers_in(rest[..rest.size - 1]).size == 0
    prove identical(rest, rest[..rest.size - 1] + [rest[rest.size - 1]])
    prove identical(buffers_in(rest), [buffer])
  } else {
    prove buffers_in(rest).size == 0
  }
}

proof fn kept_cells<B: Buffer>(now: History<B>) {
  spec draft_too = now.canceled + [now.queue.next_id]

  require now.has_the_bytes(), now.has_fresh_ids()

  claim identical(now.cells_except(now.canceled), now.sent + now.queue.waiting + now.queue.draft)
  claim identical(now.cells_except(draft_too), now.sent + now.queue.waiting)

  prove identical(
    now.queue.draft.filter(cell => not now.canceled.has(cell.message)),
    now.queue.draft,
  )
  prove now.queue.draft.filter(cell => not draft_too.has(cell.message)).size == 0
  prove identical(
    now.finished.filter(cell => not draft_too.has(cell.message)),
    now.finished.filter(cell => not now.canceled.has(cell.message)),
  )
}

proof fn unsent_buffers_are_needed<B: Buffer>(now: History<B>) {
  spec pieces = except(now.pieces, now.canceled)

  require is_match(now.sent + now.queue.waiting + now.queue.draft, pieces, now.sent.size)

  claim identical(
    now.returned + now.queue.owed(),
    now.returned + now.queue.free + needed(pieces, now.sent.size),
  )

  prove identical(
    (now.sent + now.queue.waiting + now.queue.draft)[now.sent.size..],
    now.queue.waiting + now.queue.draft,
  )
  prove identical(
    buffers_in(now.queue.waiting) + buffers_in(now.queue.draft),
    needed(pieces, now.sent.size),
  )
}

spec fn History.has_start(self, id: Int) -> Bool {
  any cell in @finished + @queue.draft { cell.message == id and cell.is_first }
}

spec fn History.has_starts(self) -> Bool {
  @messages == @queue.next_id
    and (@queue.draft.size == 0 or @has_start(@messages))
    and every piece in @pieces { piece.bytes.size == 0 or @has_start(piece.message) }
}

proof fn has_its_starts<B: Buffer>(calls: [Call<B>]) {
  decreases calls.size
  claim history_of(calls).has_starts()

  if calls.size > 0 {
    has_its_starts(calls[..calls.size - 1])
    keeps_its_starts(history_of(calls[..calls.size - 1]), calls[calls.size - 1])
  }
}

proof fn keeps_its_starts<B: Buffer>(before: History<B>, call: Call<B>) {
  spec now = before.then(call)

  require before.has_starts()

  claim now.has_starts()

  prove every id: Int { not before.has_start(id) or now.has_start(id) }
  if before.queue.draft.size == 0 and now.queue.draft.size > 0 {
    prove now.queue.draft[0].is_first and now.queue.draft[0].message == now.messages
    prove identical((now.finished + now.queue.draft)[now.finished.size], now.queue.draft[0])
    prove now.has_start(now.messages)
  }
}

proof fn start_is_kept<B: Buffer>(now: History<B>, id: Int, ids: [Int]) {
  require now.has_start(id), not ids.has(id)
  claim any cell in now.cells_except(ids) { cell.message == id and cell.is_first }
}
