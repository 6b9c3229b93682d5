// An offer and an advance both walk through what's waiting, by runs of copied bytes, loans and
// holes.

part of backlog

// Whether this is the first hole from a rank on, or there's none.
spec fn Backlog.is_hole_ahead(self, rank: Int, next: Hole?) -> Bool {
  if next is some(hole) {
    hole.start.index() < hole.end.index() <= @draft() <= @items().size
      and @stream.has_mark(hole.start)
      and @stream.has_mark(hole.end)
      and is_live(@items(), rank, hole.start.index())
      and (every inside in hole.start.index()..hole.end.index() { @items()[inside].is_canceled })
      and @is_live_at(hole.end.index())
      and hole.after <= @messages.count()
      and hole.end == @messages.start_at(hole.after)
      and not @messages.in_hole(hole.after)
  } else {
    is_live(@items(), rank, @draft())
  }
}

// Whether a walk can go on from here.
spec fn Backlog.is_place(self, at: Mark, sent: Int, next: Hole?) -> Bool {
  @stream.has_mark(at) and @can_resume(at.index(), sent) and @is_hole_ahead(at.index(), next)
}

// Whether a walk can pass this many copied bytes from here, or if none, whether a loan is next.
spec fn Backlog.is_run(self, at: Mark, count: Int, next: Hole?) -> Bool {
  end = if next is some(hole) { hole.start.index() } else { @draft() }
  count >= 0
    and at.index() + max(count, 1) <= end
    and if count == 0 { @stream.has_loan_at(at) } else { @stream.has_run(at, count) }
}

// The cells that a cursor has yet to pass, if it had no limit.
pub spec fn Backlog.unoffered(self, cursor: Cursor) -> [Cell<B>] {
  waiting = @model().waiting
  waiting[min(max(cursor.size - cursor.left, 0), waiting.size)..]
}

pub spec fn Backlog.has_cursor(self, cursor: Cursor) -> Bool {
  opaque
  cursor.left == 0
    or (@is_place(cursor.at, cursor.loan_sent, cursor.next_hole)
      and identical(@rest(cursor.at.index(), cursor.loan_sent), @unoffered(cursor)))
}

// The index of the record that covers a rank, or -1 if that's before them all.
spec fn Backlog.record_at(self, rank: Int, count: Int) -> Int {
  decreases count
  claim -1 <= result < max(count, 0)
  claim result < 0 or @messages.start_at(result).index() <= rank
  claim result + 1 >= count or rank < @messages.start_at(result + 1).index()

  if count <= 0 { return -1 }
  if @messages.start_at(count - 1).index() <= rank {
    count - 1
  } else {
    @record_at(rank, count - 1)
  }
}

proof fn covered<B: Buffer>(backlog: Backlog<B>, rank: Int) {
  spec index = backlog.record_at(rank, backlog.messages.count())

  require backlog.is_sound(), backlog.front() <= rank < backlog.draft()

  claim 0 <= rank < backlog.items().size and backlog.has_label(rank)
  claim rank < backlog.messages.start_at(max(index + 1, 0)).index()
  claim index < 0 or backlog.messages.entry(index).fits_item(backlog.items()[rank], rank)
  claim backlog.items()[rank].is_canceled == backlog.messages.in_hole(index)
}

proof fn entry_fits<B: Buffer>(backlog: Backlog<B>, index: Int) {
  require backlog.is_sound(), 0 <= index < backlog.messages.count()
  claim backlog.messages.entry(index).fits(backlog.stream)
}

// The hole that the records give is the next one in the stream.
proof fn hole_is_ahead<B: Buffer>(backlog: Backlog<B>, from: Int, rank: Int, next: Hole?) {
  spec messages = backlog.messages

  require backlog.is_sound(), 0 <= from <= messages.count(), messages.is_next_hole(from, next)
  require backlog.front() <= rank
  require if from == 0 { rank == backlog.front() } else { rank == messages.start_at(from).index() }

  claim backlog.is_hole_ahead(rank, next)

  parts(backlog)
  draft_is_live(backlog)
  if next is some(hole) {
    entry_fits(backlog, hole.first)
    entry_fits(backlog, hole.after - 1)
    prove every at in rank..min(hole.end.index() + 1, backlog.draft()) {
      backlog.items()[at].is_canceled == (hole.start.index() <= at < hole.end.index())
    } by {
      covered(backlog, at)
    }

    // Taking the stretch before the hole, the hole and its end in turn keeps the search short.
    prove messages.start_at(hole.after).index() <= messages.start_at(messages.count()).index()
    prove hole.start.index() < hole.end.index() <= backlog.draft() <= backlog.items().size
    prove is_live(backlog.items(), rank, hole.start.index())
    prove every at in hole.start.index()..hole.end.index() { backlog.items()[at].is_canceled }
    prove backlog.is_live_at(hole.end.index())
  } else {
    prove every at in rank..backlog.draft() { not backlog.items()[at].is_canceled } by {
      covered(backlog, at)
    }
  }
}

proof fn pass_hole<B: Buffer>(backlog: Backlog<B>, hole: Hole) {
  require backlog.is_hole_ahead(hole.start.index(), hole)
  claim identical(backlog.rest(hole.end.index(), 0), backlog.rest(hole.start.index(), 0))
  claim backlog.cells(hole.start.index(), hole.end.index()).size == 0
}

proof fn pass_copied<B: Buffer>(backlog: Backlog<B>, at: Mark, count: Int) {
  spec rest = backlog.rest(at.index(), 0)

  require backlog.is_sound(),
    backlog.stream.has_run(at, count),
    at.index() + count <= backlog.draft()
  require is_live(backlog.items(), at.index(), at.index() + count)

  claim count <= rest.size and identical(backlog.rest(at.index() + count, 0), rest[count..])
  claim identical(backlog.cells(at.index(), at.index() + count), rest[..count])
  claim at.copied >= 0
    and bytes_in(rest[..count]) == backlog.stream.chunks.added[at.copied..at.copied + count]
  claim count == 0 or backlog.items()[at.index()].buffer is none

  run_cells(backlog.stream, at, count)
}

proof fn pass_loan<B: Buffer>(backlog: Backlog<B>, at: Mark, sent: Int) {
  spec rest = backlog.rest(at.index(), sent)
  spec item = backlog.items()[at.index()]
  spec unsent = item.bytes.size - sent

  require backlog.is_sound(), backlog.stream.has_mark(at), backlog.stream.has_loan_at(at)
  require at.index() < backlog.draft(), is_live(backlog.items(), at.index(), at.index() + 1)
  require backlog.can_resume(at.index(), sent)

  claim 0 < unsent <= rest.size and identical(backlog.rest(at.index() + 1, 0), rest[unsent..])
  claim item.buffer is not none and bytes_in(rest[..unsent]) == item.bytes[sent..]
  claim identical(buffers_in(rest[..unsent]), buffers_in(backlog.cells(at.index(), at.index() + 1)))
  claim every cell in rest[..unsent - 1] { cell.buffer is none }

  item_at(backlog.stream, at)
  first_item(backlog.items(), at.index(), backlog.draft())
  first_item(backlog.items(), at.index(), at.index() + 1)
  prove identical(rest[..unsent], item.cells()[sent..])
  prove every cell in item.cells()[..sent] { cell.buffer is none }
  prove identical(item.cells(), item.cells()[..sent] + item.cells()[sent..])
}

proof fn passed_live<B: Buffer>(before: Backlog<B>, now: Backlog<B>) {
  require before.is_sound(), now.follows(before), identical(now.messages, before.messages)
  require is_live(now.items(), before.front(), now.unsent()),
    now.can_resume(now.front(), now.loan_sent)
  claim now.is_sound()

  prove every index in 0..now.messages.count() {
    start = now.messages.start_at(index).index()
    not now.messages.is_canceled(index) or start < before.front() or start >= now.unsent()
  } by {
    entry = before.messages.entry(index)
    prove entry.start.index() < before.front()
      or entry.fits_item(before.items()[entry.start.index()], entry.start.index())
  }
}

// The front is only in a hole if it's at the start of the first.
proof fn front_is_live<B: Buffer>(backlog: Backlog<B>, next: Hole?) {
  require backlog.is_sound(), backlog.messages.is_next_hole(0, next)
  claim backlog.is_valid() or (next is some(hole) and hole.start == backlog.stream.front)

  hole_is_ahead(backlog, 0, backlog.front(), next)
}

proof fn advances_add_up<B: Buffer>(model: Model<B>, first: Int, second: Int) {
  require first >= 0, second >= 0, first + second <= model.waiting.size
  claim identical(model.advance(first).advance(second), model.advance(first + second))
}

// Records can be dropped once it's too late to cancel their messages.
proof fn dropped_records<B: Buffer>(before: Backlog<B>, now: Backlog<B>) {
  spec dropped = before.messages.count() - now.messages.count()

  require before.is_sound(), now.follows(before), now.messages.is_valid()
  require now.messages.keeps(before.messages, dropped),
    now.messages.holes_from == before.messages.holes_from
  require every index in 0..dropped { before.messages.start_at(index).index() < now.unsent() }
  require now.front() == now.draft()
    or (now.front() == before.front() and now.loan_sent == before.loan_sent)
  require now.can_resume(now.front(), now.loan_sent),
    now.front() < now.draft() or now.messages.count() == 0
  require now.front() == now.draft()
    or now.messages.last_dropped == before.messages.previous_number(dropped)

  claim now.is_sound()

  prove every index in 0..now.messages.count() { now.messages.entry(index).fits(now.stream) }

  prove every rank in now.front()..now.items().size { now.has_label(rank) }
}

internal proof fn advance_keeps_owed<B: Buffer>(model: Model<B>, count: Int) {
  require 0 <= count <= model.waiting.size
  claim identical(model.advance(count).owed(), model.owed())
}
