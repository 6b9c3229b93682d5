// What the records mean, as a list of entries, and how those describe a stream.

part of messages

pub spec data Entry { start: Mark, end: Mark, number: Int, is_canceled: Bool }

pub spec fn Entry.is_untouched(self, rank: Int) -> Bool {
  not @is_canceled and @start.index() >= rank
}

pub spec fn Messages.count(self) -> Int { @records.size }

pub spec fn Messages.start_at(self, index: Int) -> Mark {
  if 0 <= index < @records.size { @records[index].start() } else { @end }
}

pub spec fn Messages.number_at(self, index: Int) -> Int {
  if 0 <= index < @numbers.list.size {
    @numbers.list[index]
  } else {
    @next_number - (@records.size - index)
  }
}

// The number of the message before the one at this index.
pub spec fn Messages.previous_number(self, index: Int) -> Int {
  if index <= 0 { @last_dropped } else { @number_at(index - 1) }
}

pub spec fn Messages.is_canceled(self, index: Int) -> Bool {
  0 <= index < @records.size and @records[index].is_canceled()
}

pub spec fn Messages.entry(self, index: Int) -> Entry {
  Entry {
    start: @start_at(index),
    end: @start_at(index + 1),
    number: @number_at(index),
    is_canceled: @is_canceled(index),
  }
}

pub spec fn Messages.in_hole(self, index: Int) -> Bool {
  @is_canceled(index) and @start_at(index).index() >= @holes_from.index()
}

pub spec fn Messages.is_valid(self) -> Bool {
  @numbers.size <= @records.size <= @next_number
    and (every number in @numbers.list { number < @next_number - (@records.size - @numbers.size) })
    and (every later in 0..@records.size + 1 {
      every index in 0..later { @start_at(index).index() < @start_at(later).index() }
    })
    and (every index: Int {
      @edges.has(index) == (@in_hole(index - 1) != @in_hole(index))
    })
}

// Whether just the first `count` messages start below this rank.
pub spec fn Messages.has_below(self, count: Int, rank: Int) -> Bool {
  0 <= count <= @count()
    and every index in 0..@count() { (index < count) == (@start_at(index).index() < rank) }
}

// Whether this is the first hole from the index `from` on, or there's none.
pub spec fn Messages.is_next_hole(self, from: Int, next: Hole?) -> Bool {
  if next is some(hole) {
    from <= hole.first < hole.after <= @records.size
      and hole.start == @start_at(hole.first)
      and hole.end == @start_at(hole.after)
      and every index in from..hole.after + 1 {
        @in_hole(index) == (hole.first <= index < hole.after)
      }
  } else {
    every index in from..@records.size { not @in_hole(index) }
  }
}

// Whether the entries are those that there were before, less the first `dropped`.
pub spec fn Messages.keeps(self, before: Messages, dropped: Int) -> Bool {
  dropped >= 0
    and @count() == before.count() - dropped
    and @end == before.end
    and @next_number == before.next_number
    and (dropped > 0 or @last_dropped == before.last_dropped)
    and every index in 0..@count() { @entry(index) == before.entry(index + dropped) }
}

// Messages in one run of holes, or between two, are all alike.
proof fn no_edges(messages: Messages, start: Int, end: Int) {
  require messages.is_valid(), 0 <= start <= end <= messages.count() + 1
  require every index in start..end { not messages.edges.has(index) }
  decreases end - start
  claim every index in start..end { messages.in_hole(index) == messages.in_hole(start - 1) }

  if start < end { no_edges(messages, start, end - 1) }
}

internal proof fn numbers_rise(messages: Messages) {
  require messages.is_valid()
  claim every later in 0..messages.count() + 1 {
    every index in 0..later { messages.number_at(index) < messages.number_at(later) }
  }

  claim messages.number_at(messages.count()) == messages.next_number
}

// Whether a stream has this message where the entry says, and others on either side of it.
pub spec fn Entry.fits<B: Buffer>(self, stream: Stream<B>) -> Bool {
  front = stream.front.index()
  0 <= front
    and @start.index() < @end.index() <= stream.items.size
    and (@start.index() < front or stream.has_mark(@start))
    and (@end.index() < front or stream.has_mark(@end))
    and every rank in front..stream.items.size { @fits_item(stream.items[rank], rank) }
}

pub spec fn Entry.fits_item<B: Buffer>(self, item: Item<B>, rank: Int) -> Bool {
  if rank < @start.index() { return item.label.message < @number }
  if rank >= @end.index() { return item.label.message > @number }
  item.label.message == @number
    and item.label.is_first == (rank == @start.index())
    and item.is_canceled == @is_canceled
}

pub spec fn is_below<B: Buffer>(items: [Item<B>], number: Int) -> Bool {
  every item in items { item.label.message < number }
}

// Whether `from` starts with the message at `unsent_index`, and `to` only has earlier ones.
pub spec fn Messages.is_ready<B: Buffer>(
  self,
  unsent_index: Int,
  from: Stream<B>,
  to: Stream<B>,
) -> Bool {
  from.front == @start_at(unsent_index)
    and is_below(to.items, @number_at(unsent_index))
    and every index in unsent_index..@count() { @entry(index).fits(from) }
}

// Whether the cells up to the rank `end` have gone from one stream to the other.
pub spec fn has_moved<B: Buffer>(
  old_from: Stream<B>,
  old_to: Stream<B>,
  from: Stream<B>,
  to: Stream<B>,
  end: Int,
) -> Bool {
  0 <= old_from.front.index() <= from.front.index() <= end <= from.items.size
    and from.follows(old_from)
    and identical(from.items, old_from.items)
    and to.is_like(old_to)
    and identical(to.free(), old_to.free())
    and old_to.items.is_prefix_of(to.items)
    and identical(
      cells_in(to.items),
      cells_in(old_to.items) + cells_in(from.items[old_from.front.index()..end]),
    )
}

// How far `close_holes` has got: the next index to look at, and the new entries so far.
spec data Progress { next: Int, done: List<Entry> }

spec fn Messages.live_numbers(self, start: Int, end: Int) -> [Int] {
  decreases end - start
  claim result.size <= max(end - start, 0)

  if end <= start { return [] }
  earlier = @live_numbers(start, end - 1)
  if @is_canceled(end - 1) { earlier } else { earlier + [@number_at(end - 1)] }
}

// Whether the first `kept` records are the new ones, and those still to be looked at are as before.
spec fn Messages.is_compacted(self, before: Messages, progress: Progress, kept: Int) -> Bool {
  kept == progress.done.size <= progress.next <= before.count() == @count()
    and (every index in progress.next..@count() { @records[index] == before.records[index] })
    and every index in 0..kept {
      @start_at(index) == progress.done[index].start and not @is_canceled(index)
    }
}

spec fn Messages.has_closed<B: Buffer>(
  self,
  unsent_index: Int,
  progress: Progress,
  old_from: Stream<B>,
  old_to: Stream<B>,
  from: Stream<B>,
  to: Stream<B>,
) -> Bool {
  opaque
  done = progress.done
  0 <= unsent_index <= progress.next <= @count()
    and @is_valid()
    and @is_ready(unsent_index, old_from, old_to)
    and old_from.is_valid()
    and to.front == Mark {}
    and has_moved(old_from, old_to, from, to, @start_at(progress.next).index())
    and is_below(to.items, @number_at(progress.next))
    and done.map(entry => entry.number) == @live_numbers(unsent_index, progress.next)
    and (every entry in done {
      not entry.is_canceled and entry.fits(to) and entry.number < @number_at(progress.next)
    })
    and is_chain(done, old_to, to)
}

// Whether the entries run from the end of one stream to the end of the other, with no gaps.
spec fn is_chain<B: Buffer>(entries: [Entry], before: Stream<B>, now: Stream<B>) -> Bool {
  if entries.size == 0 {
    return now.chunks.added.size == before.chunks.added.size
      and now.loans_end() == before.loans_end()
  }

  before.ends_at(entries[0].start)
    and now.ends_at(entries[entries.size - 1].end)
    and (every index in 1..entries.size { entries[index - 1].end == entries[index].start })
    and every later in 0..entries.size {
      every index in 0..later { entries[index].start.index() < entries[later].start.index() }
    }
}

proof fn same_entries<B: Buffer>(
  before: Messages,
  now: Messages,
  unsent_index: Int,
  from: Stream<B>,
  to: Stream<B>,
) {
  require now.keeps(before, 0), 0 <= unsent_index <= now.count(), now.is_valid(), before.is_valid()
  claim if before.is_ready(unsent_index, from, to) { now.is_ready(unsent_index, from, to) }
}

proof fn start_closing<B: Buffer>(
  messages: Messages,
  unsent_index: Int,
  from: Stream<B>,
  to: Stream<B>,
) {
  require messages.is_valid(), from.is_valid(), to.is_valid(), to.front == Mark {}
  require 0 <= unsent_index <= messages.count(), messages.is_ready(unsent_index, from, to)
  claim messages.has_closed(
    unsent_index,
    Progress { next: unsent_index, done: [] },
    from,
    to,
    from,
    to,
  )
}

proof fn skip_canceled<B: Buffer>(
  messages: Messages,
  unsent_index: Int,
  progress: Progress,
  next: Int,
  old_from: Stream<B>,
  old_to: Stream<B>,
  from: Stream<B>,
  to: Stream<B>,
) {
  require messages.has_closed(unsent_index, progress, old_from, old_to, from, to)
  require progress.next <= next <= messages.count()
  require every index in progress.next..next { messages.is_canceled(index) }
  decreases next - progress.next
  claim messages.has_closed(unsent_index, Progress { ..progress, next }, old_from, old_to, from, to)

  if progress.next < next {
    unfold messages.has_closed(unsent_index, progress, old_from, old_to, from, to)
    entry = messages.entry(progress.next)
    later = Progress { ..progress, next: progress.next + 1 }
    prove entry.fits(old_from)
    no_cells(from.items, entry.start.index(), entry.end.index())
    skip_canceled(messages, unsent_index, later, next, old_from, old_to, from, to)
  }
}

proof fn can_move<B: Buffer>(
  messages: Messages,
  unsent_index: Int,
  progress: Progress,
  old_from: Stream<B>,
  old_to: Stream<B>,
  from: Stream<B>,
  to: Stream<B>,
) {
  require messages.has_closed(unsent_index, progress, old_from, old_to, from, to)
  require progress.next < messages.count(), not messages.is_canceled(progress.next)

  spec entry = messages.entry(progress.next)
  claim from.is_valid()
    and to.is_valid()
    and from.has_live(Span { start: entry.start, end: entry.end })

  prove entry.fits(old_from)
}

proof fn move_live<B: Buffer>(
  messages: Messages,
  unsent_index: Int,
  progress: Progress,
  entry: Entry,
  old_from: Stream<B>,
  old_to: Stream<B>,
  was_from: Stream<B>,
  was_to: Stream<B>,
  from: Stream<B>,
  to: Stream<B>,
) {
  spec source = messages.entry(progress.next)
  spec later = Progress { next: progress.next + 1, done: progress.done + [entry] }

  require messages.has_closed(unsent_index, progress, old_from, old_to, was_from, was_to)
  require progress.next < messages.count(), not source.is_canceled, not entry.is_canceled
  require entry.number == source.number, was_to.ends_at(entry.start), to.ends_at(entry.end)
  require from.follows(was_from), from.front == source.end, identical(from.items, was_from.items)
  require to.is_like(was_to), identical(to.free(), was_to.free())
  require 0 <= source.start.index() <= source.end.index() <= from.items.size
  require identical(to.items, was_to.items + from.items[source.start.index()..source.end.index()])

  claim messages.has_closed(unsent_index, later, old_from, old_to, from, to)

  unfold messages.has_closed(unsent_index, progress, old_from, old_to, was_from, was_to)
  basics(was_to)
  basics(to)
  numbers_rise(messages)
  prove source.fits(old_from)
  prove every rank in was_to.items.size..to.items.size {
    source.fits_item(to.items[rank], rank - was_to.items.size + source.start.index())
  }

  prove is_below(to.items, messages.number_at(later.next))
  prove entry.fits(to)
  prove every earlier in progress.done { earlier.fits(to) }
  split_items(from.items, old_from.front.index(), source.start.index(), source.end.index())
  prove has_moved(old_from, old_to, from, to, source.end.index())
  prove is_chain(later.done, old_to, to)
}

proof fn end_closing<B: Buffer>(
  before: Messages,
  now: Messages,
  unsent_index: Int,
  progress: Progress,
  old_from: Stream<B>,
  old_to: Stream<B>,
  from: Stream<B>,
  to: Stream<B>,
) {
  require before.has_closed(unsent_index, progress, old_from, old_to, from, to),
    progress.next == before.count()
  require now.count() == progress.done.size,
    now.next_number == before.next_number,
    to.ends_at(now.end)
  require now.numbers.list == before.live_numbers(unsent_index, before.count())
  require every index: Int { not now.edges.has(index) }
  require every index in 0..now.count() {
    now.start_at(index) == progress.done[index].start and not now.is_canceled(index)
  }

  claim now.is_valid() and old_to.ends_at(now.start_at(0)) and is_below(to.items, now.next_number)
  claim every index in 0..now.count() { now.entry(index).fits(to) }
  claim has_moved(old_from, old_to, from, to, before.end.index())

  prove every index in 0..now.count() { now.entry(index) == progress.done[index] }
}
