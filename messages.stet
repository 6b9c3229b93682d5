// Where each message is in the stream, and which ones were canceled. An empty message has no
// record.

part proofs/messages

import ./bits { Bits }
import ./gather { Buffer }
import ./numbers { Numbers }
import ./stream { Item, Label, Mark, Span, Stream, basics, cells_in, no_cells, split_items }

// Canceled messages that touch make one hole, so a write passes any number of them in one step.
// `first` is the index of its first message, and `after` of the message that follows it.
pub data Hole { start: Mark, end: Mark, first: Size, after: Size }

// Where a message starts. It ends where the next one starts. To fit in 16 bytes, `packed` is twice
// the mark's loans, plus 1 if the message was canceled.
data Record { copied: Int, packed: Int }

fn Record.new(start: Mark) -> Record { Record { copied: start.copied, packed: 2 * start.loans } }

fn Record.start(self) -> Mark { Mark { copied: @copied, loans: @packed >> 1 } }

fn Record.is_canceled(self) -> Bool { @packed & 1 == 1 }

// The list of records starts with room for this many, and one this short isn't worth trimming.
const few_records = 16

pub type Messages {
  // Where the last message ends.
  pub readonly end: Mark = Mark {},
  pub readonly next_number: Size = 0,
  // In order. Some at the start may be for messages that were sent.
  records: List<Record> = [],
  // The indexes at which a hole starts or ends.
  edges: Bits = Bits.new(),
  // The numbers of the first records. Those of the others count up to `next_number` with no gaps.
  numbers: Numbers = Numbers.new(),
  // The number of the last record that was trimmed or closed up. Its message may be partly sent.
  pub readonly last_dropped: Size = 0,
  // The holes that start before this have been passed, and have no edges.
  pub readonly holes_from: ProofOnly<Mark> = proof_only(Mark {}),
}

internal fn Messages.new() -> Messages {
  claim result.is_valid() and result.count() == 0 and result.next_number == 0
  claim result.end == Mark {} and result.holes_from == Mark {}

  Messages {}
}

// How many records are in memory.
internal fn Messages.held(self) -> Size { @records.size }

// Starts loading the last few records into the cache.
internal fn Messages.prefetch(self) {
  if @records.is_empty() { return }
  for line in 0..few_records / 4 {
    @records.prefetch(max(@records.size - few_records, 0) + 4 * line)
  }
}

// Adds a message that runs from the last one's end to `end`, and returns its number.
internal inline fn Messages.add(edit self, end: Mark) -> Size {
  proved require @is_valid() and (end == @end or end.index() > @end.index())
  claim @is_valid() and @holes_from == old @holes_from
  claim result == old @next_number and @next_number == result + 1 and @end == end
  claim @count() == (old self).count() + Int(end != old @end)
  claim every index in 0..(old self).count() { @entry(index) == (old self).entry(index) }
  claim end == old @end
    or @entry(@count() - 1) == Entry { start: old @end, end, number: result, is_canceled: false }

  if end == @end {
    @store_numbers()
  } else {
    if @records.is_empty() { @records.reserve_exact(few_records) }
    @records.push(Record.new(@end))
    @end = end
  }

  @next_number += 1
  @next_number - 1
}

// Cancels a message and returns where it is, unless it's canceled already, has no record or starts
// below `rank`.
internal fn Messages.cancel(edit self, number: Size, rank: Int) -> Span? {
  proved require @is_valid() and @holes_from.index() <= rank
  claim @is_valid() and @holes_from == old @holes_from
  claim @count() == (old self).count() and @end == old @end and @next_number == old @next_number
  claim result is not none or identical(self, old self)
  claim every index in 0..@count() {
    was = (old self).entry(index)
    is_chosen = was.number == number and not was.is_canceled and was.start.index() >= rank
    @entry(index) == Entry { ..was, is_canceled: was.is_canceled or is_chosen }
      and if is_chosen {
        result is some(span) and span.start == was.start and span.end == was.end
      }
  }

  claim result is none or any index in 0..@count() {
    was = (old self).entry(index)
    was.number == number and not was.is_canceled and was.start.index() >= rank
  }

  index = try @find_untouched(number, rank)
  record = @records[index]
  @records[index].packed |= 1

  // The flag doesn't disturb the mark.
  prove (record.packed | 1) >> 1 == record.packed >> 1 by bits
  @edges.toggle(index)
  @edges.toggle(index + 1)

  Span { start: record.start(), end: @start_of(index + 1) }
}

// The index of a message's record, unless it's canceled, has none or starts below `rank`.
internal inline fn Messages.find_untouched(self, number: Size, rank: Int) -> Size? {
  proved require @is_valid()
  claim result is none or (result is some(index) and index < @count())
  claim every index in 0..@count() {
    entry = @entry(index)
    (result is some(found) and found == index)
      == (entry.number == number and not entry.is_canceled and entry.start.index() >= rank)
  }

  if number >= @next_number { return none }
  var index = @records.size - (@next_number - number)
  if index < @numbers.size { index = try @numbers.find(number) }
  record = @records[index]
  if record.is_canceled() or record.start().rank() < rank { return none }
  index
}

// The lowest number from `from` on that `find_untouched` would find, if there is one.
internal fn Messages.next_untouched(self, from: Size, rank: Int) -> Size? {
  proved require @is_valid() and @holes_from.index() <= rank
  claim if result is some(number) {
    number >= from and any index in 0..@count() {
      @number_at(index) == number and @entry(index).is_untouched(rank)
    }
  }

  claim every index in 0..@count() {
    if @number_at(index) >= from and @entry(index).is_untouched(rank) {
      result is some(number) and number <= @number_at(index)
    }
  }

  var index = max(@count_below(rank), @count_numbered_below(from))
  if index < @records.size and @records[index].is_canceled() {
    after = @edges.first_from(index + 1) else panic("a hole has two edges")
    proof no_edges(self, index + 1, after)
    index = after
  }

  if index == @records.size { return none }
  @number_of(index)
}

internal inline fn Messages.first_hole(self) -> Hole? {
  proved require @is_valid()
  claim @is_next_hole(0, result)

  @hole_from(0)
}

internal inline fn Messages.hole_after(self, hole: Hole) -> Hole? {
  proved require @is_valid() and hole.after <= @count() and not @in_hole(hole.after)
  claim @is_next_hole(hole.after, result)

  @hole_from(hole.after + 1)
}

// Forgets the first hole, once the front has passed it.
internal fn Messages.drop_first_hole(edit self, hole: Hole) {
  proved require @is_valid() and @is_next_hole(0, hole)
  claim @is_valid() and @keeps(old self, 0) and @holes_from == hole.end

  @edges.toggle(hole.first)
  @edges.toggle(hole.after)
  @holes_from = proof_only(hole.end)
}

// Whether `count` messages or more, canceled or not, start at this rank or later.
internal fn Messages.has_at_least(self, count: Int, rank: Int) -> Bool {
  require count >= 1

  count <= @records.size and @records[@records.size - count].start().rank() >= rank
}

// Where the first message at this rank or later starts, or else where the last one ends.
internal fn Messages.first_start_from(self, rank: Int) -> Mark {
  proved require @is_valid()
  claim any index in 0..@count() + 1 { @has_below(index, rank) and result == @start_at(index) }

  @start_of(@count_below(rank))
}

// The number of the first message at this rank or later, or else of the next one to be added.
internal fn Messages.first_number_from(self, rank: Int) -> Size {
  proved require @is_valid()
  claim any index in 0..@count() + 1 { @has_below(index, rank) and result == @number_at(index) }

  @number_of(@count_below(rank))
}

// The number of the last message that starts below this rank, even if its record has been dropped.
internal fn Messages.last_number_below(self, rank: Int) -> Size {
  proved require @is_valid()
  claim any index in 0..@count() + 1 {
    @has_below(index, rank) and result == @previous_number(index)
  }

  @number_before(@count_below(rank))
}

// Drops the messages that start below this rank, but only once they're over half of the records.
internal inline fn Messages.trim(edit self, rank: Int) {
  proved require @is_valid()
  proved require every index in 0..@count() {
    if @in_hole(index) { @start_at(index).index() >= rank }
  }

  claim @is_valid()
    and @holes_from == old @holes_from
    and @keeps(old self, (old self).count() - @count())
  claim every index in 0..(old self).count() - @count() {
    (old self).start_at(index).index() < rank
  }

  claim @last_dropped == (old self).previous_number((old self).count() - @count())

  if @records.size > few_records and @records[@records.size / 2].start().rank() < rank {
    @drop_first(@count_below(rank))
  }
}

// Drops every message, and frees their memory.
internal fn Messages.clear(edit self) {
  claim @is_valid() and @holes_from == old @holes_from and @keeps(old self, (old self).count())

  @records = []
  @edges = Bits.new()
  @numbers = Numbers.new()
}

// Drops the canceled messages, and those that start below `rank`. Each of the others is moved from
// one stream to the end of the other.
internal fn Messages.close_holes<B: Buffer>(
  edit self,
  rank: Int,
  edit from: Stream<B>,
  edit to: Stream<B>,
) {
  proved require @is_valid() and from.is_valid() and to.is_valid() and to.front == Mark {}
  proved require any unsent_index in 0..@count() + 1 {
    @has_below(unsent_index, rank) and @is_ready(unsent_index, from, to)
  }

  claim @is_valid() and @holes_from == Mark {} and @next_number == old @next_number
  claim every index in 0..@count() { not @is_canceled(index) and @entry(index).fits(to) }
  claim (old to).ends_at(@start_at(0)) and to.ends_at(@end) and is_below(to.items, @next_number)
  claim has_moved(old from, old to, from, to, old @end.index())
  claim any unsent_index in 0..(old self).count() + 1 {
    (old self).has_below(unsent_index, rank)
      and @last_dropped == (old self).previous_number(unsent_index)
  }

  unsent_index = @count_below(rank)
  @store_numbers()
  spec before = self
  prove before.is_ready(unsent_index, from, to) by {
    same_entries(old self, before, unsent_index, from, to)
  }

  @last_dropped = @number_before(unsent_index)
  @numbers = @numbers.filter(index => (index >= unsent_index) & (not @records[index].is_canceled()))
  prove every count in 0..before.count() + 1 {
    range_list(0, count)
        .filter(index => (index >= unsent_index) & (not @records[index].is_canceled()))
        .map(index => before.numbers.list[index])
      == before.live_numbers(unsent_index, count)
  }

  @edges = Bits.new()

  // Finding 64 at a time saves a branch on each record, which would be hard to predict.
  var kept = 0, end = to.end()
  spec var progress = Progress { next: unsent_index, done: [] }
  proof start_closing(before, unsent_index, from, to)
  for first in unsent_index..@records.size by 64 {
    invariant progress.next == min(first, before.count()) and @is_compacted(before, progress, kept)
    invariant before.has_closed(unsent_index, progress, old from, old to, from, to)
      and to.ends_at(end)

    var waiting = uncanceled_bits(@records[first..].first_items(64))
    spec stop = min(first + 64, before.count())
    while waiting != 0 {
      invariant first <= progress.next <= stop and @is_compacted(before, progress, kept)
      invariant before.has_closed(unsent_index, progress, old from, old to, from, to)
        and to.ends_at(end)
      invariant every bit in 0..64 {
        has_bit(waiting, bit)
          == (progress.next <= first + bit < stop and not before.is_canceled(first + bit))
      }

      index = first + waiting.trailing_zeros()
      prove every skipped in progress.next..index { before.is_canceled(skipped) } by {
        prove not has_bit(waiting, skipped - first)
      }

      proof skip_canceled(before, unsent_index, progress, index, old from, old to, from, to)
      spec progress = Progress { ..progress, next: index }
      span = Span { start: @records[index].start(), end: @start_of(index + 1) }
      prove span.start == before.start_at(index) and span.end == before.start_at(index + 1)
      proof can_move(before, unsent_index, progress, old from, old to, from, to)
      spec (was_from, was_to, start) = (from, to, end)
      @records[kept] = Record.new(end)
      kept += 1
      from.move(span, edit to)
      end = to.end()
      spec entry = Entry { start, end, number: before.number_at(index), is_canceled: false }

      proof move_live(
        before,
        unsent_index,
        progress,
        entry,
        old from,
        old to,
        was_from,
        was_to,
        from,
        to,
      )
      spec progress = Progress { next: index + 1, done: progress.done + [entry] }
      waiting &= waiting - 1
    }

    prove every skipped in progress.next..stop { before.is_canceled(skipped) } by {
      prove not has_bit(waiting, skipped - first)
    }

    proof skip_canceled(before, unsent_index, progress, stop, old from, old to, from, to)
    spec progress = Progress { ..progress, next: stop }
  }

  @records.truncate(kept)
  @end = end
  @holes_from = proof_only(Mark {})
  proof end_closing(before, self, unsent_index, progress, old from, old to, from, to)
}

inline fn uncanceled_bits(records: [Record]) -> u64 {
  proved require records.size <= 64
  claim every bit in 0..64 {
    has_bit(result, bit) == (bit < records.size and not records[bit].is_canceled())
  }

  var bits = u64(0)
  for offset, record in records { bits |= u64(Int(not record.is_canceled())) << offset }

  bits
}

fn Messages.count_below(self, rank: Int) -> Size {
  proved require @is_valid()
  claim @has_below(result, rank)

  // A proof knows nothing of a search whose test might overflow, as `rank()` might.
  @records.partition_point(record => i128(record.copied) + record.start().loans < rank)
}

fn Messages.count_numbered_below(self, number: Size) -> Size {
  proved require @is_valid()
  claim result <= @count()
  claim every index in 0..@count() { (index < result) == (@number_at(index) < number) }

  if number >= @next_number { return @records.size }
  count = @records.size - (@next_number - number)
  if count < @numbers.size { @numbers.count_below(number) } else { count }
}

inline fn Messages.start_of(self, index: Size) -> Mark { @records.get(index)?.start() else @end }

fn Messages.number_of(self, index: Size) -> Size {
  claim result == @number_at(index)

  if index < @numbers.size { @numbers.at(index) } else { @next_number - (@records.size - index) }
}

fn Messages.number_before(self, index: Size) -> Size {
  claim result == @previous_number(index)

  if index == 0 { @last_dropped } else { @number_of(index - 1) }
}

inline fn Messages.hole_from(self, index: Size) -> Hole? {
  proved require @is_valid() and index <= @count() + 1 and not @in_hole(index - 1)
  claim @is_next_hole(index, result)

  found = @edges.first_from(index)
  proof no_edges(self, index, found else @count() + 1)
  first = try found
  after = @edges.first_from(first + 1) else panic("a hole has two edges")
  proof no_edges(self, first + 1, after)
  Hole { start: @records[first].start(), end: @start_of(after), first, after }
}

// Stores every record's number, as there's about to be a gap in them.
fn Messages.store_numbers(edit self) {
  proved require @is_valid()
  claim identical(self, Messages { ..old self, numbers: @numbers })
  claim @is_valid() and @keeps(old self, 0) and @numbers.size == @count()

  @numbers.add_range(@next_number - (@records.size - @numbers.size), @next_number)
}

fn Messages.drop_first(edit self, count: Size) {
  proved require @is_valid() and count <= @count() and not @in_hole(count - 1)
  claim @is_valid() and @holes_from == old @holes_from and @keeps(old self, count)
  claim @last_dropped == (old self).previous_number(count)

  @last_dropped = @number_before(count)
  @records.remove_range(0, count)
  @numbers = @numbers.filter(index => index >= count)
  prove every end in 0..old @numbers.size + 1 {
    range_list(0, end).filter(index => index >= count) == range_list(count, end)
  }

  prove @numbers.list == (old @numbers.list)[min(count, old @numbers.size)..]

  edges = replace(edit @edges, Bits.new())
  var from = count
  while edges.first_from(from) is some(edge) {
    invariant from >= count and every index: Int {
      @edges.has(index) == (0 <= index < from - count and edges.has(index + count))
    }

    @edges.toggle(edge - count)
    from = edge + 1
  }

  prove every index in 0..@count() + 1 { @start_at(index) == (old self).start_at(index + count) }
  prove every index in -1..@count() + 1 { @in_hole(index) == (old self).in_hole(index + count) }
}
