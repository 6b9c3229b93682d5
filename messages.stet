// Where each message is in the stream, and which ones were canceled. An empty message has no
// record.

import ./bits { Bits }
import ./gather { Buffer }
import ./numbers { Numbers }
import ./stream { Mark, Span, Stream }

// Canceled messages that touch make one hole, so a write passes any number of them in one step.
// `after` is the index of the message that follows it.
pub data Hole { start: Mark, end: Mark, after: Size }

// Where a message starts. It ends where the next one starts. To fit in 16 bytes, `packed` is twice
// the mark's loans, plus 1 if the message was canceled.
data Record { copied: Int, packed: Int }

fn Record.new(start: Mark) -> Record { Record { copied: start.copied, packed: 2 * start.loans } }

fn Record.start(self) -> Mark { Mark { copied: @copied, loans: @packed >> 1 } }

fn Record.is_canceled(self) -> Bool { @packed & 1 == 1 }

// The list of records starts with room for this many, and one this short isn't worth trimming.
const few_records = 16

pub type Messages {
  // Where the last message ends.
  pub readonly end: Mark = Mark {},
  pub readonly next_number: Size = 0,
  // In order. Some at the start may be for messages that were sent.
  records: List<Record> = [],
  // The indexes at which a hole starts or ends.
  edges: Bits = Bits.new(),
  // The numbers of the first records. Those of the others count up to `next_number` with no gaps.
  numbers: Numbers = Numbers.new(),
}

pub fn Messages.new() -> Messages { Messages {} }

// Whether the fields agree, given that the messages below the rank `untouched` are behind the
// front, and whether each of the others passes `fits`, which is told if it was canceled.
pub spec fn Messages.is_valid(self, untouched: Int, fits: fn(Span, Bool) -> Bool) -> Bool {
  in_hole = @records.map(record => record.is_canceled() and record.start().rank() >= untouched)
  edges = range_list(0, @records.size + 1)
    .filter(index => (in_hole.get(index - 1) else false) != (in_hole.get(index) else false))

  range_list(0, @records.size + 65).filter(index => @edges.has(index)) == edges
    and @numbers.size <= @records.size <= @next_number
    and @numbers.find(@next_number - (@records.size - @numbers.size)) is none
    and range_list(0, @records.size).all(index => {
      span = Span { start: @start_of(index), end: @start_of(index + 1) }
      span.start.rank() < span.end.rank()
        and (span.start.rank() < untouched or fits(span, in_hole[index]))
    })
}

pub spec fn Messages.copied_in_holes(self, untouched: Int) -> Int {
  range_list(@count_below(untouched), @records.size)
    .filter(index => @records[index].is_canceled())
    .sum(index => @start_of(index + 1).copied - @start_of(index).copied)
}

// How many records are in memory.
pub fn Messages.held(self) -> Size { @records.size }

// Starts loading the last few records into the cache.
pub fn Messages.prefetch(self) {
  if @records.is_empty() { return }
  for line in 0..few_records / 4 {
    @records.prefetch(max(@records.size - few_records, 0) + 4 * line)
  }
}

// Adds a message that runs from the last one's end to `end`, and returns its number.
pub inline fn Messages.add(edit self, end: Mark) -> Size {
  if end == @end {
    @store_numbers()
  } else {
    if @records.is_empty() { @records.reserve_exact(few_records) }
    @records.push(Record.new(@end))
    @end = end
  }

  @next_number += 1
  @next_number - 1
}

// Cancels a message and returns where it is, unless it's canceled already, has no record or starts
// at a rank below `untouched`.
pub fn Messages.cancel(edit self, number: Size, untouched: Int) -> Span? {
  if number >= @next_number { return none }
  var index = @records.size - (@next_number - number)
  if index < @numbers.size { index = try @numbers.find(number) }
  record = @records[index]
  if record.is_canceled() or record.start().rank() < untouched { return none }
  @records[index].packed |= 1
  @edges.toggle(index)
  @edges.toggle(index + 1)
  Span { start: record.start(), end: @start_of(index + 1) }
}

pub inline fn Messages.first_hole(self) -> Hole? { @hole_from(0) }

pub inline fn Messages.hole_after(self, hole: Hole) -> Hole? { @hole_from(hole.after + 1) }

// Forgets the first hole, once the front has passed it.
pub fn Messages.drop_first_hole(edit self) {
  for _ in 0..2 {
    @edges.toggle(@edges.first_from(0) else panic("a hole has two edges"))
  }
}

// Whether `count` messages or more, canceled or not, start at this rank or later.
pub fn Messages.has_at_least(self, count: Int, rank: Int) -> Bool {
  require count >= 1

  count <= @records.size and @records[@records.size - count].start().rank() >= rank
}

// Where the first message at this rank or later starts, or else where the last one ends.
pub fn Messages.first_start_from(self, rank: Int) -> Mark { @start_of(@count_below(rank)) }

// Drops the messages that start below this rank, but only once they're over half of the records.
pub inline fn Messages.trim(edit self, rank: Int) {
  if @records.size > few_records and @records[@records.size / 2].start().rank() < rank {
    @drop_first(@count_below(rank))
  }
}

// Drops every message, and frees their memory.
pub fn Messages.clear(edit self) {
  @records = []
  @edges = Bits.new()
  @numbers = Numbers.new()
}

// Drops the canceled messages, and those that start below `rank`. Each of the others is moved from
// one stream to the end of the other.
pub fn Messages.close_holes<B: Buffer>(
  edit self,
  rank: Int,
  edit from: Stream<B>,
  edit to: Stream<B>,
) {
  passed = @count_below(rank)
  @store_numbers()
  @numbers = @numbers.filter(index => (index >= passed) & (not @records[index].is_canceled()))
  @edges = Bits.new()

  // Finding 64 at a time saves a branch on each record, which would be hard to predict.
  var kept = 0
  for first in passed..@records.size by 64 {
    var waiting = u64(0)
    for offset, record in @records[first..].first_items(64) {
      waiting |= u64(Int(not record.is_canceled())) << offset
    }

    while waiting != 0 {
      index = first + waiting.trailing_zeros()
      span = Span { start: @records[index].start(), end: @start_of(index + 1) }
      @records[kept] = Record.new(to.end())
      kept += 1
      from.move(span, edit to)
      waiting &= waiting - 1
    }
  }

  @records.truncate(kept)
  @end = to.end()
}

fn Messages.count_below(self, rank: Int) -> Size {
  @records.partition_point(record => record.start().rank() < rank)
}

inline fn Messages.start_of(self, index: Size) -> Mark { @records.get(index)?.start() else @end }

inline fn Messages.hole_from(self, index: Size) -> Hole? {
  first = try @edges.first_from(index)
  after = @edges.first_from(first + 1) else panic("a hole has two edges")
  Hole { start: @records[first].start(), end: @start_of(after), after }
}

// Stores every record's number, as there's about to be a gap in them.
fn Messages.store_numbers(edit self) {
  @numbers.add_range(@next_number - (@records.size - @numbers.size), @next_number)
}

fn Messages.drop_first(edit self, count: Size) {
  @records.remove_range(0, count)
  @numbers = @numbers.filter(index => index >= count)
  edges = replace(edit @edges, Bits.new())
  var from = count
  while edges.first_from(from) is some(edge) {
    @edges.toggle(edge - count)
    from = edge + 1
  }
}
