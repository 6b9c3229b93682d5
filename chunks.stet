// The store for bytes that the queue copies. It's one long stream, kept in chunks of equal size, so
// adding to it never moves more than one chunk. A position counts the bytes that were added before
// it.

import ./copies { copy_medium, copy_short, copy_tiny, medium_size, short_size }

// The least room that a new tail gets, and the most that an idle queue keeps.
const small_tail = 256

// Room has to be zeroed, so a new tail gets no more than this before it's needed.
const largest_first_tail = 4096

// `shrink` copies no more than this, so that a write's work doesn't grow with `chunk_size`.
const largest_shrink = 16 * 1024

// However large a chunk is, it's worth copying to be rid of more sent or canceled bytes than this.
pub const slack = 16 * 1024

pub type Chunks {
  pub readonly chunk_size: Int,
  // The oldest chunk, which may be the tail, has lost its first bytes if they were cut off.
  full: Deque<List<u8>> = Deque(),
  // The chunk that's being filled, which comes after the full ones. Only its first `used` bytes are
  // in the stream, and the rest are room for more.
  tail: List<u8> = [],
  used: Size = 0,
  // About the most that the tail has held lately, which decides how much room a new one gets.
  usual: Size = 0,
  // The positions where the oldest chunk began before any cut, and where the tail begins.
  first_start: Int = 0,
  tail_start: Int = 0,
  // The position that `shrink` last cut at.
  shrunk_at: Int = -1,
  // Every byte that was ever added, and the position from which they're all still here.
  pub readonly added: ProofOnly<List<u8>> = proof_only([]),
  pub readonly kept_from: Int = 0,
} where chunk_size >= 1
  claim 0 <= @first_start <= @tail_start and @first_start <= @kept_from <= @added.size
  claim @added.size == @tail_start + @used
  // The tail starts where the full chunks end, unless it's the only one and has been cut.
  claim @used <= @tail.size <= @first_start + (@full.size + 1) * @chunk_size - @tail_start
  claim (@full.size == 0 and @used > 0) or @tail_start == @first_start + @full.size * @chunk_size
  claim @full.size > 0 or @tail_start <= @kept_from
  claim @tail[..@used] == @added[@tail_start..]
  claim every index in 0..@full.size {
    is_chunk(@full[index], @added, @first_start + index * @chunk_size, @chunk_size, @kept_from)
  }

// Whether this is the chunk of `size` bytes from `start`, less any that aren't kept.
spec fn is_chunk(chunk: [u8], added: [u8], start: Int, size: Int, kept_from: Int) -> Bool {
  0 <= start
    and start + size <= added.size
    and chunk.size <= size
    and (chunk.size == size or start + size - chunk.size <= kept_from)
    and chunk == added[start + size - chunk.size..start + size]
}

internal fn Chunks.new(chunk_size: Int) -> Chunks {
  require chunk_size >= 1
  claim result.added == [] and result.kept_from == 0

  Chunks { chunk_size }
}

// The position that the next byte will have.
internal fn Chunks.end(self) -> Int {
  claim result == @added.size

  @tail_start + @used
}

// How many bytes there are from the start of the oldest chunk on, counting at most `slack` of those
// that aren't kept.
internal fn Chunks.held(self) -> Int { @end() - max(@first_start, @kept_from - slack) }

internal inline fn Chunks.add(edit self, bytes: [u8]) {
  claim @added == old @added + bytes and @kept_from == old @kept_from

  if not @add_quickly(bytes) { @add_any(bytes) }
}

// Adds the bytes if they're few and the tail has room, and returns whether it did.
internal inline fn Chunks.add_quickly(edit self, bytes: [u8]) -> Bool {
  claim @added == if result { old @added + bytes } else { old @added }
  claim @kept_from == old @kept_from

  end = @used + bytes.size
  if 4 <= bytes.size <= short_size and @used + short_size <= @tail.size {
    copy_short(edit @tail[@used..@used + short_size], bytes)
  } else if short_size < bytes.size <= medium_size and end <= @tail.size {
    copy_medium(edit @tail[@used..end], bytes)
  } else if 0 < bytes.size < 4 and end <= @tail.size {
    copy_tiny(edit @tail[@used..end], bytes)
  } else {
    return false
  }

  @used = end
  @added = proof_only(@added + bytes)
  true
}

internal fn Chunks.add_any(edit self, bytes: [u8]) {
  claim @added == old @added + bytes and @kept_from == old @kept_from

  var rest = bytes
  while not rest.is_empty() {
    invariant @added + rest == old @added + bytes and @kept_from == old @kept_from

    // A whole chunk needn't be zeroed first.
    if rest.size >= @chunk_size and (@used == 0 or @used == @tail_limit()) {
      @start_chunk(copy rest[..@chunk_size])
      rest = rest[@chunk_size..]
      continue
    }

    if rest.size > @tail.size - @used { @make_room(rest.size) }
    count = min(rest.size, @tail.size - @used)
    @tail[@used..@used + count].copy_from(rest[..count])
    @used += count
    @added = proof_only(@added + rest[..count])
    rest = rest[count..]
  }
}

// Makes room for `count` more bytes, or for as many of them as fit in one chunk.
fn Chunks.make_room(edit self, count: Size) {
  claim @added == old @added and @kept_from == old @kept_from

  // A large chunk may never fill, so its sent bytes are left behind as it grows.
  if @full.is_empty() and @tail_start + slack < @kept_from < @end() { @cut_tail() }

  wanted = max(max(@tail.size * 3 / 2, @used + count), min(@usual, largest_first_tail))
  if @used == @tail_limit() { @start_chunk([]) }

  // With only a few sizes, a tail that one queue frees usually suits the next.
  size = min(wanted.round_up(if wanted > 1024 { 2048 } else { small_tail }), @tail_limit())
  @tail.reserve_exact(size - @tail.size)
  @tail.grow_to(size, 0)
}

fn Chunks.start_chunk(edit self, take bytes: List<u8>) {
  proved require bytes.size <= @chunk_size
  proved require @used == @tail_limit() or (@used == 0 and @tail_limit() == @chunk_size)
  claim @added == old @added + bytes and @kept_from == old @kept_from

  if @used > 0 { @full.push_back(@tail.take()) }
  @tail_start += @used
  @used = bytes.size
  @added = proof_only(@added + bytes)
  @tail = bytes
}

// How many bytes the tail has when its chunk is full.
fn Chunks.tail_limit(self) -> Int {
  @chunk_size - (@tail_start - @first_start - @full.size * @chunk_size)
}

// Adds the bytes that `other` has from `start` up to `stop`.
internal fn Chunks.add_from(edit self, other: Chunks, start: Int, stop: Int) {
  proved require other.kept_from <= start <= stop <= other.added.size
  claim @added == old @added + other.added[start..stop] and @kept_from == old @kept_from

  var at = start
  while at < stop {
    slice = other.slice(at, stop)
    @add(slice)
    at += slice.size
  }
}

// Returns the bytes from `start` up to `stop`, or up to the end of their chunk if that comes first.
internal fn Chunks.slice(self, start: Int, stop: Int) -> [u8] {
  proved require @kept_from <= start < stop <= @added.size
  claim 0 < result.size <= stop - start and result == @added[start..start + result.size]

  if start >= @tail_start { return @tail[start - @tail_start..stop - @tail_start] }
  index = (start - @first_start) / @chunk_size
  offset = (start - @first_start) - index * @chunk_size
  @full[index].last_items(@chunk_size - offset).first_items(stop - start)
}

// Lets go of the chunks that have nothing from `position` on.
internal fn Chunks.drop_before(edit self, position: Int) {
  proved require @kept_from <= position <= @added.size
  claim @added == old @added and @kept_from == position

  @kept_from = position
  while not @full.is_empty() and position - @first_start >= @chunk_size {
    @full.pop_front()
    @first_start += @chunk_size
  }

  // The next queue to need a tail gets this one from the allocator, while it's still in the cache.
  if position == @end() {
    if @used > 0 { @usual = max(@used + short_size, @usual - @usual / 16) }
    if @tail.size > small_tail { @tail = [] }
    @full = Deque()
    @used = 0
    @first_start = position
    @tail_start = position
  }
}

// If the tail is the only chunk, and has few bytes from `position` on, trades it for one that has
// just those. It only does that once for a position, or a stalled queue that's still added to would
// keep copying.
internal fn Chunks.shrink(edit self, position: Int) {
  proved require @kept_from <= position <= @added.size
  claim @added == old @added and @kept_from == position

  @kept_from = position
  left = @end() - position
  if not 0 < left <= largest_shrink { return }
  if @full.is_empty() and position != @shrunk_at and left + small_tail < @tail.size {
    @cut_tail()
    @shrunk_at = position
  }
}

// Trades the tail for one that has just the bytes that are kept. Its chunk still ends where it did.
fn Chunks.cut_tail(edit self) {
  proved require @full.size == 0 and @kept_from < @added.size
  claim @added == old @added and @kept_from == old @kept_from

  @tail = copy @tail[@kept_from - @tail_start..@used]
  @used = @tail.size
  @tail_start = @kept_from
}
