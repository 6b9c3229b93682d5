// The store for bytes that the queue copies. It's one long stream, kept in chunks of equal size, so
// a byte never moves as more are added. A position counts the bytes that were added before it.

import ./copies { copy_medium, copy_short, copy_tiny, medium_size, short_size }

const small_tail = 256

pub type Chunks {
  pub readonly chunk_size: Int,
  full: Deque<List<u8>> = Deque(),
  // The chunk that's being filled, which comes after the full ones. Only its first `used` bytes are
  // in the stream, and the rest are room for more.
  tail: List<u8> = [],
  used: Size = 0,
  // About the most that the tail has held lately, which decides how much room a new one gets.
  usual: Size = 0,
  // The positions where the oldest chunk and the tail begin.
  first_start: Int = 0,
  tail_start: Int = 0,
} where chunk_size >= 1

pub fn Chunks.new(chunk_size: Int) -> Chunks {
  require chunk_size >= 1

  Chunks { chunk_size }
}

pub spec fn Chunks.is_valid(self) -> Bool {
  @full.all(chunk => chunk.size == @chunk_size)
    and @tail_start == @first_start + @full.size * @chunk_size
    and @used <= @tail.size <= @chunk_size
}

// The position that the next byte will have.
pub fn Chunks.end(self) -> Int { @tail_start + @used }

// How many bytes are in memory, including any that are only kept because their chunk is.
pub fn Chunks.held(self) -> Int { @end() - @first_start }

pub inline fn Chunks.add(edit self, bytes: [u8]) {
  end = @used + bytes.size
  if 4 <= bytes.size <= short_size and @used + short_size <= @tail.size {
    copy_short(edit @tail[@used..@used + short_size], bytes)
  } else if short_size < bytes.size <= medium_size and end <= @tail.size {
    copy_medium(edit @tail[@used..end], bytes)
  } else if 0 < bytes.size < 4 and end <= @tail.size {
    copy_tiny(edit @tail[@used..end], bytes)
  } else {
    return @add_any(bytes)
  }

  @used = end
}

fn Chunks.add_any(edit self, bytes: [u8]) {
  var rest = bytes
  while not rest.is_empty() {
    if rest.size > @tail.size - @used { @make_room(rest.size) }
    count = min(rest.size, @tail.size - @used)
    @tail[@used..@used + count].copy_from(rest[..count])
    @used += count
    rest = rest[count..]
  }
}

// Makes room for `count` more bytes, or for as many of them as fit in one chunk.
fn Chunks.make_room(edit self, count: Size) {
  var size = max(2 * @tail.size, max(@used + count, max(@usual, small_tail)))
  if @used == @chunk_size {
    @full.push_back(@tail.take())
    @tail_start += @chunk_size
    @used = 0
  }

  size = min(size.round_up(small_tail), @chunk_size)
  @tail.reserve_exact(size - @tail.size)
  @tail.grow_to(size, 0)
}

// Adds the bytes that `other` has from `start` up to `stop`.
pub fn Chunks.add_from(edit self, other: Chunks, start: Int, stop: Int) {
  var at = start
  while at < stop {
    slice = other.slice(at, stop)
    @add(slice)
    at += slice.size
  }
}

// Returns the bytes from `start` up to `stop`, or up to the end of their chunk if that comes first.
pub fn Chunks.slice(self, start: Int, stop: Int) -> [u8] {
  if start >= @tail_start { return @tail[start - @tail_start..stop - @tail_start] }
  index = (start - @first_start) / @chunk_size
  chunk_start = @first_start + index * @chunk_size
  @full[index][start - chunk_start..min(stop - chunk_start, @chunk_size)]
}

// Lets go of the chunks that have nothing from `position` on.
pub fn Chunks.drop_before(edit self, position: Int) {
  while not @full.is_empty() and position - @first_start >= @chunk_size {
    @full.pop_front()
    @first_start += @chunk_size
  }

  // The next queue to need a tail gets this one from the allocator, while it's still in the cache.
  if position == @end() {
    if @used > 0 { @usual = max(@used + short_size, @usual - @usual / 16) }
    if @tail.size > small_tail { @tail = [] }
    @used = 0
    @first_start = position
    @tail_start = position
  }
}
