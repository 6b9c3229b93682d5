// The store for bytes that the queue copies. It's one long stream, kept in chunks of equal size, so
// a byte never moves as more are added. A position counts the bytes that were added before it.

pub type Chunks {
  pub readonly chunk_size: Int,
  full: Deque<List<u8>> = Deque(),
  // The chunk that's being filled, which comes after the full ones.
  tail: List<u8> = [],
  // The positions where the oldest chunk and the tail begin.
  first_start: Int = 0,
  tail_start: Int = 0,
} where chunk_size >= 1

pub fn Chunks.new(chunk_size: Int) -> Chunks {
  require chunk_size >= 1

  Chunks { chunk_size }
}

// The position that the next byte will have.
pub fn Chunks.end(self) -> Int { @tail_start + @tail.size }

// How many bytes are in memory, including any that are only kept because their chunk is.
pub fn Chunks.held(self) -> Int { @end() - @first_start }

pub inline fn Chunks.add(edit self, bytes: [u8]) {
  if bytes.size <= @chunk_size - @tail.size { @tail.extend(bytes) } else { @add_across(bytes) }
}

fn Chunks.add_across(edit self, bytes: [u8]) {
  var rest = bytes
  while not rest.is_empty() {
    if @tail.size == @chunk_size {
      @full.push_back(@tail.take())
      @tail_start += @chunk_size
      @tail.reserve_exact(@chunk_size)
    }

    count = min(rest.size, @chunk_size - @tail.size)
    @tail.extend(rest[..count])
    rest = rest[count..]
  }
}

// Adds the bytes that `other` has from `start` up to `stop`.
pub fn Chunks.add_from(edit self, other: Chunks, start: Int, stop: Int) {
  var at = start
  while at < stop {
    slice = other.slice(at, stop)
    @add(slice)
    at += slice.size
  }
}

// Returns the bytes from `start` up to `stop`, or up to the end of their chunk if that comes first.
pub fn Chunks.slice(self, start: Int, stop: Int) -> [u8] {
  if start >= @tail_start { return @tail[start - @tail_start..stop - @tail_start] }
  index = (start - @first_start) / @chunk_size
  chunk_start = @first_start + index * @chunk_size
  @full[index][start - chunk_start..min(stop - chunk_start, @chunk_size)]
}

// Lets go of the chunks that have nothing from `position` on.
pub fn Chunks.drop_before(edit self, position: Int) {
  while not @full.is_empty() and position - @first_start >= @chunk_size {
    @full.pop_front()
    @first_start += @chunk_size
  }

  // A queue that keeps emptying then reuses the same memory, which is still in the cache.
  if position == @end() {
    @tail.clear()
    @first_start = position
    @tail_start = position
  }
}
