// An outgoing byte queue for a connection that accepts only some bytes at a time.

pub module

import ./chunks { Chunks }

pub data Options {
  // The size of the chunks that copied pieces share.
  chunk_size: Int = 16 * 1024,
} where chunk_size >= 1

// A write was said to have accepted a negative number of bytes, or more than there were.
pub data BadCount { count: Int, available: Int }

BadCount is Shown {
  fn text(self) -> Text { "a write can't have accepted {@count} of {@available} bytes" }
}

pub unique type Queue {
  // How many bytes of finished messages are waiting to be written.
  pub readonly size: Int = 0,
  chunks: Chunks,
  // Where the next write starts.
  front: Int = 0,
  // Where the draft starts, which is the message that's still being built.
  draft: Int = 0,
}

pub fn Queue.new(options: Options = Options {}) -> Queue {
  Queue { chunks: Chunks.new(options.chunk_size) }
}

// Whether there's nothing to write. A message that isn't finished doesn't count.
pub fn Queue.is_empty(self) -> Bool { @size == 0 }

// Copies a piece onto the end of the message that's being built.
pub inline fn Queue.add_copy(edit self, bytes: [u8]) { @chunks.add(bytes) }

// Makes a message of the pieces added since the last call. Only now can they be written.
pub fn Queue.finish(edit self) {
  @size += @chunks.end() - @draft
  @draft = @chunks.end()
}

// Returns the next bytes to write, as much of them as fits both limits. No slice is empty.
pub fn Queue.slices(self, max_slices: Size, max_bytes: Size? = none) -> List<[u8]> {
  var slices = List<[u8]>(), at = @front, left = min(@size, max_bytes else @size)
  while left > 0 and slices.size < max_slices {
    slice = @chunks.slice(at, at + left)
    slices.push(slice)
    at += slice.size
    left -= slice.size
  }

  slices
}

// Records that a write accepted the first `count` bytes. If it fails, nothing has changed.
pub fn Queue.advance(edit self, count: Int) fails BadCount {
  if not 0 <= count <= @size { fail BadCount { count, available: @size } }
  @size -= count
  @front += count
  @chunks.drop_before(@front)
}
