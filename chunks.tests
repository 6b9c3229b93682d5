fn read_from(chunks: Chunks, start: Int) -> List<u8> {
  var bytes = List<u8>()
  while start + bytes.size < chunks.end() {
    bytes.extend(chunks.slice(start + bytes.size, chunks.end()))
  }

  bytes
}

test "pieces share a chunk, and a slice stops where its chunk does" {
  var chunks = Chunks.new(4)
  for piece in ["a", "bc", "defghij"] { chunks.add(piece) }
  expect chunks.slice(0, 10) == "abcd" and chunks.slice(5, 10) == "fgh"
  expect chunks.slice(5, 7) == "fg" and chunks.slice(8, 10) == "ij"
}

type ChunkSize = Int where 1 <= it <= 6 or it == 600
type Step = add(List<u8>) | drop(u8) | shrink

test "it keeps what wasn't dropped, and under a chunk more" (size: ChunkSize, steps: List<Step>) {
  var chunks = Chunks.new(size), all = List<u8>(), start = 0
  for step in steps {
    match step {
      :add(bytes) => {
        chunks.add(bytes)
        all.extend(bytes)
      }
      :shrink => chunks.shrink(start)
      :drop(count) => {
        start = min(start + count, all.size)
        chunks.drop_before(start)
      }
    }

    expect chunks.end() == all.size and read_from(chunks, start) == all[start..]
    expect chunks.held() < all.size - start + size
  }
}

test "a piece of each size is copied whole, wherever it falls in the tail" {
  bytes = List.filled_by(600, at => u8(1 + at % 251))
  before = bytes[..each(0, 1, 207, 209, 255, 513)]
  for size in 0..bytes.size {
    var chunks = Chunks.new(1024)
    for piece in [before, bytes[..size], bytes[..size]] { chunks.add(piece) }
    expect read_from(chunks, 0) == concat([before, bytes[..size], bytes[..size]])
  }
}

test "shrinking keeps just the unsent bytes, and doesn't move where a chunk ends" {
  bytes = List.filled_by(3000, at => u8(at % 251))
  var chunks = Chunks.new(1000)
  chunks.add(bytes[..700])
  chunks.shrink(690)
  expect chunks.tail == bytes[690..700]
  chunks.add(bytes[700..])
  expect chunks.slice(695, 3000) == bytes[695..1000] and read_from(chunks, 690) == bytes[690..]
}

test "it shrinks only once for a position" {
  var chunks = Chunks.new(16_384)
  chunks.add(List.filled(3000, u8(1)))
  chunks.shrink(0)
  expect chunks.tail.size == 3000
  chunks.add("more")
  chunks.shrink(0)
  expect chunks.tail.size > 4000
}

test "it doesn't copy more than 16 KiB to shrink" {
  var chunks = Chunks.new(1 << 24)
  chunks.add(List.filled(20_000, u8(1)))
  chunks.shrink(20_000 - 16_385)
  expect chunks.tail.size >= 20_000
  chunks.shrink(20_000 - 16_384)
  expect chunks.tail.size == 16_384
}

// The prover found this: the whole chunk used to start in the middle of the one that was cut.
test "a whole chunk can follow a shrink that had nothing to keep" {
  bytes = List.filled_by(3000, at => u8(at % 251))
  var chunks = Chunks.new(1000)
  chunks.add(bytes[..700])
  chunks.shrink(700)
  chunks.add(bytes[700..])
  expect read_from(chunks, 700) == bytes[700..]
}

test "a growing tail leaves its sent bytes behind, and doesn't move where its chunk ends" {
  bytes = List.filled_by(120_000, at => u8(at % 251))
  var chunks = Chunks.new(100_000)
  chunks.add(bytes[..20_000])
  chunks.drop_before(19_990)
  chunks.add(bytes[20_000..21_000])
  expect chunks.tail.size < 2000
  chunks.add(bytes[21_000..])
  expect chunks.slice(19_990, 120_000) == bytes[19_990..100_000]
  expect read_from(chunks, 19_990) == bytes[19_990..]
}
