// Checks where slices are cut and the order that buffers come back, which spec_rules.tests leaves
// open. It runs the queue beside a slow version that goes a piece at a time, and is quick enough
// for real sizes and long backlogs. That knows nothing of tags, since they mustn't matter here.
import gather { MessageId, Options, Queue }
import random { Rng }

data Piece { message: Int, bytes: List<u8>, is_borrowed: Bool, is_canceled: Bool = false }

type SlowPieces {
  options: Options,
  pieces: List<Piece> = [],
  // How much of the first piece is sent, and where in its chunk the next copied byte is.
  sent: Int = 0,
  offset: Int = 0,
  // How many bytes the open offer has.
  offered: Int = 0,
  // Messages are numbered from 0. Those below `started` can't be canceled any more.
  started: Int = 0,
  finished: Int = 0,
  wasted: Int = 0,
  free: List<List<u8>> = [],
}

fn SlowPieces.add(edit self, bytes: [u8], is_borrowed: Bool) {
  if not bytes.is_empty() {
    @pieces.push(Piece { message: @finished, bytes, is_borrowed })
  }
}

fn SlowPieces.slices(self, max_slices: Size) -> List<List<u8>> {
  var slices = List<List<u8>>(), offset = @offset, can_join = false
  for index, piece in @pieces {
    if piece.message == @finished or slices.size > max_slices { break }
    var rest = piece.bytes[if index == 0 { @sent } else { 0 }..]
    if piece.is_borrowed {
      if not piece.is_canceled { slices.push(rest) }
    } else if piece.is_canceled {
      offset = (offset + rest.size) % @options.chunk_size
    } else {
      while not rest.is_empty() {
        if offset == 0 or not can_join { slices.push([]) }
        part = rest.first_items(@options.chunk_size - offset)
        slices[slices.size - 1].extend(part)
        offset = (offset + part.size) % @options.chunk_size
        rest = rest[part.size..]
      }
    }

    can_join = not piece.is_borrowed and not piece.is_canceled
  }

  slices.truncate(max_slices)
  slices
}

fn SlowPieces.advance(edit self, count: Int) {
  var left = count, passed = 0
  for piece in @pieces {
    step = if piece.is_canceled { piece.bytes.size } else { min(left, piece.bytes.size - @sent) }
    if step > 0 { @started = piece.message + 1 }
    if not piece.is_canceled { left -= step }
    if not piece.is_borrowed { @offset = (@offset + step) % @options.chunk_size }
    @sent += step
    if @sent < piece.bytes.size { break }
    if piece.is_borrowed and not piece.is_canceled { @free.push(piece.bytes) }
    @sent = 0
    passed += 1
  }

  @pieces.remove_range(0, passed)
  if @pieces.all(piece => piece.is_borrowed) { @offset = 0 }
}

// Canceled pieces are dropped once they're half of the memory, and then their neighbors can share a
// slice. A message or a borrowed piece counts as 32 bytes.
fn Piece.cost(self) -> Int {
  if @is_borrowed { 32 } else { @bytes.size }
}

fn SlowPieces.reclaim(edit self) {
  copied_sent = if @pieces[0].is_borrowed { 0 } else { @sent }
  var memory = min(@offset, 16_384) - copied_sent, counted = @started
  for piece in @pieces {
    memory += piece.cost() + 32 * Int(counted <= piece.message < @finished)
    counted = piece.message + 1
  }

  if @wasted > memory / 2 {
    @pieces.retain(piece => not piece.is_canceled)
    @offset = 0
    @wasted = 0
  }
}

fn SlowPieces.bytes_before(self, index: Size) -> Int {
  @pieces[..index].sum(piece => if piece.is_canceled { 0 } else { piece.bytes.size }) - @sent
}

fn SlowPieces.cancel(edit self, message: Int) -> Bool {
  start = @pieces.partition_point(piece => piece.message < message)
  end = @pieces.partition_point(piece => piece.message <= message)
  if message < @started or start == end or @pieces[start].is_canceled { return false }
  if @offered > 0 and @bytes_before(start) < @offered { return false }
  @wasted += 32
  for edit piece in @pieces[start..end] {
    piece.is_canceled = true
    @wasted += piece.cost()
    if piece.is_borrowed { @free.push(piece.bytes) }
  }

  @advance(0)
  if not @pieces.any(piece => piece.is_canceled) { @wasted = 0 }
  if @wasted > min(@options.chunk_size, 16_384) { @reclaim() }
  true
}

fn SlowPieces.size(self) -> Int {
  @bytes_before(@pieces.partition_point(piece => piece.message < @finished))
}

fn SlowPieces.shed(edit self, limit: Int) -> Int {
  var count = 0, size = @size()
  for message in @started..@finished {
    if size > limit and @cancel(message) {
      count += 1
      size = @size()
    }
  }

  count
}

type Pair {
  queue: Queue<List<u8>>,
  slow: SlowPieces,
  rng: Rng,
  noise: List<u8>,
  ids: List<MessageId> = [],
  has_tags: Bool,
}

fn Pair.new(seed: u32, options: Options = Options {}) -> Pair {
  var rng = random.new(seed)
  noise = rng.bytes(8192)
  Pair {
    queue: Queue<List<u8>>.new(options),
    slow: SlowPieces { options },
    rng,
    noise,
    has_tags: seed % 2 == 0,
  }
}

fn Pair.add_copy(edit self, shortest: Int, longest: Int) {
  bytes = @noise[@rng.below(256)..][..@rng.between(shortest, longest)]
  @queue.add_copy(bytes)
  @slow.add(bytes, false)
}

fn Pair.add(edit self, shortest: Int, longest: Int) {
  bytes = @noise[@rng.below(256)..][..@rng.between(shortest, longest)]
  is_borrowed = bytes.size >= @slow.options.copy_below
  @queue.add(bytes)
  @slow.add(bytes, is_borrowed)
  if not is_borrowed { @slow.free.push(bytes) }
}

fn Pair.finish(edit self) -> ignorable Int {
  id = if @has_tags and @rng.below(2) == 0 { @queue.finish_tagged(7) } else { @queue.finish() }
  expect not @ids.last_items(8).has(id)
  @ids.push(id)
  @slow.finished += 1
  @ids.size - 1
}

fn Pair.cancel(edit self, message: Int) {
  is_waiting = @queue.status(@ids[message]) == :waiting
  expect @queue.cancel(@ids[message]) == is_waiting and @slow.cancel(message) == is_waiting
}

fn Pair.shed(edit self, limit: Int) {
  expect @queue.shed(limit) == @slow.shed(limit) and @queue.size == @slow.size()
}

fn Pair.write(edit self, max_slices: Size, room: Size) {
  offer = @slow.slices(max_slices)
  count = min(room, offer.sum(slice => slice.size))
  expect @queue.slices(max_slices, slices => slices.map(slice => slice.list())) == offer
  written = @queue.write(max_slices, slices => {
    expect slices.map(slice => slice.list()) == offer
    count
  })

  expect written == count
  if not offer.is_empty() { @end_offer(count) }
}

// Opens an offer by `slices`, or by a write whose count is refused.
fn Pair.offer(edit self, max_slices: Size, max_bytes: Size) {
  offer = @slow.slices(max_slices).join([]).first_items(max_bytes).list()
  if offer.is_empty() or @rng.below(2) == 0 {
    expect @queue.slices(max_slices, max_bytes, slices => concat(slices)) == offer
  } else {
    expect @queue.write(max_slices, max_bytes, slices => {
      expect concat(slices) == offer
      -1
    }) fails gather.BadCount { count: -1, available: offer.size }
  }

  @slow.offered = max(@slow.offered, offer.size)
}

fn Pair.advance(edit self, room: Size) {
  count = min(room, @slow.offered)
  @queue.advance(count)
  @end_offer(count)
}

fn Pair.end_offer(edit self, count: Size) {
  @slow.advance(count)
  @slow.offered = 0
}

fn Pair.take_free(edit self, most: Int) {
  for _ in 0..min(most, @slow.free.size) { expect @queue.next_free() == @slow.free.remove(0) }
  if @slow.free.is_empty() { expect @queue.next_free() is none }
}

fn Pair.drain(edit self) {
  while not @queue.is_empty() { @write(64, 16_384) }
  expect @slow.slices(1).is_empty()
  @take_free(Int.max_value())
}

test "it agrees on a server's replies" (seed: u32) {
  var pair = Pair(seed)
  for _ in 0..8 {
    for _ in 0..pair.rng.between(1, 16) {
      for _ in 0..5 { pair.add_copy(4, 40) }
      if pair.rng.below(10) > 0 { pair.add_copy(20, 400) } else { pair.add(4096, 7000) }
      pair.finish()
    }

    pair.cancel(max(pair.ids.size - pair.rng.between(1, 20), 0))
    while not pair.queue.is_empty() and pair.rng.below(3) > 0 {
      pair.write(64, [0, 1460, 16_384, 65_536][pair.rng.below(4)])
      pair.take_free(99)
    }
  }

  pair.drain()
}

// The stalls end now and then, so the front moves through what's left of old updates.
test "it agrees on a long backlog whose updates are replaced" {
  var pair = Pair(each(1, 2), Options { copy_below: each(19, 512), chunk_size: each(50, 4096) })
  var held = List.filled_by(300, _ => pair.finish())
  for round in 1..3000 {
    slot = pair.rng.below(pair.rng.between(1, held.size))
    pair.add(0, 20)
    pair.cancel(held[slot])
    held[slot] = pair.finish()
    if round % 10 == 0 { pair.cancel(pair.rng.below(pair.ids.size)) }
    if round % 1000 > 900 { pair.write(8, 40) }
    pair.take_free(2)
  }

  pair.drain()
}

test "it agrees on any calls, with any options" (seed: u32, pace: u8) {
  var rng = random.new(seed)
  sizes = [1, 7, 64, 100, 600, 5000, Int.max_value()]
  options = Options { copy_below: sizes[rng.below(7)], chunk_size: sizes[rng.below(7)] }
  longest = min([3, 70, 700][rng.below(3)], min(options.chunk_size, 700) * 4)
  var pair = Pair(seed, options)
  pair.finish()
  for _ in 0..300 {
    match rng.below(12) {
      0..=2 => pair.add_copy(0, longest)
      3 | 4 => pair.add(0, longest)
      5..=7 => pair.finish()
      8 | 9 => pair.cancel(max(pair.ids.size - rng.between(1, 8), 0))
      10 => pair.write(rng.below(40), rng.below(longest * pace / 16 + 1))
      else => pair.take_free(rng.below(4))
    }
  }

  lent = pair.slow.pieces.filter(piece => piece.is_borrowed and not piece.is_canceled)
  queue = take pair.queue
  buffers = if pair.has_tags { queue.close_with_receipts().0 } else { queue.close() }
  expect buffers == pair.slow.free + lent.map(piece => piece.bytes)
}

// An offer stays open for long enough that holes close, both inside it and beyond it.
test "it agrees on cancels while a write is under way" (seed: u32) {
  var rng = random.new(seed)
  var pair = Pair(seed, Options { copy_below: 20, chunk_size: [7, 64, 600][rng.below(3)] })
  for _ in 0..400 {
    for _ in 0..rng.below(3) { pair.add(0, 30) }
    pair.finish()
    pair.cancel(max(pair.ids.size - rng.between(1, rng.between(1, 40)), 0))
    match rng.below(40) {
      0..=2 => pair.offer(rng.below(200), rng.below(pair.queue.size + 2))
      3 => pair.advance(rng.below(2) * rng.below(pair.queue.size + 1))
      else => pair.take_free(1)
    }
  }

  pair.drain()
}

// Holes close and records are trimmed in the middle of a shed, with or without an open offer.
test "it agrees on a feed that's shed" (seed: u32) {
  var rng = random.new(seed)
  var pair = Pair(seed, Options { copy_below: 20, chunk_size: [7, 64, 600][rng.below(3)] })
  limit = [30, 300, 3000][rng.below(3)]
  for _ in 0..300 {
    for _ in 0..rng.below(3) { pair.add(0, 30) }
    if rng.below(8) > 0 { pair.finish() }
    pair.shed(if rng.below(100) == 0 { rng.below(limit) } else { limit })
    match rng.below(40) {
      0 | 1 => pair.offer(rng.below(200), rng.below(pair.queue.size + 2))
      2 => pair.advance(rng.below(2) * rng.below(pair.queue.size + 1))
      3 => pair.write(8, rng.below(40))
      4..=9 if not pair.ids.is_empty() => pair.cancel(rng.below(pair.ids.size))
      else => pair.take_free(2)
    }
  }

  pair.drain()
}
