// Repeats a random round of calls for a long time, and checks that the queue's memory follows the
// most that was waiting at once, and not all that went through it.
import bytes
import gather { MessageId, Options, Queue }
import random

// What becomes of a message once newer ones have been queued behind it.
type Fate = sent | canceled | either | shed

// Takes an offer of just this many bytes, and advances past it.
fn accept(edit queue: Queue<List<u8>>, count: Size) {
  queue.slices(count, count, _ => {})
  queue.advance(count)
}

test "memory follows the most that was waiting, with any options" (seed: u32) {
  var rng = random.new(seed)
  chunk_size = [100, 16_384, 1 << 20, Int.max_value()][rng.below(4)]
  copy_below = [1, 512, Int.max_value()][rng.below(3)]
  var queue = Queue<List<u8>>.new(Options { copy_below, chunk_size })
  noise = rng.bytes(3000)
  fate = Fate.all[rng.below(4)]
  backlog = rng.between(1, 8)

  // A message that's partly sent keeps the front from moving past canceled ones.
  queue.add_copy("stalled")
  queue.finish()
  accept(edit queue, [1, 7][rng.below(2)])
  is_writing = rng.below(2) == 0

  var ids = List<MessageId>(), most = 0
  for round in 0..400 {
    queue.add_copy(noise[..rng.between(1, noise.size)])
    queue.add(noise[..rng.below(noise.size)])
    ids.push(queue.finish())
    most = max(most, queue.size)
    if ids.size > backlog {
      id = ids.remove(rng.below(ids.size - 1))
      if fate is :sent or (fate is :either and rng.below(2) == 0) {
        accept(edit queue, max(queue.size - rng.between(1, 1000 * backlog), 0))
      } else if fate is :shed {
        queue.shed(rng.below(3000 * backlog))
      } else {
        _ = queue.cancel(id)
      }
    }

    if round % 7 == seed % 14 { accept(edit queue, 0) }
    if is_writing {
      queue.slices(1, 3, _ => {})
    }

    while queue.next_free() is not none {}
    if round % 20 == 0 {
      expect (bytes.memory_size(queue) else panic("a queue can be measured")) < 4 * most + 64 * 1024
    }
  }
}

// README.md allows a drained queue about 390 bytes and 256 more.
fn is_small(queue: Queue<List<u8>>) -> Bool {
  (bytes.memory_size(queue) else panic("a queue can be measured")) <= 650
}

test "a drained queue is small, though its canceled bodies came back before the rest was written" {
  rounds = each(100, 1000, 50_000)
  has_tags = each(false, true)
  var queue = Queue<List<u8>>.new()
  short = List.filled(200, u8('c'))
  for _ in 0..rounds {
    queue.add_copy(short)
    if has_tags { queue.finish_tagged(1) } else { queue.finish() }
    queue.add(List.filled(600, u8('b')))
    id = if has_tags { queue.finish_tagged(2) } else { queue.finish() }
    expect queue.cancel(id)
  }

  for _ in 0..rounds { expect queue.next_free() is not none }
  while not queue.is_empty() { queue.write(16, slices => slices.sum(slice => slice.size)) }
  if has_tags {
    for _ in 0..2 * rounds { expect queue.next_receipt() is not none }
  }

  expect is_small(queue)
}
