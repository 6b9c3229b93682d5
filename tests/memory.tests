// Repeats a random round of calls for a long time, and checks that the queue's memory follows the
// most that was waiting at once, and not all that went through it.
import gather { MessageId, Options, Queue }
import random
import ../test/support { memory_of, offer_and_advance }

// What becomes of a message once newer ones have been queued behind it.
type Fate = sent | canceled | either | shed

test "memory follows the most that was waiting, with any options" (seed: u32) {
  var rng = random.new(seed)
  chunk_size = [100, 16_384, 1 << 20, Int.max_value()][rng.below(4)]
  copy_below = [1, 512, Int.max_value()][rng.below(3)]
  var queue = Queue<List<u8>>.new(Options { copy_below, chunk_size })
  noise = rng.bytes(3000)
  fate = Fate.all[rng.below(4)]
  backlog = rng.between(1, 8)

  // A message that's partly sent keeps the front from moving past canceled ones.
  queue.add_copy("stalled")
  queue.finish()
  offer_and_advance(edit queue, [1, 7][rng.below(2)])
  is_writing = rng.below(2) == 0

  var ids = List<MessageId>(), most = 0
  for round in 0..400 {
    queue.add_copy(noise[..rng.between(1, noise.size)])
    queue.add(noise[..rng.below(noise.size)])
    ids.push(queue.finish())
    most = max(most, queue.size)
    if ids.size > backlog {
      id = ids.remove(rng.below(ids.size - 1))
      if fate is :sent or (fate is :either and rng.below(2) == 0) {
        offer_and_advance(edit queue, max(queue.size - rng.between(1, 1000 * backlog), 0))
      } else if fate is :shed {
        queue.shed(rng.below(3000 * backlog))
      } else {
        _ = queue.cancel(id)
      }
    }

    if round % 7 == seed % 14 { offer_and_advance(edit queue, 0) }
    if is_writing {
      queue.slices(1, 3, _ => {})
    }

    while queue.next_free() is not none {}
    if round % 20 == 0 { expect memory_of(queue) < 4 * most + 64 * 1024 }
  }
}

// README.md allows a drained queue 256 bytes more than a new one's 390, which this estimates
// at 448.
fn is_small(queue: Queue<List<u8>>) -> Bool { memory_of(queue) <= memory_of(Queue.new()) + 256 }

test "a drained queue is small, though its canceled bodies came back before the rest was written" {
  rounds = each(100, 1000, 50_000)
  has_tags = each(false, true)
  var queue = Queue<List<u8>>.new()
  short = List.filled(200, u8('c'))
  for _ in 0..rounds {
    queue.add_copy(short)
    if has_tags { queue.finish_tagged(1) } else { queue.finish() }
    queue.add(List.filled(600, u8('b')))
    id = if has_tags { queue.finish_tagged(2) } else { queue.finish() }
    expect queue.cancel(id)
  }

  for _ in 0..rounds { expect queue.next_free() is not none }
  while not queue.is_empty() { queue.write(16, slices => slices.sum(slice => slice.size)) }
  if has_tags {
    for _ in 0..2 * rounds { expect queue.next_receipt() is not none }
  }

  expect is_small(queue)
}

type Few = Int where 0 <= it <= 40

type Step =
  | queue_messages(count: Few, bodies: Few, is_tagged: Bool)
  | cancel_every(Few)
  | shed(Few)
  | write(Few)
  | collect_buffers(Few)
  | collect_receipts(Few)

// It counts what it's owed, and only asks while it is owed something.
type Caller {
  queue: Queue<List<u8>>,
  ids: List<MessageId> = [],
  buffers: Int = 0,
  receipts: Int = 0,
}

fn Caller.run(edit self, step: Step) {
  match step {
    :queue_messages(count, bodies, is_tagged) => for at in 0..count {
      @queue.add(List.filled(if at < bodies { 600 } else { 20 }, u8('m')))
      @ids.push(if is_tagged { @queue.finish_tagged(at) } else { @queue.finish() })
      @buffers += 1
      @receipts += Int(is_tagged)
    }
    :cancel_every(gap) => for at, id in @ids {
      if at % (gap % 4 + 1) == gap / 4 % 2 { _ = @queue.cancel(id) }
    }
    :shed(parts) => @queue.shed(@queue.size * parts / 40)
    :write(parts) => offer_and_advance(edit @queue, @queue.size * parts / 40)
    :collect_buffers(parts) => for _ in 0..@buffers * parts / 40 {
      @buffers -= Int(@queue.next_free() is not none)
    }
    :collect_receipts(parts) => for _ in 0..@receipts * parts / 40 {
      @receipts -= Int(@queue.next_receipt() is not none)
    }
  }

  if @queue.is_empty() and @buffers == 0 and @receipts == 0 { expect is_small(@queue) }
}

test "a drained queue is small once all has come back, in any order" (
  steps: List<Step>,
  is_shed: Bool,
  is_collected_first: Bool,
) {
  var caller = Caller { queue: Queue<List<u8>>.new() }
  for step in steps { caller.run(step) }
  collect: List<Step> = [:collect_buffers(40), :collect_receipts(40)]
  if is_collected_first {
    for step in collect { caller.run(step) }
  }

  caller.run(if is_shed { :shed(0) } else { :write(40) })
  caller.run(:write(40))
  for step in collect { caller.run(step) }
  expect caller.queue.is_empty() and caller.buffers == 0 and caller.receipts == 0
}
