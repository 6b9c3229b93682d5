// Gives many queues a random busy spell each, drains them, and weighs what's left by the process's
// peak memory. That sees a list's spare capacity too, which no count inside the queue would.
import gather { MessageId, Options, Queue }
import random { Rng }
import ./support { memory_of, offer_and_advance, peak_memory }

const queue_count = 10_000

// README.md allows a drained queue about 390 bytes and 256 more. The rest is for the allocator.
const most_per_queue = 700

fn pick(edit rng: Rng, choices: [Int]) -> Int { choices[rng.below(choices.size)] }

fn drained_queue(edit rng: Rng, noise: [u8], has_tags: Bool) -> Queue<List<u8>> {
  var queue = Queue<List<u8>>.new(Options {
    copy_below: pick(edit rng, [1, 50, 512]),
    chunk_size: pick(edit rng, [16, 300, 16_384, Int.max_value()]),
  })

  var ids = List<MessageId>(), buffers = 0, receipts = 0
  longest = pick(edit rng, [3, 100, 1000])
  pace = pick(edit rng, [0, 10, 1000])
  for _ in 0..rng.below(1000) {
    piece = noise[..rng.below(longest + 1)]
    match rng.below(8) {
      0 | 1 => queue.add_copy(piece)
      2 => {
        queue.add(piece)
        buffers += 1
      }
      3..=5 => {
        ids.push(if has_tags { queue.finish_tagged(0) } else { queue.finish() })
        receipts += Int(has_tags)
      }
      6 => if rng.choice(ids) is some(id) { _ = queue.cancel(id) }
      else => offer_and_advance(edit queue, min(rng.below(pace + 1), queue.size))
    }
  }

  // It's emptied by cancels from either end, by short writes or by one long one.
  ids.push(queue.finish())
  way = rng.below(4)
  if way == 0 { ids.reverse() }
  if way < 2 {
    for id in ids { _ = queue.cancel(id) }
  }

  // What's free by now may be collected before the last writes.
  if rng.below(2) == 0 {
    while buffers > 0 and queue.next_free() is not none { buffers -= 1 }
  }

  while not queue.is_empty() {
    offer_and_advance(edit queue, if way == 2 { min(queue.size, 500) } else { queue.size })
  }

  // It only asks for what it's owed, so the queue gets no later call to tidy up in.
  for _ in 0..buffers { _ = queue.next_free() else panic("a buffer is owed") }
  for _ in 0..receipts { _ = queue.next_receipt() else panic("a receipt is owed") }
  queue
}

fn weighed_queues(has_tags: Bool) -> List<Queue<List<u8>>> {
  var rng = random.new(1), queues = List<Queue<List<u8>>>()
  noise = rng.bytes(1000)

  // These leave the allocator with the memory that a busy spell needs.
  for _ in 0..1000 { _ = drained_queue(edit rng, noise, has_tags) }
  before = peak_memory()
  queues.reserve_exact(queue_count)
  for _ in 0..queue_count { queues.push(drained_queue(edit rng, noise, has_tags)) }
  each_keeps = (peak_memory() - before) / queues.size
  if each_keeps < 100 {
    panic("an earlier peak hides the queues, as it does under `stet run`")
  }

  if each_keeps > most_per_queue { panic("a drained queue keeps {each_keeps} bytes on average") }

  // An average could hide a few large ones.
  most = memory_of(Queue.new()) + 256
  if queues.any(queue => memory_of(queue) > most) { panic("a drained queue isn't small") }
  queues
}

// The first queues are kept, or the second ones could hide in their memory.
fn main() { _ = [false, true].map(has_tags => weighed_queues(has_tags)) }
