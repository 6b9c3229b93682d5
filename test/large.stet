// Runs the built queue at a real size, and watches the process's peak memory.
import gather { Options, Queue }
import random
import ./support { check, mebibyte, offer_and_advance, peak_memory }

// Without reclaiming, these would hold about 700 MB.
fn replace_updates_while_stalled(options: Options) {
  var queue = Queue<List<u8>>.new(options)
  update = List.filled(100, u8('u'))
  queue.add_copy("stalled")
  queue.finish()
  offer_and_advance(edit queue, 1)
  var latest = [queue.finish(), queue.finish()]
  for round in 0..5_000_000 {
    queue.add_copy(update)
    id = queue.finish()
    check(queue.cancel(latest[round % 2]) == (round >= 2), "an unsent update can be canceled")
    latest[round % 2] = id
  }

  check(queue.size == 206, "two updates are left")
  check(peak_memory() < 32 * mebibyte, "canceled messages don't hold memory")
}

// The connection is always three bytes behind, so the queue never empties. It sends 500 MB.
fn lag_behind(options: Options) {
  var queue = Queue<List<u8>>.new(options)
  update = List.filled(100, u8('u'))
  queue.add_copy("lag")
  for _ in 0..5_000_000 {
    queue.add_copy(update)
    queue.finish()
    offer_and_advance(edit queue, update.size)
  }

  check(queue.size == 3, "three bytes are left")
  check(peak_memory() < 32 * mebibyte, "sent bytes don't hold memory")
}

// If each kept a chunk and its records, these would hold about 400 MB.
fn stay_idle_after_a_burst() {
  var queues = List.filled_by(10_000, _ => Queue<List<u8>>.new())
  update = List.filled(100, u8('u'))
  for edit queue in queues {
    for n in 0..1000 {
      if n % 4 == 0 { queue.add(List.filled(n, u8(0))) } else { queue.add_copy(update) }
      queue.finish()
    }

    offer_and_advance(edit queue, queue.size)
    while queue.next_free() is not none {}
  }

  check(peak_memory() < 32 * mebibyte, "idle queues don't hold memory")
  check(queues.all(queue => queue.is_empty()), "they're all drained")
}

// If each kept its list of chunks, these would hold about 250 MB.
fn stay_idle_after_many_chunks() {
  var queues = List.filled_by(10_000, _ => Queue<List<u8>>.new(Options { chunk_size: 16 }))
  burst = List.filled(16_000, u8('b'))
  for edit queue in queues {
    queue.add_copy(burst)
    queue.finish()
    offer_and_advance(edit queue, queue.size)
  }

  check(peak_memory() < 32 * mebibyte, "idle queues don't hold memory for the chunks they had")
  check(queues.all(queue => queue.is_empty()), "they're all drained")
}

// Each offer passes the hole, so it mustn't take longer for the number of messages in it.
fn offer_across_a_long_hole() {
  var queue = Queue<List<u8>>.new()
  ids = List.filled_by(1_000_000, _ => {
    queue.add_copy("x")
    queue.finish()
  })

  for id in ids[1..400_000] { check(queue.cancel(id), "an unsent message can be canceled") }
  for _ in 0..2_000_000 {
    check(queue.slices(9, 2, slices => slices.size) == 2, "the hole splits the offer")
  }
}

fn send_a_huge_body() {
  size = 512 * mebibyte
  var queue = Queue<List<u8>>.new(), written = 0
  queue.add_copy("<")
  queue.add(List.filled_by(size, at => u8((at + 1) % 251)))
  queue.finish()
  while not queue.is_empty() {
    check(queue.next_free() is none, "the body isn't free before its last byte")
    written += queue.write(8, slices => {
      check(written == 0 or slices[0][0] == u8(written % 251), "a write resumes at the right byte")
      min(slices.sum(slice => slice.size), 1460)
    })
  }

  check(written == size + 1 and queue.next_free()?.size == size, "the body comes back")
  check(peak_memory() < size + 32 * mebibyte, "the body isn't copied")
}

// Each write is offered a chunk or two, so it mustn't take longer for what's queued behind them.
fn drain_a_long_backlog() {
  var queue = Queue<List<u8>>.new(), written = 0
  ids = List.filled_by(2_000_000, n => {
    queue.add_copy(u32(n).le_bytes())
    queue.finish()
  })

  for n in reverse 0..ids.size {
    if n % 4 != 0 {
      check(queue.cancel(ids[n]), "an unsent message can be canceled")
    }
  }

  while not queue.is_empty() {
    written += queue.write(2, slices => {
      check(
        concat(slices.map(slice => slice.first_items(4))).le32(0) == u32(written),
        "it's in order",
      )
      4
    })
  }

  check(written == 2_000_000, "a quarter of the messages are written")
}

// Timeouts cancel messages near the front and far behind it, while each write is under way.
fn cancel_during_writes() {
  var queue = Queue<List<u8>>.new(), peer = List<u8>(), rng = random.new(1)
  ids = List.filled_by(2_000_000, n => {
    queue.add_copy(u32(n).le_bytes())
    queue.finish()
  })

  var is_canceled = List.filled(ids.size, false)
  while not queue.is_empty() {
    offer = queue.slices(16, 100, slices => concat(slices))
    front = Int(peer.le32(peer.size / 4 * 4 - 4) else 0)
    for reach in [30, 30, ids.size, ids.size, ids.size, ids.size] {
      n = front + rng.below(min(reach, ids.size - front))
      if queue.cancel(ids[n]) { is_canceled[n] = true }
    }

    count = rng.below(offer.size + 1)
    peer.extend(offer[..count])
    queue.advance(count)
  }

  var expected = List<u8>()
  for n in 0..ids.size {
    if not is_canceled[n] { expected.put_le32(u32(n)) }
  }

  check(peer == expected, "the peer gets exactly the uncanceled messages")
  check(is_canceled.count(is_gone => is_gone) > 100_000, "many messages were canceled")
}

// Returns the least time, of three tries, to drain 16 MB by writes that accept 1,460 bytes and
// nothing in turn.
fn time_to_drain_by_turns(options: Options) -> Duration {
  update = List.filled(100, u8('u'))
  var best: Duration = 1h
  for _ in 0..3 {
    var queue = Queue<List<u8>>.new(options)
    for _ in 0..160_000 {
      queue.add_copy(update)
      queue.finish()
    }

    start = Clock.monotonic()
    while not queue.is_empty() {
      queue.write(64, 1460, slices => slices.sum(slice => slice.size))
      queue.write(64, 1460, _ => 0)
    }

    best = min(best, Clock.monotonic() - start)
  }

  best
}

// If a write copied the backlog, the large chunks would take hundreds of times as long.
fn drain_large_chunks() {
  usual = time_to_drain_by_turns(Options {})
  for chunk_size in [mebibyte * 4, mebibyte * 16, Int.max_value()] {
    taken = time_to_drain_by_turns(Options { chunk_size })
    check(taken < usual * 10 + 100ms, "chunks of {chunk_size} drain in about {usual}, not {taken}")
  }
}

// The peak only rises, so the smallest limit comes first.
fn main() {
  for options in [Options {}, Options { chunk_size: Int.max_value() }] {
    replace_updates_while_stalled(options)
    lag_behind(options)
  }

  stay_idle_after_a_burst()
  stay_idle_after_many_chunks()
  offer_across_a_long_hole()
  drain_a_long_backlog()
  cancel_during_writes()
  drain_large_chunks()
  send_a_huge_body()
}
