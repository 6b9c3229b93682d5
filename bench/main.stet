// Times the queue alone. The connection only counts the bytes, so no system call hides the cost.
import gather { MessageId, Queue }
import random

type Bodies = Queue<List<u8>>

const headers: List<Text> = ["HTTP/1.1 200 OK\r\n", "Content-Length: 13\r\n", "\r\n"]

fn add_headers(edit queue: Bodies) {
  for header in headers { queue.add_copy(header) }
}

// Returns how many bytes were written.
fn drain(edit queue: Bodies, room: Int) -> Int {
  var total = 0
  while not queue.is_empty() {
    total += queue.write(64, slices => min(room, slices.sum(slice => slice.size)))
  }

  total
}

fn short_replies(count: Int, batch: Int, room: Int) -> Int {
  var queue = Bodies.new(), total = 0
  for _ in 0..count / batch {
    for _ in 0..batch {
      add_headers(edit queue)
      queue.finish()
    }

    total += drain(edit queue, room)
  }

  total
}

fn tagged_replies(count: Int, batch: Int) -> Int {
  var queue = Bodies.new(), total = 0
  for _ in 0..count / batch {
    for tag in 0..batch {
      add_headers(edit queue)
      queue.finish_tagged(tag)
    }

    _ = drain(edit queue, 1 << 30)
    while queue.next_receipt() is some(receipt) { total += receipt.size }
  }

  total
}

// Sixteen bodies go round between a pool and the queue.
fn long_replies(count: Int, body_size: Int) -> Int {
  var queue = Bodies.new(), pool = List.filled(16, List.filled(body_size, u8(7))), total = 0
  for _ in 0..count / 16 {
    while pool.pop() is some(body) {
      add_headers(edit queue)
      queue.add(take body)
      queue.finish()
    }

    total += drain(edit queue, 1 << 30)
    while queue.next_free() is some(body) { pool.push(body) }
  }

  total
}

// The body is copied, and the connection takes a little and then nothing, by turns.
fn copied_replies(count: Int, body_size: Int, room: Int) -> Int {
  body = List.filled(body_size, u8(7))
  var queue = Bodies.new(), total = 0
  for _ in 0..count {
    queue.add_copy(body)
    queue.finish()
    while not queue.is_empty() {
      total += queue.write(64, room, slices => slices.sum(slice => slice.size))
      queue.write(64, _ => 0)
    }
  }

  total
}

// What a server does without this package: it copies everything into one list.
fn flat_replies(count: Int, body_size: Int) -> Int {
  body = List.filled(body_size, u8(7))
  var out = List<u8>(), total = 0
  for _ in 0..count / 16 {
    for _ in 0..16 {
      for header in headers { out.extend(header) }
      out.extend(body)
    }

    // Reading the list keeps the compiler from dropping the copies.
    total += out.size + out[total % out.size] - out[(total + 1) % out.size]
    out.clear()
  }

  total
}

fn cancel_at_random(count: Int) -> Int {
  var queue = Bodies.new(), ids = List<MessageId>(), rng = random.new(1)
  for _ in 0..count {
    add_headers(edit queue)
    ids.push(queue.finish())
  }

  rng.shuffle(edit ids)
  for id in ids[..count * 3 / 4] { _ = queue.cancel(id) }
  drain(edit queue, 1460)
}

// The connection is stalled, and each reply pushes out the oldest of those that it holds.
fn shed_replies(count: Int, held: Int, is_partly_sent: Bool) -> Int {
  var queue = Bodies.new()
  add_headers(edit queue)
  queue.finish()
  limit = held * queue.size
  queue.write(64, _ => Int(is_partly_sent))
  for _ in 0..count {
    add_headers(edit queue)
    queue.finish()
    queue.shed(limit)
  }

  drain(edit queue, 1460)
}

fn time<E>(name: Str, count: Int, run: fn(Int) -> Int fails E) {
  start = Clock.monotonic()
  bytes = run(count)
  nanoseconds = (Clock.monotonic() - start).float_seconds() * 1e9 / F64(count)
  Console.print(
    "{name.pad_end(44)}{nanoseconds.to_fixed(1).pad_start(9)} ns a reply, {bytes} bytes"
  )
}

fn main() {
  time("headers only, one to a write", 16_000_000, n => short_replies(n, 1, 1 << 30))
  time("headers only, 16 to a write", 16_000_000, n => short_replies(n, 16, 1 << 30))
  time("  copied into one list", 16_000_000, n => flat_replies(n, 0))
  time("  with tags and receipts", 16_000_000, n => tagged_replies(n, 16))
  time("headers only, a million behind, slow writes", 16_000_000, n => {
    short_replies(n, 1_000_000, 1460)
  })

  for size in [4096, 1 << 20] {
    time("bodies of {size} bytes", 16_000_000, n => long_replies(n, size))
    time("  copied into one list", (1 << 32) / size, n => flat_replies(n, size))
  }

  time("64 KiB by add_copy", 50_000, n => copied_replies(n, 1 << 16, 1 << 30))
  time("  1,460 bytes and then none, by turns", 50_000, n => copied_replies(n, 1 << 16, 1460))
  time("  10 bytes and then none, by turns", 500, n => copied_replies(n, 1 << 16, 10))
  time("a million behind, 3 in 4 canceled at random", 1_000_000, n => cancel_at_random(n))
  time("10,000 behind, shed after each", 5_000_000, n => shed_replies(n, 10_000, false))
  time("  with the first partly sent", 5_000_000, n => shed_replies(n, 10_000, true))
}
