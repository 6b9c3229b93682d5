// Times a busy server's load. The connections only count bytes, so no system call hides the cost.
// Times and memory go to the log, and the output is the same for any queue that offers the same
// slices. With the argument `shared`, all bodies are views of one buffer, so that the peak memory
// is the queues' own and not the pool's.
import gather { Buffer, MessageId, Queue }
import random { Rng }
import ../test/support { mebibyte, peak_memory }

const connections = 10_000
const body_sizes = [4096, 8192, 16_384, 32_768, 65_536, mebibyte]
const write_limits = [1460, 16_384, 65_536]

type Server<B: Buffer> {
  rng: Rng,
  // Short pieces are cut from this.
  text: List<u8>,
  // The free buffers, by the bit width of their size.
  pool: List<List<B>>,
  writes: Int = 0,
  written: Int = 0,
  canceled: Int = 0,
  // A hash of the size of every slice that was offered.
  offers: Int = 0,
}

fn Server.recycle(edit self, edit queue: Queue<B>) {
  while queue.next_free() is some(body) {
    width = u64(body.contents().size).bit_width()
    @pool[width].push(body)
  }
}

// Writes until the queue is empty, or the connection accepts nothing.
fn Server.flush(edit self, edit queue: Queue<B>) {
  while not queue.is_empty() {
    room = write_limits[@rng.below(3)] * Int(@rng.below(8) > 0)
    accepted = queue.write(64, slices => {
      var offered = 0
      for slice in slices {
        offered += slice.size
        @offers = @offers *% 31 +% slice.size
      }

      min(offered, room)
    })

    @writes += 1
    @written += accepted
    @recycle(edit queue)
    if accepted == 0 { return }
  }
}

fn Server.drain(edit self, edit queue: Queue<B>) {
  while not queue.is_empty() { @flush(edit queue) }
}

fn Server.reply(edit self, edit queue: Queue<B>, new_body: fn(Int) -> B) -> MessageId {
  for header in 0..5 { queue.add_copy(@text[header * 40..][..@rng.between(4, 40)]) }
  if @rng.below(10) > 0 {
    queue.add_copy(@text[200..][..@rng.between(20, 400)])
  } else {
    size = if @rng.below(100) == 0 { mebibyte } else { body_sizes[@rng.below(5)] }
    queue.add(@pool[u64(size).bit_width()].pop() else new_body(size))
  }

  queue.finish()
}

fn Server.send_replies(edit self, edit queues: [Queue<B>], count: Int, new_body: fn(Int) -> B) {
  var left = count, unwanted = List<MessageId>()
  while left > 0 {
    edit queue = queues[@rng.below(queues.size)]
    burst = min(@rng.between(1, 16), left)
    for _ in 0..burst {
      id = @reply(edit queue, new_body)
      if @rng.below(20) == 0 { unwanted.push(id) }
    }

    while unwanted.pop() is some(id) { @canceled += Int(queue.cancel(id)) }
    @flush(edit queue)
    left -= burst
  }

  for edit queue in queues { @drain(edit queue) }
}

fn Server.update(self, edit queue: Queue<B>) -> ignorable MessageId {
  queue.add_copy(@text[500..])
  queue.finish()
}

fn Server.replace_updates(edit self, edit queue: Queue<B>, held: Int, rounds: Int) {
  var ids = List.filled_by(held, _ => @update(edit queue))
  for _ in 0..rounds {
    edit id = ids[@rng.below(held)]
    @canceled += Int(queue.cancel(id))
    id = @update(edit queue)
  }
}

fn time<E>(name: Str, run: fn() fails E) {
  start = Clock.monotonic()
  run()
  Log.line("{name}: {(Clock.monotonic() - start).ms()} ms, peak {peak_memory() / mebibyte} MiB")
}

fn run<B: Buffer>(new_body: fn(Int) -> B) {
  var rng = random.new(1)
  text = rng.bytes(600)
  var server = Server<B> { rng, text, pool: List.filled_by(22, _ => List<B>()) }
  var queues = List.filled_by(connections, _ => Queue<B>.new())
  time("replies", () => server.send_replies(edit queues, 40_000_000, new_body))
  time("1,000 stalled", () => server.replace_updates(edit queues[0], 1000, 3_000_000))
  time("100,000 stalled", () => {
    server.replace_updates(edit queues[1], 100_000, 3_000_000)
    for edit queue in queues[..2] { server.drain(edit queue) }
  })

  time("last bursts", () => {
    for edit queue in queues {
      for _ in 0..1000 { server.update(edit queue) }
      server.drain(edit queue)
    }
  })

  Console.print("{server.written} bytes in {server.writes} writes, {server.canceled} canceled")
  Console.print("the offers hash to {server.offers}")
}

const page = [u8(7); mebibyte]

data View { size: Int }

View is Buffer {
  fn contents(self) -> [u8] { page[..@size] }
}

fn main() {
  if Env.args() is ["shared"] {
    run(size => View { size })
  } else {
    run(size => List.filled(size, u8(7)))
  }
}
