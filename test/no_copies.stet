// Takes a large body along each way through the built queue. One copy of it, however brief, would
// double the process's peak memory.
import gather { Buffer, Options, Queue }
import ./support { check, mebibyte, peak_memory }

const body_size = 64 * mebibyte

fn check_no_copy(way: Str) {
  check(body_size <= peak_memory() < body_size * 3 / 2, "{way} doesn't copy the body")
}

fn new_body() -> List<u8> { List.filled_by(body_size, at => u8(1 + at % 251)) }

fn is_whole<B: Buffer>(buffer: B) -> Bool {
  bytes = buffer.contents()
  bytes.size == body_size and bytes.last() == u8(1 + (body_size - 1) % 251)
}

// Where the body is when the queue is asked to do something.
type Place = partly_sent | waiting | draft

// Queues three short messages, of which the middle one is large enough that canceling it closes the
// holes, and the body. Returns the middle one's id.
fn fill<B: Buffer>(edit queue: Queue<B>, take body: B, place: Place) -> gather.MessageId {
  var unplaced: B? = body
  if place is not :draft and unplaced.take() is some(first) {
    queue.add(take first)
    queue.finish()
    queue.slices(1, _ => {})
    queue.advance(Int(place is :partly_sent))
  }

  ids = [1, 1000, 1].map(size => {
    queue.add_copy(List.filled(size, u8('x')))
    queue.finish()
  })

  if take unplaced is some(last) { queue.add(take last) }
  ids[1]
}

fn close_holes<B: Buffer>(edit queue: Queue<B>, take body: B, place: Place) {
  middle = fill(edit queue, take body, place)
  check(queue.cancel(middle), "an unsent message can be canceled")

  // The hole's neighbors only share a slice once it's closed.
  check(queue.slices(9, slices => slices.last()?.size) == 2, "the hole is closed")
  check(queue.next_free() is none, "the body is still lent")
}

fn drain<B: Buffer>(edit queue: Queue<B>) {
  queue.finish()
  while not queue.is_empty() {
    queue.write(8, mebibyte, slices => slices.sum(slice => slice.size))
    queue.write(8, _ => 0)
  }

  check(queue.next_free() is some(body) and is_whole(body), "a sent body comes back")
}

fn cancel<B: Buffer>(edit queue: Queue<B>, take body: B, is_at_front: Bool) {
  if not is_at_front { queue.add_copy("first") }
  queue.finish()
  queue.add(take body)
  check(queue.cancel(queue.finish()), "an unsent body can be canceled")
  check(queue.next_free() is some(back) and is_whole(back), "a canceled body comes back")
}

fn close<B: Buffer>(take queue: Queue<B>) {
  check(queue.close() is [body] and is_whole(body), "closing returns the body")
}

const options = Options { chunk_size: 256 }

fn use_one_queue() {
  for is_at_front in [false, true] {
    var queue = Queue<List<u8>>.new(options)
    cancel(edit queue, new_body(), is_at_front)
    check_no_copy("a cancel")
  }

  for place in Place.all {
    var queue = Queue<List<u8>>.new(options)
    close_holes(edit queue, new_body(), place)
    check_no_copy("closing the holes")
    drain(edit queue)
    check_no_copy("sending after that")
  }

  for place in Place.all {
    var queue = Queue<List<u8>>.new(options)
    _ = fill(edit queue, new_body(), place)
    close(take queue)
    check_no_copy("closing the queue")
  }

  // The body is skipped on the way to the marker, unless it's in the draft.
  for place in Place.all {
    var queue = Queue<List<u8>>.new(options)
    _ = fill(edit queue, new_body(), place)
    if place is not :draft { queue.finish_tagged(1) }
    (buffers, _) = queue.close_with_receipts()
    check(buffers is [body] and is_whole(body), "closing with receipts returns the body")
    check_no_copy("closing with receipts")
  }
}

fn share_among_queues() {
  page = Frozen.of(new_body())
  var queues = List.filled_by(60, _ => Queue<Frozen<List<u8>>>.new(options))
  for n, edit queue in queues { close_holes(edit queue, page, Place.all[n % 3]) }
  check_no_copy("sharing a Frozen")

  for n in 0..queues.size {
    var queue = queues.pop() else panic("there's one for each n")
    if n % 2 == 0 {
      close(take queue)
    } else {
      drain(edit queue)
      cancel(edit queue, page, n % 4 == 1)
    }
  }

  check_no_copy("sending, canceling or closing with a shared Frozen")
}

fn main() {
  use_one_queue()
  share_among_queues()
}
