// A server queues three replies for a connection that takes 3,000 bytes a write. One is canceled in
// time, and each body's memory goes back to a pool as soon as the queue is done with it.
import gather { MessageId, Queue }

fn queue_reply(edit queue: Queue<List<u8>>, take body: List<u8>) -> MessageId {
  queue.add_copy("HTTP/1.1 200 OK\r\n")
  queue.add_copy("Content-Length: {body.size}\r\n\r\n")
  queue.add(take body)
  queue.finish()
}

// This stands in for writev on a socket that doesn't block.
fn slow_write(slices: [[u8]]) -> Int {
  sizes = slices.map(slice => slice.size)
  accepted = min(sizes.sum(), 3000)
  Console.print("offered {sizes}, accepted {accepted}")
  accepted
}

fn recycle(edit queue: Queue<List<u8>>, edit pool: List<List<u8>>) {
  while queue.next_free() is some(body) {
    Console.print("the body of {body.size} bytes is free")
    pool.push(body)
  }
}

fn main() {
  var queue = Queue<List<u8>>.new(), pool = List<List<u8>>()
  first = queue_reply(edit queue, List.filled(5000, u8('a')))
  second = queue_reply(edit queue, List.filled(9000, u8('b')))
  _ = queue_reply(edit queue, List.filled(2000, u8('c')))

  queue.write(16, slices => slow_write(slices))
  Console.print("canceled the first reply: {queue.cancel(first)}")
  Console.print("canceled the second reply: {queue.cancel(second)}")
  recycle(edit queue, edit pool)

  while not queue.is_empty() {
    queue.write(16, slices => slow_write(slices))
    recycle(edit queue, edit pool)
  }
}
