// Sends replies through a real loopback socket, whose buffer fills and cuts the writes short.
import gather { Queue }
import random
import ../demo/connection { connect_to_self }

fn main() {
  (server, client) = connect_to_self()
  var queue = Queue<List<u8>>.new(), expected = List<u8>(), rng = random.new(1)
  replies = 400
  for n in 0..replies {
    header = "reply {n}:"
    body = List.filled_by(rng.below(if n % 2 == 0 { 600 } else { 400_000 }), at => u8.wrap(at + n))
    if n % 5 != 0 { expected.append(concat([header, body])) }
    queue.add_copy(header)
    queue.add(take body)
    id = queue.finish()
    if n % 5 == 0 and not queue.cancel(id) { panic("an unsent reply wasn't canceled") }
  }

  var received = List<u8>(), short_writes = 0, returned = 0
  while received.size < expected.size {
    accepted = queue.write(1, slices => {
      :sent(count) = Net.write_some(server, slices[0]) else panic("the socket closed")
      short_writes += Int(count < slices[0].size)
      count
    })

    while queue.next_free() is not none { returned += 1 }
    if accepted == 0 and Net.read(client, edit received, 1 << 18) is not :ok(_) {
      panic("can't read")
    }
  }

  if received != expected or not queue.is_empty() { panic("the wrong bytes arrived") }
  if returned != replies { panic("{returned} of {replies} buffers came back") }
  if short_writes == 0 { panic("no write was cut short") }
}
