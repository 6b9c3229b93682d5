// Stalls a real loopback socket, gives up on what's waiting, and hangs up as README.md says to.
import error
import gather { MessageId }
import net { Conn }
import random
import tasks
import ../demo/connection { connect_to_self, hang_up, read_to_end, write_some }
import ./support { Bodies, check }

const goodbye = "."

fn update(tag: Int, size: Size) -> List<u8> {
  List.filled_by(size, at => u8.wrap(tag >> (at % 4 * 8)))
}

// Hangs up while the peer reads. It has to get just the updates whose receipts say sent, the
// goodbye and a clean end.
fn check_hanging_up(take queue: Bodies, take conn: Conn, peer: Conn, name: Str) {
  var bodies = take queue
  (_, received) = tasks.limit_waits(
    60s,
    () => tasks.all(
      () => {
        hang_up(edit bodies, conn, goodbye)
        Net.close(conn)
      },
      () => read_to_end(peer) catch _ { panic("{name}: the peer's connection was reset") },
    ),
  )

  var expected = List<u8>()
  for receipt in bodies.close_with_receipts().1 {
    if receipt.outcome is :dropped(_, _) { panic("{name}: an update was left in the queue") }
    if receipt.outcome is :sent { expected.append(update(receipt.tag, receipt.size)) }
  }

  expected.extend(goodbye)
  if received != expected {
    panic("{name}: {expected.size} bytes were sent, and the peer got {received.size}")
  }
}

fn give_up_on_a_stalled_feed(size: Size, is_shed: Bool) {
  (conn, peer) = connect_to_self()
  var queue = Bodies.new(), ids = List<MessageId>()
  for tag in 0..100_000 {
    queue.add_copy(update(tag, size))
    ids.push(queue.finish_tagged(tag))
  }

  while write_some(edit queue, conn) > 0 {}
  if queue.is_empty() { panic("the socket never stalled") }
  if is_shed {
    queue.shed(0)
  } else {
    for id in ids { _ = queue.cancel(id) }
  }

  check_hanging_up(queue, conn, peer, "updates of {size} bytes")
}

// What the peer has done on its own side before it starts to read.
type Peer = is_silent | has_sent | has_ended

// The last write may stop anywhere, and anything may be shed or canceled after it.
fn hang_up_after_any_calls(seed: Int) {
  (conn, peer) = connect_to_self()
  var queue = Bodies.new(), ids = List<MessageId>(), rng = random.new(seed)
  usual_size = [16, 64, 100, 256, 1024, 4096][rng.below(6)]
  is_mixed = rng.below(4) == 0
  backlog = [0, 10_000, 1_000_000, 1_000_000][rng.below(4)]
  while queue.size < backlog {
    queue.add(update(ids.size, if is_mixed { rng.below(2 * usual_size) } else { usual_size }))
    ids.push(queue.finish_tagged(ids.size))
  }

  while write_some(edit queue, conn) > 0 and rng.below(100) > 0 {}
  if rng.below(4) == 0 { queue.add_copy("half built") }
  for _ in 0..rng.below(4) {
    match rng.below(4) {
      0 => queue.shed(0)
      1 => queue.shed(rng.below(20_000))
      2 => for id in ids.last_items(rng.below(2 * ids.size + 1)) { _ = queue.cancel(id) }
      else => _ = write_some(edit queue, conn)
    }
  }

  match Peer.all[rng.below(3)] {
    :is_silent => {}
    :has_sent => peer.add("never read")
    :has_ended => Net.shutdown(peer)
  }

  check_hanging_up(queue, conn, peer, "seed {seed}")
}

fn hang_up_with_a_half_built_message() {
  (conn, peer) = connect_to_self()
  var queue = Bodies.new()
  body = List.filled(600, u8('b'))
  queue.add_copy("abc")
  queue.finish_tagged(1)
  queue.finish_tagged(2)
  queue.add_copy("half")
  queue.add(body)
  (_, received) = tasks.limit_waits(
    60s,
    () => tasks.all(() => hang_up(edit queue, conn, goodbye), () => read_to_end(peer)),
  )

  check(received == "abc.", "the peer gets none of the half-built message")
  (buffers, receipts) = queue.close_with_receipts()
  check(buffers == [body], "its body comes back once")
  outcomes = receipts.map(receipt => (receipt.tag, receipt.outcome))
  check(outcomes == [(1, :sent), (2, :sent)], "the message and the marker are sent")
}

fn time_out_on_a_peer_that_never_ends() {
  (conn, peer) = connect_to_self()
  var queue = Bodies.new()
  tasks.limit_waits(100ms, () => hang_up(edit queue, conn, goodbye)) catch error.Error(e) {
    check(e.cause is :timed_out, "hanging up fails with a timeout")
    return Net.close(peer)
  }

  panic("it hung up, though the peer never ended its side")
}

fn main() {
  hang_up_with_a_half_built_message()
  time_out_on_a_peer_that_never_ends()
  for seed in 0..300 { hang_up_after_any_calls(seed) }
  for size in [64, 100, 256] {
    for is_shed in [true, false] { give_up_on_a_stalled_feed(size, is_shed) }
  }
}
