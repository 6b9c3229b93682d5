// Writes a queue to a real socket, and hangs up as README.md says to.
import gather { Buffer, Queue }
import net { Conn }

pub data ConnectionLost {}

// Writes one slice without waiting, and returns how many bytes the socket accepted.
pub fn write_some<B: Buffer>(edit queue: Queue<B>, conn: Conn) -> Int {
  queue.write(1, slices => {
    :sent(count) = Net.write_some(conn, slices[0]) else fail ConnectionLost {}
    count
  })
}

// Sends what's waiting and then `goodbye`, and returns once it's safe to close the connection.
pub fn hang_up<B: Buffer>(edit queue: Queue<B>, conn: Conn, goodbye: [u8]) {
  require not goodbye.is_empty()

  _ = queue.cancel(queue.finish())  // This drops a half-built message, if there is one.
  queue.add_copy(goodbye)
  queue.finish()
  while not queue.is_empty() {
    if write_some(edit queue, conn) > 0 { continue }
    :ready(_) = Net.wait_for_any([], [conn.id()]) else fail ConnectionLost {}
  }

  Net.shutdown(conn)
  while conn.next() is not none {}
}

// Returns the two ends of a new loopback connection.
pub fn connect_to_self() -> (Conn, Conn) {
  listener = net.listen("127.0.0.1", 0)
  address = Sockets.local_address(listener)?.endpoint() else panic("a listener has an address")
  port = net.Port.of(address.port) else panic("a u16 is a port")
  peer = net.connect("127.0.0.1", port)
  :ok(conn) = Net.accept(listener) else fail ConnectionLost {}
  (conn, peer)
}

// What the peer does: it reads everything, and then ends its own side. It fails on a reset.
pub fn read_to_end(peer: Conn) -> List<u8> {
  var received = List<u8>()
  while peer.next() is some(bytes) { received.extend(bytes) }
  Net.shutdown(peer)
  received
}
