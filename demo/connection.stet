// Writes a queue to a real socket, and hangs up as README.md says to.
import gather { Buffer, Queue }
import net { Conn }

pub data ConnectionLost {}

// Returns the two ends of a new loopback connection.
pub fn connect_to_self() -> (Conn, Conn) {
  listener = net.listen("127.0.0.1", 0)
  address = Sockets.local_address(listener)?.endpoint() else panic("a listener has an address")
  port = net.Port.of(address.port) else panic("a u16 is a port")
  peer = net.connect("127.0.0.1", port)
  :ok(conn) = Net.accept(listener) else fail ConnectionLost {}
  (conn, peer)
}

// Writes one slice without waiting, and returns how many bytes the socket accepted.
pub fn write_some<B: Buffer>(edit queue: Queue<B>, conn: Conn) -> Int {
  queue.write(1, slices => {
    :sent(count) = Net.write_some(conn, slices[0]) else fail ConnectionLost {}
    count
  })
}

pub fn hang_up<B: Buffer>(edit queue: Queue<B>, conn: Conn) {
  // A marker is sent as soon as the queue is empty.
  while not queue.is_empty() {
    if write_some(edit queue, conn) > 0 { continue }
    :ready(_) = Net.wait_for_any([], [conn.id()]) else fail ConnectionLost {}
  }

  Net.shutdown(conn)
}

// What the peer does. It fails if the connection is reset.
pub fn read_to_end(peer: Conn) -> List<u8> {
  var received = List<u8>()
  while peer.next() is some(bytes) { received.extend(bytes) }
  received
}
