// What the scripts share, with each other and with the tests and benchmarks that weigh a queue.
import bytes
import gather { Buffer, Queue }
import unix

pub type Bodies = Queue<List<u8>>

pub const mebibyte = 1 << 20

pub fn check(holds: Bool, what: Str) {
  if not holds { panic("expected that {what}") }
}

// The most memory that the process has had. It sees a list's spare capacity too, which `memory_of`
// may not.
pub fn peak_memory() -> Int {
  :ok(_, _, peak) = Process.resource_usage() else panic("can't read the peak memory")
  peak
}

// An estimate of the memory that one queue has now.
pub fn memory_of(queue: Bodies) -> Int {
  bytes.memory_size(queue) else panic("a queue can be measured")
}

// Takes an offer of just this many bytes, and advances past it.
pub fn offer_and_advance<B: Buffer>(edit queue: Queue<B>, count: Size) {
  queue.slices(count, count, _ => {})
  queue.advance(count)
}
