// What the tests of a whole queue share.
import gather { Buffer, MessageId, Queue, Receipt, Status }

// What a test's connection fails with.
pub data Reset {}

// A body that's long enough to be borrowed, with the default options.
pub fn body_of(letter: Str) -> Text { letter.repeat(600) }

// Copies the text, and finishes the message.
pub fn enqueue<B: Buffer>(
  edit queue: Queue<B>,
  text: Str,
  tag: Int? = none,
) -> ignorable MessageId {
  queue.add_copy(text)
  if tag is some(given) { queue.finish_tagged(given) } else { queue.finish() }
}

// A new queue with a message for each text. If they're tagged, it's with 1, 2 and so on.
pub fn queue_of(texts: [Str], is_tagged: Bool = false) -> (Queue<Text>, List<MessageId>) {
  var queue = Queue<Text>.new(), ids = List<MessageId>()
  for at, text in texts {
    ids.push(enqueue(edit queue, text, if is_tagged { at + 1 } else { none }))
  }

  (queue, ids)
}

// Opens an offer, and returns its slices.
pub fn offer<B: Buffer>(
  edit queue: Queue<B>,
  max_slices: Size = 99,
  max_bytes: Size? = none,
) -> List<Text> {
  queue.slices(max_slices, max_bytes, slices => slices.map(slice => slice.utf8_lossy()))
}

// The same, for a test that doesn't care where the slices are cut.
pub fn offer_joined<B: Buffer>(edit queue: Queue<B>, max_bytes: Size? = none) -> Text {
  offer(edit queue, 16, max_bytes).join("")
}

// Makes one write, of which the connection accepts this many bytes.
pub fn write_accepting<B: Buffer>(edit queue: Queue<B>, count: Int) {
  expect queue.write(16, _ => count) == count
}

pub fn statuses<B: Buffer>(queue: Queue<B>, ids: [MessageId]) -> List<Status> {
  ids.map(id => queue.status(id))
}

pub fn all_free<B: Buffer>(edit queue: Queue<B>) -> List<B> {
  var buffers = List<B>()
  while queue.next_free() is some(buffer) { buffers.push(buffer) }
  buffers
}

pub fn all_receipts<B: Buffer>(edit queue: Queue<B>) -> List<Receipt> {
  var receipts = List<Receipt>()
  while queue.next_receipt() is some(receipt) { receipts.push(receipt) }
  receipts
}
