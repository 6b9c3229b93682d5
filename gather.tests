import ./test/support { offer_and_advance }
import ./tests/helpers {
  Reset, all_free, all_receipts, body_of, enqueue, offer, statuses, write_accepting,
}

// All that's waiting, for a test that mustn't open an offer or end one by looking.
pub fn peek<B: Buffer>(queue: Queue<B>) -> List<List<u8>> {
  Offer.new(queue.backlog, queue.size, queue.size).slices().map(slice => slice.list())
}

// Buffers of four bytes or more are borrowed.
fn small_queue() -> Queue<Text> { Queue<Text>.new(Options { copy_below: 4 }) }

test "short pieces go out as one slice, even from several messages" {
  var queue = Queue<Text>.new()
  queue.add_copy("a: ")
  enqueue(edit queue, "1;")
  enqueue(edit queue, "b: 2;")
  expect offer(edit queue) == ["a: 1;b: 2;"] and queue.size == 10
}

test "a write resumes where the last one stopped" {
  var queue = Queue<Text>.new(Options { chunk_size: 4 })
  enqueue(edit queue, "abcdefghij")
  queue.advance(0)
  expect offer(edit queue) == ["abcd", "efgh", "ij"]
  queue.advance(5)
  expect offer(edit queue) == ["fgh", "ij"]
  queue.advance(5)
  expect queue.is_empty() and offer(edit queue).is_empty()
}

test "an offer keeps to both limits" {
  var queue = Queue<Text>.new(Options { chunk_size: 4 })
  enqueue(edit queue, "abcdefghij")
  expect offer(edit queue, 2) == ["abcd", "efgh"] and offer(edit queue, 2, 5) == ["abcd", "e"]
  expect offer(edit queue, 0).is_empty() and offer(edit queue, 2, 0).is_empty()
}

test "a message isn't offered until it's finished" {
  var queue = Queue<Text>.new()
  enqueue(edit queue, "one")
  queue.add_copy("tw")
  expect offer(edit queue) == ["one"]
  offer_and_advance(edit queue, 3)
  expect queue.is_empty()
  enqueue(edit queue, "o")
  expect offer(edit queue) == ["two"]
}

test "a half-built message is joined to the next, unless it's finished and canceled" {
  var queue = Queue<Text>.new()
  queue.add_copy("PRICE gold ")
  id = enqueue(edit queue, "PRICE tin 5;", 1)
  expect offer(edit queue) == ["PRICE gold PRICE tin 5;"]
  queue.advance(23)
  expect all_receipts(edit queue) == [Receipt { id, tag: 1, size: 23, outcome: :sent }]

  queue.add_copy("PRICE gold ")
  queue.add(body_of("b"))
  expect queue.cancel(queue.finish())
  expect all_free(edit queue) == [body_of("b")] and all_receipts(edit queue) == []
  enqueue(edit queue, "PRICE tin 5;")
  expect offer(edit queue) == ["PRICE tin 5;"]
}

test "an impossible count is refused, and changes nothing" {
  var queue = Queue<Text>.new()
  enqueue(edit queue, "abc")
  queue.add_copy("unfinished")
  expect offer(edit queue) == ["abc"]
  count = each(Int.min_value(), -1, 4, Int.max_value())
  expect queue.advance(count) fails BadCount { available: 3, .. }
  expect offer(edit queue) == ["abc"]
}

expect "{BadCount { count: 4, available: 3 }}" == "a write can't have accepted 4 of 3 bytes"

test "a buffer is copied below the limit, and borrowed from it on" {
  var queue = small_queue()
  for piece in ["<", "abc", "", "ABCD", "EFGHI", ">"] { queue.add(piece) }
  queue.finish()
  expect offer(edit queue) == ["<abc", "ABCD", "EFGHI", ">"]
    and queue.backlog.stream.chunks.end() == 5
  expect all_free(edit queue) == ["<", "abc", "", ">"]
}

test "with the default options, 512 bytes are borrowed and a chunk has 16 KiB" {
  var queue = Queue<Text>.new()
  queue.add("a".repeat(511))
  queue.add("b".repeat(512))
  queue.add_copy("c".repeat(20_000))
  queue.finish()
  expect offer(edit queue).map(slice => slice.size) == [511, 512, 15_873, 4127]
  expect all_free(edit queue) == ["a".repeat(511)]
}

test "a borrowed buffer is free after its last byte, and only once" {
  var queue = small_queue()
  queue.add_copy("<")
  queue.add("BODY")
  enqueue(edit queue, ">")
  offer_and_advance(edit queue, 4)
  expect offer(edit queue) == ["Y", ">"] and queue.next_free() is none
  offer_and_advance(edit queue, 1)
  expect offer(edit queue) == [">"] and all_free(edit queue) == ["BODY"]
  offer_and_advance(edit queue, 1)
  expect queue.next_free() is none
}

test "two queues send one Frozen buffer, each at its own pace" {
  page: Frozen<List<u8>> = Frozen.of(copy "PAGE".bytes)
  var fast = Queue<Frozen<List<u8>>>.new(Options { copy_below: 1 })
  var slow = Queue<Frozen<List<u8>>>.new(Options { copy_below: 1 })
  fast.add(page)
  fast.finish()
  slow.add(page)
  slow.finish()
  offer_and_advance(edit fast, 4)
  offer_and_advance(edit slow, 1)
  expect all_free(edit fast) == [page] and slow.next_free() is none and offer(edit slow) == ["AGE"]
}

test "a buffer that's added twice comes back after each time that it's sent" {
  body = Frozen.of(body_of("b"))
  var queue = Queue<Frozen<Text>>.new()
  queue.add(body)
  queue.add(body)
  queue.finish()
  expect all_free(edit queue) == []
  for (count, returned) in [(599, 0), (1, 1), (599, 0), (1, 1)] {
    write_accepting(edit queue, count)
    expect all_free(edit queue) == List.filled(returned, body)
  }

  expect queue.close() == []
}

data View { bytes: [u8] }

View is Buffer {
  fn contents(self) -> [u8] { @bytes }
}

test "a buffer can be a view of bytes that outlive the queue" {
  file: Text = "0123456789"
  var queue = Queue<View>.new(Options { copy_below: 1 })
  queue.add(View { bytes: file.bytes[2..6] })
  queue.finish()
  expect offer(edit queue) == ["2345"]
}

test "a canceled message is left out, even from the middle of a chunk" {
  var queue = Queue<Text>.new()
  ids = ["one ", "two ", "three"].map(text => enqueue(edit queue, text))
  expect queue.cancel(ids[1])
  expect offer(edit queue) == ["one ", "three"] and queue.size == 9
  expect not queue.cancel(ids[1])
  offer_and_advance(edit queue, 5)
  expect offer(edit queue) == ["hree"]
}

test "one sent byte makes it too late to cancel, whether it was copied or borrowed" {
  var queue = small_queue()
  enqueue(edit queue, "x")
  piece = each("abc", "BODY")
  queue.add(piece)
  id = queue.finish()
  sent = each(0, 1)
  offer_and_advance(edit queue, 1 + sent)
  expect queue.cancel(id) == (sent == 0)
  expect offer(edit queue).join("") == if sent == 0 { "" } else { piece[1..] }
}

test "canceling frees a message's buffers at once, and not again later" {
  var queue = small_queue()
  queue.add("FIRST")
  queue.finish()
  queue.add("SECOND")
  queue.add("THIRD")
  expect queue.cancel(queue.finish())
  expect all_free(edit queue) == ["SECOND", "THIRD"]
  enqueue(edit queue, "!")
  offer_and_advance(edit queue, 6)
  expect all_free(edit queue) == ["FIRST"] and queue.is_empty()
}

test "buffers come back in the order that they became free, however that happened" {
  var queue = small_queue()
  ids = ["SENT", "LATER", "LAST", "CANCELED"].map(text => {
    queue.add(text)
    queue.finish()
  })

  offer_and_advance(edit queue, 4)
  queue.add("a")
  offer_and_advance(edit queue, 5)
  expect queue.cancel(ids[3])
  offer_and_advance(edit queue, 4)
  expect all_free(edit queue) == ["SENT", "a", "LATER", "CANCELED", "LAST"]
}

test "an old id, or an empty message's, cancels nothing" {
  var queue = small_queue()
  sent = enqueue(edit queue, "a")
  offer_and_advance(edit queue, 1)
  empty = queue.finish()
  enqueue(edit queue, "b")
  expect not queue.cancel(sent) and not queue.cancel(empty) and offer(edit queue) == ["b"]
}

test "holes that a write has passed still count toward closing the next ones" {
  var queue = Queue<Text>.new(Options { chunk_size: 100 })
  had_a_hole = each(false, true)
  enqueue(edit queue, "x".repeat(500))
  if had_a_hole { expect queue.cancel(enqueue(edit queue, "y".repeat(300))) }
  write_accepting(edit queue, 500)
  ids = ["a", "b", "c"].map(text => enqueue(edit queue, text))
  expect queue.cancel(ids[1])
  expect offer(edit queue).join("|") == if had_a_hole { "ac" } else { "a|c" }
}

test "a stalled connection's memory doesn't grow as its updates are replaced" {
  var queue = Queue<Text>.new(Options { copy_below: 4, chunk_size: 256 })
  queue.add("STALLED")
  queue.finish()
  offer_and_advance(edit queue, 2)
  var latest = [enqueue(edit queue, "a"), enqueue(edit queue, "b")]
  for round in 0..2000 {
    // The new update is still a draft when the old one is canceled.
    queue.add_copy("<{round}>")
    queue.add("BODY")
    expect queue.cancel(latest[round % 2])
    latest[round % 2] = queue.finish()
    expect all_free(edit queue).size == Int(round >= 2)
    expect queue.backlog.stream.chunks.held() < 100
      and queue.backlog.messages.held() < 10
      and queue.backlog.stream.loans.held.size < 10
  }

  expect offer(edit queue) == ["ALLED", "<1998>", "BODY", "<1999>", "BODY"]
}

test "memory doesn't grow with what's been sent, even if the queue never empties" {
  var queue = Queue<Text>.new(Options { copy_below: 4, chunk_size: 16 })
  enqueue(edit queue, "lag")
  for _ in 0..2000 {
    queue.add("BODY")
    enqueue(edit queue, "tail")
    offer_and_advance(edit queue, 8)
    expect all_free(edit queue).size == 1
    expect queue.backlog.stream.chunks.held() < 20
      and queue.backlog.messages.held() <= 16
      and queue.backlog.stream.loans.held.is_empty()
  }
}

test "write advances by what the connection accepted" {
  var queue = small_queue(), wire = List<u8>()
  queue.add_copy("<")
  queue.add("BODY")
  enqueue(edit queue, ">")
  accepted = queue.write(2, slices => {
    wire.extend(concat(slices)[..3])
    3
  })

  expect accepted == 3 and wire == "<BO" and offer(edit queue) == ["DY", ">"]
}

test "write offers what slices does, whether that fits on the stack or not" {
  var queue = Queue<Text>.new(Options { chunk_size: 1 })
  enqueue(edit queue, "abcdefghijklmno")
  max_slices = each(0, 11, 12, 13, 99)
  max_bytes = each(0, 11, 12, 13, 99)
  expected = offer(edit queue, max_slices, max_bytes)
  accepted = queue.write(max_slices, max_bytes, slices => {
    expect not slices.is_empty() and slices.map(slice => slice.utf8_lossy()) == expected
    slices.size
  })

  expect accepted == expected.size
}

test "write doesn't call the connection with nothing" {
  var queue = small_queue()
  expect queue.write(9, _ => { fail Reset {} }) == 0
}

test "closing returns the buffers that are free, partly sent, waiting or in the draft" {
  var queue = small_queue()
  ids = ["SENT", "PARTLY", "CANCELED", "WAITING"].map(text => {
    queue.add(text)
    queue.finish()
  })

  queue.add("DRAFT")
  offer_and_advance(edit queue, 5)
  expect queue.cancel(ids[2])
  expect queue.close() == ["SENT", "CANCELED", "PARTLY", "WAITING", "DRAFT"]
}

test "slices passes on what its closure returns or fails with, even if there's nothing to offer" {
  var queue = small_queue()
  expect queue.slices(9, slices => slices.size) == 0
  enqueue(edit queue, "abc")
  expect queue.slices(9, slices => slices[0].size) == 3
  expect queue.slices(9, _ => { fail Reset {} }) fails Reset {}
}

test "a message can't be canceled while it's in the open offer" {
  var queue = Queue<Text>.new()
  (first, second) = (enqueue(edit queue, "first"), enqueue(edit queue, "SECOND"))
  expect offer(edit queue, 16) == ["firstSECOND"]
  expect not queue.cancel(first) and not queue.cancel(second) and queue.size == 11
  queue.advance(2)
  expect not queue.cancel(first) and queue.cancel(second)
  expect offer(edit queue) == ["rst"]
}

test "the longest offer is the open one, and a message beyond it can be canceled" {
  var queue = Queue<Text>.new()
  ids = ["aaa", "bbb", "ccc"].map(text => enqueue(edit queue, text))
  expect offer(edit queue, 16, 3) == ["aaa"] and queue.cancel(ids[1])
  expect offer(edit queue, 16, 4).join("") == "aaac" and offer(edit queue, 16, 1) == ["a"]
  expect not queue.cancel(ids[2])
  queue.advance(4)
  expect offer(edit queue) == ["cc"]
}

test "an offer that's given up lets its messages be canceled again" {
  var queue = Queue<Text>.new()
  queue.add(body_of("b"))
  id = queue.finish()
  expect offer(edit queue, 16) == [body_of("b")]
  expect not queue.cancel(id) and queue.next_free() is none
  queue.advance(0)
  expect queue.cancel(id) and all_free(edit queue) == [body_of("b")] and queue.size == 0
}

test "closing returns every buffer, even if an offer is open" {
  var queue = Queue<Text>.new()
  ids = ["1", "2"].map(letter => {
    queue.add(body_of(letter))
    queue.finish()
  })

  expect offer(edit queue, 1) == [body_of("1")] and queue.cancel(ids[1])
  expect queue.close() == [body_of("2"), body_of("1")]
}

test "an offer is open even if the closure that was given it fails" {
  var queue = Queue<Text>.new()
  id = enqueue(edit queue, "abc")
  expect queue.slices(9, _ => { fail Reset {} }) fails Reset {}
  expect not queue.cancel(id)
}

test "advance refuses a count that's beyond the offer, and leaves the offer open" {
  var queue = Queue<Text>.new()
  queue.add_copy("head")
  queue.add(body_of("b"))
  queue.finish()
  enqueue(edit queue, "next")
  expect offer(edit queue, 1) == ["head"]
  expect queue.advance(604) fails BadCount { count: 604, available: 4 }
  expect queue.advance(5) fails BadCount { count: 5, available: 4 }
  expect queue.size == 608 and queue.next_free() is none
  queue.advance(4)
  expect queue.advance(4) fails BadCount { count: 4, available: 0 }
}

test "there's no offer until one is taken, and a new message isn't part of it" {
  var queue = Queue<Text>.new()
  enqueue(edit queue, "abc")
  expect queue.advance(1) fails BadCount { count: 1, available: 0 }
  queue.advance(0)
  expect offer(edit queue, 16) == ["abc"]
  later = enqueue(edit queue, "def")
  expect queue.advance(4) fails BadCount { count: 4, available: 3 }
  expect queue.cancel(later)
  queue.advance(3)
  expect queue.is_empty()
}

test "write doesn't try again when the connection accepts nothing" {
  var queue = Queue<Text>.new(), calls = 0
  enqueue(edit queue, "abc")
  accepted = queue.write(16, _ => {
    calls += 1
    if calls == 1 { 0 } else { 3 }
  })

  expect calls == 1 and accepted == 0 and queue.size == 3
}

test "a message is waiting, on offer, partly sent and then over, whether it's copied or borrowed" {
  var queue = small_queue()
  queue.add(each("abc", "BODY"))
  ids = [queue.finish(), queue.finish(), enqueue(edit queue, "next"), enqueue(edit queue, "last")]
  expect statuses(queue, ids) == [:waiting, :over, :waiting, :waiting]
  _ = offer(edit queue, 9, 1)
  expect statuses(queue, ids) == [:on_offer, :over, :waiting, :waiting]
  queue.advance(1)
  _ = offer(edit queue, 9, 4)
  expect statuses(queue, ids) == [:partly_sent, :over, :on_offer, :waiting]
  expect queue.cancel(ids[3])
  offer_and_advance(edit queue, queue.size - 4)
  expect statuses(queue, ids) == [:over, :over, :waiting, :over]
  offer_and_advance(edit queue, 4)
  expect statuses(queue, ids) == [:over, :over, :over, :over]
}

test "a partly sent message is known after the records before it are trimmed or holes are closed" {
  var queue = Queue<Text>.new(Options { chunk_size: 16 })
  ids = List.filled_by(100, _ => enqueue(edit queue, "ab"))
  offer_and_advance(edit queue, each(21, 161))
  partly_sent = 99 - queue.size / 2
  for id in ids[partly_sent + 2..] {
    expect queue.cancel(id)
    expect statuses(queue, ids[partly_sent - 1..][..3]) == [:over, :partly_sent, :waiting]
  }

  expect queue.backlog.messages.held() < 5
}
