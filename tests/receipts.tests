// What a caller learns of its messages from receipts and `status`, with the default options.
import gather { BadCount, MessageId, Outcome, Queue, Receipt }
import ./helpers { Reset, all_receipts, body_of, enqueue, offer_joined, statuses, write_accepting }

fn receipt(id: MessageId, tag: Int, size: Size, outcome: Outcome) -> Receipt {
  Receipt { id, tag, size, outcome }
}

test "a tagged message gets its receipt with its last byte, and an untagged one gets none" {
  var queue = Queue<Text>.new()
  ids = [enqueue(edit queue, "abc", 1), enqueue(edit queue, "de"), enqueue(edit queue, "fgh", 1)]
  write_accepting(edit queue, 2)
  expect all_receipts(edit queue) == []
    and statuses(queue, ids) == [:partly_sent, :waiting, :waiting]
  write_accepting(edit queue, 5)
  expect all_receipts(edit queue) == [receipt(ids[0], 1, 3, :sent)]
  expect statuses(queue, ids) == [:over, :over, :partly_sent]
  write_accepting(edit queue, 1)
  expect all_receipts(edit queue) == [receipt(ids[2], 1, 3, :sent)]
}

test "neither an offer nor a write that fails gives a receipt, and the body is free with it" {
  var queue = Queue<Text>.new()
  queue.add_copy("head")
  queue.add(body_of("b"))
  id = queue.finish_tagged(-7)
  expect offer_joined(edit queue).size == 604
  expect all_receipts(edit queue) == [] and queue.status(id) == :on_offer
  queue.advance(603)
  expect all_receipts(edit queue) == [] and queue.next_free() is none
  expect queue.status(id) == :partly_sent
  expect queue.write(16, _ => { fail Reset {} }) fails Reset {}
  expect all_receipts(edit queue) == []
  expect queue.write(16, _ => 2) fails BadCount { count: 2, available: 1 }
  expect all_receipts(edit queue) == []
  write_accepting(edit queue, 1)
  expect queue.next_free() == body_of("b")
    and all_receipts(edit queue) == [receipt(id, -7, 604, :sent)]
}

test "receipts are kept in the order that they arose, and a second cancel gives none" {
  var queue = Queue<Text>.new()
  ids = [enqueue(edit queue, "aa", 1), enqueue(edit queue, "bb", 2), enqueue(edit queue, "cc", 3)]
  expect queue.cancel(ids[1]) and not queue.cancel(ids[1])
  write_accepting(edit queue, 4)
  expect all_receipts(edit queue) == [
    receipt(ids[1], 2, 2, :canceled),
    receipt(ids[0], 1, 2, :sent),
    receipt(ids[2], 3, 2, :sent),
  ]
}

test "a marker is sent once nothing is before it, even by an untagged message's cancel" {
  var queue = Queue<Text>.new()
  alone = queue.finish_tagged(9)
  expect all_receipts(edit queue) == [receipt(alone, 9, 0, :sent)]
  (first, untagged) = (enqueue(edit queue, "aa", 1), enqueue(edit queue, "bb"))
  (marker, last) = (queue.finish_tagged(2), enqueue(edit queue, "cc", 3))
  expect queue.size == 6
  expect not queue.cancel(marker) and all_receipts(edit queue) == []
  write_accepting(edit queue, 2)
  expect all_receipts(edit queue) == [receipt(first, 1, 2, :sent)]
  expect queue.cancel(untagged) and all_receipts(edit queue) == [receipt(marker, 2, 0, :sent)]
  expect queue.status(last) == :waiting
}

test "markers keep their order, and follow the receipts of earlier messages" {
  var queue = Queue<Text>.new(), ids = List<MessageId>()
  for at, text in ["aa", "", "", "bb", "", "cc"] { ids.push(enqueue(edit queue, text, at + 1)) }
  expect queue.cancel(ids[0])
  expect all_receipts(edit queue) == [
    receipt(ids[0], 1, 2, :canceled),
    receipt(ids[1], 2, 0, :sent),
    receipt(ids[2], 3, 0, :sent),
  ]
  write_accepting(edit queue, 4)
  expect all_receipts(edit queue)
    == [receipt(ids[3], 4, 2, :sent), receipt(ids[4], 5, 0, :sent), receipt(ids[5], 6, 2, :sent)]
}

test "a tag can be any Int, and a half-built message doesn't hold up a marker" {
  var queue = Queue<Text>.new()
  tag = each(Int.min_value(), 0, Int.max_value())
  ids = [enqueue(edit queue, "a", tag), queue.finish_tagged(tag)]
  queue.add_copy("half")
  write_accepting(edit queue, 1)
  expect all_receipts(edit queue)
    == [receipt(ids[0], tag, 1, :sent), receipt(ids[1], tag, 0, :sent)]
}

test "closing gives the receipts that had arisen, and then says how far each other message got" {
  var queue = Queue<Text>.new(), ids = List<MessageId>()
  for at, text in ["aa", "bbbb", "", "ccc"] { ids.push(enqueue(edit queue, text, at + 1)) }
  queue.add(body_of("b"))
  ids.push(queue.finish_tagged(5))
  queue.add_copy("x")
  write_accepting(edit queue, 3)
  expect offer_joined(edit queue, 4) == "bbbc"
  expect statuses(queue, ids) == [:over, :partly_sent, :over, :on_offer, :waiting]
  (buffers, receipts) = queue.close_with_receipts()
  expect buffers == [body_of("b")]
  expect receipts == [
    receipt(ids[0], 1, 2, :sent),
    receipt(ids[1], 2, 4, :dropped(sent: 1, on_offer: 3)),
    receipt(ids[2], 3, 0, :dropped(sent: 0, on_offer: 0)),
    receipt(ids[3], 4, 3, :dropped(sent: 0, on_offer: 1)),
    receipt(ids[4], 5, 600, :dropped(sent: 0, on_offer: 0)),
  ]
}

test "an offer that was given up isn't counted in a dropped receipt" {
  var queue = Queue<Text>.new()
  ids = [enqueue(edit queue, "abc", 1), enqueue(edit queue, "def", 2)]
  expect offer_joined(edit queue) == "abcdef" and statuses(queue, ids) == [:on_offer, :on_offer]
  queue.advance(0)
  expect statuses(queue, ids) == [:waiting, :waiting]
  (buffers, receipts) = queue.close_with_receipts()
  expect buffers == []
  expect receipts == [receipt(ids[0], 1, 3, :dropped(0, 0)), receipt(ids[1], 2, 3, :dropped(0, 0))]
}

test "a dropped receipt's counts pass over untagged and canceled messages, and split a body" {
  var queue = Queue<Text>.new(), ids = List<MessageId>()
  for tag in 0..4 {
    queue.add_copy("head")
    queue.add(body_of("b"))
    ids.push(if tag == 1 { queue.finish() } else { queue.finish_tagged(tag) })
  }

  expect queue.cancel(ids[2])
  write_accepting(edit queue, 104)
  expect offer_joined(edit queue, 500 + 604 + 14).size == 1118
  (buffers, receipts) = queue.close_with_receipts()
  expect buffers.size == 4
  expect receipts.map(each => each.outcome) == [:canceled, :dropped(104, 500), :dropped(0, 14)]
}
