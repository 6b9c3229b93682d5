// What a write leaves behind when `send` fails or returns an impossible count.
import gather { BadCount, Options, Queue }
import ./helpers { Reset, all_free, body_of, enqueue, offer, queue_of, statuses, write_accepting }

test "a write that fails, or accepts more than it was offered, sends nothing" {
  var queue = Queue<Text>.new(Options { copy_below: 4 })
  enqueue(edit queue, "abcdef")
  expect queue.write(9, _ => { fail Reset {} }) fails Reset {}
  expect queue.write(9, 2, _ => each(-1, 3)) fails BadCount { available: 2, .. }
  expect offer(edit queue) == ["abcdef"]
}

test "a write only ends the open offer if its count is possible" {
  var queue = Queue<Text>.new()
  enqueue(edit queue, "abc")
  second = enqueue(edit queue, "def")
  expect offer(edit queue, 16) == ["abcdef"]
  expect queue.write(16, _ => { fail Reset {} }) fails Reset {}
  expect not queue.cancel(second)
  expect queue.write(16, 2, _ => 3) fails BadCount { count: 3, available: 2 }
  expect not queue.cancel(second)
  expect queue.write(0, _ => 1) == 0 and queue.write(16, 0, _ => 1) == 0
  expect not queue.cancel(second)
  expect queue.write(16, _ => 1) == 1
  expect queue.advance(1) fails BadCount { count: 1, available: 0 }
  expect queue.cancel(second) and offer(edit queue) == ["bc"]
}

test "write calls the connection once, whatever that returns or if it fails" {
  var queue = Queue<Text>.new(Options { chunk_size: 1 }), calls = 0
  enqueue(edit queue, "abcdefghijklmno")
  _ = offer(edit queue, each(0, 2))

  // Over 12 slices don't fit on the stack. With no answer, the connection fails.
  max_slices = each(3, 13, 99)
  answer: Int? = each(none, -1, 0, 1, 3, 13, 15, 16)
  _ = queue.write(max_slices, _ => {
    calls += 1
    answer else fail Reset {}
  }) catch _ {
    0
  }

  expect calls == 1
}

test "what a failed write was offered can't be canceled, and isn't safe to resend" {
  var (queue, ids) = queue_of(["PAY 100;", "PAY 200;", "PAY 300;"], is_tagged: true)
  expect queue.write(16, 12, _ => { fail Reset {} }) fails Reset {}
  expect queue.size == 24 and statuses(queue, ids) == [:on_offer, :on_offer, :waiting]
  expect not queue.cancel(ids[0]) and not queue.cancel(ids[1])
  (_, receipts) = queue.close_with_receipts()
  expect receipts.map(receipt => (receipt.tag, receipt.outcome))
    == [(1, :dropped(0, 8)), (2, :dropped(0, 4)), (3, :dropped(0, 0))]
}

test "after an impossible count, shedding passes over the offer, and a later count ends it" {
  var (queue, ids) = queue_of(["aaa", "bbb", "ccc"], is_tagged: true)
  expect queue.write(16, 4, _ => -1) fails BadCount { count: -1, available: 4 }
  expect queue.shed(0) == 1 and queue.size == 6
  expect queue.advance(5) fails BadCount { count: 5, available: 4 }
  queue.advance(2)
  expect statuses(queue, ids[..2]) == [:partly_sent, :waiting]
  expect queue.slices(16, slices => concat(slices)) == "abbb"
}

test "the longer of a failed write's offer and an earlier one is the open one" {
  var (queue, ids) = queue_of(["abc", "def", "ghi"], is_tagged: true)
  queue.slices(16, 5, _ => {})
  expect queue.write(16, 2, _ => 3) fails BadCount { count: 3, available: 2 }
  expect queue.advance(6) fails BadCount { count: 6, available: 5 }
  expect queue.status(ids[2]) == :waiting
  expect queue.write(16, 7, _ => { fail Reset {} }) fails Reset {}
  expect queue.status(ids[2]) == :on_offer
  expect queue.advance(8) fails BadCount { count: 8, available: 7 }
  expect queue.write(16, _ => 0) == 0
  expect statuses(queue, ids) == [:waiting, :waiting, :waiting]
}

test "a failed write keeps its body until the offer is given up, and an empty one opens none" {
  var queue = Queue<Text>.new()
  queue.add(body_of("b"))
  id = queue.finish()
  expect queue.write(0, _ => { fail Reset {} }) == 0 and queue.status(id) == :waiting
  expect queue.write(16, _ => { fail Reset {} }) fails Reset {}
  expect not queue.cancel(id) and queue.next_free() is none
  queue.advance(0)
  expect queue.cancel(id)
  expect queue.next_free() == body_of("b")
  expect queue.next_free() is none
}

test "a failed write's offer starts where the last write stopped, and a shed passes over it" {
  var (queue, ids) = queue_of(["abcdef", "gh", "", "ij"], is_tagged: true)
  write_accepting(edit queue, 2)
  expect queue.write(16, 5, _ => { fail Reset {} }) fails Reset {}
  expect statuses(queue, ids[..2]) == [:partly_sent, :on_offer]
  expect queue.shed(0) == 1 and queue.size == 6
  (_, receipts) = queue.close_with_receipts()
  expect receipts.map(receipt => (receipt.tag, receipt.outcome))
    == [(4, :canceled), (1, :dropped(2, 4)), (2, :dropped(0, 1)), (3, :dropped(0, 0))]
}

test "a failed write leaves all of its offer open, even one that doesn't fit on the stack" {
  var queue = Queue<Text>.new()
  ids = List.filled_by(20, _ => {
    queue.add(body_of("b"))
    queue.finish()
  })

  expect queue.write(13, _ => { fail Reset {} }) fails Reset {}
  expect statuses(queue, ids[12..14]) == [:on_offer, :waiting]
  expect queue.advance(7801) fails BadCount { count: 7801, available: 7800 }
  queue.advance(7800)
  expect all_free(edit queue).size == 13 and queue.size == 4200
}
