// What shedding cancels and what it leaves, with the default options.
import gather { Outcome, Queue }
import sim
import tasks
import ./helpers { all_receipts, enqueue, offer_joined, queue_of, write_accepting }

// The tag, size and outcome of each receipt that can be collected.
fn receipt_summaries(edit queue: Queue<Text>) -> List<(Int, Int, Outcome)> {
  all_receipts(edit queue).map(receipt => (receipt.tag, receipt.size, receipt.outcome))
}

test "a queue within the limit is left as it is, and the limit is for one call only" {
  var queue = Queue<Text>.new()
  expect queue.shed(0) == 0
  for text in ["aaa", "bb", "cccc"] { enqueue(edit queue, text) }
  expect [Int.max_value(), 100, 9].map(limit => queue.shed(limit)) == [0, 0, 0]
  expect queue.shed(8) == 1 and queue.size == 6
  enqueue(edit queue, "ddd")
  expect offer_joined(edit queue) == "bbccccddd"
}

test "whole messages are shed, and an empty one isn't counted" {
  var (queue, ids) = queue_of(["a", "", "bbbbb", "cc"])
  expect queue.shed(6) == 2 and queue.size == 2
  for id in [ids[0], ids[2]] { expect queue.status(id) == :over and not queue.cancel(id) }
  expect queue.status(ids[3]) == :waiting
}

test "buffers and receipts arise a message at a time, oldest first" {
  var queue = Queue<Text>.new()
  enqueue(edit queue, "aa", 1)
  queue.add("x".repeat(600))
  queue.finish()
  queue.add_copy("head")
  queue.add("y".repeat(700))
  queue.finish_tagged(2)
  enqueue(edit queue, "cc", 3)
  expect queue.shed(2) == 3
  expect queue.next_free() == "x".repeat(600)
  expect queue.next_free() == "y".repeat(700)
  expect queue.next_free() is none
  expect receipt_summaries(edit queue) == [(1, 2, :canceled), (2, 704, :canceled)]
  write_accepting(edit queue, 2)
  expect receipt_summaries(edit queue) == [(3, 2, :sent)]
}

test "a marker isn't shed, and is sent once the messages before it are" {
  var queue = Queue<Text>.new()
  for at, text in ["aa", "", "bb", "cc", ""] { enqueue(edit queue, text, at + 1) }
  expect queue.shed(2) == 2
  expect receipt_summaries(edit queue) == [(1, 2, :canceled), (2, 0, :sent), (3, 2, :canceled)]
  expect queue.shed(0) == 1
  expect receipt_summaries(edit queue) == [(4, 2, :canceled), (5, 0, :sent)]
}

test "sent, canceled and half-built messages are neither shed nor counted" {
  var (queue, ids) = queue_of(["aa", "bb", "cc", "dd"])
  write_accepting(edit queue, 2)
  expect queue.cancel(ids[2])
  queue.add_copy("x")
  expect queue.shed(4) == 0
  expect queue.shed(0) == 2 and queue.is_empty()
  enqueue(edit queue, "y")
  expect offer_joined(edit queue) == "xy"
}

test "a partly sent message is passed over, and still counts and holds up a marker" {
  var queue = Queue<Text>.new()
  queue.add("a".repeat(each(5, 600)))
  first = queue.finish_tagged(1)
  for at, text in ["bb", "", "cc", "dd"] { enqueue(edit queue, text, at + 2) }
  write_accepting(edit queue, queue.size - 9)
  expect queue.shed(5) == 2 and queue.size == 5
  expect queue.shed(0) == 1 and queue.shed(0) == 0
  expect receipt_summaries(edit queue) == [(2, 2, :canceled), (4, 2, :canceled), (5, 2, :canceled)]
  expect queue.status(first) == :partly_sent and offer_joined(edit queue) == "aaa"
  queue.advance(3)
  expect receipt_summaries(edit queue).map(((tag, _, outcome)) => (tag, outcome))
    == [(1, :sent), (3, :sent)]
}

test "the open offer is passed over and stays open, until it's given up" {
  var (queue, ids) = queue_of(["aa", "bb", "cc", "dd"])
  expect offer_joined(edit queue, 3) == "aab"
  expect queue.shed(6) == 1
  expect ids.map(id => queue.status(id)) == [:on_offer, :on_offer, :over, :waiting]
  expect queue.shed(0) == 1 and queue.size == 4
  (accepted, count, left) = each((0, 2, ""), (1, 1, "a"), (2, 1, ""), (3, 0, "b"))
  queue.advance(accepted)
  expect queue.shed(0) == count and offer_joined(edit queue) == left
}

test "markers wait behind a stalled message, however many updates between them are shed" {
  var (queue, _) = queue_of(["stalled"])
  write_accepting(edit queue, 1)
  for tag in 0..1000 {
    enqueue(edit queue, "update")
    queue.finish_tagged(tag)
    expect queue.shed(6) == 1 and queue.size == 6 and queue.next_receipt() is none
  }

  write_accepting(edit queue, 6)
  expect receipt_summaries(edit queue) == List.filled_by(1000, tag => (tag, 0, Outcome.sent))
}

test "a negative limit panics" {
  sim.allow_panics(1)
  expect tasks.isolated(() => {
    var (queue, _) = queue_of(["a"])
    queue.shed(-1)
  }) fails tasks.StopReport { reason: :panic, .. }
}
