// Runs tagged messages through the built queue at real sizes, and watches its memory and time.
import gather { MessageId, Receipt }
import random
import ./support { Bodies, check, mebibyte, memory_of, peak_memory }

fn check_small(queue: Bodies) {
  size = memory_of(queue)
  check(size < mebibyte and peak_memory() < 32 * mebibyte, "collected receipts don't hold memory")
}

fn stalled_queue() -> (Bodies, MessageId) {
  var queue = Bodies.new()
  queue.add_copy("stalled")
  id = queue.finish()
  queue.write(16, _ => 1)
  (queue, id)
}

fn replace_updates_while_stalled() {
  var (queue, stalled) = stalled_queue()
  update = List.filled(100, u8('u'))
  queue.add_copy(update)
  first = queue.finish_tagged(1)
  var last = first
  for round in 2..=5_000_000 {
    queue.add_copy(update)
    id = replace(edit last, queue.finish_tagged(round))
    check(queue.cancel(id), "an unsent update can be canceled")
    expected = Receipt { id, tag: round - 1, size: 100, outcome: :canceled }
    check(queue.next_receipt() == expected, "a cancel gives its receipt")
    check(queue.next_receipt() is none, "a cancel gives one receipt")
    if round % 101 == 0 { check_small(queue) }
  }

  statuses = [stalled, first, last].map(id => queue.status(id))
  check(statuses == [:partly_sent, :over, :waiting], "old and new messages can be asked about")
}

// Some message is always waiting, and some receipt is always uncollected.
fn lag_behind() {
  var queue = Bodies.new()
  update = List.filled(100, u8('u'))
  queue.finish_tagged(-1)
  queue.add_copy("lag")
  for round in 0..2_500_000 {
    queue.add_copy(update)
    queue.finish_tagged(2 * round)
    queue.finish_tagged(2 * round + 1)
    queue.write(16, _ => update.size)
    if round > 0 {
      for tag in 2 * round - 3..2 * round - 1 {
        check(queue.next_receipt()?.tag == tag, "receipts come in order")
      }
    }

    if round % 101 == 0 { check_small(queue) }
  }
}

// One update in a thousand outlives its neighbors, and mustn't hold on to their memory.
fn leave_a_few_behind() {
  var (queue, _) = stalled_queue()
  for _ in 0..2000 {
    ids = List.filled_by(1000, tag => {
      queue.add_copy("u")
      queue.finish_tagged(tag)
    })

    for id in ids[1..] { check(queue.cancel(id), "an unsent update can be canceled") }
    while queue.next_receipt() is not none {}
    check_small(queue)
  }
}

// If a write, a cancel or a question walked through this backlog, it would take hours.
fn work_on_a_long_backlog() {
  var queue = Bodies.new(), rng = random.new(1)
  ids = List.filled_by(2_000_000, n => {
    if n % 10 != 9 { queue.add_copy(u32(n).le_bytes()) }
    queue.finish_tagged(n)
  })

  var peer = List<u8>()
  for _ in 0..1_000_000 {
    id = ids[rng.below(ids.size)]
    is_waiting = queue.status(id) == :waiting
    check(queue.cancel(id) == is_waiting, "just a waiting message can be canceled")
    queue.write(16, 3, slices => {
      peer.push(slices[0][0])
      1
    })
  }

  sent = peer.size
  peer.extend(queue.slices(1_000_000, 1_000_001, slices => concat(slices)))
  (_, receipts) = queue.close_with_receipts()
  var expected = List<u8>(), expected_sent = 0
  for n, receipt in receipts.sorted_by(receipt => receipt.tag) {
    check(receipt.id == ids[n], "each message has one receipt")
    (gone, on_offer) = match receipt.outcome {
      :sent => (receipt.size, 0)
      :canceled => (0, 0)
      :dropped(some_sent, some_offered) => (some_sent, some_offered)
    }

    expected.extend(u32(n).le_bytes()[..gone + on_offer])
    expected_sent += gone
  }

  check(receipts.size == ids.size, "each message has a receipt")
  check(peer == expected and sent == expected_sent, "the receipts say just what the peer has")
}

// The peak only rises, so the long backlog comes last.
fn main() {
  replace_updates_while_stalled()
  lag_behind()
  leave_a_few_behind()
  work_on_a_long_backlog()
}
