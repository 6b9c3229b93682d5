// Finds the slowest single `shed` or `cancel` in a feed of 100-byte updates, which averages hide.
import gather { MessageId, Queue }

const update = [u8('u'); 100]
const rounds = 5_000_000

type Feed =
  | plain
  | tagged
  | behind_partly_sent
  | behind_offer
  // Every other update is canceled as it's queued.
  | half_canceled
  // Behind a partly sent message, the oldest update is canceled before `shed` can.
  | all_canceled

fn time_feed(feed: Feed, kept: Int) {
  var queue = Queue<Text>.new(), ids = Deque<MessageId>(), slowest = 0s
  if feed is :behind_partly_sent | :behind_offer | :all_canceled {
    queue.add_copy("stalled")
    queue.finish()
    if feed is :behind_offer {
      queue.slices(1, _ => {})
    } else {
      queue.write(1, _ => 1)
    }
  }

  limit = queue.size + kept * update.size
  for round in 0..rounds {
    queue.add_copy(update)
    id = if feed is :tagged { queue.finish_tagged(round) } else { queue.finish() }
    if feed is :all_canceled { ids.push_back(id) }

    start = Clock.monotonic()
    if feed is :half_canceled and round % 2 == 1 { _ = queue.cancel(id) }
    if ids.size > kept and ids.pop_front() is some(oldest) { _ = queue.cancel(oldest) }
    queue.shed(limit)
    slowest = max(slowest, Clock.monotonic() - start)
    while queue.next_receipt() is not none {}
  }

  start = Clock.monotonic()
  queue.shed(0)
  Console.print(
    "{feed}, {kept} kept: at worst {slowest}, and {Clock.monotonic() - start} to shed all"
  )
}

fn main() {
  for kept in [10_000, 1_000_000] {
    for feed in Feed.all { time_feed(feed, kept) }
  }
}
