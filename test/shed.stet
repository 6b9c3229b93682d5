// Sheds a live feed on the built queue at real sizes, and watches its memory and time.
import ./support { Bodies, check, mebibyte, memory_of, peak_memory }

const update_size = 100
const rounds = 5_000_000

// What's ahead of the feed, and can't be shed.
type Stall = nothing | partly_sent | on_offer

fn check_small(queue: Bodies) {
  size = memory_of(queue)
  check(size < 8 * mebibyte and peak_memory() < 32 * mebibyte, "shed updates don't hold memory")
}

fn update(round: Int) -> [u8; update_size] {
  var bytes = [u8('u'); update_size]
  bytes[..4].copy_from(u32(round).le_bytes())
  bytes
}

fn drain(edit queue: Bodies) -> List<u8> {
  var peer = List<u8>()
  while not queue.is_empty() {
    queue.write(16, slices => {
      peer.extend(concat(slices))
      slices.sum(slice => slice.size)
    })
  }

  peer
}

// Sheds after every update, to a limit that has room for this many.
fn time_to_feed(kept_updates: Int, stall: Stall) -> Duration {
  var queue = Bodies.new()
  if stall is not :nothing {
    queue.add_copy("stalled")
    queue.finish()
    queue.slices(1, _ => {})
    if stall is :partly_sent { queue.advance(1) }
  }

  var expected = copy "stalled".bytes.last_items(queue.size)
  limit = queue.size + kept_updates * update_size
  start = Clock.monotonic()
  for round in 1..=rounds {
    queue.add_copy(update(round))
    queue.finish()
    check(queue.shed(limit) == Int(round > kept_updates), "a full queue sheds one update for each")
    if round % 101 == 0 { check_small(queue) }
  }

  for round in rounds - kept_updates + 1..=rounds { expected.extend(update(round)) }
  check(drain(edit queue) == expected, "the peer gets just the last updates, in order")
  Clock.monotonic() - start
}

// The oldest update that can be shed is behind a million messages on offer, and then a growing
// hole. If a shed walked through either, or through the markers, it would take hours.
fn shed_behind_a_long_offer() {
  var queue = Bodies.new()
  for tag in 0..1_000_000 {
    queue.add_copy("o")
    queue.finish()
    queue.finish_tagged(-1 - tag)
  }

  queue.slices(1_000_000, _ => {})
  for tag in 0..2_000_000 {
    queue.add_copy("u")
    id = queue.finish_tagged(tag)
    check(queue.shed(0) == 1 and queue.shed(0) == 0, "just the update can be shed")
    check(queue.next_receipt()?.id == id and queue.next_receipt() is none, "it gets one receipt")
  }

  check(drain(edit queue) == List.filled(1_000_000, u8('o')), "the peer gets just the offer")
}

fn shed_a_long_backlog_at_once() {
  var queue = Bodies.new()
  ids = List.filled_by(rounds, round => {
    queue.add_copy(u32(round).le_bytes())
    queue.finish()
  })

  for at in 0..rounds by 2 {
    check(queue.cancel(ids[at]), "an unsent update can be canceled")
  }

  check(queue.shed(7) == rounds / 2 - 1, "only the updates that were waiting are counted")
  check(drain(edit queue) == u32(rounds - 1).le_bytes(), "the peer gets just the last update")
}

// The peak only rises, so the long backlogs come last.
fn main() {
  // If a shed walked through the updates that stay, a long feed would take far longer.
  usual = time_to_feed(10, :nothing)
  for stall in Stall.all {
    taken = time_to_feed(10_000, stall)
    check(taken < usual * 20 + 1s, "a long feed takes about {usual}, not {taken}")
  }

  shed_behind_a_long_offer()
  shed_a_long_backlog_at_once()
}
