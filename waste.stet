// How much memory a backlog's holes tie up, which decides when they're closed. Closing them joins
// slices, so a change to these sums changes where slices are cut.

import ./backlog { Backlog }
import ./chunks { slack }
import ./gather { Buffer }
import ./stream { Span }

// About how many bytes it takes to keep track of a message or a loan.
const record_size = 32

// The queue's own memory for some part of a backlog. A loan's buffer is the caller's.
inline fn cost(copied_bytes: Int, loans: Int, messages: Int) -> Int {
  copied_bytes + record_size * (loans + messages)
}

// At least the cost of the holes. It starts again from 0 when a cancel closes them, or moves the
// front past the last one.
//
// A write never lowers it, even one that drains the queue, so writes do none of this bookkeeping.
// Counting too much only closes the next holes sooner, and the cancels that were counted have paid
// for that work.
pub type Waste { bytes: Int = 0 }

internal fn Waste.zero() -> Waste { Waste {} }

// Counts a message that was canceled.
internal inline fn Waste.add(edit self, message: Span) {
  @bytes += cost(
    message.end.copied - message.start.copied,
    message.end.loans - message.start.loans,
    1,
  )
}

// Whether it's over half of a backlog's cost. Waiting for that keeps a cancel's average time low.
// Messages that it's too late to cancel aren't counted in that cost.
internal inline fn Waste.is_worth_closing<B: Buffer>(self, backlog: Backlog<B>) -> Bool {
  stream = backlog.stream
  if @bytes <= min(stream.chunks.chunk_size, slack) { return false }
  stream_cost = cost(stream.chunks.held(), stream.loans.end() - stream.front.loans, 0)
  if stream_cost >= 2 * @bytes { return false }

  // Counting the messages would take a search. So this works out how many would bring the whole
  // cost to twice the waste, and asks whether there are that many.
  enough_messages = (2 * @bytes - stream_cost).ceil_div(record_size)
  not backlog.messages.has_at_least(enough_messages, backlog.unsent_rank())
}
