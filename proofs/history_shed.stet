// The inductions behind `keeps_the_limit`.

part of history

proof fn sheds_by_canceling<B: Buffer>(calls: [Call<B>], limit: Int, end: Int) {
  spec before = history_of(calls)
  spec start = Shedding { queue: before.queue, ledger: before.ledger }
  spec shed = start.shed(limit, end)
  spec now = history_of(calls + cancels<B>(shed.ids))

  decreases end

  claim identical(now.queue, shed.queue) and now.ledger == shed.ledger
  claim now.canceled == before.canceled + shed.ids

  if end > 0 {
    sheds_by_canceling(calls, limit, end - 1)
    earlier = start.shed(limit, end - 1).ids
    if shed.ids != earlier {
      prove identical(
        calls + cancels<B>(shed.ids),
        calls + cancels<B>(earlier) + [Call<B>.cancel(end - 1)],
      )
      one_more_call(calls + cancels<B>(earlier), Call<B>.cancel(end - 1))
    }
  }
}

proof fn one_more_call<B: Buffer>(calls: [Call<B>], call: Call<B>) {
  claim identical(history_of(calls + [call]), history_of(calls).then(call))
}

proof fn sheds_whole_messages<B: Buffer>(start: Shedding<B>, limit: Int, end: Int) {
  spec shed = start.shed(limit, end)

  require start.ids.size == 0
  decreases end

  claim is_rising(shed.ids) and every id in shed.ids { id < end and start.queue.can_cancel(id) }
  claim identical(
    shed.queue.waiting,
    start.queue.waiting.filter(cell => not shed.ids.has(cell.message)),
  )
  claim identical(shed.queue.draft, start.queue.draft) and shed.queue.offered == start.queue.offered

  if end > 0 {
    sheds_whole_messages(start, limit, end - 1)
    leaves_later_messages(start, limit, end - 1, end - 1)
    one_more_canceled(start.queue.waiting, start.shed(limit, end - 1).ids, end - 1)
  }
}

proof fn leaves_later_messages<B: Buffer>(start: Shedding<B>, limit: Int, end: Int, id: Int) {
  require id >= end
  decreases end
  claim start.shed(limit, end).queue.can_cancel(id) == start.queue.can_cancel(id)

  if end > 0 {
    leaves_later_messages(start, limit, end - 1, id)
    cancel_leaves_others(start.shed(limit, end - 1).queue, end - 1, id)
  }
}

proof fn cancel_leaves_others<B: Buffer>(queue: Model<B>, id: Int, other: Int) {
  require other != id
  claim queue.cancel(id).can_cancel(other) == queue.can_cancel(other)

  if queue.can_cancel(id) {
    offer = queue.waiting[..min(max(queue.offered, 0), queue.waiting.size)]
    prove identical(offer.filter(cell => cell.message != id), offer)
  }
}

proof fn sheds_just_enough<B: Buffer>(start: Shedding<B>, limit: Int, end: Int) {
  spec shed = start.shed(limit, end)

  require start.ids.size == 0
  decreases end

  claim every at in 0..shed.ids.size { size_without(start.queue, shed.ids[..at]) > limit }
  claim every kept in 0..end {
    if start.queue.can_cancel(kept) and not shed.ids.has(kept) {
      shed.queue.waiting.size <= limit and every id in shed.ids { id < kept }
    }
  }

  if end > 0 {
    sheds_just_enough(start, limit, end - 1)
    sheds_whole_messages(start, limit, end - 1)
    leaves_later_messages(start, limit, end - 1, end - 1)
  }
}
