// Why `shed` can search for the next message, where the model tries each one.

part of model

internal proof fn shed_skips<B: Buffer>(start: Shedding<B>, limit: Int, from: Int, to: Int) {
  spec done = start.shed(limit, from)

  require 0 <= from <= to
  require done.queue.waiting.size <= limit or every id in from..to { not done.queue.can_cancel(id) }
  decreases to

  claim identical(start.shed(limit, to), done)

  if from < to { shed_skips(start, limit, from, to - 1) }
}
