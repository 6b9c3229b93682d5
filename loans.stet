// The buffers that the queue holds, until they're given back. Loans are numbered in the order that
// they're added. One that the front has passed is free where it lies, so a write never moves it.
// The parameter `front_loan` is the number of the first loan that the front hasn't passed.

import ./gather { Buffer }

// A borrowed buffer, which is written once `after_copied` copied bytes have gone before it. The
// buffer is none if its message was canceled.
pub data Loan<B: Buffer> { after_copied: Int, buffer: B? }

pub type Loans<B: Buffer> {
  pub readonly held: Deque<Loan<B>> = Deque(),
  // The number of the first loan that's held.
  pub readonly first: Int = 0,
  // Buffers that became free before any that's in `held` did.
  pub readonly free: Deque<B> = Deque(),
}
  claim @first >= 0

internal fn Loans.new() -> Loans<B> { Loans {} }

// The loans from `front_loan` on.
pub spec fn Loans.lent(self, front_loan: Int) -> [Loan<B>] {
  @held.items()[min(max(front_loan - @first, 0), @held.size)..]
}

// The buffers that `next_free` would return, in order.
pub spec fn Loans.returnable(self, front_loan: Int) -> [B] {
  @free.items() + buffers_of(@held.items()[..min(max(front_loan - @first, 0), @held.size)])
}

pub spec fn buffers_of<B: Buffer>(loans: [Loan<B>]) -> [B] { loans.filter_map(loan => loan.buffer) }

pub spec fn Loans.can_pass(self, front_loan: Int) -> Bool {
  @first <= front_loan <= @first + @held.size
}

// Whether `drop_empty` has nothing to do. That's so between a queue's calls.
pub spec fn Loans.is_swept(self, front_loan: Int) -> Bool {
  @first >= front_loan or (@held.size > 0 and @held[0].buffer is not none)
}

// Whether the loans from `front_loan` on are the same ones as before, with the same numbers.
pub spec fn Loans.keeps(self, before: Loans<B>, front_loan: Int) -> Bool {
  @can_pass(front_loan) and identical(@lent(front_loan), before.lent(front_loan))
}

// The number that the next loan will have.
internal fn Loans.end(self) -> Int { @first + @held.size }

internal fn Loans.get(self, number: Int) -> read Loan<B>? { @held.get(number - @first) }

internal fn Loans.at(self, number: Int) -> read Loan<B> { @held[number - @first] }

internal fn Loans.add(edit self, after_copied: Int, take buffer: B) {
  @held.push_back(Loan { after_copied, buffer })
}

// Takes a loan's buffer, and leaves its place empty.
internal fn Loans.remove(edit self, number: Int) -> B {
  @held[number - @first].buffer.take() else panic("a buffer is removed once")
}

// Makes a buffer free, after all those that are already.
internal fn Loans.add_free(edit self, take buffer: B, front_loan: Int) {
  proved require @can_pass(front_loan)
  claim @keeps(old self, front_loan) and @is_swept(front_loan)
  claim identical(@returnable(front_loan), (old self).returnable(front_loan) + [buffer])

  @move_to_free(front_loan)
  @free.push_back(buffer)
}

// Returns the buffer that has been free for longest.
internal inline fn Loans.next_free(edit self, front_loan: Int) -> B? {
  proved require @can_pass(front_loan) and @is_swept(front_loan)
  claim @keeps(old self, front_loan) and @is_swept(front_loan)
  claim is_popped((old self).returnable(front_loan), result, @returnable(front_loan))

  if not @free.is_empty() { return pop_and_shrink(edit @free) }
  if @first == front_loan { return none }
  buffer = @pop_passed(front_loan)
  @drop_empty(front_loan)
  buffer
}

// Drops the empty places that the front has passed, up to the first buffer. It's called as the
// front moves and as a buffer goes back. So `next_free` never has to search, and a caller who has
// all of its buffers needn't ask again.
internal inline fn Loans.drop_empty(edit self, front_loan: Int) {
  proved require @can_pass(front_loan)
  claim @keeps(old self, front_loan)
    and identical(@returnable(front_loan), (old self).returnable(front_loan))
  claim @is_swept(front_loan)

  while @first < front_loan and @held[0].buffer is none { _ = @pop_passed(front_loan) }
}

// Takes out the loans that aren't free. The next one that's added here has the number 0.
internal fn Loans.split_off(edit self, front_loan: Int) -> Loans<B> {
  proved require @can_pass(front_loan)
  claim result.keeps(old self, front_loan) and @first == 0 and @held.size == 0
  claim identical(@returnable(0), (old self).returnable(front_loan))

  @move_to_free(front_loan)
  Loans { held: replace(edit @held, Deque()), first: replace(edit @first, 0) }
}

inline fn Loans.move_to_free(edit self, front_loan: Int) {
  proved require @can_pass(front_loan)
  claim @keeps(old self, front_loan) and @first == front_loan
  claim identical(@returnable(front_loan), (old self).returnable(front_loan))

  while @first < front_loan {
    if @pop_passed(front_loan) is some(buffer) { @free.push_back(buffer) }
  }
}

// Drops the first place, which the front has passed, and returns its buffer if it has one.
inline fn Loans.pop_passed(edit self, _front_loan: Int) -> B? {
  spec before = (old @held).items()[.._front_loan - old @first]

  proved require @can_pass(_front_loan) and @first < _front_loan
  claim @keeps(old self, _front_loan) and identical(@free, old @free)
  claim identical(result, before[0].buffer)
  claim identical(before, [before[0]] + @held.items()[.._front_loan - @first])

  loan = pop_and_shrink(edit @held) else panic("the front only passes loans that were added")
  @first += 1
  take loan.buffer
}

// Memory that's kept for a queue's next turn has left the cache by then, so it's quicker as well as
// smaller to free it with the last item.
inline fn pop_and_shrink<T>(edit items: Deque<T>) -> T? {
  claim is_popped((old items).items(), result, items.items())

  item = items.pop_front()
  if items.is_empty() { items = Deque() }
  item
}

// Whether `item` is the first of `before`, if there is one, and `after` is the rest.
pub spec fn is_popped<T: Exact>(before: [T], item: T?, after: [T]) -> Bool {
  if item is some(first) {
    identical(before, [first] + after)
  } else {
    before.size == 0 and after.size == 0
  }
}
