// The buffers that the queue holds, until they're given back. Loans are numbered in the order that
// they're added. One that the front has passed is free where it lies, so a write never moves it.
// The parameter `passed` is the number of the first loan that the front hasn't passed.

import ./gather { Buffer }

// A borrowed buffer, which is written once `after_copied` copied bytes have gone before it. The
// buffer is none if its message was canceled.
pub data Loan<B: Buffer> { after_copied: Int, buffer: B? }

pub spec fn Loan.size(self) -> Int {
  if @buffer is some(buffer) { buffer.contents().size } else { 0 }
}

pub type Loans<B: Buffer> {
  pub readonly held: Deque<Loan<B>> = Deque(),
  // The number of the first loan that's held.
  pub readonly first: Int = 0,
  // Buffers that became free before any that's in `held` did.
  pub readonly free: Deque<B> = Deque(),
}

pub fn Loans.new() -> Loans<B> { Loans {} }

// The number that the next loan will have.
pub fn Loans.end(self) -> Int { @first + @held.size }

pub fn Loans.get(self, number: Int) -> read Loan<B>? { @held.get(number - @first) }

pub fn Loans.at(self, number: Int) -> read Loan<B> { @held[number - @first] }

pub fn Loans.add(edit self, after_copied: Int, take buffer: B) {
  @held.push_back(Loan { after_copied, buffer })
}

// Takes a loan's buffer, and leaves its place empty.
pub fn Loans.remove(edit self, number: Int) -> B {
  @held[number - @first].buffer.take() else panic("a buffer is removed once")
}

// Makes a buffer free, after all those that are already.
pub fn Loans.add_free(edit self, take buffer: B, passed: Int) {
  @move_to_free(passed)
  @free.push_back(buffer)
}

// Returns the buffer that has been free for longest.
pub inline fn Loans.next_free(edit self, passed: Int) -> B? {
  if @free.is_empty() { @pop_passed(passed) } else { pop_and_shrink(edit @free) }
}

// Takes out the loans that aren't free. The next one that's added here has the number 0.
pub fn Loans.split_off(edit self, passed: Int) -> Loans<B> {
  @move_to_free(passed)
  Loans { held: replace(edit @held, Deque()), first: replace(edit @first, 0) }
}

inline fn Loans.move_to_free(edit self, passed: Int) {
  while @pop_passed(passed) is some(buffer) { @free.push_back(buffer) }
}

inline fn Loans.pop_passed(edit self, passed: Int) -> B? {
  while @first < passed {
    loan = pop_and_shrink(edit @held) else panic("the front only passes loans that were added")
    @first += 1
    if take loan.buffer is some(buffer) { return buffer }
  }

  none
}

// Memory that's kept for a queue's next turn has left the cache by then, so it's quicker as well as
// smaller to free it with the last item.
inline fn pop_and_shrink<T>(edit items: Deque<T>) -> T? {
  item = items.pop_front()
  if items.is_empty() { items = Deque() }
  item
}
