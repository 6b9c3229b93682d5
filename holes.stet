// The parts of the stream that were canceled. Holes that touch are joined, so a write passes any
// number of canceled messages in one step.

import sorted { SortedMap }

// A place in the stream, given by the numbers of copied bytes and of loans that come before it.
pub data Mark { copied: Int = 0, loans: Int = 0 }

// Neither count falls along the stream, so their sum puts marks in order.
pub fn Mark.rank(self) -> Int { @copied + @loans }

// Where this mark will be once the stream has been moved so that `from` is at `to`.
pub fn Mark.moved(self, from: Mark, to: Mark) -> Mark {
  Mark { copied: @copied - from.copied + to.copied, loans: @loans - from.loans + to.loans }
}

pub data Hole { start: Mark, end: Mark }

pub type Holes { by_start: SortedMap<Int, Hole> = SortedMap.new() }

pub fn Holes.new() -> Holes { Holes {} }

pub fn Holes.first(self) -> Hole? { (try @by_start.first()).value }

pub fn Holes.pop_first(edit self) -> Hole? { (try @by_start.pop_first()).value }

// Returns the first hole that starts at `mark` or later.
pub fn Holes.first_from(self, mark: Mark) -> Hole? {
  (try @by_start.iter().at_least(mark.rank()).first()).value
}

// Adds a hole, unless its start is in one already, and returns whether it did.
pub fn Holes.add(edit self, hole: Hole) -> Bool {
  var joined = hole
  if @last_up_to(hole.start) is some(before) {
    if before.end.rank() > hole.start.rank() { return false }
    if before.end == hole.start { joined.start = before.start }
  }

  if @by_start.remove(hole.end.rank()) is some(after) { joined.end = after.end }
  _ = @by_start.put(joined.start.rank(), joined)
  true
}

fn Holes.last_up_to(self, mark: Mark) -> Hole? {
  (try @by_start.iter().at_most(mark.rank()).descending().first()).value
}
