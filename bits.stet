// A set of indexes that finds its next member in a few steps, however far away that is. It only
// allocates for an index of 64 or more.

pub type Bits { first: u64 = 0, rest: Box<Words>? = none }

// The indexes from 64 on, and which of their words aren't zero.
type Words { words: List<u64> = [], nonzero: Bits = Bits {} }

pub fn Bits.new() -> Bits { Bits {} }

// The members, in order.
pub spec fn Bits.list(self) -> [Int] {
  words = [@first] + if @rest is some(rest) { rest.words } else { [] }
  range_list(0, 64 * words.size).filter(index => (words[index / 64] >> (index % 64)) & 1 == 1)
}

pub spec fn Bits.is_valid(self) -> Bool {
  if @rest is some(rest) {
    rest.nonzero.is_valid()
      and rest.nonzero.list() == range_list(0, rest.words.size).filter(at => rest.words[at] != 0)
  } else {
    true
  }
}

// Adds the index, or removes it if it's there.
pub inline fn Bits.toggle(edit self, index: Size) {
  // allow(may-not-terminate): each level divides the index by 64, so there are at most ten.
  if index < 64 { @first ^= u64(1) << index } else { @toggle_in_rest(index - 64) }
}

// Returns the lowest member that's at least `index`.
pub inline fn Bits.first_from(self, index: Size) -> Size? {
  if index < 64 and @first >> index != 0 { return index + (@first >> index).trailing_zeros() }
  64 + try (try @rest).first_from(max(index - 64, 0))
}

fn Bits.toggle_in_rest(edit self, index: Size) {
  if @rest is none { @rest = Box.of(Words {}) }
  edit rest = @rest else panic("it was just made")
  at = index / 64
  if at >= rest.words.size { rest.words.grow_to(at + 1, 0) }
  before = rest.words[at]
  rest.words[at] ^= u64(1) << (index % 64)
  if before == 0 or rest.words[at] == 0 { rest.nonzero.toggle(at) }
}

fn Words.first_from(self, index: Size) -> Size? {
  later = (try @words.get(index / 64)) >> (index % 64)
  if later != 0 { return index + later.trailing_zeros() }
  at = try @nonzero.first_from(index / 64 + 1)
  64 * at + @words[at].trailing_zeros()
}
