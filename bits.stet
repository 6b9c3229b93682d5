// A set of indexes that finds its next member in a few steps, however far away that is. It only
// allocates for an index of 64 or more.

pub type Bits { first: u64 = 0, rest: Box<Words>? = none }

// The indexes from 64 on, and which of their words aren't zero.
type Words { words: List<u64> = [], nonzero: Bits = Bits {} }
  claim every at: Int {
    @nonzero.has(at) == (0 <= at < @words.size and @words[at] != 0)
  }

internal fn Bits.new() -> Bits {
  claim every index: Int { not result.has(index) }

  Bits {}
}

pub spec fn Bits.has(self, index: Int) -> Bool {
  if index < 64 { has_bit(@first, index) } else { @rest is some(rest) and rest.has(index - 64) }
}

spec fn Words.has(self, index: Int) -> Bool {
  0 <= index < 64 * @words.size and has_bit(@words[index / 64], index % 64)
}

// Adds the index, or removes it if it's there.
internal inline fn Bits.toggle(edit self, index: Size) {
  claim every other: Int { @has(other) == ((old self).has(other) != (other == index)) }

  // allow(may-not-terminate): each level divides the index by 64, so there are at most ten.
  if index < 64 { @first ^= u64(1) << index } else { @toggle_in_rest(index - 64) }
}

// Returns the lowest member that's at least `index`.
internal inline fn Bits.first_from(self, index: Size) -> Size? {
  claim if result is some(found) { found >= index and @has(found) }
  claim every other: Int {
    if other >= index and @has(other) { result is some(found) and found <= other }
  }

  if index < 64 and @first >> index != 0 { return index + (@first >> index).trailing_zeros() }
  64 + try (try @rest).first_from(max(index - 64, 0))
}

fn Bits.toggle_in_rest(edit self, index: Size) {
  claim every other: Int {
    @has(other) == ((old self).has(other) != (other == index + 64))
  }

  if @rest is none { @rest = Box.of(Words {}) }
  edit rest = @rest else panic("it was just made")
  at = index / 64
  if at >= rest.words.size { rest.words.grow_to(at + 1, 0) }
  before = rest.words[at]
  rest.words[at] ^= u64(1) << (index % 64)
  if before == 0 or rest.words[at] == 0 { rest.nonzero.toggle(at) }
}

fn Words.first_from(self, index: Size) -> Size? {
  claim if result is some(found) { found >= index and @has(found) }
  claim every other: Int {
    if other >= index and @has(other) { result is some(found) and found <= other }
  }

  later = (try @words.get(index / 64)) >> (index % 64)
  if later != 0 { return index + later.trailing_zeros() }
  at = try @nonzero.first_from(index / 64 + 1)
  64 * at + @words[at].trailing_zeros()
}
