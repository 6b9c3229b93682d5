// Copies for short pieces. A general copy branches on the size several times, and when sizes vary,
// the processor's wrong guesses cost more than the bytes do. These move blocks of a fixed width,
// which overlap as much as they have to.

pub const short_size = 48

// Above this, a general copy is the faster one.
pub const medium_size = 512

const blank = [u8(0); 16]

internal inline fn copy_tiny(edit to: [u8], from: [u8]) {
  require to.size == from.size, 1 <= from.size <= 3
  claim to == from

  for at in [0, from.size >> 1, from.size - 1] { to[at] = from[at] }
}

// Copies `from` to the start of `to`, with no branch. It may overwrite the rest of `to` as well.
internal inline fn copy_short(edit to: [u8], from: [u8]) {
  require to.size == short_size, 4 <= from.size <= short_size
  claim to[..from.size] == from

  // Two wide blocks cover all but the first 16 bytes. For a shorter piece they copy blanks.
  wide = if from.size >= 16 { from } else { blank[..] }
  copy_block(edit to, wide, wide.size - 16, 16)
  copy_block(edit to, wide, (wide.size - 16) >> 1, 16)

  // Four narrow ones cover those first bytes.
  head = min(from.size, 16)
  inset = (head >> 3) << 2
  copy_block(edit to, from, 0, 4)
  copy_block(edit to, from, inset, 4)
  copy_block(edit to, from, head - 4 - inset, 4)
  copy_block(edit to, from, head - 4, 4)
}

internal inline fn copy_medium(edit to: [u8], from: [u8]) {
  require to.size == from.size, from.size >= short_size
  claim to == from

  last = from.size - short_size
  var at = 0
  while at < last {
    copy_block(edit to, from, at, short_size)

    // With a plain step the loop is unrolled, which adds branches that are hard to predict.
    at = min(at + short_size, last)
  }

  copy_block(edit to, from, last, short_size)
}

inline fn copy_block(edit to: [u8], from: [u8], at: Size, width: Size) {
  require at + width <= from.size <= to.size

  to[at..at + width].copy_from(from[at..at + width])
}
