// Copies that don't branch on the size. A general copy does, and when sizes vary, the processor's
// wrong guesses cost more than the bytes do. These always move the same number of blocks, and slide
// back any block that would pass the end, so that it overlaps the one before.

pub const short_size = 48
pub const medium_size = 512

const blank = [u8(0); 16]

// Copies `from` to the start of `to`. It may overwrite the rest of `to` as well.
pub inline fn copy_short(edit to: [u8], from: [u8]) {
  require to.size == short_size, 4 <= from.size <= short_size

  wide = if from.size >= 16 { from } else { blank[..] }
  for block in 1..short_size / 16 { copy_block(edit to, wide, block, 16) }
  for block in 0..4 { copy_block(edit to, from, block, 4) }
}

pub inline fn copy_medium(edit to: [u8], from: [u8]) {
  require to.size == from.size, 32 <= from.size <= medium_size

  for block in 0..medium_size / 32 { copy_block(edit to, from, block, 32) }
}

inline fn copy_block(edit to: [u8], from: [u8], block: Size, width: Size) {
  require width <= from.size <= to.size, block < 16, width <= 64

  at = min(block * width, from.size - width)
  to[at..at + width].copy_from(from[at..at + width])
}
