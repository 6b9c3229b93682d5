// What a queue means, as plain lists. None of this is built. Each of Queue's methods is proved to
// do what the function of the same name does here, so this is all that a reader has to check
// against SPEC.md.

import ./gather { Buffer }

// A byte that hasn't been sent.
pub spec data Cell<B: Buffer> {
  byte: u8,
  // The id of its message, and whether it's that message's first byte.
  message: Int,
  is_first: Bool,
  // The borrowed buffer that it's the last byte of, if any.
  buffer: B?,
}

pub spec fn bytes_in<B: Buffer>(cells: [Cell<B>]) -> [u8] { cells.map(cell => cell.byte) }

pub spec fn buffers_in<B: Buffer>(cells: [Cell<B>]) -> [B] { cells.filter_map(cell => cell.buffer) }

// The cells for a piece of a message.
pub spec fn cells_of<B: Buffer>(
  bytes: [u8],
  message: Int,
  is_first: Bool,
  buffer: B?,
) -> [Cell<B>] {
  range_list(0, bytes.size).map(at => Cell {
    byte: bytes[at],
    message,
    is_first: is_first and at == 0,
    buffer: if at == bytes.size - 1 { buffer } else { none },
  })
}
