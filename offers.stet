// The slices that a write is offered, and what the queue remembers of them until it gets a count.

import ./backlog { Backlog, Cursor, is_split }
import ./gather { Buffer }
import ./model { Model, bytes_in }

// The next `size` waiting bytes, as slices that borrow from the backlog.
pub type Offer {
  pub readonly size: Int,
  list: SliceList,
  // The cursor that gave the slices, as it was after the last one.
  end: Cursor,
}

// Offers the first `allowed` waiting bytes, or as many of them as fit in `max_slices` slices.
internal inline fn Offer.new<B: Buffer>(
  backlog: Backlog<B>,
  max_slices: Size,
  allowed: Int,
) -> Offer {
  proved require backlog.is_valid() and 0 <= allowed <= backlog.model().waiting.size
  claim has_given(backlog, result.end, result.slices())
  claim result.end.size == allowed and result.size == allowed - result.end.left
  claim result.slices().size == max_slices
    or (result.slices().size < max_slices and result.size == allowed)

  var list = SliceList {}, cursor = backlog.start_cursor(allowed)
  while cursor.left > 0 and list.size < max_slices {
    invariant backlog.has_cursor(cursor) and has_given(backlog, cursor, list.items())
    invariant cursor.size == allowed and list.size <= max_slices

    list.push(backlog.next_slice(edit cursor))
  }

  Offer { size: allowed - cursor.left, list, end: cursor }
}

internal inline fn Offer.slices(self) -> [[u8]] { @list.items() }

// Whether these slices are what a cursor has given so far.
pub spec fn has_given<B: Buffer>(backlog: Backlog<B>, cursor: Cursor, slices: [[u8]]) -> Bool {
  size = cursor.size - cursor.left
  0 <= size <= cursor.size <= backlog.model().waiting.size
    and (size == 0 or backlog.has_reached(cursor))
    and slices.sum(slice => slice.size) == size
    and slices.flat_map(slice => slice) == bytes_in(backlog.model().waiting[..size])
    and every slice in slices { slice.size > 0 }
}

// The longest offer that the caller has had since it last gave a count. The peer may have any of
// its bytes. If there's no such offer, both fields are 0.
pub type OpenOffer {
  pub readonly size: Size = 0,
  // The first message that starts beyond it. It's too late to cancel one with a lower number.
  pub readonly first_beyond: Size = 0,
}

internal fn OpenOffer.closed() -> OpenOffer { OpenOffer {} }

// Grows to cover this offer, unless it does already. That takes a search of the backlog.
internal inline fn OpenOffer.cover<B: Buffer>(edit self, offer: Offer, backlog: Backlog<B>) {
  proved require backlog.is_valid() and @fits(backlog.model())
  proved require has_given(backlog, offer.end, offer.slices())
    and offer.size == offer.end.size - offer.end.left
  claim @fits(backlog.model()) and @size == max(old @size, offer.size)

  if offer.size > @size {
    @size = offer.size
    @first_beyond = backlog.message_after(offer.end)
  }
}

// Whether there's an open offer that doesn't end before this message.
internal inline fn OpenOffer.reaches(self, number: Size) -> Bool { number < @first_beyond }

// Whether its two fields agree about the bytes that are waiting.
pub spec fn OpenOffer.fits<B: Buffer>(self, queue: Model<B>) -> Bool {
  if @size == 0 { return @first_beyond == 0 }
  @first_beyond <= queue.next_id and is_split(queue.waiting, @size, @first_beyond)
}

const few_slices = 12

// A list that doesn't allocate for a usual write. Its slices are on the stack, in `few`, for as
// long as they fit there. After that, they're all in `many`.
type SliceList {
  size: Size = 0,
  few: [[u8]; few_slices] = ["".bytes; few_slices],
  many: List<[u8]> = [],
}
  claim @many.size == if @size > few_slices { @size } else { 0 }

inline fn SliceList.items(self) -> [[u8]] {
  if @size > few_slices { @many[..] } else { @few[..@size] }
}

inline fn SliceList.push(edit self, slice: [u8]) {
  from slice
  claim @items() == (old self).items() + [slice]

  if @size > few_slices {
    @many.push(slice)
  } else if @size < few_slices {
    @few[@size] = slice
  } else {
    @many.reserve(4 * few_slices)
    @many.extend(@few)
    @many.push(slice)
  }

  @size += 1
}
