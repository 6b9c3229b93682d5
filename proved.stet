// Claims that can't go on the queue's own methods.

import ./gather { BadCount, Buffer, Queue }

// The queue's claims speak of a buffer's `contents`. For the buffers that come with it, those are
// all of its bytes.
pub proof fn contents_are_the_bytes(list: Frozen<List<u8>>, text: Frozen<Text>) {
  claim list.value.contents() == list.value and list.contents() == list.value
  claim text.value.contents() == text.value.bytes and text.contents() == text.value.bytes
}

pub data SendFailed {}

spec fn size_of(slices: [List<u8>]) -> Int { slices.sum(slice => slice.size) }

// A claim can't name the calls of a parameter, so this one lists what it's given in `offers`.
pub fn slices<B: Buffer>(
  edit queue: Queue<B>,
  max_slices: Size,
  max_bytes: Size?,
  edit offers: List<List<List<u8>>>,
  start: fn([[u8]]) -> Int fails SendFailed,
) -> Int fails SendFailed {
  require offers.is_empty()

  // `start` is called once, with the next bytes and within the caller's limits.
  claim offers.size == 1 and queue.model().is_offer(offers[0], max_slices, max_bytes)
  claim offers[0].size <= max_slices
  claim if max_bytes is some(limit) { size_of(offers[0]) <= limit }

  // It only leaves waiting bytes out to keep to a limit.
  claim offers[0].size == max_slices
    or size_of(offers[0]) == min(queue.size, max_bytes else queue.size)

  // Those bytes are then in the open offer, even if `start` fails, and nothing else has changed.
  claim identical(queue.model(), (old queue).model().offer(size_of(offers[0])))
  claim queue.ledger() == (old queue).ledger()

  queue.slices(max_slices, max_bytes, slices => {
    offers.push(slices.map(slice => slice.list()))
    start(slices)
  })
}

// Whether it's just as if `slices` had made this offer. The peer may have any of its bytes, so none
// of their messages can be canceled.
spec fn is_left_open<B: Buffer>(slices: [[u8]], before: Queue<B>, now: Queue<B>) -> Bool {
  size = slices.sum(slice => slice.size)
  identical(now.model(), before.model().offer(size)) and every at, cell in before.model().waiting {
    at >= size or not now.model().can_cancel(cell.message)
  }
}

// A proof can only follow the calls of `send` for a known type of buffer, since an unknown one's
// `contents` might write to another queue.
pub fn write(
  edit queue: Queue<List<u8>>,
  max_slices: Size,
  max_bytes: Size?,
  send: fn([[u8]]) -> Int fails SendFailed,
) -> Int fails SendFailed | BadCount {
  spec has_nothing = old queue.size == 0 or max_slices == 0 or max_bytes == 0

  // `send` is called once, with the next bytes and within the caller's limits, if there are any.
  claim before to_peer(slices, _) { (old queue).model().is_offer(slices, max_slices, max_bytes) }

  claim to_peer.calls.size == Int(not has_nothing)
  claim if has_nothing { succeeds and result == 0 }

  // The result is what `send` returns, unless that's impossible for the offer.
  claim every to_peer(slices, _) returned count {
    if 0 <= count <= slices.sum(slice => slice.size) {
      succeeds and result == count
    } else {
      fails BadCount
    }
  }

  claim if to_peer failed _ { fails SendFailed }

  // Either way, a failure leaves the offer open.
  claim every to_peer(slices, _) returned _ { succeeds or is_left_open(slices, old queue, queue) }
  claim every to_peer(slices, _) failed _ { is_left_open(slices, old queue, queue) }

  queue.write(max_slices, max_bytes, slices => to_peer(slices, send))
}

// The queue can only reach `send` through this, so the claims above see every call that it makes.
fn to_peer(slices: [[u8]], send: fn([[u8]]) -> Int fails SendFailed) -> Int fails SendFailed {
  send(slices)
}
