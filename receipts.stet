// The receipts that the caller is owed, from when a message is tagged until it collects them.

part proofs/receipts

import sorted { SortedMap }
import ./gather { Buffer, MessageId, Outcome, Receipt }
import ./model { Cell, Ledger, is_in_order, size_in }

// What a receipt will say of its message, whatever the outcome.
pub data Tagged { id: MessageId, tag: Int, size: Size }

internal fn Tagged.receipt(self, outcome: Outcome) -> Receipt {
  Receipt { id: @id, tag: @tag, size: @size, outcome }
}

// It only allocates while something is owed, so an untagged or drained queue stays small.
pub type Receipts { owed: Box<Owed>? = none }

type Owed {
  // The messages whose outcome isn't known yet, by their numbers.
  pending: SortedMap<Int, Tagged> = SortedMap.new(),
  // In the order that they arose.
  ready: Deque<Receipt> = Deque(),
}
  claim @pending.is_valid()
  claim every entry in @pending.entries() { entry.key == entry.value.id.number }

spec fn Owed.ledger(self) -> Ledger {
  Ledger { pending: @pending.entries().map(entry => entry.value), ready: @ready.items() }
}

pub spec fn Receipts.ledger(self) -> Ledger {
  if @owed is some(owed) { owed.ledger() } else { Ledger {} }
}

internal fn Receipts.new() -> Receipts {
  claim result.ledger() == Ledger {}

  Receipts {}
}

internal inline fn Receipts.has_pending(self) -> Bool {
  claim result == (@ledger().pending.size > 0)

  @owed is some(owed) and not owed.pending.is_empty()
}

// Adds a message that comes after all the others.
internal fn Receipts.add(edit self, message: Tagged) {
  spec before = (old self).ledger()

  proved require every earlier in @ledger().pending { earlier.id.number < message.id.number }
  claim @ledger() == Ledger { ..before, pending: before.pending + [message] }

  if @owed is none { @owed = Box.of(Owed {}) }
  edit owed = @owed else panic("it was just made")
  _ = owed.pending.put(message.id.number, message)
}

// Gives each message whose number is below this one its `sent` receipt.
internal fn Receipts.send_below(edit self, number: Size) {
  spec before = (old self).ledger()
  spec sent = before.pending.filter(message => message.id.number < number)

  claim @ledger().pending == before.pending.filter(message => message.id.number >= number)
  claim @ledger().ready == before.ready + sent.map(message => message.receipt(:sent))

  edit owed = @owed else return
  while owed.pending.first() is some(first) and first.key < number {
    spec done = before.pending.size - owed.pending.entries().size

    invariant 0 <= done and owed.ledger().pending == before.pending[done..]
    invariant every message in before.pending[..done] { message.id.number < number }
    invariant owed.ledger().ready
      == before.ready + before.pending[..done].map(message => message.receipt(:sent))

    owed.ready.push_back(first.value.receipt(:sent))
    _ = owed.pending.pop_first()
  }
}

// Gives a message its `canceled` receipt, if it's tagged.
internal fn Receipts.cancel(edit self, number: Size) {
  claim @ledger() == (old self).ledger().cancel(number)

  edit owed = @owed else return
  if owed.pending.remove(number) is some(message) {
    proof one_has_the_number((old self).ledger().pending, message)
    owed.ready.push_back(message.receipt(:canceled))
  }
}

// Returns the receipt that has been ready for longest.
internal fn Receipts.next(edit self) -> Receipt? {
  claim result == (old self).ledger().ready.first()
    and @ledger() == (old self).ledger().next_receipt()

  edit owed = @owed else return none
  receipt = owed.ready.pop_front()
  if owed.ready.is_empty() and owed.pending.is_empty() { @owed = none }
  receipt
}

// Takes out the receipts that are ready, and the messages that have none yet.
internal fn Receipts.take_all(edit self) -> (List<Receipt>, List<Tagged>) {
  claim result.0 == (old self).ledger().ready and result.1 == (old self).ledger().pending
  claim @ledger() == Ledger {} and is_in_order(result.1)

  owed = @owed.take() else return ([], [])
  (owed.ready.into_list(), owed.pending.values())
}
