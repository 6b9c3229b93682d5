// The receipts that the caller is owed, from when a message is tagged until it collects them.

import sorted { SortedMap }
import ./gather { MessageId, Outcome, Receipt }

// What a receipt will say of its message, whatever the outcome.
pub data Tagged { id: MessageId, tag: Int, size: Size }

internal fn Tagged.receipt(self, outcome: Outcome) -> Receipt {
  Receipt { id: @id, tag: @tag, size: @size, outcome }
}

// It only allocates while something is owed, so an untagged or drained queue stays small.
pub type Receipts { owed: Box<Owed>? = none }

type Owed {
  // The messages whose outcome isn't known yet, by their numbers.
  pending: SortedMap<Int, Tagged> = SortedMap.new(),
  // In the order that they arose.
  ready: Deque<Receipt> = Deque(),
}

internal fn Receipts.new() -> Receipts { Receipts {} }

internal inline fn Receipts.has_pending(self) -> Bool {
  @owed is some(owed) and not owed.pending.is_empty()
}

// Adds a message that comes after all the others.
internal fn Receipts.add(edit self, message: Tagged) {
  if @owed is none { @owed = Box.of(Owed {}) }
  edit owed = @owed else panic("it was just made")
  _ = owed.pending.put(message.id.number, message)
}

// Gives each message whose number is below this one its `sent` receipt.
internal fn Receipts.send_below(edit self, number: Size) {
  edit owed = @owed else return
  while owed.pending.first() is some(first) and first.key < number {
    owed.ready.push_back(first.value.receipt(:sent))
    _ = owed.pending.pop_first()
  }
}

// Gives a message its `canceled` receipt, if it's tagged.
internal fn Receipts.cancel(edit self, number: Size) {
  edit owed = @owed else return
  if owed.pending.remove(number) is some(message) {
    owed.ready.push_back(message.receipt(:canceled))
  }
}

// Returns the receipt that has been ready for longest.
internal fn Receipts.next(edit self) -> Receipt? {
  edit owed = @owed else return none
  receipt = owed.ready.pop_front()
  if owed.ready.is_empty() and owed.pending.is_empty() { @owed = none }
  receipt
}

// Takes out the receipts that are ready, and the messages that have none yet.
internal fn Receipts.take_all(edit self) -> (List<Receipt>, List<Tagged>) {
  owed = @owed.take() else return ([], [])
  (owed.ready.into_list(), owed.pending.values())
}
