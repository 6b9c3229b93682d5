// Checks SPEC.md's rules, receipts, statuses and shedding, by running the queue beside a slow
// version that goes a byte at a time. That shares no code with the queue, or with model.stet.
import gather { Buffer, MessageId, Options, Outcome, Queue, Receipt, Status }
import random
import ./helpers { Reset }

// The slow version keeps each unsent byte, with its message and the buffer that it's borrowed
// from.
data Cell { byte: u8, message: Int, buffer: Int? }

data Tagged { message: Int, id: MessageId, tag: Int, size: Size }

fn Tagged.receipt(self, outcome: Outcome) -> Receipt {
  Receipt { id: @id, tag: @tag, size: @size, outcome }
}

type SlowBytes {
  cells: List<Cell> = [],
  // Messages are numbered from 0, so this is also the number of the one that's being built.
  finished: Int = 0,
  // The message of each byte that has been sent.
  sent: List<Int> = [],
  // The open offer, as it was when it was made.
  offer: List<Cell> = [],
  // The tagged messages that have no receipt yet, and the receipts that haven't been collected.
  tagged: List<Tagged> = [],
  receipts: List<Receipt> = [],
}

fn SlowBytes.waiting(self) -> List<Cell> { @cells.filter(cell => cell.message < @finished) }

fn SlowBytes.needs(self, buffer: Int) -> Bool { @cells.any(cell => cell.buffer == buffer) }

fn SlowBytes.finish(edit self, id: MessageId, tag: Int?) {
  size = @cells.count(cell => cell.message == @finished)
  if tag is some(given) {
    @tagged.push(Tagged { message: @finished, id, tag: given, size })
  }

  @finished += 1
  @send_markers()
}

fn SlowBytes.give_receipt(edit self, message: Int, outcome: Outcome) {
  if @tagged.find_where(tagged => tagged.message == message) is some(at) {
    @receipts.push(@tagged.remove(at).receipt(outcome))
  }
}

fn SlowBytes.send_markers(edit self) {
  for marker in @tagged.filter(tagged => tagged.size == 0) {
    if not @cells.any(cell => cell.message < marker.message) {
      @give_receipt(marker.message, :sent)
    }
  }
}

fn SlowBytes.advance(edit self, count: Int) {
  for _ in 0..count {
    message = @cells.remove(0).message
    @sent.push(message)
    if not @cells.any(cell => cell.message == message) { @give_receipt(message, :sent) }
    @send_markers()
  }

  @offer = []
}

fn SlowBytes.cancel(edit self, message: Int) -> Bool {
  if @sent.has(message) or not @cells.any(cell => cell.message == message) { return false }
  if @offer.any(cell => cell.message == message) { return false }
  @cells.retain(cell => cell.message != message)
  @give_receipt(message, :canceled)
  @send_markers()
  true
}

fn SlowBytes.shed(edit self, limit: Int) -> Int {
  var count = 0
  for message in 0..@finished {
    if @waiting().size > limit and @cancel(message) { count += 1 }
  }

  count
}

fn SlowBytes.receipts_at_close(self) -> List<Receipt> {
  @receipts + @tagged.map(
    tagged => tagged.receipt(
      :dropped(
        sent: @sent.count(message => message == tagged.message),
        on_offer: @offer.count(cell => cell.message == tagged.message),
      )
    )
  )
}

fn SlowBytes.status(self, message: Int) -> Status {
  if not @cells.any(cell => cell.message == message) { return :over }
  if @sent.has(message) { return :partly_sent }
  if @offer.any(cell => cell.message == message) { :on_offer } else { :waiting }
}

// It can't be copied, so the queue has to return the very one that it was given.
unique type Numbered { number: Int, bytes: List<u8> }

Numbered is Buffer {
  fn contents(self) -> [u8] { @bytes }
}

type Small = Int where 0 <= it <= 12
type Count = Int where -1 <= it <= 12
type Limit = Int where 1 <= it <= 8

type Fault = reset | negative | too_many

type Step =
  | add_copy(Small)
  | add(Small)
  | finish
  | finish_tagged(Int)
  | collect(Small)
  | offer(Small, Small?)
  | advance(Count)
  | offer_and_advance(Small)
  | write(Small, Small)
  | fail_write(Small, Small?, Fault)
  | cancel(Small)
  | shed(Small)

type Pair {
  queue: Queue<Numbered>,
  slow: SlowBytes = SlowBytes {},
  copy_below: Int,
  // The buffers that the queue hasn't returned, and what each held.
  lent: Map<Int, List<u8>> = Map(),
  ids: List<MessageId> = [],
  pieces_made: Int = 0,
  next_byte: u8 = 0,
}

fn Pair.new(copy_below: Int, chunk_size: Int) -> Pair {
  Pair { queue: Queue<Numbered>.new(Options { copy_below, chunk_size }), copy_below }
}

// Makes bytes that differ from their neighbors, and queues them in the slow version.
fn Pair.make_piece(edit self, size: Int, buffer: Int?) -> List<u8> {
  var bytes = List<u8>()
  for _ in 0..size {
    @next_byte = @next_byte +% 1
    bytes.push(@next_byte)
    @slow.cells.push(Cell { byte: @next_byte, message: @slow.finished, buffer })
  }

  @pieces_made += 1
  bytes
}

fn Pair.run(edit self, step: Step) {
  match step {
    :add_copy(size) => {
      bytes = @make_piece(size, none)
      @queue.add_copy(bytes)
    }
    :add(size) => {
      number = @pieces_made
      bytes = @make_piece(size, if size >= @copy_below { number } else { none })
      @lent[number] = bytes
      @queue.add(Numbered { number, bytes })
    }
    :finish => @finish(none)
    :finish_tagged(tag) => @finish(tag)
    :collect(most) => @collect(most)
    :offer(max_slices, max_bytes) => @offer(max_slices, max_bytes)
    :advance(count) => @advance(count)
    :offer_and_advance(count) => {
      @offer(count, count)
      @advance(count)
    }
    :write(max_slices, room) => @write(max_slices, room)
    :fail_write(max_slices, max_bytes, fault) => @fail_write(max_slices, max_bytes, fault)
    :cancel(age) => if age < @ids.size {
      message = @ids.size - 1 - age
      expect @queue.cancel(@ids[message]) == @slow.cancel(message)
    }
    :shed(excess) => {
      limit = max(@queue.size - excess, 0)
      expect @queue.shed(limit) == @slow.shed(limit)
    }
  }

  expect @queue.size == @slow.waiting().size and @queue.is_empty() == @slow.waiting().is_empty()
  @check_waiting()
  @check_free()
  for message, id in @ids { expect @queue.status(id) == @slow.status(message) }
}

fn Pair.finish(edit self, tag: Int?) {
  id = if tag is some(given) { @queue.finish_tagged(given) } else { @queue.finish() }
  @ids.push(id)
  @slow.finish(id, tag)
}

fn Pair.collect(edit self, most: Int) {
  for _ in 0..min(most, @slow.receipts.size) {
    expect @queue.next_receipt() == @slow.receipts.remove(0)
  }

  if @slow.receipts.is_empty() { expect @queue.next_receipt() is none }
}

fn Pair.offer(edit self, max_slices: Size, max_bytes: Size?) {
  slices = @queue.slices(max_slices, max_bytes, offer => offer.map(slice => slice.list()))
  @open_offer(slices, max_slices, max_bytes)
}

fn Pair.open_offer(edit self, slices: [List<u8>], max_slices: Size, max_bytes: Size?) {
  @check_offer(slices, max_slices, max_bytes)
  size = slices.sum(slice => slice.size)
  if size > @slow.offer.size { @slow.offer = @slow.waiting()[..size] }
}

fn Pair.check_waiting(self) {
  slices = gather.peek(@queue)
  @check_offer(slices, 1 << 20, none)

  // What the caller is writing is still what an `advance` would count as sent.
  expect slices.join([]).starts_with(@slow.offer.map(cell => cell.byte))
}

fn Pair.advance(edit self, count: Int) {
  available = @slow.offer.size
  if not 0 <= count <= available {
    expect @queue.advance(count) fails gather.BadCount { count, available }
    return
  }

  @queue.advance(count)
  @slow.advance(count)
}

fn Pair.write(edit self, max_slices: Size, room: Size) {
  var wire = List<u8>()
  count = @queue.write(max_slices, slices => {
    expect slices.size <= max_slices
    wire.extend(concat(slices).first_items(room))
    wire.size
  })

  expect wire == @slow.waiting()[..count].map(cell => cell.byte)
  expect count >= min(min(max_slices, room), @slow.waiting().size)
  if max_slices > 0 and not @slow.waiting().is_empty() { @slow.advance(count) }
}

// The peer may have got any of what `send` was given, so that's on offer.
fn Pair.fail_write(edit self, max_slices: Size, max_bytes: Size?, fault: Fault) {
  var slices = List<List<u8>>()
  accepted: Int? = @queue.write(max_slices, max_bytes, offer => {
    slices = offer.map(slice => slice.list())
    match fault {
      :reset => fail Reset {}
      :negative => -1
      :too_many => concat(offer).size + 1
    }
  }) catch e {
    match e {
      Reset(_) => expect fault is :reset
      gather.BadCount(bad) => expect fault is not :reset and bad.available == slices.join([]).size
    }

    none
  }

  expect accepted == if slices.is_empty() { some(0) } else { none }
  @open_offer(slices, max_slices, max_bytes)
}

fn Pair.check_offer(self, slices: [List<u8>], max_slices: Size, max_bytes: Size?) {
  waiting = @slow.waiting()
  allowed = waiting.first_items(max_bytes else waiting.size)
  var at = 0
  for slice in slices {
    expect 0 < slice.size <= allowed.size - at
    cells = allowed[at..at + slice.size]
    expect slice == cells.map(cell => cell.byte)
    at += slice.size

    // A borrowed buffer has one slice, all to itself.
    buffer = cells[0].buffer
    expect cells.all(cell => cell.buffer == buffer)
    expect buffer is none or at == allowed.size or allowed[at].buffer != buffer
  }

  expect slices.size <= max_slices
  expect slices.size == max_slices or at == allowed.size
}

// Each buffer comes back intact, once, and exactly when no unsent byte is in it.
fn Pair.check_free(edit self) {
  while @queue.next_free() is some(buffer) {
    expect @lent.swap_remove(buffer.number) == buffer.bytes
    expect not @slow.needs(buffer.number)
  }

  for number, _ in @lent { expect @slow.needs(number) }
}

fn Pair.drain(edit self) {
  @run(:finish)
  while not @queue.is_empty() { @run(:offer_and_advance(min(@queue.size, 12))) }
  @collect(Int.max_value())
  expect @lent.is_empty() and @slow.tagged.is_empty()
}

fn Pair.close_with_receipts(take self) {
  (buffers, receipts) = (take @queue).close_with_receipts()
  expect buffers.map(buffer => buffer.number) == @lent.keys().sorted()
  expect receipts == @slow.receipts_at_close()
}

test "it agrees with the slow version" (copy_below: Limit, chunk_size: Limit, steps: List<Step>) {
  var pair = Pair(copy_below, chunk_size)
  for step in steps { pair.run(step) }
  pair.drain()
}

test "closing returns just the buffers that are still lent" (limit: Limit, steps: List<Step>) {
  var pair = Pair(limit, 4)
  for step in steps { pair.run(step) }
  numbers = (take pair.queue).close().map(buffer => buffer.number)
  expect numbers.sorted() == pair.lent.keys().sorted()
}

test "the second way to close returns the receipts too" (limit: Limit, steps: List<Step>) {
  var pair = Pair(limit, 4)
  for step in steps { pair.run(step) }
  pair.close_with_receipts()
}

// Generated lists are short. These runs are long, and some of their connections can't keep up.
test "it agrees over a long run" (seed: u32, copy_below: Limit, chunk_size: Limit, pace: Small) {
  var pair = Pair(copy_below, chunk_size), rng = random.new(seed)
  tags_in_four = rng.below(5)
  for _ in 0..30 {
    for _ in 0..rng.below(4) {
      pair.run(if rng.below(2) == 0 { :add(rng.below(9)) } else { :add_copy(rng.below(5)) })
    }

    if rng.below(4) > 0 {
      pair.run(if rng.below(4) < tags_in_four { :finish_tagged(rng.below(3)) } else { :finish })
    }

    pair.collect(rng.below(3))
    for _ in 0..rng.below(4) { pair.run(:cancel(rng.below(13))) }
    pair.run(:offer(rng.below(5), rng.below(13)))
    if rng.below(4) == 0 {
      pair.run(:fail_write(rng.below(13), none, Fault.all[rng.below(3)]))
    }

    if seed % 2 == 0 and rng.below(3) == 0 { pair.run(:shed(rng.below(13))) }
    if rng.below(3) == 0 { continue }
    count = rng.below(pace + 1)
    pair.run(if rng.below(3) == 0 { :advance(count) } else { :offer_and_advance(count) })
  }

  if each(false, true) { pair.close_with_receipts() } else { pair.drain() }
}
