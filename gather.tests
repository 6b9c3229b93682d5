fn Queue.offer(self, max_slices: Size = 99, max_bytes: Size? = none) -> List<Text> {
  @slices(max_slices, max_bytes).map(slice => slice.utf8_lossy())
}

fn Queue.send(edit self, text: Str) {
  @add_copy(text)
  @finish()
}

test "short pieces go out as one slice, even from several messages" {
  var queue = Queue.new()
  queue.add_copy("a: ")
  queue.send("1;")
  queue.send("b: 2;")
  expect queue.offer() == ["a: 1;b: 2;"] and queue.size == 10
}

test "a write resumes where the last one stopped" {
  var queue = Queue.new(Options { chunk_size: 4 })
  queue.send("abcdefghij")
  queue.advance(0)
  expect queue.offer() == ["abcd", "efgh", "ij"]
  queue.advance(5)
  expect queue.offer() == ["fgh", "ij"]
  queue.advance(5)
  expect queue.is_empty() and queue.offer().is_empty()
}

test "an offer keeps to both limits" {
  var queue = Queue.new(Options { chunk_size: 4 })
  queue.send("abcdefghij")
  expect queue.offer(2) == ["abcd", "efgh"] and queue.offer(2, 5) == ["abcd", "e"]
  expect queue.offer(0).is_empty() and queue.offer(2, 0).is_empty()
}

test "a message isn't offered until it's finished" {
  var queue = Queue.new()
  queue.send("one")
  queue.add_copy("tw")
  expect queue.offer() == ["one"]
  queue.advance(3)
  expect queue.is_empty()
  queue.send("o")
  expect queue.offer() == ["two"]
}

test "an impossible count is refused, and changes nothing" {
  var queue = Queue.new()
  queue.send("abc")
  queue.add_copy("unfinished")
  count = each(Int.min_value(), -1, 4, Int.max_value())
  expect queue.advance(count) fails BadCount { available: 3, .. }
  expect queue.offer() == ["abc"]
}

expect "{BadCount { count: 4, available: 3 }}" == "a write can't have accepted 4 of 3 bytes"
