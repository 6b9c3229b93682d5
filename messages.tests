// Each message is one copied byte, so its number is also its position.
fn one_byte_messages(count: Int) -> Messages {
  var messages = Messages.new()
  for end in 1..=count { _ = messages.add(Mark { copied: end }) }
  messages
}

fn Messages.holes(self) -> List<(Int, Int)> {
  var holes = List<(Int, Int)>(), next = @first_hole()
  while next is some(hole) {
    holes.push((hole.start.copied, hole.end.copied))
    next = @hole_after(hole)
  }

  holes
}

test "holes that touch are joined, and none is added twice" {
  var messages = one_byte_messages(9)
  for number in [4, 5, 0, 1, 7, 8, 2, 3] { expect messages.cancel(number, 0) is not none }
  expect messages.cancel(2, 0) is none and messages.cancel(7, 0) is none
  expect messages.holes() == [(0, 6), (7, 9)]
  messages.drop_first_hole(messages.first_hole() else panic("there are two"))
  expect messages.holes() == [(7, 9)]
}

test "trimming keeps the holes and the numbers of the rest" {
  var messages = one_byte_messages(300)
  for number in [201, 202, 299] { expect messages.cancel(number, 0) is not none }
  if each(false, true) { _ = messages.add(messages.end) }
  messages.trim(200)
  expect messages.held() == 100 and messages.cancel(199, 200) is none
  expect messages.cancel(270, 200)?.start == Mark { copied: 270 }
  expect messages.holes() == [(201, 203), (270, 271), (299, 300)]
  expect messages.cancel(300, 200) is none and messages.cancel(301, 200) is none
}

test "a rank gives the next message's number, though empty messages leave gaps in those" {
  var messages = one_byte_messages(100)
  for end in [100, 100, 101, 101, 103, 104] { _ = messages.add(Mark { copied: end }) }
  if each(false, true) { messages.trim(70) }
  ranks = [70, 99, 100, 101, 102, 103, 104]
  expect ranks.map(rank => messages.first_number_from(rank)) == [70, 99, 102, 104, 105, 105, 106]
}

test "a message's number is still known once its record has been trimmed" {
  var messages = one_byte_messages(100)
  for end in [100, 100, 110, 110, 111] { _ = messages.add(Mark { copied: end }) }
  if each(false, true) { messages.trim(105) }
  expect [105, 110, 111].map(rank => messages.last_number_below(rank)) == [102, 102, 104]
}

test "the next untouched message is found past holes, gaps and those that have been started" {
  var messages = one_byte_messages(200)
  for end in [200, 200, 201, 202] { _ = messages.add(Mark { copied: end }) }
  for number in 80..190 { expect messages.cancel(number, 0) is not none }
  for number in [199, 203] { expect messages.cancel(number, 0) is not none }
  expect [0, 79, 80, 150, 199, 201].map(from => messages.next_untouched(from, 70))
    == [70, 79, 190, 190, 202, 202]
  expect [203, 204, 999].all(from => messages.next_untouched(from, 70) is none)
  expect messages.next_untouched(0, 80) == 190 and messages.next_untouched(0, 201) is none
}
