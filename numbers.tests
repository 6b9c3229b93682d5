fn expect_same(numbers: Numbers, list: [Int]) {
  expect numbers.size == list.size
  for at, number in list { expect numbers.at(at) == number }
  var index = 0
  for number in 0..(list.last() else 0) + 130 {
    is_member = list.get(index) == number
    expect numbers.find(number) == if is_member { index } else { none }
    expect numbers.count_below(number) == index
    index += Int(is_member)
  }
}

type Ranges = List<(u8, u8)> where it.size <= 8

test "it finds each number where a plain list has it" (ranges: Ranges, step: u8) {
  var numbers = Numbers.new(), list = List<Int>(), stop = 0
  for (gap, count) in ranges {
    start = stop + gap
    stop = start + count
    numbers.add_range(start, stop)
    for number in start..stop { list.push(number) }
  }

  expect_same(numbers, list)
  stride = 1 + Int(step)
  expect_same(
    numbers.filter(index => index % stride == 0),
    list.chunks(stride).map(part => part[0]),
  )
}
