// A list of rising numbers, kept as bits, so that a number's index can be counted and seldom has to
// be searched for.

// Which of the 64 numbers from `64 * block` on are in the list, and the index of the first of them.
// It has at least one.
data Group { block: Size, members: u64, index: Size }

pub type Numbers { pub readonly size: Size = 0, groups: List<Group> = [] }

pub fn Numbers.new() -> Numbers { Numbers {} }

// Whether the groups are as described above, and every number is below `stop`.
pub spec fn Numbers.is_valid(self, stop: Size) -> Bool {
  (@groups.first()?.index else @size) == 0 and range_list(0, @groups.size).all(at => {
    group = @groups[at]
    next = @groups.get(at + 1)
    group.members != 0
      and 64 * group.block + group.members.bit_width() <= stop
      and group.block < (next?.block else stop)
      and group.index + group.members.count_ones() == (next?.index else @size)
  })
}

// Adds the numbers from `start` up to `stop`, which have to be above all the others.
pub fn Numbers.add_range(edit self, start: Size, stop: Size) {
  var at = start
  while at < stop {
    count = min(stop - at, 64 - at % 64)
    @add_group(at / 64, (u64.max_value() >> (64 - count)) << (at % 64))
    at += count
  }
}

pub fn Numbers.find(self, number: Size) -> Size? {
  // Blocks rise by at least one, so counting back from the last finds the group, unless a later
  // block is missing.
  block = number / 64
  back = (try @groups.last()).block - block
  if back < 0 { return none }
  var at = max(@groups.size - 1 - back, 0)
  if @groups[at].block != block {
    at += @groups[at..].partition_point(group => group.block < block)
  }

  group = @groups[at]
  bit = u64(1) << (number % 64)
  if group.block != block or group.members & bit == 0 { return none }
  group.index + (group.members & (bit - 1)).count_ones()
}

// Returns the numbers whose indexes pass the test.
pub fn Numbers.filter(self, keeps: fn(Size) -> Bool) -> Numbers {
  var kept = Numbers {}
  for group in @groups {
    var rest = group.members, members = u64(0), index = group.index
    while rest != 0 {
      members |= u64(Int(keeps(index))) << rest.trailing_zeros()
      rest &= rest - 1
      index += 1
    }

    if members != 0 { kept.add_group(group.block, members) }
  }

  kept
}

fn Numbers.add_group(edit self, block: Size, members: u64) {
  if edit @groups.last() is some(last) and last.block == block {
    last.members |= members
  } else {
    @groups.push(Group { block, members, index: @size })
  }

  @size += members.count_ones()
}
