// A list of rising numbers, kept as bits, so that a number's index can be counted and seldom has to
// be searched for.

part proofs/numbers

// Which of the 64 numbers from `64 * block` on are in the list, and the index of the first of them.
// It has at least one.
data Group { block: Size, members: u64, index: Size }

pub type Numbers {
  pub readonly size: Size = 0,
  groups: List<Group> = [],
  pub readonly list: ProofOnly<List<Int>> = proof_only([]),
}
  claim @list == list_of(@groups) and @list.size == @size and is_rising(@list)
  claim every at, group in @groups {
    group.members != 0 and group.index == list_of(@groups[..at]).size
  }
  claim every later in 0..@groups.size {
    every at in 0..later { @groups[later].block - @groups[at].block >= later - at }
  }

pub spec fn is_rising(list: [Int]) -> Bool {
  every later in 0..list.size {
    every at in 0..later { list[at] < list[later] }
  }
}

internal fn Numbers.new() -> Numbers {
  claim result.list == []

  Numbers {}
}

// Adds the numbers from `start` up to `stop`, which have to be above all the others.
internal fn Numbers.add_range(edit self, start: Size, stop: Size) {
  proved require every number in @list { number < start }
  claim @list == old @list + range_list(start, stop)

  var at = start
  while at < stop {
    invariant start <= at <= max(start, stop) and @list == old @list + range_list(start, at)

    count = min(stop - at, 64 - at % 64)
    members = (u64.max_value() >> (64 - count)) << (at % 64)
    proof run_of_members(at / 64, members, at % 64, at % 64 + count, 64)
    @add_group(at / 64, members)
    at += count
  }
}

internal fn Numbers.find(self, number: Size) -> Size? {
  claim if result is some(index) { index < @size and @list[index] == number }
  claim result is not none or not @list.has(number)

  // Blocks rise by at least one, so counting back from the last finds the group, unless a later
  // block is missing.
  block = number / 64
  back = (try @groups.last()).block - block
  if back < 0 { return none }
  var at = max(@groups.size - 1 - back, 0)
  if @groups[at].block != block {
    at += @groups[at..].partition_point(group => group.block < block)
  }

  group = @groups[at]
  bit = u64(1) << (number % 64)
  proof {
    member_is_listed(block, group.members, number % 64, 64)
    counts_members(block, group.members, number % 64)
  }

  if group.block != block or group.members & bit == 0 { return none }
  group.index + (group.members & (bit - 1)).count_ones()
}

// How many of the numbers are below this one, which needn't be in the list.
internal fn Numbers.count_below(self, number: Size) -> Size {
  claim result <= @size and every index in 0..@size { (index < result) == (@list[index] < number) }

  block = number / 64
  at = @groups.partition_point(group => group.block < block)
  prove every earlier in list_of(@groups[..at]) { earlier < 64 * block }
  proof if at < @groups.size {
    group_is_listed(@groups, at)
    counts_members(block, @groups[at].members, number % 64)
    members_below(block, @groups[at].members, number % 64, 64)
    prove every later in list_of(@groups[at + 1..]) { later >= 64 * (block + 1) }
  }

  group = @groups.get(at) else return @size
  if group.block > block { return group.index }
  group.index + (group.members & ((u64(1) << (number % 64)) - 1)).count_ones()
}

internal fn Numbers.at(self, index: Size) -> Size {
  proved require index < @size
  claim result == @list[index]

  at = @groups.partition_point(later => later.index <= index) - 1
  group = @groups[at]
  proof group_is_listed(@groups, at)

  // The number is in this group, so it's the lowest member once the earlier ones are cleared.
  prove group.index <= index < group.index + first_members(group.block, group.members, 64).size

  var rest = group.members
  spec var bits = 0
  for rest_index in group.index..index {
    invariant 0 <= bits <= 64
    invariant every bit in 0..64 {
      has_bit(rest, bit) == (bit >= bits and has_bit(group.members, bit))
    }

    invariant rest_index == group.index + first_members(group.block, group.members, bits).size

    spec bit = rest.trailing_zeros()
    proof no_members(group.block, group.members, bits, bit)
    rest &= rest - 1
    spec bits = bit + 1
  }

  proof {
    no_members(group.block, group.members, bits, rest.trailing_zeros())
    member_is_listed(group.block, group.members, rest.trailing_zeros(), 64)
  }

  64 * group.block + rest.trailing_zeros()
}

// Returns the numbers whose indexes pass the test.
internal fn Numbers.filter(self, keeps: fn(Size) -> Bool) -> Numbers {
  claim result.list == range_list(0, @size).filter(keeps).map(index => @list[index])

  var kept = Numbers {}
  for at, group in @groups {
    invariant list_of(@groups[..at]).size <= @size
    invariant kept.list
      == range_list(0, list_of(@groups[..at]).size).filter(keeps).map(i => @list[i])
    invariant at == 0 or every number in kept.list { number < 64 * (@groups[at - 1].block + 1) }
    invariant at > 0 or kept.list == []

    var rest = group.members, members = u64(0), index = group.index
    spec var bits = 0
    proof group_is_listed(@groups, at)
    while rest != 0 {
      invariant 0 <= bits <= 64
      invariant every bit in 0..64 {
        has_bit(rest, bit) == (bit >= bits and has_bit(group.members, bit))
      }

      invariant every bit in bits..64 { not has_bit(members, bit) }
      invariant index == group.index + first_members(group.block, group.members, bits).size
      invariant index <= @size
      invariant kept.list + first_members(group.block, members, 64)
        == range_list(0, index).filter(keeps).map(i => @list[i])

      spec bit = rest.trailing_zeros()
      spec before = members
      proof {
        no_members(group.block, group.members, bits, bit)
        member_is_listed(group.block, group.members, bit, 64)
      }

      members |= u64(Int(keeps(index))) << rest.trailing_zeros()
      proof {
        same_members(group.block, before, members, bit)
        no_members(group.block, before, bit, 64)
        no_members(group.block, members, bit + 1, 64)
      }

      rest &= rest - 1
      index += 1
      spec bits = bit + 1
    }

    proof no_members(group.block, group.members, bits, 64)
    if members != 0 { kept.add_group(group.block, members) }
  }

  kept
}

fn Numbers.add_group(edit self, block: Size, members: u64) {
  spec added = first_members(block, members, 64)

  proved require members != 0
  proved require every number in @list { number < 64 * block + members.trailing_zeros() }
  claim @list == old @list + added

  proof {
    counts_all_members(block, members)
    if @groups.last() is some(last) {
      group_is_listed(@groups, @groups.size - 1)
      member_is_listed(last.block, last.members, last.members.bit_width() - 1, 64)

      // The last group's highest member is in the list, so it's below all the new ones.
      prove has_bit(last.members, last.members.bit_width() - 1)
      prove @list.has(64 * last.block + last.members.bit_width() - 1)
      prove 64 * last.block + last.members.bit_width() <= 64 * block + members.trailing_zeros()
      if last.block == block {
        joined_members(block, last.members, members, members.trailing_zeros(), 64)
      }
    }
  }

  if edit @groups.last() is some(last) and last.block == block {
    last.members |= members
  } else {
    @groups.push(Group { block, members, index: @size })
  }

  @size += members.count_ones()
  @list = proof_only(@list + added)
}
