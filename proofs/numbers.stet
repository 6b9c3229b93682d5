// The numbers that a group's bits stand for.

part of numbers

spec fn list_of(groups: [Group]) -> [Int] {
  groups.flat_map(group => first_members(group.block, group.members, 64))
}

// The numbers that the lowest `bits` bits of a group stand for.
spec fn first_members(block: Int, members: u64, bits: Int) -> [Int] {
  decreases bits
  claim is_rising(result)
  claim every number in result {
    64 * block <= number < 64 * block + bits and has_bit(members, number - 64 * block)
  }

  if bits <= 0 { return [] }
  earlier = first_members(block, members, bits - 1)
  if has_bit(members, bits - 1) { earlier + [64 * block + bits - 1] } else { earlier }
}

proof fn group_is_listed(groups: [Group], at: Int) {
  require 0 <= at < groups.size

  spec own = first_members(groups[at].block, groups[at].members, 64)
  claim list_of(groups[..at + 1]) == list_of(groups[..at]) + own
  claim list_of(groups) == list_of(groups[..at]) + own + list_of(groups[at + 1..])
}

proof fn member_is_listed(block: Int, members: u64, bit: Int, bits: Int) {
  require 0 <= bit < bits
  claim if has_bit(members, bit) {
    first_members(block, members, bits).get(first_members(block, members, bit).size)
      == 64 * block + bit
  }
}

proof fn members_below(block: Int, members: u64, bit: Int, bits: Int) {
  spec count = first_members(block, members, bit).size

  require 0 <= bit <= bits
  decreases bits

  claim count <= first_members(block, members, bits).size
  claim every at, number in first_members(block, members, bits) {
    (at < count) == (number < 64 * block + bit)
  }

  if bit < bits { members_below(block, members, bit, bits - 1) }
}

proof fn counts_members(block: Int, members: u64, bits: Int) {
  require 0 <= bits < 64
  claim first_members(block, members, bits).size == (members & ((u64(1) <<% bits) - 1)).count_ones()
}

proof fn counts_all_members(block: Int, members: u64) {
  claim first_members(block, members, 64).size == members.count_ones()
}

proof fn no_members(block: Int, members: u64, low: Int, high: Int) {
  require 0 <= low <= high, every bit in low..high { not has_bit(members, bit) }
  claim first_members(block, members, high) == first_members(block, members, low)
}

proof fn same_members(block: Int, a: u64, b: u64, bits: Int) {
  require every bit in 0..bits { has_bit(a, bit) == has_bit(b, bit) }
  claim first_members(block, a, bits) == first_members(block, b, bits)
}

proof fn run_of_members(block: Int, members: u64, low: Int, high: Int, bits: Int) {
  require 0 <= low <= high, 0 <= bits <= 64
  require every bit in 0..64 { has_bit(members, bit) == (low <= bit < high) }
  claim first_members(block, members, bits)
    == range_list(64 * block + low, 64 * block + min(high, bits))
}

proof fn joined_members(block: Int, low: u64, high: u64, split: Int, bits: Int) {
  require 0 <= bits <= 64
  require every bit in 0..64 {
    if bit < split { not has_bit(high, bit) } else { not has_bit(low, bit) }
  }

  claim first_members(block, low | high, bits)
    == first_members(block, low, bits) + first_members(block, high, bits)
}
