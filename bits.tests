// Shifting spreads the indexes over four levels.
test "it finds the next member" (toggles: List<(u8, u8)>) {
  var bits = Bits.new(), members = Set<Int>()
  indexes = toggles.map(((index, shift)) => Int(index) << (shift % 12))
  for index in indexes + indexes[..indexes.size / 2] {
    bits.toggle(index)
    if members.has(index) { members.swap_remove(index) } else { members.add(index) }
    for from in [0, max(index - 1, 0), index, index + 1] {
      expect bits.first_from(from) == members.keys().filter(member => member >= from).min()
    }
  }
}

test "it passes over words that have become empty" {
  var bits = Bits.new()
  for index in [63, 64, 127, 128, 5000, 300_000, 64, 127, 128, 5000] { bits.toggle(index) }
  expect bits.first_from(0) == 63 and bits.first_from(64) == 300_000
  expect bits.first_from(300_001) is none
}
