fn hole(start: Int, end: Int) -> Hole {
  Hole { start: Mark { copied: start }, end: Mark { copied: end } }
}

test "holes that touch are joined, and none is added twice" {
  var holes = Holes.new()
  expect holes.add(hole(4, 6)) and holes.add(hole(0, 2)) and holes.add(hole(7, 9))
  expect holes.add(hole(2, 4))
  expect not holes.add(hole(2, 4)) and not holes.add(hole(7, 9))
  expect holes.first() == hole(0, 6) and holes.first_from(Mark { copied: 6 }) == hole(7, 9)
  expect holes.pop_first() == hole(0, 6) and holes.first() == hole(7, 9)
}
