const tag = Sweep { radii: [30, 30] }

test "branches at the same height are their two radii and the gap apart" {
  expect space_out([tag, tag, tag], 10) == [0, 70, 140]
}

test "a lowered branch only has to clear its neighbour with its string" {
  expect space_out([tag, tag.lowered(2), tag], 10) == [0, 40, 80]
  expect space_out([tag, tag.lowered(1)], 10) == [0, 70]
}

test "two wide branches clear each other below a short one" {
  wide = Sweep { radii: [10, 10, 200] }
  expect space_out([wide, tag, wide], 10) == [0, 50, 410]
}

test "a branch that's off the centre sweeps a wider disc" {
  var sweep = of_part(50, 2 * mm, 5 * mm)
  sweep.cover(tag, 1, 40)
  expect sweep.radii == [50, 70, 70]
  expect (sweep.width(), sweep.height()) == (140, 15 * mm)
}
