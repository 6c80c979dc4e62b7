const tag = Sweep { radii: [30, 30] }

test "branches at the same height are their two radii and the gap apart" {
  expect space_out([tag, tag, tag], 10) == [0, 70, 140]
}

test "a lowered branch only has to clear its neighbour with its string" {
  expect space_out([tag, tag.lowered(10 * mm), tag], 10) == [0, 40, 80]
  expect space_out([tag, tag.lowered(5 * mm)], 10) == [0, 70]
}

test "a row that's spaced again only ever spreads" {
  expect space_out([tag, tag, tag.lowered(10 * mm)], 10, [0, 40, 100]) == [0, 70, 130]
}

test "two wide branches clear each other below a short one" {
  wide = Sweep { radii: [10, 10, 200] }
  expect space_out([wide, tag, wide], 10) == [0, 50, 410]
}

test "a branch that's off the centre sweeps a wider disc" {
  var sweep = of_part(50, 2 * mm, 5 * mm)
  sweep.cover(tag, 1, 40)
  expect sweep.radii == [50, 70, 70]
  expect (sweep.width(), sweep.height()) == (140, 15 * mm)
}

test "a disc that's lowered by part of a layer takes up both the layers that it's in" {
  expect Sweep { radii: [10, 50, 20] }.lowered(7 * mm)
    == Sweep { radii: [0, 10, 50, 50, 20], spare: 3 * mm }
}

test "a branch that's lowered again and again gains no height from rounding" (drops: List<u8>) {
  var sweep = of_part(50, 21 * mm, 10 * mm), depth = 31 * mm
  for drop in drops {
    var above = of_part(10, 1 * mm, 1 * mm)
    above.cover(sweep.lowered(Int(drop) * 10), 1, 0)
    sweep = above
    depth += Int(drop) * 10 + 5 * mm
    expect sweep.height() == depth.round_up(5 * mm) and sweep.radii.last() == 50
  }
}
