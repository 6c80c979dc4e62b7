import ./balance { gram }

const settings = Settings {
  materials: Materials { sheet: 1000, string: 0 },
  text_size: 0,
  gap: 10 * mm,
}

// 40 mm by 25 mm, so it weighs a gram before it's drilled.
const card = Tag { half_width: 20 * mm, height: 25 * mm, corner_radius: 0, lines: [] }

test "a tag carries its only child on a string from its lower hole" {
  leaf = from_tag(card, none, settings)
  heavy_string = Settings { ..settings, materials: Materials { sheet: 1000, string: 1000 } }
  pair = from_tag(card, leaf, heavy_string)
  expect pair.ties == [Tie { hole: Point { x: 0, y: 21 * mm }, length: 23 * mm }]
  expect pair.weight == 2 * gram + 23 * gram / 1000 - 3 * settings.materials.hole_weight()
}

test "a row's order and drops decide where each child is tied" {
  leaves = List.filled(2, from_tag(card, none, settings))
  level = from_arm(leaves, level_row(2), settings)
  expect level.ties.map(tie => tie.hole.x) == [0, 50 * mm]
  expect level.sweep.width() == 90 * mm

  staggered = from_arm(leaves, [Slot { child: 1, drop: 7 }, Slot { child: 0, drop: 0 }], settings)
  expect staggered.ties.map(tie => tie.hole.x) == [30 * mm, 0]
  expect staggered.ties[1].length == staggered.ties[0].length + 35 * mm
  expect staggered.sweep.width() == 70 * mm
}

test "an arm's sweep takes in its strings, in the room that's left for knots" {
  close = Settings { ..settings, gap: each(2, 5, 10, 15, 40) * mm }
  branch = from_arm(List.filled(2, from_tag(card, none, close)), level_row(2), close)
  string_offset = (40 * mm + close.gap) / 2
  expect branch.sweep.radii.all(radius => radius >= string_offset)
}

test "a string is rounded up to the step, and the weight and the height take that in" {
  (step, length, height) = each((1, 23, 75), (23, 23, 75), (10, 30, 85), (22, 44, 100))
  materials = Materials { sheet: 1000, string: 1000 }
  stepped = Settings { ..settings, materials, string_step: step * mm }
  pair = from_tag(card, from_tag(card, none, stepped), stepped)
  expect pair.ties[0].length == length * mm and pair.sweep.height() == height * mm
  expect pair.weight == 2 * gram + length * gram / 1000 - 3 * materials.hole_weight()
}

test "children that rounding brings to the same height are moved apart" {
  stepped = Settings { ..settings, string_step: 50 * mm }
  leaves = List.filled(2, from_tag(card, none, stepped))

  // Before rounding, both of these drops clear the first card, which takes up seven layers.
  (drop, lower_length, span) = each((12, 100, 50), (15, 150, 30))
  branch = from_arm(leaves, [Slot { child: 0, drop: 5 }, Slot { child: 1, drop }], stepped)
  expect branch.ties.map(tie => tie.length) == [100 * mm, lower_length * mm]
  expect branch.ties[1].hole.x == span * mm
}
