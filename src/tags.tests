test "a short name gets the smallest tag, with room for a second hole if it needs one" {
  leaf = for_label(Label { name: "Jo" }, 8 * mm, has_lower_hole: false)
  parent = for_label(Label { name: "Jo" }, 8 * mm, has_lower_hole: true)
  expect (leaf.half_width, leaf.height) == (12 * mm, 21 * mm)
  expect (parent.half_width, parent.height) == (12 * mm, 24 * mm)
}

test "a long name is wrapped, and its caption is smaller" {
  tag = for_label(Label { name: "Augusta Ada Lovelace", caption: "1815-1852" }, 8 * mm, false)
  expect tag.lines.map(line => (line.text, line.size))
    == [("Augusta Ada", 800), ("Lovelace", 800), ("1815-1852", 500)]
}

type TextSize = Int where 300 <= it <= 5000

test "the lettering is inside the tag, and clear of its holes" (label: Label, size: TextSize) {
  tag = for_label(label, size, has_lower_hole: true)
  for line in tag.lines {
    expect lettering.width(line.text, line.size) + 6 * mm < 2 * tag.half_width
    expect line.baseline - line.size * 9 / 10 > hole_inset + geometry.hole_radius
    expect line.baseline + line.size / 4 < tag.lower_hole().y - geometry.hole_radius
  }
}
