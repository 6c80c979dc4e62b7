import unicode
import ./measure

test "a short name gets the smallest tag, with room for a second hole if it needs one" {
  leaf = for_label(Label { name: "Jo" }, 8 * mm, has_lower_hole: false)
  parent = for_label(Label { name: "Jo" }, 8 * mm, has_lower_hole: true)
  expect (leaf.half_width, leaf.height) == (12 * mm, 21 * mm)
  expect (parent.half_width, parent.height) == (12 * mm, 24 * mm)
}

test "a long name is wrapped, and its caption is smaller" {
  tag = for_label(Label { name: "Augusta Ada Lovelace", caption: "1815-1852" }, 8 * mm, false)
  expect tag.lines.map(line => (line.text, line.size))
    == [("Augusta Ada", 800), ("Lovelace", 800), ("1815-1852", 500)]
}

test "a name is wrapped at seven times the text size" {
  // Each z is half an em wide, and a space is a little over a quarter.
  expect for_label(Label { name: "zzzzzz zzzzzzz" }, 8 * mm, false).lines.size == 1
  expect for_label(Label { name: "zzzzzzz zzzzzzz" }, 8 * mm, false).lines.size == 2
}

test "the ring has about 3 mm of material around its hook and its hole" {
  opening = ring.opening else panic("the ring has an opening")
  hole = ring.lower_hole()
  hook = Point { x: 0, y: opening.y }
  expect measure.depth_inside(ring.outline(), hook) >= F64(opening.radius + 3 * mm)
  expect measure.depth_inside(ring.outline(), hole) >= 2.9 * F64(mm) + F64(geometry.hole_radius)
  expect hole.y - hook.y >= opening.radius + 3 * mm + geometry.hole_radius
}

type TextSize = Int where 300 <= it <= 5000

test "the lettering is inside the tag, and clear of its holes" (label: Label, size: TextSize) {
  tag = for_label(label, size, has_lower_hole: true)
  for line in tag.lines {
    expect lettering.width(line.text, line.size) + 6 * mm < 2 * tag.half_width
    expect line.baseline - line.size * 9 / 10 > hole_inset + geometry.hole_radius
    expect line.baseline + line.size / 4 < tag.lower_hole().y - geometry.hole_radius
  }
}

test "a tag leaves 4 mm on each side of any ASCII letter, by the font's own widths" {
  name = "{Char(u8(each(33..127)))}".repeat(40)
  tag = for_label(Label { name }, 50 * mm, has_lower_hole: false)
  expect 350.0 < F64(tag.half_width) - measure.text_width(name, 50 * mm) / 2.0 < 550.0
}

test "a very long word is inside its tag" {
  tag = for_label(Label { name: "0".repeat(2000) }, 50 * mm, has_lower_hole: false)
  expect measure.text_width(tag.lines[0].text, 50 * mm) + 600.0 < F64(2 * tag.half_width)
}

type Printable = u8 where ' ' <= it <= '~'

test "the lettering is inside the tag, by the font's own widths" (
  name: List<Printable>,
  caption: List<Printable>,
  size: TextSize,
) {
  label = Label { name: ascii(name), caption: ascii(caption) }
  tag = for_label(label, size, has_lower_hole: false)
  for line in tag.lines {
    expect measure.text_width(line.text, line.size) + 600.0 < F64(2 * tag.half_width)
  }
}

fn ascii(codes: [Printable]) -> Text { codes.map(code => "{Char(code)}").join("") }

// These sizes, in hundredths of an em, are those of DejaVu Sans and Noto Color Emoji.
test "emoji and wide letters are inside their tag" {
  (name, width) = each(("1\u{fe0f}\u{20e3}".repeat(3), 373), ("Պապա", 367), ("Ⅷ", 132))
  expect 2 * for_label(Label { name }, 50 * mm, false).half_width > width * 50 + 7 * mm
}

test "a capital with two accents is clear of the hole above it" {
  tag = for_label(Label { name: "Ẫn" }, 50 * mm, has_lower_hole: false)
  expect tag.lines[0].baseline - 106 * 50 > hole_inset + geometry.hole_radius
}

test "a name and its caption each run as their first letter does, on every line" {
  (name, caption, ways) = each(
    ("שרה Featherstonehaugh", "3 May", [Direction.right_to_left, :right_to_left, :left_to_right]),
    ("Featherstonehaugh שרה", "3 مايو", [:left_to_right, :left_to_right, :right_to_left]),
    ("(أحمد)", "1901–1987 1902–1988", [:right_to_left, :left_to_right, :left_to_right]),
  )
  tag = for_label(Label { name, caption }, 12 * mm, has_lower_hole: false)
  expect tag.lines.map(line => line.direction) == ways
}

test "an accent that composes with its letter takes no more room, however it's typed" {
  for code in 0xc0..0x2000 {
    c = Char.of(u32(code)) else panic("it's a Char")
    apart = unicode.nfd("{c}")
    if unicode.is_letter(c) and unicode.nfc(apart) == "{c}" {
      heights = ["{c}", apart].map(name => for_label(Label { name }, 50 * mm, false).height)
      expect heights == [71 * mm, 71 * mm] or heights == [86 * mm, 86 * mm]
    }
  }
}

test "an emoji, or a letter whose dot is built in, isn't given the room for marks" {
  name = each("\u{2764}\u{fe0f}", "1\u{fe0f}\u{20e3}", "\u{fb2a}")
  expect for_label(Label { name }, 50 * mm, has_lower_hole: false).height == 86 * mm
}
