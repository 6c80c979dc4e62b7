import ./arms
import ./balance { Load, Materials, gram }
import ./branches { Shape }
import ./geometry { Bounds, mm }
import ./hierarchy { Label }
import ./measure
import ./tags

// Gives each hole a five-digit number, and expects those to be on the part and clear of the rest.
fn expect_legible(shape: Shape, places: [Point]) {
  holes = places.map(at => Hole { at, number: 88_888 })
  part = Part { kind: :arm, shape, origin: Point { x: 0, y: 0 }, holes }
  outline = shape.outline()
  var taken =
    places.map(p => Bounds { left: p.x - mm, top: p.y - mm, right: p.x + mm, bottom: p.y + mm })
  for hole in holes {
    at = number_place(part, hole)
    box = Bounds { left: at.x - 334, top: at.y - 172, right: at.x + 334, bottom: at.y }
    for x in [box.left, box.right] {
      for y in [box.top, box.bottom] { expect measure.depth_inside(outline, Point { x, y }) > 0.0 }
    }

    for other in taken {
      expect box.right < other.left
        or other.right < box.left
        or box.bottom < other.top
        or other.bottom < box.top
    }

    taken.push(box)
  }
}

test "the numbers fit on the smallest tag" {
  tag = tags.for_label(Label { name: "i" }, 3 * mm, has_lower_hole: true)
  expect_legible(:tag(tag), [Shape.tag(tag).top_hole(), tag.lower_hole()])
}

type Spacing = Int where 1400 <= it <= 100_000
type Grams = Int where 1 <= it <= 10_000

test "the numbers fit on an arm, wherever its pivot is" (spacing: [Spacing; 2], grams: [Grams; 3]) {
  places = [0, spacing[0], spacing[0] + spacing[1]]
  loads = List.filled_by(3, at => Load { x: places[at], weight: grams[at] * gram })
  arm = arms.carrying(arms.Bar { span: places[2] }, loads, Materials { sheet: 300, string: 0 })
  expect_legible(:arm(arm), places.map(x => arm.bar.hole(x)) + [arm.pivot_hole()])
}

test "only right-to-left text has attributes for its direction" {
  at = Point { x: 0, y: 250 }
  start = `<text x="0" y="2.5" font-size="1" text-anchor="middle"`
  expect text("Jo", at, 100, :middle).text() == "{start}>Jo</text>\n"
  expect text("דן", at, 100, :middle, :right_to_left).text()
    == "{start} direction=\"rtl\" unicode-bidi=\"embed\">דן</text>\n"
}
