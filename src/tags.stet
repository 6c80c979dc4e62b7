// Sizes the name tags, and the ring that the mobile hangs from.
import ./directions { Direction }
import ./geometry { Point, mm }
import ./hierarchy { Label }
import ./lettering

// A line of text that's centred on its tag. Its direction is that of its whole name or caption.
pub data Line { text: Text, baseline: Int, size: Int, direction: Direction }

// A flat shape that's the same on its left and right, so it hangs straight from a hole on its
// centre line. The middle of its top edge is at (0, 0). Its height is a whole number of
// millimetres.
pub data Tag {
  half_width: Int,
  height: Int,
  corner_radius: Int,
  lines: List<Line>,
  opening: Opening? = none,
} where height >= hole_inset

// A round opening on the centre line, for a ceiling hook. It takes the place of the top hole.
pub data Opening { y: Int, radius: Int }

// From a tag's top or bottom edge to the centre of the hole there.
pub const hole_inset = 4 * mm

const hole_margin = 7 * mm  // This is kept free of lettering, for a hole and its number.
const margin = 4 * mm
const least_half_width = 12 * mm
const line_limit_in_ems = 7

pub const ring = Tag {
  half_width: 15 * mm,
  height: 30 * mm,
  corner_radius: 15 * mm,
  lines: [],
  opening: Opening { y: 12 * mm, radius: 7 * mm },
}

// However many children a name has, they hang by one string from a hole at the bottom of its tag.
pub fn for_member(label: Label, text_size: Int, child_count: Size) -> Tag {
  for_label(label, text_size, has_lower_hole: child_count > 0)
}

pub fn for_label(label: Label, text_size: Int, has_lower_hole: Bool) -> Tag {
  var lines = List<Line>(), top = hole_margin, widest = 0
  for (text, size) in [(label.name, text_size), (label.caption, text_size * 5 / 8)] {
    direction = directions.of(text)
    for line in lettering.wrap(text, size, line_limit_in_ems * text_size) {
      widest = max(widest, lettering.width(line, size))
      extent = lettering.extent(line, size)
      lines.push(Line { text: line, baseline: top + extent.baseline, size, direction })
      top += extent.height
    }
  }

  Tag {
    half_width: max((widest / 2 + margin).round_up(mm), least_half_width),
    height: (top + if has_lower_hole { hole_margin } else { margin }).round_up(mm),
    corner_radius: 5 * mm,
    lines,
  }
}

pub fn Tag.outline(self) -> List<Point> {
  geometry.rounded_rectangle(@half_width, @height, @corner_radius)
}

// The area that's left once the opening or the hole that the tag hangs by is cut.
pub fn Tag.area(self) -> Int {
  geometry.area(@outline()) - geometry.circle_area(@opening?.radius else geometry.hole_radius)
}

pub fn Tag.lower_hole(self) -> Point { Point { x: 0, y: @height - hole_inset } }
