// Lays out the parts on a sheet, and draws them for a laser cutter or for use as templates.
import markup
import ./geometry { Bounds, Point, mm }
import ./mobiles { Mobile }
import ./svg

const spacing = 3 * mm

// Later runs know a parts drawing by this, so changing it would leave old sheets in their folders.
const title = "Parts of a mobile: cut red, engrave black"

// `origins` has the place of each part's (0, 0).
pub data Sheet { width: Int, height: Int, origins: List<Point> }

// Packs the parts in rows, with the tallest first. The sheet is only wider than `widest` if a part
// needs that.
pub fn lay_out(mobile: Mobile, widest: Int) -> Sheet { pack(mobile.boxes(), widest) }

fn pack(boxes: [Bounds], widest: Int) -> Sheet {
  limit = max(widest, (boxes.map(box => box.width()).max() else 0) + 2 * spacing)
  var origins = List.filled(boxes.size, Point { x: 0, y: 0 })
  var x = spacing, y = spacing, right = 0, bottom = 0
  for at in List.filled_by(boxes.size, at => at).sorted_by(at => -boxes[at].height()) {
    box = boxes[at]
    if x + box.width() + spacing > limit {
      x = spacing
      y = bottom
    }

    origins[at] = Point { x: x - box.left, y: y - box.top }
    x += box.width() + spacing
    right = max(right, x)
    bottom = max(bottom, y + box.height() + spacing)
  }

  Sheet { width: right.round_up(mm), height: bottom.round_up(mm), origins }
}

// Red lines are to be cut, and black lettering is to be engraved.
pub fn draw(mobile: Mobile, sheet: Sheet) -> Text {
  var groups = List<Html>()
  for at, part in mobile.parts {
    groups.push("""
      <g class="{part.kind.word()}" transform="{svg.translate(sheet.origins[at])}">
      <g fill="#000">
      {svg.engraving(part)}</g>
      <g fill="none" stroke="#f00" stroke-width="0.1">
      {svg.openings(part)}{svg.outline(part)}</g>
      </g>

      """)
  }

  svg.document(title, sheet.width, sheet.height, groups)
}

// A drawing's title is its first. An editor that saves it again may give that element attributes.
pub fn has_parts_title(contents: [u8]) -> Bool {
  (_, some(element)) = contents.cut_bytes("<title") else return false
  (_, some(text)) = element.cut('>') else return false
  text.cut_bytes("</title").0.trim() == title.bytes
}

expect has_parts_title("<svg>\n<title\n  id=\"title1\">{title}</title></svg>")
expect not has_parts_title("<svg><title>Mine</title><g><title>{title}</title></g></svg>")
expect not has_parts_title("<svg><title>{title}, edited</title></svg>")
expect not has_parts_title("<svg><text>{title}</text></svg>")

type Width = Int where 100 <= it <= 2000

test "parts are on the sheet and apart from each other" (sizes: List<(u16, u16)>, widest: Width) {
  boxes = sizes.map(((w, h)) => Bounds { left: -7, top: 3, right: Int(w), bottom: Int(h) + 3 })
  sheet = pack(boxes, widest * mm)
  if boxes.all(box => box.width() + 6 * mm <= widest * mm) { expect sheet.width <= widest * mm }
  for i, box in boxes {
    (x, y) = (sheet.origins[i].x + box.left, sheet.origins[i].y + box.top)
    expect 0 < x and x + box.width() < sheet.width and 0 < y and y + box.height() < sheet.height
    for j, other in boxes[..i] {
      (u, v) = (sheet.origins[j].x + other.left, sheet.origins[j].y + other.top)
      expect x + box.width() < u
        or u + other.width() < x
        or y + box.height() < v
        or v + other.height() < y
    }
  }
}
