// Lays out the parts on sheets, and draws them for a laser cutter or for use as templates.
import markup
import ./beds { Bed, Place, spacing }
import ./geometry { Bounds, Point, mm }
import ./mobiles { Mobile }
import ./positions
import ./svg

// Later runs know a parts drawing by this, so changing it would leave old sheets in their folders.
pub const title = "Parts of a mobile: cut red, engrave black"

// The sheets are all the same size, and each part has a place on one.
pub data Sheets { width: Int, height: Int, places: List<Place> }

pub fn Sheets.count(self) -> Size { @places.map(place => place.sheet + 1).max() else 0 }

pub fn on_bed(mobile: Mobile, bed: Bed) -> Sheets {
  claim result.width == bed.width * mm and result.height == bed.height * mm
  claim beds.is_packed(mobile.boxes(), result.places, bed)

  Sheets { width: bed.width * mm, height: bed.height * mm, places: beds.pack(mobile.boxes(), bed) }
}

// Places the parts' boxes in rows, with the tallest first. The sheet is only wider than `widest` if
// a part needs that.
pub fn on_one_sheet(boxes: [Bounds], widest: Int) -> Sheets {
  limit = max(widest, (boxes.map(box => box.width()).max() else 0) + 2 * spacing)
  var origins = List.filled(boxes.size, Point { x: 0, y: 0 })
  var x = spacing, y = spacing, right = 0, bottom = 0
  for at in positions.sorted_by(boxes, box => -box.height()) {
    box = boxes[at]
    if x + box.width() + spacing > limit {
      x = spacing
      y = bottom
    }

    origins[at] = Point { x: x - box.left, y: y - box.top }
    x += box.width() + spacing
    right = max(right, x)
    bottom = max(bottom, y + box.height() + spacing)
  }

  places = origins.map(origin => Place { sheet: 0, origin })
  Sheets { width: right.round_up(mm), height: bottom.round_up(mm), places }
}

// Red lines are to be cut, and black lettering is to be engraved.
pub fn draw(mobile: Mobile, sheets: Sheets, sheet: Size) -> Text {
  var groups = List<Html>()
  for at, part in mobile.parts {
    place = sheets.places[at]
    if place.sheet != sheet { continue }
    groups.push("""
      <g class="{part.kind.word()}" transform="{svg.translate(place.origin)}">
      <g fill="#000">
      {svg.engraving(part)}</g>
      <g fill="none" stroke="#f00" stroke-width="0.1">
      {svg.openings(part)}{svg.outline(part)}</g>
      </g>

      """)
  }

  svg.document(title, sheets.width, sheets.height, groups)
}

type Width = Int where 100 <= it <= 2000

test "parts are on the sheet and apart from each other" (sizes: List<(u16, u16)>, widest: Width) {
  boxes = sizes.map(((w, h)) => Bounds { left: -7, top: 3, right: Int(w), bottom: Int(h) + 3 })
  sheet = on_one_sheet(boxes, widest * mm)
  if boxes.all(box => box.width() + 6 * mm <= widest * mm) { expect sheet.width <= widest * mm }
  for i, box in boxes {
    (x, y) = (sheet.places[i].origin.x + box.left, sheet.places[i].origin.y + box.top)
    expect 0 < x and x + box.width() < sheet.width and 0 < y and y + box.height() < sheet.height
    for j, other in boxes[..i] {
      (u, v) = (sheet.places[j].origin.x + other.left, sheet.places[j].origin.y + other.top)
      expect x + box.width() < u
        or u + other.width() < x
        or y + box.height() < v
        or v + other.height() < y
    }
  }
}
