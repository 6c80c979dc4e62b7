// Plain floating-point measurements for the tests, which share no code with the program's.
import math { pi }
import ./geometry { Point }

// An area, and its moment about x = 0.
pub data Mass { area: F64, moment: F64 }

// Measures a clockwise outline that has a hole 2 mm wide at each of these points.
pub fn mass(outline: [Point], holes: [Point]) -> Mass {
  var area = 0.0, moment = 0.0
  for i, a in outline {
    b = outline[(i + 1) % outline.size]
    cross = F64(a.x * b.y - b.x * a.y)
    area += cross / 2.0
    moment += cross * F64(a.x + b.x) / 6.0
  }

  for hole in holes {
    area -= pi * 10_000.0
    moment -= pi * 10_000.0 * F64(hole.x)
  }

  Mass { area, moment }
}

// The distance from a point to the nearest edge, which is negative if the point is outside.
pub fn depth_inside(outline: [Point], point: Point) -> F64 {
  var nearest = F64.infinity(), is_inside = false
  for i, a in outline {
    b = outline[(i + 1) % outline.size]
    (ax, ay) = (F64(a.x - point.x), F64(a.y - point.y))
    (dx, dy) = (F64(b.x - a.x), F64(b.y - a.y))
    along = (-(ax * dx + ay * dy) / (dx * dx + dy * dy)).clamp(0.0, 1.0)
    nearest = min(nearest, (ax + along * dx).hypot(ay + along * dy))
    if (a.y > point.y) != (b.y > point.y) and ax - ay * dx / dy > 0.0 { is_inside = not is_inside }
  }

  if is_inside { nearest } else { -nearest }
}

// The characters of ASCII by their width in 2,048ths of an em, as read from Liberation Sans.
const font_widths: List<(Int, Text)> = [
  (391, "'"),
  (455, "ijl"),
  (532, "|"),
  (569, " !,./:;I[\\]ft"),
  (682, "()-`r"),
  (684, "\{}"),
  (727, "\""),
  (797, "*"),
  (961, "^"),
  (1024, "Jcksvxyz"),
  (1139, "#$0123456789?L_abdeghnopqu"),
  (1196, "+<=>~"),
  (1251, "FTZ"),
  (1366, "&ABEKPSVXY"),
  (1479, "CDHNRUw"),
  (1593, "GOQ"),
  (1706, "Mm"),
  (1821, "%"),
  (1933, "W"),
  (2079, "@"),
]

pub fn text_width(ascii: Str, size: Int) -> F64 {
  units = ascii.bytes.sum(c => {
    font_widths.first_where(((_, chars)) => chars.has(c))?.0 else panic("it's printable ASCII")
  })

  F64(units * size) / 2048.0
}
