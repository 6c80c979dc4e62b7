// What the two drawings share. Both are at full size, with a millimetre as their unit.
import markup
import ./directions { Direction }
import ./geometry { Point }
import ./lettering
import ./mobiles { Hole, Part }

type Millimetres = Decimal(2)

pub fn number(length: Int) -> Text { Millimetres.units(length).text().without_trailing_zeros() }

pub fn document(title: Str, width: Int, height: Int, body: [Html]) -> Text {
  (w, h) = (number(width), number(height))
  page: Html = """
    <svg xmlns="http://www.w3.org/2000/svg" width="{w}mm" height="{h}mm" viewBox="0 0 {w} {h}" font-family="{lettering.font_family}">
    <title>{title}</title>
    {body}</svg>

    """
  page.xml()
}

// A drawing's title is its first, leaving out any in a comment or in a drawing that's pasted into
// it. An editor that saves it again may put other elements first, and give this one attributes.
pub fn has_title(contents: [u8], title: Str) -> Bool {
  var rest = contents, depth = 0
  while rest.cut('<').1 is some(opened) {
    (tag, some(after)) =
      opened.cut_bytes(if opened.starts_with("!--") { "-->" } else { ">" }) else return false
    if tag.starts_with("title") and depth <= 1 {
      return after.cut_bytes("</title").0.trim() == title.bytes
    }

    if tag.starts_with("/") {
      depth -= 1
    } else if not (tag.starts_with("!") or tag.starts_with("?") or tag.ends_with("/")) {
      depth += 1
    }

    rest = after
  }

  false
}

expect has_title("<svg>\n<title\n  id=\"title1\">Ours</title></svg>", "Ours")
expect not has_title("<svg><title>Mine</title><g><title>Ours</title></g></svg>", "Ours")
expect not has_title("<svg><title>Ours, edited</title></svg>", "Ours")
expect not has_title("<svg><text>Ours</text></svg>", "Ours")

pub table Anchor | word: Str {
  start          | "start"
  middle         | "middle"
  end            | "end"
}

// `at` is on the baseline.
pub fn text(
  words: Str,
  at: Point,
  size: Int,
  anchor: Anchor = :start,
  direction: Direction = :left_to_right,
) -> Html {
  (x, y) = (number(at.x), number(at.y))

  // None leaves an attribute out. Some viewers heed `direction` only if `unicode-bidi` is set too.
  (way, bidi): (Literal?, Literal?) = match direction {
    :left_to_right => (none, none)
    :right_to_left => ("rtl", "embed")
  }

  """
    <text x="{x}" y="{y}" font-size="{number(size)}" text-anchor="{anchor.word}" direction="{way}" unicode-bidi="{bidi}">{words}</text>

    """
}

pub fn circle(centre: Point, radius: Int) -> Html {
  "<circle cx=\"{number(centre.x)}\" cy=\"{number(centre.y)}\" r=\"{number(radius)}\"/>\n"
}

pub fn translate(by: Point) -> Text { "translate({number(by.x)} {number(by.y)})" }

// The openings come first, since a part can shift once its outline is cut.
pub fn openings(part: Part) -> List<Html> {
  var circles = part.holes.map(hole => circle(hole.at, geometry.hole_radius))
  if part.shape is :tag(tag) and tag.opening is some(opening) {
    circles.push(circle(Point { x: 0, y: opening.y }, opening.radius))
  }

  circles
}

pub fn outline(part: Part) -> Html {
  points = part.shape.outline().map(point => "{number(point.x)},{number(point.y)}").join(" ")
  "<polygon points=\"{points}\"/>\n"
}

const digit_size = 240

// Returns the middle of the baseline of a hole's number.
pub fn number_place(part: Part, hole: Hole) -> Point {
  offset = match part.shape {
    :tag(_) => Point { x: 200 + lettering.width("{hole.number}", digit_size) / 2, y: 85 }
    :arm(arm) => Point { x: 0, y: if hole.at == arm.pivot_hole() { 340 } else { -170 } }
  }

  hole.at.plus(offset)
}

// The number of each hole, and then the name if there is one.
pub fn engraving(part: Part) -> List<Html> {
  var texts = part.holes.map(hole => {
    text("{hole.number}", number_place(part, hole), digit_size, :middle)
  })

  if part.shape is :tag(tag) {
    for line in tag.lines {
      baseline = Point { x: 0, y: line.baseline }
      texts.push(text(line.text, baseline, line.size, :middle, line.direction))
    }
  }

  texts
}

expect [0, 5, -250, 1200].map(length => number(length)) == ["0", "0.05", "-2.5", "12"]
expect text("<Tom & Jo>", Point { x: 0, y: 0 }, 100).text().contains(">&lt;Tom &amp; Jo&gt;<")
