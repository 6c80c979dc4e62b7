// Draws the assembly diagram: the mobile with all its arms in one plane, and a list of its strings.
import markup
import ./balance { Weight }
import ./beds { Place }
import ./design { Design }
import ./directions
import ./geometry { Point, mm }
import ./lettering
import ./mobiles { Cord, Mobile, Part }
import ./svg

// Later runs know a diagram by this, so changing it would stop them from replacing old ones.
pub const title = "Assembly diagram of a mobile"

const margin = 15 * mm
const note_size = 4 * mm
const line_height = 7 * mm
const least_width = 210 * mm

// Each generation's tags get the next of these.
const tag_colours = ["#f6c667", "#f3a48b", "#9fd0c0", "#a9c4ec", "#d4b8e4", "#cfdf9a"]

const instructions = [
  "Tie each string between the two holes that have its number, starting at the bottom.",
  "Lengths are from hole to hole, so allow extra for knots. Every part hangs on edge.",
]

pub fn summary(plan: Design) -> Text {
  parts = plan.mobile.parts
  tags = parts.count(part => part.kind is :tag(_)).with_noun("tag", "tags")
  arms = parts.count(part => part.kind is :arm).with_noun("arm", "arms")
  strings = plan.mobile.cords.size.with_noun("string", "strings")
  room = "{plan.width.ceil_div(mm)} mm across and {plan.height.ceil_div(mm)} mm high"
  "{tags}, {arms} and {strings} weigh {grams(plan.weight)} g, and turn in a space {room}."
}

// As in the summary, counts have commas and lengths don't.
pub fn string_counts(mobile: Mobile) -> Text {
  batches =
    mobile.batches().map(batch => "{batch.count.with_commas()} of {svg.number(batch.length)} mm")
  "Strings: {batches.join(", ")}."
}

fn grams(weight: Weight) -> Text {
  tenths = (weight + balance.gram / 20) / (balance.gram / 10)
  "{tenths / 10}.{tenths % 10}"
}

// With `places`, the list says which sheet each part is on.
pub fn draw(plan: Design, places: [Place]? = none) -> Text {
  mobile = plan.mobile
  box = geometry.bounds(mobile.parts.flat_map(part => {
    part.shape.outline().map(point => point.plus(part.origin))
  }))

  notes = [summary(plan)] + instructions.map(line => "{line}")
  rows = mobile.cords.map(cord => describe(mobile, cord, places))
  column_width = list_indent + widest(rows) + 8 * mm
  inner_width = max(max(box.width(), least_width), max(widest(notes), column_width))
  width = (inner_width + 2 * margin).round_up(mm)

  var body: List<Html> = ["<rect width=\"100%\" height=\"100%\" fill=\"#fffdf8\"/>\n"]
  var y = margin + 6 * mm
  body.push(svg.text("Assembly diagram", Point { x: margin, y }, 8 * mm))
  for note in notes {
    y += line_height
    body.push(svg.text(note, Point { x: margin, y: y + 2 * mm }, note_size))
  }

  y += margin
  body.push(picture(mobile, Point { x: (width - box.left - box.right) / 2, y }))
  y += box.bottom + margin

  row_count = rows.size.ceil_div(inner_width / column_width)
  for at, cord in mobile.cords {
    x = margin + at / row_count * column_width
    body.push(list_entry(cord, rows[at], Point { x, y: y + at % row_count * line_height }))
  }

  height = (y + row_count * line_height + margin / 2).round_up(mm)
  svg.document(title, width, height, body)
}

fn widest(lines: [Text]) -> Int {
  lines.map(line => lettering.width(line, note_size)).max() else 0
}

fn picture(mobile: Mobile, origin: Point) -> Html {
  var generations = List.filled(mobile.parts.size, 0)
  for cord in mobile.cords {
    is_below_tag = mobile.parts[cord.upper].kind is :tag(_)
    generations[cord.lower] = generations[cord.upper] + if is_below_tag { 1 } else { 0 }
  }

  parts = List.filled_by(mobile.parts.size, at => draw_part(mobile.parts[at], generations[at]))
  cords = mobile.cords.map(cord => draw_cord(cord))

  // The strings go on top, since a number can be wider than the gap beside its string.
  "<g transform=\"{svg.translate(origin)}\">\n{parts}{cords}</g>\n"
}

fn draw_part(part: Part, generation: Int) -> Html {
  colour = if part.kind is :tag(_) { tag_colours[generation % tag_colours.size] } else { "#dcc39a" }
  """
    <g class="{part.kind.word()}" transform="{svg.translate(part.origin)}">
    <g fill="{colour}" stroke="#5b4a36" stroke-width="0.3">
    {svg.outline(part)}<g fill="#fffdf8">
    {svg.openings(part)}</g></g>
    <g fill="#221c14">
    {svg.engraving(part)}</g>
    </g>

    """
}

fn draw_cord(cord: Cord) -> Html {
  end = cord.start.plus(Point { x: 0, y: cord.length })
  (x, top, bottom) = (svg.number(end.x), svg.number(cord.start.y), svg.number(end.y))
  """
    <g class="string">
    <line x1="{x}" y1="{top}" x2="{x}" y2="{bottom}" stroke="#3d4a5c" stroke-width="0.4"/>
    {badge(cord.number, end.plus(Point { x: 0, y: -11 * mm }))}</g>

    """
}

fn badge(number: Int, centre: Point) -> Html {
  size = 7 * mm / 2
  width = max(lettering.width("{number}", size) + 2 * mm, 6 * mm)
  (x, y) = (svg.number(centre.x - width / 2), svg.number(centre.y - 3 * mm))
  digits = svg.text("{number}", centre.plus(Point { x: 0, y: 125 }), size, :middle)
  """
    <rect x="{x}" y="{y}" width="{svg.number(width)}" height="6" rx="3" fill="#3d4a5c"/>
    <g fill="#fff">{digits}</g>

    """
}

// The room for a string's number and length.
const list_indent = 33 * mm

fn list_entry(cord: Cord, description: Str, corner: Point) -> Html {
  number = badge(cord.number, corner.plus(Point { x: 5 * mm, y: -140 }))
  length_end = corner.plus(Point { x: list_indent - 4 * mm, y: 0 })
  length = svg.text("{svg.number(cord.length)} mm", length_end, note_size, :end)
  ends = svg.text(description, corner.plus(Point { x: list_indent, y: 0 }), note_size)
  "<g class=\"listed\">\n{number}{length}{ends}</g>\n"
}

fn describe(mobile: Mobile, cord: Cord, places: [Place]?) -> Text {
  [cord.upper, cord.lower]
    .map(at => {
      name = part_name(mobile.parts[at])
      if places is some(all) { "{name} (sheet {all[at].sheet + 1})" } else { name }
    })
    .join(" → ")
}

// An arm goes by the number of its pivot hole.
fn part_name(part: Part) -> Text {
  match part.kind {
    :ring => "ring"
    :tag(label) => directions.isolated(label.name)
    :arm => "arm {part.holes[0].number}"
  }
}

expect grams(balance.gram * 1996 / 100) == "20.0"
