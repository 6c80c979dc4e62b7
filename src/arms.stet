// Shapes and balances an arm, which is an arched bar with a boss on top for its pivot hole.
//
// The shape is chosen so that the pivot can be worked out in one go. The bar doesn't depend on the
// pivot, and the boss has the same weight on each side of it, so it doesn't tip the arm. The arch
// and the boss keep the pivot above the holes that it carries, so a nudged arm swings back.
import ./balance { Load, Materials, Weight }
import ./geometry { Point, mm }

// x is 0 at the arm's first hole, and `span` at its last. No part of the arm is above y = 0.
pub data Bar { span: Size }

pub type Arm { pub readonly bar: Bar, pub readonly pivot: Int, pub readonly weight: Weight }
  claim 0 <= @pivot <= @bar.span

// The boss's right half, as heights above the bar's top edge.
const boss = [
  (0, 800),
  (100, 788),
  (200, 750),
  (290, 690),
  (370, 605),
  (430, 500),
  (480, 370),
  (540, 240),
  (620, 125),
  (740, 40),
  (900, 0),
].map(((x, y)) => Point { x, y })

const boss_height = 8 * mm
const boss_half_width = 9 * mm

// Returns twice the area between y = 0 and a line that runs from left to right.
fn doubled_area_under(line: [Point]) -> Int {
  var total = 0
  for i in 1..line.size {
    total += (line[i].x - line[i - 1].x) * (line[i].y + line[i - 1].y)
  }

  total
}

const boss_area = doubled_area_under(boss)

pub fn Bar.middle(self) -> Int { @span / 2 }

// A longer bar is made deeper, to stay stiff.
fn Bar.half_depth(self) -> Int { (@span / 80).round_up(mm / 2).clamp(5 * mm, 20 * mm) }

// From the middle to where a round end begins. There's room for the boss over any hole.
fn Bar.half_length(self) -> Int { @span - @middle() + boss_half_width }

// From end to end.
pub fn Bar.length(self) -> Int { 2 * (@half_length() + @half_depth()) }

// The height of the centre line, which is a parabola that falls by a tenth of the bar's length.
fn Bar.centre_line(self, x: Int) -> Int {
  claim result == boss_height + @half_depth() + fall(x - @middle(), @half_length())

  across = i128(x - @middle())
  boss_height + @half_depth() + Int(across * across / (5 * @half_length()))
}

spec fn fall(across: Int, half_length: Int) -> Int {
  require half_length > 0
  claim result >= 0

  across * across / (5 * half_length)
}

proof fn ends_are_lowest(across: Int, end: Int, half_length: Int) {
  require half_length > 0
  claim if across.abs() <= end { fall(across, half_length) <= fall(end, half_length) }
}

pub fn Bar.area(self) -> Int {
  ends = 2 * doubled_area_under(geometry.quarter_circle(@half_depth()))
  4 * @half_length() * @half_depth() + ends
}

// These two are for claims, which need values that can't overflow.
pub spec fn Bar.exact_height(self) -> Int {
  boss_height + 2 * @half_depth() + fall(@half_length() + @half_depth(), @half_length())
}

pub spec fn Arm.exact_pivot_y(self) -> Int {
  claim 0 <= result <= @bar.exact_height()

  proof ends_are_lowest(
    @pivot - @bar.middle(),
    @bar.half_length() + @bar.half_depth(),
    @bar.half_length(),
  )

  (boss_height + fall(@pivot - @bar.middle(), @bar.half_length()) - 9 * mm / 2).ceil_div(mm) * mm
}

pub fn Bar.height(self) -> Int {
  claim result == @exact_height()

  @centre_line(@middle() + @half_length() + @half_depth()) + @half_depth()
}

// Holes are at whole millimetres down the arm, so that the strings are whole millimetres long.
pub fn Bar.hole(self, x: Int) -> Point {
  claim result.x == x and if 0 <= x <= @span { 0 <= result.y <= @exact_height() }

  proof ends_are_lowest(x - @middle(), @half_length() + @half_depth(), @half_length())
  Point { x, y: (@centre_line(x) + @half_depth() - 4 * mm).round_up(mm) }
}

pub fn Arm.pivot_hole(self) -> Point {
  claim result.x == @pivot and result.y == @exact_pivot_y()

  Point { x: @pivot, y: (@bar.centre_line(@pivot) - @bar.half_depth() - 9 * mm / 2).round_up(mm) }
}

// How far the arm reaches from its pivot.
pub fn Arm.radius(self) -> Int {
  (@pivot - @bar.middle()).abs() + @bar.half_length() + @bar.half_depth()
}

// The area that's left once the pivot hole is cut.
pub spec fn Arm.area(self) -> Int { @bar.area() + boss_area - geometry.hole_area }

// The moment of that area about the pivot. The boss and its hole are centred there, so have none.
pub spec fn Arm.moment(self) -> Int { @bar.area() * (@bar.middle() - @pivot) }

// How hard the loads and the bar, less what's cut out for its holes, tip the arm about its pivot.
pub spec fn tipping(arm: Arm, loads: [Load], sheet: Int) -> Int {
  loads.sum(load => (load.weight - sheet * geometry.hole_area) * (load.x - arm.pivot))
    + sheet * arm.moment()
}

// Each load is all that hangs from one hole, with its string.
pub fn carrying(bar: Bar, loads: [Load], materials: Materials) -> Arm {
  require loads.all(load => 0 <= load.x <= bar.span)
  claim result.bar == bar
  claim result.weight == materials.sheet * (result.area() - loads.size * geometry.hole_area)

  // The pivot is within half a unit, or 0.005 mm, of the centre of all the weight.
  claim 2 * tipping(result, loads, materials.sheet).abs()
    <= balance.total_weight(loads) + result.weight

  bar_area = bar.area()
  hole = materials.hole_weight()
  at_holes = loads.map(load => Load { x: load.x, weight: load.weight - hole })
  at_middle = Load { x: bar.middle(), weight: materials.sheet_weight(bar_area) }
  spec lighter = at_holes
  pivot = balance.centre(at_holes + [at_middle])
  proof lightened(loads, lighter, hole, pivot)

  area = bar_area + boss_area - (loads.size + 1) * geometry.hole_area
  Arm { bar, pivot, weight: materials.sheet_weight(area) }
}

proof fn lightened(loads: [Load], lighter: [Load], less: Weight, pivot: Int) {
  require lighter.size == loads.size
  require every i, load in loads {
    lighter[i].x == load.x and lighter[i].weight == load.weight - less
  }

  claim balance.torque(lighter, pivot) == loads.sum(load => (load.weight - less) * (load.x - pivot))
  claim balance.total_weight(lighter) == balance.total_weight(loads) - loads.size * less

  if loads.size > 0 {
    lightened(loads[..loads.size - 1], lighter[..loads.size - 1], less, pivot)
  }
}

// An upright cut through an arm: how far it goes above and below the centre line at x.
data Section { x: Int, above: Int, below: Int }

spec fn Bar.has_room_for(self, section: Section) -> Bool {
  (section.x - @middle()).abs() <= @half_length() + @half_depth()
    and 0 <= section.above <= @half_depth() + boss_height
    and 0 <= section.below <= @half_depth()
}

// Returns the sections at which the outline bends, from left to right.
fn Arm.sections(self) -> List<Section> {
  claim every section in result { @bar.has_room_for(section) }

  depth = @bar.half_depth()
  left = @bar.middle() - @bar.half_length()
  right = @bar.middle() + @bar.half_length()
  var sections = List<Section>()
  for p in geometry.quarter_circle(depth) {
    for x in [left - p.x, right + p.x] { sections.push(Section { x, above: p.y, below: p.y }) }
  }

  for p in boss {
    invariant every section in sections { @bar.has_room_for(section) }

    for x in [@pivot - p.x, @pivot + p.x] {
      sections.push(Section { x, above: depth + p.y, below: depth })
    }
  }

  // Straight lines of this length stay within one unit of the parabola.
  step = (20 * @bar.half_length()).isqrt()
  for x in left..right by step {
    if (x - @pivot).abs() > boss_half_width {
      sections.push(Section { x, above: depth, below: depth })
    }
  }

  sections.sort_by(section => section.x)
  prove every section in sections { @bar.has_room_for(section) }
  sections.dedup()
  sections
}

// Both edges bend at the same sections, so arching the bar moves no weight sideways.
pub fn Arm.outline(self) -> List<Point> {
  claim every point in result {
    (point.x - @pivot).abs() <= @radius() and 0 <= point.y <= @bar.exact_height()
  }

  sections = @sections()
  spec end = @bar.half_length() + @bar.half_depth()
  prove every s in sections {
    fall(s.x - @bar.middle(), @bar.half_length()) <= fall(end, @bar.half_length())
  } by {
    ends_are_lowest(s.x - @bar.middle(), end, @bar.half_length())
  }

  top = sections.map(s => Point { x: s.x, y: @bar.centre_line(s.x) - s.above })
  bottom = sections.map(s => Point { x: s.x, y: @bar.centre_line(s.x) + s.below })
  top + bottom[1..bottom.size - 1].reversed()
}
