// Hangs finished branches from a tag or an arm, which makes a larger branch.
import ./arms { Arm, Bar }
import ./balance { Load, Materials, Weight }
import ./geometry { Point, mm }
import ./sweeps { Sweep }
import ./tags { Tag }

// `gap` is the least room between any two things that turn.
pub data Settings { materials: Materials, text_size: Int, gap: Int }

pub type Shape = tag(Tag) | arm(Arm)

pub fn Shape.outline(self) -> List<Point> {
  claim every point in result {
    (point.x - @top_hole().x).abs() <= @radius() and 0 <= point.y <= @height()
  }

  match self {
    :tag(tag) => tag.outline()
    :arm(arm) => arm.outline()
  }
}

// The hole that the shape hangs by.
pub fn Shape.top_hole(self) -> Point {
  match self {
    :tag(_) => Point { x: 0, y: tags.hole_inset }
    :arm(arm) => arm.pivot_hole()
  }
}

// How far the shape reaches to either side of its top hole.
pub fn Shape.radius(self) -> Int {
  match self {
    :tag(tag) => tag.half_width
    :arm(arm) => arm.radius()
  }
}

pub fn Shape.height(self) -> Int {
  match self {
    :tag(tag) => tag.height
    :arm(arm) => arm.bar.height()
  }
}

// The x of the top hole, which the shape turns about.
pub spec fn Shape.axis(self) -> Int {
  match self {
    :tag(_) => 0
    :arm(arm) => arm.pivot
  }
}

// The area that's left once the top hole is cut.
pub spec fn Shape.area(self) -> Int {
  match self {
    :tag(tag) => tag.area()
    :arm(arm) => arm.area()
  }
}

// The moment of that area about the axis. A tag is the same on its left and right.
pub spec fn Shape.moment(self) -> Int {
  match self {
    :tag(_) => 0
    :arm(arm) => arm.moment()
  }
}

// Where a child's string is tied, and its length from that hole to the child's top hole.
pub data Tie { hole: Point, length: Int }

// A part with all that hangs below it. There's a tie for each child, in the children's order.
pub data Branch { shape: Shape, ties: List<Tie>, sweep: Sweep, weight: Weight } where weight > 0

// A child's place in the row below an arm. `drop` is how many layers lower it hangs than it has to.
pub data Slot { child: Size, drop: Size }

const room_for_knots = 15 * mm

// The highest layer at which a child can start, below a part of this height.
fn first_layer_below(height: Int, settings: Settings) -> Size {
  sweeps.layers_in(height + max(room_for_knots, settings.gap))
}

fn Branch.tied_to(self, hole: Point, first_layer: Size) -> Tie {
  Tie { hole, length: first_layer * sweeps.layer_height + @shape.top_hole().y - hole.y }
}

fn Branch.weight_on(self, tie: Tie, materials: Materials) -> Weight {
  @weight + materials.string_weight(tie.length)
}

// What a child adds to its parent's branch: its weight and its string's, less the hole for that.
pub spec fn pull(child: Branch, tie: Tie, materials: Materials) -> Int {
  child.weight + tie.length * materials.string * 100 - materials.sheet * geometry.hole_area
}

// The branch weighs what its part, its strings and its children do, and it hangs level.
pub spec fn is_balanced(branch: Branch, children: [Branch], materials: Materials) -> Bool {
  if branch.ties.size != children.size { return false }
  (shape, ties, all) = (branch.shape, branch.ties, range_list(0, children.size))
  weight = all.sum(at => pull(children[at], ties[at], materials))
  torque = all.sum(at => pull(children[at], ties[at], materials) * (ties[at].hole.x - shape.axis()))
  branch.weight == materials.sheet * shape.area() + weight
    and 2 * (materials.sheet * shape.moment() + torque).abs() <= branch.weight
}

pub fn from_tag(tag: Tag, child: read Branch?, settings: Settings) -> Branch {
  claim is_balanced(result, if child is some(only) { [only] } else { [] }, settings.materials)

  materials = settings.materials
  var branch = Branch {
    shape: :tag(tag),
    ties: [],
    sweep: sweeps.of_part(tag.half_width, tag.height, settings.gap),
    weight: materials.sheet_weight(tag.area()),
  }

  if child is some(below) {
    first_layer = first_layer_below(tag.height, settings)
    tie = below.tied_to(tag.lower_hole(), first_layer)
    branch.ties.push(tie)
    branch.sweep.cover(below.sweep, first_layer, 0)
    branch.weight += below.weight_on(tie, materials) - materials.hole_weight()
  }

  branch
}

// `row` has a slot for each child, from left to right.
pub fn from_arm(children: [Branch], row: [Slot], settings: Settings) -> Branch {
  require row.size == children.size
  claim is_balanced(result, children, settings.materials)

  lowered = row.map(slot => children[slot.child].sweep.lowered(slot.drop))
  places = sweeps.space_out(lowered, settings.gap)
  bar = Bar { span: places[places.size - 1] }
  first_layer = first_layer_below(bar.height(), settings)

  var ties = List<Tie>(), loads = List<Load>()
  for number, at in slots_of_children(row) {
    invariant ties.size == number and loads.size == number
    invariant every i, load in loads {
      load.x == ties[i].hole.x
        and load.weight - settings.materials.sheet * geometry.hole_area
          == pull(children[i], ties[i], settings.materials)
    }

    child = children[number]
    tie = child.tied_to(bar.hole(places[at]), first_layer + row[at].drop)
    ties.push(tie)
    loads.push(Load { x: places[at], weight: child.weight_on(tie, settings.materials) })
  }

  arm = arms.carrying(bar, loads, settings.materials)
  var sweep = sweeps.of_part(arm.radius(), bar.height(), settings.gap)

  // Between the arm and its children there are only strings, which swing round with it.
  sweep.radii.grow_to(first_layer, max(arm.pivot, bar.span - arm.pivot))
  for at, child_sweep in lowered {
    sweep.cover(child_sweep, first_layer, (places[at] - arm.pivot).abs())
  }

  Branch { shape: :arm(arm), ties, sweep, weight: arm.weight + loads.sum(load => load.weight) }
}

// Returns the position in the row of each child.
fn slots_of_children(row: [Slot]) -> List<Size> {
  claim result.size == row.size
  claim every child, at in result { at < row.size and row[at].child == child }

  var slots = List<Size?>.filled(row.size, none)
  for at, slot in row { slots[slot.child] = at }
  slots.map(at => at else panic("every child has a slot"))
}

// The children in their own order, on the shortest strings.
pub fn level_row(child_count: Size) -> List<Slot> {
  List.filled_by(child_count, child => Slot { child, drop: 0 })
}
