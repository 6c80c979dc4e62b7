// Hangs finished branches from a tag or an arm, which makes a larger branch.
part branch_rules, proofs/branches

import ./arms { Arm, Bar }
import ./balance { Load, Materials, Weight }
import ./geometry { Length, Point, mm }
import ./sweeps { Sweep }
import ./tags { Tag }

// `gap` is the least room between any two things that turn. If there's a `string_step`, every
// string's length is a multiple of it.
pub data Settings { materials: Materials, text_size: Int, gap: Length, string_step: Step? = none }

pub type Step = Int where it >= mm

pub type Shape = tag(Tag) | arm(Arm)

pub fn Shape.outline(self) -> List<Point> {
  claim every point in result {
    (point.x - @axis()).abs() <= @radius() and 0 <= point.y <= @height()
  }

  match self {
    :tag(tag) => tag.outline()
    :arm(arm) => arm.outline()
  }
}

// The hole that the shape hangs by.
pub fn Shape.top_hole(self) -> Point {
  claim result.x == @axis() and result.y == @top_hole_y()

  match self {
    :tag(_) => Point { x: 0, y: tags.hole_inset }
    :arm(arm) => arm.pivot_hole()
  }
}

// How far the shape reaches to either side of its top hole.
pub spec fn Shape.radius(self) -> Int {
  match self {
    :tag(tag) => tag.half_width
    :arm(arm) => arm.radius()
  }
}

pub spec fn Shape.height(self) -> Int {
  match self {
    :tag(tag) => tag.height
    :arm(arm) => arm.bar.exact_height()
  }
}

// The x of the top hole, which the shape turns about.
pub spec fn Shape.axis(self) -> Int {
  match self {
    :tag(_) => 0
    :arm(arm) => arm.pivot
  }
}

pub spec fn Shape.top_hole_y(self) -> Int {
  claim 0 <= result <= @height()

  match self {
    :tag(_) => tags.hole_inset
    :arm(arm) => arm.exact_pivot_y()
  }
}

// The area that's left once the top hole is cut.
pub spec fn Shape.area(self) -> Int {
  match self {
    :tag(tag) => tag.area()
    :arm(arm) => arm.area()
  }
}

// The moment of that area about the axis. A tag is the same on its left and right.
pub spec fn Shape.moment(self) -> Int {
  match self {
    :tag(_) => 0
    :arm(arm) => arm.moment()
  }
}

// Where a child's string is tied, and its length from that hole to the child's top hole.
pub data Tie { hole: Point, length: Int }

// A part with all that hangs below it. There's a tie for each child, in the children's order.
pub data Branch { shape: Shape, ties: List<Tie>, sweep: Sweep, weight: Weight }
  where weight > 0 and sweep.radii.size > 0

// A child's place in the row below an arm. `drop` is how many layers lower it hangs than it has to,
// before its string is rounded up.
pub data Slot { child: Size, drop: Size }

const room_for_knots = 15 * mm

// The highest layer at which a child can start, below a part of this height.
fn first_layer_below(height: Int, settings: Settings) -> Size {
  sweeps.layers_in(height + max(room_for_knots, settings.gap))
}

// Returns the shortest string that puts the branch's top at this layer or below it, and how far
// below it that is.
fn Branch.tied_to(self, hole: Point, layer: Size, step: Step?) -> (Tie, Length) {
  claim result.0.hole == hole and drop(self, result.0) == layer * sweeps.layer_height + result.1
  claim if step is some(multiple) {
    result.0.length % multiple == 0 and result.1 < multiple
  } else {
    result.1 == 0
  }

  least = layer * sweeps.layer_height + @shape.top_hole().y - hole.y
  length = if step is some(multiple) { least.round_up(multiple) } else { least }
  (Tie { hole, length }, length - least)
}

// The most layers by which rounding can lower a branch. Strings are already whole millimetres.
pub fn Settings.rounding_layers(self) -> Size { sweeps.layers_in((@string_step else mm) - mm) }

fn Branch.weight_on(self, tie: Tie, materials: Materials) -> Weight {
  @weight + materials.string_weight(tie.length)
}

pub fn from_tag(tag: Tag, child: read Branch?, settings: Settings) -> Branch {
  claim is_sound(result, if child is some(only) { [only] } else { [] }, settings)
  claim result.shape == :tag(tag)

  materials = settings.materials
  var branch = Branch {
    shape: :tag(tag),
    ties: [],
    sweep: sweeps.of_part(tag.half_width, tag.height, settings.gap),
    weight: materials.sheet_weight(tag.area()),
  }

  if child is some(below) {
    first_layer = first_layer_below(tag.height, settings)
    (tie, rounding) = below.tied_to(tag.lower_hole(), first_layer, settings.string_step)
    branch.ties.push(tie)
    branch.sweep.cover(below.sweep.lowered(rounding), first_layer, 0)
    branch.weight += below.weight_on(tie, materials) - materials.hole_weight()
  }

  branch
}

// `row` has a slot for each child, from left to right.
pub fn from_arm(children: [Branch], row: [Slot], settings: Settings) -> Branch {
  require row.size == children.size
  claim is_sound(result, children, settings) and result.shape is :arm(_)

  slots = slots_of_children(row)
  HungRow { bar, first_layer, lowered, places, ties } = hang_row(children, row, slots, settings)
  (arm, weight) = balance_arm(bar, children, ties, settings.materials)
  sweep = sweep_of_arm(arm, lowered, places, first_layer, settings.gap)
  prove every i, child in children { sweeps_child(sweep, arm.pivot, child, ties[i]) }

  prove every a in 0..ties.size {
    every b in 0..ties.size {
      if a != b {
        stay_apart(children[a], ties[a], children[b], ties[b], settings.gap)
      }
    }
  } by {
    children_stay_apart(
      children[a],
      ties[a],
      lowered[slots[a]],
      children[b],
      ties[b],
      lowered[slots[b]],
      first_layer,
      settings.gap,
    )
  }

  Branch { shape: :arm(arm), ties, sweep, weight }
}

// `lowered` and `places` are in the row's order, and `ties` in the children's.
data HungRow {
  bar: Bar,
  first_layer: Size,
  lowered: List<Sweep>,
  places: List<Int>,
  ties: List<Tie>,
}

// Rounding a string lowers its child, which may then need more room. That moves the holes along the
// arch, which changes the rounding again. The row only ever spreads, so this comes to rest.
fn hang_row(children: [Branch], row: [Slot], slots: [Size], settings: Settings) -> HungRow {
  proved require slots.size == row.size and row.size == children.size
  proved require every child, at in slots { at < row.size and row[at].child == child }
  claim result.lowered.size == row.size and result.places.size == row.size
  claim result.ties.size == row.size
  claim result.first_layer == first_layer_below(result.bar.height(), settings)
  claim every right in 0..row.size {
    every left in 0..right {
      sweeps.are_apart(
        result.lowered[left],
        result.lowered[right],
        result.places[right] - result.places[left],
        settings.gap,
      )
    }
  }

  claim every i, tie in result.ties {
    is_tied_at(result.bar, result.places[slots[i]], tie, settings)
      and is_placed(children[i], tie, result.lowered[slots[i]], result.first_layer)
  }

  var distances: List<Length> = row.map(slot => slot.drop * sweeps.layer_height)
  var earlier: List<Int>? = none
  loop {
    lowered = List.filled_by(row.size, at => children[row[at].child].sweep.lowered(distances[at]))
    places = sweeps.space_out(lowered, settings.gap, earlier)
    bar = Bar { span: places[places.size - 1] }
    first_layer = first_layer_below(bar.height(), settings)

    spec spaced_for = distances
    var ties = List<Tie>(), has_moved = false
    ties.reserve(row.size)
    for number, at in slots {
      invariant ties.size == number
      invariant if not has_moved { distances == spaced_for }
      invariant every i, tie in ties {
        is_tied_at(bar, places[slots[i]], tie, settings)
          and if not has_moved { is_placed(children[i], tie, lowered[slots[i]], first_layer) }
      }

      (hole, layers) = (bar.hole(places[at]), row[at].drop)
      (tie, rounding) = children[number].tied_to(hole, first_layer + layers, settings.string_step)
      distance = layers * sweeps.layer_height + rounding
      if distance != distances[at] { has_moved = true }
      distances[at] = distance
      ties.push(tie)
    }

    if not has_moved { return HungRow { bar, first_layer, lowered, places, ties } }
    earlier = places
  }
}

// Returns the arm that balances the children, and the weight of it and them.
fn balance_arm(bar: Bar, children: [Branch], ties: [Tie], materials: Materials) -> (Arm, Weight) {
  require ties.size == children.size
  claim result.0.bar == bar and every tie in ties { 0 <= tie.hole.x <= bar.span }
  claim balances(:arm(result.0), ties, children, result.1, materials)

  var loads = List<Load>()
  for at, tie in ties {
    invariant loads.size == at
    invariant every i, load in loads {
      load.x == ties[i].hole.x
        and load.weight - materials.sheet * geometry.hole_area
          == pull(children[i], ties[i], materials)
    }

    loads.push(Load { x: tie.hole.x, weight: children[at].weight_on(tie, materials) })
  }

  arm = arms.carrying(bar, loads, materials)
  prove every at, tie in ties { loads[at].x == tie.hole.x }
  (arm, arm.weight + loads.sum(load => load.weight))
}

// The row's sweeps start at `first_layer`, and their strings are at `places`.
fn sweep_of_arm(arm: Arm, row: [Sweep], places: [Int], first_layer: Size, gap: Length) -> Sweep {
  require places.size == row.size
  spec outermost = max(arm.pivot, arm.bar.span - arm.pivot)
  claim sweeps_part(result, :arm(arm), gap)
  claim result.radii.size >= first_layer
    and every layer in 0..first_layer { result.radii[layer] >= outermost }
  claim every at, inner in row {
    sweeps.covers(result, inner, first_layer, (places[at] - arm.pivot).abs())
  }

  var sweep = sweeps.of_part(arm.radius(), arm.bar.height(), gap)

  // Between the arm and its children there are only strings, which swing round with it.
  sweep.radii.grow_to(first_layer, max(arm.pivot, arm.bar.span - arm.pivot))
  for at, inner in row {
    sweep.cover(inner, first_layer, (places[at] - arm.pivot).abs())
  }

  sweep
}

// Returns the position in the row of each child.
fn slots_of_children(row: [Slot]) -> List<Size> {
  claim result.size == row.size
  claim every child, at in result { at < row.size and row[at].child == child }

  var slots = List<Size?>.filled(row.size, none)
  for at, slot in row { slots[slot.child] = at }
  slots.map(at => at else panic("every child has a slot"))
}

// The children in their own order, on the shortest strings.
pub fn level_row(child_count: Size) -> List<Slot> {
  List.filled_by(child_count, child => Slot { child, drop: 0 })
}
