// Looks for a compact way to hang an arm's children, by changing their order and their drops.
// Any row gives a branch that balances and turns freely, so the search can't make one unsound.
import ./branches { Branch, Settings, Slot }
import ./positions

// What a millimetre of height costs, where a millimetre of width costs 100.
pub type HeightPrice = Int where it > 0

// One arm can't tell how much height is worth giving for width, since that depends on the whole
// mobile. So the mobile is laid out at each of these prices.
pub const height_prices: List<HeightPrice> = [12, 25, 50, 100, 200]

// Each try takes time for every child, so this keeps a very large family from taking hours.
const max_tries = 3000

// Ties go to the slimmer branch, which leaves more room for its neighbours.
pub fn cost(branch: Branch, height_price: HeightPrice) -> (Int, Int) {
  sweep = branch.sweep
  (100 * sweep.width() + height_price * sweep.height(), sweep.radii.sum())
}

data Goal { height_price: HeightPrice, longest_span: Int? = none }

// How much too long the branch's arm is.
fn Goal.excess(self, branch: Branch) -> Int {
  :arm(arm) = branch.shape else panic("a row hangs from an arm")
  if @longest_span is some(longest) { max(arm.bar.span - longest, 0) } else { 0 }
}

// The lower the better.
fn Goal.score(self, branch: Branch) -> (Int, (Int, Int)) {
  (@excess(branch), cost(branch, @height_price))
}

// A row, and the branch that it makes.
pub data Choice { row: List<Slot>, branch: Branch }

pub fn best_branch(children: [Branch], settings: Settings, height_price: HeightPrice) -> Branch {
  claim branches.is_sound(result, children, settings) and result.shape is :arm(_)

  best_of(children, starting_rows(children, settings), settings, Goal { height_price }).branch
}

// Returns none if no row is found whose span is at most `longest_span`. One is always found if the
// children's `clearance`s add up to no more than that, leaving out the widest child's.
pub fn best_within(
  children: [Branch],
  settings: Settings,
  height_price: HeightPrice,
  longest_span: Int,
) -> Choice? {
  goal = Goal { height_price, longest_span }
  starts = starting_rows(children, settings) + [winged_row(children, settings)]
  best = best_of(children, starts, settings, goal)
  if goal.excess(best.branch) == 0 { best } else { none }
}

// The span that it takes for a string to pass the whole of this branch.
pub fn clearance(branch: Branch, settings: Settings) -> Int {
  branch.sweep.width() / 2 + settings.gap
}

fn best_of(children: [Branch], starts: [List<Slot>], settings: Settings, goal: Goal) -> Choice {
  claim branches.is_sound(result.branch, children, settings) and result.branch.shape is :arm(_)

  climbs = starts.map(row => climb(children, row, settings, goal))
  climbs.min_by(choice => goal.score(choice.branch)) else panic("there's a starting row")
}

// A level row, and one that has every other child below its neighbours.
fn starting_rows(children: [Branch], settings: Settings) -> List<List<Slot>> {
  shortest_first = positions.sorted_by(children, child => layers(child))
  upper_count = children.size / 2
  drop = drop_below(children[shortest_first[upper_count - 1]], settings)
  zigzag = List.filled_by(children.size, at => if at % 2 == 1 {
    Slot { child: shortest_first[at / 2], drop: 0 }
  } else {
    Slot { child: shortest_first[upper_count + at / 2], drop }
  })

  [branches.level_row(children.size), zigzag]
}

// The widest child is in the middle, below the rest. Those zigzag outward on each side, narrowest
// first, so each one clears the strings beside it and adds only its own clearance to the span.
fn winged_row(children: [Branch], settings: Settings) -> List<Slot> {
  var order = positions.sorted_by(children, child => child.sweep.width())
  widest = order.pop() else panic("an arm has children")

  // They go to the left and right in turn, two high and then two low.
  var low_drop = 0
  for at, child in order {
    if at % 4 < 2 {
      low_drop = max(low_drop, drop_below(children[child], settings))
    }
  }

  var wings = [List<Slot>(), List<Slot>()], bottom = 0
  for at, child in order {
    drop = if at % 4 < 2 { 0 } else { low_drop }
    wings[at % 2].push(Slot { child, drop })
    bottom = max(bottom, drop + drop_below(children[child], settings))
  }

  wings[0].reversed() + [Slot { child: widest, drop: bottom }] + wings[1]
}

fn layers(branch: Branch) -> Size { branch.sweep.radii.size }

// The drop that clears the whole of this branch, however its string is rounded.
fn drop_below(branch: Branch, settings: Settings) -> Size {
  layers(branch) + settings.rounding_layers()
}

// Keeps each change that helps, until none does.
fn climb(children: [Branch], start: [Slot], settings: Settings, goal: Goal) -> Choice {
  claim branches.is_sound(result.branch, children, settings) and result.branch.shape is :arm(_)

  var row = copy start, best = branches.from_arm(children, start, settings)
  var tries = 0, at = 0, slots_without_gain = 0
  while slots_without_gain < row.size and tries < max_tries {
    slots_without_gain += 1
    for change in changes_at(children, row, at, settings) {
      tries += 1
      changed_row = apply(row, at, change)
      branch = branches.from_arm(children, changed_row, settings)
      if goal.score(branch) < goal.score(best) {
        best = branch
        row = changed_row
        slots_without_gain = 0
      }
    }

    at = (at + 1) % row.size
  }

  Choice { row, branch: best }
}

// A trade swaps two children and leaves the drops where they are. A move takes its drop along.
type Change = drop_to(Size) | trade_with(Size) | move_to(Size)

// How far along the row a child is tried.
const reach = 6

fn changes_at(children: [Branch], row: [Slot], at: Size, settings: Settings) -> List<Change> {
  (slot, rounding) = (row[at], settings.rounding_layers())
  var drops: List<Int> = [0, slot.drop - 4, slot.drop - 1, slot.drop + 1, slot.drop + 4]
  var changes = List<Change>()
  for other in max(at - reach, 0)..min(at + reach + 1, row.size) {
    if other == at { continue }
    changes.push(:move_to(other))
    if other > at { changes.push(:trade_with(other)) }
    if (other - at).abs() == 1 {
      // The child's top, or its widest part, can go just below any ledge of its neighbour.
      widest = children[slot.child].sweep.radii.find_max_by(radius => radius)
        else panic("a branch has a part")
      for ledge in ledges(children[row[other].child]) {
        drops.extend([row[other].drop + ledge, row[other].drop + ledge - widest])
      }
    }
  }

  // A string may have to change by a whole step before its child moves, or clears a ledge.
  drops += drops.map(drop => drop + rounding) + [slot.drop - rounding]
  drops.retain(drop => drop >= 0 and drop != slot.drop)
  drops.sort()
  drops.dedup()
  drops.map(drop => Change.drop_to(drop)) + changes
}

// The layers just below a branch's top tag, below its widest part, and below all of it.
fn ledges(branch: Branch) -> List<Int> {
  radii = branch.sweep.radii
  width = branch.sweep.width()
  below_top = radii.find_where(radius => radius != radii[0]) else radii.size
  widest = radii.find_last_where(radius => 2 * radius == width) else panic("a branch has a part")
  [below_top, widest + 1, radii.size]
}

fn apply(row: [Slot], at: Size, change: Change) -> List<Slot> {
  var changed = copy row
  match change {
    :drop_to(drop) => changed[at].drop = drop
    :trade_with(other) => {
      changed[at].child = row[other].child
      changed[other].child = row[at].child
    }
    :move_to(other) => changed.insert(other, changed.remove(at))
  }

  // One child always has the shortest string that it can.
  slack = changed.map(slot => slot.drop).min() else 0
  for edit slot in changed { slot.drop -= slack }
  changed
}
