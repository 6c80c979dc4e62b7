// Looks for a compact way to hang an arm's children, by changing their order and their drops.
// Any row gives a branch that balances and turns freely, so the search can't make one unsound.
import ./branches { Branch, Settings, Slot }

// What a millimetre of height costs, where a millimetre of width costs 100.
pub type HeightPrice = Int where it > 0

// Each try takes time for every child, so this keeps a very large family from taking hours.
const max_tries = 3000

// Ties go to the slimmer branch, which leaves more room for its neighbours.
fn cost(branch: Branch, height_price: HeightPrice) -> (Int, Int) {
  sweep = branch.sweep
  (100 * sweep.width() + height_price * sweep.height(), sweep.radii.sum())
}

pub fn best_branch(children: [Branch], settings: Settings, height_price: HeightPrice) -> Branch {
  claim branches.is_sound(result, children, settings) and result.shape is :arm(_)

  climbs = starting_rows(children).map(row => climb(children, row, settings, height_price))
  climbs.min_by(branch => cost(branch, height_price)) else panic("there's a starting row")
}

// A level row, and one that has every other child below its neighbours.
fn starting_rows(children: [Branch]) -> List<List<Slot>> {
  level = branches.level_row(children.size)
  shortest_first = level.map(slot => slot.child).sorted_by(child => layers(children[child]))
  upper_count = children.size / 2
  drop = layers(children[shortest_first[upper_count - 1]])
  zigzag = List.filled_by(children.size, at => if at % 2 == 1 {
    Slot { child: shortest_first[at / 2], drop: 0 }
  } else {
    Slot { child: shortest_first[upper_count + at / 2], drop }
  })

  [level, zigzag]
}

fn layers(branch: Branch) -> Size { branch.sweep.radii.size }

// Keeps each change that helps, until none does.
fn climb(children: [Branch], start: [Slot], settings: Settings, price: HeightPrice) -> Branch {
  claim branches.is_sound(result, children, settings) and result.shape is :arm(_)

  var row = copy start, best = branches.from_arm(children, start, settings)
  var tries = 0, at = 0, slots_without_gain = 0
  while slots_without_gain < row.size and tries < max_tries {
    slots_without_gain += 1
    for change in changes_at(children, row, at) {
      tries += 1
      changed_row = apply(row, at, change)
      branch = branches.from_arm(children, changed_row, settings)
      if cost(branch, price) < cost(best, price) {
        best = branch
        row = changed_row
        slots_without_gain = 0
      }
    }

    at = (at + 1) % row.size
  }

  best
}

// A trade swaps two children and leaves the drops where they are. A move takes its drop along.
type Change = drop_to(Size) | trade_with(Size) | move_to(Size)

// How far along the row a child is tried.
const reach = 6

fn changes_at(children: [Branch], row: [Slot], at: Size) -> List<Change> {
  slot = row[at]
  var drops: List<Int> = [0, slot.drop - 4, slot.drop - 1, slot.drop + 1, slot.drop + 4]
  var changes = List<Change>()
  for other in max(at - reach, 0)..min(at + reach + 1, row.size) {
    if other == at { continue }
    changes.push(:move_to(other))
    if other > at { changes.push(:trade_with(other)) }
    if (other - at).abs() == 1 {
      // The child's top, or its widest part, can go just below any ledge of its neighbour.
      widest = children[slot.child].sweep.radii.find_max_by(radius => radius)
        else panic("a branch has a part")
      for ledge in ledges(children[row[other].child]) {
        drops.extend([row[other].drop + ledge, row[other].drop + ledge - widest])
      }
    }
  }

  drops.retain(drop => drop >= 0 and drop != slot.drop)
  drops.sort()
  drops.dedup()
  drops.map(drop => Change.drop_to(drop)) + changes
}

// The layers just below a branch's top tag, below its widest part, and below all of it.
fn ledges(branch: Branch) -> List<Int> {
  radii = branch.sweep.radii
  width = branch.sweep.width()
  below_top = radii.find_where(radius => radius != radii[0]) else radii.size
  widest = radii.find_last_where(radius => 2 * radius == width) else panic("a branch has a part")
  [below_top, widest + 1, radii.size]
}

fn apply(row: [Slot], at: Size, change: Change) -> List<Slot> {
  var changed = copy row
  match change {
    :drop_to(drop) => changed[at].drop = drop
    :trade_with(other) => {
      changed[at].child = row[other].child
      changed[other].child = row[at].child
    }
    :move_to(other) => changed.insert(other, changed.remove(at))
  }

  // One child always has the shortest string that it can.
  slack = changed.map(slot => slot.drop).min() else 0
  for edit slot in changed { slot.drop -= slack }
  changed
}
