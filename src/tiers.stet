// Plans a mobile whose arms all fit the cutter's bed. A family that's too large for one arm hangs
// from a chain of arms, each carrying some of the children and the next arm.
// Any plan gives a mobile that balances and turns freely, so this search can't make one unsound.
import ./arms { Bar }
import ./beds { Bed }
import ./branches { Branch, Settings, Slot }
import ./geometry { mm }
import ./hierarchy { Member }
import ./pieces { Piece }
import ./positions
import ./search { HeightPrice }
import ./tags

// `arms_above` has the number of arms between each member's tag and its parent's.
pub type Plan { pub readonly arms_above: List<Size>, tiers: List<Tier> }

// Returns a row for each of the pieces that `pieces.in_tiers` makes of this plan. Only an arm's has
// any slots.
pub fn Plan.rows_for(self, all_pieces: [Piece]) -> List<List<Slot>> {
  // There's a tag for each member, in the members' order, as `in_tiers` claims.
  member_tags = all_pieces.filter(piece => piece.kind is :tag(_))
  var rows = List.filled(all_pieces.size, List<Slot>())
  for tier in @tiers {
    arm = member_tags[tier.members[0]].parent else panic("only the ring has no parent")
    rows[arm] = tier.row
  }

  rows
}

// `line` is that of the children's parent, or else of the first name at the top.
pub data NoWayFound { line: Int, is_top: Bool }

// An arm, with the one or more members whose tags hang from it. `depth` is 1 for a family's top
// arm. The row numbers the arm's children as `pieces.in_tiers` lists them: any arm below comes
// first, and then the tags, in the outline's order.
data Tier { depth: Size, members: List<Size>, row: List<Slot> }

// A branch, with a tier for each arm in it, in any order.
data Hung { branch: Branch, tiers: List<Tier> }

type Style =
  | plain        // Each family has the fewest arms that fit.
  | making_room  // The same, but a branch that's too wide for its arm is hung again, narrowly.
  | narrow       // Each family has as many arms as cost least.

data Aim { price: HeightPrice, style: Style = :plain }

// Narrow branches are long, so a higher price is tried first.
const narrowing_prices: List<HeightPrice> = [25, 6, 1]

data Planner { members: [Member], families: List<List<Size>>, settings: Settings, longest: Int }

pub fn plan(members: [Member], settings: Settings, bed: Bed) -> Plan {
  families = hierarchy.families(members)
  planner = Planner { members, families, settings, longest: longest_span(bed) }
  var found = search.height_prices.filter_map(price => {
    planner.hang_family(0, Aim { price }) catch _ { return none }
  })

  if found.is_empty() {
    found.push(planner.hang_family(0, Aim { price: search.height_prices[0], style: :making_room }))
  }

  best = found.min_by(hung => branches.from_tag(tags.ring, hung.branch, settings).sweep.size())
    else panic("one was found")
  plan_from(best.tiers, members.size)
}

fn plan_from(tiers: [Tier], member_count: Size) -> Plan {
  var arms_above = List<Size>.filled(member_count, 0)
  for tier in tiers {
    for member in tier.members { arms_above[member] = tier.depth }
  }

  Plan { arms_above, tiers }
}

// A bar only gets longer and higher as its span grows.
fn longest_span(bed: Bed) -> Int {
  least_where(bed.width * mm, span => not bed.holds(Bar { span }.length(), Bar { span }.height()))
    - 1
}

// Returns the least number from 0 that passes, given that all the later ones up to `last` do.
fn least_where(last: Size, passes: fn(Size) -> Bool) -> Size {
  var low = 0, high = last
  while low < high {
    middle = (low + high) / 2
    if passes(middle) { high = middle } else { low = middle + 1 }
  }

  high
}

fn Planner.hang_member(self, at: Size, aim: Aim) -> Hung fails NoWayFound {
  children = @families[at + 1]
  tag = tags.for_member(@members[at].label, @settings.text_size, children.size)
  if children.is_empty() {
    return Hung { branch: branches.from_tag(tag, none, @settings), tiers: [] }
  }

  Hung { branch, tiers } = @hang_family(at + 1, aim)
  Hung { branch: branches.from_tag(tag, branch, @settings), tiers }
}

fn Planner.hang_family(self, family: Size, aim: Aim) -> Hung fails NoWayFound {
  var hung = @families[family].map(at => @hang_member(at, aim))
  if hung.size == 1 { return hung.remove(0) }
  if aim.style is :making_room { @make_room(family, edit hung) }

  children = hung.map(child => child.branch)
  chain = if aim.style is :narrow {
    @on_best_arms(family, children, aim.price)
  } else {
    @on_fewest_arms(family, children, aim.price)
  }

  top = chain else fail NoWayFound { line: @members[max(family - 1, 0)].line, is_top: family == 0 }
  Hung { branch: top.branch, tiers: top.tiers + hung.flat_map(child => child.tiers) }
}

// A string has to pass every child but the lowest, so only one may be too wide for that.
fn Planner.make_room(self, family: Size, edit hung: [Hung]) {
  for price in narrowing_prices {
    narrowest_first = positions.sorted_by(hung, child => child.branch.sweep.width())
    for child in narrowest_first {
      if hung.count(each => @is_too_wide(each)) <= 1 { return }
      if not @is_too_wide(hung[child]) { continue }
      hung[child] = @hang_member(@families[family][child], Aim { price, style: :narrow }) catch _ {
        continue
      }
    }
  }
}

fn Planner.is_too_wide(self, hung: Hung) -> Bool {
  search.clearance(hung.branch, @settings) > @longest
}

// Tries one child on each arm, and then spans that hold two of the wider ones, four, and so on.
fn Planner.on_best_arms(self, family: Size, children: [Branch], price: HeightPrice) -> Hung? {
  clearances = children.map(child => search.clearance(child, @settings))
  var groupings: List<List<List<Int>>> = [groups_within(clearances, 0)]
  var span = clearances.sorted()[children.size - 2]
  while span < @longest {
    span = min(2 * span, @longest)
    groupings.push_unique(groups_within(clearances, span))
  }

  groupings
    .filter_map(groups => @in_chain(family, children, groups, price))
    .min_by(hung => search.cost(hung.branch, price))
}

fn Planner.on_fewest_arms(self, family: Size, children: [Branch], price: HeightPrice) -> Hung? {
  clearances = children.map(child => search.clearance(child, @settings))

  // Any two strings have at least the smaller clearance between them.
  if (children.size - 1) * (clearances.min() else 0) <= @longest {
    all = List.filled_by(children.size, child => child)
    if @in_chain(family, children, [all], price) is some(on_one_arm) { return on_one_arm }
  }

  // The arms are kept as even as they can be, since the longest one sets the width.
  fewest = groups_within(clearances, @longest).size
  span = least_where(@longest, span => groups_within(clearances, span).size <= fewest)
  @in_chain(family, children, groups_within(clearances, span), price)
}

// Shares the children among arms, from the bottom up and widest first. The widest child, and then
// each arm, hangs below the rest of the next arm's row, so it needs no clearance there.
// An arm takes one child even if that's beyond `span`, so that it has two strings.
fn groups_within(clearances: [Int], span: Int) -> List<List<Int>> {
  order = positions.sorted_by(clearances, clearance => -clearance)
  var groups = List<List<Int>>(), group = copy order[..2], used = clearances[order[1]]
  for child in order[2..] {
    if used + clearances[child] > span {
      groups.push(replace(edit group, []))
      used = 0
    }

    group.push(child)
    used += clearances[child]
  }

  groups + [group]
}

// `groups` has the children for each arm, from the bottom up.
fn Planner.in_chain(
  self,
  family: Size,
  children: [Branch],
  groups: [List<Int>],
  price: HeightPrice,
) -> Hung? {
  var carried = List<Branch>(), tiers = List<Tier>()
  for arms_below, group in groups {
    // `carried` starts with any arm below, so this gives the order that a Tier's row needs.
    in_order = group.sorted()
    for child in in_order { carried.push(children[child]) }
    choice = try search.best_within(carried, @settings, price, @longest)
    members = in_order.map(child => @families[family][child])
    tiers.push(Tier { depth: groups.size - arms_below, members, row: choice.row })
    carried = [choice.branch]
  }

  Hung { branch: carried[0], tiers }
}
