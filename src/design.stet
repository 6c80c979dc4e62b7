// Designs a mobile, by working upward from the lowest tags.
part proofs/design, proofs/turning

import ./balance { Weight }
import ./beds { Bed }
import ./branches { Branch, Settings, Shape, Slot, Tie }
import ./hierarchy { Member }
import ./mobiles { Mobile }
import ./physics
import ./pieces { Kind, Piece }
import ./search { HeightPrice }
import ./sweeps { Sweep }
import ./tags
import ./tiers

// The mobile turns inside a cylinder of this width and height.
pub data Design { mobile: Mobile, width: Int, height: Int, weight: Weight }

// What's kept of a branch once it's been hung from its parent. The proofs remember the rest.
data Fitting {
  shape: Shape,
  ties: List<Tie>,
  branch: ProofOnly<Branch>,
  children: ProofOnly<List<Branch>>,
}

// There's a fitting for each piece. `whole` is the ring's branch.
data Layout { fittings: List<Fitting>, whole: Branch }

spec fn is_sound(fitting: Fitting, settings: Settings) -> Bool {
  fitting.shape == fitting.branch.shape
    and fitting.ties == fitting.branch.ties
    and branches.is_sound(fitting.branch, fitting.children, settings)
}

// A tag is sized and lettered for its own name, with or without room for a lower hole.
spec fn is_shape_for(shape: Shape, kind: Kind, text_size: Int) -> Bool {
  match kind {
    :ring => shape == :tag(tags.ring)
    :tag(label) => shape == :tag(tags.for_label(label, text_size, true))
      or shape == :tag(tags.for_label(label, text_size, false))
    :arm => shape is :arm(_)
  }
}

spec fn are_shaped(fittings: [Fitting], all_pieces: [Piece], text_size: Int) -> Bool {
  fittings.size == all_pieces.size
    and every at, piece in all_pieces { is_shape_for(fittings[at].shape, piece.kind, text_size) }
}

// Each piece's branch was made from the branches of its own children, in their order.
spec fn is_laid_out(fittings: [Fitting], all_pieces: [Piece], settings: Settings) -> Bool {
  fittings.size == all_pieces.size
    and every fitting in fittings { is_sound(fitting, settings) }
    and every at, fitting in fittings {
      fitting.children.size == pieces.count_below(all_pieces, at)
    }
    and every at, piece in all_pieces {
      if piece.parent is some(parent) {
        parent < at
          and fittings[parent].children.get(pieces.count_below(all_pieces[..at], parent))
            == fittings[at].branch
      }
    }
}

spec fn has_round_strings(mobile: Mobile, settings: Settings) -> Bool {
  if settings.string_step is some(step) {
    every cord in mobile.cords { cord.length > 0 and cord.length % step == 0 }
  }
}

// What's promised of the parts and strings of every design.
spec fn is_well_made(design: Design, settings: Settings) -> Bool {
  mobile = design.mobile

  // Each part has the shape of what it's said to be.
  (every part in mobile.parts { is_shape_for(part.shape, part.kind, settings.text_size) })
    // Every part hangs level, and the weight that's reported is that of the whole mobile.
    and physics.hangs_level(mobile, settings.materials)
    and design.weight == physics.weight_from(mobile, 0, settings.materials)
    // However the branches turn, the gap is kept between any two parts or strings that aren't tied.
    and physics.turns_freely(mobile, settings.gap)
    // If there's a step, every string is a whole number of steps long.
    and has_round_strings(mobile, settings)
}

// There's one tag for each name, and no other tag. Each hangs below its parent's, with only arms
// between them.
spec fn shows_hierarchy(mobile: Mobile, members: [Member]) -> Bool {
  pieces.labels(mobile.parts.map(part => part.kind)) == members.map(member => member.label)
    and pieces.keeps_family(mobile.pieces(), members)
}

pub fn for_hierarchy(members: [Member], settings: Settings) -> Design {
  claim is_well_made(result, settings) and shows_hierarchy(result.mobile, members)

  // Unlike with a bed, at most one arm comes between a tag and its parent's.
  claim pieces.has_no_tiers(result.mobile.pieces())

  all_pieces = pieces.for_hierarchy(members)
  finish(all_pieces, most_compact(all_pieces, settings), settings)
}

pub data TagTooLarge { line: Int, width: Int, height: Int }

// The same mobile if all its parts fit the bed, and otherwise one whose arms are short enough.
pub fn for_bed(members: [Member], settings: Settings, bed: Bed) -> Design {
  claim if succeeds {
    is_well_made(result, settings) and shows_hierarchy(result.mobile, members)
  }

  families = hierarchy.families(members)
  for at, member in members {
    tag = tags.for_member(member.label, settings.text_size, families[at + 1].size)
    if not bed.holds(2 * tag.half_width, tag.height) {
      fail TagTooLarge { line: member.line, width: 2 * tag.half_width, height: tag.height }
    }
  }

  plain = for_hierarchy(members, settings)
  if plain.mobile.boxes().all(box => bed.holds(box.width(), box.height())) { return plain }

  plan = tiers.plan(members, settings, bed)
  all_pieces = pieces.in_tiers(members, plan.arms_above)
  finish(all_pieces, lay_out(all_pieces, settings, :planned(plan.rows_for(all_pieces))), settings)
}

fn finish(all_pieces: [Piece], layout: Layout, settings: Settings) -> Design {
  proved require pieces.is_tree(all_pieces) and is_laid_out(layout.fittings, all_pieces, settings)
  proved require layout.whole == layout.fittings[0].branch
  proved require are_shaped(layout.fittings, all_pieces, settings.text_size)
  claim is_well_made(result, settings)

  // The parts are just these pieces. It's for the caller to show that those suit the hierarchy.
  claim result.mobile.parts.map(part => part.kind) == all_pieces.map(piece => piece.kind)
  claim result.mobile.pieces() == all_pieces

  mobile = assemble(all_pieces, layout.fittings)
  proof level_from(mobile, layout.fittings, all_pieces, settings, 0)
  proof has_room_to_turn(mobile, layout.fittings, all_pieces, settings)
  prove every at, cord in mobile.cords {
    cord.length > 0 and branches.is_in_steps(cord.length, settings)
  } by {
    string_is_round(mobile, layout.fittings, all_pieces, settings, at + 1)
  }

  Design {
    mobile,
    width: layout.whole.sweep.width(),
    height: layout.whole.sweep.height(),
    weight: layout.whole.weight,
  }
}

fn most_compact(all_pieces: [Piece], settings: Settings) -> Layout {
  proved require pieces.is_tree(all_pieces)
  claim is_laid_out(result.fittings, all_pieces, settings)
  claim are_shaped(result.fittings, all_pieces, settings.text_size)
  claim result.whole == result.fittings[0].branch

  var best = lay_out(all_pieces, settings, :level)
  for price in search.height_prices {
    layout = lay_out(all_pieces, settings, :searched(price))
    if layout.size() < best.size() { best = layout }
  }

  best
}

fn Layout.size(self) -> i128 { @whole.sweep.size() }

// How each arm's row is chosen. A level one has the children in their own order.
type Rows = level | searched(HeightPrice) | planned(List<List<Slot>>)

fn lay_out(all_pieces: [Piece], settings: Settings, rows: Rows) -> Layout {
  proved require pieces.is_tree(all_pieces)
  claim is_laid_out(result.fittings, all_pieces, settings)
  claim are_shaped(result.fittings, all_pieces, settings.text_size)
  claim result.whole == result.fittings[0].branch

  // A piece comes after its parent, so going backward finishes its children before it.
  var finished_children = List.filled(all_pieces.size, List<Branch>()), fittings = List<Fitting>()
  for at, piece in reverse all_pieces {
    invariant at > 0 and is_done_from(at, all_pieces, fittings, finished_children)
    invariant every later in at..all_pieces.size {
      is_shape_for(
        fittings[all_pieces.size - 1 - later].shape,
        all_pieces[later].kind,
        settings.text_size,
      )
    }

    proof siblings_add_up(all_pieces, at)
    var children = replace(edit finished_children[at], [])
    children.reverse()
    branch = branch_for(at, piece.kind, children, settings, rows)
    fitting = Fitting {
      shape: branch.shape,
      ties: branch.ties,
      branch: proof_only(branch),
      children: proof_only(children),
    }

    fittings.push(fitting)
    proof reversed_are_sound(fittings, settings)
    parent = piece.parent else return Layout { fittings: fittings.reversed(), whole: branch }
    finished_children[parent].push(branch)
  }

  panic("the ring has no parent")
}

fn branch_for(at: Size, kind: Kind, children: [Branch], settings: Settings, rows: Rows) -> Branch {
  require (kind is :arm) == (children.size >= 2)
  claim branches.is_sound(result, children, settings)
  claim is_shape_for(result.shape, kind, settings.text_size)

  match kind {
    :ring => branches.from_tag(tags.ring, children.first(), settings)
    :tag(label) => {
      tag = tags.for_member(label, settings.text_size, children.size)
      branches.from_tag(tag, children.first(), settings)
    }
    :arm => match rows {
      :level => branches.from_arm(children, branches.level_row(children.size), settings)
      :searched(price) => search.best_branch(children, settings, price)
      :planned(all) => branches.from_arm(children, all[at], settings)
    }
  }
}

// Each part has its fitting's shape, and its strings are at that fitting's ties, in order.
spec fn is_assembled(mobile: Mobile, fittings: [Fitting], all_pieces: [Piece]) -> Bool {
  mobile.parts.size <= min(fittings.size, all_pieces.size)
    and every at, part in mobile.parts { part.shape == fittings[at].shape }
    and every cord in mobile.cords {
      origin = mobile.parts[cord.upper].origin
      all_pieces[cord.lower].parent == cord.upper
        and fittings[cord.upper].ties.get(pieces.count_below(all_pieces[..cord.lower], cord.upper))
          is some(tie)
        and cord.length == tie.length
        and cord.start.x == origin.x + tie.hole.x
        and cord.start.y == origin.y + tie.hole.y
    }
}

fn assemble(all_pieces: [Piece], fittings: [Fitting]) -> Mobile {
  proved require pieces.is_tree(all_pieces)
  claim result.parts.map(part => part.kind) == all_pieces.map(piece => piece.kind)
  claim result.pieces() == all_pieces and is_assembled(result, fittings, all_pieces)

  var mobile = Mobile.new(all_pieces[0].kind, fittings[0].shape)
  var ties_used = List.filled(all_pieces.size, 0)
  for at in 1..all_pieces.size {
    invariant mobile.pieces() == all_pieces[..at] and mobile.parts.size == at
    invariant is_assembled(mobile, fittings, all_pieces)
    invariant every upper, used in ties_used { used == pieces.count_below(all_pieces[..at], upper) }

    parent = all_pieces[at].parent else panic("only the ring has no parent")
    tie = fittings[parent].ties[ties_used[parent]]
    ties_used[parent] += 1
    mobile.hang(all_pieces[at].kind, fittings[at].shape, parent, tie)
  }

  mobile
}
