// Carries what's proved of each branch over to the finished mobile.
part of design

proof fn siblings_around(all_pieces: [Piece], child: Int, parent: Int) {
  require 0 <= child < all_pieces.size and all_pieces[child].parent == parent
  claim pieces.count_below(all_pieces, parent)
    == pieces.count_below(all_pieces[..child], parent)
      + 1
      + pieces.count_below(all_pieces[child + 1..], parent)
}

// A piece's children all come after it, and each has the others either before it or after it.
proof fn siblings_add_up(all_pieces: [Piece], parent: Int) {
  require pieces.is_tree(all_pieces) and 0 <= parent < all_pieces.size

  spec total = pieces.count_below(all_pieces, parent)
  claim total == pieces.count_below(all_pieces[parent + 1..], parent)
  claim every child in parent + 1..all_pieces.size {
    if all_pieces[child].parent == parent {
      total
        == pieces.count_below(all_pieces[..child], parent)
          + 1
          + pieces.count_below(all_pieces[child + 1..], parent)
    }
  }
}

// The pieces from `first` on have their fittings, last first. Each one's branch is waiting for its
// parent, among siblings that are also last first, or else it's in its parent's fitting.
spec fn is_done_from(
  first: Int,
  all_pieces: [Piece],
  fittings: [Fitting],
  waiting: [List<Branch>],
) -> Bool {
  last = all_pieces.size - 1
  0 <= first
    and fittings.size == all_pieces.size - first
    and waiting.size == all_pieces.size
    and every parent in 0..first {
      waiting[parent].size == pieces.count_below(all_pieces[first..], parent)
    }
    and every at in first..all_pieces.size {
      fittings[last - at].children.size == pieces.count_below(all_pieces, at)
    }
    and every at in first..all_pieces.size {
      if all_pieces[at].parent is some(parent) and parent < first {
        waiting[parent].get(pieces.count_below(all_pieces[at + 1..], parent))
          == fittings[last - at].branch
      }
    }
    and every at in first..all_pieces.size {
      if all_pieces[at].parent is some(parent) and first <= parent <= last {
        fittings[last - parent].children.get(pieces.count_below(all_pieces[..at], parent))
          == fittings[last - at].branch
      }
    }
}

proof fn reversed_are_sound(fittings: [Fitting], settings: Settings) {
  require every fitting in fittings { is_sound(fitting, settings) }
  claim every fitting in fittings.reversed() { is_sound(fitting, settings) }

  prove every at, fitting in fittings.reversed() {
    identical(fitting, fittings[fittings.size - 1 - at])
  }
}

spec fn is_built(
  mobile: Mobile,
  fittings: [Fitting],
  all_pieces: [Piece],
  settings: Settings,
) -> Bool {
  mobile.parts.size == all_pieces.size
    and is_laid_out(fittings, all_pieces, settings)
    and all_pieces[0].parent is none
    and is_assembled(mobile, fittings, all_pieces)
}

// Adds up the pulls of a part's first few strings, from the mobile and from the part's branch.
proof fn pulls_agree(
  mobile: Mobile,
  fittings: [Fitting],
  all_pieces: [Piece],
  settings: Settings,
  at: Int,
  count: Int,
) {
  require is_built(mobile, fittings, all_pieces, settings)
  require 0 <= at < mobile.parts.size and 0 <= count <= mobile.cords.size

  spec materials = settings.materials

  require every later in at + 1..mobile.parts.size {
    physics.weight_from(mobile, later, materials) == fittings[later].branch.weight
  }

  spec branch = fittings[at].branch
  spec children = fittings[at].children
  spec used = pieces.count_below(all_pieces[..count + 1], at)
  claim 0 <= used <= children.size
  claim physics.pull_on(mobile, at, count, materials)
    == range_list(0, used).sum(i => branches.pull(children[i], branch.ties[i], materials))

  claim mobile.cords[..count].sum(cord => if cord.upper == at {
    physics.pull(mobile, cord, materials) * physics.offset(mobile, cord)
  } else {
    0
  })
    == range_list(0, used).sum(
      i => branches.pull(children[i], branch.ties[i], materials)
        * (branch.ties[i].hole.x - branch.shape.axis())
    )

  if count > 0 {
    pulls_agree(mobile, fittings, all_pieces, settings, at, count - 1)
    spec cord = mobile.cords[count - 1]
    spec before = pieces.count_below(all_pieces[..count], at)
    prove all_pieces[count].parent == cord.upper
    prove used == before + if cord.upper == at { 1 } else { 0 }
    if cord.upper == at {
      prove children.get(before) == fittings[count].branch
      prove physics.pull(mobile, cord, materials)
        == branches.pull(children[before], branch.ties[before], materials)
      prove physics.offset(mobile, cord) == branch.ties[before].hole.x - branch.shape.axis()
    }
  }
}

// Works up from the last part, as the design does.
proof fn level_from(
  mobile: Mobile,
  fittings: [Fitting],
  all_pieces: [Piece],
  settings: Settings,
  first: Int,
) {
  require is_built(mobile, fittings, all_pieces, settings) and 0 <= first <= mobile.parts.size
  decreases mobile.parts.size - first
  claim every at in first..mobile.parts.size {
    physics.weight_from(mobile, at, settings.materials) == fittings[at].branch.weight
      and 2 * physics.torque_on(mobile, at, settings.materials).abs() <= fittings[at].branch.weight
  }

  if first < mobile.parts.size {
    level_from(mobile, fittings, all_pieces, settings, first + 1)
    pulls_agree(mobile, fittings, all_pieces, settings, first, mobile.cords.size)
    prove physics.weight_from(mobile, first, settings.materials) == fittings[first].branch.weight
    prove 2 * physics.torque_on(mobile, first, settings.materials).abs()
      <= fittings[first].branch.weight
  }
}

// The string above the part at `at` has the length of one of its parent's ties.
proof fn string_is_round(
  mobile: Mobile,
  fittings: [Fitting],
  all_pieces: [Piece],
  settings: Settings,
  at: Int,
) {
  require is_built(mobile, fittings, all_pieces, settings) and 1 <= at < mobile.parts.size

  spec cord = mobile.cords[at - 1]
  claim cord.length > 0 and branches.is_in_steps(cord.length, settings)

  spec upper = fittings[cord.upper]
  spec place = pieces.count_below(all_pieces[..at], cord.upper)
  prove is_sound(upper, settings)
  prove cord.length == upper.ties[place].length
}
