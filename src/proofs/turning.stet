// Proves that the finished mobile turns freely. Each part and string is inside its own branch's
// sweep, and so inside that of every branch above it, and the sweeps of siblings are apart.
part of design

// The top of the part that this one hangs from, where its string may start.
spec fn ceiling(mobile: Mobile, at: Int) -> Int {
  require 0 <= at < mobile.parts.size

  mobile.parts[max(physics.parent(mobile, at), 0)].origin.y
}

// At the height `y`, the part's branch and string sweep at least `radius` around that string.
spec fn is_swept(mobile: Mobile, swept: [Sweep], at: Int, y: Int, radius: Int) -> Bool {
  require 0 <= at < mobile.parts.size

  top = mobile.parts[at].origin.y
  swept.get(at) is some(sweep)
    and ceiling(mobile, at) <= y < top + sweep.depth()
    and radius <= sweep.radius_at(y - top)
}

spec fn floor(mobile: Mobile, at: Int) -> Int {
  require 0 <= at < mobile.parts.size

  mobile.parts[at].origin.y + mobile.parts[at].shape.height()
}

// What `branches.has_room` says of a child, in terms of the finished mobile.
spec fn is_nested(mobile: Mobile, swept: [Sweep], at: Int, gap: Int) -> Bool {
  require 1 <= at < mobile.parts.size and swept.size == mobile.parts.size

  (cord, top) = (mobile.cords[at - 1], mobile.parts[at].origin.y)
  above = ceiling(mobile, at)
  above <= cord.start.y <= floor(mobile, cord.upper)
    and floor(mobile, cord.upper) + gap <= top
    and top + swept[at].depth() <= above + swept[cord.upper].depth()
    and every y in above..top + swept[at].depth() {
      swept[cord.upper].radius_at(y - above)
        >= physics.offset(mobile, cord).abs() + swept[at].radius_at(y - top)
    }
}

// What it says of two siblings.
spec fn are_spaced(mobile: Mobile, swept: [Sweep], a: Int, b: Int, gap: Int) -> Bool {
  require 1 <= a < mobile.parts.size
    and 1 <= b < mobile.parts.size
    and swept.size == mobile.parts.size

  (a_top, b_top) = (mobile.parts[a].origin.y, mobile.parts[b].origin.y)
  every y in ceiling(mobile, a)..min(a_top + swept[a].depth(), b_top + swept[b].depth()) {
    swept[a].radius_at(y - a_top) + gap + swept[b].radius_at(y - b_top)
      <= (mobile.cords[a - 1].start.x - mobile.cords[b - 1].start.x).abs()
  }
}

// There's a sweep for each part's branch, and they fit together.
spec fn sweeps_fit(mobile: Mobile, swept: [Sweep], gap: Int) -> Bool {
  gap >= 0
    and swept.size == mobile.parts.size
    and every at, part in mobile.parts { branches.sweeps_part(swept[at], part.shape, gap) }
    and every at in 1..swept.size { is_nested(mobile, swept, at, gap) }
    and every a in 1..swept.size {
      every b in 1..swept.size {
        if a != b and physics.parent(mobile, a) == physics.parent(mobile, b) {
          are_spaced(mobile, swept, a, b, gap)
        }
      }
    }
}

spec fn sweeps_of(fittings: [Fitting]) -> [Sweep] { fittings.map(fitting => fitting.branch.sweep) }

proof fn child_is_nested(
  mobile: Mobile,
  fittings: [Fitting],
  all_pieces: [Piece],
  settings: Settings,
  at: Int,
) {
  require is_built(mobile, fittings, all_pieces, settings) and 1 <= at < mobile.parts.size
  claim is_nested(mobile, sweeps_of(fittings), at, settings.gap)

  spec cord = mobile.cords[at - 1]
  spec upper = fittings[cord.upper]
  spec place = pieces.count_below(all_pieces[..at], cord.upper)
  spec child = fittings[at].branch
  prove is_sound(upper, settings) and is_sound(fittings[at], settings)
  prove upper.children.get(place) == child
  spec tie = upper.ties[place]
  prove branches.sweeps_child(upper.branch.sweep, upper.shape.axis(), child, tie)
}

proof fn siblings_are_spaced(
  mobile: Mobile,
  fittings: [Fitting],
  all_pieces: [Piece],
  settings: Settings,
  a: Int,
  b: Int,
) {
  require is_built(mobile, fittings, all_pieces, settings)
  require 1 <= a < mobile.parts.size and 1 <= b < mobile.parts.size
  require a != b and physics.parent(mobile, a) == physics.parent(mobile, b)
  claim are_spaced(mobile, sweeps_of(fittings), a, b, settings.gap)

  spec parent = physics.parent(mobile, a)
  spec upper = fittings[parent]
  spec a_place = pieces.count_below(all_pieces[..a], parent)
  spec b_place = pieces.count_below(all_pieces[..b], parent)
  siblings_around(all_pieces[..max(a, b)], min(a, b), parent)
  prove is_sound(upper, settings)
    and is_sound(fittings[a], settings)
    and is_sound(fittings[b], settings)
  spec a_tie = upper.ties[a_place]
  spec b_tie = upper.ties[b_place]
  prove branches.stay_apart(fittings[a].branch, a_tie, fittings[b].branch, b_tie, settings.gap)
}

// `lower` hangs from `upper`, or from a part that's clear below it.
spec fn is_above(mobile: Mobile, upper: Int, lower: Int, gap: Int) -> Bool {
  require 0 <= upper < mobile.parts.size and 0 <= lower < mobile.parts.size

  parent = physics.parent(mobile, lower)
  upper <= parent
    and floor(mobile, upper) + gap <= mobile.parts[lower].origin.y
    and (upper == parent or floor(mobile, upper) + gap <= ceiling(mobile, lower))
}

// Climbs from two parts to where their lines meet, as `closest_approach` does.
proof fn sweeps_are_apart(
  mobile: Mobile,
  swept: [Sweep],
  gap: Int,
  y: Int,
  a: Int,
  a_radius: Int,
  b: Int,
  b_radius: Int,
) {
  require sweeps_fit(mobile, swept, gap)
    and 0 <= a < mobile.parts.size
    and 0 <= b < mobile.parts.size
  require is_swept(mobile, swept, a, y, a_radius) and is_swept(mobile, swept, b, y, b_radius)
  decreases a + b
  claim a == b
    or is_above(mobile, a, b, gap)
    or is_above(mobile, b, a, gap)
    or a_radius + gap + b_radius <= physics.closest_approach(mobile, a, b)

  if a == b { return }

  // What a branch sweeps, its parent's does too, further out by the offset of its string.
  spec a_parent = physics.parent(mobile, a)
  spec b_parent = physics.parent(mobile, b)
  if a_parent > b_parent {
    spec swing = physics.offset(mobile, mobile.cords[a - 1]).abs()
    sweeps_are_apart(mobile, swept, gap, y, a_parent, a_radius + swing, b, b_radius)
  } else if a_parent < b_parent {
    spec swing = physics.offset(mobile, mobile.cords[b - 1]).abs()
    sweeps_are_apart(mobile, swept, gap, y, a, a_radius, b_parent, b_radius + swing)
  }
}

proof fn solids_never_meet(
  mobile: Mobile,
  swept: [Sweep],
  gap: Int,
  a: physics.Solid,
  b: physics.Solid,
) {
  require sweeps_fit(mobile, swept, gap) and physics.are_separate(mobile, a, b)
  claim physics.never_meet(mobile, a, b, gap)

  if physics.bottom(mobile, a) + gap > physics.top(mobile, b)
      and physics.bottom(mobile, b) + gap > physics.top(mobile, a) {
    // Neither is clear above the other, so both branches are swept at the lower one's top.
    spec y = max(physics.top(mobile, a), physics.top(mobile, b))
    sweeps_are_apart(
      mobile,
      swept,
      gap,
      y,
      a.at,
      physics.radius(mobile, a),
      b.at,
      physics.radius(mobile, b),
    )
  }
}

proof fn has_room_to_turn(
  mobile: Mobile,
  fittings: [Fitting],
  all_pieces: [Piece],
  settings: Settings,
) {
  require is_built(mobile, fittings, all_pieces, settings)
  claim physics.turns_freely(mobile, settings.gap)

  spec swept = sweeps_of(fittings)
  spec gap = settings.gap
  prove every at, part in mobile.parts { branches.sweeps_part(swept[at], part.shape, gap) }

  prove every at in 1..swept.size { is_nested(mobile, swept, at, gap) } by {
    child_is_nested(mobile, fittings, all_pieces, settings, at)
  }

  prove every a in 1..swept.size {
    every b in 1..swept.size {
      if a != b and physics.parent(mobile, a) == physics.parent(mobile, b) {
        are_spaced(mobile, swept, a, b, gap)
      }
    }
  } by {
    siblings_are_spaced(mobile, fittings, all_pieces, settings, a, b)
  }

  prove every a: physics.Solid {
    every b: physics.Solid {
      if physics.are_separate(mobile, a, b) { physics.never_meet(mobile, a, b, gap) }
    }
  } by {
    solids_never_meet(mobile, swept, gap, a, b)
  }
}
