// What's proved of each branch, in terms of the branches that hang from its part.
part of branches

pub spec fn is_sound(branch: Branch, children: [Branch], settings: Settings) -> Bool {
  balances(branch.shape, branch.ties, children, branch.weight, settings.materials)
    and has_room(branch, children, settings.gap)
    and every tie in branch.ties { is_in_steps(tie.length, settings) }
}

pub spec fn is_in_steps(length: Int, settings: Settings) -> Bool {
  if settings.string_step is some(step) { length % step == 0 }
}

// What a child adds to its parent's branch: its weight and its string's, less the hole for that.
pub spec fn pull(child: Branch, tie: Tie, materials: Materials) -> Int {
  child.weight + tie.length * materials.string * 100 - materials.sheet * geometry.hole_area
}

// `total` is the weight of the part, its strings and its children, and the part hangs level.
spec fn balances(
  shape: Shape,
  ties: [Tie],
  children: [Branch],
  total: Int,
  materials: Materials,
) -> Bool {
  if ties.size != children.size { return false }
  all = range_list(0, children.size)
  weight = all.sum(at => pull(children[at], ties[at], materials))
  torque = all.sum(at => pull(children[at], ties[at], materials) * (ties[at].hole.x - shape.axis()))
  total == materials.sheet * shape.area() + weight
    and 2 * (materials.sheet * shape.moment() + torque).abs() <= total
}

// How far a child's top is below its parent's.
pub spec fn drop(child: Branch, tie: Tie) -> Int {
  tie.hole.y + tie.length - child.shape.top_hole_y()
}

// How far a child's branch reaches from its string, at `y` below its parent's top.
pub spec fn reach(child: Branch, tie: Tie, y: Int) -> Int {
  child.sweep.radius_at(y - drop(child, tie))
}

// How far below its parent's top a child's branch ends.
pub spec fn depth(child: Branch, tie: Tie) -> Int { drop(child, tie) + child.sweep.depth() }

// The sweep takes in the part, and the gap below it.
pub spec fn sweeps_part(sweep: Sweep, shape: Shape, gap: Int) -> Bool {
  shape.height() + gap <= sweep.depth()
    and every y in 0..shape.height() + gap { sweep.radius_at(y) >= shape.radius() }
}

// The child's string starts on the part, and the child is clear below that.
pub spec fn hangs_below(shape: Shape, child: Branch, tie: Tie, gap: Int) -> Bool {
  0 <= tie.hole.y <= shape.height()
    and drop(child, tie) >= shape.height() + max(gap, room_for_knots)
}

// The sweep takes in the child's string and its whole branch, as they swing round `axis`.
pub spec fn sweeps_child(sweep: Sweep, axis: Int, child: Branch, tie: Tie) -> Bool {
  depth(child, tie) <= sweep.depth() and every y in 0..depth(child, tie) {
    sweep.radius_at(y) >= (tie.hole.x - axis).abs() + reach(child, tie, y)
  }
}

pub spec fn stay_apart(a: Branch, a_tie: Tie, b: Branch, b_tie: Tie, gap: Int) -> Bool {
  every y in 0..min(depth(a, a_tie), depth(b, b_tie)) {
    reach(a, a_tie, y) + gap + reach(b, b_tie, y) <= (a_tie.hole.x - b_tie.hole.x).abs()
  }
}

// The branch's sweep takes in all of it, and its children clear its part and each other.
pub spec fn has_room(branch: Branch, children: [Branch], gap: Int) -> Bool {
  (shape, ties) = (branch.shape, branch.ties)
  ties.size == children.size
    and sweeps_part(branch.sweep, shape, gap)
    and every at, child in children {
      hangs_below(shape, child, ties[at], gap)
        and sweeps_child(branch.sweep, shape.axis(), child, ties[at])
    }
    and every a in 0..ties.size {
      every b in 0..ties.size {
        if a != b { stay_apart(children[a], ties[a], children[b], ties[b], gap) }
      }
    }
}
