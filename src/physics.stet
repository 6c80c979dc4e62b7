// Says what it means for a finished mobile to work, from its parts and strings alone. It knows
// nothing of the branches, loads and sweeps that the mobile was designed with.
import ./balance { Materials }
import ./geometry
import ./mobiles { Cord, Mobile }

// The weight of a part and of all that hangs below it.
pub spec fn weight_from(mobile: Mobile, at: Int, materials: Materials) -> Int {
  require 0 <= at < mobile.parts.size
  decreases (mobile.parts.size - at, 1, 0)

  materials.sheet * mobile.parts[at].shape.area()
    + pull_on(mobile, at, mobile.cords.size, materials)
}

// Adds up the pulls of those of the first `count` strings that hang from the part.
pub spec fn pull_on(mobile: Mobile, at: Int, count: Int, materials: Materials) -> Int {
  require 0 <= at < mobile.parts.size and 0 <= count <= mobile.cords.size
  decreases (mobile.parts.size - at, 0, count)

  if count == 0 { return 0 }
  cord = mobile.cords[count - 1]
  pull_on(mobile, at, count - 1, materials)
    + if cord.upper == at { pull(mobile, cord, materials) } else { 0 }
}

// What a string adds to the part that it hangs from: its own weight and its load, less the sheet
// that's cut out for its hole.
pub spec fn pull(mobile: Mobile, cord: Cord, materials: Materials) -> Int {
  require cord.upper < cord.lower < mobile.parts.size
  decreases (mobile.parts.size - cord.lower, 2, 0)

  cord.length * materials.string * 100
    + weight_from(mobile, cord.lower, materials)
    - materials.sheet * geometry.hole_area
}

// How far a string is to the right of the one that its upper part hangs by.
pub spec fn offset(mobile: Mobile, cord: Cord) -> Int {
  require cord.upper < mobile.parts.size

  upper = mobile.parts[cord.upper]
  cord.start.x - (upper.origin.x + upper.shape.axis())
}

// How hard a part's own weight and its strings turn it about its top hole.
pub spec fn torque_on(mobile: Mobile, at: Int, materials: Materials) -> Int {
  require 0 <= at < mobile.parts.size

  materials.sheet * mobile.parts[at].shape.moment() + mobile.cords.sum(cord => {
    if cord.upper == at { pull(mobile, cord, materials) * offset(mobile, cord) } else { 0 }
  })
}

// Each part's top hole is within half a unit, or 0.005 mm, of the centre of all that it holds up.
pub spec fn hangs_level(mobile: Mobile, materials: Materials) -> Bool {
  every at in 0..mobile.parts.size {
    2 * torque_on(mobile, at, materials).abs() <= weight_from(mobile, at, materials)
  }
}

// The part at `at`, or the string that it hangs by.
pub spec data Solid { at: Int, is_string: Bool }

// The ring, which is the first part, has no string above it.
pub spec fn has_solid(mobile: Mobile, solid: Solid) -> Bool {
  (if solid.is_string { 1 } else { 0 }) <= solid.at < mobile.parts.size
}

// The part that this one hangs from, or -1 for the ring.
pub spec fn parent(mobile: Mobile, at: Int) -> Int {
  require 0 <= at < mobile.parts.size
  claim -1 <= result < at and (result == -1) == (at == 0)

  if at == 0 { -1 } else { mobile.cords[at - 1].upper }
}

pub spec fn top(mobile: Mobile, solid: Solid) -> Int {
  require has_solid(mobile, solid)

  if solid.is_string { mobile.cords[solid.at - 1].start.y } else { mobile.parts[solid.at].origin.y }
}

pub spec fn bottom(mobile: Mobile, solid: Solid) -> Int {
  require has_solid(mobile, solid)

  top(mobile, solid)
    + if solid.is_string {
      mobile.cords[solid.at - 1].length
    } else {
      mobile.parts[solid.at].shape.height()
    }
}

pub spec fn radius(mobile: Mobile, solid: Solid) -> Int {
  require has_solid(mobile, solid)

  if solid.is_string { 0 } else { mobile.parts[solid.at].shape.radius() }
}

// However the arms turn, the strings that two parts hang by are at least this far apart. The arm
// where their lines meet holds them apart, and each arm below that can swing one toward the other.
// It's 0 or less if one part hangs below the other.
pub spec fn closest_approach(mobile: Mobile, a: Int, b: Int) -> Int {
  require 0 <= a < mobile.parts.size and 0 <= b < mobile.parts.size
  decreases a + b

  if a == b { return 0 }
  if parent(mobile, a) > parent(mobile, b) {
    closest_approach(mobile, parent(mobile, a), b) - offset(mobile, mobile.cords[a - 1]).abs()
  } else if parent(mobile, a) < parent(mobile, b) {
    closest_approach(mobile, a, parent(mobile, b)) - offset(mobile, mobile.cords[b - 1]).abs()
  } else {
    (mobile.cords[a - 1].start.x - mobile.cords[b - 1].start.x).abs()
  }
}

// A string is meant to meet the parts at its ends, and it may be near the string that holds them
// up.
pub spec fn is_tied_to(mobile: Mobile, string: Solid, other: Solid) -> Bool {
  require has_solid(mobile, string)

  string.is_string and (other.at == string.at or other.at == parent(mobile, string.at))
}

// One is `gap` above the other, or else they can't turn to within `gap` of each other.
pub spec fn never_meet(mobile: Mobile, a: Solid, b: Solid, gap: Int) -> Bool {
  require has_solid(mobile, a) and has_solid(mobile, b)

  bottom(mobile, a) + gap <= top(mobile, b)
    or bottom(mobile, b) + gap <= top(mobile, a)
    or radius(mobile, a) + gap + radius(mobile, b) <= closest_approach(mobile, a.at, b.at)
}

pub spec fn are_separate(mobile: Mobile, a: Solid, b: Solid) -> Bool {
  has_solid(mobile, a)
    and has_solid(mobile, b)
    and a != b
    and not is_tied_to(mobile, a, b)
    and not is_tied_to(mobile, b, a)
}

pub spec fn turns_freely(mobile: Mobile, gap: Int) -> Bool {
  every a: Solid {
    every b: Solid {
      if are_separate(mobile, a, b) { never_meet(mobile, a, b, gap) }
    }
  }
}
