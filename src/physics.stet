// Says what it means for a finished mobile to work, from its parts and strings alone. It knows
// nothing of the branches, loads and sweeps that the mobile was designed with.
import ./balance { Materials }
import ./geometry
import ./mobiles { Cord, Mobile }

// The weight of a part and of all that hangs below it.
pub spec fn weight_from(mobile: Mobile, at: Int, materials: Materials) -> Int {
  require 0 <= at < mobile.parts.size
  decreases (mobile.parts.size - at, 1, 0)

  materials.sheet * mobile.parts[at].shape.area()
    + pull_on(mobile, at, mobile.cords.size, materials)
}

// Adds up the pulls of those of the first `count` strings that hang from the part.
pub spec fn pull_on(mobile: Mobile, at: Int, count: Int, materials: Materials) -> Int {
  require 0 <= at < mobile.parts.size and 0 <= count <= mobile.cords.size
  decreases (mobile.parts.size - at, 0, count)

  if count == 0 { return 0 }
  cord = mobile.cords[count - 1]
  pull_on(mobile, at, count - 1, materials)
    + if cord.upper == at { pull(mobile, cord, materials) } else { 0 }
}

// What a string adds to the part that it hangs from: its own weight and its load, less the sheet
// that's cut out for its hole.
pub spec fn pull(mobile: Mobile, cord: Cord, materials: Materials) -> Int {
  require cord.upper < cord.lower < mobile.parts.size
  decreases (mobile.parts.size - cord.lower, 2, 0)

  cord.length * materials.string * 100
    + weight_from(mobile, cord.lower, materials)
    - materials.sheet * geometry.hole_area
}

// How far a string is to the right of the one that its upper part hangs by.
pub spec fn offset(mobile: Mobile, cord: Cord) -> Int {
  require cord.upper < mobile.parts.size

  upper = mobile.parts[cord.upper]
  cord.start.x - (upper.origin.x + upper.shape.axis())
}

// How hard a part's own weight and its strings turn it about its top hole.
pub spec fn torque_on(mobile: Mobile, at: Int, materials: Materials) -> Int {
  require 0 <= at < mobile.parts.size

  materials.sheet * mobile.parts[at].shape.moment() + mobile.cords.sum(cord => {
    if cord.upper == at { pull(mobile, cord, materials) * offset(mobile, cord) } else { 0 }
  })
}

// Each part's top hole is within half a unit, or 0.005 mm, of the centre of all that it holds up.
pub spec fn hangs_level(mobile: Mobile, materials: Materials) -> Bool {
  every at in 0..mobile.parts.size {
    2 * torque_on(mobile, at, materials).abs() <= weight_from(mobile, at, materials)
  }
}
