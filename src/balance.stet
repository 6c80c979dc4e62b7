// Weighs parts and strings, and finds where a row of weights balances.
import ./geometry

// In ten-billionths of a gram, which makes the weight of any area or length a whole number.
pub type Weight = i128

pub const gram: Weight = 10_000_000_000

pub type GramsPerSquareMetre = Int where 1 <= it <= 100_000
pub type MilligramsPerMetre = Int where 0 <= it <= 100_000

pub data Materials { sheet: GramsPerSquareMetre, string: MilligramsPerMetre }

pub fn Materials.sheet_weight(self, area: Int) -> Weight { i128(area) * @sheet }

pub fn Materials.hole_weight(self) -> Weight { @sheet_weight(geometry.hole_area) }

pub fn Materials.string_weight(self, length: Int) -> Weight { i128(length) * @string * 100 }

pub data Load { x: Int, weight: Weight }

// How hard the loads turn a beam clockwise about a pivot.
pub spec fn torque(loads: [Load], pivot: Int) -> Int {
  loads.sum(load => load.weight * (load.x - pivot))
}

pub spec fn total_weight(loads: [Load]) -> Int { loads.sum(load => load.weight) }

// Returns the centre of weight, to the nearest unit.
pub fn centre(loads: [Load]) -> Int {
  require loads.size > 0 and loads.all(load => load.weight > 0)
  claim -total_weight(loads) <= 2 * torque(loads, result) <= total_weight(loads)
  claim loads.any(load => load.x <= result) and loads.any(load => load.x >= result)

  weight = loads.sum(load => load.weight)
  moment = loads.sum(load => load.weight * load.x)
  pivot = Int((2 * moment + weight).floor_div(2 * weight))
  proof torque_from_moment(loads, pivot)
  proof one_sided(loads, pivot)
  pivot
}

// Loads that are all on one side of a pivot can't balance on it.
proof fn one_sided(loads: [Load], pivot: Int) {
  require every load in loads { load.weight > 0 }
  claim if loads.size > 0 { total_weight(loads) > 0 }
  claim if loads.all(load => load.x > pivot) { torque(loads, pivot) >= total_weight(loads) }
  claim if loads.all(load => load.x < pivot) { torque(loads, pivot) <= -total_weight(loads) }

  if loads.size > 0 { one_sided(loads[..loads.size - 1], pivot) }
}

proof fn torque_from_moment(loads: [Load], pivot: Int) {
  claim torque(loads, pivot)
    == loads.sum(load => load.weight * load.x) - pivot * total_weight(loads)

  if loads.size > 0 { torque_from_moment(loads[..loads.size - 1], pivot) }
}

test "a square metre of sheet and a metre of string weigh what they're said to" {
  materials = Materials { sheet: 1800, string: 2000 }
  metre = 1000 * geometry.mm
  expect materials.sheet_weight(metre * metre) == 1800 * gram
  expect materials.string_weight(metre) == 2 * gram
}

expect centre([Load { x: 0, weight: 3 }, Load { x: 100, weight: 1 }]) == 25
expect centre([Load { x: 0, weight: 1 }, Load { x: 100, weight: 2 }]) == 67
