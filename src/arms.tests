import ./balance { gram }
import ./measure

const plywood = Materials { sheet: 1800, string: 0 }

test "equal loads balance in the middle" {
  loads = [Load { x: 0, weight: gram }, Load { x: 100 * mm, weight: gram }]
  expect carrying(Bar { span: 100 * mm }, loads, plywood).pivot == 50 * mm
}

test "the arm's own weight pulls the pivot toward its middle" {
  // The loads alone balance at 25 mm. The bar adds 2.2644 g at 50 mm, and each hole takes away
  // 0.0057 g, which gives 212.65 g mm over 6.253 g.
  loads = [Load { x: 0, weight: 3 * gram }, Load { x: 100 * mm, weight: gram }]
  expect carrying(Bar { span: 100 * mm }, loads, plywood).pivot == 3401
}

test "an arm is 10 mm deep, and deeper from a span of 400 mm, up to 40 mm" {
  (span, depth) = each((20, 10), (400, 10), (440, 11), (1000, 25), (1600, 40), (9000, 40))
  loads = [Load { x: 0, weight: gram }, Load { x: span * mm, weight: gram }]
  outline = carrying(Bar { span: span * mm }, loads, plywood).outline()
  edges = outline.filter(point => point.x == -boss_half_width).map(point => point.y)
  expect edges.size == 2 and edges[1] - edges[0] == depth * mm
}

type Spacing = Int where 1200 <= it <= 100_000
type Grams = Int where 1 <= it <= 100_000

fn row(first: Grams, rest: [(Spacing, Grams)]) -> List<Load> {
  var loads: List<Load> = [Load { x: 0, weight: first * gram }], x = 0
  for (spacing, grams) in rest {
    x += spacing
    loads.push(Load { x, weight: grams * gram })
  }

  loads
}

test "the outline that's cut is the arm that was balanced" (
  first: Grams,
  second: (Spacing, Grams),
  rest: List<(Spacing, Grams)>,
) {
  loads = row(first, [second] + rest)
  arm = carrying(Bar { span: loads[loads.size - 1].x }, loads, plywood)
  outline = arm.outline()
  holes = loads.map(load => arm.bar.hole(load.x)) + [arm.pivot_hole()]
  cut = measure.mass(outline, holes)
  expect (cut.area * 1800.0 / F64(Int(arm.weight)) - 1.0).abs() < 1e-6

  weight = cut.area * 1800.0 + loads.sum(load => F64(Int(load.weight)))
  moment = cut.moment * 1800.0 + loads.sum(load => F64(Int(load.weight)) * F64(load.x))
  expect (moment / weight - F64(arm.pivot)).abs() < 0.501

  for point in outline {
    expect 0 <= point.y <= arm.bar.height() and (point.x - arm.pivot).abs() <= arm.radius()
  }

  // There's at least 1.5 mm of material around each hole.
  for hole in holes { expect measure.depth_inside(outline, hole) >= 250.0 }

  // The loads pull from below the pivot, so the arm doesn't roll over.
  expect loads.sum(load => load.weight * (arm.bar.hole(load.x).y - arm.pivot_hole().y)) > 0
}
