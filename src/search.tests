import ./balance { Materials }
import ./geometry { mm }
import ./tags { Tag }

const settings = Settings {
  materials: Materials { sheet: 1800, string: 0 },
  text_size: 0,
  gap: 10 * mm,
}

fn leaf(half_width: Int, height: Int) -> Branch {
  tag = Tag { half_width: half_width * mm, height: height * mm, corner_radius: 0, lines: [] }
  branches.from_tag(tag, none, settings)
}

test "wide tags are staggered when height is cheap, and level when it's dear" {
  pair = [leaf(50, 20), leaf(50, 20)]
  expect best_branch(pair, settings, 50).sweep.width() == 160 * mm
  expect best_branch(pair, settings, 400).sweep.width() == 210 * mm
}

test "a short branch is moved between two that spread out below it" {
  spreading = branches.from_tag(Tag { ..tags.ring, opening: none }, leaf(80, 20), settings)
  branch = best_branch([spreading, spreading, leaf(15, 20)], settings, 10_000)
  [first, second, short] = branch.ties.map(tie => tie.hole.x) else panic("there are three")
  expect min(first, second) < short < max(first, second)
  expect branch.sweep.width() < 350 * mm
}

test "three children come within 5% of the best of every order and drop" {
  children = [leaf(each(15, 60), 20), leaf(30, each(20, 50)), leaf(45, 30)]
  var least = Int.max_value()
  for order in [[0, 1, 2], [1, 0, 2], [0, 2, 1]] {
    for drops in 0..16 * 16 * 16 {
      row = List.filled_by(3, at => Slot { child: order[at], drop: drops / 16.pow(at) % 16 })
      least = min(least, cost(branches.from_arm(children, row, settings), 50).0)
    }
  }

  expect cost(best_branch(children, settings, 50), 50).0 * 100 <= least * 105
}

// Tries every order, with each string up to seven steps longer than it has to be.
fn least_cost_in_steps(children: [Branch], step: Int) -> Int {
  stepped = Settings { ..settings, string_step: step * mm }
  var least = Int.max_value()
  for order in [[0, 1, 2], [1, 0, 2], [0, 2, 1]] {
    for steps in 0..8 * 8 * 8 {
      row = List.filled_by(3, at => {
        Slot { child: order[at], drop: steps / 8.pow(at) % 8 * step / 5 }
      })

      least = min(least, cost(branches.from_arm(children, row, stepped), 50).0)
    }
  }

  least
}

test "with a string step, three children come within 15% of the best, and 2% on average" {
  var percents = List<Int>()
  for step in [10, 20, 25, 50] {
    stepped = Settings { ..settings, string_step: step * mm }
    for (half_width, height) in [(15, 20), (15, 50), (60, 20), (60, 50)] {
      children = [leaf(half_width, 20), leaf(30, height), leaf(45, 30)]
      found = cost(best_branch(children, stepped, 50), 50).0
      percents.push((100 * found).ceil_div(least_cost_in_steps(children, step)))
    }
  }

  expect percents.all(percent => percent <= 115) and percents.sum() <= 102 * percents.size
}

fn span_of(choice: Choice) -> Int { choice.branch.ties.map(tie => tie.hole.x).max() else 0 }

test "a limit on the span staggers tags however dear height is, or else there's no row" {
  pair = [leaf(50, 20), leaf(80, 20)]
  expect best_within(pair, settings, 400, 140 * mm).map(span_of) == 140 * mm
  expect best_within(pair, settings, 400, 60 * mm).map(span_of) == 60 * mm
  expect best_within(pair, settings, 400, 60 * mm - 1) is none
}

type Extent = Int where 12 <= it <= 200
type StepInMillimetres = Int where 1 <= it <= 50

test "the winged row needs only the clearances of all but the widest child" (
  pair: [(Extent, Extent); 2],
  rest: List<(Extent, Extent)>,
  step: StepInMillimetres,
) {
  stepped = Settings { ..settings, string_step: if each(false, true) { step * mm } else { none } }
  children = (rest + pair).map(((half_width, height)) => leaf(half_width, height))
  clearances = children.map(child => clearance(child, settings)).sorted()
  branch = branches.from_arm(children, winged_row(children, stepped), stepped)
  expect branch.ties.all(tie => tie.hole.x <= clearances[..children.size - 1].sum())
}
