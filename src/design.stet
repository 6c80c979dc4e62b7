// Designs a mobile, by working upward from the lowest tags.
import ./balance { Weight }
import ./branches { Branch, Settings, Shape, Tie }
import ./hierarchy { Member }
import ./mobiles { Mobile }
import ./pieces { Piece }
import ./search { HeightPrice }
import ./tags

// The mobile turns inside a cylinder of this width and height.
pub data Design { mobile: Mobile, width: Int, height: Int, weight: Weight }

// What's kept of a branch once it's been hung from its parent.
data Fitting { shape: Shape, ties: List<Tie> }

// There's a fitting for each piece. `whole` is the ring's branch.
data Layout { fittings: List<Fitting>, whole: Branch }

pub fn for_hierarchy(members: [Member], settings: Settings) -> Design {
  // There's one tag for each name, and no other tag.
  claim pieces.labels(result.mobile.parts.map(part => part.kind))
    == members.map(member => member.label)

  // Each tag hangs below its parent's.
  claim pieces.keeps_family(result.mobile.pieces(), members)

  all_pieces = pieces.for_hierarchy(members)
  layout = most_compact(all_pieces, settings)
  Design {
    mobile: assemble(all_pieces, layout.fittings),
    width: layout.whole.sweep.width(),
    height: layout.whole.sweep.height(),
    weight: layout.whole.weight,
  }
}

// One arm can't tell how much height is worth giving for width, since that depends on the whole
// mobile. So the mobile is laid out at each of these prices.
const height_prices: List<HeightPrice> = [12, 25, 50, 100, 200]

fn most_compact(all_pieces: [Piece], settings: Settings) -> Layout {
  var best = lay_out(all_pieces, settings, none)
  for price in height_prices {
    layout = lay_out(all_pieces, settings, price)
    if layout.size() < best.size() { best = layout }
  }

  best
}

fn Layout.size(self) -> i128 { i128(@whole.sweep.width()) * @whole.sweep.height() }

// With no price there's no search, and each arm's children hang level, in their own order.
fn lay_out(all_pieces: [Piece], settings: Settings, height_price: HeightPrice?) -> Layout {
  // A piece comes after its parent, so going backward finishes its children before it.
  var finished_children = List.filled(all_pieces.size, List<Branch>()), fittings = List<Fitting>()
  for at, piece in reverse all_pieces {
    var children = replace(edit finished_children[at], [])
    children.reverse()
    branch = match piece.kind {
      :ring => branches.from_tag(tags.ring, children.first(), settings)
      :tag(label) => {
        tag = tags.for_label(label, settings.text_size, has_lower_hole: not children.is_empty())
        branches.from_tag(tag, children.first(), settings)
      }
      :arm if height_price is some(price) => search.best_branch(children, settings, price)
      :arm => branches.from_arm(children, branches.level_row(children.size), settings)
    }

    fittings.push(Fitting { shape: branch.shape, ties: branch.ties })
    parent = piece.parent else return Layout { fittings: fittings.reversed(), whole: branch }
    finished_children[parent].push(branch)
  }

  panic("the ring has no parent")
}

fn assemble(all_pieces: [Piece], fittings: [Fitting]) -> Mobile {
  claim result.parts.map(part => part.kind) == all_pieces.map(piece => piece.kind)
  claim if all_pieces[0].parent is none { result.pieces() == all_pieces }

  var mobile = Mobile.new(all_pieces[0].kind, fittings[0].shape)
  var ties_used = List.filled(all_pieces.size, 0)
  for at in 1..all_pieces.size {
    invariant if all_pieces[0].parent is none { mobile.pieces() == all_pieces[..at] }

    parent = all_pieces[at].parent else panic("only the ring has no parent")
    tie = fittings[parent].ties[ties_used[parent]]
    ties_used[parent] += 1
    mobile.hang(all_pieces[at].kind, fittings[at].shape, parent, tie)
  }

  mobile
}
