// Lists the pieces that a hierarchy needs, and what hangs from what.
import ./hierarchy { Label, Member }

pub type Kind = ring | tag(Label) | arm

pub fn Kind.word(self) -> Str {
  match self {
    :ring => "ring"
    :tag(_) => "tag"
    :arm => "arm"
  }
}

// `parent` is the position of an earlier piece. Only the ring, which comes first, has none.
pub data Piece { kind: Kind, parent: Size? }

// The labels of the pieces that are tags.
pub spec fn labels(kinds: [Kind]) -> [Label] {
  last = kinds.last() else return []
  labels(kinds[..kinds.size - 1]) + if last is :tag(label) { [label] } else { [] }
}

pub spec fn is_tree(pieces: [Piece]) -> Bool {
  pieces.size > 0 and every at, piece in pieces {
    if piece.parent is some(parent) { parent < at } else { at == 0 }
  }
}

pub spec fn count_below(pieces: [Piece], parent: Int) -> Int {
  pieces.count(piece => piece.parent == parent)
}

// The positions of the pieces that are tags.
spec fn tag_places(pieces: [Piece]) -> [Int] {
  claim every at in result { 0 <= at < pieces.size }

  last = pieces.last() else return []
  tag_places(pieces[..pieces.size - 1]) + if last.kind is :tag(_) { [pieces.size - 1] } else { [] }
}

// Whether the piece at `carrier` is the one at `holder`, or an arm in a chain that hangs from that.
spec fn carries_for(pieces: [Piece], carrier: Int, holder: Int) -> Bool {
  0 <= holder <= carrier < pieces.size
    and every at in holder..carrier { pieces[at + 1].kind is :arm and pieces[at + 1].parent == at }
}

// No arm hangs from an arm.
pub spec fn has_no_tiers(pieces: [Piece]) -> Bool {
  every piece in pieces {
    if piece.kind is :arm and piece.parent is some(parent) {
      pieces.get(parent) is some(above) and above.kind is not :arm
    }
  }
}

// Each member's tag hangs from its parent's tag, or from the ring if it has no parent. Only arms
// come between them.
pub spec fn keeps_family(pieces: [Piece], members: [Member]) -> Bool {
  tags = tag_places(pieces)
  pieces.first() == Piece { kind: :ring, parent: none }
    and tags.size == members.size
    and every at, member in members {
      holder = if member.parent is some(parent) { tags.get(parent) else -1 } else { 0 }
      pieces[tags[at]].parent is some(carrier) and carries_for(pieces, carrier, holder)
    }
}

// An only child hangs straight from its parent's tag, and two or more hang from an arm below it.
// The names at the top hang from the ring in the same way.
pub fn for_hierarchy(members: [Member]) -> List<Piece> {
  claim labels(result.map(piece => piece.kind)) == members.map(member => member.label)
  claim is_tree(result) and keeps_family(result, members) and has_no_tiers(result)

  child_counts = hierarchy.families(members).map(children => children.size)
  in_tiers(members, members.map(member => if child_counts[member.family()] >= 2 { 1 } else { 0 }))
}

// `arms_above` has the number of arms between each member's tag and its parent's. A tag is followed
// by the arms for its children, each of which hangs from the one before. So an arm's first child
// is any arm below it, and its tags come after that. The rows that `tiers.plan` makes rely on this.
pub fn in_tiers(members: [Member], arms_above: [Size]) -> List<Piece> {
  require arms_above.size == members.size
  claim labels(result.map(piece => piece.kind)) == members.map(member => member.label)
  claim is_tree(result) and keeps_family(result, members)
  claim if arms_above.all(arms => arms <= 1) { has_no_tiers(result) }

  var arm_counts = List<Size>.filled(members.size + 1, 0)
  for at, member in members {
    invariant every i in 0..at {
      members[i].family() < arm_counts.size and arms_above[i] <= arm_counts[members[i].family()]
    }

    invariant if arms_above.all(arms => arms <= 1) { arm_counts.all(count => count <= 1) }

    arm_counts[member.family()] = max(arm_counts[member.family()], arms_above[at])
  }

  // Each family has a holder, which is the ring or a tag.
  var pieces: List<Piece> = [Piece { kind: :ring, parent: none }], holders: List<Size> = [0]
  add_arms(edit pieces, arm_counts[0])
  for at, member in members {
    invariant labels(pieces.map(piece => piece.kind)) == members[..at].map(each => each.label)
    invariant keeps_family(pieces, members[..at]) and is_tree(pieces)
    invariant holders.size == at + 1 and holders[0] == 0
    invariant every i, tag in tag_places(pieces) { holders[i + 1] == tag }
    invariant every i, holder in holders { carries_for(pieces, holder + arm_counts[i], holder) }

    add(edit pieces, :tag(member.label), holders[member.family()] + arms_above[at])
    holders.push(pieces.size - 1)
    add_arms(edit pieces, arm_counts[at + 1])
  }

  pieces
}

// Hangs a chain of arms from the last piece.
fn add_arms(edit pieces: List<Piece>, count: Size) {
  claim labels(pieces.map(piece => piece.kind)) == labels((old pieces).map(piece => piece.kind))
  claim (old pieces).is_prefix_of(pieces) and tag_places(pieces) == tag_places(old pieces)
  claim if is_tree(old pieces) { is_tree(pieces) }
  claim pieces.size == old pieces.size + count
  claim if old pieces.size > 0 { carries_for(pieces, pieces.size - 1, old pieces.size - 1) }

  for _ in 0..count { add(edit pieces, :arm, pieces.size - 1) }
}

fn add(edit pieces: List<Piece>, kind: Kind, parent: Size) {
  claim labels(pieces.map(piece => piece.kind))
    == labels((old pieces).map(piece => piece.kind)) + labels([kind])
  claim pieces == old pieces + [Piece { kind, parent }]
  claim tag_places(pieces)
    == tag_places(old pieces) + if kind is :tag(_) { [old pieces.size] } else { [] }

  pieces.push(Piece { kind, parent })
}

fn listed(outline: Str) -> List<Text> { described(for_hierarchy(hierarchy.parse(outline))) }

fn described(pieces: [Piece]) -> List<Text> {
  pieces.map(piece => match piece.kind {
    :ring => "ring"
    :tag(label) => "{label.name} on {piece.parent else -1}"
    :arm => "arm on {piece.parent else -1}"
  })
}

expect listed("a\n b\n  c\n d") == ["ring", "a on 0", "arm on 1", "b on 2", "c on 3", "d on 2"]
expect listed("a\nb") == ["ring", "arm on 0", "a on 1", "b on 1"]

expect described(in_tiers(hierarchy.parse("a\n b\nc\nd"), [2, 0, 1, 2]))
  == ["ring", "arm on 0", "arm on 1", "a on 2", "b on 3", "c on 1", "d on 2"]
