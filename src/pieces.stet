// Lists the pieces that a hierarchy needs, and what hangs from what.
import ./hierarchy { Label, Member }

pub type Kind = ring | tag(Label) | arm

pub fn Kind.word(self) -> Str {
  match self {
    :ring => "ring"
    :tag(_) => "tag"
    :arm => "arm"
  }
}

// `parent` is the position of an earlier piece. Only the ring, which comes first, has none.
pub data Piece { kind: Kind, parent: Size? }

// The labels of the pieces that are tags.
pub spec fn labels(kinds: [Kind]) -> [Label] {
  last = kinds.last() else return []
  labels(kinds[..kinds.size - 1]) + if last is :tag(label) { [label] } else { [] }
}

pub spec fn is_tree(pieces: [Piece]) -> Bool {
  pieces.size > 0 and every at, piece in pieces {
    if piece.parent is some(parent) { parent < at } else { at == 0 }
  }
}

pub spec fn count_below(pieces: [Piece], parent: Int) -> Int {
  pieces.count(piece => piece.parent == parent)
}

// The positions of the pieces that are tags.
spec fn tag_places(pieces: [Piece]) -> [Int] {
  claim every at in result { 0 <= at < pieces.size }

  last = pieces.last() else return []
  tag_places(pieces[..pieces.size - 1]) + if last.kind is :tag(_) { [pieces.size - 1] } else { [] }
}

// Whether the piece at `carrier` is the one at `holder`, or an arm that hangs from that.
spec fn carries_for(pieces: [Piece], carrier: Int, holder: Int) -> Bool {
  pieces.get(carrier) is some(piece)
    and (carrier == holder or (piece.kind is :arm and piece.parent == holder))
}

// Each member's tag hangs from its parent's tag, or from the ring if it has no parent. There's at
// most an arm between them.
pub spec fn keeps_family(pieces: [Piece], members: [Member]) -> Bool {
  tags = tag_places(pieces)
  pieces.first() == Piece { kind: :ring, parent: none }
    and tags.size == members.size
    and every at, member in members {
      holder = if member.parent is some(parent) { tags.get(parent) else -1 } else { 0 }
      pieces[tags[at]].parent is some(carrier) and carries_for(pieces, carrier, holder)
    }
}

// An only child hangs straight from its parent's tag, and two or more hang from an arm below it.
// The names at the top hang from the ring in the same way.
pub fn for_hierarchy(members: [Member]) -> List<Piece> {
  claim labels(result.map(piece => piece.kind)) == members.map(member => member.label)
  claim is_tree(result) and keeps_family(result, members)

  var child_counts = List.filled(members.size, 0), top_count = 0
  for member in members {
    if member.parent is some(parent) { child_counts[parent] += 1 } else { top_count += 1 }
  }

  var pieces: List<Piece> = [Piece { kind: :ring, parent: none }]
  top_carrier = add_carrier(edit pieces, top_count)
  var carriers = List<Size>()
  for at, member in members {
    invariant labels(pieces.map(piece => piece.kind)) == members[..at].map(each => each.label)
    invariant keeps_family(pieces, members[..at]) and carries_for(pieces, top_carrier, 0)
    invariant carriers.size == at and is_tree(pieces)
    invariant every i, each in carriers { carries_for(pieces, each, tag_places(pieces)[i]) }
    invariant every member_before in members[..at] {
      if member_before.parent is some(p) { p < at }
    }

    carrier = if member.parent is some(parent) { carriers[parent] } else { top_carrier }
    add(edit pieces, :tag(member.label), carrier)
    carriers.push(add_carrier(edit pieces, child_counts[at]))
  }

  pieces
}

// Returns the piece that the last piece's children hang from, and adds an arm if they need one.
fn add_carrier(edit pieces: List<Piece>, child_count: Int) -> Size {
  claim labels(pieces.map(piece => piece.kind)) == labels((old pieces).map(piece => piece.kind))
  claim (old pieces).is_prefix_of(pieces) and tag_places(pieces) == tag_places(old pieces)
  claim if is_tree(old pieces) { is_tree(pieces) }
  claim if old pieces.size > 0 { carries_for(pieces, result, old pieces.size - 1) }

  if child_count >= 2 { add(edit pieces, :arm, pieces.size - 1) }
  pieces.size - 1
}

fn add(edit pieces: List<Piece>, kind: Kind, parent: Size) {
  claim labels(pieces.map(piece => piece.kind))
    == labels((old pieces).map(piece => piece.kind)) + labels([kind])
  claim pieces == old pieces + [Piece { kind, parent }]
  claim tag_places(pieces)
    == tag_places(old pieces) + if kind is :tag(_) { [old pieces.size] } else { [] }

  pieces.push(Piece { kind, parent })
}

fn listed(outline: Str) -> List<Text> {
  for_hierarchy(hierarchy.parse(outline)).map(piece => match piece.kind {
    :ring => "ring"
    :tag(label) => "{label.name} on {piece.parent else -1}"
    :arm => "arm on {piece.parent else -1}"
  })
}

expect listed("a\n b\n  c\n d") == ["ring", "a on 0", "arm on 1", "b on 2", "c on 3", "d on 2"]
expect listed("a\nb") == ["ring", "arm on 0", "a on 1", "b on 1"]
