// A finished mobile: its parts, and the numbered strings that join them.
import ./branches { Shape, Tie }
import ./geometry { Bounds, Point }
import ./pieces { Kind, Piece }

// `at` is in the coordinates of the part's shape.
pub data Hole { at: Point, number: Int }

// `origin` is where the shape's (0, 0) is when the mobile hangs with all its arms in one plane.
pub data Part { kind: Kind, shape: Shape, origin: Point, holes: List<Hole> }

// A string. `upper` and `lower` are positions of parts, and it runs straight down from `start`.
pub data Cord { number: Int, upper: Size, lower: Size, start: Point, length: Int }

spec fn holes_numbered(part: Part, number: Int) -> Int {
  part.holes.count(hole => hole.number == number)
}

spec fn is_tied(at: Int, part: Part, hole: Hole, cord: Cord) -> Bool {
  part.origin.x + hole.at.x == cord.start.x
    and part.origin.y + hole.at.y == cord.start.y + if at == cord.lower { cord.length } else { 0 }
    and if at == cord.lower {
      hole.at.x == part.shape.axis() and hole.at.y == part.shape.top_hole_y()
    }
}

pub type Mobile { pub readonly parts: List<Part>, pub readonly cords: List<Cord> }
  // The strings are numbered from 1. Each number is on two holes, and no hole has another number.
  claim every at, cord in @cords { cord.number == at + 1 }
  claim every number: Int {
    @parts.sum(part => holes_numbered(part, number))
      == if 1 <= number <= @cords.size { 2 } else { 0 }
  }
  // Every part but the first hangs by one string, from an earlier part.
  claim @parts.size == @cords.size + 1
  claim every cord in @cords { cord.upper < cord.lower and cord.lower == cord.number }
  // So a number's two holes are on two different parts, which are those that its string joins.
  claim every cord in @cords {
    every at, part in @parts {
      holes_numbered(part, cord.number) == if at == cord.upper or at == cord.lower { 1 } else { 0 }
    }
  }
  // A part hangs by its top hole, at the end of its string.
  claim every cord in @cords {
    lower = @parts[cord.lower]
    lower.origin.x + lower.shape.axis() == cord.start.x
      and lower.origin.y + lower.shape.top_hole_y() == cord.start.y + cord.length
  }
  // Each hole is where its string starts or ends.
  claim every at, part in @parts {
    every hole in part.holes {
      1 <= hole.number <= @cords.size and is_tied(at, part, hole, @cords[hole.number - 1])
    }
  }

// What each part is, and which part its string hangs it from.
pub spec fn Mobile.pieces(self) -> [Piece] {
  [Piece { kind: @parts[0].kind, parent: none }]
    + @cords.map(cord => Piece { kind: @parts[cord.lower].kind, parent: cord.upper })
}

// The bounds of each part, in the coordinates of its shape.
pub fn Mobile.boxes(self) -> List<Bounds> {
  claim result.size == @parts.size
  claim every at, part in @parts { geometry.encloses(result[at], part.shape.outline()) }

  @parts.map(part => geometry.bounds(part.shape.outline()))
}

// The strings that have one length, which can be cut together.
pub data Batch { length: Int, count: Int }

pub fn Mobile.batches(self) -> List<Batch> {
  // Each string is in the batch for its length, and a batch counts just those strings.
  claim every cord in @cords { result.any(batch => batch.length == cord.length) }
  claim every batch in result {
    batch.count > 0 and batch.count == @cords.count(cord => cord.length == batch.length)
  }

  // The shortest comes first, and no length comes twice.
  claim every at in 1..result.size { result[at - 1].length < result[at].length }

  var lengths = @cords.map(cord => cord.length).sorted()
  lengths.dedup()
  lengths.map(length => Batch { length, count: @cords.count(cord => cord.length == length) })
}

pub fn Mobile.new(kind: Kind, shape: Shape) -> Mobile {
  claim result.parts.map(part => part.kind) == [kind]
  claim result.pieces() == [Piece { kind, parent: none }]

  Mobile { parts: [Part { kind, shape, origin: Point { x: 0, y: 0 }, holes: [] }], cords: [] }
}

// Adds a part, on a new string from the part at `upper`.
pub fn Mobile.hang(edit self, kind: Kind, shape: Shape, upper: Size, tie: Tie) {
  claim @parts.map(part => part.kind) == (old @parts).map(part => part.kind) + [kind]
  claim @pieces() == (old self).pieces() + [Piece { kind, parent: upper }]

  number = @cords.size + 1
  start = @parts[upper].origin.plus(tie.hole)
  top_hole = shape.top_hole()
  origin = Point { x: start.x - top_hole.x, y: start.y + tie.length - top_hole.y }
  @cords.push(Cord { number, upper, lower: @parts.size, start, length: tie.length })
  @parts[upper].holes.push(Hole { at: tie.hole, number })
  @parts.push(Part { kind, shape, origin, holes: [Hole { at: top_hole, number }] })
}
