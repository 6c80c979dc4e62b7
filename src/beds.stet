// The cutter's bed, and how parts are packed on sheets of its size.
import ./geometry { Bounds, Point, mm }
import ./positions

// The least room between a part and a sheet's edge, or another part.
pub const spacing = 3 * mm

// In millimetres, unlike other lengths.
pub type Side = Int where 100 <= it <= 10_000

pub data Bed { width: Side, height: Side }

pub Bed is Shown {
  fn text(self) -> Text { "{@width}x{@height}" }
}

pub Bed is FromText {
  misfit = "must be WIDTHxHEIGHT, as in 600x400, each in millimetres from 100 to 10000"

  fn read(text: Str) -> Bed? {
    (width, some(height)) = text.cut('x') else return none
    Bed { width: try side_in(width), height: try side_in(height) }
  }
}

fn side_in(text: Str) -> Side? { Side.of(try text.parse_digits(10)) }

pub fn Bed.holds(self, width: Int, height: Int) -> Bool {
  width + 2 * spacing <= @width * mm and height + 2 * spacing <= @height * mm
}

// Sheets are counted from 0. `origin` is where the part's (0, 0) is.
pub data Place { sheet: Size, origin: Point }

// The bounds of a part on its sheet.
spec data Patch { left: Int, top: Int, right: Int, bottom: Int }

const unmoved = Point { x: 0, y: 0 }

spec fn patch(box: Bounds, origin: Point) -> Patch {
  Patch {
    left: box.left + origin.x,
    top: box.top + origin.y,
    right: box.right + origin.x,
    bottom: box.bottom + origin.y,
  }
}

spec fn is_in_margin(a: Patch, bed: Bed) -> Bool {
  min(min(a.left, a.top), min(bed.width * mm - a.right, bed.height * mm - a.bottom)) >= 3 * mm
}

spec fn are_apart(a: Patch, b: Patch) -> Bool {
  max(max(b.left - a.right, a.left - b.right), max(b.top - a.bottom, a.top - b.bottom)) >= 3 * mm
}

// Each box has one place, which is at least 3 mm from its sheet's edges and from the other boxes.
pub spec fn is_packed(boxes: [Bounds], places: [Place], bed: Bed) -> Bool {
  places.size == boxes.size
    and every at, place in places { is_in_margin(patch(boxes[at], place.origin), bed) }
    and every i, a in places {
      every j, b in places {
        if i != j and a.sheet == b.sheet {
          are_apart(patch(boxes[i], a.origin), patch(boxes[j], b.origin))
        }
      }
    }
}

// Returns a place for each box. The tallest go first, each on the first sheet that has room for it.
pub fn pack(boxes: [Bounds], bed: Bed) -> List<Place> {
  claim is_packed(boxes, result, bed)

  order = positions.sorted_by(boxes, box => (-box.height(), -box.width()))
  places = pack_in_order(order.map(at => boxes[at]), bed)
  turns(order).map(turn => places[turn])
}

// Returns the position in `order` of each box.
fn turns(order: [Int]) -> List<Size> {
  claim result.size == order.size
  claim every at, turn in result { turn < order.size and order[turn] == at }

  var found = List<Size?>.filled(order.size, none)
  for turn, at in order { found[at] = turn }
  found.map(turn => turn else panic("every box has a turn"))
}

// A sheet's spaces are the largest rectangles that a part could still cover. They may overlap.
fn pack_in_order(boxes: [Bounds], bed: Bed) -> List<Place> {
  require boxes.all(box => bed.holds(box.width(), box.height()))
  claim is_packed(boxes, result, bed)

  (right, bottom) = (bed.width * mm - spacing, bed.height * mm - spacing)
  var places = List<Place>(), sheets = List<List<Bounds>>()
  for at, box in boxes {
    invariant is_packed(boxes[..at], places, bed)
    invariant every place in places { place.sheet < sheets.size }
    invariant every spaces in sheets {
      every space in spaces { is_in_margin(patch(space, unmoved), bed) }
    }

    invariant every i, place in places {
      every space in sheets[place.sheet] {
        are_apart(patch(space, unmoved), patch(boxes[i], place.origin))
      }
    }

    sheet = sheets.find_where(spaces => spaces.any(space => has_room(space, box))) else sheets.size
    if sheet == sheets.size {
      sheets.push([Bounds { left: spacing, top: spacing, right, bottom }])
    }

    space = sheets[sheet].filter(each => has_room(each, box)).min_by(each => (each.top, each.left))
      else panic("the sheet has room")
    origin = Point { x: space.left - box.left, y: space.top - box.top }
    sheets[sheet] = spaces_around(sheets[sheet], box.moved(origin))
    places.push(Place { sheet, origin })
  }

  places
}

fn has_room(space: Bounds, box: Bounds) -> Bool {
  box.width() <= space.width() and box.height() <= space.height()
}

fn are_clear(a: Bounds, b: Bounds) -> Bool {
  a.right + spacing <= b.left
    or b.right + spacing <= a.left
    or a.bottom + spacing <= b.top
    or b.bottom + spacing <= a.top
}

spec fn is_still_free(space: Bounds, spaces: [Bounds], taken: Bounds) -> Bool {
  are_apart(patch(space, unmoved), patch(taken, unmoved))
    and any before in spaces { before.contains(space) }
}

// Returns the spaces that are left once a part covers `taken`.
fn spaces_around(spaces: [Bounds], taken: Bounds) -> List<Bounds> {
  claim every space in result { is_still_free(space, spaces, taken) }

  var kept = spaces.filter(space => are_clear(space, taken))
  sides =
    spaces.filter(space => not are_clear(space, taken)).flat_map(space => sides_of(space, taken))

  // A side that's inside another adds nothing, and the larger one comes first.
  for side in sides.sorted_by(each => -each.width() - each.height()) {
    if not kept.any(space => space.contains(side)) { kept.push(side) }
  }

  kept
}

fn sides_of(space: Bounds, taken: Bounds) -> List<Bounds> {
  [
    Bounds { ..space, right: min(space.right, taken.left - spacing) },
    Bounds { ..space, left: max(space.left, taken.right + spacing) },
    Bounds { ..space, bottom: min(space.bottom, taken.top - spacing) },
    Bounds { ..space, top: max(space.top, taken.bottom + spacing) },
  ].filter(side => side.width() > 0 and side.height() > 0)
}
