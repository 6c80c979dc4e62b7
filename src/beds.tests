fn box_of(width: Int, height: Int) -> Bounds {
  Bounds { left: -7, top: 3, right: width - 7, bottom: height + 3 }
}

test "a part may come to exactly 3 mm from the edges, and from the next part" {
  bed = Bed { width: 203, height: 100 }
  expect bed.holds(197 * mm, 94 * mm)
  expect not bed.holds(197 * mm + 1, 94 * mm) and not bed.holds(197 * mm, 94 * mm + 1)

  half = box_of(97 * mm, 94 * mm)
  expect pack([half, half], bed).map(place => place.sheet) == [0, 0]
  expect pack([half, box_of(97 * mm + 1, 93 * mm)], bed).map(place => place.sheet) == [0, 1]
}

test "a small part goes back to an earlier sheet" {
  large = box_of(70 * mm, 70 * mm)
  places = pack([box_of(20 * mm, 20 * mm), large, large], Bed { width: 100, height: 100 })
  expect places.map(place => place.sheet) == [0, 0, 1]
}

fn is_free(box: Bounds, others: [Bounds], bed: Bed) -> Bool {
  min(box.left, box.top) >= 300
    and box.right <= bed.width * 100 - 300
    and box.bottom <= bed.height * 100 - 300
    and others.all(other => {
      across = max(other.left - box.right, box.left - other.right)
      max(across, max(other.top - box.bottom, box.top - other.bottom)) >= 300
    })
}

// A box that fits anywhere can slide up and to the left, until it's beside an edge or a part.
fn fits_among(box: Bounds, others: [Bounds], bed: Bed) -> Bool {
  lefts = [300] + others.map(other => other.right + 300)
  tops = [300] + others.map(other => other.bottom + 300)
  lefts.any(left => tops.any(top => {
    is_free(
      Bounds { left, top, right: left + box.width(), bottom: top + box.height() },
      others,
      bed,
    )
  }))
}

type Extent = Int where 1 <= it <= 9400
type SmallSide = Int where 100 <= it <= 250

test "parts are apart, no sheet is empty, and no part would fit an earlier sheet" (
  sizes: List<(Extent, Extent)>,
  width: SmallSide,
  height: SmallSide,
) {
  bed = Bed { width, height }
  boxes = sizes.map(((w, h)) => box_of(w, h))
  places = pack(boxes, bed)
  expect places.size == boxes.size

  var sheets = List<List<Bounds>>()
  for at, place in places {
    sheets.grow_to(place.sheet + 1, [])
    box = boxes[at].moved(place.origin)
    expect is_free(box, sheets[place.sheet], bed)
    sheets[place.sheet].push(box)
  }

  for number, sheet in sheets {
    expect not sheet.is_empty()
    for earlier in sheets[..number] { expect sheet.all(box => not fits_among(box, earlier, bed)) }
  }
}
