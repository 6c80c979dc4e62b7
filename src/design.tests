// Judges finished mobiles as their builder would, from the outlines, holes and string lengths
// alone.
import ./balance { Materials }
import ./geometry { Point, mm }
import ./hierarchy { Label }
import ./measure

const plywood = Settings {
  materials: Materials { sheet: 1800, string: 200 },
  text_size: 8 * mm,
  gap: 10 * mm,
}

// A part as it hangs, which is found by following its first hole's number to the other hole that
// has it. `offset` is how far its string is from its parent's, and `depth` is that of its origin.
data Hung { outline: List<Point>, hole: Point, parent: Int, offset: Int, depth: Int, length: Int }

fn tie_up(mobile: Mobile) -> List<Hung> {
  ring = mobile.parts[0].shape.outline()
  var hung: List<Hung> = [
    Hung { outline: ring, hole: Point { x: 0, y: 0 }, parent: -1, offset: 0, depth: 0, length: 0 },
  ]

  for part in mobile.parts[1..] {
    own = part.holes[0]
    parent = mobile.parts.find_where(other => other.holes.any(hole => hole.number == own.number))
      else panic("a part has its own hole")
    expect parent < hung.size
    upper = mobile.parts[parent].holes.first_where(hole => hole.number == own.number)
      else panic("it was just found")
    length = mobile.cords[own.number - 1].length
    hung.push(Hung {
      outline: part.shape.outline(),
      hole: own.at,
      parent,
      offset: upper.at.x - hung[parent].hole.x,
      depth: hung[parent].depth + upper.at.y + length - own.at.y,
      length,
    })
  }

  hung
}

fn expect_level(design: Design, hung: [Hung], materials: Materials) {
  var weights = List.filled(hung.size, 0.0), torques = List.filled(hung.size, 0.0)
  for at in reverse 1..hung.size {
    part = hung[at]
    cut = measure.mass(part.outline, design.mobile.parts[at].holes.map(hole => hole.at))
    weights[at] += cut.area * F64(materials.sheet)
    torques[at] += (cut.moment - cut.area * F64(part.hole.x)) * F64(materials.sheet)
    expect (torques[at] / weights[at]).abs() < 0.51  // This is in hundredths of a millimetre.

    pull = weights[at] + F64(part.length * materials.string) * 100.0
    weights[part.parent] += pull
    torques[part.parent] += pull * F64(part.offset)
  }

  // The ring has one string hole, and an opening 14 mm wide for the hook.
  ring = measure.mass(hung[0].outline, [Point { x: 0, y: 0 }]).area - 1_539_380.0
  expect ((weights[0] + ring * F64(materials.sheet)) / F64(Int(design.weight)) - 1.0).abs() < 1e-5
}

// A part or a string, which reaches `radius` from the string of the part `owner`.
data Solid { owner: Int, top: Int, bottom: Int, radius: Int }

fn solids(hung: [Hung]) -> List<Solid> {
  var all = List<Solid>()
  for owner, part in hung {
    top = part.depth + (part.outline.map(p => p.y).min() else 0)
    bottom = part.depth + (part.outline.map(p => p.y).max() else 0)
    radius = part.outline.map(p => (p.x - part.hole.x).abs()).max() else 0
    knot = part.depth + part.hole.y
    all.push(Solid { owner, top, bottom, radius })
    all.push(Solid { owner, top: knot - part.length, bottom: knot, radius: 0 })
  }

  all
}

// The least sideways distance between two solids, with every arm turned to bring them together.
// Returns none if one of their parts hangs below the other.
fn closest_approach(hung: [Hung], a: Solid, b: Solid) -> Int? {
  var left = a.owner, right = b.owner, reach = a.radius + b.radius
  while hung[left].parent != hung[right].parent {
    if hung[left].parent < hung[right].parent { swap(edit left, edit right) }
    reach += hung[left].offset.abs()
    left = hung[left].parent
  }

  if left == right { none } else { (hung[left].offset - hung[right].offset).abs() - reach }
}

fn expect_room_to_turn(design: Design, hung: [Hung], gap: Int) {
  all = solids(hung)
  for i, a in all {
    for b in all[..i] {
      if a.top >= b.bottom + gap or b.top >= a.bottom + gap { continue }
      if closest_approach(hung, a, b) is some(distance) {
        expect distance >= gap
      } else {
        // Only a string comes near what's above it: the part that it's tied to, and its neighbours.
        expect a.radius == 0 or b.radius == 0
      }
    }

    var reach = a.radius, at = a.owner
    while at > 0 {
      reach += hung[at].offset.abs()
      at = hung[at].parent
    }

    expect 2 * reach <= design.width and a.bottom <= design.height
  }
}

fn expect_family_kept(members: [Member], mobile: Mobile, hung: [Hung]) {
  var tag_parts = List<Int>()
  for at, part in mobile.parts {
    :tag(label) = part.kind else continue
    :tag(tag) = part.shape else panic("a name isn't on a tag")
    member = members[tag_parts.size]
    expect label == member.label
    expect tag.lines.map(line => line.text).join(" ") == "{label.name} {label.caption}".trim()

    var holder = hung[at].parent
    while mobile.parts[holder].kind is :arm { holder = hung[holder].parent }
    expect holder == if member.parent is some(index) { tag_parts[index] } else { 0 }
    tag_parts.push(at)
  }

  expect tag_parts.size == members.size
}

fn expect_sound(members: [Member], settings: Settings) {
  design = for_hierarchy(members, settings)
  expect not has_tiers(design.mobile)
  expect_works(design, members, settings)
}

fn has_tiers(mobile: Mobile) -> Bool {
  mobile.cords.any(
    cord => mobile.parts[cord.upper].kind is :arm and mobile.parts[cord.lower].kind is :arm
  )
}

fn expect_works(design: Design, members: [Member], settings: Settings) {
  hung = tie_up(design.mobile)
  expect_level(design, hung, settings.materials)
  expect_room_to_turn(design, hung, settings.gap)
  expect_family_kept(members, design.mobile, hung)
  lowest = solids(hung).map(solid => solid.bottom).max() else 0
  expect design.height == (lowest + settings.gap).round_up(5 * mm)
  for at, part in design.mobile.parts {
    expect part.origin.y == hung[at].depth and hung[at].length % mm == 0
    if settings.string_step is some(step) { expect hung[at].length % step == 0 }
    if part.kind is :arm { expect part.holes.size >= 3 }
    for i, hole in part.holes {
      expect measure.depth_inside(hung[at].outline, hole.at) >= 250.0
      for other in part.holes[..i] {
        expect max((hole.at.x - other.at.x).abs(), (hole.at.y - other.at.y).abs()) >= 5 * mm
      }
    }
  }
}

test "small and lopsided families are sound" {
  outline = each(
    "Solo",
    "a\n b\n  c\n   d",
    "a\nb\nc",
    "a\n b\n c\n  d\n  e\n   f\n   g\n    h\n    i\n    j\n k",
    "a\n b\n {"W".repeat(200)}\n {"tall ".repeat(80)}",
  )
  expect_sound(hierarchy.parse(outline), plywood)
}

table Name | name: Str                    | caption: Str {
  short    | "Jo"                         | ""
  dated    | "Mary Shelley"               | "1797-1851"
  wide     | "Wolfeschlegelsteinhausen"   | ""
  tall     | "The year we moved upstairs" | "and bought a second laser cutter"
}

type TextSize = Int where 300 <= it <= 5000
type Gap = Int where 200 <= it <= 10_000

// Each name goes below one of the few before it, or at the top.
fn family(names: [(Name, u8)]) -> List<Member> {
  var members: List<Member> = [Member { label: Label { name: "First" }, parent: none, line: 1 }]
  for (name, back) in names {
    label = Label { name: name.name, caption: name.caption }
    parent = Size.of(members.size - 1 - Int(back) % 8)
    members.push(Member { label, parent, line: members.size + 1 })
  }

  members
}

test "any family is sound, in any material" (
  names: List<(Name, u8)>,
  materials: Materials,
  text_size: TextSize,
  gap: Gap,
) {
  set_time_limit(120s)
  expect_sound(family(names), Settings { materials, text_size, gap })
}

type StepInMillimetres = Int where 2 <= it <= 50
type Relatives = List<(Name, u8)> where it.size <= 30

// The lengths of the strings that run from the ring or a tag straight down to a tag.
fn direct_lengths(mobile: Mobile) -> List<Int> {
  mobile.cords
    .filter(cord => [cord.upper, cord.lower].all(at => mobile.parts[at].kind is not :arm))
    .map(cord => cord.length)
}

test "any family is sound with a string step, which rounds up the strings between tags" (
  names: Relatives,
  materials: Materials,
  text_size: TextSize,
  gap: Gap,
  step: StepInMillimetres,
) {
  set_time_limit(120s)
  (members, usual) = (family(names), Settings { materials, text_size, gap })
  settings = Settings { ..usual, string_step: step * mm }
  design = for_hierarchy(members, settings)
  expect_works(design, members, settings)
  expect direct_lengths(design.mobile) == direct_lengths(for_hierarchy(members, usual).mobile)
    .map(length => length.round_up(step * mm))
}

fn plain_size(members: [Member]) -> i128 {
  lay_out(pieces.for_hierarchy(members), plywood, :level).size()
}

test "a mobile never needs more room than with its children level and in order" (
  names: List<(Name, u8)>,
) {
  set_time_limit(120s)
  design = for_hierarchy(family(names), plywood)
  expect design.width * design.height <= plain_size(family(names))
}

const club_history: [u8] = embed "../examples/club.txt"

test "the search saves at least a quarter of the room for a club's history" {
  members = hierarchy.parse(club_history)
  design = for_hierarchy(members, plywood)
  expect 4 * design.width * design.height <= 3 * plain_size(members)
  expect_sound(members, plywood)
}

test "a step of 10 mm adds at most a fifth to the room for a club's history, or for 30 children" {
  members = hierarchy.parse(each(club_history.utf8_lossy(), margarets([1, 30])))
  usual = for_hierarchy(members, defaults)
  stepped = for_hierarchy(members, Settings { ..defaults, string_step: 10 * mm })
  expect 5 * stepped.width * stepped.height <= 6 * usual.width * usual.height
}

const defaults = Settings { ..plywood, text_size: 12 * mm }

// Each generation has this many children for each name of the one before.
fn margarets(counts: [Int], indent: Str = "") -> Text {
  count = counts.first() else return ""
  "{indent}Margaret | 1950\n{margarets(counts[1..], "{indent} ")}".repeat(count)
}

fn fits(mobile: Mobile, bed: Bed) -> Bool {
  mobile.parts.all(part => {
    box = geometry.bounds(part.shape.outline())
    box.width() <= (bed.width - 6) * mm and box.height() <= (bed.height - 6) * mm
  })
}

fn sound_for_bed(outline: Str, width: beds.Side, height: beds.Side) -> Design {
  (members, bed) = (hierarchy.parse(outline), Bed { width, height })
  design = for_bed(members, defaults, bed)
  expect fits(design.mobile, bed)
  expect_works(design, members, defaults)
  design
}

test "30 children fit 600 by 400, and turn within 900 mm across and 750 mm high" {
  design = sound_for_bed(margarets([1, 30]), 600, 400)
  expect design.width <= 900 * mm and design.height <= 750 * mm
}

test "five generations of three fit four sheets of 600 by 400" {
  design = sound_for_bed(margarets([1, 3, 3, 3, 3]), 600, 400)
  expect beds.pack(design.mobile.boxes(), Bed { width: 600, height: 400 })
    .all(place => place.sheet < 4)
}

test "300 children fit 300 by 200" { _ = sound_for_bed(margarets([1, 300]), 300, 200) }

test "tiers fit their bed with a string step too" {
  settings = Settings { ..defaults, string_step: each(3, 10, 50) * mm }
  members = hierarchy.parse(each(margarets([1, 30]), margarets([1, 3, 3, 3])))
  bed = Bed { width: 300, height: 200 }
  design = for_bed(members, settings, bed)
  expect fits(design.mobile, bed)
  expect_works(design, members, settings)
}

test "the top names are spread too, and a low bed limits an arm's arch" {
  expect has_tiers(sound_for_bed(margarets([30]), 10_000, 100).mobile)
}

test "only the family that needs it is spread" {
  mobile = sound_for_bed(margarets([1, 30]) + margarets([1, 12]), 600, 400).mobile
  expect mobile.parts.count(part => part.kind is :arm) == 1 + 3 + 1
}

test "branches that are too wide for their arm are hung more narrowly, and others aren't" {
  outline = margarets([1, 3, 3, 3, 3])
  mobile = sound_for_bed("Jo\n a\n b\n c\n{outline}", 300, 200).mobile
  jo = mobile.parts.find_where(part => part.kind is :tag(_)) else panic("there's a tag")
  expect mobile.parts[jo + 1].kind is :arm and mobile.parts[jo + 1].holes.size == 4
}

test "a mobile that only just fits is kept, and one that doesn't is hung differently" {
  outline = margarets([1, 3, 3])
  plain = for_hierarchy(hierarchy.parse(outline), defaults)
  width = (plain.mobile.boxes().map(box => box.width()).max() else 0).ceil_div(mm) + 6
  expect sound_for_bed(outline, width, 100).mobile.parts == plain.mobile.parts
  expect sound_for_bed(outline, width - 1, 100).mobile.parts != plain.mobile.parts
}

test "the first tag that's too large is refused, before any children that can't be hung" {
  settings = Settings { ..defaults, gap: 100 * mm }
  members = hierarchy.parse("a\n b\n c\n\n{"W".repeat(9)}\n{"W".repeat(20)}")
  expect for_bed(members, settings, Bed { width: 100, height: 100 }) fails TagTooLarge {
    line: 5,
    width: 11_000,
    height: 2600,
  }
}

test "a tag's lower hole counts toward its height" {
  settings = Settings { ..defaults, text_size: 35 * mm }
  name = "{"W".repeat(4)} {"W".repeat(4)}"
  bed = Bed { width: 200, height: 101 }
  expect fits(for_bed(hierarchy.parse(name), settings, bed).mobile, bed)
  expect for_bed(hierarchy.parse("{name}\n a"), settings, bed) fails TagTooLarge { line: 1, .. }
}

// Longer lists are slow here. test/rebuild.py hangs a thousand names.
type Descendants = List<(Name, u8)> where it.size <= 60
type Siblings = List<(Name, Bool)> where it.size <= 60

type SmallSide = Int where 100 <= it <= 500
type SmallText = Int where 300 <= it <= 1200
type SmallGap = Int where 200 <= it <= 3000

// A long list at the top, or below the first name, makes most of these need tiers.
test "any family that's hung for a bed is sound, and fits it" (
  names: Descendants,
  siblings: Siblings,
  materials: Materials,
  text_size: SmallText,
  gap: SmallGap,
  width: SmallSide,
  height: SmallSide,
) {
  set_time_limit(120s)
  var members = family(names)
  for (name, is_top) in siblings {
    label = Label { name: name.name, caption: name.caption }
    members.push(Member { label, parent: if is_top { none } else { 0 }, line: members.size + 1 })
  }

  (settings, bed) = (Settings { materials, text_size, gap }, Bed { width, height })
  plain = for_hierarchy(members, settings).mobile
  design = for_bed(members, settings, bed) catch _ {
    expect not fits(plain, bed)
    return
  }

  expect fits(design.mobile, bed)
  if fits(plain, bed) { expect design.mobile.parts == plain.parts }
  expect_works(design, members, settings)
}
