// The space that a branch sweeps out as it turns on its string, and all its own branches turn on
// theirs. It's a stack of discs around the string, one for each layer of height.
import ./geometry { Length, mm }

pub const layer_height = 5 * mm

// The radius of each disc, from the top down. It's 0 where there's only the string.
// The branch ends `spare` above the bottom of the last disc.
pub data Sweep { radii: List<Length> = [], spare: PartOfLayer = 0 }

pub type PartOfLayer = Int where 0 <= it < layer_height

pub fn layers_in(height: Int) -> Size { height.ceil_div(layer_height) }

fn spare_below(depth: Int) -> PartOfLayer { layers_in(depth) * layer_height - depth }

// The sweep of one part. It takes in the gap below the part too, so parts that have no layer in
// common are at least that far apart.
pub fn of_part(radius: Length, height: Int, gap: Int) -> Sweep {
  claim result.depth() == height + gap
  claim every disc in result.radii { disc == radius }

  Sweep { radii: List.filled(layers_in(height + gap), radius), spare: spare_below(height + gap) }
}

pub fn Sweep.width(self) -> Int { 2 * (@radii.max() else 0) }

pub fn Sweep.height(self) -> Int { @radii.size * layer_height }

// The height before it's rounded up to whole layers.
pub fn Sweep.depth(self) -> Int { @height() - @spare }

// What a compact mobile has least of.
pub fn Sweep.size(self) -> i128 { i128(@width()) * @height() }

// The radius at `y` below the sweep's top. Above that there's only the string.
pub spec fn Sweep.radius_at(self, y: Int) -> Int {
  claim result >= 0

  if 0 <= y < @height() { @radii[y / layer_height] } else { 0 }
}

pub spec fn is_lowered(lowered: Sweep, sweep: Sweep, distance: Int) -> Bool {
  lowered.depth() == distance + sweep.depth()
    and every y in 0..lowered.depth() { lowered.radius_at(y) >= sweep.radius_at(y - distance) }
}

// The same branch on a string that's longer by `distance`.
pub fn Sweep.lowered(self, distance: Length) -> Sweep {
  claim is_lowered(result, self, distance)

  first = distance / layer_height
  var radii = List<Length>()
  radii.reserve(first + @radii.size + 1)
  radii.grow_to(first, 0)
  radii.extend(@radii)
  if distance % layer_height == 0 { return Sweep { radii, spare: @spare } }

  // Each disc now reaches into the next layer too.
  depth = distance + @depth()
  radii.grow_to(layers_in(depth), 0)
  for layer in first + 1..radii.size { radii[layer] = max(radii[layer], @radii[layer - first - 1]) }

  Sweep { radii, spare: spare_below(depth) }
}

// Whether `outer` takes in all of `inner`, if that starts at the layer `first` and its string is
// `offset` from outer's.
pub spec fn covers(outer: Sweep, inner: Sweep, first: Int, offset: Int) -> Bool {
  0 <= first
    and first * layer_height + inner.depth() <= outer.depth()
    and every layer, radius in inner.radii { outer.radii[first + layer] >= offset + radius }
}

pub fn Sweep.cover(edit self, inner: Sweep, first: Size, offset: Int) {
  claim covers(self, inner, first, offset)
  claim covers(self, old self, 0, 0)

  if first * layer_height + inner.depth() > @depth() { @spare = inner.spare }
  @radii.grow_to(first + inner.radii.size, 0)
  for layer, radius in inner.radii {
    @radii[first + layer] = max(@radii[first + layer], offset + radius)
  }
}

// Whether two branches that start at the same height, with their strings `distance` apart, always
// have `gap` between them.
pub spec fn are_apart(a: Sweep, b: Sweep, distance: Int, gap: Int) -> Bool {
  every layer in 0..min(a.radii.size, b.radii.size) {
    a.radii[layer] + gap + b.radii[layer] <= distance
  }
}

fn least_distance(a: Sweep, b: Sweep) -> Int {
  claim are_apart(a, b, result, 0)

  var distance = 0
  for layer in 0..min(a.radii.size, b.radii.size) {
    distance = max(distance, a.radii[layer] + b.radii[layer])
  }

  distance
}

// Hangs the branches from left to right, as closely as they can turn. Returns where each one's
// string is, starting from 0. Neighbours are never closer than at their `earlier` places.
pub fn space_out(row: [Sweep], gap: Int, earlier: [Int]? = none) -> List<Int> {
  claim result.size == row.size
  claim every right in 0..row.size {
    every left in 0..right {
      are_apart(row[left], row[right], result[right] - result[left], gap)
    }
  }

  var places = List<Int>(), taken = Sweep {}
  for at, sweep in row {
    invariant every left in 0..at { covers(taken, row[left], 0, places[left] + gap) }

    var x = least_distance(taken, sweep)
    if earlier is some(before) and at > 0 {
      x = max(x, places[at - 1] + before[at] - before[at - 1])
    }

    places.push(x)
    taken.cover(sweep, 0, x + gap)
  }

  places
}
