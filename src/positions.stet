// Orders a list's items without moving them.

// Returns the items' positions, in ascending order of `key`. Items that tie keep their order.
pub fn sorted_by<T, K: Ordered>(items: [T], key: fn(T) -> K) -> List<Int> {
  List.filled_by(items.size, at => at).sorted_by(at => key(items[at]))
}

expect sorted_by([30, 10, 30, 20], length => -length) == [0, 2, 3, 1]
