// Measures how far one list matches another, from every place in it at once. Trying each place in
// turn would take quadratic time on a log whose lines are all alike.

// These two lists agree for exactly `size` items, from these places on.
pub spec fn agree_for<T: Exact>(a: [T], in_a: Int, b: [T], in_b: Int, size: Int) -> Bool {
  0 <= size
    and 0 <= in_a <= a.size - size
    and 0 <= in_b <= b.size - size
    and (every at in in_a..in_a + size { a[at] == b[at - in_a + in_b] })
    and (in_a + size == a.size or in_b + size == b.size or a[in_a + size] != b[in_b + size])
}

// For each place in `items`, and for its end, counts how many from there on match `wanted`.
pub fn match_sizes<T: Equal + Copy>(wanted: [T], items: [T]) -> List<Int> {
  claim result.size == items.size + 1
  claim every at, size in result { agree_for(wanted, 0, items, at, size) }

  // This goes through `items` as `repeats_of_start` goes through `wanted`, with no copy of either.
  repeats = repeats_of_start(wanted)
  var sizes = List<Int>(), left = 0, right = 0
  sizes.reserve(items.size + 1)
  for at in 0..items.size + 1 {
    // The sizes so far are right, and `left..right` is one of their matches.
    invariant every done, size in sizes { agree_for(wanted, 0, items, done, size) }
    invariant right == 0 or (0 <= left < at and right == left + sizes[left])

    var size = if at < right { min(repeats[at - left], right - at) } else { 0 }
    limit = min(wanted.size, items.size - at)
    while size < limit and wanted[size] == items[at + size] { size += 1 }

    if at + size > right { (left, right) = (at, at + size) }
    sizes.push(size)
  }

  sizes
}

// Returns each place in `items` that has all of `wanted`.
pub fn starts_of<T: Equal + Copy>(wanted: [T], items: [T]) -> List<Int> {
  claim result == range_list(0, items.size + 1).filter(start => wanted.is_prefix_of(items[start..]))

  var starts = List<Int>()
  for start, size in match_sizes(wanted, items) {
    if size == wanted.size { starts.push(start) }
  }

  starts
}

// This is the Z algorithm. `items[left..right]` is the match that has reached furthest, and since
// it's a copy of the start, what's known of the start is known inside it too.
fn repeats_of_start<T: Equal + Copy>(items: [T]) -> List<Int> {
  claim result.size == items.size + 1
  claim every at, size in result { agree_for(items, 0, items, at, size) }

  var sizes: List<Int> = [items.size], left = 0, right = 0
  sizes.reserve(items.size)
  for at in 1..items.size + 1 {
    // The sizes so far are right, and `left..right` is one of their matches.
    invariant every done, size in sizes { agree_for(items, 0, items, done, size) }
    invariant right == 0 or (0 < left < at and right == left + sizes[left])

    var size = if at < right { min(sizes[at - left], right - at) } else { 0 }
    while at + size < items.size and items[size] == items[at + size] { size += 1 }

    if at + size > right { (left, right) = (at, at + size) }
    sizes.push(size)
  }

  sizes
}

expect match_sizes(["a", "a", "b"], ["a", "a", "a", "b", "a"]) == [2, 3, 1, 0, 1, 0]
