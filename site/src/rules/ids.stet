// Ids for new appliances and households.

// It's the one after the highest, since another tab may still hold a lower one that has just been
// removed. If there's no room above the highest, it's the first that's free.
pub fn unused_id(taken: [Int]) -> Int {
  claim never panics
  claim terminates
  claim not taken.has(result)
  claim if every id in taken { id < Int.max_value() } {
    every id in taken { id < result }
  }

  if (taken.max() else 0).checked_add(1) is some(next) { return next }
  for id in 1..=taken.size {
    if not taken.has(id) { return id }
  }

  // Those ids were all taken, and there are no others, so the next is free.
  proof pigeonhole(range_list(1, taken.size + 1), id => id, taken)
  taken.size + 1
}

expect unused_id([]) == 1 and unused_id([7, 2]) == 8
expect unused_id([1, Int.max_value(), 2, 4]) == 3
