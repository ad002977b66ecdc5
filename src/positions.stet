// Sorts items of any type by way of their positions. Positions are cheap to merge however large the
// items are, and the items stay where they were until the last comparison has been made.

import ./powersort
import ./runs { Run }

// Returns the position of the item that belongs first, then of the one that belongs second, and so
// on. `first` is the list's first run.
pub fn sorted_order<T, E>(
  items: [T],
  first: Run,
  edit comparisons: Int,
  before: fn(T, T) -> Bool fails E,
) -> List<Int> fails E {
  var order = List.filled_by(items.size, position => position)
  powersort.sort(edit order, first, edit comparisons, (a, b) => precedes(items, a, b, before))
  order
}

// Whether a stable sort puts the item at position a ahead of the one at b. It takes one comparison,
// since the positions say who wins a tie.
pub inline fn precedes<T, E>(items: [T], a: Int, b: Int, before: fn(T, T) -> Bool fails E) -> Bool
    fails E {
  if a < b { not before(items[b], items[a]) } else { before(items[a], items[b]) }
}

// Moves the item at order[i] to position i, for every i.
//
// It fills the positions from left to right. Following the permutation's cycles would save the
// second list, but jumps around in memory, and is several times slower on a long list.
pub fn rearrange<T>(edit items: [T], take order: List<Int>) {
  var destinations = List.filled(items.size, 0)
  for to, from in order {
    if from != to { destinations[from] = to }
  }

  for to in 0..items.size {
    from = order[to]
    if from == to { continue }

    // The item that was in the way now waits where the wanted one was.
    items.swap(to, from)
    destination = destinations[to]
    destinations[from] = destination
    order[destination] = from
  }
}
