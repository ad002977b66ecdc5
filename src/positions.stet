// Sorts items of any type by way of their positions. Positions are cheap to merge however large the
// items are, and the items stay where they were until the last comparison has been made.

import ./powersort
import ./runs { Run }
import ./stable { has_neighbors_in_order, is_order, order_has_each_once }
import ./tally { Tally }

// Returns the position of the item that belongs first, then of the one that belongs second, and so
// on. `first` is the list's first run.
pub fn sorted_order<T, E>(
  items: [T],
  first: Run,
  edit tally: Tally,
  before: fn(T, T) -> Bool fails E,
) -> List<Int> fails E {
  require min(items.size, 1) <= first.size <= items.size
  claim if succeeds { is_order(result, items.size) }
  claim if succeeds and first.starts(items, before) {
    has_neighbors_in_order(result, items, before)
  }

  var order = List.filled_by(items.size, position => position)
  powersort.sort(edit order, first, edit tally, (a, b) => precedes(items, a, b, before))
  order
}

// Whether a stable sort puts the item at position a ahead of the one at b. It takes one comparison,
// since the positions say who wins a tie.
pub inline fn precedes<T, E>(items: [T], a: Int, b: Int, before: fn(T, T) -> Bool fails E) -> Bool
    fails E {
  if a < b { not before(items[b], items[a]) } else { before(items[a], items[b]) }
}

// Moves the item at order[i] to position i, for every i.
//
// It fills the positions from left to right. Following the permutation's cycles would save the
// second list, but jumps around in memory, and is several times slower on a long list.
pub fn rearrange<T>(edit items: [T], take order: List<Int>) {
  proved require is_order(order, items.size)
  claim is_permutation(items, old items)
  claim every at in 0..items.size { identical(items[at], (old items)[order[at]]) }

  spec wanted = order
  var destinations = List.filled(items.size, 0)
  for to, from in order {
    invariant every at in 0..to { order[at] == at or destinations[order[at]] == at }

    if from != to { destinations[from] = to }
  }

  for to in 0..items.size {
    // The positions below `to` are done. From there on, the two lists are each other's inverse.
    invariant every at in 0..to { identical(items[at], (old items)[wanted[at]]) }
    invariant every at in to..items.size {
      to <= order[at] < items.size and identical(items[order[at]], (old items)[wanted[at]])
    }

    invariant every at in to..items.size {
      order[at] == at or (order[order[at]] != order[at] and destinations[order[at]] == at)
    }

    invariant every at in to..items.size {
      order[at] == at or (to <= destinations[at] < items.size and order[destinations[at]] == at)
    }

    from = order[to]
    if from == to { continue }

    // The item that was in the way now waits where the wanted one was.
    items.swap(to, from)
    destination = destinations[to]
    destinations[from] = destination
    order[destination] = from
  }
}
