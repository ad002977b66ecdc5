// Two ways to find where a repair's changed items belong among the kept ones. One suits a few
// changes, and the other suits many.

import ../plan/plan { kept_position }
import ../plan/rank_lemmas { are_ranks, fit_between, kept_places }
import ../sort/places { find_places }
import ../sort/positions { precedes }
import ../sort/search { bisect }
import ../spec/stable { goes_first, has_neighbors_in_order }
import ./rank_index { RankIndex }

// Finds how many kept items belong ahead of each changed one. Each search starts where the last one
// ended, so the ranks never fall, whatever the comparison says.
pub fn find_few_ranks<T, E>(
  items: [T],
  order: [Int],
  old_ranks: [Int],
  edit comparisons: Int,
  before: fn(T, T) -> Bool fails E,
) -> List<Int> fails E {
  spec places = kept_places(items.size - order.size, old_ranks)
  spec is_proper = 0 < order.size <= items.size
    and old_ranks.size == order.size
    and are_ranks(old_ranks, items.size - order.size)
    and every position in order { 0 <= position < items.size and not places.has(position) }

  claim if succeeds and is_proper {
    result.size == order.size and are_ranks(result, items.size - order.size)
  }

  claim if succeeds and is_proper { fit_between(places, order, result, items, before) }

  // Strides of the average gap take k steps in all for k items, and leave little to bisect.
  kept = items.size - order.size
  stride = kept / order.size + 1

  var found = List<Int>(), low = 0
  for done, position in order {
    invariant if is_proper { found.size == done and are_ranks(found, kept) }
    invariant if is_proper {
      low == if done == 0 { 0 } else { found[done - 1] }
    }

    invariant if is_proper { fit_between(places, order, found, items, before) }

    spec start = low
    while low + stride <= kept {
      invariant if is_proper { start <= low <= kept }
      invariant if is_proper {
        low == start or goes_first(items, places[low - 1], position, before)
      }

      comparisons += 1
      if not precedes(items, kept_position(low + stride - 1, old_ranks), position, before) { break }
      low += stride
    }

    low = bisect(low, min(low + stride - 1, kept), edit comparisons, rank => {
      precedes(items, kept_position(rank, old_ranks), position, before)
    })

    found.push(low)
  }

  found
}

// Finds the same ranks as `find_few_ranks`, by searches that go in step.
pub fn find_ranks<T, E>(
  items: [T],
  order: [Int],
  old_ranks: [Int],
  edit comparisons: Int,
  before: fn(T, T) -> Bool fails E,
) -> List<Int> fails E {
  spec places = kept_places(items.size - order.size, old_ranks)
  spec is_proper = 0 < order.size <= items.size
    and old_ranks.size == order.size
    and are_ranks(old_ranks, items.size - order.size)
    and every position in order { 0 <= position < items.size and not places.has(position) }
  spec is_ready = is_proper
    and is_strict_weak_order(items, before)
    and has_neighbors_in_order(order, items, before)

  claim if succeeds and is_proper {
    result.size == order.size and are_ranks(result, items.size - order.size)
  }

  claim if succeeds and is_ready { fit_between(places, order, result, items, before) }

  kept = items.size - order.size
  index = RankIndex.new(old_ranks, kept)
  prove if is_proper {
    every rank in 0..kept { index.position_of(rank) == places[rank] }
  }

  proof if is_ready { stable.ahead_of_later_ones(places, order, items, before) }
  find_places(
    order.size,
    kept,
    edit comparisons,
    rank => {
      position = index.position_of(rank)
      items.prefetch(position)
      position
    },
    (position, at) => precedes(items, position, order[at], before),
  )
}
