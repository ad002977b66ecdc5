// What it means to be the stable sort of a list, and how that follows from facts about neighbors.

import ./scale { Weights, can_compare, consistent_order_fits, scale_for, weigh, weigh_all }
import ./scale_lemmas { sorted_has_sources }

// In order, with the same items, and with ties as they were. Only one list is all three, and it's
// what the standard library claims of its own `sort_with`.
pub spec fn is_stable_sort<T: Exact>(items: [T], original: [T], before: fn(T, T) -> Bool) -> Bool {
  items.sorted(before) and keeps_ties(items, original, before)
}

// The items are in order, apart from those at the given positions.
pub spec fn is_sorted_except<T: Exact>(
  items: [T],
  positions: [Int],
  before: fn(T, T) -> Bool,
) -> Bool {
  every j in 0..items.size {
    every i in 0..j {
      positions.has(i) or positions.has(j) or not before(items[j], items[i])
    }
  }
}

// The order has each position in 0..size exactly once.
pub spec fn is_order(order: [Int], size: Int) -> Bool {
  order.size == size
    and (every at in 0..size { 0 <= order[at] < size })
    and is_permutation(order, range_list(0, size))
}

// A stable sort puts the item at position a ahead of the one at b.
pub spec fn goes_first<T: Exact>(items: [T], a: Int, b: Int, before: fn(T, T) -> Bool) -> Bool {
  0 <= a < items.size
    and 0 <= b < items.size
    and if a < b { not before(items[b], items[a]) } else { before(items[a], items[b]) }
}

pub spec fn has_neighbors_in_order<T: Exact>(
  order: [Int],
  items: [T],
  before: fn(T, T) -> Bool,
) -> Bool {
  every at in 1..order.size { goes_first(items, order[at - 1], order[at], before) }
}

pub proof fn order_has_each_once(order: [Int]) {
  require is_order(order, order.size)
  claim every position in 0..order.size { order.count_of(position) == 1 and order.has(position) }
  claim order.all_distinct(position => position)

  permutation_distinct(order, range_list(0, order.size), position => position)
}

pub proof fn going_first_is_transitive<T: Exact>(
  items: [T],
  a: Int,
  b: Int,
  c: Int,
  before: fn(T, T) -> Bool,
) {
  require is_strict_weak_order(items, before)
  require goes_first(items, a, b, before), goes_first(items, b, c, before)
  claim goes_first(items, a, c, before)
}

pub proof fn neighbors_suffice<T: Exact>(
  order: [Int],
  items: [T],
  i: Int,
  j: Int,
  before: fn(T, T) -> Bool,
) {
  require is_strict_weak_order(items, before), has_neighbors_in_order(order, items, before)
  require 0 <= i < j < order.size
  decreases j
  claim goes_first(items, order[i], order[j], before)

  // By induction, i goes ahead of j's neighbor, which goes ahead of j.
  if i < j - 1 {
    neighbors_suffice(order, items, i, j - 1, before)
    going_first_is_transitive(items, order[i], order[j - 1], order[j], before)
  }
}

// A kept item that goes ahead of one in the order goes ahead of the later ones too.
pub proof fn ahead_of_later_ones<T: Exact>(
  kept: [Int],
  order: [Int],
  items: [T],
  before: fn(T, T) -> Bool,
) {
  require is_strict_weak_order(items, before), has_neighbors_in_order(order, items, before)
  claim every rank in 0..kept.size {
    every j in 0..order.size {
      every i in 0..j {
        if goes_first(items, kept[rank], order[i], before) {
          goes_first(items, kept[rank], order[j], before)
        }
      }
    }
  } by {
    // The kept item goes ahead of i, which goes ahead of j.
    neighbors_suffice(order, items, i, j, before)
    going_first_is_transitive(items, kept[rank], order[i], order[j], before)
  }
}

// Taking the original's items in such an order sorts them.
pub proof fn order_sorts<T: Exact>(
  items: [T],
  original: [T],
  order: [Int],
  before: fn(T, T) -> Bool,
) {
  require is_order(order, original.size), items.size == original.size
  require every at in 0..items.size { identical(items[at], original[order[at]]) }
  claim if is_strict_weak_order(original, before)
      and has_neighbors_in_order(order, original, before) {
    is_stable_sort(items, original, before)
  }

  if is_strict_weak_order(original, before) and has_neighbors_in_order(order, original, before) {
    prove every j in 0..order.size {
      every i in 0..j { goes_first(original, order[i], order[j], before) }
    } by {
      neighbors_suffice(order, original, i, j, before)
    }

    keeps_ties_by_indexes(items, original, order, before)
  }
}

pub proof fn order_permutes<T: Exact>(items: [T], original: [T], order: [Int]) {
  require is_order(order, original.size), items.size == original.size
  require every at in 0..items.size { identical(items[at], original[order[at]]) }
  claim is_permutation(items, original)

  if not original.is_empty() {
    all = range_list(0, original.size)
    prove identical(order.map(at => original.get(at) else original[0]), items)
    prove identical(all.map(at => original.get(at) else original[0]), original)
  }
}

pub proof fn reversed_range_is_order(size: Int) {
  require size >= 0
  claim is_order(range_list(0, size).reversed(), size)
}

// A list that's one run is sorted as it is, or when it's reversed.
pub proof fn one_run_sorts<T: Exact>(
  items: [T],
  original: [T],
  is_falling: Bool,
  before: fn(T, T) -> Bool,
) {
  spec is_ready = is_strict_weak_order(original, before)
    and every at in 1..original.size { before(original[at], original[at - 1]) == is_falling }

  require identical(items, if is_falling { original.reversed() } else { original })

  claim if is_ready { is_stable_sort(items, original, before) }

  positions = range_list(0, items.size)
  reversed_range_is_order(items.size)
  order_sorts(items, original, if is_falling { positions.reversed() } else { positions }, before)
}

// Sorting by the weights of a consistent comparison gives its stable sort.
pub proof fn weights_sort<T>(items: [T], original: [T], before: fn(T, T) -> Bool) {
  spec scale = scale_for(original, before)

  spec is_ready = can_compare(original, before)
    and is_strict_weak_order(original, before)
    and identical(items, scale.sorted(original))

  claim if is_ready { is_stable_sort(items, original, before) }

  if is_ready {
    sources = scale.sources(original)
    consistent_order_fits(original, before)
    sorted_has_sources(scale, original)
    prove every at in 1..sources.size {
      goes_first(original, sources[at - 1], sources[at], before)
    } by {
      weigh(scale, original[sources[at - 1]], original[sources[at]], before)
      weigh(scale, original[sources[at]], original[sources[at - 1]], before)
    }

    order_sorts(items, original, sources, before)
  }
}

// Each item is strictly ahead of the next, or ties with it and came earlier in the original.
pub spec fn has_stable_neighbors<T: Exact>(
  items: [T],
  original: [T],
  before: fn(T, T) -> Bool,
) -> Bool {
  every at in 1..items.size {
    not before(items[at], items[at - 1])
      and (before(items[at - 1], items[at]) or appears_before(original, items[at - 1], items[at]))
  }
}

pub proof fn weights_order_neighbors<T: Exact>(
  scale: Weights<T>,
  original: [T],
  before: fn(T, T) -> Bool,
) {
  spec (items, sources) = (scale.sorted(original), scale.sources(original))

  claim if scale.fit(before) and scale.has_all(original) {
    has_stable_neighbors(items, original, before)
  }

  sorted_has_sources(scale, original)
  prove every at in 1..items.size {
    sources[at - 1] >= sources[at] or appears_before(original, items[at - 1], items[at])
  }

  if scale.fit(before) and scale.has_all(original) {
    scale_lemmas.sorted_is_run(scale, original)
    weigh_all(scale, items, before)
  }
}
