// What the measures of disorder mean, and how they follow from a sort.

import ../sort/slice_lemmas
import ./scale { Weights, can_compare, consistent_order_fits, scale_for, weigh_all }
import ./scale_lemmas
import ./stable { goes_first, has_neighbors_in_order, is_order, neighbors_suffice }

pub spec fn is_inverted<T: Exact>(items: [T], i: Int, j: Int, before: fn(T, T) -> Bool) -> Bool {
  0 <= i < j < items.size and before(items[j], items[i])
}

// The pairs that are out of order among the items below `end`.
pub spec fn inverted_pairs<T: Exact>(items: [T], end: Int, before: fn(T, T) -> Bool) -> Int {
  opaque
  range_list(0, end).sum(j => range_list(0, j).count(i => is_inverted(items, i, j, before)))
}

// How far a stable sort moves the item at this position: it ends up behind those that go first.
pub spec fn travel<T: Exact>(items: [T], at: Int, before: fn(T, T) -> Bool) -> Int {
  opaque
  (range_list(0, items.size).count(other => goes_first(items, other, at, before)) - at).abs()
}

pub spec fn is_farthest<T: Exact>(distance: Int, items: [T], before: fn(T, T) -> Bool) -> Bool {
  (every at in 0..items.size { travel(items, at, before) <= distance })
    and (distance == 0 or any at in 0..items.size { travel(items, at, before) == distance })
}

// The same, for the order in which a sort takes the positions.
pub spec fn is_farthest_in(distance: Int, order: [Int]) -> Bool {
  (every to, from in order { (to - from).abs() <= distance })
    and (distance == 0 or any to, from in order { (to - from).abs() == distance })
}

// The list's weights have the same inversions as the items.
pub proof fn inversions_are_pairs<P: Exact, T: Exact>(
  scale: Weights<P>,
  list: [P],
  items: [T],
  end: Int,
  before: fn(T, T) -> Bool,
) {
  spec is_alike = every j in 0..list.size {
    every i in 0..j {
      is_inverted(items, i, j, before) == (scale.of(list[j]) < scale.of(list[i]))
    }
  }

  require 0 <= end <= list.size
  decreases end

  claim if is_alike {
    scale.inversions(list[..end]) == inverted_pairs(items, end, before)
  }

  unfold scale.inversions(list[..end])
  unfold inverted_pairs(items, end, before)
  if is_alike and end > 0 {
    last = end - 1
    inversions_are_pairs(scale, list, items, last, before)
    unfold inverted_pairs(items, last, before)
    prove identical(list[..end][..last], list[..last])
      and range_list(0, end) == range_list(0, last) + [last]
    heavier_by_index(scale, list, last, list[last])
    prove range_list(0, last).count(i => is_inverted(items, i, last, before))
      == range_list(0, last).count(i => is_heavier(scale, list, i, list[last]))
  }
}

spec fn is_heavier<T: Exact>(scale: Weights<T>, items: [T], at: Int, item: T) -> Bool {
  0 <= at < items.size and scale.of(items[at]) > scale.of(item)
}

proof fn heavier_by_index<T: Exact>(scale: Weights<T>, items: [T], end: Int, item: T) {
  require 0 <= end <= items.size
  decreases end
  claim scale.count_heavier(items[..end], item)
    == range_list(0, end).count(at => is_heavier(scale, items, at, item))

  if end > 0 { heavier_by_index(scale, items, end - 1, item) }
}

// The item that a stable sort takes at `to` has just that many going first.
proof fn travels_to<T: Exact>(order: [Int], items: [T], to: Int, before: fn(T, T) -> Bool) {
  spec is_ready =
    is_strict_weak_order(items, before) and has_neighbors_in_order(order, items, before)

  require is_order(order, items.size), 0 <= to < order.size

  claim if is_ready { travel(items, order[to], before) == (to - order[to]).abs() }

  if is_ready {
    from = order[to]
    prove every at in 0..order.size { goes_first(items, order[at], from, before) == (at < to) } by {
      if at != to {
        neighbors_suffice(order, items, min(at, to), max(at, to), before)
      }
    }

    prove order[..to].count(other => goes_first(items, other, from, before)) == to
    prove order[to..].count(other => goes_first(items, other, from, before)) == 0
    prove order == order[..to] + order[to..]
    prove order.count(other => goes_first(items, other, from, before)) == to
    unfold travel(items, from, before)
  }
}

pub proof fn farthest_travels<T: Exact>(
  distance: Int,
  order: [Int],
  items: [T],
  before: fn(T, T) -> Bool,
) {
  spec is_ready =
    is_strict_weak_order(items, before) and has_neighbors_in_order(order, items, before)

  require is_order(order, items.size), is_farthest_in(distance, order)

  claim if is_ready { is_farthest(distance, items, before) }

  stable.order_has_each_once(order)
  if is_ready {
    prove every to, from in order { travel(items, from, before) == (to - from).abs() } by {
      travels_to(order, items, to, before)
    }

    prove every at in 0..items.size { travel(items, at, before) <= distance } by {
      prove order.has(at)
    }
  }
}

// A rising run is in order. In a falling one, every pair is out of order and the ends trade places.
pub proof fn one_run_measured<T>(items: [T], is_falling: Bool, before: fn(T, T) -> Bool) {
  spec size = items.size
  spec is_ready = can_compare(items, before)
    and is_strict_weak_order(items, before)
    and every at in 1..size { before(items[at], items[at - 1]) == is_falling }

  require size > 0 or not is_falling

  claim if is_ready {
    2 * inverted_pairs(items, size, before) == (if is_falling { size * (size - 1) } else { 0 })
      and is_farthest(if is_falling { size - 1 } else { 0 }, items, before)
  }

  if is_ready {
    scale = scale_for(items, before)
    consistent_order_fits(items, before)
    weigh_all(scale, items, before)
    inversions_are_pairs(scale, items, items, size, before)
    if is_falling {
      slice_lemmas.falling_reversed(scale, items)
      stable.reversed_range_is_order(size)
      prove range_list(0, size).reversed()[0] == size - 1
      farthest_travels(size - 1, range_list(0, size).reversed(), items, before)
    } else {
      slice_lemmas.rising_is_run(scale, items, size)
      scale_lemmas.run_is_sorted(scale, items)
      farthest_travels(0, range_list(0, size), items, before)
    }
  }
}
