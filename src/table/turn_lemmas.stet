// The lemmas for the proof of a turn's plan.

part of turn

proof fn ahead_is_consistent<T>(
  rows: [T],
  positions: [Int],
  is_backward: Bool,
  before: fn(T, T) -> Bool,
) {
  require are_positions(positions, rows.size), is_strict_weak_order(rows, before)
  claim can_compare(positions, (a, b) => is_ahead(rows, a, b, is_backward, before))
  claim is_strict_weak_order(positions, (a, b) => is_ahead(rows, a, b, is_backward, before))
}

proof fn row_order_gives_run<T>(
  rows: [T],
  order: [Int],
  is_backward: Bool,
  before: fn(T, T) -> Bool,
) {
  spec run = if is_backward { order.reversed() } else { order }

  require is_strict_weak_order(rows, before), has_neighbors_in_order(order, rows, before)

  claim never_falls(run, (a, b) => is_ahead(rows, a, b, is_backward, before))
}

proof fn run_gives_row_order<T>(
  rows: [T],
  order: [Int],
  positions: [Int],
  is_backward: Bool,
  before: fn(T, T) -> Bool,
) {
  require are_positions(positions, rows.size), is_permutation(order, positions)
  require is_strict_weak_order(rows, before)
  require never_falls(order, (a, b) => is_ahead(rows, a, b, is_backward, before))
  claim has_neighbors_in_order(if is_backward { order.reversed() } else { order }, rows, before)

  stairs.positions_rise(positions, rows.size)
  permutation_distinct(order, positions, position => position)
  prove every position in order { 0 <= position < rows.size }
  prove every at in 1..order.size {
    order[at - 1] != order[at] and goes_first(rows, order[at], order[at - 1], before) == is_backward
  }
}

proof fn halves_are_apart(kept: [Int], others: [Int]) {
  spec (both, size) = (kept + others, kept.size + others.size)

  require is_order(both, size)

  claim every position in kept { 0 <= position < size and not others.has(position) }
  claim every position in others { 0 <= position < size }

  stable.order_has_each_once(both)
}

proof fn permuted_range_is_order(order: [Int], size: Int) {
  require size >= 0, is_permutation(order, range_list(0, size))
  claim is_order(order, size)
}
