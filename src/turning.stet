// Plans how to settle a table the other way round. The rows are settled in their old order, and
// then taken from the back. Tied rows are taken together, so that they stay as they stood.

import ./ranks { are_positions }
import ./repair { Plan }
import ./runs { Run, first_run }
import ./settling { is_run }
import ./stable { goes_first, has_neighbors_in_order, is_order, is_sorted_except }
import ./tally { Tally }

// `before` is the opposite of the comparison that the rows which aren't `pending` are in order by.
// The plan moves every row.
pub fn plan_for<T, E>(
  rows: [T],
  pending: [Int],
  edit tally: Tally,
  before: fn(T, T) -> Bool fails E,
) -> Plan fails E {
  spec is_proper = are_positions(pending, rows.size)
  spec is_ready = is_proper
    and is_strict_weak_order(rows, before)
    and is_sorted_except(rows, pending, (a, b) => before(b, a))
  spec pairs = max(rows.size - 1, 0)

  claim if succeeds and is_proper { result.is_for(range_list(0, rows.size), rows.size) }
  claim if succeeds and is_ready { has_neighbors_in_order(result.sources(), rows, before) }
  claim if succeeds and pending.is_empty() { tally.comparisons - old tally.comparisons <= pairs }
  claim if succeeds and (is_run(rows, false, before) or is_run(rows, true, before)) {
    tally.comparisons - old tally.comparisons <= pairs
  }

  // Rows that are one run needn't be settled first. With none pending, that's free anyway.
  run = if pending.is_empty() {
    Run { size: 0, is_falling: false }
  } else {
    first_run(rows, edit tally.comparisons, before)
  }

  var order = List.filled_by(rows.size, position => position)
  prove order == range_list(0, rows.size)
  if run.size < rows.size {
    plan = settling.plan_for(rows, pending, edit tally, (a, b) => before(b, a))
    plan.apply(edit order)
    prove if is_proper { order == plan.sources() }
    order = reversed_but_for_ties(rows, order, run, edit tally.comparisons, before)
  } else if run.is_falling {
    order.reverse()
    proof stable.reversed_range_is_order(rows.size)
  }

  moving_all(order)
}

// Turns the positions of the rows in their old order into those in the new.
fn reversed_but_for_ties<T, E>(
  rows: [T],
  old_order: [Int],
  known: Run,
  edit comparisons: Int,
  before: fn(T, T) -> Bool fails E,
) -> List<Int> fails E {
  spec is_ready = is_strict_weak_order(rows, before)
    and known.starts(rows, before)
    and (every position in old_order { 0 <= position < rows.size })
    and has_neighbors_in_order(old_order, rows, (a, b) => before(b, a))

  claim if succeeds { is_permutation(result, old_order) }
  claim if succeeds and is_ready { has_neighbors_in_order(result, rows, before) }
  claim if succeeds { comparisons - old comparisons <= max(old_order.size - 1, 0) }

  var order = List<Int>(), end = old_order.size
  for start in reverse 1..old_order.size {
    invariant old_order.is_empty() or start <= end <= old_order.size
    invariant is_permutation(order, old_order[end..])
    invariant comparisons - old comparisons <= max(old_order.size - start, 0)
    invariant if is_ready { has_neighbors_in_order(order, rows, before) }

    // The rows from `start - 1` up to `end` are tied, and belong after those that were taken.
    invariant if is_ready and not old_order.is_empty() {
      has_neighbors_in_order(old_order[start - 1..end], rows, before)
        and (order.is_empty() or before(rows[order[order.size - 1]], rows[old_order[start - 1]]))
    }

    invariant if is_ready and not old_order.is_empty() {
      not before(rows[old_order[end - 1]], rows[old_order[start - 1]])
        and not before(rows[old_order[start - 1]], rows[old_order[end - 1]])
    }

    if differ(rows, old_order[start - 1], old_order[start], known, edit comparisons, before) {
      order.extend(old_order[start..end])
      end = start
    }
  }

  order.extend(old_order[..end])
  order
}

// Whether the rows at a and b, which the old order has one after the other, aren't tied. The rows
// at the front are `known` to make a run, so they aren't compared again.
inline fn differ<T, E>(
  rows: [T],
  a: Int,
  b: Int,
  known: Run,
  edit comparisons: Int,
  before: fn(T, T) -> Bool fails E,
) -> Bool fails E {
  spec is_ready = is_strict_weak_order(rows, before)
    and known.starts(rows, before)
    and goes_first(rows, a, b, (x, y) => before(y, x))

  claim if succeeds and is_ready {
    result == before(rows[b], rows[a]) and not before(rows[a], rows[b]) and (result or a < b)
  }

  claim comparisons - old comparisons <= 1

  proof if is_ready and a < b < known.size {
    settling.run_is_ordered(rows, known.is_falling, a, b, before)
  }

  if b < a { return true }  // Settling wouldn't have swapped a tie.
  if b < known.size { return known.is_falling }

  comparisons += 1
  before(rows[b], rows[a])
}

// No row is kept, so the order can be any.
fn moving_all(take order: List<Int>) -> Plan {
  spec is_proper = is_order(old order, (old order).size)

  claim if is_proper {
    result.is_for(range_list(0, order.size), order.size) and result.sources() == order
  }

  zeros = List.filled(order.size, 0)
  proof ranks.woven_places([], order, zeros)
  Plan { kept: 0, order, old_ranks: zeros, new_ranks: zeros }
}
