// Sorts a repair's changed items among themselves, by way of their positions.

part changes_lemmas

import ../plan/rank_lemmas { are_positions }
import ../sort/positions { is_before_at }
import ../sort/powersort
import ../sort/runs { Run }
import ../sort/tally { Tally }
import ../spec/scale { can_compare }
import ../spec/stable { has_neighbors_in_order, has_stable_neighbors }

// Returns the changed positions in the order of their items.
pub inline fn sorted_changes<T, E>(
  items: [T],
  changed: [Int],
  known: Run,
  edit tally: Tally,
  before: fn(T, T) -> Bool fails E,
) -> List<Int> fails E {
  spec is_proper = are_positions(changed, items.size)
  spec is_ready = is_proper
    and is_strict_weak_order(items, before)
    and starts_changed(known, changed, items, before)

  claim if succeeds and is_proper { is_permutation(result, changed) }
  claim if succeeds and is_ready { has_neighbors_in_order(result, items, before) }

  var order = copy changed
  for position in order { items.prefetch(position) }
  first = runs.first_run_from(
    order,
    known,
    edit tally.comparisons,
    (a, b) => is_before_at(items, a, b, before),
  )
  proof if is_ready { changes_are_consistent(changed, items, before) }
  powersort.sort(
    edit order,
    first,
    edit tally,
    position => items.prefetch(position),
    (a, b) => is_before_at(items, a, b, before),
  )

  proof if is_ready { changes_in_order(order, changed, items, before) }
  order
}
