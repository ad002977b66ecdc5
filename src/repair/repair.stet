// Puts a few changed items back among the kept ones, which are still in order. It sorts the changed
// items and finds their new ranks, which make a plan (src/plan/plan.stet).

import ../plan/plan { Plan, ranks_of }
import ../plan/rank_lemmas { are_positions, kept_places }
import ../sort/runs { Run }
import ../sort/tally { Tally }
import ../spec/stable { has_neighbors_in_order, is_sorted_except, is_stable_sort }
import ./changes { sorted_changes, starts_changed }
import ./rank_search { find_few_ranks, find_ranks }

// Up to this many are placed one by one, which takes nothing to set up.
const few_changes = 16

// `changed` has the positions of the changed items, in order and with no repeats.
pub fn repair<T: Copy, E>(
  edit items: [T],
  changed: [Int],
  edit tally: Tally,
  before: fn(T, T) -> Bool fails E,
) fails E {
  spec is_proper = are_positions(changed, items.size)
  spec is_ready = is_proper
    and is_strict_weak_order(old items, before)
    and is_sorted_except(old items, changed, before)

  claim if is_proper { is_permutation(items, old items) }
  claim if fails { identical(items, old items) }
  claim if succeeds and is_ready { is_stable_sort(items, old items, before) }

  if changed.is_empty() {
    proof if is_ready {
      stable.order_sorts(items, old items, range_list(0, items.size), before)
    }

    return
  }

  plan = plan_for(items, changed, Run { size: 0, is_falling: false }, edit tally, before)
  plan.apply(edit items)
  proof if is_ready { stable.order_sorts(items, old items, plan.sources(), before) }
}

// Plans the repair of at least one changed item. The first few may be `known` to make a run.
pub fn plan_for<T, E>(
  items: [T],
  changed: [Int],
  known: Run,
  edit tally: Tally,
  before: fn(T, T) -> Bool fails E,
) -> Plan fails E {
  spec is_proper = are_positions(changed, items.size) and changed.size > 0
  spec is_ready = is_proper
    and is_strict_weak_order(items, before)
    and is_sorted_except(items, changed, before)
    and starts_changed(known, changed, items, before)

  claim if succeeds and is_proper { result.is_for(changed, items.size) }
  claim if succeeds and is_ready { has_neighbors_in_order(result.sources(), items, before) }

  kept = items.size - changed.size
  old_ranks = ranks_of(changed)
  proof if is_proper {
    rank_lemmas.positions_give_ranks(changed, old_ranks, items.size)
  }

  proof if is_proper { rank_lemmas.kept_are_unchanged(changed, old_ranks, kept) }

  order = sorted_changes(items, changed, known, edit tally, before)
  prove if is_proper {
    every position in order { changed.has(position) and 0 <= position < items.size }
  }

  new_ranks = if changed.size <= few_changes {
    find_few_ranks(items, order, old_ranks, edit tally.comparisons, before)
  } else {
    find_ranks(items, order, old_ranks, edit tally.comparisons, before)
  }

  proof if is_proper {
    rank_lemmas.rewoven_is_order(changed, order, old_ranks, new_ranks, kept)
  }

  // These steps call the comparison, so they're kept apart from those that hold for any.
  proof if is_ready {
    rank_lemmas.kept_are_in_order(items, changed, old_ranks, before)
    rank_lemmas.woven_is_in_order(kept_places(kept, old_ranks), order, new_ranks, items, before)
  }

  Plan { kept, order, old_ranks, new_ranks }
}
