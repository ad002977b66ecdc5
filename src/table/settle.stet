// Plans how to settle a table. That's a repair, which first looks whether the rows are one run
// already. If they aren't, the pending rows that it has passed needn't be compared again.

part settle_lemmas

import ../plan/plan { Plan, ranks_of }
import ../plan/rank_lemmas { are_positions, kept_places, place_of }
import ../repair/changes { starts_changed }
import ../repair/repair
import ../sort/runs { Run, first_run }
import ../sort/tally { Tally }
import ../spec/run_counts { always_falls, never_falls }
import ../spec/stable { has_neighbors_in_order, is_sorted_except }

// `pending` has the positions of the pending rows, in order and with no repeats.
pub fn plan_for<T, E>(
  rows: [T],
  pending: [Int],
  edit tally: Tally,
  before: fn(T, T) -> Bool fails E,
) -> Plan fails E {
  spec is_proper = are_positions(pending, rows.size)
  spec is_ready =
    is_proper and is_strict_weak_order(rows, before) and is_sorted_except(rows, pending, before)
  spec pairs = max(rows.size - 1, 0)

  claim if succeeds and is_proper { result.is_for(pending, rows.size) }
  claim if succeeds and is_ready { has_neighbors_in_order(result.sources(), rows, before) }
  claim if pending.is_empty() { succeeds and tally.comparisons == old tally.comparisons }
  claim if succeeds and is_proper and never_falls(rows, before) {
    tally.comparisons - old tally.comparisons <= min(2 * pending.size, pairs)
  }

  claim if succeeds and is_ready and always_falls(rows, before) {
    tally.comparisons - old tally.comparisons <= pairs
  }

  proof if is_ready and always_falls(rows, before) { few_are_kept(rows, pending, before) }

  // Rows that aren't pending are in order, so with two of those the table can't strictly descend.
  run = if rows.size - pending.size < 2 {
    first_run(rows, edit tally.comparisons, before)
  } else {
    Run { size: rising_size(rows, pending, edit tally.comparisons, before), is_falling: false }
  }

  prove if is_ready { run.starts(rows, before) }
  if run.size < rows.size {
    known = Run { ..run, size: pending.partition_point(position => position < run.size) }
    prove if is_ready { starts_changed(known, pending, rows, before) } by {
      prove every at in 1..known.size {
        before(rows[pending[at]], rows[pending[at - 1]]) == run.is_falling
      } by {
        run_is_ordered(rows, run.is_falling, pending[at - 1], pending[at], before)
      }
    }

    repair.plan_for(rows, pending, known, edit tally, before)
  } else if run.is_falling {
    reversing(pending, rows.size)
  } else {
    staying(pending, rows.size)
  }
}

// Returns how many rows at the front never fall. It compares just the neighbors of which one is
// pending, and each pair once.
fn rising_size<T, E>(
  rows: [T],
  pending: [Int],
  edit comparisons: Int,
  before: fn(T, T) -> Bool fails E,
) -> Size fails E {
  spec is_proper = are_positions(pending, rows.size)

  claim if pending.is_empty() {
    succeeds and result == rows.size and comparisons == old comparisons
  }

  claim if succeeds and is_proper { min(rows.size, 1) <= result <= rows.size }
  claim if succeeds and is_proper {
    comparisons - old comparisons <= min(2 * pending.size, max(rows.size - 1, 0))
  }

  claim if succeeds and is_proper { rises_around(rows, pending, result, before) }
  claim if succeeds and result < rows.size { before(rows[result], rows[result - 1]) }

  var size = 1
  for done, position in pending {
    invariant size == if done == 0 { 1 } else { pending[done - 1] + 2 }
    invariant if done == 0 { comparisons == old comparisons }
    invariant if is_proper {
      comparisons - old comparisons <= min(2 * done, max(min(size, rows.size) - 1, 0))
    }

    invariant if is_proper { rises_around(rows, pending, size, before) }

    spec earlier = comparisons
    for at in max(position, size)..min(position + 2, rows.size) {
      invariant if is_proper { comparisons == earlier + at - max(position, size) }
      invariant if is_proper { rises_around(rows, pending, at, before) }

      comparisons += 1
      if before(rows[at], rows[at - 1]) { return at }
    }

    size = position + 2
  }

  rows.size
}

fn staying(pending: [Int], size: Size) -> Plan {
  spec is_proper = are_positions(pending, size)

  claim if is_proper {
    result.is_for(pending, size) and result.sources() == range_list(0, size)
  }

  old_ranks = ranks_of(pending)
  proof if is_proper {
    all = range_list(0, size)
    rank_lemmas.positions_give_ranks(pending, old_ranks, size)
    rank_lemmas.woven_gathers(
      all,
      all,
      kept_places(size - pending.size, old_ranks),
      pending,
      old_ranks,
    )
  }

  Plan { kept: size - pending.size, order: pending, old_ranks, new_ranks: old_ranks }
}

// At most one row may be kept, since the kept rows stay in their order.
fn reversing(pending: [Int], size: Size) -> Plan {
  spec is_proper = are_positions(pending, size) and size - pending.size < 2

  claim if is_proper {
    result.is_for(pending, size) and result.sources() == range_list(0, size).reversed()
  }

  kept = size - pending.size
  old_ranks = ranks_of(pending)
  new_ranks = old_ranks.reversed().map(rank => kept - rank)
  proof if is_proper {
    all = range_list(0, size)
    places = kept_places(kept, old_ranks)
    rank_lemmas.positions_give_ranks(pending, old_ranks, size)
    if kept == 1 {
      ahead = old_ranks.partition_point(rank => rank <= 0)
      rank_lemmas.place_behind(0, old_ranks, kept, ahead)
      rank_lemmas.place_behind(0, new_ranks, kept, pending.size - ahead)
    }

    rank_lemmas.woven_gathers(all.reversed(), all, places, pending.reversed(), new_ranks)
    stable.reversed_range_is_order(size)
  }

  Plan { kept, order: pending.reversed(), old_ranks, new_ranks }
}
