// Plans how to turn a table. If it's still in its old order, its rows make stairs. Otherwise just
// the kept rows do, which are those that aren't pending. So the pending rows are sorted by
// themselves, and placed among them. Only the new comparison is at hand for all this.

part turn_lemmas

import ../plan/plan { Plan }
import ../plan/rank_lemmas { are_positions, are_ranks, fit_between, woven }
import ../sort/places { find_places }
import ../sort/positions { precedes }
import ../sort/powersort { Sorter }
import ../sort/slice_lemmas { is_same_outside }
import ../sort/tally { Tally }
import ../spec/run_counts { always_falls, never_falls }
import ../spec/scale { All, can_compare }
import ../spec/stable { goes_first, has_neighbors_in_order, is_order }
import ./stairs { Known, Stairs, are_stairs_except, first_stairs, is_run_at }

// Pending rows that are this far apart are compared to see which way they're heading. It's about as
// far as the sort can move a row cheaply.
const sample_gap = 16

// `pending` has a flag for each row. The plan moves every row.
pub fn plan_for<T, E>(
  rows: [T],
  pending: [Bool],
  edit tally: Tally,
  before: fn(T, T) -> Bool fails E,
) -> Plan fails E {
  spec is_proper = pending.size == rows.size
  spec is_ready = is_strict_weak_order(rows, before) and are_stairs_except(rows, pending, before)
  spec pairs = max(rows.size - 1, 0)

  claim if succeeds and is_proper { result.is_for(range_list(0, rows.size), rows.size) }
  claim if succeeds and is_ready { has_neighbors_in_order(result.sources(), rows, before) }
  claim if succeeds and is_proper and not pending.has(true) {
    tally.comparisons - old tally.comparisons <= pairs
  }

  claim if succeeds and (never_falls(rows, before) or always_falls(rows, before)) {
    tally.comparisons - old tally.comparisons <= pairs
  }

  all = List.filled_by(rows.size, position => position)
  prove all == range_list(0, rows.size)
  front = first_stairs(rows, all, Known { pending }, edit tally.comparisons, before)
  if front.size == rows.size {
    proof if is_ready {
      stairs.stairs_sort(front.starts, front.size, rows, all, before)
    }

    return moving_all(front.sorted(all))
  }

  proof if is_ready { stairs.front_is_true(front, rows, all, before) }
  (kept, changed) = split(pending)
  known = Known { pending, front }
  steps = first_stairs(rows, kept, known, edit tally.comparisons, before)
  proof if is_ready {
    stairs.stairs_sort(steps.starts, steps.size, rows, kept, before)
  }

  is_backward = mostly_fall(rows, changed, known.front, edit tally.comparisons, before)
  others = sorted_positions(rows, changed, known, is_backward, edit tally, before)
  in_order = steps.sorted(kept)
  prove is_permutation(in_order, kept)
  proof if is_proper { permuted_range_is_order(in_order + others, rows.size) }
  order = merged(rows, in_order, others, edit tally.comparisons, before)
  proof if is_proper { permuted_range_is_order(order, rows.size) }
  moving_all(order)
}

// Returns the positions of the kept rows, and those of the pending ones.
fn split(pending: [Bool]) -> (List<Int>, List<Int>) {
  claim are_positions(result.0, pending.size) and are_positions(result.1, pending.size)
  claim every position in result.0 { pending.get(position) == false }
  claim is_permutation(result.0 + result.1, range_list(0, pending.size))

  var kept = List<Int>(), changed = List<Int>()
  for position, is_pending in pending {
    invariant are_positions(kept, position) and are_positions(changed, position)
    invariant every other in kept { pending.get(other) == false }
    invariant is_permutation(kept + changed, range_list(0, position))

    if is_pending { changed.push(position) } else { kept.push(position) }
  }

  (kept, changed)
}

// Returns the positions in the order of their rows. The sort is given stairs in place of runs, so
// pending rows that are nearly in the old order are about as cheap to turn as to settle.
//
// `is_backward` only affects the cost. Rows that mostly fall are cheaper to sort backward.
fn sorted_positions<T, E>(
  rows: [T],
  positions: [Int],
  known: Known,
  is_backward: Bool,
  edit tally: Tally,
  before: fn(T, T) -> Bool fails E,
) -> List<Int> fails E {
  spec is_ready = are_positions(positions, rows.size)
    and known.front.are_true(rows, before)
    and is_strict_weak_order(rows, before)
    and are_stairs_except(rows, known.pending, before)

  claim if succeeds { is_permutation(result, positions) }
  claim if succeeds and is_ready { has_neighbors_in_order(result, rows, before) }

  all: All<Int> = proof_only(positions)
  var order = copy positions, sorter = Sorter<Int>.new()
  proof if is_ready { ahead_is_consistent(rows, positions, is_backward, before) }

  // Stairs end at a step that doesn't fit, but only once all of that step has been compared. It
  // begins the next stairs, so we note where it ends, and don't compare its rows again.
  var scanned = 0
  while sorter.end < order.size {
    invariant sorter.end == order.size or (sorter.end < order.size and sorter.is_valid())
    invariant is_permutation(order, positions) and scanned <= order.size
    invariant is_same_outside(order, positions, 0, sorter.end)
    invariant if is_ready {
      sorter.has_runs(order, (a, b) => is_ahead(rows, a, b, is_backward, before))
    }

    invariant if is_ready {
      is_run_at(rows, positions, sorter.end, scanned, false, before)
    }

    decreases order.size - sorter.end

    (start, rest) = (sorter.end, positions[sorter.end..])
    proof if is_ready { stairs.falls_in_rest(rows, positions, start, before) }
    steps = first_stairs(rows, rest, known, edit tally.comparisons, before, scanned - start)
    scanned = start + steps.starts.size
    proof if is_ready {
      stairs.stairs_sort(steps.starts, steps.size, rows, rest, before)
    }

    prove if is_ready {
      is_run_at(rows, positions, start + steps.size, scanned, false, before)
    }

    var run = steps.sorted(rest)
    proof if is_ready { row_order_gives_run(rows, run, is_backward, before) }
    if is_backward { run.reverse() }
    prove order[start..start + run.size] == rest[..steps.size]
    prove is_permutation(run, order[start..start + run.size])
    sorter.add_sorted(
      edit order,
      run,
      edit tally,
      position => rows.prefetch(position),
      all,
      (a, b) => is_ahead(rows, a, b, is_backward, before),
    )
  }

  proof if is_ready {
    run_gives_row_order(rows, order, positions, is_backward, before)
  }

  if is_backward { order.reverse() }
  order
}

// Guesses from a sample whether the rows at these positions mostly fall.
fn mostly_fall<T, E>(
  rows: [T],
  positions: [Int],
  front: Stairs,
  edit comparisons: Int,
  before: fn(T, T) -> Bool fails E,
) -> Bool fails E {
  var lead = 0
  for at in sample_gap..positions.size by sample_gap {
    (a, b) = (positions[at - sample_gap], positions[at])
    lead += if stairs.falls(rows, a, b, front, edit comparisons, before) { 1 } else { -1 }
  }

  lead >= 0
}

// Compares two positions by the stable order of their rows, or by its reverse.
inline fn is_ahead<T, E>(
  rows: [T],
  a: Int,
  b: Int,
  is_backward: Bool,
  before: fn(T, T) -> Bool fails E,
) -> Bool fails E {
  precedes(rows, a, b, before) != is_backward and a != b
}

// Merges two lists of positions, each of which is in the order of its rows.
fn merged<T, E>(
  rows: [T],
  kept: [Int],
  others: [Int],
  edit comparisons: Int,
  before: fn(T, T) -> Bool fails E,
) -> List<Int> fails E {
  spec is_ready = is_order(kept + others, rows.size)
    and is_strict_weak_order(rows, before)
    and has_neighbors_in_order(kept, rows, before)
    and has_neighbors_in_order(others, rows, before)

  claim if succeeds { is_permutation(result, kept + others) }
  claim if succeeds and is_ready { has_neighbors_in_order(result, rows, before) }

  places = find_places(
    others.size,
    kept.size,
    edit comparisons,
    rank => {
      rows.prefetch(kept[rank])
      kept[rank]
    },
    (position, at) => precedes(rows, position, others[at], before),
  )

  order = interleaved(kept, others, places)
  proof rank_lemmas.woven_has_all(kept, others, places)

  // These steps come last, so that what holds for any comparison can't rest on them.
  proof if is_ready { halves_are_apart(kept, others) }
  proof if is_ready {
    stable.ahead_of_later_ones(kept, others, rows, before)
    prove fit_between(kept, others, places, rows, before)
    rank_lemmas.woven_is_in_order(kept, others, places, rows, before)
  }

  order
}

// Sets each of the others behind as many kept positions as its place says.
fn interleaved(kept: [Int], others: [Int], places: [Int]) -> List<Int> {
  spec is_proper = places.size == others.size and are_ranks(places, kept.size)

  claim if is_proper { result == woven(kept, others, places) }

  var order = List<Int>(), taken = 0
  for at, place in places {
    invariant taken == if at == 0 { 0 } else { places[at - 1] }
    invariant if is_proper {
      every end in taken..kept.size + 1 {
        order + kept[taken..end] == woven(kept[..end], others[..at], places[..at])
      }
    }

    order.extend(kept[taken..place])
    order.push(others[at])
    taken = place
  }

  order.extend(kept[taken..])
  order
}

// No row is kept, so the order can be any.
fn moving_all(take order: List<Int>) -> Plan {
  spec is_proper = is_order(old order, (old order).size)

  claim if is_proper {
    result.is_for(range_list(0, order.size), order.size) and result.sources() == order
  }

  zeros = List.filled(order.size, 0)
  proof rank_lemmas.woven_places([], order, zeros)
  Plan { kept: 0, order, old_ranks: zeros, new_ranks: zeros }
}
