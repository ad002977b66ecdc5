// Puts a few changed items back among the kept ones, which are still in order. It sorts the changed
// items and finds their new ranks, which make a plan (src/plan/plan.stet).

import ../plan/plan { Plan, kept_position, ranks_of }
import ../plan/rank_lemmas { are_positions, are_ranks, fit_between, kept_places, place_of }
import ../sort/places { find_places }
import ../sort/powersort
import ../sort/runs { Run }
import ../sort/search { bisect }
import ../sort/tally { Tally }
import ../spec/scale { can_compare }
import ../spec/stable {
  goes_first, has_neighbors_in_order, has_stable_neighbors, is_sorted_except, is_stable_sort,
}

// Up to this many are placed one by one, which takes nothing to set up.
const few_changes = 16

// `changed` has the positions of the changed items, in order and with no repeats.
pub fn repair<T: Copy, E>(
  edit items: [T],
  changed: [Int],
  edit tally: Tally,
  before: fn(T, T) -> Bool fails E,
) fails E {
  spec is_proper = are_positions(changed, items.size)
  spec is_ready = is_proper
    and is_strict_weak_order(old items, before)
    and is_sorted_except(old items, changed, before)

  claim if is_proper { is_permutation(items, old items) }
  claim if fails { identical(items, old items) }
  claim if succeeds and is_ready { is_stable_sort(items, old items, before) }

  if changed.is_empty() {
    proof if is_ready {
      stable.order_sorts(items, old items, range_list(0, items.size), before)
    }

    return
  }

  plan = plan_for(items, changed, Run { size: 0, is_falling: false }, edit tally, before)
  plan.apply(edit items)
  proof if is_ready { stable.order_sorts(items, old items, plan.sources(), before) }
}

// Plans the repair of at least one changed item. The first few may be `known` to make a run.
pub fn plan_for<T, E>(
  items: [T],
  changed: [Int],
  known: Run,
  edit tally: Tally,
  before: fn(T, T) -> Bool fails E,
) -> Plan fails E {
  spec is_proper = are_positions(changed, items.size) and changed.size > 0
  spec is_ready = is_proper
    and is_strict_weak_order(items, before)
    and is_sorted_except(items, changed, before)
    and starts_changed(known, changed, items, before)

  claim if succeeds and is_proper { result.is_for(changed, items.size) }
  claim if succeeds and is_ready { has_neighbors_in_order(result.sources(), items, before) }

  kept = items.size - changed.size
  old_ranks = ranks_of(changed)
  proof if is_proper {
    rank_lemmas.positions_give_ranks(changed, old_ranks, items.size)
  }

  proof if is_proper { rank_lemmas.kept_are_unchanged(changed, old_ranks, kept) }

  order = sorted_positions(items, changed, known, edit tally, before)
  prove if is_proper {
    every position in order { changed.has(position) and 0 <= position < items.size }
  }

  new_ranks = if changed.size <= few_changes {
    find_few_ranks(items, order, old_ranks, edit tally.comparisons, before)
  } else {
    find_ranks(items, order, old_ranks, edit tally.comparisons, before)
  }

  proof if is_proper {
    rank_lemmas.rewoven_is_order(changed, order, old_ranks, new_ranks, kept)
  }

  // These steps call the comparison, so they're kept apart from those that hold for any.
  proof if is_ready {
    rank_lemmas.kept_are_in_order(items, changed, old_ranks, before)
    rank_lemmas.woven_is_in_order(kept_places(kept, old_ranks), order, new_ranks, items, before)
  }

  Plan { kept, order, old_ranks, new_ranks }
}

// Returns the changed positions in the order of their items.
inline fn sorted_positions<T, E>(
  items: [T],
  changed: [Int],
  known: Run,
  edit tally: Tally,
  before: fn(T, T) -> Bool fails E,
) -> List<Int> fails E {
  spec is_proper = are_positions(changed, items.size)
  spec is_ready = is_proper
    and is_strict_weak_order(items, before)
    and starts_changed(known, changed, items, before)

  claim if succeeds and is_proper { is_permutation(result, changed) }
  claim if succeeds and is_ready { has_neighbors_in_order(result, items, before) }

  var order = copy changed
  for position in order { items.prefetch(position) }
  first = runs.first_run_from(
    order,
    known,
    edit tally.comparisons,
    (a, b) => is_before_at(items, a, b, before),
  )
  proof if is_ready { positions_are_consistent(changed, items, before) }
  powersort.sort(
    edit order,
    first,
    edit tally,
    position => items.prefetch(position),
    (a, b) => is_before_at(items, a, b, before),
  )

  proof if is_ready { positions_in_order(order, changed, items, before) }
  order
}

fn is_before_at<T, E>(items: [T], a: Int, b: Int, before: fn(T, T) -> Bool fails E) -> Bool
    fails E {
  before(items[a], items[b])
}

// Finds how many kept items belong ahead of each changed one. Each search starts where the last one
// ended, so the ranks never fall, whatever the comparison says.
fn find_few_ranks<T, E>(
  items: [T],
  order: [Int],
  old_ranks: [Int],
  edit comparisons: Int,
  before: fn(T, T) -> Bool fails E,
) -> List<Int> fails E {
  spec places = kept_places(items.size - order.size, old_ranks)
  spec is_proper = 0 < order.size <= items.size
    and old_ranks.size == order.size
    and are_ranks(old_ranks, items.size - order.size)
    and every position in order { 0 <= position < items.size and not places.has(position) }

  claim if succeeds and is_proper {
    result.size == order.size and are_ranks(result, items.size - order.size)
  }

  claim if succeeds and is_proper { fit_between(places, order, result, items, before) }

  // Strides of the average gap take k steps in all for k items, and leave little to bisect.
  kept = items.size - order.size
  stride = kept / order.size + 1

  var found = List<Int>(), low = 0
  for done, position in order {
    invariant if is_proper { found.size == done and are_ranks(found, kept) }
    invariant if is_proper {
      low == if done == 0 { 0 } else { found[done - 1] }
    }

    invariant if is_proper { fit_between(places, order, found, items, before) }

    spec start = low
    while low + stride <= kept {
      invariant if is_proper { start <= low <= kept }
      invariant if is_proper {
        low == start or goes_first(items, places[low - 1], position, before)
      }

      comparisons += 1
      if not precedes(items, kept_position(low + stride - 1, old_ranks), position, before) { break }
      low += stride
    }

    low = bisect(low, min(low + stride - 1, kept), edit comparisons, rank => {
      precedes(items, kept_position(rank, old_ranks), position, before)
    })

    found.push(low)
  }

  found
}

// Finds the same ranks as `find_few_ranks`, by searches that go in step.
fn find_ranks<T, E>(
  items: [T],
  order: [Int],
  old_ranks: [Int],
  edit comparisons: Int,
  before: fn(T, T) -> Bool fails E,
) -> List<Int> fails E {
  spec places = kept_places(items.size - order.size, old_ranks)
  spec is_proper = 0 < order.size <= items.size
    and old_ranks.size == order.size
    and are_ranks(old_ranks, items.size - order.size)
    and every position in order { 0 <= position < items.size and not places.has(position) }
  spec is_ready = is_proper
    and is_strict_weak_order(items, before)
    and has_neighbors_in_order(order, items, before)

  claim if succeeds and is_proper {
    result.size == order.size and are_ranks(result, items.size - order.size)
  }

  claim if succeeds and is_ready { fit_between(places, order, result, items, before) }

  kept = items.size - order.size
  index = RankIndex.new(old_ranks, kept)
  prove if is_proper {
    every rank in 0..kept { index.position_of(rank) == places[rank] }
  }

  proof if is_proper {
    prove every rank in 0..kept {
      every j in 0..order.size {
        every i in 0..j {
          if is_ready and goes_first(items, places[rank], order[i], before) {
            goes_first(items, places[rank], order[j], before)
          }
        }
      }
    } by {
      stable.neighbors_suffice(order, items, i, j, before)
      stable.going_first_is_transitive(items, places[rank], order[i], order[j], before)
    }
  }

  find_places(
    order.size,
    kept,
    edit comparisons,
    rank => {
      position = index.position_of(rank)
      items.prefetch(position)
      position
    },
    (position, at) => precedes(items, position, order[at], before),
  )
}

// Whether a stable sort puts the item at position a ahead of the one at b. It takes one comparison,
// since the positions say who wins a tie.
pub inline fn precedes<T, E>(items: [T], a: Int, b: Int, before: fn(T, T) -> Bool fails E) -> Bool
    fails E {
  claim if succeeds and a != b { result == goes_first(items, a, b, before) }

  before(items[max(a, b)], items[min(a, b)]) == (b < a)
}

// Finds a kept item's position from its rank. The ranks are cut into stretches of 2^shift, with few
// changed items in each, and `starts` has the number of changed items below each stretch.
data RankIndex { changed_ranks: [Int], shift: Int, starts: List<Int> }

fn RankIndex.new(changed_ranks: [Int], kept: Size) -> RankIndex {
  spec is_proper = are_ranks(changed_ranks, kept)

  require changed_ranks.size > 0
  claim if is_proper { result.changed_ranks == changed_ranks and result.is_valid() }

  shift = Int(u64(kept / changed_ranks.size / 2).bit_width())
  var starts = List.filled((kept >> shift) + 2, 0)
  for done, rank in changed_ranks {
    invariant if is_proper { starts.size == (kept >> shift) + 2 }
    invariant if is_proper {
      every at, count in starts {
        count
          == count_below(changed_ranks[..done], shift, at)
            - count_below(changed_ranks[..done], shift, at - 1)
      }
    }

    prove if is_proper { changed_ranks[..done + 1] == changed_ranks[..done] + [rank] }
    starts[(rank >> shift) + 1] += 1
  }

  spec counts = starts
  prove if is_proper { count_below(changed_ranks, shift, -1) == 0 }
  for at in 1..starts.size {
    invariant if is_proper { starts.size == counts.size }
    invariant if is_proper {
      every i, start in starts {
        start == if i < at { count_below(changed_ranks, shift, i) } else { counts[i] }
      }
    }

    starts[at] += starts[at - 1]
  }

  RankIndex { changed_ranks, shift, starts }
}

inline fn RankIndex.position_of(self, rank: Int) -> Int {
  claim if rank >= 0 and @is_valid() { result == place_of(rank, @changed_ranks) }

  (start, end) = (@starts[rank >> @shift], @starts[(rank >> @shift) + 1])
  proof stretch_has_place(@changed_ranks, @shift, rank)
  start + kept_position(rank, @changed_ranks[start..end])
}

// The rest is for the proofs above.

// The first few changed items make this run, if the kept ones between them are left out.
pub spec fn starts_changed<T: Exact>(
  run: Run,
  changed: [Int],
  items: [T],
  before: fn(T, T) -> Bool,
) -> Bool {
  are_positions(changed, items.size) and run.size <= changed.size and every at in 1..run.size {
    before(items[changed[at]], items[changed[at - 1]]) == run.is_falling
  }
}

proof fn positions_are_consistent<T>(changed: [Int], items: [T], before: fn(T, T) -> Bool) {
  require are_positions(changed, items.size)
  claim if is_strict_weak_order(items, before) {
    can_compare(changed, (a, b) => is_before_at(items, a, b, before))
      and is_strict_weak_order(changed, (a, b) => is_before_at(items, a, b, before))
  }
}

// A stable sort leaves tied positions rising, as they were.
proof fn positions_in_order<T>(order: [Int], changed: [Int], items: [T], before: fn(T, T) -> Bool) {
  spec is_sorted = has_stable_neighbors(order, changed, (a, b) => is_before_at(items, a, b, before))

  require are_positions(changed, items.size), is_permutation(order, changed)

  claim if is_sorted { has_neighbors_in_order(order, items, before) }

  prove every position in order { 0 <= position < items.size }
  prove every j in 0..changed.size {
    every i in 0..j { changed[i] < changed[j] }
  }
}

// How many of the ranks are in the stretches below this one.
spec fn count_below(ranks: [Int], shift: Int, stretch: Int) -> Int {
  ranks.count(rank => 0 <= shift < 64 and rank >> shift < stretch)
}

spec fn RankIndex.is_valid(self) -> Bool {
  0 <= @shift < 64
    and @changed_ranks.sorted((a, b) => a < b)
    and every stretch, start in @starts { start == count_below(@changed_ranks, @shift, stretch) }
}

// Only the changed ranks in a rank's own stretch have to be searched.
proof fn stretch_has_place(ranks: [Int], shift: Int, rank: Int) {
  spec start = count_below(ranks, shift, rank >> shift)
  spec end = count_below(ranks, shift, (rank >> shift) + 1)

  require 0 <= shift < 64

  claim if ranks.sorted((a, b) => a < b) {
    0 <= start <= end <= ranks.size
      and place_of(rank, ranks) == start + place_of(rank, ranks[start..end])
  }

  if ranks.sorted((a, b) => a < b) {
    lowest_are_below(ranks, shift, rank >> shift)
    lowest_are_below(ranks, shift, (rank >> shift) + 1)
    prove every at in 0..start { ranks[at] <= rank }
    prove every at in end..ranks.size { ranks[at] > rank }
    prove ranks == ranks[..start] + ranks[start..end] + ranks[end..]
    prove ranks[..start].count(other => other <= rank) == start
    prove ranks[end..].count(other => other <= rank) == 0
  }
}

proof fn lowest_are_below(ranks: [Int], shift: Int, stretch: Int) {
  require 0 <= shift < 64, ranks.sorted((a, b) => a < b)
  decreases ranks.size
  claim every at, rank in ranks {
    (rank >> shift < stretch) == (at < count_below(ranks, shift, stretch))
  }

  if not ranks.is_empty() { lowest_are_below(ranks[..ranks.size - 1], shift, stretch) }
}
