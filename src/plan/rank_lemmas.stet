// The words and lemmas for the proofs about plans, which see a list as the kept items with some
// others set among them. The rank of one of those is the number of kept items ahead of it.

import ../spec/stable { goes_first, has_neighbors_in_order, is_order, is_sorted_except }

pub spec fn are_ranks(ranks: [Int], kept: Int) -> Bool {
  every j in 0..ranks.size {
    0 <= ranks[j] <= kept and every i in 0..j { ranks[i] <= ranks[j] }
  }
}

// The position of the kept item that has this rank.
pub spec fn place_of(rank: Int, ranks: [Int]) -> Int {
  claim rank <= result <= rank + ranks.size

  rank + ranks.count(other => other <= rank)
}

// Exactly `ahead` of the other items come before the kept one that has this rank.
pub spec fn is_behind(rank: Int, ranks: [Int], ahead: Int) -> Bool {
  0 <= ahead <= ranks.size
    and (ahead == 0 or ranks[ahead - 1] <= rank)
    and (ahead == ranks.size or rank < ranks[ahead])
}

pub proof fn place_behind(rank: Int, ranks: [Int], kept: Int, ahead: Int) {
  require are_ranks(ranks, kept), is_behind(rank, ranks, ahead)
  claim place_of(rank, ranks) == rank + ahead
}

pub proof fn places_differ(rank: Int, ranks: [Int], kept: Int, at: Int) {
  require are_ranks(ranks, kept), 0 <= at < ranks.size
  claim place_of(rank, ranks) != ranks[at] + at
}

// The kept positions with the others set among them.
pub spec fn woven(kept: [Int], others: [Int], ranks: [Int]) -> [Int] {
  require others.size == ranks.size, are_ranks(ranks, kept.size)
  decreases ranks.size
  claim result.size == kept.size + others.size

  if ranks.is_empty() { return kept }
  last = ranks.size - 1
  woven(kept[..ranks[last]], others[..last], ranks[..last]) + [others[last]] + kept[ranks[last]..]
}

pub proof fn woven_has_all(kept: [Int], others: [Int], ranks: [Int]) {
  require others.size == ranks.size, are_ranks(ranks, kept.size)
  decreases ranks.size
  claim is_permutation(woven(kept, others, ranks), kept + others)

  if not ranks.is_empty() {
    last = ranks.size - 1
    woven_has_all(kept[..ranks[last]], others[..last], ranks[..last])
  }
}

pub proof fn woven_places(kept: [Int], others: [Int], ranks: [Int]) {
  spec sources = woven(kept, others, ranks)

  require others.size == ranks.size, are_ranks(ranks, kept.size)
  decreases ranks.size

  claim every rank in 0..kept.size { sources[place_of(rank, ranks)] == kept[rank] }
  claim every at in 0..others.size { sources[ranks[at] + at] == others[at] }

  if not ranks.is_empty() {
    last = ranks.size - 1
    woven_places(kept[..ranks[last]], others[..last], ranks[..last])
  }
}

// The positions rise, apart from the given ones.
pub spec fn rise_except(positions: [Int], others: [Int]) -> Bool {
  every j in 0..positions.size {
    every i in 0..j {
      others.has(positions[i]) or others.has(positions[j]) or positions[i] < positions[j]
    }
  }
}

pub proof fn woven_rises(kept: [Int], others: [Int], ranks: [Int]) {
  require others.size == ranks.size, are_ranks(ranks, kept.size), rise_except(kept, [])
  decreases ranks.size
  claim rise_except(woven(kept, others, ranks), others)

  if not ranks.is_empty() {
    last = ranks.size - 1
    woven_has_all(kept[..ranks[last]], others[..last], ranks[..last])
    woven_rises(kept[..ranks[last]], others[..last], ranks[..last])
  }
}

// A list that has the right item in each kept place and each other place has it everywhere.
pub proof fn woven_gathers<T: Exact>(
  items: [T],
  original: [T],
  kept: [Int],
  others: [Int],
  ranks: [Int],
) {
  spec sources = woven(kept, others, ranks)

  require others.size == ranks.size,
    are_ranks(ranks, kept.size),
    items.size >= kept.size + others.size
  require every rank in 0..kept.size {
    came_from(items, place_of(rank, ranks), original, kept[rank])
  }

  require every at in 0..others.size { came_from(items, ranks[at] + at, original, others[at]) }
  decreases ranks.size

  claim every at in 0..sources.size { came_from(items, at, original, sources[at]) }

  if not ranks.is_empty() {
    last = ranks.size - 1
    cut = ranks[last]
    woven_gathers(items, original, kept[..cut], others[..last], ranks[..last])
  }
}

pub spec fn came_from<T: Exact>(items: [T], at: Int, original: [T], source: Int) -> Bool {
  0 <= at < items.size and 0 <= source < original.size and identical(items[at], original[source])
}

// Each of the others is in order with any kept item that would be its neighbor.
pub spec fn fit_between<T: Exact>(
  kept: [Int],
  others: [Int],
  ranks: [Int],
  items: [T],
  before: fn(T, T) -> Bool,
) -> Bool {
  ranks.size <= others.size and every at, rank in ranks {
    0 <= rank <= kept.size
      and (rank == 0
        or (at > 0 and rank == ranks[at - 1])
        or goes_first(items, kept[rank - 1], others[at], before))
      and (rank == kept.size or goes_first(items, others[at], kept[rank], before))
  }
}

pub proof fn woven_is_in_order<T: Exact>(
  kept: [Int],
  others: [Int],
  ranks: [Int],
  items: [T],
  before: fn(T, T) -> Bool,
) {
  require others.size == ranks.size, are_ranks(ranks, kept.size)
  require has_neighbors_in_order(kept, items, before), has_neighbors_in_order(others, items, before)
  require fit_between(kept, others, ranks, items, before)
  decreases ranks.size
  claim has_neighbors_in_order(woven(kept, others, ranks), items, before)

  if not ranks.is_empty() {
    last = ranks.size - 1
    cut = ranks[last]
    woven_is_in_order(kept[..cut], others[..last], ranks[..last], items, before)
  }
}

// Positions in a list of this size, in order and with no repeats.
pub spec fn are_positions(changed: [Int], size: Int) -> Bool {
  every at, position in changed {
    0 <= position < size and (at == 0 or changed[at - 1] < position)
  }
}

pub proof fn positions_give_ranks(changed: [Int], ranks: [Int], size: Int) {
  require size >= 0, are_positions(changed, size), ranks.size == changed.size
  require every at, rank in ranks { rank == changed[at] - at }
  claim changed.size <= size and are_ranks(ranks, size - changed.size)
}

// The positions of all the kept items.
pub spec fn kept_places(kept: Int, ranks: [Int]) -> [Int] {
  claim result.size == max(kept, 0)
  claim every rank in 0..kept { result[rank] == place_of(rank, ranks) }

  range_list(0, kept).map(rank => place_of(rank, ranks))
}

// Every position is either kept or changed, so weaving them another way loses none.
pub proof fn rewoven_is_order(
  changed: [Int],
  order: [Int],
  old_ranks: [Int],
  new_ranks: [Int],
  kept: Int,
) {
  spec places = kept_places(kept, old_ranks)

  require kept >= 0, are_ranks(old_ranks, kept), are_ranks(new_ranks, kept)
  require old_ranks.size == changed.size, new_ranks.size == changed.size, order.size == changed.size
  require is_permutation(order, changed), every at, rank in old_ranks { rank == changed[at] - at }

  claim is_order(woven(places, order, new_ranks), kept + changed.size)

  all = range_list(0, kept + changed.size)
  woven_gathers(all, all, places, changed, old_ranks)
  prove woven(places, changed, old_ranks) == all
  woven_has_all(places, changed, old_ranks)
  woven_has_all(places, order, new_ranks)
  prove is_permutation(woven(places, order, new_ranks), all)
}

pub proof fn kept_are_unchanged(changed: [Int], ranks: [Int], kept: Int) {
  require are_ranks(ranks, kept), ranks.size == changed.size
  require every at, rank in ranks { rank == changed[at] - at }
  claim every rank in 0..kept { not changed.has(place_of(rank, ranks)) }

  prove every rank in 0..kept {
    every at in 0..changed.size { place_of(rank, ranks) != changed[at] }
  } by {
    places_differ(rank, ranks, kept, at)
  }
}

pub proof fn kept_are_in_order<T: Exact>(
  items: [T],
  changed: [Int],
  ranks: [Int],
  before: fn(T, T) -> Bool,
) {
  spec kept = items.size - changed.size

  require kept >= 0, are_ranks(ranks, kept), ranks.size == changed.size
  require every at, rank in ranks { rank == changed[at] - at }

  claim if is_sorted_except(items, changed, before) {
    has_neighbors_in_order(kept_places(kept, ranks), items, before)
  }

  kept_are_unchanged(changed, ranks, kept)
}
