// The words and lemmas for the proofs of a Ranking, and of `rearrange`.

part of positions

// The order has every position once, and those that the sorter hasn't reached are untouched.
pub spec fn Ranking.is_valid(self, size: Int) -> Bool {
  @unsorted.size == size
    and (every at, position in @unsorted { position.index() == at })
    and is_permutation(@order, @unsorted)
    and slice_lemmas.is_same_outside(@order, @unsorted, 0, @sorter.end)
    and (@sorter.end == size or @sorter.is_valid())
}

pub spec fn Ranking.is_new(self, size: Int) -> Bool {
  @is_valid(size) and @sorter.is_valid() and @sorter.end == 0 and identical(@order, @unsorted)
}

pub spec fn Ranking.has_sorted(self, scale: Weights<P>, passes: Int) -> Bool {
  scale.advances(@order, @unsorted, passes) and @sorter.has_sorted(scale, @order)
}

pub proof fn ranking_is_order<P: Position>(ranking: Ranking<P>, size: Int) {
  require ranking.is_valid(size)
  claim is_order(indexes(ranking.order), size)

  permutation_map(ranking.order, ranking.unsorted, position => position.index())
  prove indexes(ranking.unsorted) == range_list(0, size)
}

pub proof fn ranking_is_done<P: Position, T>(
  ranking: Ranking<P>,
  scale: Weights<P>,
  items: [T],
  before: fn(T, T) -> Bool,
) {
  require identical(scale.sorted(ranking.order), scale.sorted(ranking.unsorted))
  require scale.is_run(ranking.order, 0, ranking.order.size)
  claim if weighs_items(scale, ranking.unsorted, items, before) {
    has_neighbors_in_order(indexes(ranking.order), items, before)
      and scale.inversions(ranking.order) == 0
  }

  slice_lemmas.arrived(scale, ranking.order, ranking.unsorted)
  indirect_lemmas.positions_in_order(scale, ranking.order, ranking.unsorted, items, before)
}

// All the items of this position's stride are in place from the start, so it's passed over.
spec fn stays(wanted: [Int], at: Int) -> Bool {
  opaque
  start = at / stride * stride
  at >= 0 and every other in start..min(start + stride, wanted.size) { wanted[other] == other }
}

// Each item that's wanted below `end` has its destination, unless its stride stays.
spec fn are_noted<P: Position>(destinations: [P], wanted: [Int], end: Int) -> Bool {
  end <= wanted.size and every at in 0..end {
    stays(wanted, at)
      or (0 <= wanted[at] < destinations.size and destinations[wanted[at]].index() == at)
  }
}

spec fn are_inverse<P: Position>(order: [P], destinations: [P], wanted: [Int], start: Int) -> Bool {
  0 <= start and order.size == wanted.size == destinations.size and every at in start..order.size {
    (from, to) = (order[at].index(), destinations[at].index())
    if stays(wanted, at) {
      from == at
    } else {
      start <= from < order.size
        and start <= to < order.size
        and not stays(wanted, from)
        and not stays(wanted, to)
        and destinations[from].index() == at
        and order[to].index() == at
    }
  }
}

// The items below `start` have arrived, and the order says where each of the others is now.
spec fn are_waiting<T: Exact, P: Position>(
  items: [T],
  original: [T],
  order: [P],
  wanted: [Int],
  start: Int,
) -> Bool {
  items.size == original.size == order.size == wanted.size and every at in 0..items.size {
    now = if at < start { at } else { order[at].index() }
    0 <= now < items.size
      and 0 <= wanted[at] < items.size
      and identical(items[now], original[wanted[at]])
  }
}

proof fn stride_stays(wanted: [Int], start: Int, end: Int) {
  require start >= 0, start % stride == 0, end == min(start + stride, wanted.size)
  require every at in start..end { wanted[at] == at }
  claim every at in start..end { stays(wanted, at) }
}

proof fn stride_moves<P: Position>(
  order: [P],
  destinations: [P],
  wanted: [Int],
  start: Int,
  end: Int,
) {
  require start % stride == 0, start < end, end == min(start + stride, wanted.size)
  require are_inverse(order, destinations, wanted, start)
  require any at, position in order[start..end] { position.index() != start + at }
  claim every at in start..end { not stays(wanted, at) }

  prove every at in start..end { stays(wanted, at) == stays(wanted, start) }
}

proof fn noted_are_inverse<P: Position>(order: [P], destinations: [P], wanted: [Int]) {
  require wanted == indexes(order), is_order(wanted, order.size), destinations.size == order.size
  require are_noted(destinations, wanted, order.size)
  claim are_inverse(order, destinations, wanted, 0)

  stable.order_has_each_once(wanted)
  prove every at in 0..order.size { not stays(wanted, at) or wanted[at] == at }
  prove every at in 0..order.size { stays(wanted, at) == stays(wanted, wanted[at]) }
  prove every at in 0..order.size {
    stays(wanted, at)
      or (0 <= destinations[at].index() < order.size and wanted[destinations[at].index()] == at)
  } by {
    prove wanted.has(at)
  }
}
