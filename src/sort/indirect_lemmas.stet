// Lemmas about sorting some of a list's positions by the items that are there.

import ../spec/scale { Weights, can_compare, consistent_order_fits, scale_for }
import ../spec/scale_lemmas { sorted_has_sources }
import ../spec/stable { has_neighbors_in_order }
import ./positions { Position, is_before_at }

pub spec fn indexes<P: Position>(positions: [P]) -> [Int] {
  claim result.size == positions.size
  claim every at in 0..positions.size { result[at] == positions[at].index() }

  positions.map(position => position.index())
}

// They're in a list of this size, in order and with no repeats.
pub spec fn are_rising<P: Position>(positions: [P], size: Int) -> Bool {
  every j in 0..positions.size {
    0 <= positions[j].index() < size
      and every i in 0..j { positions[i].index() < positions[j].index() }
  }
}

// Each position weighs what its item does, if the comparison is consistent.
pub spec fn weighs_items<P: Position, T>(
  scale: Weights<P>,
  positions: [P],
  items: [T],
  before: fn(T, T) -> Bool,
) -> Bool {
  are_rising(positions, items.size) and every i in 0..positions.size {
    every j in 0..positions.size {
      before(items[positions[i].index()], items[positions[j].index()])
        == (scale.of(positions[i]) < scale.of(positions[j]))
    }
  }
}

pub proof fn positions_fit<P: Position, T>(positions: [P], items: [T], before: fn(T, T) -> Bool) {
  spec scale = scale_for(positions, (a, b) => is_before_at(items, a, b, before))

  require are_rising(positions, items.size)

  claim if is_strict_weak_order(items, before) {
    scale.fit((a, b) => is_before_at(items, a, b, before))
      and scale.has_all(positions)
      and weighs_items(scale, positions, items, before)
  }

  if is_strict_weak_order(items, before) {
    prove can_compare(positions, (a, b) => is_before_at(items, a, b, before))
    prove is_strict_weak_order(positions, (a, b) => is_before_at(items, a, b, before))
    consistent_order_fits(positions, (a, b) => is_before_at(items, a, b, before))
    unfold scale.fit((a, b) => is_before_at(items, a, b, before))
  }
}

// Once they're sorted by weight, they're in the stable order of their items.
pub proof fn positions_in_order<P: Position, T>(
  scale: Weights<P>,
  order: [P],
  positions: [P],
  items: [T],
  before: fn(T, T) -> Bool,
) {
  require identical(order, scale.sorted(positions))
  claim if weighs_items(scale, positions, items, before) {
    has_neighbors_in_order(indexes(order), items, before)
  }

  sorted_has_sources(scale, positions)
}
