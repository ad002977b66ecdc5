import nearsort { Table }
import random
import ./helpers { Card, ListSize, Shape, by_key, cards_of, plainly_sorted, scaled, shaped }

// Makes a table of these cards, in which just the given positions are pending. They must rise, and
// the other cards must be in order.
fn table_of(cards: [Card], pending: [Int]) -> Table<Card> {
  var others = copy cards
  for position in reverse pending { others.remove(position) }
  var table = Table.new(others)
  table.settle(by_key)
  for position in pending { table.insert(position, cards[position]) }
  expect table.rows == cards and table.pending_count() == pending.size
  table
}

fn expect_costs(cards: [Card], pending: [Int]) {
  var table = table_of(cards, pending), repaired = copy cards, calls = 0
  result = table.settle((a, b) => {
    calls += 1
    by_key(a, b)
  })

  expect table.rows == plainly_sorted(cards) and result.comparisons == calls
  expect result.moves.list.map(move => move.from) == pending
  for from, card in cards { expect table.rows[result.moves.destination(from)] == card }

  pairs = max(cards.size - 1, 0)
  falls = List.filled_by(pairs, at => by_key(cards[at + 1], cards[at])).count(does => does)
  if falls == 0 {
    expect calls <= min(2 * pending.size, pairs)
  } else if falls == pairs {
    expect calls <= pairs
  } else {
    // The look for order adds at most one for each stretch of pending rows, and two more.
    stretches = pending.count(position => not pending.has(position - 1))
    repairing = nearsort.repair(edit repaired, pending, by_key)
    expect calls <= repairing + stretches + 2
    expect calls <= repairing + repairing / 2 + 3
  }

  expect_turning_costs(cards, pending, settling: calls)
}

// `settling` is what an ordinary settling of the same table costs.
fn expect_turning_costs(cards: [Card], pending: [Int], settling: Int) {
  var table = table_of(cards, pending), calls = 0
  result = table.turn((a, b) => {
    calls += 1
    by_key(b, a)
  })

  expect table.rows == scaled(plainly_sorted(scaled(cards, -1)), -1) and result.comparisons == calls
  expect result.moves.list.map(move => table.rows[move.to]) == cards

  pairs = max(cards.size - 1, 0)
  rises = List.filled_by(pairs, at => by_key(cards[at], cards[at + 1])).count(does => does)
  if pending.is_empty() or rises == 0 or rises == pairs {
    expect calls <= pairs
  } else {
    expect calls <= cards.size + settling
  }
}

test "every short table settles and turns within its costs, whichever rows are pending" {
  for (size, kinds) in [(0, 1), (1, 1), (2, 2), (3, 3), (4, 4), (5, 5), (6, 3)] {
    for cards in helpers.all_lists(size, kinds) {
      for mask in 0..1 << size {
        pending = cards.map(card => card.id).filter(at => (mask >> at) & 1 == 1)
        if cards.filter(card => not pending.has(card.id)).is_sorted_by(card => card.key) {
          expect_costs(cards, pending)
        }
      }
    }
  }
}

test "a longer table settles and turns within its costs, with few rows pending or nearly all" (
  shape: Shape,
  size: ListSize,
  seed: u32,
) {
  var rng = random.new(seed)
  cards = shaped(shape, size, seed)
  for one_in in [1, 2, 20, 200] {
    var pending = List<Int>(), last_kept = Int.min_value()
    for at, card in cards {
      if card.key >= last_kept and rng.below(one_in) == 0 {
        last_kept = card.key
      } else {
        pending.push(at)
      }
    }

    expect_costs(cards, pending)
  }
}

test "sorted or descending rows settle within their costs, even if one at either end is astray" {
  size = each(20, 300)
  var keys = List.filled_by(size, at => at)
  is_falling = each(false, true)
  if is_falling { keys.reverse() }
  stray = each(0, size / 2, size - 1)
  keys[stray] = each(keys[stray], -1, size)

  all = List.filled_by(size, at => at)
  expect_costs(cards_of(keys), all)
  for kept in [0, 1, size / 2, size - 1] {
    expect_costs(cards_of(keys), all.filter(at => at != kept))
  }

  if not is_falling {
    for gap in [2, 3, 10, size - 2] {
      expect_costs(cards_of(keys), all.filter(at => at % gap != 1 or at == stray))
      expect_costs(cards_of(keys), all.filter(at => at % gap == 1 or at == stray))
    }
  }
}
