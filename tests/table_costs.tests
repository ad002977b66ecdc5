import nearsort { Table }
import random
import ./helpers { Card, ListSize, Shape, by_key, cards_of, counted, plainly_sorted, shaped }

// Makes a table of these cards, in which just the given positions are pending. They must rise, and
// the other cards must be in order.
fn table_of(cards: [Card], pending: [Int]) -> Table<Card> {
  var others = copy cards
  for position in reverse pending { others.remove(position) }
  var table = Table.new(others)
  table.settle(by_key)
  for position in pending { table.insert(position, cards[position]) }
  expect table.rows == cards and table.pending_count() == pending.size
  table
}

fn expect_costs(cards: [Card], pending: [Int]) {
  var table = table_of(cards, pending), repaired = copy cards, calls = 0
  result = table.settle((a, b) => counted(by_key(a, b), edit calls))

  expect table.rows == plainly_sorted(cards) and result.comparisons == calls
  expect result.moves.list.map(move => move.from) == pending
  for from, card in cards { expect table.rows[result.moves.destination(from)] == card }

  pairs = max(cards.size - 1, 0)
  falls = List.filled_by(pairs, at => by_key(cards[at + 1], cards[at])).count(does => does)
  if falls == 0 {
    expect calls <= min(2 * pending.size, pairs)
  } else if falls == pairs {
    expect calls <= pairs
  } else {
    // The look for order adds at most one for each stretch of pending rows, and two more.
    stretches = pending.count(position => not pending.has(position - 1))
    repairing = nearsort.repair(edit repaired, pending, by_key)
    expect calls <= repairing + stretches + 2
    expect calls <= repairing + repairing / 2 + 3
  }

  for width in widths { expect_turning_costs(cards, pending, width, settling: calls) }
}

// A turn reverses the order of the bands of this many keys, and keeps the order within each. So the
// first width gives the exact opposite, and the last reverses nothing.
const widths = [1, 3, 20, 1_000_000]

fn turned_key(card: Card, width: Int) -> (Int, Int) { (-((card.key + 600_000) / width), card.key) }

// Checks the turn, and returns what it cost.
fn turning_cost(cards: [Card], pending: [Int], width: Int) -> Int {
  var table = table_of(cards, pending), calls = 0
  result = table.turn((a, b) => counted(turned_key(a, width) < turned_key(b, width), edit calls))

  expect table.rows == cards.sorted_by(card => turned_key(card, width))
  expect result.moves.list.map(move => table.rows[move.to]) == cards and result.comparisons == calls
  calls
}

// `settling` is what an ordinary settling of the same table costs.
fn expect_turning_costs(cards: [Card], pending: [Int], width: Int, settling: Int) {
  calls = turning_cost(cards, pending, width)
  keys = cards.map(card => turned_key(card, width))
  pairs = max(cards.size - 1, 0)
  falls = List.filled_by(pairs, at => keys[at + 1] < keys[at]).count(does => does)
  if pending.is_empty() or falls == 0 or falls == pairs {
    expect calls <= pairs
  } else if cards.is_sorted_by(card => card.key) {
    expect calls <= pairs + settling
  } else {
    // A turn hasn't the old comparison, so it can't make the very ones that settling does.
    expect calls <= cards.size + settling + (if width == 1 { 5 } else { 7 }) * pending.size
  }
}

test "every short table settles and turns within its costs, whichever rows are pending" {
  for (size, kinds) in [(0, 1), (1, 1), (2, 2), (3, 3), (4, 4), (5, 5), (6, 3)] {
    for cards in helpers.all_lists(size, kinds) {
      for mask in 0..1 << size {
        pending = cards.map(card => card.id).filter(at => (mask >> at) & 1 == 1)
        if cards.filter(card => not pending.has(card.id)).is_sorted_by(card => card.key) {
          expect_costs(cards, pending)
        }
      }
    }
  }
}

test "a longer table settles and turns within its costs, with few rows pending or nearly all" (
  shape: Shape,
  size: ListSize,
  seed: u32,
) {
  var rng = random.new(seed)
  cards = shaped(shape, size, seed)
  for one_in in [1, 2, 20, 200] {
    var pending = List<Int>(), last_kept = Int.min_value()
    for at, card in cards {
      if card.key >= last_kept and rng.below(one_in) == 0 {
        last_kept = card.key
      } else {
        pending.push(at)
      }
    }

    expect_costs(cards, pending)
  }
}

test "sorted or descending rows settle within their costs, even if one at either end is astray" {
  size = each(20, 300)
  var keys = List.filled_by(size, at => at)
  is_falling = each(false, true)
  if is_falling { keys.reverse() }
  stray = each(0, size / 2, size - 1)
  keys[stray] = each(keys[stray], -1, size)

  all = List.filled_by(size, at => at)
  expect_costs(cards_of(keys), all)
  for kept in [0, 1, size / 2, size - 1] {
    expect_costs(cards_of(keys), all.filter(at => at != kept))
  }

  if not is_falling {
    for gap in [2, 3, 10, size - 2] {
      expect_costs(cards_of(keys), all.filter(at => at % gap != 1 or at == stray))
      expect_costs(cards_of(keys), all.filter(at => at % gap == 1 or at == stray))
    }
  }
}

// The turn costs one comparison for each row, and at most a fifth more than settling would.
fn expect_usual_cost(cards: [Card], pending: [Int], width: Int) {
  var table = table_of(cards, pending)
  settling = table.settle(by_key).comparisons
  expect turning_cost(cards, pending, width) <= cards.size + settling + settling / 5
}

const long = 3000

test "scattered edits in a long table cost a turn what they'd cost a settling" {
  var rng = random.new(each(1..4)), keys = List.filled_by(long, at => at / 2), pending = List<Int>()
  one_in = each(2, 10, 100)
  for at, edit key in keys {
    if rng.below(one_in) == 0 {
      key = rng.below(long / 2)
      pending.push(at)
    }
  }

  for width in widths { expect_usual_cost(cards_of(keys), pending, width) }
}

test "a new table with a few rows astray costs a turn what it would cost a settling" {
  var rng = random.new(each(1..4)), keys = List.filled_by(long, at => at / 2)
  for _ in 0..each(1, 5) { keys[rng.below(long)] = rng.below(long / 2) }
  for width in widths {
    expect_usual_cost(cards_of(keys), List.filled_by(long, at => at), width)
  }
}

test "a new table of any shape costs a turn of all its keys, or of none, what settling would" {
  cards = shaped(each(Shape.all), long, each(1..4))
  for width in [1, 1_000_000] {
    expect_usual_cost(cards, List.filled_by(long, at => at), width)
  }
}
