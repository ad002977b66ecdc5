import nearsort { Table }
import random
import ./helpers { Card, ListSize, Shape, by_key, cards_of, counted, plainly_sorted, shaped }

// Makes a table of these cards, in which just the given positions are pending. They must rise, and
// the other cards must be in order.
fn table_of(cards: [Card], pending: [Int]) -> Table<Card> {
  var others = copy cards
  for position in reverse pending { others.remove(position) }
  var table = Table.new(others)
  table.settle(by_key)
  for position in pending { table.insert(position, cards[position]) }
  expect table.rows == cards and table.pending_count() == pending.size
  table
}

fn expect_costs(cards: [Card], pending: [Int], edit totals: Totals) {
  var table = table_of(cards, pending), repaired = copy cards, calls = 0
  result = table.settle((a, b) => counted(by_key(a, b), edit calls))

  expect table.rows == plainly_sorted(cards) and result.comparisons == calls
  expect result.moves.list.map(move => move.from) == pending
  for from, card in cards { expect table.rows[result.moves.destination(from)] == card }

  pairs = max(cards.size - 1, 0)
  falls = List.filled_by(pairs, at => by_key(cards[at + 1], cards[at])).count(does => does)
  if falls == 0 {
    expect calls <= min(2 * pending.size, pairs)
  } else if falls == pairs {
    expect calls <= pairs
  } else {
    // The look for order adds at most one for each stretch of pending rows, and two more.
    stretches = pending.count(position => not pending.has(position - 1))
    repairing = nearsort.repair(edit repaired, pending, by_key)
    expect calls <= repairing + stretches + 2
    expect calls <= repairing + repairing / 2 + 3
  }

  for width in widths {
    expect_turning_costs(cards, pending, width, calls, edit totals)
  }
}

// A turn reverses the order of the bands of this many keys, and keeps the order within each. So the
// first width gives the exact opposite, and the last reverses nothing.
const widths = [1, 3, 20, 1_000_000]

fn turned_key(card: Card, width: Int) -> (Int, Int) { (-((card.key + 600_000) / width), card.key) }

// What turning a test's tables has cost. An opposite turn's *bound* is a settling's cost plus one
// for each row. A few go over it, since a turn hasn't the old comparison, and can't make the very
// ones that settling does. Each test says just which those are, so all the rest must keep to it.
//
// The tests expect today's figures exactly. Change them only for a turn that has become cheaper.
data Totals {
  tables: Int = 0,
  over: Int = 0,                     // How many tables' opposite turns go over the bound,
  which: Int = 0,                    // a hash of those tables' serial numbers,
  excess: Int = 0,                   // and how far over they go in all.
  fewer_keys: [Int; 3] = [0, 0, 0],  // All the comparisons of the turns of each other width.
}

fn Totals.add(edit self, width: Int, calls: Int, bound: Int) {
  if widths[1..].find(width) is some(at) {
    @fewer_keys[at] += calls
    return
  }

  @tables += 1
  if calls > bound {
    @over += 1
    @which = (@which * 100_003 + @tables) % 999_999_937
    @excess += calls - bound
  }
}

// Checks the turn, and returns what it cost.
fn turning_cost(cards: [Card], pending: [Int], width: Int) -> Int {
  var table = table_of(cards, pending), calls = 0
  result = table.turn((a, b) => counted(turned_key(a, width) < turned_key(b, width), edit calls))

  expect table.rows == cards.sorted_by(card => turned_key(card, width))
  expect result.moves.list.map(move => table.rows[move.to]) == cards and result.comparisons == calls
  calls
}

// `settling` is what an ordinary settling of the same table costs.
fn expect_turning_costs(
  cards: [Card],
  pending: [Int],
  width: Int,
  settling: Int,
  edit totals: Totals,
) {
  calls = turning_cost(cards, pending, width)
  totals.add(width, calls, bound: cards.size + settling)

  keys = cards.map(card => turned_key(card, width))
  pairs = max(cards.size - 1, 0)
  falls = List.filled_by(pairs, at => keys[at + 1] < keys[at]).count(does => does)
  if pending.is_empty() or falls == 0 or falls == pairs {
    expect calls <= pairs
  } else if cards.is_sorted_by(card => card.key) {
    expect calls <= pairs + settling
  } else {
    // This is only a ceiling, for generated tables. The others are held closer, by their totals.
    expect calls <= cards.size + settling + (if width == 1 { 5 } else { 7 }) * pending.size
  }
}

test "every short table settles and turns within its costs, whichever rows are pending" {
  var totals = Totals {}
  for (size, kinds) in [(0, 1), (1, 1), (2, 2), (3, 3), (4, 4), (5, 5), (6, 3)] {
    for cards in helpers.all_lists(size, kinds) {
      for mask in 0..1 << size {
        pending = cards.map(card => card.id).filter(at => (mask >> at) & 1 == 1)
        if cards.filter(card => not pending.has(card.id)).is_sorted_by(card => card.key) {
          expect_costs(cards, pending, edit totals)
        }
      }
    }
  }

  expect totals == Totals {
    tables: 71135,
    over: 5005,
    which: 91517149,
    excess: 7383,
    fewer_keys: [764252, 768219, 768219],
  }
}

// Tries the same cards with few of them pending, with more, and with nearly all.
fn expect_shape_costs(shape: Shape, size: Int, seed: Int, edit totals: Totals) {
  var rng = random.new(seed)
  cards = shaped(shape, size, seed)
  for one_in in [1, 2, 20, 200] {
    var pending = List<Int>(), last_kept = Int.min_value()
    for at, card in cards {
      if card.key >= last_kept and rng.below(one_in) == 0 {
        last_kept = card.key
      } else {
        pending.push(at)
      }
    }

    expect_costs(cards, pending, edit totals)
  }
}

test "a longer table settles and turns within its costs, with few rows pending or nearly all" (
  shape: Shape,
  size: ListSize,
  seed: u32,
) {
  var totals = Totals {}
  expect_shape_costs(shape, size, seed, edit totals)
}

test "a fixed sample of those tables costs no more to turn than it did" {
  var totals = Totals {}
  for shape in Shape.all {
    for size in [7, 8, 10, 13, 17, 24, 33, 48, 65, 90, 130, 180, 250, 320, 400] {
      expect_shape_costs(shape, size, size, edit totals)
    }
  }

  expect totals == Totals {
    tables: 600,
    over: 25,
    which: 35675563,
    excess: 871,
    fewer_keys: [242241, 258526, 211285],
  }
}

// The keys are one run, apart from the one at `stray`.
fn expect_stray_costs(keys: [Int], stray: Int, is_falling: Bool, edit totals: Totals) {
  (cards, all) = (cards_of(keys), List.filled_by(keys.size, at => at))
  expect_costs(cards, all, edit totals)
  for kept in [0, 1, keys.size / 2, keys.size - 1] {
    expect_costs(cards, all.filter(at => at != kept), edit totals)
  }

  if not is_falling {
    for gap in [2, 3, 10, keys.size - 2] {
      expect_costs(cards, all.filter(at => at % gap != 1 or at == stray), edit totals)
      expect_costs(cards, all.filter(at => at % gap == 1 or at == stray), edit totals)
    }
  }
}

test "sorted or descending rows settle within their costs, even if one at either end is astray" {
  var totals = Totals {}
  for (size, is_falling) in [(20, false), (20, true), (300, false), (300, true)] {
    for stray in [0, size / 2, size - 1] {
      var keys = List.filled_by(size, at => if is_falling { size - 1 - at } else { at })
      for key in [keys[stray], -1, size] {
        keys[stray] = key
        expect_stray_costs(keys, stray, is_falling, edit totals)
      }
    }
  }

  expect totals == Totals {
    tables: 324,
    over: 7,
    which: 907936077,
    excess: 123,
    fewer_keys: [88640, 87864, 57990],
  }
}

// The turn costs one comparison for each row, and at most a fifth more than settling would.
fn expect_usual_cost(cards: [Card], pending: [Int], width: Int, edit totals: Totals) {
  var table = table_of(cards, pending)
  settling = table.settle(by_key).comparisons
  calls = turning_cost(cards, pending, width)
  expect calls <= cards.size + settling + settling / 5
  totals.add(width, calls, bound: cards.size + settling)
}

const long = 3000
const every_row = List.filled_by(long, at => at)

test "scattered edits in a long table cost a turn what they'd cost a settling" {
  var totals = Totals {}
  for seed in 1..4 {
    for one_in in [2, 10, 100] {
      var rng = random.new(seed), keys = List.filled_by(long, at => at / 2), pending = List<Int>()
      for at, edit key in keys {
        if rng.below(one_in) == 0 {
          key = rng.below(long / 2)
          pending.push(at)
        }
      }

      for width in widths {
        expect_usual_cost(cards_of(keys), pending, width, edit totals)
      }
    }
  }

  expect totals == Totals { tables: 9, over: 0, fewer_keys: [87552, 87646, 87707] }
}

test "a new table with a few rows astray costs a turn what it would cost a settling" {
  var totals = Totals {}
  for seed in 1..4 {
    for strays in [1, 5] {
      var rng = random.new(seed), keys = List.filled_by(long, at => at / 2)
      for _ in 0..strays { keys[rng.below(long)] = rng.below(long / 2) }
      for width in widths {
        expect_usual_cost(cards_of(keys), every_row, width, edit totals)
      }
    }
  }

  expect totals == Totals { tables: 6, over: 0, fewer_keys: [30405, 23127, 19378] }
}

test "a new table of any shape costs a turn of all its keys, or of none, what settling would" {
  var totals = Totals {}
  for shape in Shape.all {
    for seed in 1..4 {
      for width in [1, 1_000_000] {
        expect_usual_cost(shaped(shape, long, seed), every_row, width, edit totals)
      }
    }
  }

  expect totals
    == Totals { tables: 30, over: 2, which: 1900077, excess: 1044, fewer_keys: [0, 0, 421186] }
}
