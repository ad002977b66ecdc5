// Runs each call on lists of two million items, and tables of one million, which is too many for
// the ordinary tests.
import nearsort { Settled, Table }
import random

const size = 2_000_000

data Card { key: Int, id: Int }

fn by_key(a: Card, b: Card) -> Bool { a.key < b.key }

fn highest_first(a: Card, b: Card) -> Bool { a.key > b.key }

fn has_same_cards(a: [Card], b: [Card]) -> Bool {
  a.sorted_by(card => card.id) == b.sorted_by(card => card.id)
}

fn insist(holds: Bool, what: Str) {
  if not holds { panic("not so: {what}") }
}

// Counts the pairs that are out of order with a Fenwick tree, given the cards in their stable
// order.
fn plain_inversions(in_order: [Card]) -> Int {
  var seen = List.filled(in_order.size + 1, 0), inversions = 0
  for done, card in in_order {
    var smaller = 0, node = card.id
    while node > 0 {
      smaller += seen[node]
      node -= node & -node
    }

    inversions += done - smaller
    node = card.id + 1
    while node < seen.size {
      seen[node] += 1
      node += node & -node
    }
  }

  inversions
}

// Each card's id must be its position.
fn check_sorts(cards: [Card]) {
  expected = cards.sorted_by(card => card.key)
  var plain = copy cards, calls = 0
  comparisons = nearsort.sort_plain(edit plain, (a, b) => {
    calls += 1
    by_key(a, b)
  })

  insist(plain == expected, "sort_plain is a stable sort")
  insist(comparisons == calls, "the comparisons are the calls")

  result = nearsort.sorted(cards, by_key)
  insist(result.items == expected, "sorted is a stable sort")
  insist(result.comparisons == comparisons, "both sorts make as many comparisons")

  var farthest_move = 0
  for at, card in expected { farthest_move = max(farthest_move, (at - card.id).abs()) }
  disorder = nearsort.measure(cards, by_key)
  insist(disorder.runs == nearsort.count_runs(cards, by_key), "measure counts the runs")
  insist(disorder.inversions == plain_inversions(expected), "measure counts the inversions")
  insist(disorder.farthest_move == farthest_move, "measure finds the farthest move")
}

// The comparison is wrong once in `one_in` calls, so 2 is a coin toss. One that's seldom wrong gets
// as far as the long merges.
fn check_misled_measure(cards: [Card], one_in: Int, edit rng: random.Rng) {
  disorder = nearsort.measure(cards, (a, b) => by_key(a, b) != (rng.below(one_in) == 0))
  insist(1 <= disorder.runs.total() <= size / 2, "some list has so many runs")
  insist(0 <= disorder.farthest_move < size, "the farthest move is within the list")
  insist(
    disorder.farthest_move <= disorder.inversions <= size * (size - 1) / 2,
    "some list has so many inversions",
  )
}

type Shape =
  | nudged
  | appended
  | prepended
  | near
  | far
  | batches
  | uneven_batches
  | patchy
  | falling

fn key_for(shape: Shape, at: Int, edit rng: random.Rng) -> Int {
  match shape {
    :nudged => if rng.below(100) == 0 { at + rng.below(17) } else { at + 8 }
    :appended => if at < size - size / 100 { at } else { rng.below(size) }
    :prepended => if at >= size / 100 { at } else { rng.below(size) }
    :near => at + rng.below(11)
    :far => at + rng.below(100_000)
    :batches => at % (size / 16) * 16 + rng.below(16)
    :uneven_batches => (at - at.isqrt() / 9 * 9 * (at.isqrt() / 9 * 9)) * 50 + rng.below(50)
    :patchy => if at / 70_000 % 3 == 1 { rng.below(size) } else { at }
    :falling => size - at + rng.below(3)
  }
}

fn check_shapes(edit rng: random.Rng) {
  for shape in Shape.all {
    shaped = List.filled_by(size, id => Card { key: key_for(shape, id, edit rng), id })
    for one_in in [1000, 100_000] { check_misled_measure(shaped, one_in, edit rng) }
    for ties in [1, 100] {
      check_sorts(shaped.map(card => Card { ..card, key: card.key / ties }))
    }
  }
}

fn check_shuffled(edit rng: random.Rng) {
  shuffled = List.filled_by(size, id => Card { key: rng.below(size / 4), id })
  check_sorts(shuffled)
  check_sorts(shuffled.map(card => Card { ..card, key: card.key % 5 }))
  for one_in in [2, 1000, 100_000] { check_misled_measure(shuffled, one_in, edit rng) }
  check_misled_sorts(shuffled, edit rng)
}

fn check_misled_sorts(cards: [Card], edit rng: random.Rng) {
  tossed = nearsort.sorted(copy cards, (_, _) => rng.below(2) == 0).items
  insist(has_same_cards(tossed, cards), "a random comparison keeps every item")

  // One that's seldom wrong gets as far as the long merges.
  var misled = copy cards
  nearsort.sort_plain(edit misled, (a, b) => by_key(a, b) != (rng.below(1000) == 0))
  changed = List.filled_by(20_000, _ => rng.below(size))
  nearsort.repair(edit misled, changed, (_, _) => rng.below(2) == 0)
  insist(has_same_cards(misled, cards), "so do sort_plain and repair")
}

fn check_single_runs() {
  var rising = List.filled_by(size, id => Card { key: id / 3, id })
  insist(nearsort.sort(edit rising, by_key) == size - 1, "a sorted list is only scanned")

  disorder = nearsort.measure(List.filled_by(size, id => Card { key: -id, id }), by_key)
  insist(disorder.inversions == size * (size - 1) / 2, "every pair of a reversed list is counted")
  insist(disorder.farthest_move == size - 1, "its first item goes to the end")
}

fn check_repair(edit rng: random.Rng) {
  var cards = List.filled_by(size, id => Card { key: id / 3, id })
  changed = List.filled_by(20_000, _ => rng.below(size))
  for at in changed { cards[at].key = rng.below(size / 3) }
  check_sorts(cards)
  expected = cards.sorted_by(card => card.key)
  nearsort.repair(edit cards, changed, by_key)
  insist(cards == expected, "a repair is a stable sort")
}

const table_size = 1_000_000

// A settled table whose keys are 0, 10, 20 and so on.
fn tens() -> Table<Card> {
  var table = Table.new(List.filled_by(table_size, id => Card { key: 10 * id, id }))
  insist(table.settle(by_key).comparisons == table_size - 1, "a sorted table is only scanned")
  table
}

// The same table, with random keys in some rows and in some new ones.
fn edited(replaced: Int, appended: Int, edit rng: random.Rng) -> Table<Card> {
  var table = tens()
  start = Clock.monotonic()
  for _ in 0..replaced {
    id = rng.below(table_size)
    table.replace(id, Card { key: rng.below(10 * table_size), id })
  }

  for _ in 0..appended {
    table.push(Card { key: rng.below(10 * table_size), id: table.size() })
  }

  insist(Clock.monotonic() - start < 1s, "many edits are quick to make")
  table
}

type Call = settle | turn

// Makes the call, and checks what must hold whatever the comparison says.
fn Call.check_moves(self, edit table: Table<Card>, before: fn(Card, Card) -> Bool) -> Settled {
  earlier = copy table.rows
  listed = if self is :turn { table.size() } else { table.pending_count() }
  var ids = earlier.map(card => card.id)

  start = Clock.monotonic()
  result = if self is :turn { table.turn(before) } else { table.settle(before) }
  result.moves.rearrange(edit ids)
  places = List.filled_by(table.size(), position => result.moves.destination(position))
  insist(Clock.monotonic() - start < 4s, "a table is quick to {@name} and follow")

  insist(has_same_cards(table.rows, earlier), "{@name} keeps every row")
  insist(ids == table.rows.map(card => card.id), "a column follows its rows")
  insist(places.map(place => table.rows[place]) == earlier, "so do the positions")
  insist(result.moves.list.size == listed, "each pending or turned row has a move")
  insist(result.moves.list.all(move => places[move.from] == move.to), "the listed moves are true")
  for at in 1..listed {
    insist(result.moves.list[at - 1].from < result.moves.list[at].from, "they're in order")
  }

  result
}

// Checks the call with a coin toss and with this comparison. Returns what the latter costs.
fn Call.check(self, take table: Table<Card>, before: fn(Card, Card) -> Bool) -> ignorable Int {
  var tossed = copy table, expected = copy table.rows, rng = random.new(2)
  _ = @check_moves(edit tossed, (_, _) => rng.below(2) == 0)

  expected.sort_with(before)
  result = @check_moves(edit table, before)
  insist(table.rows == expected, "{@name} is a stable sort")
  result.comparisons
}

fn check_rows_in_order() {
  var table = tens()
  for (gap, most) in [(100, 20_000), (2, 999_999)] {
    for at in 0..table_size by gap { table.replace(at, table.rows[at]) }
    result = Call.settle.check_moves(edit table, by_key)
    insist(result.comparisons <= most, "rows that are still in order are cheap to settle")
    insist(result.moves.list.all(move => move.from == move.to), "no row has moved")
  }

  insist(Call.turn.check(table, highest_first) < table_size, "a turn compares just the neighbors")
}

fn check_pending_rows(edit rng: random.Rng) {
  few = edited(10, 0, edit rng)
  insist(Call.settle.check(few, by_key) < 300, "ten edits are cheap to settle")
  insist(Call.turn.check(few, highest_first) < 1_001_000, "they add little to a turn")

  many = edited(100_000, 100_000, edit rng)
  all = Table.new(List.filled_by(table_size, id => Card { key: rng.below(table_size), id }))
  for table in [many, all] {
    Call.settle.check(table, by_key)
    Call.turn.check(table, highest_first)
  }
}

// In a leaderboard, many players have the same score. The ids are their numbers.
fn check_tied_rows() {
  var board = Table.new(List.filled_by(table_size, id => Card { key: id / 3, id }))
  board.settle(by_key)
  insist(Call.turn.check(board, highest_first) < table_size, "ties cost a turn no more")

  board = Table.new(List.filled_by(table_size, id => Card { key: id % 100_000, id }))
  board.settle(by_key)  // The numbers rise already, so this is by score and then number.
  for id in 500_000..500_010 {
    position = board.rows.find_where(card => card.id == id) else panic("every player has a row")
    board.replace(position, Card { key: id - 450_000, id })
  }

  cost = Call.turn.check(board, (a, b) => (b.key, a.id) < (a.key, b.id))
  insist(cost < 1_001_000, "a turn of just the scores takes about a comparison a row")
}

// This would take minutes if a settling went over every row.
fn check_settling_speed(
  edit table: Table<Card>,
  before: fn(Card, Card) -> Bool,
  edit rng: random.Rng,
) {
  start = Clock.monotonic()
  for _ in 0..200_000 {
    at = rng.below(table_size - 2)
    table.replace(at, table.rows[at + 2])
    insist(table.settle(before).comparisons < 30, "one edit is cheap to settle")
  }

  insist(Clock.monotonic() - start < 5s, "a long table is quick to settle again")
  for at in 1..table_size {
    insist(not before(table.rows[at], table.rows[at - 1]), "it stays in order")
  }
}

// This would take minutes if an edit went over every row, or every pending one.
fn check_editing_speed(edit table: Table<Card>) {
  start = Clock.monotonic()
  for at in reverse 0..table_size {
    table.replace(at, table.rows[at])
    insist(table.pending_count() == table_size - at, "each replaced row is pending")
  }

  for id in 0..table_size {
    table.push(Card { key: 0, id })
    table.insert(table.size() - 3, Card { key: 0, id })
    table.remove(table.size() - 2)
  }

  insist(Clock.monotonic() - start < 5s, "a long table is quick to edit")
}

fn check_table_speed(edit rng: random.Rng) {
  var table = tens(), turned = tens()
  check_settling_speed(edit table, by_key, edit rng)
  check_editing_speed(edit table)
  turned.turn(highest_first)
  check_settling_speed(edit turned, highest_first, edit rng)
}

fn main() {
  var rng = random.new(1)
  check_shuffled(edit rng)
  check_shapes(edit rng)
  check_single_runs()
  check_repair(edit rng)

  check_rows_in_order()
  check_pending_rows(edit rng)
  check_tied_rows()
  check_table_speed(edit rng)
}
