// Runs each call on lists of two million items, and tables of one million, which is too many for
// the ordinary tests.
import nearsort { Table }
import random

const size = 2_000_000

data Card { key: Int, id: Int }

fn by_key(a: Card, b: Card) -> Bool { a.key < b.key }

fn insist(holds: Bool, what: Str) {
  if not holds { panic("not so: {what}") }
}

// Counts the pairs that are out of order with a Fenwick tree, given the cards in their stable
// order.
fn plain_inversions(in_order: [Card]) -> Int {
  var seen = List.filled(in_order.size + 1, 0), inversions = 0
  for done, card in in_order {
    var smaller = 0, node = card.id
    while node > 0 {
      smaller += seen[node]
      node -= node & -node
    }

    inversions += done - smaller
    node = card.id + 1
    while node < seen.size {
      seen[node] += 1
      node += node & -node
    }
  }

  inversions
}

// Each card's id must be its position.
fn check_sorts(cards: [Card]) {
  expected = cards.sorted_by(card => card.key)
  var plain = copy cards, calls = 0
  comparisons = nearsort.sort_plain(edit plain, (a, b) => {
    calls += 1
    by_key(a, b)
  })

  insist(plain == expected, "sort_plain is a stable sort")
  insist(comparisons == calls, "the comparisons are the calls")

  result = nearsort.sorted(cards, by_key)
  insist(result.items == expected, "sorted is a stable sort")
  insist(result.comparisons == comparisons, "both sorts make as many comparisons")

  var farthest_move = 0
  for at, card in expected { farthest_move = max(farthest_move, (at - card.id).abs()) }
  disorder = nearsort.measure(cards, by_key)
  insist(disorder.runs == nearsort.count_runs(cards, by_key), "measure counts the runs")
  insist(disorder.inversions == plain_inversions(expected), "measure counts the inversions")
  insist(disorder.farthest_move == farthest_move, "measure finds the farthest move")
}

// The comparison is wrong once in `one_in` calls, so 2 is a coin toss. One that's seldom wrong gets
// as far as the long merges.
fn check_misled_measure(cards: [Card], one_in: Int, edit rng: random.Rng) {
  disorder = nearsort.measure(cards, (a, b) => by_key(a, b) != (rng.below(one_in) == 0))
  insist(1 <= disorder.runs.total() <= size / 2, "some list has so many runs")
  insist(0 <= disorder.farthest_move < size, "the farthest move is within the list")
  insist(
    disorder.farthest_move <= disorder.inversions <= size * (size - 1) / 2,
    "some list has so many inversions",
  )
}

type Shape =
  | nudged
  | appended
  | prepended
  | near
  | far
  | batches
  | uneven_batches
  | patchy
  | falling

fn key_for(shape: Shape, at: Int, edit rng: random.Rng) -> Int {
  match shape {
    :nudged => if rng.below(100) == 0 { at + rng.below(17) } else { at + 8 }
    :appended => if at < size - size / 100 { at } else { rng.below(size) }
    :prepended => if at >= size / 100 { at } else { rng.below(size) }
    :near => at + rng.below(11)
    :far => at + rng.below(100_000)
    :batches => at % (size / 16) * 16 + rng.below(16)
    :uneven_batches => (at - at.isqrt() / 9 * 9 * (at.isqrt() / 9 * 9)) * 50 + rng.below(50)
    :patchy => if at / 70_000 % 3 == 1 { rng.below(size) } else { at }
    :falling => size - at + rng.below(3)
  }
}

const table_size = 1_000_000

// A settled table whose keys are 0, 10, 20 and so on.
fn tens() -> Table<Card> {
  var table = Table.new(List.filled_by(table_size, id => Card { key: 10 * id, id }))
  insist(table.settle(by_key).comparisons == table_size - 1, "a sorted table is only scanned")
  table
}

fn check_table_counts(edit rng: random.Rng) {
  var table = tens()
  for (gap, most) in [(100, 20_000), (2, 999_999)] {
    for at in 0..table_size by gap { table.replace(at, table.rows[at]) }
    result = table.settle(by_key)
    insist(result.comparisons <= most, "rows that are still in order are cheap to settle")
    insist(result.moves.list.size == table_size / gap, "each pending row has a move")
    insist(result.moves.list.all(move => move.from == move.to), "no row has moved")
  }

  for id in 0..10 {
    table.replace(rng.below(table_size), Card { key: rng.below(10 * table_size), id })
  }

  expected = table.rows.sorted_by(card => card.key)
  insist(table.settle(by_key).comparisons < 300, "ten edits are cheap to settle")
  insist(table.rows == expected, "ten edits settle as a stable sort")
}

fn check_many_edits(is_consistent: Bool, edit rng: random.Rng) {
  var table = tens()
  start = Clock.monotonic()
  for _ in 0..100_000 {
    id = rng.below(table_size)
    table.replace(id, Card { key: rng.below(10 * table_size), id })
  }

  for _ in 0..100_000 {
    table.push(Card { key: rng.below(10 * table_size), id: table.size() })
  }

  unsettled = copy table.rows
  moves = table.settle((a, b) => if is_consistent { by_key(a, b) } else { rng.below(2) == 0 }).moves
  var ids = unsettled.map(card => card.id)
  moves.rearrange(edit ids)
  places = List.filled_by(table.size(), position => moves.destination(position))
  insist(Clock.monotonic() - start < 5s, "many edits are quick to make, settle and follow")

  insist(table.rows.sorted_by(card => card.id) == unsettled, "settling keeps every row")
  insist(ids == table.rows.map(card => card.id), "a column follows its rows")
  insist(places.map(place => table.rows[place]) == unsettled, "so do the positions")
  if is_consistent {
    insist(table.rows == unsettled.sorted_by(card => card.key), "settling is a stable sort")
  }
}

// This would take minutes if an edit went over every row or every pending one, or a settling did.
fn check_table_speed(edit rng: random.Rng) {
  var table = tens()
  start = Clock.monotonic()
  for _ in 0..200_000 {
    at = rng.below(table_size - 2)
    table.replace(at, table.rows[at + 2])
    table.settle(by_key)
  }

  for at in reverse 0..table_size {
    table.replace(at, table.rows[at])
    insist(table.pending_count() == table_size - at, "each replaced row is pending")
  }

  for id in 0..table_size {
    table.push(Card { key: 0, id })
    table.insert(table.size() - 3, Card { key: 0, id })
    table.remove(table.size() - 2)
  }

  insist(Clock.monotonic() - start < 10s, "small changes to a long table are quick")
}

fn highest_first(a: Card, b: Card) -> Bool { a.key > b.key }

// Returns the comparisons spent. Each card's id must be its position.
fn check_turn(edit table: Table<Card>, before: fn(Card, Card) -> Bool) -> Int {
  unturned = copy table.rows
  var ids = unturned.map(card => card.id)
  start = Clock.monotonic()
  result = table.turn(before)
  result.moves.rearrange(edit ids)
  insist(Clock.monotonic() - start < 5s, "a table is quick to turn and follow")

  insist(table.rows.sorted_by(card => card.id) == unturned, "turning keeps every row")
  insist(ids == table.rows.map(card => card.id), "a column follows its turned rows")
  insist(result.moves.list.map(move => table.rows[move.to]) == unturned, "every row has its move")
  result.comparisons
}

fn check_turns(edit rng: random.Rng) {
  for (edits, most) in [(0, 999_999), (10, 1_000_999)] {
    var table = tens()
    for tenth in 0..edits {
      id = rng.below(table_size)
      table.replace(id, Card { key: tenth * table_size + 10 * rng.below(table_size / 10) + 5, id })
    }

    var tossed = copy table
    _ = check_turn(edit tossed, (_, _) => rng.below(2) == 0)

    expected = table.rows.sorted_by(card => -card.key)
    insist(check_turn(edit table, highest_first) <= most, "a turn takes about a comparison a row")
    insist(table.rows == expected, "the turned rows are highest first")
  }

  // A leaderboard, where many players have the same score.
  players = List.filled_by(table_size, id => Card { key: id / 3, id })
  var board = Table.new(players)
  board.settle(by_key)
  insist(check_turn(edit board, highest_first) < table_size, "ties cost a turn no more")
  insist(board.rows == players.sorted_by(card => -card.key), "a turn leaves ties as they stood")

  shuffled = List.filled_by(table_size, id => Card { key: rng.below(table_size), id })
  var unsettled = Table.new(shuffled), tossed = Table.new(shuffled)
  _ = check_turn(edit unsettled, highest_first)
  insist(unsettled.rows == shuffled.sorted_by(card => -card.key), "a new table can be turned")
  _ = check_turn(edit tossed, (_, _) => rng.below(2) == 0)
}

// The turn reverses the scores, and leaves the players' numbers rising within each.
fn check_turn_of_first_key() {
  var board = Table.new(List.filled_by(table_size, id => Card { key: id % 100_000, id }))
  board.settle(by_key)  // The numbers rise already, so this is by score and then number.
  for id in 500_000..500_010 {
    position = board.rows.find_where(card => card.id == id) else panic("every player has a row")
    board.replace(position, Card { key: id - 450_000, id })
  }

  expected = board.rows.sorted_by(card => (-card.key, card.id))
  result = board.turn((a, b) => (b.key, a.id) < (a.key, b.id))
  insist(board.rows == expected, "a turn of the first key is a stable sort")
  insist(result.comparisons < 1_001_000, "it takes about a comparison a row")
}

// This would take minutes if settling a turned table went over every row.
fn check_turned_speed(edit rng: random.Rng) {
  var table = tens()
  table.turn(highest_first)
  start = Clock.monotonic()
  for _ in 0..200_000 {
    at = rng.below(table_size - 2)
    table.replace(at, table.rows[at + 2])
    insist(table.settle(highest_first).comparisons < 30, "a turned table is cheap to settle")
  }

  insist(Clock.monotonic() - start < 10s, "small changes to a turned table are quick")
  insist(table.rows.is_sorted_by(card => -card.key), "it stays highest first")
}

fn main() {
  var rng = random.new(1)
  shuffled = List.filled_by(size, id => Card { key: rng.below(size / 4), id })
  check_sorts(shuffled)
  check_sorts(shuffled.map(card => Card { ..card, key: card.key % 5 }))
  for one_in in [2, 1000, 100_000] { check_misled_measure(shuffled, one_in, edit rng) }
  for shape in Shape.all {
    shaped = List.filled_by(size, id => Card { key: key_for(shape, id, edit rng), id })
    for one_in in [1000, 100_000] { check_misled_measure(shaped, one_in, edit rng) }
    for ties in [1, 100] {
      check_sorts(List.filled_by(size, id => Card { key: key_for(shape, id, edit rng) / ties, id }))
    }
  }

  var cards = List.filled_by(size, id => Card { key: id / 3, id })
  insist(nearsort.sort(edit cards, by_key) == size - 1, "a sorted list is only scanned")

  changed = List.filled_by(20_000, _ => rng.below(size))
  for at in changed { cards[at].key = rng.below(size / 3) }
  check_sorts(cards)
  expected = cards.sorted_by(card => card.key)
  nearsort.repair(edit cards, changed, by_key)
  insist(cards == expected, "a repair is a stable sort")

  disorder = nearsort.measure(List.filled_by(size, id => Card { key: -id, id }), by_key)
  insist(disorder.inversions == size * (size - 1) / 2, "every pair of a reversed list is counted")
  insist(disorder.farthest_move == size - 1, "its first item goes to the end")

  tossed = nearsort.sorted(shuffled, (_, _) => rng.below(2) == 0).items
  insist(tossed.sorted_by(card => card.id) == shuffled, "a random comparison keeps every item")

  // One that's seldom wrong gets as far as the long merges.
  var misled = copy shuffled
  nearsort.sort_plain(edit misled, (a, b) => by_key(a, b) != (rng.below(1000) == 0))
  nearsort.repair(edit misled, changed, (_, _) => rng.below(2) == 0)
  insist(misled.sorted_by(card => card.id) == shuffled, "so do sort_plain and repair")

  check_table_counts(edit rng)
  for is_consistent in [true, false] { check_many_edits(is_consistent, edit rng) }
  check_table_speed(edit rng)
  check_turns(edit rng)
  check_turn_of_first_key()
  check_turned_speed(edit rng)
}
