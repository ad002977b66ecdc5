// Makes the same edits in a table and in a plain list with a flag for each row.
import nearsort { Move, Moves, Settled, Table }
import random
import ./helpers {
  Card, Liar, ListSize, Refused, Shape, by_key, counted, plainly_sorted, refusing, shaped,
}

type Edit = replace | annotate | insert | push | remove

// Each card has an id of its own, so the model can find where it went.
data Model { cards: List<Card>, pending: List<Bool>, next_id: Int }

fn Model.new(cards: [Card]) -> Model {
  Model { cards, pending: List.filled(cards.size, true), next_id: cards.size }
}

fn Model.make(edit self, change: Edit, edit table: Table<Card>, edit rng: random.Rng) {
  size = @cards.size
  var card = Card { key: rng.below(size + 2) - 1, id: @next_id }
  @next_id += 1
  if change is :insert | :push {
    position = if change is :push { size } else { rng.below(size + 1) }
    if change is :push { table.push(card) } else { table.insert(position, card) }
    @cards.insert(position, card)
    @pending.insert(position, true)
  } else if size > 0 {
    position = rng.below(size)
    if change is :remove {
      expect table.remove(position) == @cards.remove(position)
      @pending.remove(position)
    } else {
      if change is :annotate { card.key = @cards[position].key }
      table.replace(position, card)
      (@cards[position], @pending[position]) = (card, true)
    }
  }

  @expect_same(table)
}

fn Model.make_random(edit self, count: Int, edit table: Table<Card>, edit rng: random.Rng) {
  for _ in 0..count {
    @make(Edit.all[rng.below(Edit.all.size)], edit table, edit rng)
  }
}

fn Model.expect_same(self, table: Table<Card>) {
  expect table.rows == @cards and table.size() == @cards.size
  expect table.pending_count() == @pending.count(is_pending => is_pending)
}

type Call = settle | turn

fn Call.make<E>(self, edit table: Table<Card>, before: fn(Card, Card) -> Bool fails E) -> Settled
    fails E {
  match self {
    :settle => table.settle(before)
    :turn => table.turn(before)
  }
}

// Checks the count and the moves, which must be true whatever the comparison says.
fn Model.reorder(edit self, call: Call, edit table: Table<Card>, before: fn(Card, Card) -> Bool) {
  var calls = 0
  result = call.make(edit table, (a, b) => counted(before(a, b), edit calls))
  expect result.comparisons == calls
  if call is :turn {
    if not @pending.has(true) { expect calls <= max(@cards.size - 1, 0) }
    @pending.fill(true)  // A turn's moves list every row, as if all were pending.
  }

  @follow(result.moves, table)
}

fn Model.follow(edit self, moves: Moves, table: Table<Card>) {
  expect helpers.has_same_cards(table.rows, @cards)
  @expect_moves(moves, table.rows)
  @cards = table.rows
  @pending.fill(false)
  @expect_same(table)
}

fn Model.expect_moves(self, moves: Moves, settled: [Card]) {
  var places = List.filled(@next_id, -1), listed = List<Move>(), others = List<Int>()
  for place, card in settled { places[card.id] = place }
  for from, card in @cards {
    to = places[card.id]
    expect moves.destination(from) == to
    if @pending[from] { listed.push(Move { from, to }) } else { others.push(to) }
  }

  expect moves.list == listed and others.is_sorted()

  var column = copy @cards
  moves.rearrange(edit column)
  expect column == settled
}

// Splits a card's key into three, each of which rises or falls as its sign says. They're weighted
// so that each only breaks the ties of those ahead of it.
fn signed_key(card: Card, signs: [Int]) -> Int {
  100 * signs[0] * (card.key / 12) + 3 * signs[1] * (card.key / 2 % 6) + signs[2] * (card.key % 2)
}

// How many of those three keys a turn reverses.
type Leading = Int where 0 <= it <= 3

// Some edits, and then a turn, or a settling if there's none.
data Round { edits: List<Edit>, turn: Leading? }

fn expect_stable_sorts(cards: [Card], rounds: [Round], seed: Int) {
  var table = Table.new(copy cards), model = Model.new(cards), rng = random.new(seed)
  var signs = [1, 1, 1]
  for round in rounds {
    for change in round.edits { model.make(change, edit table, edit rng) }
    for edit sign in signs[..round.turn else 0] { sign = -sign }
    expected =
      plainly_sorted(model.cards.map(card => Card { ..card, key: signed_key(card, signs) }))
    call: Call = if round.turn is none { :settle } else { :turn }
    model.reorder(call, edit table, (a, b) => signed_key(a, signs) < signed_key(b, signs))
    expect table.rows.map(card => card.id) == expected.map(card => card.id)
  }
}

test "whatever the edits, each settling or turn gives the plain stable sort and true moves" (
  shape: Shape,
  size: ListSize,
  rounds: List<Round>,
  seed: u32,
) {
  // Most tables are never turned, or only by all their keys, but few drawn ones would be.
  unturned = rounds.map(round => Round { ..round, turn: none })
  opposite = rounds.map(round => Round { ..round, turn: if round.turn is none { none } else { 3 } })
  for life in [rounds, unturned, opposite] {
    for rows in [size, size % 5, size % 8] {
      expect_stable_sorts(shaped(shape, rows, seed), life, seed)
    }
  }
}

test "an inconsistent comparison loses no row, and the moves are still true" (
  size: ListSize,
  edits: u8,
  seed: u32,
) {
  cards = shaped(:few_edits, size, seed)
  for call in Call.all {
    for liar in Liar.all {
      var table = Table.new(cards), model = Model.new(cards), rng = random.new(seed), calls = 0
      for count in [0, Int(edits), 0, 3] {
        model.make_random(count, edit table, edit rng)
        model.reorder(call, edit table, (a, b) => liar.answer(a, b, edit calls, edit rng))
      }
    }
  }
}

test "whenever the comparison fails, the table is as it was, in its old order" {
  (call, sign) = each((Call.settle, 1), (Call.turn, -1))
  cards = shaped(:shuffled, 70, 1)
  var table = Table.new(cards), model = Model.new(cards), rng = random.new(2)
  for count in [0, 0, 8, 40] {
    model.make_random(count, edit table, edit rng)
    var trial = copy table
    for limit in 0..call.make(edit trial, (a, b) => sign * a.key < sign * b.key).comparisons {
      var calls = 0
      expect call.make(
        edit table,
        (a, b) => refusing(limit, sign * a.key < sign * b.key, edit calls),
      ) fails Refused(e) and e.after == limit

      model.expect_same(table)
    }

    expected = plainly_sorted(model.cards)
    model.reorder(:settle, edit table, by_key)
    expect table.rows == expected
  }
}
