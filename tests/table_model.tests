// Makes the same edits in a table and in a plain list with a flag for each row.
import nearsort { Move, Moves, Table }
import random
import ./helpers {
  Card, Liar, ListSize, Refused, Shape, by_key, counted, plainly_sorted, refusing, scaled, shaped,
}

type Edit = replace | annotate | insert | push | remove

// Each card has an id of its own, so the model can find where it went.
data Model { cards: List<Card>, pending: List<Bool>, next_id: Int }

fn Model.new(cards: [Card]) -> Model {
  Model { cards, pending: List.filled(cards.size, true), next_id: cards.size }
}

fn Model.make(edit self, change: Edit, edit table: Table<Card>, edit rng: random.Rng) {
  size = @cards.size
  var card = Card { key: rng.below(size + 2) - 1, id: @next_id }
  @next_id += 1
  if change is :insert | :push {
    position = if change is :push { size } else { rng.below(size + 1) }
    if change is :push { table.push(card) } else { table.insert(position, card) }
    @cards.insert(position, card)
    @pending.insert(position, true)
  } else if size > 0 {
    position = rng.below(size)
    if change is :remove {
      expect table.remove(position) == @cards.remove(position)
      @pending.remove(position)
    } else {
      if change is :annotate { card.key = @cards[position].key }
      table.replace(position, card)
      (@cards[position], @pending[position]) = (card, true)
    }
  }

  @expect_same(table)
}

fn Model.expect_same(self, table: Table<Card>) {
  expect table.rows == @cards and table.size() == @cards.size
  expect table.pending_count() == @pending.count(is_pending => is_pending)
}

// Checks the count and the moves, which must be true whatever the comparison says.
fn Model.settle(edit self, edit table: Table<Card>, before: fn(Card, Card) -> Bool) {
  var calls = 0
  result = table.settle((a, b) => counted(before(a, b), edit calls))

  expect result.comparisons == calls
  @follow(result.moves, table)
}

// A turn's moves list every row, as if all were pending.
fn Model.turn(edit self, edit table: Table<Card>, before: fn(Card, Card) -> Bool) {
  var calls = 0
  result = table.turn((a, b) => counted(before(a, b), edit calls))

  expect result.comparisons == calls
  if not @pending.has(true) { expect calls <= max(@cards.size - 1, 0) }
  @pending.fill(true)
  @follow(result.moves, table)
}

fn Model.follow(edit self, moves: Moves, table: Table<Card>) {
  expect helpers.has_same_cards(table.rows, @cards)
  @expect_moves(moves, table.rows)
  @cards = table.rows
  @pending.fill(false)
  @expect_same(table)
}

fn Model.expect_moves(self, moves: Moves, settled: [Card]) {
  var places = List.filled(@next_id, -1), listed = List<Move>(), others = List<Int>()
  for place, card in settled { places[card.id] = place }
  for from, card in @cards {
    to = places[card.id]
    expect moves.destination(from) == to
    if @pending[from] { listed.push(Move { from, to }) } else { others.push(to) }
  }

  expect moves.list == listed and others.is_sorted()

  var column = copy @cards
  moves.rearrange(edit column)
  expect column == settled
}

test "whatever the edits, settling gives the plain stable sort and true moves" (
  shape: Shape,
  size: ListSize,
  rounds: List<List<Edit>>,
  seed: u32,
) {
  for cards in [shaped(shape, size, seed), shaped(shape, size % 5, seed)] {
    var table = Table.new(cards), model = Model.new(cards), rng = random.new(seed)
    for edits in rounds {
      for change in edits { model.make(change, edit table, edit rng) }
      expected = plainly_sorted(model.cards)
      model.settle(edit table, by_key)
      expect table.rows == expected
    }
  }
}

test "an inconsistent comparison loses no row, and the moves are still true" (
  size: ListSize,
  edits: u8,
  seed: u32,
) {
  cards = shaped(:few_edits, size, seed)
  for liar in Liar.all {
    var table = Table.new(cards), model = Model.new(cards), rng = random.new(seed), calls = 0
    for count in [0, Int(edits), 3] {
      for _ in 0..count {
        model.make(Edit.all[rng.below(Edit.all.size)], edit table, edit rng)
      }

      model.settle(edit table, (a, b) => liar.answer(a, b, edit calls, edit rng))
    }
  }
}

data Round { edits: List<Edit>, turns: Bool }

test "whatever the edits and turns, each settling gives the plain stable sort and true moves" (
  shape: Shape,
  size: ListSize,
  rounds: List<Round>,
  seed: u32,
) {
  for cards in [shaped(shape, size, seed), shaped(shape, size % 5, seed)] {
    var table = Table.new(cards), model = Model.new(cards), rng = random.new(seed), sign = 1
    for round in rounds {
      for change in round.edits { model.make(change, edit table, edit rng) }
      if round.turns { sign = -sign }
      expected = scaled(plainly_sorted(scaled(model.cards, sign)), sign)
      if round.turns {
        model.turn(edit table, (a, b) => sign * a.key < sign * b.key)
      } else {
        model.settle(edit table, (a, b) => sign * a.key < sign * b.key)
      }

      expect table.rows == expected
    }
  }
}

// How many of a table's three keys a turn reverses.
type Leading = Int where 0 <= it <= 3

// Splits a card's key into three, each of which rises or falls as its sign says.
fn keys_of(card: Card, signs: [Int]) -> (Int, Int, Int) {
  (signs[0] * (card.key / 12), signs[1] * (card.key / 2 % 6), signs[2] * (card.key % 2))
}

test "however many leading keys each turn reverses, it gives the stable sort and true moves" (
  shape: Shape,
  size: ListSize,
  rounds: List<(List<Edit>, Leading?)>,
  seed: u32,
) {
  for cards in [shaped(shape, size, seed), shaped(shape, size % 8, seed)] {
    var table = Table.new(cards), model = Model.new(cards), rng = random.new(seed)
    var signs = [1, 1, 1]
    for (edits, leading) in rounds {
      for change in edits { model.make(change, edit table, edit rng) }
      for edit sign in signs[..leading else 0] { sign = -sign }
      expected = model.cards.sorted_by(card => keys_of(card, signs))
      if leading is none {
        model.settle(edit table, (a, b) => keys_of(a, signs) < keys_of(b, signs))
      } else {
        model.turn(edit table, (a, b) => keys_of(a, signs) < keys_of(b, signs))
      }

      expect table.rows == expected
    }
  }
}

test "a turn by an inconsistent comparison loses no row, and the moves are still true" (
  size: ListSize,
  edits: u8,
  seed: u32,
) {
  cards = shaped(:few_edits, size, seed)
  for liar in Liar.all {
    var table = Table.new(cards), model = Model.new(cards), rng = random.new(seed), calls = 0
    for count in [0, Int(edits), 0, 3] {
      for _ in 0..count {
        model.make(Edit.all[rng.below(Edit.all.size)], edit table, edit rng)
      }

      model.turn(edit table, (a, b) => liar.answer(a, b, edit calls, edit rng))
    }
  }
}

test "whenever the comparison fails, the table is as it was" {
  cards = shaped(:shuffled, 70, 1)
  var table = Table.new(cards), model = Model.new(cards), rng = random.new(2)
  for count in [0, 8, 40] {
    for _ in 0..count {
      model.make(Edit.all[rng.below(Edit.all.size)], edit table, edit rng)
    }

    var trial = copy table
    for limit in 0..trial.settle(by_key).comparisons {
      var calls = 0
      expect table.settle((a, b) => refusing(limit, by_key(a, b), edit calls)) fails Refused(e)
        and e.after == limit

      model.expect_same(table)
    }

    model.settle(edit table, by_key)
    expect table.rows == trial.rows
  }
}

test "whenever a turn's comparison fails, the table is as it was" {
  cards = shaped(:shuffled, 70, 1)
  var table = Table.new(cards), model = Model.new(cards), rng = random.new(2)
  for count in [0, 0, 8, 40] {
    for _ in 0..count {
      model.make(Edit.all[rng.below(Edit.all.size)], edit table, edit rng)
    }

    var trial = copy table
    for limit in 0..trial.turn((a, b) => by_key(b, a)).comparisons {
      var calls = 0
      expect table.turn((a, b) => refusing(limit, by_key(b, a), edit calls)) fails Refused(e)
        and e.after == limit

      model.expect_same(table)
    }

    expected = plainly_sorted(model.cards)
    model.settle(edit table, by_key)
    expect table.rows == expected
  }
}
