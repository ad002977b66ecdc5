// The public calls only put merges off in lists of many thousands. These tests do so in short ones.
import random
import /tests/helpers { Card, Liar, Shape, by_key, counted, plain_inversions, shaped }

type LongerSize = Int where 0 <= it <= 1500

fn sort_tuned(edit cards: [Card], seed: Int, before: fn(Card, Card) -> Bool) -> Tally {
  var rng = random.new(seed), tally = Tally {}
  tuning = Tuning {
    longest_pair: rng.below(200),
    most_runs: rng.below(20),
    cacheful: rng.below(300),
  }

  first = first_run(cards, edit tally.comparisons, before)
  sort(edit cards, first, edit tally, _ => {}, before, tuning)
  tally
}

test "any tuning gives the stable sort, and exact counts" (size: LongerSize, seed: u32) {
  original = shaped(each(Shape.all), size, seed)
  var cards = copy original, calls = 0
  tally = sort_tuned(edit cards, seed, (a, b) => counted(by_key(a, b), edit calls))

  expect cards == original.sorted_by(card => card.key)
  expect tally
    == Tally { comparisons: calls, inversions: plain_inversions(original.map(card => card.key)) }
}

test "with any tuning, an inconsistent comparison loses nothing" (
  shape: Shape,
  size: LongerSize,
  seed: u32,
) {
  liar = each(Liar.all)
  original = shaped(shape, size, seed)
  var cards = copy original, rng = random.new(seed), calls = 0
  tally = sort_tuned(edit cards, seed, (a, b) => liar.answer(a, b, edit calls, edit rng))

  expect helpers.has_same_cards(cards, original)
  expect tally
    == Tally { comparisons: calls, inversions: plain_inversions(cards.map(card => card.id)) }
}
