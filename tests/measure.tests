import nearsort { Disorder, Runs }
import random
import ./helpers { Card, Liar, ListSize, Shape, by_key, counted, plainly_sorted, shaped }

fn measured(keys: [Int]) -> (Int, Int, Int, Int) {
  disorder = nearsort.measure(keys, (a, b) => a < b)
  (disorder.runs.rising, disorder.runs.falling, disorder.inversions, disorder.farthest_move)
}

// The rising runs, the falling runs, the inversions and the farthest move.
test measured {
  []                 => (0, 0, 0, 0)
  [5]                => (1, 0, 0, 0)
  [5, 5, 5]          => (1, 0, 0, 0)
  [4, 3, 2, 1]       => (0, 1, 6, 3)
  [2, 3, 4, 1]       => (2, 0, 3, 3)
  [3, 2, 2, 1]       => (0, 2, 5, 3)
  [1, 2, 9, 5, 4, 6] => (2, 1, 4, 3)
}

// Walks along the list, and starts a new run at each card that doesn't fit the current one.
fn plain_runs(cards: [Card]) -> Runs {
  var found = List<List<Int>>()
  for card in cards {
    if edit found.last() is some(run) and is_run(run + [card.key]) {
      run.push(card.key)
    } else {
      found.push([card.key])
    }
  }

  rising = found.count(run => run.is_sorted())
  Runs { rising, falling: found.size - rising }
}

fn is_run(keys: [Int]) -> Bool {
  keys.is_sorted() or every at in 1..keys.size { keys[at] < keys[at - 1] }
}

fn plain_disorder(cards: [Card]) -> Disorder {
  var inversions = 0, farthest_move = 0
  for at, card in cards {
    inversions += cards[..at].count(earlier => earlier.key > card.key)
  }

  for at, card in plainly_sorted(cards) { farthest_move = max(farthest_move, (at - card.id).abs()) }
  Disorder { runs: plain_runs(cards), inversions, farthest_move }
}

test "the measures of every short list are those that plain counting gives" {
  for size in 0..=6 {
    for cards in helpers.all_lists(size, 4) {
      expect nearsort.measure(cards, by_key) == plain_disorder(cards)
    }
  }
}

test "so are the measures of longer lists" (shape: Shape, size: ListSize, seed: u32) {
  cards = shaped(shape, size, seed)
  expect nearsort.measure(cards, by_key) == plain_disorder(cards)
}

test "counting runs compares each neighboring pair once" (shape: Shape, size: ListSize, seed: u32) {
  var calls = 0
  _ = nearsort.count_runs(shaped(shape, size, seed), (a, b) => counted(by_key(a, b), edit calls))

  expect calls == max(size - 1, 0)
}

test "an inconsistent comparison gives measures that some list could have" (
  liar: Liar,
  size: ListSize,
  seed: u32,
) {
  expect_possible_measures(liar, :shuffled, size, seed)
}

test "so it does in a list that's long enough for merges to be put off" {
  set_time_limit(120s)
  for liar in Liar.all {
    for shape in [Shape.shuffled, Shape.long_runs] {
      expect_possible_measures(liar, shape, 70_000, 1)
    }
  }
}

fn expect_possible_measures(liar: Liar, shape: Shape, size: Int, seed: Int) {
  var rng = random.new(seed), calls = 0
  disorder =
    nearsort.measure(shaped(shape, size, seed), (a, b) => liar.answer(a, b, edit calls, edit rng))

  expect min(size, 1) <= disorder.runs.total() <= size.ceil_div(2)
  expect 0 <= disorder.farthest_move <= max(size - 1, 0)
  expect disorder.farthest_move <= disorder.inversions <= size * (size - 1) / 2
}
