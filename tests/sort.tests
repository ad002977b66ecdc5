import nearsort
import random
import ./helpers {
  Card, Liar, ListSize, Refused, Shape, by_key, cards_of, counted, plainly_sorted, refusing, shaped,
}

test "it returns the sorted list and the comparisons spent" {
  result = nearsort.sorted<Text>(["ant", "bee", "cat", "dog"], (a, b) => a > b)
  expect result.items == ["dog", "cat", "bee", "ant"]
  expect result.comparisons == 3
}

test "every short list ends up as a plain stable sort leaves it" {
  for size in 0..=6 {
    for cards in helpers.all_lists(size, 4) {
      expect nearsort.sorted(cards, by_key).items == plainly_sorted(cards)
    }
  }
}

test "longer lists end up as a plain stable sort leaves them" (size: ListSize, seed: u32) {
  for shape in Shape.all {
    cards = shaped(shape, size, seed)
    expect nearsort.sorted(cards, by_key).items == plainly_sorted(cards)
  }
}

test "the comparisons that it reports are the calls that it made" (size: ListSize, seed: u32) {
  for shape in Shape.all {
    var calls = 0
    result = nearsort.sorted(shaped(shape, size, seed), (a, b) => counted(by_key(a, b), edit calls))

    expect result.comparisons == calls
  }
}

test "a sorted or strictly descending list costs one comparison for each neighboring pair" {
  size = each(0, 1, 2, 3, 31, 32, 33, 1000)
  rising = List.filled_by(size, at => at)
  for keys in [rising, rising.reversed(), rising.map(key => key / 3), rising.map(_ => 7)] {
    var cards = cards_of(keys), calls = 0, plain_calls = 0
    expect nearsort.sorted(cards, (a, b) => counted(by_key(a, b), edit calls)).comparisons == calls
    expect nearsort.sort_plain(edit cards, (a, b) => counted(by_key(a, b), edit plain_calls))
      == calls
    expect calls == max(size - 1, 0) and plain_calls == calls
  }
}

test "an inconsistent comparison loses and repeats nothing" (
  shape: Shape,
  size: ListSize,
  seed: u32,
) {
  cards = shaped(shape, size, seed)
  for liar in Liar.all {
    var rng = random.new(seed), calls = 0
    result = nearsort.sorted(cards, (a, b) => liar.answer(a, b, edit calls, edit rng))

    expect helpers.has_same_cards(result.items, cards)
    expect result.comparisons == calls
    expect calls <= 12 * size
  }
}

test "sort_plain gives the same list as sort, for as many comparisons" (size: ListSize, seed: u32) {
  for shape in Shape.all {
    var cards = shaped(shape, size, seed)
    expected = nearsort.sorted(cards, by_key)
    expect nearsort.sort_plain(edit cards, by_key) == expected.comparisons
    expect cards == expected.items
  }
}

test "an inconsistent comparison loses and repeats nothing in sort_plain" (
  shape: Shape,
  size: ListSize,
  seed: u32,
) {
  original = shaped(shape, size, seed)
  for liar in Liar.all {
    var cards = copy original, rng = random.new(seed), calls = 0
    comparisons = nearsort.sort_plain(edit cards, (a, b) => liar.answer(a, b, edit calls, edit rng))

    expect helpers.has_same_cards(cards, original)
    expect comparisons == calls
  }
}

// The comparison fails at every `step`th call, one sort for each.
fn expect_failures_harmless(original: [Card], step: Int) {
  for limit in 0..nearsort.sorted(copy original, by_key).comparisons by step {
    var cards = copy original, calls = 0
    expect nearsort.sort(
      edit cards,
      (a, b) => refusing(limit, by_key(a, b), edit calls),
    ) fails Refused(e) and e.after == limit

    expect cards == original
  }
}

test "a comparison that fails leaves the list as it was" {
  expect_failures_harmless(shaped(:shuffled, 70, 1), step: 1)
}

test "so does one that fails in a long list" {
  expect_failures_harmless(shaped(each(Shape.all), 600, 1), step: 97)
}

unique type Ticket { number: Int }

test "items that can't be copied can be sorted" {
  var tickets = [3, 1, 2].map(number => Ticket { number })
  nearsort.sort(edit tickets, (a, b) => a.number < b.number)
  expect tickets.map(ticket => ticket.number) == [1, 2, 3]
}

// Returns runs of the given sizes, each with random keys from the same range.
fn runs_of(sizes: [Int]) -> List<Card> {
  var rng = random.new(1)
  cards_of(sizes.flat_map(size => List.filled_by(size, _ => rng.below(1_000_000)).sorted()))
}

test "merges are balanced" {
  // Each merge begins with two leaps to find the overlap, of some 16 comparisons each on average.
  per_merge = 32

  // Finding the runs takes one pass, and 64 equal runs need six rounds of merges.
  equal = nearsort.sorted(runs_of(List.filled(64, 100)), by_key)
  expect equal.comparisons <= 6400 * 7 + 63 * per_merge

  // A long run is merged once, after the 32 short ones have had their five rounds.
  short = List.filled(32, 100)
  for sizes in [[3200] + short, short + [3200]] {
    expect nearsort.sorted(runs_of(sizes), by_key).comparisons
      <= 6400 * 2 + 3200 * 5 + 32 * per_merge
  }
}

test "merges that are put off in a long list are balanced too" {
  // Finding the runs takes one pass, and each doubling of their number takes one more. Cutting them
  // into cachefuls may add a fifth of a pass.
  (count, rounds) = each((16, 4), (128, 7))
  cards = runs_of(List.filled(count, 200_000 / count))
  expect nearsort.sorted(cards, by_key).comparisons <= cards.size * (1 + rounds) + cards.size / 5
}

test "a long run is merged once, even if the merges of the short ones are put off" {
  short = List.filled(16, 5000)
  cards = runs_of(each([80_000] + short, short + [80_000]))
  expect nearsort.sorted(cards, by_key).comparisons <= cards.size * 2 + 80_000 * 4 + cards.size / 5
}

test "a merge leaps over a long stretch from either run" {
  // Two runs alternate, in streaks of 500 keys from one and a few or many from the other.
  period = 500 + each(1, 500)
  keys = List.filled_by(period * 10, at => at)
  (a, b) = (keys.filter(key => key % period < 500), keys.filter(key => key % period >= 500))
  for list in [a + b, b + a] {
    result = nearsort.sorted(list, (x, y) => x < y)
    expect result.items == keys
    expect result.comparisons <= keys.size + 500
  }
}

test "a merge still leaps when short streaks give way to long ones" {
  // The runs alternate in the middle of the keys, and have streaks of 1,000 on either side.
  keys = List.filled_by(21_000, at => at)
  in_first =
    keys.map(key => if 10_000 <= key < 11_000 { key % 2 == 0 } else { key / 1000 % 2 == 0 })
  result = nearsort.sorted(
    keys.filter(key => in_first[key]) + keys.filter(key => not in_first[key]),
    (x, y) => x < y,
  )
  expect result.items == keys
  expect result.comparisons <= keys.size + 1000 + 1000
}

test "a few edited rows cost little more than checking the order" {
  var keys = List.filled_by(20_000, at => at), rng = random.new(2)
  for _ in 0..10 { keys[rng.below(keys.size)] = rng.below(keys.size) }
  result = nearsort.sorted(keys, (a, b) => a < b)
  expect result.items == keys.sorted()
  expect result.comparisons <= 21_000
}

test "a list whose items are all close to their places costs a few comparisons for each" {
  expect nearsort.sorted(shaped(:jittered, 10_000, 3), by_key).comparisons <= 25_000
}

test "items that stray a few dozen places cost fewer comparisons than shuffled ones" {
  var rng = random.new(5)
  keys = List.filled_by(10_000, at => at + rng.below(40))
  result = nearsort.sorted(keys, (a, b) => a < b)
  expect result.items == keys.sorted()
  expect result.comparisons <= 70_000
}

test "a list that falls with ties costs a few comparisons for each item" {
  expect nearsort.sorted(shaped(:falling_with_ties, 10_000, 1), by_key).comparisons <= 50_000
}

test "a shuffled list of hundreds or more costs less than n log2 n comparisons" {
  bits = each(8..=13)
  expect nearsort.sorted(shaped(:shuffled, 1 << bits, 4), by_key).comparisons <= bits << bits
}
