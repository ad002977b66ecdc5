import nearsort { NoSuchPosition }
import random
import ./helpers {
  Card, Liar, ListSize, Refused, by_key, cards_of, counted, plainly_sorted, refusing,
}

test "edited, inserted and appended items go back in order" {
  var names: List<Text> = ["ant", "bee", "cat", "dog", "eel"]
  names[0] = "yak"
  names.insert(2, "fox")
  names.push("ape")
  nearsort.repair(edit names, [6, 0, 2, 0], (a, b) => a < b)
  expect names == ["ape", "bee", "cat", "dog", "eel", "fox", "yak"]
}

test "nothing is compared if nothing changed" {
  var keys = List.filled_by(each(0, 1, 5), at => at)
  expect nearsort.repair(edit keys, [], (a, b) => a < b) == 0
}

test "a position that isn't in the list is refused before anything moves" {
  position = each(-1, 3, Int.min_value(), Int.max_value())
  var keys = [9, 1, 2]
  expect nearsort.repair(edit keys, [0, position], (a, b) => a < b) fails NoSuchPosition(e)
    and e == NoSuchPosition { position, size: 3 }

  expect keys == [9, 1, 2]
}

expect "{NoSuchPosition { position: 4, size: 3 }}" == "there is no position 4 in a list of size 3"

test "every repair of a short list gives the plain stable sort, if the kept items are in order" {
  for size in 0..=5 {
    for original in helpers.all_lists(size, 3) {
      for mask in 0..1 << size {
        changed = original.map(card => card.id).filter(at => (mask >> at) & 1 == 1)
        var cards = copy original
        nearsort.repair(edit cards, changed, by_key)
        if original.filter(card => not changed.has(card.id)).is_sorted_by(card => card.key) {
          expect cards == plainly_sorted(original)
        } else {
          expect helpers.has_same_cards(cards, original)
        }
      }
    }
  }
}

// Returns a sorted list with some edits, and their positions, which may repeat.
fn edited(size: Int, edits: Int, ties: Int, seed: Int) -> (List<Card>, List<Int>) {
  var rng = random.new(seed), keys = List.filled_by(size, at => at / ties)
  changed = List.filled_by(if size == 0 { 0 } else { edits }, _ => rng.below(size))
  for at in changed { keys[at] = rng.below(size / ties + 3) - 1 }
  (cards_of(keys), changed)
}

test "a repair of a longer list gives the plain stable sort" (
  size: ListSize,
  edits: u8,
  seed: u32,
) {
  for ties in [1, 4, 100] {
    (original, changed) = edited(size, edits, ties, seed)
    var cards = copy original, calls = 0
    comparisons = nearsort.repair(edit cards, changed, (a, b) => counted(by_key(a, b), edit calls))

    expect cards == plainly_sorted(original)
    expect comparisons == calls
  }
}

test "k changes among n items cost at most k (log2 n + 3) comparisons" {
  edits = each(1, 2, 10, 100, 1000, 10_000)
  (original, changed) = edited(1 << 14, edits, 1, 5)
  var cards = copy original
  expect nearsort.repair(edit cards, changed, by_key) <= Set.of(changed).size * (14 + 3)
  expect cards == original.sorted_by(card => card.key)
}

test "an inconsistent comparison loses and repeats nothing" (size: ListSize, edits: u8, seed: u32) {
  (original, changed) = edited(size, edits, 1, seed)
  for liar in Liar.all {
    var cards = copy original, rng = random.new(seed), calls = 0
    comparisons =
      nearsort.repair(edit cards, changed, (a, b) => liar.answer(a, b, edit calls, edit rng))

    expect helpers.has_same_cards(cards, original)
    expect comparisons == calls
  }
}

test "a comparison that fails leaves the list as it was" {
  (original, changed) = edited(70, 8, 1, 6)
  var repaired = copy original
  for limit in 0..nearsort.repair(edit repaired, changed, by_key) {
    var cards = copy original, calls = 0
    expect nearsort.repair(
      edit cards,
      changed,
      (a, b) => refusing(limit, by_key(a, b), edit calls),
    ) fails Refused(e) and e.after == limit

    expect cards == original
  }
}

test "items that borrow can be sorted and repaired" {
  var words = "pear fig apple".words().list()
  nearsort.sort(edit words, (a, b) => a < b)
  words[0] = "quince"
  nearsort.repair(edit words, [0], (a, b) => a < b)
  expect words == ["fig", "pear", "quince"]
}

test "a slice is sorted and repaired by its own positions" {
  var keys = [9, 4, 2, 3, 0]
  nearsort.sort(edit keys[1..4], (a, b) => a < b)
  expect keys == [9, 2, 3, 4, 0]

  keys[1] = 8
  expect nearsort.repair(edit keys[1..4], [3], (a, b) => a < b) fails NoSuchPosition(e)
    and "{e}" == "there is no position 3 in a list of size 3"

  expect keys == [9, 8, 3, 4, 0]
  nearsort.repair(edit keys[1..4], [0], (a, b) => a < b)
  expect keys == [9, 3, 4, 8, 0]
}
