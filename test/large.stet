// Runs each call on lists of two million items, which is too many for the ordinary tests.
import nearsort
import random

const size = 2_000_000

data Card { key: Int, id: Int }

fn by_key(a: Card, b: Card) -> Bool { a.key < b.key }

fn insist(holds: Bool, what: Str) {
  if not holds { panic("not so: {what}") }
}

fn check_sorts(cards: [Card]) {
  expected = cards.sorted_by(card => card.key)
  var plain = copy cards
  nearsort.sort_plain(edit plain, by_key)
  insist(plain == expected, "sort_plain is a stable sort")
  insist(nearsort.sorted(cards, by_key).items == expected, "sorted is a stable sort")
}

fn main() {
  var rng = random.new(1)
  shuffled = List.filled_by(size, id => Card { key: rng.below(size / 4), id })
  check_sorts(shuffled)

  var cards = List.filled_by(size, id => Card { key: id / 3, id })
  insist(nearsort.sort(edit cards, by_key) == size - 1, "a sorted list is only scanned")

  changed = List.filled_by(20_000, _ => rng.below(size))
  for at in changed { cards[at].key = rng.below(size / 3) }
  check_sorts(cards)
  expected = cards.sorted_by(card => card.key)
  nearsort.repair(edit cards, changed, by_key)
  insist(cards == expected, "a repair is a stable sort")

  disorder = nearsort.measure(List.filled_by(size, id => Card { key: -id, id }), by_key)
  insist(disorder.inversions == size * (size - 1) / 2, "every pair of a reversed list is counted")
  insist(disorder.farthest_move == size - 1, "its first item goes to the end")

  tossed = nearsort.sorted(shuffled, (_, _) => rng.below(2) == 0).items
  insist(tossed.sorted_by(card => card.id) == shuffled, "a random comparison keeps every item")
}
