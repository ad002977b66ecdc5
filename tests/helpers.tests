// A plain sort to compare with, and lists and comparisons to try. Nothing here calls the package.
import random

// Cards are ordered by key alone, so their ids show what happened to ties.
pub data Card { key: Int, id: Int }

pub fn by_key(a: Card, b: Card) -> Bool { a.key < b.key }

pub fn cards_of(keys: [Int]) -> List<Card> {
  List.filled_by(keys.size, id => Card { key: keys[id], id })
}

// Puts each card in turn behind all the earlier ones whose keys aren't larger.
pub fn plainly_sorted(cards: [Card]) -> List<Card> {
  var out = List<Card>()
  for card in cards { out.insert(out.count(other => other.key <= card.key), card) }
  out
}

// Counts the pairs that are out of order: those inside each half, and those across the two.
pub fn plain_inversions(keys: [Int]) -> Int {
  decreases keys.size

  if keys.size < 2 { return 0 }
  (left, right) = (keys[..keys.size / 2], keys[keys.size / 2..])
  in_order = right.sorted()
  across = left.sum(key => in_order.partition_point(other => other < key))
  plain_inversions(left) + plain_inversions(right) + across
}

pub fn has_same_cards(a: [Card], b: [Card]) -> Bool {
  a.sorted_by(card => card.id) == b.sorted_by(card => card.id)
}

// Every list of this size whose keys are in 0..kinds.
pub fn all_lists(size: Int, kinds: Int) -> List<List<Card>> {
  List.filled_by(kinds.pow(size), number => {
    cards_of(List.filled_by(size, digit => number / kinds.pow(digit) % kinds))
  })
}

pub type Shape =
  | shuffled
  | few_keys
  | few_edits
  | jittered
  | long_runs
  | falling_with_ties
  | clumps
  | batches
  | half_shuffled
  | appended

pub type ListSize = Int where 0 <= it <= 400

pub fn shaped(shape: Shape, size: Int, seed: Int) -> List<Card> {
  var rng = random.new(seed), level = 0, step = 1
  clump = 1 + rng.below(30)
  cards_of(List.filled_by(size, at => {
    if rng.below(60) == 0 { (level, step) = (rng.below(size), rng.below(5) - 2) }
    level += step
    match shape {
      :shuffled => rng.below(size)
      :few_keys => rng.below(3)
      :few_edits => if rng.below(50) == 0 { rng.below(size) } else { at }
      :jittered => at + rng.below(6)
      :long_runs => level
      :falling_with_ties => (size - at) / 3
      :clumps => at % 97 / clump
      :batches => at % (40 + 3 * clump) * 5 + rng.below(5)
      :appended => if at < size - size / 12 { at / clump } else { rng.below(size / clump + 1) }
      :half_shuffled => if at / 250 % 2 == clump % 2 { rng.below(size) } else { at }
    }
  }))
}

// Passes on a comparison's answer, and counts the call.
pub fn counted(answer: Bool, edit calls: Int) -> Bool {
  calls += 1
  answer
}

pub data Refused { after: Int }

// Does the same, but fails once, after `limit` answers.
pub fn refusing(limit: Int, answer: Bool, edit calls: Int) -> Bool {
  calls += 1
  if calls == limit + 1 { fail Refused { after: limit } }
  answer
}

// Ways for a comparison to be inconsistent.
pub type Liar = always_true | or_equal | in_a_circle | coin_toss | seldom_wrong | streaky

// This counts the call too.
pub fn Liar.answer(self, a: Card, b: Card, edit calls: Int, edit rng: random.Rng) -> Bool {
  calls += 1
  match self {
    :always_true => true
    :or_equal => a.key <= b.key
    :in_a_circle => (b.key - a.key).floor_mod(3) == 1
    :coin_toss => rng.below(2) == 0
    :seldom_wrong => (a.key < b.key) != (rng.below(20) == 0)
    :streaky => calls / 11 % 2 == 0
  }
}
