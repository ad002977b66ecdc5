// Measures of disorder that can be read from a list's sorted order, with no more comparisons.
// In each, `order` has every position once, starting with that of the item which belongs first.

pub fn farthest_move(order: [Int]) -> Int {
  var farthest = 0
  for to, from in order { farthest = max(farthest, (to - from).abs()) }
  farthest
}

// Counts the pairs in which the larger position comes first.
pub fn count_inversions(order: [Int]) -> Int {
  // A Fenwick tree. Entry i counts the positions seen so far among the lowest_bit(i) just below i.
  var seen = List.filled(order.size + 1, 0), inversions = 0
  for done, position in order {
    var smaller = 0, node = position
    while node > 0 {
      smaller += seen[node]
      node -= lowest_bit(node)
    }

    inversions += done - smaller

    node = position + 1
    while node < seen.size {
      seen[node] += 1
      node += lowest_bit(node)
    }
  }

  inversions
}

fn lowest_bit(number: Size) -> Int {
  claim if number > 0 { 0 < result <= number }

  number & -number
}
