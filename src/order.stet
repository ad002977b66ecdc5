// The words in which the claims about order are written.
//
// They only speak of neighbors, and hold for any comparison, even one that contradicts itself. That
// the whole list is sorted is deduced at the end, for a comparison that's consistent.

// The comparison has put a ahead of b, or at least hasn't put b ahead of a.
pub spec fn may_lead<T: Exact>(a: T, b: T, before: fn(T, T) -> Bool) -> Bool {
  not before(b, a) or before(a, b)
}

// Each item in from..to may lead the next one there.
pub spec fn is_chain<T: Exact>(items: [T], from: Int, to: Int, before: fn(T, T) -> Bool) -> Bool {
  0 <= from
    and to <= items.size
    and every at in from + 1..to { may_lead(items[at - 1], items[at], before) }
}

// Taking more from each of two lists keeps a merged list a permutation of what has been taken.
pub proof fn merged_more<T: Exact>(merged: [T], a: [T], b: [T], more_a: [T], more_b: [T]) {
  require is_permutation(merged, a + b)
  claim is_permutation(merged + more_b + more_a, (a + more_a) + (b + more_b))
  claim is_permutation(more_b + more_a + merged, (more_a + a) + (more_b + b))
}

// Rearranging a part of a list rearranges the list.
pub proof fn part_rearranged<T: Exact>(items: [T], original: [T], from: Int, to: Int) {
  require 0 <= from <= to <= items.size, items.size == original.size
  require identical(items[..from], original[..from]), identical(items[to..], original[to..])
  require is_permutation(items[from..to], original[from..to])
  claim is_permutation(items, original)
}

// A chain is one in any list that has the same items there.
pub proof fn chain_moved<T: Exact>(
  items: [T],
  from: Int,
  to: Int,
  other: [T],
  other_from: Int,
  before: fn(T, T) -> Bool,
) {
  require 0 <= from <= to <= items.size, 0 <= other_from, other_from + to - from <= other.size
  require identical(items[from..to], other[other_from..other_from + to - from])
  claim if is_chain(items, from, to, before) {
    is_chain(other, other_from, other_from + to - from, before)
  }
}
