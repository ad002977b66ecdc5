// The words in which the claims about order are written.
//
// They only speak of neighbors, and hold for any comparison, even one that contradicts itself. That
// the whole list is sorted is deduced at the end, for a comparison that's consistent.

// The comparison has put a ahead of b, or at least hasn't put b ahead of a.
pub spec fn may_lead<T: Exact>(a: T, b: T, before: fn(T, T) -> Bool) -> Bool {
  not before(b, a) or before(a, b)
}

// Each item in from..to may lead the next one there.
pub spec fn is_chain<T: Exact>(items: [T], from: Int, to: Int, before: fn(T, T) -> Bool) -> Bool {
  0 <= from
    and to <= items.size
    and every at in from + 1..to { may_lead(items[at - 1], items[at], before) }
}
