// Lemmas about the plain stable sort, from which the proofs of the fast one are put together.

import ./scale { Weights }

pub proof fn sorted_is_sorted<T: Exact>(scale: Weights<T>, items: [T]) {
  decreases items.size
  claim is_permutation(scale.sorted(items), items)
  claim scale.is_sorted(scale.sorted(items))

  unfold scale.sorted(items)
  if not items.is_empty() {
    (earlier, item) = (items[..items.size - 1], items[items.size - 1])
    sorted_is_sorted(scale, earlier)
    heavier_are_last(scale, scale.sorted(earlier), item)
    same_heavier(scale, scale.sorted(earlier), earlier, item)
  }
}

pub proof fn sorted_is_run<T: Exact>(scale: Weights<T>, items: [T]) {
  claim if scale.has_all(items) { scale.is_run(scale.sorted(items), 0, items.size) }

  sorted_is_sorted(scale, items)
  still_has_all(scale, scale.sorted(items), items)
}

pub proof fn still_has_all<T: Exact>(scale: Weights<T>, items: [T], original: [T]) {
  require is_permutation(items, original)
  claim if scale.has_all(original) { scale.has_all(items) }

  permutation_all(items, original, item => scale.has(item))
}

proof fn same_heavier<T: Exact>(scale: Weights<T>, a: [T], b: [T], item: T) {
  require is_permutation(a, b)
  claim scale.count_heavier(a, item) == scale.count_heavier(b, item)
}

pub proof fn heavier_are_last<T: Exact>(scale: Weights<T>, items: [T], item: T) {
  require scale.is_sorted(items)
  decreases items.size
  claim every at in 0..items.size {
    (scale.of(items[at]) > scale.of(item)) == (at >= items.size - scale.count_heavier(items, item))
  }

  if not items.is_empty() { heavier_are_last(scale, items[..items.size - 1], item) }
}

pub proof fn run_is_sorted<T: Exact>(scale: Weights<T>, items: [T]) {
  require scale.is_sorted(items)
  decreases items.size
  claim scale.sorts(items, items, 0)

  unfold scale.sorted(items)
  unfold scale.inversions(items)
  if not items.is_empty() {
    run_is_sorted(scale, items[..items.size - 1])
    prove scale.count_heavier(items[..items.size - 1], items[items.size - 1]) == 0
  }
}

// Sorting is a way to advance, and it's the only one that ends in order.
pub proof fn sorting_advances<T: Exact>(scale: Weights<T>, items: [T]) {
  claim scale.advances(scale.sorted(items), items, scale.inversions(items))

  sorted_is_sorted(scale, items)
  run_is_sorted(scale, scale.sorted(items))
}

spec fn ties<T: Exact>(scale: Weights<T>, items: [T], weight: Int) -> [T] {
  items.filter(item => scale.of(item) == weight)
}

spec fn have_same_ties<T: Exact>(scale: Weights<T>, a: [T], b: [T]) -> Bool {
  every weight in 0..scale.items.size + 1 {
    identical(ties(scale, a, weight), ties(scale, b, weight))
  }
}

proof fn ties_join<T: Exact>(scale: Weights<T>, a: [T], b: [T], weight: Int) {
  claim identical(ties(scale, a + b, weight), ties(scale, a, weight) + ties(scale, b, weight))
}

proof fn ties_swap<T: Exact>(scale: Weights<T>, a: [T], b: [T], weight: Int) {
  require scale.must_lead(b, a)
  claim identical(ties(scale, b + a, weight), ties(scale, a + b, weight))

  ties_join(scale, a, b, weight)
  ties_join(scale, b, a, weight)
  if any item in a { scale.of(item) == weight } {
    filter_none(b, item => scale.of(item) == weight)
  } else {
    filter_none(a, item => scale.of(item) == weight)
  }
}

proof fn sorted_keeps_ties<T: Exact>(scale: Weights<T>, items: [T], weight: Int) {
  decreases items.size
  claim identical(ties(scale, scale.sorted(items), weight), ties(scale, items, weight))

  unfold scale.sorted(items)
  if not items.is_empty() {
    (earlier, item) = (items[..items.size - 1], items[items.size - 1])
    done = scale.sorted(earlier)
    place = earlier.size - scale.count_heavier(earlier, item)
    sorted_keeps_ties(scale, earlier, weight)
    sorted_is_sorted(scale, earlier)
    heavier_are_last(scale, done, item)
    same_heavier(scale, done, earlier, item)
    ties_swap(scale, done[place..], [item], weight)
    prove identical(scale.sorted(items), done[..place] + ([item] + done[place..]))
    prove identical(done[..place] + (done[place..] + [item]), done + [item])
    prove identical(items, earlier + [item])
    ties_join(scale, done[..place], [item] + done[place..], weight)
    ties_join(scale, done[..place], done[place..] + [item], weight)
    ties_join(scale, done, [item], weight)
    ties_join(scale, earlier, [item], weight)
  }
}

proof fn ties_of_last<T: Exact>(scale: Weights<T>, items: [T], weight: Int) {
  spec last = items[items.size - 1]
  spec earlier = ties(scale, items[..items.size - 1], weight)

  require items.size > 0, scale.is_sorted(items)

  claim identical(
    ties(scale, items, weight),
    if scale.of(last) == weight { earlier + [last] } else { earlier },
  )
  claim if scale.of(last) < weight { ties(scale, items, weight).size == 0 }

  if scale.of(last) < weight { filter_none(items, item => scale.of(item) == weight) }
}

// The ties settle a sorted list.
proof fn same_ties_agree<T: Exact>(scale: Weights<T>, a: [T], b: [T]) {
  require scale.is_sorted(a), scale.is_sorted(b), a.size == b.size, have_same_ties(scale, a, b)
  decreases a.size
  claim identical(a, b)

  if not a.is_empty() {
    last = a.size - 1
    heaviest = max(scale.of(a[last]), scale.of(b[last]))
    ties_of_last(scale, a, heaviest)
    ties_of_last(scale, b, heaviest)
    prove identical(ties(scale, a, heaviest), ties(scale, b, heaviest))
    prove identical(ties(scale, a, heaviest).last(), a[last])
    prove identical(a[last], b[last])
    prove every weight in 0..scale.items.size + 1 {
      identical(ties(scale, a[..last], weight), ties(scale, b[..last], weight))
    } by {
      ties_of_last(scale, a, weight)
      ties_of_last(scale, b, weight)
      prove identical(ties(scale, a, weight), ties(scale, b, weight))
    }

    same_ties_agree(scale, a[..last], b[..last])
  }
}

proof fn same_ties_sort_alike<T: Exact>(scale: Weights<T>, a: [T], b: [T]) {
  require a.size == b.size, have_same_ties(scale, a, b)
  claim identical(scale.sorted(a), scale.sorted(b))

  prove every weight in 0..scale.items.size + 1 {
    identical(ties(scale, scale.sorted(a), weight), ties(scale, scale.sorted(b), weight))
  } by {
    sorted_keeps_ties(scale, a, weight)
    sorted_keeps_ties(scale, b, weight)
  }

  sorted_is_sorted(scale, a)
  sorted_is_sorted(scale, b)
  same_ties_agree(scale, scale.sorted(a), scale.sorted(b))
}

// The inversions that have one item in each list.
spec fn across<T: Exact>(scale: Weights<T>, a: [T], b: [T]) -> Int {
  b.sum(item => scale.count_heavier(a, item))
}

proof fn inversions_join<T: Exact>(scale: Weights<T>, a: [T], b: [T]) {
  decreases b.size
  claim scale.inversions(a + b) == scale.inversions(a) + scale.inversions(b) + across(scale, a, b)

  unfold scale.inversions(b)
  if b.is_empty() {
    prove identical(a + b, a)
  } else {
    (earlier, item) = (b[..b.size - 1], b[b.size - 1])
    inversions_join(scale, a, earlier)
    prove identical((a + b)[..a.size + b.size - 1], a + earlier)
    unfold scale.inversions(a + b)
    prove scale.count_heavier(a + earlier, item)
      == scale.count_heavier(a, item) + scale.count_heavier(earlier, item)
    prove across(scale, a, b) == across(scale, a, earlier) + scale.count_heavier(a, item)
  }
}

proof fn across_apart<T: Exact>(scale: Weights<T>, a: [T], b: [T]) {
  decreases b.size
  claim if scale.may_lead(a, b) { across(scale, a, b) == 0 }
  claim if scale.must_lead(b, a) { across(scale, a, b) == a.size * b.size }

  if not b.is_empty() {
    (earlier, item) = (b[..b.size - 1], b[b.size - 1])
    across_apart(scale, a, earlier)
    prove across(scale, a, b) == across(scale, a, earlier) + scale.count_heavier(a, item)
    prove if scale.may_lead(a, b) { scale.count_heavier(a, item) == 0 }
    prove if scale.must_lead(b, a) { scale.count_heavier(a, item) == a.size }
  }
}

// Two lists can advance side by side.
pub proof fn both_advance<T: Exact>(scale: Weights<T>, a: [T], b: [T], old_a: [T], old_b: [T]) {
  require identical(scale.sorted(a), scale.sorted(old_a))
  require identical(scale.sorted(b), scale.sorted(old_b))
  claim scale.advances(
    a + b,
    old_a + old_b,
    scale.inversions(old_a) - scale.inversions(a) + scale.inversions(old_b) - scale.inversions(b),
  )

  prove every weight in 0..scale.items.size + 1 {
    identical(ties(scale, a + b, weight), ties(scale, old_a + old_b, weight))
  } by {
    sorted_keeps_ties(scale, a, weight)
    sorted_keeps_ties(scale, b, weight)
    sorted_keeps_ties(scale, old_a, weight)
    sorted_keeps_ties(scale, old_b, weight)
    ties_join(scale, a, b, weight)
    ties_join(scale, old_a, old_b, weight)
  }

  same_ties_sort_alike(scale, a + b, old_a + old_b)
  advancing_permutes(scale, a, old_a)
  advancing_permutes(scale, b, old_b)
  inversions_join(scale, a, b)
  inversions_join(scale, old_a, old_b)
  prove every item in b {
    scale.count_heavier(a, item) == scale.count_heavier(old_a, item)
  } by {
    same_heavier(scale, a, old_a, item)
  }

  sum_same(b, item => scale.count_heavier(a, item), item => scale.count_heavier(old_a, item))
  permutation_sum(b, old_b, item => scale.count_heavier(old_a, item))
}

pub proof fn advancing_permutes<T: Exact>(scale: Weights<T>, items: [T], original: [T]) {
  require identical(scale.sorted(items), scale.sorted(original))
  claim is_permutation(items, original)

  sorted_is_sorted(scale, items)
  sorted_is_sorted(scale, original)
}

// Advancing a part of a list advances the list.
pub proof fn part_advances<T: Exact>(
  scale: Weights<T>,
  ahead: [T],
  section: [T],
  original: [T],
  behind: [T],
) {
  require identical(scale.sorted(section), scale.sorted(original))
  claim scale.advances(
    ahead + section + behind,
    ahead + original + behind,
    scale.inversions(original) - scale.inversions(section),
  )

  both_advance(scale, ahead, section, ahead, original)
  both_advance(scale, ahead + section, behind, ahead + original, behind)
}

// Lighter items may pass heavier ones. Every move that the sort makes is one of these.
pub proof fn passing_advances<T: Exact>(
  scale: Weights<T>,
  ahead: [T],
  heavy: [T],
  light: [T],
  behind: [T],
) {
  require scale.must_lead(light, heavy)
  claim scale.advances(
    ahead + (light + heavy) + behind,
    ahead + (heavy + light) + behind,
    light.size * heavy.size,
  )

  prove every weight in 0..scale.items.size + 1 {
    identical(ties(scale, light + heavy, weight), ties(scale, heavy + light, weight))
  } by {
    ties_swap(scale, heavy, light, weight)
  }

  same_ties_sort_alike(scale, light + heavy, heavy + light)
  inversions_join(scale, light, heavy)
  inversions_join(scale, heavy, light)
  across_apart(scale, light, heavy)
  across_apart(scale, heavy, light)
  part_advances(scale, ahead, light + heavy, heavy + light, behind)
}

// If one list may lead another, they can be sorted apart.
pub proof fn sorted_apart<T: Exact>(scale: Weights<T>, a: [T], b: [T]) {
  require scale.may_lead(a, b)
  claim scale.sorts(
    scale.sorted(a) + scale.sorted(b),
    a + b,
    scale.inversions(a) + scale.inversions(b),
  )

  (low, high) = (scale.sorted(a), scale.sorted(b))
  sorted_is_sorted(scale, a)
  sorted_is_sorted(scale, b)
  sorting_advances(scale, a)
  sorting_advances(scale, b)
  both_advance(scale, low, high, a, b)
  prove every item in high {
    every other in a { scale.of(other) <= scale.of(item) }
  }

  prove scale.may_lead(low, high)
  run_is_sorted(scale, low + high)
}

// The sort takes each item once, and tied ones from left to right.
pub proof fn sorted_has_sources<T: Exact>(scale: Weights<T>, items: [T]) {
  spec (sorted, sources) = (scale.sorted(items), scale.sources(items))

  decreases items.size

  claim is_permutation(sources, range_list(0, items.size))
  claim every at in 0..items.size {
    0 <= sources[at] < items.size and identical(sorted[at], items[sources[at]])
  }

  claim every at in 1..items.size {
    scale.of(sorted[at - 1]) < scale.of(sorted[at])
      or (scale.of(sorted[at - 1]) == scale.of(sorted[at]) and sources[at - 1] < sources[at])
  }

  unfold scale.sorted(items)
  unfold scale.sources(items)
  if not items.is_empty() {
    (earlier, item) = (items[..items.size - 1], items[items.size - 1])
    sorted_has_sources(scale, earlier)
    sorted_is_sorted(scale, earlier)
    heavier_are_last(scale, scale.sorted(earlier), item)
    same_heavier(scale, scale.sorted(earlier), earlier, item)
    prove range_list(0, items.size) == range_list(0, earlier.size) + [earlier.size]
  }
}
