// The words and lemmas for the proof of `sorted_changes`.

part of changes

// The first few changed items make this run, if the kept ones between them are left out.
pub spec fn starts_changed<T: Exact>(
  run: Run,
  changed: [Int],
  items: [T],
  before: fn(T, T) -> Bool,
) -> Bool {
  are_positions(changed, items.size) and run.size <= changed.size and every at in 1..run.size {
    before(items[changed[at]], items[changed[at - 1]]) == run.is_falling
  }
}

proof fn changes_are_consistent<T>(changed: [Int], items: [T], before: fn(T, T) -> Bool) {
  require are_positions(changed, items.size)
  claim if is_strict_weak_order(items, before) {
    can_compare(changed, (a, b) => is_before_at(items, a, b, before))
      and is_strict_weak_order(changed, (a, b) => is_before_at(items, a, b, before))
  }
}

// A stable sort leaves tied positions rising, as they were.
proof fn changes_in_order<T>(order: [Int], changed: [Int], items: [T], before: fn(T, T) -> Bool) {
  spec is_sorted = has_stable_neighbors(order, changed, (a, b) => is_before_at(items, a, b, before))

  require are_positions(changed, items.size), is_permutation(order, changed)

  claim if is_sorted { has_neighbors_in_order(order, items, before) }

  prove every position in order { 0 <= position < items.size }
  prove every j in 0..changed.size {
    every i in 0..j { changed[i] < changed[j] }
  }
}
