// The words in which the sort's proofs are written.
//
// A consistent comparison is one that gives each item a weight, and puts the lighter ones first.
// So the proofs speak of weights, whose order is that of the numbers, and not of the comparison.

// All the items that a sort was given, from which `scale_for` works out their weights. Only proofs
// can read it, and it costs nothing to make or to pass.
pub type All<T> = ProofOnly<List<T>>

pub spec data Weights<T: Exact> { items: List<T>, weights: List<Int> }

pub spec fn Weights.has(self, item: T) -> Bool {
  opaque
  any other in @items { identical(other, item) }
}

pub spec fn Weights.of(self, item: T) -> Int {
  opaque

  claim 0 <= result <= @items.size

  at = @items.find_where(other => identical(other, item)) else return 0
  min(max(@weights.get(at) else 0, 0), @items.size)
}

pub spec fn Weights.has_all(self, items: [T]) -> Bool {
  every at in 0..items.size { @has(items[at]) }
}

// The comparison goes by these weights.
pub spec fn Weights.fit(self, before: fn(T, T) -> Bool) -> Bool {
  opaque
  every a in @items {
    every b in @items { before(a, b) == (@of(a) < @of(b)) }
  }
}

// The items in from..to are in order.
pub spec fn Weights.is_run(self, items: [T], from: Int, to: Int) -> Bool {
  opaque
  0 <= from <= to <= items.size
    and (every at in from..to { @has(items[at]) })
    and every j in from..to {
      every i in from..j { @of(items[i]) <= @of(items[j]) }
    }
}

pub spec fn Weights.is_sorted(self, items: [T]) -> Bool {
  every j in 0..items.size {
    every i in 0..j { @of(items[i]) <= @of(items[j]) }
  }
}

// No item of `a` is heavier than one of `b`.
pub spec fn Weights.may_lead(self, a: [T], b: [T]) -> Bool {
  every i in 0..a.size {
    every j in 0..b.size { @of(a[i]) <= @of(b[j]) }
  }
}

// Each item of `a` is lighter than each of `b`.
pub spec fn Weights.must_lead(self, a: [T], b: [T]) -> Bool {
  every i in 0..a.size {
    every j in 0..b.size { @of(a[i]) < @of(b[j]) }
  }
}

pub spec fn Weights.count_heavier(self, items: [T], item: T) -> Int {
  claim 0 <= result <= items.size

  items.count(other => @of(other) > @of(item))
}

// The plain stable sort. Each item in turn goes ahead of just the earlier ones that are heavier.
pub spec fn Weights.sorted(self, items: [T]) -> [T] {
  opaque

  decreases items.size
  claim result.size == items.size

  if items.is_empty() { return items }
  (earlier, item) = (items[..items.size - 1], items[items.size - 1])
  place = earlier.size - @count_heavier(earlier, item)
  @sorted(earlier)[..place] + [item] + @sorted(earlier)[place..]
}

// The pairs of items in which the heavier one comes first.
pub spec fn Weights.inversions(self, items: [T]) -> Int {
  opaque

  decreases items.size
  claim result >= 0

  if items.is_empty() { return 0 }
  earlier = items[..items.size - 1]
  @inversions(earlier) + @count_heavier(earlier, items[items.size - 1])
}

// For each place in the stable sort, the position that its item came from.
pub spec fn Weights.sources(self, items: [T]) -> [Int] {
  opaque

  decreases items.size
  claim result.size == items.size

  if items.is_empty() { return [] }
  earlier = items[..items.size - 1]
  place = earlier.size - @count_heavier(earlier, items[items.size - 1])
  @sources(earlier)[..place] + [earlier.size] + @sources(earlier)[place..]
}

// `items` is the stable sort of `original`, which took this many passes of one item by another.
pub spec fn Weights.sorts(self, items: [T], original: [T], passes: Int) -> Bool {
  identical(items, @sorted(original)) and passes == @inversions(original)
}

// `items` is on the way there, after this many passes.
pub spec fn Weights.advances(self, items: [T], original: [T], passes: Int) -> Bool {
  identical(@sorted(items), @sorted(original))
    and passes + @inversions(items) == @inversions(original)
}

pub proof fn weigh<T: Exact>(scale: Weights<T>, a: T, b: T, before: fn(T, T) -> Bool) {
  claim if scale.fit(before) and scale.has(a) and scale.has(b) {
    before(a, b) == (scale.of(a) < scale.of(b))
  }
}

pub proof fn weigh_against<T: Exact>(
  scale: Weights<T>,
  item: T,
  items: [T],
  before: fn(T, T) -> Bool,
) {
  require scale.fit(before), scale.has(item), scale.has_all(items)
  claim every at in 0..items.size {
    before(item, items[at]) == (scale.of(item) < scale.of(items[at]))
      and before(items[at], item) == (scale.of(items[at]) < scale.of(item))
  } by {
    weigh(scale, item, items[at], before)
    weigh(scale, items[at], item, before)
  }
}

pub proof fn weigh_all<T: Exact>(scale: Weights<T>, items: [T], before: fn(T, T) -> Bool) {
  require scale.fit(before), scale.has_all(items)
  claim every i in 0..items.size {
    every j in 0..items.size {
      before(items[i], items[j]) == (scale.of(items[i]) < scale.of(items[j]))
    }
  } by {
    weigh(scale, items[i], items[j], before)
  }
}

// Weighs each item by the number that come before it.
pub spec fn scale_for<T: Exact>(items: [T], before: fn(T, T) -> Bool) -> Weights<T> {
  opaque
  Weights { items, weights: items.map(item => items.count(other => before(other, item))) }
}

// The comparison doesn't panic on any two of the items, so its answers can be counted.
pub spec fn can_compare<T>(items: [T], before: fn(T, T) -> Bool) -> Bool {
  every i in 0..items.size {
    every j in 0..items.size { compare(items[i], items[j], before) returns _ }
  }
}

// A claim can only ask whether a named function returns.
fn compare<T>(a: T, b: T, before: fn(T, T) -> Bool) -> Bool { before(a, b) }

pub proof fn consistent_order_fits<T>(items: [T], before: fn(T, T) -> Bool) {
  spec scale = scale_for(items, before)

  claim scale.has_all(items)
  claim if can_compare(items, before) and is_strict_weak_order(items, before) { scale.fit(before) }

  unfold scale_for(items, before)
  if can_compare(items, before) and is_strict_weak_order(items, before) {
    prove every item in items { scale.of(item) == items.count(other => before(other, item)) } by {
      unfold scale.of(item)
    }

    prove every i in 0..items.size {
      every j in 0..items.size {
        before(items[i], items[j]) == (scale.of(items[i]) < scale.of(items[j]))
      }
    } by {
      fewer_before(items, i, j, before)
      fewer_before(items, j, i, before)
    }
  }
}

proof fn fewer_before<T>(items: [T], i: Int, j: Int, before: fn(T, T) -> Bool) {
  spec (a, b) = (items[i], items[j])

  require 0 <= i < items.size, 0 <= j < items.size
  require can_compare(items, before), is_strict_weak_order(items, before)

  claim if not before(b, a) {
    items.count(other => before(other, a)) <= items.count(other => before(other, b))
  }

  claim if compare(a, b, before) returns _ and compare(a, b, before) {
    items.count(other => before(other, a)) < items.count(other => before(other, b))
  }
}
