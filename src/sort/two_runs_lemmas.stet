// Lemmas about merging two runs. A cut is a position in each run that the merge passes through: all
// the items below it come out ahead of all those above it.

import ../spec/scale { Weights }
import ../spec/scale_lemmas { passing_advances, run_is_sorted, sorted_apart }
import ./slice_lemmas

// The runs items[left..left_end] and items[right..right_end].
pub spec data Merge<T: Exact> {
  scale: Weights<T>,
  items: List<T>,
  left: Int,
  left_end: Int,
  right: Int,
  right_end: Int,
}

pub spec fn merge_at<T: Exact>(scale: Weights<T>, items: [T], middle: Int) -> Merge<T> {
  Merge { scale, items, left: 0, left_end: middle, right: middle, right_end: items.size }
}

pub spec fn Merge.has_runs(self) -> Bool {
  0 <= @left <= @left_end <= @right <= @right_end <= @items.size
    and @scale.is_run(@items, @left, @left_end)
    and @scale.is_run(@items, @right, @right_end)
}

// The item at `left` in the left run comes out ahead of the one at `right` in the right run.
pub spec fn Merge.leads(self, left: Int, right: Int) -> Bool {
  0 <= left < @items.size
    and 0 <= right < @items.size
    and @scale.of(@items[left]) <= @scale.of(@items[right])
}

pub spec fn Merge.is_cut(self, left: Int, right: Int) -> Bool {
  @left <= left <= @left_end
    and @right <= right <= @right_end
    and (left == @left or right == @right_end or @leads(left - 1, right))
    and (right == @right or left == @left_end or not @leads(left, right - 1))
}

// Some of the left run's items, and then some of the right run's.
pub spec fn both<T: Exact>(
  items: [T],
  left: Int,
  left_end: Int,
  right: Int,
  right_end: Int,
) -> [T] {
  if not (0 <= left <= left_end <= items.size and 0 <= right <= right_end <= items.size) {
    return []
  }

  items[left..left_end] + items[right..right_end]
}

pub spec fn Merge.merged(self) -> [T] {
  @scale.sorted(both(@items, @left, @left_end, @right, @right_end))
}

// How many items come out ahead of a cut.
pub spec fn Merge.place(self, left: Int, right: Int) -> Int { left - @left + right - @right }

// The inversions among the items above a cut, and among those below it.
pub spec fn Merge.above(self, left: Int, right: Int) -> Int {
  opaque
  @scale.inversions(both(@items, left, @left_end, right, @right_end))
}

pub spec fn Merge.below(self, left: Int, right: Int) -> Int {
  opaque
  @scale.inversions(both(@items, @left, left, @right, right))
}

// The two sides of a cut can be merged apart, once the right run's low part has passed the left
// run's high part.
pub proof fn split<T: Exact>(merge: Merge<T>, left: Int, right: Int) {
  spec (scale, items) = (merge.scale, merge.items)
  spec low = both(items, merge.left, left, merge.right, right)
  spec high = both(items, left, merge.left_end, right, merge.right_end)

  require merge.has_runs(), merge.is_cut(left, right)

  claim scale.sorts(
    scale.sorted(low) + scale.sorted(high),
    both(items, merge.left, merge.left_end, merge.right, merge.right_end),
    scale.inversions(low)
      + scale.inversions(high)
      + (right - merge.right) * (merge.left_end - left),
  )

  (low_left, high_left) = (items[merge.left..left], items[left..merge.left_end])
  (low_right, high_right) = (items[merge.right..right], items[right..merge.right_end])
  unfold scale.is_run(items, merge.left, merge.left_end)
  unfold scale.is_run(items, merge.right, merge.right_end)
  prove scale.must_lead(low_right, high_left)
  prove scale.may_lead(low_left, high_right)
  prove scale.may_lead(low_left, high_left) and scale.may_lead(low_right, high_right)
  prove scale.may_lead(low, high)
  passing_advances(scale, low_left, high_left, low_right, high_right)
  prove identical(low_left + (low_right + high_left) + high_right, low + high)
  prove identical(
    low_left + (high_left + low_right) + high_right,
    both(items, merge.left, merge.left_end, merge.right, merge.right_end),
  )
  sorted_apart(scale, low, high)
}

// What comes out between two cuts is the merge of the items between them.
pub proof fn between<T: Exact>(
  merge: Merge<T>,
  left: Int,
  left_end: Int,
  right: Int,
  right_end: Int,
) {
  spec rest = both(merge.items, left, left_end, right, right_end)

  require merge.has_runs(), merge.is_cut(left, right), merge.is_cut(left_end, right_end)
  require left <= left_end, right <= right_end

  claim identical(
    merge.merged()[merge.place(left, right)..merge.place(left_end, right_end)],
    merge.scale.sorted(rest),
  )
  claim merge.above(left, right) - merge.above(left_end, right_end)
    == merge.scale.inversions(rest) + (right_end - right) * (merge.left_end - left_end)
  claim merge.below(left_end, right_end) - merge.below(left, right)
    == merge.scale.inversions(rest) + (left_end - left) * (right - merge.right)

  split(merge, left, right)
  split(Merge { ..merge, left, right }, left_end, right_end)
  split(Merge { ..merge, left_end, right_end }, left, right)
}

// One run wins all the way from one cut to another.
pub proof fn lefts_win<T: Exact>(merge: Merge<T>, left: Int, left_end: Int, right: Int) {
  require merge.has_runs(), merge.is_cut(left, right), merge.is_cut(left_end, right)
  require left <= left_end
  claim identical(
    merge.merged()[merge.place(left, right)..merge.place(left_end, right)],
    merge.items[left..left_end],
  )
  claim merge.above(left, right) == merge.above(left_end, right)
  claim merge.below(left_end, right) - merge.below(left, right)
    == (left_end - left) * (right - merge.right)

  between(merge, left, left_end, right, right)
  prove identical(both(merge.items, left, left_end, right, right), merge.items[left..left_end])
  run_is_sorted(merge.scale, merge.items[left..left_end])
}

pub proof fn rights_win<T: Exact>(merge: Merge<T>, left: Int, right: Int, right_end: Int) {
  require merge.has_runs(), merge.is_cut(left, right), merge.is_cut(left, right_end)
  require right <= right_end
  claim identical(
    merge.merged()[merge.place(left, right)..merge.place(left, right_end)],
    merge.items[right..right_end],
  )
  claim merge.above(left, right) - merge.above(left, right_end)
    == (right_end - right) * (merge.left_end - left)
  claim merge.below(left, right) == merge.below(left, right_end)

  between(merge, left, left, right, right_end)
  prove identical(both(merge.items, left, left, right, right_end), merge.items[right..right_end])
  run_is_sorted(merge.scale, merge.items[right..right_end])
}

// The cuts at the two ends.
pub proof fn ends<T: Exact>(merge: Merge<T>) {
  spec all = both(merge.items, merge.left, merge.left_end, merge.right, merge.right_end)

  require merge.has_runs()

  claim merge.above(merge.left, merge.right) == merge.scale.inversions(all)
  claim merge.below(merge.left_end, merge.right_end) == merge.scale.inversions(all)
  claim merge.above(merge.left_end, merge.right_end) == 0
  claim merge.below(merge.left, merge.right) == 0
}

// The same, for two runs that make up a list.
pub proof fn whole_merge<T: Exact>(scale: Weights<T>, items: [T], middle: Int) {
  spec merge = merge_at(scale, items, middle)

  require merge.has_runs()

  claim scale.has_all(items) and identical(merge.merged(), scale.sorted(items))
  claim merge.above(0, middle) == scale.inversions(items) and merge.above(middle, items.size) == 0
  claim merge.below(middle, items.size) == scale.inversions(items) and merge.below(0, middle) == 0

  prove identical(both(items, 0, middle, middle, items.size), items)
  ends(merge)
}

// Parts of the two runs that meet in the middle are runs too.
pub proof fn overlap_has_runs<T: Exact>(
  scale: Weights<T>,
  items: [T],
  start: Int,
  middle: Int,
  end: Int,
) {
  require merge_at(scale, items, middle).has_runs(), 0 <= start <= middle <= end <= items.size
  claim merge_at(scale, items[start..end], middle - start).has_runs()

  slice_lemmas.run_of_part(scale, items, start, end, 0, middle - start)
  slice_lemmas.run_of_part(scale, items, start, end, middle - start, end - start)
}

// Only the part where the runs overlap has to be merged.
pub proof fn overlap_merged<T: Exact>(
  scale: Weights<T>,
  items: [T],
  earlier: [T],
  start: Int,
  middle: Int,
  end: Int,
) {
  spec merge = merge_at(scale, earlier, middle)

  require merge.has_runs(), merge.is_cut(start, middle), merge.is_cut(middle, end)
  require slice_lemmas.is_same_outside(items, earlier, start, end)
  require identical(items[start..end], scale.sorted(earlier[start..end]))

  claim scale.sorts(items, earlier, scale.inversions(earlier[start..end]))

  whole_merge(scale, earlier, middle)
  lefts_win(merge, 0, start, middle)
  between(merge, start, middle, middle, end)
  rights_win(merge, middle, end, earlier.size)
  prove identical(both(earlier, start, middle, middle, end), earlier[start..end])
  prove identical(items, earlier[..start] + items[start..end] + earlier[end..])
}
