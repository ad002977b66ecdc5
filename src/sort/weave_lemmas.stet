// The words and lemmas for a merge that goes from both ends. Its `whole` is the Rest that it began
// with, and what's `done` is the items that it has put at the front, and then those at the back.

part of weave

pub spec fn Rest.size(self) -> Int { @left_end - @left + @right_end - @right }

// The gap that the rest will fill.
pub spec fn Rest.start(self, middle: Int) -> Int { @left + @right - middle }
pub spec fn Rest.end(self, middle: Int) -> Int { @left_end + @right_end - middle }

pub spec fn Rest.fits(self, middle: Int, size: Int) -> Bool {
  0 <= @left <= @left_end <= middle <= @right <= @right_end <= size
}

// The two ends may have crossed in one run, but they haven't left the whole, or overfilled it.
pub spec fn Rest.is_within(self, whole: Rest) -> Bool {
  whole.left <= @left <= whole.left_end
    and whole.left <= @left_end <= whole.left_end
    and whole.right <= @right <= whole.right_end
    and whole.right <= @right_end <= whole.right_end
    and @size() >= 0
}

// The ends haven't crossed.
pub spec fn Rest.remains_of(self, whole: Rest) -> Bool {
  whole.left <= @left <= @left_end <= whole.left_end
    and whole.right <= @right <= @right_end <= whole.right_end
}

// The two ends have taken this many items since `was`.
pub spec fn Rest.has_taken(self, was: Rest, at_front: Int, at_back: Int) -> Bool {
  was.left <= @left
    and was.right <= @right
    and @left + @right == was.left + was.right + at_front
    and @left_end <= was.left_end
    and @right_end <= was.right_end
    and @left_end + @right_end == was.left_end + was.right_end - at_back
}

pub spec fn Rest.follows(self, was: Rest, steps: Int) -> Bool { @has_taken(was, steps, steps) }

pub spec fn are_apart(low: Rest, high: Rest, middle: Int, size: Int) -> Bool {
  low.fits(middle, size) and high.fits(middle, size) and low.end(middle) <= high.start(middle)
}

pub spec fn Rest.gap<T: Exact>(self, to: [T], middle: Int) -> [T] {
  if 0 <= @start(middle) <= @end(middle) <= to.size { to[@start(middle)..@end(middle)] } else { [] }
}

pub spec fn Rest.is_put_back<T: Exact>(self, to: [T], from: [T], middle: Int) -> Bool {
  identical(@gap(to, middle), @items(from))
}

pub spec fn Rest.inversions<T: Exact>(self, scale: Weights<T>, from: [T]) -> Int {
  opaque
  scale.inversions(@items(from))
}

pub spec fn Rest.items<T: Exact>(self, from: [T]) -> [T] {
  both(from, @left, @left_end, @right, @right_end)
}

pub spec fn Rest.merge<T: Exact>(self, scale: Weights<T>, items: [T]) -> Merge<T> {
  Merge { scale, items, left: @left, left_end: @left_end, right: @right, right_end: @right_end }
}

spec fn front_size(whole: Rest, rest: Rest) -> Int {
  rest.left - whole.left + rest.right - whole.right
}

pub spec fn done<T: Exact>(to: [T], middle: Int, whole: Rest, rest: Rest) -> [T] {
  opaque
  if not (whole.fits(middle, to.size) and rest.is_within(whole)) { return [] }
  to[whole.start(middle)..rest.start(middle)] + to[rest.end(middle)..whole.end(middle)]
}

// Each end has just the items that it has passed.
pub spec fn are_dealt<T: Exact>(done: [T], from: [T], whole: Rest, rest: Rest) -> Bool {
  opaque
  front = front_size(whole, rest)
  0 <= front <= done.size
    and is_permutation(done[..front], both(from, whole.left, rest.left, whole.right, rest.right))
    and is_permutation(
      done[front..],
      both(from, rest.left_end, whole.left_end, rest.right_end, whole.right_end),
    )
}

// Each end has just what the merge should put there.
pub spec fn are_merged<T: Exact>(done: [T], merge: Merge<T>, rest: Rest) -> Bool {
  opaque
  (front, back) = (merge.place(rest.left, rest.right), merge.place(rest.left_end, rest.right_end))
  merge.has_runs()
    and merge.is_cut(rest.left, rest.right)
    and merge.is_cut(rest.left_end, rest.right_end)
    and identical(done, merge.merged()[..front] + merge.merged()[back..])
}

// Each step at either end adds twice the left run's new position to this.
pub spec fn credit<T: Exact>(merge: Merge<T>, rest: Rest) -> Int {
  opaque
  2 * (merge.above(rest.left, rest.right) - merge.above(rest.left_end, rest.right_end))
    - 2 * (rest.right_end - rest.right) * merge.left_end
    + rest.left * (rest.left + 1)
    - rest.left_end * (rest.left_end - 1)
}

pub spec fn earned<T: Exact>(
  scale: Weights<T>,
  from: [T],
  whole: Rest,
  was: Rest,
  now: Rest,
) -> Int {
  credit(whole.merge(scale, from), now) - credit(whole.merge(scale, from), was)
}

pub spec fn is_dealing<T: Exact>(to: [T], from: [T], middle: Int, whole: Rest, rest: Rest) -> Bool {
  are_dealt(done(to, middle, whole, rest), from, whole, rest)
}

pub spec fn is_merging<T: Exact>(
  scale: Weights<T>,
  to: [T],
  from: [T],
  middle: Int,
  whole: Rest,
  rest: Rest,
) -> Bool {
  are_merged(done(to, middle, whole, rest), whole.merge(scale, from), rest)
}

pub proof fn starts_dealing<T: Exact>(to: [T], from: [T], middle: Int, whole: Rest) {
  require whole.fits(middle, from.size), to.size == from.size
  claim is_dealing(to, from, middle, whole, whole)

  prove done(to, middle, whole, whole).size == 0
}

pub proof fn starts_merging<T: Exact>(
  scale: Weights<T>,
  to: [T],
  from: [T],
  middle: Int,
  whole: Rest,
) {
  require whole.fits(middle, from.size), to.size == from.size, whole.merge(scale, from).has_runs()
  claim is_merging(scale, to, from, middle, whole, whole)

  prove done(to, middle, whole, whole).size == 0
}

// A change inside the gap, or outside the whole, leaves what's done alone.
pub proof fn done_is_kept<T: Exact>(
  to: [T],
  earlier: [T],
  middle: Int,
  whole: Rest,
  rest: Rest,
  start: Int,
  end: Int,
) {
  require whole.fits(middle, to.size),
    rest.is_within(whole),
    is_same_outside(to, earlier, start, end)
  require rest.start(middle) <= start and end <= rest.end(middle)
    or end <= whole.start(middle)
    or whole.end(middle) <= start

  claim identical(done(to, middle, whole, rest), done(earlier, middle, whole, rest))
}

// A change inside the gap of one half leaves what's done of both alone.
pub proof fn other_is_kept<T: Exact>(
  to: [T],
  earlier: [T],
  middle: Int,
  whole: Rest,
  rest: Rest,
  other_whole: Rest,
  other_was: Rest,
  other: Rest,
) {
  require are_apart(whole, other_whole, middle, to.size)
    or are_apart(other_whole, whole, middle, to.size)
  require rest.is_within(whole), other_was.is_within(other_whole), other.is_within(other_whole)
  require is_same_outside(to, earlier, rest.start(middle), rest.end(middle))
  claim identical(done(to, middle, whole, rest), done(earlier, middle, whole, rest))
  claim identical(done(to, middle, other_whole, other), done(earlier, middle, other_whole, other))
  claim identical(
    done(to, middle, other_whole, other_was),
    done(earlier, middle, other_whole, other_was),
  )

  (start, end) = (rest.start(middle), rest.end(middle))
  done_is_kept(to, earlier, middle, whole, rest, start, end)
  done_is_kept(to, earlier, middle, other_whole, other, start, end)
  done_is_kept(to, earlier, middle, other_whole, other_was, start, end)
}

// The position of the item that one end has just taken.
spec fn source(was: Rest, now: Rest) -> Int {
  if now.left > was.left {
    was.left
  } else if now.right > was.right {
    was.right
  } else if now.left_end < was.left_end {
    now.left_end
  } else {
    now.right_end
  }
}

// One end has taken an item, and has put it in its place.
spec fn is_step<T: Exact>(
  to: [T],
  earlier: [T],
  from: [T],
  middle: Int,
  whole: Rest,
  was: Rest,
  now: Rest,
) -> Bool {
  at = if now.has_taken(was, 1, 0) { was.start(middle) } else { now.end(middle) }
  to.size == from.size
    and whole.fits(middle, from.size)
    and was.is_within(whole)
    and now.is_within(whole)
    and (now.has_taken(was, 1, 0) or now.has_taken(was, 0, 1))
    and is_same_outside(to, earlier, at, at + 1)
    and identical(to[at], from[source(was, now)])
}

// What's done gains that item, between its front and its back.
proof fn step_gains<T: Exact>(
  to: [T],
  earlier: [T],
  from: [T],
  middle: Int,
  whole: Rest,
  was: Rest,
  now: Rest,
) {
  spec (had, front) = (done(earlier, middle, whole, was), front_size(whole, was))

  require is_step(to, earlier, from, middle, whole, was, now)

  claim had.size == whole.size() - was.size()
  claim identical(
    done(to, middle, whole, now),
    had[..front] + [from[source(was, now)]] + had[front..],
  )

  unfold done(to, middle, whole, now)
  unfold done(earlier, middle, whole, was)
}

proof fn step_deals<T: Exact>(
  to: [T],
  earlier: [T],
  from: [T],
  middle: Int,
  whole: Rest,
  was: Rest,
  now: Rest,
) {
  require is_step(to, earlier, from, middle, whole, was, now),
    is_dealing(earlier, from, middle, whole, was)
  claim is_dealing(to, from, middle, whole, now)

  step_gains(to, earlier, from, middle, whole, was, now)
  (had, has) = (done(earlier, middle, whole, was), done(to, middle, whole, now))
  unfold are_dealt(had, from, whole, was)
  unfold are_dealt(has, from, whole, now)
  (front, item) = (front_size(whole, was), from[source(was, now)])
  if now.has_taken(was, 1, 0) {
    prove identical(has[..front + 1], had[..front] + [item])
    prove identical(has[front + 1..], had[front..])
    prove identical(
      from[whole.left..now.left],
      from[whole.left..was.left] + from[was.left..now.left],
    )
    prove identical(
      from[whole.right..now.right],
      from[whole.right..was.right] + from[was.right..now.right],
    )
    prove identical(from[was.left..now.left] + from[was.right..now.right], [item])
  } else {
    prove identical(has[..front], had[..front])
    prove identical(has[front..], [item] + had[front..])
    (lefts, rights) = (from[now.left_end..was.left_end], from[now.right_end..was.right_end])
    prove identical(from[now.left_end..whole.left_end], lefts + from[was.left_end..whole.left_end])
    prove identical(
      from[now.right_end..whole.right_end],
      rights + from[was.right_end..whole.right_end],
    )
    prove identical(lefts + rights, [item])
  }
}

// The front takes whichever of the two next items leads.
proof fn front_merges<T: Exact>(
  scale: Weights<T>,
  to: [T],
  earlier: [T],
  from: [T],
  middle: Int,
  whole: Rest,
  was: Rest,
  now: Rest,
) {
  spec merge = whole.merge(scale, from)

  require is_step(to, earlier, from, middle, whole, was, now), now.has_taken(was, 1, 0)
  require is_merging(scale, earlier, from, middle, whole, was)
  require was.left < whole.left_end, was.right < whole.right_end
  require (now.left > was.left) == merge.leads(was.left, was.right)

  claim is_merging(scale, to, from, middle, whole, now)
  claim earned(scale, from, whole, was, now) == 2 * now.left

  step_gains(to, earlier, from, middle, whole, was, now)
  unfold are_merged(done(earlier, middle, whole, was), merge, was)
  unfold are_merged(done(to, middle, whole, now), merge, now)
  unfold credit(merge, now)
  unfold credit(merge, was)
  prove merge.is_cut(now.left, now.right)
  if now.left > was.left {
    two_runs_lemmas.lefts_win(merge, was.left, now.left, was.right)
  } else {
    two_runs_lemmas.rights_win(merge, was.left, was.right, now.right)
  }

  prove identical(merge.merged()[merge.place(was.left, was.right)], from[source(was, now)])
}

// The back takes whichever of the two last items doesn't lead.
proof fn back_merges<T: Exact>(
  scale: Weights<T>,
  to: [T],
  earlier: [T],
  from: [T],
  middle: Int,
  whole: Rest,
  was: Rest,
  now: Rest,
) {
  spec merge = whole.merge(scale, from)

  require is_step(to, earlier, from, middle, whole, was, now), now.has_taken(was, 0, 1)
  require is_merging(scale, earlier, from, middle, whole, was)
  require was.left_end > whole.left, was.right_end > whole.right
  require (now.left_end == was.left_end) == merge.leads(was.left_end - 1, was.right_end - 1)

  claim is_merging(scale, to, from, middle, whole, now)
  claim earned(scale, from, whole, was, now) == 2 * now.left_end

  step_gains(to, earlier, from, middle, whole, was, now)
  unfold are_merged(done(earlier, middle, whole, was), merge, was)
  unfold are_merged(done(to, middle, whole, now), merge, now)
  unfold credit(merge, now)
  unfold credit(merge, was)
  prove merge.is_cut(now.left_end, now.right_end)
  if now.left_end < was.left_end {
    two_runs_lemmas.lefts_win(merge, now.left_end, was.left_end, was.right_end)
  } else {
    two_runs_lemmas.rights_win(merge, was.left_end, now.right_end, was.right_end)
  }

  prove identical(merge.merged()[merge.place(now.left_end, now.right_end)], from[source(was, now)])
}

// With a consistent comparison the ends never cross, and the inversions that remain follow from the
// credit.
pub proof fn merged_so_far<T: Exact>(done: [T], merge: Merge<T>, rest: Rest) {
  require are_merged(done, merge, rest), rest.size() >= 0
  claim merge.has_runs() and rest.left <= rest.left_end and rest.right <= rest.right_end
  claim 2 * rest.inversions(merge.scale, merge.items)
    == credit(merge, rest)
      + 2 * (rest.right_end - rest.right) * rest.left_end
      - rest.left * (rest.left + 1)
      + rest.left_end * (rest.left_end - 1)

  unfold are_merged(done, merge, rest)
  unfold credit(merge, rest)
  prove rest.left <= rest.left_end and rest.right <= rest.right_end
  two_runs_lemmas.between(merge, rest.left, rest.left_end, rest.right, rest.right_end)
}

// So a round's inversions are just what `passes` says.
pub proof fn round_passes<T: Exact>(
  scale: Weights<T>,
  to: [T],
  earlier: [T],
  from: [T],
  middle: Int,
  whole: Rest,
  was: Rest,
  now: Rest,
) {
  spec merge = whole.merge(scale, from)

  require is_merging(scale, earlier, from, middle, whole, was), was.size() >= 0
  require is_merging(scale, to, from, middle, whole, now), now.size() >= 0

  claim now.left <= now.left_end and now.right <= now.right_end
  claim earned(scale, from, whole, was, now)
    == 2 * (passed(was, now) - was.inversions(scale, from) + now.inversions(scale, from))

  merged_so_far(done(earlier, middle, whole, was), merge, was)
  merged_so_far(done(to, middle, whole, now), merge, now)
  prove every n in [was.left, now.left, was.left_end - 1, now.left_end - 1] { n * (n + 1) % 2 == 0 }
  unfold passed(was, now)
}

// The same, for all the steps so far.
pub proof fn all_passes<T: Exact>(
  scale: Weights<T>,
  to: [T],
  from: [T],
  middle: Int,
  whole: Rest,
  rest: Rest,
) {
  require whole.fits(middle, from.size), to.size == from.size
  require is_merging(scale, to, from, middle, whole, rest), rest.size() >= 0
  claim rest.left <= rest.left_end and rest.right <= rest.right_end
  claim earned(scale, from, whole, whole, rest)
    == 2 * (
      passed(whole, rest) - scale.inversions(whole.items(from)) + scale.inversions(rest.items(from))
    )

  merged_so_far(done(to, middle, whole, rest), whole.merge(scale, from), rest)
  starts_merging(scale, to, from, middle, whole)
  round_passes(scale, to, to, from, middle, whole, whole, rest)
}

pub spec fn passed(was: Rest, now: Rest) -> Int {
  opaque
  (was.right_end - was.right) * was.left_end
    - (now.right_end - now.right) * now.left_end
    + (
      now.left * (now.left + 1) - was.left * (was.left + 1) + was.left_end * (was.left_end - 1)
        - now.left_end * (now.left_end - 1)
    ) / 2
}

// If the gap has the items that remain, the whole has its own.
pub proof fn dealt_all<T: Exact>(to: [T], from: [T], middle: Int, whole: Rest, rest: Rest) {
  spec gap = to[rest.start(middle)..rest.end(middle)]

  require whole.fits(middle, from.size), rest.fits(middle, from.size), to.size == from.size
  require rest.is_within(whole), is_dealing(to, from, middle, whole, rest)
  require is_permutation(gap, rest.items(from))

  claim is_permutation(to[whole.start(middle)..whole.end(middle)], whole.items(from))

  (front, back) =
    (to[whole.start(middle)..rest.start(middle)], to[rest.end(middle)..whole.end(middle)])
  unfold done(to, middle, whole, rest)
  unfold are_dealt(done(to, middle, whole, rest), from, whole, rest)
  prove identical(done(to, middle, whole, rest)[..front.size], front)
  prove identical(done(to, middle, whole, rest)[front.size..], back)
  prove identical(to[whole.start(middle)..whole.end(middle)], front + gap + back)
  prove identical(
    from[whole.left..whole.left_end],
    from[whole.left..rest.left]
      + from[rest.left..rest.left_end]
      + from[rest.left_end..whole.left_end],
  )
  prove identical(
    from[whole.right..whole.right_end],
    from[whole.right..rest.right]
      + from[rest.right..rest.right_end]
      + from[rest.right_end..whole.right_end],
  )
}

// If the gap has their merge, the whole has its own.
pub proof fn merged_all<T: Exact>(
  scale: Weights<T>,
  to: [T],
  from: [T],
  middle: Int,
  whole: Rest,
  rest: Rest,
) {
  require whole.fits(middle, from.size), rest.fits(middle, from.size), to.size == from.size
  require rest.is_within(whole), is_merging(scale, to, from, middle, whole, rest)
  require identical(to[rest.start(middle)..rest.end(middle)], scale.sorted(rest.items(from)))
  claim identical(to[whole.start(middle)..whole.end(middle)], scale.sorted(whole.items(from)))

  merge = whole.merge(scale, from)
  (front, back) =
    (to[whole.start(middle)..rest.start(middle)], to[rest.end(middle)..whole.end(middle)])
  unfold done(to, middle, whole, rest)
  unfold are_merged(done(to, middle, whole, rest), merge, rest)
  two_runs_lemmas.between(merge, rest.left, rest.left_end, rest.right, rest.right_end)
  prove identical(done(to, middle, whole, rest)[..front.size], front)
  prove identical(done(to, middle, whole, rest)[front.size..], back)
  prove identical(front, merge.merged()[..front.size])
  prove identical(back, merge.merged()[front.size + rest.size()..])
  prove identical(
    to[whole.start(middle)..whole.end(middle)],
    front + to[rest.start(middle)..rest.end(middle)] + back,
  )
}

// The gap holds two runs, and merging them would make it a part of the goal.
pub spec fn Rest.is_waiting<T: Exact>(
  self,
  scale: Weights<T>,
  to: [T],
  goal: [T],
  middle: Int,
) -> Bool {
  merge_at(scale, @gap(to, middle), @left_end - @left).has_runs()
    and identical(scale.sorted(@gap(to, middle)), @gap(goal, middle))
}

// All is merged but the two gaps, which have all the inversions that remain.
pub spec fn is_woven<T: Exact>(
  scale: Weights<T>,
  to: [T],
  from: [T],
  middle: Int,
  low: Rest,
  high: Rest,
  passes: Int,
) -> Bool {
  goal = scale.sorted(from)
  are_apart(low, high, middle, to.size)
    and to.size == from.size
    and identical(to[..low.start(middle)], goal[..low.start(middle)])
    and identical(
      to[low.end(middle)..high.start(middle)],
      goal[low.end(middle)..high.start(middle)],
    )
    and identical(to[high.end(middle)..], goal[high.end(middle)..])
    and low.is_waiting(scale, to, goal, middle)
    and high.is_waiting(scale, to, goal, middle)
    and passes + scale.inversions(low.gap(to, middle)) + scale.inversions(high.gap(to, middle))
      == scale.inversions(from)
}

// The two halves make up the runs, and the high one was woven after the low one.
spec fn are_halves<T: Exact>(
  to: [T],
  earlier: [T],
  from: [T],
  middle: Int,
  lower: Rest,
  low: Rest,
  upper: Rest,
  high: Rest,
) -> Bool {
  are_apart(lower, upper, middle, from.size)
    and (lower.left, lower.right) == (0, middle)
    and (upper.left, upper.right) == (lower.left_end, lower.right_end)
    and (upper.left_end, upper.right_end) == (middle, from.size)
    and low.remains_of(lower)
    and high.remains_of(upper)
    and to.size == from.size
    and is_same_outside(to, earlier, upper.start(middle), upper.end(middle))
    and low.is_put_back(earlier, from, middle)
    and high.is_put_back(to, from, middle)
}

proof fn halves_dealt<T: Exact>(
  to: [T],
  earlier: [T],
  from: [T],
  middle: Int,
  lower: Rest,
  low: Rest,
  upper: Rest,
  high: Rest,
) {
  require are_halves(to, earlier, from, middle, lower, low, upper, high)
  require is_dealing(earlier, from, middle, lower, low), is_dealing(to, from, middle, upper, high)
  claim is_permutation(to, from)

  dealt_all(earlier, from, middle, lower, low)
  dealt_all(to, from, middle, upper, high)
  prove identical(to, lower.gap(earlier, middle) + upper.gap(to, middle))
  prove identical(
    from,
    from[..upper.left] + from[upper.left..middle] + from[middle..upper.right] + from[upper.right..],
  )
}

// A half that's been put back agrees with the merge of its whole.
proof fn half_merged<T: Exact>(
  scale: Weights<T>,
  to: [T],
  goal: [T],
  from: [T],
  middle: Int,
  whole: Rest,
  rest: Rest,
) {
  require whole.fits(middle, from.size),
    rest.remains_of(whole),
    to.size == from.size,
    goal.size == from.size
  require is_merging(scale, to, from, middle, whole, rest), rest.is_put_back(to, from, middle)
  require identical(whole.gap(goal, middle), scale.sorted(whole.items(from)))
  claim identical(
    to[whole.start(middle)..rest.start(middle)],
    goal[whole.start(middle)..rest.start(middle)],
  )
  claim identical(
    to[rest.end(middle)..whole.end(middle)],
    goal[rest.end(middle)..whole.end(middle)],
  )
  claim rest.is_waiting(scale, to, goal, middle)

  merge = whole.merge(scale, from)
  (front, back) =
    (to[whole.start(middle)..rest.start(middle)], to[rest.end(middle)..whole.end(middle)])
  unfold done(to, middle, whole, rest)
  unfold are_merged(done(to, middle, whole, rest), merge, rest)
  two_runs_lemmas.between(merge, rest.left, rest.left_end, rest.right, rest.right_end)
  prove identical(done(to, middle, whole, rest)[..front.size], front)
  prove identical(done(to, middle, whole, rest)[front.size..], back)
  prove identical(front, merge.merged()[..front.size])
  prove identical(back, merge.merged()[front.size + rest.size()..])
  prove scale.is_run(rest.items(from), 0, rest.left_end - rest.left)
  prove scale.is_run(rest.items(from), rest.left_end - rest.left, rest.size())
}

proof fn halves_merged<T: Exact>(
  scale: Weights<T>,
  to: [T],
  earlier: [T],
  from: [T],
  middle: Int,
  lower: Rest,
  low: Rest,
  upper: Rest,
  high: Rest,
) {
  spec merge = merge_at(scale, from, middle)

  require are_halves(to, earlier, from, middle, lower, low, upper, high)
  require merge.has_runs(), merge.is_cut(upper.left, upper.right)
  require is_merging(scale, earlier, from, middle, lower, low),
    is_merging(scale, to, from, middle, upper, high)

  claim is_woven(
    scale,
    to,
    from,
    middle,
    low,
    high,
    (upper.right - middle) * (middle - upper.left)
      + lower.inversions(scale, from)
      - low.inversions(scale, from)
      + upper.inversions(scale, from)
      - high.inversions(scale, from),
  )

  prove identical(both(from, 0, middle, middle, from.size), from)
  two_runs_lemmas.split(merge, upper.left, upper.right)
  half_merged(scale, earlier, scale.sorted(from), from, middle, lower, low)
  half_merged(scale, to, scale.sorted(from), from, middle, upper, high)
  prove identical(low.gap(to, middle), low.gap(earlier, middle))
}

// Merging both gaps finishes the job.
pub proof fn gaps_merged<T: Exact>(
  scale: Weights<T>,
  items: [T],
  halfway: [T],
  woven: [T],
  from: [T],
  middle: Int,
  low: Rest,
  high: Rest,
  passes: Int,
) {
  require is_woven(scale, woven, from, middle, low, high, passes)
  require is_same_outside(halfway, woven, low.start(middle), low.end(middle))
  require is_same_outside(items, halfway, high.start(middle), high.end(middle))
  require identical(low.gap(halfway, middle), scale.sorted(low.gap(woven, middle)))
  require identical(high.gap(items, middle), scale.sorted(high.gap(woven, middle)))
  claim identical(items, scale.sorted(from))
}
