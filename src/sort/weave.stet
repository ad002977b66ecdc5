// Merges two runs that alternate every few items, where a branch would be mispredicted half of the
// time. So each step chooses its item by arithmetic. A step has to wait for the one before it, so
// the merge is cut in halves, and both are filled from both ends at once.
//
// The runs are read from a copy, `from`, in which the right one starts at `middle`. If they've got
// to the positions l and r there, the next item goes to l + r - middle.

part weave_lemmas

import ../spec/scale { All, Weights, scale_for, weigh }
import ./slice_lemmas { is_same_outside }
import ./tally { Calls, Tally, counted, no_calls }
import ./two_runs_lemmas { Merge, both, merge_at }

// After this many steps at each end, we look at whether one run has won them all.
const round = 32

// A round of fewer steps than this is the last.
const few_steps = 4

// What remains of each run, as positions in the copy.
pub data Rest { left: Int, left_end: Int, right: Int, right_end: Int }

// How many steps each end can take without running off a run. It's negative if the two ends have
// taken the same item, which only an inconsistent comparison can make them do.
inline fn Rest.steps(self) -> Int { min(round, min(@left_end - @left, @right_end - @right)) }

// Merges until one run is nearly used up or keeps winning, and returns what remains of each half.
// That's put back in its gap, with the left run's part first. The items below the cuts are the low
// half.
pub fn weave<T: Plain, E>(
  from: [T],
  middle: Size,
  left_cut: Size,
  right_cut: Size,
  edit to: [T],
  edit tally: Tally,
  all: All<T>,
  before: fn(T, T) -> Bool fails E,
) -> (Rest, Rest) fails E {
  spec scale = scale_for(all, before)
  spec merge = merge_at(scale, from, middle)
  spec is_ready = scale.fit(before) and merge.has_runs() and merge.is_cut(left_cut, right_cut)

  require left_cut <= middle <= right_cut <= from.size, to.size == from.size
  claim if succeeds { are_apart(result.0, result.1, middle, from.size) }
  claim if succeeds { is_permutation(to, from) }
  claim if succeeds and is_ready {
    is_woven(scale, to, from, middle, result.0, result.1, tally.inversions - old tally.inversions)
  }

  tally.add_passes(right_cut - middle, middle - left_cut)
  lower = Rest { left: 0, left_end: left_cut, right: middle, right_end: right_cut }
  upper = Rest { left: left_cut, left_end: middle, right: right_cut, right_end: from.size }
  proof {
    starts_dealing(to, from, middle, lower)
    starts_dealing(to, from, middle, upper)
  }

  proof if is_ready {
    starts_merging(scale, to, from, middle, lower)
    starts_merging(scale, to, from, middle, upper)
  }

  spec crossed = tally.inversions
  var low = lower, high = upper, is_even = true

  // Each round takes some items, so there are fewer rounds than items.
  for _ in 0..from.size {
    invariant low.remains_of(lower) and high.remains_of(upper)
    invariant is_dealing(to, from, middle, lower, low) and is_dealing(to, from, middle, upper, high)
    invariant if is_ready {
      is_merging(scale, to, from, middle, lower, low)
        and is_merging(scale, to, from, middle, upper, high)
        and tally.inversions - crossed + low.inversions(scale, from) + high.inversions(scale, from)
          == lower.inversions(scale, from) + upper.inversions(scale, from)
    }

    steps = min(low.steps(), high.steps())
    if not is_even or steps <= 0 { break }
    spec (earlier, spent) = (to, tally.comparisons)
    var calls = no_calls()
    (new_low, new_high, lefts) = step_both(
      from,
      middle,
      edit to,
      low,
      high,
      steps,
      edit calls,
      proof_only(lower),
      proof_only(upper),
      all,
      before,
    )
    tally.comparisons += 4 * steps
    prove tally.comparisons == spent + calls.count  // The sum is the number of calls.
    if new_low.steps() < 0 or new_high.steps() < 0 { break }

    proof if is_ready {
      round_passes(scale, to, earlier, from, middle, lower, low, new_low)
      round_passes(scale, to, earlier, from, middle, upper, high, new_high)
    }

    tally.inversions += passes(low, new_low) + passes(high, new_high) - lefts
    is_even = not is_lopsided(low, new_low) and not is_lopsided(high, new_high)
    (low, high) = (new_low, new_high)
    if steps < round { break }
  }

  spec both_woven = to
  low = weave_one(
    from,
    middle,
    edit to,
    low,
    edit is_even,
    edit tally,
    proof_only(lower),
    all,
    before,
  )
  spec low_woven = to
  proof done_is_kept(to, both_woven, middle, upper, high, 0, lower.end(middle))
  high =
    weave_one(from, middle, edit to, high, edit is_even, edit tally, proof_only(upper), all, before)
  proof halves_dealt(to, low_woven, from, middle, lower, low, upper, high)
  proof if is_ready {
    halves_merged(scale, to, low_woven, from, middle, lower, low, upper, high)
  }

  (low, high)
}

// Goes on with one half, and puts back what remains of it.
inline fn weave_one<T: Plain, E>(
  from: [T],
  middle: Size,
  edit to: [T],
  take rest: Rest,
  edit is_even: Bool,
  edit tally: Tally,
  whole: ProofOnly<Rest>,
  all: All<T>,
  before: fn(T, T) -> Bool fails E,
) -> Rest fails E {
  spec scale = scale_for(all, before)
  spec is_proper = to.size == from.size
    and whole.fits(middle, from.size)
    and (old rest).remains_of(whole)
    and is_dealing(old to, from, middle, whole, old rest)
  spec is_ready =
    is_proper and scale.fit(before) and is_merging(scale, old to, from, middle, whole, old rest)

  claim if succeeds and is_proper {
    result.remains_of(whole) and result.is_put_back(to, from, middle)
  }

  claim if succeeds and is_proper {
    is_same_outside(to, old to, whole.start(middle), whole.end(middle))
  }

  claim if succeeds and is_proper { is_dealing(to, from, middle, whole, result) }
  claim if succeeds and is_ready {
    is_merging(scale, to, from, middle, whole, result)
      and tally.inversions - old tally.inversions + result.inversions(scale, from)
        == rest.inversions(scale, from)
  }

  for _ in 0..from.size {
    invariant if is_proper {
      rest.remains_of(whole) and is_dealing(to, from, middle, whole, rest)
    }

    invariant if is_proper {
      is_same_outside(to, old to, whole.start(middle), whole.end(middle))
    }

    invariant if is_ready {
      is_merging(scale, to, from, middle, whole, rest)
        and tally.inversions - old tally.inversions + rest.inversions(scale, from)
          == (old rest).inversions(scale, from)
    }

    steps = rest.steps()
    if not is_even or steps <= 0 { break }
    spec (earlier, spent) = (to, tally.comparisons)
    var calls = no_calls()
    (next, lefts) = step_one(from, middle, edit to, rest, steps, edit calls, whole, all, before)
    tally.comparisons += 2 * steps
    prove tally.comparisons == spent + calls.count  // The sum is the number of calls.
    proof if is_proper {
      done_is_kept(to, earlier, middle, whole, rest, rest.start(middle), rest.end(middle))
    }

    if next.steps() < 0 { break }

    proof if is_ready {
      round_passes(scale, to, earlier, from, middle, whole, rest, next)
    }

    tally.inversions += passes(rest, next) - lefts
    is_even = not is_lopsided(rest, next)
    rest = next
    if steps < few_steps { break }
  }

  spec woven = to
  (start, cut) = (rest.left + rest.right - middle, rest.left_end + rest.right - middle)
  to[start..cut].copy_from(from[rest.left..rest.left_end])
  to[cut..cut + rest.right_end - rest.right].copy_from(from[rest.right..rest.right_end])
  proof if is_proper {
    done_is_kept(to, woven, middle, whole, rest, start, rest.end(middle))
  }

  rest
}

// One run won a whole round at one end, so it's time to leap.
inline fn is_lopsided(was: Rest, now: Rest) -> Bool {
  at_front = max(now.left - was.left, now.right - was.right)
  at_back = max(was.left_end - now.left_end, was.right_end - now.right_end)
  max(at_front, at_back) == round
}

// A round's inversions are this, less the sum of the left run's position after each of its steps.
//
// An item that's taken from the right run passes the left ones from that position to
// `was.left_end`, and one that remains has passed those that were taken at the back. The steps that
// took a left item are in the sum too, but their positions are consecutive, and are added back.
pub inline fn passes(was: Rest, now: Rest) -> Int {
  claim result == passed(was, now)

  (at_front, at_back) = (now.left - was.left, was.left_end - now.left_end)
  remaining = now.right_end - now.right
  taken = was.right_end - was.right - remaining
  added_back = at_front * (was.left + now.left + 1) + at_back * (was.left_end + now.left_end - 1)
  taken * was.left_end + remaining * at_back + added_back / 2
}

// Takes steps at all four ends. Returns what remains, and the sum of the left run's positions.
fn step_both<T: Plain, E>(
  from: [T],
  middle: Size,
  edit to: [T],
  take low: Rest,
  take high: Rest,
  steps: Int,
  edit calls: Calls,
  lower: ProofOnly<Rest>,
  upper: ProofOnly<Rest>,
  all: All<T>,
  before: fn(T, T) -> Bool fails E,
) -> (Rest, Rest, Int) fails E {
  spec scale = scale_for(all, before)
  spec is_proper = are_apart(lower, upper, middle, from.size)
    and (old low).remains_of(lower)
    and (old high).remains_of(upper)
    and is_dealing(old to, from, middle, lower, old low)
    and is_dealing(old to, from, middle, upper, old high)
  spec is_ready = is_proper
    and scale.fit(before)
    and is_merging(scale, old to, from, middle, lower, old low)
    and is_merging(scale, old to, from, middle, upper, old high)

  require to.size == from.size, 0 <= steps <= round
  require has_room(low, steps, middle, from.size), has_room(high, steps, middle, from.size)
  claim if succeeds { calls.count == old calls.count + 4 * steps }
  claim if succeeds and is_proper {
    result.0.follows(low, steps) and result.1.follows(high, steps)
  }

  claim if succeeds and is_proper {
    is_dealing(to, from, middle, lower, result.0) and is_dealing(to, from, middle, upper, result.1)
  }

  claim if succeeds and is_proper {
    identical(done(to, middle, lower, low), done(old to, middle, lower, low))
      and identical(done(to, middle, upper, high), done(old to, middle, upper, high))
  }

  claim if succeeds and is_ready {
    is_merging(scale, to, from, middle, lower, result.0)
      and is_merging(scale, to, from, middle, upper, result.1)
      and 2 * result.2
        == earned(scale, from, lower, low, result.0) + earned(scale, from, upper, high, result.1)
  }

  var lefts = 0
  for step in 0..steps {
    invariant calls.count == old calls.count + 4 * step
    invariant if is_proper { low.follows(old low, step) and high.follows(old high, step) }
    invariant if is_proper {
      is_dealing(to, from, middle, lower, low) and is_dealing(to, from, middle, upper, high)
    }

    invariant if is_proper {
      identical(done(to, middle, lower, old low), done(old to, middle, lower, old low))
    }

    invariant if is_proper {
      identical(done(to, middle, upper, old high), done(old to, middle, upper, old high))
    }

    invariant if is_ready {
      is_merging(scale, to, from, middle, lower, low)
        and is_merging(scale, to, from, middle, upper, high)
        and 2 * lefts
          == earned(scale, from, lower, old low, low) + earned(scale, from, upper, old high, high)
    }

    spec earlier = to
    take_both(from, middle, edit to, edit low, edit calls, lower, all, before)
    proof if is_proper {
      other_is_kept(to, earlier, middle, lower, old low, upper, old high, high)
    }

    spec halfway = to
    take_both(from, middle, edit to, edit high, edit calls, upper, all, before)
    proof if is_proper {
      other_is_kept(to, halfway, middle, upper, old high, lower, old low, low)
    }

    lefts += low.left + low.left_end + high.left + high.left_end
  }

  (low, high, lefts)
}

// The same, for one half.
fn step_one<T: Plain, E>(
  from: [T],
  middle: Size,
  edit to: [T],
  take rest: Rest,
  steps: Int,
  edit calls: Calls,
  whole: ProofOnly<Rest>,
  all: All<T>,
  before: fn(T, T) -> Bool fails E,
) -> (Rest, Int) fails E {
  spec scale = scale_for(all, before)
  spec is_proper = whole.fits(middle, from.size)
    and (old rest).remains_of(whole)
    and is_dealing(old to, from, middle, whole, old rest)
  spec is_ready =
    is_proper and scale.fit(before) and is_merging(scale, old to, from, middle, whole, old rest)

  require to.size == from.size, 0 <= steps <= round, has_room(rest, steps, middle, from.size)
  claim if succeeds { calls.count == old calls.count + 2 * steps }
  claim if succeeds and is_proper {
    result.0.follows(rest, steps) and is_dealing(to, from, middle, whole, result.0)
  }

  claim if succeeds and is_proper {
    is_same_outside(to, old to, rest.start(middle), rest.end(middle))
  }

  claim if succeeds and is_ready {
    is_merging(scale, to, from, middle, whole, result.0)
      and 2 * result.1 == earned(scale, from, whole, rest, result.0)
  }

  var lefts = 0
  for step in 0..steps {
    invariant calls.count == old calls.count + 2 * step
    invariant if is_proper {
      rest.follows(old rest, step) and is_dealing(to, from, middle, whole, rest)
    }

    invariant if is_proper {
      is_same_outside(to, old to, (old rest).start(middle), (old rest).end(middle))
    }

    invariant if is_ready {
      is_merging(scale, to, from, middle, whole, rest)
        and 2 * lefts == earned(scale, from, whole, old rest, rest)
    }

    take_both(from, middle, edit to, edit rest, edit calls, whole, all, before)
    lefts += rest.left + rest.left_end
  }

  (rest, lefts)
}

inline fn has_room(rest: Rest, steps: Int, middle: Size, size: Size) -> Bool {
  0 <= rest.left <= rest.left_end <= middle <= rest.right <= rest.right_end <= size
    and steps <= rest.left_end - rest.left
    and steps <= rest.right_end - rest.right
}

// Takes a step at each end.
pub inline fn take_both<T: Plain, E>(
  from: [T],
  middle: Size,
  edit to: [T],
  edit rest: Rest,
  edit calls: Calls,
  whole: ProofOnly<Rest>,
  all: All<T>,
  before: fn(T, T) -> Bool fails E,
) fails E {
  spec scale = scale_for(all, before)
  spec is_proper = to.size == from.size
    and whole.fits(middle, from.size)
    and (old rest).is_within(whole)
    and (old rest).size() >= 2
    and (old rest).left < whole.left_end
    and (old rest).right < whole.right_end
    and whole.left < (old rest).left_end
    and whole.right < (old rest).right_end
    and is_dealing(old to, from, middle, whole, old rest)

  claim if succeeds { calls.count == old calls.count + 2 }
  claim if succeeds and is_proper {
    rest.follows(old rest, 1) and is_dealing(to, from, middle, whole, rest)
  }

  claim if succeeds and is_proper {
    is_same_outside(to, old to, (old rest).start(middle), (old rest).end(middle))
  }

  claim if succeeds
      and is_proper
      and scale.fit(before)
      and is_merging(scale, old to, from, middle, whole, old rest) {
    is_merging(scale, to, from, middle, whole, rest)
      and earned(scale, from, whole, old rest, rest) == 2 * (rest.left + rest.left_end)
  }

  take_first(from, middle, edit to, edit rest, edit calls, whole, all, before)
  take_last(from, middle, edit to, edit rest, edit calls, whole, all, before)
}

// These choose a position and then read it, because a choice between two records becomes a branch.
pub inline fn take_first<T: Plain, E>(
  from: [T],
  middle: Size,
  edit to: [T],
  edit rest: Rest,
  edit calls: Calls,
  whole: ProofOnly<Rest>,
  all: All<T>,
  before: fn(T, T) -> Bool fails E,
) fails E {
  spec scale = scale_for(all, before)
  spec is_proper = to.size == from.size
    and whole.fits(middle, from.size)
    and (old rest).is_within(whole)
    and (old rest).size() > 0
    and (old rest).left < whole.left_end
    and (old rest).right < whole.right_end
    and is_dealing(old to, from, middle, whole, old rest)
  spec is_ready =
    is_proper and scale.fit(before) and is_merging(scale, old to, from, middle, whole, old rest)

  claim if succeeds { calls.count == old calls.count + 1 }
  claim if succeeds and is_proper {
    rest.has_taken(old rest, 1, 0) and is_dealing(to, from, middle, whole, rest)
  }

  claim if succeeds and is_proper {
    is_same_outside(to, old to, rest.start(middle) - 1, rest.start(middle))
  }

  claim if succeeds and is_ready {
    is_merging(scale, to, from, middle, whole, rest)
      and earned(scale, from, whole, old rest, rest) == 2 * rest.left
  }

  proof if is_ready { weigh(scale, from[rest.right], from[rest.left], before) }
  is_right = counted(before(from[rest.right], from[rest.left]), edit calls)
  to[rest.left + rest.right - middle] = from[if is_right { rest.right } else { rest.left }]
  rest.left += 1 - Int(is_right)
  rest.right += Int(is_right)

  proof if is_proper { step_deals(to, old to, from, middle, whole, old rest, rest) }
  proof if is_ready {
    front_merges(scale, to, old to, from, middle, whole, old rest, rest)
  }
}

inline fn take_last<T: Plain, E>(
  from: [T],
  middle: Size,
  edit to: [T],
  edit rest: Rest,
  edit calls: Calls,
  whole: ProofOnly<Rest>,
  all: All<T>,
  before: fn(T, T) -> Bool fails E,
) fails E {
  spec scale = scale_for(all, before)
  spec is_proper = to.size == from.size
    and whole.fits(middle, from.size)
    and (old rest).is_within(whole)
    and (old rest).size() > 0
    and whole.left < (old rest).left_end
    and whole.right < (old rest).right_end
    and is_dealing(old to, from, middle, whole, old rest)
  spec is_ready =
    is_proper and scale.fit(before) and is_merging(scale, old to, from, middle, whole, old rest)

  claim if succeeds { calls.count == old calls.count + 1 }
  claim if succeeds and is_proper {
    rest.has_taken(old rest, 0, 1) and is_dealing(to, from, middle, whole, rest)
  }

  claim if succeeds and is_proper {
    is_same_outside(to, old to, rest.end(middle), rest.end(middle) + 1)
  }

  claim if succeeds and is_ready {
    is_merging(scale, to, from, middle, whole, rest)
      and earned(scale, from, whole, old rest, rest) == 2 * rest.left_end
  }

  proof if is_ready {
    weigh(scale, from[rest.right_end - 1], from[rest.left_end - 1], before)
  }

  is_left = counted(before(from[rest.right_end - 1], from[rest.left_end - 1]), edit calls)
  to[rest.left_end + rest.right_end - middle - 1] =
    from[(if is_left { rest.left_end } else { rest.right_end }) - 1]
  rest.left_end -= Int(is_left)
  rest.right_end -= 1 - Int(is_left)

  proof if is_proper { step_deals(to, old to, from, middle, whole, old rest, rest) }
  proof if is_ready {
    back_merges(scale, to, old to, from, middle, whole, old rest, rest)
  }
}
