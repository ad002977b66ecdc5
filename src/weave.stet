// Merges two runs that take turns every few items, where a branch would be mispredicted half of the
// time. So each step chooses its item by arithmetic. A step has to wait for the one before it, so
// the merge is cut in halves, and both are filled from both ends at once.
//
// The runs are read from a copy, `from`, in which the right one starts at `middle`. If they've got
// to the positions l and r there, the next item goes to l + r - middle.

import ./tally { Tally }

// After this many steps at each end, we look at whether one run has won them all.
const round = 32

// A round of fewer steps than this is the last.
const few_steps = 4

// What remains of each run, as positions in the copy.
pub data Rest { left: Int, left_end: Int, right: Int, right_end: Int }

spec fn Rest.size(self) -> Int { @left_end - @left + @right_end - @right }

// How many steps each end can take without running off a run. It's negative if the two ends have
// taken the same item, which only an inconsistent comparison can make them do.
fn Rest.steps(self) -> Int { min(round, min(@left_end - @left, @right_end - @right)) }

// Merges until one run is nearly used up or keeps winning, and returns what remains of each half.
// That's put back in its gap, with the left run's part first. The items below the cuts are the low
// half.
pub fn weave<T: Plain, E>(
  from: [T],
  middle: Size,
  left_cut: Size,
  right_cut: Size,
  edit to: [T],
  edit tally: Tally,
  before: fn(T, T) -> Bool fails E,
) -> [Rest; 2] fails E {
  require left_cut <= middle <= right_cut <= from.size, to.size == from.size

  tally.add_passes(right_cut - middle, middle - left_cut)
  var low = Rest { left: 0, left_end: left_cut, right: middle, right_end: right_cut }
  var high = Rest { left: left_cut, left_end: middle, right: right_cut, right_end: from.size }

  var is_even = true
  while is_even {
    decreases low.size()

    steps = min(low.steps(), high.steps())
    if steps <= 0 { break }
    (new_low, new_high, lefts) = step_both(from, middle, edit to, low, high, steps, before)
    tally.comparisons += 4 * steps
    if new_low.steps() < 0 or new_high.steps() < 0 { break }

    tally.inversions += passes(low, new_low) + passes(high, new_high) - lefts
    is_even = not is_lopsided(low, new_low) and not is_lopsided(high, new_high)
    (low, high) = (new_low, new_high)
    if steps < round { break }
  }

  var rests = [low, high]
  for edit rest in rests {
    while is_even {
      decreases rest.size()

      steps = rest.steps()
      if steps <= 0 { break }
      (next, lefts) = step_one(from, middle, edit to, rest, steps, before)
      tally.comparisons += 2 * steps
      if next.steps() < 0 { break }

      tally.inversions += passes(rest, next) - lefts
      is_even = not is_lopsided(rest, next)
      rest = next
      if steps < few_steps { break }
    }

    (start, cut) = (rest.left + rest.right - middle, rest.left_end + rest.right - middle)
    to[start..cut].copy_from(from[rest.left..rest.left_end])
    to[cut..cut + rest.right_end - rest.right].copy_from(from[rest.right..rest.right_end])
  }

  rests
}

// One run won a whole round at one end, so it's time to leap.
inline fn is_lopsided(was: Rest, now: Rest) -> Bool {
  at_front = max(now.left - was.left, now.right - was.right)
  at_back = max(was.left_end - now.left_end, was.right_end - now.right_end)
  max(at_front, at_back) == round
}

// A round's inversions are this, less the sum of the left run's position after each of its steps.
//
// An item that's taken from the right run passes the left ones from that position to
// `was.left_end`, and one that remains has passed those that were taken at the back. The steps that
// took a left item are in the sum too, but their positions are consecutive, and are added back.
pub inline fn passes(was: Rest, now: Rest) -> Int {
  (at_front, at_back) = (now.left - was.left, was.left_end - now.left_end)
  remaining = now.right_end - now.right
  taken = was.right_end - was.right - remaining
  added_back = at_front * (was.left + now.left + 1) + at_back * (was.left_end + now.left_end - 1)
  taken * was.left_end + remaining * at_back + added_back / 2
}

// Takes steps at all four ends. Returns what remains, and the sum of the left run's positions.
fn step_both<T: Plain, E>(
  from: [T],
  middle: Size,
  edit to: [T],
  take low: Rest,
  take high: Rest,
  steps: Int,
  before: fn(T, T) -> Bool fails E,
) -> (Rest, Rest, Int) fails E {
  require to.size == from.size, steps <= round
  require has_room(low, steps, middle, from.size), has_room(high, steps, middle, from.size)
  claim if succeeds and steps > 0 { result.0.size() == low.size() - 2 * steps }

  var lefts = 0
  for done in 0..steps {
    invariant low.size() == (old low).size() - 2 * done

    take_first(from, middle, edit to, edit low, before)
    take_last(from, middle, edit to, edit low, before)
    take_first(from, middle, edit to, edit high, before)
    take_last(from, middle, edit to, edit high, before)
    lefts += low.left + low.left_end + high.left + high.left_end
  }

  (low, high, lefts)
}

// The same, for one half.
fn step_one<T: Plain, E>(
  from: [T],
  middle: Size,
  edit to: [T],
  take rest: Rest,
  steps: Int,
  before: fn(T, T) -> Bool fails E,
) -> (Rest, Int) fails E {
  require to.size == from.size, steps <= round, has_room(rest, steps, middle, from.size)
  claim if succeeds and steps > 0 { result.0.size() == rest.size() - 2 * steps }

  var lefts = 0
  for done in 0..steps {
    invariant rest.size() == (old rest).size() - 2 * done

    take_first(from, middle, edit to, edit rest, before)
    take_last(from, middle, edit to, edit rest, before)
    lefts += rest.left + rest.left_end
  }

  (rest, lefts)
}

inline fn has_room(rest: Rest, steps: Int, middle: Size, size: Size) -> Bool {
  0 <= rest.left <= rest.left_end <= middle <= rest.right <= rest.right_end <= size
    and steps <= rest.left_end - rest.left
    and steps <= rest.right_end - rest.right
}

// These choose a position and then read it, because a choice between two records becomes a branch.
pub inline fn take_first<T: Plain, E>(
  from: [T],
  middle: Size,
  edit to: [T],
  edit rest: Rest,
  before: fn(T, T) -> Bool fails E,
) fails E {
  is_right = before(from[rest.right], from[rest.left])
  to[rest.left + rest.right - middle] = from[if is_right { rest.right } else { rest.left }]
  rest.left += 1 - Int(is_right)
  rest.right += Int(is_right)
}

pub inline fn take_last<T: Plain, E>(
  from: [T],
  middle: Size,
  edit to: [T],
  edit rest: Rest,
  before: fn(T, T) -> Bool fails E,
) fails E {
  is_left = before(from[rest.right_end - 1], from[rest.left_end - 1])
  to[rest.left_end + rest.right_end - middle - 1] =
    from[(if is_left { rest.left_end } else { rest.right_end }) - 1]
  rest.left_end -= Int(is_left)
  rest.right_end -= 1 - Int(is_left)
}
