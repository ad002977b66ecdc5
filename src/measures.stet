// Measures of disorder that can be read from a list's sorted order, with no more comparisons.
// In each, `order` has every position once, starting with that of the item which belongs first.

import ./positions { Position }

pub fn farthest_move<P: Position>(order: [P]) -> Int {
  var farthest = 0
  for to, from in order { farthest = max(farthest, (to - from.index()).abs()) }
  farthest
}
