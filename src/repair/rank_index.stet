// Finds a kept item's position from its rank, without searching all of the changed items.

part rank_index_lemmas

import ../plan/plan { kept_position }
import ../plan/rank_lemmas { are_ranks, place_of }

// The ranks are cut into stretches of 2^shift, with few changed items in each, and `starts` has the
// number of changed items below each stretch.
pub data RankIndex { changed_ranks: [Int], shift: Int, starts: List<Int> }

pub fn RankIndex.new(changed_ranks: [Int], kept: Size) -> RankIndex {
  spec is_proper = are_ranks(changed_ranks, kept)

  require changed_ranks.size > 0
  claim if is_proper { result.changed_ranks == changed_ranks and result.is_valid() }

  shift = Int(u64(kept / changed_ranks.size / 2).bit_width())
  var starts = List.filled((kept >> shift) + 2, 0)
  for done, rank in changed_ranks {
    invariant if is_proper { starts.size == (kept >> shift) + 2 }
    invariant if is_proper {
      every at, count in starts {
        count
          == count_below(changed_ranks[..done], shift, at)
            - count_below(changed_ranks[..done], shift, at - 1)
      }
    }

    prove if is_proper { changed_ranks[..done + 1] == changed_ranks[..done] + [rank] }
    starts[(rank >> shift) + 1] += 1
  }

  spec counts = starts
  prove if is_proper { count_below(changed_ranks, shift, -1) == 0 }
  for at in 1..starts.size {
    invariant if is_proper { starts.size == counts.size }
    invariant if is_proper {
      every i, start in starts {
        start == if i < at { count_below(changed_ranks, shift, i) } else { counts[i] }
      }
    }

    starts[at] += starts[at - 1]
  }

  RankIndex { changed_ranks, shift, starts }
}

pub inline fn RankIndex.position_of(self, rank: Int) -> Int {
  claim if rank >= 0 and @is_valid() { result == place_of(rank, @changed_ranks) }

  (start, end) = (@starts[rank >> @shift], @starts[(rank >> @shift) + 1])
  proof stretch_has_place(@changed_ranks, @shift, rank)
  start + kept_position(rank, @changed_ranks[start..end])
}
