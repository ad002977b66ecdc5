// The words and lemmas for the proof of a RankIndex.

part of rank_index

// How many of the ranks are in the stretches below this one.
spec fn count_below(ranks: [Int], shift: Int, stretch: Int) -> Int {
  ranks.count(rank => 0 <= shift < 64 and rank >> shift < stretch)
}

pub spec fn RankIndex.is_valid(self) -> Bool {
  0 <= @shift < 64
    and @changed_ranks.sorted((a, b) => a < b)
    and every stretch, start in @starts { start == count_below(@changed_ranks, @shift, stretch) }
}

// Only the changed ranks in a rank's own stretch have to be searched.
proof fn stretch_has_place(ranks: [Int], shift: Int, rank: Int) {
  spec start = count_below(ranks, shift, rank >> shift)
  spec end = count_below(ranks, shift, (rank >> shift) + 1)

  require 0 <= shift < 64

  claim if ranks.sorted((a, b) => a < b) {
    0 <= start <= end <= ranks.size
      and place_of(rank, ranks) == start + place_of(rank, ranks[start..end])
  }

  if ranks.sorted((a, b) => a < b) {
    lowest_are_below(ranks, shift, rank >> shift)
    lowest_are_below(ranks, shift, (rank >> shift) + 1)
    prove every at in 0..start { ranks[at] <= rank }
    prove every at in end..ranks.size { ranks[at] > rank }
    prove ranks == ranks[..start] + ranks[start..end] + ranks[end..]
    prove ranks[..start].count(other => other <= rank) == start
    prove ranks[end..].count(other => other <= rank) == 0
  }
}

proof fn lowest_are_below(ranks: [Int], shift: Int, stretch: Int) {
  require 0 <= shift < 64, ranks.sorted((a, b) => a < b)
  decreases ranks.size
  claim every at, rank in ranks {
    (rank >> shift < stretch) == (at < count_below(ranks, shift, stretch))
  }

  if not ranks.is_empty() { lowest_are_below(ranks[..ranks.size - 1], shift, stretch) }
}
