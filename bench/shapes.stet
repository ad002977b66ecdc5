// The shapes in which the benchmarks' lists arrive.
import random

pub type Shape =
  | sorted
  | reversed
  | ten_edited
  | some_edited
  | some_nudged
  | some_appended
  | all_near
  | sixteen_batches
  | shuffled

// Where each item belongs, and the positions that changed, if they're known.
pub data Arrival { ranks: List<Int>, changed: List<Int>? = none }

pub fn arrival(shape: Shape, size: Int) -> Arrival {
  var ranks = List.filled_by(size, at => at), rng = random.new(1)
  some_count = size / 100
  match shape {
    :sorted => {}
    :reversed => ranks.reverse()
    :ten_edited => return edited(size, 10)
    :some_edited => return edited(size, some_count)
    :some_nudged => {
      changed = List.filled_by(some_count, _ => rng.below(size))
      for at in changed { ranks[at] = (at + rng.below(17) - 8).clamp(0, size - 1) }
      return Arrival { ranks, changed }
    }
    :some_appended => {
      changed = List.filled_by(some_count, at => size - some_count + at)
      for at in changed { ranks[at] = rng.below(size) }
      return Arrival { ranks, changed }
    }
    :all_near => {
      keys = ranks.map(rank => rank + rng.below(11))
      ranks.sort_by_int(rank => keys[rank])
    }
    :sixteen_batches => {
      rng.shuffle(edit ranks)
      for batch in 0..16 { ranks[size * batch / 16..size * (batch + 1) / 16].sort() }
    }
    :shuffled => rng.shuffle(edit ranks)
  }

  Arrival { ranks }
}

// A sorted list, with this many edits at random.
pub fn edited(size: Int, edits: Int) -> Arrival {
  var ranks = List.filled_by(size, at => at), rng = random.new(1)
  changed = List.filled_by(edits, _ => rng.below(size))
  for at in changed { ranks[at] = rng.below(size) }
  Arrival { ranks, changed }
}
