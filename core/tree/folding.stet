// Folds the quieter half of the counters into their parents.

part of tree

import ../scanning

// The parents have counted those bytes already, so it only takes freeing the runs. No run's upper
// bound is above its parent's, so what's left is still a tree.
simd fn Tree.fold(edit self) {
  (floor, uppers) = (@max_error, @uppers[..@size])
  (cutoff, kept) =
    find_cutoff(uppers, @weights[..@size], (@limits.budget - 1) / 2, floor, @last_rise)

  already_free = @free.size
  for first in 0..uppers.size by 64 {
    var folded = scanning.mask_where(uppers, first, upper => (upper > floor) & (upper <= cutoff))
    while folded != 0 { @free.push(u32(first + scanning.take_first(edit folded))) }
  }

  @index.remove_all(@free[already_free..])
  @long_texts.retain((id, _) => uppers[id] > cutoff)
  (@max_error, @last_rise, @counters) = (cutoff, cutoff - floor, 1 + kept)
}
