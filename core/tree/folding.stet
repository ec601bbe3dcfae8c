// Folds the quieter half of the counters into their parents.

part of tree

import ../scanning

// The parents have counted those bytes already, so it only takes freeing the runs. No run's upper
// bound is above its parent's, so what's left is still a tree.
simd fn Tree.fold(edit self) {
  proved require @is_settled() and @counters > 1 + @model.kept()
  claim @is_settled() and @counters <= 1 + @model.kept() and @model.history == old @model.history

  (floor, uppers) = (@max_error, @uppers[..@size])
  prove every id, run in @model.runs { run.upper > floor or run.length() == 0 } by {
    run_is_sound(@model, id)
  }

  prove @model.counters_over(floor) == @counters - 1
  (cutoff, kept) =
    find_cutoff(uppers, @lengths[..@size], (@limits.budget - 1) / 2, floor, @last_rise)
  proof lengths_agree(self, cutoff, @size)
  proof lengths_agree(self, cutoff - 1, @size)
  proof folded_is_sound(@model, cutoff)
  proof root_is_sound(@model)

  already_free = @free.size
  push_between(uppers, floor, cutoff, edit @free)
  prove every id in 0..@size {
    (floor < uppers[id] <= cutoff) == (@model.is_used(id) and not @model.folded(cutoff).is_used(id))
  }

  prove every id in 0..@size { @model.is_used(id) or @model.run(id) == Run {} } by {
    run_is_sound(@model, id)
  }

  @index.remove_all(@free[already_free..])
  drop_long_texts(edit @long_texts, uppers, cutoff, @model)
  (@max_error, @last_rise, @counters) = (cutoff, cutoff - floor, 1 + kept)

  @model = proof_only(@model.folded(cutoff))
  proof root_is_sound(@model)
  prove are_hashes(@index.hashes, @key, @model)
  prove are_free(@free, @model)
  prove @stores_all(@model.runs)
}

inline fn drop_long_texts(edit texts: Texts, uppers: [Int], cutoff: Int, model: ProofOnly<Model>) {
  proved require are_long_texts(texts, model.runs) and uppers.size == model.runs.size
  proved require every id, run in model.runs { not run.is_used() or uppers[id] == run.upper }
  claim are_long_texts(texts, model.folded(cutoff).runs)

  texts.retain(id => uppers[id] > cutoff)
}

// Adds to a list the position of each value that's above `low` and at most `high`.
inline fn push_between(values: [Int], low: Int, high: Int, edit found: List<u32>) {
  proved require values.size <= most_ids
  claim (old found).is_prefix_of(found)
    and are_between(found[(old found).size..], values, low, high, values.size)

  spec start = found.size
  spec var done = 0
  for first in 0..values.size by 64 {
    invariant done == min(first, values.size) and (old found).is_prefix_of(found)

    spec end = min(first + 64, values.size)
    var left = scanning.mask_where(values, first, value => (value > low) & (value <= high))
    while left != 0 {
      invariant first <= done <= end and (old found).is_prefix_of(found)
      invariant are_between(found[start..], values, low, high, done)
      invariant every k in 0..64 {
        has_bit(left, k) == (done <= first + k < end and low < values[first + k] <= high)
      }

      at = first + scanning.take_first(edit left)
      found.push(u32(at))
      spec done = at + 1
    }

    spec done = end
  }
}

// True if `found` has each position before `end` whose value is in the range, in order.
spec fn are_between(found: [u32], values: [Int], low: Int, high: Int, end: Int) -> Bool {
  end <= values.size
    and (every at in found { at < end and low < values[at] <= high })
    and (every j in 0..found.size {
      every i in 0..j { found[i] < found[j] }
    })
    and every at in 0..end {
      if low < values[at] <= high {
        any other in found { other == at }
      }
    }
}
