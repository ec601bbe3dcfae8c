// Finds where a fold has to cut, without sorting. Each value is a run's upper bound, and its length
// is how many counters that run has.

must only panic explicitly

part proofs/cutoff

import ./scanning

// How many counters have values above `cutoff`.
pub spec fn counters_over(values: [Int], lengths: [u16], cutoff: Int) -> Int {
  range_list(0, values.size).sum(at => {
    if values[at] > cutoff and at < lengths.size { Int(lengths[at]) } else { 0 }
  })
}

// Returns the lowest cutoff that leaves no more than `most` counters above it, and their number.
// There have to be more than `most` above `floor`. It's quickest if the cutoff is about `guess`
// above that.
pub simd fn find_cutoff(
  values: [Int],
  lengths: [u16],
  most: Int,
  floor: Int,
  guess: Int,
) -> (Int, Int) {
  require lengths.size == values.size, floor >= 0, guess >= 0
  proved require values.size <= 1 << 32 and 0 <= most < counters_over(values, lengths, floor)
  claim result.0 > floor and result.1 == counters_over(values, lengths, result.0)
  claim result.1 <= most < counters_over(values, lengths, result.0 - 1)

  // Look further and further from the guess, until the cutoff is above `low` and at most `high`.
  var spread = guess / 12 + 1
  var low = floor.saturating_add(max(0, guess - spread))
  var high = low.saturating_add(2 * spread)
  var above_high = count_over(values, lengths, high)
  while above_high > most {
    invariant floor <= low <= high and spread >= 1
    invariant above_high == counters_over(values, lengths, high)
    decreases Int.max_value() - high

    spread = spread.saturating_mul(4)
    (low, high) = (high, high.saturating_add(spread))
    above_high = count_over(values, lengths, high)
  }

  var near_values = List<Int>(), near_lengths = List<u16>()
  loop {
    invariant floor <= low <= high and spread >= 1
    invariant above_high == counters_over(values, lengths, high) and above_high <= most
    decreases low - floor

    gather(values, lengths, low, high, edit near_values, edit near_lengths)
    above_low = above_high + count_over(near_values, near_lengths, low)
    if above_low > most { break }

    spread = spread.saturating_mul(4)
    (low, high, above_high) = (max(floor, low - spread), low, above_low)
  }

  // Only the few values in that range matter now.
  spec (least, greatest) = (low, high)
  while high - low > 1 {
    invariant least <= low < high <= greatest
    invariant counters_over(values, lengths, high) <= most < counters_over(values, lengths, low)

    middle = low + (high - low) / 2
    if above_high + count_over(near_values, near_lengths, middle) > most {
      low = middle
    } else {
      high = middle
    }
  }

  (high, above_high + count_over(near_values, near_lengths, high))
}

// Sets the last two lists to the values that are above `low` and at most `high`, and their lengths.
inline fn gather(
  values: [Int],
  lengths: [u16],
  low: Int,
  high: Int,
  edit near_values: List<Int>,
  edit near_lengths: List<u16>,
) {
  proved require lengths.size == values.size
  claim near_lengths.size == near_values.size <= values.size
  claim is_gathered(values, lengths, low, high, near_values, near_lengths)

  near_values.clear()
  near_lengths.clear()
  spec var done = 0
  for first in 0..values.size by 64 {
    invariant done == min(first, values.size) and near_lengths.size == near_values.size <= done

    // The near values stand in for all those so far.
    invariant is_gathered(values[..done], lengths, low, high, near_values, near_lengths)

    spec end = min(first + 64, values.size)
    var near = scanning.mask_where(values, first, value => (value > low) & (value <= high))
    while near != 0 {
      invariant every k in 0..64 {
        has_bit(near, k) == (done <= first + k < end and low < values[first + k] <= high)
      }

      at = first + scanning.take_first(edit near)
      proof skip_far_values(values, lengths, low, high, near_values, near_lengths, done, at)
      proof add_near_value(values, lengths, low, high, near_values, near_lengths, at)
      near_values.push(values[at])
      near_lengths.push(lengths[at])
      spec done = at + 1
    }

    proof skip_far_values(values, lengths, low, high, near_values, near_lengths, done, end)
    spec done = end
  }
}

simd fn count_over(values: [Int], lengths: [u16], cutoff: Int) -> Int {
  require lengths.size == values.size
  proved require values.size <= 1 << 32
  claim result == counters_over(values, lengths, cutoff) and 0 <= result <= values.size << 16

  var sum = 0
  for at, value in values {
    sum += if value > cutoff { Int(lengths[at]) } else { 0 }
  }

  sum
}
