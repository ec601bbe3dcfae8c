// Finds where a fold has to cut, without sorting.

must only panic explicitly

part proofs/cutoff

import ./scanning

// The weights of the values that are above `cutoff`, added up.
pub spec fn weight_over(values: [Int], weights: [u16], cutoff: Int) -> Int {
  range_list(0, values.size).sum(at => {
    if values[at] > cutoff and at < weights.size { Int(weights[at]) } else { 0 }
  })
}

// Returns the lowest cutoff that leaves no more than `most` weight above it, and that weight. There
// has to be more than `most` above `floor`. It's quickest if the cutoff is about `guess` above
// that.
pub simd fn find_cutoff(
  values: [Int],
  weights: [u16],
  most: Int,
  floor: Int,
  guess: Int,
) -> (Int, Int) {
  require weights.size == values.size, floor >= 0, guess >= 0
  proved require values.size <= 1 << 32 and 0 <= most < weight_over(values, weights, floor)
  claim result.0 > floor and result.1 == weight_over(values, weights, result.0)
  claim result.1 <= most < weight_over(values, weights, result.0 - 1)

  // Look further and further from the guess, until the cutoff is above `low` and at most `high`.
  var spread = guess / 12 + 1
  var low = floor.saturating_add(max(0, guess - spread))
  var high = low.saturating_add(2 * spread)
  var above_high = weight_above(values, weights, high)
  while above_high > most {
    invariant floor <= low <= high and spread >= 1
    invariant above_high == weight_over(values, weights, high)
    decreases Int.max_value() - high

    spread = spread.saturating_mul(4)
    (low, high) = (high, high.saturating_add(spread))
    above_high = weight_above(values, weights, high)
  }

  var near_values = List<Int>(), near_weights = List<u16>()
  loop {
    invariant floor <= low <= high and spread >= 1
    invariant above_high == weight_over(values, weights, high) and above_high <= most
    decreases low - floor

    gather(values, weights, low, high, edit near_values, edit near_weights)
    above_low = above_high + weight_above(near_values, near_weights, low)
    if above_low > most { break }

    spread = spread.saturating_mul(4)
    (low, high, above_high) = (max(floor, low - spread), low, above_low)
  }

  // Only the few values in that range matter now.
  spec (least, greatest) = (low, high)
  while high - low > 1 {
    invariant least <= low < high <= greatest
    invariant weight_over(values, weights, high) <= most < weight_over(values, weights, low)

    middle = low + (high - low) / 2
    if above_high + weight_above(near_values, near_weights, middle) > most {
      low = middle
    } else {
      high = middle
    }
  }

  (high, above_high + weight_above(near_values, near_weights, high))
}

// Sets the last two lists to the values that are above `low` and at most `high`, and their weights.
inline fn gather(
  values: [Int],
  weights: [u16],
  low: Int,
  high: Int,
  edit near_values: List<Int>,
  edit near_weights: List<u16>,
) {
  proved require weights.size == values.size
  claim near_weights.size == near_values.size <= values.size
  claim is_gathered(values, weights, low, high, near_values, near_weights)

  near_values.clear()
  near_weights.clear()
  spec var done = 0
  for first in 0..values.size by 64 {
    invariant done == min(first, values.size) and near_weights.size == near_values.size <= done

    // The near values stand in for all those so far.
    invariant is_gathered(values[..done], weights, low, high, near_values, near_weights)

    spec end = min(first + 64, values.size)
    var near = scanning.mask_where(values, first, value => (value > low) & (value <= high))
    while near != 0 {
      invariant every k in 0..64 {
        has_bit(near, k) == (done <= first + k < end and low < values[first + k] <= high)
      }

      at = first + scanning.take_first(edit near)
      proof skip_far_values(values, weights, low, high, near_values, near_weights, done, at)
      proof add_near_value(values, weights, low, high, near_values, near_weights, at)
      near_values.push(values[at])
      near_weights.push(weights[at])
      spec done = at + 1
    }

    proof skip_far_values(values, weights, low, high, near_values, near_weights, done, end)
    spec done = end
  }
}

simd fn weight_above(values: [Int], weights: [u16], cutoff: Int) -> Int {
  require weights.size == values.size
  proved require values.size <= 1 << 32
  claim result == weight_over(values, weights, cutoff) and 0 <= result <= values.size << 16

  var sum = 0
  for at, value in values {
    sum += if value > cutoff { Int(weights[at]) } else { 0 }
  }

  sum
}
