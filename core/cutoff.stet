// Finds where a fold has to cut, without sorting.

import ./scanning

// Returns the lowest cutoff that leaves no more than `most` weight above it, and that weight. There
// has to be more than `most` above `floor`. It's quickest if the cutoff is about `guess` above
// that.
pub simd fn find_cutoff(
  values: [Int],
  weights: [u16],
  most: Int,
  floor: Int,
  guess: Int,
) -> (Int, Int) {
  require weights.size == values.size, floor >= 0, guess >= 0

  // Look further and further from the guess, until the cutoff is above `low` and at most `high`.
  var spread = guess / 12 + 1
  var low = floor.saturating_add(max(0, guess - spread))
  var high = low.saturating_add(2 * spread)
  var above_high = weight_above(values, weights, high)
  while above_high > most {
    spread = spread.saturating_mul(4)
    (low, high) = (high, high.saturating_add(spread))
    above_high = weight_above(values, weights, high)
  }

  var near_values = List<Int>(), near_weights = List<u16>()
  loop {
    for first in 0..values.size by 64 {
      var near = scanning.mask_where(values, first, value => (value > low) & (value <= high))
      while near != 0 {
        at = first + scanning.take_first(edit near)
        near_values.push(values[at])
        near_weights.push(weights[at])
      }
    }

    above_low = above_high + weight_above(near_values, near_weights, low)
    if above_low > most { break }
    if low == floor { panic("there's too little weight above the floor") }

    spread = spread.saturating_mul(4)
    (low, high, above_high) = (max(floor, low - spread), low, above_low)
    near_values.clear()
    near_weights.clear()
  }

  // Only the few values in that range matter now.
  while high - low > 1 {
    middle = low + (high - low) / 2
    if above_high + weight_above(near_values, near_weights, middle) > most {
      low = middle
    } else {
      high = middle
    }
  }

  (high, above_high + weight_above(near_values, near_weights, high))
}

simd fn weight_above(values: [Int], weights: [u16], cutoff: Int) -> Int {
  require weights.size == values.size

  var sum = 0
  for at, value in values {
    sum += if value > cutoff { Int(weights[at]) } else { 0 }
  }

  sum
}
