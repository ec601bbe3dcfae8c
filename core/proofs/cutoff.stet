// Why only the values near the cutoff matter.

part of cutoff

// True if the near values have all the weight that's between `high` and any cutoff from `low` on.
spec fn is_gathered(
  values: [Int],
  weights: [u16],
  low: Int,
  high: Int,
  near_values: [Int],
  near_weights: [u16],
) -> Bool {
  every cutoff in low..=high {
    weight_over(near_values, near_weights, cutoff)
      == weight_over(values, weights, cutoff) - weight_over(values, weights, high)
  }
}

proof fn skip_far_values(
  values: [Int],
  weights: [u16],
  low: Int,
  high: Int,
  near_values: [Int],
  near_weights: [u16],
  from: Int,
  to: Int,
) {
  require 0 <= from <= to <= values.size, weights.size == values.size
  require is_gathered(values[..from], weights, low, high, near_values, near_weights)
  require every at in from..to { not low < values[at] <= high }
  decreases to - from
  claim is_gathered(values[..to], weights, low, high, near_values, near_weights)

  if from < to {
    skip_far_values(values, weights, low, high, near_values, near_weights, from, to - 1)
  }
}

proof fn add_near_value(
  values: [Int],
  weights: [u16],
  low: Int,
  high: Int,
  near_values: [Int],
  near_weights: [u16],
  at: Int,
) {
  require 0 <= at < values.size, weights.size == values.size, near_weights.size == near_values.size
  require is_gathered(values[..at], weights, low, high, near_values, near_weights)
  require low < values[at] <= high
  claim is_gathered(
    values[..at + 1],
    weights,
    low,
    high,
    near_values + [values[at]],
    near_weights + [weights[at]],
  )
}
