// Why only the values near the cutoff matter.

part of cutoff

// True if the near values have all the counters between `high` and any cutoff from `low` on.
spec fn is_gathered(
  values: [Int],
  lengths: [u16],
  low: Int,
  high: Int,
  near_values: [Int],
  near_lengths: [u16],
) -> Bool {
  every cutoff in low..=high {
    counters_over(near_values, near_lengths, cutoff)
      == counters_over(values, lengths, cutoff) - counters_over(values, lengths, high)
  }
}

proof fn skip_far_values(
  values: [Int],
  lengths: [u16],
  low: Int,
  high: Int,
  near_values: [Int],
  near_lengths: [u16],
  from: Int,
  to: Int,
) {
  require 0 <= from <= to <= values.size, lengths.size == values.size
  require is_gathered(values[..from], lengths, low, high, near_values, near_lengths)
  require every at in from..to { not low < values[at] <= high }
  decreases to - from
  claim is_gathered(values[..to], lengths, low, high, near_values, near_lengths)

  if from < to {
    skip_far_values(values, lengths, low, high, near_values, near_lengths, from, to - 1)
  }
}

proof fn add_near_value(
  values: [Int],
  lengths: [u16],
  low: Int,
  high: Int,
  near_values: [Int],
  near_lengths: [u16],
  at: Int,
) {
  require 0 <= at < values.size, lengths.size == values.size, near_lengths.size == near_values.size
  require is_gathered(values[..at], lengths, low, high, near_values, near_lengths)
  require low < values[at] <= high
  claim is_gathered(
    values[..at + 1],
    lengths,
    low,
    high,
    near_values + [values[at]],
    near_lengths + [lengths[at]],
  )
}
