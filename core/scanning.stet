// Tests a block of numbers at once, and then visits only those that passed.

must only panic explicitly

import masks

// Returns a mask of which of the 64 values from `first` on pass a test. There may be fewer.
pub inline fn mask_where(values: [Int], first: Size, passes: fn(Int) -> Bool) -> u64 {
  proved require first <= values.size
  claim every k in 0..64 {
    has_bit(result, k) == (first + k < values.size and passes(values[first + k]))
  }

  if first + 64 <= values.size {
    block = values[first..first + 64]
    return masks.bitmask_x64(k => passes(block[k]))
  }

  var found: u64 = 0
  for k, value in values[first..] { found |= u64(Int(passes(value))) << k }

  found
}

// Removes a mask's lowest bit, and returns its position.
pub inline fn take_first(edit mask: u64) -> Size {
  require mask != 0
  claim result < 64 and has_bit(old mask, result) and mask < old mask
  claim every k in 0..result { not has_bit(old mask, k) }
  claim every k in 0..64 { has_bit(mask, k) == (has_bit(old mask, k) and k != result) }

  first = masks.first_set_bit(mask)
  mask = masks.clear_first_set_bit(mask)
  first
}
