// Tests a block of numbers at once, and then visits only those that passed.

import masks

// Returns a mask of which of the 64 values from `first` on pass a test. There may be fewer.
pub inline fn mask_where(values: [Int], first: Size, passes: fn(Int) -> Bool) -> u64 {
  if first + 64 <= values.size {
    block = values[first..first + 64]
    return masks.bitmask_x64(k => passes(block[k]))
  }

  var found: u64 = 0
  for k, value in values[first..] { found |= u64(Int(passes(value))) << k }
  found
}

// Removes a mask's lowest bit, and returns its position.
pub inline fn take_first(edit mask: u64) -> Size {
  require mask != 0

  first = masks.first_set_bit(mask)
  mask = masks.clear_first_set_bit(mask)
  first
}
