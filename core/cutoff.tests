import random

// The value at rank `most`, when each is repeated by its length and they're sorted from the
// highest.
fn plain_cutoff(values: [Int], lengths: [u16], most: Int) -> Int {
  var repeated = List<Int>()
  for at, value in values { repeated.grow_by(lengths[at], value) }
  repeated.sorted().reversed()[most]
}

test "the cutoff is the one that sorting gives, whatever the guess" (seed: u32, size: u8) {
  var rng = random.new(seed)
  floor = [0, 1000, Int.max_value() - 3][rng.below(3)]
  range = min([2, 1000, Int.max_value()][rng.below(3)], Int.max_value() - floor)
  values = List.filled_by(1 + Int(size), _ => floor + 1 + rng.below(range))
  lengths = values.map(_ => u16(1 + rng.below(3)))
  most = rng.below(lengths.sum(length => Int(length)))

  expected = plain_cutoff(values, lengths, most)
  var above = 0
  for at, value in values {
    if value > expected { above += lengths[at] }
  }

  for guess in [0, 1, expected - floor, rng.below(range), Int.max_value()] {
    expect find_cutoff(values, lengths, most, floor, guess) == (expected, above)
  }
}
