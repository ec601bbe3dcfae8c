// Compares and hashes the branches of paths.
//
// A path is *spelled* here with a slash added at its end. So each of its branches ends at a slash,
// other than one at the very start, and to someone who knows its depth it doesn't matter what comes
// after it. Its *head* is a block with the start of that text, which for most paths is all of it.

import masks

pub const head_size = 64
pub type Head = [u8; head_size]

// Returns a mask of where branches end.
pub inline fn ends_in(head: [u8]) -> u64 {
  require head.size == head_size

  masks.bitmask_x64(k => head[k] == '/') & ~1
}

// Removes the first `count` ends from a mask.
pub inline fn without_first(ends: u64, count: Size) -> u64 {
  var left = ends
  for _ in 0..count { left = masks.clear_first_set_bit(left) }
  left
}

// True if a path's head doesn't have all of it.
pub inline fn is_long(head: Head, depth: Size) -> Bool { ends_in(head).count_ones() < depth }

// Returns how many levels two heads share. It may count past the end of either path.
pub inline fn shared_in_heads(a: Head, b: Head) -> Size {
  same = masks.bitmask_x64(k => a[k] == b[k])
  (ends_in(a) & same & ~(same +% 1)).count_ones()
}

// Returns how many levels two spelled paths share.
pub fn shared_in_texts(a: [u8], b: [u8]) -> Size {
  a.common_prefix(b)[1..].count(byte => byte == '/')
}

// Returns where the branch at `level` ends.
pub inline fn end_of_level(text: [u8], level: Size) -> Size {
  var end: Size = 0
  for _ in 0..level { end += 1 + text[end + 1..].find_or_end('/') }
  end
}

// Strangers choose the paths. They mustn't know this, or they could make them all collide.
pub data HashKey { first: u64, second: u64 }

pub fn HashKey.random() -> HashKey {
  bytes = Random.bytes(16)
  HashKey { first: bytes.load_le64(0), second: bytes.load_le64(8) }
}

// Returns the hash of a spelled branch.
pub fn HashKey.hash(self, text: [u8]) -> u32 {
  var hasher = Hasher.new(self)
  hasher.hash(text)
}

// Hashes ever longer branches of one path, without going over their starts again.
pub type Hasher { key: HashKey, state: u64, done: Size = 0 }

pub fn Hasher.new(key: HashKey) -> Hasher { Hasher { key, state: key.first } }

pub inline fn Hasher.hash(edit self, text: [u8]) -> u32 {
  while @done + 16 < text.size {
    @state = @key.mix(@state, text.load_le64(@done), text.load_le64(@done + 8))
    @done += 16
  }

  low = text[@done..].load_le64_padded()
  high = text[min(@done + 8, text.size)..].load_le64_padded()
  u32.wrap(@key.mix(@state, low, high))
}

// Passes `put` the hash of each branch that ends at one of `ends`, from the top down. It does two
// at a time, which saves branches that are hard to predict, so a meaningless one may follow.
pub inline fn HashKey.hash_head(self, head: [u8], ends: u64, put: fn(u32)) {
  require head.size == head_size

  states = @states_in(head)
  var left = ends
  while left != 0 {
    for _ in 0..2 {
      put(@finish(head, states, left))
      left = masks.clear_first_set_bit(left)
    }
  }
}

// Returns the hash of the branch that ends at the first of `ends`.
pub inline fn HashKey.hash_in_head(self, head: [u8], ends: u64) -> u32 {
  require head.size == head_size

  @finish(head, @states_in(head), ends)
}

// Returns the hasher's state before each 16 bytes of a head. They're at the even positions, so that
// the offset of those bytes is also that of their state.
inline fn HashKey.states_in(self, head: [u8]) -> [u64; 8] {
  var states = [@first; 8]
  for k in 0..3 {
    states[2 * k + 2] = @mix(states[2 * k], head.load_le64(16 * k), head.load_le64(16 * k + 8))
  }

  states
}

inline fn HashKey.finish(self, head: [u8], states: [u64; 8], ends: u64) -> u32 {
  end = ends.trailing_zeros()
  at = end & 48
  low = head.load_le64(at) & low_masks[end]
  high = head.load_le64(at + 8) & high_masks[end]
  u32.wrap(@mix(states[at >> 3], low, high))
}

// For a branch that ends at each place in a head, these keep its part of its last 16 bytes.
const low_masks: List<u64> = List.filled_by(head_size + 1, end => low_bytes(end % 16 + 1))
const high_masks: List<u64> = List.filled_by(head_size + 1, end => low_bytes(end % 16 - 7))

fn low_bytes(count: Int) -> u64 {
  if count >= 8 { u64.max_value() } else { (u64(1) << (8 * max(0, count))) - 1 }
}

inline fn HashKey.mix(self, state: u64, low: u64, high: u64) -> u64 {
  (a, b) = (low ^ state, high ^ @second)
  (a *% b) ^ a.mul_high(b)
}
