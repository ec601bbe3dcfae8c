// Compares and hashes the branches of paths.
//
// A path is *spelled* here with a slash added at its end. So each of its branches ends at a slash,
// other than one at the very start, and to someone who knows its depth it doesn't matter what comes
// after it. Its *head* is a block with the start of that text, which for most paths is all of it.

import masks

pub const head_size = 64
pub type Head = [u8; head_size]

// Returns a mask of where branches end.
pub inline fn ends_in(head: Head) -> u64 { masks.bitmask_x64(k => head[k] == '/') & ~1 }

// True if a path's head doesn't have all of it.
pub inline fn is_long(head: Head, depth: Size) -> Bool { ends_in(head).count_ones() < depth }

// Returns how many levels two heads share. It may count past the end of either path.
pub inline fn shared_in_heads(a: Head, b: Head) -> Size {
  same = masks.bitmask_x64(k => a[k] == b[k])
  (ends_in(a) & same & ~(same +% 1)).count_ones()
}

// Returns how many levels two spelled paths share.
pub fn shared_in_texts(a: [u8], b: [u8]) -> Size {
  a.common_prefix(b)[1..].count(byte => byte == '/')
}

// Returns where the branch at `level` ends.
pub inline fn end_of_level(text: [u8], level: Size) -> Size {
  var end: Size = 0
  for _ in 0..level { end += 1 + text[end + 1..].find_or_end('/') }
  end
}

// Strangers choose the paths. They mustn't know this, or they could make them all collide.
pub data HashKey { first: u64, second: u64 }

pub fn HashKey.random() -> HashKey {
  bytes = Random.bytes(16)
  HashKey { first: bytes.load_le64(0), second: bytes.load_le64(8) }
}

// Returns the hash of a spelled branch.
pub fn HashKey.hash(self, text: [u8]) -> u32 {
  var hasher = Hasher.new(self)
  hasher.hash(text)
}

// Hashes ever longer branches of one path, without going over their starts again.
pub type Hasher { key: HashKey, state: u64, done: Size = 0 }

pub fn Hasher.new(key: HashKey) -> Hasher { Hasher { key, state: key.first } }

pub inline fn Hasher.hash(edit self, text: [u8]) -> u32 {
  while @done + 16 < text.size {
    @state = @key.mix(@state, text.load_le64(@done), text.load_le64(@done + 8))
    @done += 16
  }

  low = text[@done..].load_le64_padded()
  high = text[min(@done + 8, text.size)..].load_le64_padded()
  u32.wrap(@key.mix(@state, low, high))
}

// Passes `put` the hash of each branch of a path that isn't long, from the top down.
pub inline fn HashKey.hash_head(self, head: Head, depth: Size, put: fn(u32)) {
  // Only every other one is used, so that one number picks both a state and its 16 bytes.
  var states = [@first; 8]
  for k in 0..3 {
    states[2 * k + 2] = @mix(states[2 * k], head.load_le64(16 * k), head.load_le64(16 * k + 8))
  }

  var ends = ends_in(head)
  for _ in 0..depth {
    end = ends.trailing_zeros() & 63
    at = end & 48
    low = head.load_le64(at) & low_masks[end]
    high = head.load_le64(at + 8) & high_masks[end]
    put(u32.wrap(@mix(states[at >> 3], low, high)))
    ends = masks.clear_first_set_bit(ends)
  }
}

// For a branch that ends at each place in a head, these keep its part of its last 16 bytes.
const low_masks: List<u64> = List.filled_by(head_size, end => low_bytes(end % 16 + 1))
const high_masks: List<u64> = List.filled_by(head_size, end => low_bytes(end % 16 - 7))

fn low_bytes(count: Int) -> u64 {
  if count >= 8 { u64.max_value() } else { (u64(1) << (8 * max(0, count))) - 1 }
}

inline fn HashKey.mix(self, state: u64, low: u64, high: u64) -> u64 {
  (a, b) = (low ^ state, high ^ @second)
  (a *% b) ^ a.mul_high(b)
}
