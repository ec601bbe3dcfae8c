// Hashes all the branches of a path in one pass.
//
// Here a path has a slash added at its end, so each of its branches is the text up to a slash,
// other than one at the very start. It's read a block at a time, so the text has to go on for a
// block after that last slash, though what's there doesn't matter.

import hint
import masks

pub const block_size = 64

// Strangers choose the paths. They mustn't know this, or they could make them all collide.
pub data HashKey { first: u64, second: u64 }

pub fn HashKey.random() -> HashKey {
  bytes = Random.bytes(16)
  HashKey { first: bytes.load_le64(0), second: bytes.load_le64(8) }
}

// Returns a mask of the slashes in the block that begins at `at`.
pub inline fn slashes_at(text: [u8], at: Size) -> u64 {
  block = text[at..at + block_size]
  masks.bitmask_x64(k => block[k] == '/')
}

// Returns a mask of the first `count` bytes of a block.
pub inline fn first_bytes(count: Size) -> u64 {
  if count >= block_size { u64.max_value() } else { (u64(1) << count) - 1 }
}

// Returns the hash of the branch at `start` whose last slash is `end` bytes on.
pub inline fn HashKey.hash(self, text: [u8], start: Size, end: Size) -> u32 {
  var state = @first, at = start
  for _ in 0..end / 16 {
    state = @absorb(state, text, at)
    at += 16
  }

  @finish(state, text, at, end % 16)
}

// Puts the hashes of the first `most` branches of a path in `hashes`, from `first` on. Returns how
// many there were, and the size of the last one with its slash.
pub inline fn HashKey.hash_all(
  self,
  text: [u8],
  start: Size,
  size: Size,
  most: Size,
  edit hashes: [u32],
  first: Size,
) -> (Size, Size) {
  var state = @first, done: Size = 0, next = first, covered: Size = 0
  var wanted = ~u64(1)
  loop {
    block = text[start + done..start + done + block_size]
    var slashes = slashes_at(block, 0) & first_bytes(size - done) & wanted
    while slashes.count_ones() > most - (next - first) {
      hint.cold_path()
      slashes &= first_bytes(slashes.bit_width() - 1)
    }

    if slashes != 0 { covered = done + slashes.bit_width() }

    var states = [state; 4]
    for k in 0..3 { states[k + 1] = @absorb(states[k], block, 16 * k) }
    while slashes != 0 {
      end = slashes.trailing_zeros()
      hashes[next] = @finish(states[end >> 4], block, end & 48, end & 15)
      next += 1
      slashes = masks.clear_first_set_bit(slashes)
    }

    done += block_size
    if done >= size or next - first == most { return (next - first, covered) }
    state = @absorb(states[3], block, 48)
    wanted = u64.max_value()
  }
}

// Mixes in the 16 bytes at `at`.
inline fn HashKey.absorb(self, state: u64, text: [u8], at: Size) -> u64 {
  mix(text.load_le64(at) ^ state, text.load_le64(at + 8) ^ @second)
}

// Mixes in the bytes from `at` to `at + last`, inclusive.
inline fn HashKey.finish(self, state: u64, text: [u8], at: Size, last: Size) -> u32 {
  low = text.load_le64(at) & low_masks[last]
  high = text.load_le64(at + 8) & high_masks[last]
  u32.wrap(mix(low ^ state, high ^ @second))
}

const low_masks: List<u64> = List.filled_by(16, last => first_bytes(8 * (last + 1)))
const high_masks: List<u64> = List.filled_by(16, last => first_bytes(8 * max(0, last - 7)))

inline fn mix(a: u64, b: u64) -> u64 { (a *% b) ^ a.mul_high(b) }
