// A hash table of ids, with a filter that says at a glance which hashes it lacks. It keeps no keys,
// so the caller has to check an id that it's given. Ids are never 0, and are never removed singly.

import cpu/simd
import ./room { resize }

// Hashes and slots are looked at this many at a time.
pub const row_size = 8

pub type Index {
  // Its low bits pick a hash's first slot. A slot has an id in those bits and the rest of the hash
  // above them, or is 0 if it's empty.
  mask: u32 = 0,
  slots: List<u32> = [],

  // Each hash sets two bits in one word.
  filter: List<u32> = [],
}

// It has no room until it's reset.
pub fn Index.new() -> Index { Index {} }

// The ids that it has room for are those below this.
pub fn Index.capacity(self) -> Size { @filter.size }

// Empties it, and makes room for the ids below `capacity`.
pub fn Index.reset(edit self, capacity: Size) {
  if capacity > @capacity() {
    words = 1 << u64(max(capacity, row_size) - 1).bit_width()
    self = Index { mask: u32(2 * words - 1) }
    resize(edit @slots, 2 * words + row_size, 0)
    resize(edit @filter, words, 0)
  } else {
    @slots.fill(0)
    @filter.fill(0)
  }
}

pub inline fn Index.add(edit self, hash: u32, id: u32) {
  @filter[@word_of(hash)] |= bits_of(hash)
  @overwrite(hash, 0, @slot_of(hash, id))
}

// Gives a hash to `to` in place of `from`, which has to have it.
pub inline fn Index.reassign(edit self, hash: u32, from: u32, to: u32) {
  @overwrite(hash, @slot_of(hash, from), @slot_of(hash, to))
}

// If this is false, no id has the hash.
pub inline fn Index.may_have(self, hash: u32) -> Bool {
  bits_of(hash) & ~@filter[@word_of(hash)] == 0
}

// Returns a mask of `may_have` for the row of hashes that begins at `at`.
pub inline fn Index.may_have_row(self, hashes: [u32], at: Size) -> u32 {
  simd.enable_gathers()
  row = hashes[at..at + row_size]
  last_word = @mask >> 1
  filter = @filter[..=last_word]
  var lacking = [u32(0); row_size], found: u32 = 0
  for k in 0..row_size { lacking[k] = bits_of(row[k]) & ~filter[row[k] & last_word] }
  for k in 0..row_size {
    found |= if lacking[k] == 0 { u32(1) << k } else { 0 }
  }

  found
}

// Returns an id that's likely to have the hash, or 0. It may miss one that's there.
pub inline fn Index.guess(self, hash: u32) -> u32 {
  at = hash & @mask
  row = @slots[at..Int(at) + row_size]
  var found: u32 = 0
  for k in 0..row_size {
    found |= if (row[k] ^ hash) & ~@mask == 0 { u32(1) << k } else { 0 }
  }

  row[found.trailing_zeros() % row_size] & if found == 0 { 0 } else { @mask }
}

// Returns the first id that may have the hash and that `is_it` accepts.
pub inline fn Index.find(self, hash: u32, is_it: fn(u32) -> Bool) -> u32? {
  var at = hash & @mask
  loop {
    for slot in @slots[at..Int(at) + row_size] {
      if slot == 0 { return none }
      if slot ^ hash <= @mask and is_it(slot & @mask) { return slot & @mask }
    }

    at = (at +% row_size) & @mask
  }
}

inline fn Index.overwrite(edit self, hash: u32, from: u32, to: u32) {
  var at = hash & @mask
  loop {
    edit row = @slots[at..Int(at) + row_size]
    var found: u32 = 0
    for k in 0..row_size {
      found |= if row[k] == from { u32(1) << k } else { 0 }
    }

    if found != 0 {
      row[found.trailing_zeros()] = to
      return
    }

    at = (at +% row_size) & @mask
  }
}

inline fn Index.slot_of(self, hash: u32, id: u32) -> u32 { (hash & ~@mask) | id }
inline fn Index.word_of(self, hash: u32) -> u32 { hash & (@mask >> 1) }

inline fn bits_of(hash: u32) -> u32 {
  (u32(1) << Int(hash >> 27)) | (u32(1) << Int((hash >> 22) & 31))
}
