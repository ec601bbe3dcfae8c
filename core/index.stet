// A hash table of ids. It keeps no keys, so the caller has to check an id that it's given.
//
// A bucket has four slots, and a word with a byte of the hash in each, or 0 if it's empty. So one
// load nearly always shows that a hash is absent. An id whose bucket is full is displaced to the
// next that isn't.

import masks
import ./room { resize }

// Hashes are looked up this many at a time.
pub const row_size = 16
pub type Row = [u32; row_size]

pub type Index {
  // By bucket. There's a power of two of them.
  tags: List<u32> = [0],

  // By slot.
  ids: List<u32> = [0, 0, 0, 0],

  // By id.
  slots: List<u32> = [],

  displaced: List<Displaced> = [],
} where 1 <= tags.size <= 1 << 30 and ids.size == 4 * tags.size

data Displaced { hash: u32, slot: u32 }

pub fn Index.new() -> Index { Index {} }

// Makes room for the ids below `capacity`. Returns true if it had to be emptied for that.
pub fn Index.grow(edit self, capacity: Size) -> Bool {
  resize(edit @slots, capacity, 0)

  // With up to five ids to four buckets, at most about one bucket in 25 is full.
  if 4 * capacity <= 5 * @tags.size { return false }

  buckets = 1 << u64((4 * capacity - 1) / 5).bit_width()
  (@tags, @ids) = (List.filled(buckets, u32(0)), List.filled(4 * buckets, u32(0)))
  @displaced.clear()
  true
}

pub fn Index.clear(edit self) {
  @tags.fill(0)
  @displaced.clear()
}

pub inline fn Index.add(edit self, hash: u32, id: u32) {
  var bucket = @bucket_of(hash)
  while zeros_in(@tags[bucket]) == 0 { bucket = (bucket + 1) % @tags.size }
  slot = @take_slot(bucket, hash)
  if bucket != @bucket_of(hash) { @displaced.push(Displaced { hash, slot }) }
  @fill_slot(slot, id)
}

// A row of hashes' buckets as they are, and as they'd be with the hashes added.
pub data Offers { slots: Row, before: Row, after: Row }

// Finds a slot for each hash. Returns a mask of those that have one at a glance, and that plainly
// no id has yet.
pub inline fn Index.offer_row(self, hashes: [u32]) -> (Offers, u16) {
  require hashes.size == row_size

  last_bucket = u32(@tags.size - 1)
  var slots: Row = [0; row_size], before: Row = [0; row_size], after: Row = [0; row_size]
  for k in 0..row_size { before[k] = @tags[hashes[k] & last_bucket] }
  for k in 0..row_size {
    place = first_byte(zeros_in(before[k]))
    slots[k] = ((hashes[k] & last_bucket) << 2) | place
    after[k] = before[k] | (tag_of(hashes[k]) << Int(8 * place))
  }

  are_new =
    masks.bitmask_x16(k => (zeros_in(before[k]) != 0) & (matches_in(before[k], hashes[k]) == 0))
  (Offers { slots, before, after }, are_new)
}

pub inline fn Index.prefetch(self, slot: u32) { @ids.prefetch(slot) }

// Takes up an offer, unless its bucket has changed since.
pub inline fn Index.accept(edit self, slot: u32, before: u32, after: u32, id: u32) -> Bool {
  if @tags[slot >> 2] != before { return false }
  @tags[slot >> 2] = after
  @fill_slot(slot, id)
  true
}

inline fn Index.take_slot(edit self, bucket: Size, hash: u32) -> u32 {
  shift = zeros_in(@tags[bucket]).trailing_zeros() & 24
  @tags[bucket] |= tag_of(hash) << shift
  u32(4 * bucket + (shift >> 3))
}

pub inline fn Index.fill_slot(edit self, slot: u32, id: u32) {
  @ids[slot] = id
  @slots[id] = slot
}

// Gives `to` the hash that `from` had.
pub inline fn Index.reassign(edit self, from: u32, to: u32) { @fill_slot(@slots[from], to) }

pub inline fn Index.remove_all(edit self, ids: [u32]) {
  for id in ids { @empty_slot(@slots[id]) }

  // A search stops at a bucket with room, so no id can stay displaced past one.
  var moving = List<(u32, u32)>()
  for Displaced { hash, slot } in @displaced.take() {
    if @tags[slot >> 2] & byte_of(slot) != 0 { moving.push((hash, @ids[slot])) }
    @empty_slot(slot)
  }

  for (hash, id) in moving { @add(hash, id) }
}

inline fn Index.empty_slot(edit self, slot: u32) { @tags[slot >> 2] &= ~byte_of(slot) }

// Returns an id that may have the hash and that `is_it` accepts.
pub inline fn Index.find(self, hash: u32, is_it: fn(u32) -> Bool) -> u32? {
  var bucket = @bucket_of(hash)
  loop {
    tags = @tags[bucket]
    if matches_in(tags, hash) != 0 {
      for k in 0..4 {
        id = @ids[4 * bucket + k]
        if (tags >> (8 * k)) & 0xff == tag_of(hash) and is_it(id) { return id }
      }
    }

    if zeros_in(tags) != 0 { return none }
    bucket = (bucket + 1) % @tags.size
  }
}

// Guesses an id for each lane of a row. Lane k has `depths[k]` hashes, which are `stride` apart and
// begin at `hashes[k]`. The guess is for the last of those that seems to be present, or else is 0.
pub inline fn Index.guess_row(self, hashes: [u32], stride: Size, depths: [u16]) -> Row {
  require depths.size == row_size

  last_bucket = u32(@tags.size - 1)
  var deepest: u16 = 0, counts: Row = [0; row_size]
  for k in 0..row_size { deepest = max(deepest, depths[k]) }
  for k in 0..row_size { counts[k] = depths[k] }

  var buckets: Row = [0; row_size], matches: Row = [0; row_size]
  for level in 0..deepest {
    row = hashes[level * stride..][..row_size]
    for k in 0..row_size {
      bucket = row[k] & last_bucket
      found = matches_in(@tags[bucket], row[k])
      is_hit = (found != 0) & (u32(level) < counts[k])
      buckets[k] = if is_hit { bucket } else { buckets[k] }
      matches[k] = if is_hit { found } else { matches[k] }
    }
  }

  // The loads have a loop to themselves, so that the others are vectorized.
  var slots: Row = [0; row_size], ids: Row = [0; row_size]
  for k in 0..row_size {
    slots[k] = ((buckets[k] & last_bucket) << 2) | first_byte(matches[k])
  }

  for k in 0..row_size { ids[k] = @ids[slots[k]] }
  for k in 0..row_size {
    ids[k] = if matches[k] != 0 { ids[k] } else { 0 }
  }

  ids
}

inline fn Index.bucket_of(self, hash: u32) -> Size { Int(hash) & (@tags.size - 1) }

inline fn tag_of(hash: u32) -> u32 { max(hash >> 24, 1) }
inline fn byte_of(slot: u32) -> u32 { u32(0xff) << (8 * Int(slot & 3)) }

// This is 0 just if no byte is. Otherwise its lowest bit is the top one of the first byte that is.
inline fn zeros_in(word: u32) -> u32 { (word -% 0x0101_0101) & ~word & 0x8080_8080 }

// Returns which byte has the lowest bit of what `zeros_in` returned.
inline fn first_byte(zeros: u32) -> u32 {
  var first: u32 = 3
  first = if zeros & 0x80_0000 != 0 { 2 } else { first }
  first = if zeros & 0x8000 != 0 { 1 } else { first }
  if zeros & 0x80 != 0 { 0 } else { first }
}

inline fn matches_in(tags: u32, hash: u32) -> u32 { zeros_in(tags ^ (tag_of(hash) * 0x0101_0101)) }
