// A hash table of ids. It keeps no keys, so the caller has to check an id that it's given.
//
// A bucket has four slots, and a word with a byte of the hash in each, or 0 if it's empty. So one
// load nearly always shows that a hash is absent. An id whose bucket is full is displaced to the
// next that isn't.

must only panic explicitly

part proofs/index

import masks
import ./room { resize }

// Hashes are looked up this many at a time.
pub const row_size = 16
pub type Row = [u32; row_size]

// Any more ids than this would have slots whose numbers don't fit in 32 bits.
pub const most_ids = 5 << 28

pub type Index {
  // By bucket. There's a power of two of them.
  pub readonly tags: List<u32> = [0],

  // By slot.
  ids: List<u32> = [0, 0, 0, 0],

  // By id.
  pub readonly slots: List<u32> = [0],

  displaced: List<Displaced> = [],

  // What the table stands for, which is the hash of each id that's in it.
  pub readonly hashes: ProofOnly<SpecMap<u32, u32>> = proof_only(SpecMap<u32, u32>()),
} where 1 <= tags.size <= 1 << 30 and ids.size == 4 * tags.size

data Displaced { hash: u32, slot: u32 }

// True if the table has just what `hashes` says, where a search will find it.
pub spec fn Index.is_valid(self) -> Bool {
  opaque
  @slots.size < @ids.size and @is_linked() and @is_reachable() and @knows_displaced()
}

pub spec fn Index.is_empty(self) -> Bool {
  every id: u32 { not @hashes.has(id) }
}

// True if this is `before` with one more id.
pub spec fn Index.extends(self, before: Index, hash: u32, id: u32) -> Bool {
  identical(@hashes, before.hashes.with_entry(id, hash)) and @has_sizes_of(before)
}

pub spec fn Index.has_sizes_of(self, other: Index) -> Bool {
  @slots.size == other.slots.size and @tags.size == other.tags.size
}

pub fn Index.new() -> Index {
  claim result.is_valid() and result.is_empty() and result.slots.size == 1

  Index {}
}

// Makes room for the ids below `capacity`. Returns true if it had to be emptied for that.
pub fn Index.grow(edit self, capacity: Size) -> Bool {
  proved require @is_valid() and @slots.size <= capacity <= most_ids
  claim @is_valid() and @slots.size == capacity
  claim if result { @is_empty() } else { identical(@hashes, old @hashes) }

  resize(edit @slots, capacity, 0)

  // With up to five ids to four buckets, at most about one bucket in 25 is full.
  if 4 * capacity <= 5 * @tags.size { return false }

  buckets = 1 << u64((4 * capacity - 1) / 5).bit_width()
  (@tags, @ids) = (List.filled(buckets, u32(0)), List.filled(4 * buckets, u32(0)))
  @displaced.clear()
  @hashes = proof_only(SpecMap<u32, u32>())
  true
}

pub fn Index.clear(edit self) {
  proved require @is_valid()
  claim @is_valid() and @is_empty() and @has_sizes_of(old self)

  @tags.fill(0)
  @displaced.clear()
  @hashes = proof_only(SpecMap<u32, u32>())
}

pub inline fn Index.add(edit self, hash: u32, id: u32) {
  proved require @is_valid() and id < @slots.size and not @hashes.has(id)
  claim @is_valid() and @extends(old self, hash, id)

  var bucket = @bucket_of(hash)
  while zeros_in(@tags[bucket]) == 0 {
    // A search will pass the same buckets, and they're all full.
    invariant bucket < @tags.size and @is_full_between(@bucket_of(hash), bucket)
    decreases @buckets_to_room(bucket)

    bucket = (bucket + 1) % @tags.size
  }

  slot = @take_slot(bucket, hash)
  if bucket != @bucket_of(hash) { @displaced.push(Displaced { hash, slot }) }
  @fill_slot(slot, id)
  @hashes = proof_only(@hashes.with_entry(id, hash))
  proof slot_is_filled(old self, self, hash, id, slot)
}

// A row of hashes' buckets as they are, and as they'd be with the hashes added.
pub data Offers { slots: Row, before: Row, after: Row }

// Finds a slot for each hash. Returns a mask of those that have one at a glance, and that plainly
// no id has yet.
pub inline fn Index.offer_row(self, hashes: [u32]) -> (Offers, u16) {
  require hashes.size == row_size
  claim every k in 0..row_size {
    if has_bit(result.1, k) {
      is_offer(@tags.size, hashes[k], result.0.slots[k], result.0.before[k], result.0.after[k])
    }
  }

  last_bucket = u32(@tags.size - 1)
  var slots: Row = [0; row_size], before: Row = [0; row_size], after: Row = [0; row_size]
  for k in 0..row_size { before[k] = @tags[hashes[k] & last_bucket] }
  for k in 0..row_size {
    invariant every j in 0..k {
      if is_new_in(before[j], hashes[j]) {
        is_offer(@tags.size, hashes[j], slots[j], before[j], after[j])
      }
    }

    place = first_byte(zeros_in(before[k]))
    slots[k] = ((hashes[k] & last_bucket) << 2) | place
    after[k] = before[k] | (tag_of(hashes[k]) << Int(8 * place))
    proof offer_is_made(last_bucket, hashes[k], before[k])
  }

  are_new = masks.bitmask_x16(k => is_new_in(before[k], hashes[k]))
  (Offers { slots, before, after }, are_new)
}

pub inline fn Index.prefetch(self, slot: u32) { @ids.prefetch(slot) }

// Takes up an offer, unless its bucket has changed since.
pub inline fn Index.accept(
  edit self,
  slot: u32,
  before: u32,
  after: u32,
  id: u32,
  hash: ProofOnly<u32>,
) -> Bool {
  proved require @is_valid() and id < @slots.size and not @hashes.has(id)
  proved require is_offer(@tags.size, hash, slot, before, after)
  claim if result {
    @is_valid() and @extends(old self, hash, id)
  } else {
    identical(self, old self)
  }

  // So the caller needn't look for the hash first.
  claim if result {
    every other: u32 { (old @hashes).get(other) != hash }
  }

  if @tags[slot >> 2] != before { return false }
  proof offered_hash_is_absent(self, hash, slot, before, after)
  @tags[slot >> 2] = after
  @fill_slot(slot, id)
  @hashes = proof_only(@hashes.with_entry(id, hash))
  proof slot_is_filled(old self, self, hash, id, slot)
  true
}

inline fn Index.take_slot(edit self, bucket: Size, hash: u32) -> u32 {
  proved require bucket < @tags.size and zeros_in(@tags[bucket]) != 0

  shift = zeros_in(@tags[bucket]).trailing_zeros() & 24
  proof tag_is_put(@tags[bucket], shift >> 3, hash)
  @tags[bucket] |= tag_of(hash) << shift
  u32(4 * bucket + (shift >> 3))
}

inline fn Index.fill_slot(edit self, slot: u32, id: u32) {
  @ids[slot] = id
  @slots[id] = slot
}

// Gives `to` the hash that `from` had.
pub inline fn Index.reassign(edit self, from: u32, to: u32) {
  proved require @is_valid() and @hashes.has(from) and to < @slots.size and not @hashes.has(to)
  claim @is_valid() and @has_sizes_of(old self)
  claim identical(@hashes, (old @hashes).without(from).with_entry(to, (old @hashes)[from]))

  @fill_slot(@slots[from], to)
  @hashes = proof_only(@hashes.without(from).with_entry(to, @hashes[from]))
}

pub inline fn Index.remove_all(edit self, ids: [u32]) {
  proved require @is_valid() and every id in ids { @hashes.has(id) }
  claim @is_valid() and @has_sizes_of(old self)
  claim every id: u32 {
    @hashes.get(id) == if ids.has(id) { none } else { (old @hashes).get(id) }
  }

  for at, id in ids {
    invariant @is_part_of(old self) and identical(@displaced, old @displaced)
    invariant every other: u32 {
      @hashes.has(other) == ((old @hashes).has(other) and not ids[..at].has(other))
    }

    @empty_slot(@slots[id])
  }

  // A search stops at a bucket with room, so no id can stay displaced past one.
  spec staying = @hashes
  var moving = List<(u32, u32)>()
  for at, Displaced { hash, slot } in @displaced.take() {
    invariant is_split(staying, @hashes, moving)
    invariant every j in 0..at { @tag_at((old @displaced)[j].slot) == 0 }

    proof byte_is_masked(@tags[slot >> 2], slot)
    if @tags[slot >> 2] & byte_of(slot) != 0 { moving.push((hash, @ids[slot])) }
    @empty_slot(slot)
  }

  proof rest_are_at_home(old self, self)
  for at, (hash, id) in moving {
    invariant @is_valid() and @has_sizes_of(old self) and is_split(staying, @hashes, moving[at..])

    @add(hash, id)
  }
}

inline fn Index.empty_slot(edit self, slot: u32) {
  proved require @is_linked() and slot < @ids.size
  claim @is_part_of(old self) and identical(@displaced, old @displaced)
  claim @tag_at(slot) == 0
  claim every id: u32 {
    @hashes.has(id) == ((old @hashes).has(id) and @slots[id] != slot)
  }

  proof byte_is_masked(@tags[slot >> 2], slot)
  @hashes = proof_only(if @tag_at(slot) == 0 { @hashes } else { @hashes.without(@ids[slot]) })
  @tags[slot >> 2] &= ~byte_of(slot)
}

// How far a search for a hash has got.
pub type Search { pub readonly hash: u32, pub readonly bucket: Size, place: Size = 0 }

pub inline fn Index.search(self, hash: u32) -> Search {
  claim result.hash == hash and result.bucket < @tags.size
  claim every id: u32 {
    if @hashes.get(id) == hash { @is_ahead(result, id) }
  }

  Search { hash, bucket: @bucket_of(hash) }
}

// Returns the next id that may have the hash. None that has it is left out.
pub inline fn Index.next(self, edit search: Search) -> u32? {
  proved require @is_valid() and search.bucket < @tags.size
  claim search.hash == old search.hash and search.bucket < @tags.size
  claim if result is some(id) {
    @hashes.has(id) and @steps_left(search) < @steps_left(old search)
  }

  claim every id: u32 {
    if @is_ahead(old search, id) {
      result is some(found) and (found == id or @is_ahead(search, id))
    }
  }

  loop {
    invariant every id: u32 {
      if @is_ahead(old search, id) { @is_ahead(search, id) }
    }

    invariant @steps_left(search) <= @steps_left(old search)
    decreases @steps_left(search)

    proof search_gets_there(self, search)
    spec start = search
    tags = @tags[search.bucket]
    if matches_in(tags, search.hash) != 0 {
      for k in search.place..4 {
        if (tags >> (8 * k)) & 0xff == tag_of(search.hash) {
          search.place = k + 1
          return @ids[4 * search.bucket + k]
        }
      }
    }

    if zeros_in(tags) != 0 { return none }
    (search.bucket, search.place) = ((search.bucket + 1) % @tags.size, 0)
  }
}

// Guesses an id for each lane of a row. Lane k has `depths[k]` hashes, which are `stride` apart and
// begin at `hashes[k]`. The guess is for the last of those that seems to be present, or else is 0.
pub inline fn Index.guess_row(self, hashes: [u32], stride: Size, depths: [u16]) -> Row {
  require depths.size == row_size
  proved require @is_valid() and every depth in depths { depth * stride + row_size <= hashes.size }
  claim every id in result { id == 0 or @hashes.has(id) }

  last_bucket = u32(@tags.size - 1)
  var deepest: u16 = 0, counts: Row = [0; row_size]
  for k in 0..row_size { deepest = max(deepest, depths[k]) }

  for k in 0..row_size { counts[k] = depths[k] }

  var buckets: Row = [0; row_size], matches: Row = [0; row_size]
  for level in 0..deepest {
    invariant every j in 0..row_size { @is_guess(buckets[j], matches[j]) }

    row = hashes[level * stride..][..row_size]
    for k in 0..row_size {
      bucket = row[k] & last_bucket
      found = matches_in(@tags[bucket], row[k])
      proof match_is_a_guess(self, row[k])
      is_hit = (found != 0) & (u32(level) < counts[k])
      buckets[k] = if is_hit { bucket } else { buckets[k] }
      matches[k] = if is_hit { found } else { matches[k] }
    }
  }

  // The loads have a loop to themselves, so that the others are vectorized.
  var slots: Row = [0; row_size], ids: Row = [0; row_size]
  for k in 0..row_size {
    invariant every j in 0..k {
      slots[j] < @ids.size and (matches[j] == 0 or @hashes.has(@ids[slots[j]]))
    }

    slots[k] = ((buckets[k] & last_bucket) << 2) | first_byte(matches[k])
    proof guess_is_an_id(self, buckets[k], matches[k])
  }

  for k in 0..row_size { ids[k] = @ids[slots[k]] }
  for k in 0..row_size {
    ids[k] = if matches[k] != 0 { ids[k] } else { 0 }
  }

  ids
}

inline fn Index.bucket_of(self, hash: u32) -> Size { Int(hash) & (@tags.size - 1) }

inline fn tag_of(hash: u32) -> u32 { max(hash >> 24, 1) }
inline fn byte_of(slot: u32) -> u32 { u32(0xff) << (8 * Int(slot & 3)) }

// This is 0 just if no byte is. Otherwise its lowest bit is the top one of the first byte that is.
inline fn zeros_in(word: u32) -> u32 { (word -% 0x0101_0101) & ~word & 0x8080_8080 }

// Returns which byte has the lowest bit of what `zeros_in` returned.
inline fn first_byte(zeros: u32) -> u32 {
  var first: u32 = 3
  first = if zeros & 0x80_0000 != 0 { 2 } else { first }
  first = if zeros & 0x8000 != 0 { 1 } else { first }
  if zeros & 0x80 != 0 { 0 } else { first }
}

inline fn matches_in(tags: u32, hash: u32) -> u32 { zeros_in(tags ^ (tag_of(hash) * 0x0101_0101)) }

// True if a bucket has room, and no id with the hash's tag.
inline fn is_new_in(tags: u32, hash: u32) -> Bool {
  (zeros_in(tags) != 0) & (matches_in(tags, hash) == 0)
}
