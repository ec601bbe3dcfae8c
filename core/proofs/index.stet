// What makes an index valid, and why each change keeps it so.

part of index

// One of the four tags in a bucket's word.
spec fn tag_in(word: u32, place: Int) -> Int {
  if place == 0 {
    word & 0xff
  } else if place == 1 {
    (word >> 8) & 0xff
  } else if place == 2 {
    (word >> 16) & 0xff
  } else {
    word >> 24
  }
}

spec fn Index.tag_at(self, slot: Int) -> Int {
  if 0 <= slot < @ids.size { tag_in(@tags[slot / 4], slot % 4) } else { 0 }
}

// True if each id has a slot with its tag, and each slot with a tag has an id.
spec fn Index.is_linked(self) -> Bool {
  (every id: u32 {
    if @hashes.has(id) {
      id < @slots.size
        and @slots[id] < @ids.size
        and @ids[@slots[id]] == id
        and @tag_at(@slots[id]) == tag_of(@hashes[id])
    }
  })
    and every slot in 0..@ids.size {
      if @tag_at(slot) != 0 {
        @hashes.has(@ids[slot]) and @slots.get(@ids[slot]) is some(own) and own == slot
      }
    }
}

// True if a search from `home` passes `bucket` before it gets to `end`.
spec fn is_between(home: Int, bucket: Int, end: Int) -> Bool {
  if home <= end { home <= bucket < end } else { home <= bucket or bucket < end }
}

spec fn Index.is_full_between(self, home: Int, end: Int) -> Bool {
  every bucket in 0..@tags.size {
    if is_between(home, bucket, end) { zeros_in(@tags[bucket]) == 0 }
  }
}

spec fn Index.is_reachable(self) -> Bool {
  every id: u32 {
    if @hashes.has(id) and id < @slots.size {
      @is_full_between(@bucket_of(@hashes[id]), @slots[id] / 4)
    }
  }
}

// True if `displaced` is right, and has every id that isn't in its own bucket.
spec fn Index.knows_displaced(self) -> Bool {
  (every entry in @displaced {
    entry.slot < @ids.size
      and @tag_at(entry.slot) != 0
      and @hashes.get(@ids[entry.slot]) == entry.hash
  })
    and every id: u32 {
      if @hashes.has(id) and id < @slots.size and @slots[id] / 4 != @bucket_of(@hashes[id]) {
        any entry in @displaced { entry.slot == @slots[id] }
      }
    }
}

// True if a search has yet to come to an id that has its hash.
pub spec fn Index.is_ahead(self, search: Search, id: u32) -> Bool {
  @hashes.get(id) == search.hash
    and if @slots.get(id) is some(slot) {
      not is_between(@bucket_of(search.hash), slot / 4, search.bucket)
        and (slot / 4 != search.bucket or slot % 4 >= search.place)
    } else {
      true
    }
}

// There are more slots than ids, so some bucket has room.
spec fn Index.bucket_with_room(self) -> Int {
  opaque

  claim 0 <= result < @tags.size and (not @is_valid() or zeros_in(@tags[result]) != 0)

  if @is_valid() { is_never_full(self) }
  @tags.find_where(word => zeros_in(word) != 0) else 0
}

proof fn is_never_full(index: Index) {
  require index.is_valid()
  claim any word in index.tags { zeros_in(word) != 0 }

  if every word in index.tags { zeros_in(word) == 0 } {
    prove every slot in 0..index.ids.size { index.tag_at(slot) != 0 }

    pigeonhole_in_range(index.ids, id => Int(id), 0, index.slots.size)
  }
}

spec fn Index.buckets_to_room(self, bucket: Int) -> Int {
  end = @bucket_with_room()
  if bucket <= end { end - bucket } else { max(0, end + @tags.size - bucket) }
}

// A search ends within this many steps.
pub spec fn Index.steps_left(self, search: Search) -> Int {
  5 * @buckets_to_room(search.bucket) + max(0, 4 - search.place)
}

// True if `after` is `before` with a hash's tag in a place that was empty.
spec fn is_put(before: u32, after: u32, place: Int, hash: u32) -> Bool {
  tag_in(before, place) == 0 and every k in 0..4 {
    tag_in(after, k) == if k == place { Int(tag_of(hash)) } else { tag_in(before, k) }
  }
}

// True if a hash is absent and can have `slot`, for as long as its bucket's word is `before`.
pub spec fn is_offer(buckets: Int, hash: u32, slot: u32, before: u32, after: u32) -> Bool {
  opaque
  1 <= buckets <= 1 << 30
    and slot / 4 == Int(hash) & (buckets - 1)
    and is_put(before, after, slot % 4, hash)
    and every k in 0..4 { tag_in(before, k) != tag_of(hash) }
}

proof fn zeros_are_found(word: u32) {
  claim (zeros_in(word) == 0) == every k in 0..4 { tag_in(word, k) != 0 }
  claim if zeros_in(word) != 0 { tag_in(word, first_byte(zeros_in(word))) == 0 }
}

proof fn matches_are_found(word: u32, hash: u32) {
  claim (matches_in(word, hash) == 0) == every k in 0..4 { tag_in(word, k) != tag_of(hash) }
  claim if matches_in(word, hash) != 0 {
    tag_in(word, first_byte(matches_in(word, hash))) == tag_of(hash)
  }

  spread = tag_of(hash) * 0x0101_0101
  prove every k in 0..4 { tag_in(spread, k) == tag_of(hash) }
  same_tags_cancel(word, spread)
  zeros_are_found(word ^ spread)
}

proof fn same_tags_cancel(a: u32, b: u32) {
  claim every k in 0..4 { (tag_in(a ^ b, k) == 0) == (tag_in(a, k) == tag_in(b, k)) }
}

proof fn tag_is_put(word: u32, place: Int, hash: u32) {
  require 0 <= place < 4, tag_in(word, place) == 0
  claim is_put(word, word | (tag_of(hash) << (8 * place)), place, hash)
}

proof fn offer_is_made(last_bucket: u32, hash: u32, before: u32) {
  require last_bucket < 1 << 30

  spec place = first_byte(zeros_in(before))
  claim if is_new_in(before, hash) {
    is_offer(
      last_bucket + 1,
      hash,
      ((hash & last_bucket) << 2) | place,
      before,
      before | (tag_of(hash) << Int(8 * place)),
    )
  }

  matches_are_found(before, hash)
  if is_new_in(before, hash) { tag_is_put(before, place, hash) }
}

proof fn slot_is_filled(before: Index, after: Index, hash: u32, id: u32, slot: u32) {
  spec (home, bucket) = (before.bucket_of(hash), Int(slot) / 4)

  require before.is_valid(), after.extends(before, hash, id), not before.hashes.has(id)
  require slot < before.ids.size, id < before.slots.size, before.is_full_between(home, bucket)
  require is_put(before.tags[bucket], after.tags[bucket], slot % 4, hash)
  require after.tags == before.tags.with_item_at(bucket, after.tags[bucket])
  require after.ids == before.ids.with_item_at(slot, id),
    after.slots == before.slots.with_item_at(id, slot)
  require after.displaced
    == if bucket == home { before.displaced } else { before.displaced + [Displaced { hash, slot }] }

  claim after.is_valid()

  prove before.tag_at(slot) == 0 and zeros_in(before.tags[bucket]) != 0
  prove every other in 0..after.ids.size {
    after.tag_at(other) == if other == slot { Int(tag_of(hash)) } else { before.tag_at(other) }
  }

  prove after.is_linked()
  prove after.is_reachable()
}

// A search that gets to an id's bucket finds its tag there, and can't stop before that.
proof fn search_gets_there(index: Index, search: Search) {
  spec word = index.tags[search.bucket]

  require index.is_valid(), search.bucket < index.tags.size

  claim every id: u32 {
    if index.is_ahead(search, id) {
      id < index.slots.size
        and index.slots[id] < index.ids.size
        and index.ids[index.slots[id]] == id
        and if index.slots[id] / 4 == search.bucket {
          tag_in(word, index.slots[id] % 4) == tag_of(search.hash)
            and matches_in(word, search.hash) != 0
        } else {
          zeros_in(word) == 0
        }
    }
  }

  matches_are_found(word, search.hash)
}

proof fn offered_hash_is_absent(index: Index, hash: u32, slot: u32, before: u32, after: u32) {
  require index.is_valid(), is_offer(index.tags.size, hash, slot, before, after)
  require slot < index.ids.size, index.tags[slot / 4] == before
  claim every id: u32 { index.hashes.get(id) != hash }

  zeros_are_found(before)
}

proof fn byte_is_masked(word: u32, slot: u32) {
  claim (word & byte_of(slot) != 0) == (tag_in(word, slot % 4) != 0)
  claim every k in 0..4 {
    tag_in(word & ~byte_of(slot), k) == if k == slot % 4 { 0 } else { tag_in(word, k) }
  }
}

// True if this is `whole` with some of its slots emptied.
spec fn Index.is_part_of(self, whole: Index) -> Bool {
  @is_linked()
    and @tags.size == whole.tags.size
    and identical(@ids, whole.ids)
    and identical(@slots, whole.slots)
    and every id: u32 {
      if @hashes.has(id) { @hashes.get(id) == whole.hashes.get(id) }
    }
}

// True if each entry of `all` is either in `part`, or once in `rest`.
spec fn is_split(all: SpecMap<u32, u32>, part: SpecMap<u32, u32>, rest: [(u32, u32)]) -> Bool {
  (every id: u32 {
    part.get(id) == all.get(id) or not part.has(id) and any entry in rest { entry.1 == id }
  })
    and (every entry in rest { all.get(entry.1) == entry.0 and not part.has(entry.1) })
    and every j in 0..rest.size {
      every i in 0..j { rest[i].1 != rest[j].1 }
    }
}

proof fn rest_are_at_home(whole: Index, part: Index) {
  require whole.is_valid(), part.is_part_of(whole), part.displaced.is_empty()
  require every entry in whole.displaced { part.tag_at(entry.slot) == 0 }
  claim part.is_valid()
}

// True if `matches` is 0, or picks a slot of the bucket that has an id.
spec fn Index.is_guess(self, bucket: u32, matches: u32) -> Bool {
  opaque
  matches == 0 or tag_in(@tags[@bucket_of(bucket)], first_byte(matches)) != 0
}

proof fn match_is_a_guess(index: Index, hash: u32) {
  spec bucket = hash & u32(index.tags.size - 1)
  claim index.is_guess(bucket, matches_in(index.tags[bucket], hash))

  matches_are_found(index.tags[bucket], hash)
}

proof fn guess_is_an_id(index: Index, bucket: u32, matches: u32) {
  spec slot = ((bucket & u32(index.tags.size - 1)) << 2) | first_byte(matches)

  require index.is_valid(), index.is_guess(bucket, matches)

  claim slot < index.ids.size and (matches == 0 or index.hashes.has(index.ids[slot]))
}
