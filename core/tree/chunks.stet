// Counts many requests side by side.
//
// Between two folds, the order of the requests makes no difference. So a chunk that's sure to fit
// goes through one step at a time, and each step is a short loop whose passes don't wait for one
// another or depend on a branch that's hard to predict.

part of tree

import ../scanning

const chunk_size = 64

// A chunk smaller than this isn't worth it.
const least_chunk = 4

// Some of a batch's requests. Sets of them are kept as masks.
data Chunk {
  first: Size,
  size: Size,
  depths: [u16; chunk_size] = [0; chunk_size],

  // A place on the path of each.
  ids: [u32; chunk_size] = [0; chunk_size],
  levels: [u16; chunk_size] = [0; chunk_size],

  // The new run of each that gets one.
  leaves: [u32; chunk_size] = [0; chunk_size],
} where size <= chunk_size

// This isn't `simd`, so the steps aren't inlined, and each has the registers to itself.
fn Tree.add_chunk(edit self, batch: Batch, first: Size, size: Size) {
  @make_room_for(2 * size)
  var chunk = Chunk { first, size }
  @guess_runs(batch, edit chunk)
  (inside, beyond) = @match_runs(batch, edit chunk)
  @split_runs(inside, edit chunk)
  added = @index_leaves(batch, beyond, edit chunk)
  @store_leaves(batch, added, chunk)
  batch.prefetch(first + size, chunk_size)

  // A few are left over, such as those that met another on a new branch.
  var unsure = beyond & ~added
  @count_upward(batch, unsure, edit chunk)
  while unsure != 0 { @add_one(batch, first + scanning.take_first(edit unsure)) }
}

// Guesses the deepest run that each request enters. A wrong guess only costs time.
simd fn Tree.guess_runs(self, batch: Batch, edit chunk: Chunk) {
  for row in 0..chunk.size.ceil_div(row_size) {
    at = chunk.first + row * row_size
    ids = @index.guess_row(batch.hashes[at..], batch.stride, batch.depths[at..at + row_size])
    chunk.ids[row * row_size..][..row_size].copy_from(ids)
  }
}

// Finds how many levels each request shares with its run. Returns those that stop short of the
// run's end, and those that have more levels.
simd fn Tree.match_runs(self, batch: Batch, edit chunk: Chunk) -> (u64, u64) {
  heads = batch.heads[chunk.first..][..chunk.size]
  var lasts = [u16(0); chunk_size]
  for i, head in heads {
    id = chunk.ids[i]
    batch.heads.prefetch(chunk.first + chunk.size + i)
    @uppers.prefetch(id)
    @parents.prefetch(id)
    lasts[i] = @depths[id]
    chunk.levels[i] = u16(spelling.shared_in_heads(head, @heads[id]))
  }

  chunk.depths[..chunk.size].copy_from(batch.depths[chunk.first..][..chunk.size])
  for i in 0..chunk_size {
    chunk.levels[i] = min(chunk.levels[i], min(lasts[i], chunk.depths[i]))
  }

  if batch.has_long_paths() {
    for i in 0..chunk.size {
      chunk.levels[i] = u16(@shared_levels(chunk.ids[i], batch, chunk.first + i))
    }
  }

  inside = masks.bitmask_x64(i => chunk.levels[i] < lasts[i])
  (inside, masks.bitmask_x64(i => chunk.levels[i] < chunk.depths[i]))
}

// Makes a run end at the place of each request in `chosen`.
simd fn Tree.split_runs(edit self, chosen: u64, edit chunk: Chunk) {
  var left = chosen
  while left != 0 {
    i = scanning.take_first(edit left)
    level = chunk.levels[i]

    // The guess may have been wrong, or an earlier request may have split the run.
    var id = chunk.ids[i]
    while id != root and @level_above(id) >= level { id = @parents[id] }
    chunk.ids[i] = @run_ending_at(Place { id, level })
  }
}

// Gives an id and a place in the index to a leaf for each request in `chosen`, unless its next
// branch may have a counter after all. Returns those that got one.
simd fn Tree.index_leaves(edit self, batch: Batch, chosen: u64, edit chunk: Chunk) -> u64 {
  var hashes = [u32(0); chunk_size]
  for i in 0..chunk.size {
    hashes[i] = batch.hash_below(chunk.first + i, chunk.levels[i])
  }

  var slots = [u32(0); chunk_size], before = [u32(0); chunk_size], after = [u32(0); chunk_size]
  var offered: u64 = 0
  for row in 0..chunk.size.ceil_div(row_size) {
    at = row * row_size
    (offers, are_new) = @index.offer_row(hashes[at..at + row_size])
    slots[at..at + row_size].copy_from(offers.slots)
    before[at..at + row_size].copy_from(offers.before)
    after[at..at + row_size].copy_from(offers.after)
    offered |= u64(are_new) << at
  }

  for slot in slots { @index.prefetch(slot) }
  var left = chosen & offered, added = left, next = @free.size
  free = @free[..]
  while left != 0 {
    i = scanning.take_first(edit left)
    leaf = free[next - 1]
    if @index.accept(slots[i], before[i], after[i], leaf, proof_only(hashes[i])) {
      chunk.leaves[i] = leaf
      next -= 1

      // Stores wait for the cache one at a time, but these don't.
      @heads.prefetch(leaf)
      @uppers.prefetch(leaf)
      @doubts.prefetch(leaf)
    } else {
      added &= ~(u64(1) << i)
    }
  }

  @free.truncate(next)
  added
}

// Fills in those leaves, and counts their requests in them.
simd fn Tree.store_leaves(edit self, batch: Batch, chosen: u64, chunk: Chunk) {
  heads = batch.heads[chunk.first..][..chunk.size]
  bytes = batch.bytes[chunk.first..][..chunk.size]
  var left = chosen, added = 0
  while left != 0 {
    i = scanning.take_first(edit left)
    leaf = chunk.leaves[i]
    @heads[leaf] = heads[i]
    (@uppers[leaf], @doubts[leaf]) = (@max_error + bytes[i], @max_error)
    weight = chunk.depths[i] - chunk.levels[i]
    (@parents[leaf], @depths[leaf], @weights[leaf]) = (chunk.ids[i], chunk.depths[i], weight)
    added += weight
  }

  @counters += added
  if batch.has_long_paths() { @store_long_texts(batch, chunk) }
}

fn Tree.store_long_texts(edit self, batch: Batch, chunk: Chunk) {
  for i, leaf in chunk.leaves {
    if leaf != root and batch.long_path(chunk.first + i) is some(text) { @long_texts[leaf] = text }
  }
}

// Adds each request's bytes to its run and those above it, unless it's in `skipped`.
simd fn Tree.count_upward(edit self, batch: Batch, skipped: u64, edit chunk: Chunk) {
  bytes = batch.bytes[chunk.first..][..chunk.size]
  var climbing = ~skipped & (u64.max_value() >> (chunk_size - chunk.size))
  loop {
    climbing &= masks.bitmask_x64(i => chunk.ids[i] != root)
    if climbing == 0 { break }

    var left = climbing
    while left != 0 {
      i = scanning.take_first(edit left)
      id = chunk.ids[i]
      @uppers[id] += bytes[i]
      chunk.ids[i] = @parents[id]
    }
  }
}
