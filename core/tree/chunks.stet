// Counts many requests side by side.
//
// Between two folds, the order of the requests makes no difference. So a chunk that's sure to fit
// goes through one step at a time, and each step is a short loop whose passes don't wait for one
// another or depend on a branch that's hard to predict.

part of tree

const chunk_size = 64

// A chunk smaller than this isn't worth it.
const least_chunk = 4

// Some of a batch's requests, and a place on the path of each. Sets of them are kept as masks.
data Chunk {
  first: Size,
  size: Size,
  ids: [u32; chunk_size] = [0; chunk_size],
  levels: [u16; chunk_size] = [0; chunk_size],
} where size <= chunk_size

simd fn Tree.add_chunk(edit self, batch: Batch, first: Size, size: Size) {
  @make_room_for(2 * size)
  var chunk = Chunk { first, size }
  @guess_runs(batch, edit chunk)
  (inside, beyond) = @match_runs(batch, edit chunk)
  @split_runs(inside, edit chunk)
  var unsure = @add_leaves(batch, beyond, edit chunk)
  @count_upward(batch, chunk)
  while unsure != 0 { @add_one(batch, first + take_first(edit unsure)) }
}

// Guesses the deepest run that each request enters. A wrong guess only costs time.
simd fn Tree.guess_runs(self, batch: Batch, edit chunk: Chunk) {
  hint.no_inline()
  for row in 0..chunk.size.ceil_div(row_size) {
    at = chunk.first + row * row_size
    ids = @index.guess_row(batch.hashes[at..], batch.size, batch.depths[at..at + row_size])
    chunk.ids[row * row_size..][..row_size].copy_from(ids)
  }
}

// Finds how many levels each request shares with its run. Returns those that stop short of the
// run's end, and those that have more levels.
simd fn Tree.match_runs(self, batch: Batch, edit chunk: Chunk) -> (u64, u64) {
  hint.no_inline()
  heads = batch.heads[chunk.first..][..chunk.size]
  var lasts = [u16(0); chunk_size], depths = [u16(0); chunk_size]
  for i, head in heads {
    id = chunk.ids[i]
    lasts[i] = @runs[id].last
    chunk.levels[i] = u16(spelling.shared_in_heads(head, @heads[id]))
  }

  depths[..chunk.size].copy_from(batch.depths[chunk.first..][..chunk.size])
  for i in 0..chunk_size {
    chunk.levels[i] = min(chunk.levels[i], min(lasts[i], depths[i]))
  }

  if batch.has_long_paths() {
    for i in 0..chunk.size {
      chunk.levels[i] = u16(@shared_levels(chunk.ids[i], batch, chunk.first + i))
    }
  }

  inside = masks.bitmask_x64(i => chunk.levels[i] < lasts[i])
  (inside, masks.bitmask_x64(i => chunk.levels[i] < depths[i]))
}

// Makes a run end at the place of each request in `chosen`.
simd fn Tree.split_runs(edit self, chosen: u64, edit chunk: Chunk) {
  hint.no_inline()
  var left = chosen
  while left != 0 {
    i = take_first(edit left)
    level = chunk.levels[i]

    // The guess may have been wrong, or an earlier request may have split the run.
    var id = chunk.ids[i]
    while @runs[id].first > level { id = @runs[id].parent }
    chunk.ids[i] = @run_ending_at(Place { id, level })
  }
}

// Adds a leaf for each request in `chosen`, unless its next branch may have a counter after all.
// It returns those requests, which it moves to the root so that they aren't counted.
simd fn Tree.add_leaves(edit self, batch: Batch, chosen: u64, edit chunk: Chunk) -> u64 {
  hint.no_inline()
  var slots = [u32(0); chunk_size], leaves = [root; chunk_size], left = chosen, unsure: u64 = 0
  while left != 0 {
    i = take_first(edit left)
    if @index.take_slot_if_new(batch.hash_below(chunk.first + i, chunk.levels[i])) is some(slot) {
      slots[i] = slot
    } else {
      hint.cold_path()
      unsure |= u64(1) << i
      chunk.ids[i] = root
    }
  }

  left = chosen & ~unsure
  while left != 0 {
    i = take_first(edit left)
    leaves[i] = @new_id()
    @index.fill_slot(slots[i], leaves[i])
  }

  heads = batch.heads[chunk.first..][..chunk.size]
  depths = batch.depths[chunk.first..][..chunk.size]
  bytes = batch.bytes[chunk.first..][..chunk.size]
  left = chosen & ~unsure
  while left != 0 {
    i = take_first(edit left)
    @put_leaf(leaves[i], chunk.ids[i], chunk.levels[i], depths[i], heads[i], bytes[i])
  }

  if batch.has_long_paths() {
    for i, leaf in leaves {
      if leaf != root and batch.long_path(chunk.first + i) is some(text) {
        @long_texts[leaf] = text
      }
    }
  }

  unsure
}

// Adds each request's bytes to its run and those above it.
simd fn Tree.count_upward(edit self, batch: Batch, chunk: Chunk) {
  hint.no_inline()

  // The climbers wait in a ring. Each is always written there, and kept if it's short of the root.
  var ids = [root; chunk_size], amounts = [0; chunk_size], head: u64 = 0, tail: u64 = 0
  for i, bytes in batch.bytes[chunk.first..][..chunk.size] {
    (ids[tail % chunk_size], amounts[tail % chunk_size]) = (chunk.ids[i], bytes)
    tail += u64(Int(chunk.ids[i] != root))
  }

  while head != tail {
    (id, bytes) = (ids[head % chunk_size], amounts[head % chunk_size])
    head +%= 1
    @uppers[id] += bytes
    parent = @runs[id].parent
    (ids[tail % chunk_size], amounts[tail % chunk_size]) = (parent, bytes)
    tail +%= u64(Int(parent != root))
  }
}
