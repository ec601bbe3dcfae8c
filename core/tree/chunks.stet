// Counts many requests side by side.
//
// Between two folds, the order of the requests makes no difference. So a chunk that's sure to fit
// goes through one step at a time, and each step is a short loop whose passes don't wait for one
// another or depend on a branch that's hard to predict.

part of tree

import ../scanning

const chunk_size = 64

// A chunk smaller than this isn't worth it.
const least_chunk = 4

// Some of a batch's requests. Sets of them are kept as masks.
data Chunk {
  first: Size,
  size: Size,
  depths: [u16; chunk_size] = [0; chunk_size],

  // A place on the path of each.
  ids: [u32; chunk_size] = [0; chunk_size],
  levels: [u16; chunk_size] = [0; chunk_size],

  // The new run of each that gets one.
  leaves: [u32; chunk_size] = [0; chunk_size],
} where size <= chunk_size

// This isn't `simd`, so the steps aren't inlined, and each has the registers to itself.
fn Tree.add_chunk(edit self, batch: Batch, first: Size, size: Size) {
  spec requests = batch.requests[first..first + size]
  proved require @is_valid()
    and @takes(batch)
    and 0 < size <= chunk_size
    and first + size <= batch.size
  proved require @model.total() + all_bytes(requests) <= Int.max_value()
    and @counters + size * batch.depth <= @limits.budget
  claim @is_valid() and @model.history == old @model.history + requests

  prove every i in 0..size { batch.holds(first + i) and requests[i].bytes >= 0 }
  @reserve_ids(2 * size)
  var chunk = Chunk { first, size }
  @guess_runs(batch, edit chunk)
  (inside, beyond) = @match_runs(batch, edit chunk)
  @split_runs(inside, edit chunk, proof_only(batch))
  stored: ProofOnly<List<Run>> = proof_only(@model.runs)
  added = @index_leaves(batch, beyond, edit chunk)

  // A few are left over, such as those that met another on a new branch.
  unsure = beyond & ~added
  prove every i in 0..chunk_size {
    has_bit(unsure, i) == (has_bit(beyond, i) and not has_bit(added, i))
  }

  @count_chunk(batch, added, unsure, edit chunk, stored)
  proof if @max_error > 0 { stays_crowded(old @model.history, @model.history, @limits) }
  @add_each(batch, first, unsure, proof_only(old @model.history), proof_only(size))
}

// Counts the requests that aren't `unsure`. The model has their leaves, and `stored` hasn't yet.
inline fn Tree.count_chunk(
  edit self,
  batch: Batch,
  added: u64,
  unsure: u64,
  edit chunk: Chunk,
  stored: ProofOnly<List<Run>>,
) {
  spec all = (old chunk).requests(batch)
  spec requests = leaving_out(all, unsure)
  proved require @has_model() and @is_indexed() and are_free(@free, @model) and @climbs.is_empty()
  proved require @stores_all(stored) and are_long_texts(@long_texts, stored)
  proved require @takes(batch)
    and chunk.is_in(batch)
    and chunk.is_placed(@model, batch, 0)
    and chunk.has_leaves(@model, batch, added, stored)
  proved require every i in 0..chunk_size { has_bit(added, i) == (chunk.leaves[i] != root) }
  proved require every i in 0..chunk.size {
    has_bit(unsure, i) == (chunk.levels[i] < chunk.depths[i] and not has_bit(added, i))
  }

  proved require @model.total() + all_bytes(all) <= Int.max_value()
  claim @is_settled() and @model.history == old @model.history + requests and are_counts(requests)

  proof chunk_is_ready(@model, batch, chunk, added, unsure, stored)
  @start_climbs(proof_only(requests), stored)
  prove every i in 0..chunk.size {
    @climbs[i].request == requests[i] and batch.holds(chunk.first + i)
  }

  prove chunk.is_climbing(@model, batch, @climbs, added, unsure)
  @store_leaves(batch, added, chunk, proof_only(unsure), stored)
  if batch.has_long_paths() { @store_long_texts(batch, chunk, proof_only(added), stored) }
  prove are_long_texts(@long_texts, @model.runs)
  batch.prefetch(chunk.first + chunk.size, chunk_size)
  @count_upward(batch, unsure, edit chunk)
  @finish_climbs()
}

// Counts the requests that a chunk left out, one at a time. `before` is the history before it.
inline fn Tree.add_each(
  edit self,
  batch: Batch,
  first: Size,
  chosen: u64,
  before: ProofOnly<List<Request>>,
  size: ProofOnly<Int>,
) {
  spec requests = batch.requests[first..first + size]
  proved require @is_valid()
    and @takes(batch)
    and 0 <= size <= chunk_size
    and first + size <= batch.size
  proved require every i in size..chunk_size { not has_bit(chosen, i) }
  proved require @model.history == before + leaving_out(requests, chosen)
    and are_counts(before + requests)
  proved require all_bytes(before + requests) <= Int.max_value()
  claim @is_valid() and @model.history == before + requests

  var left = chosen
  while left != 0 {
    invariant @is_valid() and have_same_totals(@model.history, before + leaving_out(requests, left))
    invariant every i in size..chunk_size { not has_bit(left, i) }
    decreases left

    spec earlier = left
    i = scanning.take_first(edit left)
    proof one_more_is_in(@model.history, before, requests, earlier, left, i)
    @add_one(batch, first + i)
  }

  proof reordered_is_sound(@model, before + requests)
  proof if @max_error > 0 { stays_crowded(@model.history, before + requests, @limits) }
  @model = proof_only(Model { ..@model, history: before + requests })
  prove are_hashes(@index.hashes, @key, @model) and are_free(@free, @model)
}

// Guesses the deepest run that each request enters. A wrong guess only costs time.
simd fn Tree.guess_runs(self, batch: Batch, edit chunk: Chunk) {
  proved require @is_indexed()
    and @takes(batch)
    and chunk.is_in(batch)
    and every id in chunk.ids { @model.is_run(id) }
  claim every id in chunk.ids { @model.is_run(id) }

  for row in 0..chunk.size.ceil_div(row_size) {
    at = chunk.first + row * row_size
    ids = @index.guess_row(batch.hashes[at..], batch.stride, batch.depths[at..at + row_size])
    chunk.ids[row * row_size..][..row_size].copy_from(ids)
  }
}

// Finds how many levels each request shares with its run. Returns those that stop short of the
// run's end, and those that have more levels.
simd fn Tree.match_runs(self, batch: Batch, edit chunk: Chunk) -> (u64, u64) {
  proved require @is_readable()
    and @takes(batch)
    and chunk.is_in(batch)
    and every id in chunk.ids { @model.is_run(id) }
  proved require every depth in chunk.depths { depth == 0 }
  claim chunk.is_placed(@model, batch, result.0)
  claim every i in 0..chunk_size {
    has_bit(result.1, i) == (i < chunk.size and chunk.levels[i] < chunk.depths[i])
  }

  prove every i in 0..chunk.size {
    batch.holds(chunk.first + i) and @stores(chunk.ids[i], @model.run(chunk.ids[i]))
  }

  heads = batch.heads[chunk.first..][..chunk.size]
  var lasts = [u16(0); chunk_size]
  for i, head in heads {
    invariant every j in 0..i {
      spelling.share_in_heads(heads[j], @heads[chunk.ids[j]], chunk.levels[j])
    }

    id = chunk.ids[i]
    batch.heads.prefetch(chunk.first + chunk.size + i)
    @uppers.prefetch(id)
    @parents.prefetch(id)
    lasts[i] = @depths[id]
    chunk.levels[i] = u16(spelling.shared_in_heads(head, @heads[id]))
  }

  spec in_heads = chunk.levels
  chunk.depths[..chunk.size].copy_from(batch.depths[chunk.first..][..chunk.size])
  for i in 0..chunk_size {
    chunk.levels[i] = min(chunk.levels[i], min(lasts[i], chunk.depths[i]))
  }

  if batch.has_long_paths() {
    for i in 0..chunk.size {
      invariant every j in 0..i {
        share(chunk.path(batch, j), @model.run(chunk.ids[j]).path, chunk.levels[j])
      }

      chunk.levels[i] = u16(@shared_levels(chunk.ids[i], batch, chunk.first + i))
    }
  } else {
    prove every i in 0..chunk.size {
      share(chunk.path(batch, i), @model.run(chunk.ids[i]).path, chunk.levels[i])
    } by {
      spelling.heads_tell(
        heads[i],
        @heads[chunk.ids[i]],
        chunk.path(batch, i),
        @model.run(chunk.ids[i]).path,
        in_heads[i],
      )
    }
  }

  inside = masks.bitmask_x64(i => chunk.levels[i] < lasts[i])
  prove every i in 0..chunk_size { has_bit(inside, i) == (chunk.levels[i] < lasts[i]) }
  (inside, masks.bitmask_x64(i => chunk.levels[i] < chunk.depths[i]))
}

// Makes a run end at the place of each request in `chosen`.
simd fn Tree.split_runs(edit self, chosen: u64, edit chunk: Chunk, batch: ProofOnly<Batch>) {
  proved require @is_settled()
    and @has_ids_for(2 * chunk.size)
    and chunk.is_placed(@model, batch, chosen)
  claim @is_settled() and @has_ids_for(chunk.size) and chunk.is_placed(@model, batch, 0)
  claim @model.history == old @model.history and @counters == old @counters

  var left = chosen
  spec var done = 0
  while left != 0 {
    invariant @is_settled()
      and @has_ids_for(2 * chunk.size - done)
      and chunk.is_placed(@model, batch, left)
    invariant @model.history == old @model.history and @counters == old @counters
    invariant 0 <= done <= chunk.size and every j in 0..done { not has_bit(left, j) }

    i = scanning.take_first(edit left)
    level = chunk.levels[i]

    // The guess may have been wrong, or an earlier request may have split the run.
    id = @run_through(chunk.ids[i], level)
    spec branch = branch_at(chunk.path(batch, i), level)
    prove branch_at(@model.run(id).path, level) == branch
    chunk.ids[i] = @run_ending_at(Place { id, level })
    spec done = i + 1
  }
}

// Returns the run that has a level, which is `lowest` or one above it.
inline fn Tree.run_through(self, lowest: u32, level: Size) -> u32 {
  spec path = @model.run(lowest).path
  proved require @is_readable() and @model.is_run(lowest) and level <= depth_of(path)
  claim is_under(path, @model.run(result).path) and level <= depth_of(@model.run(result).path)
  claim result == root and level == 0 or @model.is_used(result) and @model.run(result).above < level

  proof root_is_sound(@model)
  var id = lowest
  while id != root and @level_above(id) >= level {
    decreases depth_of(@model.run(id).path)

    proof run_is_sound(@model, id)
    id = @parents[id]
  }

  id
}

// Gives an id and a place in the index to a leaf for each request in `chosen`, unless its next
// branch may have a counter after all. Returns those that got one.
simd fn Tree.index_leaves(edit self, batch: Batch, chosen: u64, edit chunk: Chunk) -> u64 {
  spec stored = old @model.runs
  proved require @is_settled()
    and @takes(batch)
    and chunk.is_in(batch)
    and chunk.is_placed(@model, batch, 0)
  proved require @has_ids_for(chunk.size) and @counters + chunk.size * batch.depth <= @limits.budget
  proved require every i in 0..chunk_size {
    chunk.leaves[i] == root
      and has_bit(chosen, i) == (i < chunk.size and chunk.levels[i] < chunk.depths[i])
  }

  claim @has_model()
    and @is_indexed()
    and are_free(@free, @model)
    and @model.history == old @model.history
  claim chunk.is_placed(@model, batch, 0) and chunk.has_leaves(@model, batch, result, stored)
  claim every i in 0..chunk_size { has_bit(result, i) == (chunk.leaves[i] != root) }

  prove every i in 0..chunk.size {
    batch.holds(chunk.first + i) and chunk.depths[i] <= batch.depth
  }

  var hashes = [u32(0); chunk_size]
  for i in 0..chunk.size {
    invariant every j in 0..i {
      not has_bit(chosen, j)
        or hashes[j] == @key.hash_of(branch_at(chunk.path(batch, j), chunk.levels[j] + 1))
    }

    hashes[i] = batch.hash_below(chunk.first + i, chunk.levels[i])
  }

  var slots = [u32(0); chunk_size], before = [u32(0); chunk_size], after = [u32(0); chunk_size]
  var offered: u64 = 0
  for row in 0..chunk.size.ceil_div(row_size) {
    invariant every j in 0..chunk_size {
      if has_bit(offered, j) {
        j < row * row_size
          and index.is_offer(@index.tags.size, hashes[j], slots[j], before[j], after[j])
      }
    }

    at = row * row_size
    (offers, are_new) = @index.offer_row(hashes[at..at + row_size])
    slots[at..at + row_size].copy_from(offers.slots)
    before[at..at + row_size].copy_from(offers.before)
    after[at..at + row_size].copy_from(offers.after)
    proof row_joins_mask(offered, are_new, row)
    offered |= u64(are_new) << at
  }

  for slot in slots { @index.prefetch(slot) }
  proof ids_are_left(@free, @model, 0)
  prove @free.size >= chunk.size
  var left = chosen & offered, added = left, next = @free.size
  prove every j in 0..chunk_size {
    has_bit(left, j) == (has_bit(chosen, j) and has_bit(offered, j))
  }

  spec var done = 0
  spec var planted = u64(0)
  free = @free[..]
  while left != 0 {
    invariant 0 <= done <= chunk.size and free.size - done <= next <= free.size
    invariant @has_model()
      and @is_indexed()
      and @index.tags.size == old @index.tags.size
      and are_free(free[..next], @model)
    invariant @model.history == old @model.history
      and @model.counters() <= @counters + done * batch.depth
    invariant chunk.is_placed(@model, batch, 0) and chunk.has_leaves(@model, batch, planted, stored)
    invariant every j in 0..chunk_size {
      has_bit(planted, j) == (chunk.leaves[j] != root)
        and has_bit(added, j) == (has_bit(planted, j) or has_bit(left, j))
        and (not has_bit(planted, j) or j < done)
        and (not has_bit(left, j) or j >= done and has_bit(chosen, j) and has_bit(offered, j))
    }

    i = scanning.take_first(edit left)
    leaf = free[next - 1]
    prove 0 < leaf < @size and not @model.is_used(leaf) and not @index.hashes.has(leaf)
    prove done * batch.depth + batch.depth <= (i + 1) * batch.depth <= chunk.size * batch.depth
    spec (hashed, unplanted) = (@index.hashes, chunk)
    if @index.accept(slots[i], before[i], after[i], leaf, proof_only(hashes[i])) {
      chunk.leaves[i] = leaf
      proof leaf_is_planted(@model, hashed, @key, free[..next], chunk.ids[i], chunk.path(batch, i))
      proof leaf_joins_chunk(@model, batch, unplanted, chunk, planted, stored, i)
      @model = proof_only(@model.with_leaf(leaf, chunk.ids[i], chunk.path(batch, i)))
      proof set_bit_if(planted, i, true)
      spec planted = planted | (u64(1) <<% i)
      next -= 1

      // Stores wait for the cache one at a time, but these don't.
      @heads.prefetch(leaf)
      @uppers.prefetch(leaf)
      @widths.prefetch(leaf)
    } else {
      prove every j in 0..chunk_size {
        has_bit(added & ~(u64(1) << i), j) == (has_bit(added, j) and j != i)
      }

      added &= ~(u64(1) << i)
    }

    spec done = i + 1
  }

  @free.truncate(next)
  added
}

// Fills in those leaves, and counts their requests in them.
simd fn Tree.store_leaves(
  edit self,
  batch: Batch,
  chosen: u64,
  chunk: Chunk,
  skipped: ProofOnly<u64>,
  before: ProofOnly<List<Run>>,
) {
  proved require @has_model()
    and @stores_all(before)
    and @is_ahead_of(before)
    and @model.can_count(requests_of(@climbs))
  proved require @takes(batch)
    and chunk.is_in(batch)
    and chunk.has_leaves(@model, batch, chosen, before)
  proved require chunk.is_climbing(@model, batch, @climbs, chosen, skipped)
  claim @stores_all(@model.runs) and requests_of(@climbs) == requests_of(old @climbs)
  claim chunk.is_climbing(@model, batch, @climbs, 0, skipped)

  heads = batch.heads[chunk.first..][..chunk.size]
  bytes = batch.bytes[chunk.first..][..chunk.size]
  var left = chosen, stored = before
  while left != 0 {
    invariant @stores_all(stored)
      and @is_ahead_of(stored)
      and requests_of(@climbs) == requests_of(old @climbs)
    invariant chunk.has_leaves(@model, batch, left, stored)
      and chunk.is_climbing(@model, batch, @climbs, left, skipped)

    i = scanning.take_first(edit left)
    leaf = chunk.leaves[i]
    prove batch.holds(chunk.first + i) and chunk.has_leaf(@model, batch, i)
    @store_leaf(
      leaf,
      chunk.ids[i],
      chunk.levels[i],
      chunk.depths[i],
      heads[i],
      bytes[i],
      proof_only(i),
      stored,
    )
    stored = proof_only(stored.with_item_at(leaf, @model.run(leaf)))
  }
}

fn Tree.store_long_texts(
  edit self,
  batch: Batch,
  chunk: Chunk,
  added: ProofOnly<u64>,
  before: ProofOnly<List<Run>>,
) {
  proved require @has_model()
    and are_long_texts(@long_texts, before)
    and @takes(batch)
    and chunk.is_in(batch)
    and chunk.has_leaves(@model, batch, added, before)
  proved require every i in 0..chunk_size { has_bit(added, i) == (chunk.leaves[i] != root) }
  claim are_long_texts(@long_texts, @model.runs)

  for i, leaf in chunk.leaves {
    invariant every id: u32 {
      is_to_come = any j in i..chunk_size { has_bit(added, j) and chunk.leaves[j] == id }
      is_long_text(@long_texts, id, if is_to_come { Run {} } else { @model.run(id) })
    }

    if leaf != root and batch.long_path(chunk.first + i) is some(text) {
      @long_texts.add(leaf, text)
    }
  }
}

// Adds each request's bytes to its run and those above it, unless it's in `skipped`.
simd fn Tree.count_upward(edit self, batch: Batch, skipped: u64, edit chunk: Chunk) {
  proved require @has_model()
    and @stores_all(@model.runs)
    and @model.can_count(requests_of(@climbs))
  proved require @takes(batch)
    and chunk.is_in(batch)
    and chunk.is_climbing(@model, batch, @climbs, 0, skipped)
  claim @stores_all(@model.runs) and requests_of(@climbs) == requests_of(old @climbs)
  claim every climb in @climbs { climb.level == 0 or climb.request.bytes == 0 }

  proof root_is_sound(@model)
  bytes = batch.bytes[chunk.first..][..chunk.size]
  var climbing = ~skipped & (u64.max_value() >> (chunk_size - chunk.size))
  prove every i in 0..chunk_size {
    has_bit(climbing, i) == (i < chunk.size and not has_bit(skipped, i))
  }

  spec var height = @limits.reach.max_depth
  prove every id in chunk.ids { depth_of(@model.run(id).path) <= height } by {
    run_is_sound(@model, id)
  }

  loop {
    invariant @stores_all(@model.runs) and requests_of(@climbs) == requests_of(old @climbs)
    invariant chunk.is_climbing(@model, batch, @climbs, 0, skipped)
      and chunk.are_still_climbing(climbing, skipped)
    invariant chunk.is_within(@model, climbing, height)
    decreases height

    spec earlier = climbing
    climbing &= masks.bitmask_x64(i => chunk.ids[i] != root)
    prove every i in 0..chunk_size {
      has_bit(climbing, i) == (has_bit(earlier, i) and chunk.ids[i] != root)
    }

    if climbing == 0 { break }

    prove has_bit(climbing, masks.first_set_bit(climbing)) and height > 0
    var left = climbing
    while left != 0 {
      invariant chunk.is_within(@model, climbing, height)
      invariant every i in 0..chunk_size {
        not has_bit(climbing, i)
          or has_bit(left, i)
          or depth_of(@model.run(chunk.ids[i]).path) < height
      }

      decreases left
      invariant @stores_all(@model.runs) and requests_of(@climbs) == requests_of(old @climbs)
      invariant chunk.is_climbing(@model, batch, @climbs, 0, skipped)
        and chunk.are_still_climbing(climbing, skipped)
      invariant every i in 0..chunk_size {
        not has_bit(left, i) or has_bit(climbing, i) and chunk.ids[i] != root
      }

      i = scanning.take_first(edit left)
      chunk.ids[i] = @climb(chunk.ids[i], bytes[i], proof_only(i))
    }

    spec height -= 1
  }
}
