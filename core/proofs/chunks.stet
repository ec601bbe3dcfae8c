// What's true of a chunk between its steps.

part of tree

spec fn Chunk.is_in(self, batch: Batch) -> Bool {
  @size > 0 and @first + @size <= batch.requests.size
}

spec fn Chunk.requests(self, batch: Batch) -> [Request] {
  require @is_in(batch)

  batch.requests[@first..@first + @size]
}

spec fn Chunk.path(self, batch: Batch, i: Int) -> [u8] { batch.path(@first + i) }

// True if each request's run ends at its level, or for those `inside`, goes through there.
spec fn Chunk.is_placed(self, model: Model, batch: Batch, inside: u64) -> Bool {
  (every i in @size..chunk_size { not has_bit(inside, i) }) and every i in 0..@size {
    (path, run) = (@path(batch, i), model.run(@ids[i]))
    model.is_run(@ids[i])
      and @levels[i] <= @depths[i] == depth_of(path)
      and is_under(run.path, branch_at(path, @levels[i]))
      and (has_bit(inside, i) or run.path == branch_at(path, @levels[i]))
  }
}

// True if a request's leaf goes from its place to the end of its path, and has counted nothing.
spec fn Chunk.has_leaf(self, model: Model, batch: Batch, i: Int) -> Bool {
  0 <= i < @size
    and 0 < @leaves[i] < model.runs.size
    and @levels[i] < @depths[i] == depth_of(@path(batch, i))
    and model.runs[@leaves[i]] == Run {
      path: @path(batch, i),
      above: @levels[i],
      parent: @ids[i],
      upper: model.max_error,
      width: model.max_error,
    }
}

// True if the model's runs are those of `before`, and one leaf for each request in `chosen`.
spec fn Chunk.has_leaves(self, model: Model, batch: Batch, chosen: u64, before: [Run]) -> Bool {
  before.size == model.runs.size
    and (every i in 0..chunk_size {
      not has_bit(chosen, i) or @has_leaf(model, batch, i) and before[@leaves[i]] == Run {}
    })
    and (every j in 0..chunk_size {
      every i in 0..j {
        not (has_bit(chosen, i) and has_bit(chosen, j)) or @leaves[i] != @leaves[j]
      }
    })
    and every id in 0..before.size {
      before[id] == model.runs[id]
        or any i in 0..chunk_size { has_bit(chosen, i) and @leaves[i] == id }
    }
}

// True if each request's climb is at its leaf if it's in `at_leaves`, and otherwise at its run.
spec fn Chunk.is_climbing(
  self,
  model: Model,
  batch: Batch,
  climbs: [Climb],
  at_leaves: u64,
  skipped: u64,
) -> Bool {
  climbs.size == @size and every i in 0..@size {
    if has_bit(skipped, i) {
      climbs[i].request.bytes == 0 and not has_bit(at_leaves, i)
    } else {
      batch.bytes.get(@first + i) == climbs[i].request.bytes
        and if has_bit(at_leaves, i) {
          climbs[i].request.bytes > 0 and climbs[i].is_at(model, @leaves[i])
        } else {
          climbs[i].is_at(model, @ids[i]) or climbs[i].request.bytes == 0 and @ids[i] == root
        }
    }
  }
}

// True if `climbing` has each request that isn't skipped and hasn't reached the root.
spec fn Chunk.are_still_climbing(self, climbing: u64, skipped: u64) -> Bool {
  every i in 0..chunk_size {
    if i < @size and not has_bit(skipped, i) {
      has_bit(climbing, i) or @ids[i] == root
    } else {
      not has_bit(climbing, i)
    }
  }
}

// True if each request in `chosen` is at most `height` levels below the root.
spec fn Chunk.is_within(self, model: Model, chosen: u64, height: Int) -> Bool {
  height >= 0 and every i in 0..chunk_size {
    not has_bit(chosen, i) or depth_of(model.run(@ids[i]).path) <= height
  }
}

// The requests, with no bytes for those in `skipped`.
spec fn leaving_out(requests: [Request], skipped: u64) -> [Request] {
  opaque

  claim result.size == requests.size
  claim every i in 0..requests.size {
    result[i].path == requests[i].path
      and result[i].bytes == if has_bit(skipped, i) { 0 } else { requests[i].bytes }
  }

  range_list(0, requests.size)
    .map(i => if has_bit(skipped, i) { Request { ..requests[i], bytes: 0 } } else { requests[i] })
}

spec fn have_same_totals(a: [Request], b: [Request]) -> Bool {
  all_bytes(a) == all_bytes(b)
    and every branch: [u8] { bytes_under(a, branch) == bytes_under(b, branch) }
}

proof fn fewer_are_less(requests: [Request], skipped: u64) {
  require are_counts(requests)
  claim all_bytes(leaving_out(requests, skipped)) <= all_bytes(requests)
}

proof fn one_more_is_in(
  history: [Request],
  before: [Request],
  requests: [Request],
  earlier: u64,
  left: u64,
  i: Int,
) {
  require have_same_totals(history, before + leaving_out(requests, earlier)),
    are_counts(before + requests)
  require 0 <= i < requests.size,
    has_bit(earlier, i),
    every k in 0..64 { has_bit(left, k) == (has_bit(earlier, k) and k != i) }
  claim have_same_totals(history + [requests[i]], before + leaving_out(requests, left))
  claim all_bytes(history) + requests[i].bytes <= all_bytes(before + requests)

  prove leaving_out(requests, left) == leaving_out(requests, earlier).with_item_at(i, requests[i])

  fewer_are_less(requests, left)
}

proof fn row_joins_mask(mask: u64, bits: u16, row: Int) {
  require 0 <= row < 4
  claim every j in 0..64 {
    has_bit(mask | (u64(bits) <<% (16 * row)), j)
      == (has_bit(mask, j) or 16 * row <= j < 16 * row + 16 and has_bit(bits, j - 16 * row))
  }
}

// If no run has the hash of a path's next branch, the last free id can be its leaf.
proof fn leaf_is_planted(
  model: Model,
  hashes: SpecMap<u32, u32>,
  key: HashKey,
  free: [u32],
  parent: Int,
  path: [u8],
) {
  spec leaf = free[free.size - 1]
  spec run = model.leaf(parent, path)
  spec after = model.with_leaf(leaf, parent, path)

  require model.is_sound(),
    are_hashes(hashes, key, model),
    are_free(free, model),
    free.size > 0,
    model.runs.size <= most_ids
  require model.is_run(parent),
    is_under(path, model.run(parent).path),
    run.length() > 0,
    model.limits.reach.covers(path),
    path.size <= 1 << 48
  require every id: u32 { hashes.get(id) != key.hash_of(run.first()) }

  claim 0 < leaf < model.runs.size and model.runs[leaf] == Run {}
  claim after.is_sound() and after.counters() == model.counters() + run.length()
  claim are_hashes(hashes.with_entry(leaf, key.hash_of(run.first())), key, after)
    and are_free(free[..free.size - 1], after)

  if model.has_counter(run.first()) {
    next_starts_a_run(model, parent, path)
    prove hashes.get(u32(model.owner(run.first()))) == key.hash_of(run.first())
  }

  leaf_is_sound(model, leaf, parent, path)
}

proof fn leaf_joins_chunk(
  model: Model,
  batch: Batch,
  before: Chunk,
  chunk: Chunk,
  planted: u64,
  stored: [Run],
  i: Int,
) {
  spec leaf = chunk.leaves[i]
  spec after = model.with_leaf(leaf, chunk.ids[i], chunk.path(batch, i))

  require 0 <= i < chunk.size,
    0 < leaf < model.runs.size,
    model.runs[leaf] == Run {},
    not has_bit(planted, i),
    chunk.levels[i] < chunk.depths[i]
  require before.is_placed(model, batch, 0), before.has_leaves(model, batch, planted, stored)
  require chunk.first == before.first,
    chunk.size == before.size,
    chunk.ids == before.ids,
    chunk.levels == before.levels,
    chunk.depths == before.depths
  require every j in 0..chunk_size { j == i or chunk.leaves[j] == before.leaves[j] }

  claim chunk.is_placed(after, batch, 0)
    and chunk.has_leaves(after, batch, planted | (u64(1) <<% i), stored)

  set_bit_if(planted, i, true)
  prove every j in 0..chunk_size { not has_bit(planted, j) or before.leaves[j] != leaf }
  prove chunk.has_leaf(after, batch, i)
}

// Each request that isn't unsure has a run that ends where its path does.
proof fn chunk_is_ready(
  model: Model,
  batch: Batch,
  chunk: Chunk,
  added: u64,
  unsure: u64,
  stored: [Run],
) {
  spec requests = leaving_out(chunk.requests(batch), unsure)

  require model.is_sound(), batch.is_filled(), batch.reach == model.limits.reach, chunk.is_in(batch)
  require chunk.is_placed(model, batch, 0), chunk.has_leaves(model, batch, added, stored)
  require every i in 0..chunk.size {
    has_bit(unsure, i) == (chunk.levels[i] < chunk.depths[i] and not has_bit(added, i))
  }

  require model.total() + all_bytes(chunk.requests(batch)) <= Int.max_value()

  claim model.can_count(requests) and are_counts(requests)

  root_is_sound(model)
  prove every i in 0..chunk.size {
    batch.holds(chunk.first + i) and chunk.requests(batch)[i].bytes >= 0
  }

  fewer_are_less(chunk.requests(batch), unsure)
  prove every i in 0..chunk.size { model.is_ready_for(requests[i]) } by {
    prove chunk.path(batch, i) == model.limits.reach.nearest(requests[i].path)
  }
}
