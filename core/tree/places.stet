// Finds where a path leaves the tree, and makes a run end there.

part of tree

// Where a path leaves the tree, which is at level `level` of the run `id`.
data Place { id: u32, level: Size }

inline fn Tree.find(self, batch: Batch, i: Size) -> Place {
  spec path = batch.path(i)
  proved require @is_settled() and @takes(batch) and i < batch.size
  claim @model.is_place(path, result.id, result.level) and @model.is_exit(path, result.level)

  prove batch.holds(i)
  prove every id in 0..@size {
    if @model.is_used(id) and is_under(path, @model.run(id).first()) {
      @model.run(id).above < depth_of(path)
    }
  } by {
    run_is_sound(@model, id)
  }

  for above in reverse 0..Int(batch.depths[i]) {
    invariant every id in 0..@size {
      if @model.is_used(id) and is_under(path, @model.run(id).first()) {
        @model.run(id).above < above
      }
    }

    spec branch = branch_at(path, above + 1)
    var search = @index.search(batch.hash_below(i, above))
    while @index.next(edit search) is some(id) {
      invariant search.bucket < @index.tags.size
      invariant every other: u32 {
        if @model.is_used(other) and @model.run(other).first() == branch {
          @index.is_ahead(search, other)
        }
      }

      decreases @index.steps_left(search)

      prove @model.is_used(id)
      proof run_is_sound(@model, id)
      shared = @shared_levels(id, batch, i)
      if @level_above(id) == above and shared > above {
        proof exit_is_found(@model, path, id, shared)
        return Place { id, level: shared }
      }

      prove @model.run(id).first() != branch
    }

    prove every id in 0..@size {
      if @model.is_used(id) and is_under(path, @model.run(id).first()) {
        @model.run(id).above < above
      }
    } by {
      run_is_sound(@model, id)
      prove @model.run(u32(id)).first() != branch
    }
  }

  proof root_is_sound(@model)
  prove every id in 0..@size { @model.run(id).above >= 0 } by { run_is_sound(@model, id) }
  proof exit_is_found(@model, path, 0, 0)
  Place { id: root, level: 0 }
}

// Returns how many levels a request's path shares with a run's.
inline fn Tree.shared_levels(self, id: u32, batch: Batch, i: Size) -> Size {
  spec path = @model.run(id).path
  proved require @is_readable() and @model.is_run(id) and batch.holds(i)
  claim share(batch.path(i), path, result)

  most = Int(min(@depths[id], batch.depths[i]))
  shared = spelling.shared_in_heads(batch.heads[i], @heads[id])
  proof spelling.heads_tell(batch.heads[i], @heads[id], batch.path(i), path, shared)
  if shared < most and batch.long_path(i) is some(text) and @heads[id] == batch.heads[i] {
    proof spelling.same_heads_share_more(@heads[id], batch.path(i), path, shared)
    return spelling.shared_in_texts(text, @text_of(id))
  }

  min(shared, most)
}

// Returns a run's text, which may have other bytes after it.
inline fn Tree.text_of(self, id: u32) -> [u8] {
  spec path = @model.run(id).path
  proved require @is_readable() and @model.is_run(id)
  claim spells(result, path) and (path.size < head_size or result == path + ['/'])

  proof spelling.short_branches(@heads[id], path, path)
  prove is_long_text(@long_texts, id, @model.run(id))
  if is_long(@heads[id], @depths[id]) { @long_texts.text(id) } else { @heads[id] }
}

// Returns the depth of a run's parent.
inline fn Tree.level_above(self, id: u32) -> Size {
  proved require @is_readable() and @model.is_used(id)
  claim result == @model.run(id).above

  @depths[id] - @lengths[id]
}

// Returns the run that ends at a place, splitting the one that's there if it goes on. The lower
// part keeps its id, so that its children needn't change.
inline fn Tree.run_ending_at(edit self, place: Place) -> u32 {
  spec run = (old @model).run(place.id)
  proved require @is_settled() and @has_ids_for(1)
  proved require place.id == 0 and place.level == 0
    or run.is_used() and run.above < place.level <= depth_of(run.path)
  claim @is_settled() and @model.refines(old @model) and @free.size >= old @free.size - 1
  claim @model.is_run(result) and @model.run(result).path == branch_at(run.path, place.level)

  Place { id, level } = place
  proof root_is_sound(@model)
  if level == @depths[id] { return id }

  proof ids_are_left(@free, @model, id)
  proof run_is_sound(@model, id)
  top = @new_id()
  spec (path, next) = (branch_at(run.path, level), branch_at(run.path, level + 1))
  proof spelling.short_branches(@heads[id], run.path, path)
  proof spelling.short_branches(@heads[id], run.path, next)
  prove is_long_text(@long_texts, id, run) and is_long_text(@long_texts, top, Run {})
  var hash: u32 = 0
  if is_long(@heads[id], level + 1) {
    hash = split_long_text(edit @long_texts, @key, id, top, level, proof_only(run.path))
  } else {
    hash = @key.hash_in_head(@heads[id], level)
    prove branch_at(@heads[id], level + 1) == next
  }

  @store_split(id, top, level)
  @index.reassign(id, top)
  @index.add(hash, id)

  proof split_is_sound(@model, id, top, level)
  proof split_is_indexed(@model, old @index.hashes, @key, id, top, level)
  proof last_id_is_taken(old @free, @model, @model.split(id, top, level))
  proof split_has_long_texts(@model, old @long_texts, @long_texts, id, top, level)
  @model = proof_only(@model.split(id, top, level))
  top
}

// Moves the counters of `id` down to `level` to the run `top`.
inline fn Tree.store_split(edit self, id: u32, top: u32, level: Size) {
  spec runs = (old @model).split(id, top, level).runs
  proved require @has_model() and @stores_all(@model.runs) and @climbs.is_empty()
  proved require @model.is_used(id) and 0 < top < @size and not @model.is_used(top)
  proved require @model.runs[id].above < level < depth_of(@model.runs[id].path)
  claim @stores_all(runs)

  proof run_is_sound(@model, id)
  proof split_is_sound(@model, id, top, level)
  prove @stores(id, @model.runs[id])
  proof spelling.short_branches(@heads[id], @model.runs[id].path, runs[top].path)
  top_length = u16(level - (@depths[id] - @lengths[id]))
  (@parents[top], @depths[top], @lengths[top]) = (@parents[id], u16(level), top_length)
  (@parents[id], @lengths[id]) = (top, @lengths[id] - top_length)
  (@uppers[top], @widths[top], @heads[top]) = (@uppers[id], @widths[id], @heads[id])
  prove @stores(top, runs[top]) and @stores(id, runs[id])
}

// Gives `top` the text of a long run down to `level`, and returns the hash of the next branch.
fn split_long_text(
  edit texts: Texts,
  key: HashKey,
  id: u32,
  top: u32,
  level: Size,
  path: ProofOnly<List<u8>>,
) -> u32 {
  proved require texts.text(id) == path + ['/']
    and level < depth_of(path)
    and texts.text(top).is_empty()
    and top < texts.id_count
  claim result == key.hash_of(branch_at(path, level + 1))
  claim is_long_text(texts, top, Run { path: branch_at(path, level) })
  claim every other: u32 { other == top or texts.text(other) == (old texts).text(other) }

  text = texts.text(id)
  prove spells(text, path)
  end = end_of_level(text, level)
  prove text[..end] == branch_at(path, level)
  var hasher = Hasher.new(key), next = end
  hash = hasher.hash_next(text, edit next, path)
  if end >= head_size { texts.add(top, copy text[..=end]) }
  hash
}
