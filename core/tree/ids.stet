// Hands out ids for runs, and grows the lists when there are too few.

part of tree

inline fn Tree.new_id(edit self) -> u32 {
  proved require @free.size > 0 and are_free(@free, @model)
  claim old @free == @free + [result]
    and 0 < result < @model.runs.size
    and not @model.is_used(result)

  @free.pop() else never
}

// Makes sure of ids for some more runs.
inline fn Tree.reserve_ids(edit self, runs: Size) {
  proved require @is_settled() and runs <= 2 * chunk_size
  claim @is_settled() and @has_ids_for(runs) and @model.is_like(old @model)

  if @free.size < runs { @add_ids(runs - @free.size) }
}

simd fn Tree.add_ids(edit self, count: Size) {
  proved require @is_settled() and count <= 2 * chunk_size
  claim @is_settled() and @has_ids_for(old @free.size + count) and @model.is_like(old @model)

  // Each run has a counter, so there are never more of them than the budget.
  size = min(@size + count, @limits.budget)
  if size > @parents.size { @grow(min(size + @size / 16, @limits.budget)) }
  for id in reverse @size..size {
    invariant @free.size == old @free.size + size - id and (old @free).is_prefix_of(@free)
    invariant every at in old @free.size..@free.size {
      @free[at] == size - 1 - (at - old @free.size)
    }

    @free.push(u32(id))
  }

  proof grown_is_sound(@model, size)
  prove every id in @size..size { @free[old @free.size + size - 1 - id] == id }
  (@size, @model) = (size, proof_only(@model.grown(size)))
  prove every id: Int { @model.run(id) == (old @model).run(id) }
  prove are_hashes(@index.hashes, @key, @model)
  prove are_free(@free, @model)
  prove are_long_texts(@long_texts, @model.runs)
}

simd fn Tree.grow(edit self, size: Size) {
  proved require @is_settled() and @parents.size <= size <= @limits.budget
  claim @is_settled() and @parents.size == size

  if size > most_ids { panic("a finder can't store this many counters") }
  resize(edit @parents, size, root)
  resize(edit @depths, size, 0)
  resize(edit @uppers, size, 0)
  resize(edit @widths, size, 0)
  resize(edit @lengths, size, 0)
  resize(edit @heads, size, [0; head_size])
  prove @is_readable()
  if not @index.grow(size) { return }

  proof root_is_sound(@model)
  for id in 1..u32(@size) {
    invariant every other: u32 {
      @index.hashes.get(other)
        == if other < id and @model.is_used(other) {
          some(@key.hash_of(@model.run(other).first()))
        } else {
          none
        }
    }

    if @is_in_use(id) { @index.add(@first_hash(id), id) }
  }
}

// Returns the hash of a run's first branch.
inline fn Tree.first_hash(self, id: u32) -> u32 {
  spec run = @model.run(id)
  proved require @is_readable() and run.is_used()
  claim result == @key.hash_of(run.first())

  proof run_is_sound(@model, id)
  text = @text_of(id)
  end = end_of_level(text, @level_above(id) + 1)
  prove text[..end] == run.first() and is_under(text, text[..end])
  @key.hash(text[..=end])
}

fn Tree.is_in_use(self, id: u32) -> Bool {
  proved require @is_readable() and id < @size
  claim result == @model.is_used(id)

  @uppers[id] > @max_error
}
