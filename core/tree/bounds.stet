// Looks up the bounds of one branch, and lists the branches that are worth looking up.

part of tree

// Returns bounds on the bytes under any branch, whether or not it has a counter. `total` is the
// root's count.
pub simd fn Tree.bounds(self, branch: [u8], total: Int) -> Bounds {
  spec path = @limits.reach.nearest(branch)
  proved require @is_valid() and total == @model.total()
  claim result.hold(bytes_under(@model.history, branch)) and result.upper <= total
  claim bytes_under(@model.history, path) <= result.upper
  claim if @limits.reach.covers(branch) {
    result.upper - result.lower <= @max_error
  } else {
    result.lower == 0
  }

  (size, depth) = within_reach(branch, @limits.reach)
  nearest = if @run_with(concat([branch[..size], "/"]), depth) is some(id) {
    @bounds_of(id, total, proof_only(path))
  } else {
    proof no_counter_is_quiet(@model, path)
    Bounds { lower: 0, upper: @max_error }
  }

  // A branch that's out of reach may have had any part of its nearest ancestor's traffic.
  proof higher_has_more(@model.history, branch, path)
  if size == branch.size { nearest } else { Bounds { lower: 0, upper: nearest.upper } }
}

// Returns the root, and each branch that's sure to have `threshold` bytes in all.
pub simd fn Tree.heavy_branches(self, total: Int, threshold: Int) -> List<[u8]> {
  proved require @is_valid() and total == @model.total() and threshold >= 1
  claim are_all_heavy_branches(@model, threshold, result)

  proof root_is_sound(@model)
  var heavy: List<[u8]> = [""]
  for id in 1..u32(@size) {
    invariant are_listed(@model, threshold, heavy, id, 0)

    if not @is_in_use(id) or @last_bounds(id, total).lower < threshold { continue }

    proof run_is_sound(@model, id)
    path = @path_of(id)
    for above in @level_above(id)..Int(@depths[id]) {
      invariant are_listed(@model, threshold, heavy, id, above)

      proof branch_is_listed(@model, threshold, heavy, id, above)
      heavy.push(path[..end_of_level(path, above + 1)])
    }

    proof run_is_listed(@model, threshold, heavy, id, @depths[id])
  }

  proof all_are_listed(@model, threshold, heavy)
  heavy
}

// Returns the run that has a spelled branch's counter. It goes down from the root, which for one
// branch is quicker than making a batch.
inline fn Tree.run_with(self, text: [u8], depth: Size) -> u32? {
  spec path = text[..text.size - 1]
  proved require @is_settled() and text.last() == '/' and depth == depth_of(path)
  claim if result is some(id) {
    @model.is_place(path, id, depth)
  } else {
    not @model.has_counter(path)
  }

  prove spells(text, path) and text == path + ['/']
  proof root_is_sound(@model)
  var hasher = Hasher.new(@key), id = root, end: Size = 0
  for above in 0..depth {
    invariant hasher.key == @key
      and hasher.is_within(text, end)
      and text[..end] == branch_at(path, above)
    invariant id == root and above == 0
      or @model.is_used(id)
        and is_under(path, @model.run(id).first())
        and @model.run(id).above < above <= depth_of(@model.run(id).path)

    spec next = branch_at(path, above + 1)
    end = paths.child_end(text, end)
    prove text[..end] == next
    if above < @depths[id] { continue }

    proof if @model.has_counter(path) { passes_through(@model, path, id) }
    id = try @run_starting_with(text[..=end], hasher.hash(text[..=end]), above)
    proof run_is_sound(@model, id)
  }

  if id == root { return id }
  found = @text_of(id)
  proof text_tells(found, @model.run(id).path, path)
  if found.starts_with(text) { id } else { none }
}

// Returns the run whose first branch is a spelled one, which is just below the level `above`.
inline fn Tree.run_starting_with(self, text: [u8], hash: u32, above: Size) -> u32? {
  spec branch = text[..text.size - 1]
  proved require @is_settled()
    and text.last() == '/'
    and depth_of(branch) == above + 1
    and hash == @key.hash_of(branch)
  claim if result is some(id) {
    @model.is_used(id) and @model.run(id).first() == branch and @model.run(id).above == above
  } else {
    every id in 0..@size {
      not @model.is_used(id) or @model.run(u32(id)).first() != branch
    }
  }

  var search = @index.search(hash)
  while @index.next(edit search) is some(id) {
    invariant every other: u32 {
      if @model.is_used(other) and @model.run(other).first() == branch {
        @index.is_ahead(search, other)
      }
    }

    decreases @index.steps_left(search)

    proof run_is_sound(@model, id)
    if @level_above(id) != above { continue }
    found = @text_of(id)
    proof text_tells(found, @model.run(id).path, branch)
    if found.starts_with(text) { return id }
  }

  none
}

// Returns the bounds of a run, which are those of any `branch` that it has the counter of.
fn Tree.bounds_of(self, id: u32, total: Int, branch: ProofOnly<List<u8>>) -> Bounds {
  spec run = @model.run(id)
  proved require @is_settled()
    and total == @model.total()
    and @model.is_place(branch, id, depth_of(branch))
  claim result.hold(bytes_under(@model.history, branch))
    and result.upper <= total
    and result.upper - result.lower <= @max_error
  claim if id != root {
    result.upper == run.upper and result.lower == run.upper - run.width
  }

  proof root_is_sound(@model)
  proof run_is_sound(@model, id)
  proof if id == root {
    truth.root_has_all(@model.history)
  } else {
    counter_is_right(@model, id, branch)
  }

  upper = if id == root { total } else { @uppers[id] }
  Bounds { lower: upper - @widths[id], upper }
}
