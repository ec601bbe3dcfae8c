// What it takes for a tree's lists to stand for its model.

part of tree

// True between a tree's public calls.
pub spec fn Tree.is_valid(self) -> Bool {
  opaque
  @is_settled() and (@max_error == 0 or is_crowded(@model.history, @limits))
}

// True if no request is on its way up.
spec fn Tree.is_settled(self) -> Bool { @is_whole() and @climbs.is_empty() }

spec fn Tree.is_whole(self) -> Bool { @is_readable() and @is_indexed() and are_free(@free, @model) }

spec fn Tree.is_readable(self) -> Bool {
  @has_model() and @stores_all(@model.runs) and are_long_texts(@long_texts, @model.runs)
}

spec fn Tree.has_model(self) -> Bool {
  @model.is_sound()
    and @model.limits == @limits
    and @model.max_error == @max_error
    and @model.runs.size == @size
    and 1 <= @size <= @parents.size <= min(@limits.budget, most_ids)
    and 0 <= @max_error <= @model.total() <= Int.max_value()
    and @model.counters() <= @limits.budget
    and @last_rise >= 0
    and has_room_for_paths(@long_texts, @limits)
}

// True if a store takes a spelled path for each id, and no more than that.
spec fn has_room_for_paths(texts: Texts, limits: Limits) -> Bool {
  texts.id_count == limits.budget
    and texts.longest == min(limits.reach.max_path_bytes + 1, Int.max_value())
}

spec fn Tree.is_indexed(self) -> Bool {
  @index.is_valid()
    and @index.slots.size == @parents.size
    and are_hashes(@index.hashes, @key, @model)
}

spec fn are_hashes(hashes: SpecMap<u32, u32>, key: HashKey, model: Model) -> Bool {
  opaque
  every id: u32 {
    hashes.get(id)
      == if model.is_used(id) { some(key.hash_of(model.run(id).first())) } else { none }
  }
}

// True if a list has each id that isn't in use, once.
spec fn are_free(free: [u32], model: Model) -> Bool {
  opaque
  (every id in free { 0 < id < model.runs.size and not model.is_used(id) })
    and (every j in 0..free.size {
      every i in 0..j { free[i] != free[j] }
    })
    and every id in 1..model.runs.size {
      model.is_used(id) or any other in free { other == id }
    }
}

spec fn are_long_texts(texts: Texts, runs: [Run]) -> Bool {
  opaque
  every id: u32 { is_long_text(texts, id, runs.get(id) else Run {}) }
}

spec fn is_long_text(texts: Texts, id: u32, run: Run) -> Bool {
  texts.text(id) == if run.path.size >= head_size { run.path + ['/'] } else { [] }
}

spec fn Tree.stores_all(self, runs: [Run]) -> Bool {
  @counters == 1 + runs.sum(run => run.length())
    and every id in 0..@parents.size { @stores(id, runs.get(id) else Run {}) }
}

spec fn Tree.stores(self, id: Int, run: Run) -> Bool {
  require 0 <= id < @parents.size

  has_fields = @parents[id] == run.parent
    and @depths[id] == depth_of(run.path)
    and @lengths[id] == run.length()
    and @widths[id] == run.width
    and is_head_of(@heads[id], run.path)
  if run.is_used() {
    has_fields and @max_error < @uppers[id] == run.upper + paid(@climbs, run.path)
  } else {
    (id != 0 or has_fields) and 0 <= @uppers[id] <= if id < @size { @max_error } else { 0 }
  }
}

// True if a batch is filled, is for this tree, and has some request that gets a counter.
spec fn Tree.takes(self, batch: Batch) -> Bool {
  batch.is_filled() and batch.key == @key and batch.reach == @limits.reach and batch.depth > 0
}

// True if there are ids for that many more runs, or for as many as the budget allows.
spec fn Tree.has_ids_for(self, runs: Int) -> Bool { @free.size >= runs or @size == @limits.budget }

// There's a free id for each counter that the ids outnumber, and for each that could be split off.
proof fn ids_are_left(free: [u32], model: Model, id: Int) {
  require model.is_sound(), are_free(free, model)
  claim free.size >= model.runs.size - model.counters() + max(0, model.run(id).length() - 1)

  runs_have_counters(model, id)
  unused_are_counted(free, model, model.runs.size)
}

proof fn unused_are_counted(free: [u32], model: Model, end: Int) {
  require are_free(free, model), 1 <= end <= model.runs.size
  claim free.count(id => id < end) + model.runs[..end].count(run => run.is_used()) >= end - 1

  if end > 1 { unused_are_counted(free, model, end - 1) }
}

proof fn last_id_is_taken(free: [u32], before: Model, after: Model) {
  require are_free(free, before), free.size > 0, after.runs.size == before.runs.size
  require every id in 0..after.runs.size {
    after.is_used(id) == (before.is_used(id) or id == free[free.size - 1])
  }

  claim are_free(free[..free.size - 1], after)
}

proof fn split_is_indexed(
  model: Model,
  hashes: SpecMap<u32, u32>,
  key: HashKey,
  id: u32,
  top: u32,
  level: Int,
) {
  spec next = branch_at(model.run(id).path, level + 1)

  require model.is_sound(),
    are_hashes(hashes, key, model),
    model.is_used(id),
    0 < top < model.runs.size,
    not model.is_used(top)
  require model.runs[id].above < level < depth_of(model.runs[id].path)

  claim hashes.has(id)
    and are_hashes(
      hashes.without(id).with_entry(top, hashes[id]).with_entry(id, key.hash_of(next)),
      key,
      model.split(id, top, level),
    )

  run_is_sound(model, id)
  split_is_sound(model, id, top, level)
}

proof fn split_has_long_texts(
  model: Model,
  before: Texts,
  after: Texts,
  id: u32,
  top: u32,
  level: Int,
) {
  require are_long_texts(before, model.runs), id < model.runs.size, top < model.runs.size, id != top
  require is_long_text(after, top, Run { path: branch_at(model.runs[id].path, level) })
  require every other: u32 { other == top or after.text(other) == before.text(other) }
  claim are_long_texts(after, model.split(id, top, level).runs)
}

// A text that has a path tells which branches it's under.
proof fn text_tells(text: [u8], path: [u8], branch: [u8]) {
  require spelling.spells(text, path), 0 < depth_of(branch) <= depth_of(path)
  claim (branch + ['/']).is_prefix_of(text) == is_under(path, branch)

  if (branch + ['/']).is_prefix_of(text) { prove is_under(text, branch) }
}

// What the lists say of the counters that they hold.
proof fn lengths_agree(tree: Tree, cutoff: Int, end: Int) {
  require tree.is_settled(), cutoff >= tree.max_error, 0 <= end <= tree.size
  claim counters_over(tree.uppers[..end], tree.lengths[..tree.size], cutoff)
    == tree.model.runs[..end].sum(run => if run.upper > cutoff { run.length() } else { 0 })

  if end > 0 {
    lengths_agree(tree, cutoff, end - 1)
    run_is_sound(tree.model, end - 1)
  }
}

// All that a finder needs to know of a valid tree.
pub proof fn valid_tree_keeps_the_rules(tree: Tree) {
  spec history = tree.model.history

  require tree.is_valid()

  claim are_counts(history)
    and tree.model.limits == tree.limits
    and tree.model.max_error == tree.max_error
  claim tree.is_within_limits() and tree.counters == tree.stored_counters()
  claim 0 <= tree.max_error
    and tree.max_error * tree.limits.budget <= 2 * tree.limits.reach.max_depth * all_bytes(history)
  claim if truth.all_branches_fit(history, tree.limits) { tree.max_error == 0 }

  root_is_sound(tree.model)
  error_is_small(tree.model)
  lengths_agree(tree, tree.max_error, tree.size)
  prove every id, run in tree.model.runs { run.upper > tree.max_error or run.length() == 0 } by {
    run_is_sound(tree.model, id)
  }

  prove tree.model.counters_over(tree.max_error) == tree.counters - 1
  prove every end in tree.size..=tree.uppers.size {
    counters_over(tree.uppers[..end], tree.lengths, tree.max_error) == tree.counters - 1
  }

  prove every id, upper in tree.uppers { upper <= tree.max_error or tree.is_within_reach(id) } by {
    run = tree.model.run(id)
    run_is_sound(tree.model, id)
    prove is_long_text(tree.long_texts, u32(id), run)
    spelling.short_branches(tree.heads[id], run.path, run.path)
    prove spells(run.path + ['/'], run.path)
  }

  prove every id: u32 {
    text = tree.long_texts.text(id)
    text.is_empty() or tree.model.is_used(id) and text.size <= tree.limits.reach.max_path_bytes + 1
  } by {
    run_is_sound(tree.model, id)
    prove is_long_text(tree.long_texts, id, tree.model.run(id))
  }
}
