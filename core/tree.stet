// Counts one interval's traffic, with just the answers that plain/tally.stet gives, but faster.
//
// Counters that lie in a line, and have had the same requests since they were made, always hold
// the same bounds. So they're kept as one *run*, which is split when a request leaves it partway.
// A run is indexed by the hash of its first branch. The deepest of a path's branches that's in the
// index leads to where the path leaves the tree, and one comparison of text confirms that.

part tree/chunks, tree/climbing, tree/folding, tree/spots, proofs/tree, proofs/chunks, proofs/spots

import masks
import ./batch { Batch, within_reach }
import ./cutoff { find_cutoff, weight_over }
import ./index { Index, Row, most_ids, row_size }
import ./model {
  Model, Run, counted_is_sound, counter_is_right, folded_is_sound, grown_is_sound, has_one_counter,
  is_crowded, leaf_is_sound, new_is_sound, next_starts_a_run, error_is_small, exit_is_found,
  passes_through, no_counter_is_quiet, no_room_is_crowded, reordered_is_sound, root_is_sound,
  run_is_sound, runs_are_apart, runs_have_counters, split_is_sound, stays_crowded,
}
import ./paths { branch_at, depth_of, is_under, share }
import ./room { resize }
import ./spelling { HashKey, Hasher, Head, end_of_level, head_size, is_head_of, is_long, spells }
import ./terms { Bounds, Limits, Request, Spot }
import ./truth { all_bytes, are_counts, bytes_under, higher_has_more }

// The root's run stands for level 0. It isn't indexed, and the caller keeps its count.
const root: u32 = 0

pub type Tree {
  pub readonly limits: Limits,
  pub readonly key: HashKey,

  // No branch that's within reach and has no counter has had more than this.
  pub readonly max_error: Int = 0,

  // How much the last fold raised that. The next is likely to do about the same.
  last_rise: Int = 0,

  // The counters in use, including the root's.
  pub readonly counters: Int = 1,

  // These go by a run's id. Apart from the root's, an id is in use just if its upper bound is above
  // `max_error`. A run's doubt is how far apart its bounds are, and its weight is its number of
  // counters. Its depth and text are those of its last branch.
  parents: List<u32> = [root],
  depths: List<u16> = [0],
  weights: List<u16> = [0],
  uppers: List<Int> = [0],
  doubts: List<Int> = [0],
  heads: List<Head> = [[0; head_size]],
  long_texts: Map<u32, List<u8>> = Map(),

  // The ids below `size` are either in use or free.
  size: Size = 1,
  free: List<u32> = [],

  index: Index = Index.new(),

  // What all of that stands for. These are only there for the claims, and take no memory.
  pub readonly model: ProofOnly<Model>,
  climbs: ProofOnly<List<Climb>> = proof_only([]),
}
  where depths.size == parents.size
    and weights.size == parents.size
    and uppers.size == parents.size
    and doubts.size == parents.size
    and heads.size == parents.size

// The counters that the lists really hold, including the root's.
pub spec fn Tree.stored_counters(self) -> Int { 1 + weight_over(@uppers, @weights, @max_error) }

// True if the lists hold no more counters than the budget, have room for no more runs than that,
// and have no counter or text for a branch that's out of reach.
pub spec fn Tree.is_within_limits(self) -> Bool {
  @stored_counters() <= @limits.budget
    and @uppers.size <= @limits.budget
    and (every id, upper in @uppers { upper <= @max_error or @is_within_reach(id) })
    and every id, text in @long_texts {
      @uppers.get(id) is some(upper)
        and upper > @max_error
        and text.size <= @limits.reach.max_path_bytes + 1
    }
}

spec fn Tree.is_within_reach(self, id: Int) -> Bool {
  require 0 <= id < @uppers.size

  text = if @long_texts.get(u32.wrap(id)) is some(long) { long[..] } else { @heads[id][..] }
  1 <= @weights[id] <= @depths[id] <= @limits.reach.max_depth
    and @limits.reach.covers(branch_at(text, @depths[id]))
}

// Where a path leaves the tree, which is at level `level` of the run `id`.
data Place { id: u32, level: Size }

pub fn Tree.new(limits: Limits, key: HashKey) -> Tree {
  claim result.is_valid() and result.model.history.is_empty() and result.limits == limits

  Tree { limits, key, model: proof_only(Model { limits }) }
}

// Forgets all the counts, and keeps the memory.
pub fn Tree.clear(edit self) {
  proved require @is_valid()
  claim @is_valid() and @model.history.is_empty()

  proof root_is_sound(@model)
  @uppers[..@size].fill(0)
  @long_texts = Map()
  @free.clear()
  @index.clear()
  (@max_error, @last_rise, @counters, @size) = (0, 0, 1, 1)
  @model = proof_only(Model { limits: @limits })
  proof new_is_sound(@limits)
}

pub fn Tree.new_batch(self) -> Batch { Batch.new(@limits.reach, @key) }

// Counts a batch's requests.
pub fn Tree.add(edit self, batch: Batch) {
  proved require @is_valid()
    and batch.is_filled()
    and batch.key == @key
    and batch.reach == @limits.reach
  proved require @model.total() + all_bytes(batch.requests) <= Int.max_value()
  claim @is_valid() and @model.history == old @model.history + batch.requests

  prove every i in 0..batch.size { batch.holds(i) and batch.requests[i].bytes >= 0 }
  if batch.depth == 0 {
    @add_to_root(batch)
    return
  }

  batch.prefetch(0, min(batch.size, chunk_size))
  for i in 0..min(batch.size, chunk_size) { batch.heads.prefetch(i) }

  var done: Size = 0
  while done < batch.size {
    invariant done <= batch.size
      and @is_valid()
      and @model.history == old @model.history + batch.requests[..done]

    sure_to_fit = min(min(batch.size - done, chunk_size), @room() / batch.depth)
    if sure_to_fit >= least_chunk {
      prove all_bytes(batch.requests[..done + sure_to_fit]) <= all_bytes(batch.requests)
      @add_chunk(batch, done, sure_to_fit)
      done += sure_to_fit
    } else {
      @add_one(batch, done)
      done += 1
    }
  }
}

// Counts a batch in which no request gets a counter. It compiles to nothing.
inline fn Tree.add_to_root(edit self, batch: Batch) {
  proved require @is_valid()
    and batch.is_filled()
    and batch.reach == @limits.reach
    and batch.depth == 0
  proved require @model.total() + all_bytes(batch.requests) <= Int.max_value()
  claim @is_valid() and @model.history == old @model.history + batch.requests

  proof root_is_sound(@model)
  prove every i, request in batch.requests {
    request.bytes == 0
      or request.bytes > 0 and @limits.reach.nearest(request.path) == @model.runs[0].path
  } by {
    prove batch.holds(i) and batch.path(i).size == 0
  }

  @start_climbs(proof_only(batch.requests), proof_only(@model.runs))
  @finish_climbs()
  proof if @max_error > 0 { stays_crowded(old @model.history, @model.history, @limits) }
}

simd fn Tree.add_one(edit self, batch: Batch, i: Size) {
  spec request = batch.requests[i]
  proved require @is_valid()
    and @takes(batch)
    and i < batch.size
    and @model.total() + request.bytes <= Int.max_value()
  claim @is_valid() and @model.history == old @model.history + [request]

  prove batch.holds(i)
  proof if @max_error > 0 {
    stays_crowded(@model.history, @model.history + [request], @limits)
  }

  depth = batch.depths[i]
  var place = @find(batch, i)
  if depth - place.level > @room() {
    proof if @max_error == 0 { no_room_is_crowded(@model, request, place.level) }
    @fold()
    place = @find(batch, i)
  }

  @make_room_for(2)
  @count_from(place, batch, i)
}

// Counts a request that leaves the tree at `place`, and whose counters fit the budget.
inline fn Tree.count_from(edit self, place: Place, batch: Batch, i: Size) {
  spec request = batch.requests[i]
  spec path = batch.path(i)
  proved require @is_settled()
    and @takes(batch)
    and i < batch.size
    and @model.total() + request.bytes <= Int.max_value()
  proved require @model.is_place(path, place.id, place.level) and @model.is_exit(path, place.level)
  proved require @has_ids_for(2) and @counters + depth_of(path) - place.level <= @limits.budget
  claim @is_settled() and @model.history == old @model.history + [request]

  prove batch.holds(i)
  proof root_is_sound(@model)
  var id = @run_ending_at(place)
  prove @model.run(id).path == branch_at(path, place.level)
  if place.level < batch.depths[i] {
    @add_leaf(id, place.level, batch, i)
  } else {
    prove @model.is_ready_for(request) by {
      root_is_sound(@model)
      prove @model.runs[id].path == path
    }

    @start_climbs(proof_only([request]), proof_only(@model.runs))
  }

  // A request with no bytes has no run but the root's.
  while id != root {
    invariant @stores_all(@model.runs) and requests_of(@climbs) == [request] and @climbs.size == 1
    invariant request.bytes == 0 and id == root or @climbs[0].is_at(@model, id)
    decreases depth_of(@model.run(id).path)

    id = @climb(id, batch.bytes[i], proof_only(0))
  }

  proof root_is_sound(@model)
  @finish_climbs()
}

// Gives a request the counters that it lacks, below the run `parent` that ends at `level`. It then
// has to climb from there.
inline fn Tree.add_leaf(edit self, parent: u32, level: Size, batch: Batch, i: Size) {
  spec request = batch.requests[i]
  spec path = batch.path(i)
  proved require @is_settled()
    and @takes(batch)
    and i < batch.size
    and @model.total() + request.bytes <= Int.max_value()
  proved require @model.is_run(parent)
    and @model.run(parent).path == branch_at(path, level)
    and level < depth_of(path)
    and @model.is_exit(path, level)
  proved require @has_ids_for(1) and @counters + depth_of(path) - level <= @limits.budget
  claim @is_whole() and @model.history == old @model.history and @model.can_count([request])
  claim requests_of(@climbs) == [request] and @climbs.size == 1 and @climbs[0].is_at(@model, parent)

  prove batch.holds(i) and request.bytes > 0 and path == @limits.reach.nearest(request.path)
  proof ids_are_left(@free, @model, 0)
  leaf = @new_id()
  @index.add(batch.hash_below(i, level), leaf)
  proof leaf_is_sound(@model, leaf, parent, path)
  stored: ProofOnly<List<Run>> = proof_only(@model.runs)
  @model = proof_only(@model.with_leaf(leaf, parent, path))
  prove are_hashes(@index.hashes, @key, @model)
  prove are_free(@free, @model)
  prove @model.runs[leaf].path == path and @model.is_ready_for(request)

  @start_climbs(proof_only([request]), stored)
  @store_leaf(
    leaf,
    parent,
    u16(level),
    batch.depths[i],
    batch.heads[i],
    batch.bytes[i],
    proof_only(0),
    stored,
  )
  if batch.long_path(i) is some(text) { @long_texts[leaf] = text }
  prove are_long_texts(@long_texts, @model.runs)
}

// How many more counters the budget allows.
fn Tree.room(self) -> Int {
  proved require @is_settled()
  claim result == @limits.budget - @counters

  @limits.budget - @counters
}

inline fn Tree.find(self, batch: Batch, i: Size) -> Place {
  spec path = batch.path(i)
  proved require @is_settled() and @takes(batch) and i < batch.size
  claim @model.is_place(path, result.id, result.level) and @model.is_exit(path, result.level)

  prove batch.holds(i)
  prove every id in 0..@size {
    if @model.is_used(id) and is_under(path, @model.run(id).first()) {
      @model.run(id).above < depth_of(path)
    }
  } by {
    run_is_sound(@model, id)
  }

  for above in reverse 0..Int(batch.depths[i]) {
    invariant every id in 0..@size {
      if @model.is_used(id) and is_under(path, @model.run(id).first()) {
        @model.run(id).above < above
      }
    }

    spec branch = branch_at(path, above + 1)
    var search = @index.search(batch.hash_below(i, above))
    while @index.next(edit search) is some(id) {
      invariant search.bucket < @index.tags.size
      invariant every other: u32 {
        if @model.is_used(other) and @model.run(other).first() == branch {
          @index.is_ahead(search, other)
        }
      }

      decreases @index.steps_left(search)

      prove @model.is_used(id)
      proof run_is_sound(@model, id)
      shared = @shared_levels(id, batch, i)
      if @level_above(id) == above and shared > above {
        proof exit_is_found(@model, path, id, shared)
        return Place { id, level: shared }
      }

      prove @model.run(id).first() != branch
    }

    prove every id in 0..@size {
      if @model.is_used(id) and is_under(path, @model.run(id).first()) {
        @model.run(id).above < above
      }
    } by {
      run_is_sound(@model, id)
      prove @model.run(u32(id)).first() != branch
    }
  }

  proof root_is_sound(@model)
  prove every id in 0..@size { @model.run(id).above >= 0 } by { run_is_sound(@model, id) }
  proof exit_is_found(@model, path, 0, 0)
  Place { id: root, level: 0 }
}

// Returns how many levels a request's path shares with a run's.
inline fn Tree.shared_levels(self, id: u32, batch: Batch, i: Size) -> Size {
  spec path = @model.run(id).path
  proved require @is_readable() and @model.is_run(id) and batch.holds(i)
  claim share(batch.path(i), path, result)

  most = Int(min(@depths[id], batch.depths[i]))
  shared = spelling.shared_in_heads(batch.heads[i], @heads[id])
  proof spelling.heads_tell(batch.heads[i], @heads[id], batch.path(i), path, shared)
  if shared < most and batch.long_path(i) is some(text) and @heads[id] == batch.heads[i] {
    proof spelling.same_heads_share_more(@heads[id], batch.path(i), path, shared)
    return spelling.shared_in_texts(text, @text_of(id))
  }

  min(shared, most)
}

// Returns a run's text, which may have other bytes after it.
inline fn Tree.text_of(self, id: u32) -> [u8] {
  spec path = @model.run(id).path
  proved require @is_readable() and @model.is_run(id)
  claim spells(result, path) and (path.size < head_size or result == path + ['/'])

  proof spelling.short_branches(@heads[id], path, path)
  prove is_long_text(@long_texts, id, @model.run(id))
  if is_long(@heads[id], @depths[id]) { @long_texts[id] } else { @heads[id] }
}

// Returns the run that ends at a place, splitting the one that's there if it goes on. The lower
// part keeps its id, so that its children needn't change.
inline fn Tree.run_ending_at(edit self, place: Place) -> u32 {
  spec run = (old @model).run(place.id)
  proved require @is_settled() and @has_ids_for(1)
  proved require place.id == 0 and place.level == 0
    or run.is_used() and run.above < place.level <= depth_of(run.path)
  claim @is_settled() and @model.refines(old @model) and @free.size >= old @free.size - 1
  claim @model.is_run(result) and @model.run(result).path == branch_at(run.path, place.level)

  Place { id, level } = place
  proof root_is_sound(@model)
  if level == @depths[id] { return id }

  proof ids_are_left(@free, @model, id)
  proof run_is_sound(@model, id)
  top = @new_id()
  spec (path, next) = (branch_at(run.path, level), branch_at(run.path, level + 1))
  proof spelling.short_branches(@heads[id], run.path, path)
  proof spelling.short_branches(@heads[id], run.path, next)
  prove is_long_text(@long_texts, id, run) and is_long_text(@long_texts, top, Run {})
  var hash: u32 = 0
  if is_long(@heads[id], level + 1) {
    hash = split_long_text(edit @long_texts, @key, id, top, level, proof_only(run.path))
  } else {
    hash = @key.hash_in_head(@heads[id], level)
    prove branch_at(@heads[id], level + 1) == next
  }

  @store_split(id, top, level)
  @index.reassign(id, top)
  @index.add(hash, id)

  proof split_is_sound(@model, id, top, level)
  proof split_is_indexed(@model, old @index.hashes, @key, id, top, level)
  proof last_id_is_taken(old @free, @model, @model.split(id, top, level))
  proof split_has_long_texts(@model, old @long_texts, @long_texts, id, top, level)
  @model = proof_only(@model.split(id, top, level))
  top
}

// Moves the counters of `id` down to `level` to the run `top`.
inline fn Tree.store_split(edit self, id: u32, top: u32, level: Size) {
  spec runs = (old @model).split(id, top, level).runs
  proved require @has_model() and @stores_all(@model.runs) and @climbs.is_empty()
  proved require @model.is_used(id) and 0 < top < @size and not @model.is_used(top)
  proved require @model.runs[id].above < level < depth_of(@model.runs[id].path)
  claim @stores_all(runs)

  proof run_is_sound(@model, id)
  proof split_is_sound(@model, id, top, level)
  prove @stores(id, @model.runs[id])
  proof spelling.short_branches(@heads[id], @model.runs[id].path, runs[top].path)
  top_weight = u16(level - (@depths[id] - @weights[id]))
  (@parents[top], @depths[top], @weights[top]) = (@parents[id], u16(level), top_weight)
  (@parents[id], @weights[id]) = (top, @weights[id] - top_weight)
  (@uppers[top], @doubts[top], @heads[top]) = (@uppers[id], @doubts[id], @heads[id])
  prove @stores(top, runs[top]) and @stores(id, runs[id])
}

// Gives `top` the text of a long run down to `level`, and returns the hash of the next branch.
fn split_long_text(
  edit texts: Map<u32, List<u8>>,
  key: HashKey,
  id: u32,
  top: u32,
  level: Size,
  path: ProofOnly<List<u8>>,
) -> u32 {
  proved require texts.get(id) is some(text)
    and text == path + ['/']
    and level < depth_of(path)
    and not texts.has(top)
  claim result == key.hash_of(branch_at(path, level + 1))
  claim is_long_text(texts, top, Run { path: branch_at(path, level) })
  claim every other: u32 { other == top or texts.get(other) == (old texts).get(other) }

  text = texts[id]
  prove spells(text, path)
  end = end_of_level(text, level)
  prove text[..end] == branch_at(path, level)
  var hasher = Hasher.new(key), next = end
  hash = hasher.hash_next(text, edit next, path)
  if end >= head_size { texts[top] = copy text[..=end] }
  hash
}

// Returns the depth of a run's parent.
inline fn Tree.level_above(self, id: u32) -> Size {
  proved require @is_readable() and @model.is_used(id)
  claim result == @model.run(id).above

  @depths[id] - @weights[id]
}

inline fn Tree.new_id(edit self) -> u32 {
  proved require @free.size > 0 and are_free(@free, @model)
  claim old @free == @free + [result]
    and 0 < result < @model.runs.size
    and not @model.is_used(result)

  @free.pop() else never
}

// Makes sure of ids for some more runs.
inline fn Tree.make_room_for(edit self, runs: Size) {
  proved require @is_settled() and runs <= 2 * chunk_size
  claim @is_settled() and @has_ids_for(runs) and @model.is_like(old @model)

  if @free.size < runs { @add_ids(runs - @free.size) }
}

simd fn Tree.add_ids(edit self, count: Size) {
  proved require @is_settled() and count <= 2 * chunk_size
  claim @is_settled() and @has_ids_for(old @free.size + count) and @model.is_like(old @model)

  // Each run has a counter, so there are never more of them than the budget.
  size = min(@size + count, @limits.budget)
  if size > @parents.size { @grow(min(size + @size / 16, @limits.budget)) }
  for id in reverse @size..size {
    invariant @free.size == old @free.size + size - id and (old @free).is_prefix_of(@free)
    invariant every at in old @free.size..@free.size {
      @free[at] == size - 1 - (at - old @free.size)
    }

    @free.push(u32(id))
  }

  proof grown_is_sound(@model, size)
  prove every id in @size..size { @free[old @free.size + size - 1 - id] == id }
  (@size, @model) = (size, proof_only(@model.grown(size)))
  prove every id: Int { @model.run(id) == (old @model).run(id) }
  prove are_hashes(@index.hashes, @key, @model)
  prove are_free(@free, @model)
  prove are_long_texts(@long_texts, @model.runs)
}

simd fn Tree.grow(edit self, size: Size) {
  proved require @is_settled() and @parents.size <= size <= @limits.budget
  claim @is_settled() and @parents.size == size

  if size > most_ids { panic("a finder can't store this many counters") }
  resize(edit @parents, size, root)
  resize(edit @depths, size, 0)
  resize(edit @uppers, size, 0)
  resize(edit @doubts, size, 0)
  resize(edit @weights, size, 0)
  resize(edit @heads, size, [0; head_size])
  prove @is_readable()
  if not @index.grow(size) { return }

  proof root_is_sound(@model)
  for id in 1..u32(@size) {
    invariant every other: u32 {
      @index.hashes.get(other)
        == if other < id and @model.is_used(other) {
          some(@key.hash_of(@model.run(other).first()))
        } else {
          none
        }
    }

    if @is_in_use(id) { @index.add(@first_hash(id), id) }
  }
}

// Returns the hash of a run's first branch.
inline fn Tree.first_hash(self, id: u32) -> u32 {
  spec run = @model.run(id)
  proved require @is_readable() and run.is_used()
  claim result == @key.hash_of(run.first())

  proof run_is_sound(@model, id)
  text = @text_of(id)
  end = end_of_level(text, @level_above(id) + 1)
  prove text[..end] == run.first() and is_under(text, text[..end])
  @key.hash(text[..=end])
}

fn Tree.is_in_use(self, id: u32) -> Bool {
  proved require @is_readable() and id < @size
  claim result == @model.is_used(id)

  @uppers[id] > @max_error
}

// Returns bounds on the bytes under any branch, whether or not it has a counter. `total` is the
// root's count.
pub simd fn Tree.bounds(self, branch: [u8], total: Int) -> Bounds {
  spec path = @limits.reach.nearest(branch)
  proved require @is_valid() and total == @model.total()
  claim result.hold(bytes_under(@model.history, branch)) and result.upper <= total
  claim if @limits.reach.covers(branch) {
    result.upper - result.lower <= @max_error
  } else {
    result.lower == 0
  }

  (size, depth) = within_reach(branch, @limits.reach)
  nearest = if @run_with(concat([branch[..size], "/"]), depth) is some(id) {
    @bounds_of(id, total, proof_only(path))
  } else {
    proof no_counter_is_quiet(@model, path)
    Bounds { lower: 0, upper: @max_error }
  }

  // A branch that's out of reach may have had any part of its nearest ancestor's traffic.
  proof higher_has_more(@model.history, branch, path)
  if size == branch.size { nearest } else { Bounds { lower: 0, upper: nearest.upper } }
}

// Returns the run that has a spelled branch's counter. It goes down from the root, which for one
// branch is quicker than making a batch.
inline fn Tree.run_with(self, text: [u8], depth: Size) -> u32? {
  spec path = text[..text.size - 1]
  proved require @is_settled() and text.last() == '/' and depth == depth_of(path)
  claim if result is some(id) {
    @model.is_place(path, id, depth)
  } else {
    not @model.has_counter(path)
  }

  prove spells(text, path) and text == path + ['/']
  proof root_is_sound(@model)
  var hasher = Hasher.new(@key), id = root, end: Size = 0
  for above in 0..depth {
    invariant hasher.key == @key
      and hasher.is_within(text, end)
      and text[..end] == branch_at(path, above)
    invariant id == root and above == 0
      or @model.is_used(id)
        and is_under(path, @model.run(id).first())
        and @model.run(id).above < above <= depth_of(@model.run(id).path)

    spec next = branch_at(path, above + 1)
    end = paths.child_end(text, end)
    prove text[..end] == next
    if above < @depths[id] { continue }

    proof if @model.has_counter(path) { passes_through(@model, path, id) }
    id = try @run_starting_with(text[..=end], hasher.hash(text[..=end]), above)
    proof run_is_sound(@model, id)
  }

  if id == root { return id }
  found = @text_of(id)
  proof text_tells(found, @model.run(id).path, path)
  if found.starts_with(text) { id } else { none }
}

// Returns the run whose first branch is a spelled one, which is just below the level `above`.
inline fn Tree.run_starting_with(self, text: [u8], hash: u32, above: Size) -> u32? {
  spec branch = text[..text.size - 1]
  proved require @is_settled()
    and text.last() == '/'
    and depth_of(branch) == above + 1
    and hash == @key.hash_of(branch)
  claim if result is some(id) {
    @model.is_used(id) and @model.run(id).first() == branch and @model.run(id).above == above
  } else {
    every id in 0..@size {
      not @model.is_used(id) or @model.run(u32(id)).first() != branch
    }
  }

  var search = @index.search(hash)
  while @index.next(edit search) is some(id) {
    invariant every other: u32 {
      if @model.is_used(other) and @model.run(other).first() == branch {
        @index.is_ahead(search, other)
      }
    }

    decreases @index.steps_left(search)

    proof run_is_sound(@model, id)
    if @level_above(id) != above { continue }
    found = @text_of(id)
    proof text_tells(found, @model.run(id).path, branch)
    if found.starts_with(text) { return id }
  }

  none
}

// Returns the bounds of a run, which are those of any `branch` that it has the counter of.
fn Tree.bounds_of(self, id: u32, total: Int, branch: ProofOnly<List<u8>>) -> Bounds {
  spec run = @model.run(id)
  proved require @is_settled()
    and total == @model.total()
    and @model.is_place(branch, id, depth_of(branch))
  claim result.hold(bytes_under(@model.history, branch))
    and result.upper <= total
    and result.upper - result.lower <= @max_error
  claim if id != root {
    result.upper == run.upper and result.lower == run.upper - run.doubt
  }

  proof root_is_sound(@model)
  proof run_is_sound(@model, id)
  proof if id == root {
    truth.root_has_all(@model.history)
  } else {
    counter_is_right(@model, id, branch)
  }

  upper = if id == root { total } else { @uppers[id] }
  Bounds { lower: upper - @doubts[id], upper }
}
