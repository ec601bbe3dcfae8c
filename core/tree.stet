// Counts one interval's traffic, with just the answers that plain/tally.stet gives, but faster.
//
// Counters that lie in a line, and have had the same requests since they were made, always hold
// the same bounds. So they're kept as one *run*, which is split when a request leaves it partway.
// A run is indexed by the hash of its first branch. The deepest of a path's branches that's in the
// index leads to where the path leaves the tree, and one comparison of text confirms that.
//
// The proofs tie the lists to a model of the runs, in model.stet. `stet doc FILE --code` prints any
// of these files without them.

part tree/bounds, tree/chunks, tree/climbing, tree/folding, tree/ids, tree/places, tree/spots
part proofs/bounds, proofs/chunks, proofs/spots, proofs/tree

import masks
import ./batch { Batch, within_reach }
import ./cutoff { find_cutoff, counters_over }
import ./index { Index, Row, most_ids, row_size }
import ./model {
  Model, Run, counted_is_sound, counter_is_right, error_is_small, exit_is_found, folded_is_sound,
  grown_is_sound, has_one_counter, is_crowded, leaf_is_sound, new_is_sound, next_starts_a_run,
  no_counter_is_quiet, no_room_is_crowded, passes_through, reordered_is_sound, root_is_sound,
  run_is_sound, runs_are_apart, runs_have_counters, split_is_sound, stays_crowded,
}
import ./paths { branch_at, depth_of, is_under, share }
import ./room { resize }
import ./spelling { HashKey, Hasher, Head, end_of_level, head_size, is_head_of, is_long, spells }
import ./terms { Bounds, Limits, Request, Spot }
import ./texts { Texts }
import ./truth { all_bytes, are_counts, bytes_under, higher_has_more }

// The root's run stands for level 0. It isn't indexed, and the caller keeps its count.
const root: u32 = 0

pub type Tree {
  pub readonly limits: Limits,
  pub readonly key: HashKey,

  // No branch that's within reach and has no counter has had more than this.
  pub readonly max_error: Int = 0,

  // How much the last fold raised that. The next is likely to do about the same.
  last_rise: Int = 0,

  // The counters in use, including the root's.
  pub readonly counters: Int = 1,

  // These go by a run's id. Apart from the root's, an id is in use just if its upper bound is above
  // `max_error`. A run's width is how far apart its bounds are, and its length is its number of
  // counters. Its depth and text are those of its last branch.
  parents: List<u32> = [root],
  depths: List<u16> = [0],
  lengths: List<u16> = [0],
  uppers: List<Int> = [0],
  widths: List<Int> = [0],
  heads: List<Head> = [[0; head_size]],
  long_texts: Texts,

  // The ids below `size` are either in use or free.
  size: Size = 1,
  free: List<u32> = [],

  index: Index = Index.new(),

  // What all of that stands for. These are only there for the claims, and take no memory.
  pub readonly model: ProofOnly<Model>,
  climbs: ProofOnly<List<Climb>> = proof_only([]),
}
  where depths.size == parents.size
    and lengths.size == parents.size
    and uppers.size == parents.size
    and widths.size == parents.size
    and heads.size == parents.size

// The counters that the lists really hold, including the root's.
pub spec fn Tree.stored_counters(self) -> Int { 1 + counters_over(@uppers, @lengths, @max_error) }

// True if the lists hold no more counters than the budget, have room for no more runs or long
// paths than that, and have no counter or text for a branch that's out of reach.
pub spec fn Tree.is_within_limits(self) -> Bool {
  @stored_counters() <= @limits.budget
    and @uppers.size <= @limits.budget
    and (every id, upper in @uppers { upper <= @max_error or @is_within_reach(id) })
    and @long_texts.bytes.size <= @limits.budget * (@limits.reach.max_path_bytes + 1)
    and every id: u32 {
      @long_texts.text(id).size <= @limits.reach.max_path_bytes + 1
        and (@long_texts.text(id).is_empty()
          or @uppers.get(id) is some(upper) and upper > @max_error)
    }
}

spec fn Tree.is_within_reach(self, id: Int) -> Bool {
  require 0 <= id < @uppers.size

  long = @long_texts.text(u32.wrap(id))
  text = if long.is_empty() { @heads[id][..] } else { long }
  1 <= @lengths[id] <= @depths[id] <= @limits.reach.max_depth
    and @limits.reach.covers(branch_at(text, @depths[id]))
}

pub fn Tree.new(limits: Limits, key: HashKey) -> Tree {
  claim result.is_valid() and result.model.history.is_empty() and result.limits == limits

  long_texts = Texts.new(limits.budget, limits.reach.max_path_bytes.saturating_add(1))
  Tree { limits, key, long_texts, model: proof_only(Model { limits }) }
}

// Forgets all the counts, and keeps the memory.
pub fn Tree.clear(edit self) {
  proved require @is_valid()
  claim @is_valid() and @model.history.is_empty()

  proof root_is_sound(@model)
  @uppers[..@size].fill(0)
  @long_texts.clear()
  @free.clear()
  @index.clear()
  (@max_error, @last_rise, @counters, @size) = (0, 0, 1, 1)
  @model = proof_only(Model { limits: @limits })
  proof new_is_sound(@limits)
}

pub fn Tree.new_batch(self) -> Batch { Batch.new(@limits.reach, @key) }

// Counts a batch's requests.
pub fn Tree.add(edit self, batch: Batch) {
  proved require @is_valid()
    and batch.is_filled()
    and batch.key == @key
    and batch.reach == @limits.reach
  proved require @model.total() + all_bytes(batch.requests) <= Int.max_value()
  claim @is_valid() and @model.history == old @model.history + batch.requests

  prove every i in 0..batch.size { batch.holds(i) and batch.requests[i].bytes >= 0 }
  if batch.depth == 0 {
    @add_to_root(batch)
    return
  }

  batch.prefetch(0, min(batch.size, chunk_size))
  for i in 0..min(batch.size, chunk_size) { batch.heads.prefetch(i) }

  var done: Size = 0
  while done < batch.size {
    invariant done <= batch.size
      and @is_valid()
      and @model.history == old @model.history + batch.requests[..done]

    sure_to_fit = min(min(batch.size - done, chunk_size), @room() / batch.depth)
    if sure_to_fit >= least_chunk {
      prove all_bytes(batch.requests[..done + sure_to_fit]) <= all_bytes(batch.requests)
      @add_chunk(batch, done, sure_to_fit)
      done += sure_to_fit
    } else {
      @add_one(batch, done)
      done += 1
    }
  }
}

// Counts a batch in which no request gets a counter. It compiles to nothing.
inline fn Tree.add_to_root(edit self, batch: Batch) {
  proved require @is_valid()
    and batch.is_filled()
    and batch.reach == @limits.reach
    and batch.depth == 0
  proved require @model.total() + all_bytes(batch.requests) <= Int.max_value()
  claim @is_valid() and @model.history == old @model.history + batch.requests

  proof root_is_sound(@model)
  prove every i, request in batch.requests {
    request.bytes == 0
      or request.bytes > 0 and @limits.reach.nearest(request.path) == @model.runs[0].path
  } by {
    prove batch.holds(i) and batch.path(i).size == 0
  }

  @start_climbs(proof_only(batch.requests), proof_only(@model.runs))
  @finish_climbs()
  proof if @max_error > 0 { stays_crowded(old @model.history, @model.history, @limits) }
}

simd fn Tree.add_one(edit self, batch: Batch, i: Size) {
  spec request = batch.requests[i]
  proved require @is_valid()
    and @takes(batch)
    and i < batch.size
    and @model.total() + request.bytes <= Int.max_value()
  claim @is_valid() and @model.history == old @model.history + [request]

  prove batch.holds(i)
  proof if @max_error > 0 {
    stays_crowded(@model.history, @model.history + [request], @limits)
  }

  depth = batch.depths[i]
  var place = @find(batch, i)
  if depth - place.level > @room() {
    proof if @max_error == 0 { no_room_is_crowded(@model, request, place.level) }
    @fold()
    place = @find(batch, i)
  }

  @reserve_ids(2)
  @count_from(place, batch, i)
}

// Counts a request that leaves the tree at `place`, and whose counters fit the budget.
inline fn Tree.count_from(edit self, place: Place, batch: Batch, i: Size) {
  spec request = batch.requests[i]
  spec path = batch.path(i)
  proved require @is_settled()
    and @takes(batch)
    and i < batch.size
    and @model.total() + request.bytes <= Int.max_value()
  proved require @model.is_place(path, place.id, place.level) and @model.is_exit(path, place.level)
  proved require @has_ids_for(2) and @counters + depth_of(path) - place.level <= @limits.budget
  claim @is_settled() and @model.history == old @model.history + [request]

  prove batch.holds(i)
  proof root_is_sound(@model)
  var id = @run_ending_at(place)
  prove @model.run(id).path == branch_at(path, place.level)
  if place.level < batch.depths[i] {
    @add_leaf(id, place.level, batch, i)
  } else {
    prove @model.is_ready_for(request) by {
      root_is_sound(@model)
      prove @model.runs[id].path == path
    }

    @start_climbs(proof_only([request]), proof_only(@model.runs))
  }

  // A request with no bytes has no run but the root's.
  while id != root {
    invariant @stores_all(@model.runs) and requests_of(@climbs) == [request] and @climbs.size == 1
    invariant request.bytes == 0 and id == root or @climbs[0].is_at(@model, id)
    decreases depth_of(@model.run(id).path)

    id = @climb(id, batch.bytes[i], proof_only(0))
  }

  proof root_is_sound(@model)
  @finish_climbs()
}

// Gives a request the counters that it lacks, below the run `parent` that ends at `level`. It then
// has to climb from there.
inline fn Tree.add_leaf(edit self, parent: u32, level: Size, batch: Batch, i: Size) {
  spec request = batch.requests[i]
  spec path = batch.path(i)
  proved require @is_settled()
    and @takes(batch)
    and i < batch.size
    and @model.total() + request.bytes <= Int.max_value()
  proved require @model.is_run(parent)
    and @model.run(parent).path == branch_at(path, level)
    and level < depth_of(path)
    and @model.is_exit(path, level)
  proved require @has_ids_for(1) and @counters + depth_of(path) - level <= @limits.budget
  claim @is_whole() and @model.history == old @model.history and @model.can_count([request])
  claim requests_of(@climbs) == [request] and @climbs.size == 1 and @climbs[0].is_at(@model, parent)

  prove batch.holds(i) and request.bytes > 0 and path == @limits.reach.nearest(request.path)
  proof ids_are_left(@free, @model, 0)
  leaf = @new_id()
  @index.add(batch.hash_below(i, level), leaf)
  proof leaf_is_sound(@model, leaf, parent, path)
  stored: ProofOnly<List<Run>> = proof_only(@model.runs)
  @model = proof_only(@model.with_leaf(leaf, parent, path))
  prove are_hashes(@index.hashes, @key, @model)
  prove are_free(@free, @model)
  prove @model.runs[leaf].path == path and @model.is_ready_for(request)

  @start_climbs(proof_only([request]), stored)
  @store_leaf(
    leaf,
    parent,
    u16(level),
    batch.depths[i],
    batch.heads[i],
    batch.bytes[i],
    proof_only(0),
    stored,
  )
  if batch.long_path(i) is some(text) { @long_texts.add(leaf, text) }
  prove are_long_texts(@long_texts, @model.runs)
}

// How many more counters the budget allows.
fn Tree.room(self) -> Int {
  proved require @is_settled()
  claim result == @limits.budget - @counters

  @limits.budget - @counters
}
