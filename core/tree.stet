// Counts one interval's traffic, with just the answers that plain/tally.stet gives, but faster.
//
// Counters that lie in a line, and have had the same requests since they were made, always hold
// the same bounds. So they're kept as one *run*, which is split when a request leaves it partway.
// A run is indexed by the hash of its first branch. The deepest of a path's branches that's in the
// index leads to where the path leaves the tree, and one comparison of text confirms that.

part tree/chunks, tree/folding, tree/spots

import masks
import ./batch { Batch, within_reach }
import ./cutoff { find_cutoff }
import ./index { Index, Row, row_size }
import ./paths
import ./room { resize }
import ./spelling { HashKey, Hasher, Head, end_of_level, head_size, is_long }
import ./terms { Bounds, Limits, Spot }

// The root's run stands for level 0. It isn't indexed, and the caller keeps its count.
const root: u32 = 0

pub type Tree {
  pub readonly limits: Limits,
  pub readonly key: HashKey,

  // No branch that's within reach and has no counter has had more than this.
  pub readonly max_error: Int = 0,

  // How much the last fold raised that. The next is likely to do about the same.
  last_rise: Int = 0,

  // The counters in use, including the root's.
  pub readonly counters: Int = 1,

  // These go by a run's id. Apart from the root's, an id is in use just if its upper bound is above
  // `max_error`. A run's doubt is how far apart its bounds are, and its weight is its number of
  // counters. Its depth and text are those of its last branch.
  parents: List<u32> = [root],
  depths: List<u16> = [0],
  weights: List<u16> = [0],
  uppers: List<Int> = [0],
  doubts: List<Int> = [0],
  heads: List<Head> = [[0; head_size]],
  long_texts: Map<u32, List<u8>> = Map(),

  // The ids below `size` are either in use or free.
  size: Size = 1,
  free: List<u32> = [],

  index: Index = Index.new(),
}
  where depths.size == parents.size
    and weights.size == parents.size
    and uppers.size == parents.size
    and doubts.size == parents.size
    and heads.size == parents.size

// Where a path leaves the tree, which is at level `level` of the run `id`.
data Place { id: u32, level: Size }

pub fn Tree.new(limits: Limits, key: HashKey) -> Tree {
  claim result.limits == limits

  Tree { limits, key }
}

// Forgets all the counts, and keeps the memory.
pub fn Tree.clear(edit self) {
  @uppers[..@size].fill(0)
  @long_texts = Map()
  @free.clear()
  @index.clear()
  (@max_error, @last_rise, @counters, @size) = (0, 0, 1, 1)
}

pub fn Tree.new_batch(self) -> Batch { Batch.new(@limits.reach, @key) }

// Counts a batch's requests. The caller has checked that their total fits.
pub fn Tree.add(edit self, batch: Batch) {
  require batch.key == @key, batch.reach == @limits.reach

  if batch.depth == 0 { return }
  batch.prefetch(0, min(batch.size, chunk_size))
  for i in 0..min(batch.size, chunk_size) { batch.heads.prefetch(i) }

  var done: Size = 0
  while done < batch.size {
    sure_to_fit = min(min(batch.size - done, chunk_size), @room() / batch.depth)
    if sure_to_fit >= least_chunk {
      @add_chunk(batch, done, sure_to_fit)
      done += sure_to_fit
    } else {
      @add_one(batch, done)
      done += 1
    }
  }
}

simd fn Tree.add_one(edit self, batch: Batch, i: Size) {
  depth = batch.depths[i]
  var place = @find(batch, i)
  if depth - place.level > @room() {
    @fold()
    place = @find(batch, i)
  }

  @make_room_for(2)
  var id = @run_ending_at(place)
  if place.level < depth {
    leaf = @new_id()
    @index.add(batch.hash_below(i, place.level), leaf)
    (@parents[leaf], @depths[leaf], @weights[leaf]) = (id, depth, u16(depth - place.level))
    (@uppers[leaf], @doubts[leaf]) = (@max_error + batch.bytes[i], @max_error)
    @heads[leaf] = batch.heads[i]
    @counters += @weights[leaf]
    if batch.long_path(i) is some(text) { @long_texts[leaf] = text }
  }

  while id != root {
    @uppers[id] += batch.bytes[i]
    id = @parents[id]
  }
}

// How many more counters the budget allows.
fn Tree.room(self) -> Int { @limits.budget - @counters }

inline fn Tree.find(self, batch: Batch, i: Size) -> Place {
  for above in reverse 0..Int(batch.depths[i]) {
    var search = @index.search(batch.hash_below(i, above))
    while @index.next(edit search) is some(id) {
      shared = @shared_levels(id, batch, i)
      if @level_above(id) == above and shared > above { return Place { id, level: shared } }
    }
  }

  Place { id: root, level: 0 }
}

// Returns how many levels a request's path shares with a run's.
inline fn Tree.shared_levels(self, id: u32, batch: Batch, i: Size) -> Size {
  most = Int(min(@depths[id], batch.depths[i]))
  shared = spelling.shared_in_heads(batch.heads[i], @heads[id])
  if shared < most and batch.long_path(i) is some(path) and @heads[id] == batch.heads[i] {
    return spelling.shared_in_texts(path, @text_of(id))
  }

  min(shared, most)
}

// Returns a run's text, which may have other bytes after it.
inline fn Tree.text_of(self, id: u32) -> [u8] {
  if is_long(@heads[id], @depths[id]) { @long_texts[id] } else { @heads[id] }
}

// Returns the run that ends at a place, splitting the one that's there if it goes on. The lower
// part keeps its id, so that its children needn't change.
inline fn Tree.run_ending_at(edit self, place: Place) -> u32 {
  Place { id, level } = place
  if level == @depths[id] { return id }

  top = @new_id()
  var hash: u32 = 0
  if is_long(@heads[id], level + 1) {
    hash = @split_long_text(id, top, level)
  } else {
    hash = @key.hash_in_head(@heads[id], level)
  }

  (@parents[top], @depths[top], @weights[top]) =
    (@parents[id], u16(level), u16(level - @level_above(id)))
  (@parents[id], @weights[id]) = (top, @weights[id] - @weights[top])
  (@uppers[top], @doubts[top], @heads[top]) = (@uppers[id], @doubts[id], @heads[id])
  @index.reassign(id, top)
  @index.add(hash, id)
  top
}

// Gives `top` the text of a long run down to `level`, and returns the hash of the next branch.
fn Tree.split_long_text(edit self, id: u32, top: u32, level: Size) -> u32 {
  text = @long_texts[id]
  end = end_of_level(text, level)
  hash = @key.hash(text[..=paths.child_end(text, end)])
  if end >= head_size { @long_texts[top] = copy text[..=end] }
  hash
}

// Returns the depth of a run's parent.
inline fn Tree.level_above(self, id: u32) -> Size { @depths[id] - @weights[id] }

inline fn Tree.new_id(edit self) -> u32 { @free.pop() else panic("room was made for the run") }

// Makes sure of ids for some more runs.
inline fn Tree.make_room_for(edit self, runs: Size) {
  if @free.size < runs { @add_ids(runs - @free.size) }
}

simd fn Tree.add_ids(edit self, count: Size) {
  // Each run has a counter, so there are never more of them than the budget.
  size = min(@size + count, @limits.budget)
  if size > @parents.size { @grow(min(size + @size / 16, @limits.budget)) }
  for id in reverse @size..size { @free.push(u32(id)) }
  @size = size
}

simd fn Tree.grow(edit self, size: Size) {
  resize(edit @parents, size, root)
  resize(edit @depths, size, 0)
  resize(edit @uppers, size, 0)
  resize(edit @doubts, size, 0)
  resize(edit @weights, size, 0)
  resize(edit @heads, size, [0; head_size])
  if not @index.grow(size) { return }

  for id in 1..u32(@size) {
    if not @is_in_use(id) { continue }
    text = @text_of(id)
    @index.add(@key.hash(text[..=end_of_level(text, @level_above(id) + 1)]), id)
  }
}

fn Tree.is_in_use(self, id: u32) -> Bool { @uppers[id] > @max_error }

// Returns bounds on the bytes under any branch, whether or not it has a counter. `total` is the
// root's count.
pub simd fn Tree.bounds(self, branch: [u8], total: Int) -> Bounds {
  (size, depth) = within_reach(branch, @limits.reach)
  nearest = if @run_with(concat([branch[..size], "/"]), depth) is some(id) {
    @bounds_of(id, total)
  } else {
    Bounds { lower: 0, upper: @max_error }
  }

  // A branch that's out of reach may have had any part of its nearest ancestor's traffic.
  if size == branch.size { nearest } else { Bounds { lower: 0, upper: nearest.upper } }
}

// Returns the run that has a spelled branch's counter. It goes down from the root, which for one
// branch is quicker than making a batch.
inline fn Tree.run_with(self, text: [u8], depth: Size) -> u32? {
  var hasher = Hasher.new(@key), id = root, end: Size = 0
  for above in 0..depth {
    end = paths.child_end(text, end)
    if above < @depths[id] { continue }

    id = try @run_starting_with(text[..=end], hasher.hash(text[..=end]), above)
  }

  if id == root or @text_of(id).starts_with(text) { id } else { none }
}

// Returns the run whose first branch is a spelled one, which is just below the level `above`.
inline fn Tree.run_starting_with(self, text: [u8], hash: u32, above: Size) -> u32? {
  var search = @index.search(hash)
  while @index.next(edit search) is some(id) {
    if @level_above(id) == above and @text_of(id).starts_with(text) { return id }
  }

  none
}

fn Tree.bounds_of(self, id: u32, total: Int) -> Bounds {
  upper = if id == root { total } else { @uppers[id] }
  Bounds { lower: upper - @doubts[id], upper }
}
