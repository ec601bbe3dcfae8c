// Counts one interval's traffic, with just the answers that plain/tally.stet gives, but faster.
//
// Counters that lie in a line, and have had the same requests since they were made, always hold
// the same bounds. So they're kept as one *run*, which is split when a request leaves it partway.
// A run is indexed by the hash of its first branch. The deepest of a path's branches that's in the
// index leads to where the path leaves the tree, and one comparison of text confirms that.

part tree/chunks, tree/folding, tree/spots

import masks
import ./batch { Batch, Item }
import ./cutoff { find_cutoff, mask_where }
import ./hashing { HashKey, block_size, first_bytes, slashes_at }
import ./index { Index }
import ./room { make_room, resize }
import ./terms { Bounds, Limits, Request, Spot }

// The counters of the branches along one path, from level `first` to level `last`.
data Run {
  // Where the last branch's whole path is in the text. It ends with a slash, where the next run's
  // begins.
  start: Size = 0,

  // How far apart their bounds are, which is what `max_error` was when they were made.
  doubt: Int = 0,

  parent: u32 = 0,
  hash: u32 = 0,
  first: u16 = 0,
  last: u16 = 0,
}

// The root's run stands for level 0. It has no text, isn't indexed and is counted by the caller.
pub const root: u32 = 0

pub type Tree {
  pub readonly limits: Limits,
  pub readonly key: HashKey,

  // No branch that's within reach and has no counter has had more than this.
  pub readonly max_error: Int = 0,

  // How much the last fold raised that. The next is likely to do about the same.
  last_rise: Int = 0,

  // The counters in use, including the root's.
  pub readonly counters: Int = 1,

  // These three go by a run's id, and are in use below `size`. A fold scans the last two, which
  // have each run's upper bound and its number of counters.
  size: Size = 1,
  runs: List<Run> = [],
  uppers: List<Int> = [],
  weights: List<u16> = [],

  // A block can be read or written anywhere up to `text_size`.
  text_size: Size = 0,
  text: List<u8> = [],

  index: Index = Index.new(),
}

// Where a path leaves the tree, which is at level `level` of the run `id`.
data Place { id: u32, level: Size }

pub fn Tree.new(limits: Limits, key: HashKey) -> Tree {
  var tree = Tree { limits, key }
  tree.make_room_for(0, 0)
  tree
}

pub fn Tree.new_batch(self) -> Batch { Batch.new(@limits.reach, @key) }

// Counts a batch's requests. The caller has checked that their total fits.
pub fn Tree.add(edit self, batch: Batch) {
  require batch.key == @key, batch.reach == @limits.reach

  var rest = batch.items[..]
  while rest.size > 0 {
    sure_to_fit = min(min(rest.size, chunk_size), @room() / batch.depth)
    if sure_to_fit >= least_chunk {
      @add_chunk(batch, rest[..sure_to_fit])
      rest = rest[sure_to_fit..]
    } else {
      @add_one(batch, rest[0])
      rest = rest[1..]
    }
  }
}

simd fn Tree.add_one(edit self, batch: Batch, item: Item) {
  var place = @find(batch, item)
  if item.depth - place.level > @room() {
    @fold()
    place = @find(batch, item)
  }

  @make_room_for(2, 2 * item.size)
  var id = place.id
  if place.level < @runs[id].last { id = @split(id, batch, item) }
  if place.level < item.depth { @add_leaf(id, place.level, batch, item) }
  while id != root {
    @uppers[id] += item.bytes
    id = @runs[id].parent
  }
}

// How many more counters the budget allows.
fn Tree.room(self) -> Int { @limits.budget - @counters }

inline fn Tree.find(self, batch: Batch, item: Item) -> Place {
  for level in reverse 1..=Int(item.depth) {
    hash = batch.hashes[item.first_hash + level - 1]
    if not @index.may_have(hash) { continue }

    var shared: Size = 0
    found = @index.find(hash, id => {
      shared = @compare(@runs[id], batch, item).0
      @runs[id].first == level and shared >= level
    })

    if found is some(id) { return Place { id, level: shared } }
  }

  Place { id: root, level: 0 }
}

// Returns how many levels an item's path shares with a run's. If that's not all of the run's, it
// also returns the size of their text.
inline fn Tree.compare(self, run: Run, batch: Batch, item: Item) -> (Size, Size) {
  var (slashes, is_over) = shared_slashes(@text, run.start, batch.text, item.start, item.size)
  var levels = (slashes & ~1).count_ones(), size = slashes.bit_width(), done: Size = 0
  while not is_over and levels < run.last {
    hint.cold_path()
    done += block_size
    (slashes, is_over) =
      shared_slashes(@text, run.start + done, batch.text, item.start + done, item.size - done)
    levels += slashes.count_ones()
    if slashes != 0 { size = done + slashes.bit_width() }
  }

  (min(levels, Int(run.last)), size)
}

// Compares a block of two texts, of which the second has `size` bytes left. Returns a mask of the
// slashes before the first difference, and whether there is one.
inline fn shared_slashes(a: [u8], a_at: Size, b: [u8], b_at: Size, size: Size) -> (u64, Bool) {
  ours = a[a_at..a_at + block_size]
  theirs = b[b_at..b_at + block_size]
  same = masks.bitmask_x64(k => ours[k] == theirs[k]) & first_bytes(size)
  (slashes_at(theirs, 0) & same & ~(same +% 1), same != u64.max_value())
}

// Makes a run of the counters that an item shares with the run `id`, and returns it. The rest keep
// the old id, so that their children needn't change.
inline fn Tree.split(edit self, id: u32, batch: Batch, item: Item) -> u32 {
  whole = @runs[id]
  (level, size) = @compare(whole, batch, item)
  top = @push(Run { ..whole, last: u16(level) }, @uppers[id], batch.text, item.start, size)
  @index.reassign(whole.hash, id, top)

  hash = @key.hash(@text, whole.start, next_slash(@text, whole.start + size) - whole.start)
  @runs[id] = Run { ..whole, parent: top, hash, first: u16(level + 1) }
  @weights[id] = u16(whole.last - level)
  @index.add(hash, id)
  top
}

inline fn next_slash(text: [u8], from: Size) -> Size {
  var at = from
  loop {
    slashes = slashes_at(text, at)
    if slashes != 0 { return at + slashes.trailing_zeros() }
    at += block_size
  }
}

// Gives counters to an item's branches below `level`, and counts its bytes in them.
inline fn Tree.add_leaf(edit self, parent: u32, level: Size, batch: Batch, item: Item) {
  hash = batch.hashes[item.first_hash + level]
  run = Run { doubt: @max_error, parent, hash, first: u16(level + 1), last: item.depth }
  id = @push(run, @max_error + item.bytes, batch.text, item.start, item.size)
  @index.add(hash, id)
  @counters += item.depth - level
}

// Stores a run, with a copy of its text, and returns its id. There has to be room.
inline fn Tree.push(edit self, run: Run, upper: Int, text: [u8], start: Size, size: Size) -> u32 {
  id = @size
  @size += 1
  @runs[id] = Run { ..run, start: @text_size }
  @uppers[id] = upper
  @weights[id] = run.last - run.first + 1

  var done: Size = 0
  loop {
    @text[@text_size + done..][..block_size].copy_from(text[start + done..][..block_size])
    done += block_size
    if done >= size { break }
  }

  @text_size += size
  u32(id)
}

// Makes room for some more runs, whose paths have `bytes` bytes in all.
inline fn Tree.make_room_for(edit self, runs: Size, bytes: Size) {
  make_room(edit @text, @text_size + bytes + block_size, 0)

  // Each run has a counter, so there are never more of them than the budget.
  size = min(@size + runs, @limits.budget)
  if size > @runs.size { @grow(min(size + @size / 8, @limits.budget)) }
}

fn Tree.grow(edit self, size: Size) {
  resize(edit @runs, size, Run {})
  resize(edit @uppers, size, 0)
  resize(edit @weights, size, 0)
  if size > @index.capacity() { @reindex() }
}

simd fn Tree.reindex(edit self) {
  @index.reset(@runs.size)
  for id in 1..@size { @index.add(@runs[id].hash, u32(id)) }
}

// Returns bounds on the bytes under any branch, whether or not it has a counter. `total` is the
// root's count.
pub simd fn Tree.bounds(self, branch: [u8], total: Int) -> Bounds {
  var batch = @new_batch()
  _ = batch.fill([Request { path: branch, bytes: 1 }])

  var nearest = Bounds { lower: total, upper: total }
  if batch.items.first() is some(item) {
    place = @find(batch, item)
    nearest = if place.level == item.depth {
      @bounds_of(place.id)
    } else {
      Bounds { lower: 0, upper: @max_error }
    }
  }

  // A branch that's out of reach may have had any part of its nearest ancestor's traffic.
  if batch.truncated == 0 { nearest } else { Bounds { lower: 0, upper: nearest.upper } }
}

fn Tree.bounds_of(self, id: u32) -> Bounds {
  Bounds { lower: @uppers[id] - @runs[id].doubt, upper: @uppers[id] }
}

// Returns where a run's text ends.
inline fn Tree.end_of(self, id: Size) -> Size {
  if id + 1 < @size { @runs[id + 1].start } else { @text_size }
}
