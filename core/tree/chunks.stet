// Counts many requests side by side.
//
// Between two folds, the order of the requests makes no difference. So a chunk that's sure to fit
// goes through one step at a time, and each step is a short loop whose passes don't wait for one
// another or depend on a branch that's hard to predict.

part of tree

import hint

const chunk_size = 64

// A chunk smaller than this isn't worth it.
const least_chunk = 4

// For each of a chunk's items, a place that's on its path.
data Places {
  ids: [u32; chunk_size] = [0; chunk_size],
  levels: [u16; chunk_size] = [0; chunk_size],
}

simd fn Tree.add_chunk(edit self, batch: Batch, items: [Item]) {
  require items.size <= chunk_size

  last = items[items.size - 1]
  @make_room_for(2 * items.size, 2 * (last.start + last.size - items[0].start))

  var places = Places {}
  @guess_runs(batch, items, edit places)
  (inside, beyond) = @match_runs(batch, items, edit places)
  @split_runs(batch, items, inside, edit places)
  var unsure = @add_leaves(batch, items, beyond, edit places)
  @count_upward(items, places)

  while unsure != 0 { @add_one(batch, items[take_first(edit unsure)]) }
}

// Guesses the deepest run that each item enters. A wrong guess only costs time.
simd fn Tree.guess_runs(self, batch: Batch, items: [Item], edit places: Places) {
  require items.size <= chunk_size

  hint.no_inline()
  for i, item in items {
    present = @index.may_have_row(batch.hashes, item.first_hash)
    level = ((u64(present) & first_bytes(item.depth)) | 1).bit_width()
    places.ids[i] = batch.hashes[item.first_hash + level - 1]
  }

  for i in 0..items.size { places.ids[i] = @index.guess(places.ids[i]) }
}

// Finds how many levels each item shares with its run. Returns masks of the items that stop
// short of the run's end, and of those that have more levels.
simd fn Tree.match_runs(self, batch: Batch, items: [Item], edit places: Places) -> (u64, u64) {
  require items.size <= chunk_size

  hint.no_inline()
  var lasts = [u16(0); chunk_size], depths = [u16(0); chunk_size]
  for i, item in items {
    run = @runs[places.ids[i]]
    places.levels[i] = u16(@compare(run, batch, item).0)
    (lasts[i], depths[i]) = (run.last, item.depth)
  }

  inside = masks.bitmask_x64(i => places.levels[i] < lasts[i])
  (inside, masks.bitmask_x64(i => places.levels[i] < depths[i]))
}

// Makes a run end at the place of each item in `chosen`.
simd fn Tree.split_runs(edit self, batch: Batch, items: [Item], chosen: u64, edit places: Places) {
  hint.no_inline()
  var left = chosen
  while left != 0 {
    i = take_first(edit left)
    level = places.levels[i]

    // The guess may have been wrong, or an earlier item may have split the run.
    var id = places.ids[i]
    while @runs[id].first > level { id = @runs[id].parent }
    places.ids[i] = if level < @runs[id].last { @split(id, batch, items[i]) } else { id }
  }
}

// Adds a leaf for each item in `chosen`, unless its next branch may have a counter after all. Those
// items are moved to the root, uncounted, and it returns a mask of them.
simd fn Tree.add_leaves(
  edit self,
  batch: Batch,
  items: [Item],
  chosen: u64,
  edit places: Places,
) -> u64 {
  hint.no_inline()
  var left = chosen, unsure: u64 = 0
  while left != 0 {
    i = take_first(edit left)
    item = items[i]
    if @index.may_have(batch.hashes[item.first_hash + places.levels[i]]) {
      unsure |= u64(1) << i
      places.ids[i] = root
    } else {
      @add_leaf(places.ids[i], places.levels[i], batch, item)
    }
  }

  unsure
}

// Adds each item's bytes to its run and those above it.
simd fn Tree.count_upward(edit self, items: [Item], places: Places) {
  require items.size <= chunk_size

  hint.no_inline()

  // The climbers wait in a ring. Each is always written there, and kept if it's short of the root.
  var ids = [root; chunk_size], amounts = [0; chunk_size], head: u64 = 0, tail: u64 = 0
  for i, item in items {
    (ids[tail % chunk_size], amounts[tail % chunk_size]) = (places.ids[i], item.bytes)
    tail += u64(Int(places.ids[i] != root))
  }

  runs = @runs[..@size]
  edit uppers = @uppers[..@size]
  while head != tail {
    (id, bytes) = (ids[head % chunk_size], amounts[head % chunk_size])
    head +%= 1
    uppers[id] += bytes
    parent = runs[id].parent
    (ids[tail % chunk_size], amounts[tail % chunk_size]) = (parent, bytes)
    tail +%= u64(Int(parent != root))
  }
}

// Removes a mask's lowest bit, and returns its position.
inline fn take_first(edit mask: u64) -> Size {
  first = masks.first_set_bit(mask)
  mask = masks.clear_first_set_bit(mask)
  first
}
