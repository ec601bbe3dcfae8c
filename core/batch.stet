// Gets requests ready to be counted. That needs no counters, so it can be done on any thread.

import ./hashing { HashKey, block_size }
import ./index { row_size }
import ./paths { Reach }
import ./room { make_room }
import ./terms { Request }

// A request that has some bytes, and is under at least one branch that can have a counter.
pub data Item {
  bytes: Int,

  // Where its deepest such branch is in the text, with a slash added.
  start: Size,
  size: Size,

  // It's under `depth` such branches, whose hashes begin at `first_hash`.
  first_hash: u32 = 0,
  depth: u16 = 0,

  // True if its path went on from there.
  is_truncated: Bool,
}

// The lists keep their memory from one use to the next, and `text` and `hashes` have spare room at
// their ends.
pub type Batch {
  pub readonly reach: Reach,
  pub readonly key: HashKey,
  pub readonly items: List<Item> = [],
  pub readonly text: List<u8> = [],
  pub readonly hashes: List<u32> = [],

  // The bytes of the requests whose paths went out of reach.
  pub readonly truncated: Int = 0,

  // The greatest depth of any item.
  pub readonly depth: Size = 0,
}

pub fn Batch.new(reach: Reach, key: HashKey) -> Batch { Batch { reach, key } }

// The most requests that `fill` takes at once, and the text after which it takes no more.
const most_items = 512
const most_text = 32_768

// Replaces the contents with the first few of `requests`, and returns how many it took. The caller
// has checked their byte counts.
pub fn Batch.fill(edit self, requests: [Request]) -> Size {
  @items.clear()
  @truncated = 0
  var used: Size = 0, taken: Size = 0
  for request in requests {
    if taken == most_items or used >= most_text { break }
    taken += 1

    // An empty response mustn't take counters from branches that have traffic.
    if request.bytes == 0 { continue }

    size = size_in_reach(request.path, @reach)
    is_truncated = size < request.path.size
    if is_truncated { @truncated += request.bytes }
    if size == 0 { continue }

    make_room(edit @text, used + size + 1 + block_size, 0)
    @text[used..used + size].copy_from(request.path[..size])
    @text[used + size] = '/'
    @items.push(Item { bytes: request.bytes, start: used, size: size + 1, is_truncated })
    used += size + 1
  }

  @hash_items()
  taken
}

// Returns the size of the longest branch of `path` that isn't too long.
inline fn size_in_reach(path: [u8], reach: Reach) -> Size {
  if path.size <= reach.max_path_bytes { return path.size }
  path[..=reach.max_path_bytes].find_last('/') else 0
}

// Hashes each item's branches, and cuts off those that are too deep.
simd fn Batch.hash_items(edit self) {
  key = @key
  max_depth = @reach.max_depth
  var next: Size = 0, deepest: Size = 0
  for edit item in @items {
    make_room(edit @hashes, next + max_depth + row_size, 0)
    (depth, size) = key.hash_all(@text, item.start, item.size, max_depth, edit @hashes, next)
    if size < item.size and not item.is_truncated {
      @truncated += item.bytes
      item.is_truncated = true
    }

    (item.size, item.first_hash, item.depth) = (size, u32(next), u16(depth))
    next += depth
    deepest = max(deepest, depth)
  }

  @depth = deepest
}
