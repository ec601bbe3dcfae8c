// Gets requests ready to be counted. That needs no counters, so it can be done on any thread.

import ./hashing { HashKey, block_size }
import ./index { row_size }
import ./paths { Reach }
import ./room { make_room }
import ./terms { PackedRequest, Request }

// A request that has some bytes, and is under at least one branch that can have a counter.
pub data Item {
  bytes: Int,

  // Where its deepest such branch is in the text, with a slash added.
  start: Size,
  size: Size,

  // It's under `depth` such branches, whose hashes begin at `first_hash`.
  first_hash: u32 = 0,
  depth: u16 = 0,

  // True if its path went on from there.
  is_truncated: Bool,
}

// The lists keep their memory from one use to the next, and `text` and `hashes` have spare room at
// their ends.
pub type Batch {
  pub readonly reach: Reach,
  pub readonly key: HashKey,
  pub readonly items: List<Item> = [],
  pub readonly text: List<u8> = [],
  pub readonly hashes: List<u32> = [],

  // The bytes of the requests whose paths went out of reach.
  pub readonly truncated: Int = 0,

  // The greatest depth of any item.
  pub readonly depth: Size = 0,
}

pub fn Batch.new(reach: Reach, key: HashKey) -> Batch { Batch { reach, key } }

// A batch takes no more requests than this, and `fill` takes no more once it has this much text.
pub const most_requests = 512
const most_text = 32_768

// Replaces the contents with the first few of `requests`, and returns how many it took. The caller
// has checked their byte counts.
pub fn Batch.fill(edit self, requests: [Request]) -> Size {
  @clear()
  var used: Size = 0, taken: Size = 0
  for request in requests.first_items(most_requests) {
    if used >= most_text { break }

    // One byte past the limit is enough to tell where a long path goes out of reach.
    path = request.path[..min(request.path.size - 1, @reach.max_path_bytes) + 1]
    make_room(edit @text, used + path.size + 1 + block_size, 0)
    @text[used..used + path.size].copy_from(path)
    @push(used, path.size, request.bytes)
    used += path.size + 1
    taken += 1
  }

  @hash_items()
  taken
}

// Replaces the contents with requests whose paths lie in `text`, each followed by one spare byte.
// The caller has checked their byte counts.
pub fn Batch.fill_packed(edit self, text: [u8], requests: [PackedRequest]) {
  require requests.size <= most_requests

  @clear()
  make_room(edit @text, text.size + block_size, 0)
  @text[..text.size].copy_from(text)
  var used: Size = 0
  for request in requests {
    if not 0 <= request.path_size < text.size - used { panic("a path isn't within the text") }
    @push(used, request.path_size, request.bytes)
    used += request.path_size + 1
  }

  @hash_items()
}

fn Batch.clear(edit self) {
  @items.clear()
  @truncated = 0
}

// Adds a request whose path is in the text already.
inline fn Batch.push(edit self, start: Size, path_size: Size, bytes: Int) {
  // An empty response mustn't take counters from branches that have traffic.
  if bytes == 0 { return }

  var size = path_size
  is_truncated = size > @reach.max_path_bytes
  if is_truncated {
    size = @text[start..=start + @reach.max_path_bytes].find_last('/') else 0
    @truncated += bytes
  }

  if size == 0 { return }
  @text[start + size] = '/'
  @items.push(Item { bytes, start, size: size + 1, is_truncated })
}

// Hashes each item's branches, and cuts off those that are too deep.
simd fn Batch.hash_items(edit self) {
  key = @key
  max_depth = @reach.max_depth
  var next: Size = 0, deepest: Size = 0
  for edit item in @items {
    make_room(edit @hashes, next + max_depth + row_size, 0)
    (depth, size) = key.hash_all(@text, item.start, item.size, max_depth, edit @hashes, next)
    if size < item.size and not item.is_truncated {
      @truncated += item.bytes
      item.is_truncated = true
    }

    (item.size, item.first_hash, item.depth) = (size, u32(next), u16(depth))
    next += depth
    deepest = max(deepest, depth)
  }

  @depth = deepest
}
