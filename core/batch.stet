// Gets requests ready to be counted. That needs no counters, so it can be done on any thread.

import ./index { row_size }
import ./paths { Reach }
import ./room { make_room }
import ./spelling { HashKey, Hasher, Head, head_size }
import ./terms { PackedRequest, Request }

// A batch takes no more requests than this, and `fill` takes no more once it has this much text.
pub const most_requests = 512
const most_text = 32_768

// Each request is cut down to its deepest branch that can have a counter. Those without one, or
// without any bytes, have a depth of 0.
//
// The lists keep their memory from one use to the next, and may be longer than `size`.
pub type Batch {
  pub readonly reach: Reach,
  pub readonly key: HashKey,

  pub readonly size: Size = 0,
  pub readonly bytes: List<Int> = [],
  pub readonly depths: List<u16> = [],
  pub readonly heads: List<Head> = [],

  // The hashes of all the first branches, then `stride` further on those of the second ones, and so
  // on, with a spare level. In this and in `depths`, a whole row can be read from any request on.
  pub readonly hashes: List<u32> = [],
  pub readonly stride: Size = 0,

  // The whole text of the long paths, and where each request's is.
  long_text: List<u8> = [],
  long_spans: List<Span> = [],

  // The bytes of the requests whose paths went out of reach.
  pub readonly truncated: Int = 0,

  // The greatest of the depths.
  pub readonly depth: Size = 0,
}

data Span { start: Size = 0, end: Size = 0 }

pub fn Batch.new(reach: Reach, key: HashKey) -> Batch { Batch { reach, key } }

// Returns the hash of a request's branch that's just below `level`.
pub inline fn Batch.hash_below(self, i: Size, level: Size) -> u32 { @hashes[level * @stride + i] }

// Starts to fetch all but the heads of some requests, which another core may have written.
pub inline fn Batch.prefetch(self, first: Size, count: Size) {
  for level in 0..@depth {
    for i in 0..count by 16 { @hashes.prefetch(level * @stride + first + i + 15) }
  }

  for i in 0..count by 8 { @bytes.prefetch(first + i + 7) }
  for i in 0..count by 32 { @depths.prefetch(first + i + 31) }
}

pub inline fn Batch.has_long_paths(self) -> Bool { @long_spans.size > 0 }

// Returns a request's spelled path, if it's long.
pub inline fn Batch.long_path(self, i: Size) -> [u8]? {
  span = try @long_spans.get(i)
  if span.start < span.end { @long_text[span.start..span.end] } else { none }
}

// Replaces the contents with the first few of `requests`, and returns how many it took. The caller
// has checked their byte counts.
pub fn Batch.fill(edit self, requests: [Request]) -> Size {
  @start(min(requests.size, most_requests))
  for i, request in requests[..@size] {
    @put(i, request.path, request.bytes)
    if @long_text.size >= most_text {
      @size = i + 1
      break
    }
  }

  @depths[@size..][..row_size].fill(0)
  @size
}

// Replaces the contents with requests whose paths lie in `text`, each followed by a slash. It's
// quickest if there's a head's worth of spare bytes after them. The caller has checked their byte
// counts.
pub fn Batch.fill_packed(edit self, text: [u8], requests: [PackedRequest]) {
  require requests.size <= most_requests

  @start(requests.size)
  var i: Size = 0, at: Size = 0
  loop {
    (i, at) = @put_usual(text, requests, i, at)
    request = requests.get(i) else break
    @put(i, text[at..][..request.path_size], request.bytes)
    (i, at) = (i + 1, at + request.path_size + 1)
  }

  @depths[@size..][..row_size].fill(0)
}

fn Batch.start(edit self, size: Size) {
  make_room(edit @bytes, size, 0)
  make_room(edit @depths, size + row_size, 0)
  make_room(edit @heads, size, [0; head_size])

  // One huge path shouldn't hold on to its memory.
  if @long_text.size > 4 * most_text { @long_text = [] } else { @long_text.clear() }
  @long_spans.clear()
  (@size, @stride, @truncated, @depth) = (size, size, 0, 0)
}

// Puts requests in, beginning with the one at `first` whose path is at `start`, for as long as they
// have bytes and are short, within reach and no deeper than an earlier one. Returns the same two
// numbers for the next one.
simd fn Batch.put_usual(
  edit self,
  text: [u8],
  requests: [PackedRequest],
  first: Size,
  start: Size,
) -> (Size, Size) {
  edit bytes = @bytes[..requests.size]
  edit depths = @depths[..requests.size]
  edit heads = @heads[..requests.size]
  longest = u64(min(@reach.max_path_bytes, head_size - 1))
  var at = start
  for i in first..requests.size {
    PackedRequest { path_size: size, bytes: count } = requests[i]
    if u64.wrap(size) > longest or count == 0 or at > text.size - head_size { return (i, at) }

    head = text[at..at + head_size]
    ends = spelling.ends_through(head, size)
    depth = ends.count_ones()
    if depth > @depth or ends >> size == 0 { return (i, at) }

    heads[i].copy_from(head)
    (bytes[i], depths[i]) = (count, u16(depth))
    @key.hash_head(head, ends, edit @hashes, i, @stride, proof_only(size))
    at += size + 1
  }

  (requests.size, at)
}

// Puts any request in.
simd fn Batch.put(edit self, i: Size, path: [u8], bytes: Int) {
  // An empty response mustn't take counters from branches that have traffic.
  (size, depth) = if bytes == 0 { (0, 0) } else { within_reach(path, @reach) }
  if size < path.size { @truncated += bytes }
  (@bytes[i], @depths[i]) = (bytes, u16(depth))

  @depth = max(@depth, depth)
  make_room(edit @hashes, (@depth + 1) * @stride + row_size, 0)

  if size < head_size {
    @heads[i][..size].copy_from(path[..size])
    @heads[i][size] = '/'
  } else {
    @heads[i].copy_from(path[..head_size])
    start = @long_text.size
    @long_text.extend(path[..size])
    @long_text.push('/')
    @long_spans.grow_to(i, Span {})
    @long_spans.push(Span { start, end: @long_text.size })
  }

  text = if size < head_size { @heads[i][..] } else { @long_text.last_items(size + 1) }
  var hasher = Hasher.new(@key), end: Size = 0
  for level in 0..depth {
    end = paths.child_end(text, end)
    @hashes[level * @stride + i] = hasher.hash(text[..=end])
  }
}

// Returns the size and depth of a path's deepest branch that's within reach.
pub inline fn within_reach(path: [u8], reach: Reach) -> (Size, Size) {
  size = if path.size <= reach.max_path_bytes {
    path.size
  } else {
    path[..=reach.max_path_bytes].find_last('/') else 0
  }

  if size == 0 { return (0, 0) }
  depth = 1 + path[1..size].count(byte => byte == '/')
  if depth <= reach.max_depth { return (size, depth) }
  (spelling.end_of_level(path, reach.max_depth), reach.max_depth)
}
