// Gets requests ready to be counted. That needs no counters, so it can be done on any thread.

must only panic explicitly

part proofs/batch

import ./index { row_size }
import ./paths { Reach, branch_at, depth_of, is_cut, is_under }
import ./room { grow_to_at_least }
import ./spelling { HashKey, Hasher, Head, head_size, is_head_of }
import ./terms {
  Charge, PackedRequest, Request, are_charged, fits, is_unpacked, lies_in, path_start,
  truncated_bytes,
}

// A batch takes no more requests than this, and `fill` takes no more once it has this much text.
pub const most_requests = 512
const most_text = 32_768

// Each request is cut down to its deepest branch that can have a counter. Those without one, or
// without any bytes, have a depth of 0. The charge is added as a request goes in, so from here on a
// request's bytes include it.
//
// The lists keep their memory from one use to the next, and may be longer than `size`.
pub type Batch {
  pub readonly reach: Reach,
  pub readonly key: HashKey,

  pub readonly size: Size = 0,
  pub readonly bytes: List<Int> = [],
  pub readonly depths: List<u16> = [],
  pub readonly heads: List<Head> = [],

  // The hashes of all the first branches, then `stride` further on those of the second ones, and so
  // on, with a spare level. In this and in `depths`, a whole row can be read from any request on.
  pub readonly hashes: List<u32> = [],
  pub readonly stride: Size = 0,

  // The whole text of the long paths, and where each request's is.
  long_text: List<u8> = [],
  long_spans: List<Span> = [],

  // The bytes of the requests whose paths went out of reach.
  pub readonly truncated: Int = 0,

  // The greatest of the depths.
  pub readonly depth: Size = 0,

  // The requests, with their charges. They're only there for the claims, and take no memory.
  pub readonly requests: ProofOnly<List<Request>> = proof_only([]),
}

data Span { start: Size = 0, end: Size = 0 }

// The branch that a request is cut down to.
pub spec fn Batch.path(self, i: Int) -> [u8] {
  opaque

  claim @reach.covers(result) and result.size <= 1 << 48

  if @requests.get(i) is some(request) and request.bytes > 0 {
    @reach.nearest(request.path)
  } else {
    []
  }
}

// True if the batch stands for just its `requests`.
pub spec fn Batch.is_filled(self) -> Bool {
  @requests.size == @size
    and @truncated == truncated_bytes(@requests, @reach)
    and (every i in 0..@size { @holds(i) })
    and (@size == 0 and @depth == 0
      or @has_room() and every i in 0..@size + row_size { @depths[i] <= @depth })
}

// True if the lists are long enough for `size` requests, and for `depth` levels of them.
pub spec fn Batch.has_room(self) -> Bool {
  @size <= min(@bytes.size, @heads.size)
    and @size + row_size <= @depths.size
    and @size <= @stride <= most_requests
    and @depth <= @reach.max_depth
    and (@depth == 0 or (@depth + 1) * @stride + row_size <= @hashes.size)
}

// True if all that's stored for one request is right.
pub spec fn Batch.holds(self, i: Int) -> Bool {
  opaque
  path = @path(i)
  0 <= i < min(@requests.size, @size)
    and @has_room()
    and @bytes[i] == @requests[i].bytes
    and @bytes[i] >= 0
    and @depths[i] == depth_of(path)
    and @depths[i] <= @depth
    and is_head_of(@heads[i], path)
    and @long_text_of(i) == (if path.size >= head_size { path + ['/'] } else { [] })
    and every level in 0..depth_of(path) {
      @hashes.get(level * @stride + i) == @key.hash_of(branch_at(path, level + 1))
    }
}

pub spec fn Batch.long_text_of(self, i: Int) -> [u8] {
  if @long_spans.get(i) is some(span) and span.start < span.end {
    if span.end <= @long_text.size { @long_text[span.start..span.end] } else { [0] }
  } else {
    []
  }
}

pub fn Batch.new(reach: Reach, key: HashKey) -> Batch {
  claim result.is_filled() and result.size == 0 and result.reach == reach and result.key == key

  Batch { reach, key }
}

// Returns all of the requests' bytes, with their charges.
pub inline fn Batch.total(self) -> Int {
  proved require @is_filled() and @requests.sum(request => request.bytes) <= Int.max_value()
  claim result == @requests.sum(request => request.bytes) and result >= 0

  prove every i in 0..@size { @holds(i) and @bytes[i] == @requests[i].bytes >= 0 }
  var total = 0
  for i in 0..@size { total += @bytes[i] }

  total
}

// Returns the hash of a request's branch that's just below `level`.
pub inline fn Batch.hash_below(self, i: Size, level: Size) -> u32 {
  proved require @has_room() and i < @size and level <= @depth and @depth > 0
  claim if @holds(i) and level < depth_of(@path(i)) {
    result == @key.hash_of(branch_at(@path(i), level + 1))
  }

  @hashes[level * @stride + i]
}

// Starts to fetch all but the heads of some requests, which another core may have written.
pub inline fn Batch.prefetch(self, first: Size, count: Size) {
  proved require @has_room()

  for level in 0..@depth {
    for i in 0..count by 16 { @hashes.prefetch(level * @stride + first + i + 15) }
  }

  for i in 0..count by 8 { @bytes.prefetch(first + i + 7) }
  for i in 0..count by 32 { @depths.prefetch(first + i + 31) }
}

pub inline fn Batch.has_long_paths(self) -> Bool {
  claim result or every i in 0..@size { not @holds(i) or @path(i).size < head_size }

  @long_spans.size > 0
}

// Returns a request's spelled path, if it's long.
pub inline fn Batch.long_path(self, i: Size) -> [u8]? {
  proved require @holds(i)
  claim if result is some(text) { text == @path(i) + ['/'] }
  claim (result is not none) == (@path(i).size >= head_size)

  span = try @long_spans.get(i)
  if span.start < span.end { @long_text[span.start..span.end] } else { none }
}

// Replaces the contents with the first few of `requests`, and returns how many it took. The caller
// has checked their byte counts.
pub fn Batch.fill(edit self, requests: [Request], charge: Charge) -> Size {
  proved require fits(requests, charge, Int.max_value())
  claim min(1, requests.size) <= result <= requests.size
  claim are_charged(@requests, requests[..result], charge)
  claim @is_filled() and @reach == old @reach and @key == old @key

  @start(min(requests.size, most_requests))
  var taken = @size
  for i, request in requests[..@size] {
    invariant taken == @size
    invariant @is_partly_filled()
      and are_charged(@requests, requests[..i], charge)
      and @size == min(requests.size, most_requests)
    invariant @reach == old @reach and @key == old @key

    proof next_fits(self, requests, charge)
    @put(i, request.path, request.bytes + charge)
    if @long_text.size >= most_text {
      taken = i + 1
      break
    }
  }

  @finish(taken)
  taken
}

// Replaces the contents with requests whose paths lie in `text`, each followed by a slash. It's
// quickest if there's a head's worth of spare bytes after them. The caller has checked their byte
// counts.
pub fn Batch.fill_packed(edit self, text: [u8], requests: [PackedRequest], charge: Charge) {
  require requests.size <= most_requests
  proved require are_ready(text, requests, charge)
  claim @is_filled() and terms.are_unpacked(@requests, text, requests, charge)
  claim @reach == old @reach and @key == old @key

  @start(requests.size)
  var i: Size = 0, at: Size = 0
  loop {
    invariant @has_unpacked(text, requests, charge, i, at)
      and @reach == old @reach
      and @key == old @key
    decreases requests.size - i

    (i, at) = @put_usual(text, requests, charge, i, at)
    request = requests.get(i) else break
    proof bytes_fit(self, text, requests, charge, i, at)
    @put(i, text[at..][..request.path_size], request.bytes + charge)
    (i, at) = (i + 1, at + request.path_size + 1)
  }

  @finish(@size)
}

// True if each request's path lies in the text, and their bytes and charges fit.
pub spec fn are_ready(text: [u8], requests: [PackedRequest], charge: Int) -> Bool {
  (every i in 0..requests.size { lies_in(text, requests, i) and requests[i].bytes >= 0 })
    and requests.sum(request => request.bytes + charge) <= Int.max_value()
}

// Ends the filling, after `size` requests.
inline fn Batch.finish(edit self, size: Size) {
  proved require @is_partly_filled() and size == @requests.size
  claim @is_filled() and @requests == old @requests and @reach == old @reach and @key == old @key

  @size = size
  @depths[@size..][..row_size].fill(0)
}

fn Batch.start(edit self, size: Size) {
  proved require size <= most_requests
  claim @is_partly_filled() and @requests.size == 0 and @size == size
  claim @reach == old @reach and @key == old @key

  grow_to_at_least(edit @bytes, size, 0)
  grow_to_at_least(edit @depths, size + row_size, 0)
  grow_to_at_least(edit @heads, size, [0; head_size])

  // One huge path shouldn't hold on to its memory.
  if @long_text.size > 4 * most_text { @long_text = [] } else { @long_text.clear() }
  @long_spans.clear()
  (@size, @stride, @truncated, @depth) = (size, size, 0, 0)
  @requests = proof_only([])
}

// Puts requests in, beginning with the one at `first` whose path is at `start`, for as long as they
// have bytes and are short, within reach and no deeper than an earlier one. Returns the same two
// numbers for the next one.
simd fn Batch.put_usual(
  edit self,
  text: [u8],
  requests: [PackedRequest],
  charge: Charge,
  first: Size,
  start: Size,
) -> (Size, Size) {
  // This takes the guards out of the loop.
  require requests.size <= @heads.size, requests.size <= @bytes.size, requests.size <= @depths.size
  proved require are_ready(text, requests, charge)
    and @has_unpacked(text, requests, charge, first, start)
  claim result.0 >= first
    and @has_unpacked(text, requests, charge, result.0, result.1)
    and @reach == old @reach
    and @key == old @key

  longest = u64(min(@reach.max_path_bytes, head_size - 1))
  var at = start
  for i in first..requests.size {
    (size, count) = (requests[i].path_size, requests[i].bytes + charge)
    if u64.wrap(size) > longest or count == 0 or at > text.size - head_size { return (i, at) }

    head = text[at..at + head_size]
    ends = spelling.ends_through(head, size)
    if ends.count_ones() > @depth or ends >> size == 0 { return (i, at) }

    @put_short(i, head, ends, count, proof_only(size))
    at += size + 1
  }

  (requests.size, at)
}

// Puts in a request whose path is the first `size` bytes of `head`, and whose branches have `ends`.
inline fn Batch.put_short(
  edit self,
  i: Size,
  head: [u8],
  ends: u64,
  bytes: Int,
  size: ProofOnly<Int>,
) {
  spec path = head[..size]
  require head.size == head_size
  proved require @is_partly_filled() and i == @requests.size < @size and bytes > 0
  proved require 0 < size < head_size and size <= @reach.max_path_bytes and is_under(head, path)
  proved require spelling.are_ends(ends, head, 0, size)
    and ends.count_ones() == depth_of(path) <= @depth
  claim @is_partly_filled() and @follows(old self, path, bytes)

  @heads[i].copy_from(head)
  (@bytes[i], @depths[i]) = (bytes, u16(ends.count_ones()))
  @key.hash_head(head, ends, edit @hashes, i, @stride, size)
  @requests = proof_only(@requests + [Request { path, bytes }])

  prove @path(i) == path and @heads[i] == head
  prove every level in 0..depth_of(path) {
    branch_at(head, level + 1) == branch_at(path, level + 1)
  }

  proof request_is_put(old self, self, Request { path, bytes })
}

// Puts any request in.
simd fn Batch.put(edit self, i: Size, path: [u8], bytes: Int) {
  proved require @is_partly_filled() and i == @requests.size < @size
  proved require bytes >= 0 and @truncated + bytes <= Int.max_value()
  claim @is_partly_filled() and @follows(old self, path, bytes)

  // A request that weighs nothing mustn't take counters from branches that have traffic.
  (size, depth) = if bytes == 0 { (0, 0) } else { within_reach(path, @reach) }
  if size < path.size { @truncated += bytes }
  (@bytes[i], @depths[i]) = (bytes, u16(depth))
  @requests = proof_only(@requests + [Request { path, bytes }])

  @depth = max(@depth, depth)
  grow_to_at_least(edit @hashes, (@depth + 1) * @stride + row_size, 0)

  if size < head_size {
    @heads[i][..size].copy_from(path[..size])
    @heads[i][size] = '/'
  } else {
    @heads[i].copy_from(path[..head_size])
    start = @long_text.size
    @long_text.extend(path[..size])
    @long_text.push('/')
    @long_spans.grow_to(i, Span {})
    @long_spans.push(Span { start, end: @long_text.size })
  }

  text = if size < head_size { @heads[i][..] } else { @long_text.last_items(size + 1) }
  prove spelling.spells(text, path[..size])
  @key.hash_text(text, depth, edit @hashes, i, @stride, proof_only(path[..size]))

  prove is_head_of(@heads[i], path[..size])
  prove @long_text_of(i) == if size >= head_size { path[..size] + ['/'] } else { [] }
  proof request_is_put(old self, self, Request { path, bytes })
}

// Returns the size and depth of a path's deepest branch that's within reach.
pub inline fn within_reach(path: [u8], reach: Reach) -> (Size, Size) {
  claim result.0 <= path.size and path[..result.0] == reach.nearest(path)
  claim result.1 == depth_of(reach.nearest(path))

  size = if path.size <= reach.max_path_bytes {
    path.size
  } else {
    path[..=reach.max_path_bytes].find_last('/') else 0
  }

  proof nearest_is_found(reach, path, size)
  if size == 0 { return (0, 0) }
  depth = 1 + path[1..size].count(byte => byte == '/')
  prove depth == depth_of(path[..size])
  if depth <= reach.max_depth { return (size, depth) }
  (spelling.end_of_level(path, reach.max_depth), reach.max_depth)
}
