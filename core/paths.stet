// Says which branches a path belongs to.
//
// A branch is a path that's cut off just before a slash, or at its end. So "/acme/img/a.png" is
// under "/acme", "/acme/img" and itself. Every path is also under the root, which is "".

must only panic explicitly

part proofs/paths

// True if a request for `path` counts toward `branch`.
pub spec fn is_under(path: [u8], branch: [u8]) -> Bool {
  opaque
  branch.size <= path.size and path[..branch.size] == branch and is_cut(path, branch.size)
}

// True if one of the branches of `path` ends at `end`.
pub spec fn is_cut(path: [u8], end: Int) -> Bool {
  end == 0 or end == path.size or path.get(end) == '/'
}

// How many levels a branch is below the root.
pub spec fn depth_of(branch: [u8]) -> Int {
  opaque
  if branch.size == 0 { 0 } else { 1 + branch[1..].count_of('/') }
}

// The plain finder recurses once for each level, so this keeps it well within a thread's stack.
pub const deepest_level = 256

// How far down a path counters are kept. Callers choose their paths, so without this one request
// could take any number of counters, with names of any length.
pub data Reach { max_depth: Int, max_path_bytes: Int }
  where 1 <= max_depth <= deepest_level and max_path_bytes >= 1

pub spec fn Reach.covers(self, branch: [u8]) -> Bool {
  branch.size <= @max_path_bytes and depth_of(branch) <= @max_depth
}

// The deepest branch of a path that's within reach.
pub spec fn Reach.nearest(self, path: [u8]) -> [u8] {
  opaque

  claim is_under(path, result) and @covers(result) and (result == path) == @covers(path)
  claim every level in 0..=depth_of(path) {
    @covers(branch_at(path, level)) == (level <= depth_of(result))
  }

  last_that_fits(path, @max_depth, @max_path_bytes)
}

// Returns where the next branch of `path` ends, after the one that ends at `end`.
pub fn child_end(path: [u8], end: Size) -> Size {
  require end < path.size
  claim end < result <= path.size
  claim result == path.size or path[result] == '/'
  claim every at in end + 1..result { path[at] != '/' }
  claim if is_cut(path, end) {
    path[..result] == branch_at(path, depth_of(path[..end]) + 1)
      and depth_of(path[..result]) == depth_of(path[..end]) + 1
  }

  next = end + 1 + path[end + 1..].find_or_end('/')
  prove is_under(path, path[..next])
  next
}

// Sets `ends` to the size of each branch that `path` is under and that's within reach, shortest
// first. It leaves out the root.
pub fn Reach.split(self, path: [u8], edit ends: List<Size>) {
  claim ends.size <= @max_depth
  claim every end in ends {
    1 <= end <= path.size and is_cut(path, end) and @covers(path[..end])
  }

  claim every end in 1..=path.size {
    if is_cut(path, end) and @covers(path[..end]) { ends.has(end) }
  }

  claim every i in 0..ends.size {
    every j in 0..i { ends[j] < ends[i] }
  }

  ends.clear()
  var end: Size = 0
  while end < path.size and ends.size < @max_depth {
    invariant end <= path.size and is_cut(path, end) and end <= @max_path_bytes
    invariant ends.size == depth_of(path[..end]) and ends.size <= @max_depth
    invariant every e in ends { 1 <= e <= end and is_cut(path, e) and @covers(path[..e]) }

    // No branch so far has been skipped.
    invariant every e in 1..=end {
      if is_cut(path, e) { ends.has(e) }
    }

    next = child_end(path, end)
    if next > @max_path_bytes { return }
    ends.push(next)
    end = next
  }

  prove every e in end + 1..=path.size { depth_of(path[..e]) > ends.size }
}
