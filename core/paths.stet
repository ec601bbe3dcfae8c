// Says which branches a path belongs to.
//
// A branch is a path that's cut off just before a slash, or at its end. So "/acme/img/a.png" is
// under "/acme", "/acme/img" and itself. Every path is also under the root, which is "".

// True if a request for `path` counts toward `branch`.
pub spec fn is_under(path: [u8], branch: [u8]) -> Bool {
  branch.size <= path.size
    and path[..branch.size] == branch
    and (branch.size == 0 or branch.size == path.size or path[branch.size] == '/')
}

// How many levels a branch is below the root.
pub spec fn depth_of(branch: [u8]) -> Int {
  if branch.size == 0 { 0 } else { 1 + branch[1..].count_of('/') }
}

// A report recurses once for each level, so this keeps it well within a thread's stack.
pub const deepest_level = 256

// How far down a path counters are kept. Callers choose their paths, so without this one request
// could take any number of counters, with names of any length.
pub data Reach { max_depth: Int, max_path_bytes: Int }
  where 1 <= max_depth <= deepest_level and max_path_bytes >= 1

pub spec fn Reach.covers(self, branch: [u8]) -> Bool {
  branch.size <= @max_path_bytes and depth_of(branch) <= @max_depth
}

// Returns where the next branch of `path` ends, after the one that ends at `end`.
pub fn child_end(path: [u8], end: Size) -> Size {
  require end < path.size

  end + 1 + path[end + 1..].find_or_end('/')
}

// Sets `ends` to the size of each branch that `path` is under and that's within reach, shortest
// first. It leaves out the root.
pub fn Reach.split(self, path: [u8], edit ends: List<Size>) {
  ends.clear()
  var end: Size = 0
  while end < path.size and ends.size < @max_depth {
    end = child_end(path, end)
    if end > @max_path_bytes { break }
    ends.push(end)
  }
}
