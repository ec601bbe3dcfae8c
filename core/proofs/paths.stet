// How a path's branches are related. With these, other proofs needn't look at its bytes.

part of paths

pub proof fn longer_is_deeper(path: [u8], short: Int, long: Int) {
  require 0 <= short <= long <= path.size
  claim depth_of(path[..short]) <= depth_of(path[..long])
  claim if short < long and is_cut(path, short) { depth_of(path[..short]) < depth_of(path[..long]) }
}

pub proof fn one_level_down(path: [u8], end: Int, next: Int) {
  require 0 <= end < next <= path.size, is_cut(path, end)
  require every at in end + 1..next { path[at] != '/' }
  claim depth_of(path[..next]) == depth_of(path[..end]) + 1
}

// Every path is under itself, and under the root.
pub proof fn is_under_itself(path: [u8]) {
  about depth_of(path)
  claim is_under(path, path) and is_under(path, [])
  claim 0 <= depth_of(path) <= path.size and (depth_of(path) == 0) == (path.size == 0)
}

pub proof fn branches_are_higher(path: [u8], branch: [u8]) {
  about is_under(path, branch)
  claim if is_under(path, branch) {
    branch.size <= path.size
      and depth_of(branch) <= depth_of(path)
      and (depth_of(branch) < depth_of(path) and branch.size < path.size or branch == path)
  }
}

pub proof fn is_under_ancestors(path: [u8], branch: [u8], higher: [u8]) {
  about is_under(path, branch), is_under(branch, higher)
  claim if is_under(path, branch) and is_under(branch, higher) { is_under(path, higher) }
}

pub proof fn branches_are_in_line(path: [u8], branch: [u8], higher: [u8]) {
  about is_under(path, branch), is_under(path, higher)
  claim if is_under(path, branch)
      and is_under(path, higher)
      and depth_of(higher) <= depth_of(branch) {
    is_under(branch, higher)
  }
}

// The branch of `path` at a level, or all of it if it isn't that deep.
pub spec fn branch_at(path: [u8], level: Int) -> [u8] {
  opaque

  claim is_under(path, result) and depth_of(result) == max(0, min(level, depth_of(path)))

  if level <= 0 { return [] }
  end = branch_at(path, level - 1).size
  if end == path.size { return path }
  next = end + 1 + path[end + 1..].find_or_end('/')
  one_level_down(path, end, next)
  path[..next]
}

// True if `levels` is how many levels two paths have in common.
pub spec fn share(a: [u8], b: [u8], levels: Int) -> Bool {
  0 <= levels <= min(depth_of(a), depth_of(b))
    and is_under(b, branch_at(a, levels))
    and (levels == depth_of(a) or not is_under(b, branch_at(a, levels + 1)))
}

// The deepest branch of `path` that's at `level` or above, and has at most `most` bytes.
spec fn last_that_fits(path: [u8], level: Int, most: Int) -> [u8] {
  require level >= 0, most >= 0
  claim is_under(path, result) and result.size <= most and depth_of(result) <= level
  claim every other in depth_of(result) + 1..=min(level, depth_of(path)) {
    branch_at(path, other).size > most
  }

  if branch_at(path, level).size <= most {
    branch_at(path, level)
  } else {
    last_that_fits(path, level - 1, most)
  }
}

pub proof fn nearest_has_the_rest(reach: Reach, path: [u8], branch: [u8]) {
  about reach.nearest(path), is_under(path, branch)
  claim is_under(reach.nearest(path), branch) == (is_under(path, branch) and reach.covers(branch))

  if is_under(path, branch) { prove branch == branch_at(path, depth_of(branch)) }
}

// A caller may cut a path off one byte past the limit, since it counts the same.
pub proof fn long_paths_may_be_cut_off(reach: Reach, path: [u8]) {
  spec cut = path[..reach.max_path_bytes + 1]

  require path.size > reach.max_path_bytes

  claim reach.nearest(cut) == reach.nearest(path)
    and not reach.covers(cut)
    and not reach.covers(path)

  prove is_under(path, reach.nearest(cut)) and is_under(cut, reach.nearest(path))
}
