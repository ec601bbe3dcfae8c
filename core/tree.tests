import random
import ../plain/blame
import ../plain/tally { Tally }
import ./terms { Request }
import ./traffic { Hit, SmallLimits, flood_paths, good_key, limits_of, tangled_paths }

// With this key, nearly all short branches have the same hash. With the next, they differ only in
// their first few bytes.
const colliding_key = HashKey { first: 0, second: 0 }
const weak_key = HashKey { first: 0, second: 1 }

// Counts the requests in both a tree and the plain tally, up to `step` at a time, and compares
// their counters and spots. Returns how many of the batches raised the error.
fn expect_same_counts(limits: Limits, key: HashKey, requests: [Request], step: Size) -> Int {
  var tree = Tree.new(limits, key), tally = Tally.new(limits)
  var batch = tree.new_batch()
  var rest = requests, rises = 0
  while rest.size > 0 {
    taken = batch.fill(rest.first_items(step), charge: 0)
    expect taken > 0
    tree.add(batch)
    if tree.max_error > tally.max_error { rises += 1 }
    tally.add(rest[..taken])
    rest = rest[taken..]
    expect tree.counters == tally.counters_in_use() and tree.max_error == tally.max_error
  }

  for branch, counter in tally.counters { expect tree.bounds(branch, tally.total) == counter }
  for request in requests.last_items(30) {
    for branch in [request.path, request.path[..request.path.size / 2]] {
      expect tree.bounds(branch, tally.total) == tally.bounds(branch)
    }
  }

  for threshold in [1, 1 + tally.max_error / 2, 1 + tally.total / 50] {
    expect tree.find_spots(tally.total, threshold) == blame.find_spots(tally, threshold)
  }

  rises
}

test "short paths are counted as the plain tally does" (small: SmallLimits, hits: List<Hit>) {
  paths = hits.map(hit => hit.path())
  requests = List.filled_by(hits.size, i => Request { path: paths[i].bytes, bytes: hits[i].bytes })
  for key in [good_key, colliding_key] { _ = expect_same_counts(small.limits(), key, requests, 1) }
}

test "tangled paths are counted as the plain tally does, even if their hashes collide" (seed: u32) {
  try_tangled_paths(seed)
}

test "paths too long for one batch are counted as the plain tally does" {
  try_tangled_paths(3_427_164_680)
}

fn try_tangled_paths(seed: u32) {
  var rng = random.new(seed)
  max_depth = [1, 3, 8, 9, 20][rng.below(5)]
  budget = 2 * max_depth + [0, 30, 300, 10_000][rng.below(4)]
  limits = limits_of(budget, max_depth, [20, 63, 64, 128, 1000][rng.below(5)])
  most_bytes = [2, 1000, Int.max_value() / 400][rng.below(3)]
  paths = tangled_paths(seed, 200)
  requests = List.filled_by(400, _ => {
    Request { path: paths[rng.below(paths.size)], bytes: rng.below(most_bytes) }
  })

  key = [good_key, good_key, weak_key, colliding_key][rng.below(4)]
  _ = expect_same_counts(limits, key, requests, 1 + rng.below(100))
}

test "a flood that folds thousands of counters is counted as the plain tally does" (seed: u32) {
  set_time_limit(120s)
  var rng = random.new(seed)
  limits = limits_of(2500 + rng.below(2000), max_depth: [4, 8][rng.below(2)])
  most_bytes = [3, 100_000][rng.below(2)]
  paths = flood_paths(seed, 5000)
  requests = paths.map(path => Request { path, bytes: 1 + rng.below(most_bytes) })
  expect expect_same_counts(limits, good_key, requests, 1 + rng.below(512)) >= 2
}
